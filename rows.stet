// Wraps a run of items into rows, and trims the longest if that's the only way to fit them. It
// knows nothing of hiding, the counter or the typing field.
//
// Trimming is described by a cap: every item that's wider than the cap is cut down to it, or to its
// shortest width if that's more. So a cap of 0 makes everything as short as it can be.

// A length in any unit that the caller likes, such as pixels or terminal cells.
pub type Width = Size

pub type RowCount = Int where it >= 1

// The room to fill. The gap goes between neighbors in a row, and not at the row's ends.
pub data Space { width: Width, max_rows: RowCount = 1, gap: Width = 0 }

// Where something goes. Rows count from 0, and x is the distance from the start of the row.
pub data Slot { row: Size, x: Width, width: Width }

pub data Item { full: Width, shortest: Width } where shortest <= full

// Returns a slot for each item, or none if they don't all fit even at their shortest.
pub fn wrap(items: [Item], space: Space) -> List<Slot>? {
  if not fits(items, space) { return none }
  cap = space.width.partition_point(below => row_ends(items, below + 1, space) is not none)
  tight_ends = row_ends(items, cap, space) else panic("the search only returns a cap that fits")

  // A row takes what fits in it at full width, and more only if the later rows couldn't hold the
  // rest at that cap. So nothing is trimmed to save a row that would then stay empty.
  var slots = List<Slot>(), row = 0
  while slots.size < items.size {
    start = slots.size
    natural_end = start + count_from_start(items[start..], space.width, space)
    forced_end = tight_ends.get(space.max_rows - 1 - row) else 0
    slots.append(fill_row(items[start..max(natural_end, forced_end)], row, space))
    row += 1
  }

  slots
}

pub fn fits(items: [Item], space: Space) -> Bool { row_ends(items, 0, space) is not none }

// Packs the rows as tightly as it can, from the last one up, and returns where each of them ends in
// that order. Returns none if the items don't fit at this cap.
fn row_ends(items: [Item], cap: Width, space: Space) -> List<Size>? {
  var ends = List<Size>(), end = items.size
  while end > 0 {
    count = count_from_end(items[..end], cap, space)
    if count == 0 or ends.size == space.max_rows { return none }
    ends.push(end)
    end -= count
  }

  ends
}

// Places items that fit in one row, and trims them only as far as this row needs.
fn fill_row(items: [Item], row: Size, space: Space) -> List<Slot> {
  cap = space.width.partition_point(
    below => count_from_start(items, below + 1, space) == items.size
  )

  // What's left isn't enough to raise the cap for every trimmed item, so the first ones get it.
  var spare = space.width + space.gap - items.sum(item => item.width_at(cap) + space.gap)
  var slots = List<Slot>(), x = 0
  for item in items {
    extra = if spare > 0 and item.shortest <= cap < item.full { 1 } else { 0 }
    width = item.width_at(cap) + extra
    slots.push(Slot { row, x, width })
    spare -= extra
    x += width + space.gap
  }

  slots
}

// Returns how many of the first items fit in one row.
fn count_from_start(items: [Item], cap: Width, space: Space) -> Size {
  var used = 0
  for at, item in items {
    if used + item.width_at(cap) > space.width { return at }
    used += item.width_at(cap) + space.gap
  }

  items.size
}

// Returns how many of the last items fit in one row.
fn count_from_end(items: [Item], cap: Width, space: Space) -> Size {
  var used = 0
  for at, item in reverse items {
    if used + item.width_at(cap) > space.width { return items.size - 1 - at }
    used += item.width_at(cap) + space.gap
  }

  items.size
}

fn Item.width_at(self, cap: Width) -> Width { max(@shortest, min(@full, cap)) }
