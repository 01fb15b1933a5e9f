// Wraps a run of items into rows, and trims the longest if that's the only way to fit them. It
// knows nothing of hiding, the counter or the typing field.
//
// Trimming is described by a cap: every item that's wider than the cap is cut down to it, or to its
// shortest width if that's more. So a cap of 0 makes everything as short as it can be.

part proofs/rows

// A length in any unit that the caller likes, such as pixels or terminal cells.
pub type Width = Size

pub type RowCount = Int where it >= 1

// The room to fill. The gap goes between neighbors in a row, and not at the row's ends.
pub data Space { width: Width, max_rows: RowCount = 1, gap: Width = 0 }

// Where something goes. Rows count from 0, and x is the distance from the start of the row.
pub data Slot { row: Size, x: Width, width: Width }

pub data Item { full: Width, shortest: Width } where shortest <= full

// Returns a slot for each item, or none if they don't all fit even at their shortest.
pub fn wrap(items: [Item], space: Space) -> List<Slot>? {
  claim if result is some(slots) { is_wrapping(slots, items, space) and is_packed(slots, space) }
  claim if result is some(slots) { trims_longest_first(slots, items) }
  claim if result is some(slots) { fills_trimmed_rows(slots, items, space) }
  claim every other: [Slot] {
    if is_wrapping(other, items, space) { result is not none }
  }

  claim if items.size <= 1 and (every item in items { item.shortest <= space.width }) {
    result is not none
  }

  // If some wrapping trims nothing below a certain width, then neither does this one.
  claim every other: [Slot] {
    every floor: Width {
      if result is some(slots)
          and is_wrapping(other, items, space)
          and spares(other, items, floor) {
        spares(slots, items, floor)
      }
    }
  }

  if not fits(items, space) { return none }
  cap = space.width.partition_point(below => row_ends(items, below + 1, space) is not none)
  prove every other: [Slot] {
    if is_wrapping(other, items, space) and cap < space.width { not spares(other, items, cap + 1) }
  }

  tight_ends = row_ends(items, cap, space) else panic("the search only returns a cap that fits")

  // A row takes what fits in it at full width, and more only if the later rows couldn't hold the
  // rest at that cap. So nothing is trimmed to save a row that would then stay empty.
  var slots = List<Slot>(), row = 0
  while slots.size < items.size {
    invariant 0 <= row <= space.max_rows and row <= slots.size <= items.size
    invariant every slot in slots { slot.row < row }
    invariant is_packed(slots, space) and rows_used(slots) == row

    // The rows so far keep the rules, and none is trimmed below the cap.
    invariant is_wrapping(slots, items[..slots.size], space)
    invariant spares(slots, items[..slots.size], cap)

    // What's left always fits in the rows that are left.
    invariant slots.size >= (tight_ends.get(space.max_rows - row) else 0)
    decreases items.size - slots.size

    start = slots.size
    natural_end = start + count_from_start(items[start..], space.width, space)
    forced_end = tight_ends.get(space.max_rows - 1 - row) else 0
    proof fits_at_lower_cap(items[start..natural_end], space.width, cap, space)
    spec tight_start = tight_ends.get(space.max_rows - row) else 0
    prove if forced_end > natural_end { fits_in_row(items[start..forced_end], cap, space) } by {
      still_fits(items, tight_start, start, forced_end, cap, space)
    }

    prove natural_end > start
    proof fits_at_lower_cap(items[start..max(natural_end, forced_end)], cap, 0, space)
    slots.append(fill_row(items[start..max(natural_end, forced_end)], row, space))
    row += 1
  }

  slots
}

pub fn fits(items: [Item], space: Space) -> Bool { row_ends(items, 0, space) is not none }

// Packs the rows as tightly as it can, from the last one up, and returns where each of them ends in
// that order. Returns none if the items don't fit at this cap.
fn row_ends(items: [Item], cap: Width, space: Space) -> List<Size>? {
  // `wrap` can only reason about the caps that its search tried if these calls are known to return.
  claim never panics
  claim terminates
  claim if result is some(ends) {
    ends.size <= space.max_rows and are_row_ends(ends, 0, items, cap, space)
  }

  claim every other: [Slot] {
    if is_wrapping(other, items, space) and spares(other, items, cap) { result is not none }
  }

  claim if cap == 0 and items.size <= 1 and (every item in items { item.shortest <= space.width }) {
    result is not none
  }

  claim if result is not none {
    every item in items { item.shortest <= space.width }
  }

  var ends = List<Size>(), end = items.size
  while end > 0 {
    // The items from `end` on are in rows that fit, and none of those rows is empty.
    invariant are_row_ends(ends, end, items, cap, space)
    invariant ends.size <= items.size - end

    // No other wrapping gets more items into the last rows.
    invariant every other: [Slot] {
      if end > 0 and is_wrapping(other, items, space) and spares(other, items, cap) {
        other[end - 1].row < space.max_rows - ends.size
      }
    }

    count = count_from_end(items[..end], cap, space)
    prove every other: [Slot] {
      if count < end and is_wrapping(other, items, space) and spares(other, items, cap) {
        other[end - count - 1].row < other[end - 1].row
      }
    } by {
      if count < end {
        same_row_fits(other, items, end - count - 1, end, cap, space)
      }
    }

    if count == 0 or ends.size == space.max_rows { return none }
    ends.push(end)
    end -= count
  }

  ends
}

// Places items that fit in one row, and trims them only as far as this row needs.
fn fill_row(items: [Item], row: Size, space: Space) -> List<Slot> {
  proved require fits_in_row(items, 0, space), row < space.max_rows

  claim is_wrapping(result, items, space) and trims_longest_first(result, items)
  claim fills_trimmed_rows(result, items, space)
  claim every slot in result { slot.row == row }
  claim every i, slot in result {
    slot.x == if i == 0 { 0 } else { next_x(result[i - 1], space) }
  }

  claim every floor in 0..=space.width {
    if fits_in_row(items, floor, space) { spares(result, items, floor) }
  }

  cap = space.width.partition_point(
    below => count_from_start(items, below + 1, space) == items.size
  )

  prove fits_in_row(items, cap, space)
  prove every floor in cap + 1..=space.width { not fits_in_row(items, floor, space) } by {
    fits_at_lower_cap(items, floor, cap + 1, space)
  }

  // What's left isn't enough to raise the cap for every trimmed item, so the first ones get it.
  var spare = space.width + space.gap - items.sum(item => item.width_at(cap) + space.gap)
  var slots = List<Slot>(), x = 0
  for at, item in items {
    invariant x >= 0 and spare >= 0
    invariant cap == space.width
      or spare <= span(items[at..], cap + 1, space) - span(items[at..], cap, space)
    invariant x == if slots.last() is some(last) { next_x(last, space) } else { 0 }
    invariant every i, slot in slots {
      slot.x == if i == 0 { 0 } else { next_x(slots[i - 1], space) }
    }

    invariant slots.size == at and spares(slots, items[..at], cap)
    invariant trims_longest_first(slots, items[..at])
    invariant every i, slot in slots {
      slot.width <= max(items[i].shortest, cap + 1)
        and if spare > 0 and slot.width < items[i].full { slot.width > cap }
    }

    invariant x + span(items[at..], cap, space) + spare == space.width + space.gap
    invariant every slot in slots { slot.row == row and slot.x + slot.width + space.gap <= x }

    extra = if spare > 0 and item.shortest <= cap < item.full { 1 } else { 0 }
    width = item.width_at(cap) + extra
    slots.push(Slot { row, x, width })
    spare -= extra
    x += width + space.gap
  }

  prove if cap < space.width {
    slots.last() is some(last) and last.x + last.width == space.width
  }

  slots
}

// Returns how many of the first items fit in one row.
fn count_from_start(items: [Item], cap: Width, space: Space) -> Size {
  claim result <= items.size and fits_in_row(items[..result], cap, space)
  claim result == items.size or not fits_in_row(items[..result + 1], cap, space)

  var used = 0
  for at, item in items {
    if used + item.width_at(cap) > space.width { return at }
    used += item.width_at(cap) + space.gap
  }

  items.size
}

// Returns how many of the last items fit in one row.
fn count_from_end(items: [Item], cap: Width, space: Space) -> Size {
  claim result <= items.size and fits_in_row(items[items.size - result..], cap, space)
  claim result == items.size or not fits_in_row(items[items.size - result - 1..], cap, space)
  claim every i in items.size - result..items.size { items[i].shortest <= space.width }

  var used = 0
  for at, item in reverse items {
    if used + item.width_at(cap) > space.width { return items.size - 1 - at }
    used += item.width_at(cap) + space.gap
  }

  items.size
}

fn Item.width_at(self, cap: Width) -> Width { max(@shortest, min(@full, cap)) }

// The claims above are written in terms of these definitions, which are never compiled.

// Whether each item has a slot of a width that it allows, inside the space and after those before
// it.
pub spec fn is_wrapping(slots: [Slot], items: [Item], space: Space) -> Bool {
  slots.size == items.size
    and (every i, slot in slots {
      items[i].shortest <= slot.width <= items[i].full and is_inside(slot, space)
    })
    and every i, slot in slots {
      every j in 0..i { comes_before(slots[j], slot, space) }
    }
}

// Whether each slot is one gap after the one before it, or else starts the next row.
pub spec fn is_packed(slots: [Slot], space: Space) -> Bool {
  every i, slot in slots {
    if i == 0 {
      slot.row == 0 and slot.x == 0
    } else if slot.row == slots[i - 1].row {
      slot.x == next_x(slots[i - 1], space)
    } else {
      slot.row == slots[i - 1].row + 1 and slot.x == 0
    }
  }
}

pub spec fn next_x(slot: Slot, space: Space) -> Int { slot.x + slot.width + space.gap }

pub spec fn rows_used(slots: [Slot]) -> Int {
  if slots.last() is some(last) { last.row + 1 } else { 0 }
}

// Whether nothing that could be trimmed further is wider than a trimmed item in its row, except by
// one unit if it comes first.
pub spec fn trims_longest_first(slots: [Slot], items: [Item]) -> Bool {
  slots.size == items.size and every i, trimmed in slots {
    every j, other in slots {
      if other.row == trimmed.row
          and trimmed.width < items[i].full
          and other.width > items[j].shortest {
        other.width <= trimmed.width + (if j < i { 1 } else { 0 })
      }
    }
  }
}

// Whether each row that has a trimmed item runs to the very end of the space.
pub spec fn fills_trimmed_rows(slots: [Slot], items: [Item], space: Space) -> Bool {
  slots.size == items.size and every i, slot in slots {
    if slot.width < items[i].full {
      any last in slots { ends_row(last, slot.row, space) }
    }
  }
}

pub spec fn ends_row(slot: Slot, row: Size, space: Space) -> Bool {
  slot.row == row and slot.x + slot.width == space.width
}

// Whether no item is trimmed to less than the floor.
pub spec fn spares(slots: [Slot], items: [Item], floor: Int) -> Bool {
  slots.size == items.size and every i, slot in slots { slot.width >= min(items[i].full, floor) }
}

pub spec fn is_inside(slot: Slot, space: Space) -> Bool {
  slot.row < space.max_rows and slot.x + slot.width <= space.width
}

// Whether a is in an earlier row than b, or at least a gap before it in the same row.
pub spec fn comes_before(a: Slot, b: Slot, space: Space) -> Bool {
  a.row < b.row or (a.row == b.row and a.x + a.width + space.gap <= b.x)
}
