// Wraps a run of items into rows, and trims the longest if that's the only way to fit them. It
// knows nothing of hiding, the counter or the typing field.
//
// Trimming is described by a cap: every item that's wider than the cap is cut down to it, or to its
// shortest width if that's more. So a cap of 0 makes everything as short as it can be.

part proofs/rows

// A length in any unit that the caller likes, such as pixels or terminal cells.
pub type Width = Size

pub type RowCount = Int where it >= 1

// The room to fill. The gap goes between neighbors in a row, and not at the row's ends.
pub data Space { width: Width, max_rows: RowCount = 1, gap: Width = 0 }

// Where something goes. Rows count from 0, and x is the distance from the start of the row.
pub data Slot { row: Size, x: Width, width: Width }

pub data Item { full: Width, shortest: Width } where shortest <= full

// Where an item ends. The row isn't a Size, since `max_rows` may be any Int.
type End { row: Int, x: Width }

// Returns a slot for each item, or none if they don't all fit even at their shortest.
pub fn wrap(items: [Item], space: Space) -> List<Slot>? {
  claim if result is some(slots) { is_wrapping(slots, items, space) and is_packed(slots, space) }
  claim (result is not none) == fits(items, space)
  claim if result is some(slots) { rows_used(slots) <= items.size }
  claim if result is some(slots) { trims_longest_first(slots, items) }
  claim if result is some(slots) { fills_trimmed_rows(slots, items, space) }
  claim every other: [Slot] {
    if is_wrapping(other, items, space) { result is not none }
  }

  claim if items.size <= 1 and (every item in items { item.shortest <= space.width }) {
    result is not none
  }

  // No other wrapping makes an item wider by trimming only longer ones.
  claim every other: [Slot] {
    if result is some(slots) and is_wrapping(other, items, space) {
      every i in 0..items.size { not is_fairer_to(i, other, slots) }
    }
  }

  if not fits(items, space) { return none }

  // Each round raises the cap as far as it goes. The items that then can't have another unit are
  // settled, by lowering their full width to what they have, and the others go on growing.
  var growing = copy items
  spec var least_cap = 0
  loop {
    invariant 0 <= least_cap <= space.width and are_settled(growing, least_cap, items)

    // No wrapping could be fairer to an item that's settled.
    invariant every other: [Slot] {
      if is_wrapping(other, items, space) { respects_settled(other, growing, items) }
    }

    invariant least_cap == 0 or any earlier: [Slot] { holds(earlier, growing, least_cap, space) }
    decreases space.width - least_cap

    cap = highest_cap(growing, space)
    prove cap >= least_cap
    ends = latest_ends(growing, cap, space) else panic("the search only returns a cap that fits")
    slots = place(growing, cap, ends, space)
    if cap == space.width {
      proof nothing_fairer(slots, growing, least_cap, items, space)
      proof shares_rows_fairly(slots, items, space)
      return slots
    }

    settled = List.filled_by(items.size, at => {
      Item {
        ..growing[at],
        full: if slots[at].width <= cap { slots[at].width } else { growing[at].full },
      }
    })

    proof stays_settled(slots, growing, settled, least_cap, cap, items, space)
    growing = settled
    spec least_cap = cap + 1
  }
}

pub fn fits(items: [Item], space: Space) -> Bool {
  claim never panics
  claim terminates

  latest_ends(items, 0, space) is not none
}

// Returns the highest cap, up to a row's width, at which the items fit.
fn highest_cap(items: [Item], space: Space) -> Width {
  claim result <= space.width and (result == 0 or latest_ends(items, result, space) is not none)
  claim every other: [Slot] {
    if result < space.width { not holds(other, items, result + 1, space) }
  }

  space.width.partition_point(below => latest_ends(items, below + 1, space) is not none)
}

// Pushes the items as far toward the end of the last row as they go, and returns where each one
// then ends. Returns none if they don't fit at this cap.
fn latest_ends(items: [Item], cap: Width, space: Space) -> List<End>? {
  // Claims can only reason about the caps that a search tried if these calls are known to return.
  claim never panics
  claim terminates
  claim if result is some(ends) { are_ends(ends, 0, items, cap, space) }
  claim every other: [Slot] {
    if holds(other, items, cap, space) {
      result is some(ends) and every i, slot in other { ends_by(slot, ends[i]) }
    }
  }

  claim if cap == 0 and items.size <= 1 and (every item in items { item.shortest <= space.width }) {
    result is not none
  }

  var ends = List.filled(items.size, End { row: 0, x: 0 })
  var row = space.max_rows - 1, x = Int(space.width)
  for at, item in reverse items {
    invariant if at == items.size {
      row == space.max_rows - 1 and x == space.width
    } else {
      row == ends[at].row and x == ends[at].x - items[at].width_at(cap) - space.gap
    }

    invariant every other: [Slot] {
      if holds(other, items, cap, space) {
        every i in at..items.size { ends_by(other[i], ends[i]) }
      }
    }

    width = item.width_at(cap)
    if width > x {
      if width > space.width or row == 0 { return none }
      row -= 1
      x = space.width
    }

    ends[at] = End { row, x }
    x -= width + space.gap
  }

  ends
}

// Places the items from the start of the first row. Each gets a unit over the cap if it can use
// one, and that still leaves room for the later ones at the cap.
fn place(items: [Item], cap: Width, ends: [End], space: Space) -> List<Slot> {
  proved require cap <= space.width, are_ends(ends, 0, items, cap, space)

  claim is_packed(result, space) and are_placed(result, items, cap, space)
  claim rows_used(result) <= items.size
  claim every other: [Slot] {
    if holds(other, items, cap, space) and (every i, slot in other { ends_by(slot, ends[i]) }) {
      grew_where_possible(result, other, items, cap, space)
    }
  }

  var slots = List<Slot>()
  for at, item in items {
    invariant if slots.last() is some(last) { last.row < at and ends_by(last, ends[at - 1]) }

    // Any wrapping that's as wide so far has got at least as far.
    invariant every other: [Slot] {
      if holds(other, items, cap, space)
          and slots.last() is some(last)
          and is_as_wide(other, slots, at) {
        ends_by(last, End {
          row: other[at - 1].row,
          x: min(space.width, other[at - 1].x + other[at - 1].width),
        })
      }
    }

    wider = next_slot(slots.last(), item.width_at(min(cap + 1, space.width)), space)
    slots.push(
      if ends_by(wider, ends[at]) {
        wider
      } else {
        next_slot(slots.last(), item.width_at(cap), space)
      }
    )
  }

  slots
}

// Returns a slot that follows the last one in its row, or else starts the next row.
fn next_slot(last: Slot?, width: Width, space: Space) -> Slot {
  proved require if last is some(slot) { slot.row < Size.largest() }

  Slot { row, x, width: last_width } = last else return Slot { row: 0, x: 0, width }
  next = x + last_width + space.gap
  if next + width <= space.width {
    Slot { row, x: next, width }
  } else {
    Slot { row: row + 1, x: 0, width }
  }
}

fn ends_by(slot: Slot, end: End) -> Bool {
  slot.row < end.row or (slot.row == end.row and slot.x + slot.width <= end.x)
}

fn Item.width_at(self, cap: Width) -> Width { max(@shortest, min(@full, cap)) }

// The claims above are written in terms of these definitions, which are never compiled.

// Whether each item has a slot of a width that it allows, inside the space and after those before
// it.
pub spec fn is_wrapping(slots: [Slot], items: [Item], space: Space) -> Bool {
  slots.size == items.size
    and (every i, slot in slots {
      items[i].shortest <= slot.width <= items[i].full and is_inside(slot, space)
    })
    and every i, slot in slots {
      every j in 0..i { comes_before(slots[j], slot, space) }
    }
}

// Whether each slot is one gap after the one before it, or else starts the next row.
pub spec fn is_packed(slots: [Slot], space: Space) -> Bool {
  every i, slot in slots {
    if i == 0 {
      slot.row == 0 and slot.x == 0
    } else if slot.row == slots[i - 1].row {
      slot.x == next_x(slots[i - 1], space)
    } else {
      slot.row == slots[i - 1].row + 1 and slot.x == 0
    }
  }
}

pub spec fn next_x(slot: Slot, space: Space) -> Int { slot.x + slot.width + space.gap }

pub spec fn rows_used(slots: [Slot]) -> Int {
  if slots.last() is some(last) { last.row + 1 } else { 0 }
}

// Whether nothing that could be trimmed further is wider than a trimmed item in its row, except by
// one unit if it comes first.
pub spec fn trims_longest_first(slots: [Slot], items: [Item]) -> Bool {
  slots.size == items.size and every i, trimmed in slots {
    every j, other in slots {
      if other.row == trimmed.row
          and trimmed.width < items[i].full
          and other.width > items[j].shortest {
        other.width <= trimmed.width + (if j < i { 1 } else { 0 })
      }
    }
  }
}

// Whether each row that has a trimmed item runs to the very end of the space.
pub spec fn fills_trimmed_rows(slots: [Slot], items: [Item], space: Space) -> Bool {
  slots.size == items.size and every i, slot in slots {
    if slot.width < items[i].full {
      any last in slots { ends_row(last, slot.row, space) }
    }
  }
}

pub spec fn ends_row(slot: Slot, row: Size, space: Space) -> Bool {
  slot.row == row and slot.x + slot.width == space.width
}

// Whether item i is wider in the other slots, and each item that's narrower there still has as much
// as i had, or a unit more if it comes first.
pub spec fn is_fairer_to(i: Int, other: [Slot], slots: [Slot]) -> Bool {
  0 <= i < slots.size
    and other.size == slots.size
    and other[i].width > slots[i].width
    and every j, slot in slots {
      other[j].width >= min(slot.width, slots[i].width + (if j < i { 1 } else { 0 }))
    }
}

pub spec fn is_inside(slot: Slot, space: Space) -> Bool {
  slot.row < space.max_rows and slot.x + slot.width <= space.width
}

// Whether a is in an earlier row than b, or at least a gap before it in the same row.
pub spec fn comes_before(a: Slot, b: Slot, space: Space) -> Bool {
  a.row < b.row or (a.row == b.row and a.x + a.width + space.gap <= b.x)
}
