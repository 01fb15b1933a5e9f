part of rows

// Whether the slots follow each other inside the space, and are wide enough for the items at this
// cap.
spec fn holds(slots: [Slot], items: [Item], cap: Int, space: Space) -> Bool {
  slots.size == items.size and every i, slot in slots {
    slot.width >= max(items[i].shortest, min(items[i].full, cap))
      and is_inside(slot, space)
      and every j in 0..i { comes_before(slots[j], slot, space) }
  }
}

// Whether the items from `start` on could end at these places, at this cap.
spec fn are_ends(ends: [End], start: Int, items: [Item], cap: Width, space: Space) -> Bool {
  ends.size == items.size and 0 <= start and every i in start..ends.size {
    0 <= ends[i].row < space.max_rows
      and items[i].width_at(cap) <= ends[i].x <= space.width
      and if i > start {
        ends[i - 1].row < ends[i].row
          or (ends[i - 1].row == ends[i].row
            and ends[i - 1].x + space.gap + items[i].width_at(cap) <= ends[i].x)
      }
  }
}

// Whether this is a wrapping that has each item at the cap or at the next one.
spec fn are_placed(slots: [Slot], items: [Item], cap: Width, space: Space) -> Bool {
  is_wrapping(slots, items, space) and every i, slot in slots {
    items[i].width_at(cap) <= slot.width <= max(items[i].shortest, cap + 1)
  }
}

spec fn is_as_wide(other: [Slot], slots: [Slot], count: Int) -> Bool {
  count <= other.size
    and count <= slots.size
    and every j in 0..count { other[j].width >= slots[j].width }
}

// Whether an item that stayed at the cap is no wider in the other slots, unless an earlier one is
// narrower there.
spec fn grew_where_possible(
  slots: [Slot],
  other: [Slot],
  items: [Item],
  cap: Width,
  space: Space,
) -> Bool {
  slots.size <= other.size and slots.size <= items.size and every i, slot in slots {
    if slot.width == cap < min(items[i].full, space.width) and is_as_wide(other, slots, i) {
      other[i].width <= cap
    }
  }
}

// Whether these are the same items, but for some whose full width was lowered to below the cap.
spec fn are_settled(growing: [Item], cap: Int, items: [Item]) -> Bool {
  growing.size == items.size and every i, item in growing {
    item.shortest == items[i].shortest
      and (item.full == items[i].full or item.full < min(items[i].full, cap))
  }
}

// Whether the other slots are fairer to none of the items that are settled.
spec fn respects_settled(other: [Slot], growing: [Item], items: [Item]) -> Bool {
  other.size == items.size and growing.size == items.size and every i, item in growing {
    if item.full < items[i].full { not gains(i, other, growing) }
  }
}

// As `is_fairer_to`, for items that end up at their full widths.
spec fn gains(i: Int, other: [Slot], items: [Item]) -> Bool {
  0 <= i < items.size
    and other.size == items.size
    and other[i].width > items[i].full
    and every j, item in items {
      other[j].width >= min(item.full, items[i].full + (if j < i { 1 } else { 0 }))
    }
}

// A round settles only the items that no wrapping could be fairer to.
proof fn stays_settled(
  slots: [Slot],
  growing: [Item],
  settled: [Item],
  least_cap: Int,
  cap: Width,
  items: [Item],
  space: Space,
) {
  require least_cap <= cap < space.width,
    are_settled(growing, least_cap, items),
    are_placed(slots, growing, cap, space)
  require settled.size == items.size
  require every i, item in settled {
    item.shortest == growing[i].shortest
      and item.full == if slots[i].width <= cap { slots[i].width } else { growing[i].full }
  }

  require every other: [Slot] {
    if is_wrapping(other, items, space) { respects_settled(other, growing, items) }
  }

  require every other: [Slot] {
    if holds(other, growing, cap, space) { grew_where_possible(slots, other, growing, cap, space) }
  }

  claim are_settled(settled, cap + 1, items) and holds(slots, settled, cap + 1, space)
  claim every other: [Slot] {
    if is_wrapping(other, items, space) { respects_settled(other, settled, items) }
  }
}

// In the last round, each trimmed item is either settled or as wide as a row.
proof fn nothing_fairer(
  slots: [Slot],
  growing: [Item],
  least_cap: Int,
  items: [Item],
  space: Space,
) {
  require least_cap <= space.width,
    are_settled(growing, least_cap, items),
    are_placed(slots, growing, space.width, space)
  require every other: [Slot] {
    if is_wrapping(other, items, space) { respects_settled(other, growing, items) }
  }

  claim is_wrapping(slots, items, space) and is_fairest(slots, items, space)
}

spec fn is_fairest(slots: [Slot], items: [Item], space: Space) -> Bool {
  every other: [Slot] {
    if is_wrapping(other, items, space) {
      every i in 0..items.size { not is_fairer_to(i, other, slots) }
    }
  }
}

// A trimmed item could otherwise take a unit from a longer one in its row, or from the row's end.
proof fn shares_rows_fairly(slots: [Slot], items: [Item], space: Space) {
  require is_wrapping(slots, items, space), is_fairest(slots, items, space)

  claim trims_longest_first(slots, items) and fills_trimmed_rows(slots, items, space)

  prove every i, trimmed in slots {
    every j, other in slots {
      if other.row == trimmed.row
          and trimmed.width < items[i].full
          and other.width > items[j].shortest {
        other.width <= trimmed.width + (if j < i { 1 } else { 0 })
      }
    }
  } by {
    takes_from_neighbor(i, j, slots, items, space)
  }

  prove every i, slot in slots {
    if slot.width < items[i].full {
      any last in slots { ends_row(last, slot.row, space) }
    }
  } by {
    takes_spare_room(i, slots, items, space)
  }
}

proof fn takes_from_neighbor(i: Size, j: Size, slots: [Slot], items: [Item], space: Space) {
  require i < slots.size,
    j < slots.size,
    is_wrapping(slots, items, space),
    is_fairest(slots, items, space)

  spec could_take = slots[j].row == slots[i].row
    and slots[i].width < items[i].full
    and slots[j].width > items[j].shortest
    and slots[j].width > slots[i].width + (if j < i { 1 } else { 0 })

  claim not could_take

  if not could_take { return }
  other = List.filled_by(slots.size, at => Slot {
    row: slots[at].row,
    x: (slots[at].x + (if i < at { 1 } else { 0 }) - (if j < at { 1 } else { 0 })).clamp(
      0,
      space.width,
    ),
    width: (slots[at].width + (if at == i { 1 } else if at == j { -1 } else { 0 })).clamp(
      0,
      space.width,
    ),
  })

  // One unit passes from j to i, and the slots between them shift to match.
  prove every at, slot in other {
    slot.row == slots[at].row
      and slot.x == slots[at].x + (if i < at { 1 } else { 0 }) - (if j < at { 1 } else { 0 })
      and slot.width == slots[at].width + (if at == i { 1 } else if at == j { -1 } else { 0 })
  }

  // So there would be a fairer wrapping.
  prove is_wrapping(other, items, space) and is_fairer_to(i, other, slots)
}

proof fn takes_spare_room(i: Size, slots: [Slot], items: [Item], space: Space) {
  require i < slots.size, is_wrapping(slots, items, space), is_fairest(slots, items, space)

  spec could_take = slots[i].width < items[i].full
    and not any last in slots { ends_row(last, slots[i].row, space) }

  claim not could_take

  if not could_take { return }
  other = List.filled_by(slots.size, at => Slot {
    row: slots[at].row,
    x: min(
      slots[at].x + (if i < at and slots[at].row == slots[i].row { 1 } else { 0 }),
      space.width,
    ),
    width: min(slots[at].width + (if at == i { 1 } else { 0 }), space.width),
  })

  // Slot i gains one unit, and the rest of its row shifts to match.
  prove every at, slot in other {
    slot.row == slots[at].row
      and slot.x == slots[at].x + (if i < at and slots[at].row == slots[i].row { 1 } else { 0 })
      and slot.width == slots[at].width + (if at == i { 1 } else { 0 })
  }

  // So there would be a fairer wrapping.
  prove is_wrapping(other, items, space) and is_fairer_to(i, other, slots)
}
