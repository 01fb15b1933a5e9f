part of rows

// The width of these items in one row, with a gap after each.
spec fn span(items: [Item], cap: Width, space: Space) -> Int {
  claim result >= 0

  items.sum(item => item.width_at(cap) + space.gap)
}

spec fn fits_in_row(items: [Item], cap: Width, space: Space) -> Bool {
  span(items, cap, space) <= space.width + space.gap
}

// Whether these ends, from the last one back, cut the items from `start` on into rows that fit.
spec fn are_row_ends(ends: [Size], start: Int, items: [Item], cap: Width, space: Space) -> Bool {
  (ends.first() else start) == items.size and every k, end in ends {
    from = if k + 1 < ends.size { Int(ends[k + 1]) } else { start }
    0 <= from < end <= items.size and fits_in_row(items[from..end], cap, space)
  }
}

proof fn fits_at_lower_cap(items: [Item], cap: Width, lower: Width, space: Space) {
  require lower <= cap

  claim if fits_in_row(items, cap, space) { fits_in_row(items, lower, space) }
}

// A row that fits still does with its first items left out.
proof fn still_fits(items: [Item], from: Int, start: Int, end: Int, cap: Width, space: Space) {
  require 0 <= from <= start <= end <= items.size, fits_in_row(items[from..end], cap, space)

  claim fits_in_row(items[start..end], cap, space)
}

// Items that share a row in a wrapping that trims none below the cap also fit there at that cap.
proof fn same_row_fits(
  slots: [Slot],
  items: [Item],
  start: Int,
  end: Int,
  cap: Width,
  space: Space,
) {
  require 0 <= start < end <= items.size
  decreases end - start

  claim if is_wrapping(slots, items, space)
      and spares(slots, items, cap)
      and slots[start].row == slots[end - 1].row {
    slots[start].x + span(items[start..end], cap, space) <= space.width + space.gap
  }

  if start + 1 < end { same_row_fits(slots, items, start + 1, end, cap, space) }
}
