fn placed(widths: [Width], space: Space) -> List<(Int, Int, Int)>? {
  slots = try wrap(widths, space)
  slots.map(slot => (Int(slot.row), Int(slot.x), Int(slot.width)))
}

test "items wrap when the row is full, and no gap is needed at its end" {
  space = Space { width: 10, max_rows: 2, gap: 2 }
  expect placed([4, 4, 3], space) == [(0, 0, 4), (0, 6, 4), (1, 0, 3)]
  expect placed([4, 5, 3], space) == [(0, 0, 4), (1, 0, 5), (1, 7, 3)]
}

test "items that need another row, or a wider one, don't fit" {
  space = Space { width: 10, max_rows: 2, gap: 2 }
  expect placed([4, 5, 4], space) is none
  expect placed([11], space) is none
}

test "no items fit anywhere" { expect wrap([], Space { width: 0 }) is some([]) }
