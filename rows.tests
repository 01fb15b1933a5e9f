// Takes each item as (full, shortest), and returns each slot as (row, x, width).
fn trimmed(widths: [(Int, Int)], space: Space) -> List<(Int, Int, Int)>? {
  slots = try wrap(widths.map(((full, shortest)) => Item { full, shortest }), space)
  slots.map(slot => (Int(slot.row), Int(slot.x), Int(slot.width)))
}

// The same, for items that can't be trimmed.
fn placed(widths: [Int], space: Space) -> List<(Int, Int, Int)>? {
  trimmed(widths.map(width => (width, width)), space)
}

test "items wrap when the row is full, and no gap is needed at its end" {
  space = Space { width: 10, max_rows: 2, gap: 2 }
  expect placed([4, 4, 3], space) == [(0, 0, 4), (0, 6, 4), (1, 0, 3)]
  expect placed([4, 5, 3], space) == [(0, 0, 4), (1, 0, 5), (1, 7, 3)]
}

test "items that need another row, or a wider one, don't fit" {
  space = Space { width: 10, max_rows: 2, gap: 2 }
  expect placed([4, 5, 4], space) is none
  expect placed([11], space) is none
}

test "no items fit anywhere" { expect wrap([], Space { width: 0 }) is some([]) }

test "the longest item is trimmed first, and then the longest two together" {
  items = [(4, 2), (12, 2), (8, 2)]
  expect trimmed(items, Space { width: 24 }) == [(0, 0, 4), (0, 4, 12), (0, 16, 8)]
  expect trimmed(items, Space { width: 21 }) == [(0, 0, 4), (0, 4, 9), (0, 13, 8)]
  expect trimmed(items, Space { width: 16 }) == [(0, 0, 4), (0, 4, 6), (0, 10, 6)]
}

test "an item stops at its shortest width, and shorter ones give up the rest" {
  items = [(12, 10), (8, 2)]
  expect trimmed(items, Space { width: 13 }) == [(0, 0, 10), (0, 10, 3)]
  expect trimmed(items, Space { width: 11 }) is none
}

test "room that can't be shared evenly goes to the first items" {
  expect trimmed([(9, 1), (9, 1), (9, 1)], Space { width: 11 }) == [(0, 0, 4), (0, 4, 4), (0, 8, 3)]
}

test "an item that's wider than a row is trimmed to the row" {
  expect trimmed([(3, 1), (30, 1)], Space { width: 10, max_rows: 5 }) == [(0, 0, 3), (1, 0, 10)]
}

test "every row is used before anything is trimmed, and only the crowded row is" {
  items = [(10, 1), (10, 1), (10, 1), (10, 1)]
  expect trimmed(items, Space { width: 10, max_rows: 3 })
    == [(0, 0, 10), (1, 0, 10), (2, 0, 5), (2, 5, 5)]
}

test "a long item in an early row is trimmed to spare short ones in a later row" {
  items = [(12, 1), (5, 1), (5, 1), (5, 1)]
  expect trimmed(items, Space { width: 12, max_rows: 2 })
    == [(0, 0, 7), (0, 7, 5), (1, 0, 5), (1, 5, 5)]
}
