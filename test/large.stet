// Lays out far more chips than a screen holds. A search that tried every number of hidden chips
// afresh would take hours here.
import chips { Chip, Space }

const chip_count = 200_000

fn plus(count: Size) -> Size { 16 + 8 * "+{count}".size }

// As in a proportional font, a 1 is narrower than the other digits.
fn proportional(count: Size) -> Size { plus(count) - 3 * "{count}".count("1") }

fn check(name: Str, all: [Chip], space: Space, measure: fn(Size) -> Size, visible_count: Int) {
  started = Clock.monotonic()
  found = chips.layout(all, space, measure, field_width: 60)
  elapsed = Clock.monotonic() - started
  Console.print("{name}: {found.visible.size} visible in {found.row_count} rows, {elapsed}")

  if found.visible.size != visible_count { panic("expected {visible_count} visible chips") }
  if (found.counter?.count else 0) != all.size - visible_count { panic("the counter is wrong") }
}

fn main() {
  // Ten of these fill a row, and the counter and the field take the place of three.
  names = List.filled_by(chip_count, index => Chip {
    full_width: 60 + index * 7 % 150,
    shortest_width: 56,
    is_required: index % 5 == 0,
  })

  space = Space { width: 600, gap: 4 }
  check("three rows", names, Space { ..space, max_rows: 3 }, plus, 27)
  check("half hidden", names, Space { ..space, max_rows: 10_000 }, plus, 99_997)
  check("all trimmed", names, Space { ..space, max_rows: 20_001 }, plus, chip_count)

  // With more rows, they're trimmed to many different widths, and each of those takes a round.
  check("many widths", names, Space { ..space, max_rows: 30_000 }, plus, chip_count)

  // Required chips fill the rows, so hiding the empty ones between them never makes room.
  walls = List.filled_by(chip_count, index => {
    width = if index % 2 == 0 { 540 } else { 0 }
    Chip { full_width: width, shortest_width: width, is_required: width > 0 }
  })

  crowded = walls + [Chip { full_width: 600, shortest_width: 600 }]
  check("no gain", crowded, Space { width: 600, max_rows: 100_000 }, proportional, 99_999)
}
