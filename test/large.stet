// Lays out far more chips than a screen holds. A search that tried every number of hidden chips
// afresh would take hours here.
import chips { Chip, Limit, Space }

const chip_count = 200_000

fn plus(count: Size) -> Size { 16 + 8 * "+{count}".size }

// As in a proportional font, a 1 is narrower than the other digits.
fn proportional(count: Size) -> Size { plus(count) - 3 * "{count}".count("1") }

fn check(name: Str, all: [Chip], space: Space, measure: fn(Size) -> Size, visible_count: Int) {
  started = Clock.monotonic()
  found = chips.layout(all, space, measure, field_width: 60)
  elapsed = Clock.monotonic() - started
  Console.print("{name}: {found.visible.size} visible in {found.row_count} rows, {elapsed}")

  if found.visible.size != visible_count { panic("expected {visible_count} visible chips") }
  if (found.counter?.count else 0) != all.size - visible_count { panic("the counter is wrong") }
}

// Jumps the focus to the chip at `focus`, and checks where the start ends up.
fn check_jump(
  name: Str,
  all: [Chip],
  space: Space,
  measure: fn(Size) -> Size,
  start: Size,
  focus: Size,
  new_start: Size,
  limit: Limit? = none,
) {
  started = Clock.monotonic()
  found =
    chips.layout(all, space, measure, field_width: 60, start: start, focus: focus, limit: limit)
  elapsed = Clock.monotonic() - started
  Console.print("{name}: start {found.start}, {found.visible.size} visible, {elapsed}")

  if found.start != new_start { panic("expected the start to become {new_start}") }
  if found.hidden.has(focus) { panic("the focus is hidden") }
  if found.hidden.any(index => all[index].is_required) { panic("a required chip is hidden") }
  if limit is some(most) and found.visible.size != most { panic("expected {most} visible chips") }
}

fn rigid(width: Size, is_required: Bool = false) -> Chip {
  Chip { full_width: width, shortest_width: width, is_required }
}

// A search that ordered the chips afresh for each start would take many minutes for most of these.
fn check_jumps() {
  last = chip_count - 1
  space = Space { width: 600, max_rows: 3, gap: 4 }

  // The focused chip takes the place of two, so 26 show in three rows.
  names = List.filled(chip_count, Chip { full_width: 116, shortest_width: 56 })
  check_jump("to the end", names, space, proportional, 0, last, chip_count - 26)
  check_jump("and back", names, space, proportional, Size.largest(), 0, 0)
  check_jump("five to the end", names, space, proportional, 0, last, chip_count - 5, limit: 5)
  check_jump("five back", names, space, proportional, Size.largest(), 0, 0, limit: 5)
  check_jump(
    "in many rows",
    names,
    Space { ..space, max_rows: 10_000 },
    plus,
    0,
    last,
    chip_count - 99_996,
  )

  // Any number of empty chips fit, so only a wide one near the end is in the way.
  var empties = List.filled(chip_count, rigid(0))
  for index in [last - 2000, last - 2, last - 1] { empties[index] = rigid(600) }
  empties[last] = Chip { full_width: 470, shortest_width: 10 }
  check_jump("empty chips", empties, Space { ..space, gap: 0 }, proportional, 0, last, last - 1999)

  // The required chip in the last row is widest when 25 optional ones show in the row above, as
  // that counter is narrower. Only the last 25 are narrow enough, so no run of starts can be
  // skipped.
  var packed = List.filled(chip_count, rigid(11))
  for index in last - 25..last { packed[index] = rigid(10) }
  packed[0] = rigid(600, is_required: true)
  packed[1] = rigid(250, is_required: true)
  packed[last] = Chip { full_width: 600, shortest_width: 400, is_required: true }
  check_jump(
    "every start",
    packed,
    space,
    count => if count == chip_count - 28 { 69 } else { 72 },
    0,
    last,
    last - 25,
  )

  // The same, with hundreds of chips in view from each start.
  var slivers = List.filled(chip_count, rigid(1))
  slivers[last - 300] = rigid(0)
  slivers[0] = packed[0]
  slivers[1] = rigid(301, is_required: true)
  slivers[last] = packed[last]
  check_jump(
    "every start, crowded",
    slivers,
    Space { ..space, gap: 0 },
    count => if count == chip_count - 303 { 69 } else { 72 },
    0,
    last,
    last - 599,
  )

  // The same under a limit, which leaves two places for optional chips.
  for edit chip in packed[2..last] { chip = rigid(172) }
  packed[last - 1] = rigid(170)
  check_jump(
    "five from every start",
    packed,
    space,
    count => if count == chip_count - 5 { 69 } else { 72 },
    0,
    last,
    last - 2,
    limit: 5,
  )
}

// The last two chips are required, and both show only beside the counter for three visible chips.
// So each start has to be tried, to see whether its optional chip fits in the first row.
fn check_passing_over() {
  last = chip_count - 1
  focus = last - 1
  space = Space { width: 600, max_rows: 2, gap: 4 }
  var all = List.filled(chip_count, rigid(400))
  all[0] = rigid(296)
  all[focus] = Chip { full_width: 400, shortest_width: 300, is_required: true }
  all[last] = rigid(463, is_required: true)
  check_jump("no start will do", all, space, narrow_for_three, 0, focus, 0)

  all[last - 9] = rigid(196)
  check_jump("passing over", all, space, narrow_for_three, 0, focus, last - 9)
  check_jump("three passing over", all, space, narrow_for_three, 0, focus, last - 9, limit: 3)
}

fn narrow_for_three(count: Size) -> Size {
  if count == chip_count - 3 { 69 } else { 72 }
}

fn main() {
  check_jumps()
  check_passing_over()

  // Ten of these fill a row, and the counter and the field take the place of three.
  names = List.filled_by(chip_count, index => Chip {
    full_width: 60 + index * 7 % 150,
    shortest_width: 56,
    is_required: index % 5 == 0,
  })

  space = Space { width: 600, gap: 4 }
  check("three rows", names, Space { ..space, max_rows: 3 }, plus, 27)
  check("half hidden", names, Space { ..space, max_rows: 10_000 }, plus, 99_997)
  check("all trimmed", names, Space { ..space, max_rows: 20_001 }, plus, chip_count)

  // With more rows, they're trimmed to many different widths, and each of those takes a round.
  check("many widths", names, Space { ..space, max_rows: 30_000 }, plus, chip_count)

  // Required chips fill the rows, so hiding the empty ones between them never makes room.
  walls = List.filled_by(chip_count, index => {
    width = if index % 2 == 0 { 540 } else { 0 }
    Chip { full_width: width, shortest_width: width, is_required: width > 0 }
  })

  crowded = walls + [Chip { full_width: 600, shortest_width: 600 }]
  check("no gain", crowded, Space { width: 600, max_rows: 100_000 }, proportional, 99_999)
}
