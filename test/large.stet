// Lays out far more chips than a screen holds. A search that tried every number of hidden chips
// afresh would take hours here, and one that ordered the chips for each start many minutes.
import chips { Chip, Limit, Space }

const chip_count = 200_000
const last = chip_count - 1
const three_rows = Space { width: 600, max_rows: 3, gap: 4 }

// How many chips should show, and the start that should come back.
data Expected { visible_count: Size, start: Size = 0 }

// Lays out the chips with a field of 60, prints how long that took, and checks the answer.
fn check(
  name: Str,
  all: [Chip],
  space: Space,
  measure: fn(Size) -> Size,
  expected: Expected,
  start: Size = 0,
  focus: Size? = none,
  limit: Limit? = none,
) {
  started = Clock.monotonic()
  found =
    chips.layout(all, space, measure, field_width: 60, start: start, focus: focus, limit: limit)
  elapsed = Clock.monotonic() - started
  Console.print(
    "{name}: start {found.start}, {found.visible.size} visible in {found.row_count} rows, {elapsed}"
  )

  if found.visible.size != expected.visible_count {
    panic("expected {expected.visible_count} visible chips")
  }

  if found.start != expected.start { panic("expected the start to be {expected.start}") }
  if (found.counter?.count else 0) != all.size - found.visible.size {
    panic("the counter is wrong")
  }

  if focus is some(focused) {
    if found.hidden.has(focused) { panic("the focus is hidden") }
    if found.hidden.any(index => all[index].is_required) { panic("a required chip is hidden") }
  }
}

fn rigid(width: Size, is_required: Bool = false) -> Chip {
  Chip { full_width: width, shortest_width: width, is_required }
}

fn plus(count: Size) -> Size { 16 + 8 * "+{count}".size }

// As in a proportional font, a 1 is narrower than the other digits.
fn proportional(count: Size) -> Size { plus(count) - 3 * "{count}".count("1") }

// A counter that's narrower for just one number of visible chips.
fn narrow_for(count: Size, visible_count: Size) -> Size {
  if count == chip_count - visible_count { 69 } else { 72 }
}

// Ten of these chips fill a row, and the counter and the field take the place of three.
fn check_hiding_and_trimming() {
  all = List.filled_by(chip_count, index => Chip {
    full_width: 60 + index * 7 % 150,
    shortest_width: 56,
    is_required: index % 5 == 0,
  })

  check("three rows", all, three_rows, plus, Expected { visible_count: 27 })

  half = Expected { visible_count: 99_997 }
  check("half hidden", all, Space { ..three_rows, max_rows: 10_000 }, plus, half)

  everything = Expected { visible_count: chip_count }
  check("all trimmed", all, Space { ..three_rows, max_rows: 20_001 }, plus, everything)

  // With more rows, they're trimmed to many different widths, and each of those takes a round.
  check("many widths", all, Space { ..three_rows, max_rows: 30_000 }, plus, everything)
}

// Required chips fill the rows, so hiding the empty ones between them never makes room.
fn check_no_gain() {
  walls = List.filled_by(chip_count, index => {
    if index % 2 == 0 { rigid(540, is_required: true) } else { rigid(0) }
  })

  space = Space { width: 600, max_rows: 100_000 }
  check("no gain", walls + [rigid(600)], space, proportional, Expected { visible_count: 99_999 })
}

// The focus jumps from one end to the other. It takes the place of two chips, so 26 show in three
// rows.
fn check_jumps() {
  all = List.filled(chip_count, Chip { full_width: 116, shortest_width: 56 })
  beyond = Size.largest()

  at_end = Expected { visible_count: 26, start: chip_count - 26 }
  back = Expected { visible_count: 26, start: 0 }
  check("to the end", all, three_rows, proportional, at_end, focus: last)
  check("and back", all, three_rows, proportional, back, start: beyond, focus: 0)

  five_at_end = Expected { visible_count: 5, start: chip_count - 5 }
  five_back = Expected { visible_count: 5, start: 0 }
  check("five to the end", all, three_rows, proportional, five_at_end, focus: last, limit: 5)
  check("five back", all, three_rows, proportional, five_back, start: beyond, focus: 0, limit: 5)

  many_rows = Space { ..three_rows, max_rows: 10_000 }
  many_at_end = Expected { visible_count: 99_996, start: chip_count - 99_996 }
  check("in many rows", all, many_rows, plus, many_at_end, focus: last)
}

// Any number of empty chips fit, so only a wide one near the end is in the way.
fn check_empty_chips() {
  var all = List.filled(chip_count, rigid(0))
  for index in [last - 2000, last - 2, last - 1] { all[index] = rigid(600) }
  all[last] = Chip { full_width: 470, shortest_width: 10 }

  expected = Expected { visible_count: 2000, start: last - 1999 }
  check("empty chips", all, Space { ..three_rows, gap: 0 }, proportional, expected, focus: last)
}

// Optional chips of one width, among three required ones. Those fill the first row, begin the
// second, and go beside the counter in the third, where a narrower counter makes the last chip
// wider.
fn among_required(optional_width: Size, second_row_taken: Size) -> List<Chip> {
  var all = List.filled(chip_count, rigid(optional_width))
  all[0] = rigid(600, is_required: true)
  all[1] = rigid(second_row_taken, is_required: true)
  all[last] = Chip { full_width: 600, shortest_width: 400, is_required: true }
  all
}

// The counter is narrower when 25 optional chips show in the second row. Only the last 25 are
// narrow enough, so no run of starts can be skipped.
fn check_every_start() {
  var all = among_required(optional_width: 11, second_row_taken: 250)
  for index in last - 25..last { all[index] = rigid(10) }

  expected = Expected { visible_count: 28, start: last - 25 }
  check("every start", all, three_rows, count => narrow_for(count, 28), expected, focus: last)
}

// Hundreds of chips are in view from each start. The counter is narrower when 300 optional ones
// show, and that many fit in the second row only if the empty one is among them.
fn check_every_start_crowded() {
  var all = among_required(optional_width: 1, second_row_taken: 301)
  all[last - 300] = rigid(0)

  space = Space { ..three_rows, gap: 0 }
  expected = Expected { visible_count: 303, start: last - 599 }
  check("every start, crowded", all, space, count => narrow_for(count, 303), expected, focus: last)
}

// The limit leaves two places for optional chips. The counter is narrower when both are taken, and
// only the last two optional chips fit in the second row together.
fn check_every_start_limited() {
  var all = among_required(optional_width: 172, second_row_taken: 250)
  all[last - 1] = rigid(170)

  expected = Expected { visible_count: 5, start: last - 2 }
  check(
    "five from every start",
    all,
    three_rows,
    count => narrow_for(count, 5),
    expected,
    focus: last,
    limit: 5,
  )
}

// The last two chips are required, and both show only beside the counter for three visible chips.
// So each start has to be tried, to see whether its optional chip fits in the first row.
fn check_passing_over() {
  focus = last - 1
  space = Space { width: 600, max_rows: 2, gap: 4 }
  var all = List.filled(chip_count, rigid(400))
  all[0] = rigid(296)
  all[focus] = Chip { full_width: 400, shortest_width: 300, is_required: true }
  all[last] = rigid(463, is_required: true)

  stays = Expected { visible_count: 3, start: 0 }
  check("no start will do", all, space, count => narrow_for(count, 3), stays, focus: focus)

  // This chip is narrow enough to leave the focused one its full width.
  all[last - 9] = rigid(196)
  moves = Expected { visible_count: 3, start: last - 9 }
  check("passing over", all, space, count => narrow_for(count, 3), moves, focus: focus)
  check(
    "three passing over",
    all,
    space,
    count => narrow_for(count, 3),
    moves,
    focus: focus,
    limit: 3,
  )
}

fn main() {
  check_hiding_and_trimming()
  check_no_gain()
  check_jumps()
  check_empty_chips()
  check_every_start()
  check_every_start_crowded()
  check_every_start_limited()
  check_passing_over()
}
