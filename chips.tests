// Worked examples of `layout`, by topic. tests/model.tests has the random cases.

const one_row = Space { width: 21, gap: 1 }
const two_rows = Space { ..one_row, max_rows: 2 }

// With a field of 3, the last row has room for a chip of 8 beside "+9" but not beside "+10". So
// three of twelve chips can show where two can't.
const tight_rows = Space { width: 15, max_rows: 2, gap: 1 }

fn chip(full_width: Width, shortest_width: Width) -> Chip { Chip { full_width, shortest_width } }

fn rigid(width: Width) -> Chip { chip(width, width) }

fn required(optional: Chip) -> Chip { Chip { ..optional, is_required: true } }

// Chips that are 8 wide, and 4 at their shortest.
fn names(count: Size, required_at: [Int] = []) -> List<Chip> {
  List.filled_by(count, index => if required_at.has(index) {
    required(chip(8, 4))
  } else {
    chip(8, 4)
  })
}

// These chips, and then enough rigid ones of 8 to make twelve.
fn twelve_chips(first: [Chip]) -> List<Chip> { first + List.filled(12 - first.size, rigid(8)) }

fn plus(count: Size) -> Width { "+{count}".size }

// Calls `layout` with a counter such as "+4", and a field of 3.
fn lay_out(
  chips: [Chip],
  space: Space = one_row,
  start: Size = 0,
  focus: Size? = none,
  limit: Limit? = none,
) -> Layout {
  layout(chips, space, plus, 3, start, focus, limit)
}

// Returns the numbers that the counter is measured for, in order, when there's no field.
fn measured_counts(
  chips: [Chip],
  space: Space,
  focus: Size? = none,
  limit: Limit? = none,
) -> List<Int> {
  var measured = List<Int>()
  _ = layout(chips, space, count => {
    measured.push(count)
    plus(count)
  }, focus: focus, limit: limit)

  measured
}

// A layout's picture, the number on its counter (0 if there's none), and its start.
data Summary { rows: List<Text>, count: Size, start: Size }

fn Layout.summary(self) -> Summary {
  Summary { rows: @picture(), count: @counter?.count else 0, start: @start }
}

// Draws each row, with a for the first chip, b for the second, # for the counter and _ for the
// field.
fn Layout.picture(self) -> List<Text> {
  var lines = List<Text>()
  for placed in @visible {
    draw(edit lines, placed.slot, "{Char(u8('a' + placed.index))}")
  }

  if @counter is some(counter) { draw(edit lines, counter.slot, "#") }
  if @field is some(field) { draw(edit lines, field, "_") }
  expect lines.size == @row_count
  lines
}

fn draw(edit lines: List<Text>, slot: Slot, letter: Str) {
  lines.grow_to(slot.row + 1, "")
  lines[slot.row] = lines[slot.row].pad_end(slot.x) + letter.repeat(slot.width)
}

// Wrapping and trimming

test "there's no counter when the chips fit exactly" {
  found = layout([rigid(4), rigid(3), rigid(1)], Space { width: 10, gap: 1 }, plus)
  expect found.picture() == ["aaaa bbb c"]
  expect found.hidden == [] and found.counter is none
}

test "chips are trimmed before any is hidden" {
  chips = [chip(9, 3), chip(3, 3), chip(7, 3)]
  expect layout(chips, Space { width: 15, gap: 1 }, plus).picture() == ["aaaaa bbb ccccc"]
  expect layout(chips, Space { width: 11, gap: 1 }, plus).picture() == ["aaa bbb ccc"]
  expect layout(chips, Space { width: 10, gap: 1 }, plus).picture() == ["aaa bbb ##"]
}

test "short chips stay whole if trimming a long one is enough, however crowded another row is" {
  chips = [chip(12, 4), chip(5, 4), chip(5, 4), chip(5, 4), rigid(9), chip(10, 3)]
  expect layout(chips, Space { width: 12, max_rows: 3 }, plus).picture()
    == ["aaaaaaabbbbb", "cccccddddd", "eeeeeeeeefff"]
}

test "chips aren't halved while the row above them has room" {
  chips = [chip(3, 1)] + List.filled(4, chip(10, 1))
  expect layout(chips, Space { width: 10, max_rows: 3 }, plus).picture()
    == ["aaabbbbbbb", "cccccccccc", "dddddeeeee"]
}

test "the chips that stay get back the room that hiding frees" {
  expect layout([chip(9, 3), rigid(8)], Space { width: 10, gap: 1 }, plus).picture()
    == ["aaaaaaa ##"]
}

test "a chip whose shortest width is over its full one keeps its full one" {
  expect layout([chip(2, 5), chip(9, 1)], Space { width: 6, gap: 1 }, plus).picture() == ["aa bbb"]
}

test "an empty chip still takes a gap" {
  chips = [rigid(4), rigid(0), rigid(4)]
  whole = layout(chips, Space { width: 10, gap: 1 }, plus)
  expect whole.picture() == ["aaaa  cccc"]
    and whole.visible.map(placed => placed.slot.x) == [0, 5, 6]

  found = layout(chips, Space { width: 9, gap: 1 }, plus)
  expect found.picture() == ["aaaa  ##"] and found.hidden == [2]
}

// The typing field

test "the field takes the rest of the last row" {
  expect layout([rigid(3)], Space { width: 10, gap: 1 }, plus, 2).picture() == ["aaa ______"]
}

test "the field wraps to a spare row, and otherwise chips are trimmed for it, and then hidden" {
  chips = [chip(4, 3), chip(5, 3)]
  space = Space { width: 10, gap: 1 }
  expect layout(chips, Space { ..space, max_rows: 2 }, plus, 2).picture()
    == ["aaaa bbbbb", "__________"]
  expect layout(chips, space, plus, 2).picture() == ["aaa bbb __"]
  expect layout(chips, space, plus, 3).picture() == ["aaa ## ___"]
}

test "the counter follows the field to the last row, though it would fit in the row above" {
  found = layout([rigid(6), rigid(6)], Space { width: 10, max_rows: 2, gap: 1 }, plus, 4)
  expect found.picture() == ["aaaaaa", "## _______"]
}

test "with no chips there's only the field, or no row at all" {
  expect layout([], Space { width: 4 }, plus, 1).picture() == ["____"]
  expect layout([], Space { width: 4 }, plus).row_count == 0
}

test "a field of 0 is still a field" {
  space = Space { width: 14, gap: 1 }
  expect layout(names(3), space, plus).picture() == ["aaaa bbbb cccc"]

  found = layout(names(3), space, plus, field_width: 0)
  expect found.summary() == Summary { rows: ["aaaaa bbbb ## "], count: 1, start: 0 }
  expect found.field == Slot { row: 0, x: 14, width: 0 }
}

test "a field as wide as a row takes the last one, and leaves no room for a counter" {
  expect layout(names(2), two_rows, plus, field_width: 21).picture()
    == ["aaaaaaaa bbbbbbbb", "_____________________"]
  expect layout(names(5), two_rows, plus, field_width: 21) fails :for_counter
}

// The counter

test "the counter can push out a chip that had fitted" {
  found = layout(List.filled(5, rigid(4)), Space { width: 9, max_rows: 2, gap: 1 }, plus)
  expect found.picture() == ["aaaa bbbb", "cccc ##"]
  expect found.hidden == [3, 4] and found.counter?.count == 2
}

test "a counter that gains a digit pushes out another chip, and counts it" {
  space = Space { width: 10, gap: 1 }
  expect layout(List.filled(11, rigid(3)), space, plus).picture() == ["aaa bbb ##"]
  found = layout(List.filled(12, rigid(3)), space, plus)
  expect found.picture() == ["aaa ###"] and found.counter?.count == 11
}

test "a larger number can have a narrower counter" {
  words = ["", "one", "two", "three", "four", "five"]
  found =
    layout(List.filled(5, rigid(2)), Space { width: 4, max_rows: 2, gap: 1 }, n => words[n].size)
  expect found.picture() == ["aa", "####"] and found.counter?.count == 4
}

test "the counter can stand alone, but is never clipped" {
  expect layout([rigid(5)], Space { width: 2 }, plus).picture() == ["##"]
  expect layout([rigid(5)], Space { width: 1 }, plus) fails :for_counter
  expect layout([rigid(1)], Space { width: 1 }, plus).picture() == ["a"]
}

test "a smaller number is shown where the counter for all the chips would be too wide" {
  space = Space { width: 2, max_rows: 2 }
  found = layout(List.filled(10, rigid(2)), space, plus)
  expect found.picture() == ["aa", "##"] and found.counter?.count == 9
  expect layout(List.filled(11, rigid(2)), space, plus) fails :for_counter
}

// Which chips are hidden

test "a required chip stays, in its place, while optional ones before it are hidden" {
  found =
    layout([rigid(3), rigid(3), rigid(3), required(rigid(3))], Space { width: 10, gap: 1 }, plus)
  expect found.picture() == ["aaa ddd ##"] and found.hidden == [1, 2]
}

test "once a required chip is hidden, no optional one shows, however small" {
  found =
    layout([rigid(1), required(rigid(4)), required(rigid(6))], Space { width: 10, gap: 1 }, plus)
  expect found.picture() == ["bbbb ##"] and found.hidden == [0, 2]
}

test "an optional chip that no row can hold is hidden alone" {
  found = layout([rigid(11), rigid(3), rigid(3)], Space { width: 10, max_rows: 3, gap: 1 }, plus)
  expect found.picture() == ["bbb ccc ##"] and found.hidden == [0]
}

test "in a single row, a chip that can't fit beside the counter and the field is hidden alone" {
  chips = [required(rigid(16)), required(rigid(3)), required(rigid(3))]
  found = layout(chips, Space { width: each(14..23), gap: 1 }, plus, 3)
  expect found.hidden == [0]
  expect layout([rigid(9), rigid(3), rigid(3)], Space { width: 10, gap: 1 }, plus).picture()
    == ["bbb ccc ##"]
}

test "a chip that no row can hold goes first, even if no chip fits beside the counter for the rest" {
  words = ["", "one", "two", "three"]
  found = layout([rigid(9), rigid(1), rigid(1), rigid(1)], Space { width: 5 }, n => words[n].size)
  expect found.picture() == ["bc###"]
}

test "a required chip that no row can hold takes the optional ones with it" {
  found =
    layout([required(rigid(11)), rigid(3), required(rigid(3))], Space { width: 10, gap: 1 }, plus)
  expect found.picture() == ["ccc ##"] and found.hidden == [0, 1]
}

test "a wide chip that just fits is kept, though hiding it would show more of the later ones" {
  chips = [required(rigid(7)), required(rigid(3)), required(rigid(3))]
  expect layout(chips, Space { width: 10, gap: 1 }, plus).picture() == ["aaaaaaa ##"]
  expect layout([required(rigid(8))] + chips[1..], Space { width: 10, gap: 1 }, plus).picture()
    == ["bbb ccc ##"]
}

test "the view begins at the start, and earlier chips come back once the later ones all show" {
  found = lay_out(names(6), start: 2)
  expect found.picture() == ["cccc dddd eeee ## ___"]
  expect found.start == 2 and found.counter?.count == 3 and found.hidden == [0, 1, 5]

  start: Size = each(5, 6, 99, Size.largest())
  newest = lay_out(names(6), start: start)
  expect newest.picture() == ["dddd eeee ffff ## ___"]
  expect newest.start == start and newest.counter?.count == 3
}

test "a chip that's too wide to show goes first, wherever the start is" {
  var chips = names(6)
  chips[3] = rigid(30)
  expect lay_out(chips, start: 2).picture() == ["cccc eeee ffff ## ___"]
}

test "a required chip stays, though it's before the start" {
  expect lay_out([required(rigid(4))] + names(5), start: 6).picture() == ["aaaa eeee ffff ## ___"]
}

// The limit

test "a limit shows fewer chips, and they get the room that's freed" {
  expect lay_out(names(6), limit: 2).summary()
    == Summary { rows: ["aaaaaaa bbbbbb ## ___"], count: 4, start: 0 }
  expect lay_out(names(6), limit: 1).summary()
    == Summary { rows: ["aaaaaaaa ## _________"], count: 5, start: 0 }
}

test "a limit that isn't passed changes nothing" {
  found = lay_out(names(6), limit: each(3, 4, 99, Int.max_value()))
  expect found.summary() == Summary { rows: ["aaaa bbbb cccc ## ___"], count: 3, start: 0 }
  expect found == lay_out(names(6))
  expect lay_out(names(3), limit: 3).summary()
    == Summary { rows: ["aaaaa bbbbb ccccc ___"], count: 0, start: 0 }
  expect lay_out([], limit: 1) == lay_out([])
}

test "a limit brings no counter where all the chips fit without one" {
  limit: Limit = each(1, 2)
  expect lay_out(names(3), limit: limit).summary()
    == Summary { rows: ["aaaaa bbbbb ccccc ___"], count: 0, start: 0 }
  expect lay_out(names(3), focus: 2, limit: limit) == lay_out(names(3), focus: 2)
  expect lay_out(names(4), limit: limit).visible.size == limit
}

test "with a limit, the view still begins at the start" {
  expect lay_out(names(6), start: 2, limit: 2).summary()
    == Summary { rows: ["ccccccc dddddd ## ___"], count: 4, start: 2 }
  expect lay_out(names(6), start: 6, limit: 2).summary()
    == Summary { rows: ["eeeeeee ffffff ## ___"], count: 4, start: 6 }
}

test "required chips count towards the limit, and are hidden for it last" {
  expect lay_out(names(6, required_at: [4]), limit: 2).summary()
    == Summary { rows: ["aaaaaaa eeeeee ## ___"], count: 4, start: 0 }
  expect lay_out(names(6, required_at: [3, 4, 5]), limit: 2).summary()
    == Summary { rows: ["ddddddd eeeeee ## ___"], count: 4, start: 0 }
}

test "the chips within the limit wrap as usual, and may take fewer rows" {
  expect lay_out(names(9), two_rows, limit: 3).summary()
    == Summary { rows: ["aaaaaaaa bbbbbbbb", "cccccccc ## _________"], count: 6, start: 0 }
  expect lay_out(names(9), two_rows, limit: 2).summary()
    == Summary { rows: ["aaaaaaaa bbbbbbbb", "## __________________"], count: 7, start: 0 }
  expect lay_out(names(9), two_rows, limit: 1).summary()
    == Summary { rows: ["aaaaaaaa ## _________"], count: 8, start: 0 }
}

test "the limit can make the counter wider" {
  expect lay_out(names(12), limit: 2).summary()
    == Summary { rows: ["aaaaaa bbbbbb ### ___"], count: 10, start: 0 }
}

test "fewer chips than the limit show if only their counter fits" {
  words = ["", "one", "two", "three", "four", "five"]
  space = Space { width: 4, max_rows: 4 }
  expect layout(names(5), space, n => words[n].size, limit: 2).summary()
    == Summary { rows: ["aaaa", "####"], count: 4, start: 0 }
}

// The focused chip's width

test "the focused chip is trimmed last, and no counter comes to widen it where all the chips fit" {
  found = lay_out(names(3), start: 2, focus: 1)
  expect found.picture() == ["aaaa bbbbbbb cccc ___"] and found.start == 2
  expect lay_out(names(3), start: 2).picture() == ["aaaaa bbbbb ccccc ___"]
}

test "the other chips share what the focused one leaves, and the longest is trimmed first" {
  chips = [chip(9, 1), chip(2, 1), chip(8, 1)]
  expect lay_out(chips, start: 0, focus: 2).picture() == ["aaaaa bb cccccccc ___"]
}

test "widening can make the counter wider" {
  expect lay_out(names(12), start: 0).summary()
    == Summary { rows: ["aaaa bbbb cccc ## ___"], count: 9, start: 0 }
  expect lay_out(names(12), start: 0, focus: 11).summary()
    == Summary { rows: ["kkkk llllllll ### ___"], count: 10, start: 10 }
}

test "a chip stays beside the focus if hiding it would cost more room in the counter" {
  chips = [chip(30, 4), rigid(1)] + names(9)
  found = layout(chips, Space { width: 21 }, count => if count < 10 { 2 } else { 4 }, focus: 0)
  expect found.summary() == Summary { rows: ["aaaaaaaaaaaaaaaaaab##"], count: 9, start: 0 }
}

test "a start that leaves the focus more than its best width stays, and the chip takes that room" {
  chips = [rigid(1), chip(20, 3), rigid(7)]
  widths = [0, 1, 3]
  space = Space { width: 10 }
  expect layout(chips, space, n => widths[n], start: 1, focus: 1).summary()
    == Summary { rows: ["bbbbbbb###"], count: 2, start: 1 }
  expect layout(chips, space, n => widths[n], start: 0, focus: 1).summary()
    == Summary { rows: ["abbbbbbbb#"], count: 1, start: 0 }
}

test "a focused chip that's wider than a row gets a whole row" {
  var chips = names(9)
  chips[4] = chip(40, 4)
  found = lay_out(chips, two_rows, start: 0, focus: 4)
  expect found.summary()
    == Summary { rows: ["eeeeeeeeeeeeeeeeeeeee", "ffff gggg hhhh ## ___"], count: 5, start: 4 }
}

test "a long last chip that takes the focus can hide all the others" {
  chips = names(8) + [chip(20, 4)]
  expect lay_out(chips, two_rows, start: 9).summary()
    == Summary { rows: ["ccccc ddddd eeee ffff", "gggg hhhh iiii ## ___"], count: 2, start: 9 }
  expect lay_out(chips, two_rows, start: 9, focus: 8).summary()
    == Summary { rows: ["iiiiiiiiiiiiiiiiiiii", "## __________________"], count: 8, start: 9 }
}

// Moving the start

test "the start moves towards the focus only as far as it must" {
  expect lay_out(names(6), start: 2, focus: 3).summary()
    == Summary { rows: ["ccccc dddddddd ## ___"], count: 4, start: 2 }
  expect lay_out(names(6), start: 2, focus: 4).summary()
    == Summary { rows: ["ddddd eeeeeeee ## ___"], count: 4, start: 3 }
  expect lay_out(names(6), start: 2, focus: 0).summary()
    == Summary { rows: ["aaaaaaaa bbbbb ## ___"], count: 4, start: 0 }
}

test "a start past the end stays there until the focus goes back out of view" {
  start: Size = each(6, Size.largest())
  expect lay_out(names(6), start: start, focus: 5).summary()
    == Summary { rows: ["eeeee ffffffff ## ___"], count: 4, start }
  expect lay_out(names(6), start: start, focus: 4).summary()
    == Summary { rows: ["eeeeeeee fffff ## ___"], count: 4, start }
  expect lay_out(names(6), start: start, focus: 3).summary()
    == Summary { rows: ["dddddddd eeeee ## ___"], count: 4, start: 3 }
}

test "the view follows the arrow keys back through the list, and forward again" {
  var start: Size = 6, starts = List<Int>()
  for focus in [5, 4, 3, 2, 1, 0, 1, 2, 3, 4, 5] {
    found = lay_out(names(6), start: start, focus: focus)
    expect found.visible.any(placed => placed.index == focus and placed.slot.width == 8)
    start = found.start
    starts.push(start)
  }

  expect starts == [6, 6, 3, 2, 1, 0, 0, 1, 2, 3, 4]
}

test "the focus is followed across two rows" {
  found = lay_out(names(9), two_rows, start: 0, focus: 7)
  expect found.summary()
    == Summary { rows: ["ccccc ddddd eeee ffff", "ggggg hhhhhhhh ## ___"], count: 3, start: 2 }
}

test "the start moves when the limit would hide the focused chip" {
  expect lay_out(names(6), focus: 1, limit: 1).summary()
    == Summary { rows: ["bbbbbbbb ## _________"], count: 5, start: 1 }
  expect lay_out(names(6), focus: 1).start == 0
  expect lay_out(names(9), two_rows, focus: 7, limit: 3).summary()
    == Summary { rows: ["ffffffff gggggggg", "hhhhhhhh ## _________"], count: 6, start: 5 }
}

test "the start moves on from where the call would fail" {
  chips = [rigid(2)] + List.filled(10, rigid(1))
  space = Space { width: 2, max_rows: 2 }
  expect layout(chips, space, plus, start: 0) fails :for_counter
  expect layout(chips, space, plus, start: 0, focus: 2).summary()
    == Summary { rows: ["bc", "##"], count: 9, start: 1 }
  expect layout(chips, space, plus, start: 1, focus: 0).summary()
    == Summary { rows: ["bc", "##"], count: 9, start: 1 }
}

test "the arrow keys pass a chip that's too wide" {
  var chips = names(6)
  chips[3] = rigid(30)
  expect lay_out(chips, focus: 3).summary()
    == Summary { rows: ["aaaa bbbb cccc ## ___"], count: 3, start: 0 }
  expect lay_out(chips, focus: 4).summary()
    == Summary { rows: ["ccccc eeeeeeee ## ___"], count: 4, start: 2 }
}

// The focus and required chips

test "a required chip stays beside the focus, and can have the focus without moving the start" {
  expect lay_out(names(6, required_at: [0]), start: 6, focus: 5).summary()
    == Summary { rows: ["aaaaa ffffffff ## ___"], count: 4, start: 6 }
  expect lay_out(names(6, required_at: [0]), start: 6, focus: 0).summary()
    == Summary { rows: ["aaaaaaaa fffff ## ___"], count: 4, start: 6 }
}

test "widening hides no required chip where they would all show" {
  expect lay_out(names(6, required_at: [0, 1]), start: 0, focus: 5).summary()
    == Summary { rows: ["aaaa bbbb ffff ## ___"], count: 3, start: 5 }
  expect lay_out(names(6, required_at: [0, 1, 2]), start: 0, focus: 1).summary()
    == Summary { rows: ["aaaa bbbb cccc ## ___"], count: 3, start: 0 }
}

test "widening hides more required chips where some are hidden anyway" {
  expect lay_out(names(6, required_at: [0, 1, 2, 3, 4, 5]), start: 0, focus: 4).summary()
    == Summary { rows: ["ddddd eeeeeeee ## ___"], count: 4, start: 3 }
}

test "whether the required chips would all show is judged from each start" {
  // Both show only beside the counter for one chip, so the optional chip has to be the narrow one.
  wide = required(chip(20, 3))
  chips = [rigid(1), wide, wide, rigid(5)]
  widths = [0, 1, 4, 1]
  space = Space { width: 8 }
  expect layout(chips, space, n => widths[n]).summary()
    == Summary { rows: ["abbbccc#"], count: 1, start: 0 }
  expect layout(chips, space, n => widths[n], focus: 1).summary()
    == Summary { rows: ["abbbccc#"], count: 1, start: 0 }
  expect layout(chips, space, n => widths[n], start: 1, focus: 1).summary()
    == Summary { rows: ["bbbbbbb#"], count: 3, start: 1 }
}

test "the focus hides no required chip that shows without it" {
  chips = twelve_chips([rigid(6), required(rigid(8)), required(chip(12, 8))])
  limit: Limit? = each(none, some(3))
  found = lay_out(chips, tight_rows, focus: 2, limit: limit)
  expect found.summary()
    == Summary { rows: ["aaaaaa bbbbbbbb", "cccccccc ## ___"], count: 9, start: 0 }
  expect found == lay_out(chips, tight_rows, limit: limit)
}

test "the focused chip takes what width it can with every required chip showing" {
  chips = twelve_chips([chip(6, 3), required(chip(12, 8)), required(rigid(8))])
  expect lay_out(chips, tight_rows, focus: 1).summary()
    == Summary { rows: ["aaa bbbbbbbbbbb", "cccccccc ## ___"], count: 9, start: 0 }
}

test "an optional chip gives way to the focused one, even short of its best width" {
  chips = twelve_chips([rigid(3), rigid(2), required(chip(14, 8)), required(rigid(8))])
  expect lay_out(chips, tight_rows).summary()
    == Summary { rows: ["aaa bb cccccccc", "dddddddd ## ___"], count: 8, start: 0 }
  expect lay_out(chips, tight_rows, focus: 2).summary()
    == Summary { rows: ["aaa ccccccccccc", "dddddddd ## ___"], count: 9, start: 0 }
}

test "the start passes over a position that would hide a required chip" {
  chips = twelve_chips([rigid(6), rigid(8), rigid(3), required(chip(11, 8)), required(rigid(8))])
  expect lay_out(chips, tight_rows, focus: 3).summary()
    == Summary { rows: ["ccc ddddddddddd", "eeeeeeee ## ___"], count: 9, start: 2 }
}

test "the start stays past the end if going back to the focus would hide a required chip" {
  chips = [required(chip(12, 8))] + List.filled(9, rigid(8)) + [rigid(6), required(rigid(8))]
  start: Size = each(12, Size.largest())
  expect lay_out(chips, tight_rows, start: start, focus: 0).summary()
    == Summary { rows: ["aaaaaaaa kkkkkk", "llllllll ## ___"], count: 9, start }
}

test "the focus gets its best width where the given start hides a required chip anyway" {
  chips = twelve_chips([rigid(6), required(rigid(8)), required(chip(12, 8))])
  expected = Summary { rows: ["cccccccccccc", "### ___________"], count: 11, start: 2 }
  expect lay_out(chips, tight_rows, start: each(1, 2), focus: 2).summary() == expected
  expect lay_out(chips, tight_rows, focus: 2, limit: 2).summary() == expected
}

test "a required chip stays within the limit while the focus goes back" {
  expect lay_out(names(6, required_at: [0]), start: 6, focus: 2, limit: 2).summary()
    == Summary { rows: ["aaaaa cccccccc ## ___"], count: 4, start: 2 }
}

// A focus that's ignored

test "a focus that names no chip is ignored" {
  focus: Size = each(6, Size.largest())
  expect lay_out(names(6), start: 2, focus: focus) == lay_out(names(6), start: 2)
  expect lay_out([], start: 0, focus: 0) == lay_out([], start: 0)
}

test "a focus that would be hidden even with the start at it is ignored" {
  expect lay_out(names(6, required_at: [0, 1, 2]), start: 0, focus: 5).summary()
    == Summary { rows: ["aaaa bbbb cccc ## ___"], count: 3, start: 0 }
}

test "the focus is ignored if required chips use up the limit" {
  expect lay_out(names(6, required_at: [0]), focus: 5, limit: 1).summary()
    == Summary { rows: ["aaaaaaaa ## _________"], count: 5, start: 0 }
}

test "a focus that's ignored isn't widened, though it shows from the given start" {
  // Two chips have to show for the counter to fit, and from chip 1 the second is too wide.
  chips = [chip(6, 1), each(chip(6, 1), required(chip(6, 1))), rigid(6)]
  found = layout(chips, Space { width: 7 }, count => if count == 1 { 1 } else { 9 }, focus: 1)
  expect found.picture() == ["aaabbb#"]
}

test "the focus is ignored where only the oldest chip fits in one row, but not in two" {
  chips = [chip(12, 4)] + List.filled(5, chip(16, 15))
  expect lay_out(chips, one_row, start: 6, focus: 5).summary()
    == Summary { rows: ["aaaaaaaaaaaa ## _____"], count: 5, start: 6 }
  expect lay_out(chips, two_rows, start: 6, focus: 5).summary()
    == Summary { rows: ["ffffffffffffffff", "## __________________"], count: 5, start: 6 }
}

// Failing

test "a failure says what there's no room for" {
  space = Space { width: 5, gap: 1 }
  expect layout([rigid(9)], space, plus, 6) fails :for_field
  expect layout([rigid(9)], space, plus, 3) fails :for_counter
  expect layout([rigid(9)], space, plus, 2).picture() == ["## __"]
  expect "{TooNarrow.for_field}" == "a row is too narrow for the typing field"
  expect "{TooNarrow.for_counter}" == "the last row has no room for the counter"
}

test "chips aren't hidden out of order, even if only that would make room for the counter" {
  space = Space { width: 2, max_rows: 2 }
  expect layout(List.filled(10, rigid(1)) + [rigid(2)], space, plus).picture() == ["ab", "##"]
  expect layout([rigid(2)] + List.filled(10, rigid(1)), space, plus) fails :for_counter
}

test "the call fails if the counter only fits with more chips than the limit" {
  space = Space { width: 6, max_rows: 3, gap: 1 }
  expect layout(names(11), space, plus, 3, limit: 2).summary()
    == Summary { rows: ["aaaaaa", "bbbbbb", "## ___"], count: 9, start: 0 }
  expect layout(names(11), space, plus, 3, limit: 1) fails :for_counter
}

// Measuring the counter

test "the counter is measured only for numbers that could be the answer, and once for each" {
  space = Space { width: 11, gap: 1 }
  expect measured_counts(List.filled(3, rigid(3)), space) == []
  expect measured_counts(List.filled(1000, rigid(3)), space) == [999, 997, 998]
}

test "with a focus, the counter is measured once each for the numbers that could be the answer" {
  expect measured_counts(names(3), one_row, focus: 2) == []
  expect measured_counts(names(1000), one_row, focus: 999) == [999, 998, 997, 996]
}

test "the counter isn't measured for numbers that the limit rules out" {
  focus: Size? = each(none, some(999))
  expect measured_counts(names(1000), one_row, focus: focus, limit: 2) == [999, 998]
}

// The largest numbers

test "the largest widths and row limit don't overflow" {
  most = Size.largest()
  space = Space { width: most, max_rows: Int.max_value(), gap: most }
  found = layout(List.filled(300, chip(most, 0)), space, _ => most, most)
  expect found.row_count == 301 and found.visible.all(placed => placed.slot.width == most)
  expect layout([chip(most, 0)], Space { ..space, max_rows: 1 }, _ => most, most) fails :for_counter
}

test "the largest widths don't overflow while the focus is followed" {
  most = Size.largest()
  space = Space { width: most, max_rows: 3, gap: most }
  found = layout(List.filled(300, chip(most, 0)), space, _ => most, focus: 299)

  // Two empty chips and the gap between them fill the first row.
  expect found.start == 297 and found.visible.map(placed => placed.slot.width) == [0, 0, most]
}
