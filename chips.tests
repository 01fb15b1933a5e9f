import random

fn chip(full_width: Width, shortest_width: Width) -> Chip { Chip { full_width, shortest_width } }

fn rigid(width: Width) -> Chip { chip(width, width) }

fn required(width: Width) -> Chip { Chip { ..rigid(width), is_required: true } }

fn plus(count: Size) -> Width { "+{count}".size }

// Draws each row, with a for the first chip, b for the second, # for the counter and _ for the
// field.
fn Layout.picture(self) -> List<Text> {
  var lines = List<Text>()
  for placed in @visible {
    draw(edit lines, placed.slot, "{Char(u8('a' + placed.index))}")
  }

  if @counter is some(counter) { draw(edit lines, counter.slot, "#") }
  if @field is some(field) { draw(edit lines, field, "_") }
  expect lines.size == @row_count
  lines
}

fn draw(edit lines: List<Text>, slot: Slot, letter: Str) {
  lines.grow_to(slot.row + 1, "")
  lines[slot.row] = lines[slot.row].pad_end(slot.x) + letter.repeat(slot.width)
}

test "there's no counter when the chips fit exactly" {
  found = layout([rigid(4), rigid(3), rigid(1)], Space { width: 10, gap: 1 }, plus)
  expect found.picture() == ["aaaa bbb c"]
  expect found.hidden == [] and found.counter is none
}

test "chips are trimmed before any is hidden" {
  chips = [chip(9, 3), chip(3, 3), chip(7, 3)]
  expect layout(chips, Space { width: 15, gap: 1 }, plus).picture() == ["aaaaa bbb ccccc"]
  expect layout(chips, Space { width: 11, gap: 1 }, plus).picture() == ["aaa bbb ccc"]
  expect layout(chips, Space { width: 10, gap: 1 }, plus).picture() == ["aaa bbb ##"]
}

test "short chips stay whole if trimming a long one is enough, however crowded another row is" {
  chips = [chip(12, 4), chip(5, 4), chip(5, 4), chip(5, 4), rigid(9), chip(10, 3)]
  expect layout(chips, Space { width: 12, max_rows: 3 }, plus).picture()
    == ["aaaaaaabbbbb", "cccccddddd", "eeeeeeeeefff"]
}

test "chips aren't halved while the row above them has room" {
  chips = [chip(3, 1)] + List.filled(4, chip(10, 1))
  expect layout(chips, Space { width: 10, max_rows: 3 }, plus).picture()
    == ["aaabbbbbbb", "cccccccccc", "dddddeeeee"]
}

test "the chips that stay get back the room that hiding frees" {
  expect layout([chip(9, 3), rigid(8)], Space { width: 10, gap: 1 }, plus).picture()
    == ["aaaaaaa ##"]
}

test "a chip whose shortest width is over its full one keeps its full one" {
  expect layout([chip(2, 5), chip(9, 1)], Space { width: 6, gap: 1 }, plus).picture() == ["aa bbb"]
}

test "the counter can push out a chip that had fitted" {
  found = layout(List.filled(5, rigid(4)), Space { width: 9, max_rows: 2, gap: 1 }, plus)
  expect found.picture() == ["aaaa bbbb", "cccc ##"]
  expect found.hidden == [3, 4] and found.counter?.count == 2
}

test "a counter that gains a digit pushes out another chip, and counts it" {
  space = Space { width: 10, gap: 1 }
  expect layout(List.filled(11, rigid(3)), space, plus).picture() == ["aaa bbb ##"]
  found = layout(List.filled(12, rigid(3)), space, plus)
  expect found.picture() == ["aaa ###"] and found.counter?.count == 11
}

test "a larger number can have a narrower counter" {
  words = ["", "one", "two", "three", "four", "five"]
  found =
    layout(List.filled(5, rigid(2)), Space { width: 4, max_rows: 2, gap: 1 }, n => words[n].size)
  expect found.picture() == ["aa", "####"] and found.counter?.count == 4
}

test "a required chip stays, in its place, while optional ones before it are hidden" {
  found = layout([rigid(3), rigid(3), rigid(3), required(3)], Space { width: 10, gap: 1 }, plus)
  expect found.picture() == ["aaa ddd ##"] and found.hidden == [1, 2]
}

test "once a required chip is hidden, no optional one shows, however small" {
  found = layout([rigid(1), required(4), required(6)], Space { width: 10, gap: 1 }, plus)
  expect found.picture() == ["bbbb ##"] and found.hidden == [0, 2]
}

test "an optional chip that no row can hold is hidden alone" {
  found = layout([rigid(11), rigid(3), rigid(3)], Space { width: 10, max_rows: 3, gap: 1 }, plus)
  expect found.picture() == ["bbb ccc ##"] and found.hidden == [0]
}

test "in a single row, a chip that can't fit beside the counter and the field is hidden alone" {
  chips = [required(16), required(3), required(3)]
  found = layout(chips, Space { width: each(14..23), gap: 1 }, plus, 3)
  expect found.hidden == [0]
  expect layout([rigid(9), rigid(3), rigid(3)], Space { width: 10, gap: 1 }, plus).picture()
    == ["bbb ccc ##"]
}

test "a chip that no row can hold goes first, even if no chip fits beside the counter for the rest" {
  words = ["", "one", "two", "three"]
  found = layout([rigid(9), rigid(1), rigid(1), rigid(1)], Space { width: 5 }, n => words[n].size)
  expect found.picture() == ["bc###"]
}

test "a required chip that no row can hold takes the optional ones with it" {
  found = layout([required(11), rigid(3), required(3)], Space { width: 10, gap: 1 }, plus)
  expect found.picture() == ["ccc ##"] and found.hidden == [0, 1]
}

test "the counter can stand alone, but is never clipped" {
  expect layout([rigid(5)], Space { width: 2 }, plus).picture() == ["##"]
  expect layout([rigid(5)], Space { width: 1 }, plus) fails :for_counter
  expect layout([rigid(1)], Space { width: 1 }, plus).picture() == ["a"]
}

test "a smaller number is shown where the counter for all the chips would be too wide" {
  space = Space { width: 2, max_rows: 2 }
  found = layout(List.filled(10, rigid(2)), space, plus)
  expect found.picture() == ["aa", "##"] and found.counter?.count == 9
  expect layout(List.filled(11, rigid(2)), space, plus) fails :for_counter
}

test "chips aren't hidden out of order, even if only that would make room for the counter" {
  space = Space { width: 2, max_rows: 2 }
  expect layout(List.filled(10, rigid(1)) + [rigid(2)], space, plus).picture() == ["ab", "##"]
  expect layout([rigid(2)] + List.filled(10, rigid(1)), space, plus) fails :for_counter
}

test "a wide chip that just fits is kept, though hiding it would show more of the later ones" {
  chips = [required(7), required(3), required(3)]
  expect layout(chips, Space { width: 10, gap: 1 }, plus).picture() == ["aaaaaaa ##"]
  expect layout([required(8)] + chips[1..], Space { width: 10, gap: 1 }, plus).picture()
    == ["bbb ccc ##"]
}

test "the field takes the rest of the last row" {
  expect layout([rigid(3)], Space { width: 10, gap: 1 }, plus, 2).picture() == ["aaa ______"]
}

test "the field wraps to a spare row, and otherwise chips are trimmed for it, and then hidden" {
  chips = [chip(4, 3), chip(5, 3)]
  space = Space { width: 10, gap: 1 }
  expect layout(chips, Space { ..space, max_rows: 2 }, plus, 2).picture()
    == ["aaaa bbbbb", "__________"]
  expect layout(chips, space, plus, 2).picture() == ["aaa bbb __"]
  expect layout(chips, space, plus, 3).picture() == ["aaa ## ___"]
}

test "the counter follows the field to the last row, though it would fit in the row above" {
  found = layout([rigid(6), rigid(6)], Space { width: 10, max_rows: 2, gap: 1 }, plus, 4)
  expect found.picture() == ["aaaaaa", "## _______"]
}

test "with no chips there's only the field, or no row at all" {
  expect layout([], Space { width: 4 }, plus, 1).picture() == ["____"]
  expect layout([], Space { width: 4 }, plus).row_count == 0
}

test "a failure says what there's no room for" {
  space = Space { width: 5, gap: 1 }
  expect layout([rigid(9)], space, plus, 6) fails :for_field
  expect layout([rigid(9)], space, plus, 3) fails :for_counter
  expect layout([rigid(9)], space, plus, 2).picture() == ["## __"]
  expect "{TooNarrow.for_field}" == "a row is too narrow for the typing field"
  expect "{TooNarrow.for_counter}" == "the last row has no room for the counter"
}

test "the largest widths and row limit don't overflow" {
  most = Size.largest()
  space = Space { width: most, max_rows: Int.max_value(), gap: most }
  found = layout(List.filled(300, chip(most, 0)), space, _ => most, most)
  expect found.row_count == 301 and found.visible.all(placed => placed.slot.width == most)
  expect layout([chip(most, 0)], Space { ..space, max_rows: 1 }, _ => most, most) fails :for_counter
}

test "the counter is measured only for numbers that could be the answer, and once for each" {
  var measured = List<Int>()
  for chip_count in [3, 1000] {
    _ = layout(List.filled(chip_count, rigid(3)), Space { width: 11, gap: 1 }, count => {
      measured.push(count)
      plus(count)
    })
  }

  expect measured == [999, 997, 998]
}

fn names(count: Size) -> List<Chip> { List.filled(count, chip(8, 4)) }

fn scrolled(chips: [Chip], start: Size, focus: Size? = none) -> Layout {
  layout(chips, Space { width: 21, gap: 1 }, plus, 3, start, focus)
}

test "the view begins at the start, and earlier chips come back once the later ones all show" {
  found = scrolled(names(6), 2)
  expect found.picture() == ["cccc dddd eeee ## ___"]
  expect found.start == 2 and found.counter?.count == 3 and found.hidden == [0, 1, 5]

  start: Size = each(5, 6, 99, Size.largest())
  newest = scrolled(names(6), start)
  expect newest.picture() == ["dddd eeee ffff ## ___"]
  expect newest.start == start and newest.counter?.count == 3
}

test "a chip that's too wide to show goes first, wherever the start is" {
  var chips = names(6)
  chips[3] = rigid(30)
  expect scrolled(chips, 2).picture() == ["cccc eeee ffff ## ___"]
}

test "a required chip stays, though it's before the start" {
  expect scrolled([required(4)] + names(5), 6).picture() == ["aaaa eeee ffff ## ___"]
}

test "the focused chip is trimmed last, and no counter comes to widen it where all the chips fit" {
  found = scrolled(names(3), 2, 1)
  expect found.picture() == ["aaaa bbbbbbb cccc ___"] and found.start == 2
  expect scrolled(names(3), 2).picture() == ["aaaaa bbbbb ccccc ___"]
}

test "the other chips share what the focused one leaves, and the longest is trimmed first" {
  chips = [chip(9, 1), chip(2, 1), chip(8, 1)]
  expect scrolled(chips, 0, 2).picture() == ["aaaaa bb cccccccc ___"]
}

test "a focus that names no chip is ignored" {
  focus: Size = each(6, Size.largest())
  expect scrolled(names(6), 2, focus) == scrolled(names(6), 2)
  expect scrolled([], 0, 0) == scrolled([], 0)
}

fn Layout.summary(self) -> (List<Text>, Int, Int) { (@picture(), @counter?.count else 0, @start) }

// Six names, of which the first few are required.
fn required_names(count: Size) -> List<Chip> {
  List.filled_by(6, index => Chip { ..chip(8, 4), is_required: index < count })
}

test "the start moves towards the focus only as far as it must" {
  expect scrolled(names(6), 2, 3).summary() == (["ccccc dddddddd ## ___"], 4, 2)
  expect scrolled(names(6), 2, 4).summary() == (["ddddd eeeeeeee ## ___"], 4, 3)
  expect scrolled(names(6), 2, 0).summary() == (["aaaaaaaa bbbbb ## ___"], 4, 0)
}

test "a start past the end stays there until the focus goes back out of view" {
  start: Size = each(6, Size.largest())
  expect scrolled(names(6), start, 5).summary() == (["eeeee ffffffff ## ___"], 4, start)
  expect scrolled(names(6), start, 4).summary() == (["eeeeeeee fffff ## ___"], 4, start)
  expect scrolled(names(6), start, 3).summary() == (["dddddddd eeeee ## ___"], 4, 3)
}

test "a required chip stays beside the focus, and can have the focus without moving the start" {
  expect scrolled(required_names(1), 6, 5).summary() == (["aaaaa ffffffff ## ___"], 4, 6)
  expect scrolled(required_names(1), 6, 0).summary() == (["aaaaaaaa fffff ## ___"], 4, 6)
}

test "widening hides no required chip where they would all show" {
  expect scrolled(required_names(2), 0, 5).summary() == (["aaaa bbbb ffff ## ___"], 3, 5)
  expect scrolled(required_names(3), 0, 1).summary() == (["aaaa bbbb cccc ## ___"], 3, 0)
}

test "widening hides more required chips where some are hidden anyway" {
  expect scrolled(required_names(6), 0, 4).summary() == (["ddddd eeeeeeee ## ___"], 4, 3)
}

test "a focus that would be hidden even with the start at it is ignored" {
  expect scrolled(required_names(3), 0, 5).summary() == (["aaaa bbbb cccc ## ___"], 3, 0)
}

test "a focus that's ignored isn't widened, though it shows from the given start" {
  // Two chips have to show for the counter to fit, and from chip 1 the second is too wide.
  chips = [chip(6, 1), Chip { ..chip(6, 1), is_required: each(false, true) }, rigid(6)]
  found = layout(chips, Space { width: 7 }, count => if count == 1 { 1 } else { 9 }, focus: 1)
  expect found.picture() == ["aaabbb#"]
}

test "widening can make the counter wider" {
  expect scrolled(names(12), 0).summary() == (["aaaa bbbb cccc ## ___"], 9, 0)
  expect scrolled(names(12), 0, 11).summary() == (["kkkk llllllll ### ___"], 10, 10)
}

test "a chip stays beside the focus if hiding it would cost more room in the counter" {
  chips = [chip(30, 4), rigid(1)] + names(9)
  found = layout(chips, Space { width: 21 }, count => if count < 10 { 2 } else { 4 }, focus: 0)
  expect found.summary() == (["aaaaaaaaaaaaaaaaaab##"], 9, 0)
}

test "a start that leaves the focus more than its best width stays, and the chip takes that room" {
  chips = [rigid(1), chip(20, 3), rigid(7)]
  widths = [0, 1, 3]
  space = Space { width: 10 }
  expect layout(chips, space, n => widths[n], start: 1, focus: 1).summary()
    == (["bbbbbbb###"], 2, 1)
  expect layout(chips, space, n => widths[n], start: 0, focus: 1).summary()
    == (["abbbbbbbb#"], 1, 0)
}

test "whether the required chips would all show is judged from each start" {
  // Both show only beside the counter for one chip, so the optional chip has to be the narrow one.
  wide = Chip { ..chip(20, 3), is_required: true }
  chips = [rigid(1), wide, wide, rigid(5)]
  widths = [0, 1, 4, 1]
  space = Space { width: 8 }
  expect layout(chips, space, n => widths[n]).summary() == (["abbbccc#"], 1, 0)
  expect layout(chips, space, n => widths[n], focus: 1).summary() == (["abbbccc#"], 1, 0)
  expect layout(chips, space, n => widths[n], start: 1, focus: 1).summary() == (["bbbbbbb#"], 3, 1)
}

test "the view follows the arrow keys back through the list, and forward again" {
  var start: Size = 6, starts = List<Int>()
  for focus in [5, 4, 3, 2, 1, 0, 1, 2, 3, 4, 5] {
    found = scrolled(names(6), start, focus)
    expect found.visible.any(placed => placed.index == focus and placed.slot.width == 8)
    start = found.start
    starts.push(start)
  }

  expect starts == [6, 6, 3, 2, 1, 0, 0, 1, 2, 3, 4]
}

test "the largest widths don't overflow while the focus is followed" {
  most = Size.largest()
  space = Space { width: most, max_rows: 3, gap: most }
  found = layout(List.filled(300, chip(most, 0)), space, _ => most, focus: 299)

  // Two empty chips and the gap between them fill the first row.
  expect found.start == 297 and found.visible.map(placed => placed.slot.width) == [0, 0, most]
}

test "the start moves on from where the call would fail" {
  chips = [rigid(2)] + List.filled(10, rigid(1))
  space = Space { width: 2, max_rows: 2 }
  expect layout(chips, space, plus, start: 0) fails :for_counter
  expect layout(chips, space, plus, start: 0, focus: 2).summary() == (["bc", "##"], 9, 1)
  expect layout(chips, space, plus, start: 1, focus: 0).summary() == (["bc", "##"], 9, 1)
}

test "the focus is followed across two rows" {
  found = layout(names(9), Space { width: 21, max_rows: 2, gap: 1 }, plus, 3, 0, 7)
  expect found.summary() == (["ccccc ddddd eeee ffff", "ggggg hhhhhhhh ## ___"], 3, 2)
}

test "a focused chip that's wider than a row gets a whole row" {
  var chips = names(9)
  chips[4] = chip(40, 4)
  found = layout(chips, Space { width: 21, max_rows: 2, gap: 1 }, plus, 3, 0, 4)
  expect found.summary() == (["eeeeeeeeeeeeeeeeeeeee", "ffff gggg hhhh ## ___"], 5, 4)
}

test "with a focus, the counter is measured once each for the numbers that could be the answer" {
  var measured = List<Int>()
  for chip_count in [3, 1000] {
    _ = layout(names(chip_count), Space { width: 21, gap: 1 }, count => {
      measured.push(count)
      plus(count)
    }, focus: chip_count - 1)
  }

  expect measured == [999, 998, 997, 996]
}

// A start that was proposed wrongly would only cost time, so the model can't see that.
test "skipping lands on the first start that gives the focus a width" (seed: u64) {
  has_limit = each(false, true)
  keeps_required = each(false, true)
  var rng = random.new(seed)
  for _ in 0..10 {
    space = Space { width: 8 + rng.below(12), max_rows: 1 + rng.below(3), gap: rng.below(2) }
    required_odds = 1 + rng.below(12)
    chips = List.filled_by(2 + rng.below(50), _ => Chip {
      full_width: 20,
      shortest_width: rng.below(if rng.below(5) == 0 { 22 } else { 2 }),
      is_required: rng.below(required_odds) == 0,
    })

    // A limit only shortens the list of counters.
    most_shown = if has_limit { 1 + rng.below(chips.size - 1) } else { chips.size - 1 }
    counter_widths = List.filled_by(most_shown, _ => Size(rng.below(space.width * 2)))
    room = space.width - rng.below(5)
    field_width: Width? = if rng.below(2) == 0 { Size(rng.below(4)) } else { none }
    focus = Focus { index: rng.below(chips.size), width: rng.below(space.width) }
    wanted = Offer { width: focus.width, keeps_required }
    strip = Strip(focus, keeps_required, chips, room, counter_widths, field_width, space)

    // Going outwards from the focus, this is the last start that was seen to work.
    for direction in [-1, 1] {
      var nearest = focus.index, start = focus.index + direction
      while 0 <= start <= chips.size + 1 {
        expect strip.next_start(start) == nearest
        offer = offer_from(start, focus.index, chips, room, counter_widths, field_width, space)
        if wanted.is_met_by(offer) { nearest = start }
        start += direction
      }
    }
  }
}

fn limited(
  chips: [Chip],
  limit: Limit,
  max_rows: RowCount = 1,
  start: Size = 0,
  focus: Size? = none,
) -> Layout {
  layout(chips, Space { width: 21, max_rows, gap: 1 }, plus, 3, start, focus, limit)
}

test "a limit shows fewer chips, and they get the room that's freed" {
  expect limited(names(6), 2).summary() == (["aaaaaaa bbbbbb ## ___"], 4, 0)
  expect limited(names(6), 1).summary() == (["aaaaaaaa ## _________"], 5, 0)
}

test "a limit that isn't passed changes nothing" {
  found = limited(names(6), each(3, 4, 99, Int.max_value()))
  expect found.summary() == (["aaaa bbbb cccc ## ___"], 3, 0) and found == scrolled(names(6), 0)
  expect limited(names(3), 3).summary() == (["aaaaa bbbbb ccccc ___"], 0, 0)
  expect limited([], 1) == scrolled([], 0)
}

test "a limit brings no counter where all the chips fit without one" {
  limit: Limit = each(1, 2)
  expect limited(names(3), limit).summary() == (["aaaaa bbbbb ccccc ___"], 0, 0)
  expect limited(names(3), limit, focus: 2) == scrolled(names(3), 0, 2)
  expect limited(names(4), limit).visible.size == limit
}

test "with a limit, the view still begins at the start" {
  expect limited(names(6), 2, start: 2).summary() == (["ccccccc dddddd ## ___"], 4, 2)
  expect limited(names(6), 2, start: 6).summary() == (["eeeeeee ffffff ## ___"], 4, 6)
}

test "required chips count towards the limit, and are hidden for it last" {
  var chips = names(6)
  chips[4].is_required = true
  expect limited(chips, 2).summary() == (["aaaaaaa eeeeee ## ___"], 4, 0)

  for index in [3, 5] { chips[index].is_required = true }
  expect limited(chips, 2).summary() == (["ddddddd eeeeee ## ___"], 4, 0)
}

test "the chips within the limit wrap as usual, and may take fewer rows" {
  expect limited(names(9), 3, max_rows: 2).summary()
    == (["aaaaaaaa bbbbbbbb", "cccccccc ## _________"], 6, 0)
  expect limited(names(9), 2, max_rows: 2).summary()
    == (["aaaaaaaa bbbbbbbb", "## __________________"], 7, 0)
  expect limited(names(9), 1, max_rows: 2).summary() == (["aaaaaaaa ## _________"], 8, 0)
}

test "the start moves when the limit would hide the focused chip" {
  expect limited(names(6), 1, focus: 1).summary() == (["bbbbbbbb ## _________"], 5, 1)
  expect scrolled(names(6), 0, 1).start == 0
  expect limited(names(9), 3, max_rows: 2, focus: 7).summary()
    == (["ffffffff gggggggg", "hhhhhhhh ## _________"], 6, 5)
}

test "the focus is ignored if required chips use up the limit" {
  expect limited(required_names(1), 1, focus: 5).summary() == (["aaaaaaaa ## _________"], 5, 0)
}

test "the limit can make the counter wider" {
  expect limited(names(12), 2).summary() == (["aaaaaa bbbbbb ### ___"], 10, 0)
}

test "the call fails if the counter only fits with more chips than the limit" {
  space = Space { width: 6, max_rows: 3, gap: 1 }
  expect layout(names(11), space, plus, 3, limit: 2).summary()
    == (["aaaaaa", "bbbbbb", "## ___"], 9, 0)
  expect layout(names(11), space, plus, 3, limit: 1) fails :for_counter
}

test "fewer chips than the limit show if only their counter fits" {
  words = ["", "one", "two", "three", "four", "five"]
  space = Space { width: 4, max_rows: 4 }
  expect layout(names(5), space, n => words[n].size, limit: 2).summary() == (["aaaa", "####"], 4, 0)
}

test "the counter isn't measured for numbers that the limit rules out" {
  var measured = List<Int>()
  focus: Size? = each(none, some(999))
  _ = layout(names(1000), Space { width: 21, gap: 1 }, count => {
    measured.push(count)
    plus(count)
  }, focus: focus, limit: 2)

  expect measured == [999, 998]
}

fn Chip.as_required(self) -> Chip { Chip { ..self, is_required: true } }

// Lays out twelve chips in two rows, which begin with these. The second row has room for a chip of
// 8 beside "+9" but not beside "+10", so three chips can show where two can't.
fn crowded(first: [Chip], start: Size = 0, focus: Size? = none, limit: Limit? = none) -> Layout {
  chips = first + List.filled(12 - first.size, rigid(8))
  layout(chips, Space { width: 15, max_rows: 2, gap: 1 }, plus, 3, start, focus, limit)
}

test "the focus hides no required chip that shows without it" {
  chips = [rigid(6), required(8), chip(12, 8).as_required()]
  limit: Limit? = each(none, some(3))
  found = crowded(chips, focus: 2, limit: limit)
  expect found.summary() == (["aaaaaa bbbbbbbb", "cccccccc ## ___"], 9, 0)
  expect found == crowded(chips, limit: limit)
}

test "the focused chip takes what width it can with every required chip showing" {
  chips = [chip(6, 3), chip(12, 8).as_required(), required(8)]
  expect crowded(chips, focus: 1).summary() == (["aaa bbbbbbbbbbb", "cccccccc ## ___"], 9, 0)
}

test "an optional chip gives way to the focused one, even short of its best width" {
  chips = [rigid(3), rigid(2), chip(14, 8).as_required(), required(8)]
  expect crowded(chips).summary() == (["aaa bb cccccccc", "dddddddd ## ___"], 8, 0)
  expect crowded(chips, focus: 2).summary() == (["aaa ccccccccccc", "dddddddd ## ___"], 9, 0)
}

test "the start passes over a position that would hide a required chip" {
  chips = [rigid(6), rigid(8), rigid(3), chip(11, 8).as_required(), required(8)]
  expect crowded(chips, focus: 3).summary() == (["ccc ddddddddddd", "eeeeeeee ## ___"], 9, 2)
}

test "the start stays past the end if going back to the focus would hide a required chip" {
  chips = [chip(12, 8).as_required()] + List.filled(9, rigid(8)) + [rigid(6), required(8)]
  start: Size = each(12, Size.largest())
  expect crowded(chips, start, 0).summary() == (["aaaaaaaa kkkkkk", "llllllll ## ___"], 9, start)
}

test "the focus gets its best width where the given start hides a required chip anyway" {
  chips = [rigid(6), required(8), chip(12, 8).as_required()]
  expected: (List<Text>, Int, Int) = (["cccccccccccc", "### ___________"], 11, 2)
  expect crowded(chips, each(1, 2), 2).summary() == expected
  expect crowded(chips, focus: 2, limit: 2).summary() == expected
}
