fn chip(full_width: Width, shortest_width: Width) -> Chip { Chip { full_width, shortest_width } }

fn rigid(width: Width) -> Chip { chip(width, width) }

fn required(width: Width) -> Chip { Chip { ..rigid(width), is_required: true } }

fn plus(count: Size) -> Width { "+{count}".size }

// Draws each row, with a for the first chip, b for the second, and # for the counter.
fn Layout.picture(self) -> List<Text> {
  var lines = List<Text>()
  for placed in @visible {
    draw(edit lines, placed.slot, "{Char(u8('a' + placed.index))}")
  }

  if @counter is some(counter) { draw(edit lines, counter.slot, "#") }
  lines
}

fn draw(edit lines: List<Text>, slot: Slot, letter: Str) {
  lines.grow_to(slot.row + 1, "")
  lines[slot.row] = lines[slot.row].pad_end(slot.x) + letter.repeat(slot.width)
}

test "there's no counter when the chips fit exactly" {
  found = layout([rigid(4), rigid(3), rigid(1)], Space { width: 10, gap: 1 }, plus)
  expect found.picture() == ["aaaa bbb c"]
  expect found.hidden == [] and found.counter is none
}

test "chips are trimmed before any is hidden" {
  chips = [chip(9, 3), chip(3, 3), chip(7, 3)]
  expect layout(chips, Space { width: 15, gap: 1 }, plus).picture() == ["aaaaa bbb ccccc"]
  expect layout(chips, Space { width: 11, gap: 1 }, plus).picture() == ["aaa bbb ccc"]
  expect layout(chips, Space { width: 10, gap: 1 }, plus).picture() == ["aaa bbb ##"]
}

test "the chips that stay get back the room that hiding frees" {
  expect layout([chip(9, 3), rigid(8)], Space { width: 10, gap: 1 }, plus).picture()
    == ["aaaaaaa ##"]
}

test "a chip whose shortest width is over its full one keeps its full one" {
  expect layout([chip(2, 5), chip(9, 1)], Space { width: 6, gap: 1 }, plus).picture() == ["aa bbb"]
}

test "the counter can push out a chip that had fitted" {
  found = layout(List.filled(5, rigid(4)), Space { width: 9, max_rows: 2, gap: 1 }, plus)
  expect found.picture() == ["aaaa bbbb", "cccc ##"]
  expect found.hidden == [3, 4] and found.counter?.count == 2
}

test "a counter that gains a digit pushes out another chip, and counts it" {
  space = Space { width: 10, gap: 1 }
  expect layout(List.filled(11, rigid(3)), space, plus).picture() == ["aaa bbb ##"]
  found = layout(List.filled(12, rigid(3)), space, plus)
  expect found.picture() == ["aaa ###"] and found.counter?.count == 11
}

test "a larger number can have a narrower counter" {
  words = ["", "one", "two", "three", "four", "five"]
  found =
    layout(List.filled(5, rigid(2)), Space { width: 4, max_rows: 2, gap: 1 }, n => words[n].size)
  expect found.picture() == ["aa", "####"] and found.counter?.count == 4
}

test "a required chip stays, in its place, while optional ones before it are hidden" {
  found = layout([rigid(3), rigid(3), rigid(3), required(3)], Space { width: 10, gap: 1 }, plus)
  expect found.picture() == ["aaa ddd ##"] and found.hidden == [1, 2]
}

test "once a required chip is hidden, no optional one shows, however small" {
  found = layout([rigid(1), required(4), required(6)], Space { width: 10, gap: 1 }, plus)
  expect found.picture() == ["bbbb ##"] and found.hidden == [0, 2]
}

test "an optional chip that no row can hold is hidden alone" {
  found = layout([rigid(11), rigid(3), rigid(3)], Space { width: 10, max_rows: 3, gap: 1 }, plus)
  expect found.picture() == ["bbb ccc ##"] and found.hidden == [0]
}

test "a required chip that no row can hold takes the optional ones with it" {
  found = layout([required(11), rigid(3), required(3)], Space { width: 10, gap: 1 }, plus)
  expect found.picture() == ["ccc ##"] and found.hidden == [0, 1]
}

test "the counter can stand alone, but is never clipped" {
  expect layout([rigid(5)], Space { width: 2 }, plus).picture() == ["##"]
  expect layout([rigid(5)], Space { width: 1 }, plus) fails TooNarrow {}
  expect layout([rigid(1)], Space { width: 1 }, plus).picture() == ["a"]
}
