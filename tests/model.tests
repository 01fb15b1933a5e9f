// Compares the package with a slow model, which hides one chip at a time, tries every way to break
// the rest into rows, and widens one unit at a time. It sees only what a user does.
import chips { Chip, Layout, Limit, Slot, Space }
import random

// counter_widths has the counter's width for each number from 0 up.
data Case {
  all: List<Chip>,
  space: Space,
  counter_widths: List<Size>,
  field_width: Size?,
  start: Size = 0,
  focus: Size? = none,
  limit: Limit? = none,
}

// focus_width is none if there's no focus, or it's ignored.
data View { start: Size, hidden: List<Size>, focus_width: Size? }

fn fits_in_row(widths: [Int], space: Space) -> Bool {
  widths.sum() + (widths.size - 1) * space.gap <= space.width
}

fn can_wrap(widths: [Int], rows_left: Int, space: Space) -> Bool {
  if widths.is_empty() { return true }
  if rows_left == 0 { return false }
  for count in 1..=widths.size {
    if fits_in_row(widths[..count], space) and can_wrap(widths[count..], rows_left - 1, space) {
      return true
    }
  }

  false
}

fn least_width(chip: Chip) -> Int { min(chip.shortest_width, chip.full_width) }

// The widths of the chips that aren't hidden, trimmed to the cap where they allow, and then one
// for the counter and the field together.
fn Case.widths_at(self, hidden: [Size], cap: Int) -> List<Int> {
  var widths = List<Int>(), tail = List<Int>()
  for index, chip in @all {
    if not hidden.has(index) { widths.push(cap.clamp(least_width(chip), chip.full_width)) }
  }

  if not hidden.is_empty() { tail.push(@counter_widths[hidden.size]) }
  if @field_width is some(width) { tail.push(width) }
  if not tail.is_empty() { widths.push(tail.sum() + (tail.size - 1) * @space.gap) }
  widths
}

fn Case.has_room(self, hidden: [Size], cap: Int) -> Bool {
  can_wrap(@widths_at(hidden, cap), @space.max_rows, @space)
}

// Whether this chip fits with all the others hidden.
fn Case.fits_alone(self, index: Size) -> Bool {
  @has_room(List.filled_by(@all.size, at => Size(at)).filter(at => at != index), 0)
}

// Those before the start go from the first on, and then the others from the end.
fn Case.first_to_go(self, choices: [Size]) -> Size? {
  if choices.first() is some(first) and first < @start { first } else { choices.last() }
}

fn Case.next_to_hide(self, hidden: [Size]) -> Size? {
  for is_required in [false, true] {
    var choices = List<Size>()
    for index, chip in @all {
      if chip.is_required == is_required and not hidden.has(index) { choices.push(index) }
    }

    too_wide = choices.filter(index => least_width(@all[index]) > @space.width)
    crowded_out = choices.filter(index => @space.max_rows == 1 and not @fits_alone(index))
    if (@first_to_go(too_wide) else @first_to_go(crowded_out) else @first_to_go(choices))
        is some(index) {
      return index
    }
  }

  none
}

// Whether more chips than the limit would show beside a counter.
fn Case.is_over_limit(self, hidden: [Size]) -> Bool {
  @limit is some(limit) and not hidden.is_empty() and @all.size - hidden.size > limit
}

fn Case.hides_required(self, hidden: [Size]) -> Bool {
  hidden.any(index => @all[index].is_required)
}

// Returns none if there's no layout.
fn Case.expected_hidden(self) -> List<Size>? {
  var hidden = List<Size>()
  while @is_over_limit(hidden) or not @has_room(hidden, 0) {
    hidden.push(try @next_to_hide(hidden))
  }

  hidden.sorted()
}

// The same case, with a chip that always has this width.
fn Case.with_fixed(self, index: Size, width: Size) -> Case {
  var fixed = copy self
  fixed.all[index] = Chip { ..@all[index], full_width: width, shortest_width: width }
  fixed
}

// Each way to show the focus from this start, with the fewest hidden first.
fn Case.views_of(self, focus: Size) -> List<View> {
  var hidden = @expected_hidden() else return []
  keeps_required = not @hides_required(hidden)
  var views = List<View>()
  while not hidden.has(focus) {
    if keeps_required and @hides_required(hidden) { break }
    for width in reverse least_width(@all[focus])..@all[focus].full_width + 1 {
      if @with_fixed(focus, width).has_room(hidden, 0) {
        views.push(View { start: @start, hidden: hidden.sorted(), focus_width: width })
        break
      }
    }

    if hidden.is_empty() { break }
    hidden.push(@next_to_hide(hidden) else panic("the focus is still there to hide"))
  }

  views
}

// Returns none if there's no layout.
fn Case.expected_view(self) -> View? {
  if @focus is some(focus)
      and focus < @all.size
      and Case { ..self, start: focus }.views_of(focus).filter_map(view => view.focus_width).max()
        is some(best) {
    keeps_required = @expected_hidden() is some(hidden) and not @hides_required(hidden)
    var moved = copy self
    loop {
      for view in moved.views_of(focus) {
        if keeps_required and @hides_required(view.hidden) { continue }
        if view.focus_width is some(width) and width >= best { return view }
      }

      if moved.start == focus { break }
      moved.start += if moved.start < focus { 1 } else { -1 }
    }

    // The start stays, and as few chips are hidden as give the focus the most that it can have.
    views = @views_of(focus)
    most = views.filter_map(view => view.focus_width).max()
    return views.first_where(view => view.focus_width == most) else panic("the focus shows")
  }

  View { start: @start, hidden: try @expected_hidden(), focus_width: none }
}

// Returns a slot for each of `widths_at`'s widths. They start at their shortest, and take turns to
// gain a unit, the narrowest first, for as long as they can be wrapped.
fn Case.expected_slots(self, hidden: [Size]) -> List<Slot> {
  full = @widths_at(hidden, @space.width)
  var widths = @widths_at(hidden, 0)
  for turn in 0..@space.width {
    for at in 0..widths.size {
      if widths[at] != turn or turn == full[at] { continue }
      widths[at] += 1
      if not can_wrap(widths, @space.max_rows, @space) { widths[at] -= 1 }
    }
  }

  var slots = List<Slot>(), row = 0, x = 0
  for width in widths {
    if x + width > @space.width {
      row += 1
      x = 0
    }

    slots.push(Slot { row, x, width })
    x += width + @space.gap
  }

  slots
}

// Each number is measured once at most, and only if the counter could have to show it.
fn Case.check_measuring(self) {
  var measured = List<Size>()
  _ = chips.layout(@all, @space, count => {
    measured.push(count)
    @counter_widths[count]
  }, @field_width, @start, @focus, @limit) catch _ {}

  expect Set.of(measured).size == measured.size
  expect measured.all(count => 1 <= count <= @all.size)
  if @limit is some(limit) { expect measured.all(count => @all.size - count <= limit) }
  if @has_room([], 0) { expect measured == [] }
}

// Whether SPEC.md allows a layout that shows just one chip, whatever the order of hiding.
fn Case.could_show_one(self) -> Bool {
  indexes = List.filled_by(@all.size, index => Size(index))
  has_required = @all.any(chip => chip.is_required)
  indexes.any(shown => {
    @all[shown].is_required == has_required and @has_room(indexes.filter(at => at != shown), 0)
  })
}

fn Case.layout(self) -> Layout {
  chips.layout(@all, @space, count => @counter_widths[count], @field_width, @start, @focus, @limit)
}

// These rules are checked from the answers alone, without the model.
fn Case.check_promises(self, found: Layout) {
  expect Case { ..self, start: found.start }.layout() == found
  if @limit is some(limit) { @check_limit(found, limit) }
  if @hides_required(found.hidden) {
    expect found.visible.all(placed => @all[placed.index].is_required)
  }

  if @shows_required_unfocused() { expect not @hides_required(found.hidden) }
  if @focus is some(focus) and found.hidden.has(focus) {
    at_focus = Case { ..self, start: focus, focus: none }.layout() catch _ { return }
    expect at_focus.hidden.has(focus)
  }
}

fn Case.shows_required_unfocused(self) -> Bool {
  unfocused = Case { ..self, focus: none }.layout() catch _ { return false }
  not @hides_required(unfocused.hidden)
}

fn Case.check_limit(self, found: Layout, limit: Limit) {
  if found.counter is not none { expect found.visible.size <= limit }

  // A limit that isn't passed changes nothing, except that it can lower a focus's best width.
  unlimited = Case { ..self, limit: none }.layout()
  if unlimited.counter is none or (@focus is none and unlimited.visible.size <= limit) {
    expect found == unlimited
  }
}

fn Case.check(self) {
  @check_measuring()
  found = @layout() catch e {
    expect @expected_view() is none and not @could_show_one()
    expect (e is :for_field) == (@field_width is some(width) and width > @space.width)
    return
  }

  if found.visible.is_empty() { expect not @could_show_one() }
  @check_promises(found)
  view = @expected_view() else panic("the model has no layout")
  expect found.hidden == view.hidden and found.start == view.start
  indexes = List.filled_by(@all.size, index => Size(index))
  expect found.visible.map(placed => placed.index) == indexes.filter(at => not found.hidden.has(at))

  if @focus is some(focus) and view.focus_width is some(width) {
    @with_fixed(focus, width).check_slots(found)
  } else {
    @check_slots(found)
  }
}

fn Case.check_slots(self, found: Layout) {
  @check_fairness(found)
  expected_slots = @expected_slots(found.hidden)
  expect found.visible.map(placed => placed.slot) == expected_slots[..found.visible.size]
  if (found.counter?.slot else found.field) is some(tail) {
    expected = expected_slots[found.visible.size]
    expect (tail.row, tail.x) == (expected.row, expected.x)
  }

  @check_positions(found)
  @check_trimming(found)
}

fn Case.check_positions(self, found: Layout) {
  var slots = found.visible.map(placed => placed.slot)
  expect (found.counter is none) == found.hidden.is_empty()
  if found.counter is some(counter) {
    expect counter.count == found.hidden.size and counter.slot.row == found.row_count - 1
    expect counter.slot.width == @counter_widths[counter.count]
    slots.push(counter.slot)
  }

  expect (found.field is none) == (@field_width is none)
  if found.field is some(field) and @field_width is some(least) {
    expect field.width >= least and field.x + field.width == @space.width
    slots.push(field)
  }

  var row = -1, x = 0
  for slot in slots {
    expect (slot.row, slot.x) == (row, x) or (slot.row, slot.x) == (row + 1, 0)
    expect slot.x + slot.width <= @space.width
    row = slot.row
    x = slot.x + slot.width + @space.gap
  }

  expect found.row_count == row + 1 and found.row_count <= @space.max_rows
}

fn Case.check_trimming(self, found: Layout) {
  for placed in found.visible {
    chip = @all[placed.index]
    Slot { row, width, .. } = placed.slot
    expect least_width(chip) <= width <= chip.full_width
    if width == min(chip.full_width, @space.width) { continue }

    // This chip was trimmed, so trimming only longer ones can't have been enough, and no room is
    // left.
    expect not @has_room(found.hidden, width + 1)
    expect found.row_count == @space.max_rows and @used_width(found, row) == @space.width
    for other in found.visible {
      if other.slot.row == row and other.slot.width > width + 1 {
        expect other.slot.width == least_width(@all[other.index])
      }
    }
  }
}

// No trimmed chip could have another unit, even if every longer chip were trimmed as far as that.
fn Case.check_fairness(self, found: Layout) {
  for at, gainer in found.visible {
    if gainer.slot.width == @all[gainer.index].full_width { continue }
    var widths = @widths_at(found.hidden, gainer.slot.width + 1)
    for other, placed in found.visible {
      if other != at { widths[other] = min(widths[other], placed.slot.width) }
    }

    expect not can_wrap(widths, @space.max_rows, @space)
  }
}

// The field only counts for the width that it asked for.
fn Case.used_width(self, found: Layout, row: Int) -> Int {
  if found.field is some(field) and field.row == row and @field_width is some(least) {
    return field.x + least
  }

  var slots = found.visible.map(placed => placed.slot)
  if found.counter is some(counter) { slots.push(counter.slot) }
  last = slots.last_where(slot => slot.row == row) else panic("no row is empty")
  last.x + last.width
}

// Counter widths are drawn one by one, so a larger number often has a narrower counter.
fn random_case(edit rng: random.Rng) -> Case {
  width = rng.below(25)
  all = List.filled_by(rng.below(10), _ => Chip {
    full_width: rng.below(width + 4),
    shortest_width: rng.below(if rng.below(8) == 0 { width + 4 } else { width / 2 + 1 }),
    is_required: rng.below(3) == 0,
  })

  Case {
    all,
    space: Space { width, max_rows: 1 + rng.below(4), gap: rng.below(3) },
    counter_widths: List.filled_by(all.size + 1, _ => Size(rng.below(width + 3))),
    field_width: if rng.below(2) == 0 { Size(rng.below(width / 2 + 2)) } else { none },
  }
}

test "random layouts agree with the model" (seed: u64) {
  var rng = random.new(seed)
  for _ in 0..50 { random_case(edit rng).check() }
}

test "random layouts agree with the model from any start" (seed: u64) {
  var rng = random.new(seed)
  for _ in 0..20 {
    case = random_case(edit rng)
    Case { ..case, start: rng.below(case.all.size + 3) }.check()
  }
}

test "random layouts agree with the model with any start and focus" (seed: u64) {
  var rng = random.new(seed)
  for _ in 0..20 {
    case = random_case(edit rng)
    Case {
      ..case,
      start: rng.below(case.all.size + 3),
      focus: rng.below(case.all.size + 1),
    }.check()
  }
}

// Here most chips can show, and a narrower counter often makes up for one more of them.
fn narrow_case(edit rng: random.Rng) -> Case {
  required_odds = 1 + rng.below(5)
  all = List.filled_by(3 + rng.below(10), _ => Chip {
    full_width: rng.below(14),
    shortest_width: rng.below(5),
    is_required: rng.below(required_odds) == 0,
  })

  Case {
    all,
    space: Space { width: 6 + rng.below(6), max_rows: 1 + rng.below(2), gap: rng.below(2) },
    counter_widths: List.filled_by(all.size + 1, _ => Size(rng.below(9))),
    field_width: if rng.below(2) == 0 { Size(rng.below(3)) } else { none },
    start: rng.below(all.size + 3),
    focus: rng.below(all.size),
  }
}

test "the focus is followed as in the model through lists of narrow chips" (seed: u64) {
  var rng = random.new(seed)
  for _ in 0..10 { narrow_case(edit rng).check() }
}

test "random layouts agree with the model under a limit, with and without a focus" (seed: u64) {
  var rng = random.new(seed)
  for _ in 0..10 {
    var case = if rng.below(2) == 0 { random_case(edit rng) } else { narrow_case(edit rng) }

    // A low limit is the likeliest to hide chips that had room.
    case.limit = 1 + rng.below(if rng.below(2) == 0 { 3 } else { case.all.size + 1 })
    case.start = rng.below(case.all.size + 3)
    Case { ..case, focus: none }.check()
    Case { ..case, focus: rng.below(case.all.size + 1) }.check()
  }
}

// Here the required chips have little room beside the counter for all the optional ones. So whether
// they all show depends on whether the start brings narrow optional chips with them, or wide ones.
fn tight_case(edit rng: random.Rng) -> Case {
  max_rows = 1 + rng.below(2)
  width = (16 + rng.below(8)) / max_rows
  var all = List.filled_by(6 + rng.below(7), _ => Chip {
    full_width: if rng.below(2) == 0 { rng.below(4) } else { width - 4 },
    shortest_width: rng.below(width * 3),
  })

  for _ in 0..2 + rng.below(2) {
    all[rng.below(all.size)] = Chip {
      full_width: width / 2 + rng.below(width / 2),
      shortest_width: 3 + rng.below(3),
      is_required: true,
    }
  }

  var counter_widths = List.filled_by(all.size + 1, _ => Size(rng.below(3)))
  counter_widths[all.count(chip => not chip.is_required)] = width - rng.below(3)
  Case {
    all,
    space: Space { width, max_rows, gap: rng.below(2) },
    counter_widths,
    field_width: if rng.below(2) == 0 { Size(rng.below(3)) } else { none },
    start: rng.below(all.size + 3),
    limit: if rng.below(3) == 0 { Limit(2 + rng.below(5)) } else { none },
  }
}

test "any focus agrees with the model where the required chips only just fit" (seed: u64) {
  var rng = random.new(seed)
  for _ in 0..5 {
    case = tight_case(edit rng)
    for focus in 0..case.all.size { Case { ..case, focus }.check() }
  }
}

test "every small layout agrees with the model" {
  var kinds = List<Chip>()
  for (full_width, shortest_width) in [(0, 0), (2, 2), (5, 1), (6, 6)] {
    for is_required in [false, true] {
      kinds.push(Chip { full_width, shortest_width, is_required })
    }
  }

  space = Space { width: each(0..8), max_rows: each(1, 2), gap: each(0, 1) }
  field_width: Size? = each(none, some(1))
  for a in kinds {
    for b in kinds {
      for c in kinds {
        Case { all: [a, b, c], space, counter_widths: [9, 3, 1, 2], field_width }.check()
      }
    }
  }
}
