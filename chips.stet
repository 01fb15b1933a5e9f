// Fits chips into a limited number of rows, with room for an overflow counter and a typing field.

pub module

import ./rows { Item, comes_before, ends_row, is_fairer_to, is_inside, is_wrapping }

part focus, skipping, proofs/chips, proofs/focus

must not panic

pub type Width = rows.Width
pub type RowCount = rows.RowCount
pub type Space = rows.Space
pub type Slot = rows.Slot

// The most chips that may show beside the counter.
pub type Limit = Int where it >= 1

// A chip may be given any width from its shortest to its full one. If its shortest is the wider of
// the two, as "A…" can be wider than "Al", it's never trimmed.
pub data Chip { full_width: Width, shortest_width: Width, is_required: Bool = false }

// The index is the chip's position in the caller's list.
pub data Placed { index: Size, slot: Slot }

pub data Counter { count: Size, slot: Slot }

pub data Layout {
  visible: List<Placed>,  // These are in the caller's order.
  hidden: List<Size>,     // These are indexes, in the same order.
  counter: Counter?,
  field: Slot?,  // It runs to the end of the last row.
  row_count: Size,
  start: Size = 0,  // It's the start that was used, to pass in next time.
}

// There's no layout: the field is wider than a row, or the counter can't fit (beside the field, if
// there is one) however many chips are hidden, in the order that `outlasts` gives, with no more
// than the limit left.
pub type TooNarrow = for_field | for_counter

// What follows the chips. It wraps as one item, which keeps the counter in the last row.
type Tail { counter_width: Width?, field_width: Width? }

// The focused chip, which isn't trimmed below this width.
type Focus { index: Size, width: Width }

// Every chip's index, from the last one to be hidden to the first. `room` is the most width that
// a chip could have if it showed alone.
type KeepingOrder { indexes: List<Size>, room: Int, start: Size }

// Wraps the chips, trims the longest if they don't fit, and hides some if they still don't.
// `measure_counter` returns the width of the counter for a number of hidden chips. `field_width` is
// the least that the typing field needs, or none if there's no field. `start` is the position
// in the list where the view begins, and may be past the end. `focus` is the position of the chip
// that the keyboard is on. That chip is trimmed last, and the start moves to keep it in view.
// `limit` is the most chips that show beside the counter. If they all fit without one, they all
// show, whatever the limit.
pub fn layout(
  chips: [Chip],
  space: Space,
  measure_counter: fn(Size) -> Width,
  field_width: Width? = none,
  start: Size = 0,
  focus: Size? = none,
  limit: Limit? = none,
) -> Layout fails TooNarrow {
  // The most width that a chip could have if it showed alone. A single row has to hold the counter
  // for all the other chips too, and the field.
  spec room = if space.max_rows == 1 and chips.size > 1 {
    room_left(measure_counter(chips.size - 1), field_width, space) - space.gap
  } else {
    Int(space.width)
  }

  claim terminates
  claim if succeeds {
    result.accounts_for(chips) and result.hides_required_last(chips)
  }

  claim if succeeds { result.keeps_to(limit) }
  claim if succeeds { result.hides_in_order(chips, room, space) }
  claim if succeeds {
    result.fits(chips, space, field_width) and result.is_packed(space)
  }

  claim if succeeds { result.trims_longest_first(chips, focus) }
  claim if succeeds { result.fills_trimmed_rows(chips, space, field_width) }
  claim if succeeds and result.counter is some(counter) {
    counter.slot.width == measure_counter(counter.count)
  }

  // There's no counter if anyone could have shown every chip, at any widths and in any positions.
  claim every other: Layout {
    if other.shows_all(chips) and other.fits(chips, space, field_width) {
      succeeds and result.counter is none
    }
  }

  // Nobody who hid chips in the same order, and kept to the limit, could have succeeded where this
  // fails.
  claim every other: Layout {
    if other.is_valid(chips, room, space, field_width)
        and other.keeps_to(limit)
        and other.start == start
        and (if other.counter is some(counter) {
          counter.slot.width >= measure_counter(counter.count)
        }) {
      succeeds
    }
  }

  // Nor could they have hidden fewer, except by taking width from the focused chip.
  claim every other: Layout {
    if succeeds
        and other.is_valid(chips, room, space, field_width)
        and other.keeps_to(limit)
        and other.start == result.start
        and other.matches_focus(result, focus)
        and (if other.counter is some(counter) {
          counter.slot.width >= measure_counter(counter.count)
        }) {
      result.hidden.size <= other.hidden.size
    }
  }

  // It never hides every chip, or fails, if anyone could have shown one alone, whichever they
  // chose.
  claim every other: Layout {
    if other.shows_one(chips, space, field_width)
        and (if other.counter is some(counter) {
          counter.slot.width >= measure_counter(counter.count)
        }) {
      succeeds and result.visible.size > 0
    }
  }

  // Nobody who hid the same chips could have left more of the one that's trimmed the shortest. So
  // short chips are trimmed only if trimming longer ones isn't enough, and none is if all can be
  // whole.
  claim every other: Layout {
    every floor: Width {
      if succeeds
          and other.is_valid(chips, room, space, field_width)
          and other.hidden == result.hidden
          and other.counter?.slot.width == result.counter?.slot.width
          and other.matches_focus(result, focus)
          and other.spares(chips, floor) {
        result.spares(chips, floor)
      }
    }
  }

  // Nobody who hid the same chips could have made one wider by trimming only longer ones, in any
  // row.
  claim every other: Layout {
    if succeeds
        and other.is_valid(chips, room, space, field_width)
        and other.hidden == result.hidden
        and other.counter?.slot.width == result.counter?.slot.width
        and other.matches_focus(result, focus) {
      not other.is_fairer_than(result)
    }
  }

  // The start moves only towards a focused chip, which then shows.
  claim if succeeds and result.start != start {
    focus is some(index)
      and result.shows(index)
      and min(start, index) <= result.start <= max(start, index)
  }

  // The focused chip shows if anyone could have shown it with the start at it. Nobody who hid the
  // same chips as this could then have made it wider.
  claim every other: Layout {
    if focus is some(index)
        and other.is_valid(chips, room, space, field_width)
        and other.keeps_to(limit)
        and other.start == index
        and other.shows(index)
        and (if other.counter is some(counter) {
          counter.slot.width >= measure_counter(counter.count)
        }) {
      succeeds and result.shows(index) and every rival: Layout {
        if rival.is_valid(chips, room, space, field_width)
            and rival.hidden == result.hidden
            and rival.counter?.slot.width == result.counter?.slot.width {
          result.matches_focus(rival, focus)
        }
      }
    }
  }

  // If there's a counter anyway, the focused chip is as wide as anyone could have made it with the
  // start at it, short of hiding a required chip.
  claim every other: Layout {
    if succeeds
        and result.counter is not none
        and other.is_valid(chips, room, space, field_width)
        and other.keeps_to(limit)
        and focus == other.start
        and other.keeps_required(chips)
        and (if other.counter is some(counter) {
          counter.slot.width >= measure_counter(counter.count)
        }) {
      result.matches_focus(other, focus)
    }
  }

  // The start stays if anyone could have shown the focused chip as wide from there, and hidden no
  // required chip.
  claim every other: Layout {
    if succeeds
        and other.is_valid(chips, room, space, field_width)
        and other.keeps_to(limit)
        and other.start == start
        and other.keeps_required(chips)
        and other.matches_focus(result, focus)
        and (if other.counter is some(counter) {
          counter.slot.width >= measure_counter(counter.count)
        }) {
      result.start == start
    }
  }

  // No required chip is hidden if anyone could have shown them all, from the start that was given
  // or from the one that's used.
  claim every other: Layout {
    if succeeds
        and other.is_valid(chips, room, space, field_width)
        and other.keeps_to(limit)
        and (other.start == start or other.start == result.start)
        and other.keeps_required(chips)
        and (if other.counter is some(counter) {
          counter.slot.width >= measure_counter(counter.count)
        }) {
      result.keeps_required(chips)
    }
  }

  // It fails only if there's no room even with every chip hidden.
  claim (fails :for_field) == (field_width is some(width) and width > space.width)
  claim if fails :for_counter {
    chips.size > 0 and not tail_fits(measure_counter(chips.size), field_width, space)
  }

  if field_width is some(width) and width > space.width { fail :for_field }

  // The order makes no difference while nothing is hidden, so the counter isn't measured for it.
  any_order = keeping_order(chips, space.width, start, space)
  no_counter = Tail { counter_width: none, field_width }
  prove every other: Layout {
    if other.shows_all(chips) and other.fits(chips, space, field_width) {
      Layout { ..other, hidden: [], counter: none }.makes_room(
        chips, any_order, chips.size, no_counter, none, space,
      )
    }
  }

  focused: Focus? = if focus is some(index) and index < chips.size {
    Focus { index, width: 0 }
  } else {
    none
  }

  if arrange_around(focused, chips, any_order, chips.size, no_counter, space) is some(found) {
    return found
  }

  // The counter is measured in advance for one visible chip, or for every number that could show if
  // there's a focus to follow.
  most_shown = if chips.size <= 1 {
    0
  } else if focused is none {
    1
  } else {
    most_visible(chips, space).clamp(1, most_allowed(chips, limit))
  }

  counter_widths = List.filled_by(most_shown, at => measure_counter(chips.size - 1 - at))

  // In a single row, a chip has to fit beside the field and the counter for all the other chips.
  lone_width: Width = counter_widths.first() else 0
  lone_room = if space.max_rows == 1 and chips.size > 1 {
    space.width - (space.gap + lone_width + field_span(field_width, space))
  } else {
    Int(space.width)
  }

  view = if focused is some(named) {
    follow_focus(named.index, start, chips, lone_room, counter_widths, field_width, space)
  } else {
    View { start, focus: none }
  }

  order = if lone_room == any_order.room and view.start == any_order.start {
    any_order
  } else {
    keeping_order(chips, lone_room, view.start, space)
  }

  prove every other: Layout {
    if other.shows_one(chips, space, field_width)
        and other.counter is some(counter)
        and counter.slot.width >= lone_width {
      any alone: Layout {
        alone.start == view.start
          and alone.shows_one_in_order(chips, room, lone_width, space, field_width)
      }
    }
  } by {
    first_shows_alone(other, chips, order, lone_width, space, field_width)
  }

  found = hide_fewest(
    chips, order, limit, view.focus, counter_widths, measure_counter, field_width, space,
  ) else fail :for_counter
  prove if view.focus is some(best) { found.shows(best.index) }
  prove every other: Layout {
    if focus is some(index)
        and index < chips.size
        and other.is_valid(chips, room, space, field_width)
        and other.keeps_to(limit)
        and other.visible.size > 0
        and (if other.counter is some(counter) {
          counter.slot.width >= measure_counter(counter.count)
        }) {
      other.is_option(other.start, chips, room, counter_widths, field_width, space)
    }
  }

  // A layout that shows no chip keeps the required ones only if there are none.
  prove every other: Layout {
    if other.accounts_for(chips) and other.keeps_required(chips) and other.visible.size == 0 {
      found.keeps_required(chips)
    }
  } by {
    prove every index in found.hidden { other.hidden.has(index) }
  }

  found
}

// Lays out as many chips as fit beside their counter, up to the limit, given that they don't all
// fit without one. `counter_widths` has those that were already measured, from one visible chip up.
fn hide_fewest(
  chips: [Chip],
  order: KeepingOrder,
  limit: Limit?,
  focus: Focus?,
  counter_widths: [Width],
  measure_counter: fn(Size) -> Width,
  field_width: Width?,
  space: Space,
) -> Layout? {
  proved require is_keeping_order(order, chips, space), is_focus(focus, chips)
  proved require 0 <= counter_widths.size < chips.size,
    if field_width is some(width) { width <= space.width }
  proved require every at, width in counter_widths { width == measure_counter(chips.size - 1 - at) }
  proved require every other: Layout {
    if other.is_valid(chips, order.room, space, field_width) { other.counter is not none }
  }

  claim if result is some(found) {
    found.counter is some(counter)
      and counter.slot.width == measure_counter(counter.count)
      and found.keeps_to(limit)
      and found.is_arranged(
        chips,
        order,
        found.visible.size,
        Tail { counter_width: counter.slot.width, field_width },
        focus,
        space,
      )
      and found.is_fairest(chips, focus?.index, field_width, space)
  }

  claim every other: Layout {
    if other.is_valid(chips, order.room, space, field_width)
        and other.start == order.start
        and other.keeps_to(limit)
        and other.gives(focus)
        and other.counter is some(counter)
        and counter.slot.width >= measure_counter(counter.count) {
      result is some(found) and found.shows_as_much(other, chips)
    }
  }

  claim if result is none {
    not tail_fits(measure_counter(chips.size), field_width, space)
  }

  // A larger number can have a narrower counter, so a binary search could miss the best layout.
  // Instead each miss rules out what it can: `too_many` chips or more don't fit beside a counter
  // that's at least `missed_width` wide.
  no_counter = Tail { counter_width: none, field_width }
  var too_many =
    first_misfit(chips, order, most_allowed(chips, limit) + 1, no_counter, focus, space)
  var missed_width = 0
  for shown in reverse 0..too_many {
    invariant too_many > 0 or not tail_fits(missed_width, field_width, space)
    invariant shown > 0 or not tail_fits(measure_counter(chips.size), field_width, space)
    invariant every other: Layout {
      if other.is_valid(chips, order.room, space, field_width)
          and other.start == order.start
          and other.keeps_to(limit)
          and other.gives(focus)
          and other.counter is some(counter) {
        (other.visible.size < too_many or counter.slot.width < missed_width)
          and (other.visible.size < shown or counter.slot.width < measure_counter(counter.count))
      }
    }

    counter_width = counter_widths.get(shown - 1) else measure_counter(chips.size - shown)
    if shown >= too_many and counter_width >= missed_width { continue }

    tail = Tail { counter_width, field_width }
    if arrange_around(focus, chips, order, shown, tail, space) is some(found) {
      prove every other: Layout {
        if other.is_valid(chips, order.room, space, field_width)
            and other.start == order.start
            and other.visible.size <= shown {
          found.shows_as_much(other, chips)
        }
      } by {
        shows_as_much(found, other, order, chips, space)
      }

      return found
    }

    too_many = first_misfit(chips, order, shown, tail, focus, space)
    missed_width = counter_width
  }

  none
}

// The most chips that may show beside a counter, which has to count at least one.
fn most_allowed(chips: [Chip], limit: Limit?) -> Int { min(chips.size - 1, limit else chips.size) }

fn keeping_order(chips: [Chip], room: Int, start: Size, space: Space) -> KeepingOrder {
  claim result.room == room and result.start == start and is_keeping_order(result, chips, space)

  // The chips from the start on come first, and then the earlier ones, nearest first.
  by_position = List.filled_by(chips.size, at => {
    Size(if start + at < chips.size { start + at } else { chips.size - 1 - at })
  })

  prove every index in 0..chips.size {
    by_position[if index >= start { index - start } else { chips.size - 1 - index }] == index
  }

  indexes = by_position.sorted_by(index => chips[index].rank(room, space))
  KeepingOrder { indexes, room, start }
}

// A chip that no row can hold is hidden before others of its kind, or all the chips that follow it
// would be hidden too. So is one that needs more than the room. The lowest rank is kept longest.
fn Chip.rank(self, room: Int, space: Space) -> (Bool, Bool, Bool) {
  shortest = @item().shortest
  (not @is_required, shortest > space.width, shortest > room)
}

// Returns the fewest chips of the keeping order that don't fit before the tail, or `shown` if every
// smaller number does.
fn first_misfit(
  chips: [Chip],
  order: KeepingOrder,
  shown: Size,
  tail: Tail,
  focus: Focus?,
  space: Space,
) -> Size {
  proved require is_keeping_order(order, chips, space), shown <= chips.size

  claim result <= shown
  claim if result == 0 and shown > 0 {
    tail.width(space.gap) is some(width) and width > space.width
  }

  claim every other: Layout {
    if result < shown {
      not other.makes_room(chips, order, result, tail, focus, space)
    }
  }

  shown.partition_point(count => has_room(chips, order, count, tail, focus, space))
}

// Whether the first `shown` chips of the keeping order fit before the tail.
fn has_room(
  chips: [Chip],
  order: KeepingOrder,
  shown: Size,
  tail: Tail,
  focus: Focus?,
  space: Space,
) -> Bool {
  proved require is_keeping_order(order, chips, space), shown <= chips.size

  // Claims can only reason about the widths that a search tried if these calls are known to return.
  claim never panics
  claim terminates
  claim every other: Layout {
    if other.makes_room(chips, order, shown, tail, focus, space) { result }
  }

  claim if shown == 0 and not result {
    tail.width(space.gap) is some(width) and width > space.width
  }

  indexes = order.indexes[..shown].sorted()
  prove every other: Layout {
    if other.makes_room(chips, order, shown, tail, focus, space) {
      every index in indexes { other.shows(index) }
    }
  } by {
    shows_first(other, order, chips, space)
  }

  items = items_to_wrap(chips, indexes, tail, focus, space) else return false
  rows.fits(items, space)
}

// Returns the focus at the most width that its chip can have, with the others at their shortest.
fn Focus.widened(
  self,
  chips: [Chip],
  order: KeepingOrder,
  shown: Size,
  tail: Tail,
  space: Space,
) -> Focus {
  proved require is_keeping_order(order, chips, space), shown <= chips.size, is_focus(self, chips)

  claim is_focus(result, chips) and result.index == @index and result.width >= @width
  claim result == self or has_room(chips, order, shown, tail, result, space)
  claim every other: Layout {
    if other.makes_room(chips, order, shown, tail, none, space) { other.is_within(result) }
  }

  extra = (chips[@index].full_width - @width).partition_point(below => {
    has_room(chips, order, shown, tail, Focus { ..self, width: @width + below + 1 }, space)
  })

  Focus { ..self, width: @width + extra }
}

// As `arrange`, but the focused chip first takes all the width that it can.
fn arrange_around(
  focus: Focus?,
  chips: [Chip],
  order: KeepingOrder,
  shown: Size,
  tail: Tail,
  space: Space,
) -> Layout? {
  proved require is_keeping_order(order, chips, space), shown <= chips.size, is_focus(focus, chips)
  proved require (tail.counter_width is none) == (shown == chips.size)

  claim if result is some(found) { found.is_arranged(chips, order, shown, tail, focus, space) }

  claim every other: Layout {
    if other.makes_room(chips, order, shown, tail, focus, space) { result is not none }
  }

  claim if result is some(found) {
    found.is_fairest(chips, focus?.index, tail.field_width, space)
  }

  claim if shown == 0 and result is none {
    tail.width(space.gap) is some(width) and width > space.width
  }

  var widest = focus
  if focus is some(least) {
    if not has_room(chips, order, shown, tail, least, space) { return none }
    widest = least.widened(chips, order, shown, tail, space)
  }

  found = try arrange(chips, order, shown, tail, widest, space)
  proof fairest_around(found, widest, chips, order, shown, tail, space)
  found
}

// Lays out the first `shown` chips of the keeping order, or returns none if they don't fit.
fn arrange(
  chips: [Chip],
  order: KeepingOrder,
  shown: Size,
  tail: Tail,
  focus: Focus?,
  space: Space,
) -> Layout? {
  proved require is_keeping_order(order, chips, space), shown <= chips.size, is_focus(focus, chips)
  proved require (tail.counter_width is none) == (shown == chips.size)

  // A proof can only call this to get a layout if it's known to return.
  claim never panics
  claim terminates
  claim if result is some(found) {
    found.accounts_for(chips) and found.hides_required_last(chips)
  }

  claim if result is some(found) {
    found.start == order.start and found.hides_in_order(chips, order.room, space)
  }

  claim if result is some(found) { found.fits(chips, space, tail.field_width) }
  claim if result is some(found) { found.is_packed(space) }
  claim if result is some(found) { found.trims_longest_first(chips, focus?.index) }
  claim if result is some(found) { found.gives(focus) }
  claim (result is not none) == has_room(chips, order, shown, tail, focus, space)
  claim if result is some(found) { found.fills_trimmed_rows(chips, space, tail.field_width) }
  claim if result is some(found) and found.counter is some(counter) {
    counter.count == chips.size - shown and tail.counter_width == counter.slot.width
  }

  claim every other: Layout {
    if other.makes_room(chips, order, shown, tail, focus, space) { result is not none }
  }

  claim every other: Layout {
    if result is some(found)
        and other.makes_room(chips, order, shown, tail, focus, space)
        and other.visible.size == shown {
      not other.is_fairer_than(found)
    }
  }

  claim every other: Layout {
    every floor: Width {
      if result is some(found)
          and other.makes_room(chips, order, shown, tail, focus, space)
          and other.visible.size == shown
          and other.spares(chips, floor) {
        found.spares(chips, floor)
      }
    }
  }

  claim if shown == 0 and result is none {
    tail.width(space.gap) is some(width) and width > space.width
  }

  indexes = order.indexes[..shown].sorted()
  hidden = order.indexes[shown..].sorted()
  prove are_ascending_indexes(indexes, chips.size) and are_ascending_indexes(hidden, chips.size)
  prove every index in 0..chips.size { indexes.has(index) != hidden.has(index) }

  prove every other: Layout {
    if other.makes_room(chips, order, shown, tail, focus, space) {
      every index in indexes { other.shows(index) }
    }
  } by {
    shows_first(other, order, chips, space)
  }

  items = try items_to_wrap(chips, indexes, tail, focus, space)
  prove every other: Layout {
    if other.makes_room(chips, order, shown, tail, focus, space) {
      is_wrapping(other.slots(indexes, tail, space), items, space)
    }
  }

  slots = try rows.wrap(items, space)
  var found = Layout {
    visible: List.filled_by(shown, at => Placed { index: indexes[at], slot: slots[at] }),
    hidden,
    counter: none,
    field: none,
    row_count: if slots.last() is some(last) { last.row + 1 } else { 0 },
    start: order.start,
  }

  prove found.visible.map(placed => placed.index) == indexes

  if slots.get(shown) is some(tail_slot) {
    var x = Int(tail_slot.x)
    if tail.counter_width is some(width) {
      found.counter = Counter { count: found.hidden.size, slot: Slot { ..tail_slot, width } }
      x += width + space.gap
    }

    if tail.field_width is not none {
      found.field = Slot { row: tail_slot.row, x, width: space.width - x }
    }
  }

  // The claims on trimming need a long search without this.
  proof trims_like_items(found, chips, slots, items, tail.field_width, focus, space)

  prove every other: Layout {
    if other.makes_room(chips, order, shown, tail, focus, space) and other.visible.size == shown {
      other.shows_same_chips(found) and not other.is_fairer_than(found)
    }
  } by {
    if other.makes_room(chips, order, shown, tail, focus, space) and other.visible.size == shown {
      fair_like_items(found, other, chips, indexes, slots, items, tail, space)
    }
  }

  found
}

// Returns these chips and then the tail, or none if the tail is wider than a row.
fn items_to_wrap(
  chips: [Chip],
  indexes: [Size],
  tail: Tail,
  focus: Focus?,
  space: Space,
) -> List<Item>? {
  proved require are_ascending_indexes(indexes, chips.size)

  claim every other: Layout {
    if other.holds_tail(chips, tail, space)
        and other.gives(focus)
        and every index in indexes { other.shows(index) } {
      result is some(items) and is_wrapping(other.slots(indexes, tail, space), items, space)
    }
  }

  var items = indexes.map(index => chips[index].item(least_width(focus, index)))
  if tail.width(space.gap) is some(width) {
    if width > space.width { return none }
    items.push(Item { full: width, shortest: width })
  }

  items
}

// Returns none if there's neither a counter nor a field.
fn Tail.width(self, gap: Width) -> Int? {
  match (@counter_width, @field_width) {
    (some(counter), some(field)) => counter + gap + field
    (some(width), none) | (none, some(width)) => Int(width)
    (none, none) => none
  }
}

fn field_span(field_width: Width?, space: Space) -> Int {
  if field_width is some(width) { space.gap + width } else { 0 }
}

fn Chip.item(self, least: Width = 0) -> Item {
  Item { full: @full_width, shortest: min(max(@shortest_width, least), @full_width) }
}

fn least_width(focus: Focus?, index: Size) -> Width {
  if focus is some(focused) and focused.index == index { focused.width } else { 0 }
}

TooNarrow is Shown {
  fn text(self) -> Text {
    match self {
      :for_field => "a row is too narrow for the typing field"
      :for_counter => "the last row has no room for the counter"
    }
  }
}

// The claims above are written in terms of these definitions, which are never compiled.

// Whether the layout keeps the basic rules. It may hide or trim more than it needs to, and its
// counter may have any width.
pub spec fn Layout.is_valid(
  self,
  chips: [Chip],
  room: Int,
  space: Space,
  field_width: Width?,
) -> Bool {
  @accounts_for(chips) and @hides_in_order(chips, room, space) and @fits(chips, space, field_width)
}

// Each chip is either visible or hidden, in the caller's order, and the counter counts the hidden.
pub spec fn Layout.accounts_for(self, chips: [Chip]) -> Bool {
  shown = @visible.map(placed => placed.index)
  shown.size + @hidden.size == chips.size
    and are_ascending_indexes(shown, chips.size)
    and are_ascending_indexes(@hidden, chips.size)
    and (every index in 0..chips.size { shown.has(index) != @hidden.has(index) })
    and if @counter is some(counter) {
      counter.count == @hidden.size > 0
    } else {
      @hidden.is_empty()
    }
}

pub spec fn are_ascending_indexes(indexes: [Size], size: Int) -> Bool {
  every i, index in indexes {
    index < size and every j in 0..i { indexes[j] < index }
  }
}

// If a required chip is hidden, then every visible chip is required too.
pub spec fn Layout.hides_required_last(self, chips: [Chip]) -> Bool {
  every index in @hidden {
    every placed in @visible {
      index < chips.size
        and placed.index < chips.size
        and if chips[index].is_required { chips[placed.index].is_required }
    }
  }
}

pub spec fn Layout.keeps_required(self, chips: [Chip]) -> Bool {
  every index in @hidden { index < chips.size and not chips[index].is_required }
}

// No more chips than the limit show beside the counter.
pub spec fn Layout.keeps_to(self, limit: Limit?) -> Bool {
  if limit is some(most) and @counter is not none { @visible.size <= most }
}

pub spec fn Layout.shows(self, index: Size) -> Bool {
  any placed in @visible { placed.index == index }
}

// If the rival shows the focused chip, then so does this, and at least as wide.
pub spec fn Layout.matches_focus(self, rival: Layout, focus: Size?) -> Bool {
  every theirs in rival.visible {
    if focus == theirs.index {
      any placed in @visible {
        placed.index == theirs.index and placed.slot.width >= theirs.slot.width
      }
    }
  }
}

// Each visible chip outlasts each hidden one, so the number that's hidden settles which they are.
pub spec fn Layout.hides_in_order(self, chips: [Chip], room: Int, space: Space) -> Bool {
  every index in @hidden {
    every placed in @visible { outlasts(placed.index, index, chips, room, @start, space) }
  }
}

// Whether chip a is hidden only after chip b. A required chip outlasts an optional one, then one
// that a row can hold outlasts one that no row can, then one that fits in the room outlasts one
// that doesn't. After that, those before the start go from the first on, and then the others from
// the end.
pub spec fn outlasts(
  a: Size,
  b: Size,
  chips: [Chip],
  room: Int,
  start: Size,
  space: Space,
) -> Bool {
  a < chips.size
    and b < chips.size
    and if chips[a].is_required != chips[b].is_required {
      chips[a].is_required
    } else if chips[a].fits_in(space.width) != chips[b].fits_in(space.width) {
      chips[a].fits_in(space.width)
    } else if chips[a].fits_in(room) != chips[b].fits_in(room) {
      chips[a].fits_in(room)
    } else if b < start {
      b < a
    } else {
      start <= a < b
    }
}

pub spec fn Chip.fits_in(self, room: Int) -> Bool { @full_width <= room or @shortest_width <= room }

// The chips, the counter and the field follow each other inside the space, at widths that they
// allow.
pub spec fn Layout.fits(self, chips: [Chip], space: Space, field_width: Width?) -> Bool {
  @row_count <= space.max_rows
    and (every i, placed in @visible {
      placed.index < chips.size
        and chips[placed.index].allows(placed.slot.width)
        and placed.slot.row < @row_count
        and is_inside(placed.slot, space)
        and every j in 0..i { comes_before(@visible[j].slot, placed.slot, space) }
    })
    and (if @counter is some(counter) { @ends_last_row(counter.slot, space) })
    and (@field is none) == (field_width is none)
    and if @field is some(field) and field_width is some(least) {
      @ends_last_row(field, space)
        and field.width >= least
        and field.x + field.width == space.width
        and if @counter is some(counter) { comes_before(counter.slot, field, space) }
    }
}

// Whether the slot is inside the last row, after every chip.
pub spec fn Layout.ends_last_row(self, slot: Slot, space: Space) -> Bool {
  slot.row == @row_count - 1
    and is_inside(slot, space)
    and every placed in @visible { comes_before(placed.slot, slot, space) }
}

// Each row starts at its edge, neighbors are exactly one gap apart, and no row is empty.
pub spec fn Layout.is_packed(self, space: Space) -> Bool {
  slots = @visible.map(placed => placed.slot)
    + (if @counter is some(counter) { [counter.slot] } else { [] })
    + if @field is some(field) { [field] } else { [] }
  rows.is_packed(slots, space) and @row_count == rows.rows_used(slots)
}

// A chip that's wider than a trimmed one in its row is at its shortest, or else comes first and has
// just one unit more, or has the focus.
pub spec fn Layout.trims_longest_first(self, chips: [Chip], focus: Size?) -> Bool {
  every trimmed in @visible {
    every other in @visible {
      trimmed.index < chips.size
        and other.index < chips.size
        and if trimmed.slot.width < chips[trimmed.index].full_width
            and other.slot.row == trimmed.slot.row
            and other.slot.width > trimmed.slot.width {
              other.slot.width <= chips[other.index].shortest_width
                or (other.index < trimmed.index and other.slot.width == trimmed.slot.width + 1)
                or focus == other.index
            }
    }
  }
}

// No chip is trimmed while its row has room to spare.
pub spec fn Layout.fills_trimmed_rows(
  self,
  chips: [Chip],
  space: Space,
  field_width: Width?,
) -> Bool {
  every placed in @visible {
    placed.index < chips.size
      and if placed.slot.width < chips[placed.index].full_width {
        @is_row_full(placed.slot.row, space, field_width)
      }
  }
}

// The field always runs to the end of its row, so it fills one only if it has no more than it asked
// for.
pub spec fn Layout.is_row_full(self, row: Size, space: Space, field_width: Width?) -> Bool {
  (any placed in @visible { ends_row(placed.slot, row, space) })
    or (@counter is some(counter) and ends_row(counter.slot, row, space))
    or (@field is some(field) and field.row == row and field_width == field.width)
}

// Whether some chip is wider here, and each chip that's narrower here still has more than that one
// had.
pub spec fn Layout.is_fairer_than(self, rival: Layout) -> Bool {
  @visible.size == rival.visible.size and any i, gainer in rival.visible {
    @visible[i].slot.width > gainer.slot.width and every j, placed in rival.visible {
      @visible[j].slot.width >= min(placed.slot.width, gainer.slot.width + 1)
    }
  }
}

// Whether no chip is trimmed to less than the floor.
pub spec fn Layout.spares(self, chips: [Chip], floor: Width) -> Bool {
  every placed in @visible {
    placed.index < chips.size and placed.slot.width >= min(chips[placed.index].full_width, floor)
  }
}

pub spec fn Chip.allows(self, width: Width) -> Bool {
  width == @full_width or @shortest_width <= width < @full_width
}

pub spec fn Layout.shows_all(self, chips: [Chip]) -> Bool {
  @visible.size == chips.size and every i, placed in @visible { placed.index == i }
}

// Whether the layout shows just one chip, which may be any that SPEC.md allows.
pub spec fn Layout.shows_one(self, chips: [Chip], space: Space, field_width: Width?) -> Bool {
  @visible.size == 1
    and @accounts_for(chips)
    and @hides_required_last(chips)
    and @fits(chips, space, field_width)
}

// Whether a counter of this width, and the field if there is one, fit in an empty row.
pub spec fn tail_fits(counter_width: Int, field_width: Width?, space: Space) -> Bool {
  room_left(counter_width, field_width, space) >= 0
}

// What they leave of that row.
pub spec fn room_left(counter_width: Int, field_width: Width?, space: Space) -> Int {
  space.width - counter_width - if field_width is some(width) { space.gap + width } else { 0 }
}
