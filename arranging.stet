// Lays out a given number of chips, followed by the counter and the field. rows.stet does the
// wrapping and trimming.

part of chips

// What follows the chips. It wraps as one item, which keeps the counter in the last row.
type Tail { counter_width: Width?, field_width: Width? }

// The focused chip, which isn't trimmed below this width.
type Focus { index: Size, width: Width }

// Lays out every chip with no counter, or returns none if they don't fit.
fn show_all(
  focus: Size?,
  chips: [Chip],
  order: KeepingOrder,
  field_width: Width?,
  space: Space,
) -> Layout? {
  proved require is_keeping_order(order, chips, space),
    if focus is some(index) { index < chips.size }

  claim every other: Layout {
    if other.shows_all(chips) and other.fits(chips, space, field_width) { result is not none }
  }

  claim if result is some(found) {
    found.counter is none and every index in 0..chips.size { found.shows(index) }
  }

  no_counter = Tail { counter_width: none, field_width }
  prove every other: Layout {
    if other.shows_all(chips) and other.fits(chips, space, field_width) {
      Layout { ..other, hidden: [], counter: none }.makes_room(
        chips, order, chips.size, no_counter, none, space,
      )
    }
  }

  least = focus.map(index => Focus.at_shortest(index, chips))
  arrange_around(least, chips, order, chips.size, no_counter, space)
}

// As `arrange`, but the focused chip first takes all the width that it can.
fn arrange_around(
  focus: Focus?,
  chips: [Chip],
  order: KeepingOrder,
  shown: Size,
  tail: Tail,
  space: Space,
) -> Layout? {
  proved require is_keeping_order(order, chips, space), shown <= chips.size, is_focus(focus, chips)
  proved require (tail.counter_width is none) == (shown == chips.size)

  claim if result is some(found) { found.is_arranged(chips, order, shown, tail, focus, space) }

  claim every other: Layout {
    if other.makes_room(chips, order, shown, tail, focus, space) { result is not none }
  }

  claim if result is some(found) {
    found.is_fairest(chips, focus?.index, tail.field_width, space)
  }

  claim if shown == 0 and result is none {
    tail.width(space.gap) is some(width) and width > space.width
  }

  var widest = focus
  if focus is some(least) {
    if not has_room(chips, order, shown, tail, least, space) { return none }
    widest = least.widened(chips, order, shown, tail, space)
  }

  found = try arrange(chips, order, shown, tail, widest, space)
  proof fairest_around(found, widest, chips, order, shown, tail, space)
  found
}

// Lays out the first `shown` chips of the keeping order, or returns none if they don't fit.
fn arrange(
  chips: [Chip],
  order: KeepingOrder,
  shown: Size,
  tail: Tail,
  focus: Focus?,
  space: Space,
) -> Layout? {
  proved require is_keeping_order(order, chips, space), shown <= chips.size, is_focus(focus, chips)
  proved require (tail.counter_width is none) == (shown == chips.size)

  // A proof can only call this to get a layout if it's known to return.
  claim never panics
  claim terminates
  claim if result is some(found) {
    found.accounts_for(chips) and found.hides_required_last(chips)
  }

  claim if result is some(found) {
    found.start == order.start and found.hides_in_order(chips, order.room, space)
  }

  claim if result is some(found) { found.fits(chips, space, tail.field_width) }
  claim if result is some(found) { found.is_packed(space) }
  claim if result is some(found) { found.trims_longest_first(chips, focus?.index) }
  claim if result is some(found) { found.gives(focus) }
  claim (result is not none) == has_room(chips, order, shown, tail, focus, space)
  claim if result is some(found) { found.fills_trimmed_rows(chips, space, tail.field_width) }
  claim if result is some(found) and found.counter is some(counter) {
    counter.count == chips.size - shown and tail.counter_width == counter.slot.width
  }

  claim every other: Layout {
    if other.makes_room(chips, order, shown, tail, focus, space) { result is not none }
  }

  claim every other: Layout {
    if result is some(found)
        and other.makes_room(chips, order, shown, tail, focus, space)
        and other.visible.size == shown {
      not other.is_fairer_than(found)
    }
  }

  claim if shown == 0 and result is none {
    tail.width(space.gap) is some(width) and width > space.width
  }

  indexes = order.indexes[..shown].sorted()
  hidden = order.indexes[shown..].sorted()
  prove are_ascending_indexes(indexes, chips.size) and are_ascending_indexes(hidden, chips.size)
  prove every index in 0..chips.size { indexes.has(index) != hidden.has(index) }

  prove every other: Layout {
    if other.makes_room(chips, order, shown, tail, focus, space) {
      every index in indexes { other.shows(index) }
    }
  } by {
    shows_first(other, order, chips, space)
  }

  items = try items_to_wrap(chips, indexes, tail, focus, space)
  prove every other: Layout {
    if other.makes_room(chips, order, shown, tail, focus, space) {
      is_wrapping(other.slots(indexes, tail, space), items, space)
    }
  }

  slots = try rows.wrap(items, space)
  var found = Layout {
    visible: List.filled_by(shown, at => Placed { index: indexes[at], slot: slots[at] }),
    hidden,
    counter: none,
    field: none,
    row_count: if slots.last() is some(last) { last.row + 1 } else { 0 },
    start: order.start,
  }

  prove found.visible.map(placed => placed.index) == indexes

  if slots.get(shown) is some(tail_slot) {
    var x = Int(tail_slot.x)
    if tail.counter_width is some(width) {
      found.counter = Counter { count: found.hidden.size, slot: Slot { ..tail_slot, width } }
      x += width + space.gap
    }

    if tail.field_width is not none {
      found.field = Slot { row: tail_slot.row, x, width: space.width - x }
    }
  }

  // The claims on trimming need a long search without this.
  proof trims_like_items(found, chips, slots, items, tail.field_width, focus, space)

  prove every other: Layout {
    if other.makes_room(chips, order, shown, tail, focus, space) and other.visible.size == shown {
      other.shows_same_chips(found) and not other.is_fairer_than(found)
    }
  } by {
    if other.makes_room(chips, order, shown, tail, focus, space) and other.visible.size == shown {
      fair_like_items(found, other, chips, indexes, slots, items, tail, space)
    }
  }

  found
}

// Whether the first `shown` chips of the keeping order fit before the tail.
fn has_room(
  chips: [Chip],
  order: KeepingOrder,
  shown: Size,
  tail: Tail,
  focus: Focus?,
  space: Space,
) -> Bool {
  proved require is_keeping_order(order, chips, space), shown <= chips.size

  // Claims can only reason about the widths that a search tried if these calls are known to return.
  claim never panics
  claim terminates
  claim every other: Layout {
    if other.makes_room(chips, order, shown, tail, focus, space) { result }
  }

  claim if shown == 0 and not result {
    tail.width(space.gap) is some(width) and width > space.width
  }

  indexes = order.indexes[..shown].sorted()
  prove every other: Layout {
    if other.makes_room(chips, order, shown, tail, focus, space) {
      every index in indexes { other.shows(index) }
    }
  } by {
    shows_first(other, order, chips, space)
  }

  items = items_to_wrap(chips, indexes, tail, focus, space) else return false
  rows.fits(items, space)
}

fn Focus.at_shortest(index: Size, chips: [Chip]) -> Focus {
  proved require index < chips.size

  Focus { index, width: chips[index].item().shortest }
}

// Returns the focus at the most width that its chip can have, with the others at their shortest.
fn Focus.widened(
  self,
  chips: [Chip],
  order: KeepingOrder,
  shown: Size,
  tail: Tail,
  space: Space,
) -> Focus {
  proved require is_keeping_order(order, chips, space), shown <= chips.size, is_focus(self, chips)

  claim is_focus(result, chips) and result.index == @index and result.width >= @width
  claim result == self or has_room(chips, order, shown, tail, result, space)
  claim every other: Layout {
    if other.makes_room(chips, order, shown, tail, none, space) { other.is_within(result) }
  }

  extra = (chips[@index].full_width - @width).partition_point(below => {
    has_room(chips, order, shown, tail, Focus { ..self, width: @width + below + 1 }, space)
  })

  Focus { ..self, width: @width + extra }
}

// Returns these chips and then the tail, or none if the tail is wider than a row.
fn items_to_wrap(
  chips: [Chip],
  indexes: [Size],
  tail: Tail,
  focus: Focus?,
  space: Space,
) -> List<Item>? {
  proved require are_ascending_indexes(indexes, chips.size)

  claim every other: Layout {
    if other.holds_tail(chips, tail, space)
        and other.gives(focus)
        and every index in indexes { other.shows(index) } {
      result is some(items) and is_wrapping(other.slots(indexes, tail, space), items, space)
    }
  }

  var items = indexes.map(index => chips[index].item(least_width(focus, index)))
  if tail.width(space.gap) is some(width) {
    if width > space.width { return none }
    items.push(Item { full: width, shortest: width })
  }

  items
}

// Returns none if there's neither a counter nor a field.
fn Tail.width(self, gap: Width) -> Int? {
  match (@counter_width, @field_width) {
    (some(counter), some(field)) => counter + gap + field
    (some(width), none) | (none, some(width)) => Int(width)
    (none, none) => none
  }
}

fn field_span(field_width: Width?, space: Space) -> Int {
  if field_width is some(width) { space.gap + width } else { 0 }
}

fn Chip.item(self, least: Width = 0) -> Item {
  Item { full: @full_width, shortest: min(max(@shortest_width, least), @full_width) }
}

fn least_width(focus: Focus?, index: Size) -> Width {
  if focus is some(focused) and focused.index == index { focused.width } else { 0 }
}
