// Works out how wide the focused chip should be, and which start lets it show that wide.
//
// These functions try the same numbers of chips from several starts, so the counter is measured for
// them in advance. `counter_widths` has its width when one chip shows, when two do, and so on.

part of chips

// The start to use, and the focused chip at its best width, unless the focus is ignored.
type View { start: Size, focus: Focus? }

// Moves the start towards the chip at `index`, until that can show at its best width.
fn follow_focus(
  index: Size,
  start: Size,
  chips: [Chip],
  room: Int,
  counter_widths: [Width],
  field_width: Width?,
  space: Space,
) -> View {
  proved require index < chips.size, counter_widths.size < chips.size

  // The best width doesn't depend on the start, and the start moves only if it falls short of that.
  claim result.focus?.width
    == width_from(index, index, chips, room, counter_widths, field_width, space)
  claim if result.focus is some(best) {
    best.shows_from(result.start, chips, room, counter_widths, field_width, space)
      and if best.shows_from(start, chips, room, counter_widths, field_width, space) {
        result.start == start
      }
  }

  claim min(start, index) <= result.start <= max(start, index) and is_focus(result.focus, chips)
  claim if result.focus is some(best) {
    best.index == index and any other: Layout {
      other.is_option(result.start, chips, room, counter_widths, field_width, space)
        and other.shows(index)
        and other.gives(best)
    }
  } else {
    result.start == start
  }

  claim every rival: Layout {
    if result.focus is some(best)
        and rival.is_option(result.start, chips, room, counter_widths, field_width, space)
        and rival.keeps_required(chips) {
      any other: Layout {
        other.is_option(result.start, chips, room, counter_widths, field_width, space)
          and other.keeps_required(chips)
          and other.gives(best)
      }
    }
  }

  claim every other: Layout {
    if other.is_option(index, chips, room, counter_widths, field_width, space)
        and other.shows(index) {
      result.focus is some(best) and if other.keeps_required(chips) { other.is_within(best) }
    }
  }

  claim every other: Layout {
    if other.is_option(start, chips, room, counter_widths, field_width, space)
        and other.shows(index)
        and other.keeps_required(chips)
        and other.gives(result.focus) {
      result.start == start
    }
  }

  width = width_from(index, index, chips, room, counter_widths, field_width, space)
    else return View { start, focus: none }
  best = Focus { index, width }

  var moved = start
  while moved != index
      and not best.shows_from(moved, chips, room, counter_widths, field_width, space) {
    decreases max(index - moved, moved - index)

    moved = Strip(best, chips, room, counter_widths, field_width, space).next_start(moved)
  }

  View { start: moved, focus: best }
}

fn Focus.shows_from(
  self,
  start: Size,
  chips: [Chip],
  room: Int,
  counter_widths: [Width],
  field_width: Width?,
  space: Space,
) -> Bool {
  proved require @index < chips.size, counter_widths.size < chips.size

  width_from(start, @index, chips, room, counter_widths, field_width, space) is some(width)
    and width >= @width
}

// Returns the most width that hiding from this start can give the chip at `index`, or none if it
// can't show. No required chip is hidden for it, if they can all show.
fn width_from(
  start: Size,
  index: Size,
  chips: [Chip],
  room: Int,
  counter_widths: [Width],
  field_width: Width?,
  space: Space,
) -> Width? {
  proved require index < chips.size, counter_widths.size < chips.size

  claim if result is some(width) {
    width <= chips[index].full_width and any other: Layout {
      other.is_option(start, chips, room, counter_widths, field_width, space)
        and other.shows(index)
        and other.gives(Focus { index, width })
    }
  }

  claim every rival: Layout {
    if result is some(width)
        and rival.is_option(start, chips, room, counter_widths, field_width, space)
        and rival.keeps_required(chips) {
      any other: Layout {
        other.is_option(start, chips, room, counter_widths, field_width, space)
          and other.keeps_required(chips)
          and other.gives(Focus { index, width })
      }
    }
  }

  claim every other: Layout {
    if other.is_option(start, chips, room, counter_widths, field_width, space)
        and other.shows(index) {
      result is some(width)
        and if other.keeps_required(chips) { other.is_within(Focus { index, width }) }
    }
  }

  order = keeping_order(chips, room, start, space)
  fewest = 1 + (order.indexes.find(index) else panic("the order has every chip"))
  required_count = order.indexes.partition_point(kept => chips[kept].is_required)
  prove every other: Layout {
    if other.is_option(start, chips, room, counter_widths, field_width, space) {
      other.shows(index) == (other.visible.size >= fewest)
        and other.keeps_required(chips) == (other.visible.size >= required_count)
    }
  } by {
    shows_only_first(other, order, chips, space)
    keeps_by_count(other, required_count, order, chips, space)
  }

  if fewest < required_count
      and most_width(index, required_count, chips, order, counter_widths, field_width, space)
        is some(width) {
    return width
  }

  most_width(index, fewest, chips, order, counter_widths, field_width, space)
}

// Returns the most width that the chip at `index` can have beside a counter, while at least the
// first `fewest` chips of the order show, or none if they can't.
fn most_width(
  index: Size,
  fewest: Size,
  chips: [Chip],
  order: KeepingOrder,
  counter_widths: [Width],
  field_width: Width?,
  space: Space,
) -> Width? {
  proved require is_keeping_order(order, chips, space),
    index < chips.size,
    counter_widths.size < chips.size
  proved require fewest >= 1

  claim if result is some(width) {
    width <= chips[index].full_width and any other: Layout {
      other.is_option(order.start, chips, order.room, counter_widths, field_width, space)
        and other.visible.size >= fewest
        and other.gives(Focus { index, width })
    }
  }

  claim every other: Layout {
    if other.is_option(order.start, chips, order.room, counter_widths, field_width, space)
        and other.visible.size >= fewest {
      result is some(width) and other.is_within(Focus { index, width })
    }
  }

  // Showing more chips can only help by making the counter narrower.
  var most: Width? = none, narrowest = space.width + 1
  for shown in fewest..counter_widths.size + 1 {
    invariant every other: Layout {
      if other.is_option(order.start, chips, order.room, counter_widths, field_width, space)
          and other.visible.size >= fewest
          and (other.visible.size < shown or counter_widths[other.visible.size - 1] >= narrowest) {
        most is some(width) and other.is_within(Focus { index, width })
      }
    }

    counter_width = counter_widths[shown - 1]
    if counter_width >= narrowest { continue }
    narrowest = counter_width

    tail = Tail { counter_width, field_width }
    focus = Focus { index, width: most else 0 }
    if has_room(chips, order, shown, tail, focus, space) {
      widened = focus.widened(chips, order, shown, tail, space)
      proof room_has_option(shown, widened, chips, order, counter_widths, field_width, space)
      most = widened.width
      if most == chips[index].full_width { break }
    } else if not has_room(chips, order, shown, Tail { ..tail, counter_width: 0 }, focus, space) {
      break
    }
  }

  most
}

// No more chips than this can show from any start, since no more copies of the narrowest fit.
fn most_visible(chips: [Chip], space: Space) -> Size {
  claim every other: Layout {
    every field_width: Width? {
      if other.accounts_for(chips) and other.fits(chips, space, field_width) {
        other.visible.size <= result
      }
    }
  }

  shortest = chips.map(chip => chip.item().shortest).min() else return 0
  chips.size.partition_point(below => copies_fit(shortest, below + 1, space))
}

fn copies_fit(width: Width, count: Size, space: Space) -> Bool {
  claim never panics
  claim terminates
  claim every other: Layout {
    if other.has_slots(width, count, space) { result }
  }

  items = List.filled(count, Item { full: width, shortest: width })
  prove every other: Layout {
    if other.has_slots(width, count, space) {
      is_wrapping(other.visible[..count].map(placed => Slot { ..placed.slot, width }), items, space)
    }
  }

  rows.fits(items, space)
}
