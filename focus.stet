// Works out how wide the focused chip should be, and which start lets it show that wide.
//
// These functions try the same numbers of chips from several starts, so the counter is measured for
// them in advance. `counter_widths` has its width when one chip shows, when two do, and so on.

part of chips

// The start to use, and the focused chip at its best width, unless the focus is ignored.
type View { start: Size, focus: Focus? }

// Moves the start towards the chip at `index`, until that can show at its best width.
fn follow_focus(
  index: Size,
  start: Size,
  chips: [Chip],
  room: Int,
  counter_widths: [Width],
  field_width: Width?,
  space: Space,
) -> View {
  at_focus = keeping_order(chips, room, index, space)
  best = best_width(index, chips, at_focus, counter_widths, field_width, space)
    else return View { start, focus: none }

  var moved = start
  while moved != index {
    order = keeping_order(chips, room, moved, space)
    if best_width(index, chips, order, counter_widths, field_width, space) is some(width)
        and width >= best {
      break
    }

    strip = Strip(chips, room, counter_widths, field_width, space)
    moved = strip.next_start(moved, Focus { index, width: best })
  }

  View { start: moved, focus: Focus { index, width: best } }
}

// Returns the most width that hiding in this order can give the chip at `index`, or none if it
// can't show. No required chip is hidden for it, if they can all show.
fn best_width(
  index: Size,
  chips: [Chip],
  order: KeepingOrder,
  counter_widths: [Width],
  field_width: Width?,
  space: Space,
) -> Width? {
  fewest = 1 + (order.indexes.find(index) else panic("the order has every chip"))
  required_count = chips.count(chip => chip.is_required)
  if fewest < required_count
      and most_width(index, required_count, chips, order, counter_widths, field_width, space)
        is some(width) {
    return width
  }

  most_width(index, fewest, chips, order, counter_widths, field_width, space)
}

// Returns the most width that the chip at `index` can have beside a counter, while at least the
// first `fewest` chips of the order show, or none if they can't.
fn most_width(
  index: Size,
  fewest: Size,
  chips: [Chip],
  order: KeepingOrder,
  counter_widths: [Width],
  field_width: Width?,
  space: Space,
) -> Width? {
  // Showing more chips can only help by making the counter narrower.
  var most: Width? = none, narrowest = space.width + 1
  for shown in fewest..counter_widths.size + 1 {
    counter_width = counter_widths[shown - 1]
    if counter_width >= narrowest { continue }
    narrowest = counter_width

    tail = Tail { counter_width, field_width }
    focus = Focus { index, width: most else 0 }
    if has_room(chips, order, shown, tail, focus, space) {
      most = focus.widened(chips, order, shown, tail, space).width
      if most == chips[index].full_width { break }
    } else if not has_room(chips, order, shown, Tail { ..tail, counter_width: 0 }, focus, space) {
      break
    }
  }

  most
}

// No more chips than this can show from any start, since no more copies of the narrowest fit.
fn most_visible(chips: [Chip], space: Space) -> Size {
  narrowest = chips.min_by(chip => chip.item().shortest)?.item() else return 0
  chips.size.partition_point(below => rows.fits(List.filled(below + 1, narrowest), space))
}
