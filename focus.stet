// Works out how wide the focused chip should be, and which start lets it show that wide.

part of chips

// The start to use, and the focused chip at the width that it should get, unless the focus is
// ignored.
type View { start: Size, focus: Focus? }

// The most width that the focused chip can have from some start, and whether every required chip
// shows with it.
type Offer { width: Width, keeps_required: Bool }

// What's wanted of a start: that it gives the focus its width, and perhaps that every required chip
// shows too.
type Goal { focus: Focus, needs_required: Bool }

fn Goal.is_met_by(self, offer: Offer?) -> Bool {
  offer is some(Offer { width, keeps_required })
    and width >= @focus.width
    and (keeps_required or not @needs_required)
}

// Moves the start towards the chip at `index`, until that can show at its best width. If the
// required chips all show from the given start, they have to from the new one too, or else it
// stays.
fn Scene.follow_focus(self, index: Size, start: Size) -> View {
  proved require index < @chips.size

  // The best width doesn't depend on the start. The start moves only if it falls short of that, and
  // only to one that doesn't.
  claim if @offer_from(index, index) is some(best) {
    result.focus is some(focus)
      and (if @offer_from(start, index) is some(given) and given.width >= best.width {
        result.start == start and focus.width == best.width
      })
      and if result.start != start {
        @offer_from(result.start, index) is some(used)
          and used.width >= best.width
          and focus.width == best.width
      }
  } else {
    result.focus is none
  }

  claim min(start, index) <= result.start <= max(start, index) and is_focus(result.focus, @chips)

  // Some layout from the new start gives the focus that width.
  claim if result.focus is some(focus) {
    focus.index == index and any other: Layout {
      other.is_option(result.start, self) and other.shows(index) and other.gives(focus)
    }
  } else {
    result.start == start
  }

  // One of those shows every required chip, if that can be done from either start.
  claim every rival: Layout {
    if result.focus is some(focus)
        and (rival.start == start or rival.start == result.start)
        and rival.is_option(rival.start, self)
        and rival.keeps_required(@chips) {
      any other: Layout {
        other.is_option(result.start, self) and other.keeps_required(@chips) and other.gives(focus)
      }
    }
  }

  // Nobody could do better with the start at the focus, short of hiding a required chip.
  claim every other: Layout {
    if other.is_option(index, self) and other.shows(index) {
      result.focus is some(focus) and if other.keeps_required(@chips) { other.is_within(focus) }
    }
  }

  // The start stays if anyone could do as well from there, with every required chip showing.
  claim every other: Layout {
    if other.is_option(start, self)
        and other.shows(index)
        and other.keeps_required(@chips)
        and other.gives(result.focus) {
      result.start == start
    }
  }

  best = @offer_from(index, index) else return View { start, focus: none }
  focus = Focus { index, width: best.width }
  if start == index { return View { start, focus } }

  given = @offer_from(start, index)
  goal = Goal { focus, needs_required: given?.keeps_required else false }
  if not goal.is_met_by(given) and @start_for(goal, start, best) is some(moved) {
    return View { start: moved, focus }
  }

  // The start stays, since it meets the goal or no other does. The chip gets what's offered there.
  offer = given else panic("the focus's own start meets a goal that needs no required chips")
  View { start, focus: Focus { index, width: min(offer.width, best.width) } }
}

// Returns the first start after this one, up to the focus's own, that meets the goal. `best` is the
// offer from the focus's own.
fn Scene.start_for(self, goal: Goal, start: Size, best: Offer) -> Size? {
  proved require goal.focus.index < @chips.size, start != goal.focus.index

  claim if result is some(moved) {
    min(start, goal.focus.index) <= moved <= max(start, goal.focus.index)
      and moved != start
      and if moved == goal.focus.index {
        goal.is_met_by(best)
      } else {
        goal.is_met_by(@offer_from(moved, goal.focus.index))
      }
  } else {
    not goal.is_met_by(best)
  }

  // Nothing is proved of the starts that a strip proposes, so each is checked before it's used.
  index = goal.focus.index
  strip = Strip(self, goal)
  var moved = strip.next_start(start)
  while moved != index {
    decreases max(index - moved, moved - index)

    if goal.is_met_by(@offer_from(moved, index)) { return moved }
    moved = strip.next_start(moved)
  }

  if goal.is_met_by(best) { index } else { none }
}

// Returns the most width that hiding from this start can give the chip at `index`, or none if it
// can't show. No required chip is hidden for it, if they can all show.
fn Scene.offer_from(self, start: Size, index: Size) -> Offer? {
  proved require index < @chips.size

  claim if result is some(offer) {
    offer.width <= @chips[index].full_width and any other: Layout {
      other.is_option(start, self)
        and other.shows(index)
        and other.gives(Focus { index, width: offer.width })
        and if offer.keeps_required { other.keeps_required(@chips) }
    }
  }

  claim every other: Layout {
    if result is some(offer) and other.is_option(start, self) and other.keeps_required(@chips) {
      offer.keeps_required
    }
  }

  claim every other: Layout {
    if other.is_option(start, self) and other.shows(index) {
      result is some(offer)
        and if other.keeps_required(@chips) { other.is_within(Focus { index, width: offer.width }) }
    }
  }

  order = keeping_order(@chips, @room, start, @space)
  fewest = 1 + (order.indexes.find(index) else panic("the order has every chip"))
  required_count = order.indexes.partition_point(kept => @chips[kept].is_required)
  prove every other: Layout {
    if other.is_option(start, self) {
      other.shows(index) == (other.visible.size >= fewest)
        and other.keeps_required(@chips) == (other.visible.size >= required_count)
    }
  } by {
    shows_first(other, order, @chips, @space)
    keeps_by_count(other, required_count, order, @chips, @space)
  }

  if fewest < required_count and @most_width(index, required_count, order) is some(width) {
    return Offer { width, keeps_required: true }
  }

  width = try @most_width(index, fewest, order)
  Offer { width, keeps_required: fewest >= required_count }
}

// Returns the most width that the chip at `index` can have beside a counter, while at least the
// first `fewest` chips of the order show, or none if they can't.
fn Scene.most_width(self, index: Size, fewest: Size, order: KeepingOrder) -> Width? {
  proved require is_keeping_order(order, @chips, @space), order.room == @room
  proved require index < @chips.size, fewest >= 1

  claim if result is some(width) {
    width <= @chips[index].full_width and any other: Layout {
      other.is_option(order.start, self)
        and other.visible.size >= fewest
        and other.gives(Focus { index, width })
    }
  }

  claim every other: Layout {
    if other.is_option(order.start, self) and other.visible.size >= fewest {
      result is some(width) and other.is_within(Focus { index, width })
    }
  }

  // Showing more chips can only help by making the counter narrower.
  var most: Width? = none, narrowest = @space.width + 1
  for shown in fewest..@counter_widths.size + 1 {
    invariant every other: Layout {
      if other.is_option(order.start, self)
          and other.visible.size >= fewest
          and (other.visible.size < shown or @counter_widths[other.visible.size - 1] >= narrowest) {
        most is some(width) and other.is_within(Focus { index, width })
      }
    }

    counter_width = @counter_widths[shown - 1]
    if counter_width >= narrowest { continue }
    narrowest = counter_width

    tail = @tail(counter_width)
    focus = if most is some(width) {
      Focus { index, width }
    } else {
      Focus.at_shortest(index, @chips)
    }

    if has_room(@chips, order, shown, tail, focus, @space) {
      widened = focus.widened(@chips, order, shown, tail, @space)
      proof room_has_option(shown, widened, order, self)
      most = widened.width
      if most == @chips[index].full_width { break }
    } else if not has_room(@chips, order, shown, @tail(0), focus, @space) {
      break
    }
  }

  most
}
