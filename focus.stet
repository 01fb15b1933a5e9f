// Works out how wide the focused chip should be, and which start lets it show that wide.

part of chips

// The start to use, and the focused chip at the width that it should get, unless the focus is
// ignored.
type View { start: Size, focus: Focus? }

// The most width that the focused chip can have from some start, and whether every required chip
// shows with it.
type Offer { width: Width, keeps_required: Bool }

// Moves the start towards the chip at `index`, until that can show at its best width. If the
// required chips all show from the given start, they have to from the new one too, or else it
// stays.
fn Scene.follow_focus(self, index: Size, start: Size) -> View {
  proved require index < @chips.size

  // The best width doesn't depend on the start. The start moves only if it falls short of that, and
  // only to one that doesn't.
  claim if @offer_from(index, index) is some(best) {
    result.focus is some(focus)
      and (if @offer_from(start, index) is some(given) and given.width >= best.width {
        result.start == start and focus.width == best.width
      })
      and if result.start != start {
        @offer_from(result.start, index) is some(used)
          and used.width >= best.width
          and focus.width == best.width
      }
  } else {
    result.focus is none
  }

  claim min(start, index) <= result.start <= max(start, index) and is_focus(result.focus, @chips)
  claim if result.focus is some(best) {
    best.index == index and any other: Layout {
      other.is_option(result.start, self) and other.shows(index) and other.gives(best)
    }
  } else {
    result.start == start
  }

  claim every rival: Layout {
    if result.focus is some(best)
        and (rival.start == start or rival.start == result.start)
        and rival.is_option(rival.start, self)
        and rival.keeps_required(@chips) {
      any other: Layout {
        other.is_option(result.start, self) and other.keeps_required(@chips) and other.gives(best)
      }
    }
  }

  claim every other: Layout {
    if other.is_option(index, self) and other.shows(index) {
      result.focus is some(best) and if other.keeps_required(@chips) { other.is_within(best) }
    }
  }

  claim every other: Layout {
    if other.is_option(start, self)
        and other.shows(index)
        and other.keeps_required(@chips)
        and other.gives(result.focus) {
      result.start == start
    }
  }

  best = @offer_from(index, index) else return View { start, focus: none }
  focus = Focus { index, width: best.width }
  if start == index { return View { start, focus } }

  given = @offer_from(start, index)
  wanted = Offer { ..best, keeps_required: given?.keeps_required else false }
  var moved = start, offer = given
  while moved != index and not wanted.is_met_by(offer) {
    decreases max(index - moved, moved - index)

    strip = Strip(self, focus, wanted.keeps_required)
    moved = strip.next_start(moved)
    offer = if moved == index { best } else { @offer_from(moved, index) }
  }

  // No start gives the best width without hiding a required chip, so the given one stays.
  if not wanted.is_met_by(offer) and given is some(Offer { width, .. }) {
    return View { start, focus: Focus { index, width } }
  }

  View { start: moved, focus }
}

fn Offer.is_met_by(self, other: Offer?) -> Bool {
  other is some(offer) and offer.width >= @width and (offer.keeps_required or not @keeps_required)
}

// Returns the most width that hiding from this start can give the chip at `index`, or none if it
// can't show. No required chip is hidden for it, if they can all show.
fn Scene.offer_from(self, start: Size, index: Size) -> Offer? {
  proved require index < @chips.size

  claim if result is some(offer) {
    offer.width <= @chips[index].full_width and any other: Layout {
      other.is_option(start, self)
        and other.shows(index)
        and other.gives(Focus { index, width: offer.width })
        and if offer.keeps_required { other.keeps_required(@chips) }
    }
  }

  claim every other: Layout {
    if result is some(offer) and other.is_option(start, self) and other.keeps_required(@chips) {
      offer.keeps_required
    }
  }

  claim every other: Layout {
    if other.is_option(start, self) and other.shows(index) {
      result is some(offer)
        and if other.keeps_required(@chips) { other.is_within(Focus { index, width: offer.width }) }
    }
  }

  order = keeping_order(@chips, @room, start, @space)
  fewest = 1 + (order.indexes.find(index) else panic("the order has every chip"))
  required_count = order.indexes.partition_point(kept => @chips[kept].is_required)
  prove every other: Layout {
    if other.is_option(start, self) {
      other.shows(index) == (other.visible.size >= fewest)
        and other.keeps_required(@chips) == (other.visible.size >= required_count)
    }
  } by {
    shows_only_first(other, order, @chips, @space)
    keeps_by_count(other, required_count, order, @chips, @space)
  }

  if fewest < required_count and @most_width(index, required_count, order) is some(width) {
    return Offer { width, keeps_required: true }
  }

  width = try @most_width(index, fewest, order)
  Offer { width, keeps_required: fewest >= required_count }
}

// Returns the most width that the chip at `index` can have beside a counter, while at least the
// first `fewest` chips of the order show, or none if they can't.
fn Scene.most_width(self, index: Size, fewest: Size, order: KeepingOrder) -> Width? {
  proved require is_keeping_order(order, @chips, @space), order.room == @room
  proved require index < @chips.size, fewest >= 1

  claim if result is some(width) {
    width <= @chips[index].full_width and any other: Layout {
      other.is_option(order.start, self)
        and other.visible.size >= fewest
        and other.gives(Focus { index, width })
    }
  }

  claim every other: Layout {
    if other.is_option(order.start, self) and other.visible.size >= fewest {
      result is some(width) and other.is_within(Focus { index, width })
    }
  }

  // Showing more chips can only help by making the counter narrower.
  var most: Width? = none, narrowest = @space.width + 1
  for shown in fewest..@counter_widths.size + 1 {
    invariant every other: Layout {
      if other.is_option(order.start, self)
          and other.visible.size >= fewest
          and (other.visible.size < shown or @counter_widths[other.visible.size - 1] >= narrowest) {
        most is some(width) and other.is_within(Focus { index, width })
      }
    }

    counter_width = @counter_widths[shown - 1]
    if counter_width >= narrowest { continue }
    narrowest = counter_width

    tail = @tail(counter_width)
    focus = Focus { index, width: most else 0 }
    if has_room(@chips, order, shown, tail, focus, @space) {
      widened = focus.widened(@chips, order, shown, tail, @space)
      proof room_has_option(shown, widened, order, self)
      most = widened.width
      if most == @chips[index].full_width { break }
    } else if not has_room(@chips, order, shown, @tail(0), focus, @space) {
      break
    }
  }

  most
}
