// Puts the chips in the order in which they're hidden, and finds how few have to be.

part of chips

// Every chip's index, from the last one to be hidden to the first. `room` is the most width that
// a chip could have if it showed alone.
type KeepingOrder { indexes: List<Size>, room: Int, start: Size }

// Ranks are compared field by field, and the lowest is kept longest. A chip that no row can hold is
// hidden before others of its kind, or all the chips that follow it would be hidden too. So is one
// that needs more than the room.
type Rank { is_optional: Bool, exceeds_row: Bool, exceeds_room: Bool }

Rank is Ordered

fn keeping_order(chips: [Chip], room: Int, start: Size, space: Space) -> KeepingOrder {
  claim result.room == room and result.start == start and is_keeping_order(result, chips, space)

  // The chips from the start on come first, and then the earlier ones, nearest first.
  by_position = List.filled_by(chips.size, at => {
    Size(if start + at < chips.size { start + at } else { chips.size - 1 - at })
  })

  prove every index in 0..chips.size {
    by_position[if index >= start { index - start } else { chips.size - 1 - index }] == index
  }

  indexes = by_position.sorted_by(index => chips[index].rank(room, space))
  KeepingOrder { indexes, room, start }
}

fn Chip.rank(self, room: Int, space: Space) -> Rank {
  shortest = @item().shortest
  Rank {
    is_optional: not @is_required,
    exceeds_row: shortest > space.width,
    exceeds_room: shortest > room,
  }
}

// Lays out as many chips as fit beside their counter, up to the limit, given that they don't all
// fit without one. It measures only the counters that the scene doesn't have.
fn Scene.hide_fewest(
  self,
  order: KeepingOrder,
  focus: Focus?,
  limit: Limit?,
  measure_counter: fn(Size) -> Width,
) -> Layout? {
  proved require is_keeping_order(order, @chips, @space), is_focus(focus, @chips)
  proved require order.room == room_alone(@chips, @space, measure_counter, @field_width)
  proved require if @field_width is some(width) { width <= @space.width }
  proved require @chips.size == 1 or not @counter_widths.is_empty()
  proved require every at, width in @counter_widths {
    width == measure_counter(@chips.size - 1 - at)
  }

  proved require every other: Layout {
    if other.is_valid(@chips, order.room, @space, @field_width) { other.counter is not none }
  }

  claim if result is some(found) {
    found.counter is some(counter)
      and counter.slot.width == measure_counter(counter.count)
      and found.keeps_to(limit)
      and found.is_arranged(
        @chips,
        order,
        found.visible.size,
        @tail(counter.slot.width),
        focus,
        @space,
      )
      and found.is_fairest(@chips, focus?.index, @field_width, @space)
  }

  claim every other: Layout {
    if other.is_possible(@chips, order.room, @space, measure_counter, @field_width, limit)
        and other.start == order.start
        and other.gives(focus) {
      result is some(found) and found.shows_as_much(other, @chips)
    }
  }

  // With no focus to widen, a chip shows if anyone could have shown one alone, in any order.
  claim every other: Layout {
    if focus is none
        and other.shows_one(@chips, @space, @field_width)
        and other.holds_count(measure_counter) {
      result is some(found) and found.visible.size > 0
    }
  }

  // If hiding every chip hides no required one, then neither does this, from any start.
  claim every other: Layout {
    if result is some(found)
        and other.accounts_for(@chips)
        and other.keeps_required(@chips)
        and other.visible.size == 0 {
      found.keeps_required(@chips)
    }
  } by {
    none_required(other, @chips)
  }

  claim if result is none {
    not tail_fits(measure_counter(@chips.size), @field_width, @space)
  }

  spec lone_width: Width = @counter_widths.first() else 0
  prove every other: Layout {
    if other.shows_one(@chips, @space, @field_width)
        and other.counter is some(counter)
        and counter.slot.width >= lone_width {
      any alone: Layout {
        alone.start == order.start
          and alone.shows_one_in_order(@chips, order.room, lone_width, @space, @field_width)
      }
    }
  } by {
    first_shows_alone(other, @chips, order, lone_width, @space, @field_width)
  }

  // A larger number can have a narrower counter, so a binary search could miss the best layout.
  // Instead each miss rules out what it can: `too_many` chips or more don't fit beside a counter
  // that's at least `missed_width` wide.
  no_counter = @tail(none)
  var too_many =
    first_misfit(@chips, order, most_allowed(@chips, limit) + 1, no_counter, focus, @space)
  var missed_width = 0
  for shown in reverse 0..too_many {
    invariant too_many > 0 or not tail_fits(missed_width, @field_width, @space)
    invariant shown > 0 or not tail_fits(measure_counter(@chips.size), @field_width, @space)
    invariant every other: Layout {
      if other.is_valid(@chips, order.room, @space, @field_width)
          and other.start == order.start
          and other.keeps_to(limit)
          and other.gives(focus)
          and other.counter is some(counter) {
        (other.visible.size < too_many or counter.slot.width < missed_width)
          and (other.visible.size < shown or counter.slot.width < measure_counter(counter.count))
      }
    }

    counter_width = @counter_widths.get(shown - 1) else measure_counter(@chips.size - shown)
    if shown >= too_many and counter_width >= missed_width { continue }

    tail = @tail(counter_width)
    if arrange_around(focus, @chips, order, shown, tail, @space) is some(found) {
      prove every other: Layout {
        if other.is_valid(@chips, order.room, @space, @field_width)
            and other.start == order.start
            and other.visible.size <= shown {
          found.shows_as_much(other, @chips)
        }
      } by {
        shows_by_count(found, other, order, @chips, @space)
      }

      return found
    }

    too_many = first_misfit(@chips, order, shown, tail, focus, @space)
    missed_width = counter_width
  }

  none
}

// Returns the fewest chips of the keeping order that don't fit before the tail, or `shown` if every
// smaller number does.
fn first_misfit(
  chips: [Chip],
  order: KeepingOrder,
  shown: Size,
  tail: Tail,
  focus: Focus?,
  space: Space,
) -> Size {
  proved require is_keeping_order(order, chips, space), shown <= chips.size

  claim result <= shown
  claim if result == 0 and shown > 0 {
    tail.width(space.gap) is some(width) and width > space.width
  }

  claim every other: Layout {
    if result < shown {
      not other.makes_room(chips, order, result, tail, focus, space)
    }
  }

  shown.partition_point(count => has_room(chips, order, count, tail, focus, space))
}
