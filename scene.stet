// Gathers what stays the same while the search tries different starts and numbers of chips.

part of chips

// `room` is the most width that a chip could have if it showed alone. `counter_widths` has the
// counter's width when one chip shows, when two do, and so on, as far as it was measured.
type Scene {
  chips: [Chip],
  space: Space,
  field_width: Width?,
  room: Int,
  counter_widths: List<Width>,
} where counter_widths.size < chips.size

// Measures the counter for one visible chip. Following a focus tries the same numbers of chips from
// several starts, so then it's measured for every number that could show.
fn Scene.new(
  chips: [Chip],
  space: Space,
  measure_counter: fn(Size) -> Width,
  field_width: Width?,
  focus: Size?,
  limit: Limit?,
) -> Scene {
  proved require chips.size > 0

  claim result.room == room_alone(chips, space, measure_counter, field_width)

  // With a focus, the counter is measured for every possible layout that shows a chip beside it.
  claim every other: Layout {
    if focus is not none
        and other.is_possible(chips, result.room, space, measure_counter, field_width, limit)
        and other.visible.size > 0
        and other.counter is not none {
      other.is_option(other.start, result)
    }
  }

  most_shown = if chips.size == 1 {
    0
  } else if focus is none {
    1
  } else {
    most_visible(chips, space).clamp(1, most_allowed(chips, limit))
  }

  counter_widths = List.filled_by(most_shown, at => measure_counter(chips.size - 1 - at))

  // In a single row, a chip has to fit beside the field and the counter for all the other chips.
  lone_room = if space.max_rows == 1 and counter_widths.first() is some(lone_width) {
    space.width - (space.gap + lone_width + field_span(field_width, space))
  } else {
    Int(space.width)
  }

  Scene { chips, space, field_width, room: lone_room, counter_widths }
}

fn Scene.tail(self, counter_width: Width?) -> Tail {
  Tail { counter_width, field_width: @field_width }
}

// The most chips that may show beside a counter, which has to count at least one.
fn most_allowed(chips: [Chip], limit: Limit?) -> Int { min(chips.size - 1, limit else chips.size) }

// No more chips than this can show from any start, since no more copies of the narrowest fit.
fn most_visible(chips: [Chip], space: Space) -> Size {
  claim every other: Layout {
    every field_width: Width? {
      if other.accounts_for(chips) and other.fits(chips, space, field_width) {
        other.visible.size <= result
      }
    }
  }

  shortest = chips.map(chip => chip.item().shortest).min() else return 0
  chips.size.partition_point(below => copies_fit(shortest, below + 1, space))
}

fn copies_fit(width: Width, count: Size, space: Space) -> Bool {
  claim never panics
  claim terminates
  claim every other: Layout {
    if other.has_slots(width, count, space) { result }
  }

  items = List.filled(count, Item { full: width, shortest: width })
  prove every other: Layout {
    if other.has_slots(width, count, space) {
      is_wrapping(other.visible[..count].map(placed => Slot { ..placed.slot, width }), items, space)
    }
  }

  rows.fits(items, space)
}
