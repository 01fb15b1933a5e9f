// Gathers what stays the same while the search tries different starts and numbers of chips.

part of chips

// `room` is the most width that a chip could have if it showed alone. `counter_widths` has the
// counter's width when one chip shows, when two do, and so on, as far as it was measured.
type Scene { chips: [Chip], space: Space, field_width: Width?, room: Int, counter_widths: [Width] }
  claim @counter_widths.size < @chips.size

fn Scene.new(chips: [Chip], space: Space, field_width: Width?, counter_widths: [Width]) -> Scene {
  proved require counter_widths.size < chips.size

  // In a single row, a chip has to fit beside the field and the counter for all the other chips.
  lone_room = if space.max_rows == 1 and counter_widths.first() is some(lone_width) {
    space.width - (space.gap + lone_width + field_span(field_width, space))
  } else {
    Int(space.width)
  }

  Scene { chips, space, field_width, room: lone_room, counter_widths }
}

// Returns the counter's widths for a scene. Its room depends on the one for a single visible chip.
// Following a focus tries the same numbers of chips from several starts, so then the counter is
// measured for every number that could show.
fn measure_in_advance(
  chips: [Chip],
  space: Space,
  measure_counter: fn(Size) -> Width,
  focus: Size?,
  limit: Limit?,
) -> List<Width> {
  claim every other: Layout {
    every field_width: Width? {
      if focus is not none
          and other.accounts_for(chips)
          and other.fits(chips, space, field_width)
          and other.keeps_to(limit)
          and other.counter is not none {
        other.visible.size <= result.size
      }
    }
  }

  most_shown = if chips.size <= 1 {
    0
  } else if focus is none {
    1
  } else {
    most_visible(chips, space).clamp(1, most_allowed(chips, limit))
  }

  List.filled_by(most_shown, at => measure_counter(chips.size - 1 - at))
}

fn Scene.tail(self, counter_width: Width?) -> Tail {
  Tail { counter_width, field_width: @field_width }
}

// The most chips that may show beside a counter, which has to count at least one.
fn most_allowed(chips: [Chip], limit: Limit?) -> Int { min(chips.size - 1, limit else chips.size) }

// No more chips than this can show from any start, since no more copies of the narrowest fit.
fn most_visible(chips: [Chip], space: Space) -> Size {
  claim every other: Layout {
    every field_width: Width? {
      if other.accounts_for(chips) and other.fits(chips, space, field_width) {
        other.visible.size <= result
      }
    }
  }

  shortest = chips.map(chip => chip.item().shortest).min() else return 0
  chips.size.partition_point(below => copies_fit(shortest, below + 1, space))
}

fn copies_fit(width: Width, count: Size, space: Space) -> Bool {
  claim never panics
  claim terminates
  claim every other: Layout {
    if other.has_slots(width, count, space) { result }
  }

  items = List.filled(count, Item { full: width, shortest: width })
  prove every other: Layout {
    if other.has_slots(width, count, space) {
      is_wrapping(other.visible[..count].map(placed => Slot { ..placed.slot, width }), items, space)
    }
  }

  rows.fits(items, space)
}
