// Fits chips into a limited number of rows, with room for an overflow counter and a typing field.

pub module

import ./rows { Item, comes_before, ends_row, is_fairer_to, is_inside, is_wrapping }

part scene, hiding, arranging, focus, skipping, definitions
part proofs/hiding, proofs/arranging, proofs/focus

must not panic

pub type Width = rows.Width
pub type RowCount = rows.RowCount
pub type Space = rows.Space
pub type Slot = rows.Slot

// The most chips that may show beside the counter.
pub type Limit = Int where it >= 1

// A chip may be given any width from its shortest to its full one. If its shortest is the wider of
// the two, as "A…" can be wider than "Al", it's never trimmed.
pub data Chip { full_width: Width, shortest_width: Width, is_required: Bool = false }

// The index is the chip's position in the caller's list.
pub data Placed { index: Size, slot: Slot }

pub data Counter { count: Size, slot: Slot }

pub data Layout {
  visible: List<Placed>,  // These are in the caller's order.
  hidden: List<Size>,     // These are indexes, in the same order.
  counter: Counter?,
  field: Slot?,  // It runs to the end of the last row.
  row_count: Size,
  start: Size = 0,  // It's the start that was used, to pass in next time.
}

// There's no layout: the field is wider than a row, or the counter can't fit (beside the field, if
// there is one) however many chips are hidden, in the order that `outlasts` gives, with no more
// than the limit left.
pub type TooNarrow = for_field | for_counter

TooNarrow is Shown {
  fn text(self) -> Text {
    match self {
      :for_field => "a row is too narrow for the typing field"
      :for_counter => "the last row has no room for the counter"
    }
  }
}

// Wraps the chips, trims the longest if they don't fit, and hides some if they still don't.
// `measure_counter` returns the width of the counter for a number of hidden chips. `field_width` is
// the least that the typing field needs, or none if there's no field. `start` is the position
// in the list where the view begins, and may be past the end. `focus` is the position of the chip
// that the keyboard is on. That chip is trimmed last, and the start moves to keep it in view.
// `limit` is the most chips that show beside the counter. If they all fit without one, they all
// show, whatever the limit.
pub fn layout(
  chips: [Chip],
  space: Space,
  measure_counter: fn(Size) -> Width,
  field_width: Width? = none,
  start: Size = 0,
  focus: Size? = none,
  limit: Limit? = none,
) -> Layout fails TooNarrow {
  spec room = room_alone(chips, space, measure_counter, field_width)

  claim terminates
  claim if succeeds {
    result.accounts_for(chips) and result.hides_required_last(chips)
  }

  claim if succeeds { result.keeps_to(limit) }
  claim if succeeds { result.hides_in_order(chips, room, space) }
  claim if succeeds {
    result.fits(chips, space, field_width) and result.is_packed(space)
  }

  claim if succeeds { result.trims_longest_first(chips, focus) }
  claim if succeeds { result.fills_trimmed_rows(chips, space, field_width) }
  claim if succeeds and result.counter is some(counter) {
    counter.slot.width == measure_counter(counter.count)
  }

  // There's no counter if anyone could have shown every chip, at any widths and in any positions.
  claim every other: Layout {
    if other.shows_all(chips) and other.fits(chips, space, field_width) {
      succeeds and result.counter is none
    }
  }

  // It fails only if no layout is possible from the given start.
  claim every other: Layout {
    if other.is_possible(chips, room, space, measure_counter, field_width, limit)
        and other.start == start {
      succeeds
    }
  }

  // Nobody could have hidden fewer from the same start, except by taking width from the focused
  // chip.
  claim every other: Layout {
    if succeeds
        and other.is_possible(chips, room, space, measure_counter, field_width, limit)
        and other.start == result.start
        and other.matches_focus(result, focus) {
      result.hidden.size <= other.hidden.size
    }
  }

  // It never hides every chip, or fails, if anyone could have shown one alone, whichever they
  // chose.
  claim every other: Layout {
    if other.shows_one(chips, space, field_width) and other.holds_count(measure_counter) {
      succeeds and result.visible.size > 0
    }
  }

  // Nobody who hid the same chips could have made one wider by trimming only longer ones, in any
  // row.
  claim every other: Layout {
    if succeeds
        and other.is_valid(chips, room, space, field_width)
        and other.hides_like(result)
        and other.matches_focus(result, focus) {
      not other.is_fairer_than(result)
    }
  }

  // So they couldn't have left more of the one that's trimmed the shortest. Short chips are trimmed
  // only if trimming longer ones isn't enough, and none is if all can be whole.
  claim every other: Layout {
    every floor: Width {
      if succeeds
          and other.is_valid(chips, room, space, field_width)
          and other.hides_like(result)
          and other.matches_focus(result, focus)
          and other.spares(chips, floor) {
        result.spares(chips, floor)
      }
    }
  } by {
    fairer_or_spares(result, other, floor, chips, field_width, space)
  }

  // The start moves only towards a focused chip, which then shows.
  claim if succeeds and result.start != start {
    focus is some(index)
      and result.shows(index)
      and min(start, index) <= result.start <= max(start, index)
  }

  // The focused chip shows if anyone could have shown it with the start at it. Nobody who hid the
  // same chips as this could then have made it wider.
  claim every other: Layout {
    if focus is some(index)
        and other.is_possible(chips, room, space, measure_counter, field_width, limit)
        and other.start == index
        and other.shows(index) {
      succeeds and result.shows(index) and every rival: Layout {
        if rival.is_valid(chips, room, space, field_width) and rival.hides_like(result) {
          result.matches_focus(rival, focus)
        }
      }
    }
  }

  // If there's a counter anyway, the focused chip is as wide as anyone could have made it with the
  // start at it, short of hiding a required chip.
  claim every other: Layout {
    if succeeds
        and result.counter is not none
        and other.is_possible(chips, room, space, measure_counter, field_width, limit)
        and focus == other.start
        and other.keeps_required(chips) {
      result.matches_focus(other, focus)
    }
  }

  // The start stays if anyone could have shown the focused chip as wide from there, and hidden no
  // required chip.
  claim every other: Layout {
    if succeeds
        and other.is_possible(chips, room, space, measure_counter, field_width, limit)
        and other.start == start
        and other.keeps_required(chips)
        and other.matches_focus(result, focus) {
      result.start == start
    }
  }

  // No required chip is hidden if anyone could have shown them all, from the start that was given
  // or from the one that's used.
  claim every other: Layout {
    if succeeds
        and other.is_possible(chips, room, space, measure_counter, field_width, limit)
        and (other.start == start or other.start == result.start)
        and other.keeps_required(chips) {
      result.keeps_required(chips)
    }
  }

  // It fails only if there's no room even with every chip hidden.
  claim (fails :for_field) == (field_width is some(width) and width > space.width)
  claim if fails :for_counter {
    chips.size > 0 and not tail_fits(measure_counter(chips.size), field_width, space)
  }

  if field_width is some(width) and width > space.width { fail :for_field }

  // A focus that names no chip is ignored.
  focused: Size? = if focus is some(index) and index < chips.size { index } else { none }

  // Any order will do while nothing is hidden, so the counter isn't measured for this one.
  var order = keeping_order(chips, space.width, start, space)
  if show_all(focused, chips, order, field_width, space) is some(found) { return found }

  counter_widths = measure_in_advance(chips, space, measure_counter, focused, limit)
  scene = Scene(chips, space, field_width, counter_widths)
  view = if focused is some(index) {
    scene.follow_focus(index, start)
  } else {
    View { start, focus: none }
  }

  // Sorting a long list is slow, so that order is kept unless the room or the start differs.
  if order.room != scene.room or order.start != view.start {
    order = keeping_order(chips, scene.room, view.start, space)
  }

  found = scene.hide_fewest(order, view.focus, limit, measure_counter) else fail :for_counter

  // These join what `follow_focus` claims of the scene's layouts to the claims above.
  prove if view.focus is some(wanted) { found.shows(wanted.index) }
  prove every other: Layout {
    if focused is not none
        and other.is_possible(chips, room, space, measure_counter, field_width, limit)
        and other.visible.size > 0 {
      other.is_option(other.start, scene)
    }
  }

  found
}
