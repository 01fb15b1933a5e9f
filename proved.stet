// This file is only here for its proofs, and the package's users can't import it.
import ./chips { Chip, Layout, Limit, Space, Width }

// The claims of a function that takes a closure are proved for the closures that it's given. Any
// way of measuring the counter can be written out as a list, so this one stands for them all.
pub fn layout_with_any_counter(
  all: [Chip],
  space: Space,
  counter_widths: [Width],
  field_width: Width?,
  start: Size,
  focus: Size?,
  limit: Limit?,
) -> Layout {
  require counter_widths.size == all.size + 1

  chips.layout(all, space, count => counter_widths[count], field_width, start, focus, limit)
}

// Passing back the start that a layout used gives the same layout.
pub fn nothing_moves(
  all: [Chip],
  space: Space,
  counter_widths: [Width],
  field_width: Width?,
  start: Size,
  focus: Size?,
  limit: Limit?,
) -> Bool {
  require counter_widths.size == all.size + 1

  claim succeeds and result

  first = layout_with_any_counter(
    all, space, counter_widths, field_width, start, focus, limit,
  ) catch _ {
    return true
  }

  again =
    layout_with_any_counter(all, space, counter_widths, field_width, first.start, focus, limit)

  // The start stays, so both calls hide and trim from the same one.
  prove again.start == first.start
  first == again
}

// If every required chip shows with no focus, then they all show with any focus.
pub fn focus_keeps_required(
  all: [Chip],
  space: Space,
  counter_widths: [Width],
  field_width: Width?,
  start: Size,
  focus: Size,
  limit: Limit?,
) -> Bool {
  require counter_widths.size == all.size + 1

  claim succeeds and result

  unfocused = layout_with_any_counter(
    all, space, counter_widths, field_width, start, none, limit,
  ) catch _ {
    return true
  }

  focused = layout_with_any_counter(all, space, counter_widths, field_width, start, focus, limit)
  unfocused.hidden.any(index => all[index].is_required)
    or not focused.hidden.any(index => all[index].is_required)
}
