// Fits chips into a limited number of rows, with room for an overflow counter and a typing field.

pub module

import ./rows { Item }

pub type Width = rows.Width
pub type RowCount = rows.RowCount
pub type Space = rows.Space
pub type Slot = rows.Slot

// A chip may be given any width from its shortest to its full one. If its shortest is the wider of
// the two, as "A…" can be wider than "Al", it's never trimmed.
pub data Chip { full_width: Width, shortest_width: Width, is_required: Bool = false }

// The index is the chip's position in the caller's list.
pub data Placed { index: Size, slot: Slot }

pub data Counter { count: Size, slot: Slot }

// Both lists are in the caller's order, and `hidden` holds indexes.
pub data Layout { visible: List<Placed>, hidden: List<Size>, counter: Counter? }

// The counter can't fit, however many chips are hidden.
pub data TooNarrow {}

// Wraps the chips, trims the longest if they don't fit, and hides some if they still don't.
// `measure_counter` returns the width of the counter for a number of hidden chips.
pub fn layout(chips: [Chip], space: Space, measure_counter: fn(Size) -> Width) -> Layout
    fails TooNarrow {
  order = keeping_order(chips, space)

  // Every number is tried in turn, since a larger one can have a narrower counter.
  for shown in reverse 0..=chips.size {
    counter_width = if shown < chips.size {
      some(measure_counter(chips.size - shown))
    } else {
      none
    }

    if arrange(chips, order, shown, counter_width, space) is some(found) { return found }
  }

  fail TooNarrow {}
}

// Returns every chip's index, from the last one to be hidden to the first. A chip that no row can
// hold goes before others of its kind, or it would take all the chips that follow it along.
fn keeping_order(chips: [Chip], space: Space) -> List<Size> {
  indexes = List.filled_by(chips.size, index => Size(index))
  indexes.sorted_by(
    index => (not chips[index].is_required, chips[index].item().shortest > space.width)
  )
}

// Lays out the first `shown` chips of the keeping order, or returns none if they don't fit.
fn arrange(
  chips: [Chip],
  order: [Size],
  shown: Size,
  counter_width: Width?,
  space: Space,
) -> Layout? {
  indexes = order[..shown].sorted()
  var items = indexes.map(index => chips[index].item())
  if counter_width is some(width) { items.push(Item { full: width, shortest: width }) }
  slots = try rows.wrap(items, space)

  Layout {
    visible: List.filled_by(shown, at => Placed { index: indexes[at], slot: slots[at] }),
    hidden: order[shown..].sorted(),
    counter: counter_width.map(_ => Counter { count: chips.size - shown, slot: slots[shown] }),
  }
}

fn Chip.item(self) -> Item {
  Item { full: @full_width, shortest: min(@shortest_width, @full_width) }
}

TooNarrow is Shown {
  fn text(self) -> Text { "a row is too narrow for the counter" }
}
