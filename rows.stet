// Wraps a run of items into rows. It knows nothing of hiding, the counter or the typing field.

// A length in any unit that the caller likes, such as pixels or terminal cells.
pub type Width = Size

pub type RowCount = Int where it >= 1

// The room to fill. The gap goes between neighbors in a row, and not at the row's ends.
pub data Space { width: Width, max_rows: RowCount = 1, gap: Width = 0 }

// Where something goes. Rows count from 0, and x is the distance from the start of the row.
pub data Slot { row: Size, x: Width, width: Width }

// Returns a slot for each width, or none if they don't all fit.
pub fn wrap(widths: [Width], space: Space) -> List<Slot>? {
  var slots = List<Slot>(), row = 0, x = 0
  for width in widths {
    if width > space.width { return none }
    if x + width > space.width {
      row += 1
      x = 0
    }

    if row >= space.max_rows { return none }
    slots.push(Slot { row, x, width })
    x += width + space.gap
  }

  slots
}
