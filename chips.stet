// Fits chips into a limited number of rows, with room for an overflow counter and a typing field.

pub module

import ./rows

pub type RowCount = rows.RowCount

pub type Width = rows.Width
pub type Space = rows.Space
pub type Slot = rows.Slot
