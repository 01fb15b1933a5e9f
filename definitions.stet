// The claims on `layout` are written in terms of these definitions, which are never compiled.

part of chips

// Whether someone could have given this layout as the answer, from the start that it names. Most of
// the claims compare the real answer with every such layout.
pub spec fn Layout.is_possible(
  self,
  chips: [Chip],
  room: Int,
  space: Space,
  measure_counter: fn(Size) -> Width,
  field_width: Width?,
  limit: Limit?,
) -> Bool {
  @is_valid(chips, room, space, field_width) and @keeps_to(limit) and @holds_count(measure_counter)
}

// Whether the layout keeps the basic rules. It may hide or trim more than it needs to, and its
// counter may have any width.
pub spec fn Layout.is_valid(
  self,
  chips: [Chip],
  room: Int,
  space: Space,
  field_width: Width?,
) -> Bool {
  @accounts_for(chips) and @hides_in_order(chips, room, space) and @fits(chips, space, field_width)
}

// Each chip is either visible or hidden, in the caller's order, and the counter counts the hidden.
pub spec fn Layout.accounts_for(self, chips: [Chip]) -> Bool {
  shown = @visible.map(placed => placed.index)
  shown.size + @hidden.size == chips.size
    and are_ascending_indexes(shown, chips.size)
    and are_ascending_indexes(@hidden, chips.size)
    and (every index in 0..chips.size { shown.has(index) != @hidden.has(index) })
    and if @counter is some(counter) {
      counter.count == @hidden.size > 0
    } else {
      @hidden.is_empty()
    }
}

pub spec fn are_ascending_indexes(indexes: [Size], size: Int) -> Bool {
  every i, index in indexes {
    index < size and every j in 0..i { indexes[j] < index }
  }
}

// If a required chip is hidden, then every visible chip is required too.
pub spec fn Layout.hides_required_last(self, chips: [Chip]) -> Bool {
  every index in @hidden {
    every placed in @visible {
      index < chips.size
        and placed.index < chips.size
        and if chips[index].is_required { chips[placed.index].is_required }
    }
  }
}

pub spec fn Layout.keeps_required(self, chips: [Chip]) -> Bool {
  every index in @hidden { index < chips.size and not chips[index].is_required }
}

// No more chips than the limit show beside the counter.
pub spec fn Layout.keeps_to(self, limit: Limit?) -> Bool {
  if limit is some(most) and @counter is not none { @visible.size <= most }
}

// If there's a counter, it's wide enough for its number.
pub spec fn Layout.holds_count(self, measure_counter: fn(Size) -> Width) -> Bool {
  if @counter is some(counter) { counter.slot.width >= measure_counter(counter.count) }
}

// Whether both hide the same chips, behind counters of the same width.
pub spec fn Layout.hides_like(self, other: Layout) -> Bool {
  @hidden == other.hidden and @counter?.slot.width == other.counter?.slot.width
}

pub spec fn Layout.shows(self, index: Size) -> Bool {
  any placed in @visible { placed.index == index }
}

// If the rival shows the focused chip, then so does this, and at least as wide.
pub spec fn Layout.matches_focus(self, rival: Layout, focus: Size?) -> Bool {
  every theirs in rival.visible {
    if focus == theirs.index {
      any placed in @visible {
        placed.index == theirs.index and placed.slot.width >= theirs.slot.width
      }
    }
  }
}

// Each visible chip outlasts each hidden one, so the number that's hidden settles which they are.
pub spec fn Layout.hides_in_order(self, chips: [Chip], room: Int, space: Space) -> Bool {
  every index in @hidden {
    every placed in @visible { outlasts(placed.index, index, chips, room, @start, space) }
  }
}

// Whether chip a is hidden only after chip b. A required chip outlasts an optional one, then one
// that a row can hold outlasts one that no row can, then one that fits in the room outlasts one
// that doesn't. After that, those before the start go from the first on, and then the others from
// the end.
pub spec fn outlasts(
  a: Size,
  b: Size,
  chips: [Chip],
  room: Int,
  start: Size,
  space: Space,
) -> Bool {
  a < chips.size
    and b < chips.size
    and if chips[a].is_required != chips[b].is_required {
      chips[a].is_required
    } else if chips[a].fits_in(space.width) != chips[b].fits_in(space.width) {
      chips[a].fits_in(space.width)
    } else if chips[a].fits_in(room) != chips[b].fits_in(room) {
      chips[a].fits_in(room)
    } else if b < start {
      b < a
    } else {
      start <= a < b
    }
}

pub spec fn Chip.fits_in(self, room: Int) -> Bool { @full_width <= room or @shortest_width <= room }

// The chips, the counter and the field follow each other inside the space, at widths that they
// allow.
pub spec fn Layout.fits(self, chips: [Chip], space: Space, field_width: Width?) -> Bool {
  @row_count <= space.max_rows
    and (every i, placed in @visible {
      placed.index < chips.size
        and chips[placed.index].allows(placed.slot.width)
        and placed.slot.row < @row_count
        and is_inside(placed.slot, space)
        and every j in 0..i { comes_before(@visible[j].slot, placed.slot, space) }
    })
    and (if @counter is some(counter) { @ends_last_row(counter.slot, space) })
    and (@field is none) == (field_width is none)
    and if @field is some(field) and field_width is some(least) {
      @ends_last_row(field, space)
        and field.width >= least
        and field.x + field.width == space.width
        and if @counter is some(counter) { comes_before(counter.slot, field, space) }
    }
}

// Whether the slot is inside the last row, after every chip.
pub spec fn Layout.ends_last_row(self, slot: Slot, space: Space) -> Bool {
  slot.row == @row_count - 1
    and is_inside(slot, space)
    and every placed in @visible { comes_before(placed.slot, slot, space) }
}

// Each row starts at its edge, neighbors are exactly one gap apart, and no row is empty.
pub spec fn Layout.is_packed(self, space: Space) -> Bool {
  slots = @visible.map(placed => placed.slot)
    + (if @counter is some(counter) { [counter.slot] } else { [] })
    + if @field is some(field) { [field] } else { [] }
  rows.is_packed(slots, space) and @row_count == rows.rows_used(slots)
}

// A chip that's wider than a trimmed one in its row is at its shortest, or else comes first and has
// just one unit more, or has the focus.
pub spec fn Layout.trims_longest_first(self, chips: [Chip], focus: Size?) -> Bool {
  every trimmed in @visible {
    every other in @visible {
      trimmed.index < chips.size
        and other.index < chips.size
        and if trimmed.slot.width < chips[trimmed.index].full_width
            and other.slot.row == trimmed.slot.row
            and other.slot.width > trimmed.slot.width {
              other.slot.width <= chips[other.index].shortest_width
                or (other.index < trimmed.index and other.slot.width == trimmed.slot.width + 1)
                or focus == other.index
            }
    }
  }
}

// No chip is trimmed while its row has room to spare.
pub spec fn Layout.fills_trimmed_rows(
  self,
  chips: [Chip],
  space: Space,
  field_width: Width?,
) -> Bool {
  every placed in @visible {
    placed.index < chips.size
      and if placed.slot.width < chips[placed.index].full_width {
        @is_row_full(placed.slot.row, space, field_width)
      }
  }
}

// The field always runs to the end of its row, so it fills one only if it has no more than it asked
// for.
pub spec fn Layout.is_row_full(self, row: Size, space: Space, field_width: Width?) -> Bool {
  (any placed in @visible { ends_row(placed.slot, row, space) })
    or (@counter is some(counter) and ends_row(counter.slot, row, space))
    or (@field is some(field) and field.row == row and field_width == field.width)
}

// Whether some chip is wider here, and each chip that's narrower here still has more than that one
// had.
pub spec fn Layout.is_fairer_than(self, rival: Layout) -> Bool {
  @visible.size == rival.visible.size and any i, gainer in rival.visible {
    @visible[i].slot.width > gainer.slot.width and every j, placed in rival.visible {
      @visible[j].slot.width >= min(placed.slot.width, gainer.slot.width + 1)
    }
  }
}

// Whether no chip is trimmed to less than the floor.
pub spec fn Layout.spares(self, chips: [Chip], floor: Width) -> Bool {
  every placed in @visible {
    placed.index < chips.size and placed.slot.width >= min(chips[placed.index].full_width, floor)
  }
}

pub spec fn Chip.allows(self, width: Width) -> Bool {
  width == @full_width or @shortest_width <= width < @full_width
}

pub spec fn Layout.shows_all(self, chips: [Chip]) -> Bool {
  @visible.size == chips.size and every i, placed in @visible { placed.index == i }
}

// Whether the layout shows just one chip, which may be any that SPEC.md allows.
pub spec fn Layout.shows_one(self, chips: [Chip], space: Space, field_width: Width?) -> Bool {
  @visible.size == 1
    and @accounts_for(chips)
    and @hides_required_last(chips)
    and @fits(chips, space, field_width)
}

// The most width that a chip could have if it showed alone. A single row has to hold the counter
// for all the other chips too, and the field.
pub spec fn room_alone(
  chips: [Chip],
  space: Space,
  measure_counter: fn(Size) -> Width,
  field_width: Width?,
) -> Int {
  if space.max_rows == 1 and chips.size > 1 {
    room_left(measure_counter(chips.size - 1), field_width, space) - space.gap
  } else {
    Int(space.width)
  }
}

// Whether a counter of this width, and the field if there is one, fit in an empty row.
pub spec fn tail_fits(counter_width: Int, field_width: Width?, space: Space) -> Bool {
  room_left(counter_width, field_width, space) >= 0
}

// What they leave of that row.
pub spec fn room_left(counter_width: Int, field_width: Width?, space: Space) -> Int {
  space.width - counter_width - if field_width is some(width) { space.gap + width } else { 0 }
}
