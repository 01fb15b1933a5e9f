part of chips

// Whether this layout hides in that order, shows at least that many chips, holds the tail and gives
// the focus its width.
spec fn Layout.makes_room(
  self,
  chips: [Chip],
  order: KeepingOrder,
  shown: Int,
  tail: Tail,
  focus: Focus?,
  space: Space,
) -> Bool {
  @follows(order, chips, space)
    and @visible.size >= shown
    and @holds_tail(chips, tail, space)
    and @gives(focus)
}

spec fn is_focus(focus: Focus?, chips: [Chip]) -> Bool {
  if focus is some(Focus { index, width }) {
    index < chips.size and width <= chips[index].full_width
  }
}

// Whether the focused chip has at least the focus's width, if it shows.
spec fn Layout.gives(self, focus: Focus?) -> Bool {
  every placed in @visible {
    if focus is some(Focus { index, width }) and placed.index == index {
      placed.slot.width >= width
    }
  }
}

// Whether it has at most that width.
spec fn Layout.is_within(self, focus: Focus) -> Bool {
  every placed in @visible {
    if placed.index == focus.index { placed.slot.width <= focus.width }
  }
}

// What `arrange` claims of its layout, apart from how that compares with others.
spec fn Layout.is_arranged(
  self,
  chips: [Chip],
  order: KeepingOrder,
  shown: Size,
  tail: Tail,
  focus: Focus?,
  space: Space,
) -> Bool {
  @makes_room(chips, order, shown, tail, focus, space)
    and @start == order.start
    and @visible.size == shown
    and @counter?.slot.width == tail.counter_width
    and @hides_required_last(chips)
    and @is_packed(space)
    and @trims_longest_first(chips, focus?.index)
    and @fills_trimmed_rows(chips, space, tail.field_width)
}

// Whether this layout places everything, with the tail's field and at least as wide a counter.
spec fn Layout.holds_tail(self, chips: [Chip], tail: Tail, space: Space) -> Bool {
  @accounts_for(chips)
    and @fits(chips, space, tail.field_width)
    and if tail.counter_width is some(width) {
      @counter is some(counter) and counter.slot.width >= width
    }
}

spec fn Layout.slot_of(self, index: Size) -> Slot {
  claim if @shows(index) {
    any placed in @visible { placed.index == index and placed.slot == result }
  }

  @visible.first_where(placed => placed.index == index)?.slot else Slot { row: 0, x: 0, width: 0 }
}

// The slots of these chips, and then one for the tail, at the very end of the last row.
spec fn Layout.slots(self, indexes: [Size], tail: Tail, space: Space) -> [Slot] {
  indexes.map(index => @slot_of(index))
    + if tail.width(space.gap) is some(width) and 0 <= width <= space.width and @row_count > 0 {
      [Slot { row: @row_count - 1, x: space.width - width, width }]
    } else {
      []
    }
}

spec fn Layout.shows_same_chips(self, other: Layout) -> Bool {
  @visible.size == other.visible.size
    and every at, placed in @visible { placed.index == other.visible[at].index }
}

// A layout that was fairer to the same chips would give a fairer wrapping of their items.
proof fn fair_like_items(
  layout: Layout,
  other: Layout,
  chips: [Chip],
  indexes: [Size],
  slots: [Slot],
  items: [Item],
  tail: Tail,
  space: Space,
) {
  require other.accounts_for(chips), are_ascending_indexes(indexes, chips.size)
  require other.visible.size == indexes.size, layout.visible.size == indexes.size
  require is_wrapping(slots, items, space),
    is_wrapping(other.slots(indexes, tail, space), items, space)
  require every at, index in indexes {
    other.shows(index)
      and layout.visible[at].index == index
      and layout.visible[at].slot == slots[at]
  }

  require every at in indexes.size..items.size { items[at].full == items[at].shortest }
  require every at in 0..items.size {
    not is_fairer_to(at, other.slots(indexes, tail, space), slots)
  }

  claim other.shows_same_chips(layout) and not other.is_fairer_than(layout)

  shown = other.visible.map(placed => placed.index)
  same_indexes(indexes, shown, chips.size)
}

// An ascending list that has all of another's indexes, and no more than that many, is the same one.
proof fn same_indexes(some_of: [Size], indexes: [Size], size: Int) {
  require are_ascending_indexes(some_of, size), are_ascending_indexes(indexes, size)
  require some_of.size == indexes.size, every index in some_of { indexes.has(index) }

  claim some_of == indexes

  prove every at in 0..indexes.size { some_of[at] >= indexes[at] }
  prove every back in 0..indexes.size {
    some_of[indexes.size - 1 - back] <= indexes[indexes.size - 1 - back]
  }
}

// What wrapping claims about trimmed items is true of the chips that were given their slots.
proof fn trims_like_items(
  layout: Layout,
  chips: [Chip],
  slots: [Slot],
  items: [Item],
  field_width: Width?,
  focus: Focus?,
  space: Space,
) {
  require rows.trims_longest_first(slots, items), rows.fills_trimmed_rows(slots, items, space)
  require layout.visible.size <= slots.size
  require every at, placed in layout.visible {
    placed.index < chips.size
      and placed.slot == slots[at]
      and items[at] == chips[placed.index].item(least_width(focus, placed.index))
      and every earlier in 0..at { layout.visible[earlier].index < placed.index }
  }

  require every at in layout.visible.size..slots.size {
    if ends_row(slots[at], slots[at].row, space) {
      layout.is_row_full(slots[at].row, space, field_width)
    }
  }

  claim layout.trims_longest_first(chips, focus?.index)
    and layout.fills_trimmed_rows(chips, space, field_width)
}

// Whether nobody who hid the same chips could have made the focused one wider, or been fairer to
// the rest without making it narrower.
spec fn Layout.is_fairest(
  self,
  chips: [Chip],
  focus: Size?,
  field_width: Width?,
  space: Space,
) -> Bool {
  every other: Layout {
    if other.accounts_for(chips)
        and other.fits(chips, space, field_width)
        and other.hides_like(self) {
      @matches_focus(other, focus)
        and if other.matches_focus(self, focus) { not other.is_fairer_than(self) }
    }
  }
}

// That's so if the focused chip took all the width that it could, and then the rest were arranged.
proof fn fairest_around(
  layout: Layout,
  focus: Focus?,
  chips: [Chip],
  order: KeepingOrder,
  shown: Size,
  tail: Tail,
  space: Space,
) {
  require layout.makes_room(chips, order, shown, tail, focus, space), layout.visible.size == shown
  require every other: Layout {
    if focus is some(widest) and other.makes_room(chips, order, shown, tail, none, space) {
      other.is_within(widest)
    }
  }

  require every other: Layout {
    if other.makes_room(chips, order, shown, tail, focus, space) and other.visible.size == shown {
      not other.is_fairer_than(layout)
    }
  }

  claim layout.is_fairest(chips, focus?.index, tail.field_width, space)

  prove every other: Layout {
    if other.accounts_for(chips) and other.hidden == layout.hidden {
      every placed in other.visible { layout.shows(placed.index) }
    }
  } by {
    shows_the_rest(layout, other, chips)
  }
}

proof fn shows_the_rest(layout: Layout, other: Layout, chips: [Chip]) {
  require layout.accounts_for(chips), other.accounts_for(chips), other.hidden == layout.hidden

  claim every placed in other.visible { layout.shows(placed.index) }

  shown = other.visible.map(placed => placed.index)
  prove every placed in other.visible { shown.has(placed.index) and placed.index < chips.size }
}

// If a chip is trimmed below the floor, a layout of the same chips that trims none that far is
// fairer to it.
proof fn fairer_or_spares(
  layout: Layout,
  other: Layout,
  floor: Width,
  chips: [Chip],
  field_width: Width?,
  space: Space,
) {
  require layout.accounts_for(chips), layout.fits(chips, space, field_width)
  require other.accounts_for(chips), other.hidden == layout.hidden, other.spares(chips, floor)

  claim other.is_fairer_than(layout) or layout.spares(chips, floor)

  same_indexes(
    other.visible.map(placed => placed.index),
    layout.visible.map(placed => placed.index),
    chips.size,
  )
}
