part of chips

// Whether this has each chip's index once, and each chip outlasts those after it.
spec fn is_keeping_order(order: KeepingOrder, chips: [Chip], space: Space) -> Bool {
  order.indexes.size == chips.size
    and (every index in order.indexes { index < chips.size })
    and (every index in 0..chips.size { order.indexes.has(index) })
    and every i, index in order.indexes {
      every j in 0..i {
        order.indexes[j] != index
          and outlasts(order.indexes[j], index, chips, order.room, order.start, space)
      }
    }
}

// Whether each visible chip outlasts each hidden one in that order, whatever start the layout
// names.
spec fn Layout.follows(self, order: KeepingOrder, chips: [Chip], space: Space) -> Bool {
  every index in @hidden {
    every placed in @visible {
      outlasts(placed.index, index, chips, order.room, order.start, space)
    }
  }
}

// Whether this layout hides in that order, shows at least that many chips, holds the tail and gives
// the focus its width.
spec fn Layout.makes_room(
  self,
  chips: [Chip],
  order: KeepingOrder,
  shown: Int,
  tail: Tail,
  focus: Focus?,
  space: Space,
) -> Bool {
  @follows(order, chips, space)
    and @visible.size >= shown
    and @holds_tail(chips, tail, space)
    and @gives(focus)
}

spec fn is_focus(focus: Focus?, chips: [Chip]) -> Bool {
  if focus is some(Focus { index, width }) {
    index < chips.size and width <= chips[index].full_width
  }
}

// Whether the focused chip has at least the focus's width, if it shows.
spec fn Layout.gives(self, focus: Focus?) -> Bool {
  every placed in @visible {
    if focus is some(Focus { index, width }) and placed.index == index {
      placed.slot.width >= width
    }
  }
}

// Whether it has at most that width.
spec fn Layout.is_within(self, focus: Focus) -> Bool {
  every placed in @visible {
    if placed.index == focus.index { placed.slot.width <= focus.width }
  }
}

// What `arrange` claims of its layout, apart from how that compares with others.
spec fn Layout.is_arranged(
  self,
  chips: [Chip],
  order: KeepingOrder,
  shown: Size,
  tail: Tail,
  focus: Focus?,
  space: Space,
) -> Bool {
  @makes_room(chips, order, shown, tail, focus, space)
    and @start == order.start
    and @visible.size == shown
    and @counter?.slot.width == tail.counter_width
    and @hides_required_last(chips)
    and @is_packed(space)
    and @trims_longest_first(chips, focus?.index)
    and @fills_trimmed_rows(chips, space, tail.field_width)
}

// Whether this layout places everything, with the tail's field and at least as wide a counter.
spec fn Layout.holds_tail(self, chips: [Chip], tail: Tail, space: Space) -> Bool {
  @accounts_for(chips)
    and @fits(chips, space, tail.field_width)
    and if tail.counter_width is some(width) {
      @counter is some(counter) and counter.slot.width >= width
    }
}

spec fn Layout.slot_of(self, index: Size) -> Slot {
  claim if @shows(index) {
    any placed in @visible { placed.index == index and placed.slot == result }
  }

  @visible.first_where(placed => placed.index == index)?.slot else Slot { row: 0, x: 0, width: 0 }
}

// The slots of these chips, and then one for the tail, at the very end of the last row.
spec fn Layout.slots(self, indexes: [Size], tail: Tail, space: Space) -> [Slot] {
  indexes.map(index => @slot_of(index))
    + if tail.width(space.gap) is some(width) and 0 <= width <= space.width and @row_count > 0 {
      [Slot { row: @row_count - 1, x: space.width - width, width }]
    } else {
      []
    }
}

// A layout that hides in order shows the start of the keeping order.
proof fn shows_first(layout: Layout, order: KeepingOrder, chips: [Chip], space: Space) {
  require is_keeping_order(order, chips, space)
  require layout.accounts_for(chips), layout.follows(order, chips, space)

  claim every at in 0..layout.visible.size { layout.shows(order.indexes[at]) }

  shown = layout.visible.map(placed => placed.index)
  prove every at in 0..layout.visible.size { layout.shows(order.indexes[at]) } by {
    if not shown.has(order.indexes[at]) {
      prove every index in shown { order.indexes.has(index) }

      // Every visible chip outlasts this hidden one, but too few come before it.
      prove every index in shown { order.indexes[..at].has(index) }
      pigeonhole(shown, index => index, order.indexes[..at])
    }
  }
}

spec fn Layout.shows_one_in_order(
  self,
  chips: [Chip],
  room: Int,
  counter_width: Width,
  space: Space,
  field_width: Width?,
) -> Bool {
  @visible.size == 1
    and @is_valid(chips, room, space, field_width)
    and @counter is some(counter)
    and counter.slot.width == counter_width
}

// If any chip can show alone, then the first of the keeping order can.
proof fn first_shows_alone(
  layout: Layout,
  chips: [Chip],
  order: KeepingOrder,
  counter_width: Width,
  space: Space,
  field_width: Width?,
) {
  require is_keeping_order(order, chips, space)
  require order.room
    == if space.max_rows == 1 and chips.size > 1 {
      room_left(counter_width, field_width, space) - space.gap
    } else {
      Int(space.width)
    }

  spec is_shown = layout.shows_one(chips, space, field_width)
    and layout.counter is some(counter)
    and counter.slot.width >= counter_width

  claim if is_shown {
    any alone: Layout {
      alone.start == order.start
        and alone.shows_one_in_order(chips, order.room, counter_width, space, field_width)
    }
  }

  if not is_shown { return }
  first = order.indexes[0]
  shown = layout.visible[0].index
  prove order.indexes.has(shown) and chips[shown].fits_in(order.room)

  width = min(chips[first].full_width, chips[first].shortest_width)
  row = if space.max_rows == 1 { 0 } else { 1 }
  x = if space.max_rows == 1 { width + space.gap } else { 0 }
  field_x = x + counter_width + space.gap
  alone = Layout {
    visible: [Placed { index: first, slot: Slot { row: 0, x: 0, width } }],
    hidden: List.filled_by(chips.size - 1, at => Size(if at < first { at } else { at + 1 })),
    counter: Counter { count: chips.size - 1, slot: Slot { row, x, width: counter_width } },
    field: if field_width is none {
      none
    } else {
      Slot { row, x: field_x, width: space.width - field_x }
    },
    row_count: row + 1,
    start: order.start,
  }

  prove every index in 0..chips.size {
    index == first or alone.hidden[if index < first { index } else { index - 1 }] == index
  }

  // So every chip but the first is hidden, and counted.
  prove alone.accounts_for(chips)
  prove every index in alone.hidden { order.indexes.has(index) }

  // This is the layout that the claim says exists.
  prove alone.shows_one_in_order(chips, order.room, counter_width, space, field_width)
}

spec fn Layout.shows_same_chips(self, other: Layout) -> Bool {
  @visible.size == other.visible.size
    and every at, placed in @visible { placed.index == other.visible[at].index }
}

// A layout that was fairer to the same chips would give a fairer wrapping of their items.
proof fn fair_like_items(
  layout: Layout,
  other: Layout,
  chips: [Chip],
  indexes: [Size],
  slots: [Slot],
  items: [Item],
  tail: Tail,
  space: Space,
) {
  require other.accounts_for(chips), are_ascending_indexes(indexes, chips.size)
  require other.visible.size == indexes.size, layout.visible.size == indexes.size
  require is_wrapping(slots, items, space),
    is_wrapping(other.slots(indexes, tail, space), items, space)
  require every at, index in indexes {
    other.shows(index)
      and layout.visible[at].index == index
      and layout.visible[at].slot == slots[at]
  }

  require every at in indexes.size..items.size { items[at].full == items[at].shortest }
  require every at in 0..items.size {
    not is_fairer_to(at, other.slots(indexes, tail, space), slots)
  }

  claim other.shows_same_chips(layout) and not other.is_fairer_than(layout)

  shown = other.visible.map(placed => placed.index)
  same_indexes(indexes, shown, chips.size)
}

// An ascending list that has all of another's indexes, and no more than that many, is the same one.
proof fn same_indexes(some_of: [Size], indexes: [Size], size: Int) {
  require are_ascending_indexes(some_of, size), are_ascending_indexes(indexes, size)
  require some_of.size == indexes.size, every index in some_of { indexes.has(index) }

  claim some_of == indexes

  prove every at in 0..indexes.size { some_of[at] >= indexes[at] }
  prove every back in 0..indexes.size {
    some_of[indexes.size - 1 - back] <= indexes[indexes.size - 1 - back]
  }
}

// What wrapping claims about trimmed items is true of the chips that were given their slots.
proof fn trims_like_items(
  layout: Layout,
  chips: [Chip],
  slots: [Slot],
  items: [Item],
  field_width: Width?,
  focus: Focus?,
  space: Space,
) {
  require rows.trims_longest_first(slots, items), rows.fills_trimmed_rows(slots, items, space)
  require layout.visible.size <= slots.size
  require every at, placed in layout.visible {
    placed.index < chips.size
      and placed.slot == slots[at]
      and items[at] == chips[placed.index].item(least_width(focus, placed.index))
      and every earlier in 0..at { layout.visible[earlier].index < placed.index }
  }

  require every at in layout.visible.size..slots.size {
    if ends_row(slots[at], slots[at].row, space) {
      layout.is_row_full(slots[at].row, space, field_width)
    }
  }

  claim layout.trims_longest_first(chips, focus?.index)
    and layout.fills_trimmed_rows(chips, space, field_width)
}
