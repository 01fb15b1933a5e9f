part of chips

// Whether this has each chip's index once, and each chip outlasts those after it.
spec fn is_keeping_order(order: KeepingOrder, chips: [Chip], space: Space) -> Bool {
  order.indexes.size == chips.size
    and (every index in order.indexes { index < chips.size })
    and (every index in 0..chips.size { order.indexes.has(index) })
    and every i, index in order.indexes {
      every j in 0..i {
        order.indexes[j] != index
          and outlasts(order.indexes[j], index, chips, order.room, order.start, space)
      }
    }
}

// Whether each visible chip outlasts each hidden one in that order, whatever start the layout
// names.
spec fn Layout.follows(self, order: KeepingOrder, chips: [Chip], space: Space) -> Bool {
  every index in @hidden {
    every placed in @visible {
      outlasts(placed.index, index, chips, order.room, order.start, space)
    }
  }
}

// A layout that hides in order shows the start of the keeping order, and nothing else.
proof fn shows_first(layout: Layout, order: KeepingOrder, chips: [Chip], space: Space) {
  require is_keeping_order(order, chips, space)
  require layout.accounts_for(chips), layout.follows(order, chips, space)

  claim every at, index in order.indexes { layout.shows(index) == (at < layout.visible.size) }

  shown = layout.visible.map(placed => placed.index)
  prove every at in 0..layout.visible.size { layout.shows(order.indexes[at]) } by {
    if not shown.has(order.indexes[at]) {
      prove every index in shown { order.indexes.has(index) }

      // Every visible chip outlasts this hidden one, but too few come before it.
      prove every index in shown { order.indexes[..at].has(index) }
      pigeonhole(shown, index => index, order.indexes[..at])
    }
  }

  prove every at in layout.visible.size..chips.size { not layout.shows(order.indexes[at]) } by {
    if layout.shows(order.indexes[at]) {
      first = order.indexes[..layout.visible.size] + [order.indexes[at]]
      pigeonhole(first, index => index, shown)
    }
  }
}

spec fn Layout.shows_as_much(self, other: Layout, chips: [Chip]) -> Bool {
  @visible.size >= other.visible.size
    and (every placed in other.visible { @shows(placed.index) })
    and if other.keeps_required(chips) { @keeps_required(chips) }
}

// Of two layouts that hide in the same order, the one that shows more shows all that the other
// does.
proof fn shows_by_count(
  layout: Layout,
  other: Layout,
  order: KeepingOrder,
  chips: [Chip],
  space: Space,
) {
  require is_keeping_order(order, chips, space),
    layout.start == order.start,
    other.start == order.start
  require layout.accounts_for(chips), layout.hides_in_order(chips, order.room, space)
  require other.accounts_for(chips), other.hides_in_order(chips, order.room, space)
  require layout.visible.size >= other.visible.size

  claim layout.shows_as_much(other, chips)

  shows_first(layout, order, chips, space)
  shows_first(other, order, chips, space)
  prove every placed in other.visible { order.indexes.has(placed.index) }
  prove every index in layout.hidden { order.indexes.has(index) and not layout.shows(index) }
  prove every index in layout.hidden { other.hidden.has(index) }
}

// The required chips come first in the order, so a layout keeps them if it shows that many chips.
proof fn keeps_by_count(
  layout: Layout,
  required_count: Size,
  order: KeepingOrder,
  chips: [Chip],
  space: Space,
) {
  require is_keeping_order(order, chips, space), layout.start == order.start
  require layout.accounts_for(chips), layout.hides_in_order(chips, order.room, space)
  require required_count <= chips.size
  require every at, index in order.indexes { chips[index].is_required == (at < required_count) }

  claim layout.keeps_required(chips) == (layout.visible.size >= required_count)

  shows_first(layout, order, chips, space)
  prove every index in layout.hidden { order.indexes.has(index) and not layout.shows(index) }
  if layout.visible.size < required_count {
    prove layout.hidden.has(order.indexes[layout.visible.size])
  }
}

// A layout that shows no chip keeps the required ones only if there are none.
proof fn none_required(layout: Layout, chips: [Chip]) {
  require layout.accounts_for(chips), layout.keeps_required(chips), layout.visible.size == 0

  claim every chip in chips { not chip.is_required }
}

spec fn Layout.shows_one_in_order(
  self,
  chips: [Chip],
  room: Int,
  counter_width: Width,
  space: Space,
  field_width: Width?,
) -> Bool {
  @visible.size == 1
    and @is_valid(chips, room, space, field_width)
    and @counter is some(counter)
    and counter.slot.width == counter_width
}

// If any chip can show alone, then the first of the keeping order can.
proof fn first_shows_alone(
  layout: Layout,
  chips: [Chip],
  order: KeepingOrder,
  counter_width: Width,
  space: Space,
  field_width: Width?,
) {
  require is_keeping_order(order, chips, space)
  require order.room
    == if space.max_rows == 1 and chips.size > 1 {
      room_left(counter_width, field_width, space) - space.gap
    } else {
      Int(space.width)
    }

  spec is_shown = layout.shows_one(chips, space, field_width)
    and layout.counter is some(counter)
    and counter.slot.width >= counter_width

  claim if is_shown {
    any alone: Layout {
      alone.start == order.start
        and alone.shows_one_in_order(chips, order.room, counter_width, space, field_width)
    }
  }

  if not is_shown { return }
  first = order.indexes[0]
  shown = layout.visible[0].index
  prove order.indexes.has(shown) and chips[shown].fits_in(order.room)

  width = min(chips[first].full_width, chips[first].shortest_width)
  row = if space.max_rows == 1 { 0 } else { 1 }
  x = if space.max_rows == 1 { width + space.gap } else { 0 }
  field_x = x + counter_width + space.gap
  alone = Layout {
    visible: [Placed { index: first, slot: Slot { row: 0, x: 0, width } }],
    hidden: List.filled_by(chips.size - 1, at => Size(if at < first { at } else { at + 1 })),
    counter: Counter { count: chips.size - 1, slot: Slot { row, x, width: counter_width } },
    field: if field_width is none {
      none
    } else {
      Slot { row, x: field_x, width: space.width - field_x }
    },
    row_count: row + 1,
    start: order.start,
  }

  prove every index in 0..chips.size {
    index == first or alone.hidden[if index < first { index } else { index - 1 }] == index
  }

  // So every chip but the first is hidden, and counted.
  prove alone.accounts_for(chips)
  prove every index in alone.hidden { order.indexes.has(index) }

  // This is the layout that the claim says exists.
  prove alone.shows_one_in_order(chips, order.room, counter_width, space, field_width)
}
