part of chips

// Whether this has each chip's index once, and each chip outlasts those after it.
spec fn is_keeping_order(order: [Size], chips: [Chip], space: Space) -> Bool {
  order.size == chips.size
    and (every index in order { index < chips.size })
    and (every index in 0..chips.size { order.has(index) })
    and every i, index in order {
      every j in 0..i {
        order[j] != index and outlasts(order[j], index, chips, space)
      }
    }
}

// Whether this valid layout has at least that many visible chips, and at least that wide a counter.
spec fn Layout.makes_room(self, chips: [Chip], shown: Int, tail: Tail, space: Space) -> Bool {
  @is_valid(chips, space, tail.field_width)
    and @visible.size >= shown
    and if tail.counter_width is some(width) {
      @counter is some(counter) and counter.slot.width >= width
    }
}

spec fn Layout.shows(self, index: Size) -> Bool {
  any placed in @visible { placed.index == index }
}

spec fn Layout.slot_of(self, index: Size) -> Slot {
  claim if @shows(index) {
    any placed in @visible { placed.index == index and placed.slot == result }
  }

  @visible.first_where(placed => placed.index == index)?.slot else Slot { row: 0, x: 0, width: 0 }
}

// The slots of these chips, and then one for the tail, at the very end of the last row.
spec fn Layout.slots(self, indexes: [Size], tail: Tail, space: Space) -> [Slot] {
  indexes.map(index => @slot_of(index))
    + if tail.width(space.gap) is some(width) and 0 <= width <= space.width and @row_count > 0 {
      [Slot { row: @row_count - 1, x: space.width - width, width }]
    } else {
      []
    }
}

// A layout that hides in order shows the start of the keeping order.
proof fn shows_first(layout: Layout, order: [Size], chips: [Chip], space: Space) {
  require is_keeping_order(order, chips, space)
  require layout.accounts_for(chips), layout.hides_in_order(chips, space)

  claim every at in 0..layout.visible.size { layout.shows(order[at]) }

  shown = layout.visible.map(placed => placed.index)
  prove every at in 0..layout.visible.size { layout.shows(order[at]) } by {
    if not shown.has(order[at]) {
      prove every index in shown { order.has(index) }

      // Every visible chip outlasts this hidden one, but too few come before it.
      prove every index in shown { order[..at].has(index) }
      pigeonhole(shown, index => index, order[..at])
    }
  }
}

// A floor that a layout keeps for its chips is kept by their items, and by the tail's.
proof fn spares_items(
  layout: Layout,
  chips: [Chip],
  indexes: [Size],
  items: [Item],
  tail: Tail,
  floor: Width,
  space: Space,
) {
  require layout.spares(chips, floor), is_wrapping(layout.slots(indexes, tail, space), items, space)
  require every at, index in indexes {
    index < chips.size and layout.shows(index) and items[at] == chips[index].item()
  }

  require every at in indexes.size..items.size { items[at].full == items[at].shortest }

  claim spares(layout.slots(indexes, tail, space), items, floor)
}

// What wrapping claims about trimmed items is true of the chips that were given their slots.
proof fn trims_like_items(
  layout: Layout,
  chips: [Chip],
  slots: [Slot],
  items: [Item],
  field_width: Width?,
  space: Space,
) {
  require rows.trims_longest_first(slots, items), rows.fills_trimmed_rows(slots, items, space)
  require layout.visible.size <= slots.size
  require every at, placed in layout.visible {
    placed.index < chips.size
      and placed.slot == slots[at]
      and items[at] == chips[placed.index].item()
      and every earlier in 0..at { layout.visible[earlier].index < placed.index }
  }

  require every at in layout.visible.size..slots.size {
    if ends_row(slots[at], slots[at].row, space) {
      layout.is_row_full(slots[at].row, space, field_width)
    }
  }

  claim layout.trims_longest_first(chips) and layout.fills_trimmed_rows(chips, space, field_width)
}
