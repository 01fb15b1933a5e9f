part of chips

// Whether this is a layout from that start, with a counter as wide as one that was measured.
spec fn Layout.is_option(
  self,
  start: Size,
  chips: [Chip],
  room: Int,
  counter_widths: [Width],
  field_width: Width?,
  space: Space,
) -> Bool {
  @start == start
    and @is_valid(chips, room, space, field_width)
    and 1 <= @visible.size <= counter_widths.size
    and @counter is some(counter)
    and counter.slot.width >= counter_widths[@visible.size - 1]
}

// A layout that hides in order shows the start of the keeping order, and nothing else.
proof fn shows_only_first(layout: Layout, order: KeepingOrder, chips: [Chip], space: Space) {
  require is_keeping_order(order, chips, space), layout.start == order.start
  require layout.accounts_for(chips), layout.hides_in_order(chips, order.room, space)

  claim every at, index in order.indexes { layout.shows(index) == (at < layout.visible.size) }

  shows_first(layout, order, chips, space)
  shown = layout.visible.map(placed => placed.index)
  prove every at in layout.visible.size..chips.size { not layout.shows(order.indexes[at]) } by {
    if layout.shows(order.indexes[at]) {
      first = order.indexes[..layout.visible.size] + [order.indexes[at]]
      pigeonhole(first, index => index, shown)
    }
  }
}

// Of two layouts that hide in the same order, the one that shows more shows all that the other
// does.
proof fn shows_as_much(
  layout: Layout,
  other: Layout,
  order: KeepingOrder,
  chips: [Chip],
  space: Space,
) {
  require is_keeping_order(order, chips, space),
    layout.start == order.start,
    other.start == order.start
  require layout.accounts_for(chips), layout.hides_in_order(chips, order.room, space)
  require other.accounts_for(chips), other.hides_in_order(chips, order.room, space)
  require layout.visible.size >= other.visible.size

  claim layout.shows_as_much(other, chips)

  shows_only_first(layout, order, chips, space)
  shows_only_first(other, order, chips, space)
  prove every placed in other.visible { order.indexes.has(placed.index) }
  prove every index in layout.hidden { order.indexes.has(index) and not layout.shows(index) }
  prove every index in layout.hidden { other.hidden.has(index) }
}

// The required chips come first in the order, so a layout keeps them if it shows that many chips.
proof fn keeps_by_count(
  layout: Layout,
  required_count: Size,
  order: KeepingOrder,
  chips: [Chip],
  space: Space,
) {
  require is_keeping_order(order, chips, space), layout.start == order.start
  require layout.accounts_for(chips), layout.hides_in_order(chips, order.room, space)
  require required_count <= chips.size
  require every at, index in order.indexes { chips[index].is_required == (at < required_count) }

  claim layout.keeps_required(chips) == (layout.visible.size >= required_count)

  shows_only_first(layout, order, chips, space)
  prove every index in layout.hidden { order.indexes.has(index) and not layout.shows(index) }
  if layout.visible.size < required_count {
    prove layout.hidden.has(order.indexes[layout.visible.size])
  }
}

// A proof can only use a call that's known to return. `arrange` is, while some chip is hidden,
// since its list of items is then no longer than the list of chips.
fn arrange_some(
  chips: [Chip],
  order: KeepingOrder,
  shown: Size,
  tail: Tail,
  focus: Focus?,
  space: Space,
) -> Layout? {
  proved require is_keeping_order(order, chips, space), is_focus(focus, chips)
  proved require shown < chips.size, tail.counter_width is not none

  claim never panics
  claim terminates

  arrange(chips, order, shown, tail, focus, space)
}

// Where there's room for some chips, there's a layout that shows them.
proof fn room_has_option(
  shown: Size,
  focus: Focus,
  chips: [Chip],
  order: KeepingOrder,
  counter_widths: [Width],
  field_width: Width?,
  space: Space,
) {
  require is_keeping_order(order, chips, space), is_focus(focus, chips)
  require 1 <= shown <= counter_widths.size < chips.size
  require has_room(
    chips,
    order,
    shown,
    Tail { counter_width: counter_widths[shown - 1], field_width },
    focus,
    space,
  )

  claim any other: Layout {
    other.is_option(order.start, chips, order.room, counter_widths, field_width, space)
      and other.visible.size == shown
      and other.gives(focus)
  }

  tail = Tail { counter_width: counter_widths[shown - 1], field_width }
  found = arrange_some(chips, order, shown, tail, focus, space)
  prove found is some(other)
    and other.is_option(order.start, chips, order.room, counter_widths, field_width, space)
    and other.visible.size == shown
    and other.gives(focus)
}

spec fn Layout.shows_as_much(self, other: Layout, chips: [Chip]) -> Bool {
  @visible.size >= other.visible.size
    and (every placed in other.visible { @shows(placed.index) })
    and if other.keeps_required(chips) { @keeps_required(chips) }
}

// Whether nobody who hid the same chips could have made the focused one wider, or been fairer to
// the rest without making it narrower.
spec fn Layout.is_fairest(
  self,
  chips: [Chip],
  focus: Size?,
  field_width: Width?,
  space: Space,
) -> Bool {
  every other: Layout {
    if other.accounts_for(chips)
        and other.fits(chips, space, field_width)
        and other.hidden == @hidden
        and other.counter?.slot.width == @counter?.slot.width {
      @matches_focus(other, focus)
        and if other.matches_focus(self, focus) {
          not other.is_fairer_than(self) and every floor: Width {
            if other.spares(chips, floor) { @spares(chips, floor) }
          }
        }
    }
  }
}

// That's so if the focused chip took all the width that it could, and then the rest were arranged.
proof fn fairest_around(
  layout: Layout,
  focus: Focus?,
  chips: [Chip],
  order: KeepingOrder,
  shown: Size,
  tail: Tail,
  space: Space,
) {
  require layout.makes_room(chips, order, shown, tail, focus, space), layout.visible.size == shown
  require every other: Layout {
    if focus is some(widest) and other.makes_room(chips, order, shown, tail, none, space) {
      other.is_within(widest)
    }
  }

  require every other: Layout {
    if other.makes_room(chips, order, shown, tail, focus, space) and other.visible.size == shown {
      not other.is_fairer_than(layout) and every floor: Width {
        if other.spares(chips, floor) { layout.spares(chips, floor) }
      }
    }
  }

  claim layout.is_fairest(chips, focus?.index, tail.field_width, space)

  prove every other: Layout {
    if other.accounts_for(chips) and other.hidden == layout.hidden {
      every placed in other.visible { layout.shows(placed.index) }
    }
  } by {
    shows_the_rest(layout, other, chips)
  }
}

// Whether at least this many chips show, in slots that are at least this wide.
spec fn Layout.has_slots(self, width: Width, count: Int, space: Space) -> Bool {
  0 <= count <= @visible.size and every i, placed in @visible {
    placed.slot.width >= width
      and is_inside(placed.slot, space)
      and every j in 0..i { comes_before(@visible[j].slot, placed.slot, space) }
  }
}

proof fn shows_the_rest(layout: Layout, other: Layout, chips: [Chip]) {
  require layout.accounts_for(chips), other.accounts_for(chips), other.hidden == layout.hidden

  claim every placed in other.visible { layout.shows(placed.index) }

  shown = other.visible.map(placed => placed.index)
  prove every placed in other.visible { shown.has(placed.index) and placed.index < chips.size }
}
