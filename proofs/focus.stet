part of chips

// Whether this is a layout from that start, with a counter as wide as one that was measured.
spec fn Layout.is_option(self, start: Size, scene: Scene) -> Bool {
  @start == start
    and @is_valid(scene.chips, scene.room, scene.space, scene.field_width)
    and 1 <= @visible.size <= scene.counter_widths.size
    and @counter is some(counter)
    and counter.slot.width >= scene.counter_widths[@visible.size - 1]
}

// A proof can only use a call that's known to return. `arrange` is, while some chip is hidden,
// since its list of items is then no longer than the list of chips.
fn arrange_some(
  chips: [Chip],
  order: KeepingOrder,
  shown: Size,
  tail: Tail,
  focus: Focus?,
  space: Space,
) -> Layout? {
  proved require is_keeping_order(order, chips, space), is_focus(focus, chips)
  proved require shown < chips.size, tail.counter_width is not none

  claim never panics
  claim terminates

  arrange(chips, order, shown, tail, focus, space)
}

// Where there's room for some chips, there's a layout that shows them.
proof fn room_has_option(shown: Size, focus: Focus, order: KeepingOrder, scene: Scene) {
  require is_keeping_order(order, scene.chips, scene.space), order.room == scene.room
  require is_focus(focus, scene.chips), 1 <= shown <= scene.counter_widths.size
  require has_room(
    scene.chips,
    order,
    shown,
    scene.tail(scene.counter_widths[shown - 1]),
    focus,
    scene.space,
  )

  claim any other: Layout {
    other.is_option(order.start, scene) and other.visible.size == shown and other.gives(focus)
  }

  tail = scene.tail(scene.counter_widths[shown - 1])
  found = arrange_some(scene.chips, order, shown, tail, focus, scene.space)
  prove found is some(other)
    and other.is_option(order.start, scene)
    and other.visible.size == shown
    and other.gives(focus)
}

// Whether at least this many chips show, in slots that are at least this wide.
spec fn Layout.has_slots(self, width: Width, count: Int, space: Space) -> Bool {
  0 <= count <= @visible.size and every i, placed in @visible {
    placed.slot.width >= width
      and is_inside(placed.slot, space)
      and every j in 0..i { comes_before(@visible[j].slot, placed.slot, space) }
  }
}
