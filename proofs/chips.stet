part of chips

// Whether this has each chip's index once, and each chip outlasts those after it.
spec fn is_keeping_order(order: [Size], chips: [Chip], space: Space) -> Bool {
  order.size == chips.size
    and (every index in order { index < chips.size })
    and (every index in 0..chips.size { order.has(index) })
    and every i, index in order {
      every j in 0..i {
        order[j] != index and outlasts(order[j], index, chips, space)
      }
    }
}

// The slots of the chips, and then the field's, cut down to the width that it asked for.
spec fn Layout.slots(self, field_width: Width?) -> [Slot] {
  @visible.map(placed => placed.slot)
    + if @field is some(field) and field_width is some(width) {
      [Slot { ..field, width }]
    } else {
      []
    }
}

// There's only one way to list all the indexes in ascending order.
proof fn counts_up(indexes: [Size], size: Int) {
  require are_ascending_indexes(indexes, size)

  claim indexes.is_empty() or indexes.size <= size
  claim every i, index in indexes { i <= index <= size - indexes.size + i }

  if indexes.last() is some(last) { counts_up(indexes[..indexes.size - 1], last) }
}
