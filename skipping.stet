// Finds the next start that could show the focused chip, without ordering the chips for each one.
//
// From any start, the visible chips are all those of the first few ranks, and a window of neighbors
// in the next rank. As the start moves, that window slides. So the chips that show from both ends
// of a run of starts show from all of it, and if they don't fit, the whole run can be skipped.

part of chips

// A chip at its shortest width.
type Entry { index: Size, width: Width }

// The chips of one rank, and all those that outlast them. Both are in the caller's order.
type Tier { members: List<Entry>, ahead: List<Entry> }

type Strip {
  tiers: List<Tier>,
  required_count: Size,
  counter_widths: [Width],
  field_width: Width?,
  space: Space,
}

// A window that begins where it would from one start, and ends where it would from another. For a
// run of starts, that can be what their windows all share, or all that they cover.
type Window { begins_as: Size, ends_as: Size }

fn Strip.new(
  chips: [Chip],
  room: Int,
  counter_widths: [Width],
  field_width: Width?,
  space: Space,
) -> Strip {
  ranks = chips.map(chip => chip.rank(room, space))
  var tiers = List<Tier>()
  for rank in Set.of(ranks).keys().sorted() {
    var tier = Tier { members: [], ahead: [] }
    for index, chip in chips {
      entry = Entry { index, width: chip.item().shortest }
      if ranks[index] == rank {
        tier.members.push(entry)
      } else if ranks[index] < rank {
        tier.ahead.push(entry)
      }
    }

    tiers.push(tier)
  }

  Strip {
    tiers,
    required_count: chips.count(chip => chip.is_required),
    counter_widths,
    field_width,
    space,
  }
}

// Returns the first start after this one, on the way to the focus, that can give it its width. That
// is the focus's own position if no other can.
fn Strip.next_start(self, start: Size, focus: Focus) -> Size {
  proved require start != focus.index

  claim result != start and min(start, focus.index) <= result <= max(start, focus.index)

  // `left` starts are still to be tried, and the `run` that are farthest from the focus come next.
  distance = max(focus.index - start, start - focus.index)
  var left = distance - 1, run = 1
  while left > 0 {
    invariant 0 <= left < distance and run >= 1
    decreases (left, run)

    run = min(run, left)
    low: Size = if start < focus.index { focus.index - left } else { focus.index + left - run + 1 }
    if not @could_show(focus, low, low + run - 1) {
      left -= run
      run *= 2
    } else if run > 1 {
      run /= 2
    } else {
      return low
    }
  }

  focus.index
}

// Returns false only if no start from low to high can give the focus its width. For a single start,
// the answer is exact.
fn Strip.could_show(self, focus: Focus, low: Size, high: Size) -> Bool {
  // It takes at least this many chips to reach the focus.
  var fewest = 1
  for tier in @tiers {
    at = tier.position(focus.index)
    if at < tier.members.size and tier.members[at].index == focus.index {
      passed = tier.position(high)
      fewest = tier.ahead.size + if passed <= at { at + 1 - passed } else { tier.members.size - at }
    }
  }

  // If the required chips can all show from each of these starts, then they have to.
  if fewest < @required_count
      and @can_fit(
        @required_count,
        Focus { ..focus, width: 0 },
        Window { begins_as: low, ends_as: high },
      ) {
    fewest = @required_count
  }

  @can_fit(fewest, focus, Window { begins_as: high, ends_as: low })
}

// Whether some number of chips, from `fewest` up, fits beside its counter.
fn Strip.can_fit(self, fewest: Int, focus: Focus, window: Window) -> Bool {
  proved require fewest >= 1

  // More chips never leave more room, so it's worked out again only for a counter that might fit,
  // and now and then to see whether any is left.
  var room = 0, next_check = 0
  for shown in fewest..@counter_widths.size + 1 {
    counter_width = @counter_widths[shown - 1]
    if counter_width > room and shown < next_check { continue }
    room = @counter_room(shown, focus, window)
    if counter_width <= room { return true }
    if room < 0 { return false }
    next_check = 2 * shown
  }

  false
}

// Returns the width that this many chips leave for the counter, which is negative if they don't
// fit.
fn Strip.counter_room(self, shown: Size, focus: Focus, window: Window) -> Int {
  tier = @tiers.first_where(tier => 0 < shown - tier.ahead.size <= tier.members.size) else return -1
  count = shown - tier.ahead.size
  var begin = min(tier.position(window.begins_as), tier.members.size - count)
  var end = min(tier.position(window.ends_as) + count, tier.members.size)

  // Only a window that reaches the focus is of any use.
  at = tier.position(focus.index)
  if at < tier.members.size and tier.members[at].index == focus.index { end = max(end, at + 1) }

  var ahead = 0, row = 0, x = 0
  while ahead < tier.ahead.size or begin < end {
    is_member = begin < end
      and (ahead == tier.ahead.size or tier.members[begin].index < tier.ahead[ahead].index)
    entry = if is_member { tier.members[begin] } else { tier.ahead[ahead] }
    if is_member { begin += 1 } else { ahead += 1 }

    width = max(entry.width, least_width(focus, entry.index))
    if x + width > @space.width {
      if width > @space.width or row == @space.max_rows - 1 { return -1 }
      row += 1
      x = 0
    }

    x += width + @space.gap
  }

  @space.width - field_span(@field_width, @space) - if row == @space.max_rows - 1 { x } else { 0 }
}

// How many members come before this index.
fn Tier.position(self, index: Size) -> Size {
  claim result <= @members.size

  @members.partition_point(member => member.index < index)
}
