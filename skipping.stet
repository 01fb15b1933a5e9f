// Finds the next start that could show the focused chip, without ordering the chips for each one.
//
// From any start, the visible chips are all those of the first few ranks, and a window of neighbors
// in the next rank. As the start moves, that window slides. So the chips that show from both ends
// of a run of starts show from all of it, and if they don't fit, the whole run can be skipped.

part of chips

// The shortest widths of some chips, with a gap for each. A list has at most 2^48 chips, and each
// adds at most 2^57.
type Span = i128 where 0 <= it <= 1 << 105

// `ahead_count` is how many chips of lower ranks come before this one.
type Member { index: Size, ahead_count: Size }

// The chips of one rank. `ahead` has the running spans of the chips of lower ranks, starting from
// 0, and `all` has those of both together. Each list is in the caller's order.
type Tier { members: List<Member>, ahead: List<Span>, all: List<Span> }
  where ahead.size > 0
    and all.size == ahead.size + members.size
    and every member in members { member.ahead_count < ahead.size }

// `tiers` has the focused chip at the goal's width, and `unwidened` has it at its
// shortest. For each counter, `next_narrower` has the position of the next that's narrower, or else
// the number of counters.
type Strip {
  scene: read Scene,
  goal: Goal,
  tiers: List<Tier>,
  unwidened: List<Tier>,
  required_count: Size,
  next_narrower: List<Size>,
}
  where next_narrower.size == scene.counter_widths.size
    and every at, next in next_narrower { next > at }

// A window that begins where it would from one start, and ends where it would from another. For a
// run of starts, that can be what their windows all share, or all that they cover.
type Window { begins_as: Size, ends_as: Size }

fn Strip.new(scene: Scene, goal: Goal) -> Strip {
  ranks = Set.of(scene.chips.map(chip => chip.rank(scene.room, scene.space))).keys()
  Strip {
    scene,
    goal,
    tiers: ranks.map(rank => Tier(scene, rank, goal.focus)),
    unwidened: ranks.map(rank => Tier(scene, rank, none)),
    required_count: scene.chips.count(chip => chip.is_required),
    next_narrower: next_narrower(scene.counter_widths),
  }
}

fn Tier.new(scene: Scene, rank: Rank, focus: Focus?) -> Tier {
  var members = List<Member>(), ahead: List<Span> = [0], all: List<Span> = [0]
  var ahead_span: Span = 0, all_span: Span = 0
  for index, chip in scene.chips {
    // This is why the sums fit in a Span.
    invariant ahead_span <= all_span <= i128(index) * (1 << 57)

    if chip.rank(scene.room, scene.space) > rank { continue }
    span = chip.item(least_width(focus, index)).shortest + scene.space.gap
    all_span += span
    all.push(all_span)
    if chip.rank(scene.room, scene.space) == rank {
      members.push(Member { index, ahead_count: ahead.size - 1 })
    } else {
      ahead_span += span
      ahead.push(ahead_span)
    }
  }

  Tier { members, ahead, all }
}

fn next_narrower(widths: [Width]) -> List<Size> {
  claim result.size == widths.size and every at, next in result { next > at }

  var found = List<Size>.filled(widths.size, widths.size)
  for at, width in reverse widths {
    var next: Size = at + 1
    while next < widths.size and widths[next] >= width {
      decreases widths.size - min(next, widths.size)

      next = found[next]
    }

    found[at] = next
  }

  found
}

// Returns the first start after this one, on the way to the focus, that meets the goal. That is the
// focus's own position if no other does.
fn Strip.next_start(self, start: Size) -> Size {
  proved require start != @goal.focus.index

  claim result != start and min(start, @goal.focus.index) <= result <= max(start, @goal.focus.index)

  focus = @goal.focus.index

  // `left` starts are still to be tried, and the `run` that are farthest from the focus come next.
  distance = max(focus - start, start - focus)
  var left = distance - 1, run = 1
  while left > 0 {
    decreases (left, run)

    run = min(run, left)
    low: Size = if start < focus { focus - left } else { focus + left - run + 1 }
    if not @could_meet_goal(low, low + run - 1) {
      left -= run
      run *= 2
    } else if run > 1 {
      run /= 2
    } else {
      return low
    }
  }

  focus
}

// Returns false only if no start from low to high meets the goal. For a single start, the answer is
// exact.
fn Strip.could_meet_goal(self, low: Size, high: Size) -> Bool {
  // It takes at least this many chips to reach the focus.
  var fewest = 1
  for tier in @tiers {
    if tier.find(@goal.focus.index) is some(at) {
      passed = tier.position(high)
      fewest = tier.ahead_count()
        + if passed <= at { at + 1 - passed } else { tier.members.size - at }
    }
  }

  // Even if the goal doesn't need the required chips, they have to show if they can from each of
  // these starts.
  if fewest < @required_count
      and (@goal.needs_required
        or @can_fit(@required_count, @unwidened, Window { begins_as: low, ends_as: high })) {
    fewest = @required_count
  }

  @can_fit(fewest, @tiers, Window { begins_as: high, ends_as: low })
}

// Whether some number of chips, from `fewest` up, fits beside its counter.
fn Strip.can_fit(self, fewest: Int, tiers: [Tier], window: Window) -> Bool {
  proved require fewest >= 1

  // More chips never leave more room, so only a narrower counter can help.
  var at = fewest - 1, room = i128(@scene.space.width)
  while at < @scene.counter_widths.size and room >= 0 {
    decreases @scene.counter_widths.size - min(at, @scene.counter_widths.size)

    if @scene.counter_widths[at] <= room { room = @counter_room(at + 1, tiers, window) }
    if @scene.counter_widths[at] <= room { return true }
    at = @next_narrower[at]
  }

  false
}

// Returns the width that this many chips leave for the counter, which is negative if they don't
// fit.
fn Strip.counter_room(self, shown: Size, tiers: [Tier], window: Window) -> i128 {
  tier =
    tiers.first_where(tier => 0 < shown - tier.ahead_count() <= tier.members.size) else return -1
  count = shown - tier.ahead_count()
  begin = min(tier.position(window.begins_as), tier.members.size - count)
  var end = (tier.position(window.ends_as) + count).clamp(begin, tier.members.size)

  // Only a window that reaches the focus is of any use.
  if tier.find(@goal.focus.index) is some(at) { end = max(end, at + 1) }

  // Each row takes as many chips as keep its span within the limit.
  limit = @scene.space.width + @scene.space.gap
  visible_count = tier.ahead_count() + end - begin
  total = tier.span(visible_count, begin, end)
  var done: i128 = 0, rows_left = @scene.space.max_rows - 1
  while total - done > limit {
    decreases rows_left

    placed =
      visible_count.partition_point(below => tier.span(below + 1, begin, end) - done <= limit)
    next = tier.span(placed, begin, end)
    if rows_left == 0 or next == done { return -1 }
    done = next
    rows_left -= 1
  }

  used: i128 = if rows_left == 0 { total - done } else { 0 }
  @scene.space.width - field_span(@scene.field_width, @scene.space) - used
}

// The span of the first `count` visible chips, when the members from `begin` up to `end` show.
fn Tier.span(self, count: Size, begin: Size, end: Size) -> i128 {
  proved require begin <= end <= @members.size,
    begin < @members.size,
    count <= @ahead_count() + end - begin

  claim -(1 << 107) <= result <= 1 << 107

  // This many chips of lower ranks come before the window's first member, and before its last.
  first = @members[begin].ahead_count
  last = @members[max(begin, end - 1)].ahead_count
  if count <= first { return @ahead[count] }

  passed = i128(@all[first + begin]) - @ahead[first]
  if count + begin <= last + end { return @all[count + begin] - passed }
  @all[last + end] - passed + @ahead[count - (end - begin)] - @ahead[last]
}

fn Tier.ahead_count(self) -> Size { @ahead.size - 1 }

// How many members come before this index.
fn Tier.position(self, index: Size) -> Size {
  claim result <= @members.size

  @members.partition_point(member => member.index < index)
}

fn Tier.find(self, index: Size) -> Size? {
  claim if result is some(at) { at < @members.size }

  at = @position(index)
  if at < @members.size and @members[at].index == index { at } else { none }
}
