// Finds the next start that could show the focused chip, without ordering the chips for each one.
//
// From any start, the visible chips are all those of the first few ranks, and a window of neighbors
// in the next rank. As the start moves, that window slides. So the chips that show from both ends
// of a run of starts show from all of it, and if they don't fit, the whole run can be skipped.

part of chips

// The shortest widths of some chips, with a gap for each. A list has at most 2^48 chips, and each
// adds at most 2^57.
type Span = i128 where 0 <= it <= 1 << 105

// A chip of a tier. `lower_before` is how many chips of lower ranks come before it in the caller's
// list.
type Member { index: Size, lower_before: Size }

// The chips of one rank. `lower_spans` has the running spans of the chips of lower ranks, starting
// from 0, and `all_spans` has those of both together. Each list is in the caller's order.
type Tier { members: List<Member>, lower_spans: List<Span>, all_spans: List<Span> }
  where lower_spans.size > 0
    and all_spans.size == lower_spans.size + members.size
    and every member in members { member.lower_before < lower_spans.size }

// `tiers` has the focused chip at the goal's width, and `unwidened` has it at its shortest. For
// each counter, `next_narrower` has the position of the next that's narrower, or else the number of
// counters.
type Strip {
  scene: read Scene,
  goal: Goal,
  tiers: List<Tier>,
  unwidened: List<Tier>,
  required_count: Size,
  next_narrower: List<Size>,
}
  where next_narrower.size == scene.counter_widths.size
    and every at, next in next_narrower { next > at }

// A window that begins where it would from one start, and ends where it would from another. For a
// run of starts, that can be what their windows all share, or all that they cover.
type Window { begins_as: Size, ends_as: Size }

fn Strip.new(scene: Scene, goal: Goal) -> Strip {
  ranks = Set.of(scene.chips.map(chip => chip.rank(scene.room, scene.space))).keys()
  Strip {
    scene,
    goal,
    tiers: ranks.map(rank => Tier(scene, rank, goal.focus)),
    unwidened: ranks.map(rank => Tier(scene, rank, none)),
    required_count: scene.chips.count(chip => chip.is_required),
    next_narrower: next_narrower(scene.counter_widths),
  }
}

fn Tier.new(scene: Scene, rank: Rank, focus: Focus?) -> Tier {
  var members = List<Member>(), lower_spans: List<Span> = [0], all_spans: List<Span> = [0]
  var lower_span: Span = 0, all_span: Span = 0
  for index, chip in scene.chips {
    // This is why the sums fit in a Span.
    invariant lower_span <= all_span <= i128(index) * (1 << 57)

    if chip.rank(scene.room, scene.space) > rank { continue }
    span = chip.item(least_width(focus, index)).shortest + scene.space.gap
    all_span += span
    all_spans.push(all_span)
    if chip.rank(scene.room, scene.space) == rank {
      members.push(Member { index, lower_before: lower_spans.size - 1 })
    } else {
      lower_span += span
      lower_spans.push(lower_span)
    }
  }

  Tier { members, lower_spans, all_spans }
}

fn next_narrower(widths: [Width]) -> List<Size> {
  claim result.size == widths.size and every at, next in result { next > at }

  var found = List<Size>.filled(widths.size, widths.size)
  for at, width in reverse widths {
    var next: Size = at + 1
    while next < widths.size and widths[next] >= width {
      decreases widths.size - min(next, widths.size)

      next = found[next]
    }

    found[at] = next
  }

  found
}

// Returns the first start after this one, on the way to the focus, that meets the goal. That is the
// focus's own position if no other does.
fn Strip.next_start(self, start: Size) -> Size {
  proved require start != @goal.focus.index

  claim result != start and min(start, @goal.focus.index) <= result <= max(start, @goal.focus.index)

  focus = @goal.focus.index

  // `left` starts are still to be tried, and the `run` that are farthest from the focus come next.
  distance = max(focus - start, start - focus)
  var left = distance - 1, run = 1
  while left > 0 {
    decreases (left, run)

    run = min(run, left)
    low: Size = if start < focus { focus - left } else { focus + left - run + 1 }
    if not @could_meet_goal(low, low + run - 1) {
      left -= run
      run *= 2
    } else if run > 1 {
      run /= 2
    } else {
      return low
    }
  }

  focus
}

// Returns false only if no start from low to high meets the goal. For a single start, the answer is
// exact.
fn Strip.could_meet_goal(self, low: Size, high: Size) -> Bool {
  // It takes at least this many chips to reach the focus.
  var fewest = 1
  for tier in @tiers {
    if tier.find(@goal.focus.index) is some(at) {
      passed = tier.position(high)
      fewest = tier.lower_count()
        + if passed <= at { at + 1 - passed } else { tier.members.size - at }
    }
  }

  // Even if the goal doesn't need the required chips, they have to show if they can from each of
  // these starts.
  if fewest < @required_count
      and (@goal.needs_required
        or @can_fit(@required_count, @unwidened, Window { begins_as: low, ends_as: high })) {
    fewest = @required_count
  }

  @can_fit(fewest, @tiers, Window { begins_as: high, ends_as: low })
}

// Whether some number of chips, from `fewest` up, fits beside its counter.
fn Strip.can_fit(self, fewest: Int, tiers: [Tier], window: Window) -> Bool {
  proved require fewest >= 1

  // More chips never leave more room, so only a narrower counter can help.
  var at = fewest - 1, width_left = i128(@scene.space.width)
  while at < @scene.counter_widths.size and width_left >= 0 {
    decreases @scene.counter_widths.size - min(at, @scene.counter_widths.size)

    if @scene.counter_widths[at] <= width_left {
      width_left = @width_for_counter(at + 1, tiers, window)
    }

    if @scene.counter_widths[at] <= width_left { return true }
    at = @next_narrower[at]
  }

  false
}

// Returns the width that this many chips leave for the counter, which is negative if they don't
// fit.
fn Strip.width_for_counter(self, shown: Size, tiers: [Tier], window: Window) -> i128 {
  tier =
    tiers.first_where(tier => 0 < shown - tier.lower_count() <= tier.members.size) else return -1
  count = shown - tier.lower_count()
  begin = min(tier.position(window.begins_as), tier.members.size - count)
  var end = (tier.position(window.ends_as) + count).clamp(begin, tier.members.size)

  // Only a window that reaches the focus is of any use.
  if tier.find(@goal.focus.index) is some(at) { end = max(end, at + 1) }

  // Each row takes as many chips as fit. Its span counts a gap for the last one too.
  row_span = @scene.space.width + @scene.space.gap
  visible_count = tier.lower_count() + end - begin
  total = tier.span(visible_count, begin, end)
  var done: i128 = 0, rows_left = @scene.space.max_rows - 1
  while total - done > row_span {
    decreases rows_left

    placed =
      visible_count.partition_point(below => tier.span(below + 1, begin, end) - done <= row_span)
    next = tier.span(placed, begin, end)
    if rows_left == 0 or next == done { return -1 }
    done = next
    rows_left -= 1
  }

  used: i128 = if rows_left == 0 { total - done } else { 0 }
  @scene.space.width - field_span(@scene.field_width, @scene.space) - used
}

// The span of the first `count` visible chips, when the members from `begin` up to `end` show. In
// the caller's order, the visible chips are lower ones, then that window's members with any lower
// ones between them, and then the rest of the lower ones.
fn Tier.span(self, count: Size, begin: Size, end: Size) -> i128 {
  proved require begin <= end <= @members.size,
    begin < @members.size,
    count <= @lower_count() + end - begin

  claim -(1 << 107) <= result <= 1 << 107

  // This many lower chips come before the window's first member, and before its last.
  before_first = @members[begin].lower_before
  before_last = @members[max(begin, end - 1)].lower_before
  window_size = end - begin

  // If the count ends before the window, it has only lower chips.
  if count <= before_first { return @lower_spans[count] }

  // If it ends in the window, it has every chip up to there, except the members before `begin`.
  passed_span = i128(@all_spans[before_first + begin]) - @lower_spans[before_first]
  if count <= before_last + window_size { return @all_spans[count + begin] - passed_span }

  // Otherwise it has all of the window's members, and lower chips make up the rest.
  window_span = i128(@all_spans[before_last + end]) - @lower_spans[before_last] - passed_span
  window_span + @lower_spans[count - window_size]
}

// How many chips have a lower rank. If any member shows, they all do.
fn Tier.lower_count(self) -> Size { @lower_spans.size - 1 }

// How many members come before this index.
fn Tier.position(self, index: Size) -> Size {
  claim result <= @members.size

  @members.partition_point(member => member.index < index)
}

fn Tier.find(self, index: Size) -> Size? {
  claim if result is some(at) { at < @members.size }

  at = @position(index)
  if at < @members.size and @members[at].index == index { at } else { none }
}
