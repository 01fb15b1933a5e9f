import random

// A start that was proposed wrongly would only cost time, so the model can't see that.
test "skipping lands on the first start that gives the focus a width" (seed: u64) {
  has_limit = each(false, true)
  needs_required = each(false, true)
  var rng = random.new(seed)
  for _ in 0..10 {
    space = Space { width: 8 + rng.below(12), max_rows: 1 + rng.below(3), gap: rng.below(2) }
    required_odds = 1 + rng.below(12)
    chips = List.filled_by(2 + rng.below(50), _ => Chip {
      full_width: 20,
      shortest_width: rng.below(if rng.below(5) == 0 { 22 } else { 2 }),
      is_required: rng.below(required_odds) == 0,
    })

    // A limit only shortens the list of counters.
    most_shown = if has_limit { 1 + rng.below(chips.size - 1) } else { chips.size - 1 }
    counter_widths = List.filled_by(most_shown, _ => Size(rng.below(space.width * 2)))
    room = space.width - rng.below(5)
    field_width: Width? = if rng.below(2) == 0 { Size(rng.below(4)) } else { none }
    focus = Focus { index: rng.below(chips.size), width: rng.below(space.width) }
    goal = Goal { focus, needs_required }
    scene = Scene { chips, space, field_width, room, counter_widths }
    strip = Strip(scene, goal)

    // Going outwards from the focus, this is the last start that was seen to work.
    for direction in [-1, 1] {
      var nearest = focus.index, start = focus.index + direction
      while 0 <= start <= chips.size + 1 {
        expect strip.next_start(start) == nearest
        offer = scene.offer_from(start, focus.index)
        if goal.is_met_by(offer) { nearest = start }
        start += direction
      }
    }
  }
}
