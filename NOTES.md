# Notes

## Rules that must always hold
1. No chip is lost: each one is either visible or hidden, and the counter shows exactly how many are
   hidden, whether for room or for the limit. Visible chips stay in my order.
2. The counter and the typing field get all the room that they need at the end of the last row, even
   if a chip has to be hidden for it. Nothing overlaps, sticks out of its row, or lands below the
   rows that I allowed.
3. I never see a counter when all my chips would fit without it, even if that takes trimming, and
   whatever limit I set. Beside a counter, I never see more chips than that limit.
4. A required chip is hidden only after every optional one. So one that's too wide to show takes
   them all with it.
5. The focused chip is trimmed last. Of the others, the longest are trimmed first, whatever rows
   they're in. None is trimmed below its shortest width.
6. Chips are hidden in the order that README.md gives for the start that's used, and no more of them
   than that order and my limit need, or than it takes to give the focused chip the width that
   rule 10 gives.
7. I never see just a counter when one of my chips could show alone without breaking rule 4.
8. I can always see the chip that has the focus, if it would show with the start at it.
9. If all my required chips show with no focus, then giving a focus, and changing nothing else,
   hides none of them. Nor does widening the focused chip hide one where they would all show from
   the start that's used.
10. The start moves only towards the focus, and only until that chip can show at its best width
    without breaking rule 9. If no position up to the focus's own allows that, the start stays, and
    the chip takes the most width that it can have from there with every required chip showing.
11. If I pass back the start that I was given, and change nothing else, nothing moves.
12. The call fails only if no number of chips, hidden in the order of rule 6, gives a layout that
    keeps to my limit. The counter is never made to fit by clipping it, hiding chips out of order or
    passing the limit. Say that the last row holds "+9" but not "+10", so two of eleven chips must
    show. The call fails with a limit of 1, or if the first two in the order don't fit, even where
    two others would.

They hold with any start, focus and limit. In rules 8 to 10, what would show and the best width are
judged among the layouts that keep to the limit.

## Other rules
- A wide chip isn't hidden to let several later ones show. In a row of 10 with a gap of 1, required
  chips of 7, 3 and 3 show the first and "+2", where the other two and "+1" would fit. So a wider
  window can show fewer chips.
- A focus is also ignored if the call would fail with the start at it. If the call would fail only
  from the given start, the start moves towards the focus.
- A focus that's ignored gets no extra width, even if its chip shows from the given start.
- Another start can leave the focused chip more than its best width, by way of a narrower counter.
  It then takes that room.
- The counter and the field wrap together, and may have the last row to themselves.
- With no chips and no field, a layout has no rows.
