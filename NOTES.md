# Notes

## Open questions
- **Should a focus that's ignored be widened, where every required chip shows?** Today it isn't. A
  chip that would be hidden with the start at it has no best width, so its focus changes nothing,
  even if it shows from the given start. The ticket on required chips could be read as widening it,
  since no position gives it a best width. But it keeps the meaning of that term, and none of its
  cases has such a focus. Take a row of 7 where only "+1" fits, 1 wide, and chips of 6, 6 and 7. The
  first two are 1 at their shortest, and the second is required. With focus 1 they show as 3 and 3,
  and the other reading would give 1 and 5.

## Rules that must always hold
1. No chip is lost: each one is either visible or hidden, and the counter shows exactly how many are
   hidden, whether for room or for the limit.
2. The counter and the typing field get all the room that they need, at the end of the last row.
3. Nothing overlaps, sticks out of its row, or lands below the rows that I allowed.
4. I never see a counter when all my chips would fit without it, even if that takes trimming. So
   my limit never hides chips that would all fit without one.
5. Visible chips stay in my order.
6. A required chip is hidden only after every optional one.
7. The focused chip is trimmed last. Of the others, the longest are trimmed first, whatever rows
   they're in. None is trimmed below its shortest width.
8. Chips are hidden in the order that README.md gives for the start that's used, and no more of them
   than that order and my limit need, or than it takes to give the focused chip the width that
   rule 12 gives. The call fails only if no number of them gives a layout that keeps to the limit.
9. I never see just a counter when one of my chips could show alone without breaking rule 6.
10. I can always see the chip that has the focus, if it would show with the start at it.
11. If all my required chips show with no focus, then giving a focus, and changing nothing else,
    hides none of them. Nor does widening the focused chip hide one where they would all show from
    the start that's used.
12. The start moves only towards the focus, and only until that chip can show at its best width
    without breaking rule 11. If no position up to the focus's own allows that, the start stays, and
    the chip takes the most width that it can have from there with every required chip showing.
13. If I pass back the start that I was given, and change nothing else, nothing moves.
14. I never see more chips beside the counter than the limit that I set.

They hold with any start, focus and limit. In rules 10 to 12, what would show and the best width are
judged among the layouts that keep to rule 14.

## Other rules
- The field always gets the width that the caller asked for, so a chip may be hidden to make room
  for it. A caller who would rather squeeze the field can ask for a narrower one.
- A required chip that's too wide to show, even at its shortest, is hidden. So every optional chip
  is hidden too, even if there is room for them.
- A wide chip isn't hidden to let several later ones show. In a row of 10 with a gap of 1, required
  chips of 7, 3 and 3 show the first and "+2", where the other two and "+1" would fit. So a wider
  window can show fewer chips.
- If the counter can't fit, however many chips are hidden, the call fails. It never returns a
  clipped counter.
- Chips aren't hidden out of order to let the counter fit. Say that the last row holds "+9" but not
  "+10", and there are eleven chips, so two must show. If the first two in the order don't fit, the
  call fails, even if two others would.
- If the call would fail with the start at the focus, that chip doesn't show there, so the focus is
  ignored. If it would fail only from the given start, the start moves towards the focus.
- A focus that's ignored gets no extra width, even if its chip shows from the given start.
- Another start can leave the focused chip more than its best width, by way of a narrower counter.
  It then takes that room, but no chip is hidden to give it more than its best.
- The limit isn't passed to let the counter fit. If the last row holds "+9" but not "+10", eleven
  chips that don't all fit fail with a limit of 1, though a limit of 2 may give a layout.
- A row that has a trimmed chip is filled exactly. Width that can't be shared evenly goes to its
  first trimmed chips, one unit each.
- Where chips of the same width compete for room, the earlier one gets it, so the crowding tends to
  be at the bottom.
- The counter and the field wrap together, and may have the last row to themselves.
- With no chips and no field, a layout has no rows.
