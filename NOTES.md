# Notes

## Open questions
- **Do the chips "fit" if they leave too little room for the typing field?** Taken as no. The field
  always gets the width that the caller asked for, so a chip may be hidden to make room for it. A
  caller who would rather squeeze the field can ask for a narrower one.
- **What if a required chip is too wide to show, even at its shortest?** It has to be hidden, and
  SPEC.md lets that happen only after every optional chip. So they are all hidden too, even if there
  is room for them.
- **Should a wide chip be hidden, if that would let several later ones show?** Taken as no, since
  earlier chips come first. In a row of 10 with a gap of 1, required chips of 7, 3 and 3 show the
  first and "+2", where the other two and "+1" would fit. So a wider window can show fewer chips.
- **What if the counter can't fit, however many chips are hidden?** SPEC.md says that it always
  fits, so there is no right layout, and the call fails. It never returns a clipped counter.
- **Should other chips be hidden, if only that would let the counter fit?** Taken as no. Say that
  the last row holds "+9" but not "+10", and there are eleven chips, so two must show. If the first
  two don't fit, the call fails, even if two later ones would.

## Rules that must always hold
1. No chip is lost: each one is either visible or hidden, and the counter shows exactly how many are
   hidden.
2. The counter and the typing field get all the room that they need, at the end of the last row.
3. Nothing overlaps, sticks out of its row, or lands below the rows that I allowed.
4. I never see a counter when all my chips would fit without it, even if that takes trimming.
5. Visible chips stay in my order.
6. A required chip is hidden only after every optional one.
7. The longest chips are trimmed first, whatever rows they're in, and none below its shortest width.
8. Chips are hidden in the order that README.md gives, and no more of them than that order needs.
   The call fails only if no number of them gives a layout.
9. I never see just a counter when one of my chips could show alone without breaking rule 6.

## Other rules
- A row that has a trimmed chip is filled exactly. Width that can't be shared evenly goes to its
  first trimmed chips, one unit each.
- Where chips of the same width compete for room, the earlier one gets it, so the crowding tends to
  be at the bottom.
- The counter and the field wrap together, and may have the last row to themselves.
- With no chips and no field, a layout has no rows.
