# Reviews

## 2027-01-07, at b833736, after the limit was added
**I found no bug.**

### What I tried
All of it went through a caller in a separate project.
- The ticket's eight cases, README.md's three examples and the demo. Each gives what it should.
- 1.1 million random layouts of up to 44 chips, against a separate model written from the tickets
  and README.md. They mixed starts, focuses, limits, required chips, ties, empty and oversized
  chips, and counters that narrow as they grow. Every slot, start and failure agreed. No number was
  measured twice, and none that the limit rules out.
- 60,000 layouts with widths, gaps, starts and focuses up to 2^56, and rows and limits up to
  2^63 - 1. None panicked, and the slowest took 8 ms.
- 1,100 calls on 200,000 chips in 1 to 10 rows, most of them long jumps of the focus, with and
  without a limit. The slowest took 174 ms.

### For the owner to decide
README.md or NOTES.md allows each of these, but a user could be hurt by it. Those most likely to be
met come first. Unless it says otherwise, the gap is 1, the field is 3, and the counter is 2 wide up
to "+9" and 3 wide from "+10".

1. **The limit does nothing while all the chips can be squeezed in.** Take two rows of 520 with a
   gap of 4 and a field of 40, chips of 180 (80 at their shortest), and a limit of 5. Eleven chips
   show as eleven stubs of 83 to 92, which is just what the ticket complains of. Twelve show as five
   and "+7". SPEC.md demands this, and it's the open question in NOTES.md.
2. **Required chips can use up the limit, so the chip in use is hidden though there's room.** In the
   same rows, take twelve chips with the first required, a limit of 1, start 12 and focus 11. Only
   chip 0 shows, and the second row is unused. The ticket's case 6 asks for this.
3. **One required chip that's too wide empties the field.** In two rows of 21, a required chip of 30
   that can't be trimmed and two optional ones of 8 show only "+3".
4. **A limit can hide a required chip even when there are no more of them than the limit.** Take two
   rows of 15 and twelve chips: one of 6, a required one of 8, a required one of 12 (8 at its
   shortest), and nine of 8. With no limit, it shows chips 0, 1, 2 and "+9". With a limit of 2,
   "+10" doesn't fit beside chip 2, so it shows only chip 1 and "+11".
5. **The focus can hide a required chip that was showing.** With those chips and no limit, focus 2
   moves the start from 0 to 2, and shows only chip 2 and "+11". Required chip 1 is gone, though
   both required chips showed before. Rule 11 allows it, as they couldn't both show from the new
   start.
6. **A wider window can show fewer chips.** With no field, required chips of 8, 2, 2 and 2 show two
   and "+2" in a row of 10, but one and "+3" in a row of 11.
7. **The call can fail where something could be shown,** if the last row holds "+9" but not "+10".
   In three rows of 6, eleven chips of 8 (4 at their shortest) have a layout, but fail with a limit
   of 1, as the ticket's case 8 asks. In two rows of 6, two chips of 6 and then nine of 2 fail from
   start 0, but show two and "+9" from start 2.
8. **Hundreds or thousands of rows can be slow.** I don't count this as a bug, since no real field
   is like these.
   - Trimming 20,000 chips into 3,000 rows took 60 ms in pixels, 1.4 s in 64ths of a pixel and 9 s
     in 65,536ths. 200,000 in 30,000 rows took 26 s in 64ths.
   - The "every start" jump in test/large.stet took 0.2 s in its three rows. With more rows, each
     filled by another required chip, it took 1.2 s in 30, 16 s in 300 and 70 s in 1,000.

## 2027-01-07, at 1ffa0c2, a second look at the same code
**I found no bug.**

### What I tried
I looked where the review above didn't, through a caller in a separate project.
- **Long lists.** 496,000 layouts of 45 to 1,060 chips, against a new model that tries each start in
  turn. They had runs, repeating patterns, rare odd chips, limits, and counters in a proportional
  font or of random widths. In 158,000 the start moved more than 44 places. Every chip's slot, every
  start and every failure agreed, and no number was measured twice.
- **Whole sessions.** 2,900 sessions of 150 steps each, with typing, arrow keys, clicks, deleting and
  resizing. Each layout agreed with the model, and nothing moved when its start was passed back.
- **Callers who haven't changed.** 124,000 layouts gave the same answers as the code from before the
  limit (a0271a5) and, with no start or focus, from before those (c589f14). Seven inputs of 20 to
  200,000 chips were about as fast in all three.
- **JavaScript and WebAssembly,** through an `export fn` of my own. 14,000 layouts agreed with the
  native build in each. In JavaScript, a jump across 200,000 chips took 300 ms, or 820 ms when each
  start had to be tried.
- **Odd functions for the counter.** One that prints, and one that calls `layout` itself, both work.
  An exception from one in JavaScript reaches the caller.

### For the owner to decide
These add to the eight above, and the documents allow each. Unless it says otherwise, there are two
rows of 520 with a gap of 4 and a field of 40, chips are 180 wide (80 at their shortest), and the
counter is README.md's.

9. **Focusing a long last chip hides all the others.** Take nineteen chips and then one of 450 (80 at
   its shortest), with start 20. With no focus, eleven show. With focus 19, which README.md suggests
   for the newest chip, only that one shows, and the second row has just "+19" and the field.
10. **With rows to spare, the limit does nothing.** This is gap 1 at its widest. With `max_rows` of
    1,000 and a limit of 5, all of 200 chips show. Add one chip of 600 that can't be trimmed, and
    only five do.
11. **In one narrow row, typing can show the oldest chip and hide the focused one.** In a row of 158,
    take a chip of 140 (60 at its shortest) and then seven others. Start 8 and focus 7 show only
    chip 0, as the rest need 80 and there's room for 78.
12. **One chip that can shrink to nothing makes a focus measure many more counters.** Take 5,000
    chips and focus 3. With a gap of 0, which is the default, the counter is measured 12 times. If
    one chip's shortest width is 0, it's measured 4,999 times in each call, or 262 with a gap of 4.
    That matters if measuring lays out real text.
13. **Only Stet programs can import the package.** It has no `export fn`, so
    `stet build chips.stet --lib js` is refused. SPEC.md says only "other programs".
14. **Two inputs are slower than README.md suggests.** No real field is like either, so I don't count
    them as bugs. Both have 200,000 chips, measured in 64ths of a pixel.
    - README.md warns of thousands of rows, but one very long row is slow too. With random chips of
      120 to 300 pixels (40 to 120 at their shortest), a row that held 5,000 took 0.9 s, 20,000 took
      8 s, and 100,000 took 41 s. In whole pixels, 20,000 took 83 ms.
    - Focusing the last chip from start 0 took 0.9 to 1.4 s in three rows, where README.md has seen
      750 ms. The rows were 1,920 pixels with no gap, and each digit of the counter had its own
      width. The first chip was too wide to show, the others could shrink to 0, and the last was
      required and two rows wide.
