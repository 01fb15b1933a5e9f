# Reviews

## 2027-01-07, at b833736, after the limit was added
**I found no bug.**

### What I tried
All of it went through a caller in a separate project.
- The ticket's eight cases, README.md's three examples and the demo. Each gives what it should.
- 1.1 million random layouts of up to 44 chips, against a separate model written from the tickets
  and README.md. They mixed starts, focuses, limits, required chips, ties, empty and oversized
  chips, and counters that narrow as they grow. Every slot, start and failure agreed. No number was
  measured twice, and none that the limit rules out.
- 60,000 layouts with widths, gaps, starts and focuses up to 2^56, and rows and limits up to
  2^63 - 1. None panicked, and the slowest took 8 ms.
- 1,100 calls on 200,000 chips in 1 to 10 rows, most of them long jumps of the focus, with and
  without a limit. The slowest took 174 ms.

### For the owner to decide
README.md or NOTES.md allows each of these, but a user could be hurt by it. Those most likely to be
met come first. Unless it says otherwise, the gap is 1, the field is 3, and the counter is 2 wide up
to "+9" and 3 wide from "+10".

1. **The limit does nothing while all the chips can be squeezed in.** Take two rows of 520 with a
   gap of 4 and a field of 40, chips of 180 (80 at their shortest), and a limit of 5. Eleven chips
   show as eleven stubs of 83 to 92, which is just what the ticket complains of. Twelve show as five
   and "+7". SPEC.md demands this, and it's the open question in NOTES.md.
2. **Required chips can use up the limit, so the chip in use is hidden though there's room.** In the
   same rows, take twelve chips with the first required, a limit of 1, start 12 and focus 11. Only
   chip 0 shows, and the second row is unused. The ticket's case 6 asks for this.
3. **One required chip that's too wide empties the field.** In two rows of 21, a required chip of 30
   that can't be trimmed and two optional ones of 8 show only "+3".
4. **A limit can hide a required chip even when there are no more of them than the limit.** Take two
   rows of 15 and twelve chips: one of 6, a required one of 8, a required one of 12 (8 at its
   shortest), and nine of 8. With no limit, it shows chips 0, 1, 2 and "+9". With a limit of 2,
   "+10" doesn't fit beside chip 2, so it shows only chip 1 and "+11".
5. **The focus can hide a required chip that was showing.** With those chips and no limit, focus 2
   moves the start from 0 to 2, and shows only chip 2 and "+11". Required chip 1 is gone, though
   both required chips showed before. Rule 11 allows it, as they couldn't both show from the new
   start.
6. **A wider window can show fewer chips.** With no field, required chips of 8, 2, 2 and 2 show two
   and "+2" in a row of 10, but one and "+3" in a row of 11.
7. **The call can fail where something could be shown,** if the last row holds "+9" but not "+10".
   In three rows of 6, eleven chips of 8 (4 at their shortest) have a layout, but fail with a limit
   of 1, as the ticket's case 8 asks. In two rows of 6, two chips of 6 and then nine of 2 fail from
   start 0, but show two and "+9" from start 2.
8. **Hundreds or thousands of rows can be slow.** I don't count this as a bug, since no real field
   is like these.
   - Trimming 20,000 chips into 3,000 rows took 60 ms in pixels, 1.4 s in 64ths of a pixel and 9 s
     in 65,536ths. 200,000 in 30,000 rows took 26 s in 64ths.
   - The "every start" jump in test/large.stet took 0.2 s in its three rows. With more rows, each
     filled by another required chip, it took 1.2 s in 30, 16 s in 300 and 70 s in 1,000.
