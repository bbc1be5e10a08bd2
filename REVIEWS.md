# Reviews

## 2027-01-09, at 0cfac9b: no bug found

### What I tried
- **Answers.** 18,000 generated maps, 2,000 without AVX-512: mazes, valleys and pits on the tiles'
  borders, flats with many ties, narrow strips, and filled ground. Every cell's step and count
  matched the plain model's. So did its checks and meeting points with eight spots a map, both ways
  around, and the areas and counts of lists of up to 16,000 spots. Each list's outline, painted back
  in, gave just its cells, with one outer ring for each part and the rings in order.
- **Size and time.** 13 kinds of ground at 15,000 by 15,000, strips of up to 20 million by 1, a noisy
  slope of 48,000 by 48,000, and a level map of 2^32 - 1 cells. Counts matched areas. 10,000 spots
  were counted in 50 ms or less, and 200,000 in under a second. At 15,000 by 15,000, the slowest
  build took 16 s, on 75 level channels that wind side by side, and the slowest outline took 6 s.
- **Odd calls.** The largest and smallest sizes and coordinates, a map of one cell, one spot a million
  times, filling twice, and building and asking from several threads at once.
- **Use from outside.** slow/release.sh passes. It took seven minutes.

### For the owner to decide
Each of these follows NOTES.md's rules, so none is a bug. But each could send a search to the wrong
place, with no warning. Cells are (x, y), and the marker is -9999.

1. **An unmeasured strip that touches the map's edge hides all the ground above it.** Take 100 by 100
   cells, with elevation 1000 - 10y, and the marker in row 50 from x = 0 to 79. After filling to depth
   50, `uphill_count` at (40, 90) is 39, since the strip is outside the survey and swallows every
   descent. If the strip starts at x = 1, the count is 91, as it is with no strip. A dropped scan
   line or an unmeasured river could do this. Should a thin gap be bridged?
2. **A wide gap on a slope sends all that's above it out by one cell.** Take 100 by 100 cells, with
   elevation 10000 - 10y + x, and the marker where x and y are both from 40 to 59. After filling to
   depth 50, the counts at (39, 70) and (50, 70) are 1,343 and 10. With no gap, both are 71.
   README.md's limits on filling don't mention this. Should a gap be filled to follow the slope?
3. **Descents on opposite sides of a ridge can meet outside the survey.** Take 7 by 4 cells, whose
   first row is all markers and whose others are `marker 10 20 30 20 10 marker`. After filling to
   depth 5, the meeting point of (2, 2) and (4, 2) is (0, 0), which was never measured, and its area
   is the whole map. README.md names this limit. Should it be none?
4. **A filled hollow that spills over the map's edge drains backward.** Take 6 by 3 cells, with
   `60 50 38 38 38 40` between two rows of 90. After filling to depth 5, the descent from the gully's
   mouth at (5, 1) goes west and ends at (2, 1), the flat's first cell. So the mouth's area has 3
   cells, and none of the gully above it. Should such a flat end at its border cell?

NOTES.md's open question, on how an outline shows separate parts, is still open too.

## 2027-01-09, at 2584fc4: no bug found

### What I tried
I looked where the review above didn't.
- **Checks and meeting points at full size.** 16 kinds of ground at 15,000 by 15,000, such as filled
  surveys, mazes, a Hilbert curve and channels that zigzag over the tiles' borders. On each, 400,000
  pairs of cells, near and far, matched a separate search along `next_cell`. The slowest meeting
  point took under 0.04 ms. Five lists of 10,000 spots on each were counted in 32 ms or less, and
  matched their areas. No index took more than 8.3 bits a cell.
- **Large flats.** Every step matched the plain model's on those kinds at 2,001 by 2,001, and on 400
  maps of level rooms joined by thin corridors, built with 1, 3, 4 or 64 threads.
- **Filling's time and memory.** 12 walled maps of 225 million cells, with no limit on the depth.
  They had elevations over all of i32, 41% gaps, mazes, or a side of 3. The slowest took 39 s, and
  none took more than 16 bytes a cell.
- **Other callers.** It works in a web page, in a server with 16 callers at once, inside another
  package, and through a wrapper from Python, with threads and after a fork. checks/compare.stet
  passes as Wasm, and `stet prove deps` passes in a user's program. As JavaScript, checks/calls.stet
  passes, but indexing a million cells takes 2 s, and I stopped checks/compare.stet after 200 s.
- **Not tried.** Builds for ARM, a Mac or Windows, whose runtimes weren't installed.

### For the owner to decide
None of these breaks a rule, and the four above are still open. Cells are (x, y), the marker is
-9999, and maps are 100 by 100 unless they say otherwise.

5. **A slanting trail can miss a gully that crosses it.** Take elevation
   10000 - 10(x + y) + 100|x - y|, and as spots the 21 cells with x + y = 99 and x from 40 to 60.
   `uphill_count_of` is 100, since the gully steps from (49, 49) to (50, 50), between two spots. With
   x + y = 98 it's 4,950. On a filled survey, 17 of 756 slanting trails gave under half of what they
   did when two cells thick. README.md suggests trails, and doesn't warn of this. Should it say that
   a trail's cells have to share sides?
6. **A line of gaps cuts through a ridge.** Take two valleys, with elevation 10000 - 10y + 100|x - 25|
   where x < 50, and 9800 - 10y + 100|x - 75| elsewhere. Put the marker in row 50, from x = 25 to 75.
   After filling to depth 0, (25, 10) drains through (75, 90), across a ridge 2,400 high, and the
   count at (25, 90) is 1,911. With no gaps it's 4,459. Should a gap be as high as the ground beside it?
7. **One low reading hides the gully above it.** Take elevation 10000 - 10y + 100|x - 50|, with
   (50, 80) lowered by 61. After filling to depth 50, the count at (50, 90) is 900, where lowering it
   by 60 gives 9,100. It's also 900 if that cell holds -9999 and the caller leaves out the optional
   marker. README.md says that a deeper hollow is kept. Should a hollow of one cell be?
8. **A gully beside the survey's boundary drains out of it, even toward the high side.** Take
   elevation 10000 - 10y + 100|x - 1|, filled to depth 50. The count at (1, 90) is 9,100, but 99 if
   the column x = 0 holds the marker. As in case 1, the gap takes every descent that touches it.
   Should a border cell with a measured way down take that instead?
9. **On a smooth slope, an area can point 22 degrees off the fall line.** Take 1,000 by 1,000 cells,
   with elevation -4x - 10y. The area of (900, 900) runs due north to (900, 0), though the fall line
   comes from (540, 0). That follows from SPEC.md's one direction a cell. Should README.md warn of it?
10. **Only Stet programs can import it.** Nothing is an `export fn`, so `stet build --lib python`
    refuses it. A wrapper works, but can't export a call that takes `Cell` or fails with `OffMap`.
    Does SPEC.md's "other programs" mean other languages too?

## 2027-01-09: the owner's decisions on both reviews
- **Case 4 is changed.** Level ground with no way down now leads to the map's edge if it reaches it.
- **Cases 1, 2, 5, 6 and 8 keep their answers,** and README.md gives each as a limit.
- **Cases 3, 7, 9 and 10 keep their answers too,** and an outline shows separate parts as it did.
