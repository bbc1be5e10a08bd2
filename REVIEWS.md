# Reviews

## 2027-01-09, at 0cfac9b: no bug found

### What I tried
- **Answers.** 18,000 generated maps, 2,000 without AVX-512: mazes, valleys and pits on the tiles'
  borders, flats with many ties, narrow strips, and filled ground. Every cell's step and count
  matched the plain model's. So did its checks and meeting points with eight spots a map, both ways
  around, and the areas and counts of lists of up to 16,000 spots. Each list's outline, painted back
  in, gave just its cells, with one outer ring for each part and the rings in order.
- **Size and time.** 13 kinds of ground at 15,000 by 15,000, strips of up to 20 million by 1, a noisy
  slope of 48,000 by 48,000, and a level map of 2^32 - 1 cells. Counts matched areas. 10,000 spots
  were counted in 50 ms or less, and 200,000 in under a second. At 15,000 by 15,000, the slowest
  build took 16 s, on 75 level channels that wind side by side, and the slowest outline took 6 s.
- **Odd calls.** The largest and smallest sizes and coordinates, a map of one cell, one spot a million
  times, filling twice, and building and asking from several threads at once.
- **Use from outside.** slow/release.sh passes. It took seven minutes.

### For the owner to decide
Each of these follows NOTES.md's rules, so none is a bug. But each could send a search to the wrong
place, with no warning. Cells are (x, y), and the marker is -9999.

1. **An unmeasured strip that touches the map's edge hides all the ground above it.** Take 100 by 100
   cells, with elevation 1000 - 10y, and the marker in row 50 from x = 0 to 79. After filling to depth
   50, `uphill_count` at (40, 90) is 39, since the strip is outside the survey and swallows every
   descent. If the strip starts at x = 1, the count is 91, as it is with no strip. A dropped scan
   line or an unmeasured river could do this. Should a thin gap be bridged?
2. **A wide gap on a slope sends all that's above it out by one cell.** Take 100 by 100 cells, with
   elevation 10000 - 10y + x, and the marker where x and y are both from 40 to 59. After filling to
   depth 50, the counts at (39, 70) and (50, 70) are 1,343 and 10. With no gap, both are 71.
   README.md's limits on filling don't mention this. Should a gap be filled to follow the slope?
3. **Descents on opposite sides of a ridge can meet outside the survey.** Take 7 by 4 cells, whose
   first row is all markers and whose others are `marker 10 20 30 20 10 marker`. After filling to
   depth 5, the meeting point of (2, 2) and (4, 2) is (0, 0), which was never measured, and its area
   is the whole map. README.md names this limit. Should it be none?
4. **A filled hollow that spills over the map's edge drains backward.** Take 6 by 3 cells, with
   `60 50 38 38 38 40` between two rows of 90. After filling to depth 5, the descent from the gully's
   mouth at (5, 1) goes west and ends at (2, 1), the flat's first cell. So the mouth's area has 3
   cells, and none of the gully above it. Should such a flat end at its border cell?

NOTES.md's open question, on how an outline shows separate parts, is still open too.
