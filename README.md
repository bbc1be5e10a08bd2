# What Lies Uphill
This Stet package says which ground drains through any spot on a map. A rescue planner who finds a
dropped pack in a gully can use it to see the slopes that lead down to it.

You give it a grid of elevations, and it builds an index of just over a byte a cell. The index knows
each cell's *descent*, which is the path that leads from there by the steepest way down. A spot's
*uphill area* is every cell whose descent passes through that spot.

## Finding the slopes above a pack
Add the package to a Stet program with `stet add PATH/TO/THIS/FOLDER local/uphill`. Your first
`stet release` takes a minute or two, since it proves some of the package's claims again.

This program fills a raw survey, indexes it, and finds the slopes above a pack whose position is
only roughly known.

```stet
import local/uphill { Cell, Terrain, fill_hollows }

fn main() {
  // Two gullies fall to the east, in rows 1 and 4. The 47 is noise, and one cell wasn't measured.
  (width, height) = (7, 5)
  raw: List<i32> = [
    90, 85, 80, 75,    70, 65, 60,
    60, 47, 50, -9999, 40, 30, 20,
    75, 70, 65, 60,    55, 50, 45,
    95, 90, 85, 80,    75, 70, 65,
    55, 50, 45, 40,    35, 30, 25,
  ]

  // Fill the gap, and every hollow that's at most 5 deep. Then build the index, just once.
  filled = fill_hollows(width, height, raw, depth: 5, marker: -9999)
  terrain = Terrain(width, height, filled)

  // The pack lies in one of these four cells, so ask about them all.
  spots = [Cell { x: 4, y: 1 }, Cell { x: 5, y: 1 }, Cell { x: 4, y: 2 }, Cell { x: 5, y: 2 }]
  area = terrain.uphill_area_of(spots)
  Console.print("{area.count()} cells to search") // 18 cells to search

  // The head of the pack's gully is in the area, and the other gully's isn't.
  Console.print("{area.has(Cell { x: 0, y: 1 })}") // true
  Console.print("{area.has(Cell { x: 0, y: 4 })}") // false

  // Draw these rings of corners on the map.
  outline = area.outline()
  for ring in [outline.outer] + outline.other_outers + outline.holes {
    Console.print("{ring.map(corner => (corner.x, corner.y))}") // [(0, 0), (6, 0), (6, 3), (0, 3)]
  }
}
```

### The survey
Elevations are whole numbers in any one unit, row by row from the northwest. Scale fractions first,
such as meters to millimeters, since rounding them makes flats. Cells are square, and a map can have
up to 2^32 - 1 of them. A cell's x counts from the west edge and its y from the north, both from 0.

### Filling it
A descent ends in any hollow, however small. Noise and unmeasured cells make many small hollows, and
each cuts a gully in two. Indexing fills nothing by itself, so pass a real survey through
`fill_hollows` first.

The depth is in the elevations' unit. A hollow that deep or less is filled to its brim. A deeper
one, such as a sinkhole or a quarry, keeps its *bottom* and still stops a descent, though dimples in
its sides are filled. A depth of 0 changes no measured cell, and any larger one is allowed too.

The *marker* is the number that your survey has where nothing was measured. A cell that holds it is
a *gap*, and is filled to the lowest level at which it drains. Gaps that are joined to the map's
edge are *outside* the survey, and become -2147483648, so descents run off into them. The *border*
is the measured cells beside those or on the edge, and it never changes. NOTES.md has the exact
rule.

### Indexing it
A descent takes the steepest of a cell's eight neighbors, and crosses flat ground toward the nearest
way down. It never leaves the map, so a cell on the edge only drains to a neighbor that's on it.
To the index every number is an elevation, even a marker. NOTES.md says how ties are settled.

### Asking about several spots
A pack's position is only known to a few meters, and its own cell may catch little of the slope. So
ask about all the cells where it may lie, or about a gully's bed, a trail or several finds. The
spots can be any cells on the map, in any order. One that's repeated, or that drains through
another, adds nothing.

Their area may be in separate parts, so **draw `other_outers` as well as `outer`**. `holes` has the
holes of every part, and a part may lie in another's hole, so fill all the rings as one shape.

## The calls
| Call | What it returns |
|-|-|
| `Terrain(width, height, elevations)` | The index. It fails with `BadGrid` if the sizes are wrong. |
| `next_cell(cell)`, `descent(cell)` | The next step down, or none, and the whole way down. |
| `drains_through(cell, spot)` | Whether the cell's descent passes through the spot. |
| `uphill_count(spot)` | How many cells drain through the spot, including itself. |
| `uphill_area(spot)` | Those cells, as an `Area` with `runs`, `count()`, `has(cell)` and `cells()`. |
| `uphill_count_of(spots)` | How many cells drain through at least one spot in a list. |
| `uphill_area_of(spots)` | Those cells, as an `Area`. |
| `area.outline()` | The corners of its `outer` ring, of its `holes`, and of the `other_outers` around any separate parts. |
| `meeting_point(a, b)` | The first cell that two descents share, or none. |
| `width()`, `height()`, `byte_size()` | The map's size, and the index's. |
| `fill_hollows(width, height, elevations, depth, marker)` | Filled elevations, ready to index. The marker is optional. It fails with `BadGrid` as `Terrain` does, and then with `NegativeDepth`. |

A Terrain's calls fail with `OffMap` for a cell that isn't on the map, and name the first such cell
that they were given. An empty list of spots fails with `NoSpots`.

To see an area and a meeting point drawn as text on a small hillside, run
`stet build demo/main.stet -o tmp/demo && tmp/demo`.

## Limits, and what to do about them
Most of these can send a search to the wrong place, and the package gives no warning of them.

### Choosing spots
**A trail's cells need to share sides.** A descent can pass between two spots that only share a
corner, so a slanting trail can miss a gully that crosses it, and all the slopes above. Wherever the
trail steps diagonally, add one of the two cells beside that step: between (40, 59) and (41, 58),
add (41, 59) or (40, 58).

**On a smooth slope, an area can point 22 degrees off the fall line.** Each cell has just one of
eight directions, so the area follows the nearest of those. On such ground, ask about a line of
spots across the slope. Make it reach half as far to each side as you want to search uphill.

**Level ground with no way down leads to just one of its cells,** which is on the map's edge if the
ground reaches it. Where several of its cells are on the edge, that's the first in reading order, so
ask about them all as several spots.

**The outline of many spots' area can take seconds.** It took 5.4 s for 10,000 scattered spots on a
slanting ramp of 15,000 by 15,000 cells. While the spots are still changing, use `uphill_count_of`,
or draw the area's `runs`, and only ask for the outline at the end.

### Bad readings
**One reading that's too low for the depth to fill makes a bottom, and hides the gully above it.**
So does a marker that you forget to give, since it's then taken as an elevation. Always give the
survey's marker. If an area stops short, follow `descent` from higher up the gully, and see where it
ends. If there's no real hollow there, put the marker in that cell and fill again.

### Gaps
Filling can't know what the ground does in a gap, so **gaps can send a search to the wrong place**,
with no warning. Look for them on the slopes above a spot before you trust its area.
- **Joined gaps act as a channel, even through a ridge, at any depth.** A line of gaps across two
  valleys sends the higher one's descents into the lower. Give the cells where it crosses the ridge
  estimated elevations before you fill.
- **An outside gap, however thin, takes every descent that comes beside it,** even along the
  survey's boundary. So an unmeasured strip that touches the map's edge hides all that's above it,
  and a gully beside the boundary drains out of the survey. Give such a strip estimated elevations
  before you fill. Beside the boundary, do the same, or crop the gaps off the map, since a descent
  never leaves the map itself.
- **A gap is filled level, like a lake, and doesn't follow the slope.** All that enters it leaves
where its bank is lowest, often by one cell. So below a wide gap, the spots under that cell get too
  much ground, and the others too little. Give the gap estimated elevations that follow the slope
  before you fill, or ask about all the cells along its lower bank as several spots.

An estimate can come from another map, or from the measured cells on either side. Put it in place
of the marker. The answers are then only as good as the estimate.

### Filled ground
- An index of filled ground answers for that ground, so a descent may cross a measured rise of up to
  the depth.
- Outside gaps are still cells, so two descents that leave the survey may meet in one.
- Filling doesn't smooth, so noise can still move a descent sideways on open slopes.

## What's proved, and what's tested
A proof covers every input, while a test covers only those that it tries. In short, the main rules
on descents, areas, one spot's count and filling are proved. The outlines, `drains_through`,
`meeting_point` and part of several spots' count are only tested. `stet prove` checks the proofs.

### Proved
These hold for every map, of any size and with any elevations, unless a call panics or never ends.
- A grid is refused exactly when it has no cells, too many, or the wrong number of elevations. A
  Terrain's calls fail exactly when they're given a cell that's off the map, or an empty list of
  spots. Of a list's spots that are off the map, the first is named.
- A descent follows `next_cell` from neighbor to neighbor. It never climbs, and never comes back to
  a cell, even across flat ground.
- Where any neighbor is lower, a descent steps to one that's as steep as any. It only ends where
  there's no way to get lower without climbing.
- A descent that ends on level ground that reaches the map's edge ends on that edge.
- A cell is in a spot's uphill area exactly when its descent passes through that spot. The area's
  `runs`, `has` and `cells()` agree, and list no cell twice.
- An area's `count()` is the number of its cells, and `uphill_count` is that number for its spot.
- A cell is in `uphill_area_of`'s area exactly when its descent passes through at least one of the
  spots. So their order doesn't matter, and a list of one has the same cells as that spot alone.
- A descent reaches its end, or one of the index's labels (see below), in at most 961 steps.
- Filling fails with `BadGrid` for just the grids that indexing refuses, and otherwise only for a
  negative depth, with `NegativeDepth`.
- Filling gives every cell exactly the elevation that NOTES.md's rule does, with any depth and
  marker. fill/survey.stet has that rule as the claims state it.
- Filling never lowers a measured cell, and never raises one by more than the depth.
- On filled ground, a descent only ends on level ground that holds a bottom, a border cell or an
  outside gap, and a bottom's own descent gets no lower.

`fill_hollows`, `next_cell`, `descent`, `uphill_area`, `uphill_area_of`, `uphill_count` and
`drains_through` always finish, and never panic. `uphill_count_of`, `meeting_point` and `outline()`
can't loop forever.

### Where the proofs stop
- **`uphill_count_of` is only partly proved.** It relies on the positions in the index's labels, and
  those are only tested. If they're right, it's proved to match `uphill_area_of`'s count, to be the
  same in any order, and to match `uphill_count` for a list of one.
- Building the index isn't proved to finish.
- Only the seven calls above are proved not to panic. Elsewhere, indexes and sums that aren't proved
  safe are checked at run time, so a slip there would panic.
- The proofs trust the compiler and its standard library, and that work in parallel gives a plain
  loop's result. They assume that memory doesn't run out.

### Only tested
- `drains_through` and `meeting_point` give the right answers, and need only short descents.
- An outline goes around just its area's cells, and tells its holes from its outer rings.
- Ties go as NOTES.md says, and a flat is crossed in the fewest steps.
- Level ground with no way down leads to the first of its cells on the edge, or to its first cell if
  it has none there.
- With every hollow filled, every descent ends on the map's edge.
- The index stays small, and several spots are counted quickly.
- Filling keeps to its time and memory.
- `BadGrid` gives the right one of its reasons, and of two cells that are off the map,
  `drains_through` and `meeting_point` name the first.
- A separate program can add the package, and make each of its calls.

The tests compare answers with a slow, plain model or check them directly, on generated ground with
flats, mazes, craters and extreme elevations.

## How the index works
Each cell has four direction bits, kept in tiles of 32 by 32 so that vector code can flood a whole
tile at once. The cells in each tile's first row and column, about one in 16, also have a label with
their position and size in a walk of the forest. A descent reaches a label or its end without
leaving its tile, typically in about 15 steps and always in at most 961.

- A count floods one tile, and adds the labels around it.
- An ancestry check adds one short descent to that.
- A count of several spots adds up those that drain through no other, and finds them with a flood
  and a short descent each.
- A meeting point is looked up in a table of the junctions between large branches, and only a small
  branch is followed down.
- A summary of each tile settles most checks and meeting points between far-off cells.

The directions take 4 bits a cell, the labels 4, and the rest 0.2 to about 0.5. That's for each cell
of a map that's been padded to whole tiles, so a narrow one takes more for each of its own: 16 bits
if it's 33 cells wide or high, and 262 if it's only 1. Building takes 2 to 4 more bits a cell for a
while, besides the elevations, and up to about 9 on ground that's full of small hollows.

## Time and memory
These times are for a made-up mountain survey of 15,000 by 15,000 cells, on four shared cores with
AVX-512. Without it, building takes two to three times as long, and a query about a third longer.

| | Anywhere on the map | On the slopes above a spot in a gully |
|-|-|-|
| `uphill_count` | 250 ns | 150 ns |
| `drains_through` | 50 ns | 300 ns |
| `meeting_point` | 190 ns | 600 ns |

| | |
|-|-|
| Building the index, in centimeters or whole meters | 0.35 s |
| Its size | 8.3 bits a cell |
| A descent | 6 ns a step |
| 500 areas with their outlines, of 21 million cells in all | 35 ms |

To time it yourself, run `stet build bench/region.stet -o tmp/region && tmp/region`. bench/main.stet
times awkward ground, such as a maze.

On a survey of 15,000 by 15,000 cells, 10,000 spots are counted in about 10 ms, however large their
area is. The slowest ground that we found takes 60 ms. Their area takes 25 to 60 ms on that survey,
and up to 2 s on a smooth ramp, where each spot has a long strip of its own.

A survey of 15,000 by 15,000 cells, with 10 cm of noise and one cell in a hundred unmeasured, fills
in 16 to 22 s on a shared machine, nearly all of it on one core. The slowest ground that we found,
which is random elevations with no limit on the depth, takes 35 to 55 s. Whatever the ground,
filling takes 16 bytes a cell at its peak, besides the elevations that it's given, which is 3.6 GB
at that size. The result keeps 4 of those bytes. To time it yourself, run slow/fill.sh.

## What each folder holds
uphill.stet has the calls and their claims. proved.stet states SPEC.md's rules, and those on filled
ground, in terms of those calls. A .tests file tests the module that it's beside.

| Folder | What it holds |
|-|-|
| index/ | The code that builds the index and answers from it. The proofs that aren't beside that code are in index/proofs/. |
| fill/ | The code that fills a survey, with its proofs in fill/proofs/. |
| proofs/ | The results of long proof searches, which Stet saves by itself. |
| tests/ | The tests that `stet test` runs on small maps, with the slow models and the generated ground. |
| checks/ | Programs that check large maps, time and memory. They need optimized builds, which have the vector code. |
| test/ | The shell scripts that build and run those programs. `stet test --scripts` runs them all. |
| slow/ | Scripts that take minutes, which you run by hand. |
| bench/ | The benchmarks, and the large maps that they share with checks/. |
| demo/ | The program that draws a hillside. |

| Script in test/ | What it checks |
|-|-|
| compare.sh | The answers and filled elevations against the model's, on maps of many tiles. |
| fill.sh | That filling takes at most 17 bytes a cell, and at most 6 times as long on awkward ground as on a noisy survey, on maps of 16 million cells. |
| large.sh | The rules, and every label's position, on maps of two million cells, and that a lake of nine million drains to its mouth. |
| limits.sh | Descents, counts, checks and meeting points on level maps of up to 2^32 - 1 cells, with counts and positions above 2^31. It needs about 6 GB of memory. |
| memory.sh | That the memory an index really holds is within 5% of `byte_size()`, and at most 9 bits for each cell of its tiles, on square and narrow maps. Building may add 5 bits, or 10 where there are many hollows. |
| speed.sh | That a count, a check or a meeting point takes a small share of a whole descent's time, on maps whose descents have hundreds of thousands of steps. |
| spots.sh | That 10,000 spots are counted in under half a second, and that the count matches their area, on maps of up to 15,000 by 15,000 cells. |
| user.sh | That a new program outside this folder can add the package, print what the example above says, and make every call in the table. |

slow/release.sh checks that such a program can be released too. It takes several minutes, so
run it by hand after a change to index/ or fill/. slow/fill.sh runs fill.sh's checks on 15,000 by
15,000 cells, where the noisy survey has to take under a minute.
