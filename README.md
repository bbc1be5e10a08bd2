# What Lies Uphill
A Stet package that says which ground drains through any spot on a map. Give it an elevation grid,
and it builds an index of just over a byte a cell. Someone who finds a dropped pack
in a gully can then see the slopes that lead down to it.

Add it with `stet add PATH/TO/THIS/FOLDER local/uphill`. Your first `stet release` takes a minute or
two, since it proves some of the package's claims again.

```stet
import local/uphill { Cell, Terrain }

fn main() {
  elevations: List<i32> = [
    60, 90, 62,
    50, 80, 52,
    70, 30, 70,
    60, 10, 60,
  ]

  terrain = Terrain(3, 4, elevations)
  pack = Cell { x: 1, y: 2 }
  (west, east) = (Cell { x: 0, y: 0 }, Cell { x: 2, y: 0 })

  area = terrain.uphill_area(pack)
  Console.print("{area.count()} cells")                        // 7 cells
  Console.print("{area.outline().outer.size} corners")         // 8 corners
  Console.print("{terrain.drains_through(west, pack)}")        // true
  Console.print("{terrain.meeting_point(west, east) == pack}") // true
}
```

Elevations are whole numbers in any one unit, row by row from the northwest. Scale fractions first,
such as meters to millimeters, since rounding them makes flats. Cells are square, and a map can have
up to 2^32 - 1 of them. A descent takes the steepest of a cell's eight neighbors, crosses flat
ground toward the nearest way down, and ends in any hollow, however small. Level ground with no way
down leads to one cell, which is on the map's edge if the ground reaches it. Where several of its
cells are on the edge, that's the first in reading order, so ask about them all as several spots.
NOTES.md has the details.

| Call | What it returns |
|-|-|
| `Terrain(width, height, elevations)` | The index. It fails with `BadGrid` if the sizes are wrong. |
| `next_cell(cell)`, `descent(cell)` | The next step down, or none, and the whole way down. |
| `drains_through(cell, spot)` | Whether the cell's descent passes through the spot. |
| `uphill_count(spot)` | How many cells drain through the spot, including itself. |
| `uphill_area(spot)` | Those cells, as an `Area` with `runs`, `count()`, `has(cell)` and `cells()`. |
| `uphill_count_of(spots)` | How many cells drain through at least one spot in a list. |
| `uphill_area_of(spots)` | Those cells, as an `Area`. |
| `area.outline()` | The corners of its `outer` ring, of its `holes`, and of the `other_outers` around any separate parts. |
| `meeting_point(a, b)` | The first cell that two descents share, or none. |
| `width()`, `height()`, `byte_size()` | The map's size, and the index's. |
| `fill_hollows(width, height, elevations, depth, marker)` | Filled elevations, ready to index. The marker is optional. It fails with `BadGrid` as `Terrain` does, and then with `NegativeDepth`. |

A Terrain's calls fail with `OffMap` for a cell that isn't on the map, and name the first such cell
in a list. An empty list fails with `NoSpots`. demo/main.stet draws a small hillside as text:
`stet build demo/main.stet -o tmp/demo && tmp/demo`.

## Several spots at once
A pack's position is only known to a few meters, and its own cell may catch little of the slope. So
ask about all the cells where it may lie, or about a gully's bed, a trail or several finds.

```stet
import local/uphill { Cell, Terrain }

fn main() {
  elevations: List<i32> = [
    40, 40, 40, 40, 40,
    30, 30, 30, 30, 30,
    20, 20, 20, 20, 20,
    10, 10, 10, 10, 10,
  ]

  terrain = Terrain(5, 4, elevations)
  finds = [Cell { x: 0, y: 2 }, Cell { x: 1, y: 2 }, Cell { x: 1, y: 1 }, Cell { x: 4, y: 1 }]
  Console.print("{terrain.uphill_count_of(finds)} cells") // 8 cells

  outline = terrain.uphill_area_of(finds).outline()
  parts = [outline.outer] + outline.other_outers
  Console.print("{parts.size} parts, {outline.holes.size} holes") // 2 parts, 0 holes
}
```

The spots can be in any order. One that's repeated, or that drains through another, adds nothing.
Their area may be in separate parts, so **draw `other_outers` as well as `outer`**. `holes` has the
holes of every part, and a part may lie in another's hole, so fill all the rings as one shape.

**A trail's cells need to share sides.** A descent can pass between two spots that only share a
corner, so a slanting trail can miss a gully that crosses it, and all the slopes above. Wherever the
trail steps diagonally, add one of the two cells beside that step: between (40, 59) and (41, 58),
add (41, 59) or (40, 58).

On a survey of 15,000 by 15,000 cells, 10,000 spots are counted in about 10 ms, however large their
area is. The slowest ground that we found takes 60 ms. Their area takes 25 to 60 ms on that survey,
and up to 2 s on a smooth ramp, where each spot has a long strip of its own.

## Filling a raw survey
Noise and unmeasured cells make small hollows, and each cuts a gully in two. Indexing fills nothing
by itself, so pass a real survey through `fill_hollows` first.

```stet
import local/uphill { Cell, Terrain, fill_hollows }

fn main() {
  // A gully falls to the east. The 47 is noise, and one cell wasn't measured.
  raw: List<i32> = [
    90, 90, 90, 90,    90, 90, 90,
    60, 47, 50, -9999, 40, 30, 20,
    90, 90, 90, 90,    90, 90, 90,
  ]

  pack = Cell { x: 5, y: 1 }
  Console.print("{Terrain(7, 3, raw).uphill_area(pack).count()} cells") // 3 cells

  filled = fill_hollows(7, 3, raw, depth: 5, marker: -9999)
  Console.print("{filled[7..14]}") // [60, 50, 50, 40, 40, 30, 20]

  area = Terrain(7, 3, filled).uphill_area(pack)
  Console.print("{area.count()} cells") // 18 cells
}
```

The depth is in the elevations' unit. A hollow that deep or less is filled to its brim. A deeper
one, such as a sinkhole or a quarry, keeps its *bottom* and still stops a descent, though dimples in
its sides are filled. A depth of 0 changes no measured cell.

A cell that holds the marker is a *gap*, and is filled to the lowest level at which it drains. Gaps
that are joined to the map's edge are *outside* the survey, and become -2147483648, so descents run
off into them. The *border* is the measured cells beside those or on the edge, and it never changes.
NOTES.md has the exact rule.

Filling can't know what the ground does in a gap, so **gaps can send a search to the wrong place**,
with no warning. Look for them on the slopes above a spot before you trust its area.
- **Joined gaps act as a channel, even through a ridge, at any depth.** A line of gaps across two
  valleys sends the higher one's descents into the lower. Give the cells where it crosses the ridge
  estimated elevations before you fill.
- **An outside gap, however thin, takes every descent that comes beside it,** even along the
  survey's boundary. So an unmeasured strip that touches the map's edge hides all that's above it,
  and a gully beside the boundary drains out of the survey. Give such a strip estimated elevations
  before you fill. Beside the boundary, do the same, or crop the gaps off the map, since a descent
  never leaves the map itself.
- **A gap is filled level, like a lake, and doesn't follow the slope.** All that enters it leaves
  where its bank is lowest, often by one cell. So below a wide gap, the spots under that cell get too
  much ground, and the others too little. Give the gap estimated elevations that follow the slope
  before you fill, or ask about all the cells along its lower bank as several spots.

An estimate can come from another map, or from the measured cells on either side. Put it in place
of the marker. The answers are then only as good as the estimate.

Filling also has these limits:
- An index of filled ground answers for that ground, so a descent may cross a measured rise of up to
  the depth.
- Outside gaps are still cells, so two descents that leave the survey may meet in one.
- Filling doesn't smooth, so noise can still move a descent sideways on open slopes.

A survey of 15,000 by 15,000 cells, with 10 cm of noise and one cell in a hundred unmeasured, fills
in 16 to 22 s on a shared machine, nearly all of it on one core. The slowest ground that we found,
which is random elevations with no limit on the depth, takes 35 to 55 s. Whatever the ground, filling
takes 16 bytes a cell at its peak, besides the elevations that it's given, which is 3.6 GB at that
size. The result keeps 4 of those bytes. To time it yourself, run slow/fill.sh.

## How the index works
Each cell has four direction bits, kept in tiles of 32 by 32 so that vector code can flood a whole
tile at once. The cells in each tile's first row and column, about one in 16, also have a label with
their position and size in a walk of the forest. A descent reaches a label or its end without
leaving its tile, typically in about 15 steps and always in at most 961.

- A count floods one tile, and adds the labels around it.
- An ancestry check adds one short descent to that.
- A count of several spots adds up those that drain through no other, and finds them with a flood
  and a short descent each.
- A meeting point is looked up in a table of the junctions between large branches, and only a small
  branch is followed down.
- A summary of each tile settles most checks and meeting points between far-off cells.

The directions take 4 bits a cell, the labels 4, and the rest 0.2 to about 0.5. That's for each cell
of a map that's been padded to whole tiles, so a narrow one takes more for each of its own: 16 bits
if it's 33 cells wide or high, and 262 if it's only 1. Building takes 2 to 4 more bits a cell for a
while, besides the elevations, and up to about 9 on ground that's full of small hollows.

These are for a made-up mountain survey of 15,000 by 15,000 cells, on four shared cores with AVX-512.
Without AVX-512, building takes two to three times as long, and a query about a third longer.

| | Anywhere on the map | On the slopes above a spot in a gully |
|-|-|-|
| `uphill_count` | 250 ns | 150 ns |
| `drains_through` | 50 ns | 300 ns |
| `meeting_point` | 190 ns | 600 ns |

| | |
|-|-|
| Building the index, in centimeters or whole meters | 0.35 s |
| Its size | 8.3 bits a cell |
| A descent | 6 ns a step |
| 500 areas with their outlines, of 21 million cells in all | 35 ms |

To time it yourself, run `stet build bench/region.stet -o tmp/region && tmp/region`. bench/main.stet
times awkward ground, such as a maze.

## What's proved, and what's tested
`stet prove` checks the proofs. proved.stet states SPEC.md's rules, and those on filled ground, in
terms of the calls above, and uphill.stet has each call's claims. The steps that aren't beside the
code are in index/proofs/ and fill/proofs/.

### Proved
These hold for every map, of any size and with any elevations, unless a call panics or never ends.
- A grid is refused exactly when it has no cells, too many, or the wrong number of elevations. A
  Terrain's calls fail exactly when they're given a cell that's off the map, or an empty list of
  spots. Of a list's spots that are off the map, the first is named.
- A descent follows `next_cell` from neighbor to neighbor. It never climbs, and never comes back to
  a cell, even across flat ground.
- Where any neighbor is lower, a descent steps to one that's as steep as any. It only ends where
  there's no way to get lower without climbing.
- A descent that ends on level ground that reaches the map's edge ends on that edge.
- A cell is in a spot's uphill area exactly when its descent passes through that spot. The area's
  `runs`, `has` and `cells()` agree, and list no cell twice.
- An area's `count()` is the number of its cells, and `uphill_count` is that number for its spot.
- A cell is in `uphill_area_of`'s area exactly when its descent passes through at least one of the
  spots. So their order doesn't matter, and a list of one has the same cells as that spot alone.
- A descent reaches a label or its end in at most 961 steps.
- Filling fails with `BadGrid` for just the grids that indexing refuses, and otherwise only for a
  negative depth, with `NegativeDepth`.
- Filling gives every cell exactly the elevation that NOTES.md's rule does, with any depth and
  marker. fill/survey.stet has that rule as the claims state it.
- Filling never lowers a measured cell, and never raises one by more than the depth.
- On filled ground, a descent only ends on level ground that holds a bottom, a border cell or an
  outside gap, and a bottom's own descent gets no lower.

`fill_hollows`, `next_cell`, `descent`, `uphill_area`, `uphill_area_of`, `uphill_count` and
`drains_through` always finish, and never panic. `uphill_count_of`, `meeting_point` and `outline()`
can't loop forever.

### Where the proofs stop
- **`uphill_count_of` is only partly proved.** It relies on the positions in the index's labels, and
  those are only tested. If they're right, it's proved to match `uphill_area_of`'s count, to be the
  same in any order, and to match `uphill_count` for a list of one.
- Building the index isn't proved to finish.
- Only the seven calls above are proved not to panic. Elsewhere, indexes and sums that aren't proved
  safe are checked at run time, so a slip there would panic.
- The proofs trust the compiler and its standard library, and that work in parallel gives a plain
  loop's result. They assume that memory doesn't run out.

### Only tested
- The answers of `drains_through` and `meeting_point`, and that they need only short descents.
- That an outline goes around just its area's cells, and which of its rings are holes.
- The time that several spots take.
- Which way a tie goes, and that a flat is crossed in the fewest steps.
- That level ground with no way down leads to the first of its cells on the edge, or to its first
  cell if it has none there.
- That with every hollow filled, every descent ends on the map's edge.
- The index's size.
- Filling's time and memory.
- Which of `BadGrid`'s reasons is given.
- That a separate program can add the package, and make each of its calls.

The tests compare answers with a slow, plain model or check them directly, on generated ground with
flats, mazes, craters and extreme elevations. `stet test --scripts` also runs these in optimized
builds, which have the vector code:

| Script in test/ | What it checks |
|-|-|
| compare.sh | The answers and filled elevations against the model's, on maps of many tiles. |
| fill.sh | That filling takes at most 17 bytes a cell, and at most 6 times as long on awkward ground as on a noisy survey, on maps of 16 million cells. |
| large.sh | The rules, and every label's position, on maps of two million cells, and that a lake of nine million drains to its mouth. |
| limits.sh | Descents, counts, checks and meeting points on level maps of up to 2^32 - 1 cells, with counts and positions above 2^31. It needs about 6 GB of memory. |
| memory.sh | That the memory an index really holds is within 5% of `byte_size()`, and at most 9 bits for each cell of its tiles, on square and narrow maps. Building may add 5 bits, or 10 where there are many hollows. |
| speed.sh | That a count, a check or a meeting point takes a small share of a whole descent's time, on maps whose descents have hundreds of thousands of steps. |
| spots.sh | That 10,000 spots are counted in under half a second, and that the count matches their area, on maps of up to 15,000 by 15,000 cells. |
| user.sh | That a new program outside this folder can add the package, print what the examples above say, and make every call in the table. |

slow/release.sh checks that such a program can be released too. It takes several minutes, so
run it by hand after a change to index/ or fill/. slow/fill.sh runs fill.sh's checks on 15,000 by
15,000 cells, where the noisy survey has to take under a minute.
