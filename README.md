# What Lies Uphill
A Stet package that says which ground drains through any spot on a map. Give it an elevation grid,
and it builds an index of just over a byte a cell. Someone who finds a dropped pack
in a gully can then see the slopes that lead down to it.

Add it with `stet add PATH/TO/THIS/FOLDER local/uphill`.

```stet
import local/uphill { Cell, Terrain }

fn main() {
  elevations: List<i32> = [
    60, 90, 62,
    50, 80, 52,
    70, 30, 70,
    60, 10, 60,
  ]

  terrain = Terrain(3, 4, elevations)
  pack = Cell { x: 1, y: 2 }
  (west, east) = (Cell { x: 0, y: 0 }, Cell { x: 2, y: 0 })

  area = terrain.uphill_area(pack)
  Console.print("{area.count()} cells")                        // 7 cells
  Console.print("{area.outline().outer.size} corners")         // 8 corners
  Console.print("{terrain.drains_through(west, pack)}")        // true
  Console.print("{terrain.meeting_point(west, east) == pack}") // true
}
```

Elevations are whole numbers in any one unit, row by row from the northwest. Scale fractions first,
such as meters to millimeters, since rounding them makes flats. Cells are square, and a map can have
up to 2^32 - 1 of them. A descent takes the steepest of a cell's eight neighbors, crosses flat
ground toward the nearest way down, and ends in any hollow, however small. NOTES.md has the details.

| Call | What it returns |
|-|-|
| `Terrain(width, height, elevations)` | The index. It fails with `BadGrid` if the sizes are wrong. |
| `next_cell(cell)`, `descent(cell)` | The next step down, or none, and the whole way down. |
| `drains_through(cell, spot)` | Whether the cell's descent passes through the spot. |
| `uphill_count(spot)` | How many cells drain through the spot, including itself. |
| `uphill_area(spot)` | Those cells, as an `Area` with `runs`, `count()`, `has(cell)` and `cells()`. |
| `area.outline()` | The corners of its `outer` ring, and of its `holes`. |
| `meeting_point(a, b)` | The first cell that two descents share, or none. |
| `width()`, `height()`, `byte_size()` | The map's size, and the index's. |

A Terrain's calls fail with `OffMap` for a cell that isn't on the map. demo/main.stet draws a small
hillside as text: `stet build demo/main.stet -o tmp/demo && tmp/demo`.

## How it works
Each cell has four direction bits, kept in tiles of 32 by 32 so that vector code can flood a whole
tile at once. The cells in each tile's first row and column, about one in 16, also have a label with
their position and size in a walk of the forest. A descent reaches a label or its end without
leaving its tile, typically in about 15 steps and always in under a thousand.

- A count floods one tile, and adds the labels around it.
- An ancestry check adds one short descent to that.
- A meeting point is looked up in a table of the junctions between large branches, and only a small
  branch is followed down.
- A summary of each tile settles most checks and meeting points between far-off cells.

The directions take 4 bits a cell, the labels 4, and the rest 0.2 to about 0.5. A small or very
narrow map takes more, as it's padded to whole tiles. Building takes about 2 more bits a cell for a
while, besides the elevations.

These are for a made-up mountain survey of 15,000 by 15,000 cells, on four shared cores with AVX-512.
Without AVX-512, building takes two to three times as long, and a query about a third longer.

| | Anywhere on the map | On the slopes above a spot in a gully |
|-|-|-|
| `uphill_count` | 250 ns | 150 ns |
| `drains_through` | 50 ns | 300 ns |
| `meeting_point` | 190 ns | 600 ns |

| | |
|-|-|
| Building the index, in centimeters or whole meters | 0.35 s |
| Its size | 8.3 bits a cell |
| A descent | 6 ns a step |
| 500 areas with their outlines, of 21 million cells in all | 35 ms |

To time it yourself, run `stet build bench/region.stet -o tmp/region && tmp/region`. bench/main.stet
times awkward ground, such as a maze.

## What's proved, and what's tested
Proved, for calls that return:
- Given a cell's eight neighboring elevations, the way that's chosen is strictly downhill and no other
  is steeper. One is chosen whenever any neighbor is lower. Gathering those neighbors from the grid,
  and storing the way, are only tested.
- A grid is refused exactly when it has no cells, too many, or the wrong number of elevations.

Everything else is only tested: that descents never climb or loop once flats are crossed and the
ways are packed, and that areas, counts, ancestry checks, outlines and meeting points are right.
The tests compare them with a slow, plain model or check them directly, on generated ground with
flats, mazes, craters and extreme elevations. The scripts in test/ do so in optimized builds, which
have the vector code: checks/compare.stet compares answers with the model on maps of many tiles, and
checks/large.stet checks the rules on maps of two million cells. Indexes and sums that aren't proved
safe are checked at run time.
