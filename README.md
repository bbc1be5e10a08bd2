# What Lies Uphill
A Stet package that says which ground drains through any spot on a map. Give it an elevation grid,
and it builds an index of under a byte a cell for typical ground. Someone who finds a dropped pack
in a gully can then see the slopes that lead down to it.

Add it with `stet add PATH/TO/THIS/FOLDER local/uphill`.

```stet
import local/uphill { Cell, Terrain }

fn main() {
  elevations: List<i32> = [
    60, 90, 62,
    50, 80, 52,
    70, 30, 70,
    60, 10, 60,
  ]

  terrain = Terrain(3, 4, elevations)
  pack = Cell { x: 1, y: 2 }
  (west, east) = (Cell { x: 0, y: 0 }, Cell { x: 2, y: 0 })

  area = terrain.uphill_area(pack)
  Console.print("{area.count()} cells")                        // 7 cells
  Console.print("{area.outline().outer.size} corners")         // 8 corners
  Console.print("{terrain.drains_through(west, pack)}")        // true
  Console.print("{terrain.meeting_point(west, east) == pack}") // true
}
```

Elevations are whole numbers in any one unit, row by row from the northwest. Scale fractions first,
such as meters to millimeters, since rounding them makes flats. Cells are square, and a map can have
up to 2^32 - 1 of them. A descent takes the steepest of a cell's eight neighbors, crosses flat
ground toward the nearest way down, and ends in any hollow, however small. NOTES.md has the details.

| Call | What it returns |
|-|-|
| `Terrain(width, height, elevations)` | The index. It fails with `BadGrid` if the sizes are wrong. |
| `next_cell(cell)`, `descent(cell)` | The next step down, or none, and the whole way down. |
| `drains_through(cell, spot)` | Whether the cell's descent passes through the spot. |
| `uphill_count(spot)` | How many cells drain through the spot, including itself. |
| `uphill_area(spot)` | Those cells, as an `Area` with `runs`, `count()`, `has(cell)` and `cells()`. |
| `area.outline()` | The corners of its `outer` ring, and of its `holes`. |
| `meeting_point(a, b)` | The first cell that two descents share, or none. |
| `width()`, `height()`, `byte_size()` | The map's size, and the index's. |

A Terrain's calls fail with `OffMap` for a cell that isn't on the map. demo/main.stet draws a small
hillside as text: `stet build demo/main.stet -o tmp/demo && tmp/demo`.

## How it works
Each cell has four direction bits, kept in tiles of 8 by 8 so that an area is found a tile at a time.
About one cell in 128, and at most one in 64, also has a label with its position and size in a walk
of the forest. A descent reaches a label or its end in under 128 steps, so an ancestry check is a
comparison of two labels and at most three of those short descents. The tiles take 6 bits a cell,
with the marks that find the labels, and the labels at most 2.5 more. A very narrow map takes more,
as it's padded to whole tiles.

These are for a made-up valley of 10,000 by 10,000 cells, on four cores, with queries at random cells:

| | |
|-|-|
| Building the index | 0.4 s, or 1.2 s if it's terraced into flats |
| Its size | 7.2 bits a cell. Building it takes 4 to 7 bytes a cell, besides the elevations |
| `drains_through`, `uphill_count`, `meeting_point` | About 1 µs |
| An area of 23 million cells, and its outline | 90 ms, and 1 ms |

To time it yourself, run `stet build bench/main.stet -o tmp/bench && tmp/bench 10000`.

## What's proved, and what's tested
Proved, for calls that return:
- Given a cell's eight neighboring elevations, the way that's chosen is strictly downhill and no other
  is steeper. One is chosen whenever any neighbor is lower. Gathering those neighbors from the grid
  is only tested.
- A grid is refused exactly when it has no cells, too many, or the wrong number of elevations.

Everything else is only tested: that descents never climb or loop once flats are crossed and the
ways are packed, and that areas, counts, ancestry checks, outlines and meeting points are right.
The tests compare them with a slow, plain model or check them directly, on generated ground with
flats, mazes, craters and extreme elevations. test/large.stet checks the rules on maps of two
million cells. Indexes and sums that aren't proved safe are checked at run time.
