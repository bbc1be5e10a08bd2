// Elevation grids to test on.

import random
import uphill { Cell, Terrain, fill_hollows }
import ../index/forest { Forest }
import ../index/slopes

pub data Ground { width: Int, height: Int, elevations: List<i32> }

pub fn Ground.of(width: Int, height: Int, elevation: fn(Int, Int) -> Int) -> Ground {
  elevations = List.filled_by(width * height, i => i32(elevation(i % width, i / width)))
  Ground { width, height, elevations }
}

// Takes a digit for each cell.
pub fn Ground.drawn(rows: [Str]) -> Ground {
  Ground.of(rows[0].size, rows.size, (x, y) => rows[y][x] - '0')
}

pub fn Ground.cells(self) -> List<Cell> {
  List.filled_by(@width * @height, i => Cell { x: i % @width, y: i / @width })
}

pub fn Ground.index_of(self, cell: Cell) -> Int { cell.y * @width + cell.x }
pub fn Ground.at(self, cell: Cell) -> Int { @elevations[@index_of(cell)] }

pub fn Ground.is_on_edge(self, cell: Cell) -> Bool {
  cell.x == 0 or cell.y == 0 or cell.x == @width - 1 or cell.y == @height - 1
}

pub fn Ground.terrain(self) -> Terrain { Terrain(@width, @height, @elevations) }

// Just the descents, for the tests of the index's insides.
pub fn Ground.forest(self) -> Forest { slopes.forest_of(@width, @height, @elevations) }

// Smaller trunks than usual give a small map many junctions.
pub type TrunkSize = Int where 1 <= it <= 100

pub type Shape =
  | level
  | rough
  | extreme
  | maze
  | slope
  | bowl
  | pitted_bowl
  | craters
  | terraces
  | winding

// Small enough for a test to ask about every pair of cells.
pub type Span = Int where 1 <= it <= 27

pub data Recipe { shape: Shape, width: Span, height: Span, seed: u16 }

pub fn Recipe.ground(self) -> Ground { shaped(@shape, @width, @height, @seed) }

// Two tiles and a bit, so that there are whole tiles, cut tiles and a tile with eight neighbors.
pub type WideSpan = Int where 30 <= it <= 70

pub data WideRecipe { shape: Shape, width: WideSpan, height: WideSpan, seed: u16 }

pub fn WideRecipe.ground(self) -> Ground { shaped(@shape, @width, @height, @seed) }

pub fn shaped(shape: Shape, width: Int, height: Int, seed: u16) -> Ground {
  var rng = random.new(seed)
  (low_x, low_y) = (rng.below(width), rng.below(height))
  (tilt_x, tilt_y) = (rng.between(-3, 3), rng.between(-3, 3))
  extremes = [-(1 << 31), 1 - (1 << 31), -1, 0, 900_000_000, (1 << 31) - 1]
  Ground.of(width, height, (x, y) => {
    distance = (100 * ((x - low_x).pow(2) + (y - low_y).pow(2))).isqrt()
    match shape {
      :level => 0
      :rough => rng.below(20)
      :extreme => extremes[rng.below(extremes.size)]
      :maze => if rng.below(100) == 0 { -1 } else { Int(rng.below(3) == 0) }
      :slope => 4 * (tilt_x * x + tilt_y * y) + rng.below(6)
      :bowl => distance + rng.below(8)
      :pitted_bowl => distance + rng.below(8) - if rng.below(40) == 0 { 12 } else { 0 }
      :craters => match (x % 4, y % 4) {
        (0, _) | (_, 0) => 0
        (2, 2) => rng.below(4)
        else => 10 + rng.below(3)
      }
      :terraces => (distance + rng.below(10)) / 45
      :winding => if y % 2 == 0 or x == (if y % 4 == 1 { width - 1 } else { 0 }) { 0 } else { 1 }
    }
  })
}

// Puts the marker in about that share of the cells.
fn Ground.with_gaps(self, marker: i32, percent: Int, seed: u16) -> Ground {
  var rng = random.stream(seed, 1)
  elevations =
    @elevations.map(elevation => if rng.below(100) < percent { marker } else { elevation })
  Ground { ..self, elevations }
}

// Depths from none to more than any hollow has, and markers that are also elevations of some
// shapes.
const depths = [0, 1, 2, 3, 5, 9, 14, 1 << 31, (1 << 32) - 2, Int.max_value()]
const markers: [i32; 5] = [-9999, 0, 3, -2_147_483_648, 2_147_483_647]

pub data Survey { ground: Ground, depth: Int, marker: i32? }

// Above about 40%, most gaps are joined to the edge.
pub fn Ground.surveyed(self, seed: u16) -> Survey {
  var rng = random.stream(seed, 2)
  (depth, marker) = (depths[rng.below(depths.size)], markers[rng.below(markers.size)])
  ground = @with_gaps(marker, [0, 2, 15, 35, 60][rng.below(5)], seed)
  Survey { ground, depth, marker: if rng.below(5) == 0 { none } else { marker } }
}

pub fn Survey.filled(self) -> Ground {
  Ground { width, height, elevations } = @ground
  Ground { width, height, elevations: fill_hollows(width, height, elevations, @depth, @marker) }
}
