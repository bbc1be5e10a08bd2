// Elevation grids to test on.

import random
import uphill { Cell, Terrain }

pub data Ground { width: Int, height: Int, elevations: List<i32> }

pub fn Ground.of(width: Int, height: Int, elevation: fn(Int, Int) -> Int) -> Ground {
  elevations = List.filled_by(width * height, i => i32(elevation(i % width, i / width)))
  Ground { width, height, elevations }
}

// Takes a digit for each cell.
pub fn Ground.drawn(rows: [Str]) -> Ground {
  Ground.of(rows[0].size, rows.size, (x, y) => rows[y][x] - '0')
}

pub fn Ground.cells(self) -> List<Cell> {
  List.filled_by(@width * @height, i => Cell { x: i % @width, y: i / @width })
}

pub fn Ground.index_of(self, cell: Cell) -> Int { cell.y * @width + cell.x }
pub fn Ground.at(self, cell: Cell) -> Int { @elevations[@index_of(cell)] }
pub fn Ground.terrain(self) -> Terrain { Terrain(@width, @height, @elevations) }

pub type Shape =
  | level
  | rough
  | extreme
  | maze
  | slope
  | bowl
  | pitted_bowl
  | craters
  | terraces
  | winding

// Small enough for a test to ask about every pair of cells.
pub type Span = Int where 1 <= it <= 27

pub data Recipe { shape: Shape, width: Span, height: Span, seed: u16 }

pub fn Recipe.ground(self) -> Ground { shaped(@shape, @width, @height, @seed) }

// Two tiles and a bit, so that there are whole tiles, cut tiles and a tile with eight neighbors.
pub type WideSpan = Int where 30 <= it <= 70

pub data WideRecipe { shape: Shape, width: WideSpan, height: WideSpan, seed: u16 }

pub fn WideRecipe.ground(self) -> Ground { shaped(@shape, @width, @height, @seed) }

pub fn shaped(shape: Shape, width: Int, height: Int, seed: u16) -> Ground {
  var rng = random.new(seed)
  (low_x, low_y) = (rng.below(width), rng.below(height))
  (tilt_x, tilt_y) = (rng.between(-3, 3), rng.between(-3, 3))
  extremes = [-(1 << 31), 1 - (1 << 31), -1, 0, 900_000_000, (1 << 31) - 1]
  Ground.of(width, height, (x, y) => {
    distance = (100 * ((x - low_x).pow(2) + (y - low_y).pow(2))).isqrt()
    match shape {
      :level => 0
      :rough => rng.below(20)
      :extreme => extremes[rng.below(extremes.size)]
      :maze => if rng.below(100) == 0 { -1 } else { Int(rng.below(3) == 0) }
      :slope => 4 * (tilt_x * x + tilt_y * y) + rng.below(6)
      :bowl => distance + rng.below(8)
      :pitted_bowl => distance + rng.below(8) - if rng.below(40) == 0 { 12 } else { 0 }
      :craters => match (x % 4, y % 4) {
        (0, _) | (_, 0) => 0
        (2, 2) => rng.below(4)
        else => 10 + rng.below(3)
      }
      :terraces => (distance + rng.below(10)) / 45
      :winding => if y % 2 == 0 or x == (if y % 4 == 1 { width - 1 } else { 0 }) { 0 } else { 1 }
    }
  })
}
