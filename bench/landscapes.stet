// Large grids to time and check the index on. All but the first two are meant to be awkward.

import random
import shading
import uphill { Cell, Terrain }
import vectors { vec2 }

pub type Landscape = valley | terraced_valley | static | level | ramp | winding | hollows

pub fn Landscape.elevations(self, width: Int, height: Int) -> List<i32> {
  var elevations = List.filled(width * height, i32(0))
  elevations.parallel_chunks(width, (start, edit row) => {
    y = start / width
    for x, edit elevation in row { elevation = i32(@elevation(x, y, width)) }
  })

  elevations
}

pub fn any_cell(terrain: Terrain, edit rng: random.Rng) -> Cell {
  Cell { x: rng.below(terrain.width()), y: rng.below(terrain.height()) }
}

fn Landscape.elevation(self, x: Int, y: Int, width: Int) -> Int {
  match self {
    :valley => valley(x, y, width)
    :terraced_valley => valley(x, y, width) / 150
    :static => scrambled(y * width + x)
    :level => 0
    :ramp => -y
    :winding => Int(y % 2 == 1 and x != (if y % 4 == 1 { width - 1 } else { 0 }))
    :hollows => (x % 32 - 16).pow(2) + (y % 32 - 16).pow(2)
  }
}

// A valley that falls to the north, with ridges and gullies on its sides.
fn valley(x: Int, y: Int, width: Int) -> Int {
  var bumps = F32(0)
  for size in [F32(7), 23, 71, 233] {
    bumps += size * shading.noise(vec2(F32(x) / size, F32(y) / size))
  }

  40 * (x - width / 2).abs() + 50 * y + (25.0 * bumps).to_int_clamped(0, 1 << 20)
}

fn scrambled(n: Int) -> Int {
  mixed = u64(n) *% 0x9e37_79b9_7f4a_7c15
  Int(((mixed ^ (mixed >> 29)) *% 0xbf58_476d_1ce4_e5b9) >> 44)
}
