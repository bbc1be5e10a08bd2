// The way that a descent leaves a cell, and a grid of those for use while the index is built.

import ./forest { Cell }

// A way has a bit for each side that it moves toward, so a diagonal has two, and an end has none.
pub const end: u8 = 0
pub const east: u8 = 1
pub const west: u8 = 2
pub const south: u8 = 4
pub const north: u8 = 8

// The eight ways, in the order that settles ties.
pub const by_preference: [u8; 8] = [
  north,
  east,
  south,
  west,
  north | east,
  south | east,
  south | west,
  north | west,
]

// Marks a cell that has no lower neighbor, until it's given a way across its flat.
pub const undecided: u8 = 0xff

// The index counts cells in 32 bits.
pub const max_cells = 0xffff_ffff

pub type Side = Int where 1 <= it <= max_cells

pub fn x_step(way: u8) -> Int { Int(way & 1) - Int((way >> 1) & 1) }
pub fn y_step(way: u8) -> Int { Int((way >> 2) & 1) - Int((way >> 3) & 1) }

// A byte for each cell, row by row. The map is padded to whole tiles of 32 by 32, and then by
// one more cell all around. The padding is all ends, so loops needn't test for the map's edge.
pub data WayGrid { width: Side, height: Side, stride: Size, ways: List<u8> }

pub fn WayGrid.new(width: Side, height: Side) -> WayGrid {
  stride = width.round_up(32) + 2
  WayGrid { width, height, stride, ways: List.filled(stride * (height.round_up(32) + 2), end) }
}

pub fn WayGrid.index_of(self, x: Int, y: Int) -> Int { (y + 1) * @stride + x + 1 }

pub fn WayGrid.cell_at(self, at: Int) -> Cell { Cell { x: at % @stride - 1, y: at / @stride - 1 } }

// How far a way moves in the list of ways.
pub fn offset(way: u8, stride: Size) -> Int { y_step(way) * stride + x_step(way) }
