// The way that a descent leaves a cell.

// A way has a bit for each side that it moves toward, so a diagonal has two, and an end has none.
pub const east: u8 = 1
pub const west: u8 = 2
pub const south: u8 = 4
pub const north: u8 = 8

// The eight ways, in the order that settles ties.
pub const by_preference: [u8; 8] = [
  north,
  east,
  south,
  west,
  north | east,
  south | east,
  south | west,
  north | west,
]

// Stands in for the way of a cell that has no lower neighbor.
pub const undecided: u8 = 0xff

// The index counts cells in 32 bits.
pub const max_cells = 0xffff_ffff

pub type Side = Int where 1 <= it <= max_cells

pub fn x_step(way: u8) -> Int { Int(way & 1) - Int((way >> 1) & 1) }
pub fn y_step(way: u8) -> Int { Int((way >> 2) & 1) - Int((way >> 3) & 1) }

// The ways of 32 cells in a row, as the cells that move toward each side.
pub data RowWays { east: u32 = 0, west: u32 = 0, south: u32 = 0, north: u32 = 0 }

// Gives a way to some cells that have none yet.
pub inline fn RowWays.add(edit self, cells: u32, way: u8) {
  if way & east != 0 { @east |= cells }
  if way & west != 0 { @west |= cells }
  if way & south != 0 { @south |= cells }
  if way & north != 0 { @north |= cells }
}

pub inline fn RowWays.only(self, cells: u32) -> RowWays {
  RowWays { east: @east & cells, west: @west & cells, south: @south & cells, north: @north & cells }
}
