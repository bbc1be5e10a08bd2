// The way that a descent leaves a cell.

// A way has a bit for each side that it moves toward, so a diagonal has two, and an end has none.
pub const east: u8 = 1
pub const west: u8 = 2
pub const south: u8 = 4
pub const north: u8 = 8

// The eight ways, in the order that settles ties.
pub const by_preference: [u8; 8] = [
  north,
  east,
  south,
  west,
  north | east,
  south | east,
  south | west,
  north | west,
]

// Stands in for the way of a cell that has no lower neighbor.
pub const undecided: u8 = 0xff

// The index counts cells in 32 bits.
pub const max_cells = 0xffff_ffff

pub type Side = Int where 1 <= it <= max_cells

pub fn x_step(way: u8) -> Int { Int(way & 1) - Int((way >> 1) & 1) }
pub fn y_step(way: u8) -> Int { Int((way >> 2) & 1) - Int((way >> 3) & 1) }

// Whether it's one of the eight ways, and not an end or a mix of opposite sides.
pub spec fn is_way(way: u8) -> Bool { way is 1 | 2 | 4 | 5 | 6 | 8 | 9 | 10 }

pub spec fn way_of(to_east: Bool, to_west: Bool, to_south: Bool, to_north: Bool) -> u8 {
  claim result < 16 and (result == 0) == not (to_east or to_west or to_south or to_north)
  claim x_step(result) == Int(to_east) - Int(to_west)
  claim y_step(result) == Int(to_south) - Int(to_north)

  u8(Int(to_east) + 2 * Int(to_west) + 4 * Int(to_south) + 8 * Int(to_north))
}

// The ways of 32 cells in a row, as the cells that move toward each side.
pub data RowWays { east: u32 = 0, west: u32 = 0, south: u32 = 0, north: u32 = 0 }

pub spec fn RowWays.way(self, x: Int) -> u8 {
  way_of(has_bit32(@east, x), has_bit32(@west, x), has_bit32(@south, x), has_bit32(@north, x))
}

// Gives a way to some cells that have none yet.
pub inline fn RowWays.add(edit self, cells: u32, way: u8) {
  claim every x in 0..32 {
    if not has_bit32(cells, x) { @way(x) == (old self).way(x) }
  }

  claim every x in 0..32 {
    if has_bit32(cells, x) and (old self).way(x) == 0 and way < 16 { @way(x) == way }
  }

  if way & east != 0 { @east |= cells }
  if way & west != 0 { @west |= cells }
  if way & south != 0 { @south |= cells }
  if way & north != 0 { @north |= cells }
}

pub inline fn RowWays.only(self, cells: u32) -> RowWays {
  claim every x in 0..32 {
    result.way(x) == if has_bit32(cells, x) { @way(x) } else { 0 }
  }

  RowWays { east: @east & cells, west: @west & cells, south: @south & cells, north: @north & cells }
}
