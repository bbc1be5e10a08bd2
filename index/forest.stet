// The forest of descents, stored as four bits a cell.
//
// Cells are grouped in tiles of 8 by 8, so that a short descent touches few cache lines whichever
// way it goes, and so that a whole tile can be worked on at once.

import ./ways { Side, WayGrid }

// A place on the map. x counts from its west edge and y from its north edge, both from 0.
pub data Cell { x: Int, y: Int }

// Each u64 has a bit for each cell, row by row. The first four say which sides the cell's way moves
// toward, and `marks` says whether it has a label. `marks_before` counts those in earlier tiles.
pub data Tile {
  east: u64 = 0,
  west: u64 = 0,
  south: u64 = 0,
  north: u64 = 0,
  marks: u64 = 0,
  marks_before: u32 = 0,
}

pub const first_column: u64 = 0x0101_0101_0101_0101
pub const last_column: u64 = 0x8080_8080_8080_8080
pub const first_row: u64 = 0xff
pub const last_row: u64 = 0xff << 56

inline fn Tile.x_step(self, bit: Int) -> Int { Int((@east >> bit) & 1) - Int((@west >> bit) & 1) }
inline fn Tile.y_step(self, bit: Int) -> Int { Int((@south >> bit) & 1) - Int((@north >> bit) & 1) }

// The cells whose step leaves the tile.
inline fn Tile.exits(self) -> u64 {
  (@east & last_column) | (@west & first_column) | (@south & last_row) | (@north & first_row)
}

pub data Forest { width: Side, height: Side, tiles_across: Side, tiles: List<Tile> }

pub fn Forest.of(grid: WayGrid) -> Forest {
  tiles_across = grid.width.ceil_div(8)
  var tiles = List.filled(tiles_across * grid.height.ceil_div(8), Tile {})
  tiles.parallel_chunks(tiles_across, (start, edit row) => {
    top = start / tiles_across * 8
    for column, edit tile in row { tile = pack_tile(grid, column * 8, top) }
  })

  Forest { width: grid.width, height: grid.height, tiles_across, tiles }
}

fn pack_tile(grid: WayGrid, left: Int, top: Int) -> Tile {
  var tile = Tile {}
  for row in 0..8 {
    eight_ways = grid.ways.load_le64(grid.index_of(left, top + row))
    tile.east |= low_bits(eight_ways) << (8 * row)
    tile.west |= low_bits(eight_ways >> 1) << (8 * row)
    tile.south |= low_bits(eight_ways >> 2) << (8 * row)
    tile.north |= low_bits(eight_ways >> 3) << (8 * row)
  }

  tile
}

// Gathers the lowest bit of each byte.
inline fn low_bits(bytes: u64) -> u64 {
  claim result < 256
  claim every k in 0..8 { (result >> k) & 1 == (bytes >> (8 * k)) & 1 } by bits

  ((bytes & 0x0101_0101_0101_0101) *% 0x0102_0408_1020_4080) >> 56
}

// A tile's 44 bytes are padded to a multiple of 8.
pub fn Forest.byte_size(self) -> Int { 48 * @tiles.size }

pub fn Forest.has(self, cell: Cell) -> Bool { 0 <= cell.x < @width and 0 <= cell.y < @height }

pub inline fn Forest.tile_index(self, cell: Cell) -> Int {
  (cell.y >> 3) * @tiles_across + (cell.x >> 3)
}

// Which of its tile's bits stands for a cell.
pub inline fn Cell.bit_index(self) -> Int { (@y & 7) * 8 + (@x & 7) }

// Returns the next cell of a descent, or the same cell if the descent ends there.
pub inline fn Forest.step(self, cell: Cell) -> Cell {
  tile = @tiles[@tile_index(cell)]
  bit = cell.bit_index()
  Cell { x: cell.x + tile.x_step(bit), y: cell.y + tile.y_step(bit) }
}

pub fn Forest.mark(edit self, cells: [Cell]) {
  for cell in cells {
    @tiles[@tile_index(cell)].marks |= u64(1) << cell.bit_index()
  }

  var count = 0
  for edit tile in @tiles {
    tile.marks_before = u32(count)
    count += tile.marks.count_ones()
  }
}

pub inline fn Forest.is_marked(self, cell: Cell) -> Bool {
  (@tiles[@tile_index(cell)].marks >> cell.bit_index()) & 1 == 1
}

// Numbers the marked cells from 0, tile by tile.
pub inline fn Forest.rank_of(self, cell: Cell) -> Int {
  require @is_marked(cell)

  tile = @tiles[@tile_index(cell)]
  Int(tile.marks_before) + (tile.marks & ((u64(1) << cell.bit_index()) - 1)).count_ones()
}

pub data Landing { start: Cell, cell: Cell, steps: Int }

// Makes a short descent, to the first cell that's marked or is an end. That may be the start.
pub fn Forest.land(self, start: Cell) -> Landing { @land_or_reach(start, none) }

// The same, but it also stops at the goal.
pub inline fn Forest.land_or_reach(self, start: Cell, goal: Cell?) -> Landing {
  var cell = start, steps = 0
  loop {
    tile = @tiles[@tile_index(cell)]
    var stops = tile.marks | ~(tile.east | tile.west | tile.south | tile.north)
    if goal is some(wanted) and @tile_index(wanted) == @tile_index(cell) {
      stops |= u64(1) << wanted.bit_index()
    }

    // Steps inside a tile only need its bits, which stay in registers.
    pauses = stops | tile.exits()
    var bit = cell.bit_index()
    while (pauses >> bit) & 1 == 0 {
      bit += tile.x_step(bit) + 8 * tile.y_step(bit)
      steps += 1
    }

    (x, y) = ((cell.x & ~7) + (bit & 7), (cell.y & ~7) + (bit >> 3))
    if (stops >> bit) & 1 == 1 { return Landing { start, cell: Cell { x, y }, steps } }
    cell = Cell { x: x + tile.x_step(bit), y: y + tile.y_step(bit) }
    steps += 1
  }
}

// Starts to load a cell's tile, so that the wait overlaps with other work.
pub fn Forest.prefetch(self, cell: Cell) { @tiles.prefetch(@tile_index(cell)) }
