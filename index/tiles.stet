// A tile of 32 by 32 cells, with four direction bits for each.
//
// A descent stays in a tile for a while whichever way it goes, and a whole tile fits in a few
// vectors, so all of its cells can take a step at once.

import masks { Lane32 }
import ./ways { RowWays }

// A set of a tile's cells. Cell (x, y) is bit x of row y.
pub type Rows = [u32; 32]

pub spec fn holds(cells: Rows, x: Int, y: Int) -> Bool { 0 <= y < 32 and has_bit32(cells[y], x) }

pub const tile_words = 128

// The words are four sets of cells, which say which sides each cell's way moves toward.
pub data Tile { words: [u32] } where words.size == tile_words

// The ways of the row whose first word is at an index.
pub spec fn row_in(words: [u32], at: Int) -> RowWays {
  if not 0 <= at < words.size - 96 { return RowWays {} }
  RowWays { east: words[at], west: words[at + 32], south: words[at + 64], north: words[at + 96] }
}

pub spec fn way_in(words: [u32], at: Int, x: Int) -> u8 {
  claim result < 16

  row_in(words, at).way(x)
}

// Whether no cell moves toward two opposite sides.
pub spec fn Tile.has_ways(self) -> Bool {
  every y in 0..32 {
    every x in 0..32 {
      way_in(@words, y, x) == 0 or ways.is_way(way_in(@words, y, x))
    }
  }
}

// Whether a cell steps to one of the targets, which are in a tile that many tiles away.
pub spec fn Tile.steps_to(self, x: Int, y: Int, targets: Rows, across: Int, down: Int) -> Bool {
  way = way_in(@words, y, x)
  way != 0 and holds(targets, x + ways.x_step(way) - 32 * across, y + ways.y_step(way) - 32 * down)
}

pub inline fn Tile.east(self, y: Lane32) -> u32 { @words[y] }
pub inline fn Tile.west(self, y: Lane32) -> u32 { @words[32 + y] }
pub inline fn Tile.south(self, y: Lane32) -> u32 { @words[64 + y] }
pub inline fn Tile.north(self, y: Lane32) -> u32 { @words[96 + y] }

// The sides are numbered in that order.
pub inline fn Tile.moving_toward(self, side: Int) -> Rows {
  require 0 <= side < 4

  rows_by(y => @words[32 * side + y])
}

pub inline fn Tile.x_step(self, x: Lane32, y: Lane32) -> Int {
  claim result == ways.x_step(way_in(@words, y, x))

  Int((@east(y) >> x) & 1) - Int((@west(y) >> x) & 1)
}

pub inline fn Tile.y_step(self, x: Lane32, y: Lane32) -> Int {
  claim result == ways.y_step(way_in(@words, y, x))

  Int((@south(y) >> x) & 1) - Int((@north(y) >> x) & 1)
}

// Stores the way of one cell in a tile's words. The cell has to be an end until now.
pub inline fn add_way(edit words: [u32], x: Lane32, y: Lane32, way: u8) {
  require words.size == tile_words
  claim if way < 16 and way_in(old words, y, x) == 0 { way_in(words, y, x) == way }
  claim every row in 0..32 {
    every k in 0..32 {
      (k == x and row == y) or way_in(words, row, k) == way_in(old words, row, k)
    }
  }

  for side in 0..4 { words[32 * side + y] |= u32((way >> side) & 1) << x }
}

pub inline fn rows_by(row: fn(Lane32) -> u32) -> Rows {
  var rows = [u32(0); 32]
  for y in 0..32 { rows[y] = row(y) }
  rows
}

pub inline fn one_cell(x: Lane32, y: Lane32) -> Rows {
  claim every j in 0..32 {
    every i in 0..32 { holds(result, i, j) == (i == x and j == y) }
  }

  rows_by(row => if row == y { u32(1) << x } else { 0 })
}

// Returns a bit for each row that has cell x.
pub inline fn column_of(cells: Rows, x: Lane32) -> u32 {
  masks.bitmask_x32(y => cells[y] & (u32(1) << x) != 0)
}

pub inline fn is_empty(cells: Rows) -> Bool {
  claim result == every y in 0..32 { cells[y] == 0 }

  masks.bitmask_x32(y => cells[y] != 0) == 0
}

pub spec fn ones_in(cells: Rows, count: Int) -> Int {
  decreases max(count, 0)

  if 0 < count <= 32 {
    ones_in(cells, count - 1) + u64(cells[count - 1]).count_ones()
  } else {
    0
  }
}

pub inline fn count_of(cells: Rows) -> Int {
  claim result == ones_in(cells, 32) and 0 <= result < 1 << 32

  var count: u32 = 0
  for y in 0..32 {
    invariant count == ones_in(cells, y)

    count += u32(cells[y].count_ones())
  }

  count
}
