// A bit for each cell of a map, row by row.

import ./ways { Side }

// The map is padded to whole tiles, and then by this many cells all around. The padding is clear,
// so loops needn't test for the map's edge.
pub const margin = 16

// `stride` is the number of bytes in a row.
pub data Bitmap { stride: Size, bytes: List<u8> }

pub fn Bitmap.new(tiles_across: Side, tiles_down: Side) -> Bitmap {
  stride = (32 * tiles_across + 2 * margin) / 8
  Bitmap { stride, bytes: List.filled(stride * (32 * tiles_down + 2 * margin), u8(0)) }
}

// Returns the index of the byte that has a cell's bit.
pub inline fn Bitmap.index_of(self, x: Int, y: Int) -> Int {
  (y + margin) * @stride + ((x + margin) >> 3)
}

// Returns the 32 cells of a row that are in one column of tiles.
pub inline fn Bitmap.word(self, column: Int, y: Int) -> u32 {
  @bytes.load_le32(@index_of(32 * column, y))
}

// Clears a cell's bit, and returns whether it was set.
pub inline fn Bitmap.remove(edit self, x: Int, y: Int) -> Bool {
  edit byte = @bytes[@index_of(x, y)]
  if (byte >> (x & 7)) & 1 == 0 { return false }
  byte ^= u8(1) << (x & 7)
  true
}
