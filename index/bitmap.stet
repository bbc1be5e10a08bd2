// A bit for each cell of a map, row by row.

part proofs/bitmap

import ./forest { Cell }
import ./ways { Side }

// The map is padded to whole tiles, and then by this many cells all around. The padding is clear,
// so loops needn't test for the map's edge.
pub const margin = 16

// `stride` is the number of bytes in a row.
pub data Bitmap { stride: Size, bytes: List<u8> }

pub spec fn Bitmap.spans(self, x: Int, y: Int) -> Bool {
  0 <= x + margin < 8 * @stride and y + margin >= 0
}

pub spec fn Bitmap.has(self, x: Int, y: Int) -> Bool {
  opaque

  claim if result { @spans(x, y) and y < @bytes.size }

  at = (y + margin) * @stride + (x + margin) / 8
  @spans(x, y) and 0 <= at < @bytes.size and has_bit(@bytes[at], (x + margin) % 8)
}

// Whether it has the size for a map with that many tiles.
pub spec fn Bitmap.fits(self, tiles_across: Int, tiles_down: Int) -> Bool {
  @stride == 4 * tiles_across + margin / 4
    and @bytes.size == @stride * (32 * tiles_down + 2 * margin)
}

pub fn Bitmap.new(tiles_across: Side, tiles_down: Side) -> Bitmap {
  claim result.fits(tiles_across, tiles_down) and every byte in result.bytes { byte == 0 }

  stride = (32 * tiles_across + 2 * margin) / 8
  Bitmap { stride, bytes: List.filled(stride * (32 * tiles_down + 2 * margin), u8(0)) }
}

// Returns the index of the byte that has a cell's bit.
pub inline fn Bitmap.index_of(self, x: Int, y: Int) -> Int {
  (y + margin) * @stride + ((x + margin) >> 3)
}

// Returns the first cell in reading order, looking only from the byte at an index.
pub simd fn Bitmap.first_from(self, index: Int) -> Cell? {
  claim if result is some(cell) { @has(cell.x, cell.y) }

  at = index + try @bytes[index..].find_where(byte => byte != 0)
  Cell { x: at % @stride * 8 + @bytes[at].trailing_zeros() - margin, y: at / @stride - margin }
}

// Returns the bits of a cell and its neighbors, in reading order.
pub inline fn Bitmap.around(self, cell: Cell) -> Int {
  claim 0 <= result < 512
  claim if 0 <= cell.x < 8 * @stride - 2 * margin and cell.y >= 0 {
    every k in 0..9 {
      has_bit(u64(result), k) == @has(cell.x - 1 + k % 3, cell.y - 1 + k / 3)
    }
  }

  first = @index_of(cell.x - 1, cell.y - 1)
  var bits = 0
  for row in 0..3 {
    invariant 0 <= bits < 1 << (3 * row)
    invariant if 0 <= cell.x < 8 * @stride - 2 * margin and cell.y >= 0 {
      every k in 0..3 * row {
        has_bit(u64(bits), k) == @has(cell.x - 1 + k % 3, cell.y - 1 + k / 3)
      }
    }

    proof three_bits(self, cell.x - 1, cell.y - 1 + row, first + row * @stride)
    bits |= ((Int(@bytes.load_le16(first + row * @stride)) >> ((cell.x - 1) & 7)) & 7) << (3 * row)
  }

  bits
}

// Clears a cell's bit, and returns whether it was set.
pub inline fn Bitmap.remove(edit self, x: Int, y: Int) -> Bool {
  claim @stride == old @stride and @bytes.size == old @bytes.size
  claim result or self == old self
  claim if (old self).spans(x, y) { result == (old self).has(x, y) and not @has(x, y) }
  claim if (old self).spans(x, y) {
    every other_x: Int {
      every other_y: Int {
        (other_x == x and other_y == y)
          or @has(other_x, other_y) == (old self).has(other_x, other_y)
      }
    }
  }

  edit byte = @bytes[@index_of(x, y)]
  if (byte >> (x & 7)) & 1 == 0 { return false }
  byte ^= u8(1) << (x & 7)
  true
}
