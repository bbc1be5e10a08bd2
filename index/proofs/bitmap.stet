// Why a word that's loaded from a bitmap has the bits of the cells along its row.

part of bitmap

// Whether a word is stored at an index, with its lowest byte first.
pub spec fn holds_word(bytes: [u8], at: Int, word: u32) -> Bool {
  0 <= at <= bytes.size - 4
    and bytes[at] == u8.wrap(word)
    and bytes[at + 1] == u8.wrap(word >> 8)
    and bytes[at + 2] == u8.wrap(word >> 16)
    and bytes[at + 3] == u8.wrap(word >> 24)
}

proof fn three_bits(bits: Bitmap, x: Int, y: Int, at: Int) {
  require at == (y + margin) * bits.stride + (x + margin).floor_div(8)
  claim if bits.spans(x, y) and bits.spans(x + 2, y) and 0 <= at <= bits.bytes.size - 2 {
    every k in 0..3 {
      has_bit(bits.bytes.load_le16(at), (x + margin) % 8 + k) == bits.has(x + k, y)
    }
  }
}

// Eight bytes are a row of 64 cells.
pub proof fn row_is_loaded(bits: Bitmap, x: Int, y: Int, at: Int) {
  require bits.spans(x, y), bits.spans(x + 63, y), x % 8 == 0
  require at == (y + margin) * bits.stride + (x + margin) / 8
  claim if 0 <= at <= bits.bytes.size - 8 {
    every k in 0..64 { has_bit(bits.bytes.load_le64(at), k) == bits.has(x + k, y) }
  }

  if 0 <= at <= bits.bytes.size - 8 {
    prove every k in 0..64 {
      has_bit(bits.bytes.load_le64(at), k) == has_bit(bits.bytes[at + k / 8], k % 8)
    }
  }
}
