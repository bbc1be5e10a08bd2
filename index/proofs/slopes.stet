// Why the pass over the elevations gives each cell its steepest way down or its first way across a
// flat, and marks the level cells and the undecided ones.

part of slopes

spec fn ThreeRows.shows(self, grid: Grid, y: Int) -> Bool {
  @above.size == grid.width
    and @row.size == grid.width
    and @below.size == grid.width
    and (every x in 0..grid.width { @above[x] == grid.at(x, y - 1) })
    and (every x in 0..grid.width { @row[x] == grid.at(x, y) })
    and (every x in 0..grid.width { @below[x] == grid.at(x, y + 1) })
}

spec fn Block.shows(self, grid: Grid, column: Int, y: Int) -> Bool {
  (every k in 0..34 { @above[k] == grid.at(32 * column + k - 1, y - 1) })
    and (every k in 0..34 { @row[k] == grid.at(32 * column + k - 1, y) })
    and (every k in 0..34 { @below[k] == grid.at(32 * column + k - 1, y + 1) })
}

spec fn is_choice(grid: Grid, x: Int, y: Int, way: u32) -> Bool {
  if grid.is_level(x, y) { way == undecided } else { way < 16 and grid.is_way_down(x, y, u8(way)) }
}

proof fn steepest_is_on_the_map(grid: Grid, x: Int, y: Int, here: i32, around: [i32; 8]) {
  require here == grid.at(x, y)
  require around[0] == grid.at(x, y - 1), around[1] == grid.at(x + 1, y)
  require around[2] == grid.at(x, y + 1), around[3] == grid.at(x - 1, y)
  require around[4] == grid.at(x + 1, y - 1), around[5] == grid.at(x + 1, y + 1)
  require around[6] == grid.at(x - 1, y + 1), around[7] == grid.at(x - 1, y - 1)
  claim if grid.has(x, y) { is_choice(grid, x, y, steepest(here, around)) }
}

proof fn block_has_the_choices(block: Block, grid: Grid, column: Int, y: Int) {
  require block.shows(grid, column, y)
  claim every k in 0..32 {
    x = 32 * column + k
    if grid.has(x, y) {
      is_choice(grid, x, y, steepest(block.here(k), block.neighbors(k)))
    }
  } by {
    steepest_is_on_the_map(grid, 32 * column + k, y, block.here(k), block.neighbors(k))
  }
}

spec fn Steps.is_right(self, grid: Grid, column: Int, y: Int) -> Bool {
  opaque

  every k in 0..32 {
    x = 32 * column + k
    has_bit32(@level, k) == grid.is_level(x, y)
      and if grid.is_sloping(x, y) {
        grid.is_way_down(x, y, @ways.way(k))
      } else {
        @ways.way(k) == 0
      }
  }
}

spec fn marks_slopes(cells: u32, grid: Grid, column: Int, y: Int) -> Bool {
  opaque

  every k in 0..32 { has_bit32(cells, k) == grid.is_sloping(32 * column + k, y) }
}

spec fn row_marks_slopes(words: [u32], grid: Grid, y: Int) -> Bool {
  words.size == (grid.width + 31) / 32 + 2
    and every i in 0..words.size { marks_slopes(words[i], grid, i - 1, y) }
}

spec fn are_first_ways(row: RowWays, grid: Grid, column: Int, y: Int) -> Bool {
  opaque

  every k in 0..32 { grid.is_first_way(32 * column + k, y, row.way(k)) }
}

spec fn is_equal(grid: Grid, x: Int, y: Int, way: u8) -> Bool {
  grid.at(x + ways.x_step(way), y + ways.y_step(way)) == grid.at(x, y)
}

spec fn is_way_out(grid: Grid, x: Int, y: Int, way: u8) -> Bool {
  ways.is_way(way) and grid.is_outlet(x, y, ways.x_step(way), ways.y_step(way))
}

// These two look along the first `count` ways.
spec fn has_outlet_before(grid: Grid, x: Int, y: Int, count: Int) -> Bool {
  0 < count <= 8
    and (has_outlet_before(grid, x, y, count - 1)
      or is_way_out(grid, x, y, by_preference[count - 1]))
}

spec fn has_equal_before(grid: Grid, x: Int, y: Int, count: Int) -> Bool {
  0 < count <= 8
    and (has_equal_before(grid, x, y, count - 1) or is_equal(grid, x, y, by_preference[count - 1]))
}

proof fn eight_ways_are_all(grid: Grid, x: Int, y: Int) {
  claim if grid.is_level(x, y) { grid.has_outlet(x, y) == has_outlet_before(grid, x, y, 8) }
  claim grid.is_undecided(x, y)
    == (grid.is_level(x, y) and not grid.has_outlet(x, y) and has_equal_before(grid, x, y, 8))

  unfold has_outlet_before(grid, x, y, 8) 9
}

// The two bitmaps of Flats.
spec type Mark = level | undecided

spec fn is_marked(mark: Mark, grid: Grid, x: Int, y: Int) -> Bool {
  if mark is :level { grid.is_level(x, y) } else { grid.is_undecided(x, y) }
}

// Whether a byte is right for the eight cells from (8 * i, y).
spec fn marks(byte: u8, mark: Mark, grid: Grid, i: Int, y: Int) -> Bool {
  opaque

  every k in 0..8 { has_bit(byte, k) == is_marked(mark, grid, 8 * i + k, y) }
}

proof fn bytes_mark(bytes: [u8], word: u32, mark: Mark, grid: Grid, column: Int, y: Int) {
  require 0 <= 4 * column <= bytes.size - 4, word == 0 or bitmap.holds_word(bytes, 4 * column, word)
  require every k in 0..32 {
    has_bit32(word, k) == is_marked(mark, grid, 32 * column + k, y)
  }

  claim every i in 4 * column..4 * column + 4 {
    if word != 0 or bytes[i] == 0 { marks(bytes[i], mark, grid, i, y) }
  }
}

spec fn columns_of(grid: Grid) -> Int { (grid.width + 31) / 32 }
spec fn stride_of(grid: Grid) -> Int { 4 * columns_of(grid) + 4 }

spec fn are_clear(words: [u32], flat: [u8], waiting: [u8]) -> Bool {
  words.all(word => word == 0) and flat.all(byte => byte == 0) and waiting.all(byte => byte == 0)
}

// Whether a byte is right for an index in a bitmap, counting from the map's first row.
spec fn is_right_byte(byte: u8, mark: Mark, grid: Grid, index: Int) -> Bool {
  opaque

  marks(byte, mark, grid, index % stride_of(grid) - margin / 8, index / stride_of(grid))
}

// Whether the first `count` bytes are right for the indexes from `first`, and the rest are clear.
spec fn bytes_are_right(bytes: [u8], mark: Mark, grid: Grid, first: Int, count: Int) -> Bool {
  every i in 0..bytes.size {
    if i < count { is_right_byte(bytes[i], mark, grid, first + i) } else { bytes[i] == 0 }
  }
}

proof fn bytes_are_added(before: [u8], after: [u8], mark: Mark, grid: Grid, row: Int, line: Int) {
  spec stride = stride_of(grid)
  spec at = line * stride + 2

  require row >= 0, 0 <= line < 32, before.size == 32 * stride, after.size == before.size
  require 2 <= at <= after.size - stride + 2
  require bytes_are_right(before, mark, grid, row * (32 * stride), line * stride)
  require every i in 0..after.size {
    if at <= i < at + stride - 4 {
      marks(after[i], mark, grid, i - at, 32 * row + line)
    } else {
      after[i] == before[i]
    }
  }

  claim bytes_are_right(after, mark, grid, row * (32 * stride), (line + 1) * stride)
}

proof fn bytes_are_finished(bytes: [u8], mark: Mark, grid: Grid, row: Int, lines: Int) {
  spec stride = stride_of(grid)

  require 0 <= 32 * row < grid.height,
    lines == min(32, grid.height - 32 * row),
    bytes.size == 32 * stride
  require bytes_are_right(bytes, mark, grid, row * (32 * stride), lines * stride)

  claim bytes_are_right(bytes, mark, grid, row * (32 * stride), 32 * stride)
}

proof fn bitmap_is_right(bits: Bitmap, mark: Mark, grid: Grid) {
  spec stride = stride_of(grid)
  spec down = (grid.height + 31) / 32

  require bits.fits(columns_of(grid), down), margin * stride <= bits.bytes.size
  require every i in 0..margin * stride { bits.bytes[i] == 0 }
  require bytes_are_right(bits.bytes[margin * stride..], mark, grid, 0, down * 32 * stride)

  claim every x: Int {
    every y: Int { bits.has(x, y) == is_marked(mark, grid, x, y) }
  } by {
    forest.rows_are_in_order(stride, y, 0)
  }
}

// Whether a row of tiles has the ways for its first lines, and ends in the rest.
spec fn lines_are_right(words: [u32], grid: Grid, top: Int, count: Int) -> Bool {
  (every i in 0..words.size { i % 32 < count or words[i] == 0 })
    and every column in 0..columns_of(grid) {
      every line in 0..count {
        are_first_ways(tiles.row_in(words, column * tile_words + line), grid, column, top + line)
      }
    }
}

proof fn line_is_added(before: [u32], after: [u32], grid: Grid, top: Int, line: Int) {
  require 0 <= line < 32, before.size == columns_of(grid) * tile_words, after.size == before.size
  require lines_are_right(before, grid, top, line)
  require every i in 0..after.size { i % 32 == line or after[i] == before[i] }
  require every column in 0..columns_of(grid) {
    are_first_ways(tiles.row_in(after, column * tile_words + line), grid, column, top + line)
  }

  claim lines_are_right(after, grid, top, line + 1)
}

spec fn is_right_row(row: RowWays, grid: Grid, tile: Int, line: Int) -> Bool {
  opaque

  are_first_ways(row, grid, tile % columns_of(grid), tile / columns_of(grid) * 32 + line)
}

// Whether the first `count` tiles in the words are right for the tile numbers from `first`.
spec fn tiles_are_right(words: [u32], grid: Grid, first: Int, count: Int) -> Bool {
  every tile in 0..count {
    every line in 0..32 {
      is_right_row(tiles.row_in(words, tile * tile_words + line), grid, first + tile, line)
    }
  }
}

proof fn lines_are_finished(words: [u32], grid: Grid, row: Int, lines: Int) {
  spec across = columns_of(grid)

  require 0 <= 32 * row < grid.height, lines == min(32, grid.height - 32 * row)
  require words.size == across * tile_words, lines_are_right(words, grid, 32 * row, lines)

  claim tiles_are_right(words, grid, row * across, across)
}

proof fn tiles_join(before: [u32], after: [u32], grid: Grid, done: Int, added: Int) {
  spec start = done * tile_words

  require done >= 0, added >= 0, after.size == before.size, start + added * tile_words <= after.size
  require tiles_are_right(before, grid, 0, done), every i in 0..start { after[i] == before[i] }
  require tiles_are_right(after[start..start + added * tile_words], grid, done, added)

  claim tiles_are_right(after, grid, 0, done + added)
}

proof fn ways_are_right(found: Forest, grid: Grid) {
  require found.width == grid.width, found.height == grid.height
  require tiles_are_right(found.words, grid, 0, found.tiles_down * found.tiles_across)
  claim every x: Int {
    every y: Int { grid.is_first_way(x, y, found.way(x, y)) }
  } by {
    if found.spans(x, y) {
      forest.divides_back(y / 32, found.tiles_across, x / 32)
      tile = forest.tile_number(found.tiles_across, x, y)
      row = tiles.row_in(found.words, tile * tile_words + y % 32)
      prove is_right_row(row, grid, tile, y % 32)
    }
  }
}
