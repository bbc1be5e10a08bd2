// Finds the steepest way down from each cell, and the first wave of ways across flats.
//
// This is the only pass over the elevations. It does both while their rows are in the cache.

part proofs/slopes

import masks
import parallel
import ./bitmap { Bitmap, margin }
import ./flats { Flats }
import ./forest { Forest }
import ./grid { Grid }
import ./tiles { tile_words }
import ./proofs/descents
import ./proofs/waves { Crossing }
import ./ways { RowWays, Side, by_preference, east, north, south, undecided, west }

// Past the map's edge, the nearest cell stands in for a missing neighbor. It's never chosen as the
// steepest, since it's either the cell itself, or a straight neighbor that's been moved further
// away.
inline fn row_of(grid: Grid, y: Int) -> [i32] {
  claim result.size == grid.width
  claim every x in 0..grid.width { result[x] == grid.at(x, y) }

  grid.elevations.chunk(y.clamp(0, grid.height - 1), grid.width)
}

pub fn forest_of(width: Side, height: Side, elevations: [i32]) -> Forest {
  spec grid = Grid { width, height, elevations }

  require elevations.size == width * height
  claim grid.has_descents(result)

  var (forest, found) = steepest_ways(width, height, elevations)
  spec start = Crossing { forest, flats: found }
  proof flats.found_are_sound(grid, forest, found)
  flats.cross_flats(edit forest, edit found)
  proof descents.are_right(grid, start, Crossing { forest, flats: found })
  forest
}

fn steepest_ways(width: Side, height: Side, elevations: [i32]) -> (Forest, Flats) {
  require elevations.size == width * height
  claim result.1.are_found(Grid { width, height, elevations }, result.0)

  grid = Grid { width, height, elevations }
  var forest = Forest(width, height)
  var cells = Bitmap(forest.tiles_across, forest.tiles_down)
  var undecided_cells = Bitmap(forest.tiles_across, forest.tiles_down)
  (stride, row_words) = (cells.stride, forest.tiles_across * tile_words)
  spec across = forest.tiles_across
  spec down = forest.tiles_down
  edit words = forest.words[..]
  edit flat_rows = cells.bytes[margin * stride..]
  edit undecided_rows = undecided_cells.bytes[margin * stride..]
  parallel.each_index(height.ceil_div(32), k => {
    invariant tiles_are_right(words, grid, 0, k * across)
    invariant every i in k * row_words..words.size { words[i] == 0 }
    invariant bytes_are_right(flat_rows, :level, grid, 0, k * 32 * stride)
    invariant bytes_are_right(undecided_rows, :undecided, grid, 0, k * 32 * stride)

    spec before = words
    edit row = words.chunk(k, row_words)
    edit flat = flat_rows.chunk(k, 32 * stride)
    edit waiting = undecided_rows.chunk(k, 32 * stride)
    fill_tiles(grid, k, edit row, edit flat, edit waiting)
    proof tiles_join(before, words, grid, k * across, across)
  })

  proof ways_are_right(forest, grid)
  proof bitmap_is_right(cells, :level, grid)
  proof bitmap_is_right(undecided_cells, :undecided, grid)
  (forest, Flats { cells, undecided: undecided_cells })
}

// Fills in a row of tiles, and its rows of the two bitmaps.
fn fill_tiles(grid: Grid, row: Int, edit words: [u32], edit flat: [u8], edit waiting: [u8]) {
  spec tile_count = columns_of(grid)
  spec byte_count = 32 * stride_of(grid)
  spec were_clear = are_clear(old words, old flat, old waiting)

  proved require 0 <= 32 * row < grid.height and words.size == tile_count * tile_words
  proved require flat.size == byte_count and waiting.size == byte_count
  claim if were_clear {
    tiles_are_right(words, grid, row * tile_count, tile_count)
      and bytes_are_right(flat, :level, grid, row * byte_count, byte_count)
      and bytes_are_right(waiting, :undecided, grid, row * byte_count, byte_count)
  }

  (top, across, stride) = (32 * row, words.size / tile_words, flat.size / 32)

  // These are for the last three rows. `sloping` has a clear word at each end.
  var found = [List.filled(across, Steps {}); 3], sloping = [List.filled(across + 2, u32(0)); 3]
  for y in top - 1..min(top + 32, grid.height) + 1 {
    spec lines = max(y - 1 - top, 0)

    invariant every k in 0..3 { found[k].size == across and sloping[k].size == across + 2 }
    invariant every k in 0..3 { sloping[k][0] == 0 and sloping[k][across + 1] == 0 }
    invariant y < top or row_marks_slopes(sloping[2], grid, y - 1)
    invariant y <= top or row_marks_slopes(sloping[1], grid, y - 2)
    invariant if top < y <= grid.height {
      every column in 0..across { found[2][column].is_right(grid, column, y - 1) }
    }

    invariant if were_clear {
      lines_are_right(words, grid, top, lines)
        and bytes_are_right(flat, :level, grid, row * byte_count, lines * stride)
        and bytes_are_right(waiting, :undecided, grid, row * byte_count, lines * stride)
    }

    found.rotate_left(1)
    sloping.rotate_left(1)
    if 0 <= y < grid.height {
      find_steps(grid, y, edit found[2], edit sloping[2][1..across + 1])
    } else {
      sloping[2].fill(0)
    }

    if y <= top { continue }
    line = y - 1 - top
    at = line * stride + margin / 8
    spec (old_words, old_flat, old_waiting) = (words, flat, waiting)
    store_row(grid, y - 1, found[1], sloping, edit words, edit flat[at..], edit waiting[at..])
    proof if were_clear {
      line_is_added(old_words, words, grid, top, line)
      bytes_are_added(old_flat, flat, :level, grid, row, line)
      bytes_are_added(old_waiting, waiting, :undecided, grid, row, line)
    }
  }

  spec filled = min(32, grid.height - top)
  proof if were_clear {
    lines_are_finished(words, grid, row, filled)
    bytes_are_finished(flat, :level, grid, row, filled)
    bytes_are_finished(waiting, :undecided, grid, row, filled)
  }
}

// The ways down from 32 cells in a row, and the cells that have none.
data Steps { ways: RowWays = RowWays {}, level: u32 = 0 }

simd fn find_steps(grid: Grid, y: Int, edit found: [Steps], edit sloping: [u32]) {
  require found.size == sloping.size
  proved require 0 <= y < grid.height and found.size == (grid.width + 31) / 32
  claim every column in 0..found.size { found[column].is_right(grid, column, y) }
  claim every column in 0..found.size { marks_slopes(sloping[column], grid, column, y) }

  rows = rows_around(grid, y)
  for column in 0..found.size {
    // The row below is new to the cache. Past its end, this reaches into the next one.
    ahead = (y + 1) * grid.width + 32 * column + 512
    grid.elevations.prefetch(ahead)
    grid.elevations.prefetch(ahead + 16)

    steps = rows.at(column, block => {
      proof block_has_the_choices(block, grid, column, y)
      steps_from(block)
    })

    on_map = u32.max_value() >> max(32 * column + 32 - grid.width, 0)
    sloping[column] = on_map & ~steps.level
    found[column] = Steps { ways: steps.ways.only(sloping[column]), level: on_map & steps.level }
    prove marks_slopes(sloping[column], grid, column, y)
    prove found[column].is_right(grid, column, y)
  }
}

inline fn steps_from(block: Block) -> Steps {
  claim every x in 0..32 {
    way = steepest(block.here(x), block.neighbors(x))
    has_bit32(result.level, x) == (way == undecided) and result.ways.way(x) == way & 15
  }

  found = tiles.rows_by(x => steepest(block.here(x), block.neighbors(x)))
  row = RowWays {
    east: masks.bitmask_x32(x => found[x] & east != 0),
    west: masks.bitmask_x32(x => found[x] & west != 0),
    south: masks.bitmask_x32(x => found[x] & south != 0),
    north: masks.bitmask_x32(x => found[x] & north != 0),
  }

  // Only `undecided` has the bits for two opposite sides.
  Steps { ways: row, level: row.east & row.west }
}

// Stores a row's ways down. It also gives a way to each level cell that can step to an equal one
// which has a way down. A cell with no equal neighbor is an end, and takes no more work.
simd fn store_row(
  grid: Grid,
  y: Int,
  found: [Steps],
  sloping: [List<u32>; 3],
  edit words: [u32],
  edit flat: [u8],
  edit waiting: [u8],
) {
  spec end = 4 * found.size

  proved require 0 <= y < grid.height and found.size == (grid.width + 31) / 32
  proved require words.size == found.size * tile_words and end <= flat.size and end <= waiting.size
  proved require every column in 0..found.size { found[column].is_right(grid, column, y) }
  proved require every k in 0..3 { row_marks_slopes(sloping[k], grid, y - 1 + k) }
  claim every column in 0..found.size {
    are_first_ways(tiles.row_in(words, column * tile_words + y % 32), grid, column, y)
  }

  claim every i in 0..words.size { i % 32 == y % 32 or words[i] == (old words)[i] }
  claim every i in 0..end { (old flat)[i] != 0 or marks(flat[i], :level, grid, i, y) }
  claim every i in 0..end {
    (old waiting)[i] != 0 or marks(waiting[i], :undecided, grid, i, y)
  }

  claim every i in end..flat.size { flat[i] == (old flat)[i] }
  claim every i in end..waiting.size { waiting[i] == (old waiting)[i] }

  rows = rows_around(grid, y)
  for column, steps in found {
    invariant every done in 0..column {
      are_first_ways(tiles.row_in(words, done * tile_words + y % 32), grid, done, y)
    }

    invariant every i in 0..words.size { i % 32 == y % 32 or words[i] == (old words)[i] }
    invariant every i in 0..4 * column { (old flat)[i] != 0 or marks(flat[i], :level, grid, i, y) }
    invariant every i in 0..4 * column {
      (old waiting)[i] != 0 or marks(waiting[i], :undecided, grid, i, y)
    }

    invariant every i in 4 * column..flat.size { flat[i] == (old flat)[i] }
    invariant every i in 4 * column..waiting.size { waiting[i] == (old waiting)[i] }

    var row = steps.ways, left: u32 = 0
    if steps.level != 0 {
      left = rows.at(column, block => {
        prove block.shows(grid, column, y)
        add_outlets(block, steps, sloping, column, edit row, grid, y)
      })

      flat.store_le32(4 * column, steps.level)
      waiting.store_le32(4 * column, left)
    }

    prove are_first_ways(row, grid, column, y)
    prove every k in 0..32 { has_bit32(left, k) == grid.is_undecided(32 * column + k, y) }
    proof bytes_mark(flat, steps.level, :level, grid, column, y)
    proof bytes_mark(waiting, left, :undecided, grid, column, y)
    edit tile = words.chunk(column, tile_words)
    line = y & 31
    (tile[line], tile[32 + line]) = (row.east, row.west)
    (tile[64 + line], tile[96 + line]) = (row.south, row.north)
  }
}

// Gives a way to each of a block's level cells that has an outlet, and returns the undecided ones.
inline fn add_outlets(
  block: Block,
  steps: Steps,
  sloping: [List<u32>; 3],
  column: Int,
  edit row: RowWays,
  _grid: Grid,
  _y: Int,
) -> u32 {
  proved require block.shows(_grid, column, _y) and steps.is_right(_grid, column, _y)
  proved require row == steps.ways and 0 <= column < (_grid.width + 31) / 32
  proved require every k in 0..3 { row_marks_slopes(sloping[k], _grid, _y - 1 + k) }
  claim are_first_ways(row, _grid, column, _y)
  claim every x in 0..32 {
    has_bit32(result, x) == _grid.is_undecided(32 * column + x, _y)
  }

  var left = steps.level, has_equal: u32 = 0
  for k in 0..8 {
    invariant every x in 0..32 {
      has_bit32(left, x)
        == (has_bit32(steps.level, x) and not has_outlet_before(_grid, 32 * column + x, _y, k))
    }

    invariant every x in 0..32 {
      has_bit32(has_equal, x) == has_equal_before(_grid, 32 * column + x, _y, k)
    }

    invariant every x in 0..32 {
      if has_bit32(left, x) or not has_bit32(steps.level, x) {
        row.way(x) == steps.ways.way(x)
      } else {
        is_way_out(_grid, 32 * column + x, _y, row.way(x))
      }
    }

    way = by_preference[k]
    equal = masks.bitmask_x32(x => block.neighbors(x)[k] == block.here(x))
    beside = shifted(sloping[1 + ways.y_step(way)][column..][..3], ways.x_step(way))
    prove every x in 0..32 {
      has_bit32(equal, x) == is_equal(_grid, 32 * column + x, _y, way)
    } by {
      cases k
    }

    prove every x in 0..32 {
      has_bit32(beside, x)
        == _grid.is_sloping(32 * column + x + ways.x_step(way), _y + ways.y_step(way))
    }

    chosen = left & equal & beside
    row.add(chosen, way)
    (left, has_equal) = (left & ~chosen, has_equal | equal)
  }

  prove every x in 0..32 {
    _grid.is_undecided(32 * column + x, _y) == (has_bit32(left, x) and has_bit32(has_equal, x))
      and _grid.is_first_way(32 * column + x, _y, row.way(x))
  } by {
    eight_ways_are_all(_grid, 32 * column + x, _y)
  }

  left & has_equal
}

// Returns the middle word's cells, as seen from one step away.
inline fn shifted(words: [u32], step: Int) -> u32 {
  proved require words.size == 3 and -1 <= step <= 1
  claim every x in 0..32 {
    has_bit32(result, x) == has_bit32(words[(x + step + 32) / 32], (x + step + 32) % 32)
  }

  if step > 0 { return (words[1] >> 1) | (words[2] <<% 31) }
  if step < 0 { return (words[1] <<% 1) | (words[0] >> 31) }
  words[1]
}

data ThreeRows { above: [i32], row: [i32], below: [i32] }

inline fn rows_around(grid: Grid, y: Int) -> ThreeRows {
  claim result.shows(grid, y)

  ThreeRows { above: row_of(grid, y - 1), row: row_of(grid, y), below: row_of(grid, y + 1) }
}

// Passes on the 32 cells in a column of tiles.
inline fn ThreeRows.at<T: Owned>(self, column: Int, use: fn(Block) -> T) -> T {
  start = 32 * column - 1
  if 0 <= start <= @row.size - 34 {
    return use(Block {
      above: @above[start..][..34],
      row: @row[start..][..34],
      below: @below[start..][..34],
    })
  }

  (above, row, below) = (padded(@above, start), padded(@row, start), padded(@below, start))
  use(Block { above, row, below })
}

fn padded(row: [i32], start: Int) -> [i32; 34] {
  require row.size > 0
  claim every k in 0..34 { result[k] == row[max(min(start + k, row.size - 1), 0)] }

  var found = [i32(0); 34]
  for k in 0..34 { found[k] = row[(start + k).clamp(0, row.size - 1)] }
  found
}

// The elevations of 32 cells in a row, and of those around them.
data Block { above: [i32], row: [i32], below: [i32] }
  where above.size == 34 and row.size == 34 and below.size == 34

inline fn Block.here(self, x: masks.Lane32) -> i32 { @row[x + 1] }

// Returns the elevations around a cell, in the order of ways.by_preference.
inline fn Block.neighbors(self, x: masks.Lane32) -> [i32; 8] {
  [
    @above[x + 1],
    @row[x + 2],
    @below[x + 1],
    @row[x],
    @above[x + 2],
    @below[x + 2],
    @below[x],
    @above[x],
  ]
}

// The square of a slope, doubled so that it's a whole number for a diagonal too.
spec fn steepness(here: i32, around: [i32; 8], k: Int) -> Int {
  drop = max(here - around[k], 0)
  if k < 4 { 2 * drop * drop } else { drop * drop }
}

inline fn steepest(here: i32, around: [i32; 8]) -> u32 {
  claim (result == undecided) == every k in 0..8 { around[k] >= here }
  claim result == undecided or ways.by_preference.any(way => way == result)
  claim every k in 0..8 {
    if result == ways.by_preference[k] { around[k] < here }
  }

  claim every k in 0..8 {
    if result == ways.by_preference[k] {
      every other in 0..8 { steepness(here, around, other) <= steepness(here, around, k) }
    }
  }

  straight = lower(
    lower((around[0], north), (around[1], east)),
    lower((around[2], south), (around[3], west)),
  )

  diagonal = lower(
    lower((around[4], north | east), (around[5], south | east)),
    lower((around[6], south | west), (around[7], north | west)),
  )

  straight_drop = drop_to(here, straight.0)
  diagonal_drop = drop_to(here, diagonal.0)
  way = if is_diagonal_steeper(diagonal_drop, straight_drop) { diagonal.1 } else { straight.1 }
  if straight_drop | diagonal_drop == 0 { undecided } else { way }
}

// Returns the lower of two neighbors, or the first if they're level.
inline fn lower(a: (i32, u32), b: (i32, u32)) -> (i32, u32) {
  (min(a.0, b.0), if b.0 < a.0 { b.1 } else { a.1 })
}

inline fn drop_to(here: i32, there: i32) -> u32 {
  claim result == max(here - there, 0)

  // The difference always fits in a u32, and this keeps it in a 32-bit lane.
  u32.wrap(here) -% u32.wrap(min(here, there))
}

// Whether diagonal / sqrt(2) > straight, exactly. One side is halved so that both fit in 64 bits.
inline fn is_diagonal_steeper(diagonal: u32, straight: u32) -> Bool {
  claim result == (diagonal * diagonal > 2 * straight * straight)

  (u64(diagonal) * u64(diagonal) + 1) >> 1 > u64(straight) * u64(straight)
}
