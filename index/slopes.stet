// Finds the steepest way down from each cell, and the first wave of ways across flats.
//
// This is the only pass over the elevations. It does both while their rows are in the cache.

import masks
import parallel
import cpu/simd512
import ./bitmap { Bitmap, margin }
import ./flats { Flats }
import ./forest { Forest }
import ./tiles { tile_words }
import ./ways { RowWays, Side, by_preference, east, end, north, south, undecided, west }

data Grid { width: Side, height: Side, elevations: [i32] }

// Past the map's edge, the nearest cell stands in for a missing neighbor. It's never chosen as the
// steepest, since it's either the cell itself, or a straight neighbor that's been moved further
// away.
inline fn Grid.row(self, y: Int) -> [i32] { @elevations.chunk(y.clamp(0, @height - 1), @width) }

pub fn forest_of(width: Side, height: Side, elevations: [i32]) -> Forest {
  var (forest, found) = steepest_ways(width, height, elevations)
  flats.cross_flats(edit forest, found)
  forest
}

fn steepest_ways(width: Side, height: Side, elevations: [i32]) -> (Forest, Flats) {
  require elevations.size == width * height

  grid = Grid { width, height, elevations }
  var forest = Forest(width, height)
  var cells = Bitmap(forest.tiles_across, forest.tiles_down)
  var undecided_cells = Bitmap(forest.tiles_across, forest.tiles_down)
  (stride, row_words) = (cells.stride, forest.tiles_across * tile_words)
  edit words = forest.words[..]
  edit flat_rows = cells.bytes[margin * stride..]
  edit undecided_rows = undecided_cells.bytes[margin * stride..]
  parallel.each_index(height.ceil_div(32), k => {
    edit tiles = words.chunk(k, row_words)
    edit flat = flat_rows.chunk(k, 32 * stride)
    edit waiting = undecided_rows.chunk(k, 32 * stride)
    fill_tiles(grid, 32 * k, edit tiles, edit flat, edit waiting)
  })

  (forest, Flats { cells, undecided: undecided_cells })
}

// Fills in a row of tiles, and its rows of the two bitmaps.
simd fn fill_tiles(grid: Grid, top: Int, edit tiles: [u32], edit flat: [u8], edit waiting: [u8]) {
  simd512.enable()
  (across, stride) = (tiles.size / tile_words, flat.size / 32)
  var row_ways = List.filled(32 * across, end)

  // The cells that have a way down, in the last three rows. Each has a clear word at both ends.
  var sloping = [List.filled(across + 2, u32(0)); 3]
  for y in top - 1..=min(top + 32, grid.height) {
    sloping.rotate_left(1)
    if 0 <= y < grid.height {
      fill_row(grid.row(y - 1), grid.row(y), grid.row(y + 1), edit row_ways[..grid.width])
    } else {
      row_ways.fill(end)
    }

    for column in 0..across {
      ways = row_ways.chunk(column, 32)
      level = masks.bitmask_x32(x => ways[x] == undecided)
      sloping[2][column + 1] = masks.bitmask_x32(x => ways[x] != end) & ~level
      if not top <= y < top + 32 { continue }
      edit tile = tiles.chunk(column, tile_words)
      for side in 0..4 {
        tile[32 * side + (y & 31)] = masks.bitmask_x32(x => ways[x] & (u8(1) << side) != 0) & ~level
      }

      flat.store_le32((y & 31) * stride + margin / 8 + 4 * column, level)
    }

    if y <= top { continue }
    line = (y - 1) & 31
    for column in 0..across {
      at = line * stride + margin / 8 + 4 * column
      level = flat.load_le32(at)
      if level == 0 { continue }
      wave = first_wave(level, equal_neighbors(grid, 32 * column, y - 1), sloping, column)
      edit tile = tiles.chunk(column, tile_words)
      for side in 0..4 { tile[32 * side + line] |= wave.ways[side] }
      waiting.store_le32(at, wave.undecided)
    }
  }
}

data Wave { ways: RowWays, undecided: u32 }

// Gives a way to those of 32 level cells that can step to an equal one that has a way down. One
// that has no equal neighbor is an end, which takes no more work.
inline fn first_wave(level: u32, equal: [u32; 8], sloping: [List<u32>; 3], column: Int) -> Wave {
  var wave = Wave { ways: [0; 4], undecided: level }, has_equal: u32 = 0
  for k in 0..8 {
    way = by_preference[k]
    words = sloping[1 + ways.y_step(way)][column..][..3]
    onward = match ways.x_step(way) {
      0 => words[1]
      1 => (words[1] >> 1) | (words[2] <<% 31)
      else => (words[1] <<% 1) | (words[0] >> 31)
    }

    ways.add_way(edit wave.ways, wave.undecided & equal[k] & onward, way)
    wave.undecided &= ~(equal[k] & onward)
    has_equal |= equal[k]
  }

  wave.undecided &= has_equal
  wave
}

// For each way in order of preference, returns which of 32 cells are level with that neighbor.
inline fn equal_neighbors(grid: Grid, left: Int, y: Int) -> [u32; 8] {
  (above, row, below) = (grid.row(y - 1), grid.row(y), grid.row(y + 1))
  if 0 < left < grid.width - 32 {
    return compare_rows(above[left - 1..][..34], row[left - 1..][..34], below[left - 1..][..34])
  }

  compare_rows(padded(above, left - 1), padded(row, left - 1), padded(below, left - 1))
}

fn padded(row: [i32], start: Int) -> [i32; 34] {
  var found = [i32(0); 34]
  for k in 0..34 { found[k] = row[(start + k).clamp(0, row.size - 1)] }
  found
}

inline fn compare_rows(above: [i32], row: [i32], below: [i32]) -> [u32; 8] {
  require above.size == 34, row.size == 34, below.size == 34

  var equal = [u32(0); 8]
  for k in 0..8 {
    equal[k] =
      masks.bitmask_x32(x => neighbors(above, row, below, x, x + 1, x + 2)[k] == row[x + 1])
  }

  equal
}

simd fn fill_row(above: [i32], row: [i32], below: [i32], edit out: [u8]) {
  require row.size > 0, above.size == row.size, below.size == row.size, out.size == row.size

  last = row.size - 1
  out[0] = steepest(row[0], neighbors(above, row, below, 0, 0, min(1, last)))
  for x in 1..last {
    out[x] = steepest(row[x], neighbors(above, row, below, x - 1, x, x + 1))
  }

  out[last] = steepest(row[last], neighbors(above, row, below, max(last - 1, 0), last, last))
}

// Returns the elevations around a cell, in the order of ways.by_preference.
inline fn neighbors(
  above: [i32],
  row: [i32],
  below: [i32],
  left: Int,
  x: Int,
  right: Int,
) -> [i32; 8] {
  [above[x], row[right], below[x], row[left], above[right], below[right], below[left], above[left]]
}

// The square of a slope, doubled so that it's a whole number for a diagonal too.
spec fn steepness(here: i32, around: [i32; 8], k: Int) -> Int {
  drop = max(here - around[k], 0)
  if k < 4 { 2 * drop * drop } else { drop * drop }
}

inline fn steepest(here: i32, around: [i32; 8]) -> u8 {
  claim (result == undecided) == every k in 0..8 { around[k] >= here }
  claim result == undecided or ways.by_preference.has(result)
  claim every k in 0..8 {
    if result == ways.by_preference[k] { around[k] < here }
  }

  claim every k in 0..8 {
    if result == ways.by_preference[k] {
      every other in 0..8 { steepness(here, around, other) <= steepness(here, around, k) }
    }
  }

  straight = lower(
    lower((around[0], north), (around[1], east)),
    lower((around[2], south), (around[3], west)),
  )

  diagonal = lower(
    lower((around[4], north | east), (around[5], south | east)),
    lower((around[6], south | west), (around[7], north | west)),
  )

  straight_drop = drop_to(here, straight.0)
  diagonal_drop = drop_to(here, diagonal.0)
  way = if is_diagonal_steeper(diagonal_drop, straight_drop) { diagonal.1 } else { straight.1 }
  if straight_drop | diagonal_drop == 0 { undecided } else { way }
}

// Returns the lower of two neighbors, or the first if they're level.
inline fn lower(a: (i32, u8), b: (i32, u8)) -> (i32, u8) {
  (min(a.0, b.0), if b.0 < a.0 { b.1 } else { a.1 })
}

inline fn drop_to(here: i32, there: i32) -> u32 {
  claim result == max(here - there, 0)

  // The difference always fits in a u32, and this keeps it in a 32-bit lane.
  u32.wrap(here) -% u32.wrap(min(here, there))
}

// Whether diagonal / sqrt(2) > straight, exactly. One side is halved so that both fit in 64 bits.
inline fn is_diagonal_steeper(diagonal: u32, straight: u32) -> Bool {
  claim result == (diagonal * diagonal > 2 * straight * straight)

  (u64(diagonal) * u64(diagonal) + 1) >> 1 > u64(straight) * u64(straight)
}
