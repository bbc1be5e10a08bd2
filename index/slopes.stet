// Finds the steepest way down from each cell.

import ./ways { Side, WayGrid, east, north, south, undecided, west }

// A cell with no lower neighbor is left undecided.
pub fn steepest_ways(width: Side, height: Side, elevations: [i32]) -> WayGrid {
  require elevations.size == width * height

  var grid = WayGrid(width, height)
  stride = grid.stride
  grid.ways[stride..(height + 1) * stride].parallel_chunks(stride, (start, edit out) => {
    y = start / stride

    // Past the map's edge, the nearest cell stands in for a missing neighbor. It's never chosen,
    // since it's either the cell itself, or a straight neighbor that's been moved further away.
    above = elevations.chunk(max(y - 1, 0), width)
    below = elevations.chunk(min(y + 1, height - 1), width)
    fill_row(above, elevations.chunk(y, width), below, edit out[1..width + 1])
  })

  grid
}

simd fn fill_row(above: [i32], row: [i32], below: [i32], edit out: [u8]) {
  require row.size > 0, above.size == row.size, below.size == row.size, out.size == row.size

  last = row.size - 1
  out[0] = steepest(row[0], neighbors(above, row, below, 0, 0, min(1, last)))
  for x in 1..last {
    out[x] = steepest(row[x], neighbors(above, row, below, x - 1, x, x + 1))
  }

  out[last] = steepest(row[last], neighbors(above, row, below, max(last - 1, 0), last, last))
}

// Returns the elevations around a cell, in the order of ways.by_preference.
inline fn neighbors(
  above: [i32],
  row: [i32],
  below: [i32],
  left: Int,
  x: Int,
  right: Int,
) -> [i32; 8] {
  [above[x], row[right], below[x], row[left], above[right], below[right], below[left], above[left]]
}

// The square of a slope, doubled so that it's a whole number for a diagonal too.
spec fn steepness(here: i32, around: [i32; 8], k: Int) -> Int {
  drop = max(here - around[k], 0)
  if k < 4 { 2 * drop * drop } else { drop * drop }
}

inline fn steepest(here: i32, around: [i32; 8]) -> u8 {
  claim (result == undecided) == every k in 0..8 { around[k] >= here }
  claim result == undecided or ways.by_preference.has(result)
  claim every k in 0..8 {
    if result == ways.by_preference[k] { around[k] < here }
  }

  claim every k in 0..8 {
    if result == ways.by_preference[k] {
      every other in 0..8 { steepness(here, around, other) <= steepness(here, around, k) }
    }
  }

  straight = lower(
    lower((around[0], north), (around[1], east)),
    lower((around[2], south), (around[3], west)),
  )

  diagonal = lower(
    lower((around[4], north | east), (around[5], south | east)),
    lower((around[6], south | west), (around[7], north | west)),
  )

  straight_drop = drop_to(here, straight.0)
  diagonal_drop = drop_to(here, diagonal.0)
  way = if is_diagonal_steeper(diagonal_drop, straight_drop) { diagonal.1 } else { straight.1 }
  if straight_drop | diagonal_drop == 0 { undecided } else { way }
}

// Returns the lower of two neighbors, or the first if they're level.
inline fn lower(a: (i32, u8), b: (i32, u8)) -> (i32, u8) {
  (min(a.0, b.0), if b.0 < a.0 { b.1 } else { a.1 })
}

inline fn drop_to(here: i32, there: i32) -> u32 {
  claim result == max(here - there, 0)

  // The difference always fits in a u32, and this keeps it in a 32-bit lane.
  u32.wrap(here) -% u32.wrap(min(here, there))
}

// Whether diagonal / sqrt(2) > straight, exactly. One side is halved so that both fit in 64 bits.
inline fn is_diagonal_steeper(diagonal: u32, straight: u32) -> Bool {
  claim result == (diagonal * diagonal > 2 * straight * straight)

  (u64(diagonal) * u64(diagonal) + 1) >> 1 > u64(straight) * u64(straight)
}
