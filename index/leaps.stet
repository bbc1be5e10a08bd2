// Takes sixteen waves across flats at once, a tile at a time, on all cores.
//
// In that many steps, a wave can only reach a tile from inside a window of 64 by 64 cells, so each
// tile can work alone. Any decided cell of a flat can stand for the last wave, since the earlier
// ones have no undecided neighbors.

part proofs/leaps

import masks
import parallel
import ./bitmap { Bitmap, margin }
import ./flats { Flats }
import ./forest { Cell, Forest }
import ./tiles { Rows, holds, row_in, rows_by, tile_words }
import ./waves { is_reached, wave_of }
import ./ways { RowWays, by_preference, x_step, y_step }

// With fewer cells than this, a wave is quicker to follow one cell at a time.
pub const narrow_wave = 64

// A row of bits for each row of a window.
type Window = [u64; 64]

data Change { column: Int, undecided: Rows }

// What a leap did in one row of tiles. `near` has the tiles that its last wave is close to, and
// `wave` has that wave's cells, for as long as `wave_size` is narrow.
data Leap {
  changes: List<Change> = [],
  near: List<Int> = [],
  wave_size: Int = 0,
  wave: List<Cell> = [],
}

// Leaps until the wave is narrow, and returns it. `active` has each tile within a leap of the wave.
pub fn leap_while_wide(
  edit forest: Forest,
  edit flats: Flats,
  take active: List<Int>,
) -> List<Cell> {
  across = forest.tiles_across
  loop {
    active.retain(index => 0 <= index < forest.tile_count())
    active.sort_by_int(index => index)
    active.dedup()
    groups = active.chunks_by(index => index / across)
    rows = groups.map(group => group[0] / across) + [forest.tiles_down]
    leaps = parallel.map_parts(
      edit forest.words,
      rows.map(row => row * across * tile_words),
      (k, edit words) => leap_row(flats, groups[k], across, edit words),
    )

    stride = flats.undecided.stride
    bounds = rows.map(row => (32 * row + margin) * stride)
    parallel.parts(edit flats.undecided.bytes, bounds, (k, edit bytes) => {
      for change in leaps[k].changes {
        for y, cells in change.undecided {
          bytes.store_le32(y * stride + margin / 8 + 4 * change.column, cells)
        }
      }
    })

    if leaps.sum(leap => leap.wave_size) < narrow_wave { return leaps.flat_map(leap => leap.wave) }
    active = leaps.flat_map(leap => leap.near)
  }
}

// Adds the tiles that a cell can reach in one leap. At the map's edge that may add a tile which is
// far away, or an index that's out of range.
pub fn add_tiles_near(cell: Cell, tiles_across: Int, edit near: List<Int>) {
  for y in [cell.y - margin, cell.y + margin] {
    for x in [cell.x - margin, cell.x + margin] { near.push((y >> 5) * tiles_across + (x >> 5)) }
  }
}

simd fn leap_row(flats: Flats, indexes: [Int], across: Int, edit words: [u32]) -> Leap {
  var leap = Leap {}, near = [List<Int>(); 3]
  row = indexes[0] / across
  for index in indexes {
    column = index - row * across
    view: ProofOnly<View> =
      proof_only(View { flats, left: 32 * column - margin, top: 32 * row - margin })
    corner = flats.cells.index_of(32 * column - margin, 32 * row - margin)
    var undecided = window_at(flats.undecided, corner)
    before = middle_of(undecided)
    if tiles.is_empty(before) { continue }

    level = window_at(flats.cells, corner)
    var wave = window_by(y => level[y] & ~undecided[y]), kept = [wave, [0; 64], [0; 64]]
    take_waves(edit wave, edit undecided, edit kept, view)

    after = middle_of(undecided)
    reached = rows_by(y => before[y] & ~after[y])
    if tiles.is_empty(reached) { continue }
    point_back(kept, reached, edit words.chunk(column, tile_words), view)
    leap.changes.push(Change { column, undecided: after })

    last = middle_of(wave)
    if tiles.is_empty(last) { continue }
    note_wave(last, column, row, across, edit leap, edit near)
  }

  for list in near { leap.near.extend(list) }
  leap
}

// Starts from the decided cells, and leaves the sixteenth wave. `kept` has the waves by their
// number modulo 3, which is enough to tell a cell's neighbors apart.
inline fn take_waves(
  edit wave: Window,
  edit undecided: Window,
  edit kept: [Window; 3],
  view: ProofOnly<View>,
) {
  spec is_start = view.has_waves(old wave, old undecided, 0) and view.keeps(old kept, 0)

  claim if is_start {
    view.has_waves(wave, undecided, margin) and view.keeps(kept, margin)
  }

  for number in 1..margin + 1 {
    invariant if is_start {
      view.has_waves(wave, undecided, number - 1) and view.keeps(kept, number - 1)
    }

    spec (last, waiting, before) = (wave, undecided, kept)
    wave = next_wave(wave, undecided)
    proof if is_start { wave_is_next(view, last, waiting, wave, number) }
    if masks.bitmask_x64(y => wave[y] != 0) == 0 {
      proof if is_start { waves_run_out(view, last, undecided, kept, wave, number) }
      return
    }

    undecided = window_by(y => undecided[y] & ~wave[y])
    edit sum = kept[number % 3]
    for y in 0..64 { sum[y] |= wave[y] }
    proof if is_start {
      wave_is_kept(view, last, waiting, before, wave, undecided, kept, number)
    }
  }
}

inline fn next_wave(wave: Window, undecided: Window) -> Window {
  claim is_spread(result, wave, undecided)

  wide = window_by(y => wave[y] | (wave[y] <<% 1) | (wave[y] >> 1))
  above = window_by(y => if y > 0 { wide[y - 1] } else { 0 })
  below = window_by(y => if y < 63 { wide[y + 1] } else { 0 })
  window_by(y => (above[y] | wide[y] | below[y]) & undecided[y])
}

// Points each cell that was reached at its first neighbor in the wave before its own.
inline fn point_back(kept: [Window; 3], reached: Rows, edit words: [u32], view: ProofOnly<View>) {
  require words.size == tile_words
  claim if view.keeps(kept, margin) and view.reaches(reached) {
    every y in 0..32 { view.has_leaped(row_in(old words, y), row_in(words, y), y) }
  }

  spec is_ready = view.keeps(kept, margin) and view.reaches(reached)
  here = [middle_of(kept[0]), middle_of(kept[1]), middle_of(kept[2])]
  var left = reached, sides = [[u32(0); 32]; 4]
  for k in 0..8 {
    invariant if is_ready { view.has_pointed(left, sides, k) }

    way = by_preference[k]
    (across, down) = (x_step(way), y_step(way))
    found = rows_by(y => {
      (row, shift) = (margin + y + down, margin + across)
      left[y]
        & ((here[1][y] & u32.wrap(kept[0][row] >> shift))
          | (here[2][y] & u32.wrap(kept[1][row] >> shift))
          | (here[0][y] & u32.wrap(kept[2][row] >> shift)))
    })

    prove every y in 0..32 {
      every x in 0..32 {
        holds(found, x, y) == (holds(left, x, y) and follows(kept, margin + x, margin + y, way))
      }
    }

    spec (old_left, old_sides) = (left, sides)
    left = rows_by(y => left[y] & ~found[y])
    for side in 0..4 {
      invariant every done in 0..4 {
        every y in 0..32 {
          sides[done][y]
            == if done < side and (way >> done) & 1 != 0 {
              old_sides[done][y] | found[y]
            } else {
              old_sides[done][y]
            }
        }
      }

      if (way >> side) & 1 != 0 { sides[side] = rows_by(y => sides[side][y] | found[y]) }
    }

    proof if is_ready {
      way_is_tried(view, kept, old_left, old_sides, found, left, sides, k)
    }
  }

  for side in 0..4 {
    invariant every i in 0..tile_words {
      words[i]
        == if i < 32 * side { (old words)[i] | sides[i / 32][i % 32] } else { (old words)[i] }
    }

    for y in 0..32 {
      invariant every i in 0..tile_words {
        words[i]
          == if i < 32 * side + y { (old words)[i] | sides[i / 32][i % 32] } else { (old words)[i] }
      }

      words[32 * side + y] |= sides[side][y]
    }
  }

  proof if is_ready { all_are_pointed(view, left, sides, old words, words) }
}

// `near` has a list for the row of tiles above, this row, and the row below. Each stays in order.
inline fn note_wave(
  last: Rows,
  column: Int,
  row: Int,
  across: Int,
  edit leap: Leap,
  edit near: [List<Int>; 3],
) {
  in_west = masks.bitmask_x32(y => last[y] & 0xffff != 0)
  in_east = masks.bitmask_x32(y => last[y] >> 16 != 0)
  for k, rows in [u32(0xffff), 0xffff_ffff, 0xffff_0000] {
    if (in_west | in_east) & rows == 0 { continue }
    index = (row + k - 1) * across + column
    for next in index - Int(in_west & rows != 0)..=index + Int(in_east & rows != 0) {
      if next > (near[k].last() else -1) { near[k].push(next) }
    }
  }

  leap.wave_size += tiles.count_of(last)
  if leap.wave_size >= narrow_wave { return }
  for y, cells in last {
    for x in 0..32 {
      if (cells >> x) & 1 != 0 { leap.wave.push(Cell { x: 32 * column + x, y: 32 * row + y }) }
    }
  }
}

inline fn window_at(cells: Bitmap, corner: Int) -> Window {
  window_by(y => cells.bytes.load_le64(corner + y * cells.stride))
}

inline fn middle_of(window: Window) -> Rows {
  claim every y in 0..32 {
    every x in 0..32 {
      holds(result, x, y) == is_set(window, margin + x, margin + y)
    }
  }

  rows_by(y => u32.wrap(window[margin + y] >> margin))
}

inline fn window_by(row: fn(masks.Lane64) -> u64) -> Window {
  var window = [u64(0); 64]
  for y in 0..64 { window[y] = row(y) }
  window
}
