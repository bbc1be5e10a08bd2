// Takes sixteen waves across flats at once, a tile at a time, on all cores.
//
// In that many steps, a wave can only reach a tile from inside a window of 64 by 64 cells, so each
// tile can work alone. Any decided cell of a flat can stand for the last wave, since the earlier
// ones have no undecided neighbors.

part proofs/leaps

import masks
import parallel
import ./bitmap { Bitmap, margin }
import ./flats { Flats }
import ./forest { Cell, Forest, lists_cell }
import ./tiles { Rows, holds, row_in, rows_by, tile_words }
import ./proofs/waves { Crossing, is_reached, wave_of }
import ./ways { RowWays, by_preference, x_step, y_step }

// With fewer cells than this, a wave is quicker to follow one cell at a time.
pub const narrow_wave = 64

// A row of bits for each row of a window.
type Window = [u64; 64]

data Change { column: Int, undecided: Rows }

// What a leap did in one row of tiles. `near` has the tiles that its last wave is close to, and
// `wave` has that wave's cells, for as long as `wave_size` is narrow.
data Leap {
  changes: List<Change> = [],
  near: List<Int> = [],
  wave_size: Int = 0,
  wave: List<Cell> = [],
}

// Leaps until the wave is narrow, and returns it. `active` has each tile within a leap of the wave.
pub fn leap_while_wide(
  edit forest: Forest,
  edit flats: Flats,
  take active: List<Int>,
) -> List<Cell> {
  spec start = Crossing { forest: old forest, flats: old flats }

  proved require start.is_sound() and start.is_ranked() and start.is_covered_by(active)
  claim Crossing { forest, flats }.follows(start)
  claim waves.is_whole_wave(flats, result)

  loop {
    spec before = Crossing { forest, flats }

    // No tile that the next leap reaches is left out.
    invariant before.is_covered_by(active)
    decreases before.undecided_count()

    spec listed = active
    active.retain(index => 0 <= index < forest.tile_count())
    active.sort_by_int(index => index)
    active.dedup()
    proof cover_is_kept(before, listed, active)
    leaps = leap_once(edit forest, edit flats, active)
    spec after = Crossing { forest, flats }
    proof {
      waves.advancing_keeps_ranks(before, after)
      waves.extensions_add_up(start, before, after)
    }

    if leaps.sum(leap => leap.wave_size) < narrow_wave {
      proof narrow_wave_is_whole(before, after, leaps, leaps.flat_map(leap => leap.wave))
      return leaps.flat_map(leap => leap.wave)
    }

    active = leaps.flat_map(leap => leap.near)
    proof wide_wave_goes_on(before, after, leaps, active)
  }
}

// The active tiles are in order, and none is repeated.
fn leap_once(edit forest: Forest, edit flats: Flats, active: [Int]) -> List<Leap> {
  spec start = Crossing { forest: old forest, flats: old flats }

  proved require start.is_sound()
    and start.is_covered_by(active)
    and are_tiles_of(start.forest, active)
  claim is_leap(start, Crossing { forest, flats }) and have_last_wave(start, result)

  across = forest.tiles_across
  groups = by_row(active, across)
  rows = groups.map(group => group[0] / across) + [forest.tiles_down]
  proof rows_ascend(start.forest, active, groups, rows)
  starts = rows.map(row => row * across * tile_words)
  leaps = parallel.map_parts(edit forest.words, starts, (k, edit words) => {
    leap_row(flats, groups[k], across, edit words)
  })

  proof ways_have_leaped(start, forest, active, groups, rows, starts)
  store_changes(edit flats.undecided, rows, leaps)
  proof changes_are_stored(start, flats.undecided, active, groups, rows, leaps)
  leaps
}

inline fn by_row(indexes: [Int], across: Int) -> List<[Int]> {
  proved require across >= 1 and is_ascending(indexes) and every index in indexes { index >= 0 }
  claim are_rows_of(result, indexes, across)

  proof rows_are_grouped(indexes, across)
  indexes.chunks_by(index => index / across)
}

fn store_changes(edit undecided: Bitmap, rows: [Int], leaps: [Leap]) {
  proved require rows.size == leaps.size + 1 and is_ascending(rows) and undecided.stride > 0
  proved require every leap in leaps {
    every change in leap.changes { 0 <= 4 * change.column <= undecided.stride - 8 }
  }

  claim parts_have_changes(old undecided, undecided, rows, leaps)

  stride = undecided.stride
  bounds = rows.map(row => (32 * row + margin) * stride)
  spec before = undecided.bytes
  prove is_ascending(bounds) by {
    prove every j in 0..rows.size {
      every i in 0..j { bounds[i] < bounds[j] }
    } by {
      forest.rows_are_in_order(stride, 32 * rows[i] + margin, 32 * rows[j] + margin)
    }
  }

  parallel.parts(edit undecided.bytes, bounds, (k, edit bytes) => {
    invariant every i in 0..before.size {
      bounds[0] <= i < bounds[k] or undecided.bytes[i] == before[i]
    }

    invariant every j in 0..k {
      has_changes(
        before[bounds[j]..bounds[j + 1]],
        undecided.bytes[bounds[j]..bounds[j + 1]],
        leaps[j].changes,
        stride,
      )
    }

    store_row(leaps[k].changes, stride, edit bytes)
  })
}

inline fn store_row(changes: [Change], stride: Int, edit bytes: [u8]) {
  proved require stride > 0 and every change in changes { 0 <= 4 * change.column <= stride - 8 }
  claim has_changes(old bytes, bytes, changes, stride)

  for change in changes {
    spec before = bytes
    for y, cells in change.undecided {
      invariant has_lines(before, bytes, change, stride, y)

      bytes.store_le32(y * stride + margin / 8 + 4 * change.column, cells)
    }
  }
}

// Adds the tiles that a cell can reach in one leap. At the map's edge that may add a tile which is
// far away, or an index that's out of range.
pub fn add_tiles_near(cell: Cell, tiles_across: Int, edit near: List<Int>) {
  claim (old near).is_prefix_of(near) and waves.surrounds(near, tiles_across, cell.x, cell.y)

  for y in [cell.y - margin, cell.y + margin] {
    for x in [cell.x - margin, cell.x + margin] { near.push((y >> 5) * tiles_across + (x >> 5)) }
  }
}

simd fn leap_row(flats: Flats, indexes: [Int], across: Int, edit words: [u32]) -> Leap {
  proved require has_shape(flats, across) and is_one_row(indexes, across)
  claim row_of_tiles_has_leaped(flats, indexes, across, old words, words)
  claim result.is_right(flats, indexes, across)

  var leap = Leap {}, near = [List<Int>(); 3]
  row = indexes[0] / across
  for i, index in indexes {
    invariant tiles_have_leaped(flats, indexes[..i], across, row, old words, words)
    invariant every j in 0..i {
      has_change(leap.changes, flats, indexes[j] - row * across, row)
    }

    invariant every change in leap.changes { change.is_right(flats, across, row) }
    invariant every j in 0..i {
      has_noted(leap.wave_size, leap.wave, near, flats, across, indexes[j] - row * across, row)
    }

    invariant leap.wave_size >= 0
      and every cell in leap.wave { wave_of(flats, cell.x, cell.y) == margin }

    column = index - row * across
    prove 0 <= column < across
    view: ProofOnly<View> =
      proof_only(View { flats, left: 32 * column - margin, top: 32 * row - margin })
    corner = flats.cells.index_of(32 * column - margin, 32 * row - margin)
    var undecided = window_at(flats.undecided, corner)
    proof window_is_loaded(undecided, flats.undecided, view.left, view.top, corner)
    before = middle_of(undecided)
    spec old_words = words
    if tiles.is_empty(before) {
      prove is_untouched(flats, column, row) by { prove view.reaches([0; 32]) }
      continue
    }

    level = window_at(flats.cells, corner)
    proof window_is_loaded(level, flats.cells, view.left, view.top, corner)
    var wave = window_by(y => level[y] & ~undecided[y]), kept = [wave, [0; 64], [0; 64]]
    prove view.has_waves(wave, undecided, 0) and view.keeps(kept, 0)
    take_waves(edit wave, edit undecided, edit kept, view)
    after = middle_of(undecided)
    reached = rows_by(y => before[y] & ~after[y])
    last = middle_of(wave)
    prove view.reaches(reached)
        and Change { column, undecided: after }.is_right(flats, across, row)
        and is_last_wave(last, flats, column, row) by {
      unfold view.has_waves(wave, undecided, margin)
    }

    if tiles.is_empty(reached) {
      prove is_untouched(flats, column, row) by {
        prove view.reaches([0; 32])
        nothing_is_reached(view, column, row)
      }

      proof tile_is_skipped(flats, indexes, i, across, row, old words, words)
      continue
    }

    point_back(kept, reached, edit words.chunk(column, tile_words), view)
    proof tile_is_added(flats, indexes, i, across, row, old words, old_words, words)
    leap.changes.push(Change { column, undecided: after })
    if tiles.is_empty(last) {
      prove has_noted(leap.wave_size, leap.wave, near, flats, across, column, row)
      continue
    }

    spec (old_leap, old_near) = (leap, near)
    note_wave(last, column, row, across, edit leap, edit near)
    proof wave_is_noted(old_leap, leap, near, last, flats, across, column, row)
    prove every j in 0..i {
      has_noted(leap.wave_size, leap.wave, near, flats, across, indexes[j] - row * across, row)
    } by {
      notes_are_kept(old_leap, old_near, leap, near, flats, across, indexes[j] - row * across, row)
    }
  }

  spec noted = leap
  for list in near { leap.near.extend(list) }
  prove every k in 0..3 {
    every index in near[k] { leap.near.has(index) }
  }

  prove every index in indexes { leap.has_wave_in(flats, across, index - row * across, row) } by {
    notes_are_joined(noted, near, leap, flats, across, index - row * across, row)
  }

  leap
}

// Starts from the decided cells, and leaves the sixteenth wave. `kept` has the waves by their
// number modulo 3, which is enough to tell a cell's neighbors apart.
inline fn take_waves(
  edit wave: Window,
  edit undecided: Window,
  edit kept: [Window; 3],
  view: ProofOnly<View>,
) {
  spec is_start = view.has_waves(old wave, old undecided, 0) and view.keeps(old kept, 0)

  claim if is_start {
    view.has_waves(wave, undecided, margin) and view.keeps(kept, margin)
  }

  for number in 1..margin + 1 {
    invariant if is_start {
      view.has_waves(wave, undecided, number - 1) and view.keeps(kept, number - 1)
    }

    spec (last, waiting, before) = (wave, undecided, kept)
    wave = next_wave(wave, undecided)
    proof if is_start { wave_is_next(view, last, waiting, wave, number) }
    if masks.bitmask_x64(y => wave[y] != 0) == 0 {
      proof if is_start { waves_run_out(view, last, undecided, kept, wave, number) }
      return
    }

    undecided = window_by(y => undecided[y] & ~wave[y])
    edit sum = kept[number % 3]
    for y in 0..64 { sum[y] |= wave[y] }
    proof if is_start {
      wave_is_kept(view, last, waiting, before, wave, undecided, kept, number)
    }
  }
}

inline fn next_wave(wave: Window, undecided: Window) -> Window {
  claim is_spread(result, wave, undecided)

  wide = window_by(y => wave[y] | (wave[y] <<% 1) | (wave[y] >> 1))
  above = window_by(y => if y > 0 { wide[y - 1] } else { 0 })
  below = window_by(y => if y < 63 { wide[y + 1] } else { 0 })
  window_by(y => (above[y] | wide[y] | below[y]) & undecided[y])
}

// Points each cell that was reached at its first neighbor in the wave before its own.
inline fn point_back(kept: [Window; 3], reached: Rows, edit words: [u32], view: ProofOnly<View>) {
  require words.size == tile_words
  claim if view.keeps(kept, margin) and view.reaches(reached) {
    every y in 0..32 { view.has_leaped(row_in(old words, y), row_in(words, y), y) }
  }

  spec is_ready = view.keeps(kept, margin) and view.reaches(reached)
  here = [middle_of(kept[0]), middle_of(kept[1]), middle_of(kept[2])]
  var left = reached, sides = [[u32(0); 32]; 4]
  for k in 0..8 {
    invariant if is_ready { view.has_pointed(left, sides, k) }

    way = by_preference[k]
    (across, down) = (x_step(way), y_step(way))
    found = rows_by(y => {
      (row, shift) = (margin + y + down, margin + across)
      left[y]
        & ((here[1][y] & u32.wrap(kept[0][row] >> shift))
          | (here[2][y] & u32.wrap(kept[1][row] >> shift))
          | (here[0][y] & u32.wrap(kept[2][row] >> shift)))
    })

    spec (old_left, old_sides) = (left, sides)
    left = rows_by(y => left[y] & ~found[y])
    for side in 0..4 {
      invariant every done in 0..4 {
        every y in 0..32 {
          sides[done][y]
            == if done < side and (way >> done) & 1 != 0 {
              old_sides[done][y] | found[y]
            } else {
              old_sides[done][y]
            }
        }
      }

      if (way >> side) & 1 != 0 { sides[side] = rows_by(y => sides[side][y] | found[y]) }
    }

    proof if is_ready {
      way_is_tried(view, kept, old_left, old_sides, found, left, sides, k)
    }
  }

  for side in 0..4 {
    invariant every i in 0..tile_words {
      words[i]
        == if i < 32 * side { (old words)[i] | sides[i / 32][i % 32] } else { (old words)[i] }
    }

    for y in 0..32 { words[32 * side + y] |= sides[side][y] }
  }

  proof if is_ready { all_are_pointed(view, left, sides, old words, words) }
}

// `near` has a list for the row of tiles above, this row, and the row below. Each stays in order.
inline fn note_wave(
  last: Rows,
  column: Int,
  row: Int,
  across: Int,
  edit leap: Leap,
  edit near: [List<Int>; 3],
) {
  proved require every k in 0..3 { is_before(near[k], (row + k - 1) * across + column) }
  claim every k in 0..3 { is_before(near[k], (row + k - 1) * across + column + 1) }
  claim leap.changes == old leap.changes and adds_notes(old leap, old near, leap, near)
  claim notes_cells(last, column, row, across, old leap, leap, near)

  in_west = masks.bitmask_x32(y => last[y] & 0xffff != 0)
  in_east = masks.bitmask_x32(y => last[y] >> 16 != 0)
  prove every y in 0..32 {
    every x in 0..32 {
      not holds(last, x, y) or has_bit32(if x < 16 { in_west } else { in_east }, y)
    }
  }

  for k, rows in [u32(0xffff), 0xffff_ffff, 0xffff_0000] {
    invariant every j in k..3 { near[j] == (old near)[j] }
    invariant every j in 0..k {
      (old near)[j].is_prefix_of(near[j])
        and is_before(near[j], (row + j - 1) * across + column + 1)
        and notes_halves(near[j], (row + j - 1) * across + column, in_west, in_east, j)
    }

    if (in_west | in_east) & rows == 0 { continue }
    index = (row + k - 1) * across + column
    add_around(index, in_west & rows != 0, in_east & rows != 0, edit near[k])
  }

  leap.wave_size += tiles.count_of(last)
  if leap.wave_size >= narrow_wave { return }
  add_cells(last, column, row, edit leap.wave)
}

inline fn add_around(index: Int, has_west: Bool, has_east: Bool, edit near: List<Int>) {
  proved require is_before(near, index)
  claim (old near).is_prefix_of(near)
    and is_before(near, index + 1)
    and waves.lists_tile(near, index)
  claim (not has_west or waves.lists_tile(near, index - 1))
    and (not has_east or waves.lists_tile(near, index + 1))

  for next in index - Int(has_west)..=index + Int(has_east) {
    if next > (near.last() else -1) { near.push(next) }
  }
}

inline fn add_cells(cells: Rows, column: Int, row: Int, edit wave: List<Cell>) {
  claim (old wave).is_prefix_of(wave) and lists_cells(wave, cells, column, row)
  claim every cell in wave {
    (old wave).has(cell) or holds(cells, cell.x - 32 * column, cell.y - 32 * row)
  }

  for y, line in cells {
    for x in 0..32 {
      invariant every cell in wave {
        (old wave).has(cell) or holds(cells, cell.x - 32 * column, cell.y - 32 * row)
      }

      invariant every i in 0..x {
        not holds(cells, i, y) or lists_cell(wave, 32 * column + i, 32 * row + y)
      }

      if (line >> x) & 1 != 0 { wave.push(Cell { x: 32 * column + x, y: 32 * row + y }) }
    }
  }
}

inline fn window_at(cells: Bitmap, corner: Int) -> Window {
  claim is_loaded(result, cells, corner)

  window_by(y => cells.bytes.load_le64(corner + y * cells.stride))
}

inline fn middle_of(window: Window) -> Rows {
  claim every y in 0..32 {
    every x in 0..32 {
      holds(result, x, y) == is_set(window, margin + x, margin + y)
    }
  }

  rows_by(y => u32.wrap(window[margin + y] >> margin))
}

inline fn window_by(row: fn(masks.Lane64) -> u64) -> Window {
  var window = [u64(0); 64]
  for y in 0..64 { window[y] = row(y) }
  window
}
