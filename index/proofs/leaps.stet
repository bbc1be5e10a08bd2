// Why a leap, with each tile working alone in its window, points every cell that sixteen waves
// reach into an earlier wave, and finds where the next leap starts. waves.stet has the model.

part of leaps

spec fn is_set(window: Window, x: Int, y: Int) -> Bool { 0 <= y < 64 and has_bit(window[y], x) }

// Where a window is on the flats, as they were before the leap.
spec data View { flats: Flats, left: Int, top: Int }

spec fn View.wave(self, x: Int, y: Int) -> Int { wave_of(@flats, @left + x, @top + y) }
spec fn View.waits(self, x: Int, y: Int) -> Bool { @flats.undecided.has(@left + x, @top + y) }

// A window can't see what comes in from outside, so it's only right that far in from its edges.
spec fn View.has_waves(self, wave: Window, undecided: Window, number: Int) -> Bool {
  opaque

  every y in number..64 - number {
    every x in number..64 - number {
      is_set(wave, x, y) == (@wave(x, y) == number)
        and is_set(undecided, x, y) == (@waits(x, y) and @wave(x, y) > number)
    }
  }
}

// The cells just around the tile may be wrong about the last wave, which none of them is asked for.
spec fn View.keeps(self, kept: [Window; 3], number: Int) -> Bool {
  opaque

  every y in 15..49 {
    every x in 15..49 {
      n = @wave(x, y)
      is_unsure = number == margin and n >= margin and not (16 <= x < 48 and 16 <= y < 48)
      is_set(kept[0], x, y) == (n <= number and n % 3 == 0)
        and (is_unsure or is_set(kept[1], x, y) == (n <= number and n % 3 == 1))
        and is_set(kept[2], x, y) == (n <= number and n % 3 == 2)
        and (not is_set(kept[1], x, y) or n <= number or @waits(x, y))
    }
  }
}

spec fn is_near(wave: Window, x: Int, y: Int) -> Bool {
  is_set(wave, x - 1, y) or is_set(wave, x, y) or is_set(wave, x + 1, y)
}

spec fn is_spread(next: Window, wave: Window, undecided: Window) -> Bool {
  every y in 0..64 {
    every x in 0..64 {
      is_set(next, x, y)
        == (is_set(undecided, x, y)
          and (is_near(wave, x, y - 1) or is_near(wave, x, y) or is_near(wave, x, y + 1)))
    }
  }
}

spec fn View.has_wave(self, wave: Window, number: Int) -> Bool {
  every y in number..64 - number {
    every x in number..64 - number { is_set(wave, x, y) == (@wave(x, y) == number) }
  }
}

proof fn wave_is_next(view: View, last: Window, undecided: Window, wave: Window, number: Int) {
  require 1 <= number <= margin, view.has_waves(last, undecided, number - 1)
  require is_spread(wave, last, undecided)
  claim view.has_wave(wave, number)

  prove every y in number..64 - number {
    every x in number..64 - number { is_set(wave, x, y) == (view.wave(x, y) == number) }
  } by {
    waves.wave_follows_neighbors(view.flats, view.left + x, view.top + y)
  }
}

proof fn wave_is_kept(
  view: View,
  last: Window,
  waiting: Window,
  before: [Window; 3],
  wave: Window,
  undecided: Window,
  kept: [Window; 3],
  number: Int,
) {
  require 1 <= number <= margin,
    view.has_waves(last, waiting, number - 1),
    view.keeps(before, number - 1)
  require is_spread(wave, last, waiting), view.has_wave(wave, number)
  require every y in 0..64 { undecided[y] == waiting[y] & ~wave[y] }
  require every k in 0..3 {
    every y in 0..64 {
      kept[k][y] == if k == number % 3 { before[k][y] | wave[y] } else { before[k][y] }
    }
  }

  claim view.has_waves(wave, undecided, number) and view.keeps(kept, number)
}

// After a wave that's empty, so are the later ones.
proof fn none_is_later(view: View, number: Int, later: Int) {
  require 1 <= number <= later <= margin
  require every y in number..64 - number {
    every x in number..64 - number { view.wave(x, y) != number }
  }

  decreases later
  claim every y in later..64 - later {
    every x in later..64 - later { not number <= view.wave(x, y) <= later }
  } by {
    if later > number {
      none_is_later(view, number, later - 1)
      waves.wave_follows_neighbors(view.flats, view.left + x, view.top + y)
    }
  }
}

proof fn waves_run_out(
  view: View,
  last: Window,
  undecided: Window,
  kept: [Window; 3],
  wave: Window,
  number: Int,
) {
  require 1 <= number <= margin,
    view.has_waves(last, undecided, number - 1),
    view.keeps(kept, number - 1)
  require view.has_wave(wave, number), every y in 0..64 { wave[y] == 0 }
  claim view.has_waves(wave, undecided, margin) and view.keeps(kept, margin)

  none_is_later(view, number, margin)
  if number < margin { none_is_later(view, number, margin - 1) }
}

spec fn View.reaches(self, cells: Rows) -> Bool {
  every y in 0..32 {
    every x in 0..32 {
      holds(cells, x, y) == (0 < @wave(margin + x, margin + y) <= margin)
    }
  }
}

// Whether a cell's way before a leap and its way after are what the leap should leave.
spec fn has_leaped(flats: Flats, x: Int, y: Int, before: u8, after: u8) -> Bool {
  if is_reached(flats, x, y) {
    before != 0 or waves.leads_back(flats, x, y, after)
  } else {
    after == before
  }
}

spec fn row_has_leaped(flats: Flats, left: Int, y: Int, before: RowWays, after: RowWays) -> Bool {
  opaque

  every x in 0..32 { has_leaped(flats, left + x, y, before.way(x), after.way(x)) }
}

spec fn View.has_leaped(self, before: RowWays, after: RowWays, y: Int) -> Bool {
  row_has_leaped(@flats, @left + margin, @top + margin + y, before, after)
}

// Whether the kept waves say that the neighbor along a way is in the wave before a cell's.
spec fn follows(kept: [Window; 3], x: Int, y: Int, way: u8) -> Bool {
  (to_x, to_y) = (x + x_step(way), y + y_step(way))
  (is_set(kept[1], x, y) and is_set(kept[0], to_x, to_y))
    or (is_set(kept[2], x, y) and is_set(kept[1], to_x, to_y))
    or (is_set(kept[0], x, y) and is_set(kept[2], to_x, to_y))
}

spec fn View.leads_back(self, x: Int, y: Int, way: u8) -> Bool {
  opaque

  waves.leads_back(@flats, @left + x, @top + y, way)
}

proof fn kept_waves_are_enough(view: View, kept: [Window; 3], x: Int, y: Int, way: u8) {
  require view.keeps(kept, margin), 16 <= x < 48, 16 <= y < 48, ways.is_way(way)
  claim if 0 < view.wave(x, y) <= margin { follows(kept, x, y, way) == view.leads_back(x, y, way) }

  (to_x, to_y) = (x + x_step(way), y + y_step(way))
  waves.wave_follows_neighbors(view.flats, view.left + x, view.top + y)
  waves.wave_follows_neighbors(view.flats, view.left + to_x, view.top + to_y)
  prove if 0 < view.wave(x, y) <= margin {
    view.wave(to_x, to_y) >= view.wave(x, y) - 1
      and (not view.waits(to_x, to_y) or view.wave(to_x, to_y) <= view.wave(x, y) + 1)
  }
}

spec fn way_at(sides: [Rows; 4], x: Int, y: Int) -> u8 {
  ways.way_of(
    holds(sides[0], x, y),
    holds(sides[1], x, y),
    holds(sides[2], x, y),
    holds(sides[3], x, y),
  )
}

// The state of `point_back` when it has tried the first `count` ways.
spec fn View.has_pointed(self, left: Rows, sides: [Rows; 4], count: Int) -> Bool {
  every y in 0..32 {
    every x in 0..32 {
      way = way_at(sides, x, y)
      if not 0 < @wave(margin + x, margin + y) <= margin {
        not holds(left, x, y) and way == 0
      } else if holds(left, x, y) {
        way == 0 and every k in 0..8 {
          k >= count or not @leads_back(margin + x, margin + y, by_preference[k])
        }
      } else {
        @leads_back(margin + x, margin + y, way)
      }
    }
  }
}

proof fn way_is_tried(
  view: View,
  kept: [Window; 3],
  old_left: Rows,
  old_sides: [Rows; 4],
  found: Rows,
  left: Rows,
  sides: [Rows; 4],
  k: Int,
) {
  require 0 <= k < 8, view.keeps(kept, margin), view.has_pointed(old_left, old_sides, k)
  require every y in 0..32 {
    every x in 0..32 {
      holds(found, x, y)
        == (holds(old_left, x, y) and follows(kept, margin + x, margin + y, by_preference[k]))
    }
  }

  require every y in 0..32 { left[y] == old_left[y] & ~found[y] }
  require every side in 0..4 {
    every y in 0..32 {
      sides[side][y]
        == if (by_preference[k] >> side) & 1 != 0 {
          old_sides[side][y] | found[y]
        } else {
          old_sides[side][y]
        }
    }
  }

  claim view.has_pointed(left, sides, k + 1)

  prove every y in 0..32 {
    every x in 0..32 {
      holds(found, x, y)
        == (holds(old_left, x, y) and view.leads_back(margin + x, margin + y, by_preference[k]))
    }
  } by {
    kept_waves_are_enough(view, kept, margin + x, margin + y, by_preference[k])
  }

  prove every y in 0..32 {
    every x in 0..32 {
      way_at(sides, x, y)
        == if holds(found, x, y) { by_preference[k] } else { way_at(old_sides, x, y) }
    }
  }
}

proof fn all_are_pointed(view: View, left: Rows, sides: [Rows; 4], before: [u32], after: [u32]) {
  require view.has_pointed(left, sides, 8), before.size == tile_words, after.size == tile_words
  require every i in 0..tile_words { after[i] == before[i] | sides[i / 32][i % 32] }
  claim every y in 0..32 { view.has_leaped(row_in(before, y), row_in(after, y), y) } by {
    prove every x in 0..32 {
      has_leaped(
        view.flats,
        view.left + margin + x,
        view.top + margin + y,
        row_in(before, y).way(x),
        row_in(after, y).way(x),
      )
    } by {
      waves.wave_follows_neighbors(view.flats, view.left + margin + x, view.top + margin + y)
      prove not holds(left, x, y) by {
        prove if holds(left, x, y) {
          every k in 0..8 {
            not waves.leads_back(
              view.flats,
              view.left + margin + x,
              view.top + margin + y,
              by_preference[k],
            )
          }
        }
      }

      prove if way_at(sides, x, y) == 0 { row_in(after, y).way(x) == row_in(before, y).way(x) }
      prove if row_in(before, y).way(x) == 0 { row_in(after, y).way(x) == way_at(sides, x, y) }
    }
  }
}

spec fn has_shape(flats: Flats, across: Int) -> Bool {
  1 <= across < 1 << 32
    and flats.cells.stride == 4 * across + 4
    and flats.undecided.stride == 4 * across + 4
}

spec fn is_one_row(indexes: [Int], across: Int) -> Bool {
  indexes.size > 0
    and across >= 1
    and (every index in indexes { index >= 0 and index / across == indexes[0] / across })
    and every j in 0..indexes.size {
      every i in 0..j { indexes[i] < indexes[j] }
    }
}

spec fn is_loaded(window: Window, cells: Bitmap, corner: Int) -> Bool {
  every y in 0..64 {
    at = corner + y * cells.stride
    0 <= at <= cells.bytes.size - 8 and window[y] == cells.bytes.load_le64(at)
  }
}

proof fn window_is_loaded(window: Window, cells: Bitmap, left: Int, top: Int, corner: Int) {
  require cells.spans(left, top), cells.spans(left + 63, top), left % 8 == 0
  require corner == (top + margin) * cells.stride + (left + margin) / 8,
    is_loaded(window, cells, corner)
  claim every y in 0..64 {
    every x in 0..64 { is_set(window, x, y) == cells.has(left + x, top + y) }
  } by {
    bitmap.row_is_loaded(cells, left, top + y, corner + y * cells.stride)
  }
}

spec fn is_untouched(flats: Flats, column: Int, row: Int) -> Bool {
  every y in 0..32 {
    every x in 0..32 { not is_reached(flats, 32 * column + x, 32 * row + y) }
  }
}

proof fn nothing_is_reached(view: View, column: Int, row: Int) {
  require view.reaches([0; 32]), view.left == 32 * column - margin, view.top == 32 * row - margin
  claim is_untouched(view.flats, column, row)
}

// Whether the tile whose words start at an index has leaped.
spec fn tile_has_leaped(
  flats: Flats,
  column: Int,
  row: Int,
  before: [u32],
  after: [u32],
  at: Int,
) -> Bool {
  every y in 0..32 {
    row_has_leaped(flats, 32 * column, 32 * row + y, row_in(before, at + y), row_in(after, at + y))
  }
}

// The words start at a row of tiles. Those that are listed have leaped, and the rest are the same.
spec fn tiles_have_leaped(
  flats: Flats,
  indexes: [Int],
  across: Int,
  row: Int,
  before: [u32],
  after: [u32],
) -> Bool {
  after.size == before.size
    and (every i in 0..after.size {
      indexes.has(row * across + i / tile_words) or after[i] == before[i]
    })
    and every index in indexes {
      tile_has_leaped(
        flats,
        index - row * across,
        row,
        before,
        after,
        (index - row * across) * tile_words,
      )
    }
}

spec fn row_of_tiles_has_leaped(
  flats: Flats,
  indexes: [Int],
  across: Int,
  before: [u32],
  after: [u32],
) -> Bool {
  opaque

  indexes.size > 0
    and across >= 1
    and tiles_have_leaped(flats, indexes, across, indexes[0] / across, before, after)
}

proof fn tile_is_skipped(
  flats: Flats,
  indexes: [Int],
  i: Int,
  across: Int,
  row: Int,
  start: [u32],
  words: [u32],
) {
  require is_one_row(indexes, across), 0 <= i < indexes.size, row == indexes[0] / across
  require tiles_have_leaped(flats, indexes[..i], across, row, start, words)
  require is_untouched(flats, indexes[i] - row * across, row)
  claim tiles_have_leaped(flats, indexes[..i + 1], across, row, start, words)
}

proof fn tile_is_added(
  flats: Flats,
  indexes: [Int],
  i: Int,
  across: Int,
  row: Int,
  start: [u32],
  before: [u32],
  after: [u32],
) {
  spec column = indexes[i] - row * across
  spec at = column * tile_words

  require is_one_row(indexes, across), 0 <= i < indexes.size, row == indexes[0] / across

  require tiles_have_leaped(flats, indexes[..i], across, row, start, before)
  require after.size == before.size, 0 <= at <= after.size - tile_words
  require every j in 0..after.size { at <= j < at + tile_words or after[j] == before[j] }
  require tile_has_leaped(
    flats,
    column,
    row,
    before[at..at + tile_words],
    after[at..at + tile_words],
    0,
  )

  claim tiles_have_leaped(flats, indexes[..i + 1], across, row, start, after)
}

spec fn Change.is_right(self, flats: Flats, across: Int, row: Int) -> Bool {
  opaque

  0 <= @column < across and every y in 0..32 {
    every x in 0..32 {
      holds(@undecided, x, y) == waves.remains(flats, 32 * @column + x, 32 * row + y)
    }
  }
}

spec fn has_change(changes: [Change], flats: Flats, column: Int, row: Int) -> Bool {
  is_untouched(flats, column, row) or any change in changes { change.column == column }
}

spec fn is_last_wave(cells: Rows, flats: Flats, column: Int, row: Int) -> Bool {
  every y in 0..32 {
    every x in 0..32 {
      holds(cells, x, y) == (wave_of(flats, 32 * column + x, 32 * row + y) == margin)
    }
  }
}

spec fn has_last_wave(flats: Flats) -> Bool {
  any x: Int {
    any y: Int { wave_of(flats, x, y) == margin }
  }
}

// Whether the tiles around an index can be added to a list without missing one.
spec fn is_before(near: [Int], index: Int) -> Bool {
  near.size == 0
    or near[near.size - 1] < index
    or (near[near.size - 1] == index and waves.lists_tile(near, index - 1))
}

// Whether a leap from a tile's line reaches the row of tiles above, its own row, or the row below.
spec fn is_in_reach(y: Int, k: Int) -> Bool { k == 1 or (k == 0) == (y < 16) }

spec fn notes_halves(near: [Int], index: Int, in_west: u32, in_east: u32, k: Int) -> Bool {
  every y in 0..32 {
    if is_in_reach(y, k) {
      (not has_bit32(in_west, y)
          or (waves.lists_tile(near, index - 1) and waves.lists_tile(near, index)))
        and (not has_bit32(in_east, y)
          or (waves.lists_tile(near, index) and waves.lists_tile(near, index + 1)))
    }
  }
}

// Whether the lists have the tiles around cell (x, y) of a tile.
spec fn is_surrounded(
  near: [List<Int>; 3],
  across: Int,
  column: Int,
  row: Int,
  x: Int,
  y: Int,
) -> Bool {
  west = column - Int(x < 16)
  every k in 0..3 {
    index = (row + k - 1) * across + west
    not is_in_reach(y, k)
      or (waves.lists_tile(near[k], index) and waves.lists_tile(near[k], index + 1))
  }
}

spec fn lists_cells(wave: [Cell], cells: Rows, column: Int, row: Int) -> Bool {
  every y in 0..32 {
    every x in 0..32 {
      not holds(cells, x, y) or lists_cell(wave, 32 * column + x, 32 * row + y)
    }
  }
}

spec fn adds_notes(
  old_leap: Leap,
  old_near: [List<Int>; 3],
  leap: Leap,
  near: [List<Int>; 3],
) -> Bool {
  leap.wave_size >= old_leap.wave_size
    and old_leap.wave.is_prefix_of(leap.wave)
    and every k in 0..3 { old_near[k].is_prefix_of(near[k]) }
}

spec fn notes_cells(
  last: Rows,
  column: Int,
  row: Int,
  across: Int,
  old_leap: Leap,
  leap: Leap,
  near: [List<Int>; 3],
) -> Bool {
  (leap.wave_size >= narrow_wave or lists_cells(leap.wave, last, column, row))
    and (every cell in leap.wave {
      old_leap.wave.has(cell) or holds(last, cell.x - 32 * column, cell.y - 32 * row)
    })
    and every y in 0..32 {
      every x in 0..32 {
        not holds(last, x, y) or is_surrounded(near, across, column, row, x, y)
      }
    }
}

spec fn has_noted(
  wave_size: Int,
  wave: [Cell],
  near: [List<Int>; 3],
  flats: Flats,
  across: Int,
  column: Int,
  row: Int,
) -> Bool {
  every y in 0..32 {
    every x in 0..32 {
      if wave_of(flats, 32 * column + x, 32 * row + y) == margin {
        is_surrounded(near, across, column, row, x, y)
          and (wave_size >= narrow_wave or lists_cell(wave, 32 * column + x, 32 * row + y))
      }
    }
  }
}

proof fn wave_is_noted(
  old_leap: Leap,
  leap: Leap,
  near: [List<Int>; 3],
  last: Rows,
  flats: Flats,
  across: Int,
  column: Int,
  row: Int,
) {
  require notes_cells(last, column, row, across, old_leap, leap, near),
    is_last_wave(last, flats, column, row)
  require every cell in old_leap.wave { wave_of(flats, cell.x, cell.y) == margin }
  require not every y in 0..32 { last[y] == 0 }
  require 0 <= column < 1 << 32, 0 <= row < 1 << 57
  claim has_noted(leap.wave_size, leap.wave, near, flats, across, column, row)
  claim every cell in leap.wave { wave_of(flats, cell.x, cell.y) == margin }
  claim has_last_wave(flats)

  if last.find_where(line => line != 0) is some(y) {
    prove holds(last, last[y].trailing_zeros(), y)
  }
}

proof fn notes_are_kept(
  old_leap: Leap,
  old_near: [List<Int>; 3],
  leap: Leap,
  near: [List<Int>; 3],
  flats: Flats,
  across: Int,
  column: Int,
  row: Int,
) {
  require adds_notes(old_leap, old_near, leap, near)
  require has_noted(old_leap.wave_size, old_leap.wave, old_near, flats, across, column, row)
  claim has_noted(leap.wave_size, leap.wave, near, flats, across, column, row)
}

spec fn Leap.has_wave_in(self, flats: Flats, across: Int, column: Int, row: Int) -> Bool {
  opaque

  every y in 32 * row..32 * row + 32 {
    every x in 32 * column..32 * column + 32 {
      if wave_of(flats, x, y) == margin {
        waves.surrounds(@near, across, x, y)
          and (@wave_size >= narrow_wave or lists_cell(@wave, x, y))
      }
    }
  }
}

proof fn notes_are_joined(
  noted: Leap,
  near: [List<Int>; 3],
  leap: Leap,
  flats: Flats,
  across: Int,
  column: Int,
  row: Int,
) {
  require has_noted(noted.wave_size, noted.wave, near, flats, across, column, row)
  require leap.wave == noted.wave, leap.wave_size == noted.wave_size
  require every k in 0..3 {
    every index in near[k] { leap.near.has(index) }
  }

  claim leap.has_wave_in(flats, across, column, row)

  prove every y in 32 * row..32 * row + 32 {
    every x in 32 * column..32 * column + 32 {
      if wave_of(flats, x, y) == margin {
        waves.surrounds(leap.near, across, x, y)
          and (leap.wave_size >= narrow_wave or lists_cell(leap.wave, x, y))
      }
    }
  } by {
    (i, j) = (x - 32 * column, y - 32 * row)
    prove if wave_of(flats, x, y) == margin { is_surrounded(near, across, column, row, i, j) }
    prove (x - 16).floor_div(32) == column - Int(i < 16)
      and (x + 16).floor_div(32) == column + Int(i >= 16)
  }
}

spec fn Leap.is_right(self, flats: Flats, indexes: [Int], across: Int) -> Bool {
  if indexes.size == 0 or across < 1 { return false }
  row = indexes[0] / across
  (every change in @changes { change.is_right(flats, across, row) })
    and (every index in indexes { has_change(@changes, flats, index - row * across, row) })
    and (every index in indexes { @has_wave_in(flats, across, index - row * across, row) })
    and (every cell in @wave { wave_of(flats, cell.x, cell.y) == margin })
    and (@wave_size == 0 or (@wave_size > 0 and has_last_wave(flats)))
}

spec fn is_ascending(indexes: [Int]) -> Bool {
  every j in 0..indexes.size {
    every i in 0..j { indexes[i] < indexes[j] }
  }
}

spec fn are_tiles_of(found: Forest, indexes: [Int]) -> Bool {
  is_ascending(indexes)
    and every index in indexes { 0 <= index < found.tiles_across * found.tiles_down }
}

proof fn cover_is_kept(state: Crossing, listed: [Int], active: [Int]) {
  require state.is_sound(), state.is_covered_by(listed)
  require every index in listed {
    if 0 <= index < state.forest.tiles_across * state.forest.tiles_down { active.has(index) }
  }

  claim state.is_covered_by(active)

  prove every x: Int {
    every y: Int {
      if is_reached(state.flats, x, y) {
        active.has(forest.tile_number(state.forest.tiles_across, x, y))
      }
    }
  }
}

spec fn is_leap(before: Crossing, after: Crossing) -> Bool {
  after.is_on_same_flats(before)
    and (every x: Int {
      every y: Int {
        has_leaped(before.flats, x, y, before.forest.way(x, y), after.forest.way(x, y))
      }
    })
    and every x: Int {
      every y: Int {
        after.flats.undecided.has(x, y) == waves.remains(before.flats, x, y)
      }
    }
}

proof fn last_wave_is_the_front(before: Crossing, after: Crossing) {
  require before.is_sound(), is_leap(before, after)
  claim every x: Int {
    every y: Int {
      if waves.is_on_front(after.flats, x, y) { wave_of(before.flats, x, y) == margin }
    }
  } by {
    prove every down in -1..2 {
      every across in -1..2 {
        if waves.remains(before.flats, x + across, y + down) {
          wave_of(before.flats, x, y) >= margin
        }
      }
    } by {
      waves.wave_follows_neighbors(before.flats, x + across, y + down)
    }
  }
}

spec fn Leap.has_cell_of_wave(self, across: Int, x: Int, y: Int) -> Bool {
  waves.surrounds(@near, across, x, y) and (@wave_size >= narrow_wave or lists_cell(@wave, x, y))
}

spec fn have_last_wave(state: Crossing, leaps: [Leap]) -> Bool {
  (every leap in leaps {
    leap.wave_size == 0 or (leap.wave_size > 0 and has_last_wave(state.flats))
  })
    and (every leap in leaps {
      every cell in leap.wave { wave_of(state.flats, cell.x, cell.y) == margin }
    })
    and every x: Int {
      every y: Int {
        if wave_of(state.flats, x, y) == margin {
          any leap in leaps { leap.has_cell_of_wave(state.forest.tiles_across, x, y) }
        }
      }
    }
}

proof fn narrow_wave_is_whole(before: Crossing, after: Crossing, leaps: [Leap], wave: [Cell]) {
  require before.is_sound(), is_leap(before, after), have_last_wave(before, leaps)
  require leaps.sum(leap => leap.wave_size) < narrow_wave, wave == leaps.flat_map(leap => leap.wave)
  claim waves.is_whole_wave(after.flats, wave)

  last_wave_is_the_front(before, after)
  prove every leap in leaps { leap.wave_size < narrow_wave }
  prove every leap in leaps {
    every cell in leap.wave { wave.has(cell) }
  }

  prove every cell in wave { wave_of(before.flats, cell.x, cell.y) == margin }
}

proof fn wide_wave_goes_on(before: Crossing, after: Crossing, leaps: [Leap], active: [Int]) {
  require before.is_sound(), after.is_sound(), is_leap(before, after), have_last_wave(before, leaps)
  require leaps.sum(leap => leap.wave_size) > 0, active == leaps.flat_map(leap => leap.near)
  claim after.is_covered_by(active) and after.undecided_count() < before.undecided_count()

  last_wave_is_the_front(before, after)
  prove every leap in leaps {
    every index in leap.near { active.has(index) }
  }

  waves.surrounding_covers(after, active)
  waves.fewer_are_undecided(before, after)
}

spec fn are_rows_of(groups: [[Int]], indexes: [Int], across: Int) -> Bool {
  across >= 1
    and (every group in groups { is_one_row(group, across) })
    and (every group in groups {
      every index in group { indexes.has(index) }
    })
    and (every index in indexes {
      any group in groups { group.has(index) }
    })
    and every j in 0..groups.size {
      every i in 0..j { groups[i][0] / across < groups[j][0] / across }
    }
}

proof fn rows_are_grouped(indexes: [Int], across: Int) {
  require across >= 1, is_ascending(indexes), every index in indexes { index >= 0 }
  claim are_rows_of(indexes.chunks_by(index => index / across), indexes, across)
}

spec fn are_row_numbers(rows: [Int], groups: [[Int]], found: Forest) -> Bool {
  rows.size == groups.size + 1
    and rows[groups.size] == found.tiles_down
    and every k in 0..groups.size {
      groups[k].size > 0 and rows[k] == groups[k][0] / found.tiles_across
    }
}

proof fn rows_ascend(found: Forest, active: [Int], groups: [[Int]], rows: [Int]) {
  require are_tiles_of(found, active),
    are_rows_of(groups, active, found.tiles_across),
    are_row_numbers(rows, groups, found)
  claim is_ascending(rows) and every row in rows { 0 <= row <= found.tiles_down }
}

spec fn parts_have_leaped(start: Crossing, words: [u32], groups: [[Int]], starts: [Int]) -> Bool {
  before = start.forest.words
  starts.size == groups.size + 1
    and words.size == before.size
    and 0 <= starts[0] <= words.size
    and (every i in 0..starts[0] { words[i] == before[i] })
    and every k in 0..groups.size {
      (from, to) = (starts[k], starts[k + 1])
      0 <= from <= to <= words.size
        and row_of_tiles_has_leaped(
          start.flats,
          groups[k],
          start.forest.tiles_across,
          before[from..to],
          words[from..to],
        )
    }
}

// The part that a row of tiles is in, or -1 if it's before the first.
spec fn part_of(rows: [Int], row: Int) -> Int {
  claim -1 <= result < rows.size
  claim result == -1 or rows[result] <= row
  claim every k in result + 1..rows.size { row < rows[k] }

  if rows.size == 0 { return -1 }
  if rows[rows.size - 1] <= row { rows.size - 1 } else { part_of(rows[..rows.size - 1], row) }
}

spec fn is_split(start: Crossing, active: [Int], groups: [[Int]], rows: [Int]) -> Bool {
  start.is_sound()
    and start.is_covered_by(active)
    and are_rows_of(groups, active, start.forest.tiles_across)
    and are_row_numbers(rows, groups, start.forest)
    and is_ascending(rows)
    and every row in rows { 0 <= row <= start.forest.tiles_down }
}

// A cell that's reached is in a tile that its own part lists.
proof fn part_has_tile(
  start: Crossing,
  active: [Int],
  groups: [[Int]],
  rows: [Int],
  x: Int,
  y: Int,
) {
  spec k = part_of(rows, y / 32)
  spec tile = forest.tile_number(start.forest.tiles_across, x, y)

  require is_split(start, active, groups, rows), start.forest.spans(x, y)

  claim k < groups.size
  claim if is_reached(start.flats, x, y) { k >= 0 and groups[k].has(tile) }
  claim if k >= 0 and groups[k].has(tile) { rows[k] == y / 32 }

  forest.divides_back(y / 32, start.forest.tiles_across, x / 32)
  prove every j in 0..groups.size {
    if groups[j].has(tile) { rows[j] == y / 32 and j == k }
  }
}

proof fn way_has_leaped(
  start: Crossing,
  after: Forest,
  active: [Int],
  groups: [[Int]],
  rows: [Int],
  starts: [Int],
  x: Int,
  y: Int,
) {
  spec across = start.forest.tiles_across

  require is_split(start, active, groups, rows),
    parts_have_leaped(start, after.words, groups, starts)
  require after.width == start.forest.width,
    after.height == start.forest.height,
    start.forest.spans(x, y)
  require every k in 0..rows.size { starts[k] == rows[k] * across * tile_words }

  claim has_leaped(start.flats, x, y, start.forest.way(x, y), after.way(x, y))

  part_has_tile(start, active, groups, rows, x, y)
  (k, tile) = (part_of(rows, y / 32), forest.tile_number(across, x, y))
  (before, at) = (start.forest.words, tile * tile_words + y % 32)
  after.tile_is_stored(x, y)
  prove tile * tile_words + tile_words <= starts[k + 1]
  if k >= 0 {
    forest.rows_are_in_order(across, rows[k], y / 32)
    (from, to) = (starts[k], starts[k + 1])
    (old_part, part) = (before[from..to], after.words[from..to])
    prove tiles_have_leaped(start.flats, groups[k], across, rows[k], old_part, part)
    prove row_in(old_part, at - from) == row_in(before, at)
      and row_in(part, at - from) == row_in(after.words, at)
    if groups[k].has(tile) {
      prove tile_has_leaped(start.flats, x / 32, y / 32, old_part, part, x / 32 * tile_words)
    }
  }
}

proof fn ways_have_leaped(
  start: Crossing,
  after: Forest,
  active: [Int],
  groups: [[Int]],
  rows: [Int],
  starts: [Int],
) {
  require is_split(start, active, groups, rows),
    parts_have_leaped(start, after.words, groups, starts)
  require after.width == start.forest.width, after.height == start.forest.height
  require every k in 0..rows.size {
    starts[k] == rows[k] * start.forest.tiles_across * tile_words
  }

  claim every x: Int {
    every y: Int {
      has_leaped(start.flats, x, y, start.forest.way(x, y), after.way(x, y))
    }
  } by {
    if after.spans(x, y) {
      way_has_leaped(start, after, active, groups, rows, starts, x, y)
    }
  }
}

// Whether a part of a bitmap has each change's cells, and is otherwise the same.
spec fn has_changes(before: [u8], after: [u8], changes: [Change], stride: Int) -> Bool {
  opaque

  stride > 0 and after.size == before.size and every i in 0..after.size {
    is_changed(after[i], before[i], changes, i % stride - margin / 8, i / stride)
  }
}

// The same for one byte, which is byte `i` of a line of the map.
spec fn is_changed(after: u8, before: u8, changes: [Change], i: Int, y: Int) -> Bool {
  if 0 <= y < 32 and i >= 0 and any change in changes { change.column == i / 4 } {
    any change in changes {
      change.column == i / 4 and after == byte_of(change.undecided[y], i % 4)
    }
  } else {
    after == before
  }
}

spec fn byte_of(word: u32, k: Int) -> u8 {
  require 0 <= k < 4
  claim every bit in 0..8 { has_bit(result, bit) == has_bit32(word, 8 * k + bit) }

  u8.wrap(word >> (8 * k))
}

spec fn has_lines(before: [u8], after: [u8], change: Change, stride: Int, count: Int) -> Bool {
  stride > 0 and count <= 32 and after.size == before.size and every at in 0..after.size {
    (i, y) = (at % stride - margin / 8, at / stride)
    after[at]
      == if y < count and i >= 0 and i / 4 == change.column {
        byte_of(change.undecided[y], i % 4)
      } else {
        before[at]
      }
  }
}

spec fn parts_have_changes(before: Bitmap, after: Bitmap, rows: [Int], leaps: [Leap]) -> Bool {
  stride = before.stride
  rows.size == leaps.size + 1
    and after.stride == stride
    and after.bytes.size == before.bytes.size
    and (every i in 0..after.bytes.size {
      (32 * rows[0] + margin) * stride <= i < (32 * rows[leaps.size] + margin) * stride
        or after.bytes[i] == before.bytes[i]
    })
    and every k in 0..leaps.size {
      (from, to) = ((32 * rows[k] + margin) * stride, (32 * rows[k + 1] + margin) * stride)
      0 <= from <= to <= after.bytes.size
        and has_changes(before.bytes[from..to], after.bytes[from..to], leaps[k].changes, stride)
    }
}

proof fn cell_is_stored(
  start: Crossing,
  after: Bitmap,
  active: [Int],
  groups: [[Int]],
  rows: [Int],
  leaps: [Leap],
  x: Int,
  y: Int,
) {
  require is_split(start, active, groups, rows),
    parts_have_changes(start.flats.undecided, after, rows, leaps)
  require every k in 0..groups.size {
    leaps[k].is_right(start.flats, groups[k], start.forest.tiles_across)
  }

  require after.spans(x, y), x < 1 << 60, y < 1 << 60
  claim after.has(x, y) == waves.remains(start.flats, x, y)

  (before, stride, across) = (start.flats.undecided, after.stride, start.forest.tiles_across)
  (k, i) = (part_of(rows, y.floor_div(32)), (x + margin) / 8)
  at = (y + margin) * stride + i
  if start.forest.spans(x, y) { part_has_tile(start, active, groups, rows, x, y) }
  unfold after.has(x, y)
  if k < 0 or k == groups.size {
    prove after.has(x, y) == before.has(x, y)
  } else {
    line = y - 32 * rows[k]
    forest.rows_are_in_order(stride, y + margin, 32 * rows[k + 1] + margin)
    forest.divides_back(line, stride, i)
    byte_is_stored(
      start.flats,
      leaps[k].changes,
      across,
      rows[k],
      before.bytes[at],
      after.bytes[at],
      x,
      y,
    )
  }
}

proof fn byte_is_stored(
  flats: Flats,
  changes: [Change],
  across: Int,
  row: Int,
  before: u8,
  after: u8,
  x: Int,
  y: Int,
) {
  require x + margin >= 0,
    y >= 32 * row,
    is_changed(after, before, changes, (x + margin) / 8 - 2, y - 32 * row)
  require has_bit(before, (x + margin) % 8) == flats.undecided.has(x, y)
  require every change in changes { change.is_right(flats, across, row) }
  require if is_reached(flats, x, y) {
    x >= 0 and y < 32 * row + 32 and has_change(changes, flats, x / 32, row)
  }

  claim has_bit(after, (x + margin) % 8) == waves.remains(flats, x, y)
}

proof fn changes_are_stored(
  start: Crossing,
  after: Bitmap,
  active: [Int],
  groups: [[Int]],
  rows: [Int],
  leaps: [Leap],
) {
  require is_split(start, active, groups, rows),
    parts_have_changes(start.flats.undecided, after, rows, leaps)
  require every k in 0..groups.size {
    leaps[k].is_right(start.flats, groups[k], start.forest.tiles_across)
  }

  claim every x: Int {
    every y: Int { after.has(x, y) == waves.remains(start.flats, x, y) }
  } by {
    if after.spans(x, y) and y < 1 << 60 {
      cell_is_stored(start, after, active, groups, rows, leaps, x, y)
    }
  }

  claim have_last_wave(start, leaps) by {
    prove every x: Int {
      every y: Int {
        if wave_of(start.flats, x, y) == margin {
          any leap in leaps { leap.has_cell_of_wave(start.forest.tiles_across, x, y) }
        }
      }
    } by {
      if wave_of(start.flats, x, y) == margin {
        part_has_tile(start, active, groups, rows, x, y)
        leap = leaps[part_of(rows, y / 32)]
        prove leap.has_wave_in(start.flats, start.forest.tiles_across, x / 32, y / 32)
      }
    }
  }
}
