part of leaps

spec fn is_set(window: Window, x: Int, y: Int) -> Bool { 0 <= y < 64 and has_bit(window[y], x) }

// Where a window is on the flats, as they were before the leap.
spec data View { flats: Flats, left: Int, top: Int }

spec fn View.wave(self, x: Int, y: Int) -> Int { wave_of(@flats, @left + x, @top + y) }
spec fn View.waits(self, x: Int, y: Int) -> Bool { @flats.undecided.has(@left + x, @top + y) }

// A window can't see what comes in from outside, so it's only right that far in from its edges.
spec fn View.has_waves(self, wave: Window, undecided: Window, number: Int) -> Bool {
  opaque

  every y in number..64 - number {
    every x in number..64 - number {
      is_set(wave, x, y) == (@wave(x, y) == number)
        and is_set(undecided, x, y) == (@waits(x, y) and @wave(x, y) > number)
    }
  }
}

// The cells just around the tile may be wrong about the last wave, which none of them is asked for.
spec fn View.keeps(self, kept: [Window; 3], number: Int) -> Bool {
  opaque

  every y in 15..49 {
    every x in 15..49 {
      n = @wave(x, y)
      is_unsure = number == margin and n >= margin and not (16 <= x < 48 and 16 <= y < 48)
      is_set(kept[0], x, y) == (n <= number and n % 3 == 0)
        and (is_unsure or is_set(kept[1], x, y) == (n <= number and n % 3 == 1))
        and is_set(kept[2], x, y) == (n <= number and n % 3 == 2)
        and (not is_set(kept[1], x, y) or n <= number or @waits(x, y))
    }
  }
}

spec fn is_near(wave: Window, x: Int, y: Int) -> Bool {
  is_set(wave, x - 1, y) or is_set(wave, x, y) or is_set(wave, x + 1, y)
}

spec fn is_spread(next: Window, wave: Window, undecided: Window) -> Bool {
  every y in 0..64 {
    every x in 0..64 {
      is_set(next, x, y)
        == (is_set(undecided, x, y)
          and (is_near(wave, x, y - 1) or is_near(wave, x, y) or is_near(wave, x, y + 1)))
    }
  }
}

spec fn View.has_wave(self, wave: Window, number: Int) -> Bool {
  every y in number..64 - number {
    every x in number..64 - number { is_set(wave, x, y) == (@wave(x, y) == number) }
  }
}

proof fn wave_is_next(view: View, last: Window, undecided: Window, wave: Window, number: Int) {
  require 1 <= number <= margin, view.has_waves(last, undecided, number - 1)
  require is_spread(wave, last, undecided)
  claim view.has_wave(wave, number)

  unfold view.has_waves(last, undecided, number - 1)
  prove every y in number..64 - number {
    every x in number..64 - number { is_set(wave, x, y) == (view.wave(x, y) == number) }
  } by {
    waves.wave_follows_neighbors(view.flats, view.left + x, view.top + y)
  }
}

proof fn wave_is_kept(
  view: View,
  last: Window,
  waiting: Window,
  before: [Window; 3],
  wave: Window,
  undecided: Window,
  kept: [Window; 3],
  number: Int,
) {
  require 1 <= number <= margin,
    view.has_waves(last, waiting, number - 1),
    view.keeps(before, number - 1)
  require is_spread(wave, last, waiting), view.has_wave(wave, number)
  require every y in 0..64 { undecided[y] == waiting[y] & ~wave[y] }
  require every k in 0..3 {
    every y in 0..64 {
      kept[k][y] == if k == number % 3 { before[k][y] | wave[y] } else { before[k][y] }
    }
  }

  claim view.has_waves(wave, undecided, number) and view.keeps(kept, number)

  prove every k in 0..3 {
    every y in 0..64 {
      every x in 0..64 {
        is_set(kept[k], x, y)
          == (is_set(before[k], x, y) or (k == number % 3 and is_set(wave, x, y)))
      }
    }
  }

  unfold view.has_waves(last, waiting, number - 1)
  unfold view.keeps(before, number - 1)
}

// After a wave that's empty, so are the later ones.
proof fn none_is_later(view: View, number: Int, later: Int) {
  require 1 <= number <= later <= margin
  require every y in number..64 - number {
    every x in number..64 - number { view.wave(x, y) != number }
  }

  decreases later
  claim every y in later..64 - later {
    every x in later..64 - later { not number <= view.wave(x, y) <= later }
  } by {
    if later > number {
      none_is_later(view, number, later - 1)
      waves.wave_follows_neighbors(view.flats, view.left + x, view.top + y)
    }
  }
}

proof fn waves_run_out(
  view: View,
  last: Window,
  undecided: Window,
  kept: [Window; 3],
  wave: Window,
  number: Int,
) {
  require 1 <= number <= margin,
    view.has_waves(last, undecided, number - 1),
    view.keeps(kept, number - 1)
  require view.has_wave(wave, number), every y in 0..64 { wave[y] == 0 }
  claim view.has_waves(wave, undecided, margin) and view.keeps(kept, margin)

  none_is_later(view, number, margin)
  if number < margin { none_is_later(view, number, margin - 1) }
  unfold view.has_waves(last, undecided, number - 1)
  unfold view.keeps(kept, number - 1)
}

spec fn View.reaches(self, cells: Rows) -> Bool {
  every y in 0..32 {
    every x in 0..32 {
      holds(cells, x, y) == (0 < @wave(margin + x, margin + y) <= margin)
    }
  }
}

// Whether a cell's way before a leap and its way after are what the leap should leave.
spec fn has_leaped(flats: Flats, x: Int, y: Int, before: u8, after: u8) -> Bool {
  if is_reached(flats, x, y) {
    before != 0 or waves.leads_back(flats, x, y, after)
  } else {
    after == before
  }
}

spec fn row_has_leaped(flats: Flats, left: Int, y: Int, before: RowWays, after: RowWays) -> Bool {
  opaque

  every x in 0..32 { has_leaped(flats, left + x, y, before.way(x), after.way(x)) }
}

spec fn View.has_leaped(self, before: RowWays, after: RowWays, y: Int) -> Bool {
  row_has_leaped(@flats, @left + margin, @top + margin + y, before, after)
}

// Whether the kept waves say that the neighbor along a way is in the wave before a cell's.
spec fn follows(kept: [Window; 3], x: Int, y: Int, way: u8) -> Bool {
  (to_x, to_y) = (x + x_step(way), y + y_step(way))
  (is_set(kept[1], x, y) and is_set(kept[0], to_x, to_y))
    or (is_set(kept[2], x, y) and is_set(kept[1], to_x, to_y))
    or (is_set(kept[0], x, y) and is_set(kept[2], to_x, to_y))
}

spec fn View.leads_back(self, x: Int, y: Int, way: u8) -> Bool {
  opaque

  waves.leads_back(@flats, @left + x, @top + y, way)
}

proof fn kept_waves_are_enough(view: View, kept: [Window; 3], x: Int, y: Int, way: u8) {
  require view.keeps(kept, margin), 16 <= x < 48, 16 <= y < 48, ways.is_way(way)
  claim if 0 < view.wave(x, y) <= margin { follows(kept, x, y, way) == view.leads_back(x, y, way) }

  (to_x, to_y) = (x + x_step(way), y + y_step(way))
  waves.wave_follows_neighbors(view.flats, view.left + x, view.top + y)
  waves.wave_follows_neighbors(view.flats, view.left + to_x, view.top + to_y)
  prove if 0 < view.wave(x, y) <= margin {
    view.wave(to_x, to_y) >= view.wave(x, y) - 1
      and (not view.waits(to_x, to_y) or view.wave(to_x, to_y) <= view.wave(x, y) + 1)
  }

  unfold view.keeps(kept, margin)
}

spec fn way_at(sides: [Rows; 4], x: Int, y: Int) -> u8 {
  ways.way_of(
    holds(sides[0], x, y),
    holds(sides[1], x, y),
    holds(sides[2], x, y),
    holds(sides[3], x, y),
  )
}

// The state of `point_back` when it has tried the first `count` ways.
spec fn View.has_pointed(self, left: Rows, sides: [Rows; 4], count: Int) -> Bool {
  every y in 0..32 {
    every x in 0..32 {
      way = way_at(sides, x, y)
      if not 0 < @wave(margin + x, margin + y) <= margin {
        not holds(left, x, y) and way == 0
      } else if holds(left, x, y) {
        way == 0 and every k in 0..8 {
          k >= count or not @leads_back(margin + x, margin + y, by_preference[k])
        }
      } else {
        @leads_back(margin + x, margin + y, way)
      }
    }
  }
}

proof fn way_is_tried(
  view: View,
  kept: [Window; 3],
  old_left: Rows,
  old_sides: [Rows; 4],
  found: Rows,
  left: Rows,
  sides: [Rows; 4],
  k: Int,
) {
  require 0 <= k < 8, view.keeps(kept, margin), view.has_pointed(old_left, old_sides, k)
  require every y in 0..32 {
    every x in 0..32 {
      holds(found, x, y)
        == (holds(old_left, x, y) and follows(kept, margin + x, margin + y, by_preference[k]))
    }
  }

  require every y in 0..32 { left[y] == old_left[y] & ~found[y] }
  require every side in 0..4 {
    every y in 0..32 {
      sides[side][y]
        == if (by_preference[k] >> side) & 1 != 0 {
          old_sides[side][y] | found[y]
        } else {
          old_sides[side][y]
        }
    }
  }

  claim view.has_pointed(left, sides, k + 1)

  prove every y in 0..32 {
    every x in 0..32 {
      holds(found, x, y)
        == (holds(old_left, x, y) and view.leads_back(margin + x, margin + y, by_preference[k]))
    }
  } by {
    kept_waves_are_enough(view, kept, margin + x, margin + y, by_preference[k])
  }

  prove every y in 0..32 {
    every x in 0..32 {
      way_at(sides, x, y)
        == if holds(found, x, y) { by_preference[k] } else { way_at(old_sides, x, y) }
    }
  } by {
    cases k
  }
}

proof fn all_are_pointed(view: View, left: Rows, sides: [Rows; 4], before: [u32], after: [u32]) {
  require view.has_pointed(left, sides, 8), before.size == tile_words, after.size == tile_words
  require every i in 0..tile_words { after[i] == before[i] | sides[i / 32][i % 32] }
  claim every y in 0..32 { view.has_leaped(row_in(before, y), row_in(after, y), y) } by {
    prove every x in 0..32 {
      has_leaped(
        view.flats,
        view.left + margin + x,
        view.top + margin + y,
        row_in(before, y).way(x),
        row_in(after, y).way(x),
      )
    } by {
      waves.wave_follows_neighbors(view.flats, view.left + margin + x, view.top + margin + y)
      prove not holds(left, x, y) by {
        prove if holds(left, x, y) {
          every k in 0..8 {
            not waves.leads_back(
              view.flats,
              view.left + margin + x,
              view.top + margin + y,
              by_preference[k],
            )
          }
        }
      }

      prove if way_at(sides, x, y) == 0 { row_in(after, y).way(x) == row_in(before, y).way(x) }
      prove if row_in(before, y).way(x) == 0 { row_in(after, y).way(x) == way_at(sides, x, y) }
    }
  }
}
