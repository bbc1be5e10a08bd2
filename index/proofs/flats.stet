// Why a wave that's taken one cell at a time points each undecided neighbor into it, and leaves the
// whole of the next wave. waves.stet has the model.

part of flats

pub proof fn found_are_sound(grid: Grid, found: Forest, flats: Flats) {
  spec start = Crossing { forest: found, flats }

  require flats.are_found(grid, found)

  claim start.is_sound() and start.is_ranked()

  unfold Grid.is_first_way
  unfold Grid.is_undecided
  prove start.is_ranked_by(waves.Ranks { rows: [] })
}

proof fn all_tiles_cover(state: Crossing, tiles: [Int]) {
  require state.is_sound(), tiles.size == state.forest.tiles_across * state.forest.tiles_down
  require every i in 0..tiles.size { tiles[i] == i }
  claim state.is_covered_by(tiles)

  prove every x: Int {
    every y: Int {
      if waves.is_reached(state.flats, x, y) {
        tiles.has(forest.tile_number(state.forest.tiles_across, x, y))
      }
    }
  } by {
    if waves.is_reached(state.flats, x, y) {
      prove tiles[forest.tile_number(state.forest.tiles_across, x, y)]
        == forest.tile_number(state.forest.tiles_across, x, y)
    }
  }
}

spec fn is_seeded(before: Crossing, after: Crossing, seed: Cell) -> Bool {
  after.forest == before.forest
    and after.is_on_same_flats(before)
    and before.flats.undecided.has(seed.x, seed.y)
    and every x: Int {
      every y: Int {
        after.flats.undecided.has(x, y)
          == (before.flats.undecided.has(x, y) and not (x == seed.x and y == seed.y))
      }
    }
}

proof fn seed_starts_a_wave(before: Crossing, after: Crossing, seed: Cell, wave: [Cell]) {
  require before.is_sound(), before.is_ranked(), waves.is_whole_wave(before.flats, [])
  require is_seeded(before, after, seed), wave == [seed]
  claim after.is_sound() and after.is_ranked() and waves.is_whole_wave(after.flats, wave)

  prove every x: Int {
    every y: Int {
      if waves.is_on_front(after.flats, x, y) { x == seed.x and y == seed.y }
    }
  }
}

spec fn has_all_around(open: Int, flats: Flats, cell: Cell) -> Bool {
  0 <= open < 512 and every k in 0..9 {
    if flats.undecided.has(cell.x - 1 + k % 3, cell.y - 1 + k / 3) { has_bit(u64(open), k) }
  }
}

proof fn one_more_is_open(open: Int, around: Int, flats: Flats, wave: [Cell], i: Int) {
  require 0 <= i < wave.size, 0 <= open < 512, has_all_around(around, flats, wave[i])
  require every done in wave[..i] { has_all_around(open, flats, done) }
  claim every done in wave[..i + 1] { has_all_around(open | around, flats, done) }
}

// Whether the neighbor that would take a way to a cell is past needing one.
spec fn is_tried(flats: Flats, to: Cell, way: u8) -> Bool {
  not flats.undecided.has(to.x - x_step(way), to.y - y_step(way))
}

// The state while a wave is being taken. `next` has the cells that it's decided so far.
spec fn is_taking(start: Crossing, now: Crossing, next: [Cell]) -> Bool {
  now.advances(start)
    and (every cell in next {
      start.flats.undecided.has(cell.x, cell.y) and not now.flats.undecided.has(cell.x, cell.y)
    })
    and every x: Int {
      every y: Int {
        if start.flats.undecided.has(x, y) and not now.flats.undecided.has(x, y) {
          lists_cell(next, x, y)
        }
      }
    }
}

proof fn cell_is_taken(
  start: Crossing,
  before: Crossing,
  after: Crossing,
  next: [Cell],
  from: Cell,
  way: u8,
) {
  require start.is_sound(), is_taking(start, before, next), after.is_on_same_flats(before)
  require before.flats.undecided.has(from.x, from.y), ways.is_way(way)
  require waves.is_decided(start.flats, from.x + x_step(way), from.y + y_step(way))
  require every x: Int {
    every y: Int {
      after.flats.undecided.has(x, y)
        == (before.flats.undecided.has(x, y) and not (x == from.x and y == from.y))
    }
  }

  require every x: Int {
    every y: Int {
      after.forest.way(x, y)
        == if x == from.x and y == from.y { way } else { before.forest.way(x, y) }
    }
  }

  claim is_taking(start, after, next + [from])

  prove after.advances(start)
}

proof fn wave_is_taken(start: Crossing, after: Crossing, wave: [Cell], next: [Cell]) {
  require start.is_sound(), waves.is_whole_wave(start.flats, wave), is_taking(start, after, next)
  require every j in 0..8 {
    every to in wave { is_tried(after.flats, to, by_preference[j]) }
  }

  claim waves.is_whole_wave(after.flats, next)

  prove every to in wave { not waves.is_on_front(after.flats, to.x, to.y) } by {
    prove every j in 0..8 { is_tried(after.flats, to, by_preference[j]) }
  }

  prove every x: Int {
    every y: Int {
      if waves.is_on_front(after.flats, x, y) {
        start.flats.undecided.has(x, y) and not after.flats.undecided.has(x, y)
      }
    }
  } by {
    unfold waves.is_on_front(start.flats, x, y)
  }
}
