// Decides where each cell goes that has no lower neighbor.
//
// Two such cells that touch are level with each other, so together they form flats. Ways spread
// across a flat in waves. Each cell points into the wave before its own, which is why a descent
// can't loop. The waves start from three places, in this order:
//
// 1. The cells beside a flat that are as high and have a way down. The flats that those waves never
//    reach are *closed*, and each gathers at one cell, where its descents end.
// 2. A closed flat's first cell on the map's edge, in reading order.
// 3. A closed flat's first cell, if it has none on the edge.

part proofs/flats

import ./bitmap { Bitmap }
import ./forest { Cell, Forest, lists_cell }
import ./grid { Grid }
import ./leaps
import ./proofs/waves { Crossing }
import ./ways { by_preference, x_step, y_step }

// `cells` is all that have no lower neighbor, and `undecided` is those that no wave has reached.
pub data Flats { cells: Bitmap, undecided: Bitmap }

pub spec fn Flats.fit(self, forest: Forest) -> Bool {
  @cells.fits(forest.tiles_across, forest.tiles_down)
    and @undecided.fits(forest.tiles_across, forest.tiles_down)
}

// Whether they're the grid's, and the forest has all of its other ways.
pub spec fn Flats.are_found(self, grid: Grid, forest: Forest) -> Bool {
  forest.width == grid.width
    and forest.height == grid.height
    and @fit(forest)
    and (every x: Int {
      every y: Int { grid.is_first_way(x, y, forest.way(x, y)) }
    })
    and (every x: Int {
      every y: Int { @cells.has(x, y) == grid.is_level(x, y) }
    })
    and (every x: Int {
      every y: Int { @undecided.has(x, y) == grid.is_undecided(x, y) }
    })
}

// The first wave has to have its ways already.
pub fn cross_flats(edit forest: Forest, edit flats: Flats) {
  spec start = Crossing { forest: old forest, flats: old flats }

  proved require start.is_sound() and start.is_ranked()
  claim Crossing { forest, flats }.completes(start)

  spread_from_ways_down(edit forest, edit flats)
  spec drained = Crossing { forest, flats }
  gather_on_edge(edit forest, edit flats)
  spec inland = Crossing { forest, flats }
  gather_inland(edit forest, edit flats)

  // These are the two states that the claim says there are.
  prove Crossing { forest, flats }.completes_by(start, drained, inland)
}

// Crosses every flat that has a way down, so that only the closed ones are left undecided.
fn spread_from_ways_down(edit forest: Forest, edit flats: Flats) {
  spec start = Crossing { forest: old forest, flats: old flats }

  proved require start.is_sound() and start.is_ranked()
  claim Crossing { forest, flats }.is_at_rest() and Crossing { forest, flats }.extends(start)

  all_tiles = List.filled_by(forest.tile_count(), i => i)
  proof all_tiles_cover(start, all_tiles)
  var wave = leaps.leap_while_wide(edit forest, edit flats, all_tiles), next_wave = List<Cell>()
  spec leaped = Crossing { forest, flats }
  spread(edit forest, edit flats, edit wave, edit next_wave)
  proof waves.extensions_add_up(start, leaped, Crossing { forest, flats })
}

// Gathers each closed flat that reaches the map's edge at its first cell there.
fn gather_on_edge(edit forest: Forest, edit flats: Flats) {
  spec start = Crossing { forest: old forest, flats: old flats }

  proved require start.is_at_rest()
  claim Crossing { forest, flats }.is_at_rest()
  claim Crossing { forest, flats }.gathers_on_edge(start, Cell { x: 0, y: forest.height })

  var edge = Cell { x: 0, y: 0 }, wave = List<Cell>(), next_wave = List<Cell>()
  while edge.y < forest.height {
    spec before = Crossing { forest, flats }

    invariant 0 <= edge.x < forest.width and edge.y >= 0 and forest.is_on_edge(edge.x, edge.y)
    invariant before.is_at_rest() and wave.is_empty() and before.gathers_on_edge(start, edge)
    decreases (forest.height - edge.y, forest.width - edge.x)

    gather_at(edge, edit forest, edit flats, edit wave, edit next_wave)
    edge = next_on_edge(forest, edge)
  }
}

// Gathers each closed flat that's left at its first cell.
fn gather_inland(edit forest: Forest, edit flats: Flats) {
  spec start = Crossing { forest: old forest, flats: old flats }

  proved require start.is_at_rest()
  claim Crossing { forest, flats }.is_at_rest() and Crossing { forest, flats }.gathers(start)

  var from = 0, wave = List<Cell>(), next_wave = List<Cell>()
  while flats.undecided.first_from(from) is some(cell) {
    spec before = Crossing { forest, flats }

    invariant before.is_at_rest() and wave.is_empty() and before.gathers(start)
    decreases before.undecided_count()

    from = flats.undecided.index_of(cell.x, cell.y)
    gather_at(cell, edit forest, edit flats, edit wave, edit next_wave)
    proof waves.fewer_are_undecided(before, Crossing { forest, flats })
  }
}

// Goes through the cells on the map's edge in reading order, and then past the last row.
fn next_on_edge(forest: Forest, cell: Cell) -> Cell {
  if cell.x == forest.width - 1 { return Cell { x: 0, y: cell.y + 1 } }
  Cell { x: if 0 < cell.y < forest.height - 1 { forest.width - 1 } else { cell.x + 1 }, y: cell.y }
}

// If a cell is still undecided, makes it the end of its whole flat.
inline fn gather_at(
  end: Cell,
  edit forest: Forest,
  edit flats: Flats,
  edit wave: List<Cell>,
  edit next: List<Cell>,
) {
  spec start = Crossing { forest: old forest, flats: old flats }

  proved require start.is_at_rest() and wave.is_empty() and forest.has(end)
  claim Crossing { forest, flats }.is_at_rest() and wave.is_empty()
  claim Crossing { forest, flats }.gathers_at(start, end)

  if not flats.undecided.remove(end.x, end.y) { return }
  wave.push(end)
  spec seeded = Crossing { forest, flats }
  proof seed_starts_a_wave(start, seeded, end, wave)
  spread(edit forest, edit flats, edit wave, edit next)
}

// Decides every undecided cell that's connected to the wave, and leaves the wave empty.
fn spread(edit forest: Forest, edit flats: Flats, edit wave: List<Cell>, edit next: List<Cell>) {
  spec start = Crossing { forest: old forest, flats: old flats }

  proved require start.is_sound() and start.is_ranked() and waves.is_whole_wave(flats, wave)
  claim Crossing { forest, flats }.follows(start)
  claim wave.is_empty() and waves.is_whole_wave(flats, wave)

  while not wave.is_empty() {
    spec before = Crossing { forest, flats }

    invariant waves.is_whole_wave(flats, wave)
    decreases before.undecided_count() + Int(not wave.is_empty())

    // This is well above a narrow wave, so that one doesn't keep changing between the two methods.
    if wave.size > 4 * leaps.narrow_wave {
      var active = List<Int>()
      for i, cell in wave {
        invariant every done in wave[..i] {
          waves.surrounds(active, forest.tiles_across, done.x, done.y)
        }

        leaps.add_tiles_near(cell, forest.tiles_across, edit active)
      }

      proof waves.surrounding_covers(before, active)
      wave = leaps.leap_while_wide(edit forest, edit flats, active)
    }

    spec leaped = Crossing { forest, flats }
    take_wave(edit forest, edit flats, wave, edit next)
    spec after = Crossing { forest, flats }
    proof {
      waves.advancing_keeps_ranks(leaped, after)
      waves.extensions_add_up(before, leaped, after)
      waves.fewer_are_undecided(before, after)
      if next.size > 0 {
        prove before.flats.undecided.has(next[0].x, next[0].y)
          and not flats.undecided.has(next[0].x, next[0].y)
      }
    }

    swap(edit wave, edit next)
  }
}

// Points each undecided neighbor of the wave into it, and leaves those in `next`.
inline fn take_wave(edit forest: Forest, edit flats: Flats, wave: [Cell], edit next: List<Cell>) {
  spec start = Crossing { forest: old forest, flats: old flats }

  proved require start.is_sound() and waves.is_whole_wave(start.flats, wave)
  claim Crossing { forest, flats }.advances(start) and waves.is_whole_wave(flats, next)
  claim every cell in next { start.flats.undecided.has(cell.x, cell.y) }

  next.clear()

  // In a maze, few ways lead to the wave, and the rest needn't be tried.
  var open = 0
  for i, cell in wave {
    invariant every done in wave[..i] { has_all_around(open, flats, done) }

    proof one_more_is_open(open, flats.undecided.around(cell), flats, wave, i)
    open |= flats.undecided.around(cell)
  }

  for k in 0..8 {
    invariant is_taking(start, Crossing { forest, flats }, next)
    invariant every j in 0..k {
      every to in wave { is_tried(flats, to, by_preference[j]) }
    }

    way = by_preference[k]
    if (open >> (4 - 3 * y_step(way) - x_step(way))) & 1 == 0 { continue }

    for i, to in wave {
      invariant every j in 0..k {
        every cell in wave { is_tried(flats, cell, by_preference[j]) }
      }

      invariant every cell in wave[..i] { is_tried(flats, cell, way) }

      spec (before, taken) = (Crossing { forest, flats }, next)
      from = Cell { x: to.x - x_step(way), y: to.y - y_step(way) }
      if not flats.undecided.remove(from.x, from.y) { continue }
      forest.set_way(from, way)
      next.push(from)
      proof cell_is_taken(start, before, Crossing { forest, flats }, taken, from, way)
    }
  }

  proof wave_is_taken(start, Crossing { forest, flats }, wave, next)
}
