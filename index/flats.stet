// Gives a way to each cell that has no lower neighbor.
//
// Two such cells that touch are level with each other, so together they form flats. Ways spread
// across a flat in waves, from the cells beside it that are as high and have a way down. Each cell
// points into the wave before its own, which is why a descent can't loop.

import ./bitmap { Bitmap }
import ./forest { Cell, Forest }
import ./grid { Grid }
import ./leaps
import ./ways { by_preference, x_step, y_step }

// `cells` is all that have no lower neighbor, and `undecided` is those that no wave has reached.
pub data Flats { cells: Bitmap, undecided: Bitmap }

pub spec fn Flats.fit(self, forest: Forest) -> Bool {
  @cells.fits(forest.tiles_across, forest.tiles_down)
    and @undecided.fits(forest.tiles_across, forest.tiles_down)
}

// Whether they're the grid's, and the forest has all of its other ways.
pub spec fn Flats.are_found(self, grid: Grid, forest: Forest) -> Bool {
  forest.width == grid.width
    and forest.height == grid.height
    and @fit(forest)
    and (every x: Int {
      every y: Int { grid.is_first_way(x, y, forest.way(x, y)) }
    })
    and (every x: Int {
      every y: Int { @cells.has(x, y) == grid.is_level(x, y) }
    })
    and (every x: Int {
      every y: Int { @undecided.has(x, y) == grid.is_undecided(x, y) }
    })
}

// The first wave has to have its ways already.
pub fn cross_flats(edit forest: Forest, take flats: Flats) {
  var wave =
    leaps.leap_while_wide(edit forest, edit flats, List.filled_by(forest.tile_count(), i => i))
  var next_wave = List<Cell>()
  spread(edit forest, edit flats, edit wave, edit next_wave)

  // What's left has no way down at all, and gathers at its first cell.
  var from = 0
  while flats.undecided.first_from(from) is some(cell) {
    from = flats.undecided.index_of(cell.x, cell.y)
    _ = flats.undecided.remove(cell.x, cell.y)
    wave.push(cell)
    spread(edit forest, edit flats, edit wave, edit next_wave)
  }
}

// Decides every undecided cell that's connected to the wave, and leaves the wave empty.
fn spread(edit forest: Forest, edit flats: Flats, edit wave: List<Cell>, edit next: List<Cell>) {
  while not wave.is_empty() {
    // This is well above a narrow wave, so that one doesn't keep changing between the two methods.
    if wave.size > 4 * leaps.narrow_wave {
      var active = List<Int>()
      for cell in wave { leaps.add_tiles_near(cell, forest.tiles_across, edit active) }
      wave = leaps.leap_while_wide(edit forest, edit flats, active)
    }

    next.clear()

    // In a maze, few ways lead to the wave, and the rest needn't be tried.
    var open = 0
    for cell in wave { open |= flats.undecided.around(cell) }
    for k in 0..8 {
      way = by_preference[k]
      if (open >> (4 - 3 * y_step(way) - x_step(way))) & 1 == 0 { continue }
      for to in wave {
        from = Cell { x: to.x - x_step(way), y: to.y - y_step(way) }
        if not flats.undecided.remove(from.x, from.y) { continue }
        forest.set_way(from, way)
        next.push(from)
      }
    }

    swap(edit wave, edit next)
  }
}
