// Why a forest keeps NOTES.md's rules 1, 2 and 13 once its flats are crossed.

import ../forest { Cell, Forest }
import ../grid { Grid }
import ./waves { Crossing, Ranks }
import ../ways { is_way, x_step, y_step }

spec fn is_built(grid: Grid, start: Crossing, drained: Crossing, end: Crossing) -> Bool {
  start.flats.are_found(grid, start.forest)
    and drained.is_sound()
    and drained.extends(start)
    and end.gathers(drained)
    and end.is_at_rest()
}

proof fn level_cells_are_equal(grid: Grid, x: Int, y: Int, across: Int, down: Int) {
  require -1 <= across <= 1,
    -1 <= down <= 1,
    grid.is_level(x, y),
    grid.is_level(x + across, y + down)
  claim grid.at(x + across, y + down) == grid.at(x, y)
}

// Whether a way is the steepest down, or else it stays level.
spec fn is_right_way(grid: Grid, x: Int, y: Int, way: u8) -> Bool {
  (to_x, to_y) = (x + x_step(way), y + y_step(way))
  if grid.is_sloping(x, y) { return grid.is_way_down(x, y, way) }
  way == 0
    or (is_way(way)
      and grid.has(x, y)
      and grid.has(to_x, to_y)
      and grid.at(to_x, to_y) == grid.at(x, y))
}

spec fn has_right_ways(grid: Grid, found: Forest) -> Bool {
  found.width == grid.width and found.height == grid.height and every x: Int {
    every y: Int { is_right_way(grid, x, y, found.way(x, y)) }
  }
}

proof fn ways_are_right(grid: Grid, start: Crossing, drained: Crossing, end: Crossing) {
  require is_built(grid, start, drained, end)
  claim has_right_ways(grid, end.forest)

  prove every x: Int {
    every y: Int { is_right_way(grid, x, y, end.forest.way(x, y)) }
  } by {
    way = end.forest.way(x, y)
    unfold grid.is_first_way(x, y, start.forest.way(x, y))
    if grid.is_undecided(x, y) and way != 0 {
      prove is_way(way) and start.flats.cells.has(x + x_step(way), y + y_step(way))
      level_cells_are_equal(grid, x, y, x_step(way), y_step(way))
    }
  }
}

// Each step goes lower, or else off a flat, or else to a lower rank on it.
spec fn is_below(grid: Grid, ranks: Ranks, a: Cell, b: Cell) -> Bool {
  grid.at(a.x, a.y) < grid.at(b.x, b.y)
    or (grid.at(a.x, a.y) == grid.at(b.x, b.y)
      and grid.is_level(b.x, b.y)
      and (not grid.is_level(a.x, a.y) or ranks.of(a.x, a.y) < ranks.of(b.x, b.y)))
}

spec fn falls(grid: Grid, ranks: Ranks, found: Forest) -> Bool {
  every cell: Cell {
    if found.next(cell) != cell {
      found.has(cell)
        and found.has(found.next(cell))
        and is_below(grid, ranks, found.next(cell), cell)
    }
  }
}

proof fn trail_falls(grid: Grid, ranks: Ranks, found: Forest, start: Cell, steps: Int) {
  spec trail = found.trail(start, steps)

  require falls(grid, ranks, found), found.has(start)
  decreases max(steps, 0)

  claim every cell in trail { found.has(cell) }
  claim every j in 0..trail.size {
    every i in 0..j { is_below(grid, ranks, trail[j], trail[i]) }
  }

  unfold found.trail(start, steps)
  if steps > 0 and found.next(start) != start {
    trail_falls(grid, ranks, found, found.next(start), steps - 1)
  }
}

proof fn falling_ends(grid: Grid, ranks: Ranks, found: Forest) {
  require falls(grid, ranks, found)
  claim found.always_ends()

  size = found.width * found.height
  prove every cell: Cell {
    found.path(cell)
      == if found.next(cell) == cell { [cell] } else { [cell] + found.path(found.next(cell)) }
  } by {
    if found.next(cell) != cell {
      trail_falls(grid, ranks, found, cell, size)
      forest.distinct_cells_fit(found.trail(cell, size), 0, 0, found.width, found.height)
      found.short_trail_is_whole(found.next(cell), size - 1)
    }
  }
}

proof fn descents_end(grid: Grid, start: Crossing, drained: Crossing, end: Crossing) {
  require is_built(grid, start, drained, end), has_right_ways(grid, end.forest)
  claim end.forest.always_ends()

  prove every ranks: Ranks {
    if end.is_ranked_by(ranks) { end.forest.always_ends() }
  } by {
    prove falls(grid, ranks, end.forest)
    falling_ends(grid, ranks, end.forest)
  }
}

// The ground that no wave has reached, and the pits of one cell.
spec fn is_unreached(grid: Grid, drained: Crossing, x: Int, y: Int) -> Bool {
  drained.flats.undecided.has(x, y)
    or (grid.is_level(x, y) and not grid.has_outlet(x, y) and not grid.is_undecided(x, y))
}

// Whether a route from an unreached cell can only step to another that's just as high.
spec fn are_closed(grid: Grid, drained: Crossing) -> Bool {
  every from: Cell {
    every to: Cell {
      if is_unreached(grid, drained, from.x, from.y) and grid.allows(from, to) {
        is_unreached(grid, drained, to.x, to.y) and grid.at(to.x, to.y) == grid.at(from.x, from.y)
      }
    }
  }
}

proof fn unreached_are_closed(grid: Grid, start: Crossing, drained: Crossing) {
  require start.flats.are_found(grid, start.forest), drained.gathers(start), drained.is_at_rest()
  claim are_closed(grid, drained)

  prove every from: Cell {
    every to: Cell {
      if is_unreached(grid, drained, from.x, from.y) and grid.allows(from, to) {
        is_unreached(grid, drained, to.x, to.y) and grid.at(to.x, to.y) == grid.at(from.x, from.y)
      }
    }
  } by {
    if is_unreached(grid, drained, from.x, from.y) and grid.allows(from, to) and to != from {
      (across, down) = (to.x - from.x, to.y - from.y)
      prove grid.at(from.x + across, from.y + down) == grid.at(from.x, from.y)
      prove not grid.is_outlet(from.x, from.y, across, down)
      prove drained.flats.undecided.has(to.x + -across, to.y + -down)
      prove not waves.is_on_front(drained.flats, to.x, to.y)
    }
  }
}

proof fn unreached_is_on_closed_flat(grid: Grid, drained: Crossing, cell: Cell) {
  require are_closed(grid, drained), is_unreached(grid, drained, cell.x, cell.y)
  claim grid.is_on_closed_flat(cell)

  prove every route: List<Cell> {
    if grid.is_route_from(cell, route) {
      every step in route { grid.at(step.x, step.y) == grid.at(cell.x, cell.y) }
    }
  } by {
    prove every i in 0..route.size {
      is_unreached(grid, drained, route[i].x, route[i].y)
        and grid.at(route[i].x, route[i].y) == grid.at(cell.x, cell.y)
    }
  }
}

// A cell on the edge stands in for its own missing neighbor, so it's never taken for a pit.
proof fn edge_has_no_pits(grid: Grid, x: Int, y: Int) {
  require grid.is_on_edge(Cell { x, y }), grid.is_level(x, y), not grid.has_outlet(x, y)
  claim grid.is_undecided(x, y)
}

proof fn unreached_is_inland(grid: Grid, inland: Crossing, cell: Cell) {
  require are_closed(grid, inland), is_unreached(grid, inland, cell.x, cell.y)
  require every x: Int {
    every y: Int {
      if inland.flats.undecided.has(x, y) { not grid.is_on_edge(Cell { x, y }) }
    }
  }

  claim grid.is_inland(cell)

  prove every route: List<Cell> {
    if grid.is_route_from(cell, route) {
      every step in route { not grid.is_on_edge(step) }
    }
  } by {
    prove every i in 0..route.size { is_unreached(grid, inland, route[i].x, route[i].y) }
    prove every step in route { not grid.is_on_edge(step) } by {
      if grid.is_on_edge(step)
          and grid.is_level(step.x, step.y)
          and not grid.has_outlet(step.x, step.y) {
        edge_has_no_pits(grid, step.x, step.y)
      }
    }
  }
}

proof fn stages_are_right(
  grid: Grid,
  start: Crossing,
  drained: Crossing,
  inland: Crossing,
  end: Crossing,
) {
  require start.flats.are_found(grid, start.forest), end.completes_by(start, drained, inland)
  claim grid.has_descents(end.forest)

  prove end.gathers(drained)
  prove drained.gathers(start)
  prove inland.gathers(start)

  ways_are_right(grid, start, drained, end)
  descents_end(grid, start, drained, end)

  // No route leaves the unreached cells, either before those on the edge are gathered or after.
  unreached_are_closed(grid, start, drained)
  unreached_are_closed(grid, start, inland)
  prove every cell: Cell {
    if end.forest.has(cell) { grid.descends(cell, end.forest.next(cell)) }
  } by {
    if end.forest.way(cell.x, cell.y) == 0 {
      unfold grid.is_first_way(cell.x, cell.y, start.forest.way(cell.x, cell.y))
      unreached_is_on_closed_flat(grid, drained, cell)
      if not grid.is_on_edge(cell) { unreached_is_inland(grid, inland, cell) }
    }
  }
}

pub proof fn are_right(grid: Grid, start: Crossing, end: Crossing) {
  require start.flats.are_found(grid, start.forest), end.completes(start)
  claim grid.has_descents(end.forest)

  prove every drained: Crossing {
    every inland: Crossing {
      if end.completes_by(start, drained, inland) { grid.has_descents(end.forest) }
    }
  } by {
    stages_are_right(grid, start, drained, inland, end)
  }
}
