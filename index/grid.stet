// The elevations, and what SPEC.md and NOTES.md say about them, in words that claims can use.

import ./forest { Cell, Forest }
import ./ways { Side, is_way, x_step, y_step }

pub data Grid { width: Side, height: Side, elevations: [i32] }
  where elevations.size == width * height

pub spec fn Grid.has(self, x: Int, y: Int) -> Bool { 0 <= x < @width and 0 <= y < @height }

// A cell's elevation. Past the map's edge, it's the nearest cell's.
pub spec fn Grid.at(self, x: Int, y: Int) -> Int {
  opaque

  claim i32.min_value() <= result <= i32.max_value()

  @elevations.get(y.clamp(0, @height - 1) * @width + x.clamp(0, @width - 1)) else 0
}

pub proof fn Grid.reads_elevation(self, x: Int, y: Int) {
  require @has(x, y)
  claim @elevations.get(y * @width + x) is some(elevation) and elevation == @at(x, y)
}

// Whether a cell is on the map, and none of its neighbors there is lower.
pub spec fn Grid.is_level(self, x: Int, y: Int) -> Bool {
  opaque

  claim if result { @has(x, y) }

  @has(x, y) and every down in -1..2 {
    every across in -1..2 {
      if @has(x + across, y + down) { @at(x + across, y + down) >= @at(x, y) }
    }
  }
}

pub spec fn Grid.is_sloping(self, x: Int, y: Int) -> Bool { @has(x, y) and not @is_level(x, y) }

// The square of the slope down to a neighbor, doubled so that it's whole for a diagonal too.
pub spec fn Grid.steepness(self, x: Int, y: Int, across: Int, down: Int) -> Int {
  drop = max(@at(x, y) - @at(x + across, y + down), 0)
  if across == 0 or down == 0 { 2 * drop * drop } else { drop * drop }
}

// Whether a step leads to a lower cell on the map, and no other step there is steeper.
pub spec fn Grid.is_steepest(self, x: Int, y: Int, across: Int, down: Int) -> Bool {
  opaque

  claim if result {
    @has(x + across, y + down) and @at(x + across, y + down) < @at(x, y)
  }

  @has(x + across, y + down) and @at(x + across, y + down) < @at(x, y) and every dy in -1..2 {
    every dx in -1..2 {
      if @has(x + dx, y + dy) { @steepness(x, y, dx, dy) <= @steepness(x, y, across, down) }
    }
  }
}

pub spec fn Grid.is_way_down(self, x: Int, y: Int, way: u8) -> Bool {
  is_way(way) and @is_steepest(x, y, x_step(way), y_step(way))
}

// Whether a step leads to a cell that's just as high, and has a way down.
pub spec fn Grid.is_outlet(self, x: Int, y: Int, across: Int, down: Int) -> Bool {
  @is_sloping(x + across, y + down) and @at(x + across, y + down) == @at(x, y)
}

pub spec fn Grid.has_outlet(self, x: Int, y: Int) -> Bool {
  opaque

  any down in -1..2 {
    any across in -1..2 { @is_outlet(x, y, across, down) }
  }
}

// Whether a cell may have that way before flats are crossed.
pub spec fn Grid.is_first_way(self, x: Int, y: Int, way: u8) -> Bool {
  opaque

  if @is_sloping(x, y) { return @is_way_down(x, y, way) }
  if not (@has(x, y) and @has_outlet(x, y)) { return way == 0 }
  is_way(way) and @is_outlet(x, y, x_step(way), y_step(way))
}

// Whether a cell has no way until flats are crossed, and isn't plainly a pit of one cell.
pub spec fn Grid.is_undecided(self, x: Int, y: Int) -> Bool {
  opaque

  claim if result { @is_level(x, y) }

  @is_level(x, y) and not @has_outlet(x, y) and any down in -1..2 {
    any across in -1..2 {
      (across != 0 or down != 0) and @at(x + across, y + down) == @at(x, y)
    }
  }
}

// Whether two cells are on the map and touch, and the second isn't higher.
pub spec fn Grid.allows(self, from: Cell, to: Cell) -> Bool {
  @has(from.x, from.y)
    and @has(to.x, to.y)
    and (to.x - from.x).abs() <= 1
    and (to.y - from.y).abs() <= 1
    and @at(to.x, to.y) <= @at(from.x, from.y)
}

// A *route* goes from neighbor to neighbor, and never climbs.
pub spec fn Grid.is_route_from(self, start: Cell, route: [Cell]) -> Bool {
  route.size > 0
    and route[0] == start
    and every i in 1..route.size { @allows(route[i - 1], route[i]) }
}

// Whether every route from a cell stays at its height, so that it's on level ground with no way
// down. That may be a pit of one cell.
pub spec fn Grid.is_on_closed_flat(self, cell: Cell) -> Bool {
  opaque

  every route: List<Cell> {
    if @is_route_from(cell, route) {
      every step in route { @at(step.x, step.y) == @at(cell.x, cell.y) }
    }
  }
}

pub spec fn Grid.is_on_edge(self, cell: Cell) -> Bool {
  cell.x == 0 or cell.y == 0 or cell.x == @width - 1 or cell.y == @height - 1
}

// Whether every route from a cell stays off the map's edge.
pub spec fn Grid.is_inland(self, cell: Cell) -> Bool {
  opaque

  every route: List<Cell> {
    if @is_route_from(cell, route) {
      every step in route { not @is_on_edge(step) }
    }
  }
}

// Whether NOTES.md's rules 1, 2 and 13 let a descent go from one cell to the next. A descent that
// ends has the same cell for both.
pub spec fn Grid.descends(self, from: Cell, to: Cell) -> Bool {
  @allows(from, to)
    and (@is_level(from.x, from.y) or @is_steepest(from.x, from.y, to.x - from.x, to.y - from.y))
    and (to != from or (@is_on_closed_flat(from) and (@is_on_edge(from) or @is_inland(from))))
}

pub spec fn Grid.has_descents(self, forest: Forest) -> Bool {
  forest.width == @width and forest.height == @height and forest.is_valid() and every cell: Cell {
    if forest.has(cell) { @descends(cell, forest.next(cell)) }
  }
}
