// The rules of SPEC.md and NOTES.md, in terms of the calls that a user makes. Nothing here is ever
// run.

import ./fill/proofs/drainage
import ./fill/survey { Survey }
import ./index/grid { Grid }
import ./index/proofs/sizes
import ./uphill { Cell, Terrain, fill_hollows }

pub proof fn descent_never_climbs_or_loops(
  width: Int,
  height: Int,
  elevations: [i32],
  start: Cell,
) {
  claim if Terrain(width, height, elevations) returns terrain
      and terrain.descent(start) returns cells {
    never_climbs(width, elevations, cells) and every j in 0..cells.size {
      every i in 0..j { cells[i] != cells[j] }
    }
  }

  if Terrain(width, height, elevations) returns terrain and terrain.descent(start) returns cells {
    terrain.map().path_is_a_descent(start)
    prove every i in 1..cells.size { is_no_higher(width, elevations, cells[i], cells[i - 1]) } by {
      grid = Grid { width, height, elevations }
      prove grid.descends(cells[i - 1], cells[i])
      grid.reads_elevation(cells[i - 1].x, cells[i - 1].y)
      grid.reads_elevation(cells[i].x, cells[i].y)
    }
  }
}

spec fn never_climbs(width: Int, elevations: [i32], cells: [Cell]) -> Bool {
  every i in 1..cells.size { is_no_higher(width, elevations, cells[i], cells[i - 1]) }
}

spec fn is_no_higher(width: Int, elevations: [i32], cell: Cell, other: Cell) -> Bool {
  elevations.get(cell.y * width + cell.x) is some(here)
    and elevations.get(other.y * width + other.x) is some(there)
    and here <= there
}

// The route goes over level ground, from a descent's end to any other cell.
pub proof fn descent_ends_on_the_edge_if_it_can(grid: Grid, route: List<Cell>) {
  require route.size > 0, grid.is_route_from(route[0], route)
  require Terrain(grid.width, grid.height, grid.elevations) returns terrain
    and terrain.next_cell(route[0]) returns next
    and next is none

  claim if grid.is_on_edge(route[route.size - 1]) { grid.is_on_edge(route[0]) }
}

pub proof fn area_is_what_drains_through_its_spot(terrain: Terrain, spot: Cell, cell: Cell) {
  claim if terrain.uphill_area(spot) returns area {
    if terrain.descent(cell) returns cells { area.has(cell) == cells.has(spot) }
  }

  claim if terrain.uphill_area(spot) returns area and area.has(cell) {
    terrain.descent(cell) succeeds
  }
}

pub proof fn count_matches_the_area(terrain: Terrain, spot: Cell) {
  claim if terrain.uphill_area(spot) returns area and terrain.uphill_count(spot) returns count {
    (if area.count() returns added { added == count })
      and if area.cells() returns cells { cells.size == count }
  }
}

pub proof fn area_is_what_drains_through_any_spot(terrain: Terrain, spots: [Cell], cell: Cell) {
  claim if terrain.uphill_area_of(spots) returns area {
    if terrain.descent(cell) returns cells {
      area.has(cell) == any spot in spots { cells.has(spot) }
    }
  }

  claim if terrain.uphill_area_of(spots) returns area and area.has(cell) {
    terrain.descent(cell) succeeds
  }
}

pub proof fn one_spot_has_its_own_area(terrain: Terrain, spot: Cell, cell: Cell) {
  claim if terrain.uphill_area_of([spot]) returns listed
      and terrain.uphill_area(spot) returns alone {
    listed.has(cell) == alone.has(cell)
  }
}

// Two lists with the same spots have the same area, whatever their order and repeats.
pub proof fn order_keeps_the_area(terrain: Terrain, spots: [Cell], others: [Cell], cell: Cell) {
  require every spot: Cell { spots.has(spot) == others.has(spot) }
  claim if terrain.uphill_area_of(spots) returns one
      and terrain.uphill_area_of(others) returns other {
    one.has(cell) == other.has(cell)
  }
}

// These three depend on the labels' positions, which are only tested.
pub proof fn count_of_spots_matches_the_area(terrain: Terrain, spots: [Cell]) {
  require terrain.has_positions()
  claim if terrain.uphill_area_of(spots) returns area
      and terrain.uphill_count_of(spots) returns count {
    (if area.count() returns added { added == count })
      and if area.cells() returns cells { cells.size == count }
  }
}

pub proof fn one_spot_has_its_own_count(terrain: Terrain, spot: Cell) {
  require terrain.has_positions()
  claim if terrain.uphill_count_of([spot]) returns listed
      and terrain.uphill_count(spot) returns alone {
    listed == alone
  }

  sizes.one_spot_has_its_size(terrain.map(), spot)
}

pub proof fn order_keeps_the_count(terrain: Terrain, spots: [Cell], others: [Cell]) {
  require terrain.has_positions(), every spot: Cell { spots.has(spot) == others.has(spot) }
  claim if terrain.uphill_count_of(spots) returns one
      and terrain.uphill_count_of(others) returns other {
    one == other
  }

  sizes.same_area_has_same_size(terrain.map(), spots, others)
}

// A descent ends just where `next_cell` is none.
pub proof fn filled_descent_ends_by_an_outlet(raw: Survey, filled: List<i32>, end: Cell) {
  spec (width, height, elevations) = (raw.width, raw.height, raw.elevations)

  require fill_hollows(width, height, elevations, raw.depth, raw.marker) returns found
    and found == filled
  require Terrain(width, height, filled) returns terrain
    and terrain.next_cell(end) returns next
    and next is none

  claim raw.is_level_with_an_outlet(filled, end.y * width + end.x)

  drainage.ends_by_an_outlet(raw, Grid { width, height, elevations: filled }, end)
}

pub proof fn bottom_traps_its_descent(raw: Survey, bottom: Cell) {
  spec (width, height, elevations) = (raw.width, raw.height, raw.elevations)

  require raw.is_bottom(bottom.y * width + bottom.x)

  claim if fill_hollows(width, height, elevations, raw.depth, raw.marker) returns filled
      and Terrain(width, height, filled) returns terrain
      and terrain.descent(bottom) returns cells {
    every cell in cells {
      filled.get(cell.y * width + cell.x) == elevations[bottom.y * width + bottom.x]
    }
  }

  if fill_hollows(width, height, elevations, raw.depth, raw.marker) returns filled
      and Terrain(width, height, filled) returns terrain
      and terrain.descent(bottom) returns cells {
    grid = Grid { width, height, elevations: filled }
    prove grid.is_route_from(bottom, cells)

    prove every i in 0..cells.size {
      filled.get(cells[i].y * width + cells[i].x) == elevations[bottom.y * width + bottom.x]
    } by {
      drainage.bottom_traps(raw, grid, cells, i)
    }
  }
}
