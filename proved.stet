// SPEC.md's rules, in terms of the calls that a user makes. Nothing here is ever run.

import ./index/grid { Grid }
import ./uphill { Cell, Terrain }

pub proof fn descent_never_climbs_or_loops(
  width: Int,
  height: Int,
  elevations: [i32],
  start: Cell,
) {
  claim if Terrain(width, height, elevations) returns terrain
      and terrain.descent(start) returns cells {
    never_climbs(width, elevations, cells) and every j in 0..cells.size {
      every i in 0..j { cells[i] != cells[j] }
    }
  }

  if Terrain(width, height, elevations) returns terrain and terrain.descent(start) returns cells {
    prove every i in 1..cells.size { is_no_higher(width, elevations, cells[i], cells[i - 1]) } by {
      grid = Grid { width, height, elevations }
      prove grid.descends(cells[i - 1], cells[i])
      grid.reads_elevation(cells[i - 1].x, cells[i - 1].y)
      grid.reads_elevation(cells[i].x, cells[i].y)
    }
  }
}

spec fn never_climbs(width: Int, elevations: [i32], cells: [Cell]) -> Bool {
  every i in 1..cells.size { is_no_higher(width, elevations, cells[i], cells[i - 1]) }
}

spec fn is_no_higher(width: Int, elevations: [i32], cell: Cell, other: Cell) -> Bool {
  elevations.get(cell.y * width + cell.x) is some(here)
    and elevations.get(other.y * width + other.x) is some(there)
    and here <= there
}

pub proof fn area_is_what_drains_through_its_spot(terrain: Terrain, spot: Cell, cell: Cell) {
  claim if terrain.uphill_area(spot) returns area {
    if terrain.descent(cell) returns cells { area.has(cell) == cells.has(spot) }
  }

  claim if terrain.uphill_area(spot) returns area and area.has(cell) {
    terrain.descent(cell) succeeds
  }
}

pub proof fn count_matches_the_area(terrain: Terrain, spot: Cell) {
  claim if terrain.uphill_area(spot) returns area and terrain.uphill_count(spot) returns count {
    (if area.count() returns added { added == count })
      and if area.cells() returns cells { cells.size == count }
  }
}
