// Where descents on filled ground end. `grid` is that ground as the index sees it.

import ../../index/forest { Cell }
import ../../index/grid { Grid }
import ../survey { Survey, Way }
import ./borders { is_trapped }
import ./levels
import ./ways

pub spec fn is_filled(survey: Survey, grid: Grid) -> Bool {
  grid.width == survey.width
    and grid.height == survey.height
    and borders.is_settled(survey, grid.elevations)
}

spec fn number(survey: Survey, cell: Cell) -> Int { cell.y * survey.width + cell.x }

proof fn read_cell(survey: Survey, grid: Grid, cell: Cell) {
  spec n = number(survey, cell)

  require is_filled(survey, grid), grid.has(cell.x, cell.y)

  claim survey.has(n) and n % survey.width == cell.x and n / survey.width == cell.y
  claim grid.at(cell.x, cell.y) == grid.elevations[n]
}

// `Grid.is_on_closed_flat` is only about routes that fit in a list, so a way is first cut short.
spec fn without_loops(cells: [Int]) -> [Int] {
  opaque

  if cells.size <= 1 { return cells }
  rest = without_loops(cells[1..])
  if rest.find_where(cell => cell == cells[0]) is some(i) { rest[i..] } else { [cells[0]] + rest }
}

proof fn cut_loops(survey: Survey, cells: [Int], from: Int, to: Int, level: Int) {
  spec short = without_loops(cells)

  require survey.is_way(cells, from, to, level)
  decreases cells.size

  claim survey.is_way(short, from, to, level)
  claim every j in 0..short.size {
    every i in 0..j { short[i] != short[j] }
  }

  if cells.size > 1 { cut_loops(survey, cells[1..], cells[1], to, level) }
}

// A way from a descent's end that's never higher than that end can't be lower either.
proof fn stays_level(grid: Grid, end: Cell, route: [Cell], steps: Int) {
  require grid.is_on_closed_flat(end), 0 <= steps < route.size <= 1 << 32, route[0] == end
  require every i in 0..route.size {
    grid.has(route[i].x, route[i].y) and grid.at(route[i].x, route[i].y) <= grid.at(end.x, end.y)
  }

  require every i in 1..route.size {
    (route[i].x - route[i - 1].x).abs() <= 1 and (route[i].y - route[i - 1].y).abs() <= 1
  }

  decreases steps
  claim every i in 0..=steps { grid.at(route[i].x, route[i].y) == grid.at(end.x, end.y) }

  if steps > 0 {
    stays_level(grid, end, route, steps - 1)
    follows_route(grid, end, route[..steps + 1])
  }
}

proof fn follows_route(grid: Grid, end: Cell, route: [Cell]) {
  require grid.is_on_closed_flat(end), grid.is_route_from(end, route), route.size <= 1 << 32
  claim every step in route { grid.at(step.x, step.y) == grid.at(end.x, end.y) }
}

proof fn way_is_no_higher(
  survey: Survey,
  filled: [i32],
  cells: [Int],
  from: Int,
  to: Int,
  level: Int,
) {
  require borders.is_settled(survey, filled),
    survey.is_way(cells, from, to, level),
    filled[to] <= level
  claim every i in 0..cells.size { filled[cells[i]] <= level }

  prove every i in 0..cells.size { filled[cells[i]] <= level } by {
    levels.is_no_higher(survey, filled, cells[i], to, level)
  }
}

proof fn way_is_level(survey: Survey, grid: Grid, end: Cell, cells: [Int], to: Int) {
  require is_filled(survey, grid), grid.has(end.x, end.y), grid.is_on_closed_flat(end)

  spec level = grid.at(end.x, end.y)

  require survey.is_way(cells, number(survey, end), to, level), grid.elevations[to] <= level
  require cells.size <= survey.elevations.size

  claim every cell in cells { grid.elevations[cell] == level }

  read_cell(survey, grid, end)
  way_is_no_higher(survey, grid.elevations, cells, number(survey, end), to, level)
  route = cells.map(cell => Cell { x: cell % survey.width, y: cell / survey.width })
  prove every i in 1..route.size {
    (route[i].x - route[i - 1].x).abs() <= 1 and (route[i].y - route[i - 1].y).abs() <= 1
  }

  stays_level(grid, end, route, route.size - 1)
}

pub proof fn ends_by_an_outlet(survey: Survey, grid: Grid, end: Cell) {
  spec from = number(survey, end)

  require is_filled(survey, grid), grid.has(end.x, end.y), grid.is_on_closed_flat(end)

  claim survey.is_level_with_an_outlet(grid.elevations, from)

  level = grid.elevations[from]
  if survey.is_outside(from) {
    prove survey.leads_level(grid.elevations, Way { cells: [from] }, from, from)
  } else {
    levels.drains_at_its_level(survey, grid.elevations, from)
    prove every to: Int {
      if (survey.is_border(to) or survey.is_bottom(to)) and survey.joins(from, to, level) {
        survey.is_level_with_an_outlet(grid.elevations, from)
      }
    } by {
      prove every way: Way {
        if survey.is_way(way.cells, from, to, level) {
          survey.is_level_with_an_outlet(grid.elevations, from)
        }
      } by {
        short = without_loops(way.cells)
        cut_loops(survey, way.cells, from, to, level)
        pigeonhole_in_range(short, cell => cell, 0, survey.elevations.size)
        way_is_level(survey, grid, end, short, to)
        prove survey.leads_level(grid.elevations, Way { cells: short }, from, to)
      }
    }
  }
}

// Nothing that a bottom can reach without climbing is filled to below it.
proof fn is_no_lower(survey: Survey, filled: [i32], bottom: Int, cell: Int) {
  require borders.is_settled(survey, filled), survey.is_bottom(bottom)
  require survey.joins(bottom, cell, survey.at(bottom))
  claim filled[cell] >= survey.at(bottom)

  brim = survey.at(bottom) + survey.depth
  borders.bottoms_are_trapped(survey, bottom)
  if filled[cell] < survey.at(bottom) {
    prove every end: Int {
      if survey.joins(cell, end, filled[cell]) {
        not survey.is_edge(end) and not is_trapped(survey, end)
      }
    } by {
      ways.raise(survey, bottom, cell, survey.at(bottom), brim)
      ways.chain(survey, bottom, cell, end, brim)
    }
  }
}

pub proof fn bottom_traps(survey: Survey, grid: Grid, route: [Cell], steps: Int) {
  require is_filled(survey, grid), 0 <= steps < route.size

  spec bottom = number(survey, route[0])
  spec last = number(survey, route[steps])

  require grid.has(route[0].x, route[0].y),
    survey.is_bottom(bottom),
    grid.is_route_from(route[0], route)
  decreases steps

  claim survey.joins(bottom, last, survey.at(bottom)) and grid.elevations[last] == survey.at(bottom)

  if steps == 0 {
    // The descent starts at the bottom's own elevation.
    levels.end_is_kept(survey, grid.elevations, bottom)
  } else {
    before = number(survey, route[steps - 1])
    bottom_traps(survey, grid, route, steps - 1)
    prove grid.allows(route[steps - 1], route[steps])
    read_cell(survey, grid, route[steps - 1])
    read_cell(survey, grid, route[steps])
    levels.read_level(survey, grid.elevations, last)
    ways.step(survey, before, last, survey.at(bottom))
    ways.chain(survey, bottom, before, last, survey.at(bottom))
    is_no_lower(survey, grid.elevations, bottom, last)
  }
}
