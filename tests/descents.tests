import uphill { Cell, OffMap, Terrain }
import ./grounds { Ground, Recipe, Shape, WideRecipe }
import ./model { Model }
import ./pairs { cells_at }

test "a descent crosses a shelf and goes on down" {
  terrain = Ground.drawn(["9555", "9995", "9912"]).terrain()
  expect terrain.descent(Cell { x: 0, y: 0 })
    == cells_at([(0, 0), (1, 0), (2, 0), (3, 1), (3, 2), (2, 2)])
}

test "level ground with no way down leads to the first of its cells on the map's edge" {
  terrain = Ground.drawn(["99999", "95559", "95955", "95999"]).terrain()
  expect terrain.descent(Cell { x: 1, y: 3 }) == cells_at([(1, 3), (1, 2), (2, 1), (3, 1), (4, 2)])
  expect terrain.uphill_count(Cell { x: 4, y: 2 }) == 20
  expect terrain.uphill_count(Cell { x: 1, y: 1 }) == 4

  level = Ground.drawn(["777", "777"]).terrain()
  expect level.descent(Cell { x: 2, y: 1 }) == cells_at([(2, 1), (1, 1), (0, 0)])
}

test "an inland flat leads to its first cell, and one with two mouths to the first mouth" {
  terrain =
    Ground.drawn(["9999999", "9944999", "9449999", "9999999", "6666666", "9999999"]).terrain()
  (inland, end) = (Cell { x: 1, y: 2 }, Cell { x: 2, y: 1 })
  (west, east) = (Cell { x: 0, y: 4 }, Cell { x: 6, y: 4 })
  expect terrain.descent(inland) == [inland, end]
  expect terrain.descent(east) == List.filled_by(7, k => Cell { x: 6 - k, y: 4 })
  expect [end, west, east].map(spot => terrain.uphill_count(spot)) == [22, 20, 5]
  expect terrain.uphill_count_of([west, east]) == 20
  expect terrain.meeting_point(inland, east) is none
}

test "a way down comes before the map's edge" {
  terrain = Ground.drawn(["99999", "35555", "99999"]).terrain()
  expect terrain.descent(Cell { x: 4, y: 1 }) == cells_at([(4, 1), (3, 1), (2, 1), (1, 1), (0, 1)])
  expect terrain.uphill_count(Cell { x: 0, y: 1 }) == 15
}

fn expect_steps_of_model(ground: Ground) {
  (terrain, plain) = (ground.terrain(), Model(ground))
  for cell in ground.cells() { expect terrain.next_cell(cell) == plain.next_cell(cell) }
}

test "steps match the model's on a map of one tile" (recipe: Recipe) {
  expect_steps_of_model(recipe.ground())
}

test "steps match the model's on a map that's tall enough to be built in parts" {
  expect_steps_of_model(grounds.shaped(each(Shape.all), 11, 150, 1))
}

test "steps match the model's on a map with several tiles" (recipe: WideRecipe) {
  expect_steps_of_model(recipe.ground())
}

test "steps match the model's on a closed lake whose waves grow wide and then narrow" {
  ground = Ground.of(190, 110, (x, y) => Int(y < (x - 95).abs() / 8 or (y == 90 and x != 30)))
  expect_steps_of_model(ground)
}

test "steps match the model's on a walled lake, on whichever side its mouth is" {
  mouth = each((150, 0), (189, 64), (31, 109), (0, 95), (189, 109))
  ground = Ground.of(190, 110, (x, y) => Int(not (0 < x < 189 and 0 < y < 109) and (x, y) != mouth))
  expect_steps_of_model(ground)
}

test "steps match the model's on filled ground" (recipe: Recipe, seed: u16) {
  expect_steps_of_model(recipe.ground().surveyed(seed).filled())
}

test "a descent never jumps, climbs or loops" (recipe: Recipe) {
  ground = recipe.ground()
  terrain = ground.terrain()
  var known_to_end = Set<Cell>()
  for start in ground.cells() {
    var visited = Set<Cell>(), at = start
    while not known_to_end.has(at) and terrain.next_cell(at) is some(next) {
      expect model.neighbors(ground, at).has(next) and ground.at(next) <= ground.at(at)
      expect visited.add(at)
      at = next
    }

    known_to_end.add_all(visited)
  }
}

test "a descent never ends where level ground leads to a way down" (recipe: Recipe) {
  ground = recipe.ground()
  terrain = ground.terrain()
  for last in ground.cells().filter(cell => terrain.next_cell(cell) is none) {
    var seen = Set.of([last]), to_visit: List<Cell> = [last]
    while to_visit.pop() is some(cell) {
      expect model.neighbors(ground, cell).all(to => ground.at(to) >= ground.at(last))
      for to in model.level_neighbors(ground, cell) {
        if seen.add(to) { to_visit.push(to) }
      }
    }
  }
}

test "the map's edge only changes steps on level ground that reaches it and has no way down" (
  recipe: Recipe,
) {
  // The same ground inside a higher wall has no cell on the edge.
  raw = recipe.ground()
  ground = Ground { ..raw, elevations: raw.elevations.map(at => min(at, i32.max_value() - 1)) }
  walled = Ground.of(ground.width + 2, ground.height + 2, (x, y) => {
    is_inside = 0 < x <= ground.width and 0 < y <= ground.height
    if is_inside { ground.at(Cell { x: x - 1, y: y - 1 }) } else { i32.max_value() }
  })

  (terrain, inland) = (ground.terrain(), walled.terrain())
  for cell in ground.cells() {
    next = inland.next_cell(Cell { x: cell.x + 1, y: cell.y + 1 })
    if terrain.next_cell(cell) != next.map(to => Cell { x: to.x - 1, y: to.y - 1 }) {
      path = terrain.descent(cell)
      end = path[path.size - 1]
      expect ground.is_on_edge(end) and ground.at(end) == ground.at(cell)
    }
  }
}

test "a grid that doesn't match its sizes is refused" {
  expect Terrain(0, 3, []) fails :no_cells
  expect Terrain(-1, -1, [0]) fails :no_cells
  expect Terrain(2, 2, [0, 0, 0]) fails :wrong_size(4)
  expect Terrain(65_535, 65_537, []) fails :wrong_size(0xffff_ffff)
  expect Terrain(65_536, 65_536, []) fails :too_many_cells
  expect Terrain(Int.max_value(), Int.max_value(), [0]) fails :too_many_cells
}

test "a cell that's off the map is refused, even if it's inside the last tile" {
  terrain = Ground.drawn(["123", "456"]).terrain()
  (x, y) = each((3, 0), (0, 2), (-1, 0), (0, -1), (Int.max_value(), Int.min_value()))
  (inside, outside) = (Cell { x: 0, y: 0 }, Cell { x, y })
  expect terrain.next_cell(outside) fails OffMap { cell: outside }
  expect terrain.descent(outside) fails OffMap { cell: outside }
  expect terrain.drains_through(outside, inside) fails OffMap { cell: outside }
  expect terrain.drains_through(inside, outside) fails OffMap { cell: outside }
  expect terrain.meeting_point(outside, inside) fails OffMap { cell: outside }
  expect terrain.meeting_point(inside, outside) fails OffMap { cell: outside }
  expect terrain.uphill_count(outside) fails OffMap { cell: outside }
  expect terrain.uphill_area(outside) fails OffMap { cell: outside }
}

test "of two cells that are off the map, the one that was given first is named" {
  terrain = Ground.drawn(["123", "456"]).terrain()
  (east, south) = (Cell { x: 3, y: 0 }, Cell { x: 0, y: 2 })
  (first, second) = each((east, south), (south, east))
  expect terrain.drains_through(first, second) fails OffMap { cell: first }
  expect terrain.meeting_point(first, second) fails OffMap { cell: first }
}

test "a refusal says what was wrong" {
  expect "{uphill.BadGrid.wrong_size(4)}" == "a map of that width and height needs 4 elevations"
  expect "{OffMap { cell: Cell { x: 3, y: -1 } }}" == "cell (3, -1) is off the map"
}
