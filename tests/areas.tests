import uphill { Cell, Run }
import ./grounds { Ground, Recipe }
import ./model { Model }
import ./pairs { corners_at }

test "a gully's area takes in the slopes above it, and nothing below" {
  terrain = Ground.drawn(["09789", "09679", "09599", "00400"]).terrain()
  area = terrain.uphill_area(Cell { x: 2, y: 2 })
  expect area.runs == [
    Run { y: 0, start: 2, end: 5 },
    Run { y: 1, start: 2, end: 5 },
    Run { y: 2, start: 2, end: 3 },
  ]

  expect area.count() == 7
}

test "on a smooth slope, an area follows one of the eight directions and not the fall line" {
  (terrain, spot) =
    (Ground.of(200, 200, (x, y) => -4 * x - 10 * y).terrain(), Cell { x: 150, y: 150 })
  area = terrain.uphill_area(spot)
  expect area.cells() == List.filled_by(151, y => Cell { x: 150, y })
  expect area.outline().outer == corners_at([(150, 0), (151, 0), (151, 151), (150, 151)])
  expect not terrain.drains_through(Cell { x: 90, y: 0 }, spot)
}

test "a line of spots that reaches half as far to each side takes in the fall line" {
  // The cell 100 up the fall line from (100, 100) is (60, 0) or (50, 0), by the tilt.
  tilt = each(4, 5)
  terrain = Ground.of(200, 200, (x, y) => -tilt * x - 10 * y).terrain()
  area = terrain.uphill_area_of(List.filled_by(101, k => Cell { x: 50 + k, y: 100 }))
  expect area.has(Cell { x: 100 - 10 * tilt, y: 0 })
}

test "a cell is in a spot's area exactly when its descent passes through it" (recipe: Recipe) {
  ground = recipe.ground()
  (terrain, expected) = (ground.terrain(), Model(ground).uphill_areas())
  for i, spot in ground.cells() {
    area = terrain.uphill_area(spot)
    expect area.cells() == expected[i]
    expect area.count() == expected[i].size and terrain.uphill_count(spot) == area.count()
    for k in 1..area.runs.size {
      (before, run) = (area.runs[k - 1], area.runs[k])
      expect (before.y, before.end) < (run.y, run.start)
    }
  }
}

test "an area has its own cells and no others" (recipe: Recipe, pick: u16) {
  ground = recipe.ground()
  terrain = ground.terrain()
  path = terrain.descent(ground.cells()[Int(pick) % ground.elevations.size])
  area = terrain.uphill_area(path[path.size * 2 / 3])
  members = Set.of(area.cells())
  for y in -1..=ground.height {
    for x in -1..=ground.width { expect area.has(Cell { x, y }) == members.has(Cell { x, y }) }
  }
}
