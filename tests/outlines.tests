import random
import uphill { Area, Cell, Corner, Outline }
import ./grounds { Ground, Recipe }
import ./model { Model }
import ./pairs { corners_at }

test "one cell's outline is its four corners" {
  outline = Ground.drawn(["01"]).terrain().uphill_area(Cell { x: 1, y: 0 }).outline()
  expect outline.outer == corners_at([(1, 0), (2, 0), (2, 1), (1, 1)])
  expect outline.holes.is_empty()
}

test "a hollow on a slope is a hole in the area around it" {
  ground =
    Ground.drawn(["0111111", "1111111", "1133311", "1132311", "1133311", "1111111", "1111111"])
  outline = ground.terrain().uphill_area(Cell { x: 0, y: 0 }).outline()
  expect outline.outer == corners_at([(0, 0), (7, 0), (7, 7), (0, 7)])
  expect outline.holes.size == 1
  expect outline.holes[0] == corners_at([(3, 4), (4, 4), (4, 3), (3, 3)])
}

test "an island in a hole has an outer ring of its own" {
  from_middle = [1, 5, 2, 6, 0, 0]
  ground = Ground.of(11, 11, (x, y) => from_middle[max((x - 5).abs(), (y - 5).abs())])
  area = ground.terrain().uphill_area_of([Cell { x: 0, y: 0 }, Cell { x: 5, y: 5 }])
  island = [
    (5, 4),
    (6, 4),
    (6, 5),
    (7, 5),
    (7, 6),
    (6, 6),
    (6, 7),
    (5, 7),
    (5, 6),
    (4, 6),
    (4, 5),
    (5, 5),
  ]

  expect area.count() == 101
  expect area.outline() == Outline {
    outer: corners_at([(0, 0), (11, 0), (11, 11), (0, 11)]),
    holes: [corners_at([(3, 8), (8, 8), (8, 3), (3, 3)])],
    other_outers: [corners_at(island)],
  }
}

// The sides of the area's cells that face out of it, each going clockwise around its cell.
fn exposed_sides(area: Area) -> Set<(Int, Int, Int, Int)> {
  members = Set.of(area.cells().map(cell => (cell.x, cell.y)))
  var sides = Set<(Int, Int, Int, Int)>()
  for (x, y) in members {
    if not members.has((x, y - 1)) { sides.add((x, y, x + 1, y)) }
    if not members.has((x + 1, y)) { sides.add((x + 1, y, x + 1, y + 1)) }
    if not members.has((x, y + 1)) { sides.add((x + 1, y + 1, x, y + 1)) }
    if not members.has((x - 1, y)) { sides.add((x, y + 1, x, y)) }
  }

  sides
}

// Adds each side that the ring follows, and returns the cells that it encloses, which is negative
// if it goes counterclockwise.
fn follow(ring: [Corner], edit sides: Set<(Int, Int, Int, Int)>) -> Int {
  var enclosed = 0
  for i, from in ring {
    (to, after) = (ring[(i + 1) % ring.size], ring[(i + 2) % ring.size])
    expect (from.x == to.x) != (from.y == to.y)
    expect (from.x == to.x) != (to.x == after.x)
    enclosed += from.x * (to.y - from.y)
    (dx, dy) = ((to.x - from.x).sign(), (to.y - from.y).sign())
    var x = from.x, y = from.y
    while (x, y) != (to.x, to.y) {
      expect sides.add((x, y, x + dx, y + dy))
      (x, y) = (x + dx, y + dy)
    }
  }

  enclosed
}

fn expect_exact_outline(area: Area) {
  outline = area.outline()
  var sides = Set<(Int, Int, Int, Int)>(), enclosed = 0
  for ring in [outline.outer] + outline.other_outers {
    taken_in = follow(ring, edit sides)
    expect taken_in > 0
    enclosed += taken_in
  }

  for hole in outline.holes {
    left_out = -follow(hole, edit sides)
    expect left_out > 0
    enclosed -= left_out
  }

  expect sides == exposed_sides(area)
  expect enclosed == area.count()
}

test "an outline follows each exposed side of its area once, and nothing else" (recipe: Recipe) {
  ground = recipe.ground()
  terrain = ground.terrain()
  for i, spot in ground.cells() {
    if i % 7 != 0 and terrain.next_cell(spot) is not none { continue }
    area = terrain.uphill_area(spot)
    expect area.outline().other_outers.is_empty()
    expect_exact_outline(area)
  }
}

test "an outline of several spots follows just the exposed sides of every part" (recipe: Recipe) {
  ground = recipe.ground()
  (terrain, plain) = (ground.terrain(), Model(ground))
  var rng = random.new(recipe.seed)
  for _ in 0..4 {
    expect_exact_outline(terrain.uphill_area_of(plain.pick_spots(edit rng)))
  }
}
