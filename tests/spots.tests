import random
import uphill { Cell, NoSpots, OffMap, Outline, Run, Terrain, fill_hollows }
import ./grounds { Ground, Recipe, WideRecipe }
import ./model { Model }
import ./pairs { cells_at, corners_at }

fn gully() -> Terrain {
  Terrain(3, 4, [60, 90, 62, 50, 80, 52, 70, 30, 70, 60, 10, 60])
}

fn slope() -> Terrain { Ground.of(5, 4, (_, y) => 40 - 10 * y).terrain() }

fn expect_area(terrain: Terrain, spots: [Cell], expected: [Cell]) {
  area = terrain.uphill_area_of(spots)
  expect area.cells() == expected
  expect area.count() == expected.size and terrain.uphill_count_of(spots) == expected.size
}

test "a list of one spot" {
  expected = cells_at([(0, 0), (1, 0), (2, 0), (0, 1), (1, 1), (2, 1), (1, 2)])
  expect_area(gully(), cells_at([(1, 2)]), expected)
}

test "both banks of a gully, in either order" {
  spots = cells_at(each([(0, 1), (2, 1)], [(2, 1), (0, 1)]))
  expect_area(gully(), spots, cells_at([(0, 0), (1, 0), (2, 0), (0, 1), (2, 1)]))

  area = gully().uphill_area_of(spots)
  outer = corners_at([(0, 0), (3, 0), (3, 2), (2, 2), (2, 1), (1, 1), (1, 2), (0, 2)])
  expect not area.has(Cell { x: 1, y: 1 })
  expect area.outline() == Outline { outer, holes: [] }
}

test "a trail across a slope" {
  spots = cells_at([(1, 2), (2, 2), (3, 2)])
  expect_area(slope(), spots, List.filled_by(9, i => Cell { x: 1 + i % 3, y: i / 3 }))

  area = slope().uphill_area_of(spots)
  expect area.runs == List.filled_by(3, y => Run { y, start: 1, end: 4 })
  expect area.outline()
    == Outline { outer: corners_at([(1, 0), (4, 0), (4, 3), (1, 3)]), holes: [] }
}

test "a slanting trail" {
  expected = cells_at([(1, 0), (2, 0), (3, 0), (1, 1), (2, 1), (1, 2)])
  expect_area(slope(), cells_at([(3, 0), (1, 2), (2, 1)]), expected)
}

test "a gully passes between spots that only share corners, but not those that share sides" {
  terrain = Ground.of(100, 100, (x, y) => 10_000 - 10 * (x + y) + 100 * (x - y).abs()).terrain()
  slanting = List.filled_by(21, k => Cell { x: 40 + k, y: 59 - k })
  between = List.filled_by(20, k => Cell { x: 41 + k, y: 59 - k })
  expect terrain.uphill_count_of(slanting) == 100
  expect terrain.uphill_count_of(slanting + between) == 5149
}

test "a gully that's two cells wide, before and after filling" {
  raw: List<i32> = [
    90, 90, 90, 90, 90,
    60, 50, 37, 40, 20,
    60, 50, 45, 40, 20,
    90, 90, 90, 90, 90,
  ]

  spots = cells_at([(3, 1), (3, 2)])
  expect_area(Terrain(5, 4, raw), spots, List.filled_by(4, y => Cell { x: 3, y }))

  filled = Terrain(5, 4, fill_hollows(5, 4, raw, 3))
  expect_area(filled, spots, List.filled_by(16, i => Cell { x: i % 4, y: i / 4 }))
  expect spots.map(spot => filled.uphill_area_of([spot]).count()) == [14, 2]
  expect spots.map(spot => filled.uphill_count_of([spot])) == [14, 2]
}

test "a spot that's repeated, or that drains through another, adds nothing" {
  spots = cells_at([(0, 0), (1, 2), (0, 1), (1, 2), (0, 0)])
  expect_area(gully(), spots, gully().uphill_area(Cell { x: 1, y: 2 }).cells())
}

test "spots on separate slopes have an outer ring each" {
  expect slope().uphill_area_of(cells_at([(3, 0), (1, 1)])).outline() == Outline {
    outer: corners_at([(1, 0), (2, 0), (2, 2), (1, 2)]),
    holes: [],
    other_outers: [corners_at([(3, 0), (4, 0), (4, 1), (3, 1)])],
  }
}

test "spots side by side share a part, and one further off has its own" {
  finds = cells_at([(0, 2), (1, 2), (1, 1), (4, 1)])
  outline = slope().uphill_area_of(finds).outline()
  expect slope().uphill_count_of(finds) == 8
  expect outline.other_outers.size == 1 and outline.holes.is_empty()
}

test "an empty list is refused" {
  expect gully().uphill_area_of([]) fails NoSpots {}
  expect gully().uphill_count_of([]) fails NoSpots {}
  expect "{NoSpots {}}" == "the list has no spots, but it needs at least one"
}

test "the first spot that's off the map is named" {
  (x, y) = each((3, 0), (0, 4), (-1, 0), (Int.max_value(), Int.min_value()))
  spots = cells_at([(0, 1), (x, y), (0, -1)])
  expect gully().uphill_area_of(spots) fails OffMap { cell: Cell { x, y } }
  expect gully().uphill_count_of(spots) fails OffMap { cell: Cell { x, y } }
}

test "a cell is in the area exactly when its descent passes through a spot" (recipe: Recipe) {
  ground = recipe.ground()
  (terrain, plain) = (ground.terrain(), Model(ground))
  var rng = random.new(recipe.seed)
  spots = plain.pick_spots(edit rng)
  listed = Set.of(spots)
  expected = ground.cells().filter(cell => plain.descent(cell).any(step => listed.has(step)))
  expect_area(terrain, spots, expected)
}

test "spots in any order have the model's area and count, across tiles" (recipe: WideRecipe) {
  ground = recipe.ground()
  (terrain, plain) = (ground.terrain(), Model(ground))
  var rng = random.new(recipe.seed)
  spots = plain.pick_spots(edit rng)
  expected = plain.uphill_area_of(spots)
  expect_area(terrain, spots, expected)
  expect_area(terrain, spots.reversed(), expected)
}

test "a list of one spot gives what that spot does alone" (recipe: WideRecipe) {
  ground = recipe.ground()
  terrain = ground.terrain()
  var rng = random.new(recipe.seed)
  for spot in rng.sample(ground.cells(), 20) {
    expect terrain.uphill_area_of([spot]).runs == terrain.uphill_area(spot).runs
    expect terrain.uphill_count_of([spot]) == terrain.uphill_count(spot)
  }
}

test "with every cell as a spot, the area is the whole map" (recipe: WideRecipe) {
  ground = recipe.ground()
  expect_area(ground.terrain(), ground.cells(), ground.cells())
}

test "any two spots in a channel count as the lower one, even across the corners of tiles" {
  (across, down) = each((0, -1), (1, 0), (0, 1), (-1, 0), (1, -1), (1, 1), (-1, 1), (-1, -1))
  channel = List.filled_by(40, k => Cell { x: 60 + k * across, y: 60 + k * down })
  terrain = Ground.of(120, 120, (x, y) => channel.find(Cell { x, y }) else 1000).terrain()
  for k, lower in channel {
    for upper in channel[k..] {
      expect terrain.uphill_count_of([upper, lower]) == terrain.uphill_count(lower)
    }
  }
}
