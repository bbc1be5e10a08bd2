import random
import sim
import ./tests/grounds { Ground, Recipe, TrunkSize, WideRecipe }
import ./tests/model { Model }
import ./tests/pairs { cells_at }

fn with_trunks(ground: Ground, trunk_size: Int) -> Terrain {
  build(ground.width, ground.height, ground.elevations, trunk_size)
}

test "a cell drains through the spots on its descent, and no others" (recipe: Recipe) {
  ground = recipe.ground()
  (terrain, plain, cells) = (ground.terrain(), Model(ground), ground.cells())
  var rng = random.new(recipe.seed)
  for cell in rng.sample(cells, min(cells.size, 30)) {
    passed = Set.of(plain.descent(cell))
    for spot in cells {
      expect terrain.drains_through(cell, spot) == passed.has(spot)
    }
  }
}

test "on a tall map of short slopes, no cell drains through the one above it" {
  ground = Ground.of(1, 6000, (_, y) => -(y % 300))
  terrain = ground.terrain()
  for cell in ground.cells() {
    if terrain.next_cell(cell) is some(next) { expect not terrain.drains_through(next, cell) }
  }
}

test "two descents meet at the first cell that they share" (recipe: Recipe, trunk_size: TrunkSize) {
  ground = recipe.ground()
  (terrain, plain, cells) = (with_trunks(ground, trunk_size), Model(ground), ground.cells())
  descents = cells.map(cell => plain.descent(cell))
  var rng = random.new(recipe.seed)
  for a in rng.sample(cells, min(cells.size, 8)) {
    passed = Set.of(plain.descent(a))
    for i, b in cells {
      expect terrain.meeting_point(a, b) == descents[i].first_where(cell => passed.has(cell))
    }
  }
}

test "counts, checks and meeting points hold from one tile to another" (
  recipe: WideRecipe,
  trunk_size: TrunkSize,
) {
  ground = recipe.ground()
  (terrain, plain, cells) = (with_trunks(ground, trunk_size), Model(ground), ground.cells())
  var rng = random.new(recipe.seed)
  start = cells[rng.below(cells.size)]
  (counts, meetings) = (plain.uphill_counts(), plain.meeting_points(start))
  for cell in plain.descent(start) + rng.sample(cells, 200) {
    i = ground.index_of(cell)
    expect terrain.uphill_count(cell) == counts[i]
    expect terrain.drains_through(start, cell) == (meetings[i] == cell)
    expect terrain.meeting_point(start, cell) == meetings[i]
    expect terrain.meeting_point(cell, start) == meetings[i]
  }
}

test "far-off descents meet at their fork, unless a pit ends one of them first" {
  // Two gullies join at (140, 70), and the western one has a pit on its side. A rock keeps the
  // slope above from draining into the pit, so no label does.
  ground = Ground.of(270, 75, (x, y) => {
    match (x, y) {
      (45, 10) => -1
      (44..=46, 7) => 100_000
      else => 10 * (x - 140).abs() + 1000 * (y - 70).abs()
    }
  })

  (terrain, plain) = (with_trunks(ground, each(20, 512)), Model(ground))
  for start in [Cell { x: 210, y: 5 }, Cell { x: 45, y: 8 }, Cell { x: 50, y: 8 }] {
    meetings = plain.meeting_points(start)
    for i, cell in ground.cells() {
      if cell.y == 8 { expect terrain.meeting_point(cell, start) == meetings[i] }
    }
  }

  expect terrain.meeting_point(Cell { x: 50, y: 8 }, Cell { x: 210, y: 5 })
    == Cell { x: 140, y: 70 }
  expect terrain.meeting_point(Cell { x: 45, y: 8 }, Cell { x: 210, y: 5 }) is none
}

test "a lone channel drains through its tiles, even if it only crosses their corners" {
  // Its banks drain outward into small hollows, so nothing else joins one tile to a far-off one.
  (across, down) = each((0, -1), (1, 0), (0, 1), (-1, 0), (1, -1), (1, 1), (-1, 1), (-1, -1))
  channel = List.filled_by(70, k => Cell { x: 80 + k * across, y: 80 + k * down })
  var ground = Ground.of(160, 160, (x, y) => (x % 4 - 2).abs() + (y % 4 - 2).abs() - 10_000)
  for cell in channel {
    for bank in model.neighbors(ground, cell) { ground.elevations[ground.index_of(bank)] = 1000 }
  }

  for k, cell in channel { ground.elevations[ground.index_of(cell)] = i32(k) }
  terrain = with_trunks(ground, each(20, 512))
  for k, spot in channel {
    expect terrain.uphill_count(spot) == channel.size - k
    expect terrain.uphill_area(spot).count() == channel.size - k
    for i, cell in channel {
      expect terrain.drains_through(cell, spot) == (i >= k)
      expect terrain.meeting_point(cell, spot) == channel[min(i, k)]
    }
  }
}

test "a descent that enters a tile by its far corner is found there, and the one beside it isn't" {
  terrain = Ground.of(64, 64, (x, y) => 10 * (x + y)).terrain()
  (spot, beside) = (Cell { x: 20, y: 20 }, Cell { x: 21, y: 20 })
  expect terrain.uphill_count(spot) == 44 and terrain.uphill_count(beside) == 43
  expect terrain.uphill_count_of([Cell { x: 40, y: 40 }, spot, beside]) == 87

  (on_diagonal, off_diagonal) = (Cell { x: 63, y: 63 }, Cell { x: 63, y: 62 })
  expect terrain.drains_through(on_diagonal, spot)
  expect not terrain.drains_through(off_diagonal, spot)
  expect terrain.meeting_point(on_diagonal, off_diagonal) == Cell { x: 0, y: 0 }
}

test "descents meet in a tile that they leave, and then come back into by its far corner" {
  bend = [(33, 29), (33, 30), (33, 31), (32, 32), (31, 31)]
  channel = List.filled_by(33, x => (x, 28)) + bend
  ground = Ground.of(36, 36, (x, y) => if channel.find((x, y)) is some(k) { -k } else { 1000 })
  (terrain, start) = (ground.terrain(), Cell { x: 0, y: 28 })
  expect terrain.descent(start) == cells_at(channel)
  expect terrain.meeting_point(start, Cell { x: 10, y: 27 }) == Cell { x: 10, y: 28 }

  meetings = Model(ground).meeting_points(start)
  for i, cell in ground.cells() { expect terrain.meeting_point(start, cell) == meetings[i] }
}

test "a descent may wind for hundreds of steps without leaving its tile" {
  ground = Ground.of(34, 34, (x, y) => {
    gap = if y % 4 == 2 { 30 } else { 1 }
    if not (0 < x < 31 and 0 < y < 32) or (y % 2 == 0 and x != gap) { 1 } else { 0 }
  })

  (terrain, plain) = (ground.terrain(), Model(ground))
  start = Cell { x: 1, y: 31 }
  (counts, meetings) = (plain.uphill_counts(), plain.meeting_points(start))
  expect terrain.descent(start).size > 400
  for i, cell in ground.cells() {
    if i % 5 != 0 { continue }
    expect terrain.uphill_count(cell) == counts[i]
    expect terrain.drains_through(start, cell) == (meetings[i] == cell)
    expect terrain.meeting_point(start, cell) == meetings[i]
  }
}

test "two gullies meet at their fork, and don't meet a descent beyond the ridge" {
  terrain = Ground.drawn(["6969992", "5959991", "9499990", "9399990"]).terrain()
  (left, right, beyond) = (Cell { x: 0, y: 0 }, Cell { x: 2, y: 0 }, Cell { x: 6, y: 0 })
  expect terrain.meeting_point(left, right) == Cell { x: 1, y: 2 }
  expect terrain.meeting_point(left, left) == left
  expect terrain.meeting_point(left, beyond) is none
}

test "the index takes 6 to 8.5 bits a cell, whatever the ground" {
  terrain = grounds.shaped(each(grounds.Shape.all), 64, 64, 1).terrain()
  expect 6 * 4096 <= 8 * terrain.byte_size() <= 17 * 4096 / 2
}

test "a map of any shape takes at most 8.5 bits for each cell of its tiles" {
  (width, height) = each((1, 1), (1, 300), (300, 1), (33, 100), (97, 65))
  terrain = grounds.shaped(each(grounds.Shape.all), width, height, 1).terrain()
  expect 8 * terrain.byte_size() <= 17 * width.round_up(32) * height.round_up(32) / 2
}

test "the reported size is what a copy of the index allocates" {
  terrain = with_trunks(grounds.shaped(:bowl, 130, 70, 1), each(4, 512))
  var copies = List<Terrain>()
  copies.reserve(1)
  allocated = sim.bytes_allocated(() => copies.push(copy terrain))
  expect allocated == copies[0].byte_size()
}
