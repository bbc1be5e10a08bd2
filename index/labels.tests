import random
import ../tests/grounds { Ground, TrunkSize, WideRecipe }
import ../tests/model { Model }
import ./queries

test "a tile's hull takes in the range of each label on its ring" (recipe: WideRecipe) {
  ground = recipe.ground()
  forest = ground.forest()
  labels = Labels(forest, 512)
  for index, hull in labels.hulls {
    origin = forest.origin(index)
    for y in origin.y..=origin.y + 32 {
      for x in origin.x..=origin.x + 32 {
        cell = Cell { x, y }
        if not (forest.has(cell) and rings.is_labeled(cell)) { continue }
        label = labels.at(forest, cell)
        expect hull.first <= label.position and label.position + label.count - 1 <= hull.last
      }
    }
  }
}

// Otherwise a meeting point would have to follow a trunk, however long it is.
test "two trunks that are side by side always have a junction or a border" (
  recipe: WideRecipe,
  trunk_size: TrunkSize,
) {
  ground = recipe.ground()
  forest = ground.forest()
  (labels, plain) = (Labels(forest, trunk_size), Model(ground))
  trunks = ground.cells()
    .filter(cell => rings.is_labeled(cell) and labels.at(forest, cell).count >= trunk_size)
  for i in 0..trunks.size by trunks.size / 4 + 1 {
    (start, meetings) = (trunks[i], plain.meeting_points(trunks[i]))
    for other in trunks {
      meeting = meetings[ground.index_of(other)]
      if meeting == start or meeting == other { continue }
      found =
        labels.junction_of(labels.at(forest, start).position, labels.at(forest, other).position)
      expect found == (meeting.map(cell => u32(forest.number_of(cell))) else junctions.nowhere)
    }
  }
}

test "two gullies meet at their fork, even if its junction is missing" {
  ground = Ground.of(100, 40, (x, y) => 10 * (x - 50).abs() + 1000 * (39 - y))
  forest = ground.forest()
  labels = Labels { ..Labels(forest, 20), junctions: Junctions([], ground.elevations.size) }
  (west, east) = (Cell { x: 0, y: 0 }, Cell { x: 99, y: 0 })
  expect queries.meeting_point(forest, labels, west, east) == Cell { x: 50, y: 39 }
}

test "junctions only save time, so meeting points are right whichever are left out" (
  recipe: WideRecipe,
  trunk_size: TrunkSize,
) {
  ground = recipe.ground()
  forest = ground.forest()
  var rng = random.new(recipe.seed), kept = tallies.tally(forest, trunk_size).junctions
  kept.retain(_ => rng.chance(0.5))
  labels = Labels {
    ..Labels(forest, trunk_size),
    junctions: Junctions(kept, ground.elevations.size),
  }

  cells = ground.cells()
  start = cells[rng.below(cells.size)]
  meetings = Model(ground).meeting_points(start)
  for i, cell in cells {
    expect queries.meeting_point(forest, labels, start, cell) == meetings[i]
  }
}
