import ../tests/grounds { Ground, Shape, TrunkSize, WideRecipe }
import ../tests/model { Model }
import ../tests/ranges

test "a label's range is as long as its area, and is inside those below it and no others" (
  recipe: WideRecipe,
) {
  ground = recipe.ground()
  (forest, plain) = (ground.forest(), Model(ground))
  (found, counts) = (tally(forest, each(2, 512)), plain.uphill_counts())
  labeled = ground.cells().filter(cell => rings.is_labeled(cell))
  for i, cell in labeled {
    label = rings.label_of(forest, cell)
    expect found.labels[label].count == counts[ground.index_of(cell)]
    if i % 16 != 0 { continue }

    passed = Set.of(plain.descent(cell))
    for other in labeled {
      lower = rings.label_of(forest, other)
      offset = Int(found.labels[label].position) - found.labels[lower].position
      expect (0 <= offset < found.labels[lower].count) == passed.has(other)
    }
  }
}

// Only a tall map's bands have enough tiles for that.
test "ranges are right where labels are finished before the tile below them is scanned" {
  ground = grounds.shaped(each(Shape.all), each(2, 34), 6000, 1)
  expect ranges.misplaced_label(ground, 512) is none
}

test "a label waits for all of the four rings around it" {
  // The labels are on walls, so each steps off its ring and then lands in the pit at the middle.
  ground = Ground.of(65, 65, (x, y) => {
    is_wall = (x % 32 == 0 or y % 32 == 0) and (x, y) != (32, 32)
    (x - 32).pow(2) + (y - 32).pow(2) + if is_wall { 1000 } else { 0 }
  })

  forest = ground.forest()
  pit = Cell { x: 32, y: 32 }
  above = ground.cells().filter(cell => {
    rings.is_labeled(cell) and rings.land(forest, forest.step(cell)) == pit
  })

  expect above.size > 350
  (found, counts) = (tally(forest, each(1, 512)), Model(ground).uphill_counts())
  for cell in above {
    expect found.labels[rings.label_of(forest, cell)].count == counts[ground.index_of(cell)]
  }
}

test "a link leads from each place on a ring to each other, and back" {
  forest = Forest(32 * each(2, 5), 96)
  (links, origin) = (Links(forest.tiles_across), forest.origin(forest.tiles_across))
  labels = List.filled_by(128, place => {
    (x, y) = rings.cell_at(place)
    rings.label_of(forest, Cell { x: origin.x + x, y: origin.y + y })
  })

  for from, start in labels {
    for to, end in labels {
      link = link_between(from, to)
      expect 0 < link <= link_bits and links.follow(start, link) == end
      back = link_back(start, link)
      expect 0 < back <= link_bits and links.follow(end, back) == start
    }
  }
}

// This is what bounds the index's size, as everything else in it is the same for any ground.
test "junctions are at least a trunk apart" (recipe: WideRecipe, trunk_size: TrunkSize) {
  ground = recipe.ground()
  found = tally(ground.forest(), trunk_size)
  var last: u32 = 0
  for middle in found.junctions.map(junction => junction.middle).sorted() {
    expect middle - last >= trunk_size and middle <= ground.elevations.size
    last = middle
  }
}
