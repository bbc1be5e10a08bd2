import /tests/grounds { WideRecipe }
import /tests/model { Model }
import ./slopes

test "a label's range is as long as its area, and is inside those below it and no others" (
  recipe: WideRecipe,
) {
  ground = recipe.ground()
  (forest, plain) =
    (slopes.forest_of(ground.width, ground.height, ground.elevations), Model(ground))
  (found, counts) = (tally(forest, each(2, 512)), plain.uphill_counts())
  labeled = ground.cells().filter(cell => rings.is_labeled(cell))
  for i, cell in labeled {
    label = rings.label_of(forest, cell)
    expect found.labels[label].count == counts[ground.index_of(cell)]
    if i % 16 != 0 { continue }

    passed = Set.of(plain.descent(cell))
    for other in labeled {
      lower = rings.label_of(forest, other)
      offset = Int(found.labels[label].position) - found.labels[lower].position
      expect (0 <= offset < found.labels[lower].count) == passed.has(other)
    }
  }
}

type TrunkSize = Int where 1 <= it <= 100

// This is what bounds the index's size, as everything else in it is the same for any ground.
test "junctions are at least a trunk apart" (recipe: WideRecipe, trunk_size: TrunkSize) {
  ground = recipe.ground()
  found = tally(slopes.forest_of(ground.width, ground.height, ground.elevations), trunk_size)
  var last: u32 = 0
  for middle in found.junctions.map(junction => junction.middle).sorted() {
    expect middle - last >= trunk_size and middle <= ground.elevations.size
    last = middle
  }
}
