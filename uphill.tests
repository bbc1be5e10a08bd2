// These put labels closer together than usual, so that a small map has a deep forest of them.

import random
import ./tests/grounds { Ground, Recipe }
import ./tests/model { Model }

type SmallSpacing = Int where 1 <= it <= 20

fn with_spacing(ground: Ground, spacing: Spacing) -> Terrain {
  build(ground.width, ground.height, ground.elevations, spacing)
}

test "the reported count is the size of the area" (recipe: Recipe, spacing: SmallSpacing) {
  ground = recipe.ground()
  (terrain, expected) = (with_spacing(ground, spacing), Model(ground).uphill_areas())
  for i, spot in ground.cells() {
    expect terrain.uphill_count(spot) == expected[i].size
    expect terrain.uphill_area(spot).count() == expected[i].size
  }
}

test "a cell drains through the spots on its descent, and no others" (
  recipe: Recipe,
  spacing: SmallSpacing,
) {
  ground = recipe.ground()
  (terrain, plain, cells) = (with_spacing(ground, spacing), Model(ground), ground.cells())
  var rng = random.new(recipe.seed)
  for cell in rng.sample(cells, min(cells.size, 30)) {
    passed = Set.of(plain.descent(cell))
    for spot in cells {
      expect terrain.drains_through(cell, spot) == passed.has(spot)
    }
  }
}
