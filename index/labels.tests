import /tests/grounds { WideRecipe }
import ./slopes

test "a tile's hull takes in the range of each label on its ring" (recipe: WideRecipe) {
  ground = recipe.ground()
  forest = slopes.forest_of(ground.width, ground.height, ground.elevations)
  labels = Labels(forest, 512)
  for index, hull in labels.hulls {
    origin = forest.origin(index)
    for y in origin.y..=origin.y + 32 {
      for x in origin.x..=origin.x + 32 {
        cell = Cell { x, y }
        if not (forest.has(cell) and rings.is_labeled(cell)) { continue }
        label = labels.at(forest, cell)
        expect hull.first <= label.position and label.position + label.count - 1 <= hull.last
      }
    }
  }
}
