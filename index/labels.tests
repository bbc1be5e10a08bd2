import /tests/grounds { Recipe }
import ./flats
import ./picking
import ./slopes

test "each stem that a descent crosses at least doubles the labels above it" (recipe: Recipe) {
  ground = recipe.ground()
  var grid = slopes.steepest_ways(ground.width, ground.height, ground.elevations)
  flats.cross_flats(edit grid, ground.elevations)
  var forest = Forest.of(grid)
  walk = Labels(edit forest, grid, picking.pick_cells(grid, 2)).walk
  for label in walk {
    if label.below_stem != nowhere { expect walk[label.below_stem].size > 2 * label.size }
  }
}
