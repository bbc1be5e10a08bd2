import ../tests/grounds { Ground, WideRecipe }

// Checks that each cell lands on the first label or end of its descent, without leaving its tile's
// ring. Returns the most steps that any of them took.
fn longest_short_descent(ground: Ground) -> Int {
  forest = ground.forest()
  var longest = 0
  for i, start in ground.cells() {
    if i % 3 != 0 { continue }
    var at = start, steps = 0
    while not is_labeled(at) and forest.step(at) != at {
      expect forest.tile_index(at) == forest.tile_index(start)
      (at, steps) = (forest.step(at), steps + 1)
    }

    expect land(forest, start) == at
    longest = max(longest, steps)
  }

  longest
}

test "a short descent stays in its tile, and takes at most 961 steps" (recipe: WideRecipe) {
  expect longest_short_descent(recipe.ground()) <= 961
}

test "a short descent may wind through half of its tile" {
  ground = Ground.of(34, 34, (x, y) => {
    gap = if y % 4 == 2 { 31 } else { 1 }
    if not (0 < x < 32 and 0 < y < 32) or (y % 2 == 0 and x != gap) { 1 } else { 0 }
  })

  expect 450 < longest_short_descent(ground) <= 961
}
