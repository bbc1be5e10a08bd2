part of forest

// In a table of any width, a later row's items all come later.
pub proof fn rows_are_in_order(width: Int, row: Int, later: Int) {
  require width >= 0
  claim if row < later { row * width + width <= later * width }
  claim if row > later { later * width + width <= row * width }
}

pub proof fn divides_back(row: Int, width: Int, i: Int) {
  require row >= 0, 0 <= i < width
  claim (row * width + i) / width == row and (row * width + i) % width == i
}

pub proof fn tile_is_stored(forest: Forest, x: Int, y: Int) {
  require forest.spans(x, y)
  claim 0 <= tile_number(forest.tiles_across, x, y) < forest.tiles_across * forest.tiles_down
}

pub proof fn tiles_are_apart(across: Int, x: Int, y: Int, other_x: Int, other_y: Int) {
  require 0 <= x < 32 * across, 0 <= other_x < 32 * across, y >= 0, other_y >= 0
  claim (tile_number(across, x, y) == tile_number(across, other_x, other_y))
    == (x / 32 == other_x / 32 and y / 32 == other_y / 32)

  rows_are_in_order(across, y / 32, other_y / 32)
}
