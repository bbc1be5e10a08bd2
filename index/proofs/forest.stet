part of forest

// In a table of any width, a later row's items all come later.
pub proof fn rows_are_in_order(width: Int, row: Int, later: Int) {
  require width >= 0
  claim if row < later { row * width + width <= later * width }
  claim if row > later { later * width + width <= row * width }
}

pub proof fn divides_back(row: Int, width: Int, i: Int) {
  require row >= 0, 0 <= i < width
  claim (row * width + i) / width == row and (row * width + i) % width == i
}

pub proof fn tile_is_stored(forest: Forest, x: Int, y: Int) {
  require forest.spans(x, y)
  claim 0 <= tile_number(forest.tiles_across, x, y) < forest.tiles_across * forest.tiles_down
}

pub proof fn tiles_are_apart(across: Int, x: Int, y: Int, other_x: Int, other_y: Int) {
  require 0 <= x < 32 * across, 0 <= other_x < 32 * across, y >= 0, other_y >= 0
  claim (tile_number(across, x, y) == tile_number(across, other_x, other_y))
    == (x / 32 == other_x / 32 and y / 32 == other_y / 32)

  rows_are_in_order(across, y / 32, other_y / 32)
}

pub proof fn short_trail_is_whole(forest: Forest, start: Cell, steps: Int) {
  require steps >= 0, forest.trail(start, steps).size <= steps
  decreases steps
  claim forest.trail(start, steps + 1) == forest.trail(start, steps)

  unfold forest.trail(start, steps)
  unfold forest.trail(start, steps + 1)
  if forest.next(start) != start { short_trail_is_whole(forest, forest.next(start), steps - 1) }
}

pub spec fn has_no_repeats(cells: [Cell]) -> Bool {
  every j in 0..cells.size {
    every i in 0..j { cells[i] != cells[j] }
  }
}

// A list that has no cell twice is no longer than a rectangle around it has cells.
pub proof fn distinct_cells_fit(cells: [Cell], left: Int, top: Int, width: Int, height: Int) {
  require width >= 1, height >= 1, has_no_repeats(cells)
  require every cell in cells { 0 <= cell.x - left < width and 0 <= cell.y - top < height }
  claim cells.size <= width * height

  numbers = cells.map(cell => (cell.y - top) * width + (cell.x - left))
  prove every i in 0..cells.size {
    0 <= numbers[i] < width * height
      and numbers[i] / width == cells[i].y - top
      and numbers[i] % width == cells[i].x - left
  } by {
    divides_back(cells[i].y - top, width, cells[i].x - left)
    rows_are_in_order(width, cells[i].y - top, height)
  }

  pigeonhole_in_range(numbers, number => number, 0, width * height)
}
