// What holds of any valid forest: where its tiles store each way, and that a descent goes on by
// single steps and never repeats a cell.

part of forest

// In a table of any width, a later row's items all come later.
pub proof fn rows_are_in_order(width: Int, row: Int, later: Int) {
  require width >= 0
  claim if row < later { row * width + width <= later * width }
  claim if row > later { later * width + width <= row * width }
}

pub proof fn divides_back(row: Int, width: Int, i: Int) {
  require row >= 0, 0 <= i < width
  claim (row * width + i) / width == row and (row * width + i) % width == i
}

pub proof fn Forest.tile_is_stored(self, x: Int, y: Int) {
  require @spans(x, y)
  claim 0 <= tile_number(@tiles_across, x, y) < @tiles_across * @tiles_down
}

pub proof fn tiles_are_apart(across: Int, x: Int, y: Int, other_x: Int, other_y: Int) {
  require 0 <= x < 32 * across, 0 <= other_x < 32 * across, y >= 0, other_y >= 0
  claim (tile_number(across, x, y) == tile_number(across, other_x, other_y))
    == (x / 32 == other_x / 32 and y / 32 == other_y / 32)
}

pub proof fn Forest.short_trail_is_whole(self, start: Cell, steps: Int) {
  require steps >= 0, @trail(start, steps).size <= steps
  decreases steps
  claim @trail(start, steps + 1) == @trail(start, steps)

  if @next(start) != start { @short_trail_is_whole(@next(start), steps - 1) }
}

pub spec fn has_no_repeats(cells: [Cell]) -> Bool {
  every j in 0..cells.size {
    every i in 0..j { cells[i] != cells[j] }
  }
}

// A list that has no cell twice is no longer than a rectangle around it has cells.
pub proof fn distinct_cells_fit(cells: [Cell], left: Int, top: Int, width: Int, height: Int) {
  require width >= 1, height >= 1, has_no_repeats(cells)
  require every cell in cells { 0 <= cell.x - left < width and 0 <= cell.y - top < height }
  claim cells.size <= width * height

  numbers = cells.map(cell => (cell.y - top) * width + (cell.x - left))

  pigeonhole_in_range(numbers, number => number, 0, width * height)
}

pub proof fn Forest.path_goes_on(self, cell: Cell) {
  spec next = @next(cell)

  require @is_valid()

  claim @path(cell) == if next == cell { [cell] } else { [cell] + @path(next) }
  claim (next == cell) == (@way(cell.x, cell.y) == 0)
  claim next == cell or (@has(cell) and @has(next))
}

// Whether the rest of a descent from `at` would complete the cells so far.
spec fn Forest.is_under_way(self, start: Cell, cells: [Cell], at: Cell) -> Bool {
  cells.size > 0 and cells + @path(at)[1..] == @path(start)
}

proof fn one_more_step(forest: Forest, start: Cell, cells: [Cell], at: Cell) {
  require forest.is_valid(), forest.is_under_way(start, cells, at), forest.next(at) != at
  claim forest.is_under_way(start, cells + [forest.next(at)], forest.next(at))
  claim forest.path(forest.next(at)).size < forest.path(at).size
}

// The tile that has one cell has the ways of the others in it.
pub proof fn Forest.tile_has_way(self, cell: Cell, x: Int, y: Int) {
  spec first = tile_number(@tiles_across, cell.x, cell.y) * tile_words

  require @spans(cell.x, cell.y), 0 <= x < 32, 0 <= y < 32

  claim 0 <= first <= @words.size - tile_words
  claim way_in(@words[first..first + tile_words], y, x)
    == @way(cell.x / 32 * 32 + x, cell.y / 32 * 32 + y)
}

// The rest of a descent, from any of its cells, is that cell's own descent.
pub proof fn Forest.rest_is_a_path(self, start: Cell, i: Int) {
  require @is_valid(), 0 <= i < @path(start).size
  decreases i
  claim @path(@path(start)[i]) == @path(start)[i..]
  claim if @has(start) { @has(@path(start)[i]) }

  @path_goes_on(start)
  if i > 0 { @rest_is_a_path(@next(start), i - 1) }
}

pub proof fn Forest.path_is_a_descent(self, start: Cell) {
  spec path = @path(start)

  require @is_valid(), @has(start)

  claim has_no_repeats(path) by {
    prove every i in 0..path.size { @path(path[i]).size == path.size - i } by {
      @rest_is_a_path(start, i)
    }
  }

  claim every i in 0..path.size {
    @has(path[i]) and @next(path[i]) == path[min(i + 1, path.size - 1)]
  } by {
    @rest_is_a_path(start, i)
  }
}

// All that there is to know about one step.
pub proof fn Forest.takes_step(self, x: Int, y: Int, spot: Cell) {
  spec way = @way(x, y)
  spec (to_x, to_y) = (x + x_step(way), y + y_step(way))

  require @is_valid(), @has(spot)

  claim way == 0 or (ways.is_way(way) and @depth(x, y) == @depth(to_x, to_y) + 1)
  claim @drains(x, y, spot)
    == ((x == spot.x and y == spot.y) or (way != 0 and @drains(to_x, to_y, spot)))

  if 0 <= x < @width and 0 <= y < @height { @path_goes_on(Cell { x, y }) }
}

// The same, for several spots.
pub proof fn Forest.steps_toward(self, x: Int, y: Int, spots: [Cell]) {
  spec way = @way(x, y)
  spec (to_x, to_y) = (x + x_step(way), y + y_step(way))

  require @is_valid(), @has_all(spots)

  claim way == 0 or (ways.is_way(way) and @depth(x, y) == @depth(to_x, to_y) + 1)
  claim @drains_to_any(x, y, spots)
    == (lists_cell(spots, x, y) or (way != 0 and @drains_to_any(to_x, to_y, spots)))

  prove every spot in spots {
    @drains(x, y, spot)
      == ((x == spot.x and y == spot.y) or (way != 0 and @drains(to_x, to_y, spot)))
  } by {
    @takes_step(x, y, spot)
  }
}

pub spec fn lists_cell(cells: [Cell], x: Int, y: Int) -> Bool {
  any cell in cells { cell.x == x and cell.y == y }
}

// Whether a tile has the ways of the one at a column and a row.
pub spec fn Forest.has_tile(self, tile: Tile, column: Int, row: Int) -> Bool {
  every y in 0..32 {
    every x in 0..32 {
      way_in(tile.words, y, x) == @way(32 * column + x, 32 * row + y)
    }
  }
}
