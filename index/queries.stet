// The questions that labels answer without a long search.

import ./flood
import ./forest { Cell, Forest, Landing }
import ./labels { Labels }

// Counts the spot's own piece, and adds what the label above that has already counted.
pub fn uphill_count(forest: Forest, labels: Labels, spot: Cell) -> Int {
  var count = 0
  for patch in flood.patches_above(forest, spot, stop_at_marks: true) {
    marks = forest.marks.chunk(patch.row * forest.tiles_across + patch.column, 32)
    for y, cells in patch.cells {
      count += (cells & ~marks[y]).count_ones()
      if cells & marks[y] == 0 { continue }
      x = (cells & marks[y]).trailing_zeros()
      labeled = Cell { x: 32 * patch.column + x, y: 32 * patch.row + y }
      count += labels.uphill_cells(labels.position_of(forest, labeled))
    }
  }

  count
}

// Takes at most three short descents, however far apart the two cells are.
pub fn drains_through(forest: Forest, labels: Labels, cell: Cell, spot: Cell) -> Bool {
  forest.prefetch(spot)
  below_cell = forest.land_or_reach(cell, spot).cell
  if below_cell == spot { return true }
  if not forest.is_marked(below_cell) { return false }
  below_spot = forest.land(spot).cell
  if below_spot == below_cell or not forest.is_marked(below_spot) { return false }

  lower = labels.position_of(forest, below_spot)
  upper = labels.position_of(forest, below_cell)
  if not labels.covers(lower, upper) { return false }

  // The cell's descent reaches the label below the spot, but it may come in from another side.
  forest.land_or_reach(entry_cell(forest, labels, lower, upper), spot).cell == spot
}

pub fn meeting_point(forest: Forest, labels: Labels, a: Cell, b: Cell) -> Cell? {
  forest.prefetch(b)
  (from_a, from_b) = (forest.land(a), forest.land(b))
  if from_a.cell == from_b.cell { return meet_in_piece(forest, from_a, from_b) }
  if not forest.is_marked(from_a.cell) or not forest.is_marked(from_b.cell) { return none }

  below_a = labels.position_of(forest, from_a.cell)
  below_b = labels.position_of(forest, from_b.cell)
  shared = try labels.first_shared(below_a, below_b)

  // Two branches that both have labels can only join at a label.
  if shared != below_a and shared != below_b { return labels.cell_at(forest, shared) }

  // One cell is in the shared label's piece, and the other's descent comes down into that.
  (inside, upper) = if shared == below_a { (from_a, below_b) } else { (from_b, below_a) }
  meet_in_piece(forest, inside, forest.land(entry_cell(forest, labels, shared, upper)))
}

// Returns the first cell of two short descents that they share.
fn meet_in_piece(forest: Forest, first: Landing, second: Landing) -> Cell {
  require first.cell == second.cell

  var a = first.start, b = second.start
  for _ in second.steps..first.steps { a = forest.step(a) }
  for _ in first.steps..second.steps { b = forest.step(b) }
  while a != b { (a, b) = (forest.step(a), forest.step(b)) }
  a
}

// Returns the cell at which the descent from the label at `upper` enters the piece of the label at
// `lower`.
fn entry_cell(forest: Forest, labels: Labels, lower: Int, upper: Int) -> Cell {
  forest.step(labels.cell_at(forest, labels.last_before(lower, upper)))
}
