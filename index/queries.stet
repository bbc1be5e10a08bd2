// The questions that labels answer without a long search.

import ./flood
import ./forest { Cell, Forest }
import ./labels { Labels }

// Counts the spot's own piece, and adds what the label above that has already counted.
pub fn uphill_count(forest: Forest, labels: Labels, spot: Cell) -> Int {
  var count = 0
  flood.each_patch(forest, spot, stop_at_marks: true, patch => {
    marks = forest.tiles[forest.tile_index(patch.cell_at(0))].marks
    count += (patch.cells & ~marks).count_ones()
    if patch.cells & marks != 0 {
      labeled = patch.cell_at((patch.cells & marks).trailing_zeros())
      count += labels.uphill_cells(labels.position_of(forest, labeled))
    }
  })

  count
}

// Takes at most three short descents, however far apart the two cells are.
pub fn drains_through(forest: Forest, labels: Labels, cell: Cell, spot: Cell) -> Bool {
  below_cell = land_or_reach(forest, cell, spot)
  if below_cell == spot { return true }
  if not forest.is_marked(below_cell) { return false }
  below_spot = forest.land(spot).cell
  if below_spot == below_cell or not forest.is_marked(below_spot) { return false }

  lower = labels.position_of(forest, below_spot)
  upper = labels.position_of(forest, below_cell)
  if not labels.covers(lower, upper) { return false }

  // The cell's descent reaches the label below the spot, but it may come in from another side.
  land_or_reach(forest, entry_cell(forest, labels, lower, upper), spot) == spot
}

// Makes a short descent, and returns where it stopped. It stops early at the goal.
fn land_or_reach(forest: Forest, start: Cell, goal: Cell) -> Cell {
  var cell = start
  while cell != goal and not forest.is_marked(cell) {
    next = forest.step(cell)
    if next == cell { break }
    cell = next
  }

  cell
}

// Returns the cell at which the descent from the label at `upper` enters the piece of the label at
// `lower`.
fn entry_cell(forest: Forest, labels: Labels, lower: Int, upper: Int) -> Cell {
  forest.step(labels.cell_at(forest, labels.last_before(lower, upper)))
}
