// The questions that labels answer without a long search.

import ./flood
import ./forest { Cell, Forest }
import ./labels { Labels }

// Counts the spot's own piece, and adds what the label above that has already counted.
pub fn uphill_count(forest: Forest, labels: Labels, spot: Cell) -> Int {
  var count = 0
  flood.each_patch(forest, spot, stop_at_marks: true, patch => {
    marks = forest.tiles[forest.tile_index(patch.cell_at(0))].marks
    count += (patch.cells & ~marks).count_ones()
    if patch.cells & marks != 0 {
      labeled = patch.cell_at((patch.cells & marks).trailing_zeros())
      count += labels.uphill_cells(labels.position_of(forest, labeled))
    }
  })

  count
}
