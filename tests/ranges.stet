// Checks every label's position against the descents, in about the time of a sort.

import ../index/forest { Cell, Forest }
import ../index/labels { Labels }
import ../index/rings
import ./grounds { Ground }

// Returns a labeled cell whose range isn't directly inside that of the next label down, and after
// its start. If there's none, each label covers just those that drain through it.
pub fn misplaced_label(ground: Ground, trunk_size: Int) -> Cell? {
  map = ground.forest()
  index = Labels(map, trunk_size)
  var cells = ground.cells().filter(cell => rings.is_labeled(cell)), around = List<Cell>()
  cells.sort_by_int(cell => index.at(map, cell).position)
  for cell in cells {
    (start, end) = range_of(map, index, cell)
    while around.last() is some(last) and range_of(map, index, last).1 <= start { _ = around.pop() }
    if around.last() != label_below(map, cell) { return cell }
    if around.last() is some(last) {
      (outer_start, outer_end) = range_of(map, index, last)
      if start == outer_start or end > outer_end { return cell }
    }

    around.push(cell)
  }

  none
}

fn range_of(map: Forest, index: Labels, cell: Cell) -> (Int, Int) {
  label = index.at(map, cell)
  (label.position, Int(label.position) + label.count)
}

fn label_below(map: Forest, start: Cell) -> Cell? {
  var at = start
  while map.step(at) != at {
    at = map.step(at)
    if rings.is_labeled(at) { return at }
  }

  none
}
