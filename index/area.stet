// The ground that drains through a spot, as runs of cells.

import masks { Lane32 }
import ./flood { Patch }
import ./forest { Cell, Forest }
import ./outline { Outline }

// The cells of row y from `start` up to `end`, which isn't one of them.
pub data Run { y: Int, start: Int, end: Int }

// The runs are in reading order, and two in one row never touch. There's always at least one.
pub type Area { pub readonly runs: List<Run> }

pub fn uphill_of(forest: Forest, spot: Cell) -> Area {
  proved require forest.is_valid() and forest.has(spot)

  patches = merged(forest, flood.patches_above(forest, spot))
  var runs = List<Run>()
  for tile_row in patches.chunks_by(patch => patch.row) {
    for line in 0..32 { add_runs(tile_row, line, edit runs) }
  }

  Area { runs }
}

// Returns one patch for each tile, in reading order.
fn merged(forest: Forest, found: [Patch]) -> List<Patch> {
  var order = List.filled_by(found.size, i => i), patches = List<Patch>()
  order.sort_by_int(i => found[i].row * forest.tiles_across + found[i].column)
  for i in order {
    patch = found[i]
    if edit patches.last() is some(last) and last.row == patch.row and last.column == patch.column {
      for y in 0..32 { last.cells[y] |= patch.cells[y] }
    } else {
      patches.push(patch)
    }
  }

  patches
}

// Adds the runs on one of the lines of cells that cross a row of tiles.
fn add_runs(tile_row: [Patch], line: Lane32, edit runs: List<Run>) {
  for patch in tile_row {
    (left, y) = (patch.column * 32, patch.row * 32 + line)
    var cells = u64(patch.cells[line])
    while cells != 0 {
      // Adding a run's lowest bit clears the run, and carries into the bit after it.
      carried = cells + (u64(1) << cells.trailing_zeros())
      (start, end) = (left + cells.trailing_zeros(), left + carried.trailing_zeros())
      cells &= carried
      if edit runs.last() is some(last) and last.y == y and last.end == start {
        last.end = end
      } else {
        runs.push(Run { y, start, end })
      }
    }
  }
}

pub fn Area.count(self) -> Int { @runs.sum(run => run.end - run.start) }

// Any cell may be asked about, even one that's off the map.
pub fn Area.has(self, cell: Cell) -> Bool {
  at = @runs.partition_point(run => (run.y, run.end) <= (cell.y, cell.x))
  @runs.get(at) is some(run) and run.y == cell.y and run.start <= cell.x
}

// Lists the cells in reading order. For a large area, `runs` takes far less memory.
pub fn Area.cells(self) -> List<Cell> {
  var cells = List<Cell>()
  for run in @runs {
    for x in run.start..run.end { cells.push(Cell { x, y: run.y }) }
  }

  cells
}

pub fn Area.outline(self) -> Outline { outline.trace_rings(@runs) }
