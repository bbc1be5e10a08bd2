// The ground that drains through some spots, as runs of cells.

part proofs/area

import masks { Lane32 }
import ./flood { Patch, cover }
import ./forest { Cell, Forest, has_no_repeats }
import ./outline { Outline }
import ./proofs/sizes

// The cells of row y from `start` up to `end`, which isn't one of them.
pub data Run { y: Int, start: Int, end: Int }

// The runs are in reading order, and two in one row never touch. There's always at least one.
pub type Area { pub readonly runs: List<Run> }
  claim are_in_order(@runs)

spec fn are_in_order(runs: [Run]) -> Bool {
  (every run in runs { run.start < run.end }) and every j in 0..runs.size {
    every i in 0..j {
      runs[i].y < runs[j].y or (runs[i].y == runs[j].y and runs[i].end < runs[j].start)
    }
  }
}

pub spec fn include(runs: [Run], x: Int, y: Int) -> Bool {
  any run in runs { run.y == y and run.start <= x < run.end }
}

pub fn uphill_of(forest: Forest, spots: [Cell]) -> Area {
  proved require forest.is_valid() and spots.size > 0 and forest.has_all(spots)
  claim terminates
  claim cells_of(result.runs).size == sizes.joint_size(forest, spots)
  claim every x: Int {
    every y: Int {
      include(result.runs, x, y) == forest.drains_to_any(x, y, spots)
    }
  }

  var starts = spots.map(spot => Patch.of(spot))
  if starts.size > 1 { starts = merged(forest, starts) }
  patches = merged(forest, flood.patches_above(forest, starts, proof_only(spots)))
  tile_rows = patches.chunks_by(patch => patch.row)
  proof rows_are_grouped(patches)
  var runs = List<Run>()
  for i, tile_row in tile_rows {
    invariant are_runs_above(
      runs,
      patches,
      if i < tile_rows.size { 32 * tile_rows[i][0].row } else { 1 << 62 },
    )

    for line in 0..32 {
      spec before = runs
      add_runs(tile_row, line, edit runs)
      proof line_is_added(before, runs, patches, tile_rows, i, line)
    }

    proof gap_is_empty(runs, patches, tile_rows, i)
  }

  proof {
    cells_are_listed(runs)
    sizes.list_has_joint_size(forest, cells_of(runs), spots)
  }

  Area { runs }
}

// Returns one patch for each tile, in reading order.
fn merged(forest: Forest, found: [Patch]) -> List<Patch> {
  proved require every patch in found { patch.is_in(forest) }
  claim are_in_reading_order(result) and every patch in result { patch.is_in(forest) }
  claim every x: Int {
    every y: Int { cover(result, x, y) == cover(found, x, y) }
  }

  var order = List.filled_by(found.size, i => i), patches = List<Patch>()
  order.sort_by_int(i => found[i].row * forest.tiles_across + found[i].column)
  proof order_is_by_tile(order, found, forest)
  for k, i in order {
    invariant if k == 0 {
      patches.size == 0
    } else {
      patches.size > 0 and is_same_tile(patches[patches.size - 1], found[order[k - 1]])
    }

    invariant every x: Int {
      every y: Int {
        cover(patches, x, y) == any j in 0..k { found[order[j]].has(x, y) }
      }
    }

    patch = found[i]
    if edit patches.last() is some(last) and last.row == patch.row and last.column == patch.column {
      add_cells(edit last, patch)
    } else {
      patches.push(patch)
    }
  }

  patches
}

inline fn add_cells(edit patch: Patch, other: Patch) {
  proved require is_same_tile(patch, other)
  claim is_same_tile(patch, other)
  claim every x: Int {
    every y: Int {
      patch.has(x, y) == ((old patch).has(x, y) or other.has(x, y))
    }
  }

  for y in 0..32 { patch.cells[y] |= other.cells[y] }
}

// Adds the runs on one of the lines of cells that cross a row of tiles.
fn add_runs(tile_row: [Patch], line: Lane32, edit runs: List<Run>) {
  spec top = 32 * tile_row[0].row

  proved require is_one_row(tile_row)
    and are_in_order(runs)
    and every run in runs { run.y < top + line }
  claim are_in_order(runs) and every run in runs { run.y <= top + line }
  claim every x: Int {
    every y: Int {
      include(runs, x, y)
        == (include(old runs, x, y) or (y == top + line and cover(tile_row, x, y)))
    }
  }

  for patch in tile_row {
    add_bits(patch.cells[line], patch.column * 32, patch.row * 32 + line, edit runs)
  }
}

// Adds a run for each stretch of set bits. The lowest bit is cell (left, y).
inline fn add_bits(bits: u32, left: Int, y: Int, edit runs: List<Run>) {
  proved require are_in_order(runs) and end_by(runs, left, y)
  claim are_in_order(runs) and end_by(runs, left + 32, y)
  claim adds_cells(old runs, runs, bits, left, y, 32)

  var cells = u64(bits)
  spec var done = 0
  while cells != 0 {
    invariant 0 <= done <= 32
      and every k in 0..64 { has_bit(cells, k) == (k >= done and has_bit32(bits, k)) }
    invariant are_in_order(runs)
      and end_by(runs, left + done, y)
      and adds_cells(old runs, runs, bits, left, y, done)
    decreases 32 - done

    // Adding a run's lowest bit clears the run, and carries into the bit after it.
    proof carry_ends_run(cells)
    carried = cells + (u64(1) << cells.trailing_zeros())
    (start, end) = (left + cells.trailing_zeros(), left + carried.trailing_zeros())
    cells &= carried
    add_run(Run { y, start, end }, edit runs)
    spec done = end - left
  }
}

inline fn add_run(run: Run, edit runs: List<Run>) {
  proved require are_in_order(runs) and end_by(runs, run.start, run.y) and run.start < run.end
  claim are_in_order(runs) and end_by(runs, run.end, run.y)
  claim every x: Int {
    every y: Int {
      include(runs, x, y) == (include(old runs, x, y) or (y == run.y and run.start <= x < run.end))
    }
  }

  if edit runs.last() is some(last) and last.y == run.y and last.end == run.start {
    last.end = run.end
  } else {
    runs.push(run)
  }
}

pub fn Area.count(self) -> Int {
  claim result == cells_of(@runs).size

  @runs.sum(run => run.end - run.start)
}

// Any cell may be asked about, even one that's off the map.
pub fn Area.has(self, cell: Cell) -> Bool {
  claim result == include(@runs, cell.x, cell.y)

  at = @runs.partition_point(run => (run.y, run.end) <= (cell.y, cell.x))
  @runs.get(at) is some(run) and run.y == cell.y and run.start <= cell.x
}

// Lists the cells in reading order. For a large area, `runs` takes far less memory.
pub fn Area.cells(self) -> List<Cell> {
  claim result == cells_of(@runs)

  // It has each of the area's cells once, and as many as `count` says.
  claim has_no_repeats(result)
  claim if @count() returns count { result.size == count }
  claim every cell: Cell { result.has(cell) == @has(cell) }

  proof cells_are_listed(@runs)
  var cells = List<Cell>()
  for run in @runs {
    spec before = cells
    for x in run.start..run.end {
      invariant cells == before + cells_in(run.y, run.start, x)

      cells.push(Cell { x, y: run.y })
    }
  }

  cells
}

pub fn Area.outline(self) -> Outline {
  claim terminates

  outline.trace_rings(@runs)
}
