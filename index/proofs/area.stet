// Why the runs that are made from a flood's patches have just those cells, each once and in order.

part of area

spec fn is_same_tile(a: Patch, b: Patch) -> Bool { a.row == b.row and a.column == b.column }

spec fn comes_before(a: Patch, b: Patch) -> Bool {
  a.row < b.row or (a.row == b.row and a.column < b.column)
}

spec fn are_in_reading_order(patches: [Patch]) -> Bool {
  every j in 0..patches.size {
    every i in 0..j { comes_before(patches[i], patches[j]) }
  }
}

proof fn order_is_by_tile(order: [Int], found: [Patch], map: Forest) {
  require every patch in found { patch.is_in(map) }
  require every i in order { 0 <= i < found.size }
  require every k in 1..order.size {
    (a, b) = (found[order[k - 1]], found[order[k]])
    a.row * map.tiles_across + a.column <= b.row * map.tiles_across + b.column
  }

  claim every k in 1..order.size { not comes_before(found[order[k]], found[order[k - 1]]) }
}

spec fn is_one_row(patches: [Patch]) -> Bool {
  patches.size > 0
    and are_in_reading_order(patches)
    and every patch in patches { patch.row == patches[0].row and is_near_map(patch) }
}

spec fn is_near_map(patch: Patch) -> Bool {
  0 <= patch.row < 1 << 32 and 0 <= patch.column < 1 << 32
}

spec fn are_rows_of(groups: [[Patch]], patches: [Patch]) -> Bool {
  (every group in groups { is_one_row(group) })
    and (every group in groups {
      every patch in group { patches.has(patch) }
    })
    and (every patch in patches {
      any group in groups { group.has(patch) }
    })
    and every j in 0..groups.size {
      every i in 0..j { groups[i][0].row < groups[j][0].row }
    }
}

proof fn rows_are_grouped(patches: [Patch]) {
  require are_in_reading_order(patches), every patch in patches { is_near_map(patch) }
  claim are_rows_of(patches.chunks_by(patch => patch.row), patches)
}

// Whether the runs are the patches' cells that are north of a line.
spec fn are_runs_above(runs: [Run], patches: [Patch], limit: Int) -> Bool {
  are_in_order(runs) and (every run in runs { run.y < limit }) and every x: Int {
    every y: Int { include(runs, x, y) == (y < limit and cover(patches, x, y)) }
  }
}

proof fn line_is_added(
  before: [Run],
  after: [Run],
  patches: [Patch],
  groups: [[Patch]],
  i: Int,
  line: Int,
) {
  spec top = 32 * groups[i][0].row

  require are_rows_of(groups, patches), 0 <= i < groups.size, 0 <= line < 32
  require are_runs_above(before, patches, top + line),
    are_in_order(after),
    every run in after { run.y <= top + line }
  require every x: Int {
    every y: Int {
      include(after, x, y)
        == (include(before, x, y) or (y == top + line and cover(groups[i], x, y)))
    }
  }

  claim are_runs_above(after, patches, top + line + 1)

  prove every patch in patches {
    if patch.row == groups[i][0].row { groups[i].has(patch) }
  }
}

proof fn gap_is_empty(runs: [Run], patches: [Patch], groups: [[Patch]], i: Int) {
  require are_rows_of(groups, patches),
    0 <= i < groups.size,
    are_runs_above(runs, patches, 32 * groups[i][0].row + 32)
  claim are_runs_above(
    runs,
    patches,
    if i + 1 < groups.size { 32 * groups[i + 1][0].row } else { 1 << 62 },
  )
}

// Whether no run goes past the cell before (x, y).
spec fn end_by(runs: [Run], x: Int, y: Int) -> Bool {
  every run in runs { run.y < y or (run.y == y and run.end <= x) }
}

// Whether the cells for the lowest `count` bits have been added.
spec fn adds_cells(
  before: [Run],
  after: [Run],
  bits: u32,
  left: Int,
  line: Int,
  count: Int,
) -> Bool {
  every x: Int {
    every y: Int {
      include(after, x, y)
        == (include(before, x, y) or (y == line and x - left < count and has_bit32(bits, x - left)))
    }
  }
}

proof fn carry_ends_run(cells: u64) {
  spec start = cells.trailing_zeros()
  spec carried = cells +% (u64(1) <<% start)
  spec end = carried.trailing_zeros()

  require cells != 0, every k in 32..64 { not has_bit(cells, k) }

  claim cells < 1 << 32 and start < end <= 32
  claim every k in 0..64 {
    if k < end { has_bit(cells, k) == (k >= start) }
  }

  claim every k in 0..64 {
    has_bit(cells & carried, k) == (k >= end and has_bit(cells, k))
  }
}

spec fn cells_in(y: Int, start: Int, end: Int) -> [Cell] {
  decreases max(end - start, 0)
  claim result.size == max(end - start, 0)
  claim every i in 0..result.size { result[i].x == start + i and result[i].y == y }

  if end <= start { [] } else { cells_in(y, start, end - 1) + [Cell { x: end - 1, y }] }
}

pub spec fn cells_of(runs: [Run]) -> [Cell] {
  last = runs.last() else return []
  cells_of(runs[..runs.size - 1]) + cells_in(last.y, last.start, last.end)
}

proof fn cells_are_listed(runs: [Run]) {
  require are_in_order(runs)
  claim has_no_repeats(cells_of(runs))
  claim every cell: Cell { cells_of(runs).has(cell) == include(runs, cell.x, cell.y) }

  if runs.last() is some(last) {
    (before, added) = (cells_of(runs[..runs.size - 1]), cells_in(last.y, last.start, last.end))
    cells_are_listed(runs[..runs.size - 1])
    prove every cell: Cell {
      added.has(cell) == (cell.y == last.y and last.start <= cell.x < last.end)
    } by {
      if cell.y == last.y and last.start <= cell.x < last.end {
        prove added[cell.x - last.start] == cell
      }
    }
  }
}
