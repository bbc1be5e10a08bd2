// A survey that's to be filled. Its cells are numbered in reading order.

import ../index/ways { Side, max_cells }

// What a gap outside the survey becomes.
pub const lowest: i32 = -2_147_483_648

pub data Survey { width: Side, height: Side, elevations: [i32], depth: Int, marker: i32? }
  where elevations.size == width * height and elevations.size <= max_cells and depth >= 0

pub fn Survey.size(self) -> Int { @elevations.size }

pub fn Survey.is_on_edge(self, cell: Int) -> Bool {
  claim if @has(cell) { result == @is_edge(cell) }

  (x, y) = (cell % @width, cell / @width)
  x == 0 or y == 0 or x == @width - 1 or y == @height - 1
}

pub fn Survey.is_gap(self, cell: Int) -> Bool { @marker == @elevations[cell] }

// A way crosses gaps freely, so to the water they're as low as any cell can be.
pub fn Survey.ground(self, cell: Int) -> i32 {
  if @is_gap(cell) { lowest } else { @elevations[cell] }
}

// The rest is what NOTES.md says about filling, in words that claims can use.

pub spec fn Survey.has(self, cell: Int) -> Bool { 0 <= cell < @elevations.size }
pub spec fn Survey.at(self, cell: Int) -> Int { @elevations.get(cell) else 0 }

pub spec fn Survey.is_measured(self, cell: Int) -> Bool {
  @elevations.get(cell) is some(elevation) and @marker != elevation
}

pub spec fn Survey.is_edge(self, cell: Int) -> Bool {
  opaque

  claim if result { @has(cell) }

  @has(cell) and not (0 < cell % @width < @width - 1 and 0 < cell / @width < @height - 1)
}

// Whether two cells are neighbors, or the same.
pub spec fn Survey.touch(self, a: Int, b: Int) -> Bool {
  opaque

  claim if result { @has(a) and @has(b) }

  @has(a) and @has(b) and -1 <= a % @width - b % @width <= 1 and -1 <= a / @width - b / @width <= 1
}

// Whether a way of that level can pass a cell.
pub spec fn Survey.is_open(self, cell: Int, level: Int) -> Bool {
  @has(cell) and (not @is_measured(cell) or @at(cell) <= level)
}

pub spec data Way { cells: List<Int> }

pub spec fn Survey.is_way(self, cells: [Int], from: Int, to: Int, level: Int) -> Bool {
  cells.size > 0
    and cells[0] == from
    and cells[cells.size - 1] == to
    and (every i in 0..cells.size { @is_open(cells[i], level) })
    and every i in 1..cells.size { @touch(cells[i - 1], cells[i]) }
}

// Whether there's a way between two cells whose level is at most `level`.
pub spec fn Survey.joins(self, from: Int, to: Int, level: Int) -> Bool {
  opaque

  claim if result { @is_open(from, level) and @is_open(to, level) }

  any way: Way { @is_way(way.cells, from, to, level) }
}

// A way whose level is below every elevation has only gaps.
pub spec fn Survey.is_outside(self, cell: Int) -> Bool {
  opaque

  claim if result { @has(cell) and not @is_measured(cell) }

  any edge: Int { @is_edge(edge) and @joins(cell, edge, Int(lowest) - 1) }
}

pub spec fn Survey.is_border(self, cell: Int) -> Bool {
  opaque

  claim if result { @is_measured(cell) }

  @is_measured(cell) and (@is_edge(cell) or any gap: Int { @touch(cell, gap) and @is_outside(gap) })
}

// Whether `other` is a lower measured cell, or an equally low one that's earlier.
pub spec fn Survey.is_before(self, other: Int, cell: Int) -> Bool {
  @is_measured(other) and (@at(other) < @at(cell) or (@at(other) == @at(cell) and other < cell))
}

pub spec fn Survey.is_bottom(self, cell: Int) -> Bool {
  opaque

  claim if result { @is_measured(cell) }

  @is_measured(cell) and not @is_border(cell) and every other: Int {
    if @joins(cell, other, @at(cell) + @depth) {
      not @is_border(other) and not @is_before(other, cell)
    }
  }
}

// Whether a way whose level is at most `level` leads to a border cell or a bottom.
pub spec fn Survey.drains_at(self, cell: Int, level: Int) -> Bool {
  opaque

  any end: Int {
    (@is_border(end) or @is_bottom(end)) and @joins(cell, end, level)
  }
}

// Whether that's the elevation that filling should give a cell.
pub spec fn Survey.fills_to(self, cell: Int, level: Int) -> Bool {
  if @is_border(cell) or @is_bottom(cell) { return level == @at(cell) }
  if @is_outside(cell) { return level == i32.min_value() }
  @drains_at(cell, level) and not @drains_at(cell, level - 1)
}

// Whether a way between two cells stays on level ground, once the survey is filled.
pub spec fn Survey.leads_level(self, filled: [i32], way: Way, from: Int, to: Int) -> Bool {
  @is_way(way.cells, from, to, i32.max_value())
    and every cell in way.cells { filled.get(cell) == filled.get(from) }
}

// Whether a cell is on level ground that holds a bottom, a border cell or an outside gap.
pub spec fn Survey.is_level_with_an_outlet(self, filled: [i32], cell: Int) -> Bool {
  any outlet: Int {
    (@is_bottom(outlet) or @is_border(outlet) or @is_outside(outlet))
      and any way: Way { @leads_level(filled, way, cell, outlet) }
  }
}
