// The labels on scattered cells, which form a much smaller forest of their own.
//
// Labels are stored in the order of a tree walk, where each comes just before all those uphill of
// it. So a label's index is its position in the walk, and with its size that gives their range.

import parallel
import ./forest { Cell, Forest }
import ./picking { Pick }
import ./ways { WayGrid }

// `size` counts labels and `uphill_cells` counts cells, both including this one.
data Label { cell_number: u32, size: u32, uphill_cells: u32 }

// `positions` has each labeled cell's position in the walk, in the order of the forest's marks.
pub type Labels { walk: List<Label>, positions: List<u32> }

// A label while the walk is being worked out. Its links are indexes into the list of picks.
data Node { parent: u32?, size: u32, uphill_cells: u32 }

// Marks the picked cells in the forest, and returns their labels.
pub fn Labels.new(edit forest: Forest, grid: WayGrid, picks: [Pick]) -> Labels {
  cells = parallel.map(picks, pick => grid.cell_at(pick.at))
  forest.mark(cells)
  ranks = parallel.map(cells, cell => u32(forest.rank_of(cell)))
  var by_rank = List.filled(picks.size, u32(0))
  for i, rank in ranks { by_rank[rank] = u32(i) }

  var nodes = parallel.filled_by(picks.size, i => {
    below = forest.step(cells[i])
    parent = if below == cells[i] { none } else { by_rank[forest.rank_of(forest.land(below).cell)] }
    Node { parent, size: 1, uphill_cells: picks[i].piece_size }
  })

  add_up_sizes(edit nodes)
  positions = walk_positions(nodes)
  var walk = List.filled(picks.size, Label { cell_number: 0, size: 0, uphill_cells: 0 })
  for i, node in nodes {
    cell_number = u32(cells[i].y * forest.width + cells[i].x)
    walk[positions[i]] = Label { cell_number, size: node.size, uphill_cells: node.uphill_cells }
  }

  Labels { walk, positions: parallel.map(by_rank, i => positions[i]) }
}

// Each node comes before its parent, so its own totals are complete when it's reached.
fn add_up_sizes(edit nodes: [Node]) {
  for i in 0..nodes.size {
    node = nodes[i]
    edit parent = nodes[node.parent else continue]
    parent.size += node.size
    parent.uphill_cells += node.uphill_cells
  }
}

fn walk_positions(nodes: [Node]) -> List<u32> {
  var positions = List.filled(nodes.size, u32(0)), next_child = List.filled(nodes.size, u32(0))
  var next_root: u32 = 0
  for i, node in reverse nodes {
    edit next = if node.parent is some(parent) { next_child[parent] } else { next_root }
    positions[i] = next
    next += node.size
    next_child[i] = positions[i] + 1
  }

  positions
}

// Returns the position in the walk of a cell that has a label.
pub fn Labels.position_of(self, forest: Forest, cell: Cell) -> Int {
  @positions[forest.rank_of(cell)]
}

pub fn Labels.uphill_cells(self, position: Int) -> Int { @walk[position].uphill_cells }

pub fn Labels.cell_at(self, forest: Forest, position: Int) -> Cell {
  number = @walk[position].cell_number
  Cell { x: number % u32(forest.width), y: number / u32(forest.width) }
}

// Whether the label at `upper` is the one at `lower`, or drains through it.
pub fn Labels.covers(self, lower: Int, upper: Int) -> Bool {
  lower <= upper < lower + @walk[lower].size
}

// Returns the last label on the way from `upper` down to `lower`, before `lower` itself. There are
// at most eight to try, one for each neighbor.
pub fn Labels.last_before(self, lower: Int, upper: Int) -> Int {
  require lower != upper, @covers(lower, upper)

  var child = lower + 1
  while not @covers(child, upper) { child += @walk[child].size }
  child
}
