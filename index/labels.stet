// The labels on scattered cells, which form a much smaller forest of their own.
//
// Labels are stored in the order of a tree walk, where each comes just before all those uphill of
// it. So a label's index is its position in the walk, and with its size that gives their range.
//
// The walk takes each label's largest branch first. A *stem* is a chain of such first branches, and
// since any other branch is under half of its parent's size, a descent crosses at most 32 stems.

import parallel
import ./forest { Cell, Forest }
import ./picking { Pick }
import ./ways { WayGrid }

// `size` counts labels and `uphill_cells` counts cells, both including this one. `below_stem` is
// the position of the label that this one's stem drains into, or `nowhere`.
data Label { cell_number: u32, size: u32, uphill_cells: u32, below_stem: u32 }

// No position or index is this large, as a map has fewer than 2^32 cells.
const nowhere: u32 = 0xffff_ffff

// `positions` has each labeled cell's position in the walk, in the order of the forest's marks.
pub type Labels { walk: List<Label>, positions: List<u32> }

// A label while the walk is being worked out. Its links are indexes into the list of picks.
data Node {
  parent: u32,
  size: u32 = 1,
  uphill_cells: u32,
  largest_child: u32 = nowhere,
  largest_child_size: u32 = 0,
  position: u32 = nowhere,
  next_child_position: u32 = nowhere,
}

// Marks the picked cells in the forest, and returns their labels.
pub fn Labels.new(edit forest: Forest, grid: WayGrid, picks: [Pick]) -> Labels {
  cells = parallel.map(picks, pick => grid.cell_at(pick.at))
  forest.mark(cells)
  ranks = parallel.map(cells, cell => u32(forest.rank_of(cell)))
  var by_rank = List.filled(picks.size, u32(0))
  for i, rank in ranks { by_rank[rank] = u32(i) }

  var nodes = parallel.filled_by(picks.size, i => {
    below = forest.step(cells[i])
    parent = if below == cells[i] {
      nowhere
    } else {
      by_rank[forest.rank_of(forest.land(below).cell)]
    }

    Node { parent, uphill_cells: picks[i].piece_size }
  })

  add_up_sizes(edit nodes)
  walk = lay_out_walk(edit nodes, cells, forest.width)
  Labels { walk, positions: parallel.map(by_rank, i => nodes[i].position) }
}

// Each node comes before its parent, so its own totals are complete when it's reached.
fn add_up_sizes(edit nodes: [Node]) {
  for i in 0..nodes.size {
    node = nodes[i]
    if node.parent == nowhere { continue }
    edit parent = nodes[node.parent]
    parent.size += node.size
    parent.uphill_cells += node.uphill_cells
    if node.size > parent.largest_child_size {
      (parent.largest_child, parent.largest_child_size) = (u32(i), node.size)
    }
  }
}

// Gives each node its position, parents first.
fn lay_out_walk(edit nodes: [Node], cells: [Cell], width: Int) -> List<Label> {
  blank = Label { cell_number: 0, size: 0, uphill_cells: 0, below_stem: 0 }
  var walk = List.filled(nodes.size, blank), next_root_position: u32 = 0
  for i in reverse 0..nodes.size {
    node = nodes[i]
    var position = next_root_position, below_stem = nowhere
    if node.parent == nowhere {
      next_root_position += node.size
    } else {
      edit parent = nodes[node.parent]
      if parent.largest_child == i {
        (position, below_stem) = (parent.position + 1, walk[parent.position].below_stem)
      } else {
        (position, below_stem) = (parent.next_child_position, parent.position)
        parent.next_child_position += node.size
      }
    }

    nodes[i].position = position
    nodes[i].next_child_position = position + 1 + node.largest_child_size
    cell_number = u32(cells[i].y * width + cells[i].x)
    walk[position] = Label {
      cell_number,
      size: node.size,
      uphill_cells: node.uphill_cells,
      below_stem,
    }
  }

  walk
}

pub fn Labels.byte_size(self) -> Int { 16 * @walk.size + 4 * @positions.size }

// Returns the position in the walk of a cell that has a label.
pub fn Labels.position_of(self, forest: Forest, cell: Cell) -> Int {
  @positions[forest.rank_of(cell)]
}

pub fn Labels.uphill_cells(self, position: Int) -> Int { @walk[position].uphill_cells }

pub fn Labels.cell_at(self, forest: Forest, position: Int) -> Cell {
  number = @walk[position].cell_number
  Cell { x: number % u32(forest.width), y: number / u32(forest.width) }
}

// Whether the label at `upper` is the one at `lower`, or drains through it.
pub fn Labels.covers(self, lower: Int, upper: Int) -> Bool {
  lower <= upper < lower + @walk[lower].size
}

// Returns the last label on the way from `upper` down to `lower`, before `lower` itself. There are
// at most eight to try, one for each neighbor.
pub fn Labels.last_before(self, lower: Int, upper: Int) -> Int {
  require lower != upper, @covers(lower, upper)

  var child = lower + 1
  while not @covers(child, upper) { child += @walk[child].size }
  child
}

// Returns the first label that both of these drain through, or none if they're in different trees.
pub fn Labels.first_shared(self, a: Int, b: Int) -> Int? {
  var early = min(a, b), late = max(a, b)
  while not @covers(early, late) {
    // A stem's positions are consecutive, so all of this one comes after `early`, and can't cover
    // it.
    below = @walk[late].below_stem
    if below == nowhere { return none }
    (early, late) = (min(early, below), max(early, below))
  }

  early
}
