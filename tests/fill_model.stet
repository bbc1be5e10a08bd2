// A slow and obvious version of filling, written from NOTES.md. It calls none of the package's
// code.

import uphill { Cell }
import ./grounds { Ground, Survey }
import ./model { neighbors }

pub type Role = outside | border | bottom | other

pub type FillModel { ground: Ground, marker: i32?, roles: List<Role> }

pub fn FillModel.new(survey: Survey) -> FillModel {
  Survey { ground, depth, marker } = survey
  cells = ground.cells()
  var plain = FillModel { ground, marker, roles: cells.map(_ => Role.other) }
  edge_gaps = cells.filter(cell => ground.is_on_edge(cell) and plain.is_gap(cell))
  for gap in reach(ground, edge_gaps, cell => plain.is_gap(cell), _ => false) {
    plain.roles[ground.index_of(gap)] = :outside
  }

  for i, cell in cells {
    if plain.is_gap(cell) { continue }
    if ground.is_on_edge(cell) or neighbors(ground, cell).any(to => plain.role(to) == :outside) {
      plain.roles[i] = :border
    }
  }

  for i, cell in cells {
    if plain.is_bottom(cell, depth) { plain.roles[i] = :bottom }
  }

  plain
}

pub fn FillModel.role(self, cell: Cell) -> Role { @roles[@ground.index_of(cell)] }

pub fn FillModel.is_gap(self, cell: Cell) -> Bool {
  @ground.elevations[@ground.index_of(cell)] == @marker
}

fn FillModel.is_bottom(self, cell: Cell, depth: Int) -> Bool {
  if @is_gap(cell) or @role(cell) == :border { return false }
  reached = reach(
    @ground,
    [cell],
    to => @is_gap(to) or @ground.at(to) - @ground.at(cell) <= depth,
    to => @is_escape(cell, to),
  )

  not reached.any(to => @is_escape(cell, to))
}

// Whether a cell isn't a bottom if a way that's low enough reaches `to`.
fn FillModel.is_escape(self, cell: Cell, to: Cell) -> Bool {
  if @is_gap(to) { return false }
  @role(to) == :border
    or @ground.at(to) < @ground.at(cell)
    or (@ground.at(to) == @ground.at(cell) and (to.y, to.x) < (cell.y, cell.x))
}

// Returns the cells that can be reached through those that are open. It stops early at a goal.
pub fn reach(
  ground: Ground,
  starts: [Cell],
  is_open: fn(Cell) -> Bool,
  is_goal: fn(Cell) -> Bool,
) -> List<Cell> {
  var found = copy starts, seen = Set.of(starts), done = 0
  while done < found.size and not is_goal(found[done]) {
    for to in neighbors(ground, found[done]) {
      if is_open(to) and not seen.has(to) {
        seen.add(to)
        found.push(to)
      }
    }

    done += 1
  }

  found
}

// Each cell's level is lowered to that of a way through one of its neighbors, until none changes.
pub fn FillModel.filled(self) -> Ground {
  cells = @ground.cells()
  var levels = cells.map(cell => match @role(cell) {
    :border | :bottom => @ground.at(cell)
    :outside | :other => Int.max_value()
  })

  var changed = Deque<Cell>()
  for cell in cells {
    if @role(cell) is :border | :bottom { changed.push_back(cell) }
  }

  while changed.pop_front() is some(next) {
    for cell in neighbors(@ground, next) {
      rest = levels[@ground.index_of(next)]
      level = if @is_gap(cell) { rest } else { max(@ground.at(cell), rest) }
      if level < levels[@ground.index_of(cell)] {
        levels[@ground.index_of(cell)] = level
        changed.push_back(cell)
      }
    }
  }

  Ground.of(@ground.width, @ground.height, (x, y) => {
    if @role(Cell { x, y }) == :outside { -2147483648 } else { levels[y * @ground.width + x] }
  })
}
