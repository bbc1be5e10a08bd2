// A slow and obvious version of the package, written from SPEC.md and NOTES.md. It calls none of
// the package's code.

import random
import uphill { Cell }
import ./grounds { Ground }

pub type Model { ground: Ground, next: List<Cell?> }

pub fn Model.new(ground: Ground) -> Model {
  cells = ground.cells()
  var next = cells.map(cell => steepest_neighbor(ground, cell))

  // Each cell's number of level steps from one that has a way down, or from an end.
  var steps: List<Int?> = next.map(found => if found is none { none } else { some(0) })
  count_level_steps(ground, cells.filter(cell => steps[ground.index_of(cell)] == 0), edit steps)

  // Level ground with no way down ends at its first cell on the edge, or else at its first cell.
  for cell in cells.filter(cell => ground.is_on_edge(cell)) + cells {
    if steps[ground.index_of(cell)] is none {
      steps[ground.index_of(cell)] = 0
      count_level_steps(ground, [cell], edit steps)
    }
  }

  for i, cell in cells {
    if steps[i] is some(count) and count > 0 {
      nearer = level_neighbors(ground, cell).filter(to => steps[ground.index_of(to)] == count - 1)
      next[i] = nearer[0]
    }
  }

  Model { ground, next }
}

pub fn neighbors(ground: Ground, cell: Cell) -> List<Cell> {
  [(0, -1), (1, 0), (0, 1), (-1, 0), (1, -1), (1, 1), (-1, 1), (-1, -1)]
    .map(((dx, dy)) => Cell { x: cell.x + dx, y: cell.y + dy })
    .filter(to => 0 <= to.x < ground.width and 0 <= to.y < ground.height)
}

pub fn level_neighbors(ground: Ground, cell: Cell) -> List<Cell> {
  neighbors(ground, cell).filter(to => ground.at(to) == ground.at(cell))
}

fn steepest_neighbor(ground: Ground, cell: Cell) -> Cell? {
  var best: Cell? = none, best_score = i128(0)
  for to in neighbors(ground, cell) {
    drop = i128(ground.at(cell) - ground.at(to))
    distance_squared = (to.x - cell.x).pow(2) + (to.y - cell.y).pow(2)
    score = drop * drop * i128(2 / distance_squared)
    if drop > 0 and score > best_score { (best, best_score) = (some(to), score) }
  }

  best
}

fn count_level_steps(ground: Ground, starts: [Cell], edit steps: [Int?]) {
  var queue = Deque<Cell>()
  for cell in starts { queue.push_back(cell) }
  while queue.pop_front() is some(cell) {
    count = steps[ground.index_of(cell)] else panic("only counted cells are queued")
    for to in level_neighbors(ground, cell) {
      if steps[ground.index_of(to)] is none {
        steps[ground.index_of(to)] = count + 1
        queue.push_back(to)
      }
    }
  }
}

pub fn Model.next_cell(self, cell: Cell) -> Cell? { @next[@ground.index_of(cell)] }

pub fn Model.descent(self, start: Cell) -> List<Cell> {
  var cells: List<Cell> = [start]
  while @next_cell(cells[cells.size - 1]) is some(next) { cells.push(next) }
  cells
}

// For each spot in reading order, the cells whose descents pass through it, in reading order too.
pub fn Model.uphill_areas(self) -> List<List<Cell>> {
  var areas = List.filled(@next.size, List<Cell>())
  for cell in @ground.cells() {
    for spot in @descent(cell) { areas[@ground.index_of(spot)].push(cell) }
  }

  areas
}

// The cells whose descents pass through at least one of the spots, in reading order.
pub fn Model.uphill_area_of(self, spots: [Cell]) -> List<Cell> {
  var is_in: List<Bool?> = List.filled(@next.size, none)
  for spot in spots { is_in[@ground.index_of(spot)] = true }

  // A descent is only followed as far as a cell whose answer is known.
  for start in @ground.cells() {
    var passed = List<Int>(), at = start
    while is_in[@ground.index_of(at)] is none {
      passed.push(@ground.index_of(at))
      at = @next_cell(at) else break
    }

    answer = is_in[@ground.index_of(at)] == true
    for i in passed { is_in[i] = answer }
  }

  @ground.cells().filter(cell => is_in[@ground.index_of(cell)] == true)
}

// Picks spots of every kind: scattered, side by side, down one descent, and repeated.
pub fn Model.pick_spots(self, edit rng: random.Rng) -> List<Cell> {
  var spots = List<Cell>()
  for _ in 0..=rng.below(1 << rng.below(6)) {
    cell = Cell { x: rng.below(@ground.width), y: rng.below(@ground.height) }
    path = @descent(cell)
    spots.push(cell)
    match rng.below(6) {
      0 => spots.extend(neighbors(@ground, cell))
      1 => spots.push(path[rng.below(path.size)])
      2 => spots.extend(path[..rng.below(path.size)])
      3 => spots.extend(List.filled_by(@ground.width - cell.x, k => Cell {
        x: cell.x + k,
        y: cell.y,
      }))
      else => {}
    }
  }

  rng.shuffle(edit spots)
  spots
}

// For each cell in reading order, the first cell that its descent shares with that of `other`.
pub fn Model.meeting_points(self, other: Cell) -> List<Cell?> {
  var found: List<Cell?> = List.filled(@next.size, none), is_known = List.filled(@next.size, false)
  for cell in @descent(other) {
    (found[@ground.index_of(cell)], is_known[@ground.index_of(cell)]) = (some(cell), true)
  }

  for start in @ground.cells() {
    var passed = List<Int>(), at = start
    while not is_known[@ground.index_of(at)] {
      passed.push(@ground.index_of(at))
      at = @next_cell(at) else break
    }

    for i in passed {
      (found[i], is_known[i]) = (found[@ground.index_of(at)], true)
    }
  }

  found
}

// The size of each spot's uphill area, in reading order.
pub fn Model.uphill_counts(self) -> List<Int> {
  var counts = List.filled(@next.size, 1), waiting = List.filled(@next.size, 0)
  for step in @next {
    if step is some(to) { waiting[@ground.index_of(to)] += 1 }
  }

  var ready = @ground.cells().filter(cell => waiting[@ground.index_of(cell)] == 0)
  while ready.pop() is some(cell) {
    to = @next_cell(cell) else continue
    counts[@ground.index_of(to)] += counts[@ground.index_of(cell)]
    waiting[@ground.index_of(to)] -= 1
    if waiting[@ground.index_of(to)] == 0 { ready.push(to) }
  }

  counts
}
