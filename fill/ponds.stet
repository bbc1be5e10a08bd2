// Fills a survey by raising water over all of it, and watching ponds join.
//
// A pond is a patch of wet cells, and its root is the lowest of them, or the first of those. It
// drains when it reaches the map's edge or ground that has drained. It also drains if the water
// gets more than the depth above its root, which is then a bottom. A cell is filled to the level at
// which it last joined a lower pond or drained ground.
//
// Gaps are wet from the start, so those outside the survey drain at once, and so does each border
// cell as the water reaches it. A gap is only the root of a pond that has no measured cell.

import parallel
import ./survey { Survey, lowest }

// Stands in for a root on ground that has drained. No cell has this number.
const drained = 0xffff_ffff

// The water reaches cells all over the map, so their links are fetched this many steps early.
const lookahead = 16

// A cell is filled at least to `level`, and at least as high as the cell that it links to. A root
// links to itself.
data Link { to: u32, level: i32 }

// A cell, and the level at which the water reaches it.
data Step { cell: u32, water: i32 }

type Ponds { survey: Survey, links: List<Link> }

pub fn filled(survey: Survey) -> List<i32> {
  var ponds = flooded(survey), levels = List<i32>()
  levels.reserve(survey.size())
  for cell in 0..survey.size() { levels.push(ponds.follow(cell).level) }
  levels
}

fn flooded(survey: Survey) -> Ponds {
  steps = lowest_first(survey)
  var ponds = Ponds(survey)
  for i, step in steps {
    if steps.get(i + lookahead) is some(later) { ponds.prefetch_around(later.cell) }
    ponds.flood(step.cell, step.water)
  }

  ponds
}

fn lowest_first(survey: Survey) -> List<Step> {
  var steps = parallel.filled_by(survey.size(), cell => {
    Step { cell: u32(cell), water: survey.ground(cell) }
  })

  steps.sort_by_int(step => step.water)
  steps
}

// Each cell starts as a pond of its own, and those on the edge have drained.
fn Ponds.new(survey: Survey) -> Ponds {
  links = parallel.filled_by(survey.size(), cell => {
    Link {
      to: if survey.is_on_edge(cell) { drained } else { u32(cell) },
      level: survey.ground(cell),
    }
  })

  Ponds { survey, links }
}

fn Ponds.prefetch_around(self, cell: Int) {
  for middle in [cell - @survey.width, cell, cell + @survey.width] {
    @links.prefetch(middle - 1)
    @links.prefetch(middle + 1)
  }
}

// Joins a cell that the water has just reached to each neighbor that's wet.
fn Ponds.flood(edit self, cell: Int, water: i32) {
  (wet, count) = @wet_neighbors(cell, water)
  for neighbor in wet[..count] {
    if @links[neighbor].to != @links[cell].to { @join(cell, neighbor, water) }
  }
}

// It has no branch on whether a neighbor is wet, since on rough ground that can't be predicted.
inline fn Ponds.wet_neighbors(self, cell: Int, water: i32) -> ([Int; 9], Int) {
  (width, height) = (@survey.width, @survey.height)
  (x, y) = (cell % width, cell / width)
  var wet = [0; 9], count = 0
  for k in 0..9 {
    (across, down) = (k % 3 - 1, k / 3 - 1)
    if k != 4 and 0 <= x + across < width and 0 <= y + down < height {
      neighbor = cell + down * width + across
      wet[count] = neighbor
      count += Int(@links[neighbor].level <= water)
    }
  }

  (wet, count)
}

fn Ponds.join(edit self, a: Int, b: Int, water: i32) {
  first = @root_of(a, water)
  second = @root_of(b, water)
  if first == second { return }
  (kept, lost) = if @outlasts(first, second) { (first, second) } else { (second, first) }
  @links[lost] = Link { to: kept, level: water }
}

// Whether the first of two roots is the one that's left when their ponds join.
fn Ponds.outlasts(self, a: u32, b: u32) -> Bool {
  if a == drained or b == drained { return a == drained }
  (@floor(a), a) < (@floor(b), b)
}

// The elevation of a pond's root. A gap has none, and counts as higher than any water.
fn Ponds.floor(self, root: u32) -> Int {
  // Testing the level first nearly always saves a slow read of the elevations.
  level = @links[root].level
  if level == lowest and @survey.is_gap(root) { 1 << 31 } else { level }
}

// Returns the root of a cell's pond, after draining the pond if it has got too deep.
fn Ponds.root_of(edit self, cell: Int, water: i32) -> u32 {
  root = @follow(cell).to
  if root == drained or water - @floor(root) <= @survey.depth { return root }
  @links[root].to = drained
  drained
}

// Returns a cell's root, and its level so far. It halves the chain of links on the way, so that no
// ground can keep chains long.
fn Ponds.follow(edit self, cell: Int) -> Link {
  var at = cell, level = @links[cell].level
  loop {
    link = @links[at]
    level = max(level, link.level)
    if link.to == drained or link.to == at { return Link { to: link.to, level } }

    next = @links[link.to]
    @links[at] = Link { to: next.to, level: max(link.level, next.level) }
    level = max(level, next.level)
    if next.to == drained { return Link { to: drained, level } }
    at = next.to
  }
}
