// Fills a survey by raising water over all of it, and watching ponds join.
//
// A pond is a patch of wet cells, and its root is the lowest of them, or the first of those. It
// drains when it reaches the map's edge or ground that has drained. It also drains if the water
// gets more than the depth above its root, which is then a bottom. A cell is filled to the level at
// which it last joined a lower pond or drained ground.
//
// Gaps are wet from the start, so those outside the survey drain at once, and so does each border
// cell as the water reaches it. A gap is only the root of a pond that has no measured cell.

part proofs/links, proofs/rising, proofs/steps

import parallel
import ./proofs/borders { is_settled, is_trapped, wet_level }
import ./proofs/ways
import ./survey { Survey, lowest }

// Stands in for a root on ground that has drained. No cell has this number.
const drained = 0xffff_ffff

// It's higher than any elevation.
const above_all = 1 << 31

// The water reaches cells all over the map, so their links are fetched this many steps early.
const lookahead = 16

// A cell is filled at least to `level`, and at least as high as the cell that it links to. A root
// links to itself.
data Link { to: u32, level: i32 }

// A cell, and the level at which the water reaches it.
data Step { cell: u32, water: i32 }

// `tops` has what `follow` would return for each cell.
type Ponds { survey: Survey, links: List<Link>, tops: ProofOnly<List<Link>> }

pub fn filled(survey: Survey) -> List<i32> {
  claim is_settled(survey, result)

  var ponds = flooded(survey), levels = List<i32>()
  spec tops = ponds.tops
  levels.reserve(survey.size())
  for cell in 0..survey.size() {
    invariant ponds.survey == survey and ponds.tops == tops and ponds.is_linked()
    invariant levels.size == cell and every i in 0..cell { levels[i] == tops[i].level }

    levels.push(ponds.follow(cell).level)
  }

  proof settle(survey, tops, levels)
  levels
}

fn flooded(survey: Survey) -> Ponds {
  claim result.survey == survey and result.is_right(above_all)

  steps = lowest_first(survey)
  var ponds = Ponds(survey)
  spec var water = Int(lowest)
  for i, step in steps {
    invariant ponds.survey == survey and ponds.is_right(water)
    invariant water == if i == 0 { lowest } else { steps[i - 1].water }
    invariant every j in 0..i { is_flooded(survey, ponds.tops, steps[j].cell) }

    proof rise_to_step(survey, ponds.tops, steps, i, water, step.water)
    spec water = step.water
    if steps.get(i + lookahead) is some(later) { ponds.prefetch_around(later.cell) }
    ponds.flood(step.cell, step.water)
  }

  proof rise_to_step(survey, ponds.tops, steps, steps.size, water, above_all)
  ponds
}

fn lowest_first(survey: Survey) -> List<Step> {
  claim are_lowest_first(survey, result)

  var steps = parallel.filled_by(survey.size(), cell => {
    Step { cell: u32(cell), water: survey.ground(cell) }
  })

  steps.sort_by_int(step => step.water)
  steps
}

// Each cell starts as a pond of its own, and those on the edge have drained.
fn Ponds.new(survey: Survey) -> Ponds {
  claim result.survey == survey and result.is_right(lowest)

  links = parallel.filled_by(survey.size(), cell => {
    Link {
      to: if survey.is_on_edge(cell) { drained } else { u32(cell) },
      level: survey.ground(cell),
    }
  })

  proof start_dry(survey, links)
  Ponds { survey, tops: proof_only(links), links }
}

fn Ponds.prefetch_around(self, cell: Int) {
  for middle in [cell - @survey.width, cell, cell + @survey.width] {
    @links.prefetch(middle - 1)
    @links.prefetch(middle + 1)
  }
}

// Joins a cell that the water has just reached to each neighbor that's wet.
fn Ponds.flood(edit self, cell: Int, water: i32) {
  proved require @is_right(water) and @survey.has(cell) and wet_level(@survey, cell) == water
  claim @survey == old @survey and @is_right(water) and is_flooded(@survey, @tops, cell)
  claim every other in 0..@tops.size {
    if is_flooded(@survey, old @tops, other) { is_flooded(@survey, @tops, other) }
  }

  (wet, count) = @wet_neighbors(cell, water)
  for i in 0..count {
    invariant @survey == old @survey and @is_right(water) and stay_joined(@survey, old @tops, @tops)
    invariant every j in 0..i { are_joined(@survey, @tops, cell, wet[j]) }

    neighbor = wet[i]
    proof read_link(@survey, @links, @tops, cell)
    proof read_link(@survey, @links, @tops, neighbor)
    if @links[neighbor].to != @links[cell].to { @join(cell, neighbor, water) }
    prove @tops[cell].to == @tops[neighbor].to
    proof read_top(@survey, @tops, water, cell)
    proof read_top(@survey, @tops, water, neighbor)
  }

  proof stay_flooded(@survey, old @tops, @tops)
  prove is_flooded(@survey, @tops, cell) by { unfold is_flooded(@survey, @tops, cell) }
}

// It has no branch on whether a neighbor is wet, since on rough ground that can't be predicted.
inline fn Ponds.wet_neighbors(self, cell: Int, water: i32) -> ([Int; 9], Int) {
  proved require @is_right(water) and @survey.has(cell)
  claim 0 <= result.1 <= 9
    and every i in 0..result.1 { is_wet_neighbor(@survey, cell, result.0[i], water) }
  claim every other in 0..@links.size {
    if is_wet_neighbor(@survey, cell, other, water) {
      any i in 0..result.1 { result.0[i] == other }
    }
  }

  (width, height) = (@survey.width, @survey.height)
  (x, y) = (cell % width, cell / width)
  var wet = [0; 9], count = 0
  for k in 0..9 {
    invariant 0 <= count <= k
      and every i in 0..count { is_wet_neighbor(@survey, cell, wet[i], water) }
    invariant every other in 0..@links.size {
      if is_wet_neighbor(@survey, cell, other, water) and place_around(@survey, cell, other) < k {
        any i in 0..count { wet[i] == other }
      }
    }

    (across, down) = (k % 3 - 1, k / 3 - 1)
    proof neighbor_at(@survey, cell, across, down)
    if k != 4 and 0 <= x + across < width and 0 <= y + down < height {
      neighbor = cell + down * width + across
      proof read_link(@survey, @links, @tops, neighbor)
      wet[count] = neighbor
      count += Int(@links[neighbor].level <= water)
    }
  }

  (wet, count)
}

fn Ponds.join(edit self, a: Int, b: Int, water: i32) {
  proved require @is_right(water) and @survey.touch(a, b)
  proved require wet_level(@survey, a) <= water and wet_level(@survey, b) <= water
  claim @survey == old @survey and @is_right(water) and stay_joined(@survey, old @tops, @tops)
  claim @tops[a].to == @tops[b].to

  first = @root_of(a, water)
  second = @root_of(b, water)
  if first == second { return }

  proof root_is_first(@survey, @links, @tops, a)
  proof root_is_first(@survey, @links, @tops, b)
  (kept, lost) = if @outlasts(first, second) { (first, second) } else { (second, first) }
  proof ways.touch_is_mutual(@survey, a, b)
  proof spill(
    @survey,
    @tops,
    water,
    if lost == first { a } else { b },
    if lost == first { b } else { a },
  )
  proof root_is_wet(@survey, @tops, water, a)
  proof root_is_wet(@survey, @tops, water, b)
  @relink_root(lost, Link { to: kept, level: water })
}

// Whether the first of two roots is the one that's left when their ponds join.
fn Ponds.outlasts(self, a: u32, b: u32) -> Bool {
  if a == drained or b == drained { return a == drained }
  (@floor(a), a) < (@floor(b), b)
}

// The elevation of a pond's root. A gap has none, and counts as higher than any water.
fn Ponds.floor(self, root: u32) -> Int {
  claim if @links[root].level == wet_level(@survey, root) { result == floor_of(@survey, root) }

  // Testing the level first nearly always saves a slow read of the elevations.
  level = @links[root].level
  if level == lowest and @survey.is_gap(root) { above_all } else { level }
}

// Returns the root of a cell's pond, after draining the pond if it has got too deep.
fn Ponds.root_of(edit self, cell: Int, water: i32) -> u32 {
  proved require @is_right(water) and @survey.has(cell)
  claim @survey == old @survey and @is_right(water) and stay_joined(@survey, old @tops, @tops)
  claim result == @tops[cell].to and is_shallow(@survey, result, water)
  claim every other in 0..@tops.size {
    if is_shallow(@survey, (old @tops)[other].to, water) {
      @tops[other].to == (old @tops)[other].to
    }
  }

  root = @follow(cell).to
  proof root_is_first(@survey, @links, @tops, cell)
  if root == drained or water - @floor(root) <= @survey.depth { return root }

  link = Link { to: drained, level: @links[root].level }
  proof drain(@survey, @tops, water, root, link)
  @relink_root(root, link)
  drained
}

fn Ponds.relink_root(edit self, root: u32, link: Link) {
  proved require @is_linked() and can_relink(@survey, @links, root, link)
  claim @survey == old @survey and @is_linked() and @tops == moved(old @tops, root, link)

  @links[root] = link
  @tops = proof_only(moved(@tops, root, link))
}

// Returns a cell's root, and its level so far. It halves the chain of links on the way, so that no
// ground can keep chains long.
fn Ponds.follow(edit self, cell: Int) -> Link {
  proved require @is_linked() and @survey.has(cell)
  claim @survey == old @survey and @tops == old @tops and @is_linked() and result == @tops[cell]

  var at = cell, level = lowest
  loop {
    invariant @tops[cell].to == @tops[at].to and @tops[cell].level == max(level, @tops[at].level)
    decreases rank(@survey, at)

    link = @links[at]
    proof read_link(@survey, @links, @tops, at)
    level = max(level, link.level)
    if link.to == drained or link.to == at { return Link { to: link.to, level } }

    next = @links[link.to]
    shorter = Link { to: next.to, level: max(link.level, next.level) }
    proof relink(@survey, @links, @tops, at, shorter)
    @links[at] = shorter
    level = max(level, next.level)
    if next.to == drained { return Link { to: drained, level } }
    at = next.to
  }
}
