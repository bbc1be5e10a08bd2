// Traces the outline of an area from its runs.
//
// Each run has two vertical edges, numbered 2i for the start of run i and 2i + 1 for its end. A
// ring keeps the area on its right, so it goes north along a start and south along an end. Between
// edges, it follows the line that separates two rows.

import ./area { Run }

// A point where cells meet. Corner (x, y) is the northwest corner of cell (x, y).
pub data Corner { x: Int, y: Int }

// Each ring lists just the corners where it turns, and closes from its last one back to its first.
// With north at the top, outer rings go clockwise and holes go the other way. Cells that only share
// a corner count as joined, so rings may touch at a corner, but they never cross.
//
// The area of several spots may be in separate parts. Then `outer` goes around the part with its
// first cell, `other_outers` has a ring for each of the rest, and `holes` has every part's holes.
pub data Outline {
  outer: List<Corner>,
  holes: List<List<Corner>>,
  other_outers: List<List<Corner>> = [],
}

// The runs have to be those of an Area.
pub fn trace_rings(runs: [Run]) -> Outline {
  claim terminates

  next = link_edges(runs)
  var is_traced = List.filled(next.size, false)
  var holes = List<List<Corner>>(), other_outers = List<List<Corner>>()
  outer = trace_ring(runs, next, 0, edit is_traced)
  for edge in 0..next.size {
    if is_traced[edge] { continue }

    // This is the ring's first edge in reading order, so what the ring encloses is to its east.
    ring = trace_ring(runs, next, edge, edit is_traced)
    if is_start(edge) { other_outers.push(ring) } else { holes.push(ring) }
  }

  Outline { outer, holes, other_outers }
}

fn is_start(edge: Int) -> Bool { edge & 1 == 0 }

fn x_of(runs: [Run], edge: Int) -> Int {
  if is_start(edge) { runs[edge >> 1].start } else { runs[edge >> 1].end }
}

// Returns the edge that follows each edge in its ring.
fn link_edges(runs: [Run]) -> List<Int> {
  var next = List.filled(2 * runs.size, 0), above = 0, below = 0
  for row in runs.chunks_by(run => run.y) {
    // If the row above is empty, the rings around the last runs close before this row's begin.
    if below > 0 and runs[above >> 1].y + 1 < row[0].y {
      link_rows(runs, above, below, below, edit next)
      above = below
    }

    end = below + 2 * row.size
    link_rows(runs, above, below, end, edit next)
    (above, below) = (below, end)
  }

  link_rows(runs, above, below, below, edit next)
  next
}

// Links the edges of one row, from `first` to `middle`, with those of the row below, from `middle`
// to `end`. Taken from west to east, they pair up: a ring arrives by one and leaves by the other.
fn link_rows(runs: [Run], first: Int, middle: Int, end: Int, edit next: [Int]) {
  proved require middle <= end

  var above = first, below = middle
  while above < middle or below < end {
    decreases max(middle - above, 0) + end - below

    var arriving = 0, leaving = 0
    for _ in 0..2 {
      if below == end or (above < middle and place(runs, above) <= place(runs, below)) {
        if is_start(above) { leaving = above } else { arriving = above }
        above += 1
      } else {
        if is_start(below) { arriving = below } else { leaving = below }
        below += 1
      }
    }

    next[arriving] = leaving
  }
}

// Orders edges from west to east. Putting a start before an end at the same x is what joins cells
// that only share a corner.
fn place(runs: [Run], edge: Int) -> Int { 2 * x_of(runs, edge) + (edge & 1) }

fn trace_ring(runs: [Run], next: [Int], first: Int, edit is_traced: [Bool]) -> List<Corner> {
  var corners = List<Corner>(), edge = first
  while not is_traced[edge] {
    decreases is_traced.count(is_done => not is_done)

    is_traced[edge] = true
    (from_x, to_x) = (x_of(runs, edge), x_of(runs, next[edge]))
    if from_x != to_x {
      y = runs[edge >> 1].y + Int(not is_start(edge))
      corners.push(Corner { x: from_x, y })
      corners.push(Corner { x: to_x, y })
    }

    edge = next[edge]
  }

  corners
}
