test "cells that only share a corner have one ring" {
  found = trace_rings([Run { y: 0, start: 0, end: 1 }, Run { y: 1, start: 1, end: 2 }])
  expect found.holes.is_empty()
  expect found.outer.map(corner => (corner.x, corner.y))
    == [(0, 0), (1, 0), (1, 1), (2, 1), (2, 2), (1, 2), (1, 1), (0, 1)]
}

test "four cells in a diamond enclose a hole" {
  found =
    trace_rings([(0, 1), (1, 0), (1, 2), (2, 1)].map(((y, x)) => Run { y, start: x, end: x + 1 }))
  expect found.outer.size == 12
  expect found.holes.size == 1 and found.holes[0].size == 4
}
