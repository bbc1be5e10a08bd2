import ../tests/pairs { corners_at }

test "cells that only share a corner have one ring" {
  found = trace_rings([Run { y: 0, start: 0, end: 1 }, Run { y: 1, start: 1, end: 2 }])
  expect found.holes.is_empty()
  expect found.outer == corners_at([(0, 0), (1, 0), (1, 1), (2, 1), (2, 2), (1, 2), (1, 1), (0, 1)])
}

test "four cells in a diamond enclose a hole" {
  found =
    trace_rings([(0, 1), (1, 0), (1, 2), (2, 1)].map(((y, x)) => Run { y, start: x, end: x + 1 }))
  expect found.outer.size == 12
  expect found.holes.size == 1 and found.holes[0].size == 4
}

// Takes a # for each of the area's cells.
fn traced(rows: [Str]) -> Outline {
  var runs = List<Run>()
  for y, row in rows {
    for x, symbol in row.bytes {
      if symbol != '#' { continue }
      if x > 0 and row[x - 1] == '#' {
        runs[runs.size - 1].end += 1
      } else {
        runs.push(Run { y, start: x, end: x + 1 })
      }
    }
  }

  trace_rings(runs)
}

fn clockwise(left: Int, top: Int, right: Int, bottom: Int) -> List<Corner> {
  corners_at([(left, top), (right, top), (right, bottom), (left, bottom)])
}

test "parts that are side by side each have an outer ring" {
  expect traced(["#.##.#", "#.##.."]) == Outline {
    outer: clockwise(0, 0, 1, 2),
    holes: [],
    other_outers: [clockwise(2, 0, 4, 2), clockwise(5, 0, 6, 1)],
  }
}

test "no ring crosses an empty row" {
  expect traced(["..", "##", "..", "##", "..", "..", ".#"]) == Outline {
    outer: clockwise(0, 1, 2, 2),
    holes: [],
    other_outers: [clockwise(0, 3, 2, 4), clockwise(1, 6, 2, 7)],
  }
}

test "a part may lie in the hole of another, which needn't be the first" {
  expect traced(["#.#####", "..#...#", "..#.#.#", "..#...#", "..#####"]) == Outline {
    outer: clockwise(0, 0, 1, 1),
    holes: [corners_at([(3, 4), (6, 4), (6, 1), (3, 1)])],
    other_outers: [clockwise(2, 0, 7, 5), clockwise(4, 2, 5, 3)],
  }
}
