import uphill { BadGrid, Cell, NegativeDepth, fill_hollows }
import ./fill_model { FillModel }
import ./grounds { Ground, Recipe, Survey }
import ./pairs { cells_at }

// The rows go from north to south.
fn of_rows(rows: [List<i32>]) -> Ground { Ground.of(rows[0].size, rows.size, (x, y) => rows[y][x]) }

// The map has a row of walls above and below.
fn walled(wall: i32, middle: [i32]) -> Ground {
  Ground.of(middle.size, 3, (x, y) => if y == 1 { middle[x] } else { wall })
}

fn filled(ground: Ground, depth: Int, marker: i32? = none) -> Ground {
  Survey { ground, depth, marker }.filled()
}

fn count_at(ground: Ground, x: Int, y: Int) -> Int { ground.terrain().uphill_count(Cell { x, y }) }

test "a dimple in a gully is filled if it's no deeper than the depth" {
  gully = walled(90, [60, 50, 37, 40, 30, 20])
  expect filled(gully, each(0, 2)) == gully
  expect count_at(gully, 4, 1) == 6

  mended = filled(gully, each(3, 1000))
  expect mended == walled(90, [60, 50, 40, 40, 30, 20])
  expect count_at(mended, 4, 1) == 15
  expect mended.terrain().descent(Cell { x: 0, y: 1 }) == List.filled_by(6, x => Cell { x, y: 1 })
}

test "a filled gully drains to its mouth on the map's edge" {
  gully = walled(90, [60, 50, 38, 38, 38, 40])
  (head, mouth) = (Cell { x: 0, y: 1 }, Cell { x: 5, y: 1 })

  mended = filled(gully, 5)
  expect mended.terrain().descent(head) == List.filled_by(6, x => Cell { x, y: 1 })
  expect mended.terrain().next_cell(mouth) is none
  expect [5, 4, 2].map(x => count_at(mended, x, 1)) == [18, 15, 9]

  kept = filled(gully, 1)
  expect kept.terrain().descent(each(head, mouth)).last() == Cell { x: 2, y: 1 }
  expect count_at(kept, 2, 1) == 18
}

test "a filled gully drains to its mouth on the map's south edge" {
  bed = [60, 50, 38, 38, 38, 40]
  mended = filled(Ground.of(3, 6, (x, y) => if x == 1 { bed[y] } else { 90 }), 5)
  expect mended.terrain().descent(Cell { x: 1, y: 0 }) == List.filled_by(6, y => Cell { x: 1, y })
  expect count_at(mended, 1, 5) == 18
}

test "a sinkhole stays while the dimple in its side is filled" {
  sinkhole = walled(90, [90, 28, 30, 10, 50, 47, 48])
  expect filled(sinkhole, 1) == walled(90, [90, 28, 30, 10, 50, 48, 48])

  kept = filled(sinkhole, each(2, 39))
  expect kept == walled(90, [90, 30, 30, 10, 50, 48, 48])
  expect kept.terrain().descent(Cell { x: 1, y: 1 }).last() == Cell { x: 3, y: 1 }
  expect filled(sinkhole, 40) == walled(90, [90, 50, 50, 50, 50, 48, 48])
}

test "of two equally low hollows, the first is the bottom" {
  twins = walled(9, [9, 2, 4, 2, 9])
  expect filled(twins, 1) == twins

  joined = filled(twins, each(2, 6))
  expect joined == walled(9, [9, 2, 4, 4, 9])
  expect count_at(joined, 1, 1) == 15
  expect filled(twins, 7) == walled(9, [9, 9, 9, 9, 9])
}

test "a hollow spills across corners" {
  hollow = of_rows([[9, 9, 9, 9], [9, 1, 9, 9], [9, 9, 5, 9], [9, 9, 9, 3]])
  expect filled(hollow, 3) == hollow
  expect filled(hollow, each(4, 100))
    == of_rows([[9, 9, 9, 9], [9, 5, 9, 9], [9, 9, 5, 9], [9, 9, 9, 3]])
}

test "a map that's all border doesn't change" {
  strip = each(of_rows([[5, 1, 5, 0, 5]]), of_rows([[5], [1], [5], [0], [5]]), of_rows([[7]]))
  expect filled(strip, 100) == strip
}

test "a gap in a gully is filled, but only if its marker is given" {
  gully = walled(90, [60, 50, -9999, 40, 30, 20])
  mended = filled(gully, 0, marker: -9999)
  expect mended == walled(90, [60, 50, 40, 40, 30, 20])
  expect count_at(mended, 4, 1) == 15
  expect filled(gully, 5) == gully
  expect count_at(gully, 4, 1) == 3
}

test "a gully with both a dimple and a gap is mended in one filling" {
  gully = walled(90, [60, 47, 50, -9999, 40, 30, 20])
  expect count_at(gully, 5, 1) == 3

  mended = filled(gully, 5, marker: -9999)
  expect mended == walled(90, [60, 50, 50, 40, 40, 30, 20])
  expect count_at(mended, 5, 1) == 18
}

test "an unmeasured pond is as low as its lowest bank" {
  pond = walled(9, [9, 5, -1, -1, 3, 9])
  expect filled(pond, each(0, 5), marker: -1) == walled(9, [9, 5, 3, 3, 3, 9])
  expect filled(pond, 6, marker: -1) == walled(9, [9, 9, 9, 9, 9, 9])
}

test "gaps outside the survey become the lowest ground, and the border beside them stays" {
  survey = of_rows([[32767, 9, 9, 9, 9, 9], [9, 32767, 1, 4, 2, 9], [9, 9, 9, 9, 9, 9]])
  expect filled(survey, 1, marker: 32767)
    == of_rows([[-2147483648, 9, 9, 9, 9, 9], [9, -2147483648, 1, 4, 2, 9], [9, 9, 9, 9, 9, 9]])
  expect filled(survey, each(2, 100), marker: 32767)
    == of_rows([[-2147483648, 9, 9, 9, 9, 9], [9, -2147483648, 1, 4, 4, 9], [9, 9, 9, 9, 9, 9]])
}

test "outside gaps lead to the map's edge" {
  survey = of_rows([[9, 9, 9, 9, 9], [9, 8, -9999, 8, 9], [9, 8, -9999, 8, 9], [9, 9, -9999, 9, 9]])
  after = filled(survey, 0, marker: -9999)
  expect after.terrain().descent(Cell { x: 1, y: 1 }) == cells_at([(1, 1), (2, 1), (2, 2), (2, 3)])
  expect count_at(after, 2, 3) == 20
}

test "two descents that leave the survey on opposite sides of a ridge may meet outside it" {
  ridge = [-9999, 10, 20, 30, 20, 10, -9999]
  after = filled(Ground.of(7, 4, (x, y) => if y == 0 { -9999 } else { ridge[x] }), 5, marker: -9999)
  expect after.terrain().meeting_point(Cell { x: 2, y: 2 }, Cell { x: 4, y: 2 })
    == Cell { x: 0, y: 0 }
  expect count_at(after, 0, 0) == 28
}

test "a map of nothing but gaps is all outside" {
  side = each(2, 5)
  expect filled(Ground.of(side, side, (_, _) => 32767), each(0, 100), marker: 32767)
    == Ground.of(side, side, (_, _) => -2147483648)
}

// Puts the marker in a rectangle, which includes both corners.
fn with_gap(ground: Ground, first: (Int, Int), last: (Int, Int)) -> Ground {
  Ground.of(ground.width, ground.height, (x, y) => {
    if first.0 <= x <= last.0 and first.1 <= y <= last.1 { -9999 } else { ground.at(Cell { x, y }) }
  })
}

test "a line of gaps is a channel through a ridge, unless the ridge's cells are given" {
  valleys = Ground.of(100, 100, (x, y) => {
    if x < 50 {
      10_000 - 10 * y + 100 * (x - 25).abs()
    } else {
      9800 - 10 * y + 100 * (x - 75).abs()
    }
  })

  depth = each(0, 50, Int.max_value())
  cut = with_gap(valleys, (25, 50), (75, 50))
  expect count_at(filled(valleys, depth), 25, 90) == 4459
  expect count_at(filled(cut, depth, marker: -9999), 25, 90) == 1911

  bridged = with_gap(with_gap(valleys, (25, 50), (47, 50)), (52, 50), (75, 50))
  expect count_at(filled(bridged, depth, marker: -9999), 25, 90) == 4459
}

test "a thin outside gap takes every descent that comes beside it" {
  slope = Ground.of(100, 100, (_, y) => 1000 - 10 * y)
  expect count_at(filled(slope, 50), 40, 90) == 91
  expect count_at(filled(with_gap(slope, (0, 50), (79, 50)), 50, marker: -9999), 40, 90) == 39
}

test "an outside gap along the survey's boundary drains a gully, unless it's cropped off" {
  gully = Ground.of(100, 100, (x, y) => 10_000 - 10 * y + 100 * (x - 1).abs())
  expect count_at(filled(with_gap(gully, (0, 0), (0, 99)), 50, marker: -9999), 1, 90) == 99

  cropped = Ground.of(99, 100, (x, y) => gully.at(Cell { x: x + 1, y }))
  expect count_at(filled(cropped, 50), 0, 90) == 99 * 91
}

test "a wide gap on a slope is filled level, and sends everything out by one cell" {
  slope = Ground.of(100, 100, (x, y) => 10_000 - 10 * y + x)
  expect count_at(filled(slope, 50), 50, 70) == 71

  lake = filled(with_gap(slope, (40, 40), (59, 59)), 50, marker: -9999)
  expect count_at(lake, 50, 70) == 10

  // The lower bank still catches all that's above the gap.
  area = lake.terrain().uphill_area_of(List.filled_by(22, k => Cell { x: 39 + k, y: 60 }))
  expect slope.terrain().uphill_area(Cell { x: 50, y: 60 }).cells().all(cell => area.has(cell))
}

// The gully falls to the south along x = 50, and its reading at (50, 80) is too low by `error`.
fn misread_gully(error: Int) -> Ground {
  Ground.of(100, 100, (x, y) => {
    10_000 - 10 * y + 100 * (x - 50).abs() - if (x, y) == (50, 80) { error } else { 0 }
  })
}

test "one reading that's too low to fill makes a bottom, and hides the gully above it" {
  head = Cell { x: 50, y: 0 }
  mended = filled(misread_gully(60), 50)
  expect count_at(mended, 50, 90) == 9100
  expect mended.terrain().descent(head).last() == Cell { x: 50, y: 99 }

  cut = filled(misread_gully(61), 50)
  expect count_at(cut, 50, 90) == 900
  expect cut.terrain().descent(head).last() == Cell { x: 50, y: 80 }
}

test "a marker in place of a low reading mends the gully, but only if the marker is given" {
  marked = with_gap(misread_gully(61), (50, 80), (50, 80))
  expect count_at(filled(marked, 50, marker: -9999), 50, 90) == 9100
  expect count_at(filled(marked, 50), 50, 90) == 900
}

test "the lowest elevation is only a gap if it's the marker" {
  pond = walled(9, [9, 0, -2147483648, 0, 4, 9])
  expect filled(pond, 5, marker: 0) == walled(9, [9, -2147483648, -2147483648, -2147483648, 4, 9])
  expect filled(pond, 5, marker: -2147483648) == walled(9, [9, 0, 0, 0, 4, 9])
}

test "the deepest hollow that there can be is filled by a depth that's large enough" {
  pit = walled(2147483647, [2147483647, -2147483648, 2147483647])
  expect filled(pit, 4294967294) == pit
  expect filled(pit, each(4294967295, 9223372036854775807)) == Ground.of(3, 3, (_, _) => 2147483647)
}

test "a bad grid is refused as it is for indexing, and after that a negative depth" {
  nine = List.filled(9, i32(0))
  expect fill_hollows(3, 3, nine, -1) fails NegativeDepth { depth: -1 }
  expect fill_hollows(3, 3, nine, Int.min_value()) fails NegativeDepth { .. }

  depth = each(-1, 0)
  expect fill_hollows(0, 3, [], depth) fails BadGrid.no_cells
  expect fill_hollows(-3, -3, nine, depth) fails BadGrid.no_cells
  expect fill_hollows(1 << 16, 1 << 16, nine, depth) fails BadGrid.too_many_cells
  expect fill_hollows(Int.max_value(), 2, nine, depth) fails BadGrid.too_many_cells
  expect fill_hollows(3, 3, nine[..8], depth) fails BadGrid.wrong_size(9)
}

test "filling gives what the plain model does" (recipe: Recipe, seed: u16) {
  survey = recipe.ground().surveyed(seed)
  expect survey.filled() == FillModel(survey).filled()
}

test "filling never lowers a measured cell, or raises one by more than the depth" (
  recipe: Recipe,
  seed: u16,
) {
  survey = recipe.ground().surveyed(seed)
  after = survey.filled()
  for i, before in survey.ground.elevations {
    if before != survey.marker {
      expect 0 <= Int(after.elevations[i]) - before <= survey.depth
    }
  }
}

test "a descent only ends on level ground with a bottom, a border cell or an outside gap" (
  recipe: Recipe,
  seed: u16,
) {
  survey = recipe.ground().surveyed(seed)
  (after, plain) = (survey.filled(), FillModel(survey))
  terrain = after.terrain()
  for end in after.cells().filter(cell => terrain.next_cell(cell) is none) {
    flat = fill_model.reach(after, [end], cell => after.at(cell) == after.at(end), _ => false)
    expect flat.any(cell => plain.role(cell) != :other)
  }
}

test "with every hollow filled, no descent ends short of the map's edge" (
  recipe: Recipe,
  seed: u16,
) {
  after = Survey { ..recipe.ground().surveyed(seed), depth: Int.max_value() }.filled()
  terrain = after.terrain()
  for end in after.cells().filter(cell => terrain.next_cell(cell) is none) {
    expect after.is_on_edge(end)
  }
}

test "a bottom's own descent gets no lower" (recipe: Recipe, seed: u16) {
  survey = recipe.ground().surveyed(seed)
  (after, plain) = (survey.filled(), FillModel(survey))
  terrain = after.terrain()
  for bottom in after.cells().filter(cell => plain.role(cell) == :bottom) {
    expect terrain.descent(bottom).all(cell => after.at(cell) == survey.ground.at(bottom))
  }
}
