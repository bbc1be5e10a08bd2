// Makes every call that README.md lists. test/user.sh builds it as a separate program that has
// added the package, so it can't import anything else from this project.

import uphill { Area, BadGrid, Cell, Corner, NegativeDepth, NoSpots, OffMap, Outline, Run, Terrain }

const gully: List<i32> = [60, 90, 62, 50, 80, 52, 70, 30, 70, 60, 10, 60]

fn main() {
  check_gully()
  check_area(Terrain(3, 4, gully).uphill_area(at(1, 2)))
  check_spots()
  check_ridge()
  check_level_ground()
  check_failures()
  check_filling()
}

fn check_gully() {
  terrain = Terrain(3, 4, gully)
  verify(terrain.width() == 3 and terrain.height() == 4, "the map's size")
  verify(512 <= terrain.byte_size() <= 17 * 1024 / 16, "the size of an index of one tile")
  verify(terrain.descent(at(0, 0)) == [at(0, 0), at(0, 1), at(1, 2), at(1, 3)], "a descent")
  verify(terrain.next_cell(at(1, 2)) == at(1, 3), "the next cell")
  verify(terrain.next_cell(at(1, 3)) is none, "the next cell at the bottom")
  verify(terrain.uphill_count(at(1, 3)) == 12, "the count at the bottom")
  verify(terrain.drains_through(at(0, 0), at(1, 2)), "a check from above")
  verify(not terrain.drains_through(at(1, 3), at(1, 2)), "a check from below")
  verify(terrain.meeting_point(at(0, 0), at(2, 0)) == at(1, 2), "the meeting point")
}

// The area is the gully's first two rows, and (1, 2).
fn check_area(area: Area) {
  runs = [(0, 0, 3), (1, 0, 3), (2, 1, 2)].map(((y, start, end)) => Run { y, start, end })
  cells = [at(0, 0), at(1, 0), at(2, 0), at(0, 1), at(1, 1), at(2, 1), at(1, 2)]
  verify(area.runs == runs, "the area's runs")
  verify(area.cells() == cells, "the area's cells")
  verify(area.count() == 7, "the area's count")
  verify(area.has(at(1, 2)) and not area.has(at(0, 2)), "what the area has")

  corners = [(0, 0), (3, 0), (3, 2), (2, 2), (2, 3), (1, 3), (1, 2), (0, 2)]
  outline: Outline = area.outline()
  verify(outline.outer == corners.map(((x, y)) => Corner { x, y }), "the outer ring")
  verify(outline.holes.is_empty(), "the holes")
}

fn check_spots() {
  (terrain, spots) = (Terrain(3, 4, gully), [at(2, 1), at(0, 2), at(2, 0)])
  area = terrain.uphill_area_of(spots)
  verify(area.cells() == [at(2, 0), at(2, 1), at(0, 2)], "the area of several spots")
  verify(area.outline().other_outers.size == 1, "the rings of an area in two parts")
  verify(terrain.uphill_count_of(spots) == 3, "the count of several spots")

  var messages = List<Text>()
  for refused in [List<Cell>(), [at(0, 1), at(3, 0), at(0, -1)]] {
    _ = terrain.uphill_count_of(refused) catch e {
      messages.push(match e {
        NoSpots(reason) => "{reason}"
        OffMap(reason) => "{reason}"
      })
    }
  }

  verify(
    messages == ["the list has no spots, but it needs at least one", "cell (3, 0) is off the map"],
    "why a list of spots is refused",
  )
}

fn check_ridge() {
  terrain = Terrain(5, 1, [1, 5, 9, 4, 2])
  verify(terrain.descent(at(2, 0)) == [at(2, 0), at(3, 0), at(4, 0)], "a descent from the ridge")
  verify(terrain.uphill_count(at(0, 0)) == 2, "the count west of the ridge")
  verify(terrain.uphill_count(at(4, 0)) == 3, "the count east of the ridge")
  verify(terrain.meeting_point(at(1, 0), at(2, 0)) is none, "a meeting across the ridge")
}

fn check_level_ground() {
  terrain = Terrain(3, 2, [7, 7, 7, 7, 7, 7])
  verify(terrain.descent(at(2, 1)) == [at(2, 1), at(1, 1), at(0, 0)], "a level descent")
  verify(terrain.uphill_count(at(0, 0)) == 6, "the count on level ground")
}

fn check_failures() {
  var messages = List<Text>()
  _ = Terrain(3, 4, gully[..11]) catch BadGrid(e) { messages.push("{e}") }

  terrain = Terrain(3, 4, gully)
  _ = terrain.uphill_area(at(3, 0)) catch OffMap(e) { messages.push("{e}") }

  verify(
    messages
      == ["a map of that width and height needs 12 elevations", "cell (3, 0) is off the map"],
    "what the failures say",
  )
}

fn check_filling() {
  pit: List<i32> = [9, 9, 9, 9, 2, 9, 9, 9, 7]
  verify(uphill.fill_hollows(3, 3, pit, 4) == pit, "a hollow that's too deep to fill")
  verify(uphill.fill_hollows(3, 3, pit, 5)[4] == 7, "a filled hollow")
  verify(uphill.fill_hollows(3, 3, pit, 0, marker: 2)[4] == 7, "a filled gap")

  var messages = List<Text>()
  for width in [0, 3] {
    _ = uphill.fill_hollows(width, 3, pit, -1) catch e {
      messages.push(match e {
        BadGrid(reason) => "{reason}"
        NegativeDepth(reason) => "{reason}"
      })
    }
  }

  verify(
    messages == [
      "a map's width and height must be at least 1",
      "the depth to fill is -1, but it can't be negative",
    ],
    "why filling is refused",
  )
}

fn at(x: Int, y: Int) -> Cell { Cell { x, y } }

fn verify(holds: Bool, what: Str) {
  if not holds { panic("wrong answer: {what}") }
}
