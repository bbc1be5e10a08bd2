// Checks the rules on maps that reach the index's limits: the most cells that a map can have, with
// counts and positions above 2^31, and more tiles than eight bands can hold.
//
// The ground is level at 0 apart from a few pits and walls. Memory that's never written isn't
// really taken, so the elevations cost next to nothing, and the largest map needs about 6 GB.

import random
import uphill { Cell, Terrain }
import /bench/landscapes { any_cell }
import ./support { verify }

fn main() {
  check_one_lake(1, 1 << 25)
  check_one_lake(65_535, 65_537)
  check_two_lakes(47_000, 50_000)
}

// All of the map drains to a pit near its southern edge.
fn check_one_lake(width: Int, height: Int) {
  Console.print("one lake, {width} by {height}")
  pit = Cell { x: width / 3, y: height - 40 }
  var elevations = List.filled(width * height, i32(0))
  elevations[pit.y * width + pit.x] = -1
  terrain = Terrain(width, height, elevations)
  verify(terrain.uphill_count(pit) == width * height, "the pit's count is the whole map")
  verify(
    terrain.uphill_count_of([Cell { x: 0, y: 0 }, pit, Cell { x: width - 1, y: height - 1 }])
      == width * height,
    "spots above the pit add nothing to it",
  )

  var rng = random.new(1)
  for _ in 0..(if width == 1 { 1 } else { 300 }) {
    start = any_cell(terrain, edit rng)
    steps = max((start.x - pit.x).abs(), (start.y - pit.y).abs())
    verify(terrain.descent(start).size == steps + 1, "a lake is crossed in the fewest steps")
    verify(terrain.drains_through(start, pit), "every cell drains through the pit")
    check_pair(terrain, start, any_cell(terrain, edit rng), edit rng)
  }
}

// A wall divides the map. The northern lake has over 2^31 cells, so the other's positions are all
// above that.
fn check_two_lakes(width: Int, height: Int) {
  Console.print("two lakes, {width} by {height}")
  wall = height - 3000
  var elevations = List.filled(width * height, i32(0))
  elevations[wall * width..][..width].fill(1)
  terrain = Terrain(width, height, elevations)
  (north, south) = (Cell { x: 0, y: 0 }, Cell { x: 0, y: wall + 1 })
  verify(terrain.uphill_count(north) == width * (wall + 1), "the wall drains to the north")
  verify(terrain.uphill_count(south) == width * (height - wall - 1), "the rest drains to the south")
  verify(terrain.uphill_count_of([south, north]) == width * height, "the lakes are the whole map")

  var rng = random.new(2)
  for _ in 0..100 {
    cells = [rng.below(wall), rng.between(wall - 40, wall + 40), rng.between(wall, height - 1)].map(
      y => Cell { x: rng.below(width), y }
    )
    for a in cells {
      for b in cells {
        check_pair(terrain, a, Cell { x: rng.below(width), y: b.y }, edit rng)
      }
    }
  }
}

// Compares the labels' answers with the two descents, which don't use the labels.
fn check_pair(terrain: Terrain, a: Cell, b: Cell, edit rng: random.Rng) {
  (first, second) = (terrain.descent(a), terrain.descent(b))
  var shared = 0
  while shared < min(first.size, second.size)
      and first[first.size - 1 - shared] == second[second.size - 1 - shared] {
    shared += 1
  }

  verify(
    terrain.meeting_point(a, b) == first.get(first.size - shared),
    "descents meet as they join",
  )
  for _ in 0..20 {
    // Most of these are near the end, where the counts are largest.
    from_end = rng.below(min(first.size, 1 << rng.below(17)))
    spot = first[first.size - 1 - from_end]
    verify(terrain.drains_through(a, spot), "a cell drains through its own descent")
    verify(terrain.drains_through(b, spot) == (from_end < shared), "a check follows the descent")
    verify(terrain.meeting_point(spot, a) == spot, "a descent meets its own rest where that starts")
    check_count(terrain, spot)
    verify(
      terrain.uphill_count_of([a, spot, b])
        == terrain.uphill_count(spot) + added_by(terrain, b, spot),
      "a cell that's above two spots is counted once",
    )
  }
}

// Counts the cells that are above `other`, and not above the spot.
fn added_by(terrain: Terrain, other: Cell, spot: Cell) -> Int {
  if terrain.drains_through(other, spot) { return 0 }
  terrain.uphill_count(other)
    - if terrain.drains_through(spot, other) { terrain.uphill_count(spot) } else { 0 }
}

fn check_count(terrain: Terrain, spot: Cell) {
  var total = 1
  for y in max(spot.y - 1, 0)..min(spot.y + 2, terrain.height()) {
    for x in max(spot.x - 1, 0)..min(spot.x + 2, terrain.width()) {
      if terrain.next_cell(Cell { x, y }) == spot { total += terrain.uphill_count(Cell { x, y }) }
    }
  }

  verify(terrain.uphill_count(spot) == total, "a count is one more than those just above it")
  if total < 100_000 {
    verify(terrain.uphill_area(spot).count() == total, "the count matches the area")
  }
}
