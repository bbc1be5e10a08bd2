// Checks the rules on large maps. Unlike in the tests, the index is built on real threads here.
// An argument sets the side of the square maps.

import random
import uphill { Cell, Terrain }
import /bench/landscapes { Landscape, any_cell }
import /tests/grounds { Ground }
import /tests/ranges
import ./support { verify }

fn main() {
  side = Env.args().first()?.to_int() else 1500
  for landscape in Landscape.all {
    for (width, height) in [(side + 3, side), (1, 100_000), (100_000, 1)] {
      Console.print("{landscape.name}, {width} by {height}")
      elevations = landscape.elevations(width, height)
      terrain = Terrain(width, height, elevations)
      check_descents_and_counts(terrain, elevations)
      check_samples(terrain)
      misplaced = ranges.misplaced_label(Ground { width, height, elevations }, 512)
      verify(misplaced is none, "each label covers just those that drain through it")
      if min(width, height) >= 1000 {
        verify(8 * terrain.byte_size() < 9 * elevations.size, "the index is under 9 bits a cell")
      }
    }
  }

  check_wide_lake()
}

// Counts every area by passing totals downhill, which only finishes every cell if nothing loops.
fn check_descents_and_counts(terrain: Terrain, elevations: [i32]) {
  width = terrain.width()
  next = List.filled_by(elevations.size, i => {
    terrain.next_cell(Cell { x: i % width, y: i / width }).map(to => u32(to.y * width + to.x))
  })

  var waiting = List.filled(next.size, u8(0)), counts = List.filled(next.size, u32(1))
  for i, step in next {
    to = step else continue
    verify(elevations[to] <= elevations[i], "a descent never climbs")
    waiting[to] += 1
  }

  var ready = List<u32>(), finished = 0
  for i, count in waiting {
    if count == 0 { ready.push(u32(i)) }
  }

  while ready.pop() is some(i) {
    finished += 1
    cell = Cell { x: Int(i) % width, y: Int(i) / width }
    verify(terrain.uphill_count(cell) == counts[i], "the reported count is right")
    to = next[i] else continue
    below = Cell { x: Int(to) % width, y: Int(to) / width }
    verify(not terrain.drains_through(below, cell), "no cell drains through the one above it")
    counts[to] += counts[i]
    waiting[to] -= 1
    if waiting[to] == 0 { ready.push(to) }
  }

  verify(finished == next.size, "a descent never loops")
}

fn check_samples(terrain: Terrain) {
  var rng = random.new(1)
  for _ in 0..4 {
    path = terrain.descent(any_cell(terrain, edit rng))
    passed = Set.of(path)
    spot = path[rng.below(path.size)]
    area = terrain.uphill_area(spot)
    verify(area.count() == terrain.uphill_count(spot), "the count matches the area")
    verify(area.has(path[0]), "an area has a cell that was seen to drain through it")

    outline = area.outline()
    enclosed = signed_area(outline.outer) + outline.holes.sum(hole => signed_area(hole))
    verify(enclosed == area.count(), "an outline encloses as many cells as its area has")

    for _ in 0..8 {
      cell = any_cell(terrain, edit rng)
      descent = terrain.descent(cell)
      verify(area.has(cell) == descent.has(spot), "an area is what drains through its spot")
      verify(terrain.drains_through(cell, spot) == descent.has(spot), "a check follows the descent")
      meeting = descent.first_where(step => passed.has(step))
      verify(terrain.meeting_point(cell, path[0]) == meeting, "descents meet where they first join")
    }
  }
}

// A wall goes all around the lake, except at its mouth.
fn check_wide_lake() {
  (side, mouth) = (3000, Cell { x: 2999, y: 2000 })
  Console.print("a lake with one mouth, {side} by {side}")
  terrain = Ground
    .of(side, side, (x, y) => {
      if (0 < x < side - 1 and 0 < y < side - 1) or Cell { x, y } == mouth { 5 } else { 9 }
    })
    .terrain()

  path = terrain.descent(Cell { x: 1, y: 1 })
  verify(path.last() == mouth and path.size - 1 == 2998, "a lake is crossed straight to its mouth")
  verify(terrain.uphill_count(mouth) == 9_000_000, "the mouth's count is the whole map")
}

fn signed_area(ring: [uphill.Corner]) -> Int {
  var total = 0
  for i, from in ring { total += from.x * (ring[(i + 1) % ring.size].y - from.y) }
  total
}
