// Gives a way to each cell that has no lower neighbor.
//
// Two such cells that touch are level with each other, so together they form flats. Ways spread
// across a flat in rings, from the cells beside it that are as high and have a way down. Each cell
// points into the ring before its own, which is why a descent can't loop.

import parallel
import ./ways { WayGrid, by_preference, end, offset, undecided }

const rows_per_job = 64

pub fn cross_flats(edit grid: WayGrid, elevations: [i32]) {
  require elevations.size == grid.width * grid.height

  first_ring = parallel.filled_by(grid.height.ceil_div(rows_per_job), job => {
    top = job * rows_per_job
    ways_off_flats(grid, elevations, top, min(top + rows_per_job, grid.height))
  })

  var ring = List<Int>(), next_ring = List<Int>()
  for found in first_ring {
    for (at, way) in found {
      grid.ways[at] = way
      ring.push(at)
    }
  }

  spread(edit grid.ways, grid.stride, edit ring, edit next_ring)

  // What's left has no way down at all, and gathers at its first cell.
  var from = 0
  while grid.ways[from..].find(undecided) is some(distance) {
    from += distance
    grid.ways[from] = end
    ring.push(from)
    spread(edit grid.ways, grid.stride, edit ring, edit next_ring)
  }
}

// Returns the undecided cells in these rows that can step to a level cell which has a way down.
fn ways_off_flats(grid: WayGrid, elevations: [i32], top: Int, bottom: Int) -> List<(Int, u8)> {
  var found = List<(Int, u8)>()
  for y in top..bottom {
    row_start = grid.index_of(0, y)
    for x, current in grid.ways[row_start..row_start + grid.width] {
      if current != undecided { continue }
      cell = y * grid.width + x
      for way in by_preference {
        // The padding is all ends, so this also rules out a neighbor that's off the map.
        onward = grid.ways[row_start + x + offset(way, grid.stride)]
        if onward == undecided or onward == end { continue }
        if elevations[cell + offset(way, grid.width)] == elevations[cell] {
          found.push((row_start + x, way))
          break
        }
      }
    }
  }

  found
}

// Decides every undecided cell that's connected to the ring, and leaves the ring empty.
fn spread(edit ways: [u8], stride: Size, edit ring: List<Int>, edit next_ring: List<Int>) {
  while not ring.is_empty() {
    next_ring.clear()
    for at in ring {
      for rank, way in by_preference {
        // Until its ring is complete, a cell holds its best offer, with the rank above the way. An
        // offer is less than `undecided` and more than any way, so `min` leaves decided cells
        // alone.
        neighbor = at - offset(way, stride)
        before = ways[neighbor]
        ways[neighbor] = min(before, u8((rank + 1) << 4) | way)
        if before == undecided { next_ring.push(neighbor) }
      }
    }

    for at in next_ring { ways[at] &= 0xf }
    swap(edit ring, edit next_ring)
  }
}
