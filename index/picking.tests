import /tests/grounds { Ground, Recipe }
import ./flats
import ./slopes

fn ways_of(ground: Ground) -> WayGrid {
  var grid = slopes.steepest_ways(ground.width, ground.height, ground.elevations)
  flats.cross_flats(edit grid, ground.elevations)
  grid
}

test "a long slope is picked at even steps, and at its end" {
  grid = ways_of(Ground.of(1, 10, (_, y) => -y))
  expect pick_cells(grid, 4).map(pick => (pick.at, pick.piece_size))
    == [(grid.index_of(0, 3), 4), (grid.index_of(0, 7), 4), (grid.index_of(0, 9), 2)]
}

test "a tree that's smaller than the spacing has no picks" {
  expect pick_cells(ways_of(Ground.drawn(["012", "123"])), 7).is_empty()
}

test "a tally has room for eight full pieces" {
  var grid = WayGrid(257, 257)
  middle = grid.index_of(128, 128)
  for way in by_preference {
    for distance in 1..=127 {
      grid.ways[middle - distance * offset(way, grid.stride)] = way
    }
  }

  expect pick_cells(grid, 128) == [Pick { at: middle, piece_size: 8 * 127 + 1 }]
}

type SmallSpacing = Int where 1 <= it <= 20

test "picks are sparse and pieces are small" (recipe: Recipe, spacing: SmallSpacing) {
  ground = recipe.ground()
  grid = ways_of(ground)
  picks = pick_cells(grid, spacing)
  expect picks.size <= 2 * (ground.elevations.size / spacing)

  order = Map.of_pairs(List.filled_by(picks.size, i => (picks[i].at, i)))
  expect order.size == picks.size

  var pieces = Map<Int, Int>(), below_a_pick = Set<Int>()
  for cell in ground.cells() {
    var at = grid.index_of(cell.x, cell.y)
    pieces.increment(at)
    while not order.has(at) and grid.ways[at] != end {
      at += offset(grid.ways[at], grid.stride)
      pieces.increment(at)
    }
  }

  for at, size in pieces { expect order.has(at) or size < spacing }
  for i, pick in picks {
    expect pick.piece_size == pieces[pick.at]
    if grid.ways[pick.at] == end { continue }

    // The way to the next pick is shared with no other, and doesn't end without one.
    var at = pick.at + offset(grid.ways[pick.at], grid.stride)
    while not order.has(at) {
      expect below_a_pick.add(at) and grid.ways[at] != end
      at += offset(grid.ways[at], grid.stride)
    }

    expect order[at] > i
  }
}
