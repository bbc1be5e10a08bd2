// Spreads uphill from some spots, a tile at a time.

part proofs/flood

import masks
import ./forest { Cell, Forest, lists_cell }
import ./ways { max_cells, x_step, y_step }
import ./tiles { Rows, Tile, holds, one_cell, rows_by }

const all_cells = [u32.max_value(); 32]

// Some cells of one tile. Its column and row count tiles.
pub data Patch { column: Int, row: Int, cells: Rows }

pub spec fn Patch.has(self, x: Int, y: Int) -> Bool {
  opaque

  claim if result { x.floor_div(32) == @column and y.floor_div(32) == @row }

  holds(@cells, x - 32 * @column, y - 32 * @row)
}

pub spec fn cover(patches: [Patch], x: Int, y: Int) -> Bool {
  any patch in patches { patch.has(x, y) }
}

pub inline fn Patch.of(cell: Cell) -> Patch {
  claim every x: Int {
    every y: Int { result.has(x, y) == (x == cell.x and y == cell.y) }
  }

  Patch { column: cell.x >> 5, row: cell.y >> 5, cells: one_cell(cell.x & 31, cell.y & 31) }
}

// Returns all the cells that drain through any of the spots. `starts` has those as one patch for
// each tile, in reading order. A tile may come up several times, but only one patch spreads from
// each cell, so the time doesn't grow with the number of spots that a cell drains through.
pub simd fn patches_above(
  forest: Forest,
  take starts: List<Patch>,
  spots: ProofOnly<List<Cell>>,
) -> List<Patch> {
  proved require forest.is_valid() and forest.has_all(spots) and are_starts(starts, forest, spots)
  claim terminates
  claim every patch in result { patch.is_in(forest) }
  claim every x: Int {
    every y: Int { cover(result, x, y) == forest.drains_to_any(x, y, spots) }
  }

  start_count = starts.size
  var patches = starts

  // The patches before `next_round` are at least `depth` cells up from the end, and the rest are
  // more.
  spec var depth = 0
  spec var next_round = start_count
  var done = 0
  while done < patches.size {
    invariant 0 <= done <= patches.size
      and (done < next_round <= patches.size or done == patches.size)

    // Whatever steps into a finished patch has been found, and all that's found is above a spot.
    invariant (every spot in spots { cover(patches, spot.x, spot.y) })
      and are_spread(patches, done, forest)
    invariant every i, patch in patches {
      patch.is_above(
        forest,
        spots,
        if i < done { 0 } else if i < next_round { depth } else { depth + 1 },
      )
    }

    decreases (max_cells + 2 - depth, next_round - done)

    spec before = patches
    seeds = patches[done]
    index = seeds.row * forest.tiles_across + seeds.column
    proof {
      depth_is_limited(seeds, forest, spots, depth)
      tile_is_right(forest, seeds.column, seeds.row)
    }

    patch = Patch { ..seeds, cells: flooded(forest.tile(index), seeds.cells, all_cells).0 }
    proof flood_is_above(seeds, patch, forest.tile(index), forest, spots, depth)
    patches[done] = patch
    spec flooded_patches = patches
    fresh = patch.without(patches[..min(done, start_count)])
    seed_neighbors(forest, fresh, edit patches)
    proof {
      patch_is_spread(before, flooded_patches, patches, done, fresh, forest)
      prove every i in before.size..patches.size {
        patches[i].is_above(forest, spots, depth + 1)
      } by {
        seeds_are_above(patches[i], fresh, patch, forest, spots, depth)
      }

      depth_can_be_less(patch, forest, spots, depth)
    }

    done += 1
    spec depth += Int(done == next_round)
    spec next_round = if done == next_round { patches.size } else { next_round }
  }

  prove every x: Int {
    every y: Int { cover(patches, x, y) == forest.drains_to_any(x, y, spots) }
  } by {
    if forest.drains_to_any(x, y, spots) { all_are_covered(patches, forest, spots, x, y) }
  }

  patches
}

// The others are one for each tile, in reading order.
inline fn Patch.without(self, others: [Patch]) -> Patch {
  claim result.column == @column and result.row == @row and result.is_rest_of(self, others)

  at = others.partition_point(other => (other.row, other.column) < (@row, @column))
  if others.get(at) is some(other) and other.row == @row and other.column == @column {
    return Patch { ..self, cells: rows_by(y => @cells[y] & ~other.cells[y]) }
  }

  self
}

inline fn seed_neighbors(forest: Forest, patch: Patch, edit patches: List<Patch>) {
  proved require forest.is_valid() and patch.is_in(forest)
  claim adds_seeds(old patches, patches, patch, forest)
  claim every down in -1..2 {
    every across in -1..2 {
      (across == 0 and down == 0) or has_seeds(patches, patch, forest, across, down)
    }
  }

  // These are written out so that each is compiled for its own side.
  seed_neighbor(forest, patch, -1, -1, edit patches)
  seed_neighbor(forest, patch, 0, -1, edit patches)
  seed_neighbor(forest, patch, 1, -1, edit patches)
  seed_neighbor(forest, patch, -1, 0, edit patches)
  seed_neighbor(forest, patch, 1, 0, edit patches)
  seed_neighbor(forest, patch, -1, 1, edit patches)
  seed_neighbor(forest, patch, 0, 1, edit patches)
  seed_neighbor(forest, patch, 1, 1, edit patches)
}

// Returns the seeds, with the open cells that drain to them by way of open cells. The second result
// is every cell of the tile that steps to one of those.
pub inline fn flooded(tile: Tile, seeds: Rows, open: Rows) -> (Rows, Rows) {
  claim terminates
  claim if tile.has_ways() {
    is_flood(result.0, tile, seeds, open) and are_stepping_to(result.1, tile, result.0, 0, 0)
  }

  // Each of these has the cells that go one way. Those that change rows are moved to the new one.
  (east, west) = (tile.moving_toward(0), tile.moving_toward(1))
  (south, north) = (tile.moving_toward(2), tile.moving_toward(3))
  level_east = rows_by(y => east[y] & ~(south[y] | north[y]))
  level_west = rows_by(y => west[y] & ~(south[y] | north[y]))
  (down_east, down_west, down) = (
    lowered(rows_by(y => south[y] & east[y])),
    lowered(rows_by(y => south[y] & west[y])),
    lowered(rows_by(y => south[y] & ~(east[y] | west[y]))),
  )

  (up_east, up_west, up) = (
    raised(rows_by(y => north[y] & east[y])),
    raised(rows_by(y => north[y] & west[y])),
    raised(rows_by(y => north[y] & ~(east[y] | west[y]))),
  )

  prove every y in 0..31 {
    down_east[y + 1] == south[y] & east[y]
      and down_west[y + 1] == south[y] & west[y]
      and down[y + 1] == south[y] & ~(east[y] | west[y])
  }

  prove every y in 1..32 {
    up_east[y - 1] == north[y] & east[y]
      and up_west[y - 1] == north[y] & west[y]
      and up[y - 1] == north[y] & ~(east[y] | west[y])
  }

  var cells = seeds
  loop {
    decreases missing_from(cells)

    (left, right) = (rows_by(y => cells[y] >> 1), rows_by(y => cells[y] <<% 1))
    above = raised(
      rows_by(y => (down[y] & cells[y]) | (down_east[y] & left[y]) | (down_west[y] & right[y]))
    )
    below =
      lowered(rows_by(y => (up[y] & cells[y]) | (up_east[y] & left[y]) | (up_west[y] & right[y])))
    found =
      rows_by(y => (level_east[y] & left[y]) | (level_west[y] & right[y]) | above[y] | below[y])
    grown = rows_by(y => cells[y] | (found[y] & open[y]))

    proof if tile.has_ways() {
      rows_step_as_cells(found, tile, cells)
      flood_grows(cells, found, grown, tile, seeds, open)
    }

    if masks.bitmask_x32(y => grown[y] != cells[y]) == 0 { return (cells, found) }
    proof less_is_missing(cells, grown)
    cells = grown
  }
}

inline fn raised(cells: Rows) -> Rows {
  claim result[31] == 0 and every y in 0..31 { result[y] == cells[y + 1] }

  rows_by(y => if y < 31 { cells[y + 1] } else { 0 })
}

inline fn lowered(cells: Rows) -> Rows {
  claim result[0] == 0 and every y in 1..32 { result[y] == cells[y - 1] }

  rows_by(y => if y > 0 { cells[y - 1] } else { 0 })
}

// Whether it's plain from its own tile that nothing steps to a cell.
//
// Keep these as separate branches. Each one usually falls through, so while the tile is loading,
// the processor guesses true and starts to load the tile for the caller's next query.
pub inline fn is_summit(tile: Tile, x: masks.Lane32, y: masks.Lane32) -> Bool {
  claim if result and x > 0 and tile.has_ways() {
    x < 31 and 0 < y < 31 and every down in -1..2 {
      every across in -1..2 {
        way = tiles.way_in(tile.words, y - down, x - across)
        way == 0 or x_step(way) != across or y_step(way) != down
      }
    }
  }

  if x == 31 or not 0 < y < 31 { return false }
  bit = u32(1) << x
  if tile.south(y - 1) & in_line_with(tile.east(y - 1), tile.west(y - 1), bit, 0) != 0 {
    return false
  }

  if tile.north(y + 1) & in_line_with(tile.east(y + 1), tile.west(y + 1), bit, 0) != 0 {
    return false
  }

  level = ~(tile.south(y) | tile.north(y))
  if level & tile.east(y) & (bit >> 1) != 0 { return false }
  level & tile.west(y) & (bit <<% 1) == 0
}

inline fn seed_neighbor(
  forest: Forest,
  patch: Patch,
  across: Int,
  down: Int,
  edit patches: List<Patch>,
) {
  proved require forest.is_valid() and patch.is_in(forest)
  proved require -1 <= across <= 1 and -1 <= down <= 1 and (across != 0 or down != 0)
  claim adds_seeds(old patches, patches, patch, forest)
    and has_seeds(patches, patch, forest, across, down)

  // Many patches are small, so this saves loading most of their neighbors.
  columns: u32 = if across < 0 { 1 } else if across > 0 { 1 << 31 } else { u32.max_value() }
  rows: u32 = if down < 0 { 1 } else if down > 0 { 1 << 31 } else { u32.max_value() }
  if masks.bitmask_x32(y => patch.cells[y] & columns != 0) & rows == 0 {
    proof nothing_steps_in(patch, forest, across, down)
    return
  }

  (column, row) = (patch.column + across, patch.row + down)
  if not (0 <= column < forest.tiles_across and 0 <= row < forest.tiles_down) { return }
  proof tile_is_right(forest, column, row)
  cells =
    stepping_into(forest.tile(row * forest.tiles_across + column), patch.cells, -across, -down)
  proof seeds_are_found(
    Patch { column, row, cells },
    patch,
    forest.tile(row * forest.tiles_across + column),
    forest,
    across,
    down,
  )
  if not tiles.is_empty(cells) { patches.push(Patch { column, row, cells }) }
}

// Returns the tile's cells whose step lands on one of the targets. Those are in the tile that's
// `across` tiles to the east and `down` tiles to the south, each from -1 to 1.
pub inline fn stepping_into(tile: Tile, targets: Rows, across: Int, down: Int) -> Rows {
  proved require -1 <= across <= 1 and -1 <= down <= 1
  claim if tile.has_ways() and (across != 0 or down != 0) {
    are_stepping_to(result, tile, targets, across, down)
  }

  if down > 0 {
    found = tile.south(31) & in_line_with(tile.east(31), tile.west(31), targets[0], across)
    return rows_by(y => if y == 31 { found } else { 0 })
  }

  if down < 0 {
    found = tile.north(0) & in_line_with(tile.east(0), tile.west(0), targets[31], across)
    return rows_by(y => if y == 0 { found } else { 0 })
  }

  (above, below) = (lowered(targets), raised(targets))
  rows_by(y => {
    (east, west) = (tile.east(y), tile.west(y))
    level = in_line_with(east, west, targets[y], across)
    unless_south = choose(tile.north(y), in_line_with(east, west, above[y], across), level)
    choose(tile.south(y), in_line_with(east, west, below[y], across), unless_south)
  })
}

// The same for one row, as if every step stayed in it.
inline fn in_line_with(east: u32, west: u32, targets: u32, across: Int) -> u32 {
  claim every x in 0..32 {
    if -1 <= across <= 1 and not (has_bit32(east, x) and has_bit32(west, x)) {
      has_bit32(result, x)
        == has_bit32(targets, x + Int(has_bit32(east, x)) - Int(has_bit32(west, x)) - 32 * across)
    }
  }

  if across > 0 { return east & (targets <<% 31) }
  if across < 0 { return west & (targets >> 31) }

  choose(east, targets >> 1, choose(west, targets <<% 1, targets))
}

inline fn choose(mask: u32, if_set: u32, if_clear: u32) -> u32 {
  (mask & if_set) | (~mask & if_clear)
}
