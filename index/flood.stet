// Spreads uphill from a spot, a tile at a time.

import masks
import ./forest { Cell, Forest }
import ./tiles { Rows, Tile, one_cell, rows_by }

const all_cells = [u32.max_value(); 32]

// Some cells of one tile. Its column and row count tiles.
pub data Patch { column: Int, row: Int, cells: Rows }

// Returns all the cells that drain through the spot. A tile may come up several times, but each
// cell has only one way down, so no cell does.
pub simd fn patches_above(forest: Forest, spot: Cell) -> List<Patch> {
  var patches: List<Patch> = [
    Patch { column: spot.x >> 5, row: spot.y >> 5, cells: one_cell(spot.x & 31, spot.y & 31) },
  ]

  var done = 0
  while done < patches.size {
    seeds = patches[done]
    index = seeds.row * forest.tiles_across + seeds.column
    patch = Patch { ..seeds, cells: flooded(forest.tile(index), seeds.cells, all_cells).0 }
    patches[done] = patch
    done += 1

    // These are written out so that each is compiled for its own side.
    seed_neighbor(forest, patch, -1, -1, edit patches)
    seed_neighbor(forest, patch, 0, -1, edit patches)
    seed_neighbor(forest, patch, 1, -1, edit patches)
    seed_neighbor(forest, patch, -1, 0, edit patches)
    seed_neighbor(forest, patch, 1, 0, edit patches)
    seed_neighbor(forest, patch, -1, 1, edit patches)
    seed_neighbor(forest, patch, 0, 1, edit patches)
    seed_neighbor(forest, patch, 1, 1, edit patches)
  }

  patches
}

// Returns the seeds, with the open cells that drain to them by way of open cells. The second result
// is every cell of the tile that steps to one of those.
pub inline fn flooded(tile: Tile, seeds: Rows, open: Rows) -> (Rows, Rows) {
  // Each of these has the cells that go one way. Those that change rows are moved to the new one.
  (east, west) = (tile.moving_toward(0), tile.moving_toward(1))
  (south, north) = (tile.moving_toward(2), tile.moving_toward(3))
  level_east = rows_by(y => east[y] & ~(south[y] | north[y]))
  level_west = rows_by(y => west[y] & ~(south[y] | north[y]))
  (down_east, down_west, down) = (
    lowered(rows_by(y => south[y] & east[y])),
    lowered(rows_by(y => south[y] & west[y])),
    lowered(rows_by(y => south[y] & ~(east[y] | west[y]))),
  )

  (up_east, up_west, up) = (
    raised(rows_by(y => north[y] & east[y])),
    raised(rows_by(y => north[y] & west[y])),
    raised(rows_by(y => north[y] & ~(east[y] | west[y]))),
  )

  var cells = seeds
  loop {
    (left, right) = (rows_by(y => cells[y] >> 1), rows_by(y => cells[y] <<% 1))
    above = raised(
      rows_by(y => (down[y] & cells[y]) | (down_east[y] & left[y]) | (down_west[y] & right[y]))
    )
    below =
      lowered(rows_by(y => (up[y] & cells[y]) | (up_east[y] & left[y]) | (up_west[y] & right[y])))
    found =
      rows_by(y => (level_east[y] & left[y]) | (level_west[y] & right[y]) | above[y] | below[y])
    grown = rows_by(y => cells[y] | (found[y] & open[y]))
    if masks.bitmask_x32(y => grown[y] != cells[y]) == 0 { return (cells, found) }
    cells = grown
  }
}

inline fn raised(cells: Rows) -> Rows {
  rows_by(y => if y < 31 { cells[y + 1] } else { 0 })
}

inline fn lowered(cells: Rows) -> Rows {
  rows_by(y => if y > 0 { cells[y - 1] } else { 0 })
}

// Whether it's plain from its own tile that nothing steps to a cell.
//
// Keep these as separate branches. Each one usually falls through, so while the tile is loading,
// the processor guesses true and starts to load the tile for the caller's next query.
pub inline fn is_summit(tile: Tile, x: masks.Lane32, y: masks.Lane32) -> Bool {
  if x == 31 or not 0 < y < 31 { return false }
  bit = u32(1) << x
  if tile.south(y - 1) & in_line_with(tile.east(y - 1), tile.west(y - 1), bit, 0) != 0 {
    return false
  }

  if tile.north(y + 1) & in_line_with(tile.east(y + 1), tile.west(y + 1), bit, 0) != 0 {
    return false
  }

  level = ~(tile.south(y) | tile.north(y))
  if level & tile.east(y) & (bit >> 1) != 0 { return false }
  level & tile.west(y) & (bit <<% 1) == 0
}

inline fn seed_neighbor(
  forest: Forest,
  patch: Patch,
  across: Int,
  down: Int,
  edit patches: List<Patch>,
) {
  // Many patches are small, so this saves loading most of their neighbors.
  columns: u32 = if across < 0 { 1 } else if across > 0 { 1 << 31 } else { u32.max_value() }
  rows: u32 = if down < 0 { 1 } else if down > 0 { 1 << 31 } else { u32.max_value() }
  if masks.bitmask_x32(y => patch.cells[y] & columns != 0) & rows == 0 { return }

  (column, row) = (patch.column + across, patch.row + down)
  if not (0 <= column < forest.tiles_across and 0 <= row < forest.tiles_down) { return }
  cells =
    stepping_into(forest.tile(row * forest.tiles_across + column), patch.cells, -across, -down)
  if not tiles.is_empty(cells) { patches.push(Patch { column, row, cells }) }
}

// Returns the tile's cells whose step lands on one of the targets. Those are in the tile that's
// `across` tiles to the east and `down` tiles to the south, each from -1 to 1.
pub inline fn stepping_into(tile: Tile, targets: Rows, across: Int, down: Int) -> Rows {
  if down > 0 {
    found = tile.south(31) & in_line_with(tile.east(31), tile.west(31), targets[0], across)
    return rows_by(y => if y == 31 { found } else { 0 })
  }

  if down < 0 {
    found = tile.north(0) & in_line_with(tile.east(0), tile.west(0), targets[31], across)
    return rows_by(y => if y == 0 { found } else { 0 })
  }

  (above, below) = (lowered(targets), raised(targets))
  rows_by(y => {
    (east, west) = (tile.east(y), tile.west(y))
    level = in_line_with(east, west, targets[y], across)
    unless_south = choose(tile.north(y), in_line_with(east, west, above[y], across), level)
    choose(tile.south(y), in_line_with(east, west, below[y], across), unless_south)
  })
}

// The same for one row, as if every step stayed in it.
inline fn in_line_with(east: u32, west: u32, targets: u32, across: Int) -> u32 {
  if across > 0 { return east & (targets <<% 31) }
  if across < 0 { return west & (targets >> 31) }

  choose(east, targets >> 1, choose(west, targets <<% 1, targets))
}

inline fn choose(mask: u32, if_set: u32, if_clear: u32) -> u32 {
  (mask & if_set) | (~mask & if_clear)
}
