// Spreads uphill from a spot, a tile at a time.

import ./forest { Cell, Forest, Tile, first_column, first_row, last_column, last_row }

const all_cells = u64.max_value()

// Some cells of one tile. Its column and row count tiles.
pub data Patch { column: u32, row: u32, cells: u64 }

pub fn Patch.cell_at(self, bit_index: Int) -> Cell {
  Cell { x: Int(@column) * 8 + (bit_index & 7), y: Int(@row) * 8 + (bit_index >> 3) }
}

// Visits all the cells that drain through the spot. A tile may come up several times, but each cell
// has only one way down, so no cell does. With `stop_at_marks`, a marked cell is still visited, but
// what drains through it isn't.
pub inline fn each_patch(forest: Forest, spot: Cell, stop_at_marks: Bool, visit: fn(Patch)) {
  var pending: List<Patch> = [
    Patch { column: u32(spot.x >> 3), row: u32(spot.y >> 3), cells: u64(1) << spot.bit_index() },
  ]

  while pending.pop() is some(seeds) {
    tile = forest.tiles[Int(seeds.row) * forest.tiles_across + seeds.column]
    open = if stop_at_marks { ~tile.marks } else { all_cells }
    var cells = seeds.cells
    loop {
      grown = cells | stepping_into(tile, cells & open, 0, 0)
      if grown == cells { break }
      cells = grown
    }

    visit(Patch { ..seeds, cells })
    patch = Patch { ..seeds, cells: cells & open }

    // These are written out so that each is compiled for its own side.
    seed_neighbor(forest, patch, -1, -1, edit pending)
    seed_neighbor(forest, patch, 0, -1, edit pending)
    seed_neighbor(forest, patch, 1, -1, edit pending)
    seed_neighbor(forest, patch, -1, 0, edit pending)
    seed_neighbor(forest, patch, 1, 0, edit pending)
    seed_neighbor(forest, patch, -1, 1, edit pending)
    seed_neighbor(forest, patch, 0, 1, edit pending)
    seed_neighbor(forest, patch, 1, 1, edit pending)
  }
}

inline fn seed_neighbor(
  forest: Forest,
  patch: Patch,
  across: Int,
  down: Int,
  edit pending: List<Patch>,
) {
  // Most patches are small, so this saves loading most of their neighbors.
  columns = if across < 0 { first_column } else if across > 0 { last_column } else { all_cells }
  rows = if down < 0 { first_row } else if down > 0 { last_row } else { all_cells }
  if patch.cells & columns & rows == 0 { return }

  (column, row) = (Int(patch.column) + across, Int(patch.row) + down)
  if not (0 <= column < forest.tiles_across and 0 <= row * 8 < forest.height) { return }
  cells =
    stepping_into(forest.tiles[row * forest.tiles_across + column], patch.cells, -across, -down)
  if cells != 0 {
    pending.push(Patch { column: u32(column), row: u32(row), cells })
  }
}

// Returns the tile's cells whose step lands on one of the targets. Those are in the tile that's
// `across` tiles to the east and `down` tiles to the south, each from -1 to 1.
inline fn stepping_into(tile: Tile, targets: u64, across: Int, down: Int) -> u64 {
  if down > 0 {
    return tile.south & in_line_with(tile, targets <<% 56, across)
  }

  if down < 0 {
    return tile.north & in_line_with(tile, targets >> 56, across)
  }

  (tile.south & in_line_with(tile, targets >> 8, across))
    | (tile.north & in_line_with(tile, targets <<% 8, across))
    | (~(tile.south | tile.north) & in_line_with(tile, targets, across))
}

// The same, as if every step stayed in its own row.
inline fn in_line_with(tile: Tile, targets: u64, across: Int) -> u64 {
  if across > 0 { return tile.east & last_column & (targets <<% 7) }
  if across < 0 { return tile.west & first_column & (targets >> 7) }

  (tile.east & ~last_column & (targets >> 1))
    | (tile.west & ~first_column & (targets <<% 1))
    | (~(tile.east | tile.west) & targets)
}
