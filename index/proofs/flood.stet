// Why a flood ends, and why its patches then have just the cells that drain through the spots.

part of flood

pub spec fn are_stepping_to(
  cells: Rows,
  tile: Tile,
  targets: Rows,
  across: Int,
  down: Int,
) -> Bool {
  every y in 0..32 {
    every x in 0..32 {
      holds(cells, x, y) == tile.steps_to(x, y, targets, across, down)
    }
  }
}

// Only one set fits this, since no descent loops.
pub spec fn is_flood(cells: Rows, tile: Tile, seeds: Rows, open: Rows) -> Bool {
  every y in 0..32 {
    every x in 0..32 {
      holds(cells, x, y)
        == (holds(seeds, x, y) or (holds(open, x, y) and tile.steps_to(x, y, cells, 0, 0)))
    }
  }
}

spec fn is_growing(cells: Rows, tile: Tile, seeds: Rows, open: Rows) -> Bool {
  every y in 0..32 {
    every x in 0..32 {
      if holds(seeds, x, y) {
        holds(cells, x, y)
      } else {
        not holds(cells, x, y) or (holds(open, x, y) and tile.steps_to(x, y, cells, 0, 0))
      }
    }
  }
}

spec fn line_toward(moving: u32, east: u32, west: u32, targets: u32) -> u32 {
  (moving & ~(east | west) & targets)
    | (moving & east & (targets >> 1))
    | (moving & west & (targets <<% 1))
}

spec fn row_stepping_to(tile: Tile, cells: Rows, y: masks.Lane32) -> u32 {
  (east, west, south, north) = (tile.east(y), tile.west(y), tile.south(y), tile.north(y))
  above: u32 = if y < 31 { line_toward(south, east, west, cells[y + 1]) } else { 0 }
  below: u32 = if y > 0 { line_toward(north, east, west, cells[y - 1]) } else { 0 }
  (east & ~(south | north) & (cells[y] >> 1))
    | (west & ~(south | north) & (cells[y] <<% 1))
    | above
    | below
}

proof fn rows_step_as_cells(found: Rows, tile: Tile, cells: Rows) {
  require tile.has_ways(), every y in 0..32 { found[y] == row_stepping_to(tile, cells, y) }
  claim are_stepping_to(found, tile, cells, 0, 0)
}

proof fn flood_grows(cells: Rows, found: Rows, grown: Rows, tile: Tile, seeds: Rows, open: Rows) {
  require is_growing(cells, tile, seeds, open), are_stepping_to(found, tile, cells, 0, 0)
  require every y in 0..32 { grown[y] == cells[y] | (found[y] & open[y]) }
  claim is_growing(grown, tile, seeds, open)
  claim if every y in 0..32 { grown[y] == cells[y] } { is_flood(cells, tile, seeds, open) }

  prove every y in 0..32 {
    every x in 0..32 {
      holds(grown, x, y) == (holds(cells, x, y) or (holds(found, x, y) and holds(open, x, y)))
    }
  }
}

spec fn missing_from(cells: [u32]) -> Int {
  claim result >= 0

  if cells.size == 0 { 0 } else { u32.max_value() - cells[0] + missing_from(cells[1..]) }
}

proof fn less_is_missing(cells: [u32], grown: [u32]) {
  require grown.size == cells.size, every y in 0..cells.size { grown[y] >= cells[y] }
  claim missing_from(grown) <= missing_from(cells)
  claim grown == cells or missing_from(grown) < missing_from(cells)

  if cells.size > 0 { less_is_missing(cells[1..], grown[1..]) }
}

pub spec fn Patch.is_in(self, forest: Forest) -> Bool {
  0 <= @column < forest.tiles_across and 0 <= @row < forest.tiles_down
}

spec fn Patch.has_any(self) -> Bool {
  opaque

  any x: Int {
    any y: Int { @has(x, y) }
  }
}

// Whether its cells all drain through a spot from at least that depth. Past 0, it has to have some.
spec fn Patch.is_above(self, forest: Forest, spots: [Cell], depth: Int) -> Bool {
  opaque

  claim if result { @is_in(forest) }
  claim if result {
    every x: Int {
      every y: Int {
        if @has(x, y) { forest.drains_to_any(x, y, spots) }
      }
    }
  }

  @is_in(forest) and (depth == 0 or @has_any()) and every x: Int {
    every y: Int {
      if @has(x, y) {
        forest.drains_to_any(x, y, spots) and forest.depth(x, y) >= depth
      }
    }
  }
}

spec fn Patch.takes_step_from(self, forest: Forest, x: Int, y: Int) -> Bool {
  way = forest.way(x, y)
  way != 0 and @has(x + x_step(way), y + y_step(way))
}

// Whether some patch has each cell that steps into one of the first few.
spec fn are_spread(patches: [Patch], count: Int, forest: Forest) -> Bool {
  count <= patches.size and every i in 0..count {
    every x: Int {
      every y: Int {
        if patches[i].takes_step_from(forest, x, y) { cover(patches, x, y) }
      }
    }
  }
}

pub spec fn are_starts(patches: [Patch], forest: Forest, spots: [Cell]) -> Bool {
  (every patch in patches { patch.is_in(forest) }) and every x: Int {
    every y: Int { cover(patches, x, y) == lists_cell(spots, x, y) }
  }
}

proof fn depth_is_limited(patch: Patch, forest: Forest, spots: [Cell], depth: Int) {
  require patch.is_above(forest, spots, depth)
  claim depth <= max_cells + 1
}

proof fn depth_can_be_less(patch: Patch, forest: Forest, spots: [Cell], depth: Int) {
  require patch.is_above(forest, spots, depth)
  claim patch.is_above(forest, spots, 0)
}

pub proof fn tile_is_right(forest: Forest, column: Int, row: Int) {
  require forest.is_valid(), 0 <= column < forest.tiles_across, 0 <= row < forest.tiles_down
  claim 0 <= row * forest.tiles_across + column < forest.tiles_across * forest.tiles_down
  claim forest.has_tile(forest.tile(row * forest.tiles_across + column), column, row)
  claim forest.tile(row * forest.tiles_across + column).has_ways()
}

spec fn Patch.is_flood_of(self, seeds: Patch, forest: Forest) -> Bool {
  every x: Int {
    every y: Int {
      @has(x, y)
        == (seeds.has(x, y)
          or (x.floor_div(32) == @column
            and y.floor_div(32) == @row
            and @takes_step_from(forest, x, y)))
    }
  }
}

proof fn cell_is_above(
  seeds: Patch,
  patch: Patch,
  forest: Forest,
  spots: [Cell],
  depth: Int,
  x: Int,
  y: Int,
) {
  require forest.is_valid(),
    forest.has_all(spots),
    seeds.is_above(forest, spots, depth),
    patch.is_flood_of(seeds, forest)
  require patch.has(x, y), patch.is_in(forest)
  decreases forest.depth(x, y)
  claim forest.drains_to_any(x, y, spots) and forest.depth(x, y) >= depth

  forest.steps_toward(x, y, spots)
  if not seeds.has(x, y) {
    cell_is_above(
      seeds,
      patch,
      forest,
      spots,
      depth,
      x + x_step(forest.way(x, y)),
      y + y_step(forest.way(x, y)),
    )
  }
}

proof fn flood_is_above(
  seeds: Patch,
  patch: Patch,
  tile: Tile,
  forest: Forest,
  spots: [Cell],
  depth: Int,
) {
  require forest.is_valid(), forest.has_all(spots), seeds.is_above(forest, spots, depth)
  require patch.column == seeds.column,
    patch.row == seeds.row,
    forest.has_tile(tile, patch.column, patch.row)
  require is_flood(patch.cells, tile, seeds.cells, all_cells)
  claim patch.is_flood_of(seeds, forest) and patch.is_above(forest, spots, depth)

  prove patch.is_flood_of(seeds, forest) by {
    prove every y in 0..32 {
      every x in 0..32 { holds(all_cells, x, y) }
    }

    unfold Patch.has
  }

  prove every x: Int {
    every y: Int {
      if patch.has(x, y) {
        forest.drains_to_any(x, y, spots) and forest.depth(x, y) >= depth
      }
    }
  } by {
    if patch.has(x, y) { cell_is_above(seeds, patch, forest, spots, depth, x, y) }
  }

  prove depth == 0 or seeds.has_any()
}

spec fn Patch.is_seed_of(self, patch: Patch, forest: Forest) -> Bool {
  opaque

  @is_in(forest) and @has_any() and every x: Int {
    every y: Int {
      if @has(x, y) { patch.takes_step_from(forest, x, y) }
    }
  }
}

spec fn adds_seeds(before: [Patch], after: [Patch], patch: Patch, forest: Forest) -> Bool {
  after.size >= before.size
    and (every i in 0..before.size { after[i] == before[i] })
    and (every i in before.size..after.size { after[i].is_seed_of(patch, forest) })
    and every x: Int {
      every y: Int {
        if cover(before, x, y) { cover(after, x, y) }
      }
    }
}

// Whether the patches have each cell that steps into one from the tile on a side of it.
spec fn has_seeds(patches: [Patch], patch: Patch, forest: Forest, across: Int, down: Int) -> Bool {
  every x: Int {
    every y: Int {
      if x.floor_div(32) == patch.column + across
          and y.floor_div(32) == patch.row + down
          and patch.takes_step_from(forest, x, y) {
        cover(patches, x, y)
      }
    }
  }
}

spec fn is_on_side(k: Int, side: Int) -> Bool {
  side == 0 or k == if side < 0 { 0 } else { 31 }
}

proof fn nothing_steps_in(patch: Patch, forest: Forest, across: Int, down: Int) {
  require every y in 0..32 {
    every x in 0..32 {
      not (is_on_side(x, across) and is_on_side(y, down) and holds(patch.cells, x, y))
    }
  }

  claim has_seeds([], patch, forest, across, down)
}

proof fn seeds_are_found(
  seeds: Patch,
  patch: Patch,
  tile: Tile,
  forest: Forest,
  across: Int,
  down: Int,
) {
  require seeds.is_in(forest), seeds.column == patch.column + across, seeds.row == patch.row + down
  require forest.has_tile(tile, seeds.column, seeds.row),
    are_stepping_to(seeds.cells, tile, patch.cells, -across, -down)
  claim every x: Int {
    every y: Int {
      seeds.has(x, y)
        == (x.floor_div(32) == seeds.column
          and y.floor_div(32) == seeds.row
          and patch.takes_step_from(forest, x, y))
    }
  } by {
    unfold Patch.has
  }

  claim if every y in 0..32 { seeds.cells[y] == 0 } {
    has_seeds([], patch, forest, across, down)
  } else {
    seeds.is_seed_of(patch, forest)
  } by {
    if seeds.cells.find_where(line => line != 0) is some(y) {
      prove seeds.has(32 * seeds.column + seeds.cells[y].trailing_zeros(), 32 * seeds.row + y)
    }
  }
}

// Whether it has only a patch's cells, and all of those that the others don't have.
spec fn Patch.is_rest_of(self, patch: Patch, others: [Patch]) -> Bool {
  every x: Int {
    every y: Int {
      if @has(x, y) { patch.has(x, y) } else { not patch.has(x, y) or cover(others, x, y) }
    }
  }
}

proof fn seeds_are_above(
  seeds: Patch,
  fresh: Patch,
  patch: Patch,
  forest: Forest,
  spots: [Cell],
  depth: Int,
) {
  require forest.is_valid(),
    forest.has_all(spots),
    patch.is_above(forest, spots, depth),
    seeds.is_seed_of(fresh, forest)
  require every x: Int {
    every y: Int {
      if fresh.has(x, y) { patch.has(x, y) }
    }
  }

  claim seeds.is_above(forest, spots, depth + 1)

  prove every x: Int {
    every y: Int {
      if seeds.has(x, y) {
        forest.drains_to_any(x, y, spots) and forest.depth(x, y) > depth
      }
    }
  } by {
    forest.steps_toward(x, y, spots)
  }
}

proof fn patch_is_spread(
  before: [Patch],
  middle: [Patch],
  after: [Patch],
  done: Int,
  fresh: Patch,
  forest: Forest,
) {
  require 0 <= done < before.size,
    middle.size == before.size,
    middle == before.with_item_at(done, middle[done])
  require are_spread(before, done, forest), middle[done].is_flood_of(before[done], forest)
  require fresh.column == middle[done].column, fresh.row == middle[done].row
  require fresh.is_rest_of(middle[done], middle[..done]), adds_seeds(middle, after, fresh, forest)
  require every down in -1..2 {
    every across in -1..2 {
      (across == 0 and down == 0) or has_seeds(after, fresh, forest, across, down)
    }
  }

  claim are_spread(after, done + 1, forest)
  claim every x: Int {
    every y: Int {
      if cover(before, x, y) { cover(after, x, y) }
    }
  }

  prove every x: Int {
    every y: Int {
      if cover(before, x, y) { cover(middle, x, y) }
    }
  }

  patch = middle[done]
  prove every x: Int {
    every y: Int {
      if patch.takes_step_from(forest, x, y) { cover(after, x, y) }
    }
  } by {
    (across, down) = (x.floor_div(32) - patch.column, y.floor_div(32) - patch.row)
    if fresh.takes_step_from(forest, x, y) and (across != 0 or down != 0) {
      prove has_seeds(after, fresh, forest, across, down)
    }
  }
}

proof fn all_are_covered(patches: [Patch], forest: Forest, spots: [Cell], x: Int, y: Int) {
  require forest.is_valid(), forest.has_all(spots), forest.drains_to_any(x, y, spots)
  require (every spot in spots { cover(patches, spot.x, spot.y) }),
    are_spread(patches, patches.size, forest)
  decreases forest.depth(x, y)
  claim cover(patches, x, y)

  forest.steps_toward(x, y, spots)
  if not lists_cell(spots, x, y) {
    all_are_covered(
      patches,
      forest,
      spots,
      x + x_step(forest.way(x, y)),
      y + y_step(forest.way(x, y)),
    )
  }
}
