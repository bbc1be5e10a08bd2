// Why a short descent lands within 961 steps, and where the ways of a ring's places are stored.

part of rings

pub spec fn is_inner_of(cell: Cell, other: Cell) -> Bool {
  0 < cell.x - other.x.floor_div(32) * 32 < 32 and 0 < cell.y - other.y.floor_div(32) * 32 < 32
}

pub proof fn landing_is_next(forest: Forest, start: Cell) {
  spec next = forest.next(start)

  require forest.is_valid()

  claim steps_to_land(forest, start)
    == if is_labeled(start) or next == start { 0 } else { 1 + steps_to_land(forest, next) }
  claim landing(forest, start)
    == if is_labeled(start) or next == start { start } else { landing(forest, next) }

  forest.path_goes_on(start)
}

// Until it lands, a descent is on its own tile's inner cells.
proof fn stays_inside(forest: Forest, start: Cell, i: Int) {
  require forest.is_valid(), 0 <= i < steps_to_land(forest, start)
  decreases i
  claim is_inner_of(forest.path(start)[i], start)

  landing_is_next(forest, start)
  forest.path_goes_on(start)
  if i > 0 { stays_inside(forest, forest.next(start), i - 1) }
}

proof fn landing_is_short(forest: Forest, start: Cell) {
  require forest.is_valid(), forest.has(start)
  claim steps_to_land(forest, start) <= longest_landing

  passed = forest.path(start)[..steps_to_land(forest, start)]
  forest.path_is_a_descent(start)
  prove every i in 0..passed.size { is_inner_of(passed[i], start) } by {
    stays_inside(forest, start, i)
  }

  distinct_cells_fit(passed, start.x / 32 * 32 + 1, start.y / 32 * 32 + 1, 31, 31)
}

spec fn is_landing(forest: Forest, start: Cell, steps: Int, x: Int, y: Int) -> Bool {
  if not (0 <= x <= 32 and 0 <= y <= 32) { return false }
  here = Cell { x: start.x / 32 * 32 + x, y: start.y / 32 * 32 + y }
  landing(forest, here) == landing(forest, start)
    and steps + steps_to_land(forest, here) == steps_to_land(forest, start)
}

proof fn landing_goes_on(forest: Forest, start: Cell, steps: Int, x: Int, y: Int) {
  spec here = Cell { x: start.x / 32 * 32 + x, y: start.y / 32 * 32 + y }
  spec way = forest.way(here.x, here.y)

  require forest.is_valid(), forest.has(start), is_landing(forest, start, steps, x, y)

  claim if 0 < x < 32 and 0 < y < 32 and way != 0 {
    is_landing(forest, start, steps + 1, x + ways.x_step(way), y + ways.y_step(way))
  } else {
    landing(forest, start) == here
  }

  forest.path_goes_on(here)
}

// Whether the tile that's some way from a site has the bits for its ways, or is past the last.
spec fn is_stored(site: Site, across: Int, down: Int, side: Int) -> Bool {
  index = site.index() + down * site.map.tiles_across + across
  if site.column + across >= site.map.tiles_across or site.row + down >= site.map.tiles_down {
    return every y in 0..32 {
      every x in 0..32 { site.way(32 * across + x, 32 * down + y) == 0 }
    }
  }

  0 <= index < site.map.tiles_across * site.map.tiles_down and 0 <= side < 4 and every y in 0..32 {
    every x in 0..32 {
      has_bit32(site.map.words[index * 128 + 32 * side + y], x)
        == has_bit(site.way(32 * across + x, 32 * down + y), side)
    }
  }
}

proof fn neighbor_is_stored(site: Site, across: Int, down: Int, side: Int) {
  require site.is_valid(), 0 <= across <= 1, 0 <= down <= 1, 0 <= side < 4
  claim is_stored(site, across, down, side)

  (column, row) = (site.column + across, site.row + down)
  if column < site.map.tiles_across and row < site.map.tiles_down {
    index = row * site.map.tiles_across + column
    site.map.tile_is_stored(32 * column, 32 * row)
    prove every y in 0..32 {
      every x in 0..32 {
        has_bit32(site.map.words[index * 128 + 32 * side + y], x)
          == has_bit(site.way(32 * across + x, 32 * down + y), side)
      }
    } by {
      prove site.way(32 * across + x, 32 * down + y)
        == tiles.way_in(site.map.words, index * 128 + y, x)
    }
  }
}

proof fn ring_is_stored(site: Site, side: Int) {
  require site.is_valid(), 0 <= side < 4
  claim is_stored(site, 0, 0, side)
    and is_stored(site, 1, 0, side)
    and is_stored(site, 0, 1, side)
    and is_stored(site, 1, 1, side)
  claim (site.index() + site.map.tiles_across < site.map.tiles_across * site.map.tiles_down)
    == (site.row + 1 < site.map.tiles_down)

  // The ring lies in these four tiles.
  neighbor_is_stored(site, 0, 0, side)
  neighbor_is_stored(site, 1, 0, side)
  neighbor_is_stored(site, 0, 1, side)
  neighbor_is_stored(site, 1, 1, side)
}
