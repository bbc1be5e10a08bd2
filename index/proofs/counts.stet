// Why an inner spot's area is its flood, and the areas of the labels that step into that.

import ../forest { Cell, Forest }
import ../tiles { Rows, holds }
import ../ways { x_step, y_step }
import ./parents { is_on_map, is_spanned, label_on, place_of }
import ./sites { Site, has_place, is_inner, place_x, place_y }
import ./sizes { area_size, cell_of, gathered, is_direct, is_feeder }

pub spec fn has_inside(site: Site, spot: Cell) -> Bool {
  site.is_valid()
    and site.map.has(spot)
    and is_inner(spot.x - 32 * site.column, spot.y - 32 * site.row)
}

pub spec fn are_inner(cells: Rows) -> Bool {
  every k in 0..32 { not holds(cells, k, 0) and not holds(cells, 0, k) }
}

// Whether the cells are the spot, and the inner ones that step to another of them.
pub spec fn is_flood_from(site: Site, cells: Rows, spot: Cell) -> Bool {
  has_inside(site, spot) and every y in 0..32 {
    every x in 0..32 {
      holds(cells, x, y)
        == ((32 * site.column + x == spot.x and 32 * site.row + y == spot.y)
          or (is_inner(x, y) and steps_into(site, x, y, cells)))
    }
  }
}

pub spec fn steps_into(site: Site, x: Int, y: Int, cells: Rows) -> Bool {
  way = site.way(x, y)
  way != 0 and holds(cells, x + x_step(way), y + y_step(way))
}

// Whether `found` is just the tile's own cells that step to one of the cells.
pub spec fn are_stepping_into(site: Site, found: Rows, cells: Rows) -> Bool {
  every y in 0..32 {
    every x in 0..32 { holds(found, x, y) == steps_into(site, x, y, cells) }
  }
}

pub spec fn enters(site: Site, place: Int, cells: Rows) -> Bool {
  0 <= place < 128 and steps_into(site, place_x(place), place_y(place), cells)
}

proof fn flood_is_direct(site: Site, cells: Rows, spot: Cell, x: Int, y: Int) {
  spec (map_x, map_y) = (32 * site.column + x, 32 * site.row + y)

  require is_flood_from(site, cells, spot)
  decreases site.depth(x, y)

  claim holds(cells, x, y) == is_direct(site.map, map_x, map_y, spot)

  way = site.way(x, y)
  sizes.any_way_goes_on(site.map, map_x, map_y)
  if way != 0 {
    flood_is_direct(site, cells, spot, x + x_step(way), y + y_step(way))
  }
}

proof fn row_is_counted(site: Site, cells: Rows, spot: Cell, y: Int, count: Int) {
  spec first = 1024 * site.index() + 32 * y
  spec direct = sizes.Cells.direct(spot, site.index())

  require is_flood_from(site, cells, spot), 0 <= y < 32, 0 <= count <= 64
  decreases count

  claim sizes.count_between(site.map, direct, first, first + min(count, 32))
    == sites.bits_below(cells[y], count)

  if count > 0 { row_is_counted(site, cells, spot, y, count - 1) }
  if 0 < count <= 32 {
    parents.cell_is_numbered(site, 32 * y + count - 1)
    flood_is_direct(site, cells, spot, count - 1, y)
  }
}

proof fn rows_are_counted(site: Site, cells: Rows, spot: Cell, count: Int) {
  spec first = 1024 * site.index()
  spec direct = sizes.Cells.direct(spot, site.index())

  require is_flood_from(site, cells, spot), 0 <= count <= 32
  decreases count

  claim sizes.count_between(site.map, direct, first, first + 32 * count)
    == tiles.ones_in(cells, count)

  if count > 0 {
    rows_are_counted(site, cells, spot, count - 1)
    row_is_counted(site, cells, spot, count - 1, 64)
    sites.ones_are_bits(cells[count - 1])
    sizes.counts_join(site.map, direct, first, first + 32 * (count - 1), first + 32 * count)
  }
}

proof fn flood_is_gathered(site: Site, cells: Rows, spot: Cell) {
  spec (map, index) = (site.map, site.index())

  require is_flood_from(site, cells, spot)

  claim gathered(map, spot, index + 1, []) == tiles.ones_in(cells, 32)

  prove every i in 0..sizes.cell_count(map) {
    not sizes.has_numbered(map, :gathered(spot, index, []), i)
  } by {
    cell = sizes.numbered(map, i)
    sizes.direct_is_near(map, cell.x, cell.y, spot)
  }

  sizes.none_counts_none(map, :gathered(spot, index, []), 0, sizes.cell_count(map))
  sizes.tile_is_gathered(map, spot, index, [])
  sizes.only_counts_between(map, :direct(spot, index), 1024 * index, 1024 * index + 1024)
  rows_are_counted(site, cells, spot, 32)
}

pub spec fn area_at(site: Site, place: Int) -> Int {
  area_size(site.map, cell_of(site.map, label_on(site, place)))
}

// The areas of the labels at the first places in a set.
pub spec fn areas_at(site: Site, places: [u64; 2], count: Int) -> Int {
  decreases max(count, 0)

  if count <= 0 {
    0
  } else {
    areas_at(site, places, count - 1)
      + if has_place(places, count - 1) { area_at(site, count - 1) } else { 0 }
  }
}

pub proof fn areas_stay(site: Site, places: [u64; 2], from: Int, to: Int) {
  require 0 <= from <= to, every place in from..to { not has_place(places, place) }
  decreases to - from
  claim areas_at(site, places, to) == areas_at(site, places, from)

  if to > from { areas_stay(site, places, from, to - 1) }
}

spec fn labels_at(site: Site, places: [u64; 2], count: Int) -> [Int] {
  opaque

  decreases max(count, 0)

  if count <= 0 { return [] }
  if has_place(places, count - 1) {
    labels_at(site, places, count - 1) + [label_on(site, count - 1)]
  } else {
    labels_at(site, places, count - 1)
  }
}

pub spec fn are_entering(site: Site, places: [u64; 2], cells: Rows) -> Bool {
  every place in 0..128 { has_place(places, place) == enters(site, place, cells) }
}

pub proof fn entering_is_on_map(site: Site, cells: Rows, place: Int) {
  require site.is_valid()
  claim if enters(site, place, cells) {
    is_spanned(site, place)
      and sizes.is_label(site.map, label_on(site, place))
      and is_on_map(site.map, label_on(site, place))
  }

  parents.place_has_label(site, place)
}

proof fn feeder_enters(site: Site, cells: Rows, spot: Cell, label: Int) {
  require is_flood_from(site, cells, spot)
  claim is_feeder(site.map, label, spot) == enters(site, place_of(site, label), cells)

  cell = cell_of(site.map, label)
  (x, y) = (cell.x - 32 * site.column, cell.y - 32 * site.row)
  flood_is_direct(site, cells, spot, x + x_step(site.way(x, y)), y + y_step(site.way(x, y)))
}

proof fn places_are_gathered(site: Site, cells: Rows, spot: Cell, places: [u64; 2], count: Int) {
  spec (map, found) = (site.map, labels_at(site, places, count))

  require is_flood_from(site, cells, spot), are_entering(site, places, cells), 0 <= count <= 128
  decreases count

  claim gathered(map, spot, site.index() + 1, found)
    == tiles.ones_in(cells, 32) + areas_at(site, places, count)
  claim every label: Int {
    found.has(label) == (place_of(site, label) < count and has_place(places, place_of(site, label)))
  }

  if count == 0 {
    flood_is_gathered(site, cells, spot)
  } else {
    places_are_gathered(site, cells, spot, places, count - 1)
  }

  if has_place(places, count - 1) {
    entering_is_on_map(site, cells, count - 1)
    parents.place_has_label(site, count - 1)
    sizes.feeder_is_gathered(
      map,
      spot,
      site.index() + 1,
      labels_at(site, places, count - 1),
      label_on(site, count - 1),
    )
  }
}

pub proof fn area_adds_up(site: Site, cells: Rows, spot: Cell, places: [u64; 2]) {
  require is_flood_from(site, cells, spot), are_entering(site, places, cells)
  claim area_size(site.map, spot) == tiles.ones_in(cells, 32) + areas_at(site, places, 128)

  all = labels_at(site, places, 128)
  places_are_gathered(site, cells, spot, places, 128)
  prove every label: Int {
    if is_feeder(site.map, label, spot) { all.has(label) }
  } by {
    feeder_enters(site, cells, spot, label)
  }

  sizes.all_is_gathered(site.map, spot, site.index() + 1, all)
}

// Whether the cells are those at the first places on the ring that step into a flood.
pub spec fn are_entering_cells(site: Site, found: [Cell], cells: Rows, count: Int) -> Bool {
  every cell: Cell {
    (x, y) = (cell.x - 32 * site.column, cell.y - 32 * site.row)
    found.has(cell)
      == (0 <= x <= 32
        and 0 <= y <= 32
        and not is_inner(x, y)
        and sites.place_at(x, y) < count
        and steps_into(site, x, y, cells))
  }
}

pub proof fn labels_drain_by_ring(site: Site, cells: Rows, spot: Cell, found: [Cell]) {
  spec map = site.map

  require is_flood_from(site, cells, spot), are_entering_cells(site, found, cells, 128)
  require map.has_all(found)

  claim every cell: Cell {
    if map.has(cell) and sizes.has_label(cell.x, cell.y) {
      map.drains_to_any(cell.x, cell.y, found) == map.drains(cell.x, cell.y, spot)
    }
  } by {
    prove every other: Cell { found.has(other) == sizes.feeds(map, other.x, other.y, spot) } by {
      (x, y) = (other.x - 32 * site.column, other.y - 32 * site.row)
      flood_is_direct(site, cells, spot, x + x_step(site.way(x, y)), y + y_step(site.way(x, y)))
    }

    sizes.splits_by_feeders(map, cell.x, cell.y, spot, found)
  }
}

pub spec fn has_no_inflow(map: Forest, spot: Cell) -> Bool {
  every down in -1..2 {
    every across in -1..2 {
      way = map.way(spot.x - across, spot.y - down)
      way == 0 or x_step(way) != across or y_step(way) != down
    }
  }
}

proof fn only_summit_drains(map: Forest, spot: Cell, x: Int, y: Int) {
  require map.is_valid(), map.has(spot), has_no_inflow(map, spot)
  decreases map.depth(x, y)
  claim map.drains(x, y, spot) == (x == spot.x and y == spot.y)

  way = map.way(x, y)
  map.takes_step(x, y, spot)
  if way != 0 {
    only_summit_drains(map, spot, x + x_step(way), y + y_step(way))
  }
}

pub proof fn summit_counts_one(map: Forest, spot: Cell) {
  require map.is_valid(), map.has(spot), has_no_inflow(map, spot)
  claim area_size(map, spot) == 1

  prove every cell: Cell { map.drains(cell.x, cell.y, spot) == (cell == spot) } by {
    only_summit_drains(map, spot, cell.x, cell.y)
  }

  sizes.list_has_area_size(map, [spot], spot)
}
