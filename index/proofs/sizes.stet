// Counts sets of cells, and splits a spot's area by the last label on each descent to it.

import ../forest { Cell, Forest, divides_back, has_no_repeats, tile_number }
import ../ways { x_step, y_step }

pub spec fn has_label(x: Int, y: Int) -> Bool { x % 32 == 0 or y % 32 == 0 }

pub spec fn is_label(map: Forest, label: Int) -> Bool {
  0 <= label < 64 * (map.tiles_across * map.tiles_down) and label % 64 < 63
}

pub spec fn label_at(map: Forest, x: Int, y: Int) -> Int {
  tile_number(map.tiles_across, x, y) * 64 + 31 + x % 32 - y % 32
}

pub spec fn cell_of(map: Forest, label: Int) -> Cell {
  opaque

  claim if is_label(map, label) {
    map.spans(result.x, result.y)
      and has_label(result.x, result.y)
      and label_at(map, result.x, result.y) == label
      and tile_number(map.tiles_across, result.x, result.y) == label / 64
  } else {
    result.x < 0
  }

  if not is_label(map, label) { return Cell { x: -1, y: -1 } }
  (tile, slot) = (label / 64, label % 64)
  (column, row) = (tile % map.tiles_across, tile / map.tiles_across)
  prove 0 <= row < map.tiles_down and row * map.tiles_across + column == tile
  Cell { x: 32 * column + max(slot - 31, 0), y: 32 * row + max(31 - slot, 0) }
}

pub proof fn label_has_cell(map: Forest, x: Int, y: Int) {
  spec label = label_at(map, x, y)

  claim if map.spans(x, y) and has_label(x, y) {
    is_label(map, label) and cell_of(map, label).x == x and cell_of(map, label).y == y
  }
}

// Whether a cell has a way that leaves less of its descent. In a valid forest, any way does.
pub spec fn goes_on(map: Forest, x: Int, y: Int) -> Bool {
  way = map.way(x, y)
  way != 0 and map.depth(x + x_step(way), y + y_step(way)) < map.depth(x, y)
}

pub proof fn any_way_goes_on(map: Forest, x: Int, y: Int) {
  spec way = map.way(x, y)

  require map.is_valid()

  claim way == 0
    or (ways.is_way(way)
      and goes_on(map, x, y)
      and 0 <= x < map.width
      and 0 <= y < map.height
      and 0 <= x + x_step(way) < map.width
      and 0 <= y + y_step(way) < map.height)

  map.takes_step(x, y, Cell { x: 0, y: 0 })
}

// Whether a cell is the spot, or drains to it by inner cells alone.
pub spec fn is_direct(map: Forest, x: Int, y: Int, spot: Cell) -> Bool {
  opaque

  decreases map.depth(x, y)

  way = map.way(x, y)
  (x == spot.x and y == spot.y)
    or (not has_label(x, y)
      and goes_on(map, x, y)
      and is_direct(map, x + x_step(way), y + y_step(way), spot))
}

// Whether a cell has a label, and its descent gets to the spot before any other.
pub spec fn feeds(map: Forest, x: Int, y: Int, spot: Cell) -> Bool {
  way = map.way(x, y)
  has_label(x, y) and way != 0 and is_direct(map, x + x_step(way), y + y_step(way), spot)
}

pub spec fn is_feeder(map: Forest, label: Int, spot: Cell) -> Bool {
  is_label(map, label) and feeds(map, cell_of(map, label).x, cell_of(map, label).y, spot)
}

// The label that feeds a cell's descent to the spot, or -1.
spec fn feeder(map: Forest, x: Int, y: Int, spot: Cell) -> Int {
  opaque

  decreases map.depth(x, y)

  way = map.way(x, y)
  if feeds(map, x, y, spot) { return label_at(map, x, y) }
  if goes_on(map, x, y) { feeder(map, x + x_step(way), y + y_step(way), spot) } else { -1 }
}

proof fn splits_by_feeder(map: Forest, x: Int, y: Int, spot: Cell) {
  spec label = feeder(map, x, y, spot)

  require map.is_valid(), map.has(spot)
  decreases map.depth(x, y)

  claim map.drains(x, y, spot) == (is_direct(map, x, y, spot) or label != -1)
  claim if map.drains(x, y, spot) { map.depth(x, y) >= map.depth(spot.x, spot.y) }
  claim label == -1
    or (not is_direct(map, x, y, spot)
      and is_feeder(map, label, spot)
      and map.depth(x, y) > map.depth(spot.x, spot.y))

  way = map.way(x, y)
  map.takes_step(x, y, spot)
  label_has_cell(map, x, y)
  if way != 0 {
    splits_by_feeder(map, x + x_step(way), y + y_step(way), spot)
  }
}

proof fn feeder_has_its_area(map: Forest, x: Int, y: Int, spot: Cell, label: Int) {
  spec cell = cell_of(map, label)

  require map.is_valid(), map.has(spot), is_feeder(map, label, spot)
  decreases map.depth(x, y)

  claim (feeder(map, x, y, spot) == label) == map.drains(x, y, cell)

  way = map.way(x, y)
  map.takes_step(x, y, cell)
  label_has_cell(map, x, y)
  if way != 0 {
    feeder_has_its_area(map, x + x_step(way), y + y_step(way), spot, label)
    splits_by_feeder(map, x + x_step(way), y + y_step(way), spot)
  }
}

pub spec type Cells =
  | above(Cell)
  | above_any(List<Cell>)
  | listed(List<Cell>)
  // Those that drain directly to a spot from one tile.
  | direct(Cell, Int)
  // Those that drain directly to a spot from the tiles before a number, or by the listed feeders.
  | gathered(Cell, Int, List<Int>)

pub spec fn is_in(map: Forest, cells: Cells, x: Int, y: Int) -> Bool {
  tile = tile_number(map.tiles_across, x, y)
  match cells {
    :above(spot) => map.drains(x, y, spot)
    :above_any(spots) => map.drains_to_any(x, y, spots)
    :listed(list) => any cell in list { cell.x == x and cell.y == y }
    :direct(spot, only) => tile == only and is_direct(map, x, y, spot)
    :gathered(spot, end, feeders) => (tile < end and is_direct(map, x, y, spot))
      or (feeder(map, x, y, spot) != -1 and feeders.has(feeder(map, x, y, spot)))
  }
}

// Numbers the cells a tile at a time.
pub spec fn numbered(map: Forest, i: Int) -> Cell {
  opaque

  claim if 0 <= i < cell_count(map) {
    map.spans(result.x, result.y)
      and result.x % 32 == i % 32
      and result.y % 32 == i % 1024 / 32
      and tile_number(map.tiles_across, result.x, result.y) == i / 1024
  }

  if not 0 <= i < cell_count(map) { return Cell { x: -1, y: -1 } }
  (column, row) = (i / 1024 % map.tiles_across, i / 1024 / map.tiles_across)
  prove 0 <= row < map.tiles_down and row * map.tiles_across + column == i / 1024
  Cell { x: 32 * column + i % 32, y: 32 * row + i % 1024 / 32 }
}

pub spec fn cell_count(map: Forest) -> Int { 1024 * (map.tiles_across * map.tiles_down) }

pub spec fn has_numbered(map: Forest, cells: Cells, i: Int) -> Bool {
  is_in(map, cells, numbered(map, i).x, numbered(map, i).y)
}

pub spec fn count_between(map: Forest, cells: Cells, from: Int, to: Int) -> Int {
  opaque

  decreases max(to - from, 0)
  claim result >= 0

  if to <= from {
    0
  } else {
    count_between(map, cells, from, to - 1) + Int(has_numbered(map, cells, to - 1))
  }
}

pub spec fn size_of(map: Forest, cells: Cells) -> Int {
  count_between(map, cells, 0, cell_count(map))
}

// The number of cells whose descents pass through a spot.
pub spec fn area_size(map: Forest, spot: Cell) -> Int { size_of(map, :above(spot)) }

// The number of cells whose descents pass through at least one of the spots.
pub spec fn joint_size(map: Forest, spots: [Cell]) -> Int { size_of(map, :above_any(spots)) }

proof fn counts_add_up(map: Forest, a: Cells, b: Cells, both: Cells, end: Int) {
  require end <= cell_count(map), are_parts(map, a, b, both)
  decreases max(end, 0)
  claim count_between(map, a, 0, end) + count_between(map, b, 0, end)
    == count_between(map, both, 0, end)

  if end > 0 {
    counts_add_up(map, a, b, both, end - 1)
    prove is_split(map, a, b, both, numbered(map, end - 1).x, numbered(map, end - 1).y)
  }
}

spec fn is_split(map: Forest, a: Cells, b: Cells, both: Cells, x: Int, y: Int) -> Bool {
  opaque

  not map.spans(x, y)
    or Int(is_in(map, a, x, y)) + Int(is_in(map, b, x, y)) == Int(is_in(map, both, x, y))
}

spec fn are_parts(map: Forest, a: Cells, b: Cells, both: Cells) -> Bool {
  every x: Int {
    every y: Int { is_split(map, a, b, both, x, y) }
  }
}

pub proof fn counts_join(map: Forest, cells: Cells, from: Int, middle: Int, to: Int) {
  require from <= middle <= to
  decreases to - middle
  claim count_between(map, cells, from, middle) + count_between(map, cells, middle, to)
    == count_between(map, cells, from, to)

  if to > middle { counts_join(map, cells, from, middle, to - 1) }
}

pub proof fn none_counts_none(map: Forest, cells: Cells, from: Int, to: Int) {
  require every i in from..to { not has_numbered(map, cells, i) }
  decreases max(to - from, 0)
  claim count_between(map, cells, from, to) == 0

  if to > from { none_counts_none(map, cells, from, to - 1) }
}

// A set whose cells are all numbered in one range needs only that range to be counted.
pub proof fn only_counts_between(map: Forest, cells: Cells, from: Int, to: Int) {
  require 0 <= from <= to <= cell_count(map)
  require every i in 0..cell_count(map) {
    if has_numbered(map, cells, i) { from <= i < to }
  }

  claim size_of(map, cells) == count_between(map, cells, from, to)

  none_counts_none(map, cells, 0, from)
}

proof fn one_counts_one(map: Forest, cell: Cell) {
  require map.has(cell)
  claim size_of(map, :listed([cell])) == 1

  i = tile_number(map.tiles_across, cell.x, cell.y) * 1024 + cell.y % 32 * 32 + cell.x % 32
  forest.tiles_are_apart(map.tiles_across, cell.x, cell.y, numbered(map, i).x, numbered(map, i).y)
  only_counts_between(map, :listed([cell]), i, i + 1)
}

proof fn list_counts_its_size(map: Forest, cells: [Cell]) {
  require has_no_repeats(cells), every cell in cells { map.has(cell) }
  claim size_of(map, :listed(cells)) == cells.size

  if cells.last() is some(last) {
    rest = cells[..cells.size - 1]
    list_counts_its_size(map, rest)
    one_counts_one(map, last)
    counts_add_up(map, :listed(rest), :listed([last]), :listed(cells), cell_count(map))
  }
}

// Any list of an area's cells that has each once is as long as `area_size` says.
pub proof fn list_has_area_size(map: Forest, cells: [Cell], spot: Cell) {
  require has_no_repeats(cells),
    every cell: Cell { cells.has(cell) == map.drains(cell.x, cell.y, spot) }
  claim cells.size == area_size(map, spot)

  list_counts_its_size(map, cells)
  list_counts_its_size(map, [])

  counts_add_up(map, :listed(cells), :listed([]), :above(spot), cell_count(map))
}

pub proof fn list_has_joint_size(map: Forest, cells: [Cell], spots: [Cell]) {
  require has_no_repeats(cells),
    every cell: Cell { cells.has(cell) == map.drains_to_any(cell.x, cell.y, spots) }
  claim cells.size == joint_size(map, spots)

  list_counts_its_size(map, cells)
}

pub proof fn one_spot_has_its_size(map: Forest, spot: Cell) {
  claim joint_size(map, [spot]) == area_size(map, spot)

  counts_add_up(map, :above(spot), :listed([]), :above_any([spot]), cell_count(map))
}

pub proof fn same_area_has_same_size(map: Forest, spots: [Cell], others: [Cell]) {
  require every x: Int {
    every y: Int {
      map.drains_to_any(x, y, spots) == map.drains_to_any(x, y, others)
    }
  }

  claim joint_size(map, spots) == joint_size(map, others)
}

pub proof fn separate_area_adds(map: Forest, spots: [Cell], spot: Cell) {
  require every x: Int {
    every y: Int {
      not (map.drains(x, y, spot) and map.drains_to_any(x, y, spots))
    }
  }

  claim joint_size(map, spots + [spot]) == joint_size(map, spots) + area_size(map, spot)

  counts_add_up(map, :above_any(spots), :above(spot), :above_any(spots + [spot]), cell_count(map))
}

pub proof fn splits_by_feeders(map: Forest, x: Int, y: Int, spot: Cell, feeders: [Cell]) {
  require map.is_valid(), map.has(spot), map.has_all(feeders)
  require every cell: Cell { feeders.has(cell) == feeds(map, cell.x, cell.y, spot) }
  decreases map.depth(x, y)
  claim map.drains(x, y, spot) == (is_direct(map, x, y, spot) or map.drains_to_any(x, y, feeders))

  way = map.way(x, y)
  map.takes_step(x, y, spot)
  map.steps_toward(x, y, feeders)
  if way != 0 {
    splits_by_feeders(map, x + x_step(way), y + y_step(way), spot, feeders)
  }
}

pub spec fn gathered(map: Forest, spot: Cell, tiles: Int, feeders: [Int]) -> Int {
  size_of(map, :gathered(spot, tiles, feeders))
}

pub proof fn tile_is_gathered(map: Forest, spot: Cell, tile: Int, feeders: [Int]) {
  require map.is_valid(), map.has(spot)
  claim gathered(map, spot, tile + 1, feeders)
    == gathered(map, spot, tile, feeders) + size_of(map, :direct(spot, tile))

  (before, after) = (Cells.gathered(spot, tile, feeders), Cells.gathered(spot, tile + 1, feeders))
  prove every x: Int {
    every y: Int { is_split(map, before, :direct(spot, tile), after, x, y) }
  } by {
    splits_by_feeder(map, x, y, spot)
  }

  counts_add_up(map, before, :direct(spot, tile), after, cell_count(map))
}

pub proof fn feeder_is_gathered(map: Forest, spot: Cell, tiles: Int, feeders: [Int], label: Int) {
  require map.is_valid(), map.has(spot), is_feeder(map, label, spot), not feeders.has(label)
  claim gathered(map, spot, tiles, feeders + [label])
    == gathered(map, spot, tiles, feeders) + area_size(map, cell_of(map, label))

  (before, after) =
    (Cells.gathered(spot, tiles, feeders), Cells.gathered(spot, tiles, feeders + [label]))
  prove every x: Int {
    every y: Int {
      is_split(map, before, :above(cell_of(map, label)), after, x, y)
    }
  } by {
    splits_by_feeder(map, x, y, spot)
    feeder_has_its_area(map, x, y, spot, label)
  }

  counts_add_up(map, before, :above(cell_of(map, label)), after, cell_count(map))
}

// A cell that drains directly to a spot is in the spot's tile, or one of the three to its
// northwest.
pub proof fn direct_is_near(map: Forest, x: Int, y: Int, spot: Cell) {
  require map.is_valid(), map.spans(spot.x, spot.y)
  decreases map.depth(x, y)
  claim if is_direct(map, x, y, spot) {
    map.spans(x, y) and 0 <= spot.x - x / 32 * 32 <= 32 and 0 <= spot.y - y / 32 * 32 <= 32
  }

  claim if is_direct(map, x, y, spot) and has_label(x, y) { x == spot.x and y == spot.y }

  way = map.way(x, y)
  any_way_goes_on(map, x, y)
  if way != 0 { direct_is_near(map, x + x_step(way), y + y_step(way), spot) }
}

pub proof fn all_is_gathered(map: Forest, spot: Cell, tiles: Int, feeders: [Int]) {
  require map.is_valid(), map.has(spot), tiles > tile_number(map.tiles_across, spot.x, spot.y)
  require every label: Int {
    if is_feeder(map, label, spot) { feeders.has(label) }
  }

  claim gathered(map, spot, tiles, feeders) == area_size(map, spot)

  prove every x: Int {
    every y: Int {
      is_split(map, :gathered(spot, tiles, feeders), :listed([]), :above(spot), x, y)
    }
  } by {
    splits_by_feeder(map, x, y, spot)
    direct_is_near(map, x, y, spot)
  }

  list_counts_its_size(map, [])
  counts_add_up(map, :gathered(spot, tiles, feeders), :listed([]), :above(spot), cell_count(map))
}
