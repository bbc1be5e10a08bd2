// The questions that labels answer without a long search.

import masks { Lane32 }
import ./flood
import ./forest { Cell, Forest }
import ./junctions
import ./labels { Labels, is_counted }
import ./proofs/counts
import ./proofs/sites { site_around }
import ./proofs/sizes
import ./rings { inner_cells, is_labeled, land, land_or_stop }
import ./tiles { Rows, rows_by }

// Counts the inner cells above the spot, and adds what the labels above those have counted.
pub simd fn uphill_count(forest: Forest, labels: Labels, spot: Cell) -> Int {
  proved require labels.can_count(forest) and forest.has(spot)
  claim never panics
  claim result == sizes.area_size(forest, spot)

  proof forest.tile_is_stored(spot.x, spot.y)
  if is_labeled(spot) { return labels.at(forest, spot).count }
  if is_summit(forest, labels, spot) {
    proof counts.summit_counts_one(forest, spot)
    return 1
  }

  above = inner_area(forest, labels, spot)
  spec site = site_around(forest, spot)
  proof counts.area_adds_up(site, above.cells, spot, above.places)
  prove every place in 0..128 {
    not counts.enters(site, place, above.cells) or is_counted(site, place)
  } by {
    counts.entering_is_on_map(site, above.cells, place)
  }

  tiles.count_of(above.cells) + labels.count_at(forest, forest.tile_index(spot), above.places)
}

pub inline fn drains_through(forest: Forest, labels: Labels, cell: Cell, spot: Cell) -> Bool {
  proved require labels.can_count(forest) and labels.has_summaries(forest)
  proved require forest.has(cell) and forest.has(spot)

  not labels.are_apart(forest, cell, spot) and search_above(forest, labels, spot, cell)
}

// Takes a flood of the spot's tile, and one short descent from the cell.
simd fn search_above(forest: Forest, labels: Labels, spot: Cell, cell: Cell) -> Bool {
  proved require labels.can_count(forest) and forest.has(cell) and forest.has(spot)
  claim never panics

  spec end = rings.landing(forest, cell)
  proof {
    forest.rest_is_a_path(cell, rings.steps_to_land(forest, cell))
    forest.tile_is_stored(end.x, end.y)
    forest.tile_is_stored(spot.x, spot.y)
  }

  if is_labeled(spot) {
    forest.prefetch(cell)
    below = land(forest, cell)
    return is_labeled(below) and labels.at(forest, spot).covers(labels.at(forest, below).position)
  }

  if is_summit(forest, labels, spot) { return cell == spot }
  forest.prefetch(cell)
  above = inner_area(forest, labels, spot)
  index = forest.tile_index(spot)
  if forest.tile_index(cell) == index and above.has(cell.x & 31, cell.y & 31) { return true }
  if above.places[0] | above.places[1] == 0 { return false }

  below = land(forest, cell)
  if not is_labeled(below) { return false }
  position = labels.at(forest, below).position

  // This doesn't branch on what a label holds, so that the next query can start while it loads.
  var is_covered = false
  labels.each_at(forest, index, above.places, (_, label) => {
    is_covered |= label.covers(position)
  })

  is_covered
}

// Returns the spot if it has a label, or else the cells on its ring that step to its inner area. A
// label drains through the spot just if it drains through one of those.
pub simd fn labels_above(forest: Forest, labels: Labels, spot: Cell) -> List<Cell> {
  proved require labels.can_count(forest) and forest.has(spot)
  claim every cell in result { forest.has(cell) and is_labeled(cell) }
  claim every cell: Cell {
    if forest.has(cell) and is_labeled(cell) {
      forest.drains_to_any(cell.x, cell.y, result) == forest.drains(cell.x, cell.y, spot)
    }
  }

  if is_labeled(spot) { return [spot] }

  spec site = site_around(forest, spot)
  (above, left, top) = (inner_area(forest, labels, spot), spot.x & ~31, spot.y & ~31)

  // As with `count_at`, the proof has to know which places are done, so this can't use `each_at`.
  var found = List<Cell>()
  for place in 0..128 {
    invariant counts.are_entering_cells(site, found, above.cells, place)

    if not rings.includes(above.places, place) { continue }
    (x, y) = rings.cell_at(place)
    found.push(Cell { x: left + x, y: top + y })
  }

  proof counts.labels_drain_by_ring(site, above.cells, spot, found)
  found
}

inline fn is_summit(forest: Forest, labels: Labels, spot: Cell) -> Bool {
  claim if result and forest.is_valid() and forest.has(spot) and not is_labeled(spot) {
    counts.has_no_inflow(forest, spot)
  }

  proof if forest.is_valid() and forest.has(spot) {
    flood.tile_is_right(forest, spot.x / 32, spot.y / 32)
  }

  index = forest.tile_index(spot)
  forest.prefetch(spot)
  labels.prefetch_inlets(index)
  flood.is_summit(forest.tile(index), spot.x & 31, spot.y & 31)
}

// The inner cells that drain through an inner spot without leaving its tile, and the places on the
// ring that step to those.
data InnerArea { cells: Rows, places: rings.Places }

inline fn inner_area(forest: Forest, labels: Labels, spot: Cell) -> InnerArea {
  spec site = site_around(forest, spot)
  spec is_ready = labels.can_count(forest) and forest.has(spot) and not is_labeled(spot)

  claim if is_ready {
    counts.is_flood_from(site, result.cells, spot)
      and counts.are_entering(site, result.places, result.cells)
  }

  index = forest.tile_index(spot)
  labels.prefetch_pages(forest, index)
  seed = tiles.one_cell(spot.x & 31, spot.y & 31)
  proof if is_ready { flood.tile_is_right(forest, site.column, site.row) }
  (cells, stepping_in) = flood.flooded(forest.tile(index), seed, inner_cells)
  prove every y in 0..32 {
    every x in 0..32 { tiles.holds(inner_cells, x, y) == sites.is_inner(x, y) }
  }

  prove if is_ready { counts.are_stepping_into(site, stepping_in, cells) }
  prove if is_ready { counts.is_flood_from(site, cells, spot) }
  InnerArea { cells, places: labels.places_into(forest, spot, cells, stepping_in) }
}

inline fn InnerArea.has(self, x: Lane32, y: Lane32) -> Bool {
  claim result == tiles.holds(@cells, x, y)

  (@cells[y] >> x) & 1 != 0
}

// A short descent, and the inner cells that it passed.
data Trail { start: Cell, landing: Cell, passed: Rows }

inline fn Trail.follow(edit self, forest: Forest, start: Cell) {
  proved require forest.is_valid() and forest.has(start)
  claim @start == start and @landing == rings.landing(forest, start)
  claim forest.has(@landing) and forest.path(@landing).size <= forest.path(start).size

  proof forest.rest_is_a_path(start, rings.steps_to_land(forest, start))
  @start = start
  @passed = [0; 32]
  @landing = land_or_stop(forest, start, (x, y) => {
    @passed[y] |= u32(1) << x
    false
  })
}

inline fn Trail.has(self, x: Lane32, y: Lane32) -> Bool { (@passed[y] >> x) & 1 != 0 }

pub inline fn meeting_point(forest: Forest, labels: Labels, a: Cell, b: Cell) -> Cell? {
  proved require forest.is_valid() and forest.has(a) and forest.has(b)

  if labels.are_apart(forest, a, b) and labels.junction_of_tiles(forest, a, b) is some(number) {
    return cell_unless_nowhere(forest, number)
  }

  follow_until_met(forest, labels, a, b)
}

inline fn cell_unless_nowhere(forest: Forest, number: u32) -> Cell? {
  if number == junctions.nowhere { none } else { forest.cell_numbered(number) }
}

simd fn follow_until_met(forest: Forest, labels: Labels, a: Cell, b: Cell) -> Cell? {
  proved require forest.is_valid() and forest.has(a) and forest.has(b)
  claim terminates

  prefetch(forest, labels, a)
  prefetch(forest, labels, b)
  var trails = [Trail { start: a, landing: a, passed: [0; 32] }; 2]
  trails[0].follow(forest, a)
  trails[1].follow(forest, b)
  if trails[0].landing == trails[1].landing {
    if forest.tile_index(a) != forest.tile_index(b) { return trails[0].landing }
    return land_or_stop(forest, b, (x, y) => trails[0].has(x, y))
  }

  // The descent with less ground above it can't be past the meeting point, so it's the one to
  // follow further. That isn't far, since two trunks that are side by side have a junction.
  var is_first_try = true
  loop {
    invariant forest.has(trails[0].landing) and forest.has(trails[1].landing)
    decreases forest.path(trails[0].landing).size + forest.path(trails[1].landing).size

    upper = Int(ground_above(forest, labels, trails[1]) < ground_above(forest, labels, trails[0]))
    (from, lower) = (trails[upper].landing, trails[1 - upper])
    if not is_labeled(from) { return none }

    position = labels.at(forest, from).position
    has_label = is_labeled(lower.landing)
    if not has_label or labels.at(forest, lower.landing).covers(position) {
      hit = lower.joined_at(forest, labels, position)
      return if hit is none and has_label { lower.landing } else { hit }
    }

    other = labels.at(forest, lower.landing).position
    if is_first_try and labels.junction_of(position, other) is some(number) {
      return cell_unless_nowhere(forest, number)
    }

    is_first_try = false
    proof forest.path_goes_on(from)
    next = forest.step(from)
    if next == from { return none }
    prefetch(forest, labels, next)
    trails[upper].follow(forest, next)
  }
}

// An end that has no label isn't above anything, so it counts as more than any label.
inline fn ground_above(forest: Forest, labels: Labels, trail: Trail) -> Int {
  if is_labeled(trail.landing) { labels.at(forest, trail.landing).count } else { 1 << 32 }
}

// Returns the cell at which the descent from the label at a position joins a trail, if that's
// before the trail's landing.
inline fn Trail.joined_at(self, forest: Forest, labels: Labels, position: u32) -> Cell? {
  proved require forest.is_valid()

  index = forest.tile_index(@start)
  covering = labels.places_covering(forest, index, position)
  stepping_in = flood.stepping_into(forest.tile(index), inner_cells, 0, 0)
  entering = labels.places_into(forest, @start, inner_cells, stepping_in)
  passed = [covering[0] & entering[0], covering[1] & entering[1]]

  // The descent may enter the tile many times. Only the last time before the landing matters.
  limit = ground_above(forest, labels, self)
  var last = 0, most = 0
  labels.each_at(forest, index, passed, (place, label) => {
    if most < label.count < limit { (last, most) = (place, label.count) }
  })

  if most == 0 { return none }
  (x, y) = labels.entry_from(forest, index, last)
  entry = Cell { x: (@start.x & ~31) + x, y: (@start.y & ~31) + y }
  stop = land_or_stop(forest, entry, (at_x, at_y) => @has(at_x, at_y))
  if not is_labeled(stop) and @has(stop.x & 31, stop.y & 31) { stop } else { none }
}

inline fn prefetch(forest: Forest, labels: Labels, cell: Cell) {
  forest.prefetch(cell)
  labels.prefetch_inlets(forest.tile_index(cell))
  labels.prefetch_pages(forest, forest.tile_index(cell))
}
