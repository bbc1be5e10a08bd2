// The cells that have labels, which are those in a tile's first row or first column.
//
// The rest are its *inner* cells. A descent can't get into or out of those without stepping on the
// *ring* of 128 labeled cells around them, half of which belong to the tiles to the east and south.
//
// A ring's *places* are numbered so that each side is a run of one tile's own labels:
//
//     31  32 .. 62   95      Places 0 to 62 are the tile's own *slots*.
//     30             94      Places 64 to 95 are slots 0 to 31 of the tile to the east.
//      :    inner     :      Places 96 to 127 are slots 31 to 62 of the tile to the south.
//      0             64      Place 63 is slot 31 of the tile to the southeast.
//     96  97 .. 127  63

part proofs/rings

import masks { Lane32 }
import ./forest { Cell, Forest, distinct_cells_fit }
import ./proofs/sites { Site, has_place, place_x, place_y, site_of }
import ./tiles { Rows, holds, rows_by }
import ./ways

// A label's number is `slots` times its tile's index, plus its slot.
pub const slots = 64
pub const corner_slot = 31

// The one place that belongs to the tile to the southeast. Of the inner cells, it only touches the
// last one in the last row.
pub const far_corner = 63

// A label has `count` cells above it, including its own. Its range in a walk of the forest is that
// long, starts at its `position`, and holds the range of each label above it. A cell that's off the
// map has a count of 0.
pub data Label { position: u32, count: u32 }

// Whether the label at that position is this one, or drains through it. A position before the range
// wraps around to a large number.
pub inline fn Label.covers(self, position: u32) -> Bool { position -% @position < @count }

pub spec fn Label.spans(self, position: Int) -> Bool { @position <= position < @position + @count }

// A set of places. The first word has those below 64.
pub type Places = [u64; 2]

pub inline fn includes(places: Places, place: Int) -> Bool {
  require 0 <= place < 128
  claim result == has_place(places, place)

  (places[place / 64] >> (place % 64)) & 1 != 0
}

pub const own_places: u64 = (1 << far_corner) - 1

pub const inner_cells = rows_by(y => if y == 0 { 0 } else { ~u32(1) })

pub inline fn is_labeled(cell: Cell) -> Bool { (cell.x & 31 == 0) | (cell.y & 31 == 0) }

pub inline fn label_of(forest: Forest, cell: Cell) -> Int {
  forest.tile_index(cell) * slots + corner_slot + (cell.x & 31) - (cell.y & 31)
}

pub fn cell_of(forest: Forest, label: Int) -> Cell {
  (origin, (x, y)) = (forest.origin(label / slots), cell_at(label % slots))
  Cell { x: origin.x + x, y: origin.y + y }
}

// A descent never repeats a cell, so it can't pass more inner cells than a tile has.
const longest_landing = 31 * 31

// The number of steps from a cell to the first one that has a label or is an end.
pub spec fn steps_to_land(forest: Forest, start: Cell) -> Int {
  opaque

  decreases forest.path(start).size
  claim 0 <= result < forest.path(start).size

  next = forest.next(start)
  if is_labeled(start) or forest.path(next).size >= forest.path(start).size { return 0 }
  1 + steps_to_land(forest, next)
}

pub spec fn landing(forest: Forest, start: Cell) -> Cell {
  forest.path(start)[steps_to_land(forest, start)]
}

// Makes a short descent, to the first cell that has a label or is an end. That may be the start.
pub inline fn land(forest: Forest, start: Cell) -> Cell {
  proved require forest.is_valid() and forest.has(start)
  claim terminates
  claim result == landing(forest, start) and steps_to_land(forest, start) <= longest_landing

  proof landing_is_short(forest, start)
  land_or_stop(forest, start, (_, _) => false)
}

// The same, but it also stops at an inner cell that passes a test. The test is given each one's x
// and y in the tile.
pub inline fn land_or_stop(
  forest: Forest,
  start: Cell,
  is_stop: fn(Lane32, Lane32) -> Bool,
) -> Cell {
  proved require forest.is_valid()
  require forest.has(start)

  tile = forest.tile(forest.tile_index(start))
  var x = start.x & 31, y = start.y & 31
  spec var steps = 0
  while 0 < x < 32 and 0 < y < 32 and not is_stop(x, y) {
    invariant 0 <= x <= 32 and 0 <= y <= 32
    invariant is_landing(forest, start, steps, x, y)
    decreases steps_to_land(forest, start) - steps

    proof landing_goes_on(forest, start, steps, x, y)
    proof forest.tile_has_way(start, x, y)
    (across, down) = (tile.x_step(x, y), tile.y_step(x, y))
    if across | down == 0 { break }
    (x, y) = (x + across, y + down)
    spec steps += 1
  }

  proof landing_goes_on(forest, start, steps, x, y)
  Cell { x: (start.x & ~31) + x, y: (start.y & ~31) + y }
}

// Returns a place's cell, counting from the tile's northwest corner.
pub inline fn cell_at(place: Int) -> (Int, Int) {
  claim result == (place_x(place), place_y(place))

  (ring_cells[place].0, ring_cells[place].1)
}

const ring_cells: [(u8, u8); 128] = list_ring_cells()

fn list_ring_cells() -> [(u8, u8); 128] {
  var cells = [(u8(32), u8(32)); 128]
  for k in 0..32 {
    cells[31 - k] = (0, u8(k))
    cells[31 + k] = (u8(k), 0)
    cells[95 - k] = (32, u8(k))
    cells[96 + k] = (u8(k), 32)
  }

  cells
}

pub fn places_where(test: fn(Int, Int) -> Bool) -> Places {
  var places = [u64(0); 2]
  for place, (x, y) in ring_cells {
    if test(x, y) { places[place / 64] |= u64(1) << (place % 64) }
  }

  places
}

// Returns a bit for each of a tile's slots whose cell is in the set.
pub inline fn slots_of(cells: Rows) -> u64 {
  claim every slot in 0..64 {
    has_bit(result, slot) == (slot < far_corner and holds(cells, place_x(slot), place_y(slot)))
  }

  u64(tiles.column_of(upside_down(cells), 0)) | (u64(cells[0]) << corner_slot)
}

pub inline fn upside_down(cells: Rows) -> Rows { rows_by(y => cells[31 - y]) }

// The places whose ways move toward each side. Those past the map's last tiles are ends.
pub data RingWays { east: Places, west: Places, south: Places, north: Places }

pub spec fn RingWays.way(self, place: Int) -> u8 {
  ways.way_of(
    has_place(@east, place),
    has_place(@west, place),
    has_place(@south, place),
    has_place(@north, place),
  )
}

pub spec fn RingWays.are_of(self, site: Site) -> Bool {
  every place in 0..128 { @way(place) == site.way_at(place) }
}

pub simd fn ring_ways(forest: Forest, index: Int) -> RingWays {
  proved require forest.is_valid() and 0 <= index < forest.tiles_across * forest.tiles_down
  claim result.are_of(site_of(forest, index))

  RingWays {
    east: places_moving_toward(forest, index, 0),
    west: places_moving_toward(forest, index, 1),
    south: places_moving_toward(forest, index, 2),
    north: places_moving_toward(forest, index, 3),
  }
}

inline fn places_moving_toward(forest: Forest, index: Int, side: Int) -> Places {
  spec site = site_of(forest, index)

  proved require forest.is_valid()
    and 0 <= index < forest.tiles_across * forest.tiles_down
    and 0 <= side < 4
  claim every place in 0..128 {
    has_place(result, place) == has_bit(site.way_at(place), side)
  }

  proof ring_is_stored(site, side)
  has_east = index % forest.tiles_across + 1 < forest.tiles_across
  below = index + forest.tiles_across
  var places = [slots_of(forest.tile(index).moving_toward(side)), 0]
  if has_east {
    places[1] = slots_of(forest.tile(index + 1).moving_toward(side)) & 0xffff_ffff
  }

  if below < forest.tile_count() {
    places[1] |= u64(forest.tile(below).moving_toward(side)[0]) << 32
    if has_east {
      places[0] |= u64(forest.tile(below + 1).moving_toward(side)[0] & 1) << far_corner
    }
  }

  prove every place in 0..far_corner {
    has_bit(places[0], place) == has_bit(site.way_at(place), side)
  }

  prove has_bit(places[0], far_corner) == has_bit(site.way_at(far_corner), side)
  prove every k in 0..32 { has_bit(places[1], k) == has_bit(site.way_at(64 + k), side) }
  prove every k in 32..64 { has_bit(places[1], k) == has_bit(site.way_at(64 + k), side) }
  places
}
