// Looks up the labels, one at a time or around a ring.

part proofs/labels

import masks
import parallel
import ./flood
import ./forest { Cell, Forest }
import ./junctions { Junctions, Positions }
import ./proofs/counts
import ./proofs/parents { label_on }
import ./proofs/sites { Site, has_place, site_of }
import ./proofs/sizes
import ./ways { x_step, y_step }
import ./rings { Label, Places, corner_slot, far_corner, slots }
import ./tallies
import ./tiles { Rows, holds }

// Which places on a ring's east and south sides step into its tile. The cells along those sides
// are numbered as the places beside them are, and a step that goes straight in is in both sets. It
// repeats what the next tiles say, to save loading them.
data Inlets { to_higher: u64, to_lower: u64 }

// `items` is indexed by label, and the other lists by tile. A tile's *hull* takes in the range of
// each label on its ring. Hulls are small enough to stay in the cache, and they settle most
// questions about cells that are far apart. `has_end` says whether an inner cell is an end.
pub type Labels {
  items: List<Label>,
  inlets: List<Inlets>,
  hulls: List<Positions>,
  has_end: List<Bool>,
  junctions: Junctions,
}

// Whether the counts and the inlets are right. It says nothing about positions.
pub spec fn Labels.can_count(self, map: Forest) -> Bool {
  map.is_valid()
    and tallies.are_counted(@items, map)
    and @inlets.size == map.tiles_across * map.tiles_down
    and every index in 0..@inlets.size { @inlets[index].are_of(site_of(map, index)) }
}

// Whether each label's range has just those that drain through it. Nothing proves this of the
// labels that are built, so tests/ranges.stet checks it.
pub spec fn Labels.has_positions(self, map: Forest) -> Bool {
  every upper: Cell {
    every lower: Cell {
      if map.has(upper) and rings.is_labeled(upper) and map.has(lower) and rings.is_labeled(lower) {
        @of(map, lower).spans(@of(map, upper).position) == map.drains(upper.x, upper.y, lower)
      }
    }
  }
}

pub spec fn Labels.of(self, map: Forest, cell: Cell) -> Label {
  opaque

  @items.get(sizes.label_at(map, cell.x, cell.y)) else Label { position: 0, count: 0 }
}

// Whether each tile's hull and `has_end` are right, given the positions.
pub spec fn Labels.has_summaries(self, map: Forest) -> Bool {
  opaque

  claim if result {
    @hulls.size == @has_end.size == map.tiles_across * map.tiles_down
  }

  @hulls.size == @has_end.size == map.tiles_across * map.tiles_down
    and every index in 0..@hulls.size {
      takes_in_ring(@hulls[index], @items, site_of(map, index))
        and @has_end[index] == ends_inside(site_of(map, index))
    }
}

pub fn Labels.new(forest: Forest, trunk_size: Int) -> Labels {
  proved require forest.is_valid()
  claim result.can_count(forest) and result.has_summaries(forest)

  tallies.Tallies { labels: items, junctions: found } = tallies.tally(forest, trunk_size)
  var inlets = List.filled(forest.tile_count(), Inlets { to_higher: 0, to_lower: 0 })
  var hulls = List.filled(inlets.size, Positions { first: 0, last: 0 })
  var has_end = List.filled(inlets.size, false)
  parallel.each_index(inlets.size, index => {
    inlets[index] = inlets_of(forest, index)
    hulls[index] = hull_of(forest, items, index)
    has_end[index] = has_inner_end(forest, index)
  })

  sorted = Junctions(found, forest.width * forest.height)
  Labels { items, inlets, hulls, has_end, junctions: sorted }
}

// Whether a hull takes in the range of each label on a tile's ring.
spec fn takes_in_ring(hull: Positions, items: [Label], site: Site) -> Bool {
  every i, label in items {
    parents.place_of(site, i) == -1 or is_within(label, hull.first, hull.last + 1)
  }
}

spec fn is_within(label: Label, first: Int, end: Int) -> Bool {
  label.count == 0 or (first <= label.position and label.position + label.count <= end)
}

simd fn hull_of(forest: Forest, items: [Label], index: Int) -> Positions {
  proved require forest.is_valid() and 0 <= index < forest.tiles_across * forest.tiles_down
  claim takes_in_ring(result, items, site_of(forest, index))

  ring = RingLabels(forest, index)
  var first = u32.max_value(), end: u32 = 0
  sides = [
    items.chunk(index, slots),
    items[ring.east..][..32],
    items[ring.south..][..32],
    items[ring.corner..][..1],
  ]

  for k, side in sides {
    invariant every j in 0..k {
      every label in sides[j] { is_within(label, first, end) }
    }

    for label in side {
      first = min(first, if label.count > 0 { label.position } else { u32.max_value() })
      end = max(end, if label.count > 0 { label.position + label.count } else { 0 })
    }
  }

  prove every label in 0..items.size {
    parents.place_of(site_of(forest, index), label) == -1 or is_within(items[label], first, end)
  } by {
    place = parents.place_of(site_of(forest, index), label)
    parents.place_has_label(site_of(forest, index), place)
  }

  Positions { first, last: end - 1 }
}

spec fn ends_inside(site: Site) -> Bool {
  opaque

  any y in 1..32 {
    any x in 1..32 { site.way(x, y) == 0 }
  }
}

simd fn has_inner_end(forest: Forest, index: Int) -> Bool {
  spec site = site_of(forest, index)

  proved require forest.is_valid() and 0 <= index < forest.tiles_across * forest.tiles_down
  claim result == ends_inside(site)

  proof flood.tile_is_right(forest, site.column, site.row)
  tile = forest.tile(index)
  ends = tiles.rows_by(y => {
    rings.inner_cells[y] & ~(tile.east(y) | tile.west(y) | tile.south(y) | tile.north(y))
  })

  prove every y in 0..32 {
    every x in 0..32 { holds(rings.inner_cells, x, y) == sites.is_inner(x, y) }
  }

  prove every y in 0..32 {
    every x in 0..32 {
      holds(ends, x, y) == (sites.is_inner(x, y) and site.way(x, y) == 0)
    }
  }

  prove every y in 0..32 { ends[y] == 0 or holds(ends, ends[y].trailing_zeros(), y) }
  not tiles.is_empty(ends)
}

const east_side = rings.places_where((x, _) => x == 32)[1]

simd fn inlets_of(forest: Forest, index: Int) -> Inlets {
  proved require forest.is_valid() and 0 <= index < forest.tiles_across * forest.tiles_down
  claim result.are_of(site_of(forest, index))

  ring = rings.ring_ways(forest, index)
  (east, west, south, north) = (ring.east[1], ring.west[1], ring.south[1], ring.north[1])
  inward = (east_side & west) | (~east_side & north)
  higher = inward & ((east_side & north) | (~east_side & east))
  lower = inward & ((east_side & south) | (~east_side & west))
  inlets = Inlets { to_higher: inward & ~lower, to_lower: inward & ~higher }
  prove every k in 0..64 { inlets.has(site_of(forest, index), k) } by {
    prove has_bit(inward, k) == if k < 32 { has_bit(west, k) } else { has_bit(north, k) }
    prove has_bit(lower, k)
      == (has_bit(inward, k) and if k < 32 { has_bit(south, k) } else { has_bit(west, k) })
    prove has_bit(inlets.to_higher, k) == (has_bit(inward, k) and not has_bit(lower, k))
    prove has_bit(inlets.to_lower, k) == (has_bit(inward, k) and not has_bit(higher, k))
    far_way_has_bits(ring, site_of(forest, index), k)
  }

  inlets
}

pub fn Labels.byte_size(self) -> Int {
  8 * @items.size + (16 + 8 + 1) * @inlets.size + @junctions.byte_size()
}

pub inline fn Labels.at(self, forest: Forest, cell: Cell) -> Label {
  claim if @can_count(forest) and forest.has(cell) and rings.is_labeled(cell) {
    result == @of(forest, cell) and result.count == sizes.area_size(forest, cell)
  }

  @items[rings.label_of(forest, cell)]
}

// Returns the number of the cell where the descents from two positions meet, as Junctions does.
pub inline fn Labels.junction_of(self, a: u32, b: u32) -> u32? {
  (early, late) = (min(a, b), max(a, b))
  @junctions.between(Positions { first: early, last: early }, Positions { first: late, last: late })
}

// Whether it's plain from their tiles that neither cell drains through the other.
pub inline fn Labels.are_apart(self, forest: Forest, a: Cell, b: Cell) -> Bool {
  (first, second) = (@hulls[forest.tile_index(a)], @hulls[forest.tile_index(b)])
  (first.last < second.first) | (second.last < first.first)
}

// The same as `junction_of`, for two cells that are apart, if it's the same for all of their tiles.
pub inline fn Labels.junction_of_tiles(self, forest: Forest, a: Cell, b: Cell) -> u32? {
  (first, second) = (forest.tile_index(a), forest.tile_index(b))
  (one, other) = (@hulls[first], @hulls[second])
  early = Positions { first: min(one.first, other.first), last: min(one.last, other.last) }
  late = Positions { first: max(one.first, other.first), last: max(one.last, other.last) }
  number = try @junctions.between(early, late)
  may_end_first = (number != junctions.nowhere) & (@has_end[first] | @has_end[second])
  if may_end_first { none } else { number }
}

// The first label of each run of places on a tile's ring. Past the map's edge they're those of some
// other tile, which does no harm, as no step leads in from there.
data RingLabels { own: Int, east: Int, south: Int, corner: Int }

inline fn RingLabels.new(forest: Forest, index: Int) -> RingLabels {
  (below, last) = (index + forest.tiles_across, forest.tile_count() - 1)
  RingLabels {
    own: index * slots,
    east: min(index + 1, last) * slots,
    south: min(below, last) * slots + corner_slot,
    corner: min(below + 1, last) * slots + corner_slot,
  }
}

// Returns the number of a place's label.
inline fn RingLabels.at(self, place: Int) -> Int {
  if place < far_corner { return @own + place }
  if place == far_corner { return @corner }
  (if place < 96 { @east } else { @south }) + (place & 31)
}

// Returns the places that step to some inner cells of the tile that `near` is in. `found` is the
// tile's own cells that do.
pub inline fn Labels.places_into(
  self,
  forest: Forest,
  near: Cell,
  cells: Rows,
  found: Rows,
) -> Places {
  spec site = sites.site_around(forest, near)
  spec is_ready = @can_count(forest)
    and forest.has(near)
    and counts.are_inner(cells)
    and counts.are_stepping_into(site, found, cells)

  claim if is_ready { counts.are_entering(site, result, cells) }

  index = forest.tile_index(near)
  own = rings.slots_of(found) | (u64(far_corner_enters(forest, near, cells)) << far_corner)
  places = [own, @inlets_into(index, cells)]
  proof if is_ready { @finds_entering(forest, index, places, cells, found) }
  places
}

// The inlets have no room for the far corner, so its way is read from its own tile. That's likely
// to miss the cache, so it's only done if the cells have the one that the corner touches.
inline fn far_corner_enters(forest: Forest, near: Cell, cells: Rows) -> Bool {
  spec site = sites.site_around(forest, near)

  claim if forest.is_valid() and forest.has(near) {
    result == counts.enters(site, far_corner, cells)
  }

  proof if forest.is_valid() and forest.has(near) { site.takes_step(32, 32) }
  if cells[31] >> 31 == 0 { return false }
  last = Cell { x: near.x | 31, y: near.y | 31 }
  corner = Cell { x: last.x + 1, y: last.y + 1 }
  prove if forest.has(near) {
    corner.x == 32 * site.column + 32 and corner.y == 32 * site.row + 32
  }

  proof if forest.has(corner) { forest.tile_is_stored(corner.x, corner.y) }
  forest.has(corner) and forest.step(corner) == last
}

// Returns the places on a ring's east and south sides that step to one of the cells. Those are all
// inner, so the two that sit where the sides join in `edge` are clear, and no step crosses from one
// side's bits to the other's.
inline fn Labels.inlets_into(self, index: Int, cells: Rows) -> u64 {
  claim @are_inlets_into(result, index, cells)

  edge = u64(tiles.column_of(rings.upside_down(cells), 31)) | (u64(cells[31]) << 32)
  prove every k in 0..64 { has_bit(edge, k) == is_beside(cells, k, 0) }
  Inlets { to_higher, to_lower } = @inlets[index]
  far = (to_higher & to_lower & edge)
    | (to_higher & ~to_lower & (edge >> 1))
    | (to_lower & ~to_higher & (edge <<% 1))
  prove every k in 0..64 {
    has_bit(far, k) == (@inlets[index].is_inward(k) and has_bit(edge, k + @inlets[index].turn(k)))
  }

  far
}

// Returns the x and y of the inner cell that a place steps to, for one that does.
pub inline fn Labels.entry_from(self, forest: Forest, index: Int, place: Int) -> (Int, Int) {
  if place == far_corner { return (31, 31) }
  (x, y) = rings.cell_at(place)
  if place < far_corner {
    tile = forest.tile(index)
    return (x + tile.x_step(x, y), y + tile.y_step(x, y))
  }

  Inlets { to_higher, to_lower } = @inlets[index]
  turn = Int((to_higher >> (place & 63)) & 1) - Int((to_lower >> (place & 63)) & 1)
  if place < 96 { (31, y - turn) } else { (x + turn, 31) }
}

// Visits the labels at some places on a tile's ring.
pub inline fn Labels.each_at(
  self,
  forest: Forest,
  index: Int,
  places: Places,
  visit: fn(Int, Label),
) {
  ring = RingLabels(forest, index)

  // One loop over both words would be a few percent slower.
  var own = places[0], far = places[1]
  while own != 0 {
    place = masks.first_set_bit(own)
    visit(place, @items[ring.at(place)])
    own = masks.clear_first_set_bit(own)
  }

  while far != 0 {
    place = 64 + masks.first_set_bit(far)
    visit(place, @items[ring.at(place)])
    far = masks.clear_first_set_bit(far)
  }
}

// Adds up the counts of the same labels.
pub inline fn Labels.count_at(self, forest: Forest, index: Int, places: Places) -> Int {
  claim if @can_count_at(forest, index, places) {
    result == counts.areas_at(site_of(forest, index), places, 128)
  }

  claim 0 <= result <= 128 << 32

  @count_in_word(forest, index, places, 0) + @count_in_word(forest, index, places, 1)
}

// This has its own loop because its proof has to know which places are done, and `each_at` doesn't
// tell a closure that.
inline fn Labels.count_in_word(self, forest: Forest, index: Int, places: Places, word: Int) -> Int {
  spec site = site_of(forest, index)
  spec first = 64 * word
  spec is_ready = @can_count_at(forest, index, places)

  require 0 <= word < 2

  claim if is_ready {
    counts.areas_at(site, places, first) + result == counts.areas_at(site, places, first + 64)
  }

  claim 0 <= result <= 64 << 32

  ring = RingLabels(forest, index)
  var total = 0, left = places[word]
  spec var done = first
  while left != 0 {
    invariant first <= done <= first + 64 and 0 <= total <= (done - first) * (1 << 32)
    invariant every k in 0..64 {
      has_bit(left, k) == (first + k >= done and has_place(places, first + k))
    }

    invariant if is_ready {
      counts.areas_at(site, places, first) + total == counts.areas_at(site, places, done)
    }

    place = 64 * word + masks.first_set_bit(left)
    proof counts.areas_stay(site, places, done, place)
    prove has_place(places, place)
    prove if is_ready { ring.at(place) == label_on(site, place) }
    total += @items[ring.at(place)].count
    left = masks.clear_first_set_bit(left)
    spec done = place + 1
  }

  proof counts.areas_stay(site, places, done, first + 64)
  total
}

// Returns the places on a tile's ring that cover a position.
pub inline fn Labels.places_covering(self, forest: Forest, index: Int, position: u32) -> Places {
  ring = RingLabels(forest, index)
  own = @covering(ring.own, position) | (@covering(ring.own + 32, position) << 32)
  corner = u64(@items[ring.corner].covers(position)) << far_corner
  far = @covering(ring.east, position) | (@covering(ring.south, position) << 32)
  [(own & rings.own_places) | corner, far]
}

inline fn Labels.covering(self, first: Int, position: u32) -> u64 {
  side = @items[first..][..32]
  masks.bitmask_x32(k => side[k].covers(position))
}

// These start to load what a query may need for a tile, so that the wait overlaps with other work.
pub inline fn Labels.prefetch_inlets(self, index: Int) { @inlets.prefetch(index) }

// Loading all of a ring costs what it saves, but one label from each row of tiles finds its page.
pub inline fn Labels.prefetch_pages(self, forest: Forest, index: Int) {
  @items.prefetch(index * slots + corner_slot)
  @items.prefetch((index + forest.tiles_across) * slots + 48)
}
