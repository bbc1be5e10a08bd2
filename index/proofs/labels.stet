// Why the places that `places_into` finds are just those that step to some of a tile's inner cells.

part of labels

spec fn Inlets.is_inward(self, k: Int) -> Bool { has_bit(@to_higher, k) or has_bit(@to_lower, k) }

spec fn Inlets.turn(self, k: Int) -> Int {
  Int(has_bit(@to_higher, k)) - Int(has_bit(@to_lower, k))
}

// Whether they're right for place 64 + k.
spec fn Inlets.has(self, site: Site, k: Int) -> Bool {
  way = site.way_at(64 + k)
  (inward, along) = if k < 32 { (x_step(way), -y_step(way)) } else { (y_step(way), x_step(way)) }
  @is_inward(k) == (inward < 0) and (inward >= 0 or @turn(k) == along)
}

spec fn Inlets.are_of(self, site: Site) -> Bool {
  opaque

  every k in 0..64 { @has(site, k) }
}

proof fn far_way_has_bits(ring: rings.RingWays, site: Site, k: Int) {
  spec (across, down) = (x_step(site.way_at(64 + k)), y_step(site.way_at(64 + k)))

  require site.is_valid(), ring.are_of(site), 0 <= k < 64

  claim has_bit(ring.east[1], k) == (across > 0) and has_bit(ring.west[1], k) == (across < 0)
  claim has_bit(ring.south[1], k) == (down > 0) and has_bit(ring.north[1], k) == (down < 0)

  site.takes_step(sites.place_x(64 + k), sites.place_y(64 + k))
  prove ring.way(64 + k) == site.way_at(64 + k)
}

// Whether a set has the cell that place 64 + k steps to, if it turns that way.
spec fn is_beside(cells: Rows, k: Int, turn: Int) -> Bool {
  if k < 32 { holds(cells, 31, 31 - k - turn) } else { holds(cells, k - 32 + turn, 31) }
}

spec fn Labels.are_inlets_into(self, far: u64, index: Int, cells: Rows) -> Bool {
  if counts.are_inner(cells) and @inlets.get(index) is some(inlets) {
    every k in 0..64 {
      has_bit(far, k) == (inlets.is_inward(k) and is_beside(cells, k, inlets.turn(k)))
    }
  }
}

proof fn Labels.finds_entering(
  self,
  map: Forest,
  index: Int,
  places: Places,
  cells: Rows,
  found: Rows,
) {
  spec site = site_of(map, index)

  require @can_count(map), 0 <= index < map.tiles_across * map.tiles_down
  require counts.are_inner(cells), counts.are_stepping_into(site, found, cells)
  require every slot in 0..far_corner {
    has_bit(places[0], slot) == holds(found, sites.place_x(slot), sites.place_y(slot))
  }

  require has_bit(places[0], far_corner) == counts.enters(site, far_corner, cells)
  require @are_inlets_into(places[1], index, cells)

  claim counts.are_entering(site, places, cells)

  prove every place in 64..128 {
    has_place(places, place) == counts.enters(site, place, cells)
  } by {
    prove @inlets[index].has(site, place - 64)
  }
}

pub spec fn is_counted(site: Site, place: Int) -> Bool {
  sizes.is_label(site.map, label_on(site, place))
    and parents.is_on_map(site.map, label_on(site, place))
}

// Whether the places are on a tile's ring, and all have labels whose counts are right.
pub spec fn Labels.can_count_at(self, map: Forest, index: Int, places: Places) -> Bool {
  @can_count(map) and 0 <= index < map.tiles_across * map.tiles_down and every place in 0..128 {
    if has_place(places, place) { is_counted(site_of(map, index), place) }
  }
}
