// Why following a tile's descents a strip at a time finds where each lands, and each piece's size.

part of pieces

// These take a strip's cell k.
spec fn way_of(site: Site, strip: Int, k: Int) -> u8 { site.way(k % 32, 2 * strip + k / 32) }
spec fn depth_of(site: Site, strip: Int, k: Int) -> Int { site.depth(k % 32, 2 * strip + k / 32) }
spec fn landing_of(site: Site, strip: Int, k: Int) -> Int { site.lands(k % 32, 2 * strip + k / 32) }

spec fn next_of(site: Site, strip: Int, k: Int) -> Int {
  k + x_step(way_of(site, strip, k)) + 32 * y_step(way_of(site, strip, k))
}

// Whether a descent goes no further among the strip's inner cells.
spec fn stops(site: Site, strip: Int, k: Int) -> Bool {
  way = way_of(site, strip, k)
  not is_inner(k % 32, 2 * strip + k / 32)
    or way == 0
    or k % 32 + x_step(way) == 32
    or not 0 <= k / 32 + y_step(way) < 2
}

// Whether a byte is a cell's landing, or picks a cell further down its descent in the next strip.
spec fn is_exit(byte: u8, site: Site, strip: Int, k: Int) -> Bool {
  if byte < next_strip { return byte == landing_of(site, strip, k) }
  (other, j) = (if byte % 64 < 32 { strip + 1 } else { strip - 1 }, Int(byte % 64))
  other >= 0
    and landing_of(site, other, j) == landing_of(site, strip, k)
    and depth_of(site, other, j) < depth_of(site, strip, k)
}

spec fn are_exits(exits: Strip, site: Site, strip: Int) -> Bool {
  every k in 0..64 { is_exit(exits[k], site, strip, k) }
}

spec fn first_outcome(site: Site, strip: Int, k: Int) -> Int {
  (x, y, way) = (k % 32, 2 * strip + k / 32, way_of(site, strip, k))
  if not is_inner(x, y) { return 31 + x - y }
  if x + x_step(way) == 32 { return 95 - y - y_step(way) }
  if way == 0 { 128 } else { 192 + next_of(site, strip, k).floor_mod(64) }
}

proof fn stop_has_exit(byte: u8, site: Site, strip: Int, k: Int) {
  require site.is_valid(), 0 <= strip < 16, 0 <= k < 64, byte == first_outcome(site, strip, k)
  claim not stops(site, strip, k) or is_exit(byte, site, strip, k)

  (x, y, way) = (k % 32, 2 * strip + k / 32, way_of(site, strip, k))
  site.takes_step(x, y)
  site.takes_step(x + x_step(way), y + y_step(way))
}

// The number of a strip's first cells that are less deep than some depth. It falls with each step.
spec fn rank_among(site: Site, strip: Int, depth: Int, count: Int) -> Int {
  opaque

  decreases max(count, 0)
  claim 0 <= result <= max(count, 0)

  if count <= 0 {
    0
  } else {
    rank_among(site, strip, depth, count - 1) + Int(depth_of(site, strip, count - 1) < depth)
  }
}

spec fn rank_of(site: Site, strip: Int, k: Int) -> Int {
  rank_among(site, strip, depth_of(site, strip, k), 64)
}

proof fn rank_falls(site: Site, strip: Int, k: Int, depth: Int, count: Int) {
  spec own = depth_of(site, strip, k)

  require own < depth, k >= 0
  decreases max(count, 0)

  claim rank_among(site, strip, own, count) + Int(k < count)
    <= rank_among(site, strip, depth, count)

  if count > 0 { rank_falls(site, strip, k, depth, count - 1) }
}

// Whether cell `to` is at least that many steps down from cell k, or is where its descent stops.
spec fn goes_to(site: Site, strip: Int, k: Int, to: Int, steps: Int) -> Bool {
  0 <= to < 64
    and landing_of(site, strip, to) == landing_of(site, strip, k)
    and depth_of(site, strip, to) <= depth_of(site, strip, k)
    and (not stops(site, strip, k) or to == k)
    and (stops(site, strip, to) or rank_of(site, strip, to) + steps <= rank_of(site, strip, k))
    and rank_of(site, strip, k) < 64
}

spec fn has_gone(last: Strip, site: Site, strip: Int, steps: Int) -> Bool {
  every k in 0..64 { goes_to(site, strip, k, last[k], steps) }
}

proof fn one_step_is_taken(last: Strip, site: Site, strip: Int) {
  require site.is_valid(), 0 <= strip < 16
  require every k in 0..64 {
    last[k] == if stops(site, strip, k) { k } else { next_of(site, strip, k) }
  }

  claim has_gone(last, site, strip, 1)

  prove every k in 0..64 { goes_to(site, strip, k, last[k], 1) } by {
    site.takes_step(k % 32, 2 * strip + k / 32)
    rank_falls(site, strip, k, depth_of(site, strip, k) + 1, 64)
    if not stops(site, strip, k) {
      way = way_of(site, strip, k)
      prove last[k] % 32 == k % 32 + x_step(way) and last[k] / 32 == k / 32 + y_step(way)
      rank_falls(site, strip, last[k], depth_of(site, strip, k), 64)
    }
  }
}

proof fn steps_double(before: Strip, after: Strip, site: Site, strip: Int, steps: Int) {
  require has_gone(before, site, strip, steps),
    every k in 0..64 { after[k] == before[before[k] % 64] }
  claim has_gone(after, site, strip, 2 * steps)
}

// Whether each byte is a landing or is still to be looked up, and none that's less deep is.
spec fn is_settled(bytes: Strip, site: Site, strip: Int, depth: Int) -> Bool {
  every k in 0..64 {
    if strip < 16 or k < 32 {
      bytes[k] == landing_of(site, strip, k)
        or (bytes[k] >= next_strip and depth_of(site, strip, k) >= depth)
    }
  }
}

// The first few strips are settled one step deeper than the rest.
spec fn are_settled(landings: [Strip; 18], site: Site, count: Int, depth: Int) -> Bool {
  (every strip in 0..16 {
    is_settled(landings[strip + 1], site, strip, depth + Int(strip < count))
  }) and is_settled(landings[17], site, 16, max_cells + 3)
}

proof fn south_side_is_settled(bytes: Strip, site: Site) {
  require site.is_valid(), every k in 0..64 { bytes[k] == 96 + k }
  claim is_settled(bytes, site, 16, max_cells + 3)
}

spec fn are_landings(landings: [Strip; 18], site: Site) -> Bool {
  every strip in 0..17 {
    every k in 0..64 {
      if strip < 16 or k < 32 { landings[strip + 1][k] == landing_of(site, strip, k) }
    }
  }
}

proof fn starts_by_sides(ring: RingWays, site: Site, half: Int, k: Int) {
  spec place = 64 * half + k

  require site.is_valid(), ring.are_of(site), 0 <= half < 2, 0 <= k < 64

  claim has_bit(on_west[half], k) == (place_x(place) == 0)
    and has_bit(on_east[half], k) == (place_x(place) == 32)

  claim has_bit(on_north[half], k) == (place_y(place) == 0)
    and has_bit(on_south[half], k) == (place_y(place) == 32)

  claim (x_step(site.way_at(place)) < 0) == has_bit(ring.west[half], k)
  claim (y_step(site.way_at(place)) < 0) == has_bit(ring.north[half], k)
  claim (site.way_at(place) != 0)
    == has_bit(ring.east[half] | ring.west[half] | ring.south[half] | ring.north[half], k)

  site.takes_step(place_x(place), place_y(place))
  prove ring.way(place) == site.way_at(place)
}

spec fn has_edges(is_reached: [Bool; 256], site: Site, k: Int) -> Bool {
  0 < k < 32
    and is_reached[site.lands(k, 1)]
    and is_reached[site.lands(k, 31)]
    and is_reached[site.lands(1, k)]
    and is_reached[site.lands(31, k)]
}

proof fn inner_cell_is_reached(is_reached: [Bool; 256], site: Site, x: Int, y: Int) {
  require site.is_valid(), is_inner(x, y), every k in 1..32 { has_edges(is_reached, site, k) }
  decreases site.depth(x, y)
  claim site.lands(x, y) == 128 or is_reached[site.lands(x, y)]

  way = site.way(x, y)
  site.takes_step(x, y)
  if way != 0 and is_inner(x + x_step(way), y + y_step(way)) {
    inner_cell_is_reached(is_reached, site, x + x_step(way), y + y_step(way))
  }
}

proof fn only_own_cell_lands(is_reached: [Bool; 256], site: Site, place: Int, count: Int) {
  require site.is_valid(), 0 <= place < 128, 0 <= count <= 1024, not is_reached[place]
  require every k in 1..32 { has_edges(is_reached, site, k) }
  decreases count
  claim site.piece_size(place, count)
    == Int(place < rings.far_corner and 32 * place_y(place) + place_x(place) < count)

  if count > 0 {
    (x, y) = ((count - 1) % 32, (count - 1) / 32)
    only_own_cell_lands(is_reached, site, place, count - 1)
    if is_inner(x, y) { inner_cell_is_reached(is_reached, site, x, y) }
  }
}

proof fn strip_is_counted(cells: u64, site: Site, place: Int, strip: Int, count: Int) {
  require strip >= 0,
    0 <= count <= 64,
    every k in 0..64 { has_bit(cells, k) == (landing_of(site, strip, k) == place) }
  decreases count
  claim site.piece_size(place, 64 * strip + count)
    == site.piece_size(place, 64 * strip) + sites.bits_below(cells, count)

  if count > 0 { strip_is_counted(cells, site, place, strip, count - 1) }
}
