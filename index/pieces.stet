// Works out where the descents in one tile first step on its ring.
//
// A label's *piece* is its cell, and all that drains to it without passing another label.

part proofs/pieces

import masks
import ./forest { Forest }
import ./rings { Places, RingWays, corner_slot, places_where }
import ./proofs/sites { Site, has_place, is_inner, place_x, place_y, site_of }
import ./tiles { Tile }
import ./ways { max_cells, x_step, y_step }

// Stands in for a place, where a descent ends before it reaches one.
pub const an_end: u8 = 128

// `sizes` counts the tile's cells that are in each place's piece. `leads_to` has the next place for
// each of the `starts`, and `ending` is those that don't get to one.
pub data Pieces { sizes: [u32; 128], starts: Places, ending: Places, leads_to: [u8; 128] }

pub spec fn Pieces.are_of(self, site: Site) -> Bool {
  (every place in 0..128 { @sizes[place] == site.piece_size(place, 1024) })
    and every place in 0..128 { @follows(site, place) }
}

pub spec fn Pieces.follows(self, site: Site, place: Int) -> Bool {
  0 <= place < 128
    and has_place(@starts, place) == site.starts(place)
    and has_place(@ending, place) == (site.starts(place) and site.leads_to(place) == an_end)
    and (not site.starts(place) or @leads_to[place] == site.leads_to(place))
}

const on_west = places_where((x, _) => x == 0)
const on_east = places_where((x, _) => x == 32)
const on_north = places_where((_, y) => y == 0)
const on_south = places_where((_, y) => y == 32)

// A label is on several rings, but only one tile follows its descent. That's the tile that has the
// northwest corner of the box around its first step.
pub inline fn pieces_of(forest: Forest, index: Int, ring: RingWays) -> Pieces {
  proved require forest.is_valid() and 0 <= index < forest.tiles_across * forest.tiles_down
  proved require ring.are_of(site_of(forest, index))
  claim result.are_of(site_of(forest, index))

  site: ProofOnly<Site> = proof_only(site_of(forest, index))
  landings = land_all(forest.tile(index), site)
  var pieces = Pieces {
    sizes: count_landings(landings, site),
    starts: [0; 2],
    ending: [0; 2],
    leads_to: [an_end; 128],
  }

  for half in 0..2 {
    invariant every place in 0..64 * half { pieces.follows(site, place) }

    (east, west) = (ring.east[half], ring.west[half])
    (south, north) = (ring.south[half], ring.north[half])
    elsewhere = (on_west[half] & west)
      | (on_east[half] & ~west)
      | (on_north[half] & north)
      | (on_south[half] & ~north)
    var starts = (east | west | south | north) & ~elsewhere
    prove every k in 0..64 { has_bit(starts, k) == site.starts(64 * half + k) } by {
      starts_by_sides(ring, site, half, k)
    }

    pieces.starts[half] = starts
    spec before = pieces
    while starts != 0 {
      invariant every k in 0..64 {
        if site.starts(64 * half + k) {
          has_bit(starts, k) or pieces.leads_to[64 * half + k] == site.leads_to(64 * half + k)
        } else {
          not has_bit(starts, k)
        }
      }

      invariant every place in 0..64 * half { pieces.leads_to[place] == before.leads_to[place] }

      k = masks.first_set_bit(starts)
      starts = masks.clear_first_set_bit(starts)
      (from_x, from_y) = rings.cell_at(64 * half + k)
      x = from_x + Int((east >> k) & 1) - Int((west >> k) & 1)
      y = from_y + Int((south >> k) & 1) - Int((north >> k) & 1)
      prove site.starts(64 * half + k) and ring.way(64 * half + k) == site.way_at(64 * half + k)
      prove site.leads_to(64 * half + k) == site.lands(x, y) and 0 <= x <= 32 and 0 <= y <= 32
      proof site.takes_step(x, y)
      inside = landing_at(landings, x & 31, y, site)
      pieces.leads_to[64 * half + k] = if x == 32 { u8.wrap(95 - y) } else { inside }
    }

    pieces.ending[half] =
      pieces.starts[half] & masks.bitmask_x64(k => pieces.leads_to[64 * half + k] == an_end)
    prove every k in 0..64 { pieces.follows(site, 64 * half + k) }
  }

  pieces
}

// A byte for each cell in two rows, which is the most that one shuffle can look through.
type Strip = [u8; 64]

// From here up, a byte isn't a place yet. Its low bits pick a cell in the strip above or below.
const next_strip: u8 = 192

// Returns the place where each cell lands. The tile's strips are numbered from 1, and after them
// comes the ring's south side.
simd fn land_all(tile: Tile, site: ProofOnly<Site>) -> [Strip; 18] {
  proved require site.has(tile)
  claim terminates
  claim are_landings(result, site)

  var exits = [[u8(0); 64]; 16], landings = [[u8(0); 64]; 18]
  for strip in 0..16 {
    invariant every done in 0..strip {
      are_exits(exits[done], site, done) and landings[done + 1] == exits[done]
    }

    exits[strip] = leave_strip(tile, strip, site)
    landings[strip + 1] = exits[strip]
  }

  landings[17] = strip_by(k => u8(96 + k))
  prove is_settled(landings[17], site, 16, max_cells + 3) by {
    south_side_is_settled(landings[17], site)
  }

  // Each round settles the descents that turn between north and south up to twice more.
  spec var depth = 0
  loop {
    invariant 0 <= depth <= max_cells + 2 and are_settled(landings, site, 0, depth)
    decreases max_cells + 2 - depth

    for strip in 0..16 {
      invariant are_settled(landings, site, strip, depth)

      settle(exits[strip], strip, edit landings, site, proof_only(depth))
    }

    var highest = [u8(0); 64]
    for strip in reverse 0..16 {
      invariant every done in strip..16 {
        every k in 0..64 { landings[done + 1][k] <= highest[k] }
      }

      invariant depth <= max_cells + 1 or every k in 0..64 { highest[k] < next_strip }

      settle(exits[strip], strip, edit landings, site, proof_only(depth))
      highest = strip_by(k => max(highest[k], landings[strip + 1][k]))
    }

    if masks.bitmask_x64(k => highest[k] >= next_strip) == 0 { return landings }
    spec depth += 1
  }
}

inline fn settle(
  exits: Strip,
  strip: Int,
  edit landings: [Strip; 18],
  site: ProofOnly<Site>,
  depth: ProofOnly<Int>,
) {
  proved require 0 <= strip < 16
    and are_exits(exits, site, strip)
    and are_settled(landings, site, 0, depth)
  claim is_settled(landings[strip + 1], site, strip, depth + 1)
  claim every other in 0..18 {
    other == strip + 1 or landings[other] == (old landings)[other]
  }

  beside = strip_by(k => if k < 32 { landings[strip + 2][k] } else { landings[strip][k] })
  found = looked_up(beside, exits)
  landings[strip + 1] = strip_by(k => if exits[k] >= next_strip { found[k] } else { exits[k] })
}

// Follows each cell until it lands, or steps into another strip.
inline fn leave_strip(tile: Tile, strip: Int, site: ProofOnly<Site>) -> Strip {
  require 0 <= strip < 16
  proved require site.has(tile)
  claim are_exits(result, site, strip)

  top = 2 * strip
  east = u64(tile.east(top)) | (u64(tile.east(top + 1)) << 32)
  west = u64(tile.west(top)) | (u64(tile.west(top + 1)) << 32)
  south = u64(tile.south(top)) | (u64(tile.south(top + 1)) << 32)
  north = u64(tile.north(top)) | (u64(tile.north(top + 1)) << 32)
  labeled: u64 = if strip == 0 { 0x1_ffff_ffff } else { 0x1_0000_0001 }
  to_east_side = east & 0x8000_0000_8000_0000
  to_other_strip = (north & 0xffff_ffff) | (south & ~0xffff_ffff)
  ends = ~(east | west | south | north)

  prove every k in 0..64 {
    ways.way_of(has_bit(east, k), has_bit(west, k), has_bit(south, k), has_bit(north, k))
      == way_of(site, strip, k)
  } by {
    prove tiles.way_in(tile.words, top + k / 32, k % 32) == way_of(site, strip, k)
  }

  prove every k in 0..64 {
    way = way_of(site, strip, k)
    has_bit(labeled, k) == not is_inner(k % 32, top + k / 32)
      and has_bit(ends, k) == (way == 0)
      and has_bit(to_east_side, k) == (k % 32 + x_step(way) == 32)
      and has_bit(to_other_strip, k) == not 0 <= k / 32 + y_step(way) < 2
  }

  (across, down) = (steps(east, west), steps(south, north))
  to = strip_by(k => u8(k) +% across[k] +% (down[k] <<% 5))
  prove every k in 0..64 { down[k] == u8.wrap(y_step(way_of(site, strip, k))) }

  prove every k in 0..64 { to[k] == u8.wrap(next_of(site, strip, k)) } by {
    site.takes_step(k % 32, top + k / 32)
  }

  rows = strip_by(k => u8(top) +% u8(k >> 5))
  var outcomes = strip_by(k => to[k] | next_strip)
  prove every k in 0..64 { outcomes[k] == 192 + to[k] % 64 and rows[k] == top + k / 32 }
  outcomes = blend(ends, [an_end; 64], outcomes)
  outcomes = blend(to_east_side, strip_by(k => 95 -% rows[k] -% down[k]), outcomes)
  outcomes = blend(labeled, strip_by(k => u8(corner_slot + (k & 31)) -% rows[k]), outcomes)

  // Each lookup doubles the number of steps that have been taken.
  var last = blend(labeled | to_east_side | to_other_strip, strip_by(k => u8(k)), to)
  prove every k in 0..64 {
    not stops(site, strip, k) or is_exit(outcomes[k], site, strip, k)
  } by {
    stop_has_exit(outcomes[k], site, strip, k)
  }

  proof one_step_is_taken(last, site, strip)
  for round in 0..6 {
    // Six doublings make 64 steps, which is as many cells as a strip has.
    invariant has_gone(last, site, strip, 1 << round)

    spec before = last
    last = looked_up(last, last)
    proof steps_double(before, last, site, strip, 1 << round)
  }

  looked_up(outcomes, last)
}

// Each byte is 1, 0 or a wrapped -1.
inline fn steps(forward: u64, back: u64) -> Strip {
  blend(forward, [1; 64], blend(back, [0xff; 64], [0; 64]))
}

simd fn count_landings(landings: [Strip; 18], site: ProofOnly<Site>) -> [u32; 128] {
  proved require site.is_valid() and are_landings(landings, site)
  claim every place in 0..128 { result[place] == site.piece_size(place, 1024) }

  // An inner cell lands wherever the last one that it passes does, and that one is by the ring.
  var is_reached = [false; 256]
  for k in 1..32 {
    is_reached[Int(landing_at(landings, k, 1, site))] = true
    is_reached[Int(landing_at(landings, k, 31, site))] = true
    is_reached[Int(landing_at(landings, 1, k, site))] = true
    is_reached[Int(landing_at(landings, 31, k, site))] = true
  }

  var sizes = [u32(0); 128]
  for place in 0..64 { sizes[place] = u32(place != rings.far_corner) }
  prove every place in 0..128 {
    is_reached[place] or sizes[place] == site.piece_size(place, 1024)
  } by {
    if not is_reached[place] { only_own_cell_lands(is_reached, site, place, 1024) }
  }

  for half in 0..2 {
    invariant every place in 0..128 {
      (is_reached[place] and place >= 64 * half) or sizes[place] == site.piece_size(place, 1024)
    }

    var places = masks.bitmask_x64(k => is_reached[64 * half + k])
    while places != 0 {
      invariant every place in 0..128 {
        has_bit(places, place - 64 * half)
          or (is_reached[place] and place >= 64 * half + 64)
          or sizes[place] == site.piece_size(place, 1024)
      }

      place = 64 * half + masks.first_set_bit(places)
      places = masks.clear_first_set_bit(places)
      var size = 0
      for strip in 1..17 {
        invariant size == site.piece_size(place, 64 * (strip - 1))

        cells = masks.bitmask_x64(k => landings[strip][k] == u8(place))
        proof {
          strip_is_counted(cells, site, place, strip - 1, 64)
          sites.ones_are_bits(cells)
        }

        size += cells.count_ones()
      }

      sizes[place] = u32(size)
    }
  }

  sizes
}

inline fn landing_at(landings: [Strip; 18], x: Int, y: Int, site: ProofOnly<Site>) -> u8 {
  proved require are_landings(landings, site) and 0 <= x < 32 and 0 <= y <= 32
  claim result == site.lands(x, y)

  landings[(y >> 1) + 1][32 * (y & 1) + x]
}

inline fn strip_by(byte: fn(masks.Lane64) -> u8) -> Strip {
  var strip = [u8(0); 64]
  for k in 0..64 { strip[k] = byte(k) }
  strip
}

inline fn looked_up(table: Strip, indexes: Strip) -> Strip {
  claim every k in 0..64 { result[k] == table[indexes[k] % 64] }

  strip_by(k => table[Int(indexes[k] & 63)])
}

inline fn blend(mask: u64, if_set: Strip, if_clear: Strip) -> Strip {
  claim every k in 0..64 {
    result[k] == if has_bit(mask, k) { if_set[k] } else { if_clear[k] }
  }

  strip_by(k => if (mask >> k) & 1 != 0 { if_set[k] } else { if_clear[k] })
}
