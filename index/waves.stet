// A model of the waves that cross flats, for the proofs in flats.stet and leaps.stet.

import ./flats { Flats }
import ./forest { Cell, Forest }
import ./ways { is_way, x_step, y_step }

// The most waves that are taken at once.
const reach = 16

pub spec fn is_decided(flats: Flats, x: Int, y: Int) -> Bool {
  flats.cells.has(x, y) and not flats.undecided.has(x, y)
}

// The number of the wave that reaches a cell from the decided ones, or `limit + 1` if that's less.
spec fn wave_up_to(flats: Flats, x: Int, y: Int, limit: Int) -> Int {
  opaque

  require limit >= 0
  decreases limit
  claim 0 <= result <= limit + 1

  if is_decided(flats, x, y) { return 0 }
  if limit == 0 or not flats.undecided.has(x, y) { return limit + 1 }
  n = limit - 1
  1 + least(
    wave_up_to(flats, x, y - 1, n),
    wave_up_to(flats, x + 1, y, n),
    wave_up_to(flats, x, y + 1, n),
    wave_up_to(flats, x - 1, y, n),
    wave_up_to(flats, x + 1, y - 1, n),
    wave_up_to(flats, x + 1, y + 1, n),
    wave_up_to(flats, x - 1, y + 1, n),
    wave_up_to(flats, x - 1, y - 1, n),
  )
}

spec fn least(a: Int, b: Int, c: Int, d: Int, e: Int, f: Int, g: Int, h: Int) -> Int {
  min(min(min(a, b), min(c, d)), min(min(e, f), min(g, h)))
}

proof fn limit_only_cuts_off(flats: Flats, x: Int, y: Int, limit: Int) {
  require limit >= 0
  decreases limit
  claim wave_up_to(flats, x, y, limit) == min(wave_up_to(flats, x, y, limit + 1), limit + 1)

  unfold wave_up_to(flats, x, y, limit)
  unfold wave_up_to(flats, x, y, limit + 1)
  if limit > 0 {
    n = limit - 1
    limit_only_cuts_off(flats, x, y - 1, n)
    limit_only_cuts_off(flats, x + 1, y, n)
    limit_only_cuts_off(flats, x, y + 1, n)
    limit_only_cuts_off(flats, x - 1, y, n)
    limit_only_cuts_off(flats, x + 1, y - 1, n)
    limit_only_cuts_off(flats, x + 1, y + 1, n)
    limit_only_cuts_off(flats, x - 1, y + 1, n)
    limit_only_cuts_off(flats, x - 1, y - 1, n)
  }
}

// The number of a cell's wave. It's 0 if it's decided, and 17 if no wave of one leap reaches it.
pub spec fn wave_of(flats: Flats, x: Int, y: Int) -> Int {
  opaque

  claim 0 <= result <= reach + 1 and (result == 0) == is_decided(flats, x, y)
  claim if 0 < result <= reach { flats.undecided.has(x, y) }

  wave_up_to(flats, x, y, reach)
}

pub spec fn first_wave_beside(flats: Flats, x: Int, y: Int) -> Int {
  least(
    wave_of(flats, x, y - 1),
    wave_of(flats, x + 1, y),
    wave_of(flats, x, y + 1),
    wave_of(flats, x - 1, y),
    wave_of(flats, x + 1, y - 1),
    wave_of(flats, x + 1, y + 1),
    wave_of(flats, x - 1, y + 1),
    wave_of(flats, x - 1, y - 1),
  )
}

pub proof fn wave_follows_neighbors(flats: Flats, x: Int, y: Int) {
  claim if flats.undecided.has(x, y) {
    wave_of(flats, x, y) == min(first_wave_beside(flats, x, y), reach) + 1
  }

  n = reach - 1
  unfold wave_of
  unfold wave_up_to(flats, x, y, reach)
  limit_only_cuts_off(flats, x, y - 1, n)
  limit_only_cuts_off(flats, x + 1, y, n)
  limit_only_cuts_off(flats, x, y + 1, n)
  limit_only_cuts_off(flats, x - 1, y, n)
  limit_only_cuts_off(flats, x + 1, y - 1, n)
  limit_only_cuts_off(flats, x + 1, y + 1, n)
  limit_only_cuts_off(flats, x - 1, y + 1, n)
  limit_only_cuts_off(flats, x - 1, y - 1, n)
}

pub spec fn is_reached(flats: Flats, x: Int, y: Int) -> Bool { 0 < wave_of(flats, x, y) <= reach }

// Whether a way leads from a cell into an earlier wave.
pub spec fn leads_back(flats: Flats, x: Int, y: Int, way: u8) -> Bool {
  is_way(way) and wave_of(flats, x + x_step(way), y + y_step(way)) < wave_of(flats, x, y)
}
