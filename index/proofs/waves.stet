// A model of the waves that cross flats, and why they can't make a loop and have to run out. The
// proofs of flats.stet and leaps.stet share it.

import ../flats { Flats }
import ../forest { Cell, Forest, lists_cell }
import ../ways { is_way, x_step, y_step }

// The most waves that are taken at once.
const reach = 16

pub spec fn is_decided(flats: Flats, x: Int, y: Int) -> Bool {
  flats.cells.has(x, y) and not flats.undecided.has(x, y)
}

// The number of the wave that reaches a cell from the decided ones, or `limit + 1` if that's less.
spec fn wave_up_to(flats: Flats, x: Int, y: Int, limit: Int) -> Int {
  opaque

  require limit >= 0
  decreases limit
  claim 0 <= result <= limit + 1

  if is_decided(flats, x, y) { return 0 }
  if limit == 0 or not flats.undecided.has(x, y) { return limit + 1 }
  n = limit - 1
  1 + least(
    wave_up_to(flats, x, y - 1, n),
    wave_up_to(flats, x + 1, y, n),
    wave_up_to(flats, x, y + 1, n),
    wave_up_to(flats, x - 1, y, n),
    wave_up_to(flats, x + 1, y - 1, n),
    wave_up_to(flats, x + 1, y + 1, n),
    wave_up_to(flats, x - 1, y + 1, n),
    wave_up_to(flats, x - 1, y - 1, n),
  )
}

spec fn least(a: Int, b: Int, c: Int, d: Int, e: Int, f: Int, g: Int, h: Int) -> Int {
  min(min(min(a, b), min(c, d)), min(min(e, f), min(g, h)))
}

proof fn limit_only_cuts_off(flats: Flats, x: Int, y: Int, limit: Int) {
  require limit >= 0
  decreases limit
  claim wave_up_to(flats, x, y, limit) == min(wave_up_to(flats, x, y, limit + 1), limit + 1)

  if limit > 0 {
    n = limit - 1
    limit_only_cuts_off(flats, x, y - 1, n)
    limit_only_cuts_off(flats, x + 1, y, n)
    limit_only_cuts_off(flats, x, y + 1, n)
    limit_only_cuts_off(flats, x - 1, y, n)
    limit_only_cuts_off(flats, x + 1, y - 1, n)
    limit_only_cuts_off(flats, x + 1, y + 1, n)
    limit_only_cuts_off(flats, x - 1, y + 1, n)
    limit_only_cuts_off(flats, x - 1, y - 1, n)
  }
}

// The number of a cell's wave. It's 0 if it's decided, and 17 if no wave of one leap reaches it.
pub spec fn wave_of(flats: Flats, x: Int, y: Int) -> Int {
  opaque

  claim 0 <= result <= reach + 1 and (result == 0) == is_decided(flats, x, y)
  claim if 0 < result <= reach { flats.undecided.has(x, y) }

  wave_up_to(flats, x, y, reach)
}

pub spec fn first_wave_beside(flats: Flats, x: Int, y: Int) -> Int {
  least(
    wave_of(flats, x, y - 1),
    wave_of(flats, x + 1, y),
    wave_of(flats, x, y + 1),
    wave_of(flats, x - 1, y),
    wave_of(flats, x + 1, y - 1),
    wave_of(flats, x + 1, y + 1),
    wave_of(flats, x - 1, y + 1),
    wave_of(flats, x - 1, y - 1),
  )
}

pub proof fn wave_follows_neighbors(flats: Flats, x: Int, y: Int) {
  claim if flats.undecided.has(x, y) {
    wave_of(flats, x, y) == min(first_wave_beside(flats, x, y), reach) + 1
  }

  n = reach - 1
  unfold wave_of

  // One for each of the eight neighbors.
  limit_only_cuts_off(flats, x, y - 1, n)
  limit_only_cuts_off(flats, x + 1, y, n)
  limit_only_cuts_off(flats, x, y + 1, n)
  limit_only_cuts_off(flats, x - 1, y, n)
  limit_only_cuts_off(flats, x + 1, y - 1, n)
  limit_only_cuts_off(flats, x + 1, y + 1, n)
  limit_only_cuts_off(flats, x - 1, y + 1, n)
  limit_only_cuts_off(flats, x - 1, y - 1, n)
}

pub spec fn is_reached(flats: Flats, x: Int, y: Int) -> Bool { 0 < wave_of(flats, x, y) <= reach }

// Whether a way leads from a cell into an earlier wave.
pub spec fn leads_back(flats: Flats, x: Int, y: Int, way: u8) -> Bool {
  is_way(way) and wave_of(flats, x + x_step(way), y + y_step(way)) < wave_of(flats, x, y)
}

pub spec fn remains(flats: Flats, x: Int, y: Int) -> Bool {
  flats.undecided.has(x, y) and wave_of(flats, x, y) > reach
}

// Whether a list has the four tiles that a leap can reach from a cell. Those before the first tile
// may be left out.
pub spec fn surrounds(tiles: [Int], across: Int, x: Int, y: Int) -> Bool {
  (west, east) = ((x - reach).floor_div(32), (x + reach).floor_div(32))
  (north, south) = ((y - reach).floor_div(32) * across, (y + reach).floor_div(32) * across)
  lists_tile(tiles, north + west)
    and lists_tile(tiles, north + east)
    and lists_tile(tiles, south + west)
    and lists_tile(tiles, south + east)
}

// An index before the first tile counts as listed.
pub spec fn lists_tile(tiles: [Int], index: Int) -> Bool { index < 0 or tiles.has(index) }

// The forest and its flats, at some point while they're crossed.
pub spec data Crossing { forest: Forest, flats: Flats }

pub spec fn Crossing.is_sound(self) -> Bool {
  @flats.fit(@forest)
    and (every x: Int {
      every y: Int {
        if @flats.cells.has(x, y) { 0 <= x < @forest.width and 0 <= y < @forest.height }
      }
    })
    and every x: Int {
      every y: Int {
        if @flats.undecided.has(x, y) { @flats.cells.has(x, y) and @forest.way(x, y) == 0 }
      }
    }
}

pub spec fn Crossing.is_on_same_flats(self, before: Crossing) -> Bool {
  @forest.width == before.forest.width
    and @forest.height == before.forest.height
    and @flats.cells == before.flats.cells
    and @flats.fit(@forest)
}

// Whether all that's happened is that some undecided cells got ways into earlier waves.
pub spec fn Crossing.advances(self, before: Crossing) -> Bool {
  @is_on_same_flats(before) and every x: Int {
    every y: Int {
      way = @forest.way(x, y)
      if before.flats.undecided.has(x, y) and not @flats.undecided.has(x, y) {
        leads_back(before.flats, x, y, way) and is_decided(@flats, x + x_step(way), y + y_step(way))
      } else {
        way == before.forest.way(x, y)
          and @flats.undecided.has(x, y) == before.flats.undecided.has(x, y)
      }
    }
  }
}

// Whether all that's happened is that some undecided cells got ways to other cells of their flats.
pub spec fn Crossing.extends(self, before: Crossing) -> Bool {
  @is_on_same_flats(before) and every x: Int {
    every y: Int {
      way = @forest.way(x, y)
      if before.flats.undecided.has(x, y) and not @flats.undecided.has(x, y) {
        is_way(way) and @flats.cells.has(x + x_step(way), y + y_step(way))
      } else {
        way == before.forest.way(x, y)
          and @flats.undecided.has(x, y) == before.flats.undecided.has(x, y)
      }
    }
  }
}

// The same, except that a cell may also have been made an end.
pub spec fn Crossing.gathers(self, before: Crossing) -> Bool {
  @is_on_same_flats(before) and every x: Int {
    every y: Int {
      way = @forest.way(x, y)
      if before.flats.undecided.has(x, y) {
        way == 0 or (is_way(way) and @flats.cells.has(x + x_step(way), y + y_step(way)))
      } else {
        way == before.forest.way(x, y) and not @flats.undecided.has(x, y)
      }
    }
  }
}

// Whether it gathers, and `end` is decided, and no other cell was made an end.
pub spec fn Crossing.gathers_at(self, before: Crossing, end: Cell) -> Bool {
  @gathers(before) and not @flats.undecided.has(end.x, end.y) and every x: Int {
    every y: Int {
      if @is_new_end(before, x, y) { x == end.x and y == end.y }
    }
  }
}

// Whether it gathers, with ends only on the map's edge, and the edge is decided up to `next`.
pub spec fn Crossing.gathers_on_edge(self, before: Crossing, next: Cell) -> Bool {
  @gathers(before) and every x: Int {
    every y: Int {
      if @forest.is_on_edge(x, y) {
        if y < next.y or (y == next.y and x < next.x) { not @flats.undecided.has(x, y) }
      } else {
        not @is_new_end(before, x, y)
      }
    }
  }
}

spec fn Crossing.is_new_end(self, before: Crossing, x: Int, y: Int) -> Bool {
  before.flats.undecided.has(x, y) and not @flats.undecided.has(x, y) and @forest.way(x, y) == 0
}

// Whether the waves so far have spread as far as they can. The ranks are what rule out a loop.
pub spec fn Crossing.is_at_rest(self) -> Bool {
  @is_sound() and @is_ranked() and is_whole_wave(@flats, [])
}

// Whether waves spread as far as they could, to reach `drained`, and only then were ends made.
// Those on the map's edge came first, and left only the closed flats of `inland`.
pub spec fn Crossing.completes_by(
  self,
  start: Crossing,
  drained: Crossing,
  inland: Crossing,
) -> Bool {
  drained.is_at_rest()
    and drained.extends(start)
    and inland.is_at_rest()
    and inland.gathers_on_edge(drained, Cell { x: 0, y: @forest.height })
    and @is_at_rest()
    and @gathers(inland)
}

pub spec fn Crossing.completes(self, start: Crossing) -> Bool {
  any drained: Crossing {
    any inland: Crossing { @completes_by(start, drained, inland) }
  }
}

// A number for each cell, row by row, that's never above 0.
pub spec data Ranks { rows: List<List<Int>> }

pub spec fn Ranks.of(self, x: Int, y: Int) -> Int {
  opaque

  claim result <= 0

  if 0 <= y < @rows.size and 0 <= x < @rows[y].size { min(@rows[y][x], 0) } else { 0 }
}

// Whether each step within a flat goes to a decided cell that has a lower rank.
pub spec fn Crossing.is_ranked_by(self, ranks: Ranks) -> Bool {
  opaque

  every x: Int {
    every y: Int {
      way = @forest.way(x, y)
      (to_x, to_y) = (x + x_step(way), y + y_step(way))
      if way != 0 and @flats.cells.has(x, y) and @flats.cells.has(to_x, to_y) {
        not @flats.undecided.has(to_x, to_y) and ranks.of(to_x, to_y) < ranks.of(x, y)
      }
    }
  }
}

pub spec fn Crossing.is_ranked(self) -> Bool {
  any ranks: Ranks { @is_ranked_by(ranks) }
}

pub spec fn Crossing.follows(self, before: Crossing) -> Bool {
  @is_sound() and @is_ranked() and @extends(before)
}

spec fn Crossing.next_rank(self, ranks: Ranks, x: Int, y: Int) -> Int {
  claim result <= 0

  wave_of(@flats, x, y) - (reach + 1) + if is_decided(@flats, x, y) { ranks.of(x, y) } else { 0 }
}

spec fn Crossing.next_ranks(self, ranks: Ranks) -> Ranks {
  opaque

  claim every y in 0..@forest.height {
    every x in 0..@forest.width { result.of(x, y) == @next_rank(ranks, x, y) }
  }

  Ranks {
    rows: range_list(0, @forest.height)
      .map(y => range_list(0, @forest.width).map(x => @next_rank(ranks, x, y))),
  }
}

pub proof fn advancing_keeps_ranks(before: Crossing, after: Crossing) {
  require before.is_sound(), before.is_ranked(), after.advances(before)
  claim after.is_sound() and after.is_ranked() and after.extends(before)

  prove every ranks: Ranks {
    if before.is_ranked_by(ranks) { after.is_ranked_by(before.next_ranks(ranks)) }
  }
}

pub proof fn extensions_add_up(first: Crossing, second: Crossing, third: Crossing) {
  require second.extends(first), third.extends(second)
  claim third.extends(first)
}

pub spec fn is_on_front(flats: Flats, x: Int, y: Int) -> Bool {
  opaque

  is_decided(flats, x, y) and any down in -1..2 {
    any across in -1..2 { flats.undecided.has(x + across, y + down) }
  }
}

// Whether a list has only decided cells, and all those that have an undecided neighbor.
pub spec fn is_whole_wave(flats: Flats, wave: [Cell]) -> Bool {
  (every cell in wave { is_decided(flats, cell.x, cell.y) }) and every x: Int {
    every y: Int {
      if is_on_front(flats, x, y) { lists_cell(wave, x, y) }
    }
  }
}

pub spec fn Crossing.is_covered_by(self, tiles: [Int]) -> Bool {
  every x: Int {
    every y: Int {
      if is_reached(@flats, x, y) { tiles.has(forest.tile_number(@forest.tiles_across, x, y)) }
    }
  }
}

pub spec fn Crossing.is_surrounded_by(self, tiles: [Int]) -> Bool {
  every x: Int {
    every y: Int {
      if is_on_front(@flats, x, y) { surrounds(tiles, @forest.tiles_across, x, y) }
    }
  }
}

// Follows the waves back from (x, y) to the front, which is within reach of the goal.
proof fn front_is_near(state: Crossing, tiles: [Int], x: Int, y: Int, goal_x: Int, goal_y: Int) {
  spec number = wave_of(state.flats, x, y)

  require state.is_sound(), state.is_surrounded_by(tiles), goal_x >= 0, goal_y >= 0
  require (goal_x - x).abs() + number <= reach, (goal_y - y).abs() + number <= reach
  require number > 0 or is_on_front(state.flats, x, y)
  decreases number

  claim tiles.has(forest.tile_number(state.forest.tiles_across, goal_x, goal_y))

  if number == 0 {
    prove surrounds(tiles, state.forest.tiles_across, x, y)
  } else {
    (to_x, to_y) = step_back(state.flats, x, y)
    front_is_near(state, tiles, to_x, to_y, goal_x, goal_y)
  }
}

// A neighbor in the wave before a cell's own.
spec fn step_back(flats: Flats, x: Int, y: Int) -> (Int, Int) {
  opaque

  claim (result.0 - x).abs() <= 1 and (result.1 - y).abs() <= 1
  claim if is_reached(flats, x, y) {
    wave_of(flats, result.0, result.1) == wave_of(flats, x, y) - 1
  }

  proof wave_follows_neighbors(flats, x, y)

  first = first_wave_beside(flats, x, y)
  if wave_of(flats, x, y - 1) == first { return (x, y - 1) }
  if wave_of(flats, x + 1, y) == first { return (x + 1, y) }
  if wave_of(flats, x, y + 1) == first { return (x, y + 1) }
  if wave_of(flats, x - 1, y) == first { return (x - 1, y) }
  if wave_of(flats, x + 1, y - 1) == first { return (x + 1, y - 1) }
  if wave_of(flats, x + 1, y + 1) == first { return (x + 1, y + 1) }
  if wave_of(flats, x - 1, y + 1) == first { return (x - 1, y + 1) }
  (x - 1, y - 1)
}

pub proof fn surrounding_covers(state: Crossing, tiles: [Int]) {
  require state.is_sound(), state.is_surrounded_by(tiles)
  claim state.is_covered_by(tiles)

  prove every x: Int {
    every y: Int {
      if is_reached(state.flats, x, y) {
        tiles.has(forest.tile_number(state.forest.tiles_across, x, y))
      }
    }
  } by {
    if is_reached(state.flats, x, y) { front_is_near(state, tiles, x, y, x, y) }
  }
}

pub spec fn Crossing.undecided_count(self) -> Int {
  opaque

  claim result >= 0

  count_so_far(@flats, @forest.width, @forest.width * @forest.height)
}

pub proof fn fewer_are_undecided(before: Crossing, after: Crossing) {
  require before.is_sound(), after.is_on_same_flats(before)
  require every x: Int {
    every y: Int {
      if after.flats.undecided.has(x, y) { before.flats.undecided.has(x, y) }
    }
  }

  claim after.undecided_count() <= before.undecided_count()
  claim every x: Int {
    every y: Int {
      if before.flats.undecided.has(x, y) and not after.flats.undecided.has(x, y) {
        after.undecided_count() < before.undecided_count()
      }
    }
  } by {
    if before.flats.undecided.has(x, y) {
      fewer_so_far(
        before.flats,
        after.flats,
        before.forest.width,
        before.forest.width * before.forest.height,
        y * before.forest.width + x,
      )
    }
  }
}

spec fn count_so_far(flats: Flats, width: Int, size: Int) -> Int {
  require width >= 1
  claim result >= 0

  if size <= 0 { return 0 }
  count_so_far(flats, width, size - 1)
    + Int(flats.undecided.has((size - 1) % width, (size - 1) / width))
}

proof fn fewer_so_far(before: Flats, after: Flats, width: Int, size: Int, i: Int) {
  require 1 <= width < 1 << 32, size < 1 << 32
  require every x: Int {
    every y: Int {
      if after.undecided.has(x, y) { before.undecided.has(x, y) }
    }
  }

  claim count_so_far(after, width, size) <= count_so_far(before, width, size)
  claim if 0 <= i < size
      and before.undecided.has(i % width, i / width)
      and not after.undecided.has(i % width, i / width) {
    count_so_far(after, width, size) < count_so_far(before, width, size)
  }

  if size > 0 { fewer_so_far(before, after, width, size - 1, i) }
}
