// One tile and its ring, as the proofs see them. Cells count from the tile's northwest corner.

import ../forest { Cell, Forest }
import ../rings { far_corner }
import ../tiles { Tile }
import ../ways { x_step, y_step }
import ./sizes { any_way_goes_on, goes_on }

pub spec data Site { map: Forest, column: Int, row: Int }

pub spec fn site_of(map: Forest, index: Int) -> Site {
  opaque

  claim result.map == map
  claim if map.is_valid() and 0 <= index < map.tiles_across * map.tiles_down {
    result.is_valid() and result.index() == index
  }

  claim if index >= 0 {
    result.column == index % map.tiles_across and result.row == index / map.tiles_across
  }

  Site { map, column: index % map.tiles_across, row: index / map.tiles_across }
}

pub spec fn site_around(map: Forest, spot: Cell) -> Site {
  claim if map.is_valid() and map.has(spot) {
    result == site_of(map, forest.tile_number(map.tiles_across, spot.x, spot.y))
      and result.is_valid()
      and 0 <= result.index() < map.tiles_across * map.tiles_down
  }

  proof if map.has(spot) {
    map.tile_is_stored(spot.x, spot.y)
    forest.divides_back(spot.y / 32, map.tiles_across, spot.x / 32)
  }

  Site { map, column: spot.x / 32, row: spot.y / 32 }
}

pub spec fn Site.is_valid(self) -> Bool {
  @map.is_valid() and 0 <= @column < @map.tiles_across and 0 <= @row < @map.tiles_down
}

pub spec fn Site.index(self) -> Int { @row * @map.tiles_across + @column }

pub spec fn Site.has(self, tile: Tile) -> Bool {
  @is_valid() and @map.has_tile(tile, @column, @row)
}

pub spec fn Site.way(self, x: Int, y: Int) -> u8 { @map.way(32 * @column + x, 32 * @row + y) }
pub spec fn Site.depth(self, x: Int, y: Int) -> Int { @map.depth(32 * @column + x, 32 * @row + y) }

pub spec fn place_x(place: Int) -> Int {
  if place < far_corner { max(place - 31, 0) } else if place < 96 { 32 } else { place - 96 }
}

pub spec fn place_y(place: Int) -> Int {
  if place < far_corner { max(31 - place, 0) } else if 64 <= place < 96 { 95 - place } else { 32 }
}

pub spec fn is_inner(x: Int, y: Int) -> Bool { 0 < x < 32 and 0 < y < 32 }

pub spec fn place_at(x: Int, y: Int) -> Int {
  claim if 0 <= x <= 32 and 0 <= y <= 32 and not is_inner(x, y) {
    0 <= result < 128 and place_x(result) == x and place_y(result) == y
  }

  if x == 32 { 95 - y } else if y == 32 { 96 + x } else { 31 + x - y }
}

// The place where a descent first steps on the ring, or 128 if it ends before that.
pub spec fn Site.lands(self, x: Int, y: Int) -> Int {
  opaque

  decreases @depth(x, y)
  claim if 0 <= x <= 32 and 0 <= y <= 32 { 0 <= result <= 128 }

  if not is_inner(x, y) { return place_at(x, y) }
  if not goes_on(@map, 32 * @column + x, 32 * @row + y) { return 128 }
  @lands(x + x_step(@way(x, y)), y + y_step(@way(x, y)))
}

pub proof fn Site.takes_step(self, x: Int, y: Int) {
  spec way = @way(x, y)
  spec (to_x, to_y) = (x + x_step(way), y + y_step(way))

  require @is_valid()

  claim way == 0 or (ways.is_way(way) and @depth(to_x, to_y) < @depth(x, y))
  claim @lands(x, y)
    == if not is_inner(x, y) { place_at(x, y) } else if way == 0 { 128 } else { @lands(to_x, to_y) }

  any_way_goes_on(@map, 32 * @column + x, 32 * @row + y)
}

pub spec fn has_place(places: [u64; 2], place: Int) -> Bool {
  0 <= place < 128 and has_bit(places[place / 64], place % 64)
}

pub spec fn Site.way_at(self, place: Int) -> u8 { @way(place_x(place), place_y(place)) }

// Where the descent from a place next steps on the ring.
pub spec fn Site.leads_to(self, place: Int) -> Int {
  @lands(place_x(place) + x_step(@way_at(place)), place_y(place) + y_step(@way_at(place)))
}

// Whether this is the tile that follows the descent from a place.
pub spec fn Site.starts(self, place: Int) -> Bool {
  way = @way_at(place)
  way != 0
    and 0 <= place_x(place) + min(x_step(way), 0) < 32
    and 0 <= place_y(place) + min(y_step(way), 0) < 32
}

// How many of the tile's first cells land on a place.
pub spec fn Site.piece_size(self, place: Int, count: Int) -> Int {
  opaque

  decreases max(count, 0)
  claim 0 <= result <= max(count, 0)

  if count <= 0 { return 0 }
  @piece_size(place, count - 1) + Int(@lands((count - 1) % 32, (count - 1) / 32) == place)
}

pub spec fn bits_below(word: u64, count: Int) -> Int {
  decreases max(count, 0)

  if count <= 0 { 0 } else { bits_below(word, count - 1) + Int(has_bit(word, count - 1)) }
}

pub proof fn ones_are_bits(word: u64) { claim word.count_ones() == bits_below(word, 64) }
