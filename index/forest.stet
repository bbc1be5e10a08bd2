// The forest of descents, stored as four bits a cell.

part proofs/forest

import ./tiles { Tile, tile_words, way_in }
import ./ways { Side, max_cells, x_step, y_step }

// A place on the map. x counts from its west edge and y from its north edge, both from 0.
pub data Cell { x: Int, y: Int }

// `words` has the tiles in reading order. Their cells that are off the map are ends.
pub data Forest {
  width: Side,
  height: Side,
  tiles_across: Side,
  tiles_down: Side,
  words: List<u32>,
}
  where tiles_across == (width + 31) / 32
    and tiles_down == (height + 31) / 32
    and words.size == tiles_across * tiles_down * tile_words
    and width * height <= max_cells

// Whether a cell is on the map, or in the padding of its last tiles.
pub spec fn Forest.spans(self, x: Int, y: Int) -> Bool {
  0 <= x < 32 * @tiles_across and 0 <= y < 32 * @tiles_down
}

pub spec fn Forest.is_on_edge(self, x: Int, y: Int) -> Bool {
  x == 0 or y == 0 or x == @width - 1 or y == @height - 1
}

pub spec fn tile_number(tiles_across: Int, x: Int, y: Int) -> Int { y / 32 * tiles_across + x / 32 }

// The way that's stored for a cell, which is 0 for an end.
pub spec fn Forest.way(self, x: Int, y: Int) -> u8 {
  opaque

  claim result < 16 and (@spans(x, y) or result == 0)

  if not @spans(x, y) { return 0 }
  way_in(@words, tile_number(@tiles_across, x, y) * tile_words + y % 32, x % 32)
}

pub spec fn Forest.next(self, cell: Cell) -> Cell {
  way = @way(cell.x, cell.y)
  Cell { x: cell.x + x_step(way), y: cell.y + y_step(way) }
}

// The cells that a descent passes in that many steps, or until it ends.
pub spec fn Forest.trail(self, start: Cell, steps: Int) -> [Cell] {
  opaque

  decreases max(steps, 0)
  claim 1 <= result.size <= max(steps, 0) + 1 and result[0] == start

  if steps <= 0 or @next(start) == start {
    [start]
  } else {
    [start] + @trail(@next(start), steps - 1)
  }
}

// A whole descent, if the forest is valid.
pub spec fn Forest.path(self, start: Cell) -> [Cell] {
  opaque

  claim 1 <= result.size <= max_cells + 1 and result[0] == start

  @trail(start, @width * @height)
}

pub spec fn Forest.stays_on_map(self) -> Bool {
  every x: Int {
    every y: Int {
      way = @way(x, y)
      way == 0
        or (ways.is_way(way)
          and 0 <= x < @width
          and 0 <= y < @height
          and 0 <= x + x_step(way) < @width
          and 0 <= y + y_step(way) < @height)
    }
  }
}

// Whether each step leaves less of its descent to go, so that none loops.
pub spec fn Forest.always_ends(self) -> Bool {
  opaque

  every cell: Cell {
    @path(cell) == if @next(cell) == cell { [cell] } else { [cell] + @path(@next(cell)) }
  }
}

pub spec fn Forest.is_valid(self) -> Bool { @stays_on_map() and @always_ends() }

// Whether a cell is on the map, and its descent passes through the spot.
pub spec fn Forest.drains(self, x: Int, y: Int, spot: Cell) -> Bool {
  opaque

  claim if result { 0 <= x < @width and 0 <= y < @height }

  0 <= x < @width and 0 <= y < @height and @path(Cell { x, y }).has(spot)
}

pub spec fn Forest.drains_to_any(self, x: Int, y: Int, spots: [Cell]) -> Bool {
  opaque

  any spot in spots { @drains(x, y, spot) }
}

pub spec fn Forest.has_all(self, cells: [Cell]) -> Bool {
  every cell in cells { @has(cell) }
}

// The number of cells in a descent, or 0 from off the map.
pub spec fn Forest.depth(self, x: Int, y: Int) -> Int {
  opaque

  claim 0 <= result <= max_cells + 1

  if 0 <= x < @width and 0 <= y < @height { @path(Cell { x, y }).size } else { 0 }
}

// Every cell starts as an end.
pub fn Forest.new(width: Side, height: Side) -> Forest {
  claim result.width == width and result.height == height
  claim every word in result.words { word == 0 }
  claim every x: Int {
    every y: Int { result.way(x, y) == 0 }
  }

  (tiles_across, tiles_down) = (width.ceil_div(32), height.ceil_div(32))
  words = List.filled(tiles_across * tiles_down * tile_words, u32(0))
  Forest { width, height, tiles_across, tiles_down, words }
}

// The cell has to be an end until now.
pub inline fn Forest.set_way(edit self, cell: Cell, way: u8) {
  claim if (old self).has(cell) and (old self).way(cell.x, cell.y) == 0 and way < 16 {
    every x: Int {
      every y: Int {
        @way(x, y) == if x == cell.x and y == cell.y { way } else { (old self).way(x, y) }
      }
    }
  }

  spec before = self
  tiles.add_way(edit @words.chunk(@tile_index(cell), tile_words), cell.x & 31, cell.y & 31, way)
  prove every x: Int {
    every y: Int {
      if before.has(cell) and before.way(cell.x, cell.y) == 0 and way < 16 {
        @way(x, y) == if x == cell.x and y == cell.y { way } else { before.way(x, y) }
      }
    }
  } by {
    if @spans(x, y) and before.has(cell) {
      before.tile_is_stored(x, y)
      tiles_are_apart(@tiles_across, x, y, cell.x, cell.y)
      unfold @way(x, y)
      unfold before.way(x, y)
      unfold before.way(cell.x, cell.y)
      before.tile_has_way(cell, cell.x % 32, cell.y % 32)
      if x / 32 == cell.x / 32 and y / 32 == cell.y / 32 {
        before.tile_has_way(cell, x % 32, y % 32)
        @tile_has_way(cell, x % 32, y % 32)
      } else {
        prove @way(x, y) == before.way(x, y)
      }
    }
  }
}

pub fn Forest.byte_size(self) -> Int { 4 * @words.size }

pub fn Forest.has(self, cell: Cell) -> Bool { 0 <= cell.x < @width and 0 <= cell.y < @height }

// Numbers the cells in reading order.
pub fn Forest.number_of(self, cell: Cell) -> Int { cell.y * @width + cell.x }

pub inline fn Forest.cell_numbered(self, number: u32) -> Cell {
  Cell { x: number % u32(@width), y: number / u32(@width) }
}

pub inline fn Forest.tile_index(self, cell: Cell) -> Int {
  (cell.y >> 5) * @tiles_across + (cell.x >> 5)
}

pub inline fn Forest.tile_count(self) -> Int { @tiles_across * @tiles_down }

// Returns a tile's northwest cell.
pub fn Forest.origin(self, index: Int) -> Cell {
  Cell { x: index % @tiles_across * 32, y: index / @tiles_across * 32 }
}

pub inline fn Forest.tile(self, index: Int) -> Tile {
  Tile { words: @words.chunk(index, tile_words) }
}

// Returns the next cell of a descent, or the same cell if the descent ends there.
pub inline fn Forest.step(self, cell: Cell) -> Cell {
  claim if @spans(cell.x, cell.y) { result == @next(cell) }

  tile = @tile(@tile_index(cell))
  (x, y) = (cell.x & 31, cell.y & 31)
  Cell { x: cell.x + tile.x_step(x, y), y: cell.y + tile.y_step(x, y) }
}

// Returns every cell of a descent in order, beginning with `start`.
pub simd fn Forest.descent(self, start: Cell) -> List<Cell> {
  proved require @is_valid() and @has(start)
  claim terminates
  claim result == @path(start)

  var cells: List<Cell> = [start], at = start
  loop {
    invariant @has(at) and @is_under_way(start, cells, at)
    decreases @path(at).size

    // A descent tends to keep its heading, so this guesses at the next tiles.
    behind = cells[max(cells.size - 33, 0)]
    (heading_x, heading_y) = (at.x - behind.x, at.y - behind.y)
    @prefetch(at)
    @prefetch(Cell { x: at.x + heading_x, y: at.y + heading_y })
    @prefetch(Cell { x: at.x + 2 * heading_x, y: at.y + 2 * heading_y })

    (tile, left, top) = (@tile(@tile_index(at)), at.x & ~31, at.y & ~31)
    prove left == at.x / 32 * 32 and top == at.y / 32 * 32
    var x = at.x & 31, y = at.y & 31
    while 0 <= x < 32 and 0 <= y < 32 {
      spec here = Cell { x: left + x, y: top + y }

      invariant -1 <= x <= 32 and -1 <= y <= 32 and @has(here) and @is_under_way(start, cells, here)
      invariant here == at or @path(here).size < @path(at).size
      decreases @path(here).size

      proof {
        @path_goes_on(here)
        @tile_has_way(at, x, y)
      }

      (across, down) = (tile.x_step(x, y), tile.y_step(x, y))
      prove @next(here) == Cell { x: left + x + across, y: top + y + down }
      prove if across | down == 0 { @next(here) == here }
      if across | down == 0 { return cells }
      proof one_more_step(self, start, cells, here)
      (x, y) = (x + across, y + down)
      cells.push(Cell { x: left + x, y: top + y })
    }

    at = Cell { x: left + x, y: top + y }
  }
}

// Starts to load a cell's tile, so that the wait overlaps with other work.
pub inline fn Forest.prefetch(self, cell: Cell) {
  first = @tile_index(cell) * tile_words
  for line in 0..8 { @words.prefetch(first + 16 * line) }
}
