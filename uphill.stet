// An index of a terrain that says which ground drains through any spot.

pub module

import ./fill/ponds
import ./fill/proofs/borders
import ./fill/proofs/levels
import ./fill/survey { Survey }
import ./index/area
import ./index/forest { Forest }
import ./index/grid { Grid }
import ./index/labels { Labels }
import ./index/outline
import ./index/overlaps
import ./index/proofs/sizes
import ./index/queries
import ./index/slopes
import ./index/ways { Side, max_cells }

pub type Cell = forest.Cell
pub type Area = area.Area
pub type Run = area.Run
pub type Outline = outline.Outline
pub type Corner = outline.Corner

pub type BadGrid = no_cells | too_many_cells | wrong_size(Int)

BadGrid is Shown {
  fn text(self) -> Text {
    match self {
      :no_cells => "a map's width and height must be at least 1"
      :too_many_cells => "a map can have at most {max_cells.with_commas()} cells"
      :wrong_size(needed) => "a map of that width and height needs {needed} elevations"
    }
  }
}

pub data NegativeDepth { depth: Int }

NegativeDepth is Shown {
  fn text(self) -> Text { "the depth to fill is {@depth}, but it can't be negative" }
}

pub data OffMap { cell: Cell }

OffMap is Shown {
  fn text(self) -> Text { "cell ({@cell.x}, {@cell.y}) is off the map" }
}

pub data NoSpots {}

NoSpots is Shown {
  fn text(self) -> Text { "the list has no spots, but it needs at least one" }
}

// Returns the elevations with every hollow filled that's at most `depth` deep, ready to index.
// Cells that hold the marker weren't measured, and are filled too, unless they lie outside the
// survey. Those become the lowest i32, so that descents run off into them. NOTES.md has the exact
// rule.
pub fn fill_hollows(
  width: Int,
  height: Int,
  elevations: [i32],
  depth: Int,
  marker: i32? = none,
) -> List<i32> fails BadGrid | NegativeDepth {
  spec is_grid = width >= 1 and height >= 1 and elevations.size == width * height < 1 << 32

  claim never panics
  claim terminates
  claim if not is_grid { fails BadGrid } else if depth < 0 { fails NegativeDepth } else { succeeds }
  claim if succeeds {
    result.size == elevations.size and every cell, level in result {
      Survey { width, height, elevations, depth, marker }.fills_to(cell, level)
    }
  }

  // It never lowers a measured cell, and never raises one by more than the depth.
  claim if succeeds {
    every cell, elevation in elevations {
      if marker != elevation { 0 <= result[cell] - elevation <= depth }
    }
  }

  // proved.stet shows from this where descents on the filled ground end.
  claim if succeeds {
    borders.is_settled(Survey { width, height, elevations, depth, marker }, result)
  }

  check_grid(width, height, elevations)
  if depth < 0 { fail NegativeDepth { depth } }
  raw = Survey { width, height, elevations, depth, marker }
  filled = ponds.filled(raw)
  proof levels.are_right(raw, filled)
  filled
}

fn check_grid(width: Int, height: Int, elevations: [i32]) fails BadGrid {
  if width < 1 or height < 1 { fail :no_cells }
  if width > max_cells / height { fail :too_many_cells }
  if elevations.size != width * height { fail :wrong_size(width * height) }
}

// Smaller trunks would make meeting points faster and the index larger.
const default_trunk_size = 512

// The index. It doesn't keep the elevations, and never changes once it's built.
pub type Terrain { forest: Forest, labels: Labels }
  claim @forest.is_valid() and @labels.can_count(@forest) and @labels.has_summaries(@forest)

// Indexes a grid of square cells. The elevations go row by row from the northwest, in any one unit.
pub fn Terrain.new(width: Int, height: Int, elevations: [i32]) -> Terrain fails BadGrid {
  claim succeeds == (width >= 1 and height >= 1 and elevations.size == width * height < 1 << 32)

  // Each step goes to a neighbor that's no higher, by the steepest way down if there is one. A
  // descent only ends where it can't get lower without climbing, and on the map's edge if level
  // ground leads there.
  claim if succeeds {
    Grid { width, height, elevations }.has_descents(result.forest)
  }

  claim if succeeds {
    result.width() == width and result.height() == height and every cell: Cell {
      if result.next_cell(cell) returns next {
        Grid { width, height, elevations }.descends(cell, next else cell)
      }
    }
  }

  check_grid(width, height, elevations)
  build(width, height, elevations, default_trunk_size)
}

fn build(width: Side, height: Side, elevations: [i32], trunk_size: Int) -> Terrain {
  require elevations.size == width * height
  claim Grid { width, height, elevations }.has_descents(result.forest)

  forest = slopes.forest_of(width, height, elevations)
  labels = Labels(forest, trunk_size)
  Terrain { forest, labels }
}

pub fn Terrain.width(self) -> Int { @forest.width }
pub fn Terrain.height(self) -> Int { @forest.height }

// The memory that the index holds on to.
pub fn Terrain.byte_size(self) -> Int { @forest.byte_size() + @labels.byte_size() }

// Returns the neighbor that a cell drains into, or none if its descent ends where it is.
pub fn Terrain.next_cell(self, cell: Cell) -> Cell? fails OffMap {
  claim never panics
  claim terminates
  claim succeeds == @has(cell)
  claim if succeeds { (result else cell) == @forest.next(cell) and result != cell }

  @check(cell)
  next = @forest.step(cell)
  if next == cell { none } else { next }
}

// Returns every cell of a descent in order, beginning with `start`.
pub fn Terrain.descent(self, start: Cell) -> List<Cell> fails OffMap {
  claim never panics
  claim terminates
  claim succeeds == @has(start)
  claim if succeeds { result == @forest.path(start) }

  // It follows `next_cell` to the end, and never comes back to a cell.
  claim if succeeds {
    result.size > 0
      and result[0] == start
      and forest.has_no_repeats(result)
      and every i, cell in result { @next_cell(cell) == result.get(i + 1) }
  }

  @check(start)
  proof @forest.path_is_a_descent(start)
  @forest.descent(start)
}

// Whether the cell's descent passes through the spot. A cell drains through itself.
pub fn Terrain.drains_through(self, cell: Cell, spot: Cell) -> Bool fails OffMap {
  claim never panics
  claim terminates
  claim succeeds == (@has(cell) and @has(spot))

  @check(cell)
  @check(spot)
  queries.drains_through(@forest, @labels, cell, spot)
}

// Returns every cell whose descent passes through the spot, including the spot itself.
pub fn Terrain.uphill_area(self, spot: Cell) -> Area fails OffMap {
  claim never panics
  claim terminates
  claim succeeds == @has(spot)
  claim if succeeds {
    every cell: Cell {
      result.has(cell) == (@has(cell) and @forest.path(cell).has(spot))
    }
  }

  claim if succeeds {
    area.cells_of(result.runs).size == sizes.area_size(@forest, spot)
  }

  @check(spot)
  proof sizes.one_spot_has_its_size(@forest, spot)
  area.uphill_of(@forest, [spot])
}

// Returns every cell whose descent passes through at least one of the spots. They may be repeated,
// or drain through each other, and the area may be in separate parts.
pub fn Terrain.uphill_area_of(self, spots: [Cell]) -> Area fails NoSpots | OffMap {
  claim never panics
  claim terminates
  claim if spots.is_empty() {
    fails NoSpots
  } else if spots.first_where(spot => not @has(spot)) is some(cell) {
    fails OffMap(e) and e.cell == cell
  } else {
    succeeds
  }

  claim if succeeds {
    every cell: Cell {
      result.has(cell) == (@has(cell) and any spot in spots { @forest.path(cell).has(spot) })
    }
  }

  claim if succeeds {
    area.cells_of(result.runs).size == sizes.joint_size(@forest, spots)
  }

  @check_spots(spots)
  area.uphill_of(@forest, spots)
}

// Returns the number of cells in the spot's uphill area, in a time that doesn't depend on it.
pub fn Terrain.uphill_count(self, spot: Cell) -> Int fails OffMap {
  claim never panics
  claim terminates
  claim succeeds == @has(spot)
  claim if succeeds { result == sizes.area_size(@forest, spot) }

  @check(spot)
  queries.uphill_count(@forest, @labels, spot)
}

// Returns the number of cells in the spots' uphill area, in a time that doesn't depend on it.
pub fn Terrain.uphill_count_of(self, spots: [Cell]) -> Int fails NoSpots | OffMap {
  claim terminates
  claim if spots.is_empty() {
    fails NoSpots
  } else if spots.first_where(spot => not @has(spot)) is some(cell) {
    fails OffMap(e) and e.cell == cell
  } else {
    succeeds
  }

  claim if succeeds and @has_positions() { result == sizes.joint_size(@forest, spots) }

  @check_spots(spots)
  overlaps.uphill_count(@forest, @labels, spots)
}

// Returns the first cell that two descents share, or none if they end in different places.
pub fn Terrain.meeting_point(self, a: Cell, b: Cell) -> Cell? fails OffMap {
  claim terminates
  claim succeeds == (@has(a) and @has(b))

  @check(a)
  @check(b)
  queries.meeting_point(@forest, @labels, a, b)
}

spec fn Terrain.has(self, cell: Cell) -> Bool { 0 <= cell.x < @width() and 0 <= cell.y < @height() }

internal spec fn Terrain.map(self) -> Forest { @forest }

// Whether the labels' positions are right, which is only tested.
internal spec fn Terrain.has_positions(self) -> Bool { @labels.has_positions(@forest) }

fn Terrain.check(self, cell: Cell) fails OffMap {
  if not @forest.has(cell) { fail OffMap { cell } }
}

fn Terrain.check_spots(self, spots: [Cell]) fails NoSpots | OffMap {
  if spots.is_empty() { fail NoSpots {} }
  for spot in spots { @check(spot) }
}
