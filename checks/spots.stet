// Checks the calls that take several spots at their real size: 10,000 spots, on maps of up to
// 15,000 by 15,000 cells. It goes by processor time, so a busy machine makes little difference.

import random
import uphill { Cell, Outline, Terrain }
import /bench/landscapes { Landscape, any_cell }
import /bench/survey
import /tests/pairs { corners_at }
import ./support { processor_time, verify }

const side = 15_000
const spot_count = 10_000
const count_limit = 500ms

fn main() {
  check_long_trail()
  check("survey", Terrain(side, side, survey.survey(side, 2.0)))
  for landscape in [Landscape.static, :level, :ramp, :hollows] {
    check(landscape.name, Terrain(side, side, landscape.elevations(side, side)))
  }

  // These are slow to build, so they have just one tile for each spot.
  check("winding", Terrain(3200, 3200, Landscape.winding.elevations(3200, 3200)))
  check("coils", Terrain(3200, 3200, List.filled_by(3200 * 3200, i => coil(i % 3200, i / 3200))))
}

// A channel winds through each tile, so that floods and short descents take hundreds of steps.
fn coil(x: Int, y: Int) -> i32 {
  (across, down) = (x % 32, y % 32)
  gap = if down % 4 == 2 { 30 } else { 1 }
  i32(Int(not 0 < across < 31 or down == 0 or (down % 2 == 0 and across != gap)))
}

fn check_long_trail() {
  terrain = Terrain(10_000, 10_000, Landscape.ramp.elevations(10_000, 10_000))
  spots = List.filled_by(10_000, x => Cell { x, y: 8999 })
  area = terrain.uphill_area_of(spots)
  verify(terrain.uphill_count_of(spots) == 90_000_000, "the long trail's count is right")
  verify(area.count() == 90_000_000 and area.runs.size == 9000, "its area has 9,000 whole rows")

  outer = corners_at([(0, 0), (10_000, 0), (10_000, 9000), (0, 9000)])
  verify(area.outline() == Outline { outer, holes: [] }, "its outline is a rectangle")
}

fn check(name: Str, terrain: Terrain) {
  Console.print(name)
  size = terrain.width()
  var rng = random.new(1)
  scattered = List.filled_by(spot_count, _ => any_cell(terrain, edit rng))
  trail =
    List.filled_by(spot_count, k => Cell { x: k * size / spot_count, y: size - 1000 + k / 20 })
  check_spots("scattered", terrain, scattered)
  check_spots("a trail", terrain, trail)

  // Each of these drains through the next, so their areas add up to far more than the map.
  path = terrain.descent(scattered[0])
  nested = List.filled_by(spot_count, k => path[k * path.size / spot_count])
  check_spots("a descent", terrain, nested)

  // In a hollow, these have the most labels just above them.
  tiles = size / 32
  middles = List.filled_by(spot_count, k => Cell { x: k % tiles * 32 + 16, y: k / tiles * 32 + 16 })
  check_spots("one in each tile", terrain, middles)
}

fn check_spots(name: Str, terrain: Terrain, spots: [Cell]) {
  start = processor_time()
  count = terrain.uphill_count_of(spots)
  counted = processor_time()
  area = terrain.uphill_area_of(spots)
  (counting, listing) = (counted - start, processor_time() - counted)
  Console.print("  {name}: {count} cells, counted in {counting} and listed in {listing}")

  verify(count == area.count(), "the count matches the area")
  verify(counting < count_limit, "counting takes well under a second")

  // The slowest really takes about 2 s. Flooding a descent's spots one by one would take minutes.
  verify(listing < 20s, "an area isn't flooded again for each spot below it")
}
