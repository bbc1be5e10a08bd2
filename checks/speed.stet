// Checks that counts, checks and meeting points don't follow whole descents, on maps where those
// are hundreds of thousands of steps long. It goes by processor time, as a share of a descent's, so
// a slow or busy machine makes little difference.

import random
import uphill { Cell, Terrain }
import /bench/landscapes { Landscape, any_cell }
import ./support { processor_time }

// This many queries have to take less time than that many descents. They really take about as long
// as one.
const queries = 1000
const descents = 40

fn main() {
  (width, height) = (100, 400_000)
  var ramp = Landscape.ramp.elevations(width, height)
  check("descents that join at the far end", Terrain(width, height, ramp))

  for y in 0..height { ramp[y * width + width / 2] = 1 }
  check("descents that a wall keeps apart", Terrain(width, height, ramp))

  check("one winding descent", Terrain(1500, 1500, Landscape.winding.elevations(1500, 1500)))
}

fn check(name: Str, terrain: Terrain) {
  Console.print(name)
  var rng = random.new(1)
  cells = List.filled_by(queries + 1, _ => any_cell(terrain, edit rng))

  limit = time_of("descent", cells[..=descents], (a, _) => terrain.descent(a).size)
  times = [
    time_of("uphill_count", cells, (a, _) => terrain.uphill_count(a)),
    time_of("drains_through", cells, (a, b) => Int(terrain.drains_through(a, b))),
    time_of("meeting_point", cells, (a, b) => terrain.meeting_point(a, b)?.y else 0),
  ]

  if times.any(time => time >= limit) { panic("a query needs more than short descents") }
}

// Asks about each cell and the next. The total is printed so that the work can't be dropped.
fn time_of<E>(name: Str, cells: [Cell], query: fn(Cell, Cell) -> Int fails E) -> Duration fails E {
  start = processor_time()
  var total = 0
  for i in 1..cells.size { total += query(cells[i - 1], cells[i]) }
  time = processor_time() - start
  Console.print("  {cells.size - 1} of {name}: {time.micros()} us (total {total})")
  time
}
