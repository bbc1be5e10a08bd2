// Times the index on square maps. Its arguments are the side in cells, and optionally one
// landscape.

import random
import uphill { Cell, Terrain }
import ./landscapes { Landscape, any_cell }

const queries = 1_000_000

fn main() -> u8 {
  args = Env.args()
  side = args.first()?.to_int() else 0
  if not 1 <= side <= 65_535 {
    Log.line("usage: bench SIDE [LANDSCAPE], where SIDE is from 1 to 65535")
    return 2
  }

  for landscape in Landscape.all {
    if args.get(1) is some(name) and name != landscape.name { continue }
    time_landscape(landscape, side)
  }

  0
}

fn time_landscape(landscape: Landscape, side: Int) {
  elevations = landscape.elevations(side, side)
  start = Clock.monotonic()
  terrain = Terrain(side, side, elevations)
  bits = 8.0 * F64(terrain.byte_size()) / F64(elevations.size)
  Console.print("{landscape.name}: built in {since(start)}, {bits.to_fixed(1)} bits a cell")

  var rng = random.new(1)
  cells = List.filled_by(queries + 1, _ => any_cell(terrain, edit rng))
  time_query("drains_through", cells, (a, b) => Int(terrain.drains_through(a, b)))
  time_query("uphill_count", cells, (a, _) => terrain.uphill_count(a))
  time_query("meeting_point", cells, (a, b) => Int(terrain.meeting_point(a, b) is not none))

  spot = cells[..100]
      .map(cell => terrain.meeting_point(cell, cells[0]) else cell)
      .max_by(cell => terrain.uphill_count(cell))
    else panic("there are 100 cells")
  time_area(terrain, spot)
}

// The total is printed so that the work can't be dropped.
fn time_query<E>(name: Str, cells: [Cell], query: fn(Cell, Cell) -> Int fails E) fails E {
  start = Clock.monotonic()
  var total = 0
  for i in 0..queries { total += query(cells[i], cells[i + 1]) }
  nanoseconds = (Clock.monotonic() - start).micros() * 1000 / queries
  Console.print("  {name}: {nanoseconds} ns (total {total})")
}

fn time_area(terrain: Terrain, spot: Cell) {
  start = Clock.monotonic()
  area = terrain.uphill_area(spot)
  Console.print("  uphill_area: {area.count()} cells in {since(start)}")

  outline_start = Clock.monotonic()
  outline = area.outline()
  Console.print(
    "  outline: {outline.outer.size} corners and {outline.holes.size} holes in {since(outline_start)}"
  )
}

fn since(start: MonotonicTime) -> Text { "{(Clock.monotonic() - start).ms()} ms" }
