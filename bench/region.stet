// Times a rescue planner's work on a region's survey, first in centimeters and then in whole
// meters. Its arguments are optional: the side in cells, and the survey's noise in centimeters.
//
// Each line ends with a digest of the answers, so that two builds can be compared.

import random
import uphill { Cell, Terrain }
import ./landscapes { any_cell }
import ./survey

const spot_count = 500
const large_spot_count = 5
const descent_count = 10_000
const query_count = 2_000_000

// `spot` is where an ancestry check asks whether `a` leads.
data Query { a: Cell, b: Cell, spot: Cell }

fn main() {
  args = Env.args()
  side = args.get(0)?.to_int() else 15_000
  var elevations = survey.survey(side, args.get(1)?.to_f32() else 2.0)
  centimeters = time_index("centimeters", side, elevations)
  survey.round_to_meters(edit elevations)
  meters = time_index("meters", side, elevations)
  Console.print("in all: {(centimeters + meters).ms()} ms")
}

fn time_index(unit: Str, side: Int, elevations: [i32]) -> Duration {
  start = Clock.monotonic()
  terrain = Terrain(side, side, elevations)
  var total = Clock.monotonic() - start
  bits = 8.0 * F64(terrain.byte_size()) / F64(elevations.size)
  Console.print("{unit}: built in {total.ms()} ms, {bits.to_fixed(2)} bits a cell")

  var rng = random.new(2)
  spots = choose_spots(terrain, edit rng)
  total += time_each("areas and outlines", spots, spot => {
    area = terrain.uphill_area(spot)
    outline = area.outline()
    area.count() + outline.outer.size + outline.holes.size
  })

  starts = List.filled_by(descent_count, _ => any_cell(terrain, edit rng))
  total += time_each("descents", starts, cell => terrain.descent(cell).size)
  total += time_queries("above the spots", terrain, queries_above(terrain, spots, edit rng))
  total + time_queries("anywhere", terrain, queries_anywhere(terrain, edit rng))
}

fn time_queries(place: Str, terrain: Terrain, queries: [Query]) -> Duration {
  counts = time_each("counts {place}", queries, query => terrain.uphill_count(query.a))
  checks = time_each("ancestry checks {place}", queries, query => {
    Int(terrain.drains_through(query.a, query.spot))
  })

  meetings = time_each("meeting points {place}", queries, query => {
    terrain.meeting_point(query.a, query.b).map(cell => cell.y * terrain.width() + cell.x) else 0
  })

  counts + checks + meetings
}

fn time_each<T, E>(name: Str, inputs: [T], answer: fn(T) -> Int fails E) -> Duration fails E {
  start = Clock.monotonic()
  var digest = 0
  for input in inputs { digest += answer(input) }
  time = Clock.monotonic() - start
  Console.print("  {name}: {time.ms()} ms ({digest})")
  time
}

// Follows descents until they've gathered thousands of cells, or for a few, millions. A map that
// has no such valleys gets the ends of descents instead.
fn choose_spots(terrain: Terrain, edit rng: random.Rng) -> List<Cell> {
  List.filled_by(spot_count, i => {
    wanted = if i < large_spot_count { 2_000_000 } else { rng.between(1000, 8000) }
    var spot = any_cell(terrain, edit rng)
    for _ in 0..1000 {
      path = terrain.descent(any_cell(terrain, edit rng))
      too_small = path.partition_point(cell => terrain.uphill_count(cell) < wanted)
      spot = path[min(too_small, path.size - 1)]
      if wanted <= terrain.uphill_count(spot) < 4 * wanted { break }
    }

    spot
  })
}

// Half of the checks are against the spot itself, and half against another cell above it.
fn queries_above(terrain: Terrain, spots: [Cell], edit rng: random.Rng) -> List<Query> {
  var queries = List<Query>()
  for spot in spots {
    cells = terrain.uphill_area(spot).cells()
    for i in 0..query_count / 2 / spot_count {
      (a, b) = (cells[rng.below(cells.size)], cells[rng.below(cells.size)])
      queries.push(Query { a, b, spot: if i % 2 == 0 { spot } else { b } })
    }
  }

  rng.shuffle(edit queries)
  queries
}

fn queries_anywhere(terrain: Terrain, edit rng: random.Rng) -> List<Query> {
  List.filled_by(query_count / 2, _ => {
    (a, b) = (any_cell(terrain, edit rng), any_cell(terrain, edit rng))
    Query { a, b, spot: b }
  })
}
