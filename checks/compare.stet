// Compares every kind of answer with the plain model's, on maps that are too large for the tests.
// An argument sets the number of maps of each kind.

import random
import uphill { Cell, Terrain }
import /bench/survey
import /tests/fill_model { FillModel }
import /tests/grounds { Ground, Shape, Survey }
import /tests/model { Model }
import /tests/ranges
import ./support { verify }

fn main() {
  for seed in 0..(Env.args().first()?.to_int() else 8) {
    var rng = random.new(seed)
    for shape in Shape.all {
      (width, height) = (any_side(edit rng), any_side(edit rng))
      Console.print("{shape.name}, {width} by {height}, seed {seed}")
      compare(grounds.shaped(shape, width, height, u16(seed)), edit rng)
    }

    side = rng.between(200, 500)
    Console.print("survey, {side} by {side}, seed {seed}")
    var ground = Ground {
      width: side,
      height: side,
      elevations: survey.survey(side, F32(seed % 9)),
    }

    compare(ground, edit rng)
    survey.round_to_meters(edit ground.elevations)
    compare(ground, edit rng)
  }
}

// Many are at or beside a multiple of 32, where tiles end.
fn any_side(edit rng: random.Rng) -> Int {
  if rng.chance(0.5) { rng.between(1, 250) } else { 32 * rng.between(1, 7) + rng.between(-1, 1) }
}

fn compare_filling(raw: Survey) {
  (filled, expected) = (raw.filled(), FillModel(raw).filled())
  for cell in raw.ground.cells() {
    verify(filled.at(cell) == expected.at(cell), "filled elevations match", cell)
  }
}

fn compare(ground: Ground, edit rng: random.Rng) {
  compare_filling(ground.surveyed(u16(rng.below(1 << 16))))

  (terrain, plain, cells) = (ground.terrain(), Model(ground), ground.cells())
  for cell in cells {
    verify(terrain.next_cell(cell) == plain.next_cell(cell), "steps match", cell)
  }

  misplaced = ranges.misplaced_label(ground, 512)
  verify(misplaced is none, "each label covers just those that drain through it", misplaced)

  for _ in 0..6 {
    start = cells[rng.below(cells.size)]
    path = plain.descent(start)
    verify(terrain.descent(start) == path, "descents match", start)

    meetings = plain.meeting_points(start)
    for i, cell in cells {
      verify(terrain.meeting_point(cell, start) == meetings[i], "meeting points match", cell)
    }

    // What drains through a spot is what meets the spot's own descent right there.
    spot = path[rng.below(path.size)]
    at_spot = plain.meeting_points(spot)
    for i, cell in cells {
      verify(terrain.drains_through(cell, spot) == (at_spot[i] == spot), "checks match", cell)
    }

    area = cells.filter(cell => at_spot[ground.index_of(cell)] == spot)
    verify(terrain.uphill_area(spot).cells() == area, "areas match", spot)
    verify(terrain.uphill_count(spot) == area.size, "counts match", spot)

    spots = plain.pick_spots(edit rng)
    joint = plain.uphill_area_of(spots)
    verify(terrain.uphill_area_of(spots).cells() == joint, "joint areas match", spots[0])
    verify(terrain.uphill_count_of(spots) == joint.size, "joint counts match", spots[0])
  }
}
