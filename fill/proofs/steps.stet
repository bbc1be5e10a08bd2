// Why the steps reach every pair of neighbors, and what holds once they all have been taken.

part of ponds

spec fn are_lowest_first(survey: Survey, steps: [Step]) -> Bool {
  (every step in steps {
    survey.has(step.cell) and step.water == wet_level(survey, step.cell)
  })
    and (every cell in 0..survey.elevations.size {
      any step in steps { step.cell == cell }
    })
    and every j in 0..steps.size {
      every i in 0..j { steps[i].water <= steps[j].water }
    }
}

proof fn rise_to_step(
  survey: Survey,
  tops: [Link],
  steps: [Step],
  done: Int,
  water: Int,
  higher: Int,
) {
  require are_lowest_first(survey, steps), are_right(survey, tops, water), water <= higher
  require 0 <= done <= steps.size, done == steps.size or steps[done].water == higher
  require every i in 0..done { is_flooded(survey, tops, steps[i].cell) }
  claim are_right(survey, tops, higher)
}

spec fn is_wet_neighbor(survey: Survey, cell: Int, other: Int, water: Int) -> Bool {
  other != cell and survey.touch(cell, other) and wet_level(survey, other) <= water
}

// Numbers a cell and its neighbors in reading order.
spec fn place_around(survey: Survey, cell: Int, other: Int) -> Int {
  opaque

  claim if survey.touch(cell, other) { 0 <= result < 9 }

  3 * (other / survey.width - cell / survey.width + 1)
    + other % survey.width
    - cell % survey.width
    + 1
}

proof fn neighbor_at(survey: Survey, cell: Int, across: Int, down: Int) {
  spec neighbor = cell + down * survey.width + across
  spec is_on_map = 0 <= cell % survey.width + across < survey.width
    and 0 <= cell / survey.width + down < survey.height

  require survey.has(cell), -1 <= across <= 1, -1 <= down <= 1

  claim if is_on_map {
    survey.touch(cell, neighbor) and (neighbor == cell) == (across == 0 and down == 0)
  }

  claim every other in 0..survey.elevations.size {
    if survey.touch(cell, other)
        and place_around(survey, cell, other) == 3 * (down + 1) + across + 1 {
      is_on_map and other == neighbor
    }
  }
}

// Going north from any cell stays in its pond, and reaches the edge.
proof fn has_drained(survey: Survey, tops: [Link], cell: Int) {
  require are_right(survey, tops, above_all), survey.has(cell)
  decreases cell
  claim tops[cell].to == drained

  if not survey.is_edge(cell) {
    has_drained(survey, tops, cell - survey.width)
    joined_under_water(survey, tops, above_all, cell, cell - survey.width)
  }
}

proof fn settle(survey: Survey, tops: [Link], levels: [i32]) {
  require are_right(survey, tops, above_all), levels.size == tops.size
  require every cell in 0..tops.size { levels[cell] == tops[cell].level }
  claim is_settled(survey, levels)

  prove every cell in 0..tops.size { borders.is_settled_at(survey, cell, levels[cell]) } by {
    has_drained(survey, tops, cell)
  }
}
