// How ways can be put together, and what they can't get out of.

import ../survey { Survey, Way }

pub proof fn is_joined_by(survey: Survey, way: Way, from: Int, to: Int, level: Int) {
  require survey.is_way(way.cells, from, to, level)
  claim survey.joins(from, to, level)
}

pub proof fn stay(survey: Survey, cell: Int, level: Int) {
  require survey.is_open(cell, level)
  claim survey.joins(cell, cell, level)

  is_joined_by(survey, Way { cells: [cell] }, cell, cell, level)
}

pub proof fn step(survey: Survey, from: Int, to: Int, level: Int) {
  require survey.touch(from, to), survey.is_open(from, level), survey.is_open(to, level)
  claim survey.joins(from, to, level)

  is_joined_by(survey, Way { cells: [from, to] }, from, to, level)
}

pub proof fn touch_is_mutual(survey: Survey, a: Int, b: Int) {
  claim survey.touch(a, b) == survey.touch(b, a)
}

pub proof fn go_back(survey: Survey, from: Int, to: Int, level: Int) {
  require survey.joins(from, to, level)
  claim survey.joins(to, from, level)

  unfold survey.joins(from, to, level)
  prove every way: Way {
    if survey.is_way(way.cells, from, to, level) { survey.joins(to, from, level) }
  } by {
    back = way.cells.reversed()
    prove every i in 1..back.size { survey.touch(back[i - 1], back[i]) } by {
      prove survey.touch(way.cells[back.size - i - 1], way.cells[back.size - i])
      touch_is_mutual(survey, back[i - 1], back[i])
    }

    is_joined_by(survey, Way { cells: back }, to, from, level)
  }
}

pub proof fn raise(survey: Survey, from: Int, to: Int, level: Int, higher: Int) {
  require survey.joins(from, to, level), level <= higher
  claim survey.joins(from, to, higher)
}

pub proof fn chain(survey: Survey, from: Int, middle: Int, to: Int, level: Int) {
  require survey.joins(from, middle, level), survey.joins(middle, to, level)
  claim survey.joins(from, to, level)

  unfold survey.joins(from, middle, level)
  unfold survey.joins(middle, to, level)
  prove every first: Way {
    every second: Way {
      if survey.is_way(first.cells, from, middle, level)
          and survey.is_way(second.cells, middle, to, level) {
        survey.joins(from, to, level)
      }
    }
  } by {
    if survey.is_way(first.cells, from, middle, level)
        and survey.is_way(second.cells, middle, to, level) {
      prove survey.touch(middle, middle) by { unfold survey.touch(middle, middle) }
      is_joined_by(survey, Way { cells: first.cells + second.cells }, from, to, level)
    }
  }
}

// Whether no step at that level leads out of a region, which has a flag for each cell.
pub spec fn is_closed(survey: Survey, region: [Bool], level: Int) -> Bool {
  region.size == survey.elevations.size and every a in 0..region.size {
    every b in 0..region.size {
      if survey.touch(a, b)
          and region[a]
          and survey.is_open(a, level)
          and survey.is_open(b, level) {
        region[b]
      }
    }
  }
}

pub proof fn stay_inside(survey: Survey, region: [Bool], from: Int, to: Int, level: Int) {
  require is_closed(survey, region, level), survey.joins(from, to, level), region[from]
  claim region[to]

  prove every way: Way {
    if survey.is_way(way.cells, from, to, level) { region[to] }
  } by {
    prove every i in 0..way.cells.size { region[way.cells[i]] }
  }
}
