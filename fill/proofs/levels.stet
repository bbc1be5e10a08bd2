// Why the levels that the ponds leave are the ones that NOTES.md asks for.

import ../survey { Survey, lowest }
import ./borders { is_settled, is_settled_at, is_trapped, reaches_edge, wet_level }
import ./ways

pub proof fn read_level(survey: Survey, levels: [i32], cell: Int) {
  require is_settled(survey, levels), survey.has(cell)
  claim is_settled_at(survey, cell, levels[cell])
}

// No cell is filled higher than a way that leads from it to ground that's no higher.
pub proof fn is_no_higher(survey: Survey, levels: [i32], from: Int, to: Int, level: Int) {
  require is_settled(survey, levels), survey.joins(from, to, level), levels[to] <= level
  claim levels[from] <= level

  low = levels.map(each => each <= level)
  ways.go_back(survey, from, to, level)
  ways.stay_inside(survey, low, to, from, level)
}

proof fn is_no_higher_than_edge(survey: Survey, levels: [i32], cell: Int, level: Int) {
  require is_settled(survey, levels), reaches_edge(survey, cell, level)
  claim survey.has(cell) and levels[cell] <= max(level, lowest)

  prove every edge: Int {
    if survey.is_edge(edge) and survey.joins(cell, edge, level) {
      levels[cell] <= max(level, lowest)
    }
  } by {
    is_no_higher(survey, levels, cell, edge, max(level, lowest))
  }
}

pub proof fn end_is_kept(survey: Survey, levels: [i32], cell: Int) {
  require is_settled(survey, levels), survey.is_border(cell) or survey.is_bottom(cell)
  claim levels[cell] == survey.at(cell)

  borders.bottoms_are_trapped(survey, cell)
  if survey.is_border(cell) {
    borders.border_reaches_edge(survey, cell)
    is_no_higher_than_edge(survey, levels, cell, survey.at(cell))
  }
}

pub proof fn drains_at_its_level(survey: Survey, levels: [i32], cell: Int) {
  require is_settled(survey, levels), survey.has(cell), not survey.is_outside(cell)
  claim survey.drains_at(cell, levels[cell])

  prove every end: Int {
    if (survey.is_edge(end) or is_trapped(survey, end)) and survey.joins(cell, end, levels[cell]) {
      survey.drains_at(cell, levels[cell])
    }
  } by {
    borders.bottoms_are_trapped(survey, end)
    if survey.is_edge(end) { borders.cross_border(survey, cell, end, levels[cell]) }
  }
}

proof fn drains_no_lower(survey: Survey, levels: [i32], cell: Int) {
  require is_settled(survey, levels), survey.has(cell)
  claim not survey.drains_at(cell, levels[cell] - 1)

  prove every end: Int {
    if survey.is_border(end) or survey.is_bottom(end) {
      not survey.joins(cell, end, levels[cell] - 1)
    }
  } by {
    end_is_kept(survey, levels, end)
    if survey.joins(cell, end, levels[cell] - 1) {
      is_no_higher(survey, levels, cell, end, levels[cell] - 1)
    }
  }
}

pub proof fn are_right(survey: Survey, levels: [i32]) {
  require is_settled(survey, levels)
  claim every cell, level in levels { survey.fills_to(cell, level) }
  claim every cell, level in levels {
    if survey.is_measured(cell) { 0 <= level - survey.at(cell) <= survey.depth }
  }

  prove every cell in 0..levels.size { is_settled_at(survey, cell, levels[cell]) }

  prove every cell in 0..levels.size { survey.fills_to(cell, levels[cell]) } by {
    if survey.is_border(cell) or survey.is_bottom(cell) {
      end_is_kept(survey, levels, cell)
    } else if survey.is_outside(cell) {
      is_no_higher_than_edge(survey, levels, cell, Int(lowest) - 1)
    } else {
      drains_at_its_level(survey, levels, cell)
      drains_no_lower(survey, levels, cell)
    }
  }
}
