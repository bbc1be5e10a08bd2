// The code never looks for the border. A way reaches it just when a way of that level reaches the
// map's edge, so bottoms can be told by the edge instead.

import ../survey { Survey, lowest }
import ./ways

// The level at which water reaches a cell.
pub spec fn wet_level(survey: Survey, cell: Int) -> Int {
  if survey.is_measured(cell) { survey.at(cell) } else { lowest }
}

pub spec fn reaches_edge(survey: Survey, cell: Int, level: Int) -> Bool {
  any edge: Int { survey.is_edge(edge) and survey.joins(cell, edge, level) }
}

// The same as being a bottom.
pub spec fn is_trapped(survey: Survey, cell: Int) -> Bool {
  opaque

  claim if result { survey.is_measured(cell) }

  survey.is_measured(cell) and every other: Int {
    if survey.joins(cell, other, survey.at(cell) + survey.depth) {
      not survey.is_edge(other) and not survey.is_before(other, cell)
    }
  }
}

pub proof fn lead_to_edge(survey: Survey, cell: Int, next: Int, level: Int, next_level: Int) {
  require survey.joins(cell, next, level),
    reaches_edge(survey, next, next_level),
    next_level <= level
  claim reaches_edge(survey, cell, level)

  prove every edge: Int {
    if survey.is_edge(edge) and survey.joins(next, edge, next_level) {
      reaches_edge(survey, cell, level)
    }
  } by {
    ways.chain(survey, cell, next, edge, level)
  }
}

pub proof fn border_reaches_edge(survey: Survey, cell: Int) {
  require survey.is_border(cell)
  claim reaches_edge(survey, cell, survey.at(cell))

  prove every gap: Int {
    if survey.touch(cell, gap) and survey.is_outside(gap) {
      reaches_edge(survey, cell, survey.at(cell))
    }
  } by {
    ways.step(survey, cell, gap, survey.at(cell))
    lead_to_edge(survey, cell, gap, survey.at(cell), Int(lowest) - 1)
  }
}

proof fn beside_outside(survey: Survey, cell: Int, gap: Int) {
  require survey.touch(cell, gap), survey.is_outside(gap)
  claim survey.is_border(cell) or survey.is_outside(cell)

  if not survey.is_measured(cell) {
    ways.step(survey, cell, gap, Int(lowest) - 1)
    lead_to_edge(survey, cell, gap, Int(lowest) - 1, Int(lowest) - 1)
  }
}

pub proof fn edge_is_border_or_outside(survey: Survey, edge: Int) {
  require survey.is_edge(edge)
  claim survey.is_border(edge) or survey.is_outside(edge)

  if not survey.is_measured(edge) { ways.stay(survey, edge, Int(lowest) - 1) }
}

pub spec fn reaches_border(survey: Survey, cell: Int, level: Int) -> Bool {
  any border: Int {
    survey.is_border(border) and survey.joins(cell, border, level)
  }
}

// A way out of the survey has to cross its border.
pub proof fn cross_border(survey: Survey, cell: Int, to: Int, level: Int) {
  require not survey.is_outside(cell), survey.joins(cell, to, level)
  require survey.is_edge(to) or survey.is_outside(to)
  claim reaches_border(survey, cell, level)

  if survey.is_edge(to) { edge_is_border_or_outside(survey, to) }
  if not reaches_border(survey, cell, level) {
    inside = range_list(0, survey.elevations.size).map(other => {
      survey.joins(cell, other, level) and not survey.is_outside(other)
    })

    prove every a in 0..inside.size {
      every b in 0..inside.size {
        if survey.touch(a, b) and inside[a] and survey.is_open(b, level) { inside[b] }
      }
    } by {
      if survey.touch(a, b) and inside[a] and survey.is_open(b, level) {
        ways.step(survey, a, b, level)
        ways.chain(survey, cell, a, b, level)
        if survey.is_outside(b) { beside_outside(survey, a, b) }
      }
    }

    ways.stay(survey, cell, level)
    ways.stay_inside(survey, inside, cell, to, level)
  }
}

pub proof fn bottoms_are_trapped(survey: Survey, cell: Int) {
  claim survey.is_bottom(cell) == is_trapped(survey, cell)

  brim = survey.at(cell) + survey.depth
  if survey.is_bottom(cell) {
    prove every other: Int {
      if survey.joins(cell, other, brim) { not survey.is_edge(other) }
    } by {
      if survey.is_edge(other) { cross_border(survey, cell, other, brim) }
    }
  }

  if is_trapped(survey, cell) {
    prove every other: Int {
      if survey.joins(cell, other, brim) { not survey.is_border(other) }
    } by {
      if survey.is_border(other) {
        border_reaches_edge(survey, other)
        lead_to_edge(survey, cell, other, brim, survey.at(other))
      }
    }
  }
}

pub spec fn is_settled_at(survey: Survey, cell: Int, level: Int) -> Bool {
  wet_level(survey, cell) <= level
    and (if survey.is_measured(cell) { level <= survey.at(cell) + survey.depth })
    and (if survey.is_edge(cell) or is_trapped(survey, cell) { level == wet_level(survey, cell) })
    and any end: Int {
      (survey.is_edge(end) or is_trapped(survey, end)) and survey.joins(cell, end, level)
    }
}

// What the ponds leave. Each cell has a way out at its level, and no neighbor offers a lower one.
pub spec fn is_settled(survey: Survey, levels: [i32]) -> Bool {
  opaque

  claim if result { levels.size == survey.elevations.size }

  levels.size == survey.elevations.size
    and (every cell in 0..levels.size { is_settled_at(survey, cell, levels[cell]) })
    and every a in 0..levels.size {
      every b in 0..levels.size {
        if survey.touch(a, b) { levels[a] <= max(wet_level(survey, a), levels[b]) }
      }
    }
}
