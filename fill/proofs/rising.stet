// What holds of every cell's top as the water rises, and why draining and joining ponds keep it so.

part of ponds

// Whether a way of that level leads to the edge, or to a bottom that the water has found.
spec fn escapes(survey: Survey, cell: Int, level: Int, water: Int) -> Bool {
  opaque

  any end: Int {
    is_end(survey, end, water) and survey.joins(cell, end, level)
  }
}

spec fn is_end(survey: Survey, cell: Int, water: Int) -> Bool {
  survey.is_edge(cell) or (is_trapped(survey, cell) and survey.at(cell) + survey.depth < water)
}

spec fn is_right_top(survey: Survey, cell: Int, top: Link, water: Int) -> Bool {
  wet_level(survey, cell) <= top.level <= max(wet_level(survey, cell), water)
    and (if survey.is_measured(cell) { top.level <= survey.at(cell) + survey.depth })
    and (if top.to == cell or survey.is_edge(cell) or is_trapped(survey, cell) {
      top.level == wet_level(survey, cell)
        and (top.to == drained or (top.to == cell and not survey.is_edge(cell)))
    })
    and if top.to == drained {
      escapes(survey, cell, top.level, water)
    } else {
      survey.joins(cell, top.to, top.level)
        and rank(survey, top.to) <= rank(survey, cell)
        and (top.to == cell or top.level <= water)
    }
}

// Whether two neighbors are in one pond, and neither is filled higher than the other makes it.
spec fn are_joined(survey: Survey, tops: [Link], a: Int, b: Int) -> Bool {
  0 <= a < tops.size
    and 0 <= b < tops.size
    and tops[a].to == tops[b].to
    and tops[a].level <= max(wet_level(survey, a), tops[b].level)
    and tops[b].level <= max(wet_level(survey, b), tops[a].level)
}

spec fn stay_joined(survey: Survey, before: [Link], after: [Link]) -> Bool {
  every a in 0..before.size {
    every b in 0..before.size {
      if are_joined(survey, before, a, b) { are_joined(survey, after, a, b) }
    }
  }
}

// Whether a cell is joined to each neighbor that the water reaches no later.
spec fn is_flooded(survey: Survey, tops: [Link], cell: Int) -> Bool {
  opaque

  every other in 0..tops.size {
    if survey.touch(cell, other) and wet_level(survey, other) <= wet_level(survey, cell) {
      are_joined(survey, tops, cell, other)
    }
  }
}

spec fn are_right(survey: Survey, tops: [Link], water: Int) -> Bool {
  opaque

  claim if result { tops.size == survey.elevations.size }

  tops.size == survey.elevations.size and every cell in 0..tops.size {
    is_right_top(survey, cell, tops[cell], water)
      and if wet_level(survey, cell) < water { is_flooded(survey, tops, cell) }
  }
}

spec fn Ponds.is_right(self, water: Int) -> Bool {
  @is_linked() and are_right(@survey, @tops, water)
}

spec fn is_shallow(survey: Survey, root: u32, water: Int) -> Bool {
  root == drained or water - floor_of(survey, root) <= survey.depth
}

proof fn read_top(survey: Survey, tops: [Link], water: Int, cell: Int) {
  require are_right(survey, tops, water), survey.has(cell)
  claim is_right_top(survey, cell, tops[cell], water)
  claim if wet_level(survey, cell) < water { is_flooded(survey, tops, cell) }
}

proof fn stay_flooded(survey: Survey, before: [Link], after: [Link]) {
  require stay_joined(survey, before, after), after.size == before.size
  claim every cell in 0..before.size {
    if is_flooded(survey, before, cell) { is_flooded(survey, after, cell) }
  }
}

proof fn joined_under_water(survey: Survey, tops: [Link], water: Int, a: Int, b: Int) {
  require are_right(survey, tops, water), survey.touch(a, b)
  require wet_level(survey, a) < water, wet_level(survey, b) < water
  claim are_joined(survey, tops, a, b)

  read_top(survey, tops, water, a)
}

proof fn escape_through(
  survey: Survey,
  cell: Int,
  next: Int,
  level: Int,
  next_level: Int,
  water: Int,
) {
  require survey.joins(cell, next, level),
    escapes(survey, next, next_level, water),
    next_level <= level
  claim escapes(survey, cell, level, water)

  prove every end: Int {
    if survey.joins(next, end, next_level) { survey.joins(cell, end, level) }
  } by {
    ways.chain(survey, cell, next, end, level)
  }
}

proof fn start_dry(survey: Survey, links: [Link]) {
  require links.size == survey.elevations.size
  require every cell in 0..links.size {
    links[cell].level == wet_level(survey, cell)
      and links[cell].to == if survey.is_edge(cell) { Int(drained) } else { cell }
  }

  claim are_linked(survey, links, links) and are_right(survey, links, lowest)

  prove every cell in 0..links.size { is_right_top(survey, cell, links[cell], lowest) } by {
    ways.stay(survey, cell, wet_level(survey, cell))
  }
}

// A way that stays under the water stays in its pond.
proof fn stay_in_pond(survey: Survey, tops: [Link], water: Int, from: Int, to: Int, level: Int) {
  require are_right(survey, tops, water), survey.joins(from, to, level), lowest <= level < water
  claim tops[to].to == tops[from].to

  pond = tops.map(top => top.to == tops[from].to)
  prove every a in 0..tops.size {
    every b in 0..tops.size {
      if survey.touch(a, b) and survey.is_open(a, level) and survey.is_open(b, level) {
        pond[a] == pond[b]
      }
    }
  } by {
    if survey.touch(a, b) and survey.is_open(a, level) and survey.is_open(b, level) {
      joined_under_water(survey, tops, water, a, b)
    }
  }

  ways.stay_inside(survey, pond, from, to, level)
}

proof fn deep_root_is_trapped(survey: Survey, tops: [Link], water: i32, root: Int) {
  require are_right(survey, tops, water), survey.has(root), tops[root].to == root
  require water - floor_of(survey, root) > survey.depth
  claim is_trapped(survey, root)

  brim = survey.at(root) + survey.depth
  prove every other: Int {
    if survey.joins(root, other, brim) {
      not survey.is_edge(other) and not survey.is_before(other, root)
    }
  } by {
    stay_in_pond(survey, tops, water, root, other, brim)
  }
}

proof fn drain(survey: Survey, tops: [Link], water: i32, root: Int, link: Link) {
  spec after = moved(tops, root, link)

  require are_right(survey, tops, water), survey.has(root), tops[root].to == root
  require water - floor_of(survey, root) > survey.depth
  require link.to == drained, link.level == tops[root].level

  claim are_right(survey, after, water) and stay_joined(survey, tops, after)

  deep_root_is_trapped(survey, tops, water, root)
  prove every cell in 0..tops.size {
    after[cell].level == tops[cell].level and is_right_top(survey, cell, after[cell], water)
  }
}

// Whether a way at the water's level leads from a cell to a root, or to where ground drains.
spec fn leads_to(survey: Survey, cell: Int, root: u32, water: Int) -> Bool {
  if root == drained {
    escapes(survey, cell, water, water)
  } else {
    survey.joins(cell, root, water)
  }
}

proof fn lead_through(survey: Survey, cell: Int, next: Int, root: u32, water: Int) {
  require survey.joins(cell, next, water), leads_to(survey, next, root, water)
  claim leads_to(survey, cell, root, water)

  if root != drained { ways.chain(survey, cell, next, root, water) }
}

proof fn wet_cell_leads_to_root(survey: Survey, tops: [Link], water: Int, cell: Int) {
  require are_right(survey, tops, water), survey.has(cell), wet_level(survey, cell) <= water
  claim leads_to(survey, cell, tops[cell].to, water)

  read_top(survey, tops, water, cell)
  if tops[cell].to == drained {
    ways.stay(survey, cell, water)
    escape_through(survey, cell, cell, water, tops[cell].level, water)
  }
}

proof fn root_is_wet(survey: Survey, tops: [Link], water: Int, cell: Int) {
  require are_right(survey, tops, water), survey.has(cell), wet_level(survey, cell) <= water
  claim if tops[cell].to != drained and tops[tops[cell].to].to == tops[cell].to {
    tops[tops[cell].to].level == wet_level(survey, tops[cell].to) <= water
  }
}

// If it leads to a bottom that the water has found, that's deeper than the depth, and so is lower.
proof fn shallow_root_is_not_trapped(survey: Survey, water: Int, lost: Int, kept: u32) {
  require leads_to(survey, lost, kept, water), water - floor_of(survey, lost) <= survey.depth
  require kept == drained or rank(survey, kept) < rank(survey, lost)
  claim not is_trapped(survey, lost)
}

// The pond of `a` spills into that of its neighbor `b`.
proof fn spill(survey: Survey, tops: [Link], water: i32, a: Int, b: Int) {
  require are_right(survey, tops, water), survey.touch(a, b)

  spec lost = tops[a].to
  spec kept = tops[b].to
  spec after = moved(tops, lost, Link { to: kept, level: water })

  require wet_level(survey, a) <= water, wet_level(survey, b) <= water
  require lost != drained, water - floor_of(survey, lost) <= survey.depth
  require kept == drained or rank(survey, kept) < rank(survey, lost)

  claim are_right(survey, after, water) and stay_joined(survey, tops, after)

  // A way leads from the lost root to `a`, across to `b`, and on to where that leads.
  ways.go_back(survey, a, lost, water)
  ways.step(survey, a, b, water)
  lead_through(survey, a, b, kept, water)
  lead_through(survey, lost, a, kept, water)
  shallow_root_is_not_trapped(survey, water, lost, kept)

  prove every cell in 0..tops.size {
    (if tops[cell].to == lost {
      after[cell].level == water and wet_level(survey, cell) <= water
    }) and is_right_top(survey, cell, after[cell], water)
  } by {
    if tops[cell].to == lost {
      wet_cell_leads_to_root(survey, tops, water, cell)
      lead_through(survey, cell, lost, kept, water)
    }
  }
}
