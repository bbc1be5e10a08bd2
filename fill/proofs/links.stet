// What the chains of links stand for. A cell's top is the link that it would have if its whole
// chain were cut short, so it has the cell's root and its level so far.

part of ponds

// A pond's root comes before its other cells in this order.
spec fn rank(survey: Survey, cell: Int) -> Int {
  claim if survey.has(cell) { result >= 0 }

  (floor_of(survey, cell) + (1 << 31)) * (1 << 32) + cell
}

spec fn floor_of(survey: Survey, cell: Int) -> Int {
  if survey.is_measured(cell) { survey.at(cell) } else { above_all }
}

spec fn is_linked(survey: Survey, link: Link, tops: [Link], cell: Int) -> Bool {
  survey.has(cell)
    and tops.size == survey.elevations.size
    and link.level >= wet_level(survey, cell)
    and if link.to == drained or link.to == cell {
      tops[cell] == link
    } else {
      survey.has(link.to)
        and rank(survey, link.to) < rank(survey, cell)
        and tops[cell].to == tops[link.to].to
        and tops[cell].level == max(link.level, tops[link.to].level)
    }
}

spec fn are_linked(survey: Survey, links: [Link], tops: [Link]) -> Bool {
  opaque

  claim if result {
    links.size == survey.elevations.size and tops.size == links.size
  }

  links.size == survey.elevations.size
    and tops.size == links.size
    and every cell in 0..links.size { is_linked(survey, links[cell], tops, cell) }
}

spec fn Ponds.is_linked(self) -> Bool { are_linked(@survey, @links, @tops) }

proof fn read_link(survey: Survey, links: [Link], tops: [Link], cell: Int) {
  require are_linked(survey, links, tops), survey.has(cell)
  claim is_linked(survey, links[cell], tops, cell)
}

proof fn relink(survey: Survey, links: [Link], tops: [Link], cell: Int, link: Link) {
  require are_linked(survey, links, tops), is_linked(survey, link, tops, cell)
  claim are_linked(survey, links.with_item_at(cell, link), tops)
}

proof fn root_is_first(survey: Survey, links: [Link], tops: [Link], cell: Int) {
  require are_linked(survey, links, tops), survey.has(cell)
  decreases rank(survey, cell)
  claim tops[cell].to == drained
    or (survey.has(tops[cell].to)
      and links[tops[cell].to].to == tops[cell].to
      and links[tops[cell].to] == tops[tops[cell].to]
      and rank(survey, tops[cell].to) <= rank(survey, cell))

  if links[cell].to != drained and links[cell].to != cell {
    root_is_first(survey, links, tops, links[cell].to)
  }
}

// The tops once a root has been given a new link.
spec fn moved(tops: [Link], root: Int, link: Link) -> [Link] {
  opaque

  claim result.size == tops.size
  claim every cell in 0..tops.size {
    result[cell]
      == if tops[cell].to == root {
        Link { to: link.to, level: max(tops[cell].level, link.level) }
      } else {
        tops[cell]
      }
  }

  tops.map(top => if top.to == root {
    Link { to: link.to, level: max(top.level, link.level) }
  } else {
    top
  })
}

spec fn can_relink(survey: Survey, links: [Link], root: Int, link: Link) -> Bool {
  0 <= root < links.size
    and links[root].to == root
    and link.level >= links[root].level
    and (link.to == drained
      or (link.to < links.size
        and links[link.to].to == link.to
        and links[link.to].level <= link.level
        and rank(survey, link.to) < rank(survey, root)))
}
