// The forest of labels, and what each tile knows of it. A label's *parent* is the next one down.

import ../forest { Forest, tile_number }
import ../rings { far_corner }
import ../ways { x_step, y_step }
import ./sites { Site, is_inner, place_at, place_x, place_y }
import ./sizes {
  any_way_goes_on, cell_of, goes_on, has_label, is_direct, is_feeder, is_label, label_at,
  label_has_cell,
}

// The first label on a descent, or -1.
spec fn label_below(map: Forest, x: Int, y: Int) -> Int {
  opaque

  decreases map.depth(x, y)

  if has_label(x, y) { return label_at(map, x, y) }
  if goes_on(map, x, y) {
    label_below(map, x + x_step(map.way(x, y)), y + y_step(map.way(x, y)))
  } else {
    -1
  }
}

proof fn label_below_is_direct(map: Forest, x: Int, y: Int, label: Int) {
  require map.is_valid(), map.spans(x, y)
  decreases map.depth(x, y)
  claim label_below(map, x, y) == -1 or is_label(map, label_below(map, x, y))
  claim if is_label(map, label) {
    (label_below(map, x, y) == label) == is_direct(map, x, y, cell_of(map, label))
  }

  claim if is_label(map, label) and label_below(map, x, y) == label {
    depth_of(map, label) <= map.depth(x, y)
  }

  claim if is_label(map, label)
      and label_below(map, x, y) == label
      and x < map.width
      and y < map.height {
    is_on_map(map, label)
  }

  any_way_goes_on(map, x, y)
  label_has_cell(map, x, y)
  if map.way(x, y) != 0 {
    label_below_is_direct(map, x + x_step(map.way(x, y)), y + y_step(map.way(x, y)), label)
  }
}

pub spec fn is_on_map(map: Forest, label: Int) -> Bool { map.has(cell_of(map, label)) }

pub spec fn depth_of(map: Forest, label: Int) -> Int {
  map.depth(cell_of(map, label).x, cell_of(map, label).y)
}

pub spec fn parent(map: Forest, label: Int) -> Int {
  opaque

  claim is_label(map, label) or result == -1

  cell = cell_of(map, label)
  way = map.way(cell.x, cell.y)
  if not is_label(map, label) or way == 0 {
    -1
  } else {
    label_below(map, cell.x + x_step(way), cell.y + y_step(way))
  }
}

// The tile that follows a label's descent.
pub spec fn owner(map: Forest, label: Int) -> Int {
  opaque

  cell = cell_of(map, label)
  way = map.way(cell.x, cell.y)
  tile_number(map.tiles_across, cell.x + min(x_step(way), 0), cell.y + min(y_step(way), 0))
}

// Whether a label could be on a tile's ring, going by their numbers.
pub spec fn is_near(map: Forest, label: Int, tile: Int) -> Bool {
  ahead = label / 64 - tile
  ahead == 0 or ahead == 1 or ahead == map.tiles_across or ahead == map.tiles_across + 1
}

pub proof fn parent_is_fed(map: Forest, child: Int, label: Int) {
  require map.is_valid()
  claim parent(map, child) == -1 or is_label(map, parent(map, child))
  claim if is_label(map, label) {
    (parent(map, child) == label) == is_feeder(map, child, cell_of(map, label))
  }

  claim if label >= 0 and parent(map, child) == label {
    is_on_map(map, child) and is_on_map(map, label) and depth_of(map, label) < depth_of(map, child)
  }

  cell = cell_of(map, child)
  way = map.way(cell.x, cell.y)
  any_way_goes_on(map, cell.x, cell.y)
  if way != 0 {
    label_below_is_direct(map, cell.x + x_step(way), cell.y + y_step(way), label)
  }
}

// A place's label. If the place is past the last tiles, this is some other label, or none.
pub spec fn label_on(site: Site, place: Int) -> Int {
  south = 64 * site.map.tiles_across
  64 * site.index()
    + if place == far_corner { south + 95 } else if place < 96 { place } else { south + place - 65 }
}

pub spec fn is_spanned(site: Site, place: Int) -> Bool {
  0 <= place < 128
    and site.map.spans(32 * site.column + place_x(place), 32 * site.row + place_y(place))
}

// A label's place on a ring, or -1.
pub spec fn place_of(site: Site, label: Int) -> Int {
  opaque

  claim -1 <= result < 128

  cell = cell_of(site.map, label)
  (x, y) = (cell.x - 32 * site.column, cell.y - 32 * site.row)
  if is_label(site.map, label) and 0 <= x <= 32 and 0 <= y <= 32 and not is_inner(x, y) {
    place_at(x, y)
  } else {
    -1
  }
}

pub proof fn place_has_label(site: Site, place: Int) {
  spec (x, y) = (32 * site.column + place_x(place), 32 * site.row + place_y(place))
  spec label = label_on(site, place)

  require site.is_valid()

  claim if is_spanned(site, place) {
    is_label(site.map, label)
      and label == label_at(site.map, x, y)
      and place_of(site, label) == place
      and cell_of(site.map, label).x == x
      and cell_of(site.map, label).y == y
  }

  if is_spanned(site, place) {
    prove x / 32 == site.column + place_x(place) / 32 and y / 32 == site.row + place_y(place) / 32
    label_has_cell(site.map, x, y)
  }
}

pub proof fn label_has_place(site: Site, label: Int) {
  spec place = place_of(site, label)

  require site.is_valid()

  claim place == -1
    or (is_spanned(site, place)
      and label_on(site, place) == label
      and is_near(site.map, label, site.index()))
}

proof fn landing_has_label(site: Site, x: Int, y: Int) {
  spec place = site.lands(x, y)

  require site.is_valid(),
    0 <= x <= 32,
    0 <= y <= 32,
    site.map.spans(32 * site.column + x, 32 * site.row + y)
  decreases site.depth(x, y)

  claim label_below(site.map, 32 * site.column + x, 32 * site.row + y)
    == if place == 128 { -1 } else { label_on(site, place) }
  claim place == 128 or is_spanned(site, place)

  site.takes_step(x, y)
  if is_inner(x, y) and site.way(x, y) != 0 {
    landing_has_label(site, x + x_step(site.way(x, y)), y + y_step(site.way(x, y)))
  }
}

pub spec fn is_linked(site: Site, place: Int) -> Bool {
  0 <= place < 128 and site.starts(place) and site.leads_to(place) != 128
}

// A tile links just the labels that it owns, each to its parent.
pub proof fn owner_links(site: Site, label: Int) {
  spec (map, place) = (site.map, place_of(site, label))

  require site.is_valid()

  claim is_linked(site, place) == (parent(map, label) != -1 and owner(map, label) == site.index())
  claim if is_linked(site, place) {
    is_spanned(site, site.leads_to(place))
      and parent(map, label) == label_on(site, site.leads_to(place))
  }

  cell = cell_of(map, label)
  way = map.way(cell.x, cell.y)
  any_way_goes_on(map, cell.x, cell.y)
  if is_label(map, label) and way != 0 {
    (x, y) = (cell.x + min(x_step(way), 0), cell.y + min(y_step(way), 0))
    forest.tiles_are_apart(map.tiles_across, x, y, 32 * site.column, 32 * site.row)
    prove (place >= 0 and site.starts(place)) == (owner(map, label) == site.index())
    if place >= 0 and site.starts(place) {
      landing_has_label(site, place_x(place) + x_step(way), place_y(place) + y_step(way))
    }
  }
}

pub proof fn owner_is_near(map: Forest, label: Int) {
  spec tile = owner(map, label)

  require map.is_valid()

  claim if parent(map, label) != -1 {
    tile >= 0 and is_near(map, label, tile) and is_near(map, parent(map, label), tile)
  }

  if parent(map, label) != -1 {
    cell = cell_of(map, label)
    way = map.way(cell.x, cell.y)
    site = Site {
      map,
      column: (cell.x + min(x_step(way), 0)) / 32,
      row: (cell.y + min(y_step(way), 0)) / 32,
    }

    owner_links(site, label)
  }
}

// The labels among a ring's first places that the tile links to one place.
pub spec fn arrivals(site: Site, place: Int, count: Int) -> [Int] {
  opaque

  decreases max(count, 0)
  claim result.size <= max(count, 0)

  if count <= 0 { return [] }
  before = arrivals(site, place, count - 1)
  if is_linked(site, count - 1) and site.leads_to(count - 1) == place {
    before + [label_on(site, count - 1)]
  } else {
    before
  }
}

pub spec fn are_distinct(labels: [Int]) -> Bool {
  every j in 0..labels.size {
    every i in 0..j { labels[i] != labels[j] }
  }
}

pub proof fn linked_is_spanned(site: Site, place: Int) {
  require site.is_valid()
  claim if is_linked(site, place) {
    is_spanned(site, place) and is_spanned(site, site.leads_to(place))
  }

  place_has_label(site, place)
  owner_links(site, label_on(site, place))
}

pub proof fn arrivals_are_linked(site: Site, place: Int, count: Int) {
  require site.is_valid(), 0 <= count <= 128
  decreases count
  claim every label in arrivals(site, place, count) { is_label(site.map, label) }
  claim are_distinct(arrivals(site, place, count))
    and (is_spanned(site, place) or arrivals(site, place, count).size == 0)
  claim every label: Int {
    from = place_of(site, label)
    arrivals(site, place, count).has(label)
      == (from < count and is_linked(site, from) and site.leads_to(from) == place)
  }

  if count > 0 {
    arrivals_are_linked(site, place, count - 1)
    linked_is_spanned(site, count - 1)
    place_has_label(site, count - 1)
  }
}

pub proof fn arrivals_are_children(site: Site, label: Int) {
  spec found = arrivals(site, place_of(site, label), 128)

  require site.is_valid(), is_label(site.map, label)

  claim every child in found { is_label(site.map, child) }
  claim are_distinct(found) and (place_of(site, label) >= 0 or found.size == 0)
  claim every child: Int {
    found.has(child)
      == (parent(site.map, child) == label and owner(site.map, child) == site.index())
  } by {
    owner_links(site, child)
    place_has_label(site, site.leads_to(place_of(site, child)))
  }

  arrivals_are_linked(site, place_of(site, label), 128)
}

proof fn piece_is_counted(site: Site, label: Int, count: Int) {
  spec (map, first) = (site.map, 1024 * site.index())
  spec cells = sizes.Cells.direct(cell_of(map, label), site.index())

  require site.is_valid(), is_label(map, label), 0 <= count <= 1024
  decreases count

  claim sizes.count_between(map, cells, first, first + count)
    == site.piece_size(place_of(site, label), count)

  unfold sizes.count_between(map, cells, first, first + count)
  if count > 0 {
    (x, y) = ((count - 1) % 32, (count - 1) / 32)
    piece_is_counted(site, label, count - 1)
    cell_is_numbered(site, count - 1)
    landing_has_label(site, x, y)
    label_below_is_direct(map, 32 * site.column + x, 32 * site.row + y, label)
    place_has_label(site, site.lands(x, y))
  }
}

pub proof fn cell_is_numbered(site: Site, i: Int) {
  spec cell = sizes.numbered(site.map, 1024 * site.index() + i)

  require site.is_valid(), 0 <= i < 1024

  claim 0 <= site.index() < site.map.tiles_across * site.map.tiles_down
  claim cell.x == 32 * site.column + i % 32 and cell.y == 32 * site.row + i / 32
  claim tile_number(site.map.tiles_across, cell.x, cell.y) == site.index()
}

pub proof fn piece_is_direct(site: Site, label: Int) {
  spec cells = sizes.Cells.direct(cell_of(site.map, label), site.index())

  require site.is_valid(), is_label(site.map, label)

  claim sizes.size_of(site.map, cells) == site.piece_size(place_of(site, label), 1024)

  piece_is_counted(site, label, 1024)
  sizes.only_counts_between(site.map, cells, 1024 * site.index(), 1024 * site.index() + 1024)
}

pub proof fn none_lands_outside(site: Site, place: Int, count: Int) {
  require site.is_valid(), place != 128, count <= 1024
  decreases max(count, 0)
  claim is_spanned(site, place) or site.piece_size(place, count) == 0

  if count > 0 {
    none_lands_outside(site, place, count - 1)
    landing_has_label(site, (count - 1) % 32, (count - 1) / 32)
  }
}

// The tiles before a label's first ring have nothing for it.
pub proof fn nothing_comes_early(map: Forest, label: Int, tiles: Int) {
  require map.is_valid(),
    is_label(map, label),
    is_on_map(map, label),
    0 <= tiles <= max(label / 64 - map.tiles_across - 1, 0)
  decreases tiles
  claim sizes.gathered(map, cell_of(map, label), tiles, []) == 0

  if tiles > 0 {
    site = sites.site_of(map, tiles - 1)
    nothing_comes_early(map, label, tiles - 1)
    sizes.tile_is_gathered(map, cell_of(map, label), tiles - 1, [])
    label_has_place(site, label)
    piece_is_direct(site, label)
    none_lands_outside(site, -1, 1024)
  }
}
