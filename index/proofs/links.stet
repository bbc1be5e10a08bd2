// Why the link between two places on a ring leads from the one's label to the other's.

part of tallies

// How far the labels of the kth of nine tiles are from those of the middle one.
spec fn tile_offset(across: Int, k: Int) -> Int {
  64 * ((if k < 4 { -across } else if k < 7 { 0 } else { across }) + (k - 1) % 3 - 1)
}

spec fn Links.are_for(self, across: Int) -> Bool {
  every k in 1..10 { @to_tiles[k] == tile_offset(across, k) }
}

spec fn is_link(map: Forest, from: Int, link: Int, to: Int) -> Bool {
  64 <= link < 640 and to == from / 64 * 64 + tile_offset(map.tiles_across, link / 64) + link % 64
}

spec fn ring_link(place: Int) -> Int {
  if place == far_corner { 4 * 64 + 31 } else if place < 96 { place } else { 3 * 64 + place - 65 }
}

spec fn link_of(from: Int, to: Int) -> Int { 5 * 64 + ring_link(to) - ring_link(from) / 64 * 64 }

proof fn link_joins_places(site: Site, from: Int, to: Int) {
  require site.is_valid(), 0 <= from < 128, 0 <= to < 128
  claim is_link(site.map, label_on(site, from), link_of(from, to), label_on(site, to))
}
