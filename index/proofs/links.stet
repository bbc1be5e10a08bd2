part of tallies

// How far the labels of the kth of nine tiles are from those of the middle one.
spec fn tile_offset(across: Int, k: Int) -> Int {
  64 * ((if k < 4 { -across } else if k < 7 { 0 } else { across }) + (k - 1) % 3 - 1)
}

spec fn Links.are_for(self, across: Int) -> Bool {
  every k in 1..10 { @to_tiles[k] == tile_offset(across, k) }
}

spec fn is_link(map: Forest, from: Int, link: Int, to: Int) -> Bool {
  64 <= link < 640 and to == from / 64 * 64 + tile_offset(map.tiles_across, link / 64) + link % 64
}

spec fn ring_link(place: Int) -> Int {
  if place == 63 { 4 * 64 + 31 } else if place < 96 { place } else { 3 * 64 + place - 65 }
}

spec fn link_of(from: Int, to: Int) -> Int { 5 * 64 + ring_link(to) - ring_link(from) / 64 * 64 }

proof fn link_joins_places(site: Site, from: Int, to: Int) {
  require site.is_valid(), 0 <= from < 128, 0 <= to < 128
  claim is_link(site.map, label_on(site, from), link_of(from, to), label_on(site, to))
}

// What a tile adds to the word at a place, for the links from its ring's first places.
spec fn word_for(site: Site, place: Int, count: Int) -> Int {
  opaque

  claim count > 0 or place < 0 or result == 0

  link = if place < count and is_linked(site, place) {
    link_of(place, site.leads_to(place))
  } else {
    0
  }

  link + one_waiting * arrivals(site, place, count).size
}

proof fn words_grow(site: Site, from: Int) {
  require from >= 0
  claim every place in 0..128 {
    word_for(site, place, from + 1)
      == word_for(site, place, from)
        + if not is_linked(site, from) {
          0
        } else {
          (if place == from { link_of(from, site.leads_to(from)) } else { 0 })
            + if place == site.leads_to(from) { one_waiting } else { 0 }
        }
  }
}

proof fn words_stay(site: Site, from: Int, to: Int) {
  require 0 <= from <= to, every place in from..to { not is_linked(site, place) }
  decreases to - from
  claim every place in 0..128 { word_for(site, place, to) == word_for(site, place, from) }

  if to > from { words_stay(site, from, to - 1) }
}

// What `add_to_ring` adds to the label that's some way after the tile's first.
spec fn share_of(values: [u32; 128], across: Int, ahead: Int) -> Int {
  south = ahead - 64 * across - 31
  (if 0 <= ahead < 63 or 64 <= ahead < 96 { Int(values[ahead]) } else { 0 })
    + (if 0 <= south < 32 { Int(values[96 + south]) } else { 0 })
    + if south == 64 { Int(values[63]) } else { 0 }
}

// Past the map's edge, a ring's places wrap around to other labels, but they have nothing to add.
proof fn share_is_at_place(values: [u32; 128], site: Site, label: Int) {
  spec (place, ahead) = (place_of(site, label), label - 64 * site.index())

  require site.is_valid(), every other in 0..128 { is_spanned(site, other) or values[other] == 0 }

  claim share_of(values, site.map.tiles_across, ahead)
    == if place >= 0 { Int(values[place]) } else { 0 }

  parents.place_has_label(site, ahead)
  parents.place_has_label(site, ahead - 64 * site.map.tiles_across + 65)
  parents.place_has_label(site, 63)
}
