// How a label points to a nearby one in ten bits, and where those links are kept while counting.

part of tallies

// Until a label is finished, the word for its position holds a link to the next label down, and
// the number of unfinished labels that link to it. That number is complete once it's `scanned`.
// Between them is a link to the last trunk above it that has finished, and that trunk's word has a
// link to the one before. Both of those are from this label.
const link_width = 10
const link_bits: u32 = (1 << link_width) - 1
const one_waiting: u32 = 1 << 20
const waiting_bits: u32 = 0x3ff << 20
const scanned: u32 = 1 << 30

// The fields don't overlap. A link has room for nine tiles' slots, and the number that are waiting
// has room for all of the four rings that a label can be on.
claim one_waiting == 1 << (2 * link_width) and waiting_bits == scanned - one_waiting
claim 10 * slots <= link_bits and 4 * 128 * one_waiting <= waiting_bits

// A link is a slot, and above that, which of nine tiles it's in, from 1. So 0 is no link.
type Links { to_tiles: [Int; 16] }

fn Links.new(tiles_across: Int) -> Links {
  claim result.are_for(tiles_across)

  var to_tiles = [0; 16]
  for k in 0..9 {
    to_tiles[k + 1] = ((k / 3 - 1) * tiles_across + k % 3 - 1) * slots
  }

  Links { to_tiles }
}

inline fn Links.follow(self, label: Int, link: u32) -> Int {
  claim if label >= 0 {
    result == label / 64 * 64 + @to_tiles[link / 64 % 16] + link % 64
  }

  (label & ~63) + @to_tiles[Int(link >> 6) & 15] + Int(link & 63)
}

// Returns the link to a label from the one that it links to.
inline fn link_back(label: Int, link: u32) -> u32 {
  claim if label >= 0 and link < 640 { result == (10 - link / 64) * 64 + label % 64 }

  (10 - (link >> 6)) << 6 | u32(label & 63)
}

// Returns the link from one place on a ring to another.
inline fn link_between(from: Int, to: Int) -> u32 {
  proved require 0 <= from < 128 and 0 <= to < 128
  claim result == link_of(from, to)

  u32(5 * slots + Int(ring_links[to]) - (Int(ring_links[from]) & ~63))
}

const ring_links: [u16; 128] = list_ring_links()

fn list_ring_links() -> [u16; 128] {
  var links = [u16(0); 128]
  for place in 0..128 {
    (x, y) = rings.cell_at(place)
    links[place] = u16((y / 32 * 3 + x / 32) * slots + corner_slot + x % 32 - y % 32)
  }

  links
}
