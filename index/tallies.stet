// Counts the cells above each label, and gives each label a position in a walk of the forest.
//
// The counts are proved, and the positions are only tested. tallies/positions.stet lays those out
// once every count is known.

part tallies/positions
part proofs/links, proofs/progress, proofs/scans, proofs/bands

import masks
import parallel
import ./forest { Cell, Forest }
import ./junctions { Fork, Junction }
import ./pieces { Pieces, an_end }
import ./proofs/parents {
  are_distinct, arrivals, is_linked, is_on_map, is_spanned, label_on, owner, parent, place_of,
}
import ./proofs/sizes { area_size, cell_of, gathered, is_label }
import ./proofs/sites { Site, has_place, place_x, place_y, site_of }
import ./rings { Label, corner_slot, far_corner, slots }

// Until a label is finished, the word for its position holds a link to the next label down, and
// the number of unfinished labels that link to it. That number is complete once it's `scanned`.
// Between them is a link to the last trunk above it that has finished, and that trunk's word has a
// link to the one before. Both of those are from this label.
const link_width = 10
const link_bits: u32 = (1 << link_width) - 1
const one_waiting: u32 = 1 << 20
const waiting_bits: u32 = 0x3ff << 20
const scanned: u32 = 1 << 30

// The fields don't overlap. A link has room for nine tiles' slots, and the number that are waiting
// has room for all of the four rings that a label can be on.
claim one_waiting == 1 << (2 * link_width) and waiting_bits == scanned - one_waiting
claim 10 * slots <= link_bits and 4 * 128 * one_waiting <= waiting_bits

// Few enough labels that the cache lines around them are still there for the next ones down.
const batch_size = 512

// A band's labels are numbered in the 22 bits that a u32 has left beside a link.
const max_band_tiles = 1 << 16

claim (max_band_tiles * slots) << link_width <= 1 << 32

pub data Tallies { labels: List<Label>, junctions: List<Junction> }

// Whether each label that's on the map has the size of its area.
pub spec fn are_counted(labels: [Label], map: Forest) -> Bool {
  labels.size == slots * (map.tiles_across * map.tiles_down) and every label in 0..labels.size {
    if is_label(map, label) and is_on_map(map, label) {
      labels[label].count == area_size(map, cell_of(map, label))
    }
  }
}

// What's been finished in some tiles, whose first label is `base`. Each item of `finished` is a
// label, counted from there, and its link. `leaving` has those that link to another band. `forks`
// has the trunks just above each label that has several.
data Progress {
  model: ProofOnly<Model>,
  base: Int,
  trunk_size: Int,
  ready: List<Int> = [],
  finished: List<Int> = [],
  leaving: List<Int> = [],
  forks: List<List<Int>> = [],
}

fn Progress.new(_forest: Forest, base: Int, _size: Size, trunk_size: Int) -> Progress {
  Progress { model: proof_only(first_model(_forest, base, _size)), base, trunk_size }
}

spec fn Progress.is_right(self, labels: [Label], queue: [Int]) -> Bool {
  @model.base == @base and @model.is_right(labels) and @model.is_queued(queue)
}

// Whether it's right for a band whose tiles before an index have been scanned.
spec fn Progress.is_at(self, forest: Forest, index: Int, labels: [Label]) -> Bool {
  @model.map == forest
    and @model.tiles == index
    and @is_right(labels, @ready)
    and @model.lists_left(@leaving)
}

// `order` is all that the band finished, with each label before the one that it links to.
data Band {
  model: ProofOnly<Model?> = proof_only(none),
  order: List<u32> = [],
  leaving: List<Int> = [],
  roots: List<Root> = [],
  forks: List<List<Int>> = [],
}

spec fn Band.is_right(self, forest: Forest, base: Int, labels: [Label]) -> Bool {
  opaque

  @model is some(model)
    and model.map == forest
    and model.base == base
    and 64 * model.tiles == base + labels.size
    and model.is_right(labels)
    and model.is_queued([])
    and model.lists_left(@leaving)
}

pub fn tally(forest: Forest, trunk_size: Int) -> Tallies {
  proved require forest.is_valid()
  claim are_counted(result.labels, forest)

  var labels = List.filled(forest.tile_count() * slots, Label { position: 0, count: 0 })
  band_size = min(forest.tile_count().ceil_div(8), max_band_tiles) * slots
  var bands = List.filled(labels.size.ceil_div(band_size), Band {})
  links = Links(forest.tiles_across)

  // Each band finishes what it can alone, and then one pass finishes what crossed a border.
  parallel.each_index(bands.size, k => {
    invariant every j in 0..k { bands[j].is_right_in(forest, labels, j, band_size) }
    invariant every i in k * band_size..labels.size { labels[i] == Label { position: 0, count: 0 } }

    edit part = labels.chunk_up_to(k, band_size)
    bands[k] =
      tally_band(forest, links, Progress(forest, k * band_size, part.size, trunk_size), edit part)
  })

  proof bands_join(bands, forest, labels, band_size)
  var rest = Progress { model: proof_only(joined(bands, forest, band_size)), base: 0, trunk_size }
  for k, band in bands {
    invariant rest.is_idle(forest, labels) and rest.model.has_left_from(bands, band_size, k)

    finish_leaving(links, band.leaving, edit labels, edit rest)
  }

  proof all_are_counted(rest.model, labels)

  // The proved work ends here. All that's proved of the rest is that it leaves the counts alone.
  found = place_labels(forest, links, bands, band_size, rest, edit labels)
  Tallies { labels, junctions: found }
}

fn finish_leaving(links: Links, leaving: [Int], edit labels: [Label], edit rest: Progress) {
  spec start = old rest.model

  proved require rest.is_idle(start.map, labels) and links.are_for(start.map.tiles_across)
  proved require are_distinct(leaving) and every label in leaving { start.has_left(label) }
  claim rest.is_idle(start.map, labels)
  claim every label: Int {
    rest.model.has_left(label) == (start.has_left(label) and not leaving.has(label))
  }

  var done = 0
  while done < leaving.size {
    invariant 0 <= done <= leaving.size and rest.is_idle(start.map, labels)
    invariant every label: Int {
      rest.model.has_left(label) == (start.has_left(label) and not leaving[..done].has(label))
    }

    batch = leaving[done..].first_items(batch_size)
    proof batch_is_admitted(rest.model, labels, batch)
    rest.model = proof_only(rest.model.admit(batch))
    rest.ready.extend(batch)
    finish_ready(links, edit labels, edit rest)
    done += batch.size
  }
}

// A link is a slot, and above that, which of nine tiles it's in, from 1. So 0 is no link.
type Links { to_tiles: [Int; 16] }

fn Links.new(tiles_across: Int) -> Links {
  claim result.are_for(tiles_across)

  var to_tiles = [0; 16]
  for k in 0..9 {
    to_tiles[k + 1] = ((k / 3 - 1) * tiles_across + k % 3 - 1) * slots
  }

  Links { to_tiles }
}

inline fn Links.follow(self, label: Int, link: u32) -> Int {
  claim if label >= 0 {
    result == label / 64 * 64 + @to_tiles[link / 64 % 16] + link % 64
  }

  (label & ~63) + @to_tiles[Int(link >> 6) & 15] + Int(link & 63)
}

// Returns the link to a label from the one that it links to.
inline fn link_back(label: Int, link: u32) -> u32 {
  claim if label >= 0 and link < 640 { result == (10 - link / 64) * 64 + label % 64 }

  (10 - (link >> 6)) << 6 | u32(label & 63)
}

// Returns the link from one place on a ring to another.
inline fn link_between(from: Int, to: Int) -> u32 {
  proved require 0 <= from < 128 and 0 <= to < 128
  claim result == link_of(from, to)

  u32(5 * slots + Int(ring_links[to]) - (Int(ring_links[from]) & ~63))
}

const ring_links: [u16; 128] = list_ring_links()

fn list_ring_links() -> [u16; 128] {
  var links = [u16(0); 128]
  for place in 0..128 {
    (x, y) = rings.cell_at(place)
    links[place] = u16((y / 32 * 3 + x / 32) * slots + corner_slot + x % 32 - y % 32)
  }

  links
}

fn tally_band(forest: Forest, links: Links, take progress: Progress, edit labels: [Label]) -> Band {
  spec was_clear = every label in old labels { label == Label { position: 0, count: 0 } }

  proved require progress.model == first_model(forest, progress.base, labels.size)
    and progress.model.has_shape(labels.size)
  proved require progress.ready.is_empty()
    and progress.leaving.is_empty()
    and links.are_for(forest.tiles_across)
    and labels.size > 0
  claim if was_clear { result.is_right(forest, progress.base, labels) }

  (first, end) = (progress.base / slots, (progress.base + labels.size) / slots)
  var band = Band {}
  band.order.reserve_exact(labels.size)
  spec base = progress.base
  proof if was_clear { first_model_is_right(progress.model, labels) }

  // Some of the band's labels are on the rings of earlier tiles.
  for index in max(first - forest.tiles_across - 1, 0)..end {
    invariant progress.base == base and (index < end or progress.ready.is_empty())
    invariant if was_clear { progress.is_at(forest, index, labels) }

    if index + 1 < first and index + forest.tiles_across >= end {
      proof if was_clear { tile_is_skipped(progress.model, labels, progress.ready) }
      progress.model = proof_only(progress.model.scan())
      continue
    }

    scan_tile(forest, index, edit labels, edit progress, edit band.roots)
    if index >= first and (progress.ready.size >= batch_size or index == end - 1) {
      finish_ready(links, edit labels, edit progress)
      for step in progress.finished { band.order.push(u32(step)) }
      progress.finished.clear()
    }
  }

  band.model = proof_only(some(progress.model))
  band.leaving = take progress.leaving
  band.forks = take progress.forks
  band
}

// Adds a tile's pieces and links to its ring, and queues its own labels that wait for none.
inline fn scan_tile(
  forest: Forest,
  index: Int,
  edit labels: [Label],
  edit progress: Progress,
  edit roots: List<Root>,
) {
  spec was_right = (old progress).is_at(forest, index, old labels)
    and slots * index < old progress.base + old labels.size

  proved require forest.is_valid() and 0 <= index < forest.tiles_across * forest.tiles_down
  claim progress.base == old progress.base
    and if was_right { progress.is_at(forest, index + 1, labels) }

  spec (model, queue) = (progress.model, progress.ready)
  ring = rings.ring_ways(forest, index)
  found = pieces.pieces_of(forest, index, ring)
  words = links_of(found, proof_only(site_of(forest, index)))
  at = index * slots - progress.base
  add_to_ring(found.sizes, words, at, forest.tiles_across, edit labels)
  var ready: u64 = 0
  if at >= 0 {
    // No later tile has this one's labels on its ring.
    edit own = labels[at..][..slots]
    for edit label in own { label.position |= scanned }
    ready = masks.bitmask_x64(slot => own[slot].position & waiting_bits == 0) & rings.own_places
    ends = ~(ring.east[0] | ring.west[0] | ring.south[0] | ring.north[0]) & rings.own_places
    if ends | found.ending[0] | found.ending[1] != 0 {
      add_roots(forest, index, ends, found.ending, edit own, edit roots)
    }
  }

  add_slots(at, ready, edit progress.ready)
  progress.model = proof_only(model.scan())
  proof if was_right {
    shares_are_added(model, old labels, labels, found.sizes, words)
    scan_is_right(model, old labels, labels)
    scan_is_queued(model, old labels, labels, queue, progress.ready, ready)
  }
}

inline fn add_slots(at: Int, set: u64, edit queue: List<Int>) {
  claim adds_slots(old queue, queue, at, set)

  var left = set
  while left != 0 {
    invariant left & ~set == 0 and adds_slots(old queue, queue, at, set & ~left)

    spec before = left
    queue.push(at + masks.first_set_bit(left))
    left = masks.clear_first_set_bit(left)
    prove every k in 0..64 {
      has_bit(set & ~left, k) == (has_bit(set & ~before, k) or k == masks.first_set_bit(before))
    }
  }
}

// Returns what a tile adds to the word of each label on its ring.
inline fn links_of(found: Pieces, site: ProofOnly<Site>) -> [u32; 128] {
  proved require site.is_valid() and found.are_of(site)
  claim every place in 0..128 { result[place] == word_for(site, place, 128) }

  var words = [u32(0); 128]
  for half in 0..2 {
    invariant every place in 0..128 { words[place] == word_for(site, place, 64 * half) }

    var starts = found.starts[half] & ~found.ending[half]
    spec var done = 64 * half
    while starts != 0 {
      invariant 64 * half <= done <= 64 * half + 64
      invariant every k in 0..64 {
        has_bit(starts, k) == (64 * half + k >= done and is_linked(site, 64 * half + k))
      }

      invariant every place in 0..128 { words[place] == word_for(site, place, done) }

      from = 64 * half + masks.first_set_bit(starts)
      proof {
        words_stay(site, done, from)
        words_grow(site, from)
      }

      starts = masks.clear_first_set_bit(starts)
      prove found.follows(site, from)
      to = Int(found.leads_to[from])
      words[from] += link_between(from, to)
      words[to] += one_waiting
      spec done = from + 1
    }

    proof words_stay(site, done, 64 * half + 64)
  }

  words
}

// Adds to each label on a ring that's in the band. The ring's own tile begins at index `at` there.
simd fn add_to_ring(
  sizes: [u32; 128],
  words: [u32; 128],
  at: Int,
  tiles_across: Int,
  edit labels: [Label],
) {
  claim every i in 0..labels.size {
    if at % slots == 0 and labels.size % slots == 0 {
      labels[i].position == (old labels)[i].position + share_of(words, tiles_across, i - at)
        and labels[i].count == (old labels)[i].count + share_of(sizes, tiles_across, i - at)
    }
  }

  below = at + tiles_across * slots + corner_slot
  add_side(sizes[..far_corner], words[..far_corner], at, edit labels)
  add_side(sizes[64..96], words[64..96], at + slots, edit labels)
  add_side(sizes[96..], words[96..], below, edit labels)
  add_side(sizes[far_corner..64], words[far_corner..64], below + slots, edit labels)
}

inline fn add_side(sizes: [u32], words: [u32], at: Int, edit labels: [Label]) {
  claim every i in 0..labels.size {
    if 0 <= at <= i < at + sizes.size {
      i - at < words.size
        and labels[i].position == (old labels)[i].position + words[i - at]
        and labels[i].count == (old labels)[i].count + sizes[i - at]
    } else {
      labels[i] == (old labels)[i]
    }
  }

  if not 0 <= at < labels.size { return }
  for k, edit label in labels[at..][..sizes.size] {
    label = Label { position: label.position + words[k], count: label.count + sizes[k] }
  }
}

// Finishes the ready labels, and then each one below that was only waiting for those. Descents
// advance side by side, so that none waits for its own last step to reach memory.
fn finish_ready(links: Links, edit labels: [Label], edit progress: Progress) {
  spec start = old progress
  spec was_right =
    start.is_right(old labels, start.ready) and links.are_for(start.model.map.tiles_across)

  claim progress.base == start.base and progress.ready.is_empty()
  claim if was_right {
    progress.is_right(labels, [])
      and progress.model.follows(progress.leaving, start.model, start.leaving)
  }

  var ready = progress.ready.take(), size = ready.size
  while size > 0 {
    invariant if was_right {
      progress.is_right(labels, ready[..size])
        and progress.model.follows(progress.leaving, start.model, start.leaving)
    }

    var next_size = 0
    for i in 0..size {
      spec queue = ready[i..size] + ready[..next_size]

      invariant if was_right {
        progress.is_right(labels, queue)
          and progress.model.follows(progress.leaving, start.model, start.leaving)
      }

      below = finish(links, ready[i], edit labels, edit progress, proof_only(queue)) else continue
      ready[next_size] = below
      next_size += Int(labels[below].position & (waiting_bits | scanned) == scanned)
    }

    size = next_size
  }

  ready.clear()
  progress.ready = ready
}

// Finishes the first label in the queue, and returns the next one down, if that's in the band.
inline fn finish(
  links: Links,
  label: Int,
  edit labels: [Label],
  edit progress: Progress,
  queue: ProofOnly<List<Int>>,
) -> Int? {
  spec start = old progress
  spec was_right = start.is_right(old labels, queue)
    and links.are_for(start.model.map.tiles_across)
    and queue.first() == label

  claim progress.base == start.base
  claim if was_right {
    progress.model.follows(progress.leaving, start.model, start.leaving)
  }

  claim if was_right {
    if result is some(below) and 0 <= below < labels.size and is_due(labels[below].position) {
      progress.is_right(labels, queue[1..] + [below])
    } else {
      progress.is_right(labels, queue[1..])
    }
  }

  spec (model, number) = (start.model, start.base + label)
  proof if was_right {
    first_is_ready(model, labels, queue)
    none_is_counted(model, labels, number)
  }

  word = labels[label].position
  link = word & link_bits
  below = links.follow(label, link)
  prove if was_right {
    parent(model.map, number) == if link == 0 { -1 } else { model.base + below }
  }

  if link != 0 and not 0 <= below < labels.size {
    proof if was_right { first_leaves(model, labels, queue, start.leaving) }
    progress.model = proof_only(model.leave(number))
    progress.leaving.push(progress.base + label)
    return none
  }

  if (word >> link_width) & link_bits != 0 {
    count_trunks(links, label, edit labels, progress.base, edit progress.forks, progress.model)
  }

  spec counted = labels
  is_trunk = labels[label].count >= progress.trunk_size
  progress.model = proof_only(model.finish(number, is_trunk))
  if link != 0 {
    pass_down(label, below, link, is_trunk, edit labels)
    progress.finished.push(label << link_width | Int(link))
  }

  proof if was_right {
    first_finishes(model, old labels, counted, labels, queue, is_trunk, start.leaving)
  }

  if link == 0 { none } else { below }
}

// Adds a label's count to the next one's, or lists it there if it's a trunk.
inline fn pass_down(label: Int, below: Int, link: u32, is_trunk: Bool, edit labels: [Label]) {
  claim if label != below and 64 <= link < 640 {
    is_passed(old labels, labels, label, below, link, is_trunk)
  }

  if not is_trunk {
    // A label's own cell comes first in its range, but isn't counted until its tile is scanned.
    labels[label].position = labels[below].count + u32(labels[below].position & scanned == 0)
    labels[below].count += labels[label].count
  } else {
    labels[label].position = labels[below].position & (link_bits << link_width)
    labels[below].position =
      (labels[below].position ^ labels[label].position) | (link_back(label, link) << link_width)
  }

  labels[below].position -= one_waiting
}

// Gives offsets to the trunks just above a label, and adds their counts to its own.
inline fn count_trunks(
  links: Links,
  label: Int,
  edit labels: [Label],
  base: Int,
  edit forks: List<List<Int>>,
  model: ProofOnly<Model>,
) {
  spec number = model.base + label
  spec all = model.node(number).trunks
  spec was_ready =
    model.is_right(old labels) and model.is_ready(number) and links.are_for(model.map.tiles_across)

  claim if was_ready { model.has_counted(old labels, labels, number, all.size) }

  var link = (labels[label].position >> link_width) & link_bits, trunks = List<Int>()
  spec var done = 0
  while link != 0 {
    invariant if was_ready {
      model.has_counted(old labels, labels, number, done)
        and points_to(model.map, number, link, all, done)
    }

    proof if was_ready { trunk_is_next(model, old labels, number, done) }
    trunk = links.follow(label, link)
    prove if was_ready {
      model.base + trunk == all[done] and all[..done + 1] == all[..done] + [all[done]]
    }

    link = labels[trunk].position >> link_width
    labels[trunk].position = labels[label].count
    labels[label].count += labels[trunk].count
    if link != 0 or not trunks.is_empty() { trunks.push(base + trunk) }
    spec done += 1
  }

  if not trunks.is_empty() { forks.push(trunks) }
}
