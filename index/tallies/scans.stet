// Scans a tile. Each label on its ring gets the tile's cells that drain straight to it, a link to
// the next label down, and the number of labels that it has to wait for.

part of tallies

// Adds a tile's pieces and links to its ring, and queues its own labels that wait for none.
inline fn scan_tile(
  forest: Forest,
  index: Int,
  edit labels: [Label],
  edit progress: Progress,
  edit roots: List<Root>,
) {
  spec was_right = (old progress).is_at(forest, index, old labels)
    and slots * index < old progress.base + old labels.size

  proved require forest.is_valid() and 0 <= index < forest.tiles_across * forest.tiles_down
  claim progress.base == old progress.base
    and if was_right { progress.is_at(forest, index + 1, labels) }

  spec (model, queue) = (progress.model, progress.ready)
  ring = rings.ring_ways(forest, index)
  found = pieces.pieces_of(forest, index, ring)
  words = links_of(found, proof_only(site_of(forest, index)))
  at = index * slots - progress.base
  add_to_ring(found.sizes, words, at, forest.tiles_across, edit labels)
  var ready: u64 = 0
  if at >= 0 {
    // No later tile has this one's labels on its ring.
    edit own = labels[at..][..slots]
    for edit label in own { label.position |= scanned }
    ready = masks.bitmask_x64(slot => own[slot].position & waiting_bits == 0) & rings.own_places
    ends = ~(ring.east[0] | ring.west[0] | ring.south[0] | ring.north[0]) & rings.own_places
    if ends | found.ending[0] | found.ending[1] != 0 {
      add_roots(forest, index, ends, found.ending, edit own, edit roots)
    }
  }

  add_slots(at, ready, edit progress.ready)
  progress.model = proof_only(model.scan())
  proof if was_right {
    shares_are_added(model, old labels, labels, found.sizes, words)
    scan_is_right(model, old labels, labels)
    scan_is_queued(model, old labels, labels, queue, progress.ready, ready)
  }
}

inline fn add_slots(at: Int, set: u64, edit queue: List<Int>) {
  claim adds_slots(old queue, queue, at, set)

  var left = set
  while left != 0 {
    invariant left & ~set == 0 and adds_slots(old queue, queue, at, set & ~left)

    spec before = left
    queue.push(at + masks.first_set_bit(left))
    left = masks.clear_first_set_bit(left)
    prove every k in 0..64 {
      has_bit(set & ~left, k) == (has_bit(set & ~before, k) or k == masks.first_set_bit(before))
    }
  }
}

// Returns what a tile adds to the word of each label on its ring.
inline fn links_of(found: Pieces, site: ProofOnly<Site>) -> [u32; 128] {
  proved require site.is_valid() and found.are_of(site)
  claim every place in 0..128 { result[place] == word_for(site, place, 128) }

  var words = [u32(0); 128]
  for half in 0..2 {
    invariant every place in 0..128 { words[place] == word_for(site, place, 64 * half) }

    var starts = found.starts[half] & ~found.ending[half]
    spec var done = 64 * half
    while starts != 0 {
      invariant 64 * half <= done <= 64 * half + 64
      invariant every k in 0..64 {
        has_bit(starts, k) == (64 * half + k >= done and is_linked(site, 64 * half + k))
      }

      invariant every place in 0..128 { words[place] == word_for(site, place, done) }

      from = 64 * half + masks.first_set_bit(starts)
      proof {
        words_stay(site, done, from)
        words_grow(site, from)
      }

      starts = masks.clear_first_set_bit(starts)
      prove found.follows(site, from)
      to = Int(found.leads_to[from])
      words[from] += link_between(from, to)
      words[to] += one_waiting
      spec done = from + 1
    }

    proof words_stay(site, done, 64 * half + 64)
  }

  words
}

// Adds to each label on a ring that's in the band. The ring's own tile begins at index `at` there.
simd fn add_to_ring(
  sizes: [u32; 128],
  words: [u32; 128],
  at: Int,
  tiles_across: Int,
  edit labels: [Label],
) {
  claim every i in 0..labels.size {
    if at % slots == 0 and labels.size % slots == 0 {
      labels[i].position == (old labels)[i].position + share_of(words, tiles_across, i - at)
        and labels[i].count == (old labels)[i].count + share_of(sizes, tiles_across, i - at)
    }
  }

  below = at + tiles_across * slots + corner_slot
  add_side(sizes[..far_corner], words[..far_corner], at, edit labels)
  add_side(sizes[64..96], words[64..96], at + slots, edit labels)
  add_side(sizes[96..], words[96..], below, edit labels)
  add_side(sizes[far_corner..64], words[far_corner..64], below + slots, edit labels)
}

inline fn add_side(sizes: [u32], words: [u32], at: Int, edit labels: [Label]) {
  claim every i in 0..labels.size {
    if 0 <= at <= i < at + sizes.size {
      i - at < words.size
        and labels[i].position == (old labels)[i].position + words[i - at]
        and labels[i].count == (old labels)[i].count + sizes[i - at]
    } else {
      labels[i] == (old labels)[i]
    }
  }

  if not 0 <= at < labels.size { return }
  for k, edit label in labels[at..][..sizes.size] {
    label = Label { position: label.position + words[k], count: label.count + sizes[k] }
  }
}
