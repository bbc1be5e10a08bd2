// Gives each label its position, once the counts are known.
//
// A label takes up as many positions as it has cells above it, starting at its own, and the labels
// above it get ranges inside that one. Counting leaves each label with its *offset* in the next
// one's range, which is what that one had counted so far. The trees are laid end to end, and the
// offsets are then added up, going uphill.
//
// The positions and the junctions are only tested, by tallies.tests and tests/ranges.stet. The
// claims here just say that this code doesn't disturb the counts.

part of tallies

// A label with no other below it. `tree` is the number of the cell where its descent ends.
data Root { tree: Int, label: Int }

// Adds the tile's own labels that are ends, and then those that lead to an end inside it.
fn add_roots(
  forest: Forest,
  index: Int,
  ends: u64,
  ending: rings.Places,
  edit labels: [Label],
  edit roots: List<Root>,
) {
  proved require forest.is_valid()
    and 0 <= index < forest.tiles_across * forest.tiles_down
    and labels.size == slots
  claim keeps_labels(forest, index, old labels, labels)

  (origin, first) = (forest.origin(index), roots.size)
  for half, places in [ends | ending[0], ending[1]] {
    invariant keeps_labels(forest, index, old labels, labels)

    var left = places
    while left != 0 {
      place = 64 * half + masks.first_set_bit(left)
      left = masks.clear_first_set_bit(left)
      (x, y) = rings.cell_at(place)
      cell = Cell { x: origin.x + x, y: origin.y + y }
      if not forest.has(cell) {
        proof parents.place_has_label(site_of(forest, index), place)
        labels[place].count = 0
        continue
      }

      end = rings.land(forest, forest.step(cell))
      roots.push(Root { tree: forest.number_of(end), label: rings.label_of(forest, cell) })
    }
  }

  roots[first..].sort_by(root => root.tree)
}

// Turns the offsets into positions, and returns the junctions.
fn place_labels(
  forest: Forest,
  links: Links,
  take bands: List<Band>,
  band_size: Int,
  take rest: Progress,
  edit labels: [Label],
) -> List<Junction> {
  claim has_same_counts(old labels, labels)

  var found = place_roots(bands, rest.trunk_size, edit labels, edit rest.forks)
  for edit band in bands { rest.forks.append(band.forks.take()) }
  forks = parallel.map(rest.forks, trunks => Fork(forest, trunks))
  for i, fork in forks {
    _ = lay_out(fork.trunks, labels[rest.forks[i][0]].position, edit labels)
  }

  for step in reverse rest.finished { add_offset(links, step, edit labels) }
  labels.parallel_chunks(band_size, (start, edit part) => {
    for step in reverse bands[start / band_size].order { add_offset(links, step, edit part) }
  })

  for fork in forks { fork.add_junctions(labels, edit found) }
  found
}

// Lays the trees end to end, and returns borders between them. One after each trunk's worth of
// positions is enough, as a small tree's descents are short.
fn place_roots(
  bands: [Band],
  trunk_size: Int,
  edit labels: [Label],
  edit forks: List<List<Int>>,
) -> List<Junction> {
  claim has_same_counts(old labels, labels)

  var borders = List<Junction>(), position: u32 = 0, last_border: u32 = 0, trunks = List<Int>()
  for band in bands {
    for i, root in band.roots {
      if labels[root.label].count < trunk_size {
        position = lay_out([root.label], position, edit labels)
      } else {
        trunks.push(root.label)
      }

      if band.roots.get(i + 1)?.tree == root.tree { continue }
      position = lay_out(trunks, position, edit labels)
      if trunks.size > 1 { forks.push(trunks) }
      trunks.clear()
      if position - last_border >= trunk_size {
        borders.push(junctions.border_at(position))
        last_border = position
      }
    }
  }

  borders
}

// Puts the labels' ranges one after another, and returns where they end.
fn lay_out(order: [Int], start: u32, edit labels: [Label]) -> u32 {
  claim has_same_counts(old labels, labels)

  var position = start
  for label in order {
    labels[label].position = position
    position += labels[label].count
  }

  position
}

inline fn add_offset(links: Links, step: Int, edit labels: [Label]) {
  claim has_same_counts(old labels, labels)

  label = step >> link_width
  labels[label].position += labels[links.follow(label, u32(step & Int(link_bits)))].position
}

spec fn has_same_counts(before: [Label], after: [Label]) -> Bool {
  after.size == before.size and every i in 0..after.size { after[i].count == before[i].count }
}

// Whether a tile's labels are the same, apart from the counts of those that are off the map.
spec fn keeps_labels(map: Forest, tile: Int, before: [Label], after: [Label]) -> Bool {
  after.size == before.size and every slot in 0..after.size {
    after[slot].position == before[slot].position
      and (after[slot].count == before[slot].count or not is_on_map(map, 64 * tile + slot))
  }
}
