// Passes counts downhill. A label is *finished* once all those just above it are, and its count is
// then added to the next one's. Trunks are added last, as junctions.stet needs.
//
// That also leaves an offset in each label's position, for positions.stet. The counts are proved,
// but the offsets aren't.

part of tallies

// Finishes the ready labels, and then each one below that was only waiting for those. Descents
// advance side by side, so that none waits for its own last step to reach memory.
fn finish_ready(links: Links, edit labels: [Label], edit progress: Progress) {
  spec start = old progress
  spec was_right =
    start.is_right(old labels, start.ready) and links.are_for(start.model.map.tiles_across)

  claim progress.base == start.base and progress.ready.is_empty()
  claim if was_right {
    progress.is_right(labels, [])
      and progress.model.follows(progress.leaving, start.model, start.leaving)
  }

  var ready = progress.ready.take(), size = ready.size
  while size > 0 {
    invariant if was_right {
      progress.is_right(labels, ready[..size])
        and progress.model.follows(progress.leaving, start.model, start.leaving)
    }

    var next_size = 0
    for i in 0..size {
      spec queue = ready[i..size] + ready[..next_size]

      invariant if was_right {
        progress.is_right(labels, queue)
          and progress.model.follows(progress.leaving, start.model, start.leaving)
      }

      below = finish(links, ready[i], edit labels, edit progress, proof_only(queue)) else continue
      ready[next_size] = below
      next_size += Int(labels[below].position & (waiting_bits | scanned) == scanned)
    }

    size = next_size
  }

  ready.clear()
  progress.ready = ready
}

// Finishes the first label in the queue, and returns the next one down, if that's in the band.
inline fn finish(
  links: Links,
  label: Int,
  edit labels: [Label],
  edit progress: Progress,
  queue: ProofOnly<List<Int>>,
) -> Int? {
  spec start = old progress
  spec was_right = start.is_right(old labels, queue)
    and links.are_for(start.model.map.tiles_across)
    and queue.first() == label

  claim progress.base == start.base
  claim if was_right {
    progress.model.follows(progress.leaving, start.model, start.leaving)
  }

  claim if was_right {
    if result is some(below) and 0 <= below < labels.size and is_due(labels[below].position) {
      progress.is_right(labels, queue[1..] + [below])
    } else {
      progress.is_right(labels, queue[1..])
    }
  }

  spec (model, number) = (start.model, start.base + label)
  proof if was_right {
    first_is_ready(model, labels, queue)
    none_is_counted(model, labels, number)
  }

  word = labels[label].position
  link = word & link_bits
  below = links.follow(label, link)
  prove if was_right {
    parent(model.map, number) == if link == 0 { -1 } else { model.base + below }
  }

  if link != 0 and not 0 <= below < labels.size {
    proof if was_right { first_leaves(model, labels, queue, start.leaving) }
    progress.model = proof_only(model.leave(number))
    progress.leaving.push(progress.base + label)
    return none
  }

  if (word >> link_width) & link_bits != 0 {
    count_trunks(links, label, edit labels, progress.base, edit progress.forks, progress.model)
  }

  spec counted = labels
  is_trunk = labels[label].count >= progress.trunk_size
  progress.model = proof_only(model.finish(number, is_trunk))
  if link != 0 {
    pass_down(label, below, link, is_trunk, edit labels)
    progress.finished.push(label << link_width | Int(link))
  }

  proof if was_right {
    first_finishes(model, old labels, counted, labels, queue, is_trunk, start.leaving)
  }

  if link == 0 { none } else { below }
}

// Adds a label's count to the next one's, or lists it there if it's a trunk.
inline fn pass_down(label: Int, below: Int, link: u32, is_trunk: Bool, edit labels: [Label]) {
  claim if label != below and 64 <= link < 640 {
    is_passed(old labels, labels, label, below, link, is_trunk)
  }

  if not is_trunk {
    // A label's own cell comes first in its range, but isn't counted until its tile is scanned.
    labels[label].position = labels[below].count + u32(labels[below].position & scanned == 0)
    labels[below].count += labels[label].count
  } else {
    labels[label].position = labels[below].position & (link_bits << link_width)
    labels[below].position =
      (labels[below].position ^ labels[label].position) | (link_back(label, link) << link_width)
  }

  labels[below].position -= one_waiting
}

// Gives offsets to the trunks just above a label, and adds their counts to its own.
inline fn count_trunks(
  links: Links,
  label: Int,
  edit labels: [Label],
  base: Int,
  edit forks: List<List<Int>>,
  model: ProofOnly<Model>,
) {
  spec number = model.base + label
  spec all = model.node(number).trunks
  spec was_ready =
    model.is_right(old labels) and model.is_ready(number) and links.are_for(model.map.tiles_across)

  claim if was_ready { model.has_counted(old labels, labels, number, all.size) }

  var link = (labels[label].position >> link_width) & link_bits, trunks = List<Int>()
  spec var done = 0
  while link != 0 {
    invariant if was_ready {
      model.has_counted(old labels, labels, number, done)
        and points_to(model.map, number, link, all, done)
    }

    proof if was_ready { trunk_is_next(model, old labels, number, done) }
    trunk = links.follow(label, link)
    prove if was_ready {
      model.base + trunk == all[done] and all[..done + 1] == all[..done] + [all[done]]
    }

    link = labels[trunk].position >> link_width
    labels[trunk].position = labels[label].count
    labels[label].count += labels[trunk].count
    if link != 0 or not trunks.is_empty() { trunks.push(base + trunk) }
    spec done += 1
  }

  if not trunks.is_empty() { forks.push(trunks) }
}
