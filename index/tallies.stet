// Counts the cells above each label, and gives each label a position in a walk of the forest.
//
// This file splits the map into *bands* of tiles, which work in parallel, and takes them through
// the steps in tallies/:
//
// - scans.stet adds each tile's cells to the labels on its ring, and links each to the next down.
// - passes.stet passes the counts downhill along those links, which links.stet encodes.
// - positions.stet then lays out the positions.
//
// The counts are proved, and the positions are only tested.

part tallies/links, tallies/scans, tallies/passes, tallies/positions
part proofs/links, proofs/scans, proofs/progress, proofs/bands

import masks
import parallel
import ./forest { Cell, Forest }
import ./junctions { Fork, Junction }
import ./pieces { Pieces, an_end }
import ./proofs/parents {
  are_distinct, arrivals, is_linked, is_on_map, is_spanned, label_on, owner, parent, place_of,
}
import ./proofs/sizes { area_size, cell_of, gathered, is_label }
import ./proofs/sites { Site, has_place, place_x, place_y, site_of }
import ./rings { Label, corner_slot, far_corner, slots }

// Few enough labels that the cache lines around them are still there for the next ones down.
const batch_size = 512

// A band's labels are numbered in the 22 bits that a u32 has left beside a link.
const max_band_tiles = 1 << 16

claim (max_band_tiles * slots) << link_width <= 1 << 32

pub data Tallies { labels: List<Label>, junctions: List<Junction> }

// Whether each label that's on the map has the size of its area.
pub spec fn are_counted(labels: [Label], map: Forest) -> Bool {
  labels.size == slots * (map.tiles_across * map.tiles_down) and every label in 0..labels.size {
    if is_label(map, label) and is_on_map(map, label) {
      labels[label].count == area_size(map, cell_of(map, label))
    }
  }
}

// What's been finished in some tiles, whose first label is `base`. Each item of `finished` is a
// label, counted from there, and its link. `leaving` has those that link to another band. `forks`
// has the trunks just above each label that has several.
data Progress {
  model: ProofOnly<Model>,
  base: Int,
  trunk_size: Int,
  ready: List<Int> = [],
  finished: List<Int> = [],
  leaving: List<Int> = [],
  forks: List<List<Int>> = [],
}

fn Progress.new(_forest: Forest, base: Int, _size: Size, trunk_size: Int) -> Progress {
  Progress { model: proof_only(first_model(_forest, base, _size)), base, trunk_size }
}

spec fn Progress.is_right(self, labels: [Label], queue: [Int]) -> Bool {
  @model.base == @base and @model.is_right(labels) and @model.is_queued(queue)
}

// Whether it's right for a band whose tiles before an index have been scanned.
spec fn Progress.is_at(self, forest: Forest, index: Int, labels: [Label]) -> Bool {
  @model.map == forest
    and @model.tiles == index
    and @is_right(labels, @ready)
    and @model.lists_left(@leaving)
}

// `order` is all that the band finished, with each label before the one that it links to.
data Band {
  model: ProofOnly<Model?> = proof_only(none),
  order: List<u32> = [],
  leaving: List<Int> = [],
  roots: List<Root> = [],
  forks: List<List<Int>> = [],
}

spec fn Band.is_right(self, forest: Forest, base: Int, labels: [Label]) -> Bool {
  opaque

  @model is some(model)
    and model.map == forest
    and model.base == base
    and 64 * model.tiles == base + labels.size
    and model.is_right(labels)
    and model.is_queued([])
    and model.lists_left(@leaving)
}

pub fn tally(forest: Forest, trunk_size: Int) -> Tallies {
  proved require forest.is_valid()
  claim are_counted(result.labels, forest)

  var labels = List.filled(forest.tile_count() * slots, Label { position: 0, count: 0 })
  band_size = min(forest.tile_count().ceil_div(8), max_band_tiles) * slots
  var bands = List.filled(labels.size.ceil_div(band_size), Band {})
  links = Links(forest.tiles_across)

  // Each band finishes what it can alone, and then one pass finishes what crossed a border.
  parallel.each_index(bands.size, k => {
    invariant every j in 0..k { bands[j].is_right_in(forest, labels, j, band_size) }
    invariant every i in k * band_size..labels.size { labels[i] == Label { position: 0, count: 0 } }

    edit part = labels.chunk_up_to(k, band_size)
    bands[k] =
      tally_band(forest, links, Progress(forest, k * band_size, part.size, trunk_size), edit part)
  })

  proof bands_join(bands, forest, labels, band_size)
  var rest = Progress { model: proof_only(joined(bands, forest, band_size)), base: 0, trunk_size }
  for k, band in bands {
    invariant rest.is_idle(forest, labels) and rest.model.has_left_from(bands, band_size, k)

    finish_leaving(links, band.leaving, edit labels, edit rest)
  }

  proof all_are_counted(rest.model, labels)

  // The proved work ends here. All that's proved of the rest is that it leaves the counts alone.
  found = place_labels(forest, links, bands, band_size, rest, edit labels)
  Tallies { labels, junctions: found }
}

fn finish_leaving(links: Links, leaving: [Int], edit labels: [Label], edit rest: Progress) {
  spec start = old rest.model

  proved require rest.is_idle(start.map, labels) and links.are_for(start.map.tiles_across)
  proved require are_distinct(leaving) and every label in leaving { start.has_left(label) }
  claim rest.is_idle(start.map, labels)
  claim every label: Int {
    rest.model.has_left(label) == (start.has_left(label) and not leaving.has(label))
  }

  var done = 0
  while done < leaving.size {
    invariant 0 <= done <= leaving.size and rest.is_idle(start.map, labels)
    invariant every label: Int {
      rest.model.has_left(label) == (start.has_left(label) and not leaving[..done].has(label))
    }

    batch = leaving[done..].first_items(batch_size)
    proof batch_is_admitted(rest.model, labels, batch)
    rest.model = proof_only(rest.model.admit(batch))
    rest.ready.extend(batch)
    finish_ready(links, edit labels, edit rest)
    done += batch.size
  }
}

fn tally_band(forest: Forest, links: Links, take progress: Progress, edit labels: [Label]) -> Band {
  spec was_clear = every label in old labels { label == Label { position: 0, count: 0 } }

  proved require progress.model == first_model(forest, progress.base, labels.size)
    and progress.model.has_shape(labels.size)
  proved require progress.ready.is_empty()
    and progress.leaving.is_empty()
    and links.are_for(forest.tiles_across)
    and labels.size > 0
  claim if was_clear { result.is_right(forest, progress.base, labels) }

  (first, end) = (progress.base / slots, (progress.base + labels.size) / slots)
  var band = Band {}
  band.order.reserve_exact(labels.size)
  spec base = progress.base
  proof if was_clear { first_model_is_right(progress.model, labels) }

  // Some of the band's labels are on the rings of earlier tiles.
  for index in max(first - forest.tiles_across - 1, 0)..end {
    invariant progress.base == base and (index < end or progress.ready.is_empty())
    invariant if was_clear { progress.is_at(forest, index, labels) }

    if index + 1 < first and index + forest.tiles_across >= end {
      proof if was_clear { tile_is_skipped(progress.model, labels, progress.ready) }
      progress.model = proof_only(progress.model.scan())
      continue
    }

    scan_tile(forest, index, edit labels, edit progress, edit band.roots)
    if index >= first and (progress.ready.size >= batch_size or index == end - 1) {
      finish_ready(links, edit labels, edit progress)
      for step in progress.finished { band.order.push(u32(step)) }
      progress.finished.clear()
    }
  }

  band.model = proof_only(some(progress.model))
  band.leaving = take progress.leaving
  band.forks = take progress.forks
  band
}
