// Why scanning a tile adds just its own share to each label on its ring, and queues those that are
// then ready. progress.stet has the model that this keeps right.

part of tallies

// What a tile adds to the word at a place, for the links from its ring's first places.
spec fn word_for(site: Site, place: Int, count: Int) -> Int {
  opaque

  claim count > 0 or place < 0 or result == 0

  link = if place < count and is_linked(site, place) {
    link_of(place, site.leads_to(place))
  } else {
    0
  }

  link + one_waiting * arrivals(site, place, count).size
}

proof fn words_grow(site: Site, from: Int) {
  require from >= 0
  claim every place in 0..128 {
    word_for(site, place, from + 1)
      == word_for(site, place, from)
        + if not is_linked(site, from) {
          0
        } else {
          (if place == from { link_of(from, site.leads_to(from)) } else { 0 })
            + if place == site.leads_to(from) { one_waiting } else { 0 }
        }
  }
}

proof fn words_stay(site: Site, from: Int, to: Int) {
  require 0 <= from <= to, every place in from..to { not is_linked(site, place) }
  decreases to - from
  claim every place in 0..128 { word_for(site, place, to) == word_for(site, place, from) }

  if to > from { words_stay(site, from, to - 1) }
}

// What `add_to_ring` adds to the label that's some way after the tile's first.
spec fn share_of(values: [u32; 128], across: Int, ahead: Int) -> Int {
  south = ahead - 64 * across - 31
  (if 0 <= ahead < far_corner or 64 <= ahead < 96 { Int(values[ahead]) } else { 0 })
    + (if 0 <= south < 32 { Int(values[96 + south]) } else { 0 })
    + if south == 64 { Int(values[far_corner]) } else { 0 }
}

// Past the map's edge, a ring's places wrap around to other labels, but they have nothing to add.
proof fn share_is_at_place(values: [u32; 128], site: Site, label: Int) {
  spec (place, ahead) = (place_of(site, label), label - 64 * site.index())

  require site.is_valid(), every other in 0..128 { is_spanned(site, other) or values[other] == 0 }

  claim share_of(values, site.map.tiles_across, ahead)
    == if place >= 0 { Int(values[place]) } else { 0 }

  parents.place_has_label(site, ahead)
  parents.place_has_label(site, ahead - 64 * site.map.tiles_across + 65)
  parents.place_has_label(site, far_corner)
}

spec fn Model.site(self) -> Site { site_of(@map, @tiles) }

spec fn Model.arrivals_at(self, label: Int) -> [Int] {
  arrivals(@site(), place_of(@site(), label), 128)
}

// The model after one more tile.
spec fn Model.scan(self) -> Model {
  opaque

  claim result.map == @map
    and result.base == @base
    and result.tiles == @tiles + 1
    and result.nodes.size == @nodes.size
  claim every label: Int {
    if @has(label) {
      result.node(label)
        == Node { ..@node(label), waiting: @node(label).waiting + @arrivals_at(label) }
    }
  }

  nodes = range_list(0, @nodes.size)
    .map(i => Node { ..@nodes[i], waiting: @nodes[i].waiting + @arrivals_at(@base + i) })
  Model { ..self, tiles: @tiles + 1, nodes }
}

// Whether a label has been given what the next tile has for it.
spec fn Model.is_added(self, label: Int, before: Label, after: Label) -> Bool {
  place = place_of(@site(), label)
  word = before.position + if place >= 0 { word_for(@site(), place, 128) } else { 0 }
  (word >= scanned or after.position == word + if label / 64 == @tiles { scanned } else { 0 })
    and (label / 64 == @tiles or after.position == word)
    and (not is_on_map(@map, label)
      or after.count == before.count + @site().piece_size(place, 1024))
}

spec fn Model.are_added(self, before: [Label], after: [Label]) -> Bool {
  after.size == before.size and every label: Int {
    if @has(label) {
      @is_added(label, @label(before, label), @label(after, label))
    }
  }
}

spec fn Model.can_scan(self, labels: [Label]) -> Bool {
  @is_right(labels) and @tiles < @map.tiles_across * @map.tiles_down
}

proof fn scan_keeps_value(model: Model, before: [Label], after: [Label], label: Int) {
  spec (map, site, next) = (model.map, model.site(), model.scan())

  require model.can_scan(before), model.are_added(before, after), model.has(label)

  claim has_value(map, label, next.tiles_for(label), model.label(after, label), next.node(label))
  claim if label / 64 < model.tiles {
    next.node(label) == model.node(label)
      and model.label(after, label).position == model.label(before, label).position
  }

  claim if label / 64 >= model.tiles {
    next.node(label).stage is :open
      and has_fields(
        map,
        label,
        model.tiles + 1,
        model.label(after, label).position,
        next.node(label),
      )
  }

  place = place_of(site, label)
  prove model.is_added(label, model.label(before, label), model.label(after, label))
  parents.label_has_place(site, label)
  parents.arrivals_are_children(site, label)
  parents.none_lands_outside(site, -1, 1024)
  unfold has_value(
    map,
    label,
    model.tiles_for(label),
    model.label(before, label),
    model.node(label),
  )
  if label / 64 >= model.tiles {
    parents.owner_links(site, label)
    parents.piece_is_direct(site, label)
    if is_on_map(map, label) {
      sizes.tile_is_gathered(map, cell_of(map, label), model.tiles, model.node(label).taken)
    }

    if is_linked(site, place) { link_joins_places(site, place, site.leads_to(place)) }
    prove next.node(label).waiting.size <= 128 * rings_in(map, label, model.tiles + 1)
    prove has_fields(
      map,
      label,
      model.tiles + 1,
      model.label(after, label).position,
      next.node(label),
    )
  }
}

proof fn scan_keeps_lists(model: Model, labels: [Label]) {
  spec next = model.scan()

  require model.can_scan(labels)

  claim next.is_coherent()

  prove every label: Int { next.is_finished(label) == model.is_finished(label) }
  prove every label: Int {
    every child: Int {
      if model.has(label) { next.lists_child(label, child) }
    }
  } by {
    if model.has(label) {
      prove model.lists_child(label, child)
      parents.arrivals_are_children(model.site(), label)
      parents.owner_is_near(model.map, child)
      if model.has(child) {
        unfold has_value(
          model.map,
          child,
          model.tiles_for(child),
          model.label(labels, child),
          model.node(child),
        )
      }
    }
  }

  prove every label: Int {
    if model.has(label) { are_distinct(next.node(label).waiting) }
  } by {
    if model.has(label) {
      parents.arrivals_are_children(model.site(), label)
      unfold has_value(
        model.map,
        label,
        model.tiles_for(label),
        model.label(labels, label),
        model.node(label),
      )
      prove every child in model.arrivals_at(label) {
        not model.node(label).waiting.has(child)
      } by {
        prove model.lists_child(label, child)
      }
    }
  }
}

proof fn scan_is_right(model: Model, before: [Label], after: [Label]) {
  spec next = model.scan()

  require model.can_scan(before), model.are_added(before, after)

  claim next.is_right(after)
  claim every label: Int { next.has_left(label) == model.has_left(label) }
  claim every label: Int {
    if model.has(label) and label / 64 == model.tiles {
      not model.is_ready(label)
        and next.is_ready(label) == (model.label(after, label).position / one_waiting % 1024 == 0)
    } else {
      next.is_ready(label) == model.is_ready(label)
    }
  }

  prove every label: Int {
    if model.has(label) {
      has_value(
        model.map,
        label,
        next.tiles_for(label),
        model.label(after, label),
        next.node(label),
      )
    }
  } by {
    if model.has(label) { scan_keeps_value(model, before, after, label) }
  }

  scan_keeps_lists(model, before)
  prove every label: Int {
    if model.has(label) and not next.is_finished(label) { next.has_chain(after, label) }
  } by {
    if model.has(label) and not next.is_finished(label) {
      prove model.has_chain(before, label)
      prove every trunk in model.node(label).trunks {
        model.label(after, trunk).position == model.label(before, trunk).position
      } by {
        prove model.lists_child(label, trunk)
        scan_keeps_value(model, before, after, trunk)
      }
    }
  }
}

// A tile whose ring has none of the band's labels needn't be looked at.
proof fn tile_is_skipped(model: Model, labels: [Label], queue: [Int]) {
  spec next = model.scan()

  require model.can_scan(labels), model.is_queued(queue)
  require model.tiles + 1 < model.base / 64,
    model.tiles + model.map.tiles_across >= (model.base + labels.size) / 64

  claim next.is_right(labels) and next.is_queued(queue)
  claim every label: Int { next.has_left(label) == model.has_left(label) }

  parents.none_lands_outside(model.site(), -1, 1024)
  prove every label: Int {
    if model.has(label) { place_of(model.site(), label) == -1 }
  } by {
    parents.label_has_place(model.site(), label)
  }

  scan_is_right(model, labels, labels)
}

// Whether the labels have had a tile's sizes and words added, by their places.
spec fn Model.has_shares(
  self,
  before: [Label],
  after: [Label],
  sizes: [u32; 128],
  words: [u32; 128],
) -> Bool {
  at = 64 * @tiles - @base
  after.size == before.size and every i in 0..after.size {
    word = before[i].position + share_of(words, @map.tiles_across, i - at)
    after[i].position == (if at <= i < at + 64 { word | scanned } else { word })
      and (not is_on_map(@map, @base + i)
        or after[i].count == before[i].count + share_of(sizes, @map.tiles_across, i - at))
  }
}

proof fn shares_are_added(
  model: Model,
  before: [Label],
  after: [Label],
  counts: [u32; 128],
  words: [u32; 128],
) {
  spec site = model.site()

  require model.can_scan(before), model.has_shares(before, after, counts, words)
  require every place in 0..128 {
    counts[place] == site.piece_size(place, 1024) and words[place] == word_for(site, place, 128)
  }

  claim model.are_added(before, after)

  prove every place in 0..128 {
    is_spanned(site, place) or (counts[place] == 0 and words[place] == 0)
  } by {
    parents.arrivals_are_linked(site, place, 128)
    parents.linked_is_spanned(site, place)
  }

  parents.none_lands_outside(site, -1, 1024)
  prove every label: Int {
    if model.has(label) {
      model.is_added(label, model.label(before, label), model.label(after, label))
    }
  } by {
    share_is_at_place(counts, site, label)
    share_is_at_place(words, site, label)
  }
}

// Whether a queue has grown by the slots that are in a set.
spec fn adds_slots(before: [Int], after: [Int], at: Int, set: u64) -> Bool {
  (every i in after { before.has(i) or has_bit(set, i - at) })
    and (every i in before { after.has(i) })
    and (every k in 0..64 {
      if has_bit(set, k) { after.has(at + k) }
    })
    and (not are_distinct(before)
      or (any i in before { has_bit(set, i - at) })
      or are_distinct(after))
}

proof fn scan_is_queued(
  model: Model,
  before: [Label],
  after: [Label],
  queue: [Int],
  longer: [Int],
  ready: u64,
) {
  spec at = 64 * model.tiles - model.base

  require model.can_scan(before),
    model.are_added(before, after),
    model.is_queued(queue),
    adds_slots(queue, longer, at, ready)
  require at < after.size
  require every k in 0..64 {
    has_bit(ready, k) == (at >= 0 and k < 63 and after[at + k].position / one_waiting % 1024 == 0)
  }

  claim model.scan().is_queued(longer)

  scan_is_right(model, before, after)
}

proof fn first_model_is_right(model: Model, labels: [Label]) {
  spec map = model.map

  require model == first_model(map, model.base, labels.size), model.has_shape(labels.size)
  require every label in labels { label == Label { position: 0, count: 0 } }

  claim model.is_right(labels) and model.is_queued([]) and model.lists_left([])

  prove every label: Int {
    if model.has(label) {
      has_value(map, label, model.tiles_for(label), model.label(labels, label), model.node(label))
    }
  } by {
    if model.has(label) and is_on_map(map, label) {
      parents.nothing_comes_early(map, label, model.tiles)
    }
  }

  prove every label: Int {
    every child: Int {
      if model.has(label) { model.lists_child(label, child) }
    }
  } by {
    parents.owner_is_near(map, child)
  }
}
