// Why bands that were counted apart make one right model of the whole map, and why every label has
// its area's size once those that left a band are finished.

part of tallies

spec fn Band.is_right_in(self, map: Forest, labels: [Label], k: Int, size: Int) -> Bool {
  (from, to) = (k * size, min(k * size + size, labels.size))
  0 <= from < to and @is_right(map, from, labels[from..to])
}

spec fn are_right(bands: [Band], map: Forest, labels: [Label], size: Int) -> Bool {
  map.is_valid()
    and size > 0
    and labels.size == 64 * (map.tiles_across * map.tiles_down)
    and labels.size <= bands.size * size
    and every k in 0..bands.size { bands[k].is_right_in(map, labels, k, size) }
}

// The model of the band that a label is in.
spec fn model_for(bands: [Band], map: Forest, size: Int, label: Int) -> Model {
  opaque

  if size > 0 and bands.get(label / size) is some(band) and band.model is some(model) {
    model
  } else {
    first_model(map, 0, 0)
  }
}

spec fn joined(bands: [Band], map: Forest, size: Int) -> Model {
  opaque

  claim result.map == map
    and result.is_whole()
    and result.tiles == map.tiles_across * map.tiles_down
  claim every label: Int {
    if result.has(label) {
      result.node(label) == model_for(bands, map, size, label).node(label)
    }
  }

  tiles = map.tiles_across * map.tiles_down
  Model {
    map,
    base: 0,
    tiles,
    nodes: range_list(0, 64 * tiles).map(label => model_for(bands, map, size, label).node(label)),
  }
}

spec fn Model.is_band_of(self, map: Forest, labels: [Label]) -> Bool {
  end = @base + @nodes.size
  @map == map
    and 0 <= @base
    and end <= labels.size
    and 64 * @tiles == end
    and @is_right(labels[@base..end])
    and @is_queued([])
}

proof fn label_is_in_band(
  bands: [Band],
  map: Forest,
  labels: [Label],
  size: Int,
  label: Int,
  other: Int,
) {
  spec model = model_for(bands, map, size, label)

  require are_right(bands, map, labels, size), is_label(map, label)

  claim model.has(label) and model.is_band_of(map, labels)
  claim 0 <= label / size < bands.size and model.lists_left(bands[label / size].leaving)
  claim if model.has(other) {
    model_for(bands, map, size, other) == model and other / size == label / size
  }

  k = label / size
  unfold bands[k].is_right(map, k * size, labels[k * size..min(k * size + size, labels.size)])
}

// A child that has finished is in its parent's band.
proof fn child_is_alike(
  bands: [Band],
  map: Forest,
  labels: [Label],
  size: Int,
  label: Int,
  child: Int,
) {
  spec (whole, model) = (joined(bands, map, size), model_for(bands, map, size, label))

  require are_right(bands, map, labels, size), is_label(map, label)

  // A lemma's Int can be any size, but the `every` in `is_coherent` only covers 64 bits.
  require Int.min_value() <= child <= Int.max_value()

  claim whole.lists_child(label, child)

  label_is_in_band(bands, map, labels, size, label, child)
  prove model.lists_child(label, child)
  if is_label(map, child) {
    label_is_in_band(bands, map, labels, size, child, label)
    prove if parent(map, child) == label { whole.is_finished(child) == model.is_finished(child) }
  }
}

spec fn Model.is_right_for(self, bands: [Band], labels: [Label], size: Int, label: Int) -> Bool {
  has_value(@map, label, @tiles_for(label), @label(labels, label), @node(label))
    and are_distinct(@node(label).waiting)
    and are_distinct(@node(label).trunks)
    and not @is_ready(label)
    and (@is_finished(label) or @has_chain(labels, label))
    and size > 0
    and 0 <= label / size < bands.size
    and @has_left(label) == bands[label / size].leaving.has(label)
}

proof fn label_is_joined(bands: [Band], map: Forest, labels: [Label], size: Int, label: Int) {
  spec whole = joined(bands, map, size)

  require are_right(bands, map, labels, size), is_label(map, label)

  claim whole.is_right_for(bands, labels, size, label)

  model = model_for(bands, map, size, label)
  label_is_in_band(bands, map, labels, size, label, label)
  own = labels[model.base..model.base + model.nodes.size]
  unfold model.is_coherent()
  unfold model.is_queued([])
  prove model.label(own, label) == whole.label(labels, label) and not model.is_ready(label)
  if not whole.is_finished(label) {
    prove model.has_chain(own, label)
    prove every trunk in model.node(label).trunks {
      model.label(own, trunk) == whole.label(labels, trunk)
    }
  }
}

// Whether the labels that have left are those in the lists of the bands from one on.
spec fn Model.has_left_from(self, bands: [Band], size: Int, first: Int) -> Bool {
  size > 0
    and (every k in max(first, 0)..bands.size {
      are_distinct(bands[k].leaving)
        and every label in bands[k].leaving { @has_left(label) and label / size == k }
    })
    and every label: Int {
      if @has_left(label) {
        max(first, 0) <= label / size < bands.size and bands[label / size].leaving.has(label)
      }
    }
}

proof fn bands_join(bands: [Band], map: Forest, labels: [Label], size: Int) {
  spec whole = joined(bands, map, size)

  require are_right(bands, map, labels, size), labels.size < 1 << 48

  claim whole.is_right(labels) and whole.is_queued([]) and whole.has_left_from(bands, size, 0)

  prove every label: Int {
    if whole.has(label) { whole.is_right_for(bands, labels, size, label) }
  } by {
    if whole.has(label) { label_is_joined(bands, map, labels, size, label) }
  }

  prove every label: Int {
    every child: Int {
      if whole.has(label) { whole.lists_child(label, child) }
    }
  } by {
    if whole.has(label) { child_is_alike(bands, map, labels, size, label, child) }
  }

  prove every label: Int { parent(map, label) == -1 or whole.has(parent(map, label)) } by {
    parents.parent_is_fed(map, label, 0)
  }

  prove every k in 0..bands.size {
    are_distinct(bands[k].leaving)
      and every label in bands[k].leaving { whole.has(label) and label / size == k }
  } by {
    prove bands[k].is_right_in(map, labels, k, size)
  }
}

// The model once some labels that had left are ready again.
spec fn Model.admit(self, batch: [Int]) -> Model {
  opaque

  claim result.map == @map
    and result.base == @base
    and result.tiles == @tiles
    and result.nodes.size == @nodes.size
  claim every label: Int {
    if @has(label) {
      result.node(label)
        == if batch.has(label) { Node { ..@node(label), stage: :open } } else { @node(label) }
    }
  }

  Model {
    ..self,
    nodes: range_list(0, @nodes.size)
      .map(i => if batch.has(@base + i) { Node { ..@nodes[i], stage: :open } } else { @nodes[i] }),
  }
}

proof fn batch_is_admitted(model: Model, labels: [Label], batch: [Int]) {
  spec next = model.admit(batch)

  require model.is_right(labels), model.is_queued([]), model.base == 0
  require are_distinct(batch), every label in batch { model.has_left(label) }

  claim next.is_right(labels) and next.is_queued(batch)
  claim every label: Int {
    next.has_left(label) == (model.has_left(label) and not batch.has(label))
  }

  stages_can_change(model, next, labels)
  prove every label in batch { next.is_ready(label) }
}

// Whether it's for the whole map, with every tile scanned and no label ready.
spec fn Progress.is_idle(self, map: Forest, labels: [Label]) -> Bool {
  @model.map == map
    and @model.is_whole()
    and 64 * @model.tiles == labels.size
    and @ready.is_empty()
    and @is_right(labels, [])
}

proof fn label_is_finished(model: Model, labels: [Label], label: Int) {
  require model.is_right(labels),
    model.is_queued([]),
    model.is_whole(),
    64 * model.tiles == labels.size
  require model.has(label), every other: Int { not model.has_left(other) }
  decreases (1 << 32) - parents.depth_of(model.map, label)
  claim model.is_finished(label)

  if not model.is_finished(label) {
    child = model.node(label).waiting[0]
    prove model.lists_child(label, child)
    parents.parent_is_fed(model.map, child, label)
    label_is_finished(model, labels, child)
  }
}

proof fn all_are_counted(model: Model, labels: [Label]) {
  require model.is_right(labels),
    model.is_queued([]),
    model.is_whole(),
    64 * model.tiles == labels.size
  require every label: Int { not model.has_left(label) }
  claim are_counted(labels, model.map)

  prove every label in 0..labels.size {
    if is_label(model.map, label) and is_on_map(model.map, label) {
      labels[label].count == area_size(model.map, cell_of(model.map, label))
    }
  } by {
    if is_label(model.map, label) { label_is_finished(model, labels, label) }
  }
}
