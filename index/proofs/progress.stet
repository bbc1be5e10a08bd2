// A model of the labels while they're counted, and why finishing one keeps it right. The model says
// what each label's word stands for, and which cells its count has so far.

part of tallies

// A label has `left` if it's ready, but its parent is in another band.
spec type Stage = open | left | finished

// A label's children that have been linked to it. Those that have finished are either `trunks`,
// latest first, or `taken` into its count.
spec data Node {
  stage: Stage = :open,
  waiting: List<Int> = [],
  trunks: List<Int> = [],
  taken: List<Int> = [],
}

// What the words of the labels from `base` stand for, once the first `tiles` have been scanned.
spec data Model { map: Forest, base: Int, tiles: Int, nodes: List<Node> }

spec fn first_model(map: Forest, base: Int, size: Int) -> Model {
  Model {
    map,
    base,
    tiles: max(base / 64 - map.tiles_across - 1, 0),
    nodes: range_list(0, size).map(_ => Node {}),
  }
}

spec fn Model.has(self, label: Int) -> Bool {
  @base <= label < @base + @nodes.size and label % 64 < 63
}

spec fn Model.node(self, label: Int) -> Node { @nodes.get(label - @base) else Node {} }

spec fn Model.is_finished(self, label: Int) -> Bool {
  @has(label) and @node(label).stage is :finished
}

spec fn Model.has_left(self, label: Int) -> Bool { @has(label) and @node(label).stage is :left }
spec fn Model.tiles_for(self, label: Int) -> Int { min(@tiles, label / 64 + 1) }

spec fn Model.is_ready(self, label: Int) -> Bool {
  @has(label)
    and @node(label).stage is :open
    and label / 64 < @tiles
    and @node(label).waiting.size == 0
}

spec fn Model.label(self, labels: [Label], label: Int) -> Label {
  labels.get(label - @base) else Label { position: 0, count: 0 }
}

spec fn points_to(map: Forest, label: Int, link: Int, trunks: [Int], i: Int) -> Bool {
  if 0 <= i < trunks.size { is_link(map, label, link, trunks[i]) } else { link == 0 }
}

// How many of a label's four rings are those of the first tiles.
spec fn rings_in(map: Forest, label: Int, tiles: Int) -> Int {
  (own, above) = (label / 64, label / 64 - map.tiles_across)
  Int(own < tiles) + Int(own - 1 < tiles) + Int(above < tiles) + Int(above - 1 < tiles)
}

spec fn has_fields(map: Forest, label: Int, tiles: Int, word: u32, node: Node) -> Bool {
  (link, below) = (word % 1024, parent(map, label))
  (if below != -1 and owner(map, label) < tiles {
    is_link(map, label, link, below)
  } else {
    link == 0
  })
    and points_to(map, label, word / 1024 % 1024, node.trunks, 0)
    and word / one_waiting == node.waiting.size + 1024 * Int(label / 64 < tiles)
    and node.waiting.size <= 128 * rings_in(map, label, tiles)
    and every child in node.waiting { is_label(map, child) }
}

spec fn has_value(map: Forest, label: Int, tiles: Int, value: Label, node: Node) -> Bool {
  opaque

  cell = cell_of(map, label)
  if node.stage is not :open and (node.waiting.size > 0 or tiles <= label / 64) { return false }
  if node.stage is :finished {
    return not is_on_map(map, label) or value.count == area_size(map, cell)
  }

  has_fields(map, label, tiles, value.position, node)
    and (not is_on_map(map, label) or value.count == gathered(map, cell, tiles, node.taken))
}

spec fn Model.has_values(self, labels: [Label]) -> Bool {
  every label: Int {
    if @has(label) {
      has_value(@map, label, @tiles_for(label), @label(labels, label), @node(label))
    }
  }
}

// Whether a label's node has another label in the right list, or in none.
spec fn Model.lists_child(self, label: Int, child: Int) -> Bool {
  (node, is_child) = (@node(label), parent(@map, child) == label)
  if node.stage is :finished { return not is_child or @is_finished(child) }
  node.waiting.has(child)
      == (is_child and owner(@map, child) < @tiles_for(label) and not @is_finished(child))
    and Int(node.trunks.has(child)) + Int(node.taken.has(child))
      == Int(is_child and @is_finished(child))
}

spec fn Model.is_coherent(self) -> Bool {
  opaque

  (every label: Int {
    if @has(label) {
      are_distinct(@node(label).waiting) and are_distinct(@node(label).trunks)
    }
  })
    and (every label: Int {
      every child: Int {
        if @has(label) { @lists_child(label, child) }
      }
    })
    and every label: Int {
      if @is_finished(label) { parent(@map, label) == -1 or @has(parent(@map, label)) }
    }
}

// Whether each of a label's trunks links to the one before it.
spec fn Model.has_chain(self, labels: [Label], label: Int) -> Bool {
  trunks = @node(label).trunks
  every i in 0..trunks.size {
    points_to(@map, label, @label(labels, trunks[i]).position / 1024, trunks, i + 1)
  }
}

spec fn Model.has_chains(self, labels: [Label]) -> Bool {
  opaque

  every label: Int {
    if @has(label) and not @is_finished(label) { @has_chain(labels, label) }
  }
}

spec fn Model.has_shape(self, size: Int) -> Bool {
  @map.is_valid()
    and @nodes.size == size
    and @base >= 0
    and @base % 64 == 0
    and size % 64 == 0
    and @tiles >= 0
    and @base + size <= 64 * (@map.tiles_across * @map.tiles_down) < 1 << 48
}

spec fn Model.is_right(self, labels: [Label]) -> Bool {
  @has_shape(labels.size) and @has_values(labels) and @is_coherent() and @has_chains(labels)
}

// Whether a list has each ready label once, counting from the base.
spec fn Model.is_queued(self, queue: [Int]) -> Bool {
  opaque

  are_distinct(queue) and (every i in queue { @is_ready(@base + i) }) and every label: Int {
    if @is_ready(label) { queue.has(label - @base) }
  }
}

spec fn Model.lists_left(self, leaving: [Int]) -> Bool {
  are_distinct(leaving) and (every label in leaving { @has_left(label) }) and every label: Int {
    if @has_left(label) { leaving.has(label) }
  }
}

spec fn Model.is_whole(self) -> Bool {
  @base == 0 and @nodes.size == 64 * (@map.tiles_across * @map.tiles_down)
}

// Whether only ready labels have moved on since an earlier model, and any that left were noted.
spec fn Model.follows(self, leaving: [Int], before: Model, left_before: [Int]) -> Bool {
  @map == before.map
    and @base == before.base
    and @tiles == before.tiles
    and @nodes.size == before.nodes.size
    and (not before.lists_left(left_before) or @lists_left(leaving))
    and (not @is_whole() or every label: Int { @has_left(label) == before.has_left(label) })
}

spec fn Model.with_node(self, label: Int, node: Node) -> Model {
  opaque

  claim result.map == @map
    and result.base == @base
    and result.tiles == @tiles
    and result.nodes.size == @nodes.size
  claim every other: Int {
    result.node(other) == if other == label and @has(label) { node } else { @node(other) }
  }

  if @has(label) {
    Model { ..self, nodes: @nodes.with_item_at(label - @base, node) }
  } else {
    self
  }
}

spec fn Model.leave(self, label: Int) -> Model {
  @with_node(label, Node { ..@node(label), stage: :left })
}

spec fn without(labels: [Int], label: Int) -> [Int] {
  opaque

  claim every other in result { labels.has(other) }
  claim if are_distinct(labels) and labels.has(label) {
    are_distinct(result)
      and result.size == labels.size - 1
      and every other: Int { result.has(other) == (other != label and labels.has(other)) }
  }

  if labels.find(label) is some(i) { labels.without(i) } else { labels }
}

spec fn Node.with_finished(self, child: Int, is_trunk: Bool) -> Node {
  waiting = without(@waiting, child)
  if is_trunk {
    Node { ..self, waiting, trunks: [child] + @trunks }
  } else {
    Node { ..self, waiting, taken: @taken + [child] }
  }
}

spec fn Model.finish(self, label: Int, is_trunk: Bool) -> Model {
  below = parent(@map, label)
  @with_node(label, Node { stage: :finished })
    .with_node(below, @node(below).with_finished(label, is_trunk))
}

// What's known of the first label in the queue, and of its parent.
proof fn first_is_ready(model: Model, labels: [Label], queue: [Int]) {
  spec label = model.base + queue[0]
  spec (map, below) = (model.map, parent(model.map, label))

  require queue.size > 0, model.is_right(labels), model.is_queued(queue)

  claim model.is_ready(label)
    and has_fields(
      map,
      label,
      label / 64 + 1,
      model.label(labels, label).position,
      model.node(label),
    )
  claim below == -1 or (is_label(map, below) and below != label and owner(map, label) <= label / 64)
  claim if model.has(below) {
    model.node(below).stage is :open
      and model.node(below).waiting.has(label)
      and are_distinct(model.node(below).waiting)
      and has_fields(
        map,
        below,
        model.tiles_for(below),
        model.label(labels, below).position,
        model.node(below),
      )
  }

  parents.parent_is_fed(map, label, below)
  parents.owner_is_near(map, label)
  if model.has(below) { prove model.lists_child(below, label) }
}

proof fn first_leaves(model: Model, labels: [Label], queue: [Int], leaving: [Int]) {
  spec label = model.base + queue[0]
  spec after = model.leave(label)

  require queue.size > 0, model.is_right(labels), model.is_queued(queue)
  require parent(model.map, label) != -1, not model.has(parent(model.map, label))

  claim after.is_right(labels)
    and after.is_queued(queue[1..])
    and after.follows(leaving + [label], model, leaving)

  first_is_ready(model, labels, queue)
  unfold model.is_queued(queue)
  stages_can_change(model, after, labels)
  prove after.is_queued(queue[1..])
}

// Whether the only change is to which labels count as having left.
spec fn Model.is_restaged(self, before: Model) -> Bool {
  @map == before.map
    and @base == before.base
    and @tiles == before.tiles
    and @nodes.size == before.nodes.size
    and every label: Int {
      if @has(label) and @node(label) != before.node(label) {
        (before.is_ready(label) or before.has_left(label))
          and not @is_finished(label)
          and @node(label) == Node { ..before.node(label), stage: @node(label).stage }
      }
    }
}

proof fn stages_can_change(before: Model, after: Model, labels: [Label]) {
  require before.is_right(labels), after.is_restaged(before)
  claim after.is_right(labels)

  prove every label: Int { after.is_finished(label) == before.is_finished(label) }
  prove after.is_coherent()
  prove after.has_chains(labels)
}

// Whether a label's first trunks have been added to its count, and given offsets.
spec fn Model.has_counted(self, before: [Label], after: [Label], label: Int, count: Int) -> Bool {
  node = @node(label)
  after.size == before.size
    and 0 <= count <= node.trunks.size
    and (not is_on_map(@map, label)
      or @label(after, label).count
        == gathered(@map, cell_of(@map, label), label / 64 + 1, node.taken + node.trunks[..count]))
    and every i in 0..after.size {
      (@base + i == label or after[i].count == before[i].count)
        and (node.trunks[..count].has(@base + i) or after[i].position == before[i].position)
    }
}

proof fn none_is_counted(model: Model, labels: [Label], label: Int) {
  require model.is_right(labels), model.is_ready(label)
  claim model.has_counted(labels, labels, label, 0)
  claim points_to(
    model.map,
    label,
    model.label(labels, label).position / 1024 % 1024,
    model.node(label).trunks,
    0,
  )
}

proof fn trunk_is_next(model: Model, labels: [Label], label: Int, i: Int) {
  spec (map, node) = (model.map, model.node(label))
  spec trunk = node.trunks[i]

  require model.is_right(labels), model.is_ready(label), 0 <= i < node.trunks.size

  claim model.has(trunk) and trunk != label and not node.trunks[..i].has(trunk)
  claim points_to(map, label, model.label(labels, trunk).position / 1024, node.trunks, i + 1)
  claim gathered(map, cell_of(map, label), label / 64 + 1, node.taken + node.trunks[..i + 1])
    == gathered(map, cell_of(map, label), label / 64 + 1, node.taken + node.trunks[..i])
      + model.label(labels, trunk).count

  prove model.lists_child(label, trunk) and model.has_chain(labels, label)
  parents.parent_is_fed(map, trunk, label)
  sizes.feeder_is_gathered(
    map,
    cell_of(map, label),
    label / 64 + 1,
    node.taken + node.trunks[..i],
    trunk,
  )
  prove node.taken + node.trunks[..i + 1] == node.taken + node.trunks[..i] + [trunk]
}

proof fn count_is_whole(model: Model, before: [Label], after: [Label], label: Int) {
  spec (map, node) = (model.map, model.node(label))

  require model.is_right(before),
    model.is_ready(label),
    model.has_counted(before, after, label, node.trunks.size)

  claim not is_on_map(map, label)
    or model.label(after, label).count == area_size(map, cell_of(map, label))
  claim every child: Int {
    if parent(map, child) == label { model.is_finished(child) }
  }

  claim every child: Int {
    if node.trunks.has(child) { parent(map, child) == label and model.is_finished(child) }
  }

  all = node.taken + node.trunks[..node.trunks.size]
  prove every child: Int {
    if sizes.is_feeder(map, child, cell_of(map, label)) { all.has(child) }
  } by {
    parents.parent_is_fed(map, child, label)
    parents.owner_is_near(map, child)
    prove model.lists_child(label, child)
  }

  if is_on_map(map, label) {
    sizes.all_is_gathered(map, cell_of(map, label), label / 64 + 1, all)
  }
}

// What `pass_down` does to a label and its parent.
spec fn is_passed(
  before: [Label],
  after: [Label],
  i: Int,
  below: Int,
  link: u32,
  is_trunk: Bool,
) -> Bool {
  if not (0 <= i < before.size and 0 <= below < before.size and after.size == before.size) {
    return false
  }

  (word, back) = (before[below].position, (10 - link / 64) * 64 + i % 64)
  latest = word / 1024 % 1024
  (every j in 0..after.size { j == i or j == below or after[j] == before[j] })
    and after[i].count == before[i].count
    and if is_trunk {
      after[i].position == 1024 * latest
        and after[below].count == before[below].count
        and after[below].position == word + 1024 * (back - latest) - one_waiting
    } else {
      after[below].count == before[below].count + before[i].count
        and after[below].position == word - one_waiting
    }
}

spec fn Model.is_step(
  self,
  start: [Label],
  counted: [Label],
  end: [Label],
  queue: [Int],
  is_trunk: Bool,
) -> Bool {
  if queue.size == 0 { return false }
  label = @base + queue[0]
  below = parent(@map, label)
  @is_right(start)
    and @is_queued(queue)
    and @has_counted(start, counted, label, @node(label).trunks.size)
    and if below == -1 {
      end == counted
    } else {
      @has(below)
        and is_passed(
          counted,
          end,
          queue[0],
          below - @base,
          @label(start, label).position % 1024,
          is_trunk,
        )
    }
}

proof fn parent_has_value(
  model: Model,
  start: [Label],
  counted: [Label],
  end: [Label],
  queue: [Int],
  is_trunk: Bool,
) {
  spec label = model.base + queue[0]
  spec (map, below) = (model.map, parent(model.map, label))
  spec (tiles, node) = (model.tiles_for(below), model.node(below))

  require model.is_step(start, counted, end, queue, is_trunk), below != -1

  claim has_value(map, below, tiles, model.label(end, below), node.with_finished(label, is_trunk))
  claim has_fields(
    map,
    below,
    tiles,
    model.label(end, below).position,
    node.with_finished(label, is_trunk),
  )
  claim if is_trunk {
    points_to(map, below, model.label(end, label).position / 1024, node.trunks, 0)
  }

  first_is_ready(model, start, queue)
  count_is_whole(model, start, counted, label)
  parents.parent_is_fed(map, label, below)
  prove model.label(counted, below) == model.label(start, below)
  prove not node.taken.has(label) by { prove model.lists_child(below, label) }

  sizes.feeder_is_gathered(map, cell_of(map, below), tiles, node.taken, label)
  link = model.label(start, label).position % 1024
  prove is_link(map, below, (10 - link / 64) * 64 + queue[0] % 64, label)
  prove has_fields(
    map,
    below,
    tiles,
    model.label(end, below).position,
    node.with_finished(label, is_trunk),
  )
}

proof fn step_keeps_values(
  model: Model,
  start: [Label],
  counted: [Label],
  end: [Label],
  queue: [Int],
  is_trunk: Bool,
) {
  spec label = model.base + queue[0]
  spec (below, after) = (parent(model.map, label), model.finish(label, is_trunk))

  require model.is_step(start, counted, end, queue, is_trunk)

  claim after.has_values(end)

  count_is_whole(model, start, counted, label)
  if below != -1 {
    parent_has_value(model, start, counted, end, queue, is_trunk)
  }

  prove every other: Int {
    if model.has(other) {
      has_value(
        model.map,
        other,
        model.tiles_for(other),
        model.label(end, other),
        after.node(other),
      )
    }
  } by {
    is_changed = other == label or other == below or model.node(label).trunks.has(other)
    if model.has(other) and not is_changed {
      prove model.label(end, other) == model.label(start, other)
    }
  }
}

proof fn step_keeps_lists(
  model: Model,
  start: [Label],
  counted: [Label],
  end: [Label],
  queue: [Int],
  is_trunk: Bool,
) {
  spec label = model.base + queue[0]
  spec (below, after) = (parent(model.map, label), model.finish(label, is_trunk))

  require model.is_step(start, counted, end, queue, is_trunk)

  claim after.is_coherent() and after.has_chains(end)

  first_is_ready(model, start, queue)
  count_is_whole(model, start, counted, label)
  unfold model.is_coherent()
  prove every other: Int {
    after.is_finished(other) == (other == label or model.is_finished(other))
  }

  prove every other: Int {
    every child: Int {
      if model.has(other) { after.lists_child(other, child) }
    }
  } by {
    if model.has(other) { prove model.lists_child(other, child) }
  }

  prove below == -1 or not model.node(below).trunks.has(label) by {
    if below != -1 { prove model.lists_child(below, label) }
  }

  prove after.is_coherent()
  prove every other: Int {
    if model.has(other) and not after.is_finished(other) { after.has_chain(end, other) }
  } by {
    if model.has(other) and not after.is_finished(other) {
      unfold model.has_chains(start)
      prove model.has_chain(start, other)
      prove every trunk in model.node(other).trunks {
        model.label(end, trunk).position == model.label(start, trunk).position
      } by {
        prove model.lists_child(other, trunk)
      }

      if other == below {
        parent_has_value(model, start, counted, end, queue, is_trunk)
      }
    }
  }
}

spec fn is_due(word: u32) -> Bool { word & (waiting_bits | scanned) == scanned }

proof fn first_finishes(
  model: Model,
  start: [Label],
  counted: [Label],
  end: [Label],
  queue: [Int],
  is_trunk: Bool,
  leaving: [Int],
) {
  spec label = model.base + queue[0]
  spec (below, after) = (parent(model.map, label), model.finish(label, is_trunk))
  spec is_next = below != -1 and is_due(model.label(end, below).position)

  require model.is_step(start, counted, end, queue, is_trunk)

  claim after.is_right(end) and after.follows(leaving, model, leaving)
  claim after.is_queued(if is_next { queue[1..] + [below - model.base] } else { queue[1..] })

  first_is_ready(model, start, queue)
  step_keeps_values(model, start, counted, end, queue, is_trunk)
  step_keeps_lists(model, start, counted, end, queue, is_trunk)
  if below != -1 {
    parent_has_value(model, start, counted, end, queue, is_trunk)
    word = model.label(end, below).position
    prove is_due(word) == (word / one_waiting % 2048 == 1024)
    prove is_next == after.is_ready(below) and not model.is_ready(below)
  }

  prove every other: Int { after.has_left(other) == model.has_left(other) }
  prove every other: Int {
    other == below or after.is_ready(other) == (other != label and model.is_ready(other))
  }

  unfold model.is_queued(queue)
}
