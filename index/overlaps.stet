// Counts the ground above several spots, whose areas may overlap.
//
// Two areas only overlap if one's spot drains through the other's, and then one has all of the
// other. So it's enough to add up the counts of the *lowest* spots, which drain through no other.

part proofs/overlaps

import ./forest { Cell, Forest, has_no_repeats }
import ./labels { Labels }
import ./proofs/sizes { area_size, joint_size }
import ./queries
import ./rings { Label, is_labeled }
import ./ways { x_step, y_step }

pub fn uphill_count(forest: Forest, labels: Labels, spots: [Cell]) -> Int {
  proved require labels.can_count(forest) and forest.has_all(spots)
  claim terminates
  claim if labels.has_positions(forest) { result == joint_size(forest, spots) }

  lowest = lowest_spots(forest, labels, spots)
  proof sizes.none_counts_none(forest, :above_any([]), 0, sizes.cell_count(forest))
  var total = 0
  for i, spot in lowest {
    // The lowest spots' areas don't overlap, so the total is the size of those so far.
    invariant if labels.has_positions(forest) { total == joint_size(forest, lowest[..i]) }

    proof if labels.has_positions(forest) { lowest_is_added(forest, spots, lowest, i) }
    total += queries.uphill_count(forest, labels, spot)
  }

  proof if labels.has_positions(forest) { lowest_have_its_size(forest, spots, lowest) }
  total
}

// Returns each of them once. It takes a flood of one tile and a short descent for each spot.
fn lowest_spots(forest: Forest, labels: Labels, spots: [Cell]) -> List<Cell> {
  proved require labels.can_count(forest) and forest.has_all(spots)
  claim forest.has_all(result)
  claim if labels.has_positions(forest) { are_lowest(result, forest, spots) }

  listed = Set.of(spots)
  distinct = listed.keys()
  prove has_no_repeats(distinct) and every cell: Cell { distinct.has(cell) == spots.has(cell) }
  ranges = ranges_above(forest, labels, distinct)
  var lowest = List<Cell>()
  for i, spot in distinct {
    invariant has_no_repeats(lowest) and every cell in lowest { distinct[..i].has(cell) }
    invariant if labels.has_positions(forest) {
      every cell in distinct[..i] { lowest.has(cell) == is_lowest(forest, spots, cell) }
    }

    proof forest.path_goes_on(spot)
    next = forest.step(spot)
    if next == spot or not leads_to_spot(forest, labels, listed, ranges, next) { lowest.push(spot) }
  }

  lowest
}

// Returns ranges that cover the labels that drain through any of the spots.
fn ranges_above(forest: Forest, labels: Labels, spots: [Cell]) -> Ranges {
  proved require labels.can_count(forest) and forest.has_all(spots)
  claim if labels.has_positions(forest) { cover_area(result.labels, forest, labels, spots) }

  var above = List<Label>()
  for i, spot in spots {
    invariant if labels.has_positions(forest) { cover_area(above, forest, labels, spots[..i]) }

    cells = queries.labels_above(forest, labels, spot)
    found = cells.map(cell => labels.at(forest, cell))
    prove if labels.has_positions(forest) { cover_area(found, forest, labels, cells) }
    above.append(found)
  }

  Ranges(above)
}

// Whether a cell's descent passes through a spot. `ranges` covers the labels whose descents do.
fn leads_to_spot(
  forest: Forest,
  labels: Labels,
  spots: Set<Cell>,
  ranges: Ranges,
  start: Cell,
) -> Bool {
  spec listed = spots.keys()
  spec is_ready = cover_area(ranges.labels, forest, labels, listed)

  proved require labels.can_count(forest) and forest.has_all(listed) and forest.has(start)
  claim terminates
  claim if is_ready { result == forest.drains_to_any(start.x, start.y, listed) }

  var at = start
  while not is_labeled(at) {
    invariant forest.has(at)
    invariant forest.drains_to_any(at.x, at.y, listed)
      == forest.drains_to_any(start.x, start.y, listed)
    decreases forest.depth(at.x, at.y)

    proof forest.steps_toward(at.x, at.y, listed)
    if spots.has(at) { return true }
    next = forest.step(at)
    if next == at { return false }
    at = next
  }

  ranges.cover(labels.at(forest, at).position)
}

// The positions that some labels cover. Each label that's kept ends after the one before, and
// starts no sooner.
type Ranges { labels: List<Label> }
  claim are_in_order(@labels)

spec fn are_in_order(labels: [Label]) -> Bool {
  every j in 0..labels.size {
    every i in 0..j {
      labels[i].position <= labels[j].position and end_of(labels[i]) < end_of(labels[j])
    }
  }
}

fn Ranges.new(take labels: List<Label>) -> Ranges {
  claim every position: u32 {
    any_spans(result.labels, position) == any_spans(old labels, position)
  }

  labels.sort_by_int(label => label.position)
  var kept = List<Label>(), end = 0
  for i, label in labels {
    invariant are_in_order(kept) and end == if kept.last() is some(last) { end_of(last) } else { 0 }
    invariant every each in kept { labels[..i].has(each) }
    invariant every position: u32 {
      any_spans(kept, position) == any_spans(labels[..i], position)
    }

    if end_of(label) > end {
      kept.push(label)
      end = end_of(label)
    }
  }

  Ranges { labels: kept }
}

fn Ranges.cover(self, position: u32) -> Bool {
  claim result == any_spans(@labels, position)

  at = @labels.partition_point(label => end_of(label) <= position)
  @labels.get(at) is some(label) and label.position <= position
}

fn end_of(label: Label) -> Int { Int(label.position) + label.count }
