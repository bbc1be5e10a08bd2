// Counts the ground above several spots, whose areas may overlap.
//
// Two areas only overlap if one's spot drains through the other's, and then one has all of the
// other. So it's enough to add up the counts of the *lowest* spots, which drain through no other.

import ./forest { Cell, Forest }
import ./labels { Labels }
import ./queries
import ./rings { Label, is_labeled }

pub fn uphill_count(forest: Forest, labels: Labels, spots: [Cell]) -> Int {
  proved require labels.can_count(forest) and forest.has_all(spots)

  var total = 0
  for spot in lowest_spots(forest, labels, spots) {
    total += queries.uphill_count(forest, labels, spot)
  }

  total
}

// Returns each of them once. It takes a flood of one tile and a short descent for each spot.
fn lowest_spots(forest: Forest, labels: Labels, spots: [Cell]) -> List<Cell> {
  proved require labels.can_count(forest) and forest.has_all(spots)

  listed = Set.of(spots)
  distinct = listed.keys()
  var above = List<Label>()
  for spot in distinct { above.append(queries.labels_above(forest, labels, spot)) }
  ranges = Ranges(above)

  var lowest = List<Cell>()
  for spot in distinct {
    next = forest.step(spot)
    if next == spot or not leads_to_spot(forest, labels, listed, ranges, next) { lowest.push(spot) }
  }

  lowest
}

// Whether a cell's descent passes through a spot. `ranges` covers the labels whose descents do.
fn leads_to_spot(
  forest: Forest,
  labels: Labels,
  spots: Set<Cell>,
  ranges: Ranges,
  start: Cell,
) -> Bool {
  var at = start
  while not is_labeled(at) {
    if spots.has(at) { return true }
    next = forest.step(at)
    if next == at { return false }
    at = next
  }

  ranges.cover(labels.at(forest, at).position)
}

// The positions that some labels cover. Each label that's kept ends after the one before, and
// starts no sooner.
type Ranges { labels: List<Label> }

fn Ranges.new(take labels: List<Label>) -> Ranges {
  labels.sort_by_int(label => label.position)
  var kept = List<Label>(), end = 0
  for label in labels {
    if end_of(label) > end {
      kept.push(label)
      end = end_of(label)
    }
  }

  Ranges { labels: kept }
}

fn Ranges.cover(self, position: u32) -> Bool {
  at = @labels.partition_point(label => end_of(label) <= position)
  @labels.get(at) is some(label) and label.position <= position
}

fn end_of(label: Label) -> Int { Int(label.position) + label.count }
