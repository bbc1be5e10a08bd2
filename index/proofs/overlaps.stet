// Why the lowest spots' areas don't overlap, and together have all of the spots' area.

part of overlaps

spec fn is_lowest(map: Forest, spots: [Cell], spot: Cell) -> Bool {
  next = map.next(spot)
  next == spot or not map.drains_to_any(next.x, next.y, spots)
}

spec fn are_lowest(lowest: [Cell], map: Forest, spots: [Cell]) -> Bool {
  has_no_repeats(lowest) and every cell: Cell {
    lowest.has(cell) == (spots.has(cell) and is_lowest(map, spots, cell))
  }
}

// Whether the labels cover just those that drain through one of the spots.
spec fn cover_area(found: [Label], map: Forest, labels: Labels, spots: [Cell]) -> Bool {
  every cell: Cell {
    if map.has(cell) and is_labeled(cell) {
      any_spans(found, labels.of(map, cell).position) == map.drains_to_any(cell.x, cell.y, spots)
    }
  }
}

spec fn any_spans(labels: [Label], position: Int) -> Bool {
  any label in labels { label.spans(position) }
}

// A descent's last spot is one of the lowest.
proof fn lowest_have_it_all(map: Forest, spots: [Cell], lowest: [Cell], x: Int, y: Int) {
  require map.is_valid(), map.has_all(spots), are_lowest(lowest, map, spots)
  decreases map.depth(x, y)
  claim map.drains_to_any(x, y, lowest) == map.drains_to_any(x, y, spots)

  way = map.way(x, y)
  map.steps_toward(x, y, spots)
  map.steps_toward(x, y, lowest)
  if way != 0 {
    lowest_have_it_all(map, spots, lowest, x + x_step(way), y + y_step(way))
  }
}

proof fn lowest_are_apart(map: Forest, spots: [Cell], a: Cell, b: Cell, x: Int, y: Int) {
  require map.is_valid(), map.has_all(spots), spots.has(a), spots.has(b), a != b
  require is_lowest(map, spots, a), is_lowest(map, spots, b)
  decreases map.depth(x, y)
  claim not (map.drains(x, y, a) and map.drains(x, y, b))

  way = map.way(x, y)
  map.takes_step(x, y, a)
  map.takes_step(x, y, b)
  if way != 0 {
    lowest_are_apart(map, spots, a, b, x + x_step(way), y + y_step(way))
  }
}

proof fn lowest_is_added(map: Forest, spots: [Cell], lowest: [Cell], i: Int) {
  require map.is_valid(), map.has_all(spots), are_lowest(lowest, map, spots), 0 <= i < lowest.size
  claim joint_size(map, lowest[..i + 1]) == joint_size(map, lowest[..i]) + area_size(map, lowest[i])

  prove every x: Int {
    every y: Int {
      not (map.drains(x, y, lowest[i]) and map.drains_to_any(x, y, lowest[..i]))
    }
  } by {
    prove every k in 0..i {
      not (map.drains(x, y, lowest[i]) and map.drains(x, y, lowest[k]))
    } by {
      lowest_are_apart(map, spots, lowest[i], lowest[k], x, y)
    }
  }

  sizes.separate_area_adds(map, lowest[..i], lowest[i])
}

proof fn lowest_have_its_size(map: Forest, spots: [Cell], lowest: [Cell]) {
  require map.is_valid(), map.has_all(spots), are_lowest(lowest, map, spots)
  claim joint_size(map, lowest) == joint_size(map, spots)

  prove every x: Int {
    every y: Int {
      map.drains_to_any(x, y, lowest) == map.drains_to_any(x, y, spots)
    }
  } by {
    lowest_have_it_all(map, spots, lowest, x, y)
  }

  // The two areas have the same cells.
  sizes.same_area_has_same_size(map, lowest, spots)
}
