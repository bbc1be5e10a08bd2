import ./forest { Cell }

fn way_from(x: Int, y: Int, side: Side, elevations: [i32]) -> u8 {
  next = steepest_ways(side, side, elevations).0.step(Cell { x, y })
  by_preference.first_where(way => (x + ways.x_step(way), y + ways.y_step(way)) == (next.x, next.y))
    else undecided
}

fn way_from_middle(elevations: [i32]) -> u8 { way_from(1, 1, 3, elevations) }

test "a diagonal has to drop more than 1.414 times as far to be steeper" {
  expect way_from_middle([-14, 0, 0, 0, 0, -10, 0, 0, 0]) == east
  expect way_from_middle([-15, 0, 0, 0, 0, -10, 0, 0, 0]) == north | west
}

test "slopes that are too close for a float to tell apart" {
  top = i32.max_value()

  // In each pair, the first's square is within one of twice the second's.
  for (diagonal, straight, way) in [
    (768_398_401, 543_339_720, north | west),
    (1_855_077_841, 1_311_738_121, east),
  ] {
    corner = i32(top - diagonal)
    side = i32(top - straight)
    expect way_from_middle([corner, top, top, top, top, side, top, top, top]) == way
  }
}

test "the greatest possible drop" {
  (low, top) = (i32.min_value(), i32.max_value())
  expect way_from_middle([low, top, top, top, top, top, top, low, top]) == south
  expect way_from_middle([top, top, top, top, low, top, top, top, top]) == undecided
}

test "a tie goes to the first way in the order of preference" {
  expect way_from_middle([0, 0, 0, 0, 1, 0, 0, 0, 0]) == north
  expect way_from_middle([0, 1, 0, 1, 1, 1, 0, 1, 0]) == north | east
}

test "no way leads off the map" {
  found = [(0, 0), (1, 0), (0, 1), (1, 1)].map(((x, y)) => way_from(x, y, 2, [3, 2, 2, 0]))
  expect found == [south | east, south, east, undecided]
}
