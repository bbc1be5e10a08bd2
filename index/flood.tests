import random

fn bit_at(cells: u64, x: Int, y: Int) -> Int {
  if 0 <= x < 8 and 0 <= y < 8 { Int((cells >> (8 * y + x)) & 1) } else { 0 }
}

test "a step of a whole tile is a step of each of its cells" (seed: u16) {
  var rng = random.new(seed)
  (east, south, targets) = (rng.next(), rng.next(), rng.next())
  tile = Tile { east, west: rng.next() & ~east, south, north: rng.next() & ~south }
  for side in 0..9 {
    (across, down) = (side % 3 - 1, side / 3 - 1)
    found = stepping_into(tile, targets, across, down)
    for bit in 0..64 {
      (x, y) = (bit % 8, bit / 8)
      to_x = x + bit_at(tile.east, x, y) - bit_at(tile.west, x, y)
      to_y = y + bit_at(tile.south, x, y) - bit_at(tile.north, x, y)
      expect bit_at(found, x, y) == bit_at(targets, to_x - 8 * across, to_y - 8 * down)
    }
  }
}
