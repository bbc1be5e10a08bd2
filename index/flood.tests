import random

fn bit_at(cells: Rows, x: Int, y: Int) -> Int {
  if 0 <= x < 32 and 0 <= y < 32 { Int((cells[y] >> x) & 1) } else { 0 }
}

test "a step of a whole tile is a step of each of its cells" (seed: u16) {
  var rng = random.new(seed)
  var words = List.filled_by(128, _ => u32.wrap(rng.next()))
  for y in 0..32 {
    words[32 + y] &= ~words[y]
    words[96 + y] &= ~words[64 + y]
  }

  (tile, targets) = (Tile { words }, rows_by(_ => u32.wrap(rng.next())))
  for side in 0..9 {
    (across, down) = (side % 3 - 1, side / 3 - 1)
    found = stepping_into(tile, targets, across, down)
    expect found == rows_by(y => masks.bitmask_x32(x => {
      (to_x, to_y) = (x + tile.x_step(x, y), y + tile.y_step(x, y))
      bit_at(targets, to_x - 32 * across, to_y - 32 * down) == 1
    }))
  }
}
