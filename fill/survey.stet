// A survey that's to be filled. Its cells are numbered in reading order.

import ../index/ways { Side, max_cells }

pub data Survey { width: Side, height: Side, elevations: [i32], depth: Int }
  where elevations.size == width * height and elevations.size <= max_cells and depth >= 0

pub fn Survey.size(self) -> Int { @elevations.size }

pub fn Survey.is_on_edge(self, cell: Int) -> Bool {
  (x, y) = (cell % @width, cell / @width)
  x == 0 or y == 0 or x == @width - 1 or y == @height - 1
}
