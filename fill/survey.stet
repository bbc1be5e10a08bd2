// A survey that's to be filled. Its cells are numbered in reading order.

import ../index/ways { Side, max_cells }

// What a gap outside the survey becomes.
pub const lowest: i32 = -2_147_483_648

pub data Survey { width: Side, height: Side, elevations: [i32], depth: Int, marker: i32? }
  where elevations.size == width * height and elevations.size <= max_cells and depth >= 0

pub fn Survey.size(self) -> Int { @elevations.size }

pub fn Survey.is_on_edge(self, cell: Int) -> Bool {
  (x, y) = (cell % @width, cell / @width)
  x == 0 or y == 0 or x == @width - 1 or y == @height - 1
}

pub fn Survey.is_gap(self, cell: Int) -> Bool { @marker == @elevations[cell] }

// A way crosses gaps freely, so to the water they're as low as any cell can be.
pub fn Survey.ground(self, cell: Int) -> i32 {
  if @is_gap(cell) { lowest } else { @elevations[cell] }
}
