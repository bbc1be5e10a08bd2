part of slopes

spec fn ThreeRows.shows(self, grid: Grid, y: Int) -> Bool {
  @above.size == grid.width
    and @row.size == grid.width
    and @below.size == grid.width
    and (every x in 0..grid.width { @above[x] == grid.at(x, y - 1) })
    and (every x in 0..grid.width { @row[x] == grid.at(x, y) })
    and (every x in 0..grid.width { @below[x] == grid.at(x, y + 1) })
}

spec fn Block.shows(self, grid: Grid, column: Int, y: Int) -> Bool {
  (every k in 0..34 { @above[k] == grid.at(32 * column + k - 1, y - 1) })
    and (every k in 0..34 { @row[k] == grid.at(32 * column + k - 1, y) })
    and (every k in 0..34 { @below[k] == grid.at(32 * column + k - 1, y + 1) })
}

spec fn is_choice(grid: Grid, x: Int, y: Int, way: u32) -> Bool {
  if grid.is_level(x, y) { way == undecided } else { way < 16 and grid.is_way_down(x, y, u8(way)) }
}

proof fn steepest_is_on_the_map(grid: Grid, x: Int, y: Int, here: i32, around: [i32; 8]) {
  require here == grid.at(x, y)
  require around[0] == grid.at(x, y - 1), around[1] == grid.at(x + 1, y)
  require around[2] == grid.at(x, y + 1), around[3] == grid.at(x - 1, y)
  require around[4] == grid.at(x + 1, y - 1), around[5] == grid.at(x + 1, y + 1)
  require around[6] == grid.at(x - 1, y + 1), around[7] == grid.at(x - 1, y - 1)
  claim if grid.has(x, y) { is_choice(grid, x, y, steepest(here, around)) }
}

proof fn block_has_the_choices(block: Block, grid: Grid, column: Int, y: Int) {
  require block.shows(grid, column, y)
  claim every k in 0..32 {
    x = 32 * column + k
    if grid.has(x, y) {
      is_choice(grid, x, y, steepest(block.here(k), block.neighbors(k)))
    }
  } by {
    steepest_is_on_the_map(grid, 32 * column + k, y, block.here(k), block.neighbors(k))
  }
}

spec fn Steps.is_right(self, grid: Grid, column: Int, y: Int) -> Bool {
  opaque

  every k in 0..32 {
    x = 32 * column + k
    has_bit32(@level, k) == grid.is_level(x, y)
      and if grid.is_sloping(x, y) {
        grid.is_way_down(x, y, @ways.way(k))
      } else {
        @ways.way(k) == 0
      }
  }
}

spec fn marks_slopes(cells: u32, grid: Grid, column: Int, y: Int) -> Bool {
  opaque

  every k in 0..32 { has_bit32(cells, k) == grid.is_sloping(32 * column + k, y) }
}
