import ../tests/grounds { WideRecipe }
import ./forest { Cell }

// Returns the place where a descent from the cell first steps on the ring of the tile at `origin`.
fn landing(forest: Forest, origin: Cell, start: Cell) -> u8 {
  var cell = start
  while not rings.is_labeled(cell) {
    if forest.step(cell) == cell { return an_end }
    cell = forest.step(cell)
  }

  var place = 0
  while rings.cell_at(place) != (cell.x - origin.x, cell.y - origin.y) { place += 1 }
  u8(place)
}

test "a tile's pieces are what stepping from each cell finds" (recipe: WideRecipe, pick: u8) {
  forest = recipe.ground().forest()
  index = Int(pick) % forest.tile_count()
  (origin, pieces) =
    (forest.origin(index), pieces_of(forest, index, rings.ring_ways(forest, index)))

  var sizes = [u32(0); 129]
  for i in 0..1024 {
    sizes[landing(forest, origin, Cell { x: origin.x + i % 32, y: origin.y + i / 32 })] += 1
  }

  for place in 0..128 {
    expect pieces.sizes[place] == sizes[place]
    (x, y) = rings.cell_at(place)
    from = Cell { x: origin.x + x, y: origin.y + y }
    to = if forest.has(from) { forest.step(from) } else { from }
    corner = Cell { x: min(from.x, to.x), y: min(from.y, to.y) }
    is_start = to != from and forest.tile_index(corner) == index
    expect (pieces.starts[place / 64] >> (place % 64)) & 1 == u64(is_start)
    if is_start { expect pieces.leads_to[place] == landing(forest, origin, to) }
  }
}
