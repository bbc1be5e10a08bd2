// A pack and a glove have been found on a hillside. This draws the ground that leads down to the
// pack, and says whether the two could have come down the same way.

import uphill { Area, Cell, Terrain }

const width = 64
const height = 24

fn main() {
  elevations = List.filled_by(width * height, i => elevation(i % width, i / width))
  terrain = Terrain(width, height, elevations)
  (pack, glove) = (Cell { x: 27, y: 12 }, Cell { x: 46, y: 2 })

  area = terrain.uphill_area(pack)
  meeting = terrain.meeting_point(pack, glove)
  draw(terrain, area, pack, glove, meeting)

  Console.print("{terrain.uphill_count(pack)} cells (#) lead down to the pack (P).")
  Console.print("Their outline has {area.outline().outer.size} corners.")
  if not terrain.drains_through(glove, pack) {
    Console.print("The glove (G) isn't on one of them.")
  }

  if meeting is some(cell) {
    Console.print("The two descents (o) meet at ({cell.x}, {cell.y}) (X).")
  } else {
    Console.print("The two descents (o) never meet.")
  }
}

// In centimeters. The hillside falls to the south, and has two winding gullies that join.
fn elevation(x: Int, y: Int) -> i32 {
  middle = 31.0 + 1.2 * (F64(y) / 2.0).sin()
  to_gully = ((F64(x) - middle).abs() - 0.55 * F64(max(19 - y, 0))).abs()
  centimeters = 200.0 * F64(height - y) + 330.0 * to_gully.sqrt()
  i32(centimeters.to_int() else panic("the hillside is finite"))
}

fn draw(terrain: Terrain, area: Area, pack: Cell, glove: Cell, meeting: Cell?) {
  var symbols = Map<Cell, Ascii>()
  for cell in area.cells() { symbols[cell] = '#' }
  for cell in terrain.descent(pack) + terrain.descent(glove) { symbols[cell] = 'o' }
  if meeting is some(cell) { symbols[cell] = 'X' }
  symbols[pack] = 'P'
  symbols[glove] = 'G'

  for y in 0..terrain.height() {
    var line = ""
    for x in 0..terrain.width() { line.push(symbols.get(Cell { x, y }) else '.') }
    Console.print(line)
  }
}
