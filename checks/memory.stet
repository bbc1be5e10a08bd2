// Measures the memory that an index really holds, and what building it takes besides. It compares
// those with `byte_size` and with README.md. The arguments are a landscape, a width, a height, and
// the most bits that building may add for each cell of its tiles.
//
// It goes by the process's peak, so each map needs a run of its own. The large lists are rounded up
// to pages of 2 MB, so choose a map whose index is well over 100 MB.

import uphill { Terrain }
import /bench/landscapes { Landscape }
import ./support { peak_bytes }

const extra_indexes = 4

fn main() {
  [name, across, down, bits] = Env.args() else panic("usage: memory LANDSCAPE WIDTH HEIGHT BITS")
  landscape = Landscape.all.first_where(each => each.name == name) else panic("no such landscape")
  (width, height) = (across.to_int() else panic("no width"), down.to_int() else panic("no height"))
  most_bits = bits.to_int() else panic("no bits")
  elevations = landscape.elevations(width, height)

  at_start = peak_bytes()
  var kept: List<Terrain> = [Terrain(width, height, elevations)]
  for_building = peak_bytes() - at_start - kept[0].byte_size()

  // After two builds, the peak has whatever building needs, and only grows by what's kept.
  kept.push(Terrain(width, height, elevations))
  before = peak_bytes()
  for _ in 0..extra_indexes { kept.push(Terrain(width, height, elevations)) }
  measured = (peak_bytes() - before) / extra_indexes
  reported = kept.sum(terrain => terrain.byte_size()) / kept.size

  padded_cells = width.round_up(32) * height.round_up(32)
  Console.print("{landscape.name}, {width} by {height}: {measured} bytes, reported as {reported}")
  Console.print(
    "  and {(8.0 * F64(for_building) / F64(padded_cells)).to_fixed(1)} bits a cell to build"
  )
  if 8 * for_building > most_bits * padded_cells { panic("building takes more than it should") }
  if (measured - reported).abs() > reported / 20 { panic("byte_size is more than 5% off") }
  if 8 * measured > 9 * padded_cells { panic("it takes over 9 bits for each cell of its tiles") }
}
