// Measures the memory that an index really holds, and compares that with `byte_size` and with the
// size that README.md gives. The arguments are a landscape, a width and a height.
//
// It goes by the process's peak, so each map needs a run of its own. The large lists are rounded up
// to pages of 2 MB, so choose a map whose index is well over 100 MB.

import unix { Process }
import uphill { Terrain }
import /bench/landscapes { Landscape }

const extra_indexes = 4

fn main() {
  [name, across, down] = Env.args() else panic("usage: memory LANDSCAPE WIDTH HEIGHT")
  landscape = Landscape.all.first_where(each => each.name == name) else panic("no such landscape")
  (width, height) = (across.to_int() else panic("no width"), down.to_int() else panic("no height"))
  elevations = landscape.elevations(width, height)

  // After two builds, the peak has whatever building needs, and only grows by what's kept.
  var kept = List.filled_by(2, _ => Terrain(width, height, elevations))
  before = peak_bytes()
  for _ in 0..extra_indexes { kept.push(Terrain(width, height, elevations)) }
  measured = (peak_bytes() - before) / extra_indexes
  reported = kept.sum(terrain => terrain.byte_size()) / kept.size

  padded_cells = width.round_up(32) * height.round_up(32)
  Console.print("{landscape.name}, {width} by {height}: {measured} bytes, reported as {reported}")
  if (measured - reported).abs() > reported / 20 { panic("byte_size is more than 5% off") }
  if 8 * measured > 9 * padded_cells { panic("it takes over 9 bits for each cell of its tiles") }
}

fn peak_bytes() -> Int {
  :ok(_, _, peak) = Process.resource_usage() else panic("the peak memory can't be read")
  peak
}
