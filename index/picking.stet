// Picks the cells that get labels.
//
// A cell's *piece* is the cell and all that drains to it without passing a label. Working downhill,
// a cell is picked if
// - its piece has reached `spacing` cells, which keeps every search short,
// - or two branches with labels join there, so that each piece has at most one label just above it,
// - or it's the end of a tree that has labels.
// The first rule picks at most one cell in `spacing`, and the other two at most as many again.

import parallel
import ./ways { WayGrid, by_preference, end, offset }

// The top of the range is what a tally has room for, with eight pieces draining into one cell.
pub type Spacing = Int where 1 <= it <= 128

// `at` is an index into the grid of ways.
pub data Pick { at: Int, piece_size: u16 }

// Each cell has a tally in a u16. Its low four bits count the neighbors that drain into the cell
// and aren't finished. Two bits say whether one, and then a second, of the finished ones had a
// label at or above it. The top ten count the cell's piece so far.
const waiting_bits: u16 = 0xf
const one_branch: u16 = 1 << 4
const two_branches: u16 = 1 << 5
const piece_shift = 6

// A count that no cell can really have.
const finished = waiting_bits

const bands = 8

// Few enough descents that the cache lines under them are still there for their next steps.
const batch_size = 256

// Returns the picks in an order where each comes before any that it drains through.
pub fn pick_cells(grid: WayGrid, spacing: Spacing) -> List<Pick> {
  var tallies = List.filled(grid.ways.size, u16(0))
  rows = grid.height.ceil_div(bands)
  bounds = List.filled_by(bands + 1, band => (min(band * rows, grid.height) + 1) * grid.stride)

  // Each band of rows finishes what it can alone, and then one pass finishes what crossed a border.
  // allow(slow-guard): it checks nine bounds, once for each map.
  results = parallel.map_parts(edit tallies, bounds, (band, edit part) => {
    pick_in_band(grid, spacing, bounds[band], edit part)
  })

  var picks = List<Pick>(), ready = List<Int>()
  for found in results {
    picks.extend(found.picks)
    ready.extend(found.leaving)
  }

  var rest = Found { picks, leaving: [] }
  for batch in 0..ready.size.ceil_div(batch_size) {
    finish_cells(
      grid,
      spacing,
      0,
      edit tallies,
      edit ready.chunk_up_to(batch, batch_size),
      edit rest,
    )
  }

  rest.picks
}

// `leaving` has the cells that are ready to finish, but drain into another band.
data Found { picks: List<Pick>, leaving: List<Int> }

// The band's tallies begin at index `base` of the grid.
fn pick_in_band(grid: WayGrid, spacing: Spacing, base: Int, edit tallies: [u16]) -> Found {
  for row in 0..tallies.size by grid.stride {
    start_tallies(grid.ways, grid.stride, base + row + 1, edit tallies[row + 1..][..grid.width])
  }

  var found = Found { picks: [], leaving: [] }, ready = List.filled(grid.width, 0)
  for row in 0..tallies.size by grid.stride {
    var count = 0
    for at in row + 1..row + 1 + grid.width {
      ready[count] = at
      count += Int(tallies[at] & waiting_bits == 0)
    }

    finish_cells(grid, spacing, base, edit tallies, edit ready[..count], edit found)
  }

  found
}

// Starts the tallies of the row of cells that begins at index `first`.
simd fn start_tallies(ways: [u8], stride: Size, first: Int, edit tallies: [u16]) {
  tallies.fill(1 << piece_shift)
  for way in by_preference {
    neighbors = ways[first - offset(way, stride)..][..tallies.size]
    for x in 0..tallies.size { tallies[x] = tallies[x] +% u16(neighbors[x] == way) }
  }
}

// Finishes the ready cells, and then each cell below that was only waiting for those. The ready
// cells are indexes into `tallies`, and are overwritten.
fn finish_cells(
  grid: WayGrid,
  spacing: Spacing,
  base: Int,
  edit tallies: [u16],
  edit ready: [Int],
  edit found: Found,
) {
  ways = grid.ways[base..][..tallies.size]
  var offsets = [0; 16]
  for way in by_preference { offsets[way] = offset(way, grid.stride) }

  // Descents advance side by side, so that none waits for its own last step to reach memory.
  var count = ready.size
  while count > 0 {
    var next_count = 0
    for i in 0..count {
      at = ready[i]
      (way, tally) = (ways[at], tallies[at])
      tallies[at] = tally | finished
      below = at + offsets[way]
      if not 0 <= below < tallies.size {
        found.leaving.push(base + at)
        continue
      }

      var piece = tally >> piece_shift, branch = tally & one_branch
      if (piece >= spacing) | (tally & two_branches != 0) | ((way == end) & (branch != 0)) {
        found.picks.push(Pick { at: base + at, piece_size: piece })
        (piece, branch) = (0, one_branch)
      }

      if way == end { continue }
      before = tallies[below]
      after = (before + (piece << piece_shift) - 1) | branch | ((before & branch) << 1)
      tallies[below] = after

      // A descent often goes on the same way, and its next step comes a whole round later.
      tallies.prefetch(below + offsets[way])
      ways.prefetch(below)
      ready[next_count] = below
      next_count += Int(after & waiting_bits == 0)
    }

    count = next_count
  }
}
