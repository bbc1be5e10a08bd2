// The cells where large branches join, so that two far-off descents needn't be followed there.
//
// A *trunk* is a label with at least a certain count. In a label's range, the trunks just above it
// come last, and those that join each other sooner are closer together. So a junction divides one
// range of positions in two, and any two descents from its two sides meet there.

import parallel
import ./forest { Cell, Forest }
import ./rings { Label }

// Descents from `first` up to `middle` meet those from there up to `end` at the numbered cell.
pub data Junction { first: u32, middle: u32, end: u32, cell_number: u32 }

// No cell has this number, as a map has fewer than 2^32. It marks a border between two trees.
pub const nowhere: u32 = 0xffff_ffff

pub fn border_at(position: u32) -> Junction {
  Junction { first: 0, middle: position, end: u32.max_value(), cell_number: nowhere }
}

inline fn Junction.span(self) -> u32 { @end - @first }

// Whether it has the positions `early` on one side and `late` on the other.
inline fn Junction.divides(self, early: Positions, late: Positions) -> Bool {
  (@first <= early.first) & (early.last < @middle) & (@middle <= late.first) & (late.last < @end)
}

pub data Positions { first: u32, last: u32 }

// Trunks whose descents lead to one label, or to one end, in the order of their ranges. `meetings`
// has the junction of each and the next, as a cell and the number of steps from there to the label.
pub data Fork { trunks: List<Int>, meetings: List<(u32, u32)> }

// Sorts the trunks by their descents, read backward.
pub fn Fork.new(forest: Forest, trunks: [Int]) -> Fork {
  var trails = trunks.map(label => (trail_from(forest, label), label))
  trails.sort()
  meetings = List.filled_by(trails.size - 1, i => {
    shared = trails[i].0.common_prefix(trails[i + 1].0)
    (shared[shared.size - 1], u32(shared.size - 1))
  })

  Fork { trunks: trails.map(trail => trail.1), meetings }
}

// Returns the numbers of the cells from the next label or end back up to this label.
simd fn trail_from(forest: Forest, label: Int) -> List<u32> {
  var at = rings.cell_of(forest, label), numbers = List<u32>()
  numbers.reserve(64)
  numbers.push(u32(forest.number_of(at)))
  loop {
    next = forest.step(at)
    if next == at { break }
    at = next
    numbers.push(u32(forest.number_of(at)))
    if rings.is_labeled(at) { break }
  }

  numbers.reverse()
  numbers
}

// A junction's range takes in each trunk on either side that has joined by then.
pub fn Fork.add_junctions(self, labels: [Label], edit junctions: List<Junction>) {
  for i, (cell_number, steps) in @meetings {
    var first = i, last = i + 1
    while first > 0 and @meetings[first - 1].1 >= steps { first -= 1 }
    while last < @meetings.size and @meetings[last].1 >= steps { last += 1 }
    junctions.push(Junction {
      first: labels[@trunks[first]].position,
      middle: labels[@trunks[i + 1]].position,
      end: labels[@trunks[last]].position + labels[@trunks[last]].count,
      cell_number,
    })
  }
}

const bucket_shift = 11
const block_size = 16

// `sorted` is in the order of the middles, and `buckets` says where each 2,048 positions begin in
// it. `widest[k][i]` is the index of the widest junction in 2^k blocks of them, from block i.
pub type Junctions { sorted: List<Junction>, buckets: List<u32>, widest: List<List<u32>> }

pub fn Junctions.new(take sorted: List<Junction>, position_count: Int) -> Junctions {
  parallel.sort_by_int(edit sorted, junction => junction.middle)
  sorted.shrink_to_fit()
  var buckets = List.filled((position_count >> bucket_shift) + 2, u32(0))
  for junction in sorted { buckets[Int(junction.middle >> bucket_shift) + 1] += 1 }
  for i in 1..buckets.size { buckets[i] += buckets[i - 1] }

  blocks = sorted.size / block_size
  var widest = List<List<u32>>()
  for level in 0..blocks.bit_width() {
    widest.push(List.filled_by(blocks + 1 - (1 << level), i => {
      if level == 0 {
        found = sorted.chunk(i, block_size).find_max_by(junction => junction.span())
        return u32(i * block_size + (found else panic("a block isn't empty")))
      }

      (a, b) = (widest[level - 1][i], widest[level - 1][i + (1 << (level - 1))])
      if sorted[a].span() >= sorted[b].span() { a } else { b }
    }))
  }

  Junctions { sorted, buckets, widest }
}

pub fn Junctions.byte_size(self) -> Int {
  16 * @sorted.size + 4 * @buckets.size + @widest.sum(level => 24 + 4 * level.size)
}

// Returns the number of the cell where all descents from `early` meet all those from `late`, or
// `nowhere` if they're in different trees. Between two trunks in one tree, there's always an
// answer.
pub inline fn Junctions.between(self, early: Positions, late: Positions) -> u32? {
  // The answer is the widest of the junctions whose middles are in between. A few at each end are
  // tried one by one, as they may be outside.
  from = Int(@buckets[Int(early.last >> bucket_shift)])
  to = Int(@buckets[Int(late.first >> bucket_shift) + 1])
  first_block = Int(@buckets[Int(early.last >> bucket_shift) + 1]).ceil_div(block_size)
  end_block = Int(@buckets[Int(late.first >> bucket_shift)]) / block_size
  if first_block >= end_block { return @search(from, to, early, late) }

  level = (end_block - first_block).bit_width() - 1
  (a, b) = (@widest[level][first_block], @widest[level][end_block - (1 << level)])
  found = @sorted[if @sorted[a].span() >= @sorted[b].span() { a } else { b }]
  if found.divides(early, late) { return found.cell_number }
  @search(from, first_block * block_size, early, late)
    else @search(end_block * block_size, to, early, late)
}

inline fn Junctions.search(self, from: Int, to: Int, early: Positions, late: Positions) -> u32? {
  @sorted[from..to].first_where(junction => junction.divides(early, late))?.cell_number
}
