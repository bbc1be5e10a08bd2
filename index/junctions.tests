import random

// Splits a range of positions at random, and then each part, as a tree's junctions do.
fn split(first: u32, end: u32, edit rng: random.Rng, edit found: List<Junction>) {
  if end - first < 300 { return }
  middle = u32(rng.between(Int(first) + 100, Int(end) - 100))
  found.push(Junction { first, middle, end, cell_number: u32(found.size) })
  split(first, middle, edit rng, edit found)
  split(middle, end, edit rng, edit found)
}

test "the search finds whichever junction divides two positions" (seed: u16) {
  var rng = random.new(seed), all = List<Junction>()
  size = rng.between(2, 100_000)
  split(0, u32(size), edit rng, edit all)
  junctions = Junctions(all, size)
  for _ in 0..50 {
    a = rng.below(size - 1)
    b = min(a + 1 + rng.below(1 << rng.below(17)), size - 1)
    (early, late) =
      (Positions { first: u32(a), last: u32(a) }, Positions { first: u32(b), last: u32(b) })
    expected = all.first_where(found => found.first <= a < found.middle <= b < found.end)
    expect junctions.between(early, late) == expected?.cell_number
  }
}
