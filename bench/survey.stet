// A made-up survey of a mountain region, in centimeters, with cells a meter wide.
//
// Valleys are eroded into a coarse grid, which is doubled and eroded again until it has a point
// for every eighth cell. The cells between get gullies and survey noise.

import random
import shading
import vectors { vec2 }

const cells_per_point = 8
const lakes = 5

// `slopes` has the gradient that erosion left at each point.
data Relief { side: Int, heights: List<F32>, slopes: List<F32> }

// Each point's next one on its way off the map, and an order in which that next one comes first.
data Drainage { order: List<Int>, next: List<Int>, areas: List<F32> }

// Each elevation is off by up to `noise` centimeters.
pub fn survey(side: Int, noise: F32) -> List<i32> {
  relief = eroded_relief(side.ceil_div(cells_per_point) + 1)
  var elevations = List.filled(side * side, i32(0))
  elevations.parallel_chunks(side, (start, edit row) => {
    y = start / side
    var rng = random.stream(1, y)
    for x, edit elevation in row {
      (height, slope) = relief.between_points(x, y)
      gullies = 3.0 * slope * (shading.noise(vec2(F32(x) / 6.0, F32(y) / 6.0)) - 0.5)
      error = if slope == 0.0 { 0.0 } else { noise * F32(rng.float() - rng.float()) }
      centimeters = (100.0 * (height + gullies) + error).round()
      elevation = i32(centimeters.to_int() else panic("heights are finite"))
    }
  })

  elevations
}

pub fn round_to_meters(edit elevations: [i32]) {
  elevations.parallel_chunks(1 << 16, (_, edit part) => {
    for edit elevation in part { elevation = (elevation + 50).floor_div(100) }
  })
}

fn eroded_relief(points: Int) -> Relief {
  var rng = random.new(1), doublings = 0
  while (points - 1) >> doublings > 8 { doublings += 1 }
  side = (points - 1).ceil_div(1 << doublings) + 1
  heights = List.filled_by(side * side, _ => F32(rng.float()))
  var relief = Relief { side, heights, slopes: List.filled(heights.size, F32(0.1)) }
  for level in reverse 0..=doublings {
    spacing = F32(cells_per_point << level)
    if level < doublings { relief = relief.doubled(spacing, edit rng) }
    for _ in 0..(if level < 2 { 1 } else { 4 }) { relief.erode(spacing) }
  }

  relief.flood_lakes(edit rng)
  relief
}

fn Relief.doubled(self, spacing: F32, edit rng: random.Rng) -> Relief {
  side = 2 * @side - 1
  half = cells_per_point / 2
  heights = List.filled_by(side * side, i => {
    (height, slope) = @between_points(i % side * half, i / side * half)
    height + 1.5 * slope * spacing * F32(rng.float())
  })

  Relief { side, heights, slopes: List.filled(heights.size, F32(0)) }
}

// Sets each point's gradient by the ground above it, as rivers do. Some districts are gentler.
fn Relief.erode(edit self, spacing: F32) {
  drainage = @drainage()
  for at in drainage.order {
    next = drainage.next[at]
    (x, y) = (at % @side, at / @side)
    district = shading.noise(vec2(F32(x) * spacing / 2500.0, F32(y) * spacing / 2500.0))
    area = drainage.areas[at] * spacing * spacing
    @slopes[at] = max((0.15 + 1.2 * district * district) * (area / 64.0).pow(-0.15), 0.03)
    distance = if x == next % @side or y == next / @side { spacing } else { 1.414 * spacing }
    @heights[at] = if next == at { 0.0 } else { @heights[next] + @slopes[at] * distance }
  }
}

// Floods the ground from three outlets on its edge, lowest point first.
fn Relief.drainage(self) -> Drainage {
  var order = List<Int>(), next = List.filled(@heights.size, -1), shore = Heap<(F32, Int)>()
  for outlet in [@side / 3, @side * (@side / 2), @heights.size - 1 - @side / 4] {
    next[outlet] = outlet
    shore.push((0.0, outlet), (a, b) => a.0 < b.0)
  }

  while shore.pop((a, b) => a.0 < b.0) is some((_, at)) {
    order.push(at)
    for y in max(at / @side - 1, 0)..min(at / @side + 2, @side) {
      for x in max(at % @side - 1, 0)..min(at % @side + 2, @side) {
        if next[y * @side + x] >= 0 { continue }
        next[y * @side + x] = at
        shore.push((@heights[y * @side + x], y * @side + x), (a, b) => a.0 < b.0)
      }
    }
  }

  var areas = List.filled(next.size, F32(1))
  for at in reverse order {
    if next[at] != at { areas[next[at]] += areas[at] }
  }

  Drainage { order, next, areas }
}

// Dams a few large valleys, and levels the ground that the water covers.
fn Relief.flood_lakes(edit self, edit rng: random.Rng) {
  drainage = @drainage()
  valleys = drainage.order.filter(at => 0.01 < drainage.areas[at] / F32(@heights.size) < 0.05)
  var water = List.filled(@heights.size, F32(0))
  for dam in rng.sample(valleys, min(lakes, valleys.size)) {
    water[dam] = @heights[dam] + 0.04 * F32(@side)
  }

  for at in drainage.order {
    water[at] = max(water[at], water[drainage.next[at]])
    if @heights[at] < water[at] { (@heights[at], @slopes[at]) = (water[at], 0.0) }
  }
}

// Returns a cell's height, and the least gradient around it. Each square of points is folded along
// its lower diagonal, so that a valley which runs that way isn't dammed.
fn Relief.between_points(self, x: Int, y: Int) -> (F32, F32) {
  (column, row) = (min(x / cells_per_point, @side - 2), min(y / cells_per_point, @side - 2))
  u = F32(x - column * cells_per_point) / F32(cells_per_point)
  v = F32(y - row * cells_per_point) / F32(cells_per_point)
  (top, bottom) = (row * @side + column, (row + 1) * @side + column)
  (a, b, c, d) = (@heights[top], @heights[top + 1], @heights[bottom], @heights[bottom + 1])
  height = if a + d < b + c { folded(a, b, c, d, u, v) } else { folded(b, a, d, c, 1.0 - u, v) }
  (height, min(min(@slopes[top], @slopes[top + 1]), min(@slopes[bottom], @slopes[bottom + 1])))
}

// The fold runs from `a` to `d`.
fn folded(a: F32, b: F32, c: F32, d: F32, u: F32, v: F32) -> F32 {
  if u > v { a + u * (b - a) + v * (d - b) } else { a + v * (c - a) + u * (d - c) }
}
