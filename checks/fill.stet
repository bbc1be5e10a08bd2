// Times filling on a noisy survey and then on awkward ground, and measures its memory. The argument
// is the side of the square maps. It goes by processor time, so a busy machine makes little
// difference.

import random
import uphill { fill_hollows }
import /bench/landscapes { Landscape }
import /bench/survey
import ./support { peak_bytes, processor_time }

const marker: i32 = -9999

// README.md gives 16 bytes a cell, and this leaves a little for rounding to pages.
const most_bytes = 17

// Awkward ground may take this many times as long as the survey. It really takes up to about 3.
const most_slowdown = 6

fn main() {
  side = Env.args().first()?.to_int() else panic("usage: fill SIDE")
  check_memory(side)

  usual = time_fill("a noisy survey", side, with_gaps(survey.survey(side, 10.0), 1), 50)
  if usual > 60s { panic("a noisy survey takes over a minute") }

  limit = usual * most_slowdown
  for landscape in Landscape.all {
    check_awkward(landscape.name, side, landscape.elevations(side, side), limit)
  }

  // With a third of the cells missing, ponds are large before any water rises.
  static = with_gaps(Landscape.static.elevations(side, side), 35)
  check_awkward("static with many gaps", side, static, limit)
  check_awkward("stairs", side, stairs(side), limit)
}

// This has to run first, since it goes by the process's peak.
fn check_memory(side: Int) {
  elevations = Landscape.static.elevations(side, side)
  before = peak_bytes()
  filled = fill_hollows(side, side, elevations, 1000)
  bytes = F64(peak_bytes() - before) / F64(filled.size)
  Console.print("{bytes.to_fixed(1)} bytes a cell, with the result")
  if bytes > F64(most_bytes) { panic("filling takes more memory than it should") }
}

fn check_awkward(name: Str, side: Int, take elevations: List<i32>, limit: Duration) {
  shallow = time_fill(name, side, elevations, 50)

  // Behind a wall, nothing drains until the very end.
  for i in 0..side {
    for cell in [i, i * side, i * side + side - 1, (side - 1) * side + i] {
      elevations[cell] = i32.max_value()
    }
  }

  deep = time_fill("{name} behind a wall", side, elevations, Int.max_value())
  if max(shallow, deep) > limit { panic("{name} takes far longer than a noisy survey") }
}

fn time_fill(name: Str, side: Int, elevations: [i32], depth: Int) -> Duration {
  start = processor_time()
  filled = fill_hollows(side, side, elevations, depth, marker)
  time = processor_time() - start
  Console.print("{name}, to a depth of {depth}: {time.ms()} ms")
  for i, before in elevations {
    if before != marker and not 0 <= Int(filled[i]) - before <= depth {
      panic("a measured cell was lowered, or raised by more than the depth")
    }
  }

  time
}

fn with_gaps(take elevations: List<i32>, percent: Int) -> List<i32> {
  var rng = random.new(1)
  for edit elevation in elevations {
    if rng.below(100) < percent { elevation = marker }
  }

  elevations
}

// Each trench is deeper than the last, and behind a higher ridge, so the ponds form one long chain.
fn stairs(side: Int) -> List<i32> {
  List.filled_by(side * side, i => i32(if i % side % 2 == 0 { i % side } else { -(i % side) }))
}
