// Readings and gaps for tests and scripts to send.

import random { Rng }
import sumcoder { Gap }
import ../demo/vines { Kind }

pub fn nearest_int(value: F64) -> Int { value.round().to_int() else panic("it's finite") }

// Rounds the value at each time to a reading.
pub fn rounded_day(size: Size, value_at: fn(Size) -> F64) -> List<i16> {
  List.filled_by(size, time => i16(nearest_int(value_at(time))))
}

// Each step is a time and a height.
pub fn staircase(steps: [(Int, Int)], size: Size) -> List<i16> {
  List.filled_by(size, time => {
    i16(steps.sum(((start, height)) => if time >= start { height } else { 0 }))
  })
}

// A level of 2,000 that rises by 250 at each of some times.
pub fn rises(times: [Int], size: Size = 1440) -> List<F64> {
  List.filled_by(size, time => 2000.0 + 250.0 * F64(times.count(start => start <= time)))
}

// One of the demo's kinds of day.
pub fn made_up(kind: Kind, seed: Int, size: Size = 288) -> List<i16> {
  var rng = random.new(seed)
  vines.day(kind, size, edit rng)
}

// Returns up to six gaps of any lengths, which leave at least one reading.
pub fn awkward_gaps(size: Size, edit rng: Rng) -> List<Gap> {
  count = min(rng.between(1, 6), size / 2)
  edges = rng.sample(List.filled_by(size + 1, time => u16(time)), 2 * count).sorted()
  List
    .filled_by(count, i => Gap { start: edges[2 * i], length: edges[2 * i + 1] - edges[2 * i] })
    .filter(gap => gap.length < size)
}
