// Readings and gaps for tests and scripts to send.

import random
import ../demo/vines { Kind }

pub fn nearest_int(value: F64) -> Int { value.round().to_int() else panic("it's finite") }

// Rounds the value at each time to a reading.
pub fn rounded_day(size: Size, value_at: fn(Size) -> F64) -> List<i16> {
  List.filled_by(size, time => i16(nearest_int(value_at(time))))
}

// Each step is a time and a height.
pub fn staircase(steps: [(Int, Int)], size: Size) -> List<i16> {
  List.filled_by(size, time => {
    i16(steps.sum(((start, height)) => if time >= start { height } else { 0 }))
  })
}

// One of the demo's kinds of day.
pub fn made_up(kind: Kind, seed: Int, size: Size = 288) -> List<i16> {
  var rng = random.new(seed)
  vines.day(kind, size, edit rng)
}
