// Counts how many days of a kind come back, for the scripts beside this.

import cores
import random { Rng }
import sumcoder { Gap, Label, SumCount, Tolerance }
import ./orchard { Broken, Outcome, outcome }

// The values are rounded to make the readings.
pub data Day { values: List<F64>, tolerance: Tolerance, gaps: List<Gap> = [] }

// A level of 2,000 that rises by 250 at each of some times.
pub fn rises(times: [Int], size: Size = 1440) -> List<F64> {
  List.filled_by(size, time => 2000.0 + 250.0 * F64(times.count(start => start <= time)))
}

// Returns how many sensors, counting from 0, get a reliable curve that's truly within the
// tolerance.
pub fn count_passes(sums: SumCount, sensors: Size, day_of: concurrent fn(edit Rng) -> Day) -> Int {
  cores
    .map(List.filled_by(sensors, sensor => u16(sensor)), sensor => {
      var rng = random.new(sensor)
      day = day_of(edit rng)
      found = send(Label { sensor, day: 300 }, day, sums)
      found.is_reliable and found.error <= day.tolerance
    })
    .count(has_passed => has_passed)
}

pub fn expect_at_least(least: Int, passes: Int, what: Str) {
  if passes < least {
    fail Broken { rule: "{what}: {passes} passed, and {least} should" }
  }
}

fn send(label: Label, day: Day, sums: SumCount) -> Outcome {
  match sums {
    32 => send_with<32>(label, day)
    64 => send_with<64>(label, day)
    96 => send_with<96>(label, day)
    128 => send_with<128>(label, day)
    160 => send_with<160>(label, day)
    192 => send_with<192>(label, day)
    224 => send_with<224>(label, day)
    else => send_with<256>(label, day)
  }
}

fn send_with<n>(label: Label, day: Day) -> Outcome {
  readings = day.values.map(value => i16(value.round().to_int() else panic("it's finite")))
  outcome<n>(label, readings, day.gaps, 32, () => false, day.tolerance)
}
