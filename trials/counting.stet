// Judges days against their true readings, and counts how many of a kind come back.

import cores
import random { Rng }
import sumcoder { Gap, Inbox, Label, SumCount, Tolerance, recover }
import ../demo/vines { true_error }
import ../support/days { rounded_day }
import ../support/journey { Sensor, curve_of }

pub data Broken { rule: Text }

pub Broken is Shown {
  fn text(self) -> Text { @rule }
}

pub data Outcome { is_reliable: Bool, error: F64, bound: F64? }

pub fn outcome(inbox: Inbox, readings: [i16], tolerance: Tolerance) -> Outcome {
  recovery = recover(inbox, tolerance)
  curve = curve_of(recovery)
  error = true_error(curve.values, readings)
  Outcome { is_reliable: recovery is :reliable(_), error, bound: curve.check.error_bound }
}

// The values are rounded to make the readings.
pub data Day { values: List<F64>, tolerance: Tolerance, gaps: List<Gap> = [] }

// Returns how many sensors, counting from 0, get a reliable curve that's truly within the
// tolerance.
pub fn count_passes(sums: SumCount, sensors: Size, day_of: concurrent fn(edit Rng) -> Day) -> Int {
  cores
    .map(List.filled_by(sensors, sensor => u16(sensor)), sensor => {
      var rng = random.new(sensor)
      day = day_of(edit rng)
      readings = rounded_day(day.values.size, time => day.values[time])
      inbox = Sensor { label: Label { sensor, day: 300 }, sums }.deliver(readings, day.gaps)
      found = outcome(inbox, readings, day.tolerance)
      found.is_reliable and found.error <= day.tolerance
    })
    .count(has_passed => has_passed)
}

pub fn expect_at_least(least: Int, passes: Int, what: Str) {
  if passes < least {
    fail Broken { rule: "{what}: {passes} passed, and {least} should" }
  }
}
