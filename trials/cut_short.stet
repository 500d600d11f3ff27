// Days of one wave whose first or last hours are missed, as after a late start or a flat battery.

import math { tau }
import sumcoder { Gap }
import ./counting { Day, count_passes, expect_at_least }

// The wave rises through its middle at the given time.
pub fn wave_day(period: F64, rise: F64, gaps: [Gap]) -> Day {
  values = List.filled_by(1440, time => 2000.0 + 1000.0 * (tau * (F64(time) - rise) / period).sin())
  Day { values, tolerance: 20.0, gaps }
}

pub fn first(length: u16) -> Gap { Gap { start: 0, length } }

pub fn last(length: u16) -> Gap { Gap { start: 1440 - length, length } }

// Only a few phases are hard, and random ones would seldom meet them. So this draws from every
// sixteenth of a turn, for each wave of a whole number of half cycles, and for those between.
fn check_waves(gaps: [Gap], days: Size) {
  passes = count_passes(96, days, (edit rng) => {
    period = 2.0 * 1440.0 / (F64(rng.between(2, 96)) / 2.0)
    wave_day(period, period * F64(rng.below(16)) / 16.0 - 0.5, gaps)
  })

  expect_at_least(days - days / 500, passes, "one wave, with the gaps {gaps}")
}

pub fn check_each_gap(days: Size) {
  for length in [u16(240), 360, 480, 720] {
    check_waves([first(length)], days)
    check_waves([last(length)], days)
  }

  check_waves([first(120), last(360)], days)
  check_waves([Gap { start: 200, length: 480 }], days)
}
