// The README's advice on choosing the numbers, and drawn days that follow it.

import math { tau }
import random { Rng }
import ../support/days { rises }
import ./counting { Day, count_passes, expect_at_least }

pub fn advised_sums(waves: Size, steps: Size, readings: Size, noise: F64 = 0.0) -> Int {
  for_waves = if waves == 0 { 0 } else { 32 + 32 * waves }
  per_step = 16 + 8 * Int(waves > 0) + 8 * Int(readings > 2000)
  max((for_waves + per_step * steps).round_up(32), if noise > 0.0 { 64 } else { 32 })
}

// The rounding step is 32.
pub fn rounding_allowance(readings: Size) -> F64 { 3.0 * 32.0 / F64(readings).sqrt() }

fn advised_tolerance(readings: Size, noise: F64, tallest_wave: F64) -> F64 {
  4.0 * noise + rounding_allowance(readings) + tallest_wave / 50.0
}

data Wave { cycles: F64, phase: F64, height: F64 }

// The waves have any speed up to 24 cycles a day and any phase, and the steps any times.
fn drawn_day(waves: Size, steps: Size, readings: Size, noise: F64, edit rng: Rng) -> Day {
  drawn = List.filled_by(waves, _ => Wave {
    cycles: 24.0 * rng.float(),
    phase: rng.float(),
    height: F64(rng.between(100, 1000)),
  })

  var values = rises(List.filled_by(steps, _ => rng.between(1, readings - 1)), readings)
  for time in 0..readings {
    part = F64(time) / F64(readings)
    values[time] += noise * rng.normal()
      + drawn.sum(wave => wave.height * (tau * (wave.cycles * part + wave.phase)).sin())
  }

  tallest = drawn.max_by(wave => wave.height)?.height else 0.0
  Day { values, tolerance: advised_tolerance(readings, noise, tallest) }
}

// Most of these leave no sum to spare. Each is a number of waves and of steps.
const mixes = [(0, 2), (0, 4), (0, 10), (1, 0), (2, 0), (4, 0), (7, 0), (1, 4), (2, 4), (4, 3)]

pub fn check_mixes(readings: Size, noise: F64, days: Size) {
  for (waves, steps) in mixes {
    sums = advised_sums(waves, steps, readings, noise)
    passes =
      count_passes(sums, days, (edit rng) => drawn_day(waves, steps, readings, noise, edit rng))
    what = "{waves} waves and {steps} steps in {readings} readings, with a noise of {noise}"
    expect_at_least(days * 9 / 10, passes, what)
  }
}
