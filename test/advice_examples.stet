// Tries the examples in the README's advice on choosing the numbers.

import math { tau }
import ../support/days { rises }
import ../trials/advice { advised_sums, rounding_allowance }
import ../trials/counting { Day, count_passes, expect_at_least }

fn check_six_waves() {
  periods = [500.0, 190.0, 130.0, 100.0, 80.0, 70.0]
  values = List.filled_by(1440, time => {
    2000.0 + periods.sum(period => 200.0 * (tau * F64(time) / period).sin())
  })

  passes = count_passes(advised_sums(6, 0, 1440), 200, _ => Day { values, tolerance: 20.0 })
  expect_at_least(180, passes, "six waves of ordinary periods")
}

fn check_longest_day() {
  passes = count_passes(advised_sums(0, 6, 65_535), 40, (edit rng) => Day {
    values: rises(List.filled_by(6, _ => rng.between(1, 65_534)), 65_535),
    tolerance: 10.0,
  })

  expect_at_least(36, passes, "six steps on the longest day")
}

fn check_rounding() {
  passes_at = [10.0, rounding_allowance(1440)].map(tolerance => {
    count_passes(32, 200, _ => Day { values: rises([600]), tolerance })
  })

  expect_at_least(200, passes_at[0], "one step, at a tolerance of 10")
  expect_at_least(180, passes_at[1], "one step, at the allowance for rounding")
}

fn main() {
  check_six_waves()
  check_longest_day()
  check_rounding()
}
