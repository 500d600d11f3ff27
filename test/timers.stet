// Checks that a timer's steps come back, on drawn days and on four that are exactly even.

import sumcoder { SumCount }
import ../support/days { rises }
import ../trials/counting { Day, count_passes, expect_at_least }
import ../trials/timers { check_each_timer, evenly, switches }

fn check_day(what: Str, sums: SumCount, values: List<F64>) {
  expect_at_least(190, count_passes(sums, 200, _ => Day { values, tolerance: 10.0 }), what)
}

fn main() {
  check_each_timer(6)
  check_day("six rises", 96, rises(evenly(120, 240, 6)))
  check_day("six switches", 96, switches(evenly(120, 240, 6)))
  check_day("five switches", 96, switches(evenly(240, 240, 5)))
  check_day("eight switches", 128, switches(evenly(90, 180, 8)))
}
