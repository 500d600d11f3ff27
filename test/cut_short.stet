// Checks that one wave comes back from a day that's cut short, on drawn days and on three hard
// ones.

import ../trials/counting { Day, count_passes, expect_at_least }
import ../trials/cut_short { check_each_gap, first, last, wave_day }

fn check_day(what: Str, day: Day) { expect_at_least(190, count_passes(96, 200, _ => day), what) }

fn main() {
  check_each_gap(250)
  check_day("a fast wave that ends early", wave_day(64.0, 7.5, [last(480)]))
  check_day("a fast wave that starts late", wave_day(64.0, 7.5, [first(480)]))
  check_day("a slow wave that ends early", wave_day(240.0, 30.0, [last(360)]))
}
