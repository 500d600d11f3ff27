// Days of evenly spaced steps, as watering on a timer gives.

import sumcoder { SumCount }
import ./trials { Day, count_passes, expect_at_least, rises }

// A level that switches between 2,000 and 2,250 at each of some times.
fn switches(times: [Int]) -> List<F64> {
  List.filled_by(1440, time => 2000.0 + 250.0 * F64(times.count(start => start <= time) % 2))
}

fn evenly(first: Int, period: Int, count: Size) -> List<Int> {
  List.filled_by(count, i => first + period * i)
}

fn check_day(what: Str, sums: SumCount, values: List<F64>) {
  expect_at_least(190, count_passes(sums, 200, _ => Day { values, tolerance: 10.0 }), what)
}

fn main() {
  check_day("six rises", 96, rises(evenly(120, 240, 6)))
  check_day("six switches", 96, switches(evenly(120, 240, 6)))
  check_day("five switches", 96, switches(evenly(240, 240, 5)))
  check_day("eight switches", 128, switches(evenly(90, 180, 8)))
}
