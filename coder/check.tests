import ./encoder { Encoder }
import ./pattern { Label }

const day = Heading { label: Label { sensor: 7, day: 100 }, readings: 16, step: 1, sum_count: 256 }

// The first few check sums of a day whose readings are all 0.
fn zeros(count: Size) -> List<Sum> {
  List.filled_by(count, i => Sum { index: 4 * i + 3, value: 0 })
}

fn flat(value: F64) -> List<F64> { List.filled(day.readings, value) }

test "the true readings have no mismatch" {
  readings = List.filled_by(day.readings, time => i16(time * time - 50))
  var encoder = Encoder<256>.new(day.label, 1)
  encoder.add(readings)
  sums = zeros(64).map(sum => Sum { ..sum, value: encoder.sums[sum.index] })
  check = measure(day, sums, readings.map(reading => F64(reading)))
  expect check.mismatch == 0.0 and check.doubt(0.2) is none
}

test "the mismatch is the root-mean-square error" {
  // One error of 40 in 16 readings shows in full in every sum.
  var curve = flat(0.0)
  curve[5] = 40.0
  check = measure(day, zeros(24), curve)
  expect check.mismatch == 10.0
  expect check.doubt(15.0) == :over_tolerance and check.doubt(16.0) is none
}

test "even a perfect curve is doubted if too few sums check it" {
  count = each(0..=8)
  check = measure(day, zeros(count), flat(0.0))
  expect (check.mismatch is none) == (count == 0)
  expect check.doubt(1000.0) == if count < 8 { some(Doubt.too_few_checks) } else { none }
}

test "coarse rounding can't hide an error" {
  // Readings that are all 100 would round to these same sums.
  check = measure(Heading { ..day, step: 4000 }, zeros(64), flat(0.0))
  expect check.mismatch == 0.0 and check.doubt(100.0) == :over_tolerance
}

test "a curve that isn't finite fails" {
  curve = flat(each(F64.nan(), F64.infinity()))
  expect measure(day, zeros(8), curve).doubt(F64.max_value()) == :over_tolerance
}

test "the margin agrees with a table of chi-squared" {
  (checks, quantile) = each((8, 1.344), (24, 9.886), (60, 35.534))
  expect 0.999 < margin(checks) / (F64(checks) / quantile).sqrt() < 1.03
}

test "an error just over the tolerance passes about one time in 100 at most" {
  // Ten checks are the worst for two spikes, and 17 for three.
  (spikes, checks) = each((2, 8), (2, 10), (3, 17), (16, 8), (16, 24))
  curve = List.filled_by(day.readings, time => if time < spikes { 1000.0 } else { 0.0 })
  error = 1000.0 * (F64(spikes) / F64(day.readings)).sqrt()
  var passes = 0
  for sensor in 0..3000 {
    heading = Heading { ..day, label: Label { sensor: u16(sensor), day: 0 } }
    if measure(heading, zeros(checks), curve).doubt(0.999 * error) is none { passes += 1 }
  }

  expect passes <= 45
}
