import ./encoder { Encoder }
import ./helpers { gaps_of }
import ./packet { Step }

const day = Heading { label: Label { sensor: 7, day: 100 }, readings: 16, step: 1, sum_count: 256 }

// The first few check sums of a day whose readings are all 0.
fn zeros(count: Size) -> List<Sum> {
  List.filled_by(count, i => Sum { index: 4 * i + 3, value: 0 })
}

fn flat(value: F64) -> List<F64?> { List.filled(day.readings, some(value)) }

// The verdict when the fitting sums have nothing against the curve.
fn Check.doubt_alone(self, tolerance: Tolerance) -> Doubt? {
  @doubt(day, [Sum { index: 0, value: 0 }], flat(0.0), tolerance)
}

test "the true readings have no mismatch" {
  readings = List.filled_by(day.readings, time => i16(time * time - 50))
  var encoder = Encoder<256>.new(day.label, 1)
  encoder.add(readings)
  sums = zeros(64).map(sum => Sum { ..sum, value: encoder.sums[sum.index] })
  check = measure(day, sums, readings.map(reading => some(F64(reading))))
  expect check.mismatch == 0.0 and check.doubt_alone(0.2) is none
}

test "the mismatch is the root-mean-square error" {
  // One error of 40 in 16 readings shows in full in every sum.
  var curve = flat(0.0)
  curve[5] = 40.0
  check = measure(day, zeros(24), curve)
  expect check.mismatch == 10.0
  expect check.doubt_alone(15.0) == :over_tolerance and check.doubt_alone(16.0) is none
}

test "a curve that meets the bound is doubted if its mismatch with the fitting sums is too large" {
  check = measure(day, zeros(24), flat(0.0))
  fitting = [Sum { index: 0, value: 40 }]
  expect check.doubt(day, fitting, flat(0.0), 10.0) is none
  expect check.doubt(day, fitting, flat(0.0), 9.999) == :over_tolerance
}

test "a gap waters down neither the mismatch nor its bound" {
  var curve = flat(0.0)
  curve[5] = 40.0
  whole = Heading { ..day, step: 100 }
  length = each(1, 60_000)
  broken = Heading { ..whole, readings: day.readings + length, gaps: gaps_of([(3, length)]) }
  check = measure(broken, zeros(24), curve[..3] + List<F64?>.filled(length, none) + curve[3..])
  expect check.mismatch == 10.0 and check == measure(whole, zeros(24), curve)
}

test "even a perfect curve is doubted if too few sums check it" {
  count = each(0..=8)
  check = measure(day, zeros(count), flat(0.0))
  expect (check.mismatch is none) == (count == 0)
  expect check.doubt_alone(1000.0) == if count < 8 { some(Doubt.too_few_checks) } else { none }
}

test "coarse rounding can't hide an error" {
  // Readings that are all 100 would round to these same sums.
  check = measure(Heading { ..day, step: 4000 }, zeros(64), flat(0.0))
  expect check.mismatch == 0.0 and check.doubt_alone(100.0) == :over_tolerance
}

test "the bound covers an error that rounding hides completely" {
  // One reading is just under half a step and the rest are 0, so every sum rounds to 0.
  (step, size) = each((3, 1), (4001, 16), (65_535, 1440))
  heading = Heading { ..day, step, readings: size }
  error = F64(step / 2) / F64(size).sqrt()
  count = each(8, 64)
  check = measure(heading, zeros(count), List.filled(size, some(0.0)))
  expect check.mismatch == 0.0

  // The margin for chance comes on top, and nothing else does.
  bound = check.error_bound else panic("there are enough sums")
  expect 1.0 <= bound / (error * margin(count)) <= F64(step) / F64(step - 1) + 1e-12
}

test "rounding never gives a lower bound than exact sums would" (
  label: Label,
  step: Step,
  samples: [(i16, i16); 3],
) {
  var encoder = Encoder<32>.new(label, step)
  encoder.add(samples.map(sample => sample.0))
  curve = samples.map(sample => some(F64(sample.1)))
  heading = Heading { label, readings: 3, step, sum_count: 32 }
  exact = zeros(8).map(sum => Sum { ..sum, value: encoder.sums[sum.index] })
  rounded = exact.map(sum => Sum { ..sum, value: packet.round(i32(sum.value), step) * step })

  mismatch = measure(heading, exact, curve).mismatch else panic("there are sums")
  bound = measure(heading, rounded, curve).error_bound else panic("there are enough sums")
  expect bound >= mismatch * margin(8) * (1.0 - 1e-12)
}

test "a curve that isn't finite fails" {
  curve = flat(each(F64.nan(), F64.infinity()))
  expect measure(day, zeros(8), curve).doubt_alone(F64.max_value()) == :over_tolerance
}

test "the margin agrees with a table of chi-squared" {
  (checks, quantile) = each((8, 1.344), (24, 9.886), (60, 35.534))
  expect 0.999 < margin(checks) / (F64(checks) / quantile).sqrt() < 1.03
}

test "the margin always widens the bound, and less with more sums" {
  for checks in min_checks..64 { expect margin(checks) > margin(checks + 1) > 1.28 }
}

test "an error just over the tolerance passes about one time in 100 at most" {
  // Ten checks are the worst for two spikes, and 17 for three.
  (spikes, checks) = each((2, 8), (2, 10), (3, 17), (16, 8), (16, 24))
  curve = List.filled_by(day.readings, time => some(if time < spikes { 1000.0 } else { 0.0 }))
  error = 1000.0 * (F64(spikes) / F64(day.readings)).sqrt()
  var passes = 0
  for sensor in 0..3000 {
    heading = Heading { ..day, label: Label { sensor: u16(sensor), day: 0 } }
    if measure(heading, zeros(checks), curve).doubt_alone(0.999 * error) is none { passes += 1 }
  }

  expect passes <= 45
}
