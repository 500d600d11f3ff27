// Judges a curve by the sums, and above all by those that were held out of its fit.
//
// Each sum gives every reading a random sign. So if the curve was found without seeing a sum, the
// square of their difference is on average the curve's total squared error, whatever its shape.
// A missed reading is in no sum, so that total is averaged over the readings taken alone.

import ./inbox { Sum }
import ./packet { Heading }
import ./pattern { Label, SumIndex, max_readings }

// Two equal errors cancel in half of all sums, so a handful of sums can hide them altogether. With
// eight, that happens one time in 256.
pub const min_checks = 8

// The root-mean-square error that a caller will accept, in the readings' own units.
pub type Tolerance = F64 where it.is_finite() and it >= 0.0

pub data Check {
  // How many check sums arrived.
  sums: Size,
  // The curve's root-mean-square error as those sums measure it, or none if there are none.
  mismatch: F64?,
  // A limit on the true error that holds about 99 times in 100, or none if there are too few sums.
  error_bound: F64?,
}

pub type Doubt = too_few_checks | over_tolerance

Doubt is Shown {
  fn text(self) -> Text {
    match self {
      :too_few_checks => "fewer than {min_checks} check sums arrived"
      :over_tolerance => "the check sums don't show that it's within the tolerance"
    }
  }
}

internal fn measure(heading: Heading, checks: [Sum], curve: [F64?]) -> Check {
  require curve.size == heading.readings
  claim result.sums == checks.size
  claim (result.mismatch is none) == checks.is_empty()
  claim (result.error_bound is none) == (checks.size < 8)

  claim if result.mismatch is some(measured) {
    identical(measured, mismatch_of(heading, checks, curve))
  }

  // The bound allows for a whole half step of rounding in every sum, and then for chance.
  claim if result.mismatch is some(measured) and result.error_bound is some(bound) {
    identical(
      bound,
      (measured + F64(heading.step) / 2.0 / F64(heading.taken()).sqrt()) * margin(checks.size),
    )
  }

  if checks.is_empty() { return Check { sums: 0, mismatch: none, error_bound: none } }

  mismatch = measure_mismatch(heading, checks, curve)
  if checks.size < min_checks {
    return Check { sums: checks.size, mismatch, error_bound: none }
  }

  // Rounding may have moved every sum half a step toward the curve, and hidden that much error.
  hidden = F64(heading.step) / 2.0 / F64(heading.taken()).sqrt()
  Check { sums: checks.size, mismatch, error_bound: (mismatch + hidden) * margin(checks.size) }
}

// Gives the verdict on the curve that this check was measured on. It returns why the curve can't be
// relied on, or none if it can.
internal fn Check.doubt(
  self,
  heading: Heading,
  fitting: [Sum],
  curve: [F64?],
  tolerance: Tolerance,
) -> Doubt? {
  require curve.size == heading.readings
  claim (result is none)
    == (@error_bound is some(limit)
      and limit <= tolerance
      and mismatch_of(heading, fitting, curve) <= tolerance)

  claim (result == :too_few_checks) == (@error_bound is none)

  bound = @error_bound else return :too_few_checks

  // The fitting sums flatter a curve, so they can't vouch for one. But they can show an error that
  // happens to cancel in every check sum. This way round, a measure that isn't a number fails.
  is_within = bound <= tolerance and measure_mismatch(heading, fitting, curve) <= tolerance
  if is_within { none } else { :over_tolerance }
}

fn measure_mismatch(heading: Heading, sums: [Sum], curve: [F64?]) -> F64 {
  require curve.size == heading.readings
  claim identical(result, mismatch_of(heading, sums, curve))

  var squares = 0.0
  for done, sum in sums {
    invariant identical(squares, squared_differences(heading.label, sums[..done], curve))

    squares += (F64(sum.value) - predicted(heading, sum.index, curve)).powi(2)
  }

  (squares / F64(sums.size) / F64(heading.taken())).sqrt()
}

// Returns the sum that the sensor would have kept if its readings had been the curve. This shares
// none of the fit's tuned code, so that a mistake there can't vouch for itself.
fn predicted(heading: Heading, index: SumIndex, curve: [F64?]) -> F64 {
  require curve.size == heading.readings
  claim identical(result, curve_total(heading.label, index, curve))

  var total = 0.0
  for time, slot in curve {
    value = slot else continue
    total += value * F64(1 - 2 * Int(pattern.subtracts(heading.label, index, u16(time))))
  }

  total
}

// Returns the factor by which this many sums understate an error one time in 200, from Wilson and
// Hilferty's form of the chi-squared distribution. An error of just a few spikes isn't quite
// normal, and gets past up to twice as often.
fn margin(checks: Size) -> F64 {
  variance = 2.0 / (9.0 * F64(checks))
  (1.0 - variance - 2.576 * variance.sqrt()).pow(-1.5)
}

// The mismatch between a curve and some sums is the root mean square of how far each is from the
// curve's own, for each reading taken.
pub spec fn mismatch_of(day: Heading, sums: [Sum], curve: [F64?]) -> F64 {
  (squared_differences(day.label, sums, curve) / F64(sums.size) / F64(day.taken())).sqrt()
}

// The total of the squared differences between some sums and the curve's.
spec fn squared_differences(label: Label, sums: [Sum], curve: [F64?]) -> F64 {
  last = sums.last() else return 0.0
  difference = F64(last.value) - curve_total(label, last.index, curve)
  squared_differences(label, sums[..sums.size - 1], curve) + difference.powi(2)
}

// The curve's values, added up with one sum's signs.
spec fn curve_total(label: Label, sum: SumIndex, curve: [F64?]) -> F64 {
  time = curve.size - 1
  if not (0 <= time < max_readings) { return 0.0 }
  sign = if pattern.subtracts(label, sum, u16(time)) { -1 } else { 1 }
  before = curve_total(label, sum, curve[..time])
  if curve[time] is some(value) { before + value * F64(sign) } else { before }
}
