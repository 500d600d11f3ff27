// Curves that the check sums alone would let through.

import random
import sumcoder { Heading, Inbox, Label, Limits, Packet, recover }
import ../coder/helpers { gaps_within }
import ../demo/vines { true_error }
import ../support/days { nearest_int }
import ../support/journey { Sensor }
import ../support/plain { sum_of }

// With these sensors' patterns, the two spikes cancel in all eight check sums.
test "a day with two spikes isn't passed as a flat line" {
  label = Label { sensor: each(u16(268), 1024, 1793, 2758), day: 300 }
  readings = List.filled_by(1440, time => i16(if time == 400 or time == 900 { 5000 } else { 2000 }))
  expect match recover(Sensor { label, sums: 32 }.deliver(readings), 20.0) {
    :reliable(curve) => true_error(curve.values, readings) <= 20.0
    :unreliable(_, doubt) => doubt is :over_tolerance
  }
}

fn forge(edit inbox: Inbox, heading: Heading, index: u8, sum: F64) {
  inbox.accept(Packet { heading, first: index, codes: [i32(nearest_int(sum))] })
}

// The check sums are forged from the curve itself, so they never show anything wrong with it.
test "a curve passes only at a tolerance that covers what it misses the fitting sums by" (
  label: Label,
  pairs: List<(u8, u8)>,
  has_limits: Bool,
) {
  heading = Heading { label, readings: 200, step: 1, sum_count: 64, gaps: gaps_within(200, pairs) }
  var rng = random.new(label.sensor), inbox = Inbox.new(label)
  day = List.filled_by(200, time => {
    if heading.gaps.has(time) { none } else { some(F64(rng.between(1000, 3000))) }
  })

  fitting = rng.sample(List.filled_by(48, i => u8(i + i / 3)), rng.between(30, 48))
  for index in fitting { forge(edit inbox, heading, index, sum_of(label, index, day)) }

  limits = if has_limits { Limits(highest: 900) } else { Limits() }
  :unreliable(curve, :too_few_checks) = recover(inbox, 0.0, limits) else panic("not doubted")
  for index in 3..64 by 4 {
    forge(edit inbox, heading, u8(index), sum_of(label, u8(index), curve.values))
  }

  squares = fitting.sum(i => (sum_of(label, i, day) - sum_of(label, i, curve.values)).powi(2))
  miss = (squares / F64(fitting.size * curve.taken)).sqrt()

  // A day of a few readings can be fitted exactly, and then the check's own margin decides.
  if miss < 10.0 { return }
  expect recover(inbox, 0.999_999 * miss, limits) is :unreliable(_, :over_tolerance)
  expect recover(inbox, 1.000_001 * miss, limits) is :reliable(_)
}
