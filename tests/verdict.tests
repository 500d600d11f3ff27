// Which curves are called reliable, and the doubt that's given for the others.

import math { tau }
import random
import sumcoder { Heading, Inbox, Label, Limits, Packet, recover }
import ../coder/helpers { gaps_within }
import ../demo/vines { Kind, true_error }
import ../support/days { made_up, nearest_int, rounded_day, staircase }
import ../support/journey { Sensor, curve_of, reliable, single_sums }
import ../support/plain { sum_of }

const vine = Sensor { label: Label { sensor: 7, day: 100 }, sums: 128, step: 4 }

test "an orchard's days come back, and the mismatch is near the true error" {
  readings = made_up(each(Kind.canopy, Kind.soil, Kind.sap), 1)
  curve = reliable(recover(vine.deliver(readings), 15.0))
  error = true_error(curve.values, readings)
  expect error < 6.0 and curve.check.sums == 32
  expect curve.check.mismatch is some(mismatch) and 0.6 * error < mismatch < 1.4 * error
}

test "the verdict turns exactly where the tolerance meets the error bound" {
  inbox = vine.deliver(made_up(each(Kind.canopy, Kind.loose_wire), 1))
  bound = curve_of(recover(inbox, 0.0)).check.error_bound else panic("32 check sums arrived")
  expect recover(inbox, bound) is :reliable(_)
  expect recover(inbox, F64.from_bits(bound.bits() - 1)) is :unreliable(_, :over_tolerance)
}

test "noise is marked unreliable" (seed: u16) {
  sensor = Sensor { ..vine, label: Label { sensor: seed, day: 1 } }
  expect recover(sensor.deliver(made_up(:loose_wire, seed, 200)), 100.0)
    is :unreliable(_, :over_tolerance)
}

test "wrong or lost check sums change the verdict, and never the curve" (seed: u8, shift: i16) {
  packets = single_sums(vine.packets(made_up(:canopy, seed, 100)))
  honest = curve_of(recover(vine.inbox_of(packets), 50.0))

  var tampered = copy packets
  for index in 3..128 by 4 { tampered[index].codes[0] += i32(1_000_000) + shift }
  :unreliable(curve, :over_tolerance) =
    recover(vine.inbox_of(tampered), 50.0) else panic("not doubted")
  expect curve.values == honest.values and curve.terms == honest.terms

  unchecked = vine.inbox_of(packets.filter(packet => packet.first % 4 != 3))
  :unreliable(blind, :too_few_checks) = recover(unchecked, 50.0) else panic("not doubted")
  expect blind.values == honest.values and blind.check.mismatch is none
}

test "any number of check sums gives a verdict, and it takes eight to pass" {
  sums = single_sums(Sensor { ..vine, sums: 256, step: 1 }.packets([5, 5, 9, 9]))
  checks = each(0..=64)
  inbox = vine.inbox_of(sums.filter(sum => sum.first % 4 != 3 or sum.first / 4 < checks))
  recovery = recover(inbox, 1.0)
  expect curve_of(recovery).check.sums == checks and (recovery is :reliable(_)) == (checks >= 8)
}

test "either packet of 32 sums gives a curve and a mismatch, but too few checks for a bound" {
  (lost, missing, checks) = each((0, 20, 3), (1, 12, 5))
  sensor = Sensor { sums: 32 }
  var packets = sensor.packets(staircase([(0, 2000), (600, 250)], 1440))
  expect packets.size == 2
  packets.remove(lost)
  inbox = sensor.inbox_of(packets)
  expect inbox.missing() == missing

  :unreliable(curve, :too_few_checks) = recover(inbox, 1000.0) else panic("not doubted")
  expect curve.terms.map(term => term.shape) == [:level, :step(600)] and curve.check.sums == checks
  expect curve.check.mismatch is not none and curve.check.error_bound is none
}

test "a wave of over 24 cycles a day is doubted, even with the most sums" {
  readings = rounded_day(1440, time => 2000.0 + 100.0 * (tau * F64(time) / 55.0).sin())
  :unreliable(curve, :over_tolerance) =
    recover(Sensor { sums: 256 }.deliver(readings), 20.0) else panic("not doubted")
  expect curve.check.mismatch?.round() == 70.0
}

fn two_spikes() -> List<i16> {
  List.filled_by(1440, time => i16(if time == 400 or time == 900 { 5000 } else { 2000 }))
}

// With these sensors' patterns, the two spikes cancel in all eight check sums.
test "a day with two spikes isn't passed as a flat line" {
  label = Label { sensor: each(u16(268), 1024, 1793, 2758), day: 300 }
  readings = two_spikes()
  expect match recover(Sensor { label, sums: 32 }.deliver(readings), 20.0) {
    :reliable(curve) => true_error(curve.values, readings) <= 20.0
    :unreliable(_, doubt) => doubt is :over_tolerance
  }
}

const unlucky = Sensor { label: Label { sensor: 268, day: 300 }, sums: 32 }

test "the fitting sums raise the same doubt as the check sums, although the bound is met" {
  :unreliable(curve, doubt) = recover(unlucky.deliver(two_spikes()), 20.0) else panic("not doubted")
  expect curve.check.error_bound?.to_fixed(1) == "4.1" and doubt is :over_tolerance
  expect "{doubt}" == "the check sums don't show that it's within the tolerance"
}

test "too few checks is the doubt that's given when the fitting sums object too" {
  sums = single_sums(unlucky.packets(two_spikes()))
  :unreliable(curve, :too_few_checks) =
    recover(unlucky.inbox_of(sums[..31]), 20.0) else panic("not doubted")
  expect curve.check.sums == 7
  expect curve.values == curve_of(recover(unlucky.inbox_of(sums), 20.0)).values
}

fn forge(edit inbox: Inbox, heading: Heading, index: u8, sum: F64) {
  inbox.accept(Packet { heading, first: index, codes: [i32(nearest_int(sum))] })
}

// The check sums are forged from the curve itself, so they never show anything wrong with it.
test "a curve passes only at a tolerance that covers its mismatch with the fitting sums" (
  label: Label,
  pairs: List<(u8, u8)>,
  has_limits: Bool,
) {
  heading = Heading { label, readings: 200, step: 1, sum_count: 64, gaps: gaps_within(200, pairs) }
  var rng = random.new(label.sensor), inbox = Inbox.new(label)
  day = List.filled_by(200, time => {
    if heading.gaps.has(time) { none } else { some(F64(rng.between(1000, 3000))) }
  })

  fitting = rng.sample(List.filled_by(48, i => u8(i + i / 3)), rng.between(30, 48))
  for index in fitting { forge(edit inbox, heading, index, sum_of(label, index, day)) }

  limits = if has_limits { Limits(highest: 900) } else { Limits() }
  :unreliable(curve, :too_few_checks) = recover(inbox, 0.0, limits) else panic("not doubted")
  for index in 3..64 by 4 {
    forge(edit inbox, heading, u8(index), sum_of(label, u8(index), curve.values))
  }

  squares = fitting.sum(i => (sum_of(label, i, day) - sum_of(label, i, curve.values)).powi(2))
  mismatch = (squares / F64(fitting.size * curve.taken)).sqrt()

  // A day of a few readings can be fitted exactly, and then the check's own margin decides.
  if mismatch < 10.0 { return }
  expect recover(inbox, 0.999_999 * mismatch, limits) is :unreliable(_, :over_tolerance)
  expect recover(inbox, 1.000_001 * mismatch, limits) is :reliable(_)
}
