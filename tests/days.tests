// Whole days, from the sensor to the curve, through the calls that a user has.

import random
import sumcoder { Encoder, Inbox, Label, NothingToFit, Packet, Shape, recover }
import ../demo/vines { Kind, true_error }
import ../support/days { made_up, rounded_day, staircase }
import ../support/journey { Sensor, curve_of, parsed, reliable, sent, single_sums }

const vine = Sensor { label: Label { sensor: 7, day: 100 }, sums: 128, step: 4 }

// A sensor like the vine's, with another pattern.
fn neighbor(sensor: u16, day: u16) -> Sensor { Sensor { ..vine, label: Label { sensor, day } } }

// A sensor that sends its sums with no rounding.
fn exact(sensor: u16) -> Sensor { Sensor { label: Label { sensor, day: 1 }, step: 1 } }

// An inbox that has only a day's first few sums.
fn first_sums(sensor: Sensor, readings: [i16], count: Size) -> Inbox {
  sensor.inbox_of(single_sums(sensor.packets(readings)).first_items(count))
}

fn wave_day(wave: Shape, size: Size) -> List<i16> {
  rounded_day(size, time => 2000.0 + 400.0 * wave.value(time, size))
}

test "a wave and a step come back as just those terms" {
  readings = rounded_day(288, time => {
    400.0 * Shape.sine(2).value(time, 288) + if time >= 100 { 2250.0 } else { 2000.0 }
  })

  curve = reliable(recover(vine.deliver(readings), 1.0))
  terms = curve.terms.sorted_by(term => term.amount).map(term => (term.shape, term.amount.round()))
  expect terms == [(:step(100), 250.0), (:sine(2), 400.0), (:level, 2000.0)]
  expect true_error(curve.values, readings) < 0.4
}

test "a wave of 16 cycles comes back from half-hourly readings" {
  curve = reliable(recover(first_sums(vine, wave_day(:sine(2 * 16), 48), 32), 15.0))
  expect curve.terms.map(term => term.shape) == [:level, :sine(2 * 16)]
}

test "any wave of up to 24 cycles comes back as one term, if each cycle has two readings" {
  size = each(5, 24, 47, 95, 200)
  half_cycles = each(1..=min(2 * 24, size))
  readings = wave_day(each(Shape.cosine(half_cycles), Shape.sine(half_cycles)), size)
  curve = reliable(recover(first_sums(vine, readings, 64), 15.0))

  // Small terms may follow the readings' own rounding.
  expect curve.terms.count(term => term.shape is not :level and term.amount.abs() > 4.0) <= 1
  expect true_error(curve.values, readings) < 1.0
}

test "a flat day comes back flat, however short or extreme" {
  readings = List.filled(each(1, 2, 3, 50), i16(each(0, -32_768, 32_767)))
  curve = reliable(recover(vine.deliver(readings), 5.0))
  expect true_error(curve.values, readings) <= 2.0
}

test "a curve isn't limited to the range of a reading" {
  // The nearest multiples of the step are beyond it.
  reading = i16(each(-32_768, 32_767))
  inbox = Sensor { ..vine, sums: 32, step: 20_000 }.deliver([reading])
  [some(value)] = curve_of(recover(inbox, 15.0)).values else panic("there's one reading")
  expect value.is_near(40_000.0 * F64(reading.sign()), 1e-9)
}

test "a step that the sums show exactly comes back with no other terms" {
  (start, height) = (each(1..20), each(1, 30_000))
  readings = List.filled_by(20, time => i16(if time < start { -height } else { height }))
  inbox = Sensor { ..vine, sums: 64, step: 1 }.deliver(readings)
  curve = reliable(recover(inbox, 0.5))
  expect curve.terms.map(term => term.shape) == [:level, :step(start)]
}

test "two waterings come back with no term of zero beside them" {
  readings = staircase([(16, 486), (29, 406)], 40)
  curve = reliable(recover(exact(u16(each(0..20))).deliver(readings), 1.0))
  expect curve.terms.sorted_by(term => term.amount).map(term => term.shape)
    == [:level, :step(29), :step(16)]
}

test "a few steps that the sums show exactly come back as just those steps" (seed: u16) {
  var rng = random.new(seed)
  size = rng.between(20, 100)
  starts = rng.sample(List.filled_by(size - 1, i => i + 1), rng.between(1, 4))
  readings = staircase(starts.map(start => (start, rng.between(100, 5000))), size)
  curve = reliable(recover(exact(seed).deliver(readings), 1.0))
  expect curve.terms.all(term => term.shape is :level or term.amount.abs() > 1e-6)
  expect true_error(curve.values, readings) < 1e-6

  // A term for each reading fits any day exactly, and the search may settle for that.
  if curve.terms.size == size { return }
  expect curve.terms.size == 1 + starts.size
  for start in starts { expect curve.terms.any(term => term.shape == :step(start)) }
}

test "a timer's six rises come back as just those steps" {
  starts = [120, 360, 600, 840, 1080, 1320]
  readings = staircase([(0, 2000)] + starts.map(start => (start, 250)), 1440)
  curve = reliable(recover(Sensor {}.deliver(readings), 10.0))
  expect curve.terms.size == 7 and curve.terms[0].shape is :level
  for start in starts {
    expect curve.terms.any(term => term.shape == :step(start) and (term.amount - 250.0).abs() < 2.0)
  }
}

test "short pulses come back with their edges in place" {
  readings = made_up(:humidity, each(0..6))
  curve = reliable(recover(vine.deliver(readings), 15.0))
  for time, slot in curve.values {
    expect slot is some(value) and (value - F64(readings[time])).abs() < 20.0
  }
}

// With these sensors' patterns, rounding error wrecks one of the mixes that the search tries.
test "a smooth hump comes back, even if part of the search goes astray" {
  (sensor, width) = each((u16(1659), 45.0), (u16(8413), 20.0))
  readings = rounded_day(288, time => 10_000.0 * (-((F64(time) - 150.0) / width).powi(2)).exp())
  recovery = recover(neighbor(sensor, 1).deliver(readings), 15.0)
  expect true_error(curve_of(recovery).values, readings) < 1.0
  expect recovery is :reliable(_)
}

test "nearly every day comes back from half of its sums, and with few terms" {
  kind = each(Kind.canopy, Kind.soil, Kind.humidity, Kind.sap)
  var found = 0
  for seed in 0..20 {
    readings = made_up(kind, seed)
    half = first_sums(neighbor(u16(seed), 2), readings, 64)
    curve = curve_of(recover(half, 20.0))
    if true_error(curve.values, readings) < 10.0 and curve.terms.size <= 12 { found += 1 }
  }

  expect found >= 19
}

test "a lost packet is left out, where zeros in its place would ruin the day" {
  readings = made_up(:canopy, 1)
  packets = vine.packets(readings)
  lost = packets[each(0..packets.size)]
  rest = packets.filter(packet => packet != lost)
  expect vine.inbox_of(rest).missing() == lost.codes.size
  curve = reliable(recover(vine.inbox_of(rest), 15.0))
  expect true_error(curve.values, readings) < 6.0

  zeroed = Packet { ..lost, codes: lost.codes.map(_ => i32(0)) }
  expect recover(vine.inbox_of(rest + [zeroed]), 15.0) is :unreliable(_, :over_tolerance)
}

test "an encoder can send partway through a day, but an inbox holds one sending" {
  readings = made_up(:canopy, 1)
  var encoder = Encoder<128>.new(vine.label, vine.step)
  encoder.add(readings[..100])
  var morning = vine.inbox_of(parsed(sent(encoder)))

  encoder.add(readings[100..])
  later = parsed(sent(encoder))
  expect later == vine.packets(readings)
  for packet in later { expect morning.accept(packet) fails :other_heading }

  curve = reliable(recover(morning, 15.0))
  expect true_error(curve.values, readings[..100]) < 6.0
}

test "with no fitting sums there's no curve, and not a flat one at zero" {
  expect recover(Inbox.new(vine.label), 15.0) fails NothingToFit {}
  checks = single_sums(vine.packets(made_up(:canopy, 1))).filter(packet => packet.first % 4 == 3)
  expect recover(vine.inbox_of(checks), 15.0) fails NothingToFit {}
}

test "any readings and any losses give a finite curve or none" (
  label: Label,
  first: i16,
  later: List<i16>,
  kept: u8,
) {
  inbox = first_sums(Sensor { ..vine, label }, [first] + later, 1 + Int(kept))
  curve = curve_of(recover(inbox, 15.0) catch NothingToFit(_) {
    // Every fitting sum's signs would have to cancel.
    expect 1 + Int(kept) < 24
    return
  })

  expect curve.values.size == 1 + later.size
    and curve.values.all(slot => slot is some(value) and value.is_finite())
}
