// Whole days, from the sensor to the curve, through the calls that a user has.

import random
import sumcoder {
  Curve, Encoder, Heading, Inbox, Label, NothingToFit, Packet, Recovery, Shape, recover,
}
import ../demo/vines { Kind, true_error }

const vine = Label { sensor: 7, day: 100 }

fn packets_of(label: Label, readings: [i16], frame_size: Size = 51) -> List<Packet> {
  var encoder = Encoder<128>.new(label, 4), packets = List<Packet>()
  var frame = List.filled(frame_size, u8(0))
  encoder.add(readings)
  encoder.send(edit frame, bytes => packets.push(sumcoder.parse(bytes)))
  packets
}

fn inbox_of(packets: [Packet]) -> Inbox {
  var inbox = Inbox.new(packets[0].heading.label)
  for packet in packets { inbox.accept(packet) }
  inbox
}

// A packet for each sum, so that a test can lose or change just the ones that it chooses.
fn single_sums(label: Label, readings: [i16]) -> List<Packet> {
  packets_of(label, readings).flat_map(packet => {
    List.filled_by(packet.codes.size, i => Packet {
      heading: packet.heading,
      first: packet.first + i,
      codes: [packet.codes[i]],
    })
  })
}

fn made_up(kind: Kind, seed: Int, readings: Size = 288) -> List<i16> {
  var rng = random.new(seed)
  vines.day(kind, readings, edit rng)
}

fn wave_day(wave: Shape, size: Size) -> List<i16> {
  List.filled_by(size, time => {
    i16((2000.0 + 400.0 * wave.value(time, size)).round().to_int() else panic("it's small"))
  })
}

// Each step is a time and a height.
fn staircase(steps: [(Int, Int)], size: Size) -> List<i16> {
  List.filled_by(size, time => {
    i16(steps.sum(((start, height)) => if time >= start { height } else { 0 }))
  })
}

// All 96 sums of a day, with no rounding.
fn exact_inbox(label: Label, readings: [i16]) -> Inbox {
  var encoder = Encoder<96>.new(label, 1), inbox = Inbox.new(label), frame = [u8(0); 51]
  encoder.add(readings)
  encoder.send(edit frame, bytes => inbox.accept(sumcoder.parse(bytes)))
  inbox
}

fn curve_of(recovery: Recovery) -> Curve {
  match recovery {
    :reliable(curve) | :unreliable(curve, _) => curve
  }
}

test "a wave and a step come back as just those terms" {
  readings = List.filled_by(288, time => {
    wave = 400.0 * sumcoder.Shape.sine(2).value(time, 288)
    i16((wave.round().to_int() else panic("it's small")) + if time >= 100 { 2250 } else { 2000 })
  })

  :reliable(curve) = recover(inbox_of(packets_of(vine, readings)), 1.0) else panic("unreliable")
  terms = curve.terms.sorted_by(term => term.amount).map(term => (term.shape, term.amount.round()))
  expect terms == [(:step(100), 250.0), (:sine(2), 400.0), (:level, 2000.0)]
  expect true_error(curve.values, readings) < 0.4
}

test "a wave of 16 cycles comes back from half-hourly readings" {
  sums = single_sums(vine, wave_day(:sine(2 * 16), 48)).first_items(32)
  :reliable(curve) = recover(inbox_of(sums), 15.0) else panic("unreliable")
  expect curve.terms.map(term => term.shape) == [:level, :sine(2 * 16)]
}

test "any wave of up to 24 cycles comes back as one term, if each cycle has two readings" {
  size = each(5, 24, 47, 95, 200)
  half_cycles = each(1..=min(2 * 24, size))
  readings = wave_day(each(Shape.cosine(half_cycles), Shape.sine(half_cycles)), size)
  sums = single_sums(vine, readings).first_items(64)
  :reliable(curve) = recover(inbox_of(sums), 15.0) else panic("unreliable")

  // Small terms may follow the readings' own rounding.
  expect curve.terms.count(term => term.shape is not :level and term.amount.abs() > 4.0) <= 1
  expect true_error(curve.values, readings) < 1.0
}

test "a flat day comes back flat, however short or extreme" {
  readings = List.filled(each(1, 2, 3, 50), i16(each(0, -32_768, 32_767)))
  :reliable(curve) = recover(inbox_of(packets_of(vine, readings)), 5.0) else panic("unreliable")
  expect true_error(curve.values, readings) <= 2.0
}

test "a curve isn't limited to the range of a reading" {
  // The nearest multiples of the step are beyond it.
  var encoder = Encoder<32>.new(vine, 20_000), inbox = Inbox.new(vine), frame = [u8(0); 51]
  reading = i16(each(-32_768, 32_767))
  encoder.add([reading])
  encoder.send(edit frame, bytes => inbox.accept(sumcoder.parse(bytes)))
  [some(value)] = curve_of(recover(inbox, 15.0)).values else panic("there's one reading")
  expect value.is_near(40_000.0 * F64(reading.sign()), 1e-9)
}

test "a step that the sums show exactly comes back with no other terms" {
  (start, height) = (each(1..20), each(1, 30_000))
  readings = List.filled_by(20, time => i16(if time < start { -height } else { height }))
  var encoder = Encoder<64>.new(vine, 1), inbox = Inbox.new(vine), frame = [u8(0); 51]
  encoder.add(readings)
  encoder.send(edit frame, bytes => inbox.accept(sumcoder.parse(bytes)))
  :reliable(curve) = recover(inbox, 0.5) else panic("unreliable")
  expect curve.terms.map(term => term.shape) == [:level, :step(start)]
}

test "two waterings come back with no term of zero beside them" {
  readings = staircase([(16, 486), (29, 406)], 40)
  label = Label { sensor: u16(each(0..20)), day: 1 }
  :reliable(curve) = recover(exact_inbox(label, readings), 1.0) else panic("unreliable")
  expect curve.terms.sorted_by(term => term.amount).map(term => term.shape)
    == [:level, :step(29), :step(16)]
}

test "a few steps that the sums show exactly come back as just those steps" (seed: u16) {
  var rng = random.new(seed)
  size = rng.between(20, 100)
  starts = rng.sample(List.filled_by(size - 1, i => i + 1), rng.between(1, 4))
  readings = staircase(starts.map(start => (start, rng.between(100, 5000))), size)
  :reliable(curve) =
    recover(exact_inbox(Label { sensor: seed, day: 1 }, readings), 1.0) else panic("unreliable")
  expect curve.terms.all(term => term.shape is :level or term.amount.abs() > 1e-6)
  expect true_error(curve.values, readings) < 1e-6

  // A term for each reading fits any day exactly, and the search may settle for that.
  if curve.terms.size == size { return }
  expect curve.terms.size == 1 + starts.size
  for start in starts { expect curve.terms.any(term => term.shape == :step(start)) }
}

test "a timer's six rises come back as just those steps" {
  starts = [120, 360, 600, 840, 1080, 1320]
  label = Label { sensor: 1207, day: 300 }
  var encoder = Encoder<96>.new(label, 32), inbox = Inbox.new(label), frame = [u8(0); 51]
  encoder.add(staircase([(0, 2000)] + starts.map(start => (start, 250)), 1440))
  encoder.send(edit frame, bytes => inbox.accept(sumcoder.parse(bytes)))
  :reliable(curve) = recover(inbox, 10.0) else panic("unreliable")
  expect curve.terms.size == 7 and curve.terms[0].shape is :level
  for start in starts {
    expect curve.terms.any(term => term.shape == :step(start) and (term.amount - 250.0).abs() < 2.0)
  }
}

test "an orchard's days come back, and the mismatch is near the true error" {
  readings = made_up(each(Kind.canopy, Kind.soil, Kind.sap), 1)
  :reliable(curve) = recover(inbox_of(packets_of(vine, readings)), 15.0) else panic("unreliable")
  error = true_error(curve.values, readings)
  expect error < 6.0 and curve.check.sums == 32
  expect curve.check.mismatch is some(mismatch) and 0.6 * error < mismatch < 1.4 * error
}

test "short pulses come back with their edges in place" {
  readings = made_up(:humidity, each(0..6))
  :reliable(curve) = recover(inbox_of(packets_of(vine, readings)), 15.0) else panic("unreliable")
  for time, slot in curve.values {
    expect slot is some(value) and (value - F64(readings[time])).abs() < 20.0
  }
}

// With these sensors' patterns, rounding error wrecks one of the mixes that the search tries.
test "a smooth hump comes back, even if part of the search goes astray" {
  (sensor, width) = each((u16(1659), 45.0), (u16(8413), 20.0))
  readings = List.filled_by(288, time => {
    value = 10_000.0 * (-((F64(time) - 150.0) / width).powi(2)).exp()
    i16(value.round().to_int() else panic("it's small"))
  })

  recovery = recover(inbox_of(packets_of(Label { sensor, day: 1 }, readings)), 15.0)
  expect true_error(curve_of(recovery).values, readings) < 1.0
  expect recovery is :reliable(_)
}

test "nearly every day comes back from half of its sums, and with few terms" {
  kind = each(Kind.canopy, Kind.soil, Kind.humidity, Kind.sap)
  var found = 0
  for seed in 0..20 {
    readings = made_up(kind, seed)
    half = single_sums(Label { sensor: u16(seed), day: 2 }, readings).first_items(64)
    curve = curve_of(recover(inbox_of(half), 20.0))
    if true_error(curve.values, readings) < 10.0 and curve.terms.size <= 12 { found += 1 }
  }

  expect found >= 19
}

test "the verdict turns exactly where the tolerance meets the error bound" {
  inbox = inbox_of(packets_of(vine, made_up(each(Kind.canopy, Kind.loose_wire), 1)))
  bound = curve_of(recover(inbox, 0.0)).check.error_bound else panic("32 check sums arrived")
  expect recover(inbox, bound) is :reliable(_)
  expect recover(inbox, F64.from_bits(bound.bits() - 1)) is :unreliable(_, :over_tolerance)
}

test "noise is marked unreliable" (seed: u16) {
  packets = packets_of(Label { sensor: seed, day: 1 }, made_up(:loose_wire, seed, 200))
  expect recover(inbox_of(packets), 100.0) is :unreliable(_, :over_tolerance)
}

test "wrong or lost check sums change the verdict, and never the curve" (seed: u8, shift: i16) {
  packets = single_sums(vine, made_up(:canopy, seed, 100))
  honest = curve_of(recover(inbox_of(packets), 50.0))

  var tampered = copy packets
  for index in 3..128 by 4 { tampered[index].codes[0] += i32(1_000_000) + shift }
  :unreliable(curve, :over_tolerance) = recover(inbox_of(tampered), 50.0) else panic("not doubted")
  expect curve.values == honest.values and curve.terms == honest.terms

  unchecked = inbox_of(packets.filter(packet => packet.first % 4 != 3))
  :unreliable(blind, :too_few_checks) = recover(unchecked, 50.0) else panic("not doubted")
  expect blind.values == honest.values and blind.check.mismatch is none
}

test "a lost packet is left out, where zeros in its place would ruin the day" {
  readings = made_up(:canopy, 1)
  packets = packets_of(vine, readings)
  lost = packets[each(0..packets.size)]
  rest = packets.filter(packet => packet != lost)
  expect inbox_of(rest).missing() == lost.codes.size
  :reliable(curve) = recover(inbox_of(rest), 15.0) else panic("unreliable")
  expect true_error(curve.values, readings) < 6.0

  zeroed = Packet { ..lost, codes: lost.codes.map(_ => i32(0)) }
  expect recover(inbox_of(rest + [zeroed]), 15.0) is :unreliable(_, :over_tolerance)
}

test "any number of check sums gives a verdict, and it takes eight to pass" {
  var encoder = Encoder<256>.new(vine, 1), inbox = Inbox.new(vine)
  encoder.add([5, 5, 9, 9])
  heading = Heading { label: vine, readings: 4, step: 1, sum_count: 256 }
  checks = each(0..=64)
  for first, sum in encoder.sums {
    if first % 4 != 3 or first / 4 < checks {
      inbox.accept(Packet { heading, first, codes: [sum] })
    }
  }

  recovery = recover(inbox, 1.0)
  expect curve_of(recovery).check.sums == checks and (recovery is :reliable(_)) == (checks >= 8)
}

test "an encoder can send partway through a day, but an inbox holds one sending" {
  readings = made_up(:canopy, 1)
  var encoder = Encoder<128>.new(vine, 4), frame = [u8(0); 51], morning = Inbox.new(vine)
  encoder.add(readings[..100])
  encoder.send(edit frame, bytes => morning.accept(sumcoder.parse(bytes)))

  var later = List<Packet>()
  encoder.add(readings[100..])
  encoder.send(edit frame, bytes => later.push(sumcoder.parse(bytes)))
  expect later == packets_of(vine, readings)
  for packet in later { expect morning.accept(packet) fails :other_heading }

  :reliable(curve) = recover(morning, 15.0) else panic("unreliable")
  expect true_error(curve.values, readings[..100]) < 6.0
}

test "with no fitting sums there's no curve, and not a flat one at zero" {
  expect recover(Inbox.new(vine), 15.0) fails NothingToFit {}
  checks = single_sums(vine, made_up(:canopy, 1)).filter(packet => packet.first % 4 == 3)
  expect recover(inbox_of(checks), 15.0) fails NothingToFit {}
}

test "any readings and any losses give a finite curve or none" (
  label: Label,
  first: i16,
  later: List<i16>,
  kept: u8,
) {
  packets = single_sums(label, [first] + later).first_items(1 + Int(kept))
  curve = curve_of(recover(inbox_of(packets), 15.0) catch NothingToFit(_) {
    // Every fitting sum's signs would have to cancel.
    expect packets.size < 24
    return
  })

  expect curve.values.size == 1 + later.size
    and curve.values.all(slot => slot is some(value) and value.is_finite())
}
