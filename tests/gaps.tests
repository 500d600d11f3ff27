// Days with missed readings, from the sensor to the curve, through the calls that a user has.

import math { tau }
import sumcoder { Curve, DayFull, EmptyDay, Encoder, Gap, TooManyGaps, parse, recover }
import ../demo/vines { true_error }
import ../support/days { rounded_day, staircase }
import ../support/journey { Sensor, parsed, reliable, sent }

const vine = Sensor {}

fn times_with_no_value(curve: Curve) -> List<Int> {
  List.filled_by(curve.values.size, time => time).filter(time => curve.values[time] is none)
}

fn times_in(gaps: [Gap]) -> List<Int> {
  gaps.flat_map(gap => List.filled_by(gap.length, i => gap.start + i))
}

test "missed readings keep their places, however they're marked" {
  var whole = Encoder<32>.new(vine.label, 32)
  whole.add([100, 200])
  var parts = copy whole
  whole.miss(2)
  whole.add([300])
  expect whole.readings == 5 and whole.sums[..8] == [-600, 0, 0, -600, -400, 0, -600, 200]

  for count in [1, 0, 1] {
    parts.miss(count)
    parts.add([])
  }

  parts.add([300])
  expect sent(parts) == sent(whole)
  expect parse(sent(parts)[0]).heading.gaps.list() == [Gap { start: 2, length: 2 }]
}

test "a change of level across a gap is a step at the first reading after it" {
  readings = List.filled(720, i16(2000)) + List.filled(720, i16(2250))
  gaps = [Gap { start: 600, length: 120 }]
  curve = reliable(recover(vine.deliver(readings, gaps), 10.0))
  expect curve.taken == 1320 and curve.gaps == gaps and curve.values.size == 1440
  expect times_with_no_value(curve) == times_in(gaps)
  for time, slot in curve.values {
    if slot is some(value) { expect (value - F64(readings[time])).abs() <= 1.0 }
  }

  [step] = curve.terms.filter(term => term.shape is :step(_) and term.amount.abs() > 1.0)
    else panic("there should be one large step")
  expect step.shape == :step(720) and (step.amount - 250.0).abs() <= 1.0
}

// Half a cosine is nearly flat at both ends of these days, and so explains them about as well.
test "a change of level across a long gap is a step too, and not a wave" {
  (taken, missed) = each((20, 1400), (60, 1320), (100, 5000))
  readings = List.filled(taken + missed, i16(2000)) + List.filled(taken, i16(2250))
  gaps = [Gap { start: u16(taken), length: u16(missed) }]
  curve = reliable(recover(vine.deliver(readings, gaps), 10.0))
  expect curve.terms.map(term => term.shape) == [:level, :step(taken + missed)]
}

test "a slight rise across one missed reading is a step, and not a drift" {
  readings = List.filled(181, i16(2000)) + List.filled(107, i16(2004))
  inbox = Sensor { sums: 32 }.deliver(readings, [Gap { start: 180, length: 1 }])
  curve = reliable(recover(inbox, 20.0))
  expect curve.terms.map(term => term.shape) == [:level, :step(181)]
  expect curve.terms.map(term => term.amount.to_fixed(1)) == ["2000.3", "3.5"]
}

test "a timer's rise that falls in a gap is a step at the first reading after it" {
  rises = [120, 360, 600, 840, 1080, 1320].map(start => (start, 250))
  inbox = vine.deliver(staircase([(0, 2000)] + rises, 1440), [Gap { start: 570, length: 60 }])
  curve = reliable(recover(inbox, 10.0))
  expect curve.taken == 1380 and curve.terms.size == 7 and curve.terms[0].shape is :level
  for start in [120, 360, 630, 840, 1080, 1320] {
    expect curve.terms.any(
      term => term.shape == :step(start) and (term.amount - 250.0).abs() <= 1.0
    )
  }
}

test "a flat day that starts late and ends early is just a level" {
  gaps = [Gap { start: 0, length: 100 }, Gap { start: 1340, length: 100 }]
  curve = reliable(recover(vine.deliver(List.filled(1440, i16(2000)), gaps), 10.0))
  expect curve.taken == 1240 and curve.terms.map(term => term.shape) == [:level]
  expect (curve.terms[0].amount - 2000.0).abs() <= 0.1
}

test "a wave with three gaps comes back whichever packet is lost" {
  readings = rounded_day(1440, time => 2000.0 + 400.0 * (tau * (F64(time) + 0.5) / 1440.0).sin())
  gaps = [
    Gap { start: 0, length: 30 },
    Gap { start: 600, length: 120 },
    Gap { start: 1400, length: 40 },
  ]

  var packets = vine.packets(readings, gaps)
  lost = packets.remove(each(0..packets.size))
  expect vine.inbox_of([lost]).heading is some(day) and day.gaps.list() == gaps

  curve = reliable(recover(vine.inbox_of(packets.reversed() + packets), 10.0))
  expect curve.taken == 1250 and curve.gaps == gaps and times_with_no_value(curve) == times_in(gaps)
  expect true_error(curve.values, readings) < 2.0
  expect curve.terms.any(term => term.shape == :sine(2) and (term.amount - 400.0).abs() < 1.0)
}

test "a wave comes back as just its own terms when the last eight hours are missed" {
  readings = rounded_day(1440, time => 2000.0 + 1000.0 * (tau * (F64(time) - 7.5) / 64.0).sin())
  gaps = [Gap { start: 960, length: 480 }]
  curve = reliable(recover(vine.deliver(readings, gaps), 20.0))
  expect curve.terms.sorted_by(term => term.amount).map(term => term.shape)
    == [:cosine(45), :sine(45), :level]
}

test "a long gap doesn't make a curve look better than it is" {
  var encoder = Encoder<96>.new(vine.label, 32)
  encoder.add(List.filled_by(360, time => i16(if time % 2 == 0 { 2100 } else { 1900 })))
  encoder.miss(each(0, 5400))
  :unreliable(curve, :over_tolerance) =
    recover(vine.inbox_of(parsed(sent(encoder))), 60.0) else panic("not doubted")
  expect curve.check.mismatch?.round() == 70.0 and curve.check.error_bound?.round() == 111.0
}

test "the sixth gap can be lengthened, but there can't be a seventh" {
  var encoder = Encoder<96>.new(vine.label, 32)
  for _ in 0..6 {
    encoder.add([500])
    encoder.miss(1)
  }

  encoder.miss(3)
  expect encoder.gaps.list()[5] == Gap { start: 11, length: 4 }
  encoder.add([500])
  before = sent(encoder)
  expect encoder.miss(1) fails TooManyGaps {}
  expect sent(encoder) == before and vine.inbox_of(parsed(before)).missing() == 0
}

test "missed readings fill a day, but don't make one to send" {
  var encoder = Encoder<96>.new(vine.label, 32)
  encoder.miss(65_534)
  expect sent(encoder) fails EmptyDay {}
  encoder.add([7])
  before = sent(encoder)
  expect encoder.add([7]) fails DayFull { room: 0 }
  expect encoder.miss(1) fails DayFull { room: 0 }
  expect encoder.miss(0) succeeds
  expect sent(encoder) == before

  // The step rounds every sum to 0, and the bound allows for that in the one reading.
  :unreliable(curve, :over_tolerance) =
    recover(vine.inbox_of(parsed(before)), 6.0) else panic("not doubted")
  expect curve.taken == 1 and times_with_no_value(curve).size == 65_534
}

test "an inbox refuses a packet whose gaps differ" {
  readings = List.filled(210, i16(1000))
  first = vine.packets(readings, [Gap { start: 100, length: 10 }])
  second = vine.packets(readings, [Gap { start: 101, length: 10 }])
  var inbox = vine.inbox_of([first[each(0..first.size)]])
  before = copy inbox
  for packet in second { expect inbox.accept(packet) fails :other_heading }
  expect inbox.heading == before.heading and inbox.sums == before.sums
}

test "a receiver from before there were gaps refuses a packet that has any" {
  gaps = List.filled_by(each(1..=6), i => Gap { start: u16(100 + 20 * i), length: 10 })
  for bytes in vine.frames(List.filled(210, i16(1000)), gaps) {
    // It takes all of this byte for the number of sums over 32, and allows no more than 256 sums.
    expect 32 * Int(bytes[8]) > 256
  }
}
