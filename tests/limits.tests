// Curves that are kept within limits, through the calls that a user has.

import math { tau }
import sumcoder {
  CrossedLimits, Curve, Encoder, Inbox, Label, Limits, NothingToFit, Recovery, parse, recover,
}

const vine = Label { sensor: 1207, day: 300 }

// A reading that's none is missed. The first few packets can be lost.
fn inbox_of(readings: [i16?], lost: Size = 0) -> Inbox {
  var encoder = Encoder<96>.new(vine, 32), inbox = Inbox.new(vine), frame = [u8(0); 51], sent = 0
  for slot in readings {
    if slot is some(reading) { encoder.add([reading]) } else { encoder.miss(1) }
  }

  encoder.send(edit frame, bytes => {
    sent += 1
    if sent > lost { inbox.accept(parse(bytes)) }
  })

  inbox
}

// A day of 1,440 readings, each of which depends on the height of the sun, from -1 to 1.
fn sunny_day(reading_at: fn(F64) -> F64) -> List<i16?> {
  List.filled_by(1440, time => {
    sun = (tau * (F64(time) + 0.5 - 360.0) / 1440.0).sin()
    some(i16(reading_at(sun).round().to_int() else panic("it's small")))
  })
}

fn light() -> List<i16?> { sunny_day(sun => max(1500.0 * sun, 0.0)) }

fn flat(size: Size, reading: i16) -> List<i16?> { List.filled(size, some(reading)) }

fn watering() -> List<i16?> { flat(600, 2000) + flat(840, 2250) }

fn reliable(recovery: Recovery) -> Curve {
  :reliable(curve) = recovery else panic("unreliable")
  curve
}

fn curve_of(recovery: Recovery) -> Curve {
  match recovery {
    :reliable(curve) | :unreliable(curve, _) => curve
  }
}

fn values_of(curve: Curve) -> List<F64> { curve.values.filter_map(slot => slot) }

test "a night's ripples below 0 become exactly 0, and nothing else changes" {
  inbox = inbox_of(light())
  free = reliable(recover(inbox, 100.0))
  expect values_of(free).count(value => value < 0.0) == 294 and free.moved == 0
  expect values_of(free).min_by(value => value)?.to_fixed(1) == "-24.8"

  curve = reliable(recover(inbox, 100.0, Limits(lowest: 0)))
  expect values_of(curve) == values_of(free).map(value => if value < 0.0 { 0.0 } else { value })
  expect curve.moved == 294 and curve.terms == free.terms and curve.terms.size == 12
}

test "no light is negative when a packet is lost" {
  curve = reliable(recover(inbox_of(light(), lost: 1), 100.0, Limits(lowest: 0)))
  expect curve.moved == 402 and values_of(curve).all(value => value >= 0.0)
}

test "fog is no more than 100% humid" {
  inbox = inbox_of(sunny_day(sun => min(850.0 - 250.0 * sun, 1000.0)))
  curve = reliable(recover(inbox, 50.0, Limits(highest: 1000)))
  expect curve.moved == 188 and values_of(curve).max_by(value => value) == 1000.0
  expect curve.values[720]?.to_fixed(2) == "601.68"
}

test "limits that no value reaches change nothing" {
  inbox = inbox_of(watering())
  recovery = recover(inbox, 10.0, Limits(0, 5000))
  expect recovery == recover(inbox, 10.0) and reliable(recovery).moved == 0
}

test "equal limits leave one value" {
  inbox = inbox_of(flat(1440, 500))
  expect values_of(reliable(recover(inbox, 10.0))).all(value => value.to_fixed(1) == "500.1")
  curve = reliable(recover(inbox, 10.0, Limits(500, 500)))
  expect values_of(curve) == List.filled(1440, 500.0) and curve.moved == 1440
}

test "a value that's already on a limit isn't counted" {
  curve = reliable(recover(inbox_of(flat(1440, 0)), 10.0, Limits(lowest: 0)))
  expect values_of(curve) == List.filled(1440, 0.0) and curve.moved == 0
}

fn recover_between(inbox: Inbox, lowest: i16, highest: i16) -> Recovery {
  recover(inbox, 10.0, Limits(lowest, highest))
}

test "crossed limits are refused, even if there's nothing to fit" {
  inbox = each(inbox_of(watering()), Inbox.new(vine))
  expect recover_between(inbox, 1000, 999) fails CrossedLimits { lowest: 1000, highest: 999 }
  expect recover_between(Inbox.new(vine), 0, 1000) fails NothingToFit {}
}

test "limits that cut off real readings make a curve unreliable" {
  // With no limits this day is reliable. These put 840 of its values 150 too low.
  :unreliable(curve, :over_tolerance) =
    recover(inbox_of(watering()), 10.0, Limits(highest: 2100)) else panic("not doubted")
  error = 150.0 * (840.0 / 1440.0).sqrt()
  expect curve.moved == 840
  expect curve.check.mismatch is some(mismatch) and 0.6 * error < mismatch < 1.4 * error
}

test "a missed time gets no value from a limit, and isn't counted" {
  inbox = inbox_of(flat(600, 500) + List<i16?>.filled(120, none) + flat(720, 500))
  curve = reliable(recover(inbox, 10.0, Limits(501, 501)))
  expect curve.moved == 1320 and curve.taken == 1320
  for time, slot in curve.values {
    expect slot == if 600 <= time < 720 { none } else { some(501.0) }
  }
}

test "any limits on any day only clamp the curve that it has with none" (
  first: i16,
  later: [i16?; 11],
  lowest: i16?,
  highest: i16?,
) {
  // Twelve readings that begin with one that's taken can't have more than six gaps.
  inbox = inbox_of([some(first)] + later[..])
  low = lowest.map(limit => F64(limit)) else -F64.infinity()
  high = highest.map(limit => F64(limit)) else F64.infinity()
  limits = Limits(lowest, highest) catch CrossedLimits(_) {
    expect low > high
    return
  }

  (free, curve) = (curve_of(recover(inbox, 10.0)), curve_of(recover(inbox, 10.0, limits)))
  expect low <= high and curve.values == free.values.map(slot => slot.map(v => v.clamp(low, high)))
  expect curve.moved == values_of(free).count(value => not (low <= value <= high))
  expect curve.terms == free.terms and curve.gaps == free.gaps and curve.taken == free.taken
  if curve.moved == 0 { expect curve == free }
}

// This has to compile as it did before there were limits.
fn old_caller(inbox: Inbox) -> Curve fails NothingToFit {
  curve = reliable(recover(inbox, 10.0))
  Curve {
    values: curve.values,
    terms: curve.terms,
    gaps: curve.gaps,
    taken: curve.taken,
    check: curve.check,
  }
}

test "a caller that gives no limits has no new failure to handle or field to fill" {
  inbox = inbox_of(watering())
  expect old_caller(inbox) == reliable(recover(inbox, 10.0, Limits()))
}
