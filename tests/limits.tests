// Curves that are kept within limits, through the calls that a user has.

import math { tau }
import sumcoder { CrossedLimits, Curve, Gap, Inbox, Limits, NothingToFit, Recovery, recover }
import ../coder/helpers { gaps_of }
import ../support/days { rounded_day }
import ../support/journey { Sensor, curve_of, reliable }

// It takes its readings one at a time, as a real sensor would.
const vine = Sensor { batch_size: 1 }

// A day of 1,440 readings, each of which depends on the height of the sun, from -1 to 1.
fn sunny_day(reading_at: fn(F64) -> F64) -> List<i16> {
  rounded_day(1440, time => reading_at((tau * (F64(time) + 0.5 - 360.0) / 1440.0).sin()))
}

fn light() -> List<i16> { sunny_day(sun => max(1500.0 * sun, 0.0)) }

fn flat(size: Size, reading: i16) -> List<i16> { List.filled(size, reading) }

fn watering() -> List<i16> { flat(600, 2000) + flat(840, 2250) }

fn values_of(curve: Curve) -> List<F64> { curve.values.filter_map(slot => slot) }

test "a night's ripples below 0 become exactly 0, and nothing else changes" {
  inbox = vine.deliver(light())
  free = reliable(recover(inbox, 100.0))
  expect values_of(free).count(value => value < 0.0) == 294 and free.moved == 0
  expect values_of(free).min_by(value => value)?.to_fixed(1) == "-24.8"

  curve = reliable(recover(inbox, 100.0, Limits(lowest: 0)))
  expect values_of(curve) == values_of(free).map(value => if value < 0.0 { 0.0 } else { value })
  expect curve.moved == 294 and curve.terms == free.terms and curve.terms.size == 12
}

test "no light is negative when a packet is lost" {
  inbox = vine.inbox_of(vine.packets(light())[1..])
  curve = reliable(recover(inbox, 100.0, Limits(lowest: 0)))
  expect curve.moved == 402 and values_of(curve).all(value => value >= 0.0)
}

test "fog is no more than 100% humid" {
  inbox = vine.deliver(sunny_day(sun => min(850.0 - 250.0 * sun, 1000.0)))
  curve = reliable(recover(inbox, 50.0, Limits(highest: 1000)))
  expect curve.moved == 188 and values_of(curve).max_by(value => value) == 1000.0
  expect curve.values[720]?.to_fixed(2) == "601.68"
}

test "limits that no value reaches change nothing" {
  inbox = vine.deliver(watering())
  recovery = recover(inbox, 10.0, Limits(0, 5000))
  expect recovery == recover(inbox, 10.0) and reliable(recovery).moved == 0
}

test "equal limits leave one value" {
  inbox = vine.deliver(flat(1440, 500))
  expect values_of(reliable(recover(inbox, 10.0))).all(value => value.to_fixed(1) == "500.1")
  curve = reliable(recover(inbox, 10.0, Limits(500, 500)))
  expect values_of(curve) == List.filled(1440, 500.0) and curve.moved == 1440
}

test "a value that's already on a limit isn't counted" {
  curve = reliable(recover(vine.deliver(flat(1440, 0)), 10.0, Limits(lowest: 0)))
  expect values_of(curve) == List.filled(1440, 0.0) and curve.moved == 0
}

fn recover_between(inbox: Inbox, lowest: i16, highest: i16) -> Recovery {
  recover(inbox, 10.0, Limits(lowest, highest))
}

test "crossed limits are refused, even if there's nothing to fit" {
  inbox = each(vine.deliver(watering()), Inbox.new(vine.label))
  expect recover_between(inbox, 1000, 999) fails CrossedLimits { lowest: 1000, highest: 999 }
  expect recover_between(Inbox.new(vine.label), 0, 1000) fails NothingToFit {}
}

test "limits that cut off real readings make a curve unreliable" {
  // With no limits this day is reliable. These put 840 of its values 150 too low.
  :unreliable(curve, :over_tolerance) =
    recover(vine.deliver(watering()), 10.0, Limits(highest: 2100)) else panic("not doubted")
  error = 150.0 * (840.0 / 1440.0).sqrt()
  expect curve.moved == 840
  expect curve.check.mismatch is some(mismatch) and 0.6 * error < mismatch < 1.4 * error
}

test "a missed time gets no value from a limit, and isn't counted" {
  inbox = vine.deliver(flat(1440, 500), [Gap { start: 600, length: 120 }])
  curve = reliable(recover(inbox, 10.0, Limits(501, 501)))
  expect curve.moved == 1320 and curve.taken == 1320
  for time, slot in curve.values {
    expect slot == if 600 <= time < 720 { none } else { some(501.0) }
  }
}

test "any limits on any day only clamp the curve that it has with none" (
  first: i16,
  later: [i16?; 11],
  lowest: i16?,
  highest: i16?,
) {
  // A reading that's none is missed, so the 0 in its place is never sent. Twelve that begin with
  // one that's taken can't have more than six gaps.
  day = [some(first)] + later[..]
  missed = List.filled_by(day.size, time => time).filter(time => day[time] is none)
  inbox = vine.deliver(day.map(slot => slot else 0), gaps_of(missed.map(time => (time, 1))).list())
  low = lowest.map(limit => F64(limit)) else -F64.infinity()
  high = highest.map(limit => F64(limit)) else F64.infinity()
  limits = Limits(lowest, highest) catch CrossedLimits(_) {
    expect low > high
    return
  }

  (free, curve) = (curve_of(recover(inbox, 10.0)), curve_of(recover(inbox, 10.0, limits)))
  expect low <= high and curve.values == free.values.map(slot => slot.map(v => v.clamp(low, high)))
  expect curve.moved == values_of(free).count(value => not (low <= value <= high))
  expect curve.terms == free.terms and curve.gaps == free.gaps and curve.taken == free.taken
  if curve.moved == 0 { expect curve == free }
}

// This has to compile as it did before there were limits.
fn old_caller(inbox: Inbox) -> Curve fails NothingToFit {
  curve = reliable(recover(inbox, 10.0))
  Curve {
    values: curve.values,
    terms: curve.terms,
    gaps: curve.gaps,
    taken: curve.taken,
    check: curve.check,
  }
}

test "a caller that gives no limits has no new failure to handle or field to fill" {
  inbox = vine.deliver(watering())
  expect old_caller(inbox) == reliable(recover(inbox, 10.0, Limits()))
}
