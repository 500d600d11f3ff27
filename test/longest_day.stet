// Recovers days of the most readings and the most sums, with a packet lost. Each day is tried
// whole, and with the most gaps, and then again within limits.

import random
import sumcoder { Gap, Inbox, Label, Limits }
import ../demo/vines { Kind }
import ../support/journey { Sensor }

const six_gaps = [
  Gap { start: 0, length: 500 },
  Gap { start: 9000, length: 1 },
  Gap { start: 9002, length: 3000 },
  Gap { start: 20_000, length: 20_000 },
  Gap { start: 50_000, length: 7 },
  Gap { start: 65_000, length: 535 },
]

fn main() -> u8 {
  if all_come_back([], batch_size: 1000) and all_come_back(six_gaps, batch_size: 65_535) {
    0
  } else {
    1
  }
}

fn all_come_back(gaps: [Gap], batch_size: Size) -> Bool {
  var rng = random.new(3)
  for sensor, kind in Kind.all {
    readings = vines.day(kind, 65_535, edit rng)
    label = Label { sensor: u16(sensor), day: 65_535 }
    vine = Sensor { label, sums: 256, step: 64, batch_size }
    var packets = vine.packets(readings, gaps)
    packets.remove(1)
    inbox = vine.inbox_of(packets)

    is_right = match sumcoder.recover(inbox, 15.0) {
      :reliable(curve) => vines.true_error(curve.values, readings) < 6.0
        and curve.values.count(value => value is none) == gaps.sum(gap => Int(gap.length))
      :unreliable(_, doubt) => kind is :loose_wire and doubt is :over_tolerance
    }

    if not (is_right and stays_within_limits(inbox, readings)) {
      Log.line("the longest day of {kind.title}, with {gaps.size} gaps, came back wrong")
      return false
    }
  }

  true
}

// The limits cut off the lowest and highest quarters of the readings, which the check has to see.
fn stays_within_limits(inbox: Inbox, readings: [i16]) -> Bool {
  sorted = readings.sorted()
  (low, high) = (sorted[sorted.size / 4], sorted[3 * sorted.size / 4])
  :unreliable(curve, :over_tolerance) =
    sumcoder.recover(inbox, 15.0, Limits(low, high)) else return false
  values = curve.values.filter_map(slot => slot)
  values.size == curve.taken
    and values.all(value => F64(low) <= value <= F64(high))
    and curve.moved == values.count(value => value == F64(low) or value == F64(high))
    and curve.check.error_bound is some(bound)
    and vines.true_error(curve.values, readings) <= bound
}
