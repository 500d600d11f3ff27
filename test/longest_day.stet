// Runs the most readings and the most sums through the optimized code, with a packet lost. Each
// day is tried whole, and with the most gaps, and then again within limits.

import random
import sumcoder { Encoder, Inbox, Label, Limits }
import ../demo/vines { Kind }

// Each is a first time and a length.
const six_gaps = [(0, 500), (9000, 1), (9002, 3000), (20_000, 20_000), (50_000, 7), (65_000, 535)]

fn main() -> u8 {
  if all_come_back([]) and all_come_back(six_gaps) { 0 } else { 1 }
}

fn all_come_back(gaps: [(Int, Int)]) -> Bool {
  var rng = random.new(3)
  for sensor, kind in Kind.all {
    readings = vines.day(kind, 65_535, edit rng)
    label = Label { sensor: u16(sensor), day: 65_535 }
    var encoder = Encoder<256>.new(label, 64), inbox = Inbox.new(label)
    for (start, length) in gaps {
      encoder.add(readings[encoder.readings..start])
      encoder.miss(length)
    }

    for batch in readings[encoder.readings..].chunks(1000) { encoder.add(batch) }

    var frame = [u8(0); 51], sent = 0
    encoder.send(edit frame, bytes => {
      sent += 1
      if sent != 2 { inbox.accept(sumcoder.parse(bytes)) }
    })

    is_right = match sumcoder.recover(inbox, 15.0) {
      :reliable(curve) => vines.true_error(curve.values, readings) < 6.0
        and curve.values.count(value => value is none) == gaps.sum(gap => gap.1)
      :unreliable(_, doubt) => kind is :loose_wire and doubt is :over_tolerance
    }

    if not (is_right and stays_within_limits(inbox, readings)) {
      Log.line("the longest day of {kind.title}, with {gaps.size} gaps, came back wrong")
      return false
    }
  }

  true
}

// The limits cut off the lowest and highest quarters of the readings, which the check has to see.
fn stays_within_limits(inbox: Inbox, readings: [i16]) -> Bool {
  sorted = readings.sorted()
  (low, high) = (sorted[sorted.size / 4], sorted[3 * sorted.size / 4])
  :unreliable(curve, :over_tolerance) =
    sumcoder.recover(inbox, 15.0, Limits(low, high)) else return false
  values = curve.values.filter_map(slot => slot)
  values.size == curve.taken
    and values.all(value => F64(low) <= value <= F64(high))
    and curve.moved == values.count(value => value == F64(low) or value == F64(high))
    and curve.check.error_bound is some(bound)
    and vines.true_error(curve.values, readings) <= bound
}
