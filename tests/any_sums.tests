// Sums that no smooth day would give, as from a faulty sensor or a forged packet.

import random
import sumcoder { Curve, Heading, Inbox, Label, NothingToFit, Packet, Step, recover }

const vine = Label { sensor: 7, day: 100 }

// Recovers a day from just these sums, and checks what has to hold of any curve.
fn sound_curve(heading: Heading, codes: Map<u8, i32>) -> Curve? {
  var inbox = Inbox.new(heading.label)
  for index, code in codes {
    inbox.accept(Packet { heading, first: index, codes: [code] })
  }

  curve = match recover(inbox, 15.0) catch NothingToFit(_) { return none } {
    :reliable(found) | :unreliable(found, _) => found
  }

  expect 2 * curve.terms.size <= codes.count((index, _) => index % 4 != 3)
  expect curve.values.all(value => value.is_finite())
  for term in curve.terms {
    expect match term.shape {
      :level => true
      :step(start) => 0 < start < heading.readings
      :cosine(half_cycles) | :sine(half_cycles) => 1 <= half_cycles <= 2 * 24
    }
  }

  curve
}

test "any sums give a sound curve or none" (
  label: Label,
  size: u8,
  step: Step,
  codes: Map<u8, i32>,
) {
  _ = sound_curve(Heading { label, readings: 1 + Int(size), step, sum_count: 256 }, codes)
}

test "a few sums of noise aren't explained by as many terms" {
  count = each(1..=20)
  var rng = random.new(count), codes = Map<u8, i32>()
  for index in 0..count { codes[u8(index)] = i32(rng.between(-1_000_000, 1_000_000)) }
  curve = sound_curve(Heading { label: vine, readings: 101, step: 1, sum_count: 32 }, codes)
  expect (curve is none) == (count == 1)
}
