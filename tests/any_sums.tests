// Sums that no smooth day would give, as from a faulty sensor or a forged packet.

import math { dot }
import random
import sumcoder {
  Curve, Encoder, Heading, Inbox, Label, NothingToFit, Packet, Step, SumIndex, recover,
}
import ../coder/helpers { gaps_within }
import ../support/journey { curve_of }
import ../support/plain { sums_of }

const vine = Label { sensor: 7, day: 100 }

// Recovers a day from just these sums, and checks what has to hold of any curve.
fn sound_curve(heading: Heading, codes: Map<u8, i32>) -> Curve? {
  var inbox = Inbox.new(heading.label)
  for index, code in codes {
    inbox.accept(Packet { heading, first: index, codes: [code] })
  }

  curve = curve_of(recover(inbox, 15.0) catch NothingToFit(_) { return none })
  expect 2 * curve.terms.size <= codes.count((index, _) => index % 4 != 3)
  for time, slot in curve.values {
    expect if slot is some(value) {
      value.is_finite() and not heading.gaps.has(time)
    } else {
      heading.gaps.has(time)
    }
  }

  expect curve.gaps == heading.gaps.list()
  expect curve.taken == curve.values.count(slot => slot is not none)
  for term in curve.terms {
    expect match term.shape {
      :level => true
      :step(start) => 0 < start < heading.readings and not heading.gaps.has(start)
      :cosine(half_cycles) | :sine(half_cycles) => 1 <= half_cycles <= min(2 * 24, heading.readings)
    }
  }

  // A flat line is always on offer, so no curve should explain its sums less well than one does.
  fitting = codes.keys().map(index => SumIndex(index)).filter(index => index % 4 != 3)
  sums = fitting.map(index => F64(Int(codes[u8(index)]) * heading.step))
  flat = sums_of(heading.label, fitting, curve.values.map(slot => slot.map(_ => 1.0)))
  level = dot(flat, sums) / dot(flat, flat)
  expect distance(sums, sums_of(heading.label, fitting, curve.values))
    <= distance(sums, flat.map(sum => level * sum)) + 1e-9 * dot(sums, sums).sqrt()

  curve
}

fn distance(a: [F64], b: [F64]) -> F64 {
  List.filled_by(a.size, i => (a[i] - b[i]).powi(2)).sum().sqrt()
}

test "any sums give a sound curve or none" (
  label: Label,
  size: u8,
  step: Step,
  codes: Map<u8, i32>,
) {
  _ = sound_curve(Heading { label, readings: 1 + Int(size), step, sum_count: 256 }, codes)
}

test "any sums of a day with gaps give a sound curve or none" (
  label: Label,
  size: u8,
  step: Step,
  codes: Map<u8, i32>,
  pairs: List<(u8, u8)>,
) {
  readings = 1 + Int(size)
  gaps = gaps_within(readings, pairs)
  _ = sound_curve(Heading { label, readings, step, sum_count: 256, gaps }, codes)
}

test "a few sums of noise aren't explained by as many terms" {
  count = each(1..=20)
  var rng = random.new(count), codes = Map<u8, i32>()
  for index in 0..count { codes[u8(index)] = i32(rng.between(-1_000_000, 1_000_000)) }
  curve = sound_curve(Heading { label: vine, readings: 101, step: 1, sum_count: 32 }, codes)
  expect (curve is none) == (count == 1)
}

// The search fills these days with shapes that nearly cancel, which is hardest on its arithmetic.
test "exact sums of a short day of noise give a sound curve" (label: Label) {
  var rng = random.new(Int(label.sensor) * 65_536 + label.day), encoder = Encoder<96>.new(label, 1)
  encoder.add(List.filled_by(rng.between(22, 34), _ => i16(rng.between(-1000, 1000))))
  heading = Heading { label, readings: encoder.readings, step: 1, sum_count: 96 }
  codes = Map.of_pairs(List.filled_by(96, index => (u8(index), encoder.sums[index])))
  expect sound_curve(heading, codes) is not none
}
