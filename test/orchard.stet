// Runs thousands of days through the optimized code. It checks how many sums a shape needs, and
// that the error bound holds on days that the search wasn't made for.

import cores
import random { Rng }
import sumcoder { Encoder, Gap, Inbox, Label, NothingToFit, Term }
import ../demo/vines { Kind }

pub data Outcome { is_reliable: Bool, error: F64, bound: F64? }

pub data Broken { rule: Text }

pub Broken is Shown {
  fn text(self) -> Text { @rule }
}

// Each reading may be anywhere in its range, and the day may be of any length.
type Awkward = staircase | square_wave | spikes | ramp | chirp | noise

fn awkward_day(kind: Awkward, edit rng: Rng) -> List<i16> {
  size = 1 + rng.below(1 << rng.between(1, 10))
  (height, period) = (rng.below(1 << rng.between(1, 15)), 1 + rng.below(size))
  var level = 0
  List.filled_by(size, time => {
    if rng.below(period) == 0 { level = rng.between(-height - 1, height) }
    i16(match kind {
      :staircase => level
      :square_wave => if time / period % 2 == 0 { height } else { -height - 1 }
      :spikes => if rng.below(size) < 2 { height } else { 0 }
      :ramp => height * (time % period) / period
      :chirp => (F64(height) * (F64(time * time) / F64(period * size)).sin()).to_int_clamped(
        -height,
        height,
      )
      :noise => rng.between(-height - 1, height)
    })
  })
}

// Returns up to six gaps of any lengths, which leave at least one reading.
pub fn awkward_gaps(size: Size, edit rng: Rng) -> List<Gap> {
  count = min(rng.between(1, 6), size / 2)
  edges = rng.sample(List.filled_by(size + 1, time => u16(time)), 2 * count).sorted()
  List
    .filled_by(count, i => Gap { start: edges[2 * i], length: edges[2 * i + 1] - edges[2 * i] })
    .filter(gap => gap.length < size)
}

pub fn outcome<n>(
  label: Label,
  day: [i16],
  gaps: [Gap],
  step: sumcoder.Step,
  is_lost: fn() -> Bool,
  tolerance: sumcoder.Tolerance = 20.0,
) -> Outcome {
  var encoder = Encoder<n>.new(label, step), inbox = Inbox.new(label), frame = [u8(0); 51]
  for gap in gaps {
    encoder.add(day[encoder.readings..gap.start])
    encoder.miss(gap.length)
  }

  encoder.add(day[encoder.readings..])
  encoder.send(edit frame, bytes => if not is_lost() { inbox.accept(sumcoder.parse(bytes)) })

  recovery = sumcoder.recover(inbox, tolerance)
  curve = match recovery {
    :reliable(found) | :unreliable(found, _) => found
  }

  error = vines.true_error(curve.values, day)
  Outcome { is_reliable: recovery is :reliable(_), error, bound: curve.check.error_bound }
}

// A two-hour outage mustn't cost a day its curve.
fn check_outages(kind: Kind) {
  var rng = random.new(5)
  for sensor in 0..200 {
    day = vines.day(kind, 1440, edit rng)
    outage = Gap { start: u16(rng.between(0, 1320)), length: 120 }
    found = outcome<96>(Label { sensor: u16(sensor), day: 4 }, day, [outage], 32, () => false)
    if found.is_reliable == (kind is :loose_wire)
        or found.is_reliable and not (found.error <= 20.0) {
      fail Broken { rule: "{kind.title} {sensor}, with an outage, has the wrong verdict" }
    }
  }
}

// A step needs about 16 sums, and a wave that's exactly one shape about 10. advice.stet has the
// README's allowance, which is for any wave.
fn check_allowance(has_steps: Bool) {
  var rng = random.new(4), reliable = 0
  for sensor in 0..200 {
    terms = List.filled_by(if has_steps { 96 / 16 } else { 96 / 10 }, _ => Term {
      shape: if has_steps { :step(rng.between(1, 1439)) } else { :sine(rng.between(1, 48)) },
      amount: F64(rng.between(100, 300) * (2 * rng.below(2) - 1)),
    })

    day = List.filled_by(1440, time => {
      value = terms.sum(term => term.amount * term.shape.value(time, 1440)) + 3.0 * rng.normal()
      i16(value.round().to_int() else panic("it stays within a few thousand"))
    })

    if outcome<96>(Label { sensor: u16(sensor), day: 3 }, day, [], 32, () => false).is_reliable {
      reliable += 1
    }
  }

  if reliable < 190 {
    fail Broken {
      rule: "{reliable} of 200 days of {if has_steps { "steps" } else { "waves" }} passed",
    }
  }
}

fn check_bounds(kind: Awkward, has_gaps: Bool) {
  var rng = random.new(Int(kind)), checked = 0, exceeded = 0
  for sensor in 0..1000 {
    day = awkward_day(kind, edit rng)
    step = 1 + rng.below((1 << rng.between(1, 16)) - 1)
    label = Label { sensor: u16(sensor), day: 2 }
    gaps = if has_gaps { awkward_gaps(day.size, edit rng) } else { [] }
    found = outcome<64>(label, day, gaps, step, () => rng.chance(0.2)) catch NothingToFit(_) {
      continue
    }

    if not found.error.is_finite() { fail Broken { rule: "{kind.name} {sensor} isn't finite" } }
    bound = found.bound else continue
    checked += 1
    if found.error > bound { exceeded += 1 }
  }

  if checked < 750 or 100 * exceeded > checked {
    fail Broken { rule: "{exceeded} of {checked} days of {kind.name} exceeded their error bounds" }
  }
}

fn main() {
  _ = cores.map(Awkward.all, kind => check_bounds(kind, false))
  _ = cores.map(Awkward.all, kind => check_bounds(kind, true))
  _ = cores.map(Kind.all, kind => check_outages(kind))
  _ = cores.map([true, false], has_steps => check_allowance(has_steps))
}
