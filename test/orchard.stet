// Recovers thousands of days. It checks how many sums a shape needs, that an outage does no harm,
// and that the error bound holds on days that the search wasn't made for.

import cores
import random { Rng }
import sumcoder { Gap, Label, NothingToFit, Term }
import ../demo/vines { Kind }
import ../support/days { awkward_gaps, rounded_day }
import ../support/journey { Sensor }
import ../trials/counting { Broken, outcome }

const tolerance = 20.0

// Each reading may be anywhere in its range, and the day may be of any length.
type Awkward = staircase | square_wave | spikes | ramp | chirp | noise

fn awkward_day(kind: Awkward, edit rng: Rng) -> List<i16> {
  size = 1 + rng.below(1 << rng.between(1, 10))
  (height, period) = (rng.below(1 << rng.between(1, 15)), 1 + rng.below(size))
  var level = 0
  List.filled_by(size, time => {
    if rng.below(period) == 0 { level = rng.between(-height - 1, height) }
    i16(match kind {
      :staircase => level
      :square_wave => if time / period % 2 == 0 { height } else { -height - 1 }
      :spikes => if rng.below(size) < 2 { height } else { 0 }
      :ramp => height * (time % period) / period
      :chirp => (F64(height) * (F64(time * time) / F64(period * size)).sin()).to_int_clamped(
        -height,
        height,
      )
      :noise => rng.between(-height - 1, height)
    })
  })
}

// A two-hour outage mustn't cost a day its curve.
fn check_outages(kind: Kind) {
  var rng = random.new(5)
  for sensor in 0..200 {
    day = vines.day(kind, 1440, edit rng)
    outage = Gap { start: u16(rng.between(0, 1320)), length: 120 }
    inbox = Sensor { label: Label { sensor: u16(sensor), day: 4 } }.deliver(day, [outage])
    found = outcome(inbox, day, tolerance)
    if found.is_reliable == (kind is :loose_wire)
        or found.is_reliable and not (found.error <= tolerance) {
      fail Broken { rule: "{kind.title} {sensor}, with an outage, has the wrong verdict" }
    }
  }
}

// A day that's made of the search's own shapes needs about 16 sums for each step, and 10 for each
// sine. The README's advice, which advice.stet follows, allows more because it's for any wave.
fn check_exact_shapes(has_steps: Bool) {
  var rng = random.new(4), reliable = 0
  for sensor in 0..200 {
    terms = List.filled_by(if has_steps { 96 / 16 } else { 96 / 10 }, _ => Term {
      shape: if has_steps { :step(rng.between(1, 1439)) } else { :sine(rng.between(1, 48)) },
      amount: F64(rng.between(100, 300) * (2 * rng.below(2) - 1)),
    })

    day = rounded_day(1440, time => {
      terms.sum(term => term.amount * term.shape.value(time, 1440)) + 3.0 * rng.normal()
    })

    inbox = Sensor { label: Label { sensor: u16(sensor), day: 3 } }.deliver(day)
    if outcome(inbox, day, tolerance).is_reliable { reliable += 1 }
  }

  if reliable < 190 {
    fail Broken {
      rule: "{reliable} of 200 days of {if has_steps { "steps" } else { "waves" }} passed",
    }
  }
}

fn check_bounds(kind: Awkward, has_gaps: Bool) {
  var rng = random.new(Int(kind)), checked = 0, exceeded = 0
  for sensor in 0..1000 {
    day = awkward_day(kind, edit rng)
    step = 1 + rng.below((1 << rng.between(1, 16)) - 1)
    vine = Sensor { label: Label { sensor: u16(sensor), day: 2 }, sums: 64, step }
    gaps = if has_gaps { awkward_gaps(day.size, edit rng) } else { [] }
    inbox = vine.inbox_of(vine.packets(day, gaps).filter(_ => not rng.chance(0.2)))
    found = outcome(inbox, day, tolerance) catch NothingToFit(_) { continue }
    if not found.error.is_finite() { fail Broken { rule: "{kind.name} {sensor} isn't finite" } }
    bound = found.bound else continue
    checked += 1
    if found.error > bound { exceeded += 1 }
  }

  if checked < 750 or 100 * exceeded > checked {
    fail Broken { rule: "{exceeded} of {checked} days of {kind.name} exceeded their error bounds" }
  }
}

fn main() {
  _ = cores.map(Awkward.all, kind => check_bounds(kind, false))
  _ = cores.map(Awkward.all, kind => check_bounds(kind, true))
  _ = cores.map(Kind.all, kind => check_outages(kind))
  _ = cores.map([true, false], has_steps => check_exact_shapes(has_steps))
}
