// Checks that no curve keeps a wave where a step just after a gap would explain the fitting sums
// better. Each such swap is fitted from scratch, with none of the search's code.

import cores
import math { dot, tau }
import random { Rng }
import sumcoder { Curve, Gap, Inbox, Label, Shape, SumIndex, recover }
import ../support/days { awkward_gaps, rounded_day }
import ../support/journey { Sensor, curve_of }
import ../support/plain
import ./counting { Broken }

// Short gaps make a step dearest. One that's most of the day makes it most like a slow wave.
fn drawn_gaps(size: Size, edit rng: Rng) -> List<Gap> {
  (before, after) = (rng.between(1, size / 10), rng.between(1, size / 10))
  match rng.below(3) {
    0 => awkward_gaps(size, edit rng)
    1 => awkward_gaps(size, edit rng).map(gap => Gap { ..gap, length: 1 })
    else => [Gap { start: u16(before), length: u16(size - before - after) }]
  }
}

// The day has a wave, some noise and a jump at each gap, any of which may be too slight to see.
fn drawn_day(size: Size, gaps: [Gap], edit rng: Rng) -> List<i16> {
  jumps = gaps.map(gap => (gap.end(), rng.normal() * F64(1 << rng.below(9))))
  (height, noise) = (F64(rng.below(2) << rng.below(13)), F64(2 * rng.below(3)))
  (cycles, phase) = (rng.float() * F64(1 << rng.below(5)), rng.float())
  rounded_day(size, time => {
    wave = height * (tau * (cycles * F64(time) / F64(size) + phase)).sin()
    level = 2000.0 + jumps.sum(((start, jump)) => if time >= start { jump } else { 0.0 })
    level + wave + noise * rng.normal()
  })
}

fn check_day(sensor: u16) {
  var rng = random.new(sensor)
  size = rng.between(12, 1 << rng.between(4, 11))
  gaps = drawn_gaps(size, edit rng)
  day = drawn_day(size, gaps, edit rng)
  sums = if sensor % 2 == 0 { 32 } else { 96 }
  step = if rng.chance(0.5) { 1 } else { 32 }
  inbox = Sensor { label: Label { sensor, day: 300 }, sums, step }.deliver(day, gaps)
  check_waves(curve_of(recover(inbox, 20.0)), inbox)
}

fn check_waves(curve: Curve, inbox: Inbox) {
  rows = List
    .filled_by(inbox.sums.size, row => SumIndex(row))
    .filter(row => row % 4 != 3 and inbox.sums[row] is not none)
  target = rows.map(row => F64(inbox.sums[row] else panic("it arrived")))
  columns = curve.terms.map(term => shape_sums(term.shape, curve, inbox.label, rows))
  var residual = copy target
  for place, term in curve.terms { subtract(edit residual, term.amount, columns[place]) }

  for gap in curve.gaps {
    step = shape_sums(:step(gap.end()), curve, inbox.label, rows)
    for place, term in curve.terms {
      if term.shape is :level | :step(_) { continue }
      var axes = List<List<F64>>()
      for column in columns[..place] + columns[place + 1..] { axes.push(left_of(column, axes)) }

      // If the other terms make up the step to within rounding error, it can't be given an amount.
      novel = left_of(step, axes)
      if dot(novel, novel) <= 1e-13 * (dot(step, step) + 1.0) { continue }
      left = left_of(target, axes + [novel])
      if dot(left, left) < dot(residual, residual) * (1.0 - 1e-6) - 1e-6 {
        fail Broken { rule: "sensor {inbox.label.sensor} keeps {term.shape} across {gap}" }
      }
    }
  }
}

// Returns the sums of a shape, over the times that the curve has values for.
fn shape_sums(shape: Shape, curve: Curve, label: Label, rows: [SumIndex]) -> List<F64> {
  size = curve.values.size
  values = List.filled_by(size, time => curve.values[time].map(_ => shape.value(time, size)))
  plain.sums_of(label, rows, values)
}

// Gram-Schmidt, twice over. The axes are at right angles to each other.
fn left_of(vector: [F64], axes: [List<F64>]) -> List<F64> {
  var left = copy vector
  for _ in 0..2 {
    for axis in axes { subtract(edit left, dot(axis, left) / dot(axis, axis), axis) }
  }

  left
}

fn subtract(edit totals: [F64], amount: F64, values: [F64]) {
  for i, value in values { totals[i] -= amount * value }
}

pub fn check_days(days: Size) {
  _ = cores.map(List.filled_by(days, sensor => u16(sensor)), sensor => check_day(sensor))
}
