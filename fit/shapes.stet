// The shapes that a curve is mixed from, and the sums that each would give on its own.

import math { pi }
import ../coder/gaps as day_gaps { Gaps }
import ./signs { Lanes, Signs, lanes }

// The fastest wave has 24 cycles a day. Anything sharper is left to the steps.
const max_half_cycles = 48

// There's a wave for each number of half cycles.
internal const max_waves = max_half_cycles

// A level is 1 all day, and a step is 1 from a reading on. A wave is given by how many half cycles
// it has in the day, since with whole ones alone a curve would have to end where it began.
pub type Shape = level | step(Size) | cosine(Size) | sine(Size)

pub data Term { shape: Shape, amount: F64 }

// How much of a shape is in a mix. The fit knows a shape by its id in the catalog, and makes terms
// only once it's done.
internal data Portion { id: Size, amount: F64 }

// Whether no step begins at a missed time.
pub spec fn steps_avoid(gaps: Gaps, terms: [Term]) -> Bool {
  every term in terms {
    if term.shape is :step(start) { not gaps.has(start) }
  }
}

pub fn Shape.value(self, time: Size, readings: Size) -> F64 {
  match self {
    :level => 1.0
    :step(start) => if time >= start { 1.0 } else { 0.0 }
    :cosine(half_cycles) => angle(half_cycles, time, readings).cos()
    :sine(half_cycles) => angle(half_cycles, time, readings).sin()
  }
}

// A reading stands in the middle of its share of the day.
fn angle(half_cycles: Size, time: Size, readings: Size) -> F64 {
  pi * F64(half_cycles) * (F64(time) + 0.5) / F64(readings)
}

// The ids of the cosine and the sine of one speed, which together make a wave of any phase.
internal data Wave { cosine: Size, sine: Size }

internal const level_id = 0

// Numbers the shapes. The level is first, and a step is the column of its first reading, so none
// begins in a gap. The waves follow, slowest first, as a cosine and then a sine. Only this module
// works out one id from another.
internal type Catalog {
  signs: Signs,
  wave_sums: List<List<F64>>,
  // The squared length of each shape's sums.
  internal readonly energies: List<F64>,
  // The ids of the steps that begin just after a gap. One at the day's start has none, since that
  // step would be the level.
  internal readonly steps_after_gaps: List<Size>,
}

internal fn Catalog.new(take signs: Signs) -> Catalog {
  claim result.times() == old signs.times

  // With less than a reading for each half cycle, a wave would look just like a slower one.
  wave_shapes = 2 * min(max_half_cycles, signs.readings)
  var wave_sums = List<List<F64>>(), signals = List.filled(signs.columns(), [0.0; lanes])
  for first in 0..wave_shapes by lanes {
    draw_waves(1 + first / 2, signs, edit signals)
    sums = signs.sums_of(signals)
    for k in 0..min(lanes, wave_shapes - first) { wave_sums.push(sums.map(row => row[k])) }
  }

  energies = signs.step_energies() + wave_sums.map(sums => math.dot(sums, sums))
  Catalog { steps_after_gaps: columns_after_gaps(signs.times), signs, wave_sums, energies }
}

fn columns_after_gaps(times: [u16]) -> List<Size> {
  var columns = List<Size>()
  for column in 1..times.size {
    if times[column] - times[column - 1] > 1 { columns.push(column) }
  }

  columns
}

// Fills the lanes with a cosine and a sine for each of four speeds. Each reading's values come
// from turning the last's by a fixed angle, which is many times faster than calling cos and sin.
simd fn draw_waves(slowest: Size, signs: Signs, edit signals: [Lanes]) {
  var now = [0.0; lanes], keep = [0.0; lanes], cross = [0.0; lanes]
  for k in 0..lanes by 2 {
    start = angle(slowest + k / 2, 0, signs.readings)
    (now[k], now[k + 1]) = (start.cos(), start.sin())
    turn = 2.0 * start
    (keep[k], keep[k + 1]) = (turn.cos(), turn.cos())
    (cross[k], cross[k + 1]) = (-turn.sin(), turn.sin())
  }

  // The waves keep turning through a gap.
  var column = 0
  for time in 0..signs.readings {
    if signs.times.get(column) == u16(time) {
      signals[column] = now
      column += 1
    }

    last = now
    for k in 0..lanes { now[k] = last[k] * keep[k] + last[k ^ 1] * cross[k] }
  }
}

internal spec fn Catalog.times(self) -> [u16] { @signs.times }

// Whether each step begins at the time of one of the columns.
internal spec fn Catalog.has_steps_of(self, terms: [Term]) -> Bool {
  every term in terms {
    if term.shape is :step(start) {
      any time in @times() { time == start }
    }
  }
}

internal fn Catalog.size(self) -> Size { @energies.size }

// Returns how many readings were taken.
internal fn Catalog.taken(self) -> Size { @signs.columns() }

fn Catalog.first_wave(self) -> Size { @signs.columns() }

// Whether a shape is the cosine or the sine of a wave.
internal fn Catalog.is_in_wave(self, id: Size) -> Bool { id >= @first_wave() }

// Returns the waves, slowest first.
internal fn Catalog.waves(self) -> List<Wave> {
  List.filled_by(@wave_sums.size / 2, i => {
    cosine = @first_wave() + 2 * i
    Wave { cosine, sine: cosine + 1 }
  })
}

// Returns how many ids it takes to cover the level, the steps and this many of the slowest waves.
internal fn Catalog.size_with(self, waves: Size) -> Size { min(@first_wave() + 2 * waves, @size()) }

// Returns the ids of the steps and of this many of the slowest waves, as ranges. Each unbroken run
// of readings has one for its steps, in order of time, and the last has the waves, slowest first.
internal fn Catalog.ranges(self, waves: Size) -> List<(Size, Size)> {
  var ranges = List<(Size, Size)>(), from = 1
  for id in @steps_after_gaps {
    ranges.push((from, id))
    from = id
  }

  ranges + [(from, @first_wave()), (@first_wave(), @size_with(waves))]
}

// Cuts a list that has a value for each id down to those for the level and the steps. That leaves
// one for each reading taken, in order, and a position is still an id.
internal fn Catalog.without_waves(self, values: [F64]) -> [F64] { values[..@first_wave()] }

internal fn Catalog.shape(self, id: Size) -> Shape {
  if id == level_id { return :level }
  if id < @first_wave() { return :step(@signs.times[id]) }
  offset = id - @first_wave()
  if offset % 2 == 0 { :cosine(1 + offset / 2) } else { :sine(1 + offset / 2) }
}

internal fn Catalog.terms(self, portions: [Portion]) -> List<Term> {
  claim result.size == portions.size and @has_steps_of(result)

  portions.map(portion => Term { shape: @shape(portion.id), amount: portion.amount })
}

// Returns how many readings were missed just before a step's first one.
internal fn Catalog.missed_before(self, id: Size) -> Size {
  require 1 <= id < @first_wave()

  @signs.times[id] - @signs.times[id - 1] - 1
}

internal fn Catalog.sums(self, id: Size) -> List<F64> {
  if id < @first_wave() { @signs.sums_of_step(id) } else { @wave_sums[id - @first_wave()] }
}

// Returns the dot product of the weights with each shape's sums. The steps' sums are never stored,
// since a running total from the end of the day gives all of their products in one pass.
internal fn Catalog.products(self, weights: [F64]) -> List<F64> {
  var products = List.filled(@size(), 0.0)
  @signs.spread(weights, edit products[..@first_wave()])
  var total = 0.0
  for column in reverse 0..@first_wave() {
    total += products[column]
    products[column] = total
  }

  for offset, sums in @wave_sums { products[@first_wave() + offset] = math.dot(sums, weights) }
  products
}
