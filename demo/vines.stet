// Made-up days of readings, for the demo, the benchmark and the tests.

import math { pi, tau }
import random { Rng }

pub table Kind | title: Str {
  // A daily swing with a few harmonics.
  canopy       | "canopy temperature"
  // Slow drying, and a jump at each of three waterings.
  soil         | "soil moisture"
  // A daily swing, and two short spells of misting.
  humidity     | "humidity"
  // Flat at night and a hump by day, which no few shapes match exactly.
  sap          | "sap flow"
  // Noise alone, which can't be compressed.
  loose_wire   | "a loose wire"
}

// Returns a day that varies by some hundreds, with the sensor's noise of 3 on top.
pub fn day(kind: Kind, readings: Size, edit rng: Rng) -> List<i16> {
  (phase, level) = (rng.float(), 1500.0 + 1000.0 * rng.float())
  times = List.filled_by(3, _ => 0.05 + 0.9 * rng.float())
  sizes = List.filled_by(3, _ => 100.0 + 200.0 * rng.float())
  List.filled_by(readings, reading => {
    time = F64(reading) / F64(readings)
    wave = tau * (time + phase)
    value = match kind {
      :canopy =>
        500.0 * wave.sin() + sizes[0] * (2.0 * wave + 1.0).sin() + 40.0 * (3.0 * wave).cos()
      :soil =>
        600.0 * (-time).exp() + [0, 1, 2].sum(i => if time >= times[i] { sizes[i] } else { 0.0 })
      :humidity => 300.0 * wave.sin()
        + [0, 1].sum(i => if times[i] <= time < times[i] + 0.02 { 2.0 * sizes[i] } else { 0.0 })
      :sap => 4.0 * sizes[0] * max(0.0, (pi * (time - 0.2 - 0.1 * phase) / 0.55).sin()).powi(2)
      :loose_wire => 300.0 * rng.normal()
    }

    rounded = (level + value + 3.0 * rng.normal()).round()
    i16(rounded.to_int(-32_768, 32_767) else panic("a made-up reading stays within a few thousand"))
  })
}

// The root-mean-square difference where the curve has values, which a real receiver could never
// work out.
pub fn true_error(curve: [F64?], readings: [i16]) -> F64 {
  require curve.size == readings.size

  var squares = 0.0
  for time, slot in curve {
    if slot is some(value) { squares += (value - F64(readings[time])).powi(2) }
  }

  (squares / F64(curve.count(slot => slot is not none))).sqrt()
}
