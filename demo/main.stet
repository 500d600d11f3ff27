// Sends six made-up vines' days over a radio that drops packets, and draws what comes back.

import random
import sumcoder { Curve, Encoder, Gap, Inbox, Label }
import ./vines { Kind }

const readings_a_day = 1440
const rounding_step = 32
const tolerance = 15.0

// The last vine's probe is unplugged for spraying, from 10:00 until noon.
const spraying = Gap { start: 600, length: 120 }

fn main() {
  var rng = random.new(2)
  for sensor, kind in Kind.all[..] + [Kind.canopy] {
    label = Label { sensor: u16(sensor), day: 1 }
    readings = vines.day(kind, readings_a_day, edit rng)
    outage = if sensor == Kind.all.size { some(spraying) } else { none }
    packets = run_sensor(label, readings, outage)
    Console.print("Vine {sensor}, {kind.title}")
    Console.print(
      "  sent       {packets.sum(bytes => bytes.size)} bytes in place of {2 * readings.size}"
    )
    run_receiver(label, packets.filter(_ => not rng.chance(0.15)), readings)
    Console.print("")
  }
}

// A real sensor would add each reading as it took it, and pass each packet to its radio.
fn run_sensor(label: Label, readings: [i16], outage: Gap?) -> List<List<u8>> {
  var encoder = Encoder<96>.new(label, rounding_step)
  for time, reading in readings {
    is_unplugged = outage is some(gap) and gap.start <= time < gap.end()
    if is_unplugged { encoder.miss(1) } else { encoder.add([reading]) }
  }

  var frame = [u8(0); 51], packets = List<List<u8>>()
  encoder.send(edit frame, bytes => packets.push(copy bytes))
  packets
}

// The true readings are only here to be drawn beside the curve.
fn run_receiver(label: Label, packets: [List<u8>], truth: [i16]) {
  var inbox = Inbox.new(label)
  for bytes in packets {
    // A bad packet is as good as a lost one, so the rest of the day can still be used.
    inbox.accept(sumcoder.parse(bytes)) catch e { Log.line("dropped a packet: {e}") }
  }

  if inbox.missing() is some(count) { Console.print("  lost       {count} sums") }
  recovery = sumcoder.recover(inbox, tolerance) catch e {
    Console.print("  no curve   {e}")
    return
  }

  match recovery {
    :reliable(curve) => report("reliable", curve, truth)
    :unreliable(curve, doubt) => report("UNRELIABLE: {doubt}", curve, truth)
  }
}

fn report(verdict: Str, curve: Curve, truth: [i16]) {
  actual = truth.map(reading => F64(reading))
  Console.print("  actual     {sparkline(actual.map(value => some(value)), actual)}")
  Console.print("  recovered  {sparkline(curve.values, actual)}")
  for gap in curve.gaps {
    Console.print("  missed     {gap.length} readings from time {gap.start}")
  }

  if curve.check.mismatch is some(mismatch) {
    error = vines.true_error(curve.values, truth)
    Console.print("  mismatch   {mismatch.to_fixed(1)} (the true error is {error.to_fixed(1)})")
  }

  Console.print("  verdict    {verdict}")
}

// Draws every twentieth value, to the scale of another series. A missed one is left blank.
fn sparkline(values: [F64?], scale: [F64]) -> Text {
  bars = ["▁", "▂", "▃", "▄", "▅", "▆", "▇", "█"]
  var low = F64.infinity(), high = -F64.infinity(), line = ""
  for value in scale { (low, high) = (min(low, value), max(high, value)) }
  for time in 0..values.size by 20 {
    line.add(match values[time] {
      some(value) => bars[(8.0 * (value - low) / (high - low)).to_int_clamped(0, 7)]
      none => " "
    })
  }

  line
}
