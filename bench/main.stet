// Times both sides on an orchard's worth of days, and counts how many come back well.

import random
import sumcoder { Encoder, Inbox, Label }
import ../demo/vines { Kind }

const tolerance = 20.0

fn trial<n>(kind: Kind, readings: Size, sensors: Size) {
  var rng = random.new(1), errors = List<F64>(), reliable = 0, wrongly = 0
  var encoding = 0s, recovering = 0s
  for sensor in 0..sensors {
    day = vines.day(kind, readings, edit rng)
    label = Label { sensor: u16(sensor), day: 1 }
    var encoder = Encoder<n>.new(label, 32), inbox = Inbox.new(label), frame = [u8(0); 51]

    start = Clock.monotonic()
    encoder.add(day)
    encoding += Clock.monotonic() - start
    encoder.send(edit frame, bytes => inbox.accept(sumcoder.parse(bytes)))

    arrival = Clock.monotonic()
    recovery = sumcoder.recover(inbox, tolerance)
    recovering += Clock.monotonic() - arrival

    error = match recovery {
      :reliable(curve) | :unreliable(curve, _) => vines.true_error(curve.values, day)
    }

    errors.push(error)
    if recovery is :reliable(_) {
      reliable += 1
      if error > tolerance { wrongly += 1 }
    }
  }

  errors.sort_by(error => error)
  per_reading = encoding.float_seconds() * 1e9 / F64(readings * sensors)
  per_day = recovering.float_seconds() * 1e3 / F64(sensors)
  Console.print(
    "{kind.name.pad_end(10)} {readings} readings, {n} sums: {reliable} of {sensors} reliable"
      + " ({wrongly} wrongly), median error {errors[sensors / 2].to_fixed(1)},"
      + " {per_reading.to_fixed(1)} ns a reading, {per_day.to_fixed(2)} ms a recovery"
  )
}

fn main() {
  for kind in Kind.all { trial<64>(kind, 1440, 500) }
  for kind in Kind.all { trial<96>(kind, 1440, 500) }
  for kind in Kind.all { trial<128>(kind, 1440, 500) }
  for kind in Kind.all { trial<256>(kind, 65_535, 10) }
}
