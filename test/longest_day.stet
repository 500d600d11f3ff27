// Runs the most readings and the most sums through the optimized code, with a packet lost.

import random
import sumcoder { Encoder, Inbox, Label }
import ../demo/vines { Kind }

fn main() -> u8 {
  var rng = random.new(3)
  for sensor, kind in Kind.all {
    readings = vines.day(kind, 65_535, edit rng)
    label = Label { sensor: u16(sensor), day: 65_535 }
    var encoder = Encoder<256>.new(label, 64), inbox = Inbox.new(label)
    for batch in readings.chunks(1000) { encoder.add(batch) }

    var frame = [u8(0); 51], sent = 0
    encoder.send(edit frame, bytes => {
      sent += 1
      if sent != 2 { inbox.accept(sumcoder.parse(bytes)) }
    })

    is_right = match sumcoder.recover(inbox, 15.0) {
      :reliable(curve) => vines.true_error(curve.values, readings) < 6.0
      :unreliable(_, doubt) => kind is :loose_wire and doubt is :over_tolerance
    }

    if not is_right {
      Log.line("the longest day of {kind.title} came back wrong")
      return 1
    }
  }

  0
}
