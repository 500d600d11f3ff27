// Curves that the check sums alone would let through.

import sumcoder { Curve, Encoder, Inbox, Label, parse, recover }
import ../demo/vines { true_error }

// With these sensors' patterns, the two spikes cancel in all eight check sums.
test "a day with two spikes isn't passed as a flat line" {
  label = Label { sensor: each(u16(268), 1024, 1793, 2758), day: 300 }
  readings = List.filled_by(1440, time => i16(if time == 400 or time == 900 { 5000 } else { 2000 }))
  var encoder = Encoder<32>.new(label, 32), inbox = Inbox.new(label), frame = [u8(0); 51]
  encoder.add(readings)
  encoder.send(edit frame, bytes => inbox.accept(parse(bytes)))

  expect match recover(inbox, 20.0) {
    :reliable(curve) => true_error(curve.values, readings) <= 20.0
    :unreliable(_, doubt) => doubt is :over_tolerance
  }
}
