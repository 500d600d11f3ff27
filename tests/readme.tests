// The README's example, and what it says of that day. The example is spelled out just as it's
// written there, with none of the tests' helpers.

import bytes { memory_size }
import sumcoder { Encoder, Heading, Inbox, Label, recover }
import ../support/journey { parsed, reliable, sent }

test "the example's day takes about 250 bytes, and comes back without its first packet" {
  label = Label { sensor: 7, day: 100 }
  var encoder = Encoder<96>.new(label, 32)
  for minute in 0..1440 {
    encoder.add([i16(2000 - minute / 4 + if minute >= 600 { 250 } else { 0 })])
  }

  var frame = [u8(0); 51], radio = List<List<u8>>()
  encoder.send(edit frame, bytes => radio.push(copy bytes))
  expect radio.sum(bytes => bytes.size) <= 250

  var inbox = Inbox.new(label)
  for bytes in radio[1..] { inbox.accept(sumcoder.parse(bytes)) }
  :reliable(curve) = sumcoder.recover(inbox, 10.0) else panic("unreliable")
  expect curve.values[720]?.to_fixed(0) == "2070"
}

test "an encoder of 96 sums takes about 440 bytes" {
  // The estimate rounds up, so it's taken of a thousand at once.
  encoders = [Encoder<96>.new(Label { sensor: 7, day: 100 }, 32); 1000]
  expect memory_size(encoders) is some(size) and size <= 1000 * 450
}

test "six gaps take about three times as many packets as none" {
  counts = [0, 6].map(gaps => {
    var encoder = Encoder<96>.new(Label { sensor: 7, day: 100 }, 32)
    for part in 0..6 {
      encoder.add(List.filled(230, i16(2000)))
      if part < gaps { encoder.miss(10) }
    }

    sent(encoder).size
  })

  expect counts == [5, 16]
}

test "an inbox for each heading keeps both an early sending and the whole day" {
  var encoder = Encoder<32>.new(Label { sensor: 7, day: 100 }, 1)
  var inboxes = Map<Heading, Inbox>()
  for reading in [i16(2000), 2250] {
    encoder.add(List.filled(720, reading))
    for packet in parsed(sent(encoder)) {
      inboxes.get_or_insert(packet.heading, Inbox.new(packet.heading.label)).accept(packet)
    }
  }

  last_values = inboxes.values().map(inbox => {
    curve = reliable(recover(inbox, 1.0))
    (curve.values.size, curve.values[curve.values.size - 1]?.round())
  })

  expect last_values == [(720, some(2000.0)), (1440, some(2250.0))]
}
