// Fixed readings, and the bytes that a sensor in the orchard sends for them. The bytes come from
// reference.py, and not from this package. If one of these tests fails, the format has changed, and
// those sensors can't be read any more.

import codec
import sumcoder { Encoder, Heading, Label, recover }
import ../support/journey { Sensor, parsed, reliable, sent }

const vine = Label { sensor: 1207, day: 300 }

// A level of 2,000, one cycle of a sine of 400, and a step of 250 at reading 9.
const short_day: List<i16> = [
  2052, 2153, 2244, 2317, 2370, 2397, 2397, 2370, 2317, 2494, 2403, 2302,
  2198, 2097, 2006, 1933, 1880, 1853, 1853, 1880, 1933, 2006, 2097, 2198,
]

const short_day_packets: List<Text> = [
  "b7042c0118000a000200140d2ac39d2f6b51aeb0097c3e3e0a451cdda385070ed1f97565eeefff6151e087c4ffab017647f556",
  "b7042c0118000a000215290d40e5e3ebf9eff300483f0500fec31839988a6a83df657aac36dae35fe2db7eab9ecf013cfbd754",
  "b7042c0118000a00022a3e0d4819c0bf793740fccdf54aee1ae69b13340da810cc8d49af7e691c2000f0159d32e00186045dd3",
  "b7042c0118000a00023f3f0d67041e98607e",
]

// The short day's readings, with 2 missed before them, 300 after the first ten and 1 at the end.
const broken_day_packets: List<Text> = [
  "b7042c0147010a0031000d0d000002000c002c0146010100c2feadef724972c9ab3f3546f229dc6654ec4b0e049236283aeb92",
  "b7042c0147010a00310e1b0d000002000c002c0146010100f89a35539a872f1e9c83eb471a87033790926f917c193a58db0cf4",
  "b7042c0147010a00311c1f0d000002000c002c01460101003aa0778700bf0006e681ef",
]

const longest_day_packets: List<Text> = [
  "feff409cffffffff08002209244478d85c248b80f71fe862d5ee1f8cce183f964f184d9f75a5d5678a7c20b03d907c041e7ea0068cfc1fde",
  "feff409cffffffff08234509f59d3f98900250e900752e1ca1f255be88f0fb651b180edc4a5c0ec4f59f67f49fb7023026785f0769b15584",
  "feff409cffffffff084668094e62fbc77ec14bfde8e9171b187cb94385dfeb956c0f6b773ff81bc2edb3a00fe7846bcc16d0e3071485ab66",
  "feff409cffffffff08698b0948538c31cde544070db7b9b83f41ba00f519049e5ba9af61029b5ed3b504aefcbc74970b607eec00c5be4ef3",
  "feff409cffffffff088cae093ab29770ce9d89f7f9244e30073fc18a1ce7a21c48463180c670ff68cc0407613bf567dcc219d30130d96519",
  "feff409cffffffff08afd109189c84d8fd583d131f02861b4aade67c8130bf3b582dbf9b4aeef506723389b1bb90f7ee102cec00bb2812ef",
  "feff409cffffffff08d2f4090ff85260ef63036ee0e7cb77bdaf61bf82d6b1e212ce1e5a7305c4fd539fca3ee05010d80424a00699d39cae",
  "feff409cffffffff08f5ff09465ae8a654c48517fd50f19f0685462222",
]

fn hex_sent<n>(encoder: Encoder<n>, frame_size: Size) -> List<Text> {
  sent(encoder, frame_size).map(bytes => codec.hex(bytes))
}

test "fixed readings give fixed packets" {
  var encoder = Encoder<64>.new(vine, 10)
  encoder.add(short_day)
  expect hex_sent(encoder, 51) == short_day_packets
}

test "a marking of none between batches changes no byte" {
  var encoder = Encoder<64>.new(vine, 10)
  encoder.miss(0)
  for batch in short_day.chunks(each(1, 7, 24)) {
    encoder.add(batch)
    encoder.miss(0)
  }

  expect hex_sent(encoder, 51) == short_day_packets
}

test "fixed readings and gaps give fixed packets" {
  var encoder = Encoder<32>.new(vine, 10)
  encoder.miss(2)
  encoder.add(short_day[..10])
  encoder.miss(300)
  encoder.add(short_day[10..])
  encoder.miss(1)
  expect hex_sent(encoder, 51) == broken_day_packets
}

test "the most readings, sums and step give fixed packets" {
  var encoder = Encoder<256>.new(Label { sensor: 65_534, day: 40_000 }, 65_535)
  encoder.add(List.filled_by(65_535, time => i16(time * 40_503 % 65_536 - 32_768)))
  if each(false, true) { encoder.miss(0) }
  expect hex_sent(encoder, 56) == longest_day_packets
}

test "fixed packets give back their day" {
  frames = short_day_packets.map(hex => codec.from_hex(hex) else panic("it's hex"))
  inbox = Sensor { label: vine }.inbox_of(parsed(frames))
  expect inbox.heading == Heading { label: vine, readings: 24, step: 10, sum_count: 64 }
  expect inbox.missing() == 0

  curve = reliable(recover(inbox, 4.0))
  terms = curve.terms.sorted_by(term => term.amount)
  expect terms.map(term => term.shape) == [:step(9), :sine(2), :level]

  // These are reference.py's least-squares fit to the rounded sums.
  expect terms.map(term => term.amount.to_fixed(4)) == ["250.5754", "400.5077", "1999.6202"]
  expect curve.check.mismatch is some(mismatch) and mismatch.to_fixed(4) == "0.5310"
  expect curve.values.size == short_day.size and curve.taken == 24 and curve.gaps.is_empty()
  for time, slot in curve.values {
    expect slot is some(value) and (value - F64(short_day[time])).abs() < 1.0
  }
}
