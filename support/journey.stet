// A day's journey from the sensor to the curve, through the calls that a user has. Tests and
// scripts share it, so that each spells out only what's different about its own day.

import sumcoder { Curve, Encoder, Gap, Inbox, Label, Packet, Recovery, Step, SumCount }

pub data Sensor {
  label: Label = Label { sensor: 1207, day: 300 },
  sums: SumCount = 96,
  step: Step = 32,
  // The most readings that it adds, or marks as missed, in one call.
  batch_size: Size = 65_535,
}

// Returns the packets of a day, which has a reading for every time. Those in the gaps are missed.
pub fn Sensor.packets(self, readings: [i16], gaps: [Gap] = []) -> List<Packet> {
  parsed(@frames(readings, gaps))
}

// Returns an inbox that has all of a day's packets.
pub fn Sensor.deliver(self, readings: [i16], gaps: [Gap] = []) -> Inbox {
  @inbox_of(@packets(readings, gaps))
}

// Returns an inbox that has just these packets.
pub fn Sensor.inbox_of(self, packets: [Packet]) -> Inbox {
  var inbox = Inbox.new(@label)
  for packet in packets { inbox.accept(packet) }
  inbox
}

// Returns the bytes of a day's packets.
pub fn Sensor.frames(self, readings: [i16], gaps: [Gap] = []) -> List<List<u8>> {
  match @sums {
    32 => sent(encoded<32>(self, readings, gaps))
    64 => sent(encoded<64>(self, readings, gaps))
    96 => sent(encoded<96>(self, readings, gaps))
    128 => sent(encoded<128>(self, readings, gaps))
    160 => sent(encoded<160>(self, readings, gaps))
    192 => sent(encoded<192>(self, readings, gaps))
    224 => sent(encoded<224>(self, readings, gaps))
    else => sent(encoded<256>(self, readings, gaps))
  }
}

fn encoded<n>(sensor: Sensor, readings: [i16], gaps: [Gap]) -> Encoder<n> {
  var encoder = Encoder<n>.new(sensor.label, sensor.step)
  size = sensor.batch_size
  for gap in gaps {
    for batch in readings[encoder.readings..gap.start].chunks(size) { encoder.add(batch) }
    for batch in readings[gap.start..gap.end()].chunks(size) { encoder.miss(batch.size) }
  }

  for batch in readings[encoder.readings..].chunks(size) { encoder.add(batch) }
  encoder
}

// Returns the bytes of each packet that an encoder sends.
pub fn sent<n>(encoder: Encoder<n>, frame_size: Size = 51) -> List<List<u8>> {
  var frame = List.filled(frame_size, u8(0)), frames = List<List<u8>>()
  encoder.send(edit frame, bytes => frames.push(copy bytes))
  frames
}

pub fn parsed(frames: [List<u8>]) -> List<Packet> { frames.map(bytes => sumcoder.parse(bytes)) }

// Returns a packet for each sum, so that a test can lose or change just the ones that it chooses.
pub fn single_sums(packets: [Packet]) -> List<Packet> {
  packets.flat_map(packet => {
    List.filled_by(packet.codes.size, i => Packet {
      heading: packet.heading,
      first: packet.first + i,
      codes: [packet.codes[i]],
    })
  })
}

// Returns the curve, whatever the verdict.
pub fn curve_of(recovery: Recovery) -> Curve {
  match recovery {
    :reliable(curve) | :unreliable(curve, _) => curve
  }
}

// Returns the curve, which has to be reliable.
pub fn reliable(recovery: Recovery) -> Curve {
  match recovery {
    :reliable(curve) => curve
    :unreliable(_, doubt) => panic("unreliable: {doubt}")
  }
}
