import codec

const heading = Heading {
  label: Label { sensor: 7, day: 258 },
  readings: 1440,
  step: 10,
  sum_count: 32,
}

fn packets_of(day: Heading, sums: [i32], frame_size: Size) -> List<List<u8>> {
  // Whatever was in the frame before mustn't matter.
  var frame = List.filled(frame_size, u8(0xff)), packets = List<List<u8>>()
  write_all(day, sums, edit frame, bytes => packets.push(copy bytes))
  packets
}

fn sample() -> List<u8> {
  var sums = List.filled(32, i32(0))
  (sums[0], sums[1], sums[31]) = (25, -24, -35)
  packets_of(heading, sums, 51)[0]
}

test round {
  14, 10            => 1
  15, 10            => 2
  -15, 10           => -2
  4, 3              => 1
  -2_147_483_648, 1 => -2_147_483_648
  2_147_483_647, 2  => 1_073_741_824
}

test "a packet matches one made from the format's description, with Python's zlib" {
  expect codec.hex(sample()) == "07000201a0050a0001001f0333000000000000000000008036da8a9e"
  packet = parse(sample())
  expect packet.heading == heading and packet.first == 0
  expect packet.codes == [i32(3), -2] + List.filled(29, i32(0)) + [i32(-4)]
}

fn expect_round_trip(day: Heading, sums: [i32], frame_size: Size) {
  var count = 0
  for bytes in packets_of(day, sums, frame_size) {
    packet = parse(bytes)
    expect bytes.size <= frame_size and packet.heading == day and packet.first == count
    for code in packet.codes {
      expect 2 * (Int(code) * day.step - sums[count]).abs() <= day.step
      count += 1
    }
  }

  expect count == sums.size
}

test "each sum arrives once, within half a step" (day: Heading, values: List<i32>, spare: u8) {
  sums = List.filled_by(day.sum_count, i => if i < values.size { values[i] } else { i32(i) })
  expect_round_trip(day, sums, min_frame_size + spare)
}

test "the extremes of every width, in small and large frames" {
  width = each(1..=max_width)
  limit = 1 << (width - 1)
  sums = List.filled_by(max_sums, i => i32(if i % 3 == 0 { -limit } else { limit - 1 }))
  expect width_needed(sums, 1) == width
  expect_round_trip(Heading { ..heading, step: 1, sum_count: max_sums }, sums, each(20, 51, 2000))
}

test "a flipped bit, a cut or an extra byte is refused" {
  bytes = sample()
  for bit in 0..8 * bytes.size {
    var damaged = copy bytes
    damaged[bit / 8] ^= u8(1) << (bit % 8)
    expect parse(damaged) fails :wrong_checksum
  }

  for size in 0..17 { expect parse(bytes[..size]) fails :too_short }
  for size in 17..bytes.size { expect parse(bytes[..size]) fails :wrong_checksum }
  expect parse(bytes + [u8(0)]) fails :wrong_checksum
}

test "an impossible header is refused, even with the right checksum" {
  // Each case replaces two bytes.
  (at, value) = each(
    (4, 0),        // No readings
    (6, 0),        // No step
    (8, 0),        // No sums
    (8, 9),        // Too many sums
    (9, 0x2001),   // A last sum that the day doesn't have
    (9, 0x0102),   // A last sum before the first
    (9, 0x0500),   // Fewer codes than the packet's size says
    (10, 0x001f),  // No width
    (10, 0x041f),  // Wider codes than the packet's size says
    (10, 0x6000),  // One code of 96 bits
  )

  var bytes = sample()
  end = bytes.size - checksum_size
  bytes.store_le16(at, u16(value))
  bytes.store_le32(end, checksum(bytes[..end]))
  expect parse(bytes) fails :malformed
}
