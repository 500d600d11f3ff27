import codec
import ./helpers { gaps_of, gaps_within }

const heading = Heading {
  label: Label { sensor: 7, day: 258 },
  readings: 1440,
  step: 10,
  sum_count: 32,
}

fn packets_of(day: Heading, sums: [i32], frame_size: Size) -> List<List<u8>> {
  // Whatever was in the frame before mustn't matter.
  var frame = List.filled(frame_size, u8(0xff)), packets = List<List<u8>>()
  write_all(day, sums, edit frame, bytes => packets.push(copy bytes))
  packets
}

fn sample() -> List<u8> {
  var sums = List.filled(32, i32(0))
  (sums[0], sums[1], sums[31]) = (25, -24, -35)
  packets_of(heading, sums, 51)[0]
}

fn sample_with_gaps() -> List<u8> {
  day = Heading { ..heading, gaps: gaps_of([(0, 30), (600, 120), (1400, 40)]) }
  packets_of(day, List.filled(32, i32(25)), 51)[0]
}

test round {
  14, 10            => 1
  15, 10            => 2
  -15, 10           => -2
  4, 3              => 1
  -2_147_483_648, 1 => -2_147_483_648
  2_147_483_647, 2  => 1_073_741_824
}

test "a packet matches one made from the format's description, with Python's zlib" {
  expect codec.hex(sample()) == "07000201a0050a0001001f0333000000000000000000008036da8a9e"
  packet = parse(sample())
  expect packet.heading == heading and packet.first == 0
  expect packet.codes == [i32(3), -2] + List.filled(29, i32(0)) + [i32(-4)]
}

fn expect_round_trip(day: Heading, sums: [i32], frame_size: Size) {
  var count = 0
  for bytes in packets_of(day, sums, frame_size) {
    packet = parse(bytes)
    expect bytes.size <= frame_size and packet.heading == day and packet.first == count
    for code in packet.codes {
      expect 2 * (Int(code) * day.step - sums[count]).abs() <= day.step
      count += 1
    }
  }

  expect count == sums.size
}

test "each sum arrives once, within half a step" (
  label: Label,
  readings: ReadingCount,
  step: Step,
  sum_count: SumCount,
  pairs: List<(u8, u8)>,
  values: List<i32>,
  spare: u8,
) {
  if readings == 0 { return }
  day = Heading { label, readings, step, sum_count, gaps: gaps_within(readings, pairs) }
  sums = List.filled_by(day.sum_count, i => if i < values.size { values[i] } else { i32(i) })
  expect_round_trip(day, sums, frame_size_for(day.gaps.count) + spare)
}

test "the extremes of every width, in small and large frames" {
  width = each(1..=max_width)
  limit = 1 << (width - 1)
  sums = List.filled_by(max_sums, i => i32(if i % 3 == 0 { -limit } else { limit - 1 }))
  expect width_needed(sums, 1) == width
  expect_round_trip(Heading { ..heading, step: 1, sum_count: max_sums }, sums, each(20, 51, 2000))
}

test "a flipped bit, a cut or an extra byte is refused" {
  bytes = if each(false, true) { sample_with_gaps() } else { sample() }
  for bit in 0..8 * bytes.size {
    var damaged = copy bytes
    damaged[bit / 8] ^= u8(1) << (bit % 8)
    expect parse(damaged) fails :wrong_checksum
  }

  for size in 0..17 { expect parse(bytes[..size]) fails :too_short }
  for size in 17..bytes.size { expect parse(bytes[..size]) fails :wrong_checksum }
  expect parse(bytes + [u8(0)]) fails :wrong_checksum
}

test "an impossible header is refused, even with the right checksum" {
  // Each case replaces two bytes.
  (at, value) = each(
    (4, 0),        // No readings
    (6, 0),        // No step
    (8, 0),        // No sums
    (8, 9),        // Too many sums
    (8, 0x11),     // A gap that the packet's size has no room for
    (9, 0x2001),   // A last sum that the day doesn't have
    (9, 0x0102),   // A last sum before the first
    (9, 0x0500),   // Fewer codes than the packet's size says
    (10, 0x001f),  // No width
    (10, 0x041f),  // Wider codes than the packet's size says
    (10, 0x6000),  // One code of 96 bits
  )

  var bytes = sample()
  end = bytes.size - checksum_size
  bytes.store_le16(at, u16(value))
  bytes.store_le32(end, checksum(bytes[..end]))
  expect parse(bytes) fails :malformed
}

test frame_size_for {
  0 => 20
  1 => 24
  6 => 44
}

test "every packet has all the gaps, even with the widest codes in the smallest frame" {
  runs = [(0, 1), (2, 300), (303, 1), (40_000, 20_000), (65_000, 533), (65_534, 1)]
  gaps = gaps_of(runs[..each(1..=6)])
  day = Heading { ..heading, readings: 65_535, step: 1, gaps }
  limit = 1 << (each(1, 13, 32) - 1)
  sums = List.filled_by(32, i => i32(if i % 3 == 0 { -limit } else { limit - 1 }))
  expect_round_trip(day, sums, each(20 + 4 * gaps.count, 51))
}

// The sample, with any gaps at all and the right checksum.
fn forged(runs: [(Int, Int)]) -> List<u8> {
  plain = sample()
  var bytes = copy plain[..12]
  bytes[8] += u8(16 * runs.size)
  for (start, length) in runs {
    bytes.put_le16(u16(start))
    bytes.put_le16(u16(length))
  }

  bytes.extend(plain[12..plain.size - 4])
  bytes.put_le32(checksum(bytes))
  bytes
}

test "gaps that no sensor could have had are malformed" {
  impossible: List<List<(Int, Int)>> = [
    [(5, 0)],                            // Empty
    [(5, 1), (0, 0)],                    // Empty, and just like a slot that isn't used
    [(1400, 41)],                        // Past the day's end
    [(65_535, 2)],                       // Past it, but not in 16-bit arithmetic
    [(0, 1440)],                         // No reading taken
    [(5, 2), (7, 1)],                    // Touching
    [(5, 3), (7, 2)],                    // Overlapping
    [(9, 1), (5, 1)],                    // Out of order
    List.filled_by(7, i => (2 * i, 1)),  // Too many
  ]

  for runs in impossible { expect parse(forged(runs)) fails :malformed }
}

test "gaps that only just leave a reading are read" {
  possible: List<List<(Int, Int)>> = [[(0, 1439)], [(1, 1439)], [(0, 700), (701, 739)]]
  for runs in possible {
    day = parse(forged(runs)).heading
    expect day.gaps == gaps_of(runs) and day.taken() == 1
  }
}
