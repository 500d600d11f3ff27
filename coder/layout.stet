// The format at the top of packet.stet, restated for proofs. It spells out its own offsets and
// sizes, so that a slip in the code's can't change it too.

part of packet

// Whether the bytes have a possible header, the size that it gives, and the right checksum.
pub spec fn is_packet(bytes: [u8]) -> Bool {
  bytes.size > 16
    and bytes.load_le16(4) >= 1
    and bytes.load_le16(6) >= 1
    and 1 <= bytes[8] % 16 <= 8
    and bytes[8] / 16 <= 6
    and bytes[9] <= bytes[10] < 32 * (bytes[8] % 16)
    and 1 <= bytes[11] <= 32
    and bytes.size == 16 + 4 * (bytes[8] / 16) + ((bytes[10] - bytes[9] + 1) * bytes[11] + 7) / 8
    and has_possible_gaps(bytes, bytes[8] / 16, bytes.load_le16(4))
    and bytes.load_le32(bytes.size - 4)
      == crc.crc32_of(crc.crc32_of(0, "sumcoder 1"), bytes[..bytes.size - 4])
}

// Whether a sensor could have had a packet's first few gaps, in a day of this many readings.
// There's a reading between any two, so only a single gap could leave none taken.
spec fn has_possible_gaps(bytes: [u8], count: Int, readings: Int) -> Bool {
  bytes.size >= 12 + 4 * count
    and (every i in 0..count { 1 <= gap_length(bytes, i) < readings })
    and (every i in 0..count { gap_start(bytes, i) + gap_length(bytes, i) <= readings })
    and every i in 1..count {
      gap_start(bytes, i - 1) + gap_length(bytes, i - 1) < gap_start(bytes, i)
    }
}

// Whether a packet's list of gaps begins with these.
spec fn lists_gaps(bytes: [u8], gaps: [Gap]) -> Bool {
  bytes.size >= 12 + 4 * gaps.size and every i, gap in gaps {
    gap_start(bytes, i) == gap.start and gap_length(bytes, i) == gap.length
  }
}

proof fn own_gaps_are_possible(bytes: [u8], heading: Heading) {
  require lists_gaps(bytes, heading.gaps.list())
  claim has_possible_gaps(bytes, heading.gaps.count, heading.readings)
}

spec fn gap_start(bytes: [u8], i: Int) -> Int { bytes.load_le16(12 + 4 * i) }

spec fn gap_length(bytes: [u8], i: Int) -> Int { bytes.load_le16(14 + 4 * i) }

// Whether the bytes are a packet with this heading, for this many sums from the first.
pub spec fn has_header(bytes: [u8], heading: Heading, first: Int, count: Int) -> Bool {
  is_packet(bytes)
    and bytes.load_le16(0) == heading.label.sensor
    and bytes.load_le16(2) == heading.label.day
    and bytes.load_le16(4) == heading.readings
    and bytes.load_le16(6) == heading.step
    and 32 * (bytes[8] % 16) == heading.sum_count
    and bytes[8] / 16 == heading.gaps.count
    and lists_gaps(bytes, heading.gaps.list())
    and bytes[9] == first
    and bytes[10] == first + count - 1
}

// Whether a packet has this code at a place among its codes.
pub spec fn has_code(bytes: [u8], place: Int, code: i32) -> Bool {
  bytes.size > 16
    and bytes.size > 16 + 4 * (bytes[8] / 16)
    and holds_code(
      bytes[12 + 4 * (bytes[8] / 16)..bytes.size - 4],
      place * bytes[11],
      bytes[11],
      code,
    )
}

// Whether some bits are a code in two's complement, where the last stands for all higher ones.
spec fn holds_code(bytes: [u8], first_bit: Int, width: Int, code: i32) -> Bool {
  every k in 0..32 {
    code_bit(code, k) == is_set(bytes, first_bit + min(k, width - 1))
  }
}

spec fn fits(code: i32, width: Width) -> Bool { -(1 << (width - 1)) <= code < 1 << (width - 1) }

spec fn is_set(bytes: [u8], bit: Int) -> Bool {
  0 <= bit < 8 * bytes.size and has_bit(bytes[bit / 8], bit % 8)
}

spec fn code_bit(code: i32, k: Int) -> Bool { has_bit32(u32.wrap(code), k) }

proof fn same_bits_are_one_code(a: i32, b: i32) {
  require every k in 0..32 { code_bit(a, k) == code_bit(b, k) }
  claim a == b by bits
}

// A packet can be read in only one way.
pub proof fn code_is_unique(bytes: [u8], place: Int, a: i32, b: i32) {
  require has_code(bytes, place, a), has_code(bytes, place, b)
  claim a == b

  same_bits_are_one_code(a, b)
}

// Whether the bytes are a packet of this day, which holds the rounded sums that its header names.
pub spec fn carries(bytes: [u8], heading: Heading, sums: [i32]) -> Bool {
  bytes.size > 16
    and has_header(bytes, heading, bytes[9], bytes[10] - bytes[9] + 1)
    and sums.size == heading.sum_count
    and every i in Int(bytes[9])..bytes[10] + 1 {
      has_code(bytes, i - bytes[9], round(sums[i], heading.step))
    }
}

// However one byte of a packet is damaged, what's left isn't a packet.
pub proof fn damaged_byte_shows(bytes: [u8], at: Size, byte: u8) {
  require is_packet(bytes), at < bytes.size, byte != bytes[at]
  claim not is_packet(bytes.with_item_at(at, byte))

  end = bytes.size - 4
  if at < end {
    crc.crc32_shows_change(crc.crc32_of(0, "sumcoder 1"), bytes[..end], at, byte)
  }
}

// A packet that's cut short isn't a packet, and nor is one with bytes added at its end.
pub proof fn wrong_size_shows(bytes: [u8], cut: Size) {
  require cut < bytes.size
  claim not (is_packet(bytes) and is_packet(bytes[..cut]))
}
