// The packets that carry a day's rounded sums. Each can be read by itself, so losing one loses only
// the sums that it held. Numbers are little-endian.
//
//   2 bytes   the sensor
//   2 bytes   the day
//   2 bytes   how many readings the day has, taken or missed, at least 1
//   2 bytes   the rounding step, at least 1
//   1 byte    in the low four bits, how many sums the day has, divided by 32, and in the high
//             four, how many gaps it has, up to 6
//   1 byte    the index of this packet's first sum
//   1 byte    the index of its last
//   1 byte    the width of a code in bits, from 1 to 32
//   4 bytes   for each gap, in order: its first time and then its length, in 2 bytes each
//   …         a code for each sum, in two's complement, lowest bit first, padded to a whole byte.
//             The rounded sum is its code times the step
//   4 bytes   the CRC-32 of the format's name followed by the bytes above
//
// A gap isn't empty, lies within the day and doesn't touch the next, and some reading was taken.
// A receiver from before there were gaps finds too many sums in a packet that has any, and so
// refuses it. Giving such packets another format name would let one damaged byte turn either kind
// into the other.

part layout

import crc
import ./gaps as day_gaps { Gap, GapCount, Gaps, no_gaps }
import ./pattern { Label, ReadingCount, SumCount, SumIndex, block_size, max_readings, max_sums }

must not panic

// The name isn't sent, but a packet of any other version fails its checksum.
const format_name = "sumcoder 1"
const header_size = 12
const gap_size = 4
const checksum_size = 4
const max_width = 32

// Returns the size of a frame that has room for this many gaps, and one code of any width.
pub fn frame_size_for(gaps: GapCount) -> Size { packet_size(gaps, 1, max_width) }

pub const min_frame_size = frame_size_for(0)

pub type Step = Int where 1 <= it <= 65_535
type Width = Int where 1 <= it <= max_width

// What all the packets of one day agree on. The readings include those that were missed.
pub data Heading {
  label: Label,
  readings: Int,
  step: Step,
  sum_count: SumCount,
  gaps: Gaps = no_gaps,
} where gaps.end() <= readings <= max_readings and gaps.missed() < readings

// Without this, another package couldn't print a heading, since it holds an array.
pub Heading is Shown {
  fn text(self) -> LogLine {
    gaps: LogLine = if @gaps.count == 0 { "" } else { ", gaps: {@gaps.list()}" }
    sizes: LogLine = "readings: {@readings}, step: {@step}, sum_count: {@sum_count}"
    "Heading \{ label: {@label}, {sizes}{gaps} }"
  }
}

// Returns how many of the day's readings weren't missed.
pub fn Heading.taken(self) -> ReadingCount { @readings - @gaps.missed() }

// A run of a day's sums, each as a multiple of the step.
pub data Packet { heading: Heading, first: SumIndex, codes: List<i32> }
  where first + codes.size <= heading.sum_count

pub type BadPacket = too_short | wrong_checksum | malformed

BadPacket is Shown {
  fn text(self) -> Text {
    match self {
      :too_short => "the packet is too short to hold a sum"
      :wrong_checksum => "the packet is damaged, or in another format"
      :malformed => "the packet's header is impossible, or doesn't match its size"
    }
  }
}

// Returns the number of steps that's nearest to a sum. A tie goes away from zero, so that rounding
// favors neither sign.
pub fn round(sum: i32, step: Step) -> i32 {
  claim 2 * (result * step - sum).abs() <= step
  claim if 2 * (result * step - sum).abs() == step { (result * step).abs() > Int(sum).abs() }

  steps = (Int(sum).abs() + step / 2) / step
  i32(if sum < 0 { -steps } else { steps })
}

// Rounds the sums and writes them to the frame, a packet at a time, and passes each to transmit.
pub fn write_all<E>(heading: Heading, sums: [i32], edit frame: [u8], transmit: fn([u8]) fails E)
    fails E {
  require sums.size == heading.sum_count, frame.size >= frame_size_for(heading.gaps.count)

  width = width_needed(sums, heading.step)
  room = frame.size - codes_start(heading.gaps.count) - checksum_size
  per_packet = min(room * 8 / width, max_sums)
  for first in 0..sums.size by per_packet {
    run = sums[first..min(first + per_packet, sums.size)]
    size = packet_size(heading.gaps.count, run.size, width)
    write(heading, first, run, width, edit frame[..size])
    transmit(frame[..size])
  }
}

fn write(heading: Heading, first: SumIndex, run: [i32], width: Width, edit out: [u8]) {
  require 1 <= run.size <= max_sums - first
  require out.size == packet_size(heading.gaps.count, run.size, width)
  proved require first + run.size <= heading.sum_count
  proved require every sum in run { fits(round(sum, heading.step), width) }
  claim has_header(out, heading, first, run.size)
  claim every i, sum in run { has_code(out, i, round(sum, heading.step)) }

  (start, end) = (codes_start(heading.gaps.count), out.size - checksum_size)
  out.store_le16(0, heading.label.sensor)
  out.store_le16(2, heading.label.day)
  out.store_le16(4, u16(heading.readings))
  out.store_le16(6, u16(heading.step))
  out[8] = u8(16 * heading.gaps.count + heading.sum_count / block_size)
  out[9] = u8(first)
  out[10] = u8(first + run.size - 1)
  out[11] = u8(width)
  write_gaps(heading.gaps.list(), edit out[header_size..start])
  write_codes(run, heading.step, width, edit out[start..end])
  out.store_le32(end, checksum(out[..end]))
  prove out[8] / 16 == heading.gaps.count and 32 * (out[8] % 16) == heading.sum_count
  proof own_gaps_are_possible(out, heading)
}

fn write_gaps(gaps: [Gap], edit out: [u8]) {
  require out.size == gap_size * gaps.size
  claim every i, gap in gaps {
    out.load_le16(4 * i) == gap.start and out.load_le16(4 * i + 2) == gap.length
  }

  for i, gap in gaps {
    out.store_le16(gap_size * i, gap.start)
    out.store_le16(gap_size * i + 2, gap.length)
  }
}

fn write_codes(run: [i32], step: Step, width: Width, edit out: [u8]) {
  require run.size <= max_sums, run.size * width <= 8 * out.size
  proved require every sum in run { fits(round(sum, step), width) }
  claim every i, sum in run { holds_code(out, i * width, width, round(sum, step)) }

  out.fill(0)
  for i, sum in run {
    invariant every bit in i * width..8 * out.size { not is_set(out, bit) }
    invariant every j in 0..i { holds_code(out, j * width, width, round(run[j], step)) }

    put_code(edit out, i * width, width, round(sum, step))
  }
}

pub fn parse(bytes: [u8]) -> Packet fails BadPacket {
  claim succeeds == is_packet(bytes)
  claim if succeeds {
    has_header(bytes, result.heading, result.first, result.codes.size)
  }

  claim if succeeds {
    every i, code in result.codes { has_code(bytes, i, code) }
  }

  if bytes.size < packet_size(0, 1, 1) { fail :too_short }
  end = bytes.size - checksum_size
  if bytes.load_le32(end) != checksum(bytes[..end]) { fail :wrong_checksum }

  label = Label { sensor: bytes.load_le16(0), day: bytes.load_le16(2) }
  readings = Int(bytes.load_le16(4))
  step = Step.of(bytes.load_le16(6)) else fail :malformed
  sum_count = SumCount.of(Int(bytes[8]) % 16 * block_size) else fail :malformed
  gap_count = GapCount.of(bytes[8] / 16) else fail :malformed
  (first, last) = (Int(bytes[9]), Int(bytes[10]))
  width = Width.of(bytes[11]) else fail :malformed
  if readings == 0 or last < first or last >= sum_count { fail :malformed }
  count = last - first + 1
  if bytes.size != packet_size(gap_count, count, width) { fail :malformed }
  gaps = read_gaps(bytes, gap_count, readings) else fail :malformed

  packed = bytes[codes_start(gap_count)..end]
  codes = List.filled_by(count, i => code_at(packed, i * width, width))

  // allow(slow-guard): it adds up at most six gaps.
  Packet { heading: Heading { label, readings, step, sum_count, gaps }, first, codes }
}

// Returns a packet's gaps, or none if no sensor could have had them.
fn read_gaps(bytes: [u8], count: GapCount, readings: ReadingCount) -> Gaps? {
  require bytes.size >= codes_start(count)
  claim (result is not none) == (readings > 0 and has_possible_gaps(bytes, count, readings))
  claim if result is some(found) {
    found.count == count
      and lists_gaps(bytes, found.list())
      and found.end() <= readings
      and found.missed() < readings
  }

  var gaps = no_gaps
  for i in 0..count {
    at = header_size + gap_size * i
    gap = Gap { start: bytes.load_le16(at), length: bytes.load_le16(at + 2) }
    if gap.length == 0 or gap.end() > readings { return none }
    if i > 0 and gap.start <= gaps.end() { return none }
    gaps.add(gap) catch _ { return none }
  }

  if gaps.missed() < readings { gaps } else { none }
}

fn codes_start(gaps: GapCount) -> Size { header_size + gap_size * gaps }

fn packet_size(gaps: GapCount, count: Int, width: Width) -> Size {
  require 0 <= count <= max_sums

  codes_start(gaps) + (count * width + 7) / 8 + checksum_size
}

fn checksum(bytes: [u8]) -> u32 { crc.crc32(crc.crc32(0, format_name), bytes) }

// Returns the fewest bits that hold the code of each sum.
fn width_needed(sums: [i32], step: Step) -> Width {
  claim every sum in sums { fits(round(sum, step), result) }

  var largest = u32(0)
  for sum in sums {
    code = round(sum, step)
    largest = max(largest, u32(if code < 0 { ~code } else { code }))
  }

  u64(largest).bit_width() + 1
}

// Writes a code to bits that are all clear.
fn put_code(edit packed: [u8], first_bit: Size, width: Width, code: i32) {
  require first_bit + width <= 8 * packed.size
  proved require fits(code, width)
  proved require every bit in first_bit..first_bit + width { not is_set(packed, bit) }
  claim holds_code(packed, first_bit, width, code)
  claim every bit in 0..8 * packed.size {
    is_set(packed, bit)
      == (is_set(old packed, bit) or bit < first_bit + width and code_bit(code, bit - first_bit))
  }

  var bits = (u64(u32.wrap(code)) & ((u64(1) << width) - 1)) << (first_bit % 8)
  for at in first_bit / 8..(first_bit + width + 7) / 8 {
    invariant every k in 0..64 {
      has_bit(bits, k)
        == (8 * at + k < first_bit + width and code_bit(code, 8 * at + k - first_bit))
    }

    invariant every bit in 0..8 * packed.size {
      is_set(packed, bit)
        == (is_set(old packed, bit)
          or bit < min(8 * at, first_bit + width) and code_bit(code, bit - first_bit))
    }

    packed[at] |= u8.wrap(bits)
    bits >>= 8
  }
}

fn code_at(packed: [u8], first_bit: Size, width: Width) -> i32 {
  require first_bit + width <= 8 * packed.size
  claim holds_code(packed, first_bit, width, result)

  var bits = u64(0)
  for at in reverse first_bit / 8..(first_bit + width + 7) / 8 {
    invariant every k in 0..64 {
      if 8 * at + k < first_bit + width { has_bit(bits, k) == is_set(packed, 8 * at + k) }
    }

    bits = (bits <<% 8) | u64(packed[at])
  }

  signed_field(bits, first_bit % 8, width)
}

// Moving the field to the top of a word and back drops its neighbors, and extends its sign.
inline fn signed_field(bits: u64, offset: Int, width: Width) -> i32 {
  require 0 <= offset < 8
  claim every k in 0..32 {
    code_bit(result, k) == has_bit(bits, offset + min(k, width - 1))
  }

  i32.wrap((bits >> offset) <<% (max_width - width)) >> (max_width - width)
}
