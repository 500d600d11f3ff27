// The seeded pattern that says whether a reading is added to a sum or subtracted from it. Both
// sides compute it as they need it, so it's never stored on the sensor or sent.
//
// Sum i subtracts the reading at a time if bit 32 + i % 32 is set in one of SplitMix64's outputs
// from the seed 0. Counting from 0, it's the output at the position
//
//   sensor × 2^48 + day × 2^32 + (i / 32) × 2^16 + time
//
// The pattern is part of the format: a change here needs a new format name in packet.stet.

must not panic

// This many readings of 16 bits is the most that can't overflow a sum of 32.
pub const max_readings = 65_535

// A packet numbers the sums with one byte.
pub const max_sums = 256

// One word of the pattern has the signs for this many sums.
pub const block_size = 32

pub type ReadingCount = Int where 0 <= it <= max_readings
pub type SumIndex = Int where 0 <= it < max_sums
pub type SumCount = Int where block_size <= it <= max_sums and it % block_size == 0

// Says whose readings these are, and seeds their pattern. Each sensor's day has its own pattern, so
// an error that slips past one day's check is no likelier to slip past the next.
pub data Label { sensor: u16, day: u16 }

// Returns the signs of the reading at a time, for one block of sums. A set bit means subtract, and
// the lowest bit is for the block's first sum.
pub inline fn signs(label: Label, block: u8, time: u16) -> u32 {
  claim result == splitmix64(position_of(label, block, time)) >> 32

  position = (u64(label.sensor) << 48) | (u64(label.day) << 32) | (u64(block) << 16) | u64(time)
  var mixed = (position + 1) *% 0x9e37_79b9_7f4a_7c15
  mixed = (mixed ^ (mixed >> 30)) *% 0xbf58_476d_1ce4_e5b9
  mixed = (mixed ^ (mixed >> 27)) *% 0x94d0_49bb_1331_11eb
  u32((mixed ^ (mixed >> 31)) >> 32)
}

// Whether the reading at a time is subtracted from a sum.
pub fn subtracts(label: Label, sum: SumIndex, time: u16) -> Bool {
  claim result == has_bit(splitmix64(position_of(label, u8(sum / 32), time)), 32 + sum % 32)

  (signs(label, u8(sum / block_size), time) >> (sum % block_size)) & 1 == 1
}

// The last two functions restate the format for the claims above, so they mustn't share their code.
spec fn position_of(label: Label, block: u8, time: u16) -> u64 {
  u64(((Int(label.sensor) * 65_536 + label.day) * 65_536 + block) * 65_536 + time)
}

spec fn splitmix64(position: u64) -> u64 {
  state = (position +% 1) *% 0x9e37_79b9_7f4a_7c15
  first = (state ^ (state >> 30)) *% 0xbf58_476d_1ce4_e5b9
  second = (first ^ (first >> 27)) *% 0x94d0_49bb_1331_11eb
  second ^ (second >> 31)
}
