// The seeded pattern that says whether a reading is added to a sum or subtracted from it. Both
// sides compute it as they need it, so it's never stored on the sensor or sent.
//
// The pattern is part of the format: a change here needs a new format name in packet.stet.

must not panic

// This many readings of 16 bits is the most that can't overflow a sum of 32.
pub const max_readings = 65_535

// A packet numbers the sums with one byte.
pub const max_sums = 256

// One word of the pattern has the signs for this many sums.
pub const block_size = 32

pub type ReadingCount = Int where 0 <= it <= max_readings
pub type SumIndex = Int where 0 <= it < max_sums
pub type SumCount = Int where block_size <= it <= max_sums and it % block_size == 0

// Says whose readings these are, and seeds their pattern. Each sensor's day has its own pattern, so
// an error that slips past one day's check is no likelier to slip past the next.
pub data Label { sensor: u16, day: u16 }

// Returns the signs of the reading at a time, for one block of sums. A set bit means subtract, and
// the lowest bit is for the block's first sum.
pub inline fn signs(label: Label, block: u8, time: u16) -> u32 {
  // This is the high half of SplitMix64's output at a position, from the seed 0.
  position = (u64(label.sensor) << 48) | (u64(label.day) << 32) | (u64(block) << 16) | u64(time)
  var mixed = (position + 1) *% 0x9e37_79b9_7f4a_7c15
  mixed = (mixed ^ (mixed >> 30)) *% 0xbf58_476d_1ce4_e5b9
  mixed = (mixed ^ (mixed >> 27)) *% 0x94d0_49bb_1331_11eb
  u32((mixed ^ (mixed >> 31)) >> 32)
}

// Whether the reading at a time is subtracted from a sum.
pub fn subtracts(label: Label, sum: SumIndex, time: u16) -> Bool {
  (signs(label, u8(sum / block_size), time) >> (sum % block_size)) & 1 == 1
}
