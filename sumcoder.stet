// Compressed sensing for sensors that can't hold a day's readings. An Encoder keeps only a few
// signed running sums.

pub module

import ./coder/encoder
import ./coder/packet
import ./coder/pattern

pub type ReadingCount = pattern.ReadingCount

pub type Label = pattern.Label
pub type Encoder<n> = encoder.Encoder<n>
pub type DayFull = encoder.DayFull
pub type EmptyDay = encoder.EmptyDay
pub type Step = packet.Step

pub const min_frame_size = packet.min_frame_size
