// Compressed sensing for sensors that can't hold a day's readings. An Encoder keeps only a few
// signed running sums.

pub module

import ./coder/encoder
import ./coder/pattern

pub type ReadingCount = pattern.ReadingCount

pub type Label = pattern.Label
pub type Encoder<n> = encoder.Encoder<n>
pub type DayFull = encoder.DayFull
