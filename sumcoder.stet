// Compressed sensing for sensors that can't hold a day's readings. An Encoder keeps only a few
// signed running sums, and an Inbox collects those that arrive.

pub module

import ./coder/encoder
import ./coder/inbox
import ./coder/packet
import ./coder/pattern

// On the sensor.

pub type Label = pattern.Label
pub type Step = packet.Step
pub type Encoder<n> = encoder.Encoder<n>
pub type ReadingCount = pattern.ReadingCount
pub type DayFull = encoder.DayFull
pub type EmptyDay = encoder.EmptyDay

pub const min_frame_size = packet.min_frame_size

// On the receiver.

pub type Packet = packet.Packet
pub type Heading = packet.Heading
pub type SumCount = pattern.SumCount
pub type SumIndex = pattern.SumIndex
pub type BadPacket = packet.BadPacket
pub type Inbox = inbox.Inbox
pub type Misfit = inbox.Misfit

// Reads a packet that an Encoder sent. The label in its heading says which Inbox it belongs in.
pub fn parse(bytes: [u8]) -> Packet fails BadPacket { packet.parse(bytes) }
