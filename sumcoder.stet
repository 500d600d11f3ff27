// Compressed sensing for sensors that can't hold a day's readings. An Encoder keeps only a few
// signed running sums, an Inbox collects those that arrive, and recover finds a curve that explains
// them.

pub module

import ./coder/check
import ./coder/encoder
import ./coder/gaps
import ./coder/inbox as inboxes
import ./coder/limits as limiting
import ./coder/packet
import ./coder/pattern
import ./coder/recover as recovery
import ./fit/shapes

// On the sensor.

pub type Label = pattern.Label
pub type Step = packet.Step
pub type Encoder<n> = encoder.Encoder<n>
pub type ReadingCount = pattern.ReadingCount
pub type DayFull = encoder.DayFull
pub type TooManyGaps = gaps.TooManyGaps
pub type EmptyDay = encoder.EmptyDay
pub type FrameTooSmall = encoder.FrameTooSmall

// This is enough for a day with no gap. Each gap takes 4 bytes more.
pub const min_frame_size: Size = packet.min_frame_size

// On the receiver.

pub type Packet = packet.Packet
pub type Heading = packet.Heading
pub type Gaps = gaps.Gaps
pub type Gap = gaps.Gap
pub type GapCount = gaps.GapCount
pub type SumCount = pattern.SumCount
pub type SumIndex = pattern.SumIndex
pub type BadPacket = packet.BadPacket
pub type Inbox = inboxes.Inbox
pub type Misfit = inboxes.Misfit

// Reads a packet that an Encoder sent. Its heading says which Inbox it belongs in.
pub fn parse(bytes: [u8]) -> Packet fails BadPacket {
  claim same as packet.parse
  claim succeeds == packet.is_packet(bytes)
  claim never panics

  packet.parse(bytes)
}

pub type Tolerance = check.Tolerance
pub type Limits = limiting.Limits
pub type CrossedLimits = limiting.CrossedLimits
pub type Recovery = recovery.Recovery
pub type Curve = recovery.Curve
pub type Term = shapes.Term
pub type Shape = shapes.Shape
pub type Check = check.Check
pub type Doubt = check.Doubt
pub type NothingToFit = recovery.NothingToFit

// Fits a curve to the sums that have arrived. It's reliable only if the check sums show that its
// root-mean-square error is within the tolerance, and its mismatch with the fitting sums is within
// that too. The error is over the readings taken, and includes the sensor's own noise. A value
// beyond one of the limits is moved onto it before the curve is checked.
pub fn recover(inbox: Inbox, tolerance: Tolerance, limits: Limits = limiting.no_limits) -> Recovery
    fails NothingToFit {
  claim same as recovery.recover
  claim terminates
  claim if succeeds {
    (result is :reliable(_))
      == (inboxes.arrived(inbox.sums, :check).size >= 8
        and result.curve().check.error_bound is some(bound)
        and bound <= tolerance
        and inbox.heading is some(day)
        and check.mismatch_of(day, inboxes.arrived(inbox.sums, :fitting), result.curve().values)
          <= tolerance)
  }

  // Whatever the check sums say, a reliable curve's values agree with the fitting sums.
  claim if succeeds and result is :reliable(curve) {
    inbox.heading is some(day)
      and check.mismatch_of(day, inboxes.arrived(inbox.sums, :fitting), curve.values) <= tolerance
  }

  claim if succeeds {
    (result is :unreliable(_, :too_few_checks)) == (inboxes.arrived(inbox.sums, :check).size < 8)
  }

  claim if succeeds {
    2 * result.curve().terms.size <= inboxes.arrived(inbox.sums, :fitting).size
  }

  // There's a value for each reading taken and for no other, and it's what the terms add up to,
  // or else the limit that their total is beyond.
  claim if succeeds {
    inbox.heading is some(day)
      and result.curve().values.size == day.readings
      and every time, slot in result.curve().values {
        match slot {
          none => day.gaps.has(time)
          some(value) => not day.gaps.has(time)
            and identical(
              value,
              limits.nearest(recovery.total_at(result.curve().terms, time, day.readings)),
            )
        }
      }
  }

  // No value is outside the limits.
  claim if succeeds {
    every slot in result.curve().values {
      if slot is some(value) { not limits.excludes(value) }
    }
  }

  // The gaps are the packets', and the readings that the check is averaged over are those with
  // values.
  claim if succeeds {
    inbox.heading is some(day)
      and result.curve().gaps == day.gaps.list()
      and result.curve().taken == day.taken()
      and day.taken() == result.curve().values.count(slot => slot is not none)
  }

  claim if succeeds and inbox.heading is some(day) {
    shapes.steps_avoid(day.gaps, result.curve().terms)
  }

  recovery.recover(inbox, tolerance, limits)
}
