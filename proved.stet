// Rules that span several calls. This file is only here to be proved, and users can't import it.

import ./coder/check { Tolerance }
import ./coder/inbox { Inbox, arrived }
import ./coder/encoder { EmptyDay, Encoder, FrameTooSmall, signed_total }
import ./coder/gaps
import ./coder/limits { Limits }
import ./coder/packet { Heading, Step, min_frame_size }
import ./coder/pattern { Label, max_readings, max_sums }
import ./sumcoder { parse, recover }

// Cutting a batch in two changes nothing, whatever came before it. Any batching of a day can be
// reached by such cuts.
fn batching_is_ignored<n>(start: Encoder<n>, batch: [i16], cut: Size) -> Bool {
  require cut <= batch.size, start.readings + batch.size <= max_readings
  claim succeeds and result

  var whole = copy start, parts = copy start
  whole.add(batch)
  parts.add(batch[..cut])
  parts.add(batch[cut..])

  whole == parts
}

// Nor does cutting a marking in two. Equal encoders send the same packets. Marking needs no heap.
fn cut_marking_is_ignored<n>(start: Encoder<n>, count: Size, cut: Size) -> Bool {
  require cut <= count
  claim never allocates
  claim result

  var whole = copy start, parts = copy start
  whole.miss(count) catch _ { return true }
  parts.miss(cut) catch _ { return false }
  parts.miss(count - cut) catch _ { return false }

  whole == parts
}

// A sensor's whole day needs no heap, if its radio doesn't, and its sums are those of its label.
fn whole_day<n>(label: Label, step: Step, batch: [i16], edit frame: [u8]) -> Encoder<n> {
  require frame.size >= min_frame_size
  claim never allocates
  claim succeeds == (1 <= batch.size <= 65_535)
  claim if succeeds {
    result.label == label
      and result.step == step
      and result.readings == batch.size
      and every i in 0..n { result.sums[i] == signed_total(label, i, 0, batch) }
  }

  var day = Encoder<n>.new(label, step)
  day.add(batch)
  day.send(edit frame, _ => {})
  day
}

// A day is refused only if it's empty or its frame is too small,
// and then nothing goes out.
fn try_sending<n>(day: Encoder<n>, edit frame: [u8], edit has_sent: Bool) {
  require frame.size >= 20, not has_sent
  claim never allocates
  claim (fails EmptyDay) == every time in 0..day.readings { day.gaps.has(time) }
  claim (fails FrameTooSmall) == (not fails EmptyDay and frame.size < 20 + 4 * day.gaps.count)
  claim if frame.size >= 51 { never fails FrameTooSmall }
  claim if fails { not has_sent }

  proof gaps.all_missed(day.gaps, day.readings)
  day.send(edit frame, _ => has_sent = true)
}

// Whether a reading was taken, and the frame has room for the day's gaps.
fn can_send<n>(day: Encoder<n>, frame_size: Size) -> Bool {
  day.gaps.missed() < day.readings and frame_size >= 20 + 4 * day.gaps.count
}

// Sends a day over a radio that loses, repeats and reorders packets. The arrivals are the numbers
// of those that get through, and a number that no packet has is skipped.
fn received<n>(day: Encoder<n>, edit frame: [u8], arrivals: [Size]) -> Inbox {
  require can_send(day, frame.size)

  // No packet is refused, and the inbox holds nothing but this day.
  claim succeeds and is_inbox_of(day, result)

  // If no packet is lost, no sum is.
  claim if succeeds and every number in 0..n { arrivals.has(number) } {
    every i in 0..n { result.sums[i] is not none }
  }

  packets = sent(day, edit frame)
  var inbox = Inbox.new(day.label)
  for done, number in arrivals {
    invariant inbox.label == day.label and is_inbox_of(day, inbox)
    invariant every i in 0..n {
      inbox.sums[i] is none or inbox.sums[i] == packet.round(day.sums[i], day.step) * day.step
    }

    invariant every earlier in arrivals[..done] {
      if earlier < packets.size {
        every i in Int(packets[earlier][9])..packets[earlier][10] + 1 { inbox.sums[i] is not none }
      }
    }

    if number >= packets.size { continue }
    parsed = parse(packets[number])
    prove every i, code in parsed.codes {
      code == packet.round(day.sums[parsed.first + i], day.step)
    } by {
      packet.code_is_unique(
        packets[number],
        i,
        code,
        packet.round(day.sums[parsed.first + i], day.step),
      )
    }

    inbox.accept(parsed)
  }

  prove every number, bytes in packets {
    if arrivals.has(number) {
      every i in Int(bytes[9])..bytes[10] + 1 { inbox.sums[i] is not none }
    }
  }

  inbox
}

// Whether each sum in the inbox is within half a step of the encoder's, under its heading.
spec fn is_inbox_of<n>(day: Encoder<n>, inbox: Inbox) -> Bool {
  (inbox.heading is none or inbox.heading == heading_of(day)) and every i, slot in inbox.sums {
    if slot is some(sum) {
      inbox.heading is not none and i < n and 2 * (sum - day.sums[i]).abs() <= day.step
    }
  }
}

spec fn heading_of<n>(day: Encoder<n>) -> Heading {
  require day.gaps.missed() < day.readings

  Heading { label: day.label, readings: day.readings, step: day.step, sum_count: n, gaps: day.gaps }
}

// Returns the packets that an encoder sends.
fn sent<n>(day: Encoder<n>, edit frame: [u8]) -> List<List<u8>> {
  require can_send(day, frame.size)
  claim succeeds and result.size <= n
  claim succeeds and every bytes in result { packet.carries(bytes, heading_of(day), day.sums) }

  // Bytes 9 and 10 are the indexes of a packet's first and last sums.
  claim succeeds and every i in 0..n {
    any bytes in result { bytes[9] <= i <= bytes[10] }
  }

  var packets = List<List<u8>>()
  day.send(edit frame, bytes => {
    invariant every earlier in packets { packet.carries(earlier, heading_of(day), day.sums) }

    packets.push(copy bytes)
  })

  packets
}

// Code with a size parameter is proved only at the sizes that it's called with, so this has all.
pub fn at_every_size(label: Label, step: Step, batch: [i16], cut: Size, edit frame: [u8]) {
  require cut <= batch.size <= max_readings / 2, frame.size >= min_frame_size

  at_size<32>(label, step, batch, cut, edit frame)
  at_size<64>(label, step, batch, cut, edit frame)
  at_size<96>(label, step, batch, cut, edit frame)
  at_size<128>(label, step, batch, cut, edit frame)
  at_size<160>(label, step, batch, cut, edit frame)
  at_size<192>(label, step, batch, cut, edit frame)
  at_size<224>(label, step, batch, cut, edit frame)
  at_size<256>(label, step, batch, cut, edit frame)
}

// Each function here is proved for all of its own arguments, and not just for these.
fn at_size<n>(label: Label, step: Step, batch: [i16], cut: Size, edit frame: [u8]) {
  require cut <= batch.size <= max_readings / 2, frame.size >= min_frame_size

  day = whole_day<n>(label, step, batch, edit frame)
  _ = batching_is_ignored(day, batch, cut)
  _ = cut_marking_is_ignored(day, batch.size, cut)
  var has_sent = false
  try_sending(day, edit frame, edit has_sent)
  _ = received(day, edit frame, [cut])
}

// Two inboxes that differ only in their check sums, or in which of those arrived, give one curve.
pub fn checks_never_shape_the_curve(
  a: Inbox,
  b: Inbox,
  tolerance: Tolerance,
  limits: Limits,
) -> ProofOnly<Bool> {
  require a.heading == b.heading
  require every i in 0..max_sums { i % 4 == 3 or a.sums[i] == b.sums[i] }
  claim result

  proof same_fitting_sums(a.sums, b.sums)
  first = some(recover(a, tolerance, limits)) catch _ { none }
  second = some(recover(b, tolerance, limits)) catch _ { none }
  proof_only(
    match (first, second) {
      (some(x), some(y)) => identical(x.curve().values, y.curve().values)
        and identical(x.curve().terms, y.curve().terms)
        and x.curve().moved == y.curve().moved
      (none, none) => true
      else => false
    }
  )
}

proof fn same_fitting_sums(a: [Int?], b: [Int?]) {
  require a.size == b.size, every i in 0..a.size { i % 4 == 3 or a[i] == b[i] }
  claim arrived(a, :fitting) == arrived(b, :fitting)

  if a.size > 0 { same_fitting_sums(a[..a.size - 1], b[..b.size - 1]) }
}

// Beside the curve that has no limits, one that has them differs only in the values that were
// outside them, and counts just those. Limits never decide whether there's a curve.
pub fn limits_move_only_outliers(
  inbox: Inbox,
  tolerance: Tolerance,
  limits: Limits,
) -> ProofOnly<Bool> {
  claim result

  without = some(recover(inbox, tolerance)) catch _ { none }
  within = some(recover(inbox, tolerance, limits)) catch _ { none }
  proof_only(
    match (without, within) {
      (some(free), some(kept)) => identical(kept.curve().terms, free.curve().terms)
        and free.curve().moved == 0
        and kept.curve().moved == limits.count_outside(free.curve().values)
        and kept.curve().values.size == free.curve().values.size
        and every time, slot in free.curve().values {
          (slot is some(value) and limits.excludes(value))
            or identical(kept.curve().values[time], slot)
        }
      (none, none) => true
      else => false
    }
  )
}
