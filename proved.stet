// Rules that span several calls. This file is only here to be proved, and users can't import it.

import ./coder/check { Tolerance }
import ./coder/inbox { Inbox, arrived }
import ./coder/encoder { Encoder, signed_total }
import ./coder/packet { Step, min_frame_size }
import ./coder/pattern { Label, max_readings, max_sums }
import ./sumcoder { recover }

// Cutting a batch in two changes nothing, whatever came before it. Any batching of a day can be
// reached by such cuts.
fn batching_is_ignored<n>(start: Encoder<n>, batch: [i16], cut: Size) -> Bool {
  require cut <= batch.size, start.readings + batch.size <= max_readings
  claim succeeds and result

  var whole = copy start, parts = copy start
  whole.add(batch)
  parts.add(batch[..cut])
  parts.add(batch[cut..])

  whole.readings == parts.readings and whole.sums == parts.sums
}

// A sensor's whole day needs no heap, if its radio doesn't.
fn whole_day<n>(label: Label, step: Step, batch: [i16], edit frame: [u8]) -> Encoder<n> {
  require frame.size >= min_frame_size
  claim never allocates

  var day = Encoder<n>.new(label, step)
  day.add(batch)
  day.send(edit frame, _ => {})
  day
}

// Code with a size parameter is proved only at the sizes that it's called with, so this has all.
pub fn at_every_size(label: Label, step: Step, batch: [i16], cut: Size, edit frame: [u8]) {
  require cut <= batch.size <= max_readings / 2, frame.size >= min_frame_size

  _ = batching_is_ignored(whole_day<32>(label, step, batch, edit frame), batch, cut)
  _ = batching_is_ignored(whole_day<64>(label, step, batch, edit frame), batch, cut)
  _ = batching_is_ignored(whole_day<96>(label, step, batch, edit frame), batch, cut)
  _ = batching_is_ignored(whole_day<128>(label, step, batch, edit frame), batch, cut)
  _ = batching_is_ignored(whole_day<160>(label, step, batch, edit frame), batch, cut)
  _ = batching_is_ignored(whole_day<192>(label, step, batch, edit frame), batch, cut)
  _ = batching_is_ignored(whole_day<224>(label, step, batch, edit frame), batch, cut)
  _ = batching_is_ignored(whole_day<256>(label, step, batch, edit frame), batch, cut)
}

// Two inboxes that differ only in their check sums, or in which of those arrived, give one curve.
pub fn checks_never_shape_the_curve(a: Inbox, b: Inbox, tolerance: Tolerance) -> ProofOnly<Bool> {
  require a.heading == b.heading
  require every i in 0..max_sums { i % 4 == 3 or a.sums[i] == b.sums[i] }
  claim result

  proof same_fitting_sums(a.sums, b.sums)
  first = some(recover(a, tolerance)) catch _ { none }
  second = some(recover(b, tolerance)) catch _ { none }
  proof_only(
    match (first, second) {
      (some(x), some(y)) => identical(x.curve().values, y.curve().values)
        and identical(x.curve().terms, y.curve().terms)
      (none, none) => true
      else => false
    }
  )
}

proof fn same_fitting_sums(a: [Int?], b: [Int?]) {
  require a.size == b.size, every i in 0..a.size { i % 4 == 3 or a[i] == b[i] }
  claim arrived(a, false) == arrived(b, false)

  if a.size > 0 { same_fitting_sums(a[..a.size - 1], b[..b.size - 1]) }
}
