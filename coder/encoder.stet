// The sensor's side, which folds each reading into a few running sums and then forgets it.

import ./gaps as day_gaps { Gap, Gaps, TooManyGaps, no_gaps }
import ./packet { Heading, Step, frame_size_for, min_frame_size }
import ./pattern { Label, ReadingCount, block_size, max_readings, max_sums }

must not panic

// The batch or marking would have taken the day past the most readings that a sum can hold.
pub data DayFull { room: ReadingCount }

DayFull is Shown {
  fn text(self) -> Text {
    "a day holds {max_readings} readings, and has room for {@room} more"
  }
}

// There's nothing to send before the first reading is taken.
pub data EmptyDay {}

EmptyDay is Shown {
  fn text(self) -> Text { "the day has no readings" }
}

// Each packet lists the day's gaps, and the frame has no room for them and a sum.
pub data FrameTooSmall { needed: Size }

FrameTooSmall is Shown {
  fn text(self) -> Text { "the day's gaps need a frame of {@needed} bytes" }
}

// One sensor's day, as n running sums. It's stored inline, and never uses the heap.
pub type Encoder<n> {
  pub readonly label: Label,
  pub readonly step: Step,
  // This includes those that were missed, so it's also the time of the next.
  pub readonly readings: ReadingCount,
  pub readonly gaps: Gaps,
  pub readonly sums: [i32; n],
} where block_size <= n <= max_sums and n % block_size == 0 and gaps.end() <= readings
  claim every sum in @sums { -32_768 * @readings <= sum <= 32_768 * @readings }

// Starts a day. The number of sums has to be a multiple of 32, from 32 to 256. They're kept
// exactly, and rounded to a multiple of the step only when they're sent.
pub fn Encoder.new<n>(label: Label, step: Step) -> Encoder<n> {
  require block_size <= n <= max_sums, n % block_size == 0
  claim never allocates
  claim result.label == label and result.step == step and result.gaps.count == 0
  claim result.readings == 0 and every sum in result.sums { sum == 0 }

  Encoder { label, step, readings: 0, gaps: no_gaps, sums: [i32(0); n] }
}

// Takes the day's next readings, which have to be evenly spaced in time.
pub fn Encoder.add<n>(edit self, batch: [i16]) fails DayFull {
  claim never allocates
  claim fails == (old @readings + batch.size > max_readings)
  claim if fails { identical(self, old self) } else { @readings == old @readings + batch.size }
  claim @label == old @label and @step == old @step and @gaps == old @gaps
  claim if succeeds {
    every i in 0..n {
      @sums[i] == (old @sums)[i] + signed_total(@label, i, old @readings, batch)
    }
  }

  room = max_readings - @readings
  if batch.size > room { fail DayFull { room } }
  accumulate(edit @sums, @label, @readings, batch)
  @readings += batch.size
}

// Marks the day's next readings as missed. They keep their places, and add nothing to any sum.
pub fn Encoder.miss<n>(edit self, count: Size) fails DayFull | TooManyGaps {
  spec is_full = old @readings + count > 65_535
  spec opens_gap = count > 0 and not (old @gaps).has(old @readings - 1)

  claim (fails DayFull) == is_full
  claim (fails TooManyGaps) == (not is_full and opens_gap and (old @gaps).count == 6)
  claim if fails or count == 0 { identical(self, old self) }
  claim @label == old @label and @step == old @step and @sums == old @sums
  claim if succeeds {
    @readings == old @readings + count and @gaps.count == (old @gaps).count + Int(opens_gap)
  }

  claim if succeeds {
    every time: Int {
      @gaps.has(time) == ((old @gaps).has(time) or old @readings <= time < @readings)
    }
  }

  room = max_readings - @readings
  if count > room { fail DayFull { room } }
  if count == 0 { return }
  @gaps.add(Gap { start: u16(@readings), length: u16(count) })
  @readings += count
}

// Passes each of the day's packets to transmit, and stops if that fails. Each is built in the
// frame, whose size is the most that the radio can carry. Sending changes nothing, so it can be
// repeated.
pub fn Encoder.send<n, E>(self, edit frame: [u8], transmit: fn([u8]) fails E)
    fails EmptyDay | FrameTooSmall | E {
  require frame.size >= min_frame_size

  if @gaps.missed() == @readings { fail EmptyDay {} }
  needed = frame_size_for(@gaps.count)
  if frame.size < needed { fail FrameTooSmall { needed } }

  // allow(slow-guard): it adds up at most six gaps.
  heading = Heading { label: @label, readings: @readings, step: @step, sum_count: n, gaps: @gaps }
  packet.write_all(heading, @sums, edit frame, transmit)
}

// Works on a block of sums at a time, so that they stay in vector registers for the whole batch.
// The additions never really wrap, since max_readings keeps each sum in range.
simd fn accumulate(edit sums: [i32], label: Label, start: ReadingCount, batch: [i16]) {
  require sums.size <= max_sums, sums.size % block_size == 0, start + batch.size <= max_readings
  proved require every sum in sums { -32_768 * start <= sum <= 32_768 * start }
  claim every i in 0..sums.size {
    sums[i] == (old sums)[i] + signed_total(label, i, start, batch)
  }

  for block in 0..sums.size / block_size {
    invariant every i in 0..sums.size {
      sums[i]
        == (old sums)[i]
          + if i < block * block_size { signed_total(label, i, start, batch) } else { 0 }
    }

    first = block * block_size
    var lanes = [i32(0); block_size]
    for k in 0..block_size { lanes[k] = sums[first + k] }
    for i, reading in batch {
      invariant every k in 0..block_size {
        lanes[k] == sums[first + k] + signed_total(label, first + k, start, batch[..i])
      }

      signs = pattern.signs(label, u8(block), u16(start + i))
      for k in 0..block_size {
        lanes[k] = lanes[k] +% if (signs >> k) & 1 == 1 { -i32(reading) } else { i32(reading) }
      }
    }

    for k in 0..block_size { sums[first + k] = lanes[k] }
  }
}

// What a batch that begins at a time adds to one sum, in exact arithmetic.
pub spec fn signed_total(label: Label, sum: Int, start: Int, batch: [i16]) -> Int {
  claim -32_768 * batch.size <= result <= 32_768 * batch.size

  last = batch.last() else return 0
  time = start + batch.size - 1
  if not (0 <= sum < max_sums and 0 <= time < max_readings) { return 0 }
  before = signed_total(label, sum, start, batch[..batch.size - 1])
  if pattern.subtracts(label, sum, u16(time)) { before - last } else { before + last }
}
