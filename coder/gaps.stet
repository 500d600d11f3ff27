// The runs of readings that a sensor missed. They're stored inline, so that the sensor needs no
// heap for them.

import ./pattern { ReadingCount, max_readings }

must not panic

pub const max_gaps = 6

pub type GapCount = Int where 0 <= it <= max_gaps

// An unbroken run of missed readings. The start is the time of the first, counting from 0.
pub data Gap { start: u16, length: u16 }

// Returns the time just after the gap.
pub fn Gap.end(self) -> Int { Int(@start) + @length }

pub data TooManyGaps {}

TooManyGaps is Shown {
  fn text(self) -> Text { "a day can have at most {max_gaps} gaps" }
}

const unused = Gap { start: 0, length: 0 }

// A day's gaps, in order, with a reading between each and the next. The same missed times are
// always stored in the same way, so that headings can be compared.
pub type Gaps { pub readonly count: GapCount, slots: [Gap; max_gaps] }
  claim every i in 0..@count { @slots[i].length > 0 and @slots[i].end() <= max_readings }
  claim every i in 1..@count { @slots[i - 1].end() < @slots[i].start }
  claim every i in @count..max_gaps { @slots[i] == unused }

pub Gaps is Equal

pub const no_gaps = Gaps { count: 0, slots: [unused; max_gaps] }

pub fn Gaps.list(self) -> [Gap] { @slots[..@count] }

// Whether the reading at a time was missed.
pub fn Gaps.has(self, time: Int) -> Bool { @list().any(gap => gap.start <= time < gap.end()) }

// Returns how many readings were missed in all.
pub fn Gaps.missed(self) -> Int { @slots.sum(gap => Int(gap.length)) }

// Returns the time just after the last gap, or 0 if there's none.
internal fn Gaps.end(self) -> Int {
  if @count == 0 { 0 } else { @slots[@count - 1].end() }
}

// Adds a run that comes after all the others. If it begins where the last gap ends, it lengthens
// that one.
internal fn Gaps.add(edit self, run: Gap) fails TooManyGaps {
  require run.length > 0, @end() <= run.start, run.end() <= max_readings
  spec opens = not (old self).has(Int(run.start) - 1)

  claim fails == (opens and old @count == max_gaps)
  claim if fails { identical(self, old self) } else { @end() == run.end() }
  claim if succeeds { @count == old @count + Int(opens) }
  claim if succeeds { @missed() == (old self).missed() + run.length }
  claim if succeeds {
    every time: Int {
      @has(time) == ((old self).has(time) or run.start <= time < run.end())
    }
  }

  if @count > 0 and @end() == run.start {
    @slots[@count - 1].length += run.length
  } else {
    if @count == max_gaps { fail TooManyGaps {} }
    @slots[@count] = run
    @count += 1
  }
}

// How many readings were missed before a time.
internal spec fn Gaps.missed_until(self, time: Int) -> Int {
  @slots.sum(gap => min(gap.end(), time) - min(Int(gap.start), time))
}

// The gaps' lengths add up to the number of times that are in them.
internal proof fn lengths_count_times(gaps: Gaps, values: [F64?]) {
  require every time, slot in values { (slot is none) == gaps.has(time) }
  claim values.count(slot => slot is not none) == values.size - gaps.missed_until(values.size)

  if values.size > 0 {
    last = values.size - 1
    lengths_count_times(gaps, values[..last])
  }
}

// The lengths add up to the whole day only if every time is in a gap.
pub proof fn all_missed(gaps: Gaps, readings: Size) {
  require gaps.end() <= readings
  claim (gaps.missed() == readings) == every time in 0..readings { gaps.has(time) }

  // If any reading was taken, the first is here.
  first = if gaps.has(0) { gaps.slots[0].end() } else { 0 }
  prove not gaps.has(first) and (first < readings) == (gaps.missed() != readings)
}
