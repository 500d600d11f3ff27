// The runs of readings that a sensor missed. They're stored inline, so that the sensor needs no
// heap for them.

import ./pattern { ReadingCount, max_readings }

must not panic

pub const max_gaps = 6

pub type GapCount = Int where 0 <= it <= max_gaps

// An unbroken run of missed readings. The start is the time of the first, counting from 0.
pub data Gap { start: u16, length: u16 }

// Returns the time just after the gap.
pub fn Gap.end(self) -> Int { Int(@start) + @length }

pub data TooManyGaps {}

TooManyGaps is Shown {
  fn text(self) -> Text { "a day can have at most {max_gaps} gaps" }
}

const unused = Gap { start: 0, length: 0 }

// A day's gaps, in order, with a reading between each and the next. The same missed times are
// always stored in the same way, so that headings can be compared.
pub type Gaps { pub readonly count: GapCount, slots: [Gap; max_gaps] }
  claim every i in 0..@count { @slots[i].length > 0 and @slots[i].end() <= max_readings }
  claim every i in 1..@count { @slots[i - 1].end() < @slots[i].start }
  claim every i in @count..max_gaps { @slots[i] == unused }

pub Gaps is Equal

pub const no_gaps = Gaps { count: 0, slots: [unused; max_gaps] }

pub fn Gaps.list(self) -> [Gap] { @slots[..@count] }

// Whether the reading at a time was missed.
pub fn Gaps.has(self, time: Int) -> Bool { @list().any(gap => gap.start <= time < gap.end()) }

// Returns how many readings were missed in all.
pub fn Gaps.missed(self) -> Int { @slots.sum(gap => Int(gap.length)) }

// Returns the time just after the last gap, or 0 if there's none.
internal fn Gaps.end(self) -> Int {
  if @count == 0 { 0 } else { @slots[@count - 1].end() }
}

// Adds a run that comes after all the others. If it begins where the last gap ends, it lengthens
// that one.
internal fn Gaps.add(edit self, run: Gap) fails TooManyGaps {
  require run.length > 0, @end() <= run.start, run.end() <= max_readings

  if @count > 0 and @end() == run.start {
    @slots[@count - 1].length += run.length
  } else {
    if @count == max_gaps { fail TooManyGaps {} }
    @slots[@count] = run
    @count += 1
  }
}
