// The range that a probe can read, which a caller may ask for a curve to be kept within.

// A side that's none has no limit. The two may be equal.
pub type Limits { pub readonly lowest: i16?, pub readonly highest: i16? }
  claim if @lowest is some(low) and @highest is some(high) { low <= high }

pub Limits is Equal

pub const no_limits = Limits { lowest: none, highest: none }

pub data CrossedLimits { lowest: i16, highest: i16 }

CrossedLimits is Shown {
  fn text(self) -> Text {
    "the lowest value, {@lowest}, is above the highest, {@highest}"
  }
}

// Limits are refused here and not by recover, so that a caller who gives none has no new failure
// to handle.
pub fn Limits.new(lowest: i16? = none, highest: i16? = none) -> Limits fails CrossedLimits {
  claim fails == (lowest is some(low) and highest is some(high) and low > high)
  claim if succeeds { result.lowest == lowest and result.highest == highest }
  claim never panics

  if lowest is some(low) and highest is some(high) and low > high {
    fail CrossedLimits { lowest: low, highest: high }
  }

  Limits { lowest, highest }
}

// Moves each value that's beyond a limit onto it, and returns how many were moved.
internal fn Limits.apply(self, edit values: [F64?]) -> Size {
  claim identical(values, @limited(old values))
  claim result == @count_outside(old values)

  // The loop would move nothing, so this only saves a pass over the day.
  if self == no_limits { return 0 }

  var moved = 0
  for time in 0..values.size {
    if values[time] is some(value) and @passed_by(value) is some(limit) {
      values[time] = F64(limit)
      moved += 1
    }
  }

  moved
}

// Returns the limit that a value is beyond, if any. One that isn't a number is beyond neither, so
// it's left for the check to fail.
fn Limits.passed_by(self, value: F64) -> i16? {
  if @lowest is some(low) and value < F64(low) { return low }
  if @highest is some(high) and value > F64(high) { return high }
  none
}

// What a value should become.
pub spec fn Limits.nearest(self, value: F64) -> F64 {
  if @highest is some(high) and value > F64(high) { return F64(high) }
  if @lowest is some(low) and value < F64(low) { F64(low) } else { value }
}

internal spec fn Limits.limited(self, values: [F64?]) -> [F64?] {
  values.map(slot => if slot is some(value) { some(@nearest(value)) } else { none })
}

pub spec fn Limits.excludes(self, value: F64) -> Bool {
  (@lowest is some(low) and value < F64(low)) or (@highest is some(high) and value > F64(high))
}

pub spec fn Limits.count_outside(self, values: [F64?]) -> Int {
  values.count(slot => slot is some(value) and @excludes(value))
}
