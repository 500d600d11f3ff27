// A plain model of the sums, for tests and scripts to compare with. It mustn't share code with the
// encoder, the fit or the check, beyond the pattern itself.

import ../coder/pattern { Label, SumIndex }

// Returns the sum that a sensor would keep of these values. One that's none was missed.
pub fn sum_of(label: Label, index: SumIndex, values: [F64?]) -> F64 {
  var total = 0.0
  for time, slot in values {
    value = slot else continue
    total += if pattern.subtracts(label, index, u16(time)) { -value } else { value }
  }

  total
}

pub fn sums_of(label: Label, indexes: [SumIndex], values: [F64?]) -> List<F64> {
  indexes.map(index => sum_of(label, index, values))
}
