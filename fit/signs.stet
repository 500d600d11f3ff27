// The pattern as a matrix of 1 and -1, with a row for each sum in the fit and a column for each
// reading that was taken. Eight rows share a byte, so one table lookup does the work of eight
// multiplications.

import ../coder/gaps as day_gaps { Gaps }
import ../coder/pattern { Label, ReadingCount, SumIndex, block_size }

const group_size = 8

// Eight signals are summed side by side.
internal const lanes = 8
internal type Lanes = [F64; lanes]

internal type Signs {
  internal readonly rows: Size,
  // How long the day is, including its gaps.
  internal readonly readings: ReadingCount,
  // The time of each column's reading.
  internal readonly times: List<u16>,
  // Each group of rows has a byte for each column, in which a set bit means -1.
  groups: List<List<u8>>,
}

internal simd fn Signs.new(
  label: Label,
  readings: ReadingCount,
  sums: [SumIndex],
  gaps: Gaps,
) -> Signs {
  claim every time in result.times { not gaps.has(time) }

  var times = List<u16>()
  for time in 0..readings {
    if not gaps.has(time) { times.push(u16(time)) }
  }

  var groups = List.filled(sums.size.ceil_div(group_size), List.filled(times.size, u8(0)))
  var words = List.filled(times.size, u32(0)), block: u8? = none
  for row, sum in sums {
    wanted = u8(sum / block_size)
    if block != wanted {
      for column, time in times { words[column] = pattern.signs(label, wanted, time) }
      block = wanted
    }

    edit bytes = groups[row / group_size]
    (from, to) = (sum % block_size, row % group_size)
    for column, word in words { bytes[column] |= u8((word >> from) & 1) << to }
  }

  Signs { rows: sums.size, readings, times, groups }
}

internal fn Signs.columns(self) -> Size { @times.size }

// Multiplies by the transpose: each reading gets the total of the rows' weights, with its signs.
internal simd fn Signs.spread(self, weights: [F64], edit out: [F64]) {
  require weights.size == @rows, out.size == @columns()

  out.fill(0.0)
  var table = [0.0; 1 << group_size]
  for group, bytes in @groups {
    table[0] = 0.0
    for bit, weight in weights[group * group_size..].first_items(group_size) {
      half = 1 << bit
      for byte in 0..half { table[half + byte] = table[byte] - weight }
      for byte in 0..half { table[byte] += weight }
    }

    add_lookups(table, bytes, edit out)
  }
}

inline fn add_lookups(table: [F64; 1 << group_size], bytes: [u8], edit out: [F64]) {
  require bytes.size == out.size

  for column, byte in bytes { out[column] += table[byte] }
}

// Returns each row's sums of several signals, which are given a reading at a time.
internal simd fn Signs.sums_of(self, signals: [Lanes]) -> List<Lanes> {
  require signals.size == @columns()

  var sums = List.filled(@groups.size * group_size, [0.0; lanes])
  for group, bytes in @groups {
    // Readings that have the same eight signs are added up first.
    var totals = [[0.0; lanes]; 1 << group_size]
    for column, byte in bytes {
      var total = totals[byte]
      signal = signals[column]
      for k in 0..lanes { total[k] += signal[k] }
      totals[byte] = total
    }

    // The top bit's row is the lower half less the upper. Merging the halves then drops that bit.
    for bit in reverse 0..group_size {
      var sum = [0.0; lanes]
      for byte in 0..1 << bit {
        var low = totals[byte]
        high = totals[(1 << bit) + byte]
        for k in 0..lanes { sum[k] += low[k] - high[k] }
        for k in 0..lanes { low[k] += high[k] }
        totals[byte] = low
      }

      sums[group * group_size + bit] = sum
    }
  }

  sums.truncate(@rows)
  sums
}

// Returns each row's sum of a signal that's 0 before a column, and 1 from then on.
internal simd fn Signs.sums_of_step(self, column: Size) -> List<F64> {
  require column <= @columns()

  var sums = List<F64>()
  for row in 0..@rows {
    mask = u8(1) << (row % group_size)
    var subtracted = u16(0)
    for byte in @groups[row / group_size][column..] {
      subtracted = subtracted +% u16(byte & mask != 0)
    }

    sums.push(F64(@columns() - column - 2 * Int(subtracted)))
  }

  sums
}

// Returns the squared length of sums_of_step, for every column.
internal simd fn Signs.step_energies(self) -> List<F64> {
  var energies = List.filled(@columns(), 0.0), sums = List.filled(@columns(), i32(0))
  for row in 0..@rows {
    bit = row % group_size
    var sum = i32(0)
    for column, byte in reverse @groups[row / group_size] {
      sum += 1 - 2 * i32((byte >> bit) & 1)
      sums[column] = sum
    }

    for column, total in sums { energies[column] += F64(total) * F64(total) }
  }

  energies
}
