// The sums as the spec describes them, in integers too wide to overflow.
fn plain_sums(label: Label, count: Size, readings: [i16]) -> List<Int> {
  var sums = List.filled(count, 0)
  for time, reading in readings {
    for sum in 0..count {
      if pattern.subtracts(label, sum, u16(time)) {
        sums[sum] -= reading
      } else {
        sums[sum] += reading
      }
    }
  }

  sums
}

const vine = Label { sensor: 7, day: 100 }

test "any batching gives the plain version's sums" (label: Label, batches: List<List<i16>>) {
  var encoder = Encoder<96>.new(label), all = List<i16>()
  for batch in batches {
    encoder.add(batch)
    all.extend(batch)
  }

  expect encoder.readings == all.size
  expect encoder.sums.map(sum => Int(sum)) == plain_sums(label, 96, all)
}

test "one reading at a time is the same as all at once" (label: Label, readings: List<i16>) {
  var singly = Encoder<256>.new(label), at_once = Encoder<256>.new(label)
  for reading in readings { singly.add([reading]) }
  at_once.add(readings)
  expect singly.sums == at_once.sums
}

test "the longest day of the largest readings doesn't overflow" {
  // Each reading pushes the first sum the same way.
  is_rising = each(true, false)
  readings = List.filled_by(max_readings, time => {
    if pattern.subtracts(vine, 0, u16(time)) == is_rising { i16(-32_768) } else { i16(32_767) }
  })

  var encoder = Encoder<32>.new(vine)
  encoder.add(readings)
  expect Int(encoder.sums[0]).abs() > max_readings * 32_767
  expect encoder.sums.map(sum => Int(sum)) == plain_sums(vine, 32, readings)
}

test "a batch that doesn't fit is refused whole" {
  var encoder = Encoder<32>.new(vine)
  encoder.add(List.filled(max_readings - 2, i16(1)))
  before = encoder.sums
  expect encoder.add([1, 2, 3]) fails DayFull { room: 2 }
  expect encoder.sums == before
  encoder.add([1, 2])
  expect encoder.add([1]) fails DayFull { room: 0 }
  expect encoder.add([]) succeeds
}
