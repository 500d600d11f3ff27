// The sums as the spec describes them, in integers too wide to overflow.
fn plain_sums(label: Label, count: Size, readings: [i16]) -> List<Int> {
  var sums = List.filled(count, 0)
  for time, reading in readings {
    for sum in 0..count {
      if pattern.subtracts(label, sum, u16(time)) {
        sums[sum] -= reading
      } else {
        sums[sum] += reading
      }
    }
  }

  sums
}

const vine = Label { sensor: 7, day: 100 }

test "any batching gives the plain version's sums" (label: Label, batches: List<List<i16>>) {
  var encoder = Encoder<96>.new(label, 1), all = List<i16>()
  for batch in batches {
    encoder.add(batch)
    all.extend(batch)
  }

  expect encoder.readings == all.size
  expect encoder.sums.map(sum => Int(sum)) == plain_sums(label, 96, all)
}

test "one reading at a time is the same as all at once" (label: Label, readings: List<i16>) {
  var singly = Encoder<256>.new(label, 1), at_once = Encoder<256>.new(label, 1)
  for reading in readings { singly.add([reading]) }
  at_once.add(readings)
  expect singly.sums == at_once.sums
}

test "the longest day of the largest readings doesn't overflow" {
  // Each reading pushes the first sum the same way.
  is_rising = each(true, false)
  readings = List.filled_by(max_readings, time => {
    if pattern.subtracts(vine, 0, u16(time)) == is_rising { i16(-32_768) } else { i16(32_767) }
  })

  var encoder = Encoder<32>.new(vine, 1)
  encoder.add(readings)
  expect Int(encoder.sums[0]).abs() > max_readings * 32_767
  expect encoder.sums.map(sum => Int(sum)) == plain_sums(vine, 32, readings)
}

test "a batch that doesn't fit is refused whole" {
  var encoder = Encoder<32>.new(vine, 1)
  encoder.add(List.filled(max_readings - 2, i16(1)))
  before = encoder.sums
  expect encoder.add([1, 2, 3]) fails DayFull { room: 2 }
  expect encoder.sums == before
  encoder.add([1, 2])
  expect encoder.add([1]) fails DayFull { room: 0 }
  expect encoder.add([]) succeeds
}

test "sending rounds the sums, and leaves the encoder exact" {
  var encoder = Encoder<64>.new(vine, 10), frame = [u8(0); 24], codes = List<i32>()
  expect encoder.send(edit frame, _ => {}) fails EmptyDay {}
  encoder.add([1234])
  encoder.send(edit frame, bytes => {
    sent = packet.parse(bytes)
    expect sent.heading == Heading { label: vine, readings: 1, step: 10, sum_count: 64 }
    codes.extend(sent.codes)
  })

  expect codes == plain_sums(vine, 64, [123]).map(sum => i32(sum))
  expect encoder.sums.all(sum => sum.abs() == 1234)
}

type RadioDown {}

test "sending stops when the radio fails" {
  var encoder = Encoder<64>.new(vine, 1), frame = [u8(0); 20], tries = 0
  encoder.add([1234])
  expect encoder.send(edit frame, _ => {
    tries += 1
    if tries == 2 { fail RadioDown {} }
  }) fails RadioDown {}

  expect tries == 2
}

type Call = add(List<i16>) | miss(u8)

fn expect_plain_day(label: Label, calls: [Call]) {
  var encoder = Encoder<32>.new(label, 1), day = List<i16?>(), gap_count = 0
  for call in calls {
    room = 65_535 - day.size
    match call {
      :add(batch) if batch.size > room => expect encoder.add(batch) fails DayFull { .. }
      :add(batch) => {
        encoder.add(batch)
        day.extend(batch.map(reading => some(reading)))
      }
      :miss(count) if count > room => expect encoder.miss(count) fails DayFull { .. }
      :miss(count) => {
        opens_gap = count > 0 and (day.is_empty() or day[day.size - 1] is not none)
        if opens_gap and gap_count == 6 {
          expect encoder.miss(count) fails TooManyGaps {}
        } else {
          encoder.miss(count)
          day.grow_by(count, none)
          gap_count += Int(opens_gap)
        }
      }
    }
  }

  // A zero adds nothing to a sum, so it can stand in for a missed reading there.
  expect encoder.readings == day.size
  expect encoder.sums.map(sum => Int(sum)) == plain_sums(label, 32, day.map(slot => slot else 0))
  for time, slot in day { expect encoder.gaps.has(time) == (slot is none) }

  var singly = Encoder<32>.new(label, 1)
  for slot in day {
    if slot is some(reading) { singly.add([reading]) } else { singly.miss(1) }
  }

  expect singly == encoder
}

test "any batching of readings and markings gives the plain version's day" (
  label: Label,
  calls: List<Call>,
) {
  expect_plain_day(label, calls)
}

test "many small markings fill a day" {
  markings = [Call.miss(36)] + List.filled(262, Call.miss(250))
  expect_plain_day(vine, markings + [Call.add(List.filled(250, i16(1))), :add([1]), :miss(248)])
}

// A day that takes a reading before and after each gap.
fn day_with_gaps(count: Size) -> Encoder<32> {
  var encoder = Encoder<32>.new(vine, 1)
  encoder.add([500])
  for _ in 0..count {
    encoder.miss(1)
    encoder.add([500])
  }

  encoder
}

test "a marking that both refusals apply to finds the day full" {
  var encoder = day_with_gaps(6)
  before = copy encoder
  expect encoder.miss(65_522) fails TooManyGaps {}
  expect encoder.miss(each(65_523, 65_536, 1 << 40)) fails DayFull { room: 65_522 }
  expect encoder.miss(0) succeeds
  expect encoder == before
}

test "a frame that's too small for the gaps sends nothing" {
  (count, size) = (each(0..=6), each(20..=51))
  encoder = day_with_gaps(count)
  var frame = List.filled(size, u8(0)), sums = 0
  encoder.send(edit frame, bytes => sums += packet.parse(bytes).codes.size) catch FrameTooSmall(e) {
    expect sums == 0 and size < e.needed and e.needed == 20 + 4 * count
    return
  }

  expect sums == 32 and size >= 20 + 4 * count
}

test "a day with no reading taken is empty, whatever the frame" {
  var encoder = Encoder<32>.new(vine, 1), frame = List.filled(each(20, 51), u8(0))
  encoder.miss(each(0, 1, 65_535))
  expect encoder.send(edit frame, _ => panic("nothing goes out")) fails EmptyDay {}
}
