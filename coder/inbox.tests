import ./helpers { gaps_of }

const vine = Label { sensor: 7, day: 100 }
const day = Heading { label: vine, readings: 1440, step: 10, sum_count: 32 }

test "a sum of zero has arrived, and a missing one hasn't" {
  var inbox = Inbox.new(vine)
  expect inbox.missing() is none
  inbox.accept(Packet { heading: day, first: 2, codes: [0, 5, -1] })
  expect inbox.missing() == 29
  expect inbox.fitting_sums() == [Sum { index: 2, value: 0 }, Sum { index: 4, value: -10 }]
  expect inbox.check_sums() == [Sum { index: 3, value: 50 }]
}

test "packets may repeat, overlap and come in any order" (starts: List<u8>) {
  var inbox = Inbox.new(vine), arrived = Set<Int>()
  for start in starts {
    first = Int(start) % 30
    inbox.accept(Packet { heading: day, first, codes: List.filled_by(3, i => i32(first + i)) })
    arrived.extend([first, first + 1, first + 2])
    expect inbox.missing() == 32 - arrived.size
  }

  sums = arrived.keys().sorted().map(index => Sum { index, value: 10 * index })
  expect inbox.fitting_sums() == sums.filter(sum => sum.index % 4 < 3)
  expect inbox.check_sums() == sums.filter(sum => sum.index % 4 == 3)
}

test "a packet from another sensor or day is refused" {
  other = each(Label { ..vine, sensor: 8 }, Label { ..vine, day: 101 })
  var inbox = Inbox.new(vine)
  stray = Packet { heading: Heading { ..day, label: other }, first: 0, codes: [1] }
  expect inbox.accept(stray) fails :other_label(_)
  expect inbox.missing() is none
}

test "a packet that disagrees with an earlier one changes nothing" {
  var inbox = Inbox.new(vine)
  inbox.accept(Packet { heading: day, first: 1, codes: [5] })
  expect inbox.accept(Packet { heading: day, first: 0, codes: [1, 6] }) fails :contradicts(1)
  for heading in [
    Heading { ..day, readings: 1441 },
    Heading { ..day, step: 20 },
    Heading { ..day, sum_count: 64 },
    Heading { ..day, gaps: gaps_of([(600, 1)]) },
  ] {
    expect inbox.accept(Packet { heading, first: 9, codes: [1] }) fails :other_heading
  }

  expect inbox.heading == day and inbox.fitting_sums() == [Sum { index: 1, value: 50 }]
}
