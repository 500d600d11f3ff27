// Collects the sums of one sensor's day, from packets that may be lost, repeated or out of order.

import ./packet { Heading, Packet }
import ./pattern { Label, SumIndex, max_sums }

must not panic

// A good packet that doesn't belong in this inbox.
pub type Misfit = other_label(Label) | other_heading | contradicts(SumIndex)

Misfit is Shown {
  fn text(self) -> Text {
    match self {
      :other_label(label) => "the packet is for sensor {label.sensor} on day {label.day}"
      :other_heading =>
        "the packet's readings, gaps, step or number of sums differ from earlier ones'"
      :contradicts(index) => "sum {index} has already arrived with another value"
    }
  }
}

// A rounded sum that arrived.
internal data Sum { index: SumIndex, value: Int }

// A sum is either given to the fit, or held out of it to check the curve.
pub type Role = fitting | check

pub type Inbox {
  pub readonly label: Label,
  // This is none until the first packet is accepted.
  pub readonly heading: Heading?,
  // A sum is none until it arrives, which is different from being 0.
  pub readonly sums: [Int?; max_sums],
}
  // It only ever holds its own label's day, and sums that the day has.
  claim if @heading is some(day) { day.label == @label }
  claim every i, sum in @sums { sum is none or @heading is some(day) and i < day.sum_count }

pub fn Inbox.new(label: Label) -> Inbox {
  claim result.label == label and result.heading is none
  claim every sum in result.sums { sum is none }

  Inbox { label, heading: none, sums: [none; max_sums] }
}

// Stores a packet's sums. A repeated packet is harmless, and one that's refused changes nothing.
pub fn Inbox.accept(edit self, packet: Packet) fails Misfit {
  spec end = packet.first + packet.codes.size

  claim succeeds
    == (packet.heading.label == @label
      and (old @heading is none or old @heading == packet.heading)
      and every i in packet.first..end {
        (old @sums)[i] is none or (old @sums)[i] == value_in(packet, i)
      })

  claim @label == old @label
  claim if fails { identical(self, old self) } else { @heading == packet.heading }
  claim if succeeds {
    every i in 0..max_sums {
      @sums[i] == if packet.first <= i < end { value_in(packet, i) } else { (old @sums)[i] }
    }
  }

  if packet.heading.label != @label { fail :other_label(packet.heading.label) }
  if @heading is some(heading) and heading != packet.heading { fail :other_heading }
  for i, code in packet.codes {
    index = packet.first + i
    if @sums[index] is some(value) and value != code * packet.heading.step {
      fail :contradicts(index)
    }
  }

  @heading = packet.heading
  for i, code in packet.codes { @sums[packet.first + i] = code * packet.heading.step }
}

spec fn value_in(packet: Packet, index: Int) -> Int {
  packet.codes[index - packet.first] * packet.heading.step
}

// Returns how many sums are yet to arrive, or none if no packet has said how many there are.
pub fn Inbox.missing(self) -> Int? {
  claim (result is none) == (@heading is none)
  claim if @heading is some(day) { result == @sums[..day.sum_count].count(sum => sum is none) }
  claim if @heading is some(day) {
    (result == 0) == every i in 0..day.sum_count { @sums[i] is not none }
  }

  heading = try @heading
  @sums[..heading.sum_count].count(sum => sum is none)
}

// Every fourth sum is held out of the fit. They're spread out so that a lost packet takes only its
// share of them.
fn role_of(index: SumIndex) -> Role {
  if index % 4 == 3 { :check } else { :fitting }
}

internal fn Inbox.fitting_sums(self) -> List<Sum> {
  claim every sum in result { sum.index % 4 != 3 and @sums[sum.index] == sum.value }
  claim result == arrived(@sums, :fitting)

  @select(:fitting)
}

internal fn Inbox.check_sums(self) -> List<Sum> {
  claim every sum in result { sum.index % 4 == 3 and @sums[sum.index] == sum.value }
  claim result == arrived(@sums, :check)

  @select(:check)
}

fn Inbox.select(self, role: Role) -> List<Sum> {
  var sums = List<Sum>()
  for index, slot in @sums {
    invariant sums == arrived(@sums[..index], role)

    if slot is some(value) and role_of(index) == role { sums.push(Sum { index, value }) }
  }

  sums
}

// Each check sum, or each fitting sum, that has arrived, once and in order.
pub spec fn arrived(slots: [Int?], role: Role) -> [Sum] {
  claim every sum in result {
    sum.index < slots.size
      and (sum.index % 4 == 3) == (role is :check)
      and slots[sum.index] == sum.value
  }

  if slots.size == 0 or slots.size > max_sums { return [] }
  index = slots.size - 1
  earlier = arrived(slots[..index], role)
  if slots[index] is some(value) and (index % 4 == 3) == (role is :check) {
    earlier + [Sum { index, value }]
  } else {
    earlier
  }
}
