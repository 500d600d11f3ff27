import ../coder/helpers { gaps_of }
import sumcoder {
  BadPacket, CrossedLimits, DayFull, Doubt, EmptyDay, FrameTooSmall, Heading, Label, Misfit,
  NothingToFit, TooManyGaps,
}

test "each refusal explains itself" {
  expect "{DayFull { room: 2 }}" == "a day holds 65535 readings, and has room for 2 more"
  expect "{EmptyDay {}}" == "the day has no readings"
  expect "{TooManyGaps {}}" == "a day can have at most 6 gaps"
  expect "{FrameTooSmall { needed: 28 }}" == "the day's gaps need a frame of 28 bytes"
  expect "{BadPacket.too_short}" == "the packet is too short to hold a sum"
  expect "{BadPacket.malformed}" == "the packet's header is impossible, or doesn't match its size"
  expect "{Misfit.other_heading}"
    == "the packet's readings, gaps, step or number of sums differ from earlier ones'"
  expect "{BadPacket.wrong_checksum}" == "the packet is damaged, or in another format"
  expect "{Misfit.other_label(Label { sensor: 7, day: 9 })}"
    == "the packet is for sensor 7 on day 9"
  expect "{Misfit.contradicts(5)}" == "sum 5 has already arrived with another value"
  expect "{CrossedLimits { lowest: 1000, highest: 999 }}"
    == "the lowest value, 1000, is above the highest, 999"
  expect "{NothingToFit {}}" == "too few sums arrived to fit a curve"
  expect "{Doubt.too_few_checks}" == "fewer than 8 check sums arrived"
}

test "a heading can be printed, with its gaps" {
  label = Label { sensor: 7, day: 9 }
  heading = Heading { label, readings: 5, step: 1, sum_count: 32, gaps: gaps_of([(2, 1)]) }
  expect "{heading}".ends_with(`gaps: [Gap { start: 2, length: 1 }] }`)
  expect "{Heading { ..heading, gaps: gaps_of([]) }}"
    == `Heading { label: Label { sensor: 7, day: 9 }, readings: 5, step: 1, sum_count: 32 }`
}
