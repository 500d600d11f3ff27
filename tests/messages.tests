import sumcoder { BadPacket, DayFull, Doubt, EmptyDay, Label, Misfit, NothingToFit }

test "each refusal explains itself" {
  expect "{DayFull { room: 2 }}" == "a day holds 65535 readings, and has room for 2 more"
  expect "{EmptyDay {}}" == "the day has no readings"
  expect "{BadPacket.wrong_checksum}" == "the packet is damaged, or in another format"
  expect "{Misfit.other_label(Label { sensor: 7, day: 9 })}"
    == "the packet is for sensor 7 on day 9"
  expect "{Misfit.contradicts(5)}" == "sum 5 has already arrived with another value"
  expect "{NothingToFit {}}" == "too few sums arrived to fit a curve"
  expect "{Doubt.too_few_checks}" == "fewer than 8 check sums arrived"
}
