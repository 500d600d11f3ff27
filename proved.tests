// Generated calls seldom deliver every packet, so this shows that the claim about that isn't empty.
test "a day arrives whole from packets that are repeated and out of order" {
  var frame = List.filled(each(20, 51, 2000), u8(0))
  day = whole_day<64>(Label { sensor: 7, day: 100 }, 10, [1234, -32_768, 5], edit frame)
  inbox = received(day, edit frame, List.filled_by(128, i => i * 37 % 64))
  expect inbox.missing() == 0
  for i, exact in day.sums {
    expect inbox.sums[i] is some(sum) and (sum - exact).abs() <= 5
  }
}
