test "the pattern starts with SplitMix64's published outputs" {
  label = Label { sensor: 0, day: 0 }
  expect signs(label, 0, 0) == 0xe220_a839
  expect signs(label, 0, 1) == 0x6e78_9e6a
  expect signs(label, 0, 2) == 0x06c4_5d18
}

// These come from tests/reference.py.
test signs {
  Label { sensor: 1, day: 0 }, 0, 0                => 0xd08b_f4ec
  Label { sensor: 0, day: 1 }, 0, 0                => 0x4609_3cf9
  Label { sensor: 0, day: 0 }, 1, 0                => 0xa553_5d75
  Label { sensor: 7, day: 100 }, 2, 1439           => 0xa49e_f1b9
  Label { sensor: 100, day: 7 }, 2, 1439           => 0x22f1_aa0c
  Label { sensor: 0x8421, day: 0x9abc }, 5, 0xfedc => 0xbce6_b613
  Label { sensor: 65_535, day: 65_535 }, 7, 65_534 => 0x8c57_eee0
}

test "another sensor, day or block has unrelated signs" {
  label = Label { sensor: 7, day: 100 }
  (other, block) = each(
    (Label { sensor: 8, day: 100 }, u8(0)),
    (Label { sensor: 7, day: 101 }, u8(0)),
    (Label { sensor: 100, day: 7 }, u8(0)),
    (label, u8(1)),
  )

  var differences = 0
  for time in 0..1000 {
    differences += (signs(label, 0, u16(time)) ^ signs(other, block, u16(time))).count_ones()
  }

  // Half of the 32,000 signs should differ, give or take four standard deviations.
  expect (differences - 16_000).abs() < 360
}
