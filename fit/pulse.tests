// The running totals of a residual that's -5 for a while from 40, and 0 elsewhere.
fn totals(width: Size) -> List<F64> {
  List.filled_by(100, time => -5.0 * F64((40 + width - time).clamp(0, width)))
}

test "a pulse is found at the nearest width that's tried" {
  expect strongest(totals(5)) == Pulse { start: 40, end: 45, strength: 125.0 }
  expect strongest(totals(4)) == Pulse { start: 39, end: 44, strength: 80.0 }
}

test "there's none in a flat or very short day" {
  expect strongest(List.filled(100, 0.0)) is none
  expect strongest([1.0, 5.0, 2.0]) is none
}
