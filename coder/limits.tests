fn applied(limits: Limits, values: [F64?]) -> (List<F64?>, Int) {
  var limited = copy values
  moved = limits.apply(edit limited)
  (limited, moved)
}

test "a value beyond a limit moves onto it, and one that's on it or missed isn't counted" {
  values: List<F64?> = [-1e-300, 0.0, 0.25, none, 10.0, 10.000_000_001]
  expect applied(Limits(0, 10), values) == ([0.0, 0.0, 0.25, none, 10.0, 10.0], 2)
  expect applied(Limits(3, 3), values) == ([3.0, 3.0, 3.0, none, 3.0, 3.0], 5)
}

test "a side with no limit isn't held to the range of a reading" {
  values: List<F64?> = [-40_000.0, 40_000.0]
  expect applied(no_limits, values) == (values, 0)
  expect applied(Limits(lowest: -32_768), values) == ([-32_768.0, 40_000.0], 1)
  expect applied(Limits(highest: 32_767), values) == ([-40_000.0, 32_767.0], 1)
}

test "limits don't pass off what isn't a number as a reading" {
  (values, moved) = applied(Limits(0, 10), [F64.nan()])
  expect values[0] is some(value) and value.is_nan() and moved == 0
}

test "a lowest above the highest is refused, and one that's equal isn't" {
  expect Limits(1000, 999) fails CrossedLimits { lowest: 1000, highest: 999 }
  expect Limits(32_767, -32_768) fails CrossedLimits { .. }
  expect Limits(999, 999).highest == 999 and Limits() == no_limits
}
