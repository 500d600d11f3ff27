import ../coder/gaps as day_gaps { no_gaps }
import ../coder/helpers { gaps_within }
import ../coder/pattern { Label }
import ./signs { Signs }

test "a predicted error that rounding took below 0 costs what an exact fit does" {
  catalog = Catalog.new(Signs.new(Label { sensor: 7, day: 100 }, 4, [0, 1, 2, 4], no_gaps))
  costs = Costs.new(catalog, sum_count: 4, step: 1, spread: 1e18)
  expect costs.of(2, -100.0, 0.0) == costs.of(2, 0.0, 0.0)
}

test "the ranges have each shape but the level once, and prices never fall in one" (
  size: u8,
  pairs: List<(u8, u8)>,
) {
  readings = 1 + Int(size)
  gaps = gaps_within(readings, pairs)
  catalog = Catalog.new(Signs.new(Label { sensor: 7, day: 100 }, readings, [0, 1], gaps))
  prices = price_list(catalog)
  var next = 1
  for (from, to) in catalog.ranges(shapes.max_waves) {
    expect from == next
    for id in from + 1..to { expect prices[id - 1] <= prices[id] }
    next = to
  }

  expect next == catalog.size()
}
