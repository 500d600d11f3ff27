import ../coder/helpers { gaps_within }
import ../coder/pattern { Label }

test "a predicted error that rounding took below 0 costs what an exact fit does" {
  catalog = Catalog.new(Signs.new(Label { sensor: 7, day: 100 }, 4, [0, 1, 2, 4]))
  problem = Problem {
    catalog,
    sum_count: 4,
    rounding: 1.0 / 12.0,
    spread: 1e18,
    prices: [],
    ranges: [],
  }

  expect problem.cost(2, -100.0, 0.0) == problem.cost(2, 0.0, 0.0)
}

test "the ranges have each shape but the level once, and prices never fall in one" (
  size: u8,
  pairs: List<(u8, u8)>,
) {
  readings = 1 + Int(size)
  gaps = gaps_within(readings, pairs)
  catalog = Catalog.new(Signs.new(Label { sensor: 7, day: 100 }, readings, [0, 1], gaps))
  prices = price_list(catalog)
  var next = 1
  for (from, to) in catalog.ranges(max_waves) {
    expect from == next
    for id in from + 1..to { expect prices[id - 1] <= prices[id] }
    next = to
  }

  expect next == catalog.size()
}
