import ../coder/pattern { Label }

test "a predicted error that rounding took below 0 costs what an exact fit does" {
  catalog = Catalog.new(Signs.new(Label { sensor: 7, day: 100 }, 4, [0, 1, 2, 4]))
  problem = Problem { catalog, sum_count: 4, rounding: 1.0 / 12.0, spread: 1e18 }
  expect problem.cost(2, -100.0, 0.0) == problem.cost(2, 0.0, 0.0)
}
