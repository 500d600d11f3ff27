import ../coder/helpers { gaps_of }
import ../coder/pattern { Label, SumIndex }
import ../support/plain

test "a shape's values" {
  expect List.filled_by(4, time => Shape.step(1).value(time, 4)) == [0.0, 1.0, 1.0, 1.0]
  expect Shape.level.value(0, 4) == 1.0
  expect Shape.sine(1).value(1, 3).is_near(1.0, 1e-12)
  expect Shape.cosine(2).value(0, 3).is_near(0.5, 1e-12)
}

test "the catalog's sums are those of its shapes, drawn a reading at a time" {
  (readings, gaps) = each(
    (1, gaps_of([])),
    (2, gaps_of([])),
    (7, gaps_of([])),
    (120, gaps_of([])),
    (7, gaps_of([(0, 6)])),
    (120, gaps_of([(0, 3), (4, 1), (50, 20), (110, 10)])),
  )

  label = Label { sensor: 7, day: 100 }
  rows: List<SumIndex> = [0, 1, 2, 4, 5, 30, 32, 33, 200, 254]
  weights = rows.map(row => F64(row % 7) - 2.5)
  catalog = Catalog.new(Signs.new(label, readings, rows, gaps))
  products = catalog.products(weights)
  expect catalog.size() == readings - gaps.missed() + min(96, 2 * readings)

  for id in 0..catalog.size() {
    values = List.filled_by(readings, time => {
      if gaps.has(time) { none } else { some(catalog.shape(id).value(time, readings)) }
    })

    sums = plain.sums_of(label, rows, values)
    for row, sum in catalog.sums(id) { expect (sum - sums[row]).abs() < 1e-9 }
    expect (products[id] - math.dot(sums, weights)).abs() < 1e-9
    expect (catalog.energies[id] - math.dot(sums, sums)).abs() < 1e-8
  }
}

test "a step begins at each reading taken but the first, and never in a gap" {
  gaps = gaps_of([(0, 2), (4, 3), (9, 1)])
  catalog = Catalog.new(Signs.new(Label { sensor: 7, day: 100 }, 10, [0, 1], gaps))
  expect List.filled_by(catalog.first_wave(), id => catalog.shape(id))
    == [:level, :step(3), :step(7), :step(8)]
}

test "no two ids have the same shape, and only a gap between readings has a step after it" {
  gaps = gaps_of([(0, 2), (4, 3), (9, 1)])
  catalog = Catalog.new(Signs.new(Label { sensor: 7, day: 100 }, 10, [0, 1], gaps))
  all = List.filled_by(catalog.size(), id => catalog.shape(id))
  for id, shape in all { expect all.find(shape) == id }
  expect catalog.steps_after_gaps.map(id => catalog.shape(id)) == [:step(7)]
}

test "a wave is the cosine and the sine of one speed, and the slowest come first" {
  readings = each(1, 7, 120)
  catalog = Catalog.new(Signs.new(Label { sensor: 7, day: 100 }, readings, [0, 1], gaps_of([])))
  expect catalog.waves().size == min(readings, 48)
  for i, wave in catalog.waves() {
    expect catalog.shape(wave.cosine) == :cosine(i + 1) and catalog.shape(wave.sine) == :sine(i + 1)
    expect catalog.size_with(i) == wave.cosine
  }

  expect catalog.size_with(max_waves) == catalog.size()
  for id in 0..catalog.size() {
    expect catalog.is_in_wave(id) == (catalog.shape(id) is :cosine(_) | :sine(_))
  }
}
