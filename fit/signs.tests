import random
import ../coder/gaps { no_gaps }

// The values are whole numbers, so the order of additions makes no difference.
test "each product matches the plain matrix's" (label: Label, sums: List<SumIndex>, size: u8) {
  readings = Int(size)
  signs = Signs.new(label, readings, sums, no_gaps)
  matrix = sums.map(sum => {
    List.filled_by(readings, time => if pattern.subtracts(label, sum, u16(time)) {
      -1.0
    } else {
      1.0
    })
  })

  var rng = random.new(label.day)
  weights = sums.map(_ => F64(rng.between(-99, 99)))
  var spread = List.filled(readings, 7.0)
  signs.spread(weights, edit spread)
  for time, total in spread {
    expect total == List.filled_by(sums.size, row => matrix[row][time] * weights[row]).sum()
  }

  var signals = List.filled(readings, [0.0; lanes])
  for edit signal in signals {
    for edit value in signal { value = F64(rng.between(-99, 99)) }
  }

  products = signs.sums_of(signals)
  expect products.size == sums.size
  for row, product in products {
    for k, total in product {
      expect total == List.filled_by(readings, time => matrix[row][time] * signals[time][k]).sum()
    }
  }

  energies = signs.step_energies()
  for time in 0..readings by 7 {
    step = matrix.map(row => row[time..].sum())
    expect signs.sums_of_step(time) == step
    expect energies[time] == step.sum(sum => sum * sum)
  }
}
