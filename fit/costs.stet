// Says which of two mixes is the better.
//
// More shapes always fit more closely, so mixes are compared by a cost: the length, in nats, of a
// message that names the shapes, gives their amounts and then corrects the sums. That needs no
// estimate of the sensor's noise, and no sums set aside to choose when to stop. A shape's price is
// the part of the message that names it.

import ../coder/packet { Step }
import ./mix { Mix }
import ./shapes { Catalog }

internal type Costs {
  internal readonly sum_count: Size,
  // The variance that rounding adds to a sum. Fitting more closely than this gains nothing.
  rounding: F64,
  // The error of a level alone.
  spread: F64,
  prices: List<F64>,
}

internal fn Costs.new(catalog: Catalog, sum_count: Size, step: Step, spread: F64) -> Costs {
  claim result.sum_count == sum_count

  Costs { sum_count, rounding: F64(step).powi(2) / 12.0, spread, prices: price_list(catalog) }
}

// Returns the cost of a mix that has this size, error and total of prices. It's Hansen and Yu's
// gMDL, plus the prices.
internal fn Costs.of(self, size: Size, error: F64, prices: F64) -> F64 {
  require size < @sum_count

  (free, chosen) = (F64(@sum_count - size), F64(size - 1))

  // A predicted error is a difference, so rounding can take an exact fit's below 0.
  noise = max(error, 0.0) / free + @rounding
  signal = @spread / max(chosen, 1.0) + @rounding
  free / 2.0 * noise.ln() + chosen / 2.0 * signal.ln() + prices
}

// Returns a mix's cost, going by its running fit.
internal fn Costs.of_mix(self, mix: Mix) -> F64 { @of(mix.size(), mix.error(), @prices_of(mix)) }

internal fn Costs.prices_of(self, mix: Mix) -> F64 {
  var total = 0.0
  for place in 1..mix.size() { total += @price(mix.id(place)) }
  total
}

internal fn Costs.price(self, id: Size) -> F64 { @prices[id] }

// A step is equally likely at any time, and a slow wave is likelier than a fast one. A step just
// after a gap stands for one at any time in it, or else a wave would win across a long gap.
//
// The search relies on prices never falling within one of the catalog's ranges.
fn price_list(catalog: Catalog) -> List<F64> {
  plain_step = F64(catalog.taken()).ln()
  List.filled_by(catalog.size(), id => match catalog.shape(id) {
    :level => 0.0
    :step(_) => match catalog.missed_before(id) {
      0 => plain_step
      missed => (F64(catalog.taken() + missed) / F64(1 + missed)).ln()
    }
    :cosine(half_cycles) | :sine(half_cycles) => 1.0 + 1.5 * F64(half_cycles).ln()
  })
}
