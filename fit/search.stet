// Looks for the small mix of shapes that best explains some sums.
//
// More shapes always fit more closely, so mixes are compared by a cost: the length, in nats, of a
// message that names the shapes, gives their amounts and then corrects the sums. That needs no
// estimate of the sensor's noise, and no sums set aside to choose when to stop.

import ../coder/packet { Heading }
import ../coder/pattern { SumIndex }
import ./mix { Mix }
import ./shapes { Catalog, Term }
import ./signs { Signs }

// A mix keeps growing this many times after it last got cheaper, since some shapes only help
// together.
const patience = 4

// A change has to save this much, so that rounding error can't trade two shapes back and forth.
const least_saving = 1e-3

// What stays the same throughout a search.
type Problem {
  catalog: Catalog,
  sum_count: Size,
  // The variance that rounding adds to a sum. Fitting more closely than this gains nothing.
  rounding: F64,
  // The error of a level alone.
  spread: F64,
}

data Answer { cost: F64, terms: List<Term> }

// A shape that could join a mix, and what the mix would then cost.
data Offer { id: Size, cost: F64 }

// Fits the values of the sums with these indexes. It returns no terms if the sums say nothing about
// the day's level, as when there are none.
pub fn fit(heading: Heading, indexes: [SumIndex], values: [F64]) -> List<Term> {
  require indexes.size == values.size

  catalog = Catalog.new(Signs.new(heading.label, heading.readings, indexes))
  var mix = Mix.new(catalog, values)
  if not mix.can_add(catalog, 0) { return [] }
  mix.add(catalog, 0)

  rounding = F64(heading.step).powi(2) / 12.0
  problem = Problem { catalog, sum_count: values.size, rounding, spread: mix.error() }
  problem.grow(mix).terms
}

// Adds the best shape again and again, and returns the cheapest mix on the way.
fn Problem.grow(self, take start: Mix) -> Answer {
  var mix = start, gains = List.filled(@catalog.size(), 0.0), misses = 0
  var best = Answer { cost: @cost_of(mix), terms: mix.terms(@catalog) }
  while misses < patience and mix.size() < @most_terms() {
    offer = @best_offer(mix, none, edit gains) else break
    mix.add(@catalog, offer.id)
    @trade(edit mix, edit gains)

    cost = @cost_of(mix)
    if cost < best.cost - least_saving {
      best = Answer { cost, terms: mix.terms(@catalog) }
      misses = 0
    } else {
      misses += 1
    }
  }

  best
}

// Replaces members with better shapes for as long as that lowers the cost. An early step is seldom
// in quite the right place, since it was chosen while the rest of the day was unexplained.
fn Problem.trade(self, edit mix: Mix, edit gains: [F64]) {
  var cost = @cost_of(mix), settled = 0

  // The level stays in place 0. The others are tried in turn, until none of them can be bettered.
  var place = 1
  while settled < mix.size() - 1 {
    if place == mix.size() { place = 1 }
    if @best_offer(mix, place, edit gains) is some(offer) and offer.cost < cost - least_saving {
      mix.remove(place)
      mix.add(@catalog, offer.id)
      (cost, settled) = (offer.cost, 0)
    } else {
      (place, settled) = (place + 1, settled + 1)
    }
  }
}

// Finds the best shape to add, or to put in place of a member. The gains are scratch space.
fn Problem.best_offer(self, mix: Mix, leaving: Size?, edit gains: [F64]) -> Offer? {
  mix.gains(@catalog, leaving, edit gains)
  var size = mix.size() + 1, error = mix.error(), prices = @prices_of(mix)
  if leaving is some(place) {
    size -= 1
    error += mix.loss(place)
    prices -= @price(mix.id(place))
  }

  // Prices never fall from one id to the next among the steps or among the waves, so a shape can
  // only win by gaining more than those before it.
  var best: Offer? = none
  for (from, to) in [(1, @catalog.first_wave()), (@catalog.first_wave(), @catalog.size())] {
    var record = 0.0
    for id in from..to {
      if gains[id] <= record { continue }
      record = gains[id]
      cost = @cost(size, error - record, prices + @price(id))
      if best is not some(offer) or cost < offer.cost { best = Offer { id, cost } }
    }
  }

  best
}

// With more shapes than half the sums, two different mixes could explain the same sums exactly.
fn Problem.most_terms(self) -> Size { @sum_count / 2 }

fn Problem.cost_of(self, mix: Mix) -> F64 { @cost(mix.size(), mix.error(), @prices_of(mix)) }

// This is Hansen and Yu's gMDL, plus the prices of naming the shapes.
fn Problem.cost(self, size: Size, error: F64, prices: F64) -> F64 {
  (free, chosen) = (F64(max(@sum_count - size, 1)), F64(size - 1))

  // A predicted error is a difference, so rounding can take an exact fit's below 0.
  noise = max(error, 0.0) / free + @rounding
  signal = @spread / max(chosen, 1.0) + @rounding
  free / 2.0 * noise.ln() + chosen / 2.0 * signal.ln() + prices
}

fn Problem.prices_of(self, mix: Mix) -> F64 {
  var total = 0.0
  for place in 1..mix.size() { total += @price(mix.id(place)) }
  total
}

// A step is equally likely at any time, and a slow wave is likelier than a fast one.
fn Problem.price(self, id: Size) -> F64 {
  match @catalog.shape(id) {
    :level => 0.0
    :step(_) => F64(@catalog.first_wave()).ln()
    :cosine(half_cycles) | :sine(half_cycles) => 1.0 + F64(half_cycles).ln()
  }
}
