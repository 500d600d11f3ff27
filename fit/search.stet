// Looks for the small mix of shapes that best explains some sums.
//
// The constants were tuned on the benchmark's days and on timers'. They affect how often a curve is
// found, and not its check.

import ../coder/packet { Heading }
import ../coder/pattern { SumIndex }
import ./costs { Costs }
import ./jumps
import ./mix { Mix }
import ./pulse
import ./shapes { Catalog, Portion, Term, Wave, level_id, max_waves }
import ./signs { Signs }

// The search runs once from each of these numbers of slow waves. Without them it can settle on a
// staircase for a smooth swing, which no single trade would undo.
const head_starts = [0, 2, 6]

// It then sketches the day twice, with steps and just this many slow waves to choose from. A few
// waves explain most of a timer's evenly spaced steps, and then no one step is worth adding.
const sketch_waves = [0, 4]

// A sketch's trades have to save this much, or its steps would spend long shuffling along a slope.
const sketch_saving = 0.5

// A mix keeps growing this many times after it last got cheaper, since some shapes only help
// together.
const patience = 4

// Pruning stops once it would raise a mix's cost to this much more than the best one's.
const hopeless = 30.0

// A change has to save this much, so that rounding error can't trade two shapes back and forth.
const least_saving = 1e-3

// A sound mix settles after a few trades for each member. One that rounding has wrecked can go on
// promising savings for thousands.
const trades_per_member = 8

// A pulse is tried even if it seems to cost this much more than the best single shape, since its
// gain is estimated before its edges are in place.
const pulse_allowance = 12.0

// What stays the same throughout a search.
type Problem {
  catalog: Catalog,
  costs: Costs,
  // The ids after the level's, as ranges in which prices never fall from one id to the next.
  ranges: List<(Size, Size)>,
}

data Answer { cost: F64, portions: List<Portion> }

// A shape that could join a mix, and what the mix would then cost.
data Offer { id: Size, cost: F64 }

// The same for both shapes of a wave.
data WaveOffer { wave: Wave, cost: F64 }

// Fits the values of the sums with these indexes. It returns no terms if there are fewer than two,
// since a level explains any one sum exactly, or if they say nothing about the day's level.
pub fn fit(heading: Heading, indexes: [SumIndex], values: [F64]) -> List<Term> {
  require indexes.size == values.size
  claim 2 * result.size <= values.size
  claim shapes.steps_avoid(heading.gaps, result)

  if values.size < 2 { return [] }
  catalog = Catalog.new(Signs.new(heading.label, heading.readings, indexes, heading.gaps))
  var mix = Mix.new(catalog, values)
  if not mix.can_add(catalog, level_id) { return [] }
  mix.add(catalog, level_id)

  costs = Costs.new(catalog, values.size, heading.step, spread: mix.error())
  problem = Problem { ranges: catalog.ranges(max_waves), catalog, costs }

  var best = problem.answer(mix)
  var gains = List.filled(problem.catalog.size(), 0.0)
  for waves in head_starts {
    var trial = copy mix
    problem.add_slowest(edit trial, waves)
    problem.grow(edit trial, edit best, edit gains)
    problem.prune(edit trial, edit best, edit gains)
  }

  for waves in sketch_waves {
    var trial = copy mix
    problem.add_slowest(edit trial, waves)
    offered = problem.catalog.size_with(waves)
    problem.grow(edit trial, edit best, edit gains[..offered], is_sketch: true)
    problem.prune(edit trial, edit best, edit gains)
  }

  problem.grow_in_pairs(edit mix, edit best)
  problem.prune(edit mix, edit best, edit gains)

  problem.catalog.terms(jumps.favor(problem.catalog, values, best.portions))
}

// Leaves at least half of the mix's room for the search to fill.
fn Problem.add_slowest(self, edit mix: Mix, waves: Size) {
  claim if @has_room_for(old mix) { @has_room_for(mix) }

  for wave in @catalog.waves().first_items(waves) {
    for id in [wave.cosine, wave.sine] {
      if mix.size() < @most_terms() / 2 and mix.can_add(@catalog, id) { mix.add(@catalog, id) }
    }
  }
}

// Adds the best shape or pulse again and again, until that has stopped paying. A sketch is rougher,
// and gives up sooner.
fn Problem.grow(
  self,
  edit mix: Mix,
  edit best: Answer,
  edit gains: [F64],
  is_sketch: Bool = false,
) {
  proved require @has_room_for(mix) and 2 * best.portions.size <= @costs.sum_count
  claim @has_room_for(mix) and 2 * best.portions.size <= @costs.sum_count

  var lowest = @consider(mix, edit best), misses = 0
  while misses < patience and mix.size() < @most_terms() {
    decreases @most_terms() - mix.size()

    offer = @best_offer(mix, none, edit gains) else break
    if not @add_pulse(edit mix, offer.cost + pulse_allowance) { mix.add(@catalog, offer.id) }
    @trade(edit mix, edit gains, if is_sketch { sketch_saving } else { least_saving })

    cost = @consider(mix, edit best)
    is_paying = cost < lowest and (not is_sketch or @may_catch_up(mix, best))
    if is_paying { (lowest, misses) = (cost, 0) } else { misses += 1 }
  }
}

// Whether a sketch is near enough to the best mix to be of a timer's day. If it's of a smooth one,
// it would go on gaining a little from each of dozens of steps, and still lose.
//
// With k of a timer's n steps, it misses by about 2n / k times as much as waves do. The sums can
// show about one step for every 9 of them.
fn Problem.may_catch_up(self, mix: Mix, best: Answer) -> Bool {
  most_steps = F64(@costs.sum_count) / 9.0
  lag = 2.0 * most_steps / F64(mix.size())
  @costs.of(mix.size(), mix.error() / lag.powi(2), @costs.prices_of(mix)) < best.cost
}

// Adds the cosine and sine of one speed together, for as long as some such pair pays. Across a gap,
// a wave can look more like one of the next speed than like either of its own halves. Taken singly,
// the wrong speed then gets in first, and no one trade replaces it.
fn Problem.grow_in_pairs(self, edit mix: Mix, edit best: Answer) {
  proved require @has_room_for(mix) and 2 * best.portions.size <= @costs.sum_count
  claim @has_room_for(mix) and 2 * best.portions.size <= @costs.sum_count

  var cost = @consider(mix, edit best)
  while mix.size() + 2 <= @most_terms() {
    decreases @most_terms() - mix.size()

    offer = @best_wave(mix) else break
    if not (offer.cost < cost) { break }
    mix.add(@catalog, offer.wave.cosine)
    mix.add(@catalog, offer.wave.sine)
    cost = @consider(mix, edit best)
  }
}

// Drops the least useful member again and again, since later shapes make some early ones needless.
fn Problem.prune(self, edit mix: Mix, edit best: Answer, edit gains: [F64]) {
  proved require @has_room_for(mix) and 2 * best.portions.size <= @costs.sum_count
  claim @has_room_for(mix) and 2 * best.portions.size <= @costs.sum_count

  while mix.size() > 1 {
    (error, prices) = (mix.error(), @costs.prices_of(mix))
    var weakest = 1, lowest = F64.infinity()
    for place in 1..mix.size() {
      cost =
        @costs.of(mix.size() - 1, error + mix.loss(place), prices - @costs.price(mix.id(place)))
      if cost < lowest { (weakest, lowest) = (place, cost) }
    }

    // Growing ends on a few useless shapes, which can make a mix look hopeless until they're gone.
    // Trading is slow, so it waits until then.
    is_hopeless = lowest > best.cost + hopeless
    if is_hopeless and lowest >= @costs.of(mix.size(), error, prices) { break }
    mix.remove(weakest)
    if not is_hopeless { @trade(edit mix, edit gains, least_saving) }
    _ = @consider(mix, edit best)
  }
}

// Returns a mix's cost, and keeps its portions if it's the cheapest so far.
fn Problem.consider(self, mix: Mix, edit best: Answer) -> F64 {
  answer = @answer(mix)
  if answer.cost < best.cost - least_saving { best = answer }
  answer.cost
}

// The running fit only proposes. Portions are costed by the error that they really leave, so that a
// mix which rounding has wrecked can't displace a good one.
fn Problem.answer(self, mix: Mix) -> Answer {
  portions = mix.portions()
  Answer { cost: @costs.of(mix.size(), mix.error_of(portions), @costs.prices_of(mix)), portions }
}

// Adds the two steps of the strongest pulse if that seems to cost less than a limit. Returns
// whether the mix grew.
fn Problem.add_pulse(self, edit mix: Mix, limit: F64) -> Bool {
  claim if result { @has_room_for(mix) } else { mix.size() == (old mix).size() }
  claim if result { mix.size() > (old mix).size() }

  size = mix.size()
  if size + 2 > @most_terms() { return false }
  found = pulse.strongest(@catalog.without_waves(mix.products)) else return false
  error = mix.error() - found.strength / F64(@costs.sum_count - size)
  prices = @costs.prices_of(mix) + @costs.price(found.start) + @costs.price(found.end)
  if @costs.of(size + 2, error, prices) >= limit { return false }

  for tried, id in [found.start, found.end] {
    invariant size <= mix.size() <= size + tried

    if mix.can_add(@catalog, id) { mix.add(@catalog, id) }
  }

  mix.size() > size
}

// Replaces members with better shapes for as long as that saves enough. An early step is seldom in
// quite the right place, since it was chosen while the rest of the day was unexplained.
fn Problem.trade(self, edit mix: Mix, edit gains: [F64], enough: F64) {
  claim mix.size() == (old mix).size()
  claim Mix.add.calls.size <= 8 * mix.size()

  var cost = @costs.of(mix.size(), mix.error(), @costs.prices_of(mix)), settled = 0

  // The level stays in place 0. The others are tried in turn, until none of them can be bettered.
  var place = 1, trades_left = trades_per_member * mix.size()
  while settled < mix.size() - 1 and trades_left > 0 {
    decreases (trades_left, mix.size() - settled)
    invariant Mix.add.calls.size + trades_left == trades_per_member * mix.size()

    if place == mix.size() { place = 1 }
    if @best_offer(mix, place, edit gains) is some(offer) and offer.cost < cost - enough {
      mix.remove(place)
      mix.add(@catalog, offer.id)
      (cost, settled, trades_left) = (offer.cost, 0, trades_left - 1)
    } else {
      (place, settled) = (place + 1, settled + 1)
    }
  }
}

// Finds the best shape to add, or to put in place of a member. The gains are scratch space, and
// only the shapes that they have room for are on offer.
fn Problem.best_offer(self, mix: Mix, leaving: Size?, edit gains: [F64]) -> Offer? {
  mix.gains(@catalog, leaving, edit gains)
  var size = mix.size() + 1, error = mix.error(), prices = @costs.prices_of(mix)
  if leaving is some(place) {
    size -= 1
    error += mix.loss(place)
    prices -= @costs.price(mix.id(place))
  }

  // A shape can only win by gaining more than those before it in its range, which cost no more.
  var best: Offer? = none
  for (from, to) in @ranges {
    var record = 0.0
    for id in from..min(to, gains.size) {
      if gains[id] <= record { continue }
      record = gains[id]
      cost = @costs.of(size, error - record, prices + @costs.price(id))
      if best is not some(offer) or cost < offer.cost { best = Offer { id, cost } }
    }
  }

  best
}

// Finds the best wave to add whole.
fn Problem.best_wave(self, mix: Mix) -> WaveOffer? {
  (error, prices) = (mix.error(), @costs.prices_of(mix))
  var best: WaveOffer? = none
  for wave in @catalog.waves() {
    gain = mix.pair_gain(@catalog, wave.cosine, wave.sine) else continue
    cost = @costs.of(
      mix.size() + 2,
      error - gain,
      prices + @costs.price(wave.cosine) + @costs.price(wave.sine),
    )
    if best is not some(offer) or cost < offer.cost { best = WaveOffer { wave, cost } }
  }

  best
}

// With more shapes than half the sums, two different mixes could explain the same sums exactly.
fn Problem.most_terms(self) -> Size { @costs.sum_count / 2 }

spec fn Problem.has_room_for(self, mix: Mix) -> Bool { 2 * mix.size() <= @costs.sum_count }
