// Looks for the small mix of shapes that best explains some sums. Each of several strategies grows
// a mix from a level alone, which is then pruned. The cheapest mix that's met on the way wins.
//
// The constants here, in moves.stet and in costs.stet were tuned on the benchmark's days and on
// timers'. They affect how often a curve is found, and not its check.

import ../coder/packet { Heading }
import ../coder/pattern { SumIndex }
import ./costs { Costs }
import ./jumps
import ./mix { Mix }
import ./moves { Menu, Problem }
import ./shapes { Catalog, Portion, Term, level_id, max_waves }
import ./signs { Signs }

type Strategy = shape_by_shape(Growth) | wave_by_wave

// How a mix grows a shape at a time.
data Growth {
  // It begins with this many of the slowest waves.
  head_start: Size,
  // It chooses among the steps, and this many of the slowest waves.
  waves_on_offer: Size = max_waves,
  // A trade has to save this much.
  trade_saving: F64 = least_saving,
  // Whether getting cheaper only counts while it may yet catch up with the best mix.
  must_catch_up: Bool = false,
}

// Their order matters, since each gives up by how it compares with the best mix so far.
const strategies: List<Strategy> = [
  // Without a head start, a mix can settle on a staircase for a smooth swing, which no single trade
  // would undo.
  :shape_by_shape(Growth { head_start: 0 }),
  :shape_by_shape(Growth { head_start: 2 }),
  :shape_by_shape(Growth { head_start: 6 }),
  // A few waves explain most of a timer's evenly spaced steps, and then no one step is worth
  // adding.
  :shape_by_shape(sketch(waves: 0)),
  :shape_by_shape(sketch(waves: 4)),
  // Across a gap, a wave can look more like one of the next speed than like its own cosine or sine.
  // Taken singly, the wrong speed then gets in first, and no one trade replaces it.
  :wave_by_wave,
]

// A sketch draws the day roughly, with steps and just a few slow waves. Its trades have to save
// more, or its steps would spend long shuffling along a slope.
fn sketch(waves: Size) -> Growth {
  Growth { head_start: waves, waves_on_offer: waves, trade_saving: 0.5, must_catch_up: true }
}

// A mix keeps growing this many times after it last got cheaper, since some shapes only help
// together.
const patience = 4

// Pruning stops once it would raise a mix's cost to this much more than the best one's.
const hopeless = 30.0

// A change has to save this much, so that rounding error can't trade two shapes back and forth.
const least_saving = 1e-3

data Answer { cost: F64, portions: List<Portion> }

// Fits the values of the sums with these indexes. It returns no terms if there are fewer than two,
// since a level explains any one sum exactly, or if they say nothing about the day's level.
pub fn fit(heading: Heading, indexes: [SumIndex], values: [F64]) -> List<Term> {
  require indexes.size == values.size
  claim 2 * result.size <= values.size
  claim shapes.steps_avoid(heading.gaps, result)

  if values.size < 2 { return [] }
  catalog = Catalog.new(Signs.new(heading.label, heading.readings, indexes, heading.gaps))
  var level = Mix.new(catalog, values)
  if not level.can_add(catalog, level_id) { return [] }
  level.add(catalog, level_id)

  costs = Costs.new(catalog, values.size, heading.step, spread: level.error())
  problem = Problem { catalog, costs }
  var best = answer_of(problem, level)
  for strategy in strategies {
    var mix = copy level
    match strategy {
      :shape_by_shape(growth) => grow_by_shapes(problem, growth, edit mix, edit best)
      :wave_by_wave => grow_by_waves(problem, edit mix, edit best)
    }

    prune(problem, edit mix, edit best)
  }

  problem.catalog.terms(jumps.favor(problem.catalog, values, best.portions))
}

// Adds the best shape or pulse again and again, until that has stopped paying.
fn grow_by_shapes(problem: Problem, growth: Growth, edit mix: Mix, edit best: Answer) {
  proved require problem.has_room_for(mix) and 2 * best.portions.size <= problem.costs.sum_count
  claim problem.has_room_for(mix) and 2 * best.portions.size <= problem.costs.sum_count

  problem.add_slowest(edit mix, growth.head_start)
  var menu = Menu.new(problem.catalog, growth.waves_on_offer)
  var lowest = consider(problem, mix, edit best), stalls = 0
  while stalls < patience {
    decreases problem.most_terms() - mix.size()

    if not problem.add_best(edit mix, edit menu) { break }
    problem.trade(edit mix, edit menu, growth.trade_saving)

    cost = consider(problem, mix, edit best)
    is_paying = cost < lowest and (not growth.must_catch_up or may_catch_up(problem, mix, best))
    if is_paying { (lowest, stalls) = (cost, 0) } else { stalls += 1 }
  }
}

// Whether a sketch is near enough to the best mix to be of a timer's day. If it's of a smooth one,
// it would go on gaining a little from each of dozens of steps, and still lose.
//
// With k of a timer's n steps, it's about 2n / k times as far off as waves are. The sums can
// show about one step for every 9 of them.
fn may_catch_up(problem: Problem, mix: Mix, best: Answer) -> Bool {
  most_steps = F64(problem.costs.sum_count) / 9.0
  lag = 2.0 * most_steps / F64(mix.size())
  problem.costs.of(mix.size(), mix.error() / lag.powi(2), problem.costs.prices_of(mix)) < best.cost
}

// Adds a cosine and its sine together, for as long as some such wave pays.
fn grow_by_waves(problem: Problem, edit mix: Mix, edit best: Answer) {
  proved require problem.has_room_for(mix) and 2 * best.portions.size <= problem.costs.sum_count
  claim problem.has_room_for(mix) and 2 * best.portions.size <= problem.costs.sum_count

  var cost = consider(problem, mix, edit best)
  loop {
    decreases problem.most_terms() - mix.size()

    if not problem.add_wave(edit mix, cost) { break }
    cost = consider(problem, mix, edit best)
  }
}

// Drops the least useful member again and again, since later shapes make some early ones needless.
fn prune(problem: Problem, edit mix: Mix, edit best: Answer) {
  proved require problem.has_room_for(mix) and 2 * best.portions.size <= problem.costs.sum_count
  claim problem.has_room_for(mix) and 2 * best.portions.size <= problem.costs.sum_count

  var menu = Menu.new(problem.catalog, max_waves)
  while mix.size() > 1 {
    weakest = problem.weakest(mix)

    // Growing ends on a few useless shapes, which can make a mix look hopeless until they're gone.
    // Trading is slow, so it waits until then.
    is_hopeless = weakest.cost > best.cost + hopeless
    if is_hopeless and weakest.cost >= problem.costs.of_mix(mix) { break }
    mix.remove(weakest.place)
    if not is_hopeless { problem.trade(edit mix, edit menu, least_saving) }
    _ = consider(problem, mix, edit best)
  }
}

// Returns a mix's cost, and keeps its portions if it's the cheapest so far.
fn consider(problem: Problem, mix: Mix, edit best: Answer) -> F64 {
  answer = answer_of(problem, mix)
  if answer.cost < best.cost - least_saving { best = answer }
  answer.cost
}

// The running fit only proposes. Portions are costed by the error that they really leave, so that a
// mix which rounding has wrecked can't displace a good one.
fn answer_of(problem: Problem, mix: Mix) -> Answer {
  portions = mix.portions()
  Answer {
    cost: problem.costs.of(mix.size(), mix.error_of(portions), problem.costs.prices_of(mix)),
    portions,
  }
}
