// Looks for the small mix of shapes that best explains some sums.
//
// The constants were tuned on the benchmark's days and on timers'. They affect how often a curve is
// found, and not its check.

import ../coder/packet { Heading }
import ../coder/pattern { SumIndex }
import ./costs { Costs }
import ./jumps
import ./mix { Mix }
import ./moves { Menu, Problem }
import ./shapes { Catalog, Portion, Term, level_id, max_waves }
import ./signs { Signs }

// The search runs once from each of these numbers of slow waves. Without them it can settle on a
// staircase for a smooth swing, which no single trade would undo.
const head_starts = [0, 2, 6]

// It then sketches the day twice, with steps and just this many slow waves to choose from. A few
// waves explain most of a timer's evenly spaced steps, and then no one step is worth adding.
const sketch_waves = [0, 4]

// A sketch's trades have to save this much, or its steps would spend long shuffling along a slope.
const sketch_saving = 0.5

// A mix keeps growing this many times after it last got cheaper, since some shapes only help
// together.
const patience = 4

// Pruning stops once it would raise a mix's cost to this much more than the best one's.
const hopeless = 30.0

// A change has to save this much, so that rounding error can't trade two shapes back and forth.
const least_saving = 1e-3

data Answer { cost: F64, portions: List<Portion> }

// Fits the values of the sums with these indexes. It returns no terms if there are fewer than two,
// since a level explains any one sum exactly, or if they say nothing about the day's level.
pub fn fit(heading: Heading, indexes: [SumIndex], values: [F64]) -> List<Term> {
  require indexes.size == values.size
  claim 2 * result.size <= values.size
  claim shapes.steps_avoid(heading.gaps, result)

  if values.size < 2 { return [] }
  catalog = Catalog.new(Signs.new(heading.label, heading.readings, indexes, heading.gaps))
  var mix = Mix.new(catalog, values)
  if not mix.can_add(catalog, level_id) { return [] }
  mix.add(catalog, level_id)

  costs = Costs.new(catalog, values.size, heading.step, spread: mix.error())
  problem = Problem { catalog, costs }

  var best = answer_of(problem, mix)
  var menu = Menu(problem.catalog, max_waves)
  for waves in head_starts {
    var trial = copy mix
    problem.add_slowest(edit trial, waves)
    grow(problem, edit trial, edit best, edit menu)
    prune(problem, edit trial, edit best, edit menu)
  }

  for waves in sketch_waves {
    var trial = copy mix
    problem.add_slowest(edit trial, waves)
    var few = Menu(problem.catalog, waves)
    grow(problem, edit trial, edit best, edit few, is_sketch: true)
    prune(problem, edit trial, edit best, edit menu)
  }

  grow_in_pairs(problem, edit mix, edit best)
  prune(problem, edit mix, edit best, edit menu)

  problem.catalog.terms(jumps.favor(problem.catalog, values, best.portions))
}

// Adds the best shape or pulse again and again, until that has stopped paying. A sketch is rougher,
// and gives up sooner.
fn grow(
  problem: Problem,
  edit mix: Mix,
  edit best: Answer,
  edit menu: Menu,
  is_sketch: Bool = false,
) {
  proved require problem.has_room_for(mix) and 2 * best.portions.size <= problem.costs.sum_count
  claim problem.has_room_for(mix) and 2 * best.portions.size <= problem.costs.sum_count

  var lowest = consider(problem, mix, edit best), stalls = 0
  while stalls < patience {
    decreases problem.most_terms() - mix.size()

    if not problem.add_best(edit mix, edit menu) { break }
    problem.trade(edit mix, edit menu, if is_sketch { sketch_saving } else { least_saving })

    cost = consider(problem, mix, edit best)
    is_paying = cost < lowest and (not is_sketch or may_catch_up(problem, mix, best))
    if is_paying { (lowest, stalls) = (cost, 0) } else { stalls += 1 }
  }
}

// Whether a sketch is near enough to the best mix to be of a timer's day. If it's of a smooth one,
// it would go on gaining a little from each of dozens of steps, and still lose.
//
// With k of a timer's n steps, it's about 2n / k times as far off as waves are. The sums can
// show about one step for every 9 of them.
fn may_catch_up(problem: Problem, mix: Mix, best: Answer) -> Bool {
  most_steps = F64(problem.costs.sum_count) / 9.0
  lag = 2.0 * most_steps / F64(mix.size())
  problem.costs.of(mix.size(), mix.error() / lag.powi(2), problem.costs.prices_of(mix)) < best.cost
}

// Adds the cosine and sine of one speed together, for as long as some such pair pays. Across a gap,
// a wave can look more like one of the next speed than like either of its own halves. Taken singly,
// the wrong speed then gets in first, and no one trade replaces it.
fn grow_in_pairs(problem: Problem, edit mix: Mix, edit best: Answer) {
  proved require problem.has_room_for(mix) and 2 * best.portions.size <= problem.costs.sum_count
  claim problem.has_room_for(mix) and 2 * best.portions.size <= problem.costs.sum_count

  var cost = consider(problem, mix, edit best)
  loop {
    decreases problem.most_terms() - mix.size()

    if not problem.add_wave(edit mix, cost) { break }
    cost = consider(problem, mix, edit best)
  }
}

// Drops the least useful member again and again, since later shapes make some early ones needless.
fn prune(problem: Problem, edit mix: Mix, edit best: Answer, edit menu: Menu) {
  proved require problem.has_room_for(mix) and 2 * best.portions.size <= problem.costs.sum_count
  claim problem.has_room_for(mix) and 2 * best.portions.size <= problem.costs.sum_count

  while mix.size() > 1 {
    weakest = problem.weakest(mix)

    // Growing ends on a few useless shapes, which can make a mix look hopeless until they're gone.
    // Trading is slow, so it waits until then.
    is_hopeless = weakest.cost > best.cost + hopeless
    if is_hopeless and weakest.cost >= problem.costs.of_mix(mix) { break }
    mix.remove(weakest.place)
    if not is_hopeless { problem.trade(edit mix, edit menu, least_saving) }
    _ = consider(problem, mix, edit best)
  }
}

// Returns a mix's cost, and keeps its portions if it's the cheapest so far.
fn consider(problem: Problem, mix: Mix, edit best: Answer) -> F64 {
  answer = answer_of(problem, mix)
  if answer.cost < best.cost - least_saving { best = answer }
  answer.cost
}

// The running fit only proposes. Portions are costed by the error that they really leave, so that a
// mix which rounding has wrecked can't displace a good one.
fn answer_of(problem: Problem, mix: Mix) -> Answer {
  portions = mix.portions()
  Answer {
    cost: problem.costs.of(mix.size(), mix.error_of(portions), problem.costs.prices_of(mix)),
    portions,
  }
}
