// Turns the sums that arrived into a curve, and says whether it can be relied on.

import ../fit/search
import ../fit/shapes { Term }
import ./check { Check, Doubt, Tolerance }
import ./gaps { Gap }
import ./inbox { Inbox, Sum, arrived }
import ./limits { Limits }
import ./packet { Heading }
import ./pattern { ReadingCount }

pub data Curve {
  // An estimate of each of the day's readings, or none for one that was missed.
  values: List<F64?>,
  // The level, waves and steps that add up to each value that wasn't moved. They say nothing about
  // a missed time.
  terms: List<Term>,
  // The runs of missed readings, in order.
  gaps: List<Gap>,
  // How many readings weren't missed.
  taken: ReadingCount,
  check: Check,
  // How many values were beyond a limit, and were moved onto it.
  moved: Size = 0,
}

// A caller has to match on this to reach the curve, and so can't overlook the verdict.
pub type Recovery = reliable(Curve) | unreliable(Curve, Doubt)

pub spec fn Recovery.curve(self) -> Curve {
  match self {
    :reliable(curve) | :unreliable(curve, _) => curve
  }
}

// The sums that arrived say too little about the day, so any curve would be made up.
pub data NothingToFit {}

NothingToFit is Shown {
  fn text(self) -> Text { "too few sums arrived to fit a curve" }
}

pub fn recover(inbox: Inbox, tolerance: Tolerance, limits: Limits) -> Recovery fails NothingToFit {
  // The curve is a function of the heading, the fitting sums that arrived and the limits, and of
  // nothing else.
  claim succeeds == (inbox.heading is some(day) and not fit(day, inbox.fitting_sums()).is_empty())
  claim if succeeds and inbox.heading is some(day) {
    identical(result.curve().terms, fit(day, inbox.fitting_sums()))
      and identical(result.curve().values, limits.limited(draw(result.curve().terms, day)))
      and result.curve().moved == limits.count_outside(draw(result.curve().terms, day))
  }

  // The check is of the very values that are returned.
  claim if succeeds and inbox.heading is some(day) {
    identical(result.curve().check, check.measure(day, inbox.check_sums(), result.curve().values))
  }

  claim if succeeds and inbox.heading is some(day) {
    (result is :reliable(_))
      == (arrived(inbox.sums, :check).size >= 8
        and result.curve().check.error_bound is some(bound)
        and bound <= tolerance
        and check.mismatch_of(day, arrived(inbox.sums, :fitting), result.curve().values)
          <= tolerance)
  }

  claim if succeeds {
    result.curve().taken == result.curve().values.count(slot => slot is not none)
  }

  heading = inbox.heading else fail NothingToFit {}
  fitting = inbox.fitting_sums()
  terms = fit(heading, fitting)
  if terms.is_empty() { fail NothingToFit {} }

  var values = draw(terms, heading)
  moved = limits.apply(edit values)
  proof gaps.lengths_count_times(heading.gaps, values)
  prove heading.gaps.missed_until(heading.readings) == heading.gaps.missed()
  curve = Curve {
    values,
    terms,
    gaps: heading.gaps.list(),
    taken: heading.taken(),
    check: check.measure(heading, inbox.check_sums(), values),
    moved,
  }

  match curve.check.doubt(heading, fitting, curve.values, tolerance) {
    none => :reliable(curve)
    some(doubt) => :unreliable(curve, doubt)
  }
}

fn fit(heading: Heading, sums: [Sum]) -> List<Term> {
  claim 2 * result.size <= sums.size and shapes.steps_avoid(heading.gaps, result)

  search.fit(heading, sums.map(sum => sum.index), sums.map(sum => F64(sum.value)))
}

fn draw(terms: [Term], day: Heading) -> List<F64?> {
  claim result.size == day.readings
  claim every time, slot in result { (slot is none) == day.gaps.has(time) }
  claim every time, slot in result {
    if slot is some(value) { identical(value, total_at(terms, time, day.readings)) }
  }

  List.filled_by(day.readings, time => {
    if day.gaps.has(time) { return none }
    some(value_at(terms, time, day.readings))
  })
}

fn value_at(terms: [Term], time: Size, readings: Size) -> F64 {
  claim identical(result, total_at(terms, time, readings))

  terms.sum(term => term.amount * term.shape.value(time, readings))
}

// What the terms add up to at one reading.
pub spec fn total_at(terms: [Term], time: Size, readings: Size) -> F64 {
  terms.sum(term => term.amount * term.shape.value(time, readings))
}
