import random
import ../coder/gaps { no_gaps }
import ../coder/pattern { Label, SumIndex }
import ./signs { Signs }

fn small_catalog(day: u16) -> Catalog {
  rows: List<SumIndex> = List.filled_by(24, row => row)
  Catalog.new(Signs.new(Label { sensor: 7, day }, 30, rows, no_gaps))
}

// The least-squares error from scratch, by Gram-Schmidt.
fn plain_error(catalog: Catalog, ids: [Size], target: [F64]) -> F64 {
  var vectors = ids.map(id => catalog.sums(id))
  vectors.push(copy target)
  for done in 0..ids.size {
    axis = vectors[done]
    for later in done + 1..vectors.size {
      share = dot(axis, vectors[later]) / dot(axis, axis)
      for i, value in axis { vectors[later][i] -= share * value }
    }
  }

  dot(vectors[ids.size], vectors[ids.size])
}

test "each prediction matches a fit from scratch, as shapes join and leave" (day: u16) {
  catalog = small_catalog(day)
  var rng = random.new(day)
  target = List.filled_by(24, _ => rng.normal())
  var mix = Mix.new(catalog, target), ids = List<Size>(), gains = List.filled(catalog.size(), 0.0)
  for _ in 0..30 {
    var leaving: Size? = none, error = mix.error()
    if ids.size > rng.below(8) { leaving = rng.below(ids.size) }
    mix.gains(catalog, leaving, edit gains)
    if leaving is some(place) {
      error += mix.loss(place)
      mix.remove(place)
      ids.remove(place)
      expect (error - plain_error(catalog, ids, target)).abs() < 1e-6
    }

    for id in ids { expect gains[id] == 0.0 and not mix.can_add(catalog, id) }
    id = rng.below(catalog.size())
    if gains[id] == 0.0 { continue }
    mix.add(catalog, id)
    ids.push(id)
    expect (error - gains[id] - plain_error(catalog, ids, target)).abs() < 1e-6
    expect (mix.error() - plain_error(catalog, ids, target)).abs() < 1e-6
  }
}

test "a pair's gain matches a fit from scratch, unless one of them is a member" (day: u16) {
  catalog = small_catalog(day)
  var rng = random.new(day)
  target = List.filled_by(24, _ => rng.normal())

  // The fastest cosine is 0 at every reading, so its speed is left out.
  ids = rng.sample(List.filled_by(catalog.size() - 2, id => Size(id)), 6)
  var mix = Mix.new(catalog, target)
  for id in ids[2..] { mix.add(catalog, id) }

  gain = mix.pair_gain(catalog, ids[0], ids[1]) else panic("six shapes are independent")
  expect (mix.error() - gain - plain_error(catalog, ids, target)).abs() < 1e-6
  expect mix.pair_gain(catalog, ids[0], ids[2]) is none
  expect mix.pair_gain(catalog, ids[2], ids[0]) is none
}

test "each swap's gain matches a fit from scratch" (day: u16) {
  catalog = small_catalog(day)
  var rng = random.new(day)
  target = List.filled_by(24, _ => rng.normal())
  var ids = rng.sample(List.filled_by(catalog.size() - 2, id => Size(id)), 6)
  joiner = ids.remove(0)
  var mix = Mix.new(catalog, target)
  for id in ids { mix.add(catalog, id) }

  for place, gain in mix.swap_gains(catalog, joiner) {
    swapped = ids[..place] + [joiner] + ids[place + 1..]
    expect (mix.error() - gain - plain_error(catalog, swapped, target)).abs() < 1e-6
  }

  expect mix.swap_gains(catalog, ids[0]).all(gain => gain < 1e-9)
}

test "the amounts of an exact mix come back" {
  catalog = small_catalog(1)
  parts: List<(Size, F64)> = [(0, 30_000.0), (12, -2.5), (13, 4.0), (33, 0.125)]
  var target = List.filled(24, 0.0)
  for (id, amount) in parts { add_scaled(edit target, amount, catalog.sums(id)) }
  var mix = Mix.new(catalog, target)
  for (id, _) in parts { mix.add(catalog, id) }

  terms = catalog.terms(mix.portions())
  expect terms.map(term => term.shape) == [:level, :step(12), :step(13), :sine(2)]
  for place, term in terms { expect (term.amount - parts[place].1).abs() < 1e-9 }
}
