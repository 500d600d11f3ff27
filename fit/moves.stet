// The changes that a search can make to a mix. Each weighs its choices by their costs, and leaves
// the level in place 0.

import ./costs { Costs }
import ./mix { Mix }
import ./pulse
import ./shapes { Catalog, Wave }

// A sound mix settles after a few trades for each member. One that rounding has wrecked can go on
// promising savings for thousands.
const trades_per_member = 8

// A pulse is tried even if it seems to cost this much more than the best single shape, since its
// gain is estimated before its edges are in place.
const pulse_allowance = 12.0

// What stays the same throughout a search.
internal data Problem { catalog: Catalog, costs: Costs }

// The single shapes that a move may choose from.
internal type Menu {
  // Their ids, as ranges in which prices never fall from one id to the next.
  ranges: List<(Size, Size)>,
  // Scratch space, for what each would gain.
  gains: List<F64>,
}

// Offers every step, and this many of the slowest waves.
internal fn Menu.new(catalog: Catalog, waves: Size) -> Menu {
  Menu { ranges: catalog.ranges(waves), gains: List.filled(catalog.size_with(waves), 0.0) }
}

// A shape that could join a mix, and what the mix would then cost.
data Offer { id: Size, cost: F64 }

// The same for both shapes of a wave.
data WaveOffer { wave: Wave, cost: F64 }

// The place of a member that could leave a mix, and what the mix would then cost.
internal data Departure { place: Size, cost: F64 }

// Adds this many of the slowest waves, but leaves at least half of the mix's room unfilled.
internal fn Problem.add_slowest(self, edit mix: Mix, waves: Size) {
  claim if @has_room_for(old mix) { @has_room_for(mix) }

  for wave in @catalog.waves().first_items(waves) {
    for id in [wave.cosine, wave.sine] {
      if mix.size() < @most_terms() / 2 and mix.can_add(@catalog, id) { mix.add(@catalog, id) }
    }
  }
}

// Adds the best shape on the menu, or else a pulse. Returns whether the mix grew.
internal fn Problem.add_best(self, edit mix: Mix, edit menu: Menu) -> Bool {
  claim if result { @has_room_for(mix) } else { mix.size() == (old mix).size() }
  claim if result { mix.size() > (old mix).size() }

  if mix.size() >= @most_terms() { return false }
  offer = @best_offer(mix, none, edit menu) else return false
  if not @add_pulse(edit mix, offer.cost + pulse_allowance) { mix.add(@catalog, offer.id) }
  true
}

// Adds both shapes of the best wave if that seems to cost less than a limit. Returns whether the
// mix grew.
internal fn Problem.add_wave(self, edit mix: Mix, limit: F64) -> Bool {
  claim if result { @has_room_for(mix) } else { mix.size() == (old mix).size() }
  claim if result { mix.size() > (old mix).size() }

  if mix.size() + 2 > @most_terms() { return false }
  offer = @best_wave(mix) else return false
  if not (offer.cost < limit) { return false }
  mix.add(@catalog, offer.wave.cosine)
  mix.add(@catalog, offer.wave.sine)
  true
}

// Adds the two steps of the strongest pulse if that seems to cost less than a limit. Returns
// whether the mix grew.
fn Problem.add_pulse(self, edit mix: Mix, limit: F64) -> Bool {
  claim if result { @has_room_for(mix) } else { mix.size() == (old mix).size() }
  claim if result { mix.size() > (old mix).size() }

  size = mix.size()
  if size + 2 > @most_terms() { return false }
  found = pulse.strongest(@catalog.without_waves(mix.products)) else return false
  error = mix.error() - found.strength / F64(@costs.sum_count - size)
  prices = @costs.prices_of(mix) + @costs.price(found.start) + @costs.price(found.end)
  if @costs.of(size + 2, error, prices) >= limit { return false }

  for tried, id in [found.start, found.end] {
    invariant size <= mix.size() <= size + tried

    if mix.can_add(@catalog, id) { mix.add(@catalog, id) }
  }

  mix.size() > size
}

// Replaces members with better shapes for as long as that saves enough. An early step is seldom in
// quite the right place, since it was chosen while the rest of the day was unexplained.
internal fn Problem.trade(self, edit mix: Mix, edit menu: Menu, enough: F64) {
  claim mix.size() == (old mix).size()
  claim Mix.add.calls.size <= 8 * mix.size()

  var cost = @costs.of_mix(mix), settled = 0

  // The members after the level are tried in turn, until none of them can be bettered.
  var place = 1, trades_left = trades_per_member * mix.size()
  while settled < mix.size() - 1 and trades_left > 0 {
    decreases (trades_left, mix.size() - settled)
    invariant Mix.add.calls.size + trades_left == trades_per_member * mix.size()

    if place == mix.size() { place = 1 }
    if @best_offer(mix, place, edit menu) is some(offer) and offer.cost < cost - enough {
      mix.remove(place)
      mix.add(@catalog, offer.id)
      (cost, settled, trades_left) = (offer.cost, 0, trades_left - 1)
    } else {
      (place, settled) = (place + 1, settled + 1)
    }
  }
}

// Finds the member whose leaving would cost least. The mix needs one besides the level.
internal fn Problem.weakest(self, mix: Mix) -> Departure {
  (error, prices) = (mix.error(), @costs.prices_of(mix))
  var best = Departure { place: 1, cost: F64.infinity() }
  for place in 1..mix.size() {
    cost = @costs.of(mix.size() - 1, error + mix.loss(place), prices - @costs.price(mix.id(place)))
    if cost < best.cost { best = Departure { place, cost } }
  }

  best
}

// Finds the best shape to add, or to put in place of a member.
fn Problem.best_offer(self, mix: Mix, leaving: Size?, edit menu: Menu) -> Offer? {
  mix.gains(@catalog, leaving, edit menu.gains)
  var size = mix.size() + 1, error = mix.error(), prices = @costs.prices_of(mix)
  if leaving is some(place) {
    size -= 1
    error += mix.loss(place)
    prices -= @costs.price(mix.id(place))
  }

  // A shape can only win by gaining more than those before it in its range, which cost no more.
  var best: Offer? = none
  for (from, to) in menu.ranges {
    // This slice spares the hot loop a bounds check.
    gains = menu.gains[..to]
    var record = 0.0
    for id in from..to {
      if gains[id] <= record { continue }
      record = gains[id]
      cost = @costs.of(size, error - record, prices + @costs.price(id))
      if best is not some(offer) or cost < offer.cost { best = Offer { id, cost } }
    }
  }

  best
}

// Finds the best wave to add whole.
fn Problem.best_wave(self, mix: Mix) -> WaveOffer? {
  (error, prices) = (mix.error(), @costs.prices_of(mix))
  var best: WaveOffer? = none
  for wave in @catalog.waves() {
    gain = mix.pair_gain(@catalog, wave.cosine, wave.sine) else continue
    cost = @costs.of(
      mix.size() + 2,
      error - gain,
      prices + @costs.price(wave.cosine) + @costs.price(wave.sine),
    )
    if best is not some(offer) or cost < offer.cost { best = WaveOffer { wave, cost } }
  }

  best
}

// With more shapes than half the sums, two different mixes could explain the same sums exactly.
internal fn Problem.most_terms(self) -> Size { @costs.sum_count / 2 }

internal spec fn Problem.has_room_for(self, mix: Mix) -> Bool { 2 * mix.size() <= @costs.sum_count }
