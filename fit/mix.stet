// A least-squares fit of some shapes to the sums. Shapes can join and leave it, and it says what
// any such change would gain without making it, so that a search can weigh them all at once.
//
// It keeps the pseudoinverse of the members' sums up to date, by Greville's method.

import math { dot }
import ./shapes { Catalog, Portion }

// A shape can't join if less than this share of its energy is new to the mix, since the members
// would then cancel each other with huge amounts. Neighboring steps differ by at least 1 in 65,535.
const least_novelty = 1e-7

// Below this share, what's new of a shape can't be told from rounding error.
const least_measurable = 1e-14

type Member {
  id: Size,
  sums: List<F64>,
  // Its row of the pseudoinverse, whose dot product is 1 with its own sums, and 0 with the others'.
  dual: List<F64>,
  // The dot product of the dual with each shape's sums.
  overlaps: List<F64>,
}

internal type Mix {
  target: List<F64>,
  members: List<Member>,
  // What the members leave of the target.
  residual: List<F64>,
  // The dot product of the residual with each shape's sums.
  internal readonly products: List<F64>,
  // The squared length of what the members leave of each shape's sums.
  novelties: List<F64>,
}

internal fn Mix.new(catalog: Catalog, target: [F64]) -> Mix {
  products = catalog.products(target)
  Mix { target, members: [], residual: target, products, novelties: catalog.energies }
}

internal fn Mix.size(self) -> Size { @members.size }

internal fn Mix.id(self, place: Size) -> Size { @members[place].id }

// The sum of the squared differences from the target. Like the gains and losses it's an estimate,
// and can be far off once members that nearly cancel have let rounding error build up.
internal fn Mix.error(self) -> F64 { dot(@residual, @residual) }

// The error that a portion for each member really leaves, however far off the running fit is.
internal fn Mix.error_of(self, portions: [Portion]) -> F64 {
  require portions.size == @size()

  var left = copy @target
  for place, member in @members { add_scaled(edit left, -portions[place].amount, member.sums) }
  dot(left, left)
}

internal fn Mix.can_add(self, catalog: Catalog, id: Size) -> Bool {
  is_novel(@novelties[id], catalog.energies[id])
}

// Adds a shape as the last member. It needs can_add, or a gain of any kind above 0.
internal fn Mix.add(edit self, catalog: Catalog, id: Size) {
  claim @size() == (old self).size() + 1

  sums = catalog.sums(id)
  novel = @left_of(sums)
  novelty = dot(novel, novel)
  dual = novel.map(value => value / novelty)
  overlaps = catalog.products(dual)
  for edit member in @members {
    share = dot(member.dual, sums)
    add_scaled(edit member.dual, -share, dual)
    add_scaled(edit member.overlaps, -share, overlaps)
  }

  amount = dot(dual, @residual)
  add_scaled(edit @residual, -amount, novel)
  add_scaled(edit @products, -amount * novelty, overlaps)
  add_squares(edit @novelties, -novelty, overlaps)
  @members.push(Member { id, sums, dual, overlaps })
}

internal fn Mix.remove(edit self, place: Size) {
  claim @size() == (old self).size() - 1

  (amount, novelty) = @share_of(place)
  leaver = @members.remove(place)
  for edit member in @members {
    share = dot(member.dual, leaver.dual) * novelty
    add_scaled(edit member.dual, -share, leaver.dual)
    add_scaled(edit member.overlaps, -share, leaver.overlaps)
  }

  add_scaled(edit @residual, amount * novelty, leaver.dual)
  add_scaled(edit @products, amount * novelty, leaver.overlaps)
  add_squares(edit @novelties, novelty, leaver.overlaps)
}

// Returns how far the error would rise if a member left.
internal fn Mix.loss(self, place: Size) -> F64 {
  (amount, novelty) = @share_of(place)
  amount * amount * novelty
}

// Works out how far the error would fall if each shape joined, after the member at a place had
// left, if one is given. A shape that can't join gains 0.
internal simd fn Mix.gains(self, catalog: Catalog, leaving: Size?, edit gains: [F64]) {
  size = gains.size
  (products, novelties, energies) =
    (@products[..size], @novelties[..size], catalog.energies[..size])
  place = leaving else {
    for id in 0..size { gains[id] = gain(products[id], novelties[id], energies[id]) }
    return
  }

  (amount, novelty) = @share_of(place)
  overlaps = @members[place].overlaps[..size]
  for id in 0..size {
    freed = overlaps[id] * novelty
    gains[id] =
      gain(products[id] + amount * freed, novelties[id] + overlaps[id] * freed, energies[id])
  }
}

// Returns how far the error would fall if two shapes joined in turn, or none if either can't.
internal fn Mix.pair_gain(self, catalog: Catalog, first: Size, second: Size) -> F64? {
  if not @can_add(catalog, first) { return none }

  // This becomes the dot product of what the members leave of each one's sums.
  sums = catalog.sums(second)
  var shared = dot(catalog.sums(first), sums)
  for member in @members { shared -= member.overlaps[first] * dot(member.sums, sums) }

  share = shared / @novelties[first]
  novelty = @novelties[second] - share * shared
  if not is_novel(novelty, catalog.energies[second]) { return none }
  product = @products[second] - share * @products[first]
  @products[first].powi(2) / @novelties[first] + product.powi(2) / novelty
}

// Returns how far the error would fall if a shape took each member's place. Unlike the gains, these
// allow a shape that the others nearly make up, so they're worked out afresh from its sums.
internal fn Mix.swap_gains(self, catalog: Catalog, id: Size) -> List<F64> {
  sums = catalog.sums(id)
  novel = @left_of(sums)
  List.filled_by(@size(), place => {
    (amount, freed) = @share_of(place)
    overlap = dot(@members[place].dual, sums)
    novelty = dot(novel, novel) + overlap * overlap * freed
    product = dot(novel, @residual) + amount * overlap * freed
    is_measurable = novelty > least_measurable * (catalog.energies[id] + 1.0)
    (if is_measurable { product * product / novelty } else { 0.0 }) - @loss(place)
  })
}

inline fn gain(product: F64, novelty: F64, energy: F64) -> F64 {
  ratio = product * product / novelty
  if is_novel(novelty, energy) { ratio } else { 0.0 }
}

// The 1 keeps out a shape whose sums are all 0, and whose novelty is only rounding error.
inline fn is_novel(novelty: F64, energy: F64) -> Bool { novelty > least_novelty * (energy + 1.0) }

internal fn Mix.portions(self) -> List<Portion> {
  claim result.size == @size()

  // A second pass fits what rounding left over from the first.
  var amounts = List.filled(@members.size, 0.0), left = copy @target
  for _ in 0..2 {
    for place, member in @members {
      amount = dot(member.dual, left)
      amounts[place] += amount
      add_scaled(edit left, -amount, member.sums)
    }
  }

  List.filled_by(amounts.size, place => Portion { id: @id(place), amount: amounts[place] })
}

// Returns what the members leave of some sums.
fn Mix.left_of(self, sums: [F64]) -> List<F64> {
  // A second pass removes the rounding error of the first.
  var left = copy sums
  for _ in 0..2 {
    for member in @members { add_scaled(edit left, -dot(member.dual, left), member.sums) }
  }

  left
}

// Returns a member's amount, and the squared length of what the others leave of its sums.
fn Mix.share_of(self, place: Size) -> (F64, F64) {
  dual = @members[place].dual
  (dot(dual, @target), 1.0 / dot(dual, dual))
}

simd fn add_scaled(edit totals: [F64], scale: F64, values: [F64]) {
  require totals.size == values.size

  for i, value in values { totals[i] += scale * value }
}

simd fn add_squares(edit totals: [F64], scale: F64, values: [F64]) {
  require totals.size == values.size

  for i, value in values { totals[i] += scale * value * value }
}
