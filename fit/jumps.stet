// Reports a change of level across a gap as a jump, unless a wave explains the sums at least as
// well.
//
// The search can't be left to do this. A slow wave is cheaper to name than a step, so it can have
// the lower cost although it leaves the larger error.

import ./mix { Mix }
import ./shapes { Catalog, Portion }

// A step that would do better than the cosine or sine at a place in a mix.
data Swap { place: Size, step: Size, gain: F64 }

// Puts steps that are just after gaps in place of waves, for as long as that lowers the error.
internal fn favor(catalog: Catalog, sums: [F64], take found: List<Portion>) -> List<Portion> {
  claim result.size == (old found).size

  steps = catalog.steps_after_gaps
  if steps.is_empty() { return found }

  var portions = found, ids = portions.map(portion => portion.id)
  var mix = mix_of(catalog, sums, ids)

  // A step that has come in stays, so none is needed twice.
  for _ in steps {
    swap = best_swap(catalog, mix, steps) else break
    error = mix.error_of(portions)
    ids[swap.place] = swap.step
    mix = mix_of(catalog, sums, ids)

    // As in the search, the running fit only proposes.
    swapped = mix.portions()
    if not (mix.error_of(swapped) < error) { break }
    portions = swapped
  }

  portions
}

// Starting afresh leaves behind the rounding error that builds up as members come and go.
fn mix_of(catalog: Catalog, sums: [F64], ids: [Size]) -> Mix {
  claim result.size() == ids.size

  var mix = Mix.new(catalog, sums)
  for id in ids { mix.add(catalog, id) }
  mix
}

fn best_swap(catalog: Catalog, mix: Mix, steps: [Size]) -> Swap? {
  var best: Swap? = none
  for step in steps {
    for place, gain in mix.swap_gains(catalog, step) {
      if catalog.is_in_wave(mix.id(place)) and gain > (best?.gain else 0.0) {
        best = Swap { place, step, gain }
      }
    }
  }

  best
}
