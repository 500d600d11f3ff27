// Finds a short pulse, such as a spell of misting. Neither of its two steps explains much by
// itself, so a search that adds one shape at a time would seldom try them.

// The strength is the gain from adding the pulse, times the number of sums that are still free.
internal data Pulse { start: Size, end: Size, strength: F64 }

// Takes the residual's product with the step at each reading. A pulse's product is the difference
// of two of those, and its energy is about its width times the number of sums. Only some widths are
// tried, since the search moves each edge into place afterward.
internal fn strongest(products: [F64]) -> Pulse? {
  var best: Pulse? = none, strength = 0.0, width = 1

  // A longer pulse's steps are large enough to be found singly.
  while width <= products.size / 8 {
    var record = (strength * F64(width)).sqrt()
    for start in 1..products.size - width {
      height = (products[start] - products[start + width]).abs()
      if height > record {
        (record, strength) = (height, height * height / F64(width))
        best = Pulse { start, end: start + width, strength }
      }
    }

    width += 1 + width / 3
  }

  best
}
