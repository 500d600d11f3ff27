import ./gaps { Gap, Gaps, no_gaps }

// Each gap is a first time and a length.
pub fn gaps_of(runs: [(Int, Int)]) -> Gaps {
  var gaps = no_gaps
  for (start, length) in runs { gaps.add(Gap { start: u16(start), length: u16(length) }) }
  gaps
}

// Makes gaps from generated numbers, each pair of which is how many readings to take and then to
// miss. It stops at the sixth gap, or at one that the day has no room for.
pub fn gaps_within(readings: Size, pairs: [(u8, u8)]) -> Gaps {
  var gaps = no_gaps
  for (taken, missed) in pairs.filter(pair => pair.1 > 0) {
    run = Gap { start: u16.of(gaps.end() + taken) else break, length: missed }
    if run.end() > readings or gaps.missed() + missed == readings or gaps.count == 6 { break }
    gaps.add(run)
  }

  gaps
}
