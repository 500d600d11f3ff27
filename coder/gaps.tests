test "runs that touch make one gap" {
  var gaps = no_gaps
  for (start, length) in [(0, 2), (2, 1), (4, 10)] {
    gaps.add(Gap { start: u16(start), length: u16(length) })
  }

  expect gaps.list() == [Gap { start: 0, length: 3 }, Gap { start: 4, length: 10 }]
  expect gaps.missed() == 13 and gaps.end() == 14
}

test "gaps agree with a plain list of which times were missed" (is_missed: [Bool; 24]) {
  var gaps = no_gaps, model = List<Bool>()
  for time, wanted in is_missed {
    runs = (model + [wanted]).chunks_by(flag => flag).count(run => run[0])
    run = Gap { start: u16(time), length: 1 }
    if runs > 6 { expect gaps.add(run) fails TooManyGaps {} } else if wanted { gaps.add(run) }
    model.push(wanted and runs <= 6)

    expect List.filled_by(model.size, at => gaps.has(at)) == model and not gaps.has(model.size)
    expect gaps.count == min(runs, 6) and gaps.missed() == model.count(flag => flag)
  }
}
