import ./section { Entry, Finding }

fn section_of(outcomes: [Outcome]) -> Section {
  entry = Entry { move: :pair, departure: 0, arrival: 0 }
  Section { findings: outcomes.map(outcome => Finding { entry, outcome, lag: none, cost: 0 }) }
}

fn fault_rate(outcomes: [Outcome]) -> F64 {
  seen = outcomes.filter(outcome => outcome is not :already_on_belt | :still_on_belt)
  if seen.is_empty() {
    0.0
  } else {
    F64(seen.count(outcome => outcome != :matched)) / F64(seen.size)
  }
}

test "each section is ranked once, by its rate and then by its place" (line: List<List<Outcome>>) {
  order = rank(line.map(outcomes => section_of(outcomes))).map(tally => Int(tally.section))
  expect order == List.filled_by(line.size, at => Int(at)).sorted_by(at => -fault_rate(line[at]))
}

test "a quiet section that often fails ranks above a busy one with more faults" {
  busy = section_of(List.filled(97, Outcome.matched) + List.filled(3, Outcome.slipped))
  quiet = section_of([:matched, :vanished, :still_on_belt])
  tallies = rank([section_of([]), busy, quiet])
  expect tallies.map(tally => (tally.section, tally.faults, tally.passages))
    == [(2, 1, 2), (1, 3, 100), (0, 0, 0)]
}

test "the median lag ignores an outlier, and bags that didn't arrive" {
  var section = section_of([:matched, :slipped, :vanished, :matched])
  for (at, millimeters) in [(0, 200), (1, 4000), (3, -100)] {
    section.findings[at].lag = Meters.units(millimeters)
  }

  expect rank([section])[0].median_lag == 0.2
}
