import ./scenes { scene, two_sensors, usual }

fn tallies_of(line: [List<Outcome>]) -> List<Tally> {
  List.filled_by(line.size, at => {
    var counts: Counts = [0; Outcome.all.size]
    for outcome in line[at] { counts[Int(outcome)] += 1 }
    Tally.new(at, counts, 0, none)
  })
}

fn fault_rate(outcomes: [Outcome]) -> F64 {
  seen = outcomes.filter(outcome => outcome is not :already_on_belt | :still_on_belt)
  if seen.is_empty() {
    0.0
  } else {
    F64(seen.count(outcome => outcome is not :matched | :diverted | :joined)) / F64(seen.size)
  }
}

test "each section is ranked once, by its rate and then by its place" (line: List<List<Outcome>>) {
  order = rank(tallies_of(line)).map(tally => Int(tally.section))
  expect order == List.filled_by(line.size, at => Int(at)).sorted_by(at => -fault_rate(line[at]))
}

test "a quiet section that often fails ranks above a busy one with more faults" {
  busy = List.filled(97, Outcome.matched) + List.filled(3, Outcome.slipped)
  tallies = rank(tallies_of([[], busy, [:matched, :vanished, :still_on_belt]]))
  expect tallies.map(tally => (tally.section, tally.faults, tally.passages))
    == [(2, 1, 2), (1, 3, 100), (0, 0, 0)]
}

test "the median lag ignores an outlier, and bags that didn't arrive" {
  conveyor = scene(two_sensors, "A,0,1 A,20,21 A,40,41 A,60,61 B,10.2,11.2 B,34,35 B,69.9,70.9")
  expect tally_sections(conveyor, usual)[0].median_lag == 0.2
}

test "a diverter that takes 30% of the bags doesn't make a section faulty" {
  events = List.filled_by(100, n => {
    "A,{3 * n},{3 * n}.7" + if n % 10 < 3 { "" } else { " B,{3 * n + 10},{3 * n + 10}.7" }
  })

  diverts = List.filled_by(100, n => n).filter(n => n % 10 < 3).map(n => "divert,4,{3 * n + 4}.3")
  rates = [none, diverts.join(" ")].map(transfers => {
    tally = tally_sections(scene(two_sensors, events.join(" "), transfers: transfers), usual)[0]
    (tally.faults, tally.passages)
  })

  expect rates == [(30, 100), (0, 100)]
}
