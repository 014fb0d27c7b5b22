import ./section { Outcome }
import ./tallies { Counts }

fn tallies_of(line: [List<Outcome>]) -> List<Tally> {
  List.filled_by(line.size, at => {
    var counts: Counts = [0; Outcome.all.size]
    for outcome in line[at] { counts[Int(outcome)] += 1 }
    Tally.new(at, counts, 0, none)
  })
}

fn fault_rate(outcomes: [Outcome]) -> F64 {
  seen = outcomes.filter(outcome => outcome is not :already_on_belt | :still_on_belt)
  if seen.is_empty() {
    0.0
  } else {
    F64(seen.count(outcome => outcome is not :matched | :diverted | :joined)) / F64(seen.size)
  }
}

test "each section is ranked once, by its rate and then by its place" (line: List<List<Outcome>>) {
  order = rank(tallies_of(line)).map(tally => Int(tally.section))
  expect order == List.filled_by(line.size, at => Int(at)).sorted_by(at => -fault_rate(line[at]))
}

test "a quiet section that often fails ranks above a busy one with more faults" {
  busy = List.filled(97, Outcome.matched) + List.filled(3, Outcome.slipped)
  tallies = rank(tallies_of([[], busy, [:matched, :vanished, :still_on_belt]]))
  expect tallies.map(tally => (tally.section, tally.faults, tally.passages))
    == [(2, 1, 2), (1, 3, 100), (0, 0, 0)]
}
