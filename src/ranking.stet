// Ranks the sections by how often tracking goes wrong in them.
import ./section { Outcome, Section }
import ./units { Meters }

// `section` is its index. `passages` counts its entries, apart from those that the recording cut
// off. A `median_lag` that's far from zero suggests a wrong position or speed in the input.
pub data Tally {
  section: Size,
  passages: Size,
  faults: Size,
  counts: Map<Outcome, Int>,
  median_lag: Meters?,
}

pub const fault_kinds: List<Outcome> = [:slipped, :merged, :split, :vanished, :appeared]

fn Tally.new(index: Size, section: Section) -> Tally {
  var counts = Map.of(Outcome.all, outcome => (outcome, 0))
  for finding in section.findings { counts.increment(finding.outcome) }
  faults = fault_kinds.sum(outcome => counts[outcome])

  var lags = section.findings.filter_map(finding => finding.lag)
  lags.sort_by_int(lag => lag.units)
  median_lag = lags.get(lags.size / 2)
  Tally { section: index, passages: counts[:matched] + faults, faults, counts, median_lag }
}

// Compares the two rates of faults exactly. A section that nothing passed has a rate of zero.
fn Tally.is_worse_than(self, other: Tally) -> Bool {
  i128(@faults) * max(other.passages, 1) > i128(other.faults) * max(@passages, 1)
}

// Returns the worst section first. Sections with the same rate stay in the line's order.
pub fn rank(sections: [Section]) -> List<Tally> {
  var tallies = List.filled_by(sections.size, index => Tally.new(index, sections[index]))
  tallies.sort_with((a, b) => a.is_worse_than(b))
  tallies
}
