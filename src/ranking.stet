// Ranks the sections by how often tracking goes wrong in them.
import ./tallies { Tally }

// Returns the worst section first. Sections with the same rate stay in the line's order.
pub fn rank(take tallies: List<Tally>) -> List<Tally> {
  claim is_permutation(result, old tallies)

  // No section is below one where tracking goes wrong less often.
  claim every low in 0..result.size {
    every high in 0..low { not fails_more_often(result[low], result[high]) }
  }

  claim keeps_ties(result, old tallies, (a, b) => fails_more_often(a, b))

  prove is_strict_weak_order(tallies, (a, b) => is_worse(a, b))

  tallies.sort_with((a, b) => is_worse(a, b))
  tallies
}

// Whether a's share of faults is the greater. A section that nothing passed has a share of zero.
spec fn fails_more_often(a: Tally, b: Tally) -> Bool {
  if a.passages == 0 { return false }
  if b.passages == 0 { return a.faults > 0 }
  a.faults * b.passages > b.faults * a.passages
}

fn is_worse(tally: Tally, other: Tally) -> Bool {
  claim result == fails_more_often(tally, other)

  i128(tally.faults) * max(other.passages, 1) > i128(other.faults) * max(tally.passages, 1)
}
