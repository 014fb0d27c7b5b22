// Ranks the sections by how often tracking goes wrong in them.
import cores
import ./median { Lags }
import ./section { Outcome, Piece, Section }
import ./units { Meters }

// `section` is its index. `passages` counts its entries, apart from those that the recording cut
// off. A `median_lag` that's far from zero suggests a wrong position or speed in the input.
pub data Tally { section: Size, passages: Size, faults: Size, counts: Counts, median_lag: Meters? }

pub const fault_kinds: List<Outcome> = [:slipped, :merged, :split, :vanished, :appeared]

// The number of entries with each outcome, by its position in Outcome.all.
pub type Counts = [Int; Outcome.all.size]

fn Tally.new(section: Size, counts: Counts, median_lag: Meters?) -> Tally {
  faults = fault_kinds.sum(outcome => counts[Int(outcome)])
  Tally { section, passages: counts[Int(Outcome.matched)] + faults, faults, counts, median_lag }
}

// What has been found in some of a section's pieces.
type Subtotal { counts: Counts = [0; Outcome.all.size], lags: Lags = Lags.new([]) }

simd fn Subtotal.of(section: Section, piece: Piece) -> Subtotal {
  findings = section.examine(piece)
  lags = findings.alignment.lags

  // Every pairing is first taken for a pair, since nearly all of them are.
  var counts: Counts = [0; Outcome.all.size], pairings: Size = 0
  slips = lags.count(lag => section.exceeds_tolerance(lag))
  counts[Int(Outcome.slipped)] = slips
  counts[Int(Outcome.matched)] = lags.size - slips
  for span in findings.alignment.spans {
    if span.move is :merge | :split { counts[Int(section.pair_outcome(lags[pairings]))] -= 1 }
    if section.fault_outcome(findings, span) is some(outcome) { counts[Int(outcome)] += 1 }
    pairings += span.pairings()
  }

  Subtotal { counts, lags: Lags.new(lags) }
}

// Adds up subtotals that come in order. `open` is for the section after those in `tallies`.
type Ledger { tallies: List<Tally> = [], open: Subtotal = Subtotal {} }

fn Ledger.add(edit self, section: Size, subtotal: Subtotal) {
  if section > @tallies.size { @close_section() }
  for at, count in subtotal.counts { @open.counts[at] += count }
  @open.lags.add(subtotal.lags)
}

fn Ledger.close_section(edit self) {
  Subtotal { counts, lags } = replace(edit @open, Subtotal {})
  @tallies.push(Tally.new(@tallies.size, counts, lags.median().map(lag => Meters.units(lag))))
}

// Returns a tally for each section, in the line's order.
pub fn tally_sections(sections: [Section], pieces: [Piece]) -> List<Tally> {
  var ledger = cores.fold(
    pieces,
    :in_order,
    Ledger {},
    piece => (piece.section, Subtotal.of(sections[piece.section], piece)),
    (edit ledger, take found) => ledger.add(found.0, found.1),
  )

  ledger.close_section()
  take ledger.tallies
}

// Compares the two rates of faults exactly. A section that nothing passed has a rate of zero.
fn Tally.is_worse_than(self, other: Tally) -> Bool {
  i128(@faults) * max(other.passages, 1) > i128(other.faults) * max(@passages, 1)
}

// Returns the worst section first. Sections with the same rate stay in the line's order.
pub fn rank(take tallies: List<Tally>) -> List<Tally> {
  tallies.sort_with((a, b) => a.is_worse_than(b))
  tallies
}
