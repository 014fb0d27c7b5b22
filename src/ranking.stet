// Ranks the sections by how often tracking goes wrong in them.
import cores
import parallel
import ./bulk_input { BulkReader }
import ./conveyor { Conveyor }
import ./median { Lags }
import ./pieces { pieces_after, usual_spacing }
import ./section { Outcome, Piece, Section, Settings, sections_of }
import ./units { Meters }
import ./waypoints { Waypoint, first_cell }

// `section` is its index. `passages` counts its entries, apart from those that the recording cut
// off. A `median_lag` that's far from zero suggests a wrong position or speed in the input.
pub type Tally {
  pub readonly section: Size,
  pub readonly passages: Size,
  pub readonly faults: Size,
  pub readonly counts: Counts,
  pub readonly median_lag: Meters?,
}
  claim @faults
    == count_of(@counts, :slipped)
      + count_of(@counts, :merged)
      + count_of(@counts, :split)
      + count_of(@counts, :vanished)
      + count_of(@counts, :appeared)
  claim @passages == count_of(@counts, :matched) + @faults

pub const fault_kinds: List<Outcome> = [:slipped, :merged, :split, :vanished, :appeared]

// The number of entries with each outcome, by its position in Outcome.all.
pub type Counts = [Size; Outcome.all.size]

spec fn count_of(counts: Counts, outcome: Outcome) -> Int { counts[Int(outcome)] }

fn Tally.new(section: Size, counts: Counts, median_lag: Meters?) -> Tally {
  faults = fault_kinds.sum(outcome => counts[Int(outcome)])
  Tally { section, passages: counts[Int(Outcome.matched)] + faults, faults, counts, median_lag }
}

// What has been found in some of a section's pieces. An unmatched entry's outcome depends on when
// the recording starts and ends, which may not be known yet. So `counts` leaves those out, and the
// lists have where each one's tail was due or its front arrived.
type Subtotal {
  counts: Counts = [0; Outcome.all.size],
  lags: Lags = Lags.new([]),
  lost_tails: List<Int> = [],
  new_fronts: List<Int> = [],
}

simd fn Subtotal.of(section: Section, piece: Piece) -> Subtotal {
  findings = section.examine(piece)
  lags = findings.alignment.lags

  // Every pairing is first taken for a pair, since nearly all of them are.
  var subtotal = Subtotal { lags: Lags.new(lags) }, pairings: Size = 0
  slips = lags.count(lag => section.exceeds_tolerance(lag))
  subtotal.counts[Int(Outcome.slipped)] = slips
  subtotal.counts[Int(Outcome.matched)] = lags.size - slips
  for span in findings.alignment.spans {
    match span.move {
      :pair => {}
      :merge | :split => {
        subtotal.counts[Int(section.pair_outcome(lags[pairings]))] -= 1
        subtotal.counts[Int(if span.move is :merge { Outcome.merged } else { Outcome.split })] += 1
      }
      :vanish => subtotal.lost_tails.push(findings.departures.at(span.departure).tail())
      :appear => subtotal.new_fronts.push(findings.arrivals.positions[span.arrival])
    }

    pairings += span.pairings()
  }

  subtotal
}

fn Subtotal.add(edit self, more: Subtotal) {
  for at, count in more.counts { @counts[at] += count }
  @lags.add(more.lags)
  @lost_tails.extend(more.lost_tails)
  @new_fronts.extend(more.new_fronts)
}

fn Subtotal.into_tally(take self, section: Section) -> Tally {
  for tail in @lost_tails { @counts[Int(section.vanish_outcome(tail))] += 1 }
  for front in @new_fronts { @counts[Int(section.appear_outcome(front))] += 1 }
  Tally.new(section.index, @counts, @lags.median().map(lag => Meters.units(lag)))
}

// A section's table has been tallied up to `reached`. `pending` departures were left over then.
type Progress {
  reached: Waypoint = first_cell,
  pending: Size = 0,
  subtotal: Subtotal = Subtotal {},
}

// Returns a tally for each section, in the line's order.
pub fn tally_sections(
  conveyor: Conveyor,
  settings: Settings,
  spacing: Size = usual_spacing,
) -> List<Tally> {
  Tallier.new(settings, spacing).finish(conveyor)
}

// Does the same while the events are read, so that few of them have to be kept. The conveyor that
// it returns has forgotten most of them.
pub fn tally_while_reading<E: Copy>(
  take reader: BulkReader,
  read_at: concurrent fn(Int, edit [u8]) -> Int fails E,
  settings: Settings,
  spacing: Size = usual_spacing,
) -> (Conveyor, List<Tally>) {
  var conveyor = reader.empty_conveyor(), tallier = Tallier.new(settings, spacing)
  while not reader.is_done() {
    reader.read_round(edit conveyor, read_at)
    tallier.catch_up(edit conveyor)
  }

  tallies = tallier.finish(conveyor)
  (conveyor, tallies)
}

type Tallier { settings: Settings, spacing: Size, sections: List<Progress> }

fn Tallier.new(settings: Settings, spacing: Size) -> Tallier {
  Tallier { settings, spacing, sections: [] }
}

// Tallies what no later event can change, and has the logs forget the events that it's done with.
fn Tallier.catch_up(edit self, edit conveyor: Conveyor) {
  @advance(sections_of(conveyor, @settings), is_complete: false)
  for place, edit sensor in conveyor.sensors {
    departures_done = @sections.get(place)?.reached.departure else sensor.events.size
    arrivals_done = @sections.get(place - 1)?.reached.arrival else sensor.events.size

    // A shadow's gap is measured from the event before it.
    sensor.forget_before(min(departures_done, arrivals_done) - 1)
  }
}

fn Tallier.finish(take self, conveyor: Conveyor) -> List<Tally> {
  sections = sections_of(conveyor, @settings)
  @advance(sections, is_complete: true)
  var tallies = List<Tally>()
  for index, progress in take @sections {
    tallies.push(progress.subtotal.into_tally(sections[index]))
  }

  tallies
}

fn Tallier.advance(edit self, sections: [Section], is_complete: Bool) {
  @sections.grow_to(sections.size, Progress {})

  // A section that had no waypoints isn't searched again until it's twice as long.
  due = sections.filter(section => {
    progress = @sections[section.index]
    is_complete or section.from.events.size - progress.reached.departure >= 2 * progress.pending
  })

  pieces = parallel
    .map(
      due,
      section => pieces_after(section, @sections[section.index].reached, @spacing, is_complete),
    )
    .flatten()
  @sections = cores.fold(
    pieces,
    :any_order,
    @sections.take(),
    piece => (piece.section, Subtotal.of(sections[piece.section], piece)),
    (edit progress, take found) => progress[found.0].subtotal.add(found.1),
  )

  for piece in pieces { @sections[piece.section].reached = piece.end }
  for section in due {
    edit progress = @sections[section.index]
    progress.pending = section.from.events.size - progress.reached.departure
  }
}

// Whether a's share of faults is the greater. A section that nothing passed has a share of zero.
spec fn fails_more_often(a: Tally, b: Tally) -> Bool {
  if a.passages == 0 { return false }
  if b.passages == 0 { return a.faults > 0 }
  a.faults * b.passages > b.faults * a.passages
}

proof fn rates_are_ordered(a: Tally, b: Tally, c: Tally) {
  require fails_more_often(a, c)
  claim fails_more_often(a, b) or fails_more_often(b, c)
}

fn Tally.is_worse_than(self, other: Tally) -> Bool {
  claim result == fails_more_often(self, other)

  i128(@faults) * max(other.passages, 1) > i128(other.faults) * max(@passages, 1)
}

// Returns the worst section first. Sections with the same rate stay in the line's order.
pub fn rank(take tallies: List<Tally>) -> List<Tally> {
  claim is_permutation(result, old tallies)

  // No section is below one where tracking goes wrong less often.
  claim every low in 0..result.size {
    every high in 0..low { not fails_more_often(result[low], result[high]) }
  }

  claim keeps_ties(result, old tallies, (a, b) => fails_more_often(a, b))

  prove is_strict_weak_order(tallies, (a, b) => a.is_worse_than(b)) by {
    prove every a in tallies {
      every b in tallies {
        every c in tallies {
          not fails_more_often(a, c) or fails_more_often(a, b) or fails_more_often(b, c)
        }
      }
    } by {
      rates_are_ordered(a, b, c)
    }
  }

  tallies.sort_with((a, b) => a.is_worse_than(b))
  tallies
}
