// Counts each section's outcomes, a piece at a time.
import parallel
import ./alignment { arrivals_before, departures_before, pairings_in }
import ./conveyor { Conveyor, are_whole }
import ./median { Lags }
import ./pieces { by_section, cover, divide_into_pieces, end_of, lead, usual_spacing }
import ./section { Outcome, Piece, Section, Settings, sections_of }
import ./stops { have_quiet_stops }
import ./units { Meters }
import ./waypoints { Waypoint, first_cell }

// `section` is its index. `passages` counts its entries, apart from those that the recording cut
// off, and its `missed` transfers. A `median_lag` that's far from zero suggests a wrong position or
// speed in the input.
pub type Tally {
  pub readonly section: Size,
  pub readonly passages: Size,
  pub readonly faults: Size,
  pub readonly counts: Counts,
  pub readonly missed: Size,
  pub readonly median_lag: Meters?,
}
  claim @faults
    == count_of(@counts, :slipped)
      + count_of(@counts, :merged)
      + count_of(@counts, :split)
      + count_of(@counts, :vanished)
      + count_of(@counts, :appeared)
      + @missed
  claim @passages
    == count_of(@counts, :matched)
      + count_of(@counts, :diverted)
      + count_of(@counts, :joined)
      + @faults

pub const fault_kinds: List<Outcome> = [:slipped, :merged, :split, :vanished, :appeared]
pub const planned_kinds: List<Outcome> = [:diverted, :joined]

// The number of entries with each outcome, by its position in Outcome.all.
pub type Counts = [Size; Outcome.all.size]

spec fn count_of(counts: Counts, outcome: Outcome) -> Int { counts[Int(outcome)] }

// The number of departures that entries with these outcomes use between them.
spec fn departures_in(counts: Counts) -> Int {
  count_of(counts, :matched)
    + count_of(counts, :slipped)
    + 2 * count_of(counts, :merged)
    + count_of(counts, :split)
    + count_of(counts, :vanished)
    + count_of(counts, :still_on_belt)
    + count_of(counts, :diverted)
}

spec fn arrivals_in(counts: Counts) -> Int {
  count_of(counts, :matched)
    + count_of(counts, :slipped)
    + count_of(counts, :merged)
    + 2 * count_of(counts, :split)
    + count_of(counts, :appeared)
    + count_of(counts, :already_on_belt)
    + count_of(counts, :joined)
}

// There's a tally for each section, whose entries add up to all of both sensors' events.
pub spec fn account_for(tallies: [Tally], conveyor: Conveyor) -> Bool {
  tallies.size == conveyor.sensors.size - 1 and every s in 0..tallies.size {
    tallies[s].section == s
      and departures_in(tallies[s].counts) == conveyor.sensors[s].events.size
      and arrivals_in(tallies[s].counts) == conveyor.sensors[s + 1].events.size
  }
}

pub spec fn Tally.accounts_for(self, section: Section) -> Bool {
  @section == section.index
    and departures_in(@counts) == section.from.events.size
    and arrivals_in(@counts) == section.to.events.size
}

pub fn Tally.new(section: Size, counts: Counts, missed: Size, median_lag: Meters?) -> Tally {
  faults = fault_kinds.sum(outcome => counts[Int(outcome)]) + missed
  planned = planned_kinds.sum(outcome => counts[Int(outcome)])
  passages = counts[Int(Outcome.matched)] + planned + faults
  Tally { section, passages, faults, counts, missed, median_lag }
}

// Returns a tally for each section, in the line's order.
pub fn tally_sections(
  conveyor: Conveyor,
  settings: Settings,
  spacing: Size = usual_spacing,
) -> List<Tally> {
  proved require are_whole(conveyor.sensors), have_quiet_stops(conveyor.sensors)
  claim account_for(result, conveyor)

  sections = sections_of(conveyor, settings)
  running = List.filled_by(sections.size, s => RunningTally.new(s))
  finish_tallies(running, sections, divide_into_pieces(sections, spacing))
}

// Adds the rest of each section's pieces to its running tally.
pub fn finish_tallies(
  take running: List<RunningTally>,
  sections: [Section],
  pieces: [List<Piece>],
) -> List<Tally> {
  proved require running.size == sections.size, are_remembered(pieces, sections)
  proved require every s in 0..sections.size {
    lead(pieces[s], running[s].section, running[s].reached, sections[s].last_cell())
      and cover(running[s].tallied + pieces[s], sections[s])
  }

  claim result.size == sections.size
  claim every s in 0..sections.size { result[s].accounts_for(sections[s]) }

  found = subtotals_of(sections, pieces)
  var tallies = List<Tally>()
  for s, section in sections {
    invariant tallies.size == s and every t in 0..s { tallies[t].accounts_for(sections[t]) }
    invariant every t in s..sections.size { identical(running[t], (old running)[t]) }

    running[s].add(pieces[s], found[s])
    tallies.push(running[s].tally(section))
  }

  tallies
}

// A section's table has been tallied up to `reached`.
pub type RunningTally {
  pub readonly section: Size,
  pub readonly reached: Waypoint = first_cell,
  pub readonly tallied: ProofOnly<List<Piece>> = proof_only([]),
  subtotal: Subtotal = Subtotal {},
}
  // Each piece was tallied once, and began where the one before it ended.
  claim lead(@tallied, @section, first_cell, @reached)
  claim @subtotal.departures() == @reached.departure and @subtotal.arrivals() == @reached.arrival

pub fn RunningTally.new(section: Size) -> RunningTally { RunningTally { section } }

// Adds the next pieces, and what was found in each.
pub fn RunningTally.add(edit self, pieces: [Piece], found: [Subtotal]) {
  proved require lead(pieces, @section, @reached, end_of(pieces, pieces.size, @reached))
  proved require are_subtotals_of(found, pieces)
  claim @section == old @section and @tallied == old @tallied + pieces
  claim @reached == end_of(pieces, pieces.size, old @reached)
  claim (old @reached).is_up_to(@reached)

  spec start = @reached
  var subtotal = replace(edit @subtotal, Subtotal {}), reached = @reached
  for k, piece in pieces {
    invariant reached == end_of(pieces, k, start) and start.is_up_to(reached)

    subtotal.add(found[k])
    reached = piece.end
  }

  (@subtotal, @reached) = (subtotal, reached)
  @tallied = proof_only(@tallied + pieces)
}

fn RunningTally.tally(self, section: Section) -> Tally {
  // A section is ranked on pieces that cover it.
  proved require cover(@tallied, section)
  claim result.accounts_for(section)

  @subtotal.tally(section)
}

// What has been found in some of a section's pieces. Unless a transfer accounts for it, an
// unmatched entry's outcome depends on when the recording starts and ends, which may not be known
// yet. So `counts` leaves those out, and the lists have where each one's tail was due or its front
// arrived.
pub type Subtotal {
  counts: Counts = [0; Outcome.all.size],
  lags: Lags = Lags.new([]),
  lost_tails: List<Int> = [],
  new_fronts: List<Int> = [],
}

spec fn Subtotal.departures(self) -> Int { departures_in(@counts) + @lost_tails.size }

spec fn Subtotal.arrivals(self) -> Int { arrivals_in(@counts) + @new_fronts.size }

pub spec fn are_subtotals_of(found: [Subtotal], pieces: [Piece]) -> Bool {
  found.size == pieces.size and every k in 0..pieces.size {
    found[k].departures() == pieces[k].rows() and found[k].arrivals() == pieces[k].columns()
  }
}

// `pieces` has a list for each section, whose sensors haven't forgotten those pieces' events.
pub spec fn are_remembered(pieces: [List<Piece>], sections: [Section]) -> Bool {
  pieces.size == sections.size and every s in 0..pieces.size {
    every piece in pieces[s] { piece.section == s and sections[s].remembers(piece.start) }
  }
}

// Aligns and counts the pieces, on all cores.
pub fn subtotals_of(sections: [Section], pieces: [List<Piece>]) -> List<List<Subtotal>> {
  proved require are_remembered(pieces, sections)
  claim result.size == pieces.size
  claim every s in 0..pieces.size { are_subtotals_of(result[s], pieces[s]) }

  prove every piece in pieces.flat_map(own => own) {
    piece.section < sections.size and sections[piece.section].remembers(piece.start)
  }

  by_section(
    parallel.map(pieces.flatten(), piece => Subtotal.of(sections[piece.section], piece)),
    pieces,
  )
}

simd fn Subtotal.of(section: Section, piece: Piece) -> Subtotal {
  proved require section.remembers(piece.start)
  claim result.departures() == piece.rows() and result.arrivals() == piece.columns()

  findings = section.examine(piece)
  lags = findings.alignment.lags

  // Every pairing is first taken for a pair, since nearly all of them are.
  var subtotal = Subtotal { lags: Lags.new(lags) }, pairings: Size = 0
  slips = lags.count(lag => section.exceeds_tolerance(lag))
  subtotal.counts[Int(Outcome.slipped)] = slips
  subtotal.counts[Int(Outcome.matched)] = lags.size - slips
  spans = findings.alignment.spans
  for _done, span in spans {
    invariant pairings == pairings_in(spans[.._done])
    invariant subtotal.departures() == departures_before(spans, _done) + lags.size - pairings
    invariant subtotal.arrivals() == arrivals_before(spans, _done) + lags.size - pairings

    match span.move {
      :pair => {}
      :merge | :split => {
        subtotal.counts[Int(section.pair_outcome(lags[pairings]))] -= 1
        subtotal.counts[Int(if span.move is :merge { Outcome.merged } else { Outcome.split })] += 1
      }
      :vanish if section.is_aimed_at(:divert, piece.start.departure + span.departure) => {
        subtotal.counts[Int(Outcome.diverted)] += 1
      }
      :appear if section.is_aimed_at(:feed, piece.start.arrival + span.arrival) => {
        subtotal.counts[Int(Outcome.joined)] += 1
      }
      :vanish => subtotal.lost_tails.push(section.where_due(piece, findings, span.departure).tail)
      :appear => subtotal.new_fronts.push(findings.arrivals.positions[span.arrival])
    }

    pairings += span.pairings()
  }

  subtotal
}

fn Subtotal.add(edit self, more: Subtotal) {
  claim @departures() == (old self).departures() + more.departures()
  claim @arrivals() == (old self).arrivals() + more.arrivals()

  for at, count in more.counts { @counts[at] += count }
  @lags.add(more.lags)
  @lost_tails.extend(more.lost_tails)
  @new_fronts.extend(more.new_fronts)
}

fn Subtotal.tally(self, section: Section) -> Tally {
  claim result.section == section.index
  claim departures_in(result.counts) == @departures()
  claim arrivals_in(result.counts) == @arrivals()

  var counts = copy @counts
  for _done, tail in @lost_tails {
    invariant departures_in(counts) == departures_in(@counts) + _done

    counts[Int(section.ends.vanish_outcome(tail))] += 1
  }

  for _done, front in @new_fronts {
    invariant arrivals_in(counts) == arrivals_in(@counts) + _done

    counts[Int(section.ends.appear_outcome(front))] += 1
  }

  // Each diverted or joined shadow takes one transfer, and the rest that could be seen are missed.
  seen = section.aims.list.count(aim => not section.is_unseen(aim))
  missed = seen - planned_kinds.sum(outcome => counts[Int(outcome)])
  Tally.new(section.index, counts, missed, @lags.median().map(lag => Meters.units(lag)))
}
