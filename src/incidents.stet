// Picks out what a piece's alignment means for journeys. That's little, since most bags just go
// from one shadow to the next.
part proofs/incidents

import ./alignment { Alignment, Span, arrivals_before, departures_before }
import ./crowding { CrowdedArrivals, is_crowded_loss }
import ./pairing { Move, length_weight }
import ./pieces { cover, end_of }
import ./section { Findings, Outcome, Piece, Section }
import ./waypoints { Waypoint, first_cell }

// An entry that isn't a plain match, with the first departure and the first arrival that it uses.
// Those between two incidents are matched in order.
//
// The bags in a shadow have *seats*, which count from 0 at its front. In a merge or a split,
// `front_seats` is the number of bags in the first of the two shadows. Only tracking.stet knows
// that.
//
// A departure that never arrives `is_crowded_loss` if a shadow was seen where it was due. A pair
// `has_strayed` if its arrival isn't there, and then it has slipped too. An entry `is_disturbed` if
// a missed transfer was aimed at it, and then even a match is an incident. A merge or a split never
// needs to be, since its own doubt comes first.
pub data Incident {
  departure: u32,
  arrival: u32,
  move: Move,
  outcome: Outcome,
  front_seats: u32 = 1,
  is_crowded_loss: Bool = false,
  has_strayed: Bool = false,
  is_disturbed: Bool = false,
}

pub spec fn Incident.departure_end(self) -> Int { @departure + @move.departures }

pub spec fn Incident.arrival_end(self) -> Int { @arrival + @move.arrivals }

// Its outcome is its move's, and so it raises the doubt that the move should.
pub spec fn Incident.has_right_outcome(self) -> Bool {
  match @move {
    :pair => @outcome is :matched | :slipped
    :merge => @outcome is :merged
    :split => @outcome is :split
    :vanish => @outcome is :vanished | :still_on_belt | :diverted
    :appear => @outcome is :appeared | :already_on_belt | :joined
  }
}

// A cell of a section's table.
pub spec data Cell { departure: Int, arrival: Int }

pub spec fn cell_of(waypoint: Waypoint) -> Cell {
  Cell { departure: waypoint.departure, arrival: waypoint.arrival }
}

// Where the first `count` incidents end, if they come after `start`.
pub spec fn cell_after(incidents: [Incident], count: Int, start: Cell) -> Cell {
  if not 0 < count <= incidents.size { return start }

  last = incidents[count - 1]
  Cell { departure: last.departure_end(), arrival: last.arrival_end() }
}

// Plain matches lead from this cell to that one.
pub spec fn Cell.is_matched_up_to(self, departure: Int, arrival: Int) -> Bool {
  departure - @departure == arrival - @arrival and departure >= @departure
}

// The incidents, with plain matches between them, lead from `start` to `end`.
pub spec fn link(incidents: [Incident], start: Cell, end: Cell) -> Bool {
  cell_after(incidents, incidents.size, start).is_matched_up_to(end.departure, end.arrival)
    and every k in 0..incidents.size {
      cell_after(incidents, k, start).is_matched_up_to(incidents[k].departure, incidents[k].arrival)
        and incidents[k].has_right_outcome()
        and incidents[k].front_seats == 1
    }
}

pub spec fn has_incident(incidents: [Incident], move: Move, departure: Int, arrival: Int) -> Bool {
  any k in 0..incidents.size {
    incidents[k].move == move
      and incidents[k].departure == departure
      and incidents[k].arrival == arrival
  }
}

// Each merge, split and unmatched entry among a piece's spans is one of the incidents.
pub spec fn include_faults(incidents: [Incident], piece: Piece, spans: [Span]) -> Bool {
  every span in spans {
    span.move is :pair
      or has_incident(
        incidents,
        span.move,
        piece.start.departure + span.departure,
        piece.start.arrival + span.arrival,
      )
  }
}

// Of the departures that never arrive, just those with a shadow where they were due are crowded.
// One divert accounts for such a departure, and a second disturbs it.
pub spec fn mark_losses(incidents: [Incident], section: Section) -> Bool {
  every k in 0..incidents.size {
    if incidents[k].move is :vanish {
      diverts = section.diverts_at(incidents[k].departure)
      incidents[k].is_crowded_loss == section.has_shadow_where_due(incidents[k].departure)
        and (incidents[k].outcome is :diverted) == (diverts > 0)
        and not incidents[k].has_strayed
        and incidents[k].is_disturbed == (diverts > 1)
    }
  }
}

// `part_lengths` has, for each merge or split, the full lengths of its two shadows in millimeters.
pub data Incidents {
  entries: List<Incident> = [],
  part_lengths: List<[Int; 2]> = [],
  crowded: CrowdedArrivals = CrowdedArrivals.new(),
}

// Joins what was found in each of the pieces that cover a section.
pub fn Incidents.join(
  take found: List<Incidents>,
  _pieces: [Piece],
  _section: Section,
) -> Incidents {
  proved require cover(_pieces, _section), found.size == _pieces.size
  proved require every k in 0..found.size {
    link(found[k].entries, cell_of(_pieces[k].start), cell_of(_pieces[k].end))
      and mark_losses(found[k].entries, _section)
  }

  claim link(result.entries, cell_of(first_cell), cell_of(_section.last_cell()))
  claim every k in 0.._pieces.size { are_among((old found)[k].entries, result.entries) }
  claim mark_losses(result.entries, _section)

  var joined = Incidents {}
  for _done, later in take found {
    invariant link(joined.entries, cell_of(first_cell), cell_of(end_of(_pieces, _done, first_cell)))
    invariant every k in 0.._done { are_among((old found)[k].entries, joined.entries) }

    joined.append(later)
  }

  joined
}

fn Incidents.append(edit self, later: Incidents) {
  claim @entries == old @entries + later.entries

  @entries.extend(later.entries)
  @part_lengths.extend(later.part_lengths)
  @crowded.append(later.crowded)
}

pub fn Incidents.of(section: Section, piece: Piece) -> Incidents {
  proved require section.remembers(first_cell)
  claim link(result.entries, cell_of(piece.start), cell_of(piece.end))
  claim section.examine(piece) returns _
  claim include_faults(result.entries, piece, section.examine(piece).alignment.spans)
  claim mark_losses(result.entries, section)

  findings = section.examine(piece)
  spans = findings.alignment.spans
  var incidents = Incidents { crowded: CrowdedArrivals.stuck_in(section, piece, findings) }
  var pairings: Size = 0
  var suspect = next_suspect(section, findings.alignment, 0)
  for _done, span in spans {
    invariant suspect >= pairings
    invariant link(
      incidents.entries,
      cell_of(piece.start),
      cell_in(piece, departures_before(spans, _done), arrivals_before(spans, _done)),
    )

    invariant include_faults(incidents.entries, piece, spans[.._done])
    invariant mark_losses(incidents.entries, section)

    if section.fault_outcome(piece, findings, span) is some(outcome) {
      incidents.add_fault(section, piece, findings, span, outcome)
      match span.move {
        :merge | :split => incidents.part_lengths.push(part_lengths(section, piece, findings, span))
        :vanish => incidents.crowded.add_where_due(section, piece, findings, span)
        :pair | :appear => {}
      }
    }

    prove include_faults(incidents.entries, piece, spans[.._done + 1])
    while suspect < pairings + span.pairings() {
      spec matched = min(suspect - pairings, span.count)

      invariant link(
        incidents.entries,
        cell_of(piece.start),
        if span.move is :pair {
          cell_in(piece, span.departure + matched, span.arrival + matched)
        } else {
          cell_in(piece, span.departure_end(), span.arrival_end())
        },
      )

      if span.move is :pair {
        incidents.add_pair(
          section,
          piece,
          findings,
          span.departure + suspect - pairings,
          span.arrival + suspect - pairings,
        )
      }

      suspect = next_suspect(section, findings.alignment, suspect + 1)
    }

    pairings += span.pairings()
  }

  incidents
}

// Returns the first pairing from `first` on that may have slipped, changed its length or been
// disturbed, or the number of pairings if none may. A change of length would show in its cost.
simd fn next_suspect(section: Section, alignment: Alignment, first: Size) -> Size {
  claim result >= first

  if not section.aims.list.is_empty() { return first }

  (lags, costs) = (alignment.lags[first..], alignment.costs[first..alignment.lags.size])
  for at in 0..lags.size {
    if section.exceeds_tolerance(lags[at]) | (costs[at] > section.tolerance *% length_weight) {
      return first + at
    }
  }

  alignment.lags.size
}

// `departure` and `arrival` count from the piece's start.
fn Incidents.add_pair(
  edit self,
  section: Section,
  piece: Piece,
  findings: Findings,
  departure: Size,
  arrival: Size,
) {
  proved require section.remembers(first_cell)
  claim @entries == old @entries
    or adds_one(old @entries, @entries, :pair, :slipped, cell_in(piece, departure, arrival))
    or adds_one(old @entries, @entries, :pair, :matched, cell_in(piece, departure, arrival))

  (left, came) = (findings.departures.at(departure), findings.arrivals.at(arrival))
  (due, seen) =
    (section.where_due(piece, findings, departure), section.where_seen(piece, findings, arrival))
  pair = Incident {
    departure: u32(piece.start.departure + departure),
    arrival: u32(piece.start.arrival + arrival),
    move: :pair,
    outcome: section.pair_outcome(i32(came.position - left.position)),
    has_strayed: not seen.is_near(due, section.tolerance),
    is_disturbed: section.is_aimed_at(:divert, piece.start.departure + departure)
      or section.is_aimed_at(:feed, piece.start.arrival + arrival),
  }

  if pair.outcome is :slipped or pair.is_disturbed { @entries.push(pair) }
  @crowded.add_if_resized(section, left, came, pair.arrival)
}

inline fn Incidents.add_fault(
  edit self,
  section: Section,
  piece: Piece,
  findings: Findings,
  span: Span,
  outcome: Outcome,
) {
  proved require section.remembers(first_cell)
  proved require section.has_shadows(piece, findings.departures, findings.arrivals)
  proved require (outcome is :diverted)
    == (span.move is :vanish and section.diverts_at(piece.start.departure + span.departure) > 0)
  claim if mark_losses(old @entries, section) { mark_losses(@entries, section) }
  claim adds_one(
    old @entries,
    @entries,
    span.move,
    outcome,
    cell_in(piece, span.departure, span.arrival),
  )

  (departure, arrival) =
    (piece.start.departure + span.departure, piece.start.arrival + span.arrival)
  @entries.push(Incident {
    departure: u32(departure),
    arrival: u32(arrival),
    move: span.move,
    outcome,
    is_crowded_loss: span.move is :vanish
      and is_crowded_loss(section, piece, findings, span.departure),

    // The first transfer accounts for the shadow, so any other is missed.
    is_disturbed: (span.move is :vanish and section.aims.count(:divert, departure) > 1)
      or (span.move is :appear and section.aims.count(:feed, arrival) > 1),
  })
}

// Returns the full lengths of the two shadows that merge, or that one splits into.
fn part_lengths(section: Section, piece: Piece, findings: Findings, span: Span) -> [Int; 2] {
  proved require section.remembers(first_cell)

  if span.move is :merge {
    [
      section.where_due(piece, findings, span.departure).length(),
      section.where_due(piece, findings, span.departure + 1).length(),
    ]
  } else {
    [
      section.where_seen(piece, findings, span.arrival).length(),
      section.where_seen(piece, findings, span.arrival + 1).length(),
    ]
  }
}
