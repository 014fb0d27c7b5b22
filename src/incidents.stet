// Picks out what a piece's alignment means for journeys. That's little, since most bags just go
// from one shadow to the next.
part proofs/incidents

import ./alignment { Alignment, Span, arrivals_before, departures_before }
import ./conveyor { Sensor }
import ./pairing { Move, length_weight, longest_length }
import ./pieces { cover, end_of }
import ./section { Findings, Outcome, Piece, Section, last_reaches_farthest }
import ./shadows { Extent, uncapped }
import ./waypoints { Waypoint, first_cell }

// An entry that isn't a plain match, with the first departure and the first arrival that it uses.
// Those between two incidents are matched in order.
//
// The bags in a shadow have *seats*, which count from 0 at its front. In a merge or a split,
// `front_seats` is the number of bags in the first of the two shadows. Only tracking.stet knows
// that.
//
// A departure that never arrives `is_hidden` if a shadow was seen where it was due. A pair
// `has_strayed` if its arrival isn't there, and then it has slipped too. An entry `is_disturbed` if
// a missed transfer was aimed at it, and then even a match is an incident. A merge or a split never
// needs to be, since its own doubt comes first.
pub data Incident {
  departure: u32,
  arrival: u32,
  move: Move,
  outcome: Outcome,
  front_seats: u32 = 1,
  is_hidden: Bool = false,
  has_strayed: Bool = false,
  is_disturbed: Bool = false,
}

pub spec fn Incident.departure_end(self) -> Int { @departure + @move.departures }

pub spec fn Incident.arrival_end(self) -> Int { @arrival + @move.arrivals }

// Its outcome is its move's, and so it raises the doubt that the move should.
pub spec fn Incident.has_right_outcome(self) -> Bool {
  match @move {
    :pair => @outcome is :matched | :slipped
    :merge => @outcome is :merged
    :split => @outcome is :split
    :vanish => @outcome is :vanished | :still_on_belt | :diverted
    :appear => @outcome is :appeared | :already_on_belt | :joined
  }
}

// A cell of a section's table.
pub spec data Cell { departure: Int, arrival: Int }

pub spec fn cell_of(waypoint: Waypoint) -> Cell {
  Cell { departure: waypoint.departure, arrival: waypoint.arrival }
}

// Where the first `count` incidents end, if they come after `start`.
pub spec fn cell_after(incidents: [Incident], count: Int, start: Cell) -> Cell {
  if not 0 < count <= incidents.size { return start }

  last = incidents[count - 1]
  Cell { departure: last.departure_end(), arrival: last.arrival_end() }
}

// Plain matches lead from this cell to that one.
pub spec fn Cell.is_matched_up_to(self, departure: Int, arrival: Int) -> Bool {
  departure - @departure == arrival - @arrival and departure >= @departure
}

// The incidents, with plain matches between them, lead from `start` to `end`.
pub spec fn link(incidents: [Incident], start: Cell, end: Cell) -> Bool {
  cell_after(incidents, incidents.size, start).is_matched_up_to(end.departure, end.arrival)
    and every k in 0..incidents.size {
      cell_after(incidents, k, start).is_matched_up_to(incidents[k].departure, incidents[k].arrival)
        and incidents[k].has_right_outcome()
        and incidents[k].front_seats == 1
    }
}

pub spec fn has_incident(incidents: [Incident], move: Move, departure: Int, arrival: Int) -> Bool {
  any k in 0..incidents.size {
    incidents[k].move == move
      and incidents[k].departure == departure
      and incidents[k].arrival == arrival
  }
}

// Each merge, split and unmatched entry among a piece's spans is one of the incidents.
pub spec fn include_faults(incidents: [Incident], piece: Piece, spans: [Span]) -> Bool {
  every span in spans {
    span.move is :pair
      or has_incident(
        incidents,
        span.move,
        piece.start.departure + span.departure,
        piece.start.arrival + span.arrival,
      )
  }
}

// Of the departures that never arrive, just those with a shadow where they were due are hidden. One
// divert accounts for such a departure, and a second disturbs it.
pub spec fn mark_losses(incidents: [Incident], section: Section) -> Bool {
  every k in 0..incidents.size {
    if incidents[k].move is :vanish {
      diverts = section.diverts_at(incidents[k].departure)
      incidents[k].is_hidden == section.has_shadow_where_due(incidents[k].departure)
        and (incidents[k].outcome is :diverted) == (diverts > 0)
        and not incidents[k].has_strayed
        and incidents[k].is_disturbed == (diverts > 1)
    }
  }
}

// The arrivals in `first..end`.
pub data Range { first: u32, end: u32 }

// `part_lengths` has, for each merge or split, the full lengths of its two shadows in millimeters.
//
// A pair may hide a bag if its length changed by more than the tolerance, as it does when an unseen
// bag joins or leaves it, and a stuck beam's shadow may hide anything. Those arrivals are
// `odd_sized`. And two bags that ride side by side cast the shadow of one, which looks the same as
// if the other had vanished. So `hiding_places` has, for each bag that never arrived, the arrivals
// that are within the tolerance of where it was due.
pub data Incidents {
  entries: List<Incident> = [],
  part_lengths: List<[Int; 2]> = [],
  odd_sized: List<u32> = [],
  hiding_places: List<Range> = [],
}

// Joins what was found in each of the pieces that cover a section.
pub fn Incidents.join(
  take found: List<Incidents>,
  _pieces: [Piece],
  _section: Section,
) -> Incidents {
  proved require cover(_pieces, _section), found.size == _pieces.size
  proved require every k in 0..found.size {
    link(found[k].entries, cell_of(_pieces[k].start), cell_of(_pieces[k].end))
      and mark_losses(found[k].entries, _section)
  }

  claim link(result.entries, cell_of(first_cell), cell_of(_section.last_cell()))
  claim every k in 0.._pieces.size { are_among((old found)[k].entries, result.entries) }
  claim mark_losses(result.entries, _section)

  var joined = Incidents {}
  for _done, later in take found {
    invariant link(joined.entries, cell_of(first_cell), cell_of(end_of(_pieces, _done, first_cell)))
    invariant every k in 0.._done { are_among((old found)[k].entries, joined.entries) }

    joined.append(later)
  }

  joined
}

fn Incidents.append(edit self, later: Incidents) {
  claim @entries == old @entries + later.entries

  @entries.extend(later.entries)
  @part_lengths.extend(later.part_lengths)
  @odd_sized.extend(later.odd_sized)
  @hiding_places.extend(later.hiding_places)
}

pub fn Incidents.of(section: Section, piece: Piece) -> Incidents {
  proved require section.remembers(first_cell)
  claim link(result.entries, cell_of(piece.start), cell_of(piece.end))
  claim section.examine(piece) returns _
  claim include_faults(result.entries, piece, section.examine(piece).alignment.spans)
  claim mark_losses(result.entries, section)

  findings = section.examine(piece)
  spans = findings.alignment.spans
  var incidents = Incidents { odd_sized: stuck_arrivals(section, piece, findings) }
  var pairings: Size = 0
  var suspect = next_suspect(section, findings.alignment, 0)
  for _done, span in spans {
    invariant suspect >= pairings
    invariant link(
      incidents.entries,
      cell_of(piece.start),
      cell_in(piece, departures_before(spans, _done), arrivals_before(spans, _done)),
    )

    invariant include_faults(incidents.entries, piece, spans[.._done])
    invariant mark_losses(incidents.entries, section)

    if section.fault_outcome(piece, findings, span) is some(outcome) {
      incidents.add_fault(section, piece, findings, span, outcome)
    }

    prove include_faults(incidents.entries, piece, spans[.._done + 1])
    while suspect < pairings + span.pairings() {
      spec matched = min(suspect - pairings, span.count)

      invariant link(
        incidents.entries,
        cell_of(piece.start),
        if span.move is :pair {
          cell_in(piece, span.departure + matched, span.arrival + matched)
        } else {
          cell_in(piece, span.departure_end(), span.arrival_end())
        },
      )

      if span.move is :pair {
        incidents.add_pair(
          section,
          piece,
          findings,
          span.departure + suspect - pairings,
          span.arrival + suspect - pairings,
        )
      }

      suspect = next_suspect(section, findings.alignment, suspect + 1)
    }

    pairings += span.pairings()
  }

  incidents
}

// Returns the piece's arrivals that are too long to be anything but a stuck beam.
simd fn stuck_arrivals(section: Section, piece: Piece, findings: Findings) -> List<u32> {
  proved require section.remembers(first_cell)

  lengths = findings.arrivals.lengths
  if lengths.count(length => length == longest_length) == 0 { return [] }

  var stuck = List<u32>()
  for at, length in lengths {
    arrival = piece.start.arrival + at
    if uncapped(section.to, arrival, length) > longest_length { stuck.push(u32(arrival)) }
  }

  stuck
}

// Returns the first pairing from `first` on that may have slipped, changed its length or been
// disturbed, or the number of pairings if none may. A change of length would show in its cost.
simd fn next_suspect(section: Section, alignment: Alignment, first: Size) -> Size {
  claim result >= first

  if not section.aims.list.is_empty() { return first }

  (lags, costs) = (alignment.lags[first..], alignment.costs[first..alignment.lags.size])
  for at in 0..lags.size {
    if section.exceeds_tolerance(lags[at]) | (costs[at] > section.tolerance *% length_weight) {
      return first + at
    }
  }

  alignment.lags.size
}

// `departure` and `arrival` count from the piece's start.
fn Incidents.add_pair(
  edit self,
  section: Section,
  piece: Piece,
  findings: Findings,
  departure: Size,
  arrival: Size,
) {
  proved require section.remembers(first_cell)
  claim @entries == old @entries
    or adds_one(old @entries, @entries, :pair, :slipped, cell_in(piece, departure, arrival))
    or adds_one(old @entries, @entries, :pair, :matched, cell_in(piece, departure, arrival))

  (left, came) = (findings.departures.at(departure), findings.arrivals.at(arrival))
  (due, seen) =
    (section.where_due(piece, findings, departure), section.where_seen(piece, findings, arrival))
  pair = Incident {
    departure: u32(piece.start.departure + departure),
    arrival: u32(piece.start.arrival + arrival),
    move: :pair,
    outcome: section.pair_outcome(i32(came.position - left.position)),
    has_strayed: not seen.is_near(due, section.tolerance),
    is_disturbed: section.is_aimed_at(:divert, piece.start.departure + departure)
      or section.is_aimed_at(:feed, piece.start.arrival + arrival),
  }

  if pair.outcome is :slipped or pair.is_disturbed { @entries.push(pair) }
  if section.exceeds_tolerance(i32(came.length - left.length)) { @odd_sized.push(pair.arrival) }
}

inline fn Incidents.add_fault(
  edit self,
  section: Section,
  piece: Piece,
  findings: Findings,
  span: Span,
  outcome: Outcome,
) {
  proved require section.remembers(first_cell)
  proved require section.has_shadows(piece, findings.departures, findings.arrivals)
  proved require (outcome is :diverted)
    == (span.move is :vanish and section.diverts_at(piece.start.departure + span.departure) > 0)
  claim if mark_losses(old @entries, section) { mark_losses(@entries, section) }
  claim adds_one(
    old @entries,
    @entries,
    span.move,
    outcome,
    cell_in(piece, span.departure, span.arrival),
  )

  (departure, arrival) =
    (piece.start.departure + span.departure, piece.start.arrival + span.arrival)
  @entries.push(Incident {
    departure: u32(departure),
    arrival: u32(arrival),
    move: span.move,
    outcome,
    is_hidden: span.move is :vanish and is_hidden(section, piece, findings, span.departure),

    // The first transfer accounts for the shadow, so any other is missed.
    is_disturbed: (span.move is :vanish and section.aims.count(:divert, departure) > 1)
      or (span.move is :appear and section.aims.count(:feed, arrival) > 1),
  })

  match span.move {
    :merge => @part_lengths.push(
      full_lengths(section.from, departure, findings.departures.lengths[span.departure..])
    )
    :split => @part_lengths.push(
      full_lengths(section.to, arrival, findings.arrivals.lengths[span.arrival..])
    )
    :vanish => {
      due = findings.departures.at(span.departure)
      first = count_arrivals(
        section,
        piece,
        findings,
        span,
        seen => seen.tail < due.position - section.tolerance,
      )
      end = count_arrivals(
        section,
        piece,
        findings,
        span,
        seen => seen.front <= due.capped_tail() + section.tolerance,
      )
      if first < end {
        @hiding_places.push(Range { first: u32(first), end: u32(end) })
      }
    }
    :pair | :appear => {}
  }
}

// `departure` counts from the piece's start.
fn is_hidden(section: Section, piece: Piece, findings: Findings, departure: Size) -> Bool {
  proved require section.remembers(first_cell)
  proved require section.has_shadows(piece, findings.departures, findings.arrivals)
  claim result == section.has_shadow_where_due(piece.start.departure + departure)

  (to, tolerance, arrivals) = (section.to, section.tolerance, findings.arrivals)
  due = section.where_due(piece, findings, departure)
  spec event = piece.start.departure + departure

  // Of the shadows that begin by `end`, the last reaches the farthest. It's usually in this piece.
  end = due.tail + tolerance
  last = arrivals.positions.partition_point(front => front <= end) - 1
  if last >= 0 and (last < arrivals.size() - 1 or piece.end.arrival == to.events.size) {
    proof last_reaches_farthest(section, event, piece.start.arrival + last + 1)
    return section.where_seen(piece, findings, last).is_near(due, tolerance)
  }

  begun = section.count_arrivals(seen => seen.front <= end)
  proof last_reaches_farthest(section, event, begun)
  begun > 0 and Extent.measure(to, to, begun - 1).is_near(due, tolerance)
}

// Returns the lengths of an event and the next. `lengths` begins with those of their shadows, which
// stop at a limit.
fn full_lengths(sensor: Sensor, event: Size, lengths: [i32]) -> [Int; 2] {
  proved require sensor.remembers(0)

  [uncapped(sensor, event, lengths[0]), uncapped(sensor, event + 1, lengths[1])]
}

// Returns the number of the section's arrivals whose extents pass a test, which all the
// later ones have to fail. The last of them is usually near `span`.
inline fn count_arrivals(
  section: Section,
  piece: Piece,
  findings: Findings,
  span: Span,
  test: fn(Extent) -> Bool,
) -> Size {
  proved require section.remembers(piece.start)

  (first, end) = (max(span.arrival - 3, 0), min(span.arrival + 3, findings.arrivals.size()))
  var passed = first
  for at in first..end { passed += Int(test(section.where_seen(piece, findings, at))) }

  if first < passed < end { piece.start.arrival + passed } else { section.count_arrivals(test) }
}
