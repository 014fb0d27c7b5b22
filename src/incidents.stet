// Picks out what a piece's alignment means for journeys. That's little, since most bags just go
// from one shadow to the next.
import ./alignment { Alignment, Span }
import ./conveyor { Sensor }
import ./pairing { Move, length_weight, longest_length }
import ./section { Findings, Outcome, Piece, Section }
import ./waypoints { first_cell }

// An entry that isn't a plain match, with the first departure and the first arrival that it uses.
// Those between two incidents are matched in order.
//
// The bags in a shadow have *seats*, which count from 0 at its front. In a merge or a split,
// `front_seats` is the number of bags in the first of the two shadows. Only tracking.stet knows
// that.
pub data Incident {
  departure: u32,
  arrival: u32,
  move: Move,
  outcome: Outcome,
  front_seats: u32 = 1,
}

// The arrivals in `first..end`.
pub data Range { first: u32, end: u32 }

// `part_lengths` has, for each merge or split, the full lengths of its two shadows in millimeters.
//
// A pair may hide a bag if its length changed by more than the tolerance, as it does when an unseen
// bag joins or leaves it. Those pairs' arrivals are `resized`. And two bags that ride side by side
// cast the shadow of one, which looks the same as if the other had vanished. So `hiding_places`
// has, for each bag that never arrived, the arrivals that are within the tolerance of where it was
// due.
pub data Incidents {
  entries: List<Incident> = [],
  part_lengths: List<[Int; 2]> = [],
  resized: List<u32> = [],
  hiding_places: List<Range> = [],
}

pub fn Incidents.append(edit self, later: Incidents) {
  @entries.extend(later.entries)
  @part_lengths.extend(later.part_lengths)
  @resized.extend(later.resized)
  @hiding_places.extend(later.hiding_places)
}

pub fn Incidents.of(section: Section, piece: Piece) -> Incidents {
  proved require section.remembers(first_cell)

  findings = section.examine(piece)
  var incidents = Incidents {}, pairings: Size = 0
  var suspect = next_suspect(section, findings.alignment, 0)
  for span in findings.alignment.spans {
    if section.fault_outcome(findings, span) is some(outcome) {
      incidents.add_fault(section, piece, findings, span, outcome)
    }

    while suspect < pairings + span.pairings() {
      if span.move is :pair {
        incidents.add_pair(
          section,
          piece,
          findings,
          span.departure + suspect - pairings,
          span.arrival + suspect - pairings,
        )
      }

      suspect = next_suspect(section, findings.alignment, suspect + 1)
    }

    pairings += span.pairings()
  }

  incidents
}

// Returns the first pairing from `first` on that may have slipped or changed its length, or the
// number of pairings if none may. A change of length would show in its cost.
simd fn next_suspect(section: Section, alignment: Alignment, first: Size) -> Size {
  (lags, costs) = (alignment.lags[first..], alignment.costs[first..alignment.lags.size])
  for at in 0..lags.size {
    if section.exceeds_tolerance(lags[at]) | (costs[at] > section.tolerance *% length_weight) {
      return first + at
    }
  }

  alignment.lags.size
}

// `departure` and `arrival` count from the piece's start.
fn Incidents.add_pair(
  edit self,
  section: Section,
  piece: Piece,
  findings: Findings,
  departure: Size,
  arrival: Size,
) {
  (left, came) = (findings.departures.at(departure), findings.arrivals.at(arrival))
  slip = Incident {
    departure: u32(piece.start.departure + departure),
    arrival: u32(piece.start.arrival + arrival),
    move: :pair,
    outcome: :slipped,
  }

  if section.exceeds_tolerance(i32(came.position - left.position)) { @entries.push(slip) }
  if section.exceeds_tolerance(i32(came.length - left.length)) { @resized.push(slip.arrival) }
}

inline fn Incidents.add_fault(
  edit self,
  section: Section,
  piece: Piece,
  findings: Findings,
  span: Span,
  outcome: Outcome,
) {
  proved require section.remembers(first_cell)

  (departure, arrival) =
    (piece.start.departure + span.departure, piece.start.arrival + span.arrival)
  @entries.push(Incident {
    departure: u32(departure),
    arrival: u32(arrival),
    move: span.move,
    outcome,
  })

  match span.move {
    :merge => @part_lengths.push(
      full_lengths(section.from, departure, findings.departures.lengths[span.departure..])
    )
    :split => @part_lengths.push(
      full_lengths(section.to, arrival, findings.arrivals.lengths[span.arrival..])
    )
    :vanish => {
      due = findings.departures.at(span.departure)
      first = count_arrivals(
        section,
        piece,
        findings,
        span,
        (_, tail) => tail < due.position - section.tolerance,
      )
      end = count_arrivals(
        section,
        piece,
        findings,
        span,
        (front, _) => front <= due.tail() + section.tolerance,
      )
      if first < end {
        @hiding_places.push(Range { first: u32(first), end: u32(end) })
      }
    }
    :pair | :appear => {}
  }
}

// Returns the lengths of an event and the next. `lengths` begins with those of their shadows, which
// stop at a limit.
fn full_lengths(sensor: Sensor, event: Size, lengths: [i32]) -> [Int; 2] {
  proved require sensor.remembers(0)

  [full_length(sensor, event, lengths[0]), full_length(sensor, event + 1, lengths[1])]
}

fn full_length(sensor: Sensor, event: Size, length: i32) -> Int {
  proved require sensor.remembers(0)

  if length < longest_length {
    Int(length)
  } else {
    sensor.length_of(sensor.events.event(event)).units
  }
}

// Returns the number of the section's arrivals whose fronts and tails pass a test, which all the
// later ones have to fail. The last of them is usually near `span`.
inline fn count_arrivals(
  section: Section,
  piece: Piece,
  findings: Findings,
  span: Span,
  test: fn(Int, Int) -> Bool,
) -> Size {
  arrivals = findings.arrivals
  (first, end) = (max(span.arrival - 3, 0), min(span.arrival + 3, arrivals.size()))
  var passed = first
  for at in first..end {
    passed += Int(test(arrivals.positions[at], arrivals.positions[at] + arrivals.lengths[at]))
  }

  if first < passed < end { piece.start.arrival + passed } else { section.count_arrivals(test) }
}
