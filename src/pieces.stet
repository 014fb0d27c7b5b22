// Cuts the sections' tables at waypoints, into pieces that fit in a core's cache.
import parallel
import ./section { Piece, Section }
import ./shadows { arrival_shadows, departure_shadows }
import ./waypoints { Waypoint, find_waypoint, first_cell }

// A waypoint is looked for once in this many departures.
pub const usual_spacing = 4096

// The departures that are searched for one, and the arrivals beyond that number that they may need.
const search_size = 96
const spare_arrivals = 32

// Returns every section's pieces, in order. A section that has no waypoints is one piece.
pub fn cut_into_pieces(sections: [Section], spacing: Size = usual_spacing) -> List<Piece> {
  parallel.map(sections, section => pieces_after(section, first_cell, spacing, true)).flatten()
}

// Returns a section's pieces from `start` on. Unless `is_complete`, more events may follow those in
// its logs, so the pieces stop at a waypoint.
pub fn pieces_after(
  section: Section,
  start: Waypoint,
  spacing: Size,
  is_complete: Bool,
) -> List<Piece> {
  require spacing > 0

  candidates = parallel.filled_by((section.from.events.size - start.departure) / spacing, at => {
    find_near(section, start.departure + (at + 1) * spacing, start.arrival)
  })

  var cuts: List<Waypoint> = [start]
  for candidate in candidates {
    if candidate is some(cut) and cut.departure > cuts[cuts.size - 1].departure { cuts.push(cut) }
  }

  // A piece has two halves, and the last one's second half may be empty.
  if is_complete {
    end = Waypoint { departure: section.from.events.size, arrival: section.to.events.size }
    cuts.grow_by(1 + cuts.size % 2, end)
  }

  List.filled_by((cuts.size - 1) / 2, at => Piece {
    section: section.index,
    start: cuts[2 * at],
    middle: cuts[2 * at + 1],
    end: cuts[2 * at + 2],
  })
}

// Looks for a waypoint soon after this departure, and at no arrival before `first_arrival`.
fn find_near(section: Section, departure: Size, first_arrival: Size) -> Waypoint? {
  Section { from, to, reach, .. } = section
  departures =
    departure_shadows(from, to, departure, min(departure + search_size, from.events.size))
  if departures.size() == 0 { return none }

  nearest = section.count_arrivals((front, _) => front < departures.positions[0] - reach)
  arrival = max(nearest - 1, first_arrival)
  arrivals =
    arrival_shadows(to, arrival, min(arrival + search_size + spare_arrivals, to.events.size))
  found = try find_waypoint(departures.list(), arrivals.list(), reach)
  Waypoint { departure: departure + found.departure, arrival: arrival + found.arrival }
}
