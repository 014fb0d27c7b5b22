// Cuts the sections' tables at waypoints, into pieces that fit in a core's cache.
import parallel
import ./section { Piece, Section }
import ./shadows { arrival_shadows, departure_shadows }
import ./waypoints { Waypoint, find_waypoint }

// A waypoint is looked for once in this many departures.
pub const usual_spacing = 4096

// The departures that are searched for one, and the arrivals beyond that number that they may need.
const search_size = 96
const spare_arrivals = 32

// Returns every section's pieces, in order. A section that has no waypoints is one piece.
pub fn cut_into_pieces(sections: [Section], spacing: Size = usual_spacing) -> List<Piece> {
  require spacing > 0

  parallel
    .map(sections, section => {
      var cuts: List<Waypoint> = [Waypoint { departure: 0, arrival: 0 }]
      candidates = parallel.filled_by(section.from.events.size / spacing, at => {
        waypoint_after(section, (at + 1) * spacing)
      })

      for candidate in candidates {
        if candidate is some(cut) and cut.departure > cuts[cuts.size - 1].departure {
          cuts.push(cut)
        }
      }

      cuts.push(Waypoint { departure: section.from.events.size, arrival: section.to.events.size })
      List.filled_by(cuts.size / 2, at => Piece {
        section: section.index,
        start: cuts[2 * at],
        middle: cuts[2 * at + 1],
        end: cuts[min(2 * at + 2, cuts.size - 1)],
      })
    })
    .flatten()
}

fn waypoint_after(section: Section, departure: Size) -> Waypoint? {
  Section { from, to, reach, .. } = section
  departures =
    departure_shadows(from, to, departure, min(departure + search_size, from.events.size))
  if departures.size() == 0 { return none }

  nearest = section.count_arrivals((front, _) => front < departures.positions[0] - reach)
  arrival = max(nearest - 1, 0)
  arrivals =
    arrival_shadows(to, arrival, min(arrival + search_size + spare_arrivals, to.events.size))
  found = try find_waypoint(departures.list(), arrivals.list(), reach)
  Waypoint { departure: departure + found.departure, arrival: arrival + found.arrival }
}
