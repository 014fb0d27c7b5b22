// Works out where each bag goes in each section, so that any journey can be followed by itself.
import cores
import ./incidents { Incident, Incidents }
import ./search { count_leading }
import ./section { Outcome, Piece, Section }

// A bag that's first seen at this event.
pub data Newcomer { event: u32, outcome: Outcome }

// How bags cross a section. The last of its `incidents` only marks the end of both sensors' events.
// `crowded` has a bit for each arrival, which is set if a pair that ends there may hide a bag.
pub type Crossing {
  incidents: List<Incident>,
  crowded: List<u64>,
  pub readonly newcomers: List<Newcomer>,
}

// Returns a crossing for each section.
pub fn track(sections: [Section], pieces: [Piece]) -> List<Crossing> {
  var tracker = cores.fold(
    pieces,
    :in_order,
    Tracker {},
    piece => (piece.section, Incidents.of(sections[piece.section], piece)),
    (edit tracker, take found) => {
      if found.0 > tracker.crossings.size { tracker.cross(sections[tracker.crossings.size]) }
      tracker.pending.append(found.1)
    },
  )

  tracker.cross(sections[sections.size - 1])
  take tracker.crossings
}

// The bags in one of a sensor's shadows, from the front to the back, as a range of a Tracker's
// `lengths`.
type Riders { event: Int, first: Size, end: Size }

// `pending` is for the section after those in `crossings`. Only a shadow that has several bags
// needs tracking, and `shared` has those of that section's first sensor. A bag's length is from the
// last time that it had a shadow to itself.
type Tracker {
  crossings: List<Crossing> = [],
  pending: Incidents = Incidents {},
  shared: List<Riders> = [],
  lengths: List<Int> = [],
}

fn Tracker.cross(edit self, section: Section) {
  var found = replace(edit @pending, Incidents {}), newcomers = List<Newcomer>()
  found.entries.push(Incident {
    departure: u32(section.from.events.size),
    arrival: u32(section.to.events.size),
    move: :pair,
    outcome: :matched,
  })

  leaving = replace(edit @shared, [])
  var next: Size = 0, parts_used: Size = 0
  for edit incident in found.entries {
    (departure, arrival) = (Int(incident.departure), Int(incident.arrival))
    while next < leaving.size and leaving[next].event < departure {
      @shared.push(Riders { ..leaving[next], event: leaving[next].event + arrival - departure })
      next += 1
    }

    match incident.move {
      :pair => {}
      :appear => newcomers.push(Newcomer { event: incident.arrival, outcome: incident.outcome })
      :vanish => _ = take_riders(leaving, edit next, departure)
      :merge => {
        first = @lengths.size
        for k, length in found.part_lengths[parts_used] {
          if k == 1 { incident.front_seats = u32(@lengths.size - first) }
          if take_riders(leaving, edit next, departure + k) is some(riders) {
            for at in riders.first..riders.end { @lengths.push(@lengths[at]) }
          } else {
            @lengths.push(length)
          }
        }

        @shared.push(Riders { event: arrival, first, end: @lengths.size })
        parts_used += 1
      }
      :split => {
        if take_riders(leaving, edit next, departure) is some(riders) {
          incident.front_seats = u32(@part(riders, arrival, found.part_lengths[parts_used]))
        } else {
          // What was taken for one bag turns out to be two.
          newcomers.push(Newcomer { event: incident.arrival + 1, outcome: :split })
        }

        parts_used += 1
      }
    }
  }

  crowded = crowded_bits(found, section.to.events.size)
  found.entries.shrink_to_fit()
  @crossings.push(Crossing { incidents: take found.entries, crowded, newcomers })
}

// Passes over `shared[next]` and returns it, if it's for this event.
inline fn take_riders(shared: [Riders], edit next: Size, event: Int) -> Riders? {
  riders = try shared.get(next)
  if riders.event != event { return none }

  next += 1
  riders
}

// Parts a shadow's bags between `arrival` and the next, and returns the number in front.
fn Tracker.part(edit self, riders: Riders, arrival: Int, part_lengths: [Int; 2]) -> Size {
  cut = riders.first
    + best_cut(@lengths[riders.first..riders.end], part_lengths[0], part_lengths[1])
  if cut - riders.first > 1 {
    @shared.push(Riders { event: arrival, first: riders.first, end: cut })
  }

  if riders.end - cut > 1 {
    @shared.push(Riders { event: arrival + 1, first: cut, end: riders.end })
  }

  cut - riders.first
}

// Guesses how many of a shadow's bags are in the front part when it splits. Each part gets at least
// one.
fn best_cut(lengths: [Int], front: Int, back: Int) -> Size {
  require lengths.size >= 2

  total = lengths.sum()
  var ahead = 0, best: Size = 1, least_error = Int.max_value()
  for cut in 1..lengths.size {
    ahead += lengths[cut - 1]
    error = (ahead - front).abs() + (total - ahead - back).abs()
    if error < least_error { (best, least_error) = (cut, error) }
  }

  best
}

fn crowded_bits(found: Incidents, arrivals: Size) -> List<u64> {
  var bits = List.filled(arrivals.ceil_div(64), u64(0)), marked: u32 = 0
  for arrival in found.resized { bits[arrival / 64] |= 1 << (arrival % 64) }

  // The ranges begin in order, so no arrival has to be marked twice.
  for range in found.hiding_places {
    for arrival in max(range.first, marked)..range.end { bits[arrival / 64] |= 1 << (arrival % 64) }
    marked = max(marked, range.end)
  }

  bits
}

// Where a bag is: in which of a sensor's shadows, and in which seat there.
pub data Place { event: Size, seat: Size }

// Moves bags across a section. They have to come in order, though some may be left out. Departures
// before `matched_until` are matched, each with the arrival that's `shift` further on.
pub type Ferry { incident: Size = 0, matched_until: Int = 0, shift: Int = 0 }

pub fn Ferry.new() -> Ferry { Ferry {} }

// Moves a bag to the next sensor, unless it doesn't arrive, and returns what happened to it.
pub inline fn Ferry.carry(edit self, crossing: Crossing, edit place: Place) -> Outcome {
  if place.event >= @matched_until {
    if @meet_incident(crossing, place) is some((outcome, new_place)) {
      place = new_place
      return outcome
    }
  }

  place.event += @shift
  :matched
}

fn Ferry.meet_incident(edit self, crossing: Crossing, place: Place) -> (Outcome, Place)? {
  @incident += count_leading(crossing.incidents[@incident..], incident => {
    incident.departure + incident.move.departures <= place.event
  })

  Incident { departure, arrival, move, outcome, front_seats } = crossing.incidents[@incident]
  (@matched_until, @shift) = (departure, Int(arrival) - departure)
  if place.event < departure { return none }

  (
    outcome,
    match move {
      :merge if place.event > departure => Place { event: arrival, seat: place.seat + front_seats }
      :split if place.seat >= front_seats => Place {
        event: arrival + 1,
        seat: place.seat - front_seats,
      }
      else => Place { event: arrival, seat: place.seat }
    },
  )
}

// Returns true if the pair that ends at this arrival may hide another bag.
pub inline fn Crossing.is_crowded(self, arrival: Size) -> Bool {
  (@crowded[arrival / 64] >> (arrival % 64)) & 1 == 1
}
