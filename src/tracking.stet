// Works out where each bag goes in each section, so that any journey can be followed by itself.
import cores
import ./incidents { Incident, Incidents }
import ./journey { Identity }
import ./search { count_leading }
import ./section { Outcome, Piece, Section }
import ./waypoints { first_cell }

// A bag that's first seen at this event.
pub data Newcomer { event: u32, outcome: Outcome }

// How bags cross a section. The last of its `incidents` only marks the end of both sensors' events.
// `crowded` has a bit for each arrival, which is set if a pair that ends there may hide a bag.
pub type Crossing {
  incidents: List<Incident>,
  crowded: List<u64>,
  pub readonly newcomers: List<Newcomer>,
}

// Returns a crossing for each section.
pub fn track(sections: [Section], pieces: [Piece]) -> List<Crossing> {
  proved require every section in sections { section.remembers(first_cell) }

  var tracker = cores.fold(
    pieces,
    :in_order,
    Tracker {},
    piece => (piece.section, Incidents.of(sections[piece.section], piece)),
    (edit tracker, take found) => {
      if found.0 > tracker.crossings.size { tracker.cross(sections[tracker.crossings.size]) }
      tracker.pending.append(found.1)
    },
  )

  tracker.cross(sections[sections.size - 1])
  take tracker.crossings
}

// The bags in one of a sensor's shadows, from the front to the back, as a range of a Tracker's
// `lengths`.
type Riders { event: Int, first: Size, end: Size }

// `pending` is for the section after those in `crossings`. Only a shadow that has several bags
// needs tracking, and `shared` has those of that section's first sensor. A bag's length is from the
// last time that it had a shadow to itself.
type Tracker {
  crossings: List<Crossing> = [],
  pending: Incidents = Incidents {},
  shared: List<Riders> = [],
  lengths: List<Int> = [],
}

fn Tracker.cross(edit self, section: Section) {
  var found = replace(edit @pending, Incidents {}), newcomers = List<Newcomer>()
  found.entries.push(Incident {
    departure: u32(section.from.events.size),
    arrival: u32(section.to.events.size),
    move: :pair,
    outcome: :matched,
  })

  leaving = replace(edit @shared, [])
  var next: Size = 0, parts_used: Size = 0
  for edit incident in found.entries {
    (departure, arrival) = (Int(incident.departure), Int(incident.arrival))
    while next < leaving.size and leaving[next].event < departure {
      @shared.push(Riders { ..leaving[next], event: leaving[next].event + arrival - departure })
      next += 1
    }

    match incident.move {
      :pair => {}
      :appear => newcomers.push(Newcomer { event: incident.arrival, outcome: incident.outcome })
      :vanish => _ = take_riders(leaving, edit next, departure)
      :merge => {
        first = @lengths.size
        for k, length in found.part_lengths[parts_used] {
          if k == 1 { incident.front_seats = u32(@lengths.size - first) }
          if take_riders(leaving, edit next, departure + k) is some(riders) {
            for at in riders.first..riders.end { @lengths.push(@lengths[at]) }
          } else {
            @lengths.push(length)
          }
        }

        @shared.push(Riders { event: arrival, first, end: @lengths.size })
        parts_used += 1
      }
      :split => {
        if take_riders(leaving, edit next, departure) is some(riders) {
          incident.front_seats = u32(@part(riders, arrival, found.part_lengths[parts_used]))
        } else {
          // What was taken for one bag turns out to be two.
          newcomers.push(Newcomer { event: incident.arrival + 1, outcome: :split })
        }

        parts_used += 1
      }
    }
  }

  crowded = crowded_bits(found, section.to.events.size)
  found.entries.shrink_to_fit()
  @crossings.push(Crossing { incidents: take found.entries, crowded, newcomers })
}

// Passes over `shared[next]` and returns it, if it's for this event.
inline fn take_riders(shared: [Riders], edit next: Size, event: Int) -> Riders? {
  riders = try shared.get(next)
  if riders.event != event { return none }

  next += 1
  riders
}

// Parts a shadow's bags between `arrival` and the next, and returns the number in front.
fn Tracker.part(edit self, riders: Riders, arrival: Int, part_lengths: [Int; 2]) -> Size {
  cut = riders.first
    + best_cut(@lengths[riders.first..riders.end], part_lengths[0], part_lengths[1])
  if cut - riders.first > 1 {
    @shared.push(Riders { event: arrival, first: riders.first, end: cut })
  }

  if riders.end - cut > 1 {
    @shared.push(Riders { event: arrival + 1, first: cut, end: riders.end })
  }

  cut - riders.first
}

// Guesses how many of a shadow's bags are in the front part when it splits. Each part gets at least
// one.
fn best_cut(lengths: [Int], front: Int, back: Int) -> Size {
  require lengths.size >= 2

  total = lengths.sum()
  var ahead = 0, best: Size = 1, least_error = Int.max_value()
  for cut in 1..lengths.size {
    ahead += lengths[cut - 1]
    error = (ahead - front).abs() + (total - ahead - back).abs()
    if error < least_error { (best, least_error) = (cut, error) }
  }

  best
}

fn crowded_bits(found: Incidents, arrivals: Size) -> List<u64> {
  var bits = List.filled(arrivals.ceil_div(64), u64(0)), marked: u32 = 0
  for arrival in found.resized { bits[arrival / 64] |= 1 << (arrival % 64) }

  // The ranges begin in order, so no arrival has to be marked twice.
  for range in found.hiding_places {
    for arrival in max(range.first, marked)..range.end { bits[arrival / 64] |= 1 << (arrival % 64) }
    marked = max(marked, range.end)
  }

  bits
}

// Bags that are followed together, from the front to the back. Each list has an item for each of
// them. A bag's event and its seat in that shadow are at the sensor that the party has reached.
pub data Party { bags: List<Bag>, events: List<u32> } where events.size == bags.size

// `number` counts within the party. `outcome` is the latest, or none at the line's first sensor.
pub data Bag {
  number: u32,
  seat: u32 = 0,
  outcome: Outcome? = none,
  identity: Identity = Identity.new(),
}

// Moves the party to the next sensor. The bags that don't arrive are taken out, and returned.
pub fn Crossing.carry(self, edit party: Party) -> List<Bag> {
  var lost = List<Bag>(), next: Size = 0, done: Size = 0
  edit bags = party.bags[..]
  edit events = party.events[..]
  while done < bags.size {
    next += count_leading(@incidents[next..], incident => {
      incident.departure + incident.move.departures <= events[done]
    })

    // The next bag may be far behind, and then its incident and its bit aren't in the cache.
    for line in 1..=4 { @incidents.prefetch(next + 16 + 4 * line) }
    incident = @incidents[next]
    if events.get(done + 4) is some(later) {
      @crowded.prefetch((Int(later) + incident.arrival - incident.departure) / 64)
    }

    if events[done] >= incident.departure {
      events[done] = @go_through(incident, events[done], edit bags[done])
      if incident.move is :vanish { lost.push(bags[done]) }
      done += 1
    }

    // The departures before an incident are matched, in order, with the arrivals before it.
    shift = incident.arrival -% incident.departure
    while done < bags.size and events[done] < incident.departure {
      events[done] = events[done] +% shift
      bags[done].add_step(:matched, @is_crowded(events[done]))
      done += 1
    }
  }

  if not lost.is_empty() { party.remove(lost) }
  lost
}

// Returns the bag's arrival, or if it has none, the next one.
inline fn Crossing.go_through(self, incident: Incident, departure: u32, edit bag: Bag) -> u32 {
  bag.add_step(incident.outcome, incident.move is :pair and @is_crowded(incident.arrival))
  if incident.move is :merge and departure > incident.departure { bag.seat += incident.front_seats }
  if incident.move is :split and bag.seat >= incident.front_seats {
    bag.seat -= incident.front_seats
    return incident.arrival + 1
  }

  incident.arrival
}

inline fn Crossing.is_crowded(self, arrival: u32) -> Bool {
  (@crowded[arrival / 64] >> (arrival % 64)) & 1 == 1
}

pub inline fn Bag.add_step(edit self, outcome: Outcome, is_crowded: Bool = false) {
  @outcome = outcome
  @identity.add_step(outcome, is_crowded)
}

// `lost` has some of the party's bags, in order.
fn Party.remove(edit self, lost: [Bag]) {
  var bags = List<Bag>(), events = List<u32>(), first: Size = 0
  for gone in lost {
    end = first + count_leading(@bags[first..], bag => bag.number < gone.number)
    bags.extend(@bags[first..end])
    events.extend(@events[first..end])
    first = end + 1
  }

  bags.extend(@bags[first..])
  events.extend(@events[first..])
  self = Party { bags, events }
}
