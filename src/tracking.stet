// Works out where each bag goes in each section, so that any journey can be followed by itself.
part party, proofs/crossing, proofs/routes, proofs/party

import parallel
import ./alignment { Span, uses_departure }
import ./incidents {
  Cell, Incident, Incidents, are_among, cell_after, cell_of, faults_stay, include_faults, link,
  mark_losses,
}
import ./journey { Doubt, Evidence, Identity, doubt_after }
import ./pieces { by_section, cover_all }
import ./search { count_leading }
import ./section { Outcome, Piece, Section }
import ./waypoints { first_cell }

// A bag that's first seen at this event. If its outcome raises a doubt, that comes before its being
// crowded or disturbed.
pub data Newcomer {
  event: u32,
  outcome: Outcome,
  is_crowded: Bool = false,
  is_disturbed: Bool = false,
}

// How bags cross a section. The last of its `incidents` only marks the end of both sensors' events.
// `crowded` has a bit for each arrival, which is set if a pair or a new shadow there may hide a
// bag. `leaving` and `arriving` have the shadows that hold several bags, at each end of the
// section.
pub type Crossing {
  incidents: List<Incident>,
  crowded: List<u64>,
  pub readonly newcomers: List<Newcomer>,
  pub readonly ends_at_scanner: Bool,
  leaving: ProofOnly<List<Riders>>,
  arriving: ProofOnly<List<Riders>>,
}
  claim @incidents.last() is some(end)
    and end.move is :pair
    and are_new_before(@newcomers, end.arrival)
  claim all_fit(@incidents, @incidents.size, @leaving, @arriving, @newcomers)

// The number of events at its first sensor, and at its second.
pub spec fn Crossing.departures(self) -> Int { @incidents[@incidents.size - 1].departure }

pub spec fn Crossing.arrivals(self) -> Int { @incidents[@incidents.size - 1].arrival }

// The number of bags in one of its first sensor's shadows, and in one of its second's.
pub spec fn Crossing.bags_leaving(self, event: Int) -> Int { bags_in(@leaving, event) }

pub spec fn Crossing.bags_arriving(self, event: Int) -> Int { bags_in(@arriving, event) }

// Each merge, split and unmatched entry among a piece's spans is one of its incidents.
pub spec fn Crossing.has_faults(self, piece: Piece, spans: [Span]) -> Bool {
  include_faults(@incidents, piece, spans)
}

// Each crossing takes on the bags that the one before it brought. At first, each has its own
// shadow.
pub spec fn join_up(crossings: [Crossing]) -> Bool {
  every s in 0..crossings.size {
    if s == 0 {
      crossings[s].leaving.size == 0
    } else {
      crossings[s].leaving == crossings[s - 1].arriving
    }
  }
}

// Returns a crossing for each section.
pub fn track(sections: [Section], pieces: [List<Piece>]) -> List<Crossing> {
  proved require cover_all(pieces, sections)
  proved require every section in sections { section.remembers(first_cell) }
  claim result.size == sections.size and join_up(result)
  claim every s in 0..sections.size { result[s].is_of(sections[s], pieces[s]) }

  prove every piece in pieces.flat_map(own => own) { piece.section < sections.size }
  found = by_section(
    parallel.map(pieces.flatten(), piece => Incidents.of(sections[piece.section], piece)),
    pieces,
  )

  prove every s in 0..sections.size { are_found_in(found[s], sections[s], pieces[s]) }
  spec all_found = found
  var tracker = Tracker {}, crossings = List<Crossing>()
  for s, own in take found {
    invariant crossings.size == s and join_up(crossings)
    invariant if s == 0 {
      tracker.shared.size == 0
    } else {
      tracker.shared == crossings[s - 1].arriving
    }

    invariant are_sorted(tracker.shared)
    invariant every t in 0..s { crossings[t].is_of(sections[t], pieces[t]) }

    prove are_found_in(own, sections[s], pieces[s])
    joined = Incidents.join(own, pieces[s], sections[s])
    spec entries = joined.entries
    crossing = tracker.cross(sections[s], joined)
    proof is_of_section(crossing, entries, all_found[s], sections[s], pieces[s])
    crossings.push(crossing)
  }

  crossings
}

// It spans all of the section's events, has every fault in the alignments of these pieces, and
// knows which of its lost bags are crowded, and whether the others are scanned.
pub spec fn Crossing.is_of(self, section: Section, pieces: [Piece]) -> Bool {
  section.remembers(first_cell)
    and @departures() == section.from.events.size
    and @arrivals() == section.to.events.size
    and @ends_at_scanner == section.to.has_scanner
    and mark_losses(@incidents, section)
    and every piece in pieces {
      section.examine(piece) returns _
        and @has_faults(piece, section.examine(piece).alignment.spans)
    }
}

// The bags in one of a sensor's shadows, from the front to the back, as a range of a Tracker's
// `lengths`.
type Riders { event: Int, first: Size, end: Size }
  claim @end - @first >= 2

// Only a shadow that has several bags needs tracking, and `shared` has those of the sensor that the
// tracker has reached. A bag's length is from the last time that it had a shadow to itself.
type Tracker { shared: List<Riders> = [], lengths: List<Int> = [] }

fn Tracker.cross(edit self, section: Section, take found: Incidents) -> Crossing {
  proved require are_sorted(@shared)
  proved require link(found.entries, corner(), cell_of(section.last_cell()))
  claim result.leaving == old @shared and result.arriving == @shared and are_sorted(@shared)
  claim result.departures() == section.from.events.size
  claim result.arrivals() == section.to.events.size
  claim result.ends_at_scanner == section.to.has_scanner
  claim are_among((old found).entries, result.incidents)
  claim if mark_losses((old found).entries, section) { mark_losses(result.incidents, section) }

  crowded = found.crowded.bits(section.to.events.size)
  var incidents = take found.entries, newcomers = List<Newcomer>()
  incidents.push(Incident {
    departure: u32(section.from.events.size),
    arrival: u32(section.to.events.size),
    move: :pair,
    outcome: :matched,
  })

  spec listed = incidents
  leaving = replace(edit @shared, [])
  var next: Size = 0, parts_used: Size = 0
  for k in 0..incidents.size {
    spec start = cell_after(listed, k, corner())

    invariant are_new_before(newcomers, min(start.arrival, section.to.events.size))
    invariant all_fit(incidents, k, leaving, @shared, newcomers)

    spec (before, shared_before, new_before) = (incidents, @shared, newcomers)
    proof if k < listed.size - 1 { ends_before(listed, k, listed.size - 1) }
    @match_up_to(incidents[k], leaving, edit next, proof_only(start))
    part_lengths = found.part_lengths[parts_used..]
    incidents[k].front_seats =
      @pass(incidents[k], part_lengths, crowded, leaving, edit next, edit newcomers)
    parts_used += Int(incidents[k].move is :merge | :split)
    proof {
      still_fit(before, incidents, k, leaving, shared_before, @shared, new_before, newcomers)
    }
  }

  incidents.shrink_to_fit()
  Crossing {
    incidents,
    crowded,
    newcomers,
    ends_at_scanner: section.to.has_scanner,
    leaving: proof_only(leaving),
    arriving: proof_only(@shared),
  }
}

// Moves the bags of the plain matches that lead from `_start` to an incident.
inline fn Tracker.match_up_to(
  edit self,
  incident: Incident,
  leaving: [Riders],
  edit next: Size,
  _start: ProofOnly<Cell>,
) {
  proved require _start.is_matched_up_to(incident.departure, incident.arrival), _start.arrival >= 0
  proved require are_sorted(leaving), is_cursor(leaving, next, _start.departure)
  proved require are_shared_before(@shared, _start.arrival)
  claim is_cursor(leaving, next, incident.departure)
  claim are_shared_before(@shared, incident.arrival)
  claim have_same_bags(old @shared, @shared, _start.arrival)
  claim are_matched(_start, incident, leaving, @shared)

  shift = Int(incident.arrival) - Int(incident.departure)
  while next < leaving.size and leaving[next].event < incident.departure {
    invariant next == leaving.size or are_shared_before(@shared, leaving[next].event + shift)

    @share(Riders { ..leaving[next], event: leaving[next].event + shift })
    next += 1
  }

  prove every j in _start.arrival..Int(incident.arrival) {
    bags_in(leaving, j - shift) == bags_in(leaving[..next], j - shift)
  } by {
    later_riders_are_elsewhere(leaving, next, j - shift)
  }
}

inline fn Tracker.share(edit self, riders: Riders) {
  claim @shared == old @shared + [riders] and @lengths == old @lengths
  claim every j: Int {
    bags_in(@shared, j) == if j == riders.event { riders.count() } else { bags_in(old @shared, j) }
  }

  @shared.push(riders)
}

// Moves the bags of one incident, and returns its `front_seats`. If it's a merge or a split,
// `part_lengths` begins with those of its two shadows.
inline fn Tracker.pass(
  edit self,
  incident: Incident,
  part_lengths: [[Int; 2]],
  crowded: [u64],
  leaving: [Riders],
  edit next: Size,
  edit newcomers: List<Newcomer>,
) -> u32 {
  proved require incident.has_right_outcome()
  proved require are_sorted(leaving), is_cursor(leaving, next, incident.departure)
  proved require are_shared_before(@shared, incident.arrival)
  proved require are_new_before(newcomers, incident.arrival)
  claim is_cursor(leaving, next, incident.departure_end())
  claim are_shared_before(@shared, incident.arrival_end())
  claim are_new_before(newcomers, incident.arrival_end())
  claim if incident.move is :pair { newcomers == old newcomers }
  claim have_same_bags(old @shared, @shared, incident.arrival)
  claim have_same_newcomers(old newcomers, newcomers, incident.arrival)
  claim seats_fit(Incident { ..incident, front_seats: result }, leaving, @shared, newcomers)

  (departure, arrival) = (Int(incident.departure), Int(incident.arrival))
  match incident.move {
    :pair => if take_riders(leaving, edit next, departure) is some(riders) {
      @share(Riders { ..riders, event: arrival })
    }
    :appear => newcomers.push(Newcomer {
      event: incident.arrival,
      outcome: incident.outcome,
      is_crowded: has_bit(crowded, incident.arrival),
      is_disturbed: incident.is_disturbed,
    })
    :vanish => _ = take_riders(leaving, edit next, departure)
    :merge => {
      first = @lengths.size
      @board(take_riders(leaving, edit next, departure), part_lengths[0][0])
      front_seats = u32(@lengths.size - first)
      @board(take_riders(leaving, edit next, departure + 1), part_lengths[0][1])
      @share(Riders { event: arrival, first, end: @lengths.size })
      return front_seats
    }
    :split => {
      if take_riders(leaving, edit next, departure) is some(riders) {
        return u32(@part(riders, arrival, part_lengths[0]))
      }

      // What was taken for one bag turns out to be two.
      newcomers.push(Newcomer { event: incident.arrival + 1, outcome: :split })
    }
  }

  1
}

// Passes over `shared[next]` and returns it, if it's for this event.
inline fn take_riders(shared: [Riders], edit next: Size, event: Int) -> Riders? {
  proved require are_sorted(shared), is_cursor(shared, next, event)
  claim is_cursor(shared, next, event + 1)
  claim bags_in(shared, event) == if result is some(riders) { riders.count() } else { 1 }

  riders = try shared.get(next)
  if riders.event != event { return none }

  next += 1
  riders
}

// Adds the lengths of a shadow's bags. If it has only one, that's the shadow's `length`.
inline fn Tracker.board(edit self, riders: Riders?, length: Int) {
  claim @shared == old @shared
  claim @lengths.size == old @lengths.size + if riders is some(all) { all.count() } else { 1 }

  if riders is some(all) {
    for at in all.first..all.end { @lengths.push(@lengths[at]) }
  } else {
    @lengths.push(length)
  }
}

// Parts a shadow's bags between `arrival` and the next, and returns the number in front.
fn Tracker.part(edit self, riders: Riders, arrival: Size, part_lengths: [Int; 2]) -> Size {
  proved require are_shared_before(@shared, arrival)
  claim are_shared_before(@shared, arrival + 2) and have_same_bags(old @shared, @shared, arrival)
  claim bags_in(@shared, arrival) == result
  claim bags_in(@shared, arrival + 1) == riders.count() - result

  parting = riders.first
    + bags_in_front(@lengths[riders.first..riders.end], part_lengths[0], part_lengths[1])
  if parting - riders.first > 1 {
    @share(Riders { event: arrival, first: riders.first, end: parting })
  }

  if riders.end - parting > 1 {
    @share(Riders { event: arrival + 1, first: parting, end: riders.end })
  }

  parting - riders.first
}

// Guesses how many of a shadow's bags are in the front part when it splits. Each part gets at least
// one.
fn bags_in_front(lengths: [Int], front: Int, back: Int) -> Size {
  require lengths.size >= 2
  claim 1 <= result < lengths.size

  total = lengths.sum()
  var ahead = 0, best: Size = 1, least_error = Int.max_value()
  for parting in 1..lengths.size {
    ahead += lengths[parting - 1]
    error = (ahead - front).abs() + (total - ahead - back).abs()
    if error < least_error { (best, least_error) = (parting, error) }
  }

  best
}

inline fn has_bit(bits: [u64], index: u32) -> Bool { (bits[index / 64] >> (index % 64)) & 1 == 1 }
