// Works out where each bag goes in each section, so that any journey can be followed by itself.
part proofs/crossing, proofs/routes, proofs/party

import parallel
import ./alignment { Span, uses_departure }
import ./incidents {
  Cell, Incident, Incidents, are_among, cell_after, cell_of, faults_stay, has_incident,
  include_faults, link,
}
import ./journey { Doubt, Identity, doubt_after }
import ./pieces { by_section, cover_all }
import ./search { count_leading }
import ./section { Outcome, Piece, Section }
import ./waypoints { first_cell }

// A bag that's first seen at this event.
pub data Newcomer { event: u32, outcome: Outcome }

// How bags cross a section. The last of its `incidents` only marks the end of both sensors' events.
// `crowded` has a bit for each arrival, which is set if a pair that ends there may hide a bag.
// `leaving` and `arriving` have the shadows that hold several bags, at each end of the section.
pub type Crossing {
  incidents: List<Incident>,
  crowded: List<u64>,
  pub readonly newcomers: List<Newcomer>,
  leaving: ProofOnly<List<Riders>>,
  arriving: ProofOnly<List<Riders>>,
}
  claim @incidents.last() is some(end)
    and end.move is :pair
    and are_new_before(@newcomers, end.arrival)
  claim all_fit(@incidents, @incidents.size, @leaving, @arriving, @newcomers)

// The number of events at its first sensor, and at its second.
pub spec fn Crossing.departures(self) -> Int { @incidents[@incidents.size - 1].departure }

pub spec fn Crossing.arrivals(self) -> Int { @incidents[@incidents.size - 1].arrival }

// The number of bags in one of its first sensor's shadows, and in one of its second's.
pub spec fn Crossing.bags_leaving(self, event: Int) -> Int { bags_in(@leaving, event) }

pub spec fn Crossing.bags_arriving(self, event: Int) -> Int { bags_in(@arriving, event) }

// Each merge, split and unmatched entry among a piece's spans is one of its incidents.
pub spec fn Crossing.has_faults(self, piece: Piece, spans: [Span]) -> Bool {
  include_faults(@incidents, piece, spans)
}

// Each crossing takes on the bags that the one before it brought. At first, each has its own
// shadow.
pub spec fn join_up(crossings: [Crossing]) -> Bool {
  every s in 0..crossings.size {
    if s == 0 {
      crossings[s].leaving.size == 0
    } else {
      crossings[s].leaving == crossings[s - 1].arriving
    }
  }
}

// Returns a crossing for each section.
pub fn track(sections: [Section], pieces: [List<Piece>]) -> List<Crossing> {
  proved require cover_all(pieces, sections)
  proved require every section in sections { section.remembers(first_cell) }
  claim result.size == sections.size and join_up(result)
  claim every s in 0..sections.size { result[s].is_of(sections[s], pieces[s]) }

  prove every piece in pieces.flat_map(own => own) { piece.section < sections.size }
  found = by_section(
    parallel.map(pieces.flatten(), piece => Incidents.of(sections[piece.section], piece)),
    pieces,
  )

  prove every s in 0..sections.size { are_found_in(found[s], sections[s], pieces[s]) }
  spec all_found = found
  var tracker = Tracker {}, crossings = List<Crossing>()
  for s, own in take found {
    invariant crossings.size == s and join_up(crossings)
    invariant if s == 0 {
      tracker.shared.size == 0
    } else {
      tracker.shared == crossings[s - 1].arriving
    }

    invariant are_sorted(tracker.shared)
    invariant every t in 0..s { crossings[t].is_of(sections[t], pieces[t]) }

    prove are_found_in(own, sections[s], pieces[s])
    joined = Incidents.join(own, pieces[s], sections[s])
    spec entries = joined.entries
    crossing = tracker.cross(sections[s], joined)
    proof is_of_section(crossing, entries, all_found[s], sections[s], pieces[s])
    crossings.push(crossing)
  }

  crossings
}

// It spans all of the section's events, and has every fault in the alignments of these pieces.
pub spec fn Crossing.is_of(self, section: Section, pieces: [Piece]) -> Bool {
  section.remembers(first_cell)
    and @departures() == section.from.events.size
    and @arrivals() == section.to.events.size
    and every piece in pieces {
      section.examine(piece) returns _
        and @has_faults(piece, section.examine(piece).alignment.spans)
    }
}

// The bags in one of a sensor's shadows, from the front to the back, as a range of a Tracker's
// `lengths`.
type Riders { event: Int, first: Size, end: Size }
  claim @end - @first >= 2

// Only a shadow that has several bags needs tracking, and `shared` has those of the sensor that the
// tracker has reached. A bag's length is from the last time that it had a shadow to itself.
type Tracker { shared: List<Riders> = [], lengths: List<Int> = [] }

fn Tracker.cross(edit self, section: Section, take found: Incidents) -> Crossing {
  proved require are_sorted(@shared)
  proved require link(found.entries, corner(), cell_of(section.last_cell()))
  claim result.leaving == old @shared and result.arriving == @shared and are_sorted(@shared)
  claim result.departures() == section.from.events.size
  claim result.arrivals() == section.to.events.size
  claim are_among((old found).entries, result.incidents)

  crowded = crowded_bits(found, section.to.events.size)
  var incidents = take found.entries, newcomers = List<Newcomer>()
  incidents.push(Incident {
    departure: u32(section.from.events.size),
    arrival: u32(section.to.events.size),
    move: :pair,
    outcome: :matched,
  })

  spec listed = incidents
  leaving = replace(edit @shared, [])
  var next: Size = 0, parts_used: Size = 0
  for k in 0..incidents.size {
    spec start = cell_after(listed, k, corner())

    invariant incidents.size == listed.size
    invariant every m in 0..listed.size {
      incidents[m] == Incident { ..listed[m], front_seats: incidents[m].front_seats }
    }

    invariant every m in k..listed.size { incidents[m].front_seats == 1 }
    invariant is_cursor(leaving, next, start.departure)
    invariant are_shared_before(@shared, start.arrival)
    invariant are_new_before(newcomers, min(start.arrival, section.to.events.size))
    invariant all_fit(incidents, k, leaving, @shared, newcomers)

    spec (before, shared_before, new_before) = (incidents, @shared, newcomers)
    proof if k < listed.size - 1 { ends_before(listed, k, listed.size - 1) }
    @match_up_to(incidents[k], leaving, edit next, proof_only(start))
    spec shared_between = @shared
    part_lengths = found.part_lengths[parts_used..]
    incidents[k].front_seats = @pass(incidents[k], part_lengths, leaving, edit next, edit newcomers)
    parts_used += Int(incidents[k].move is :merge | :split)
    proof {
      fits_now(start, incidents[k], leaving, shared_between, @shared, new_before, newcomers)
      still_fit(before, incidents, k, leaving, shared_before, @shared, new_before, newcomers)
    }
  }

  prove every m in 0..listed.size - 1 { (old found).entries[m] == listed[m] }
  incidents.shrink_to_fit()
  Crossing {
    incidents,
    crowded,
    newcomers,
    leaving: proof_only(leaving),
    arriving: proof_only(@shared),
  }
}

// Moves the bags of the plain matches that lead from `_start` to an incident.
inline fn Tracker.match_up_to(
  edit self,
  incident: Incident,
  leaving: [Riders],
  edit next: Size,
  _start: ProofOnly<Cell>,
) {
  proved require _start.is_matched_up_to(incident.departure, incident.arrival), _start.arrival >= 0
  proved require are_sorted(leaving), is_cursor(leaving, next, _start.departure)
  proved require are_shared_before(@shared, _start.arrival)
  claim is_cursor(leaving, next, incident.departure)
  claim are_shared_before(@shared, incident.arrival)
  claim have_same_bags(old @shared, @shared, _start.arrival)
  claim are_matched(_start, incident, leaving, @shared)

  shift = Int(incident.arrival) - Int(incident.departure)
  while next < leaving.size and leaving[next].event < incident.departure {
    invariant old next <= next <= leaving.size
    invariant next == 0 or leaving[next - 1].event < incident.departure
    invariant next == leaving.size or leaving[next].event >= _start.departure
    invariant are_shared_before(@shared, incident.arrival)
    invariant next == leaving.size or are_shared_before(@shared, leaving[next].event + shift)
    invariant have_same_bags(old @shared, @shared, _start.arrival)
    invariant every j in _start.arrival..Int(incident.arrival) {
      bags_in(@shared, j) == bags_in(leaving[..next], j - shift)
    }

    proof bags_after_push(leaving[..next], leaving[next])
    prove leaving[..next + 1] == leaving[..next] + [leaving[next]]
    @share(Riders { ..leaving[next], event: leaving[next].event + shift })
    next += 1
  }

  prove every j in _start.arrival..Int(incident.arrival) {
    bags_in(leaving, j - shift) == bags_in(leaving[..next], j - shift)
  } by {
    later_riders_are_elsewhere(leaving, next, j - shift)
  }
}

inline fn Tracker.share(edit self, riders: Riders) {
  claim @shared == old @shared + [riders] and @lengths == old @lengths
  claim every j: Int {
    bags_in(@shared, j) == if j == riders.event { riders.count() } else { bags_in(old @shared, j) }
  }

  proof bags_after_push(@shared, riders)
  @shared.push(riders)
}

// Moves the bags of one incident, and returns its `front_seats`. If it's a merge or a split,
// `part_lengths` begins with those of its two shadows.
inline fn Tracker.pass(
  edit self,
  incident: Incident,
  part_lengths: [[Int; 2]],
  leaving: [Riders],
  edit next: Size,
  edit newcomers: List<Newcomer>,
) -> u32 {
  proved require incident.has_right_outcome()
  proved require are_sorted(leaving), is_cursor(leaving, next, incident.departure)
  proved require are_shared_before(@shared, incident.arrival)
  proved require are_new_before(newcomers, incident.arrival)
  claim is_cursor(leaving, next, incident.departure_end())
  claim are_shared_before(@shared, incident.arrival_end())
  claim are_new_before(newcomers, incident.arrival_end())
  claim if incident.move is :pair { newcomers == old newcomers }
  claim have_same_bags(old @shared, @shared, incident.arrival)
  claim have_same_newcomers(old newcomers, newcomers, incident.arrival)
  claim seats_fit(Incident { ..incident, front_seats: result }, leaving, @shared, newcomers)

  (departure, arrival) = (Int(incident.departure), Int(incident.arrival))
  prove bags_in(@shared, arrival) == 1 and bags_in(@shared, arrival + 1) == 1
  match incident.move {
    :pair => if take_riders(leaving, edit next, departure) is some(riders) {
      @share(Riders { ..riders, event: arrival })
    }
    :appear => newcomers.push(Newcomer { event: incident.arrival, outcome: incident.outcome })
    :vanish => _ = take_riders(leaving, edit next, departure)
    :merge => {
      first = @lengths.size
      @board(take_riders(leaving, edit next, departure), part_lengths[0][0])
      front_seats = u32(@lengths.size - first)
      @board(take_riders(leaving, edit next, departure + 1), part_lengths[0][1])
      @share(Riders { event: arrival, first, end: @lengths.size })
      return front_seats
    }
    :split => {
      if take_riders(leaving, edit next, departure) is some(riders) {
        return u32(@part(riders, arrival, part_lengths[0]))
      }

      // What was taken for one bag turns out to be two.
      newcomers.push(Newcomer { event: incident.arrival + 1, outcome: :split })
    }
  }

  1
}

// Passes over `shared[next]` and returns it, if it's for this event.
inline fn take_riders(shared: [Riders], edit next: Size, event: Int) -> Riders? {
  proved require are_sorted(shared), is_cursor(shared, next, event)
  claim is_cursor(shared, next, event + 1)
  claim bags_in(shared, event) == if result is some(riders) { riders.count() } else { 1 }

  proof bags_at_cursor(shared, next, event)
  riders = try shared.get(next)
  if riders.event != event { return none }

  next += 1
  riders
}

// Adds the lengths of a shadow's bags. If it has only one, that's the shadow's `length`.
inline fn Tracker.board(edit self, riders: Riders?, length: Int) {
  claim @shared == old @shared
  claim @lengths.size == old @lengths.size + if riders is some(all) { all.count() } else { 1 }

  if riders is some(all) {
    for at in all.first..all.end { @lengths.push(@lengths[at]) }
  } else {
    @lengths.push(length)
  }
}

// Parts a shadow's bags between `arrival` and the next, and returns the number in front.
fn Tracker.part(edit self, riders: Riders, arrival: Size, part_lengths: [Int; 2]) -> Size {
  proved require are_shared_before(@shared, arrival)
  claim are_shared_before(@shared, arrival + 2) and have_same_bags(old @shared, @shared, arrival)
  claim bags_in(@shared, arrival) == result
  claim bags_in(@shared, arrival + 1) == riders.count() - result

  prove bags_in(@shared, arrival) == 1 and bags_in(@shared, arrival + 1) == 1
  cut = riders.first
    + best_cut(@lengths[riders.first..riders.end], part_lengths[0], part_lengths[1])
  if cut - riders.first > 1 {
    @share(Riders { event: arrival, first: riders.first, end: cut })
  }

  if riders.end - cut > 1 {
    @share(Riders { event: arrival + 1, first: cut, end: riders.end })
  }

  cut - riders.first
}

// Guesses how many of a shadow's bags are in the front part when it splits. Each part gets at least
// one.
fn best_cut(lengths: [Int], front: Int, back: Int) -> Size {
  require lengths.size >= 2
  claim 1 <= result < lengths.size

  total = lengths.sum()
  var ahead = 0, best: Size = 1, least_error = Int.max_value()
  for cut in 1..lengths.size {
    ahead += lengths[cut - 1]
    error = (ahead - front).abs() + (total - ahead - back).abs()
    if error < least_error { (best, least_error) = (cut, error) }
  }

  best
}

fn crowded_bits(found: Incidents, arrivals: Size) -> List<u64> {
  var bits = List.filled(arrivals.ceil_div(64), u64(0)), marked: u32 = 0
  for arrival in found.resized { bits[arrival / 64] |= 1 << (arrival % 64) }

  // The ranges begin in order, so no arrival has to be marked twice.
  for range in found.hiding_places {
    for arrival in max(range.first, marked)..range.end { bits[arrival / 64] |= 1 << (arrival % 64) }
    marked = max(marked, range.end)
  }

  bits
}

// A bag's place at a sensor: the event whose shadow it's in, and how many bags are ahead of it
// there.
pub spec data Seat { event: Int, rank: Int }

pub spec fn Seat.is_ahead_of(self, other: Seat) -> Bool {
  @event < other.event or (@event == other.event and @rank < other.rank)
}

pub spec fn Crossing.has_leaving(self, seat: Seat) -> Bool {
  0 <= seat.event < @departures() and 0 <= seat.rank < @bags_leaving(seat.event)
}

pub spec fn Crossing.has_arriving(self, seat: Seat) -> Bool {
  0 <= seat.event < @arrivals() and 0 <= seat.rank < @bags_arriving(seat.event)
}

// Where the bag in this seat arrives, or none if it doesn't.
pub spec fn Crossing.route(self, seat: Seat) -> Seat? {
  opaque

  route_through(@incidents[@incident_from(seat.event)], seat)
}

// The incident has to be the first that doesn't end before the seat.
spec fn route_through(incident: Incident, seat: Seat) -> Seat? {
  (departure, arrival) = (Int(incident.departure), Int(incident.arrival))
  if seat.event < departure {
    return Seat { ..seat, event: seat.event + arrival - departure }
  }

  match incident.move {
    :vanish => none
    :merge if seat.event > departure => Seat {
      event: arrival,
      rank: seat.rank + incident.front_seats,
    }
    :split if seat.rank >= incident.front_seats => {
      Seat { event: arrival + 1, rank: seat.rank - incident.front_seats }
    }
    :pair | :merge | :split | :appear => Seat { ..seat, event: arrival }
  }
}

// One bag at one sensor, as claims describe it. It has no seat once it has failed to arrive.
pub spec data Traveler { seat: Seat?, outcome: Outcome?, doubt: Doubt? }

// The same bag at the next sensor.
pub spec fn Crossing.carried(self, traveler: Traveler) -> Traveler {
  opaque

  claim result.seat == if traveler.seat is some(seat) { @route(seat) } else { none }
  claim traveler.doubt is none or result.doubt == traveler.doubt

  seat = traveler.seat else return traveler
  @carried_through(@incidents[@incident_from(seat.event)], seat, traveler.doubt)
}

spec fn Crossing.carried_through(self, incident: Incident, seat: Seat, doubt: Doubt?) -> Traveler {
  is_plain = seat.event < incident.departure
  outcome = if is_plain { Outcome.matched } else { incident.outcome }
  arrival = route_through(incident, seat)
  is_crowded = (is_plain or incident.move is :pair)
    and arrival is some(there)
    and @has_crowded_bit(there.event)
  Traveler { seat: arrival, outcome, doubt: doubt_after(doubt, outcome, is_crowded) }
}

// Those that have seats are listed from the front to the back.
pub spec fn are_in_line(travelers: [Traveler]) -> Bool {
  every n in 0..travelers.size {
    every m in 0..n {
      if travelers[m].seat is some(ahead) and travelers[n].seat is some(behind) {
        ahead.is_ahead_of(behind)
      }
    }
  }
}

// Bags that are followed together, from the front to the back. Each list has an item for each of
// them. A bag's event and its seat in that shadow are at the sensor that the party has reached.
// `travelers` has every bag that it began with, by its number.
pub type Party {
  pub readonly bags: List<Bag>,
  pub readonly events: List<u32>,
  pub readonly travelers: ProofOnly<List<Traveler>>,
} where events.size == bags.size
  claim describe(@travelers, @bags, @events)
  claim every bag in @bags {
    bag.number < @travelers.size and @travelers[bag.number].seat is not none
  }
  claim every n in 0..@travelers.size { @travelers[n].seat is none or has_number(@bags, n) }

// A bag in one of the shadows of the line's first sensor.
pub spec fn entrant(event: Int) -> Traveler {
  Traveler { seat: Seat { event, rank: 0 }, outcome: none, doubt: none }
}

pub spec fn Newcomer.traveler(self) -> Traveler {
  Traveler {
    seat: Seat { event: @event, rank: 0 },
    outcome: @outcome,
    doubt: doubt_after(none, @outcome, false),
  }
}

// Returns the bags of events `first..end` at the line's first sensor.
pub fn Party.entering(first: Size, end: Size) -> Party {
  claim result.travelers.size == end - first
  claim every n in 0..end - first { result.travelers[n] == entrant(first + n) }

  var bags = List.filled(end - first, Bag { number: 0 }), events = List.filled(end - first, u32(0))
  spec travelers = range_list(first, end).map(event => entrant(event))
  for n in 0..end - first {
    invariant bags.size == end - first and events.size == end - first
    invariant every m in 0..n {
      bags[m].number == m and bags[m].is_like(events[m], travelers[m])
    }

    (bags[n], events[n]) = (Bag { number: u32(n) }, u32(first + n))
  }

  prove every n in 0..bags.size { bags[n].number == n and has_number(bags, n) }
  Party { bags, events, travelers: proof_only(travelers) }
}

pub fn Party.of(newcomers: [Newcomer]) -> Party {
  claim result.travelers == newcomers.map(newcomer => newcomer.traveler())

  var bags = List.filled(newcomers.size, Bag { number: 0 })
  spec travelers = newcomers.map(newcomer => newcomer.traveler())
  for n, newcomer in newcomers {
    invariant bags.size == newcomers.size
    invariant every m in 0..n {
      bags[m].number == m and bags[m].is_like(newcomers[m].event, travelers[m])
    }

    bags[n] = Bag { number: u32(n) }
    bags[n].add_step(newcomer.outcome)
  }

  prove every n in 0..bags.size { bags[n].number == n and has_number(bags, n) }
  Party {
    bags,
    events: newcomers.map(newcomer => newcomer.event),
    travelers: proof_only(travelers),
  }
}

// `number` counts within the party. `outcome` is the latest, or none at the line's first sensor.
pub data Bag {
  number: u32,
  seat: u32 = 0,
  outcome: Outcome? = none,
  identity: Identity = Identity.new(),
}

pub spec fn Bag.is_like(self, event: Int, traveler: Traveler) -> Bool {
  @outcome == traveler.outcome
    and @identity.doubt == traveler.doubt
    and (traveler.seat is none or traveler.seat == Seat { event, rank: @seat })
}

pub spec fn has_number(bags: [Bag], number: Int) -> Bool { bags.any(bag => bag.number == number) }

// The bags are in order of number, and each is like the traveler that has its number.
pub spec fn describe(travelers: [Traveler], bags: [Bag], events: [u32]) -> Bool {
  events.size == bags.size and are_numbered_in_order(bags) and every at in 0..bags.size {
    bags[at].number < travelers.size and bags[at].is_like(events[at], travelers[bags[at].number])
  }
}

// Moves the party to the next sensor. The bags that don't arrive are taken out, and returned.
pub fn Crossing.carry(self, edit party: Party) -> List<Bag> {
  spec before = (old party).travelers
  spec after = before.map(traveler => @carried(traveler))
  proved require are_in_line(before)
  proved require every traveler in before {
    if traveler.seat is some(seat) { @has_leaving(seat) }
  }

  claim party.travelers == after
  claim every bag in result {
    bag.number < after.size and after[bag.number].seat is none and bag.is_like(0, after[bag.number])
  }

  claim every n in 0..after.size {
    has_number(result, n) == (before[n].seat is not none and after[n].seat is none)
  }

  spec (bags_before, events_before) = (party.bags, party.events)
  prove every at in 0..bags_before.size {
    bags_before[at].number < before.size
      and before[bags_before[at].number].seat
        == Seat { event: events_before[at], rank: bags_before[at].seat }
  }

  lost = @move_each(edit party.bags, edit party.events)
  prove every at in 0..bags_before.size {
    @moved(bags_before[at], events_before[at]) == after[bags_before[at].number]
  }

  proof numbers_are_kept(bags_before, party.bags)
  party.travelers = proof_only(after)
  if not lost.is_empty() {
    remove_lost(edit party.bags, edit party.events, lost, party.travelers)
  }

  lost
}

// Moves each bag, whether or not it arrives, and returns those that don't.
inline fn Crossing.move_each(self, edit bags: [Bag], edit events: [u32]) -> List<Bag> {
  require events.size == bags.size
  spec before = old bags
  spec departures = old events
  proved require are_numbered_in_order(before)
  proved require every j in 0..departures.size {
    departures[j] < @departures() and every i in 0..j { departures[i] <= departures[j] }
  }

  claim @have_moved(bags.size, before, departures, bags, events, result)

  var lost = List<Bag>(), next: Size = 0, done: Size = 0
  while done < bags.size {
    invariant @have_moved(done, before, departures, bags, events, lost)
    invariant next <= @incidents.size
    invariant done == bags.size
      or cell_after(@incidents, next, corner()).departure <= departures[done]

    next += count_leading(@incidents[next..], incident => {
      incident.departure + incident.move.departures <= events[done]
    })

    // The next bag may be far behind, and then its incident and its bit aren't in the cache.
    for line in 1..=4 { @incidents.prefetch(next + 16 + 4 * line) }
    incident = @incidents[next]
    if events.get(done + 4) is some(later) {
      @crowded.prefetch((Int(later) + incident.arrival - incident.departure) / 64)
    }

    spec start = cell_after(@incidents, next, corner()).departure
    prove incident.has_right_outcome() by { incident_fits(self, next) }
    prove every at in done..bags.size {
      if start <= departures[at] < incident.departure_end() {
        @moved(before[at], departures[at]) == @moved_through(incident, before[at], departures[at])
      }
    } by {
      is_moved_through(self, next, before[at], departures[at])
    }

    if events[done] >= incident.departure {
      spec (bags_then, events_then, lost_then) = (bags[..], events[..], lost)
      events[done] = @go_through(incident, events[done], edit bags[done])
      if incident.move is :vanish { lost.push(bags[done]) }
      proof one_more_has_moved(
        self,
        done,
        before,
        departures,
        bags_then,
        events_then,
        lost_then,
        bags[done],
        events[done],
      )
      done += 1
    }

    // The departures before an incident are matched, in order, with the arrivals before it.
    shift = incident.arrival -% incident.departure
    spec first = done
    while done < bags.size and events[done] < incident.departure {
      invariant first <= done and @have_moved(done, before, departures, bags, events, lost)

      spec (bags_then, events_then) = (bags[..], events[..])
      prove start <= departures[done]
      prove (events[done] +% shift) == Int(events[done]) + incident.arrival - incident.departure
      events[done] = events[done] +% shift
      bags[done].add_step(:matched, @is_crowded(events[done]))
      proof one_more_has_moved(
        self,
        done,
        before,
        departures,
        bags_then,
        events_then,
        lost,
        bags[done],
        events[done],
      )
      done += 1
    }
  }

  lost
}

// Returns the bag's arrival, or if it has none, the next one.
inline fn Crossing.go_through(self, incident: Incident, departure: u32, edit bag: Bag) -> u32 {
  proved require incident.departure <= departure < incident.departure_end()
  claim bag.number == old bag.number
  claim bag.is_like(result, @moved_through(incident, old bag, departure))

  bag.add_step(incident.outcome, incident.move is :pair and @is_crowded(incident.arrival))
  if incident.move is :merge and departure > incident.departure { bag.seat += incident.front_seats }
  if incident.move is :split and bag.seat >= incident.front_seats {
    bag.seat -= incident.front_seats
    return incident.arrival + 1
  }

  incident.arrival
}

inline fn Crossing.is_crowded(self, arrival: u32) -> Bool {
  claim result == @has_crowded_bit(arrival)

  (@crowded[arrival / 64] >> (arrival % 64)) & 1 == 1
}

spec fn Crossing.has_crowded_bit(self, arrival: Int) -> Bool {
  opaque

  0 <= arrival < 64 * @crowded.size and (@crowded[arrival / 64] >> (arrival % 64)) & 1 == 1
}

pub inline fn Bag.add_step(edit self, outcome: Outcome, is_crowded: Bool = false) {
  @outcome = outcome
  @identity.add_step(outcome, is_crowded)
}

// `lost` has, in order, those of the bags whose travelers have no seats.
fn remove_lost(
  edit bags: List<Bag>,
  edit events: List<u32>,
  lost: [Bag],
  _travelers: ProofOnly<List<Traveler>>,
) {
  proved require describe(_travelers, bags, events), are_numbered_in_order(lost)
  proved require every gone in lost {
    has_number(bags, gone.number)
      and gone.number < _travelers.size
      and _travelers[gone.number].seat is none
  }

  proved require every bag in bags {
    _travelers[bag.number].seat is not none or has_number(lost, bag.number)
  }

  claim are_the_rest(bags, events, old bags, _travelers)

  var kept = List<Bag>(), kept_events = List<u32>(), first: Size = 0
  for _done, gone in lost {
    invariant first <= bags.size
    invariant if _done == 0 {
      first == 0
    } else {
      first > 0 and bags[first - 1].number == lost[_done - 1].number
    }

    invariant are_the_rest(kept, kept_events, bags[..first], _travelers)

    end = first + count_leading(bags[first..], bag => bag.number < gone.number)
    prove end < bags.size and bags[end].number == gone.number
    proof {
      none_is_lost_between(bags, lost, _done, first, end)
      keep_between(kept, kept_events, bags, events, first, end, end + 1, _travelers)
    }

    kept.extend(bags[first..end])
    kept_events.extend(events[first..end])
    first = end + 1
  }

  proof {
    none_is_lost_between(bags, lost, lost.size, first, bags.size)
    keep_between(kept, kept_events, bags, events, first, bags.size, bags.size, _travelers)
  }

  kept.extend(bags[first..])
  kept_events.extend(events[first..])
  (bags, events) = (kept, kept_events)
}
