// Carries a party of bags through a crossing.
part of tracking

// A bag's place at a sensor: the event whose shadow it's in, and how many bags are ahead of it
// there.
pub spec data Seat { event: Int, rank: Int }

pub spec fn Seat.is_ahead_of(self, other: Seat) -> Bool {
  @event < other.event or (@event == other.event and @rank < other.rank)
}

pub spec fn Crossing.has_leaving(self, seat: Seat) -> Bool {
  0 <= seat.event < @departures() and 0 <= seat.rank < @bags_leaving(seat.event)
}

pub spec fn Crossing.has_arriving(self, seat: Seat) -> Bool {
  0 <= seat.event < @arrivals() and 0 <= seat.rank < @bags_arriving(seat.event)
}

// Where the bag in this seat arrives, or none if it doesn't.
pub spec fn Crossing.route(self, seat: Seat) -> Seat? {
  opaque

  route_through(@incidents[@incident_from(seat.event)], seat)
}

// The incident has to be the first that doesn't end before the seat.
spec fn route_through(incident: Incident, seat: Seat) -> Seat? {
  (departure, arrival) = (Int(incident.departure), Int(incident.arrival))
  if seat.event < departure {
    return Seat { ..seat, event: seat.event + arrival - departure }
  }

  match incident.move {
    :vanish => none
    :merge if seat.event > departure => Seat {
      event: arrival,
      rank: seat.rank + incident.front_seats,
    }
    :split if seat.rank >= incident.front_seats => {
      Seat { event: arrival + 1, rank: seat.rank - incident.front_seats }
    }
    :pair | :merge | :split | :appear => Seat { ..seat, event: arrival }
  }
}

// One bag at one sensor, as claims describe it. It has no seat once it has failed to arrive.
// `recent_doubt` is its first since its last scanner.
pub spec data Traveler {
  seat: Seat?,
  outcome: Outcome? = none,
  recent_doubt: Doubt? = none,
  has_merged: Bool = false,
}

// The doubt that its row shows.
pub spec fn Traveler.doubt(self) -> Doubt? {
  if @recent_doubt is not none { return @recent_doubt }
  if @has_merged { :merged } else { none }
}

// The same bag at the next sensor.
pub spec fn Crossing.carried(self, traveler: Traveler) -> Traveler {
  opaque

  claim result.seat == if traveler.seat is some(seat) { @route(seat) } else { none }
  claim if traveler.has_merged { result.has_merged }
  claim if traveler.recent_doubt is not none and (result.seat is none or not @ends_at_scanner) {
    result.recent_doubt == traveler.recent_doubt
  }

  seat = traveler.seat else return traveler
  @carried_through(@incidents[@incident_from(seat.event)], seat, traveler)
}

spec fn Crossing.carried_through(
  self,
  incident: Incident,
  seat: Seat,
  before: Traveler,
) -> Traveler {
  is_plain = seat.event < incident.departure
  outcome = if is_plain { Outcome.matched } else { incident.outcome }
  arrival = route_through(incident, seat)
  is_crowded = if arrival is some(there) {
    (is_plain or incident.move is :pair) and @has_crowded_bit(there.event)
  } else {
    incident.is_crowded_loss
  }

  evidence = Evidence {
    outcome,
    is_scanned: @ends_at_scanner and arrival is not none,
    is_crowded,
    has_strayed: not is_plain and incident.has_strayed,
    is_disturbed: not is_plain and incident.is_disturbed,
  }

  Traveler {
    seat: arrival,
    outcome,
    recent_doubt: doubt_after(before.recent_doubt, evidence),
    has_merged: before.has_merged or outcome is :merged,
  }
}

// Those that have seats are listed from the front to the back.
pub spec fn are_in_line(travelers: [Traveler]) -> Bool {
  every n in 0..travelers.size {
    every m in 0..n {
      if travelers[m].seat is some(ahead) and travelers[n].seat is some(behind) {
        ahead.is_ahead_of(behind)
      }
    }
  }
}

// Bags that are followed together, from the front to the back. Each list has an item for each of
// them. A bag's event and its seat in that shadow are at the sensor that the party has reached.
// `travelers` has every bag that it began with, by its number.
pub type Party {
  pub readonly bags: List<Bag>,
  pub readonly events: List<u32>,
  pub readonly travelers: ProofOnly<List<Traveler>>,
} where events.size == bags.size
  claim describe(@travelers, @bags, @events)
  claim every bag in @bags {
    bag.number < @travelers.size and @travelers[bag.number].seat is not none
  }
  claim every n in 0..@travelers.size { @travelers[n].seat is none or has_number(@bags, n) }

// A bag in one of the shadows of the line's first sensor.
pub spec fn entrant(event: Int) -> Traveler { Traveler { seat: Seat { event, rank: 0 } } }

pub spec fn Newcomer.traveler(self, is_scanned: Bool) -> Traveler {
  evidence = Evidence {
    outcome: @outcome,
    is_scanned,
    is_crowded: @is_crowded,
    is_disturbed: @is_disturbed,
  }

  Traveler {
    seat: Seat { event: @event, rank: 0 },
    outcome: @outcome,
    recent_doubt: doubt_after(none, evidence),
    has_merged: @outcome is :merged,
  }
}

// Returns the bags of events `first..end` at the line's first sensor.
pub fn Party.entering(first: Size, end: Size) -> Party {
  claim result.travelers.size == end - first
  claim every n in 0..end - first { result.travelers[n] == entrant(first + n) }

  var bags = List.filled(end - first, Bag { number: 0 }), events = List.filled(end - first, u32(0))
  spec travelers = range_list(first, end).map(event => entrant(event))
  for n in 0..end - first {
    (bags[n], events[n]) = (Bag { number: u32(n) }, u32(first + n))
  }

  Party { bags, events, travelers: proof_only(travelers) }
}

pub fn Party.of(newcomers: [Newcomer], is_scanned: Bool) -> Party {
  claim result.travelers == newcomers.map(newcomer => newcomer.traveler(is_scanned))

  var bags = List.filled(newcomers.size, Bag { number: 0 })
  spec travelers = newcomers.map(newcomer => newcomer.traveler(is_scanned))
  for n, newcomer in newcomers {
    bags[n] = Bag { number: u32(n) }
    Newcomer { outcome, is_crowded, is_disturbed, .. } = newcomer
    bags[n].add_step(Evidence { outcome, is_scanned, is_crowded, is_disturbed })
  }

  Party {
    bags,
    events: newcomers.map(newcomer => newcomer.event),
    travelers: proof_only(travelers),
  }
}

// `number` counts within the party. `outcome` is the latest, or none at the line's first sensor.
pub data Bag {
  number: u32,
  seat: u32 = 0,
  outcome: Outcome? = none,
  identity: Identity = Identity.new(),
}

pub spec fn Bag.is_like(self, event: Int, traveler: Traveler) -> Bool {
  @outcome == traveler.outcome
    and @identity.recent_doubt == traveler.recent_doubt
    and @identity.has_merged == traveler.has_merged
    and (traveler.seat is none or traveler.seat == Seat { event, rank: @seat })
}

pub spec fn has_number(bags: [Bag], number: Int) -> Bool { bags.any(bag => bag.number == number) }

// The bags are in order of number, and each is like the traveler that has its number.
pub spec fn describe(travelers: [Traveler], bags: [Bag], events: [u32]) -> Bool {
  events.size == bags.size and are_numbered_in_order(bags) and every at in 0..bags.size {
    bags[at].number < travelers.size and bags[at].is_like(events[at], travelers[bags[at].number])
  }
}

// Moves the party to the next sensor. The bags that don't arrive are taken out, and returned.
pub fn Crossing.carry(self, edit party: Party) -> List<Bag> {
  spec before = (old party).travelers
  spec after = before.map(traveler => @carried(traveler))
  proved require are_in_line(before)
  proved require every traveler in before {
    if traveler.seat is some(seat) { @has_leaving(seat) }
  }

  claim party.travelers == after
  claim every bag in result {
    bag.number < after.size and after[bag.number].seat is none and bag.is_like(0, after[bag.number])
  }

  claim every n in 0..after.size {
    has_number(result, n) == (before[n].seat is not none and after[n].seat is none)
  }

  lost = @move_each(edit party.bags, edit party.events)

  party.travelers = proof_only(after)
  if not lost.is_empty() {
    remove_lost(edit party.bags, edit party.events, lost, party.travelers)
  }

  lost
}

// Moves each bag, whether or not it arrives, and returns those that don't.
inline fn Crossing.move_each(self, edit bags: [Bag], edit events: [u32]) -> List<Bag> {
  require events.size == bags.size
  spec before = old bags
  spec departures = old events
  proved require are_numbered_in_order(before)
  proved require every j in 0..departures.size {
    departures[j] < @departures() and every i in 0..j { departures[i] <= departures[j] }
  }

  claim @have_moved(bags.size, before, departures, bags, events, result)

  var lost = List<Bag>(), next: Size = 0, done: Size = 0
  while done < bags.size {
    invariant @have_moved(done, before, departures, bags, events, lost)
    invariant done == bags.size
      or cell_after(@incidents, next, corner()).departure <= departures[done]

    next += count_leading(@incidents[next..], incident => {
      incident.departure + incident.move.departures <= events[done]
    })

    // The next bag may be far behind, and then its incident and its bit aren't in the cache.
    for line in 1..=4 { @incidents.prefetch(next + 16 + 4 * line) }
    incident = @incidents[next]
    if events.get(done + 4) is some(later) {
      @crowded.prefetch((Int(later) + incident.arrival - incident.departure) / 64)
    }

    spec start = cell_after(@incidents, next, corner()).departure
    prove every at in done..bags.size {
      if start <= departures[at] < incident.departure_end() {
        @moved(before[at], departures[at]) == @moved_through(incident, before[at], departures[at])
      }
    } by {
      is_moved_through(self, next, before[at], departures[at])
    }

    if events[done] >= incident.departure {
      events[done] = @go_through(incident, events[done], edit bags[done])
      if incident.move is :vanish { lost.push(bags[done]) }
      done += 1
    }

    // The departures before an incident are matched, in order, with the arrivals before it.
    shift = incident.arrival -% incident.departure
    spec first = done
    while done < bags.size and events[done] < incident.departure {
      invariant first <= done and @have_moved(done, before, departures, bags, events, lost)

      prove start <= departures[done]
      events[done] = events[done] +% shift
      bags[done].add_step(Evidence {
        outcome: :matched,
        is_scanned: @ends_at_scanner,
        is_crowded: @is_crowded(events[done]),
      })

      done += 1
    }
  }

  lost
}

// Returns the bag's arrival, or if it has none, the next one.
inline fn Crossing.go_through(self, incident: Incident, departure: u32, edit bag: Bag) -> u32 {
  proved require incident.departure <= departure < incident.departure_end()
  claim bag.number == old bag.number
  claim bag.is_like(result, @moved_through(incident, old bag, departure))

  is_crowded = match incident.move {
    :pair => @is_crowded(incident.arrival)
    :vanish => incident.is_crowded_loss
    :merge | :split | :appear => false
  }

  bag.add_step(Evidence {
    outcome: incident.outcome,
    is_scanned: @ends_at_scanner and incident.move is not :vanish,
    is_crowded,
    has_strayed: incident.has_strayed,
    is_disturbed: incident.is_disturbed,
  })

  if incident.move is :merge and departure > incident.departure { bag.seat += incident.front_seats }
  if incident.move is :split and bag.seat >= incident.front_seats {
    bag.seat -= incident.front_seats
    return incident.arrival + 1
  }

  incident.arrival
}

inline fn Crossing.is_crowded(self, arrival: u32) -> Bool {
  claim result == @has_crowded_bit(arrival)

  has_bit(@crowded, arrival)
}

spec fn Crossing.has_crowded_bit(self, arrival: Int) -> Bool {
  opaque

  0 <= arrival < 64 * @crowded.size and (@crowded[arrival / 64] >> (arrival % 64)) & 1 == 1
}

pub inline fn Bag.add_step(edit self, evidence: Evidence) {
  @outcome = evidence.outcome
  @identity.add_step(evidence)
}

// `lost` has, in order, those of the bags whose travelers have no seats.
fn remove_lost(
  edit bags: List<Bag>,
  edit events: List<u32>,
  lost: [Bag],
  _travelers: ProofOnly<List<Traveler>>,
) {
  proved require describe(_travelers, bags, events), are_numbered_in_order(lost)
  proved require every gone in lost {
    has_number(bags, gone.number)
      and gone.number < _travelers.size
      and _travelers[gone.number].seat is none
  }

  proved require every bag in bags {
    _travelers[bag.number].seat is not none or has_number(lost, bag.number)
  }

  claim are_the_rest(bags, events, old bags, _travelers)

  var kept = List<Bag>(), kept_events = List<u32>(), first: Size = 0
  for _done, gone in lost {
    invariant if _done == 0 {
      first == 0
    } else {
      first > 0 and bags[first - 1].number == lost[_done - 1].number
    }

    invariant are_the_rest(kept, kept_events, bags[..first], _travelers)

    end = first + count_leading(bags[first..], bag => bag.number < gone.number)

    kept.extend(bags[first..end])
    kept_events.extend(events[first..end])
    first = end + 1
  }

  kept.extend(bags[first..])
  kept_events.extend(events[first..])
  (bags, events) = (kept, kept_events)
}
