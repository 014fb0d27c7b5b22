// The routes through a crossing keep the bags in order, and fill every seat but the newcomers'.
part of tracking

// The departure is in incident `k`, or among the plain matches that lead to it.
spec fn Crossing.leaves_by(self, k: Int, event: Int) -> Bool {
  0 <= k < @incidents.size
    and cell_after(@incidents, k, corner()).departure <= event < @incidents[k].departure_end()
}

spec fn Crossing.incident_from(self, event: Int) -> Int {
  opaque

  claim 0 <= result < @incidents.size
  claim if 0 <= event < @departures() { @leaves_by(result, event) }

  @incidents.find_where(incident => event < incident.departure_end()) else @incidents.size - 1
}

proof fn is_incident_from(crossing: Crossing, k: Int, event: Int) {
  require crossing.leaves_by(k, event)
  claim crossing.incident_from(event) == k

  prove every m in 0..k { crossing.incidents[m].departure_end() <= event } by {
    ends_before(crossing.incidents, m, k)
  }
}

proof fn incident_fits(crossing: Crossing, k: Int) {
  require 0 <= k < crossing.incidents.size

  spec incident = crossing.incidents[k]
  spec start = cell_after(crossing.incidents, k, corner())
  claim incident.has_right_outcome()
    and start.is_matched_up_to(incident.departure, incident.arrival)
  claim are_matched(start, incident, crossing.leaving, crossing.arriving)
  claim every j in start.arrival..Int(incident.arrival) { not is_new(crossing.newcomers, j) }
  claim seats_fit(incident, crossing.leaving, crossing.arriving, crossing.newcomers)
  claim k == crossing.incidents.size - 1
    or (incident.departure_end() <= crossing.departures()
      and incident.arrival_end() <= crossing.arrivals())

  if k < crossing.incidents.size - 1 {
    ends_before(crossing.incidents, k, crossing.incidents.size - 1)
  }
}

pub spec fn Crossing.has_newcomer(self, event: Int) -> Bool { is_new(@newcomers, event) }

pub proof fn route_arrives(crossing: Crossing, traveler: Traveler, seat: Seat) {
  require traveler.seat == seat, crossing.has_leaving(seat)
  claim if crossing.route(seat) is some(to) {
    crossing.has_arriving(to)
      and not crossing.has_newcomer(to.event)
      and (crossing.bags_arriving(to.event) == 1
        or crossing.bags_leaving(seat.event) > 1
        or crossing.carried(traveler).has_merged)
  }

  incident_fits(crossing, crossing.incident_from(seat.event))
}

// It arrives in incident `k`, or among the plain matches that lead to it.
spec fn Crossing.arrives_by(self, k: Int, event: Int) -> Bool {
  0 <= k < @incidents.size
    and cell_after(@incidents, k, corner()).arrival <= event < @incidents[k].arrival_end()
}

pub proof fn route_keeps_order(crossing: Crossing, ahead: Seat, behind: Seat) {
  require crossing.has_leaving(ahead), crossing.has_leaving(behind), ahead.is_ahead_of(behind)
  claim if crossing.route(ahead) is some(first) and crossing.route(behind) is some(second) {
    first.is_ahead_of(second)
  }

  k = crossing.incident_from(ahead.event)
  m = crossing.incident_from(behind.event)
  if k < m { ends_before(crossing.incidents, k, m) }
}

spec fn Crossing.incident_to(self, event: Int) -> Int {
  opaque

  claim 0 <= result < @incidents.size
  claim if 0 <= event < @arrivals() { @arrives_by(result, event) }

  @incidents.find_where(incident => event < incident.arrival_end()) else @incidents.size - 1
}

// The seat from which a bag comes to this one, unless it's a newcomer's.
pub spec fn Crossing.source(self, seat: Seat) -> Seat {
  opaque

  incident = @incidents[@incident_to(seat.event)]
  (departure, arrival) = (Int(incident.departure), Int(incident.arrival))
  if seat.event < arrival {
    return Seat { ..seat, event: seat.event + departure - arrival }
  }

  if seat.event > arrival {
    return Seat { event: departure, rank: seat.rank + incident.front_seats }
  }

  if incident.move is :merge and seat.rank >= incident.front_seats {
    return Seat { event: departure + 1, rank: seat.rank - incident.front_seats }
  }

  Seat { ..seat, event: departure }
}

pub proof fn seat_is_filled(crossing: Crossing, seat: Seat) {
  require crossing.has_arriving(seat)
  claim if crossing.has_newcomer(seat.event) {
    seat.rank == 0
  } else {
    crossing.has_leaving(crossing.source(seat)) and crossing.route(crossing.source(seat)) == seat
  }

  k = crossing.incident_to(seat.event)
  from = crossing.source(seat)
  incident_fits(crossing, k)
  if not crossing.has_newcomer(seat.event) { is_incident_from(crossing, k, from.event) }
}

pub proof fn merge_is_carried(
  crossing: Crossing,
  piece: Piece,
  spans: [Span],
  span: Span,
  traveler: Traveler,
) {
  require crossing.has_faults(piece, spans), spans.has(span), span.move is :merge
  require traveler.seat is some(seat) and uses_departure(span, seat.event - piece.start.departure)

  spec after = crossing.carried(traveler)
  claim after.outcome == :merged and after.has_merged
  claim after.seat is some(seat) and seat.event == piece.start.arrival + span.arrival

  (departure, arrival) =
    (piece.start.departure + span.departure, piece.start.arrival + span.arrival)
  found = crossing.incidents.find_where(incident => {
    incident.move is :merge and incident.departure == departure and incident.arrival == arrival
  })

  if found is some(k) and traveler.seat is some(seat) {
    incident_fits(crossing, k)
    is_incident_from(crossing, k, seat.event)
  }
}

pub proof fn loss_is_carried(
  crossing: Crossing,
  section: Section,
  pieces: [Piece],
  traveler: Traveler,
  seat: Seat,
) {
  require crossing.is_of(section, pieces), traveler.seat == seat, crossing.has_leaving(seat)
  require crossing.route(seat) is none
  claim (crossing.carried(traveler).outcome == :diverted) == (section.diverts_at(seat.event) > 0)

  spec evidence = Evidence {
    outcome: :vanished,
    is_scanned: false,
    is_crowded: section.has_shadow_where_due(seat.event),
    is_disturbed: section.diverts_at(seat.event) > 1,
  }

  claim crossing.carried(traveler).recent_doubt == doubt_after(traveler.recent_doubt, evidence)
}
