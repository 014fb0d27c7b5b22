// What each crossing does, followed along the line.
part of itineraries

spec fn bags_at(crossings: [Crossing], sensor: Int, event: Int) -> Int {
  if 0 < sensor <= crossings.size { crossings[sensor - 1].bags_arriving(event) } else { 1 }
}

spec fn is_seat(crossings: [Crossing], sensor: Int, seat: Seat) -> Bool {
  crossings.size > 0
    and 0 <= sensor <= crossings.size
    and 0 <= seat.event < events_at(crossings, sensor)
    and 0 <= seat.rank < bags_at(crossings, sensor, seat.event)
}

// A bag's seat is a real one, which it shares only after a merge, and a newcomer's only if it's
// new.
pub proof fn is_seated(crossings: [Crossing], bag: BagId, sensor: Int) {
  require form_a_line(crossings)
  decreases sensor

  spec traveler = bag.at(crossings, sensor)
  claim if traveler.seat is some(seat) {
    is_seat(crossings, sensor, seat)
      and (sensor == crossings.size or crossings[sensor].has_leaving(seat))
      and (bags_at(crossings, sensor, seat.event) == 1 or traveler.has_merged)
      and (sensor == 0 or crossings[sensor - 1].has_newcomer(seat.event) == (bag.sensor == sensor))
  }

  if bag.is_seen_by(crossings, sensor) and sensor > bag.sensor {
    is_seated(crossings, bag, sensor - 1)
    before = bag.at(crossings, sensor - 1)
    if before.seat is some(seat) { route_arrives(crossings[sensor - 1], before, seat) }
  } else if sensor > 0 and traveler.seat is some(seat) {
    // A joined bag may be certain, but even the last seat in a newcomer's shadow is its own.
    crossing = crossings[sensor - 1]
    seat_is_filled(crossing, Seat { ..seat, rank: crossing.bags_arriving(seat.event) - 1 })
  }
}

proof fn merge_is_remembered(crossings: [Crossing], bag: BagId, sensor: Int, later: Int) {
  require bag.at(crossings, sensor).has_merged, sensor <= later <= crossings.size
  claim bag.at(crossings, later).has_merged

  if later > sensor { merge_is_remembered(crossings, bag, sensor, later - 1) }
}

// Bags that were first seen at the same sensor never overtake each other.
pub proof fn stay_in_line(crossings: [Crossing], ahead: BagId, behind: BagId, sensor: Int) {
  require form_a_line(crossings), ahead.sensor == behind.sensor, ahead.item < behind.item
  decreases sensor
  claim if ahead.at(crossings, sensor).seat is some(first)
      and behind.at(crossings, sensor).seat is some(second) {
    first.is_ahead_of(second)
  }

  if ahead.is_seen_by(crossings, sensor) and sensor > ahead.sensor {
    stay_in_line(crossings, ahead, behind, sensor - 1)
    is_seated(crossings, ahead, sensor - 1)
    is_seated(crossings, behind, sensor - 1)
    if ahead.at(crossings, sensor - 1).seat is some(first)
        and behind.at(crossings, sensor - 1).seat is some(second) {
      route_keeps_order(crossings[sensor - 1], first, second)
    }
  }
}

proof fn seats_differ(crossings: [Crossing], bag: BagId, other: BagId, sensor: Int) {
  require form_a_line(crossings), bag != other
  decreases sensor
  claim bag.at(crossings, sensor).seat is none
    or bag.at(crossings, sensor).seat != other.at(crossings, sensor).seat

  is_seated(crossings, bag, sensor)
  is_seated(crossings, other, sensor)
  if bag.sensor == other.sensor {
    if bag.item < other.item { stay_in_line(crossings, bag, other, sensor) }
    if other.item < bag.item { stay_in_line(crossings, other, bag, sensor) }
  } else if bag.is_seen_by(crossings, sensor - 1)
      and other.is_seen_by(crossings, sensor - 1)
      and sensor <= crossings.size {
    seats_differ(crossings, bag, other, sensor - 1)
    is_seated(crossings, bag, sensor - 1)
    is_seated(crossings, other, sensor - 1)
    if bag.at(crossings, sensor - 1).seat is some(one)
        and other.at(crossings, sensor - 1).seat is some(two) {
      if one.is_ahead_of(two) {
        route_keeps_order(crossings[sensor - 1], one, two)
      } else {
        route_keeps_order(crossings[sensor - 1], two, one)
      }
    }
  }
}

spec fn occupant(crossings: [Crossing], sensor: Int, seat: Seat) -> BagId {
  decreases sensor

  if not 0 < sensor <= crossings.size { return BagId { sensor: 0, item: seat.event } }

  crossing = crossings[sensor - 1]
  if crossing.newcomers.find_where(newcomer => newcomer.event == seat.event) is some(item) {
    return BagId { sensor, item }
  }

  occupant(crossings, sensor - 1, crossing.source(seat))
}

proof fn seat_has_occupant(crossings: [Crossing], sensor: Int, seat: Seat) {
  require form_a_line(crossings), is_seat(crossings, sensor, seat)
  decreases sensor
  claim occupant(crossings, sensor, seat).at(crossings, sensor).seat == seat

  if sensor > 0 {
    crossing = crossings[sensor - 1]
    seat_is_filled(crossing, seat)
    if not crossing.has_newcomer(seat.event) {
      seat_has_occupant(crossings, sensor - 1, crossing.source(seat))
    }
  }
}
