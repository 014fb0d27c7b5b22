// Why a party's bags stay like its travelers as it's carried.
part of tracking

spec fn are_numbered_in_order(bags: [Bag]) -> Bool {
  every j in 0..bags.size {
    every i in 0..j { bags[i].number < bags[j].number }
  }
}

spec fn Bag.traveler(self, event: Int) -> Traveler {
  Traveler {
    seat: Seat { event, rank: @seat },
    outcome: @outcome,
    recent_doubt: @identity.recent_doubt,
    has_merged: @identity.has_merged,
  }
}

spec fn Crossing.moved(self, bag: Bag, event: Int) -> Traveler { @carried(bag.traveler(event)) }

spec fn Crossing.moved_through(self, incident: Incident, bag: Bag, event: Int) -> Traveler {
  @carried_through(incident, Seat { event, rank: bag.seat }, bag.traveler(event))
}

proof fn is_moved_through(crossing: Crossing, k: Int, bag: Bag, event: Int) {
  require crossing.leaves_by(k, event)
  claim crossing.moved(bag, event) == crossing.moved_through(crossing.incidents[k], bag, event)

  is_incident_from(crossing, k, event)
}

// The first `done` of the bags have moved on, and `lost` has those of them that didn't arrive.
spec fn Crossing.have_moved(
  self,
  done: Int,
  before: [Bag],
  departures: [u32],
  bags: [Bag],
  events: [u32],
  lost: [Bag],
) -> Bool {
  0 <= done <= before.size
    and departures.size == before.size
    and bags.size == before.size
    and events.size == before.size
    and (every at in done..before.size { bags[at] == before[at] and events[at] == departures[at] })
    and (every at in 0..done {
      moved = @moved(before[at], departures[at])
      bags[at].number == before[at].number
        and bags[at].is_like(events[at], moved)
        and (moved.seat is not none or has_number(lost, before[at].number))
    })
    and are_numbered_in_order(lost)
    and every gone in lost {
      any at in 0..done {
        gone == bags[at] and @moved(before[at], departures[at]).seat is none
      }
    }
}

// `kept` has just those of the bags that have seats.
spec fn are_the_rest(kept: [Bag], events: [u32], bags: [Bag], travelers: [Traveler]) -> Bool {
  describe(travelers, kept, events)
    and (every bag in kept {
      travelers[bag.number].seat is not none
        and bags.last() is some(last)
        and bag.number <= last.number
    })
    and every bag in bags {
      bag.number < travelers.size
        and (travelers[bag.number].seat is none or has_number(kept, bag.number))
    }
}
