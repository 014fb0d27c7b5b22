// Why a party's bags stay like its travelers as it's carried.
part of tracking

spec fn are_numbered_in_order(bags: [Bag]) -> Bool {
  every j in 0..bags.size {
    every i in 0..j { bags[i].number < bags[j].number }
  }
}

proof fn numbers_are_kept(before: [Bag], after: [Bag]) {
  require after.size == before.size,
    every at in 0..after.size { after[at].number == before[at].number }
  claim every n: Int { has_number(after, n) == has_number(before, n) }
}

spec fn Crossing.moved(self, bag: Bag, event: Int) -> Traveler {
  @carried(Traveler {
    seat: Seat { event, rank: bag.seat },
    outcome: bag.outcome,
    doubt: bag.identity.doubt,
  })
}

spec fn Crossing.moved_through(self, incident: Incident, bag: Bag, event: Int) -> Traveler {
  @carried_through(incident, Seat { event, rank: bag.seat }, bag.identity.doubt)
}

proof fn is_moved_through(crossing: Crossing, k: Int, bag: Bag, event: Int) {
  require crossing.leaves_by(k, event)
  claim crossing.moved(bag, event) == crossing.moved_through(crossing.incidents[k], bag, event)

  is_incident_from(crossing, k, event)
}

// The first `done` of the bags have moved on, and `lost` has those of them that didn't arrive.
spec fn Crossing.have_moved(
  self,
  done: Int,
  before: [Bag],
  departures: [u32],
  bags: [Bag],
  events: [u32],
  lost: [Bag],
) -> Bool {
  0 <= done <= before.size
    and departures.size == before.size
    and bags.size == before.size
    and events.size == before.size
    and (every at in done..before.size { bags[at] == before[at] and events[at] == departures[at] })
    and (every at in 0..done {
      moved = @moved(before[at], departures[at])
      bags[at].number == before[at].number
        and bags[at].is_like(events[at], moved)
        and (moved.seat is not none or has_number(lost, before[at].number))
    })
    and are_numbered_in_order(lost)
    and every gone in lost {
      any at in 0..done {
        gone == bags[at] and @moved(before[at], departures[at]).seat is none
      }
    }
}

proof fn one_more_has_moved(
  crossing: Crossing,
  done: Int,
  before: [Bag],
  departures: [u32],
  bags: [Bag],
  events: [u32],
  lost: [Bag],
  bag: Bag,
  event: u32,
) {
  require crossing.have_moved(done, before, departures, bags, events, lost), done < before.size
  require are_numbered_in_order(before)

  spec moved = crossing.moved(before[done], departures[done])

  require bag.number == before[done].number, bag.is_like(event, moved)

  claim crossing.have_moved(
    done + 1,
    before,
    departures,
    bags.with_item_at(done, bag),
    events.with_item_at(done, event),
    if moved.seat is none { lost + [bag] } else { lost },
  )
}

// `kept` has just those of the bags that have seats.
spec fn are_the_rest(kept: [Bag], events: [u32], bags: [Bag], travelers: [Traveler]) -> Bool {
  describe(travelers, kept, events)
    and (every bag in kept {
      travelers[bag.number].seat is not none
        and bags.last() is some(last)
        and bag.number <= last.number
    })
    and every bag in bags {
      bag.number < travelers.size
        and (travelers[bag.number].seat is none or has_number(kept, bag.number))
    }
}

proof fn none_is_lost_between(bags: [Bag], lost: [Bag], done: Int, first: Int, end: Int) {
  require are_numbered_in_order(bags), are_numbered_in_order(lost)
  require 0 <= done <= lost.size, 0 <= first <= end <= bags.size
  require done == 0 or (first > 0 and bags[first - 1].number == lost[done - 1].number)
  require done == lost.size or (end < bags.size and bags[end].number == lost[done].number)
  claim every at in first..end { not has_number(lost, bags[at].number) }
}

// Bags `first..end` have seats, and those from there to `next` don't.
proof fn keep_between(
  kept: [Bag],
  kept_events: [u32],
  bags: [Bag],
  events: [u32],
  first: Int,
  end: Int,
  next: Int,
  travelers: [Traveler],
) {
  require describe(travelers, bags, events), 0 <= first <= end <= next <= bags.size
  require are_the_rest(kept, kept_events, bags[..first], travelers)
  require every at in first..next { (travelers[bags[at].number].seat is not none) == (at < end) }
  claim are_the_rest(
    kept + bags[first..end],
    kept_events + events[first..end],
    bags[..next],
    travelers,
  )

  more = kept + bags[first..end]
  prove every at in first..end {
    more[kept.size + at - first] == bags[at] and has_number(more, bags[at].number)
  }

  prove every at in 0..first { bags[..first][at] == bags[at] }
  prove describe(travelers, more, kept_events + events[first..end])
}
