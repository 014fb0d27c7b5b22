// What a Crossing says about the number of bags in each shadow, and why the tracker keeps that
// true.
part of tracking

spec fn corner() -> Cell { Cell { departure: 0, arrival: 0 } }

spec fn Riders.count(self) -> Int { @end - @first }

// A shadow that isn't listed has one bag.
spec fn bags_in(shared: [Riders], event: Int) -> Int {
  claim result >= 1
  claim result == 1 or any riders in shared { riders.event == event }

  last = shared.last() else return 1
  if last.event == event { last.count() } else { bags_in(shared[..shared.size - 1], event) }
}

spec fn is_new(newcomers: [Newcomer], event: Int) -> Bool {
  newcomers.any(newcomer => newcomer.event == event)
}

spec fn are_sorted(shared: [Riders]) -> Bool {
  every j in 0..shared.size {
    shared[j].event >= 0 and every i in 0..j { shared[i].event < shared[j].event }
  }
}

spec fn are_shared_before(shared: [Riders], event: Int) -> Bool {
  are_sorted(shared) and every riders in shared { riders.event < event }
}

spec fn are_new_before(newcomers: [Newcomer], event: Int) -> Bool {
  every j in 0..newcomers.size {
    newcomers[j].event < event
      and newcomers[j].outcome is :appeared | :already_on_belt | :joined | :split
      and every i in 0..j { newcomers[i].event < newcomers[j].event }
  }
}

// `next` is the first of them that's at this event or a later one.
spec fn is_cursor(shared: [Riders], next: Int, event: Int) -> Bool {
  0 <= next <= shared.size
    and (next == 0 or shared[next - 1].event < event)
    and (next == shared.size or shared[next].event >= event)
}

spec fn have_same_bags(before: [Riders], after: [Riders], end: Int) -> Bool {
  every j in 0..end { bags_in(after, j) == bags_in(before, j) }
}

spec fn have_same_newcomers(before: [Newcomer], after: [Newcomer], end: Int) -> Bool {
  every j in 0..end { is_new(after, j) == is_new(before, j) }
}

// Each plain match from `start` to the incident arrives with the bags that it left with.
spec fn are_matched(
  start: Cell,
  incident: Incident,
  leaving: [Riders],
  arriving: [Riders],
) -> Bool {
  shift = Int(incident.arrival) - Int(incident.departure)
  every j in start.arrival..Int(incident.arrival) {
    bags_in(arriving, j) == bags_in(leaving, j - shift)
  }
}

// Each seat in the incident's arrivals is for one bag that left, or else for a newcomer.
spec fn seats_fit(
  incident: Incident,
  leaving: [Riders],
  arriving: [Riders],
  newcomers: [Newcomer],
) -> Bool {
  (departure, arrival) = (Int(incident.departure), Int(incident.arrival))
  (left, came) = (bags_in(leaving, departure), bags_in(arriving, arrival))
  match incident.move {
    :vanish => true
    :appear => came == 1 and is_new(newcomers, arrival)
    :pair => came == left and not is_new(newcomers, arrival)
    :merge => incident.front_seats == left
      and came == left + bags_in(leaving, departure + 1)
      and not is_new(newcomers, arrival)
    :split => incident.front_seats == came
      and came + bags_in(arriving, arrival + 1) == max(left, 2)
      and not is_new(newcomers, arrival)
      and is_new(newcomers, arrival + 1) == (left == 1)
  }
}

spec fn fits(
  start: Cell,
  incident: Incident,
  leaving: [Riders],
  arriving: [Riders],
  newcomers: [Newcomer],
) -> Bool {
  opaque

  incident.has_right_outcome()
    and are_matched(start, incident, leaving, arriving)
    and (every j in start.arrival..Int(incident.arrival) { not is_new(newcomers, j) })
    and seats_fit(incident, leaving, arriving, newcomers)
}

spec fn are_linked(incidents: [Incident]) -> Bool {
  every k in 0..incidents.size {
    cell_after(incidents, k, corner())
      .is_matched_up_to(incidents[k].departure, incidents[k].arrival)
  }
}

spec fn all_fit(
  incidents: [Incident],
  count: Int,
  leaving: [Riders],
  arriving: [Riders],
  newcomers: [Newcomer],
) -> Bool {
  count <= incidents.size and are_linked(incidents) and every k in 0..count {
    fits(cell_after(incidents, k, corner()), incidents[k], leaving, arriving, newcomers)
  }
}

proof fn later_riders_are_elsewhere(shared: [Riders], count: Int, event: Int) {
  require 0 <= count <= shared.size, every k in count..shared.size { shared[k].event != event }
  claim bags_in(shared, event) == bags_in(shared[..count], event)

  if count < shared.size {
    later_riders_are_elsewhere(shared[..shared.size - 1], count, event)
  }
}

proof fn ends_before(incidents: [Incident], earlier: Int, later: Int) {
  require are_linked(incidents), 0 <= earlier < later < incidents.size
  claim incidents[earlier].departure_end() <= cell_after(incidents, later, corner()).departure
  claim incidents[earlier].arrival_end() <= cell_after(incidents, later, corner()).arrival

  if earlier + 1 < later { ends_before(incidents, earlier, later - 1) }
}

proof fn still_fits(
  start: Cell,
  incident: Incident,
  leaving: [Riders],
  shared_before: [Riders],
  arriving: [Riders],
  new_before: [Newcomer],
  newcomers: [Newcomer],
) {
  require start.arrival >= 0, fits(start, incident, leaving, shared_before, new_before)
  require have_same_bags(shared_before, arriving, incident.arrival_end())
  require have_same_newcomers(new_before, newcomers, incident.arrival_end())
  claim fits(start, incident, leaving, arriving, newcomers)
}

// Passing incident `k` doesn't disturb those before it.
proof fn still_fit(
  before: [Incident],
  incidents: [Incident],
  k: Int,
  leaving: [Riders],
  shared_before: [Riders],
  arriving: [Riders],
  new_before: [Newcomer],
  newcomers: [Newcomer],
) {
  require 0 <= k < before.size, all_fit(before, k, leaving, shared_before, new_before)
  require incidents.size == before.size,
    are_linked(incidents),
    every m in 0..k { incidents[m] == before[m] }
  require have_same_bags(shared_before, arriving, cell_after(before, k, corner()).arrival)
  require have_same_newcomers(new_before, newcomers, cell_after(before, k, corner()).arrival)
  claim all_fit(incidents, k, leaving, arriving, newcomers)

  prove every m in 0..k {
    fits(cell_after(incidents, m, corner()), incidents[m], leaving, arriving, newcomers)
  } by {
    ends_before(before, m, k)
    still_fits(
      cell_after(before, m, corner()),
      before[m],
      leaving,
      shared_before,
      arriving,
      new_before,
      newcomers,
    )
  }
}

// `found` has the incidents of each of the pieces.
spec fn are_found_in(found: [Incidents], section: Section, pieces: [Piece]) -> Bool {
  section.remembers(first_cell) and found.size == pieces.size and every k in 0..pieces.size {
    link(found[k].entries, cell_of(pieces[k].start), cell_of(pieces[k].end))
      and mark_losses(found[k].entries, section)
      and section.examine(pieces[k]) returns _
      and include_faults(found[k].entries, pieces[k], section.examine(pieces[k]).alignment.spans)
  }
}

proof fn is_of_section(
  crossing: Crossing,
  joined: [Incident],
  found: [Incidents],
  section: Section,
  pieces: [Piece],
) {
  require are_found_in(found, section, pieces), are_among(joined, crossing.incidents)
  require every k in 0..pieces.size { are_among(found[k].entries, joined) }
  require crossing.departures() == section.from.events.size
  require crossing.arrivals() == section.to.events.size
  require crossing.ends_at_scanner == section.to.has_scanner
  require mark_losses(crossing.incidents, section)
  claim crossing.is_of(section, pieces)

  prove every k in 0..pieces.size {
    crossing.has_faults(pieces[k], section.examine(pieces[k]).alignment.spans)
  } by {
    spans = section.examine(pieces[k]).alignment.spans
    faults_stay(found[k].entries, joined, pieces[k], spans)
  }
}
