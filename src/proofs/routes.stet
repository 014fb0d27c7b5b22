// The routes through a crossing keep the bags in order, and fill every seat but the newcomers'.
part of tracking

// The departure is in incident `k`, or among the plain matches that lead to it.
spec fn Crossing.leaves_by(self, k: Int, event: Int) -> Bool {
  0 <= k < @incidents.size
    and cell_after(@incidents, k, corner()).departure <= event < @incidents[k].departure_end()
}

spec fn Crossing.incident_from(self, event: Int) -> Int {
  opaque

  claim 0 <= result < @incidents.size
  claim if 0 <= event < @departures() { @leaves_by(result, event) }

  @incidents.find_where(incident => event < incident.departure_end()) else @incidents.size - 1
}

proof fn is_incident_from(crossing: Crossing, k: Int, event: Int) {
  require crossing.leaves_by(k, event)
  claim crossing.incident_from(event) == k

  prove every m in 0..k { crossing.incidents[m].departure_end() <= event } by {
    ends_before(crossing.incidents, m, k)
  }

  unfold crossing.incident_from(event)
}

proof fn incident_fits(crossing: Crossing, k: Int) {
  require 0 <= k < crossing.incidents.size

  spec incident = crossing.incidents[k]
  spec start = cell_after(crossing.incidents, k, corner())
  claim incident.has_right_outcome()
    and start.is_matched_up_to(incident.departure, incident.arrival)
  claim are_matched(start, incident, crossing.leaving, crossing.arriving)
  claim every j in start.arrival..Int(incident.arrival) { not is_new(crossing.newcomers, j) }
  claim seats_fit(incident, crossing.leaving, crossing.arriving, crossing.newcomers)
  claim k == crossing.incidents.size - 1
    or (incident.departure_end() <= crossing.departures()
      and incident.arrival_end() <= crossing.arrivals())

  unfold fits(start, incident, crossing.leaving, crossing.arriving, crossing.newcomers)
  if k < crossing.incidents.size - 1 {
    ends_before(crossing.incidents, k, crossing.incidents.size - 1)
  }
}
