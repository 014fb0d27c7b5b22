// A plain version of everything after the input has been read, which the program has to agree with
// byte for byte. It handles one event at a time, and aligns each section whole in the plain table.
import ./conveyor { Conveyor, Sensor, Transfer }
import ./event_log { Event }
import ./pairing { Shadow }
import ./plain_table { PlainEntry, plain_alignment }
import ./section { Settings }
import ./units { Meters, Time }

type Finding {
  entry: PlainEntry,
  outcome: Text,
  lag: Int?,
  is_crowded: Bool,
  has_strayed: Bool = false,
  is_disturbed: Bool = false,
}

fn events_of(sensor: Sensor) -> List<Event> { sensor.events.events() }

fn traveled(sensor: Sensor, time: Time) -> Int { sensor.belt.traveled(time).units }

fn length_of(sensor: Sensor, event: Event) -> Int {
  traveled(sensor, event.cleared) - traveled(sensor, event.blocked)
}

// Returns how far `to`'s belt ran while the bag was held in `sensor`'s beam.
fn wait_of(sensor: Sensor, to: Sensor, event: Event) -> Int {
  own = sensor.belt.motion(event.blocked.units, event.cleared.units)
  next = to.belt.motion(event.blocked.units, event.cleared.units)
  if own.speed == 0 { return 0 }

  stretched = own.micrometers * next.speed.units / own.speed.units
  max(next.micrometers - max(own.micrometers, stretched), 0) / 1000
}

// Returns what `sensor` saw, as the section that ends at `to` measures it.
pub fn plain_shadows(sensor: Sensor, to: Sensor) -> List<Shadow> {
  distance = (to.position - sensor.position).units
  var shadows = List<Shadow>()
  for event in events_of(sensor) {
    length = length_of(sensor, event)
    time = if distance == 0 or length * 2 > distance { event.blocked } else { event.cleared }
    position = traveled(to, event.blocked) + wait_of(sensor, to, event) + distance
    gap = if shadows.last() is some(ahead) {
      position - ahead.position - ahead.length
    } else {
      5000
    }

    shadows.push(Shadow {
      time: time.units,
      position,
      length: min(length, 100_000),
      gap: gap.clamp(0, 5000),
    })
  }

  shadows
}

// Returns a transfer's spot, and the event that it's aimed at.
pub fn plain_aim(conveyor: Conveyor, transfer: Transfer, settings: Settings) -> (Int, Size?) {
  (from, to) = (conveyor.sensors[transfer.section], conveyor.sensors[transfer.section + 1])
  sensor = if transfer.kind is :divert { from } else { to }
  spot = traveled(to, transfer.time) + (to.position - transfer.position).units
  shadows = plain_shadows(sensor, to)
  var best: Size? = none, least = settings.tolerance.units + 1
  for at, event in events_of(sensor) {
    is_in_time = match transfer.kind {
      :divert => event.blocked < transfer.time
      :feed => event.blocked > transfer.time
    }

    front = shadows[at].position
    distance = (spot - spot.clamp(front, front + length_of(sensor, event))).abs()
    if is_in_time and distance < least { (best, least) = (at, distance) }
  }

  (spot, best)
}

// Returns the earliest front and the latest tail that the recording doesn't cut off.
fn ends_of(conveyor: Conveyor, section: Int, tolerance: Int) -> (Int, Int) {
  (from, to) = (conveyor.sensors[section], conveyor.sensors[section + 1])
  everything = conveyor.sensors.flat_map(sensor => events_of(sensor))
  earliest_front = traveled(to, everything.map(event => event.cleared).min() else 0)
    + (to.position - from.position).units
    + tolerance
  latest_tail = traveled(to, everything.map(event => event.blocked).max() else 0) - tolerance
  (earliest_front, latest_tail)
}

// Returns the fronts and tails of `sensor`'s whole shadows, as the section that ends at `to` has
// them.
fn extents_of(sensor: Sensor, to: Sensor) -> List<(Int, Int)> {
  (shadows, events) = (plain_shadows(sensor, to), events_of(sensor))
  List.filled_by(events.size, at => {
    (shadows[at].position, shadows[at].position + length_of(sensor, events[at]))
  })
}

fn entries_of(conveyor: Conveyor, section: Int, settings: Settings) -> List<PlainEntry> {
  (from, to) = (conveyor.sensors[section], conveyor.sensors[section + 1])
  tolerance = settings.tolerance.units
  (earliest_front, latest_tail) = ends_of(conveyor, section, tolerance)
  (due, seen) = (extents_of(from, to), extents_of(to, to))
  var (departures, arrivals) = (plain_shadows(from, to), plain_shadows(to, to))

  // A shadow that's set aside is given a time at which it can pair with nothing.
  for at, (front, tail) in seen {
    first = due.first() else break
    if front >= earliest_front or min(first.0 - front, first.1 - tail) <= tolerance { break }
    arrivals[at].time = Int.min_value()
  }

  for at, (front, tail) in reverse due {
    last = seen.last() else break
    if tail <= latest_tail or min(front - last.0, tail - last.1) <= tolerance { break }
    departures[at].time = Int.max_value()
  }

  plain_alignment(departures, arrivals, settings.reach.units)
}

type Ruling { transfer: Transfer, event: Size?, outcome: Text }

// The entry uses the shadow that the transfer is aimed at.
fn Ruling.is_aimed_at(self, entry: PlainEntry) -> Bool {
  event = @event else return false
  match @transfer.kind {
    :divert => entry.departure <= event < entry.departure + entry.departures
    :feed => entry.arrival <= event < entry.arrival + entry.arrivals
  }
}

fn rulings_of(conveyor: Conveyor, section: Size, settings: Settings) -> List<Ruling> {
  transfers = (conveyor.transfers else return []).filter(transfer => transfer.section == section)
  unmatched = entries_of(conveyor, section, settings)
    .filter(entry => entry.departures == 0 or entry.arrivals == 0)
  (earliest_front, latest_tail) = ends_of(conveyor, section, settings.tolerance.units)
  has_no_events = conveyor.sensors.all(sensor => sensor.events.size == 0)
  aims = transfers.map(transfer => plain_aim(conveyor, transfer, settings))
  List.filled_by(transfers.size, at => {
    (transfer, (spot, event)) = (transfers[at], aims[at])
    var ruling = Ruling { transfer, event, outcome: "missed" }, is_earliest = true
    for k, other in transfers {
      is_rival = other.kind == transfer.kind and aims[k].1 == event
      if is_rival and (other.time, other.line) < (transfer.time, transfer.line) {
        is_earliest = false
      }
    }

    if is_earliest and unmatched.any(entry => ruling.is_aimed_at(entry)) {
      ruling.outcome = if transfer.kind is :divert { "diverted" } else { "joined" }
    } else if event is none and (spot < earliest_front or spot > latest_tail or has_no_events) {
      ruling.outcome = "unseen"
    }

    ruling
  })
}

// The sensors' names mustn't need quotes.
pub fn plain_transfers(conveyor: Conveyor, settings: Settings) -> Text {
  rulings = List.filled_by(conveyor.sensors.size - 1, s => rulings_of(conveyor, s, settings))
  var text = "line,kind,from,to,outcome,event_line\n"
  for Ruling { transfer, event, outcome } in rulings.flatten().sorted_by(r => r.transfer.line) {
    (from, to) = (conveyor.sensors[transfer.section], conveyor.sensors[transfer.section + 1])
    events = events_of(if transfer.kind is :divert { from } else { to })
    line = if event is some(at) { "{events[at].line}" } else { "" }
    text.add("{transfer.line},{transfer.kind.name},{from.name},{to.name},{outcome},{line}\n")
  }

  text
}

fn findings_of(conveyor: Conveyor, section: Int, settings: Settings) -> List<Finding> {
  (from, to) = (conveyor.sensors[section], conveyor.sensors[section + 1])
  (departures, arrivals) = (plain_shadows(from, to), plain_shadows(to, to))
  tolerance = settings.tolerance.units
  (earliest_front, latest_tail) = ends_of(conveyor, section, tolerance)
  entries = entries_of(conveyor, section, settings)
  var is_hiding_place = List.filled(arrivals.size, false), next = 0
  for entry in entries.filter(entry => entry.arrivals == 0) {
    due = departures[entry.departure]
    while next < arrivals.size and arrivals[next].position <= due.capped_tail() + tolerance {
      is_hiding_place[next] = arrivals[next].capped_tail() >= due.position - tolerance
      next += 1
    }
  }

  (left, came) = (events_of(from), events_of(to))
  for at, event in came { is_hiding_place[at] |= length_of(to, event) > 100_000 }

  rulings = rulings_of(conveyor, section, settings)
  var findings = entries.map(entry => {
    verdicts = rulings.filter(ruling => ruling.is_aimed_at(entry)).map(ruling => ruling.outcome)
    if entry.arrivals == 0 {
      front = departures[entry.departure].position
      tail = front + length_of(from, left[entry.departure])
      outcome = if verdicts.has("diverted") {
        "diverted"
      } else if tail > latest_tail {
        "still_on_belt"
      } else {
        "vanished"
      }

      is_crowded = came.any(event => {
        traveled(to, event.blocked) <= tail + tolerance
          and traveled(to, event.cleared) >= front - tolerance
      })

      return Finding { entry, outcome, lag: none, is_crowded }
    }

    arrival = arrivals[entry.arrival]
    if verdicts.has("joined") {
      return Finding {
        entry,
        outcome: "joined",
        lag: none,
        is_crowded: is_hiding_place[entry.arrival],
      }
    }

    if entry.departures == 0 {
      outcome = if arrival.position < earliest_front { "already_on_belt" } else { "appeared" }
      return Finding { entry, outcome, lag: none, is_crowded: is_hiding_place[entry.arrival] }
    }

    departure = departures[entry.departure]
    lag = arrival.position - departure.position
    if entry.departures != entry.arrivals {
      outcome = if entry.departures == 2 { "merged" } else { "split" }
      return Finding { entry, outcome, lag, is_crowded: false }
    }

    is_crowded =
      is_hiding_place[entry.arrival] or (arrival.length - departure.length).abs() > tolerance
    Finding {
      entry,
      outcome: if lag.abs() > tolerance { "slipped" } else { "matched" },
      lag,
      is_crowded,
      has_strayed: lag > length_of(from, left[entry.departure]) + tolerance
        or -lag > length_of(to, came[entry.arrival]) + tolerance,
    }
  })

  for edit finding in findings {
    finding.is_disturbed =
      rulings.any(ruling => ruling.outcome == "missed" and ruling.is_aimed_at(finding.entry))
  }

  findings
}

// Returns the cells of each section's row of the ranking, in the line's order, with its rate left
// out.
pub fn plain_tallies(conveyor: Conveyor, settings: Settings) -> List<Text> {
  List.filled_by(conveyor.sensors.size - 1, section => {
    findings = findings_of(conveyor, section, settings)
    var counts = ["matched", "slipped", "merged", "split", "vanished", "appeared"].map(
      outcome => findings.count(finding => finding.outcome == outcome)
    )
    if conveyor.transfers is not none {
      rulings = rulings_of(conveyor, section, settings)
      for outcome in ["missed", "diverted", "joined"] {
        counts.push(rulings.count(ruling => ruling.outcome == outcome))
      }
    }

    lags = findings.filter_map(finding => finding.lag).sorted()
    median = if lags.get(lags.size / 2) is some(lag) { "{Meters.units(lag)} m" } else { "-" }
    "{counts.sum()} {counts[1..].map(count => "{count}").join(" ")} {median}"
  })
}

fn lines_of(events: [Event]) -> Text { events.map(event => "{event.line}").join(" ") }

// The sensors' names mustn't need quotes.
pub fn plain_entries(conveyor: Conveyor, settings: Settings) -> Text {
  var text = "from,to,outcome,from_lines,to_lines,lag_m,cost\n"
  for section in 0..conveyor.sensors.size - 1 {
    (from, to) = (conveyor.sensors[section], conveyor.sensors[section + 1])
    (departures, arrivals) = (events_of(from), events_of(to))
    for finding in findings_of(conveyor, section, settings) {
      entry = finding.entry
      from_lines = lines_of(departures[entry.departure..entry.departure + entry.departures])
      to_lines = lines_of(arrivals[entry.arrival..entry.arrival + entry.arrivals])
      lag = if finding.lag is some(behind) { "{Meters.units(behind)}" } else { "" }
      text.add(
        "{from.name},{to.name},{finding.outcome},{from_lines},{to_lines},{lag},{entry.cost}\n"
      )
    }
  }

  text
}

type Journey { rows: Text = "", doubt: Text = "", has_merged: Bool = false }

// A bag in a shadow. `length` is from the last time that it had a shadow to itself.
type Rider { bag: Size, length: Int }

// `riders` has the bags in each of the latest sensor's shadows, from the front to the back.
type Tracker { journeys: List<Journey> = [], riders: List<List<Rider>> = [] }

fn Tracker.add_row(edit self, bag: Size, sensor: Sensor, outcome: Str, event: Event?, doubt: Str) {
  edit journey = @journeys[bag]
  if sensor.has_scanner and event is not none { journey.doubt = "" }
  if journey.doubt.is_empty() { journey.doubt = doubt }
  if outcome == "merged" { journey.has_merged = true }
  shown = if journey.doubt.is_empty() and journey.has_merged { "merged" } else { journey.doubt[..] }
  cells = if event is some(seen) { "{seen.line},{seen.blocked},{seen.cleared}" } else { ",," }
  identity = if shown.is_empty() { "certain" } else { "uncertain" }
  journey.rows.add("{bag + 1},{sensor.name},{outcome},{cells},{identity},{shown}\n")
}

fn Tracker.carry(edit self, bags: [Rider], sensor: Sensor, outcome: Str, event: Event, doubt: Str) {
  for rider in bags { @add_row(rider.bag, sensor, outcome, event, doubt) }
  @riders.push(bags.list())
  if bags.size == 1 {
    @riders[@riders.size - 1][0].length = length_of(sensor, event)
  }
}

fn Tracker.start(edit self, sensor: Sensor, outcome: Str, event: Event, doubt: Str) {
  @journeys.push(Journey {})
  @carry([Rider { bag: @journeys.size - 1, length: 0 }], sensor, outcome, event, doubt)
}

fn Tracker.follow(edit self, bags: [Rider], to: Sensor, finding: Finding, events: [Event]) {
  outcome = finding.outcome
  doubt = if outcome == "merged" {
    "merged"
  } else if finding.is_crowded {
    "crowded"
  } else if finding.has_strayed {
    "strayed"
  } else if finding.is_disturbed {
    "disturbed"
  } else {
    ""
  }

  if events.is_empty() {
    for rider in bags { @add_row(rider.bag, to, outcome, none, doubt) }
  } else if bags.is_empty() {
    is_known = outcome == "joined" or to.has_scanner
    @start(to, outcome, events[0], if is_known { doubt } else { "untracked" })
  } else if events.size == 1 {
    @carry(bags, to, outcome, events[0], doubt)
  } else if bags.size == 1 {
    @carry(bags, to, outcome, events[0], "split")
    @start(to, outcome, events[1], "split")
  } else {
    errors = List.filled_by(bags.size - 1, at => {
      (bags[..at + 1].sum(rider => rider.length) - length_of(to, events[0])).abs()
        + (bags[at + 1..].sum(rider => rider.length) - length_of(to, events[1])).abs()
    })

    cut = 1 + (errors.find_min_by(error => error) else panic("two bags have a cut between them"))
    @carry(bags[..cut], to, outcome, events[0], "split")
    @carry(bags[cut..], to, outcome, events[1], "split")
  }
}

// The sensors' names mustn't need quotes.
pub fn plain_journeys(conveyor: Conveyor, settings: Settings) -> Text {
  var tracker = Tracker {}
  first = conveyor.sensors[0]
  for event in events_of(first) { tracker.start(first, "entered", event, "") }
  for section, to in conveyor.sensors[1..] {
    leaving = replace(edit tracker.riders, [])
    arrivals = events_of(to)
    for finding in findings_of(conveyor, section, settings) {
      entry = finding.entry
      bags = leaving[entry.departure..entry.departure + entry.departures].flatten()
      tracker.follow(bags, to, finding, arrivals[entry.arrival..entry.arrival + entry.arrivals])
    }
  }

  "bag,sensor,outcome,line,blocked_s,cleared_s,identity,doubt\n"
    + tracker.journeys.map(journey => journey.rows).join("")
}
