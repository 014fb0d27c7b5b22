// Works out what happened to the bags between each sensor and the next.
import parallel
import ./alignment { Alignment, Span, align }
import ./conveyor { Conveyor, Sensor }
import ./pairing { Move, Reach, Shadow, cost_of }
import ./shadows { Shadows, arrival_shadows, departure_shadows }
import ./units { Distance, Meters, Seconds, Time }
import ./waypoints { Waypoint }

// `reach` is the farthest that a bag can be from where it's due and still be recognized.
// `tolerance` is the farthest that it can be without having slipped, and the most that its length
// can change without raising a doubt.
pub data Settings { reach: Distance, tolerance: Distance }

// The last two are bags that were between the sensors as the recording began or ended.
pub type Outcome =
  | matched
  | slipped
  | merged
  | split
  | vanished
  | appeared
  | already_on_belt
  | still_on_belt

// The belt from one sensor to the next. Distances are in millimeters, on that belt's odometer.
//
// A bag isn't expected at a sensor that it would have passed outside the recording. That's one
// whose front is before `earliest_front`, or whose tail is due after `latest_tail`.
pub data Section {
  index: Size,
  from: read Sensor,
  to: read Sensor,
  reach: Reach,
  tolerance: i32,
  earliest_front: Int,
  latest_tail: Int,
}

// Returns a section for each sensor but the last.
pub fn sections_of(conveyor: Conveyor, settings: Settings) -> List<Section> {
  sensors = conveyor.sensors

  // With no events, these aren't used.
  start: Time = sensors.filter_map(sensor => sensor.events.start()).min() else 0
  end: Time = sensors.filter_map(sensor => sensor.events.end()).max() else 0
  var sections = List<Section>()
  for index, to in sensors[1..] {
    from = sensors[index]
    sections.push(Section {
      index,
      from,
      to,
      reach: settings.reach.units,
      tolerance: i32(settings.tolerance.units),
      earliest_front: (
        to.belt.traveled(start) + (to.position - from.position) + settings.tolerance
      ).units,
      latest_tail: (to.belt.traveled(end) - settings.tolerance).units,
    })
  }

  sections
}

// Returns the number of arrivals whose fronts are before this position.
pub fn Section.arrivals_before(self, position: Int) -> Size {
  @to.events.partition_point((blocked, _) => @to.belt.traveled(blocked).units < position)
}

// Part of a section's table, from one waypoint to another. Its `middle` is a third, or is its end.
pub data Piece { section: Size, start: Waypoint, middle: Waypoint, end: Waypoint }

// A piece's shadows and their alignment. Indexes here count from the piece's start.
pub data Findings { departures: Shadows, arrivals: Shadows, alignment: Alignment }

pub fn Section.examine(self, piece: Piece) -> Findings {
  Piece { start, middle, end, .. } = piece
  departures = departure_shadows(@from, @to, start.departure, end.departure)
  arrivals = arrival_shadows(@to, start.arrival, end.arrival)
  halfway = Waypoint {
    departure: middle.departure - start.departure,
    arrival: middle.arrival - start.arrival,
  }

  alignment = align(departures, arrivals, @reach, halfway)
  Findings { departures, arrivals, alignment }
}

pub inline fn Section.is_slip(self, lag: i32) -> Bool {
  (lag > @tolerance) | (lag < 0 -% @tolerance)
}

pub inline fn Section.pair_outcome(self, lag: i32) -> Outcome {
  if @is_slip(lag) { :slipped } else { :matched }
}

// Returns none for pairs, which each have their own outcome.
pub inline fn Section.fault_outcome(self, findings: Findings, span: Span) -> Outcome? {
  match span.move {
    :pair => none
    :merge => :merged
    :split => :split
    :vanish if findings.departures.at(span.departure).tail() > @latest_tail => :still_on_belt
    :vanish => :vanished
    :appear if findings.arrivals.positions[span.arrival] < @earliest_front => :already_on_belt
    :appear => :appeared
  }
}

// A move, with the first departure and the first arrival that it uses.
pub data Entry { move: Move, departure: Size, arrival: Size }

pub fn Entry.departures_in<T>(self, departures: [T]) -> [T] {
  departures[@departure..@departure + @move.departures]
}

pub fn Entry.arrivals_in<T>(self, arrivals: [T]) -> [T] {
  arrivals[@arrival..@arrival + @move.arrivals]
}

fn Entry.cost(self, departures: [Shadow], arrivals: [Shadow]) -> Int {
  cost_of(@departures_in(departures), @arrivals_in(arrivals))
}

// `lag` is how far the first shadow's front arrived behind where it was due. A pair
// `may_hide_bag` if a bag that never arrived was due at its shadow, or if its length changed by
// more than the tolerance, as it does when an unseen bag joins or leaves it.
pub data Finding {
  entry: Entry,
  outcome: Outcome,
  lag: Meters?,
  cost: Int,
  may_hide_bag: Bool = false,
}

pub data Reconciled { findings: List<Finding> }

// From the first beam that was blocked to the last that cleared.
type Recording { start: Time, end: Time }

// Returns a section for each sensor but the last.
pub fn reconcile(conveyor: Conveyor, settings: Settings) -> List<Reconciled> {
  sensors = conveyor.sensors
  start = sensors.filter_map(sensor => sensor.events.start()).min()
  end = sensors.filter_map(sensor => sensor.events.end()).max()
  recording = Recording { start: start else 0, end: end else 0 }  // With no events, it's not used.
  parallel.filled_by(sensors.size - 1, at => {
    reconcile_section(sensors[at], sensors[at + 1], recording, settings)
  })
}

fn reconcile_section(
  from: Sensor,
  to: Sensor,
  recording: Recording,
  settings: Settings,
) -> Reconciled {
  left = departure_shadows(from, to, 0, from.events.size)
  came = arrival_shadows(to, 0, to.events.size)
  (departures, arrivals) = (left.list(), came.list())

  // A bag isn't expected at a sensor that it would have passed outside the recording.
  tolerance = settings.tolerance.units
  earliest_front =
    (to.belt.traveled(recording.start) + (to.position - from.position)).units + tolerance
  latest_tail = to.belt.traveled(recording.end).units - tolerance

  var entries = List<Entry>()
  for span in align(left, came, settings.reach.units).spans {
    for k in 0..span.count {
      entries.push(Entry {
        move: span.move,
        departure: span.departure + k,
        arrival: span.arrival + k,
      })
    }
  }

  is_hiding_place = find_hiding_places(entries, departures, arrivals, tolerance)
  findings = entries.map(entry => {
    lag = lag_of(entry, departures, arrivals)
    outcome: Outcome = match entry.move {
      :pair if lag is some(behind) and behind.abs() > settings.tolerance => :slipped
      :pair => :matched
      :merge => :merged
      :split => :split
      :vanish if departures[entry.departure].tail() > latest_tail => :still_on_belt
      :vanish => :vanished
      :appear if arrivals[entry.arrival].position < earliest_front => :already_on_belt
      :appear => :appeared
    }

    may_hide_bag = entry.move is :pair
      and (is_hiding_place[entry.arrival]
        or (arrivals[entry.arrival].length - departures[entry.departure].length).abs() > tolerance)
    Finding { entry, outcome, lag, cost: entry.cost(departures, arrivals), may_hide_bag }
  })

  Reconciled { findings }
}

// Two bags that ride side by side cast the shadow of one, which looks the same as if the other had
// vanished. Returns, for each arrival, whether it's within `tolerance` of where such a bag was due.
fn find_hiding_places(
  entries: [Entry],
  departures: [Shadow],
  arrivals: [Shadow],
  tolerance: Int,
) -> List<Bool> {
  var is_hiding_place = List.filled(arrivals.size, false), next: Size = 0
  for entry in entries {
    if entry.move is not :vanish { continue }
    due = departures[entry.departure]
    while next < arrivals.size and arrivals[next].position <= due.tail() + tolerance {
      is_hiding_place[next] = arrivals[next].tail() >= due.position - tolerance
      next += 1
    }
  }

  is_hiding_place
}

fn lag_of(entry: Entry, departures: [Shadow], arrivals: [Shadow]) -> Meters? {
  departure = try entry.departures_in(departures).first()
  arrival = try entry.arrivals_in(arrivals).first()
  Meters.units(arrival.position - departure.position)
}
