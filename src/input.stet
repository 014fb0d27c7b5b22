// Reads the CSV files that describe a conveyor, and refuses what can't have happened.
import csv
import ./belt { Belt }
import ./conveyor { Conveyor, Kind, Sensor, Transfer, are_whole, have_no_events }
import ./event_log { Event, EventLog, Packer }
import ./units { Distance, Speed, Time }

pub type Source = sensors | events | speeds | transfers
pub data InputError { source: Source, message: Text }

data SensorRow { sensor: Text, position_m: Distance, speed_m_s: Speed }
pub data EventRow { sensor: Text, blocked_s: Time, cleared_s: Time }
pub data SpeedRow { sensor: Text, time_s: Time, speed_m_s: Speed }
data TransferRow { kind: Kind, position_m: Distance, time_s: Time }

SensorRow is csv.Csv
pub EventRow is csv.Csv
pub SpeedRow is csv.Csv
TransferRow is csv.Csv

pub data SpeedChange { time: Time, speed: Speed, line: Size }

// Each sensor's place in the line, by its name.
pub type Places = Map<Text, Size>

pub fn read_conveyor(sensors_csv: Str, events_csv: Str, speeds_csv: Str? = none) -> Conveyor {
  claim if succeeds { are_whole(result.sensors) }

  var (sensors, places) = read_sensors(sensors_csv)
  if speeds_csv is some(text) { read_speeds(text, places, edit sensors) }
  read_events(events_csv, places, edit sensors)
  Conveyor { sensors }
}

fn Source.error(self, line: Size, message: Str) -> InputError {
  InputError { source: self, message: "{message}, on line {line}" }
}

// Fails unless it names each of a Row's columns. A reader only finds that out from its first row.
pub fn check_header<Row: csv.Csv + Owned>(header: Str) {
  _ = csv.decode<Row>(header, ',', csv.RecordOptions { trim_cells: true })
}

// Calls `handle` with each row and its line number.
fn each_row<Row: csv.Csv + Owned>(
  source: Source,
  text: Str,
  handle: fn(Row, Size) fails InputError,
) {
  {
    var reader = csv.named_reader(text, ','), has_rows = false
    while reader.next() {
      has_rows = true
      handle(reader.decode<Row>(csv.RecordOptions { trim_cells: true }), reader.line)
    }

    if not has_rows { check_header<Row>(text) }
  } catch e {
    fail match e {
      csv.ParseError(reason) => InputError { source, message: "{reason}" }
      csv.RecordError(reason) => InputError { source, message: reason.text() }
      InputError(reason) => reason
    }
  }
}

fn place_of(places: Places, name: Str, source: Source, line: Size) -> Size {
  places.get(name) else fail source.error(line, "there's no sensor named \"{name}\"")
}

pub fn read_sensors(text: Str) -> (List<Sensor>, Places) {
  claim if succeeds { have_no_events(result.0) }

  var sensors = List<Sensor>(), places = Places()
  each_row<SensorRow>(:sensors, text, (row, line) => {
    if row.sensor.is_empty() or row.sensor.has_controls() {
      fail Source.sensors.error(line, "a sensor needs a name, with no control characters")
    }

    if places.has(row.sensor) {
      fail Source.sensors.error(line, "{row.sensor} is listed twice")
    }

    if sensors.last() is some(previous) and row.position_m <= previous.position {
      fail Source.sensors.error(line, "{row.sensor} isn't farther along than {previous.name}")
    }

    places[row.sensor] = sensors.size
    sensors.push(Sensor.new(row.sensor, row.position_m, Belt.new(row.speed_m_s)))
  })

  if sensors.size < 2 {
    fail InputError { source: :sensors, message: "at least two sensors are needed" }
  }

  (sensors, places)
}

fn read_speeds(text: Str, places: Places, edit sensors: [Sensor]) {
  var changes_by_sensor = List.filled(sensors.size, List<SpeedChange>())
  each_row<SpeedRow>(:speeds, text, (row, line) => {
    place = place_of(places, row.sensor, :speeds, line)
    changes_by_sensor[place].push(SpeedChange { time: row.time_s, speed: row.speed_m_s, line })
  })

  for place, changes in take changes_by_sensor { set_speeds(edit sensors[place].belt, changes) }
}

pub fn set_speeds(edit belt: Belt, take changes: List<SpeedChange>) {
  if not changes.is_sorted_by(change => change.time) {
    changes.sort_by_int(change => change.time.units)
  }

  for at, change in changes {
    if at > 0 and changes[at - 1].time == change.time {
      message = "the speed from line {changes[at - 1].line} is set again for the same time"
      fail Source.speeds.error(change.line, message)
    }

    belt.change_speed(change.time, change.speed)
  }
}

// Returns them in the file's order.
pub fn read_transfers(text: Str, sensors: [Sensor]) -> List<Transfer> {
  var transfers = List<Transfer>()
  each_row<TransferRow>(:transfers, text, (row, line) => {
    next = sensors.partition_point(sensor => sensor.position < row.position_m)
    if not 0 < next < sensors.size or sensors[next].position == row.position_m {
      fail Source.transfers.error(line, "{row.position_m} m isn't strictly between two sensors")
    }

    transfers.push(Transfer {
      kind: row.kind,
      section: next - 1,
      position: row.position_m,
      time: row.time_s,
      line,
    })
  })

  transfers
}

fn read_events(text: Str, places: Places, edit sensors: [Sensor]) {
  claim if succeeds { are_whole(sensors) }

  var packers = List.filled(sensors.size, Packer.new())
  each_row<EventRow>(:events, text, (row, line) => {
    place = place_of(places, row.sensor, :events, line)
    if row.cleared_s <= row.blocked_s {
      fail Source.events.error(line, "the beam has to clear after it's blocked")
    }

    packers[place].add(row.blocked_s.units, row.cleared_s.units, line)
  })

  var logs = List<EventLog>()
  for packer in take packers { logs.push(packer.finish()) }
  give_events(edit sensors, logs)
}

// Gives each sensor its log, once that's in order.
pub fn give_events(edit sensors: [Sensor], take logs: List<EventLog>) {
  require logs.size == sensors.size
  claim if succeeds { are_whole(sensors) }

  claim if succeeds {
    every s in 0..sensors.size {
      is_permutation(sensors[s].events.history, (old logs)[s].history)
    }
  }

  logs.parallel_each((at, edit log) => {
    invariant every s in 0..at { is_permutation(logs[s].history, (old logs)[s].history) }

    sort_events(edit log)
  })

  for place, log in take logs {
    if not log.is_whole() { panic("no event has been forgotten yet") }
    if not log.is_in_order() { fail overlap_error(log.events()) }
    sensors[place].set_events(log)
  }
}

fn sort_events(edit log: EventLog) {
  require log.is_whole()

  // No event is lost, repeated or changed.
  claim is_permutation(log.history, (old log).history)

  if log.is_in_order() { return }

  var events = log.events()
  prove log.history == events.map(event => event.logged())
  events.sort_by_int(event => event.blocked.units)
  log = EventLog.new(events)
  prove log.history == events.map(event => event.logged())
}

fn overlap_error(events: [Event]) -> InputError {
  for at in 1..events.size {
    if events[at].blocked < events[at - 1].cleared {
      message = "the beam is blocked again before line {events[at - 1].line} clears it"
      return Source.events.error(events[at].line, message)
    }
  }

  panic("sorted events that aren't in order overlap")
}
