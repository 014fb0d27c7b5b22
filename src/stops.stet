// A sensor can't go on seeing bags while its belt stands still. If it seems to, a restart is
// missing from the speeds, and nothing that's measured on that belt means anything.
part proofs/stops

import parallel
import ./belt { keeps_its_speed, never_runs_backward }
import ./conveyor { Conveyor, Sensor, are_whole }
import ./units { Time }

// The most events that can begin during one stop, as staff break the beam to clear a jam.
pub const most_events_in_a_stop = 100

// The belt doesn't move from the millisecond in which one event begins, through that of a later
// one.
spec fn begin_in_one_stop(sensor: Sensor, first: Int, last: Int) -> Bool {
  opaque

  history = sensor.events.history
  0 <= first <= last < history.size
    and sensor.belt.micrometers_between(history[first].blocked, history[last].blocked + 1) == 0
}

// No 101 of a sensor's events begin during one stop of its belt.
pub spec fn have_quiet_stops(sensors: [Sensor]) -> Bool {
  every s in 0..sensors.size { are_quiet(sensors[s], 0, sensors[s].events.size) }
}

// That's so of each row of 101 events that begins with one in `start..end`.
spec fn are_quiet(sensor: Sensor, start: Int, end: Int) -> Bool {
  every first in start..end { not begin_in_one_stop(sensor, first, first + 100) }
}

// No 101 of the events that they haven't forgotten do.
pub spec fn remember_quiet_stops(sensors: [Sensor]) -> Bool {
  every s in 0..sensors.size {
    are_quiet(sensors[s], sensors[s].events.forgotten(), sensors[s].events.size)
  }
}

// A stop during which too many events begin.
pub data BusyStop { sensor: Text, began: Time }

pub fn BusyStop.message(self) -> Text {
  "more than {most_events_in_a_stop} events at {@sensor} begin during the stop of its belt that "
    + "began at {@began} s, so a restart may be missing from the speeds"
}

// Returns the earliest one of the first sensor that has any. Forgotten events don't count.
pub fn find_busy_stop(sensors: [Sensor]) -> BusyStop? {
  claim (result is none) == remember_quiet_stops(sensors)

  for found in parallel.map(sensors, sensor => first_busy_stop(sensor)) {
    if found is not none { return found }
  }

  none
}

// Tries each row of 101 events in turn, but skips those that one look rules out.
fn first_busy_stop(sensor: Sensor) -> BusyStop? {
  claim (result is none) == are_quiet(sensor, sensor.events.forgotten(), sensor.events.size)

  (belt, events) = (sensor.belt, sensor.events)
  var first = events.first_remembered()
  while first + most_events_in_a_stop < events.size {
    invariant are_quiet(sensor, events.forgotten(), first)

    last = first + most_events_in_a_stop
    time = events.event(last).blocked
    if belt.stopped_since(time) is some(began) {
      proof begins_no_later(sensor, first, last)
      if began <= events.event(first).blocked { return BusyStop { sensor: sensor.name, began } }

      first = events.partition_point((blocked, _) => blocked < began)
      proof skip_to_stop(sensor, last, first, began.units)
    } else {
      runs_until = belt.motion(time.units, time.units + 1).steady_until
      first = max(last + 1, events.surely_cleared_by(runs_until))
      proof skip_while_running(sensor, last, first, runs_until)
    }
  }

  none
}

// Each sensor still has the events that a later one could share a busy stop with.
pub spec fn remember_latest_events(sensors: [Sensor]) -> Bool {
  every s in 0..sensors.size {
    sensors[s].events.forgotten() <= max(sensors[s].events.size - 100, 0)
  }
}

// So it's enough to look at the events that they remember, each time that more are added.
pub proof fn stops_stay_quiet(before: Conveyor, after: Conveyor) {
  require have_quiet_stops(before.sensors), remember_latest_events(before.sensors)
  require after.goes_on_from(before), are_whole(before.sensors) or after.adds_to(before)
  require remember_quiet_stops(after.sensors)
  claim have_quiet_stops(after.sensors)

  prove every s in 0..after.sensors.size {
    every first in 0..after.sensors[s].events.forgotten() {
      not begin_in_one_stop(after.sensors[s], first, first + 100)
    }
  }
}
