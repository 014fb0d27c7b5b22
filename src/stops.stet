// A sensor can't go on seeing bags while its belt stands still. If it seems to, a restart is
// missing from the speeds, and nothing that's measured on that belt means anything.
import ./conveyor { Sensor }

// The most events that can begin during one stop, as staff break the beam to clear a jam.
pub const most_events_in_a_stop = 100

// The belt doesn't move from the millisecond in which one event begins, through that of a later
// one.
spec fn begin_in_one_stop(sensor: Sensor, first: Int, last: Int) -> Bool {
  history = sensor.events.history
  0 <= first <= last < history.size
    and sensor.belt.micrometers_between(history[first].blocked, history[last].blocked + 1) == 0
}

// No 101 of a sensor's events begin during one stop of its belt.
pub spec fn have_quiet_stops(sensors: [Sensor]) -> Bool {
  every s in 0..sensors.size {
    every first in 0..sensors[s].events.size {
      not begin_in_one_stop(sensors[s], first, first + 100)
    }
  }
}
