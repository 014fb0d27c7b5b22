// A line of sensors, and what each of them saw.
import csv
import ./belt { Belt }
import ./event_log { Event, EventLog, in_order_from }
import ./units { Distance, Meters, Time }

// `belt` is the one that carries bags to this sensor. If it `has_scanner`, their labels are read
// here.
pub type Sensor {
  pub name: Text,
  pub position: Distance,
  pub belt: Belt,
  pub readonly events: EventLog,
  pub has_scanner: Bool = false,
}
  // The events are in order, and don't overlap.
  claim in_order_from(@events.history, 0)

pub type Kind = divert | feed

// A bag should have been taken off a section's belt, or put on it. It's known by its line in the
// transfers file.
pub data Transfer { kind: Kind, section: Size, position: Distance, time: Time, line: Size }

// The sensors are in the order that bags pass them. A section runs from each to the next.
// `transfers` is none if no file of them was given.
pub data Conveyor { sensors: List<Sensor>, transfers: List<Transfer>? = none }
  where sensors.size >= 2

// No sensor has forgotten any of its events.
pub spec fn are_whole(sensors: [Sensor]) -> Bool {
  every s in 0..sensors.size { sensors[s].events.forgotten() == 0 }
}

pub spec fn have_no_events(sensors: [Sensor]) -> Bool {
  every s in 0..sensors.size { sensors[s].events.size == 0 }
}

// It still has this event, and the one before it, from which a shadow's gap is measured.
pub spec fn Sensor.remembers(self, index: Int) -> Bool { @events.forgotten() <= max(index - 1, 0) }

// It's the same sensor, with any number of later events.
pub spec fn Sensor.goes_on_from(self, earlier: Sensor) -> Bool {
  @position == earlier.position
    and earlier.events.history.is_prefix_of(@events.history)
    and @events.forgotten() == earlier.events.forgotten()
}

// It has all of the other's events, and measures them the same way.
pub spec fn Sensor.adds_to(self, earlier: Sensor) -> Bool {
  @position == earlier.position
    and @belt == earlier.belt
    and earlier.events.history.is_prefix_of(@events.history)
}

pub spec fn Conveyor.adds_to(self, earlier: Conveyor) -> Bool {
  @sensors.size == earlier.sensors.size
    and every s in 0..@sensors.size { @sensors[s].adds_to(earlier.sensors[s]) }
}

pub spec fn Conveyor.goes_on_from(self, earlier: Conveyor) -> Bool {
  @sensors.size == earlier.sensors.size
    and every s in 0..@sensors.size { @sensors[s].goes_on_from(earlier.sensors[s]) }
}

pub fn Sensor.new(take name: Text, position: Distance, take belt: Belt) -> Sensor {
  Sensor { name, position, belt, events: EventLog.new() }
}

pub fn Sensor.set_events(edit self, take events: EventLog) {
  proved require in_order_from(events.history, 0)

  @events = events
}

// Returns false, and adds nothing, unless they're in order and come after those that it has.
pub fn Sensor.add_events(edit self, take later: EventLog) -> Bool {
  proved require later.forgotten() == 0
  claim @goes_on_from(old self) and identical(@belt, old @belt)
  spec both = old @events.history + (old later).history
  claim result == in_order_from(both, 0)
  claim @events.history == if result { both } else { old @events.history }

  if not later.is_in_order() { return false }
  if @events.last_cleared() is some(end) and later.first_blocked is some(start) and start < end {
    return false
  }

  @events.append(later, 0)
  true
}

pub fn Sensor.forget_before(edit self, index: Int) { @events.forget_before(index) }

// Returns the length of the event's shadow, which is how far the belt moved during it.
pub fn Sensor.length_of(self, event: Event) -> Meters {
  @belt.traveled(event.cleared) - @belt.traveled(event.blocked)
}

// Returns the name as a CSV cell. No other cell of a report can need quotes.
pub fn Sensor.name_cell(self) -> Text {
  var writer = csv.Writer.for_programs(',', line_ending: :lf)
  writer.write_row([@name])
  Text(writer.take_text().trim_suffix("\n"))
}

pub proof fn events_are_in_order(sensor: Sensor, earlier: Int, later: Int) {
  require 0 <= earlier < later < sensor.events.size
  claim sensor.events.history[earlier].cleared <= sensor.events.history[later].blocked

  if earlier + 1 < later { events_are_in_order(sensor, earlier, later - 1) }
}
