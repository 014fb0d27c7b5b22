// A line of sensors, and what each of them saw.
import csv
import ./belt { Belt }
import ./event_log { Event, EventLog }
import ./units { Distance, Meters }

// `belt` is the one that carries bags to this sensor. The events are in order, and don't overlap.
pub data Sensor { name: Text, position: Distance, belt: Belt, events: EventLog }

// The sensors are in the order that bags pass them. A section runs from each to the next.
pub data Conveyor { sensors: List<Sensor> } where sensors.size >= 2

// Returns the length of the event's shadow, which is how far the belt moved during it.
pub fn Sensor.length_of(self, event: Event) -> Meters {
  @belt.traveled(event.cleared) - @belt.traveled(event.blocked)
}

// Returns the name as a CSV cell. No other cell of a report can need quotes.
pub fn Sensor.name_cell(self) -> Text {
  var writer = csv.Writer.for_programs(',', line_ending: :lf)
  writer.write_row([@name])
  Text(writer.take_text().trim_suffix("\n"))
}
