import ./bulk_input { Sizes, read_from_bytes }
import ./input { read_conveyor }
import ./input_files { events_header, sensors_file, sensors_header, speeds_file }
import ./printed { small_spacing }
import ./random_stops { stopping_line }
import ./scenes { three_sensors, traffic, usual }
import ./tallies { tally_sections }

// Returns the rows of the conveyor's events, a sensor at a time or else in order of time.
fn event_rows(whole: Conveyor, is_by_time: Bool) -> List<Text> {
  var rows = whole.sensors.flat_map(sensor => {
    sensor.events.events()
      .map(event => (event.blocked, "{sensor.name},{event.blocked},{event.cleared}\n"))
  })

  if is_by_time { rows.sort_by(row => row.0) }
  rows.map(row => row.1)
}

fn sensors_csv(whole: Conveyor) -> Text {
  sensors_header + whole.sensors.map(sensor => "{sensor.name},{sensor.position},1\n").join("")
}

fn tally_in_rounds(
  sensors: Str,
  events: Str,
  speeds: Str?,
  stripe: Size,
) -> (Conveyor, List<Tally>) {
  sizes = Sizes { stripe, window: 400, round: 3 }
  reader = BulkReader.new(sensors, speeds, events.size, sizes, (at, edit buffer) => {
    read_from_bytes(events, at, edit buffer)
  })

  tally_while_reading(
    reader,
    (at, edit buffer) => read_from_bytes(events, at, edit buffer),
    usual,
    small_spacing,
  )
}

test "a log that's tallied in rounds has the same tallies as when it's read whole" (
  seed: Int,
  is_by_time: Bool,
  stripe: u8,
) {
  whole = traffic(seed, 300)
  events = events_header + event_rows(whole, is_by_time).join("")
  (_, tallies) = tally_in_rounds(sensors_csv(whole), events, none, 200 + 8 * Int(stripe))
  expect tallies == tally_sections(whole, usual, spacing: 1000)
}

test "a log whose ends cut bags off has the same tallies in rounds as whole" (
  seed: Int,
  stripe: u8,
) {
  whole = traffic(seed, 300)
  (sensors, rows) = (sensors_csv(whole), event_rows(whole, true))
  events = events_header + rows[rows.size / 8..rows.size * 7 / 8].join("")
  (_, tallies) = tally_in_rounds(sensors, events, none, 200 + 8 * Int(stripe))
  expect tallies == tally_sections(read_conveyor(sensors, events, none), usual, spacing: 1000)
}

test "a log is declined if its last round shows that an arrival shouldn't have been set aside" {
  // B's first bag is two meters early. C's only event says whether the log had begun by then.
  sensors = sensors_file(three_sensors)
  bags = List.filled_by(
    300,
    n => "A,{100 + 3 * n},{100 + 3 * n}.7\n"
      + if n == 0 { "B,108,108.7\n" } else { "B,{110 + 3 * n},{110 + 3 * n}.7\n" },
  )

  events = events_header + bags.join("") + "C,97,97.701\n"
  (_, tallies) = tally_in_rounds(sensors, events, none, 500)
  expect tallies == tally_sections(read_conveyor(sensors, events, none), usual)
  expect tally_in_rounds(sensors, events.replace("97.701", "97.7"), none, 500) fails Declined {}
}

test "even the first round is measured by belts that change speed" (seed: Int) {
  whole = traffic(seed, 300)
  (sensors, events) = (sensors_csv(whole), events_header + event_rows(whole, true).join(""))
  speeds = speeds_file("A,0,1.1 B,0,1.05 B,100,0 B,103,1")
  (_, tallies) = tally_in_rounds(sensors, events, speeds, 2000)
  expect tallies == tally_sections(read_conveyor(sensors, events, speeds), usual, spacing: 1000)
}

// The proofs would also hold if nothing were ever forgotten.
test "ordinary traffic's events are forgotten as they're tallied" {
  forgetful = List.filled_by(10, seed => {
    whole = traffic(seed, 300)
    (conveyor, _) = tally_in_rounds(
      sensors_csv(whole),
      events_header + event_rows(whole, true).join(""),
      none,
      1000,
    )
    conveyor.sensors.all(sensor => not sensor.events.is_whole())
  })

  // Some seeds have a fault every few bags, and so no waypoints.
  expect forgetful.count(has_forgotten => has_forgotten) >= 7
}

test "an event that's out of order is declined, whichever round it's in" {
  whole = traffic(1, 60)
  var rows = event_rows(whole, true)
  first = rows.remove(0)
  rows.insert(each(40, 100, rows.size), first)
  expect tally_in_rounds(
    sensors_csv(whole),
    events_header + rows.join(""),
    none,
    300,
  ) fails Declined {}
}

test "a stop's events are counted across rounds, though others are forgotten" (
  seed: Int,
  stripe: u8,
) {
  line = stopping_line(seed, is_shuffled: false)
  is_declined = {
    _ = tally_in_rounds(line.sensors, line.events, line.speeds, 100 + 2 * Int(stripe))
    false
  } catch Declined {} {
    true
  }

  expect is_declined == (line.busy_stop is not none)
}
