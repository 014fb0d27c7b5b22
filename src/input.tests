import ./event_log { Event }
import ./input_files { events_header, sensors_header, speeds_header, transfers_header }

fn read_rows(sensors: Str = "A,0,1\nB,10,2", events: Str = "", speeds: Str = "") -> Conveyor {
  read_conveyor(sensors_header + sensors, events_header + events, speeds_header + speeds)
}

fn refusal(sensors: Str = "A,0,1\nB,10,2", events: Str = "", speeds: Str = "") -> Text {
  _ = read_rows(sensors, events, speeds) catch e { return "{e.source}: {e.message}" }
  "accepted"
}

test "events and speeds may come in any order" {
  conveyor = read_rows(events: "B,20,23\nA,1,1.5\nB, 6, 6.25", speeds: "B,22,1\nB,20.5,0")
  second = conveyor.sensors[1]
  expect second.events.events().map(event => event.line) == [4, 2]
  expect second.events.events().map(event => second.length_of(event)) == [0.5, 2]
}

test "columns are found by name, and others are ignored" {
  events = "cleared_s,plc,sensor,blocked_s\r\n2,x,A,1\r\n"
  conveyor = read_conveyor(sensors_header + "A,0,1\nB,1,1", events)
  expect conveyor.sensors[0].events.events() == [Event { blocked: 1, cleared: 2, line: 2 }]
}

test "a line of sensors has to make sense" {
  expect refusal("A,0,1") == "sensors: at least two sensors are needed"
  expect refusal("A,0,1\nA,1,1") == "sensors: A is listed twice, on line 3"
  expect refusal("A,5,1\nB,5,1") == "sensors: B isn't farther along than A, on line 3"
  expect refusal(",0,1") == "sensors: a sensor needs a name, with no control characters, on line 2"
  expect refusal("A,0,-1") == "sensors: speed_m_s: must be 0 to 100, on line 2"
}

test "impossible events are refused" {
  expect refusal(events: "C,1,2") == "events: there's no sensor named \"C\", on line 2"
  expect refusal(events: "A,2,2") == "events: the beam has to clear after it's blocked, on line 2"
  expect refusal(events: "A,2,4\nA,1,3")
    == "events: the beam is blocked again before line 3 clears it, on line 2"
  expect refusal(events: "A,1,2\nA,2,3\nB,1,3") == "accepted"
}

test "malformed rows are refused" {
  expect refusal(events: "A,1")
    == "events: a row has a different number of cells than the header, on line 2"
  expect refusal(events: "A,1.0001,2")
    == "events: blocked_s: must be a number with at most 3 decimal places, on line 2"
  expect refusal(events: "A,1,10000000001")
    == "events: cleared_s: must be 0 to 10000000000, on line 2"
}

test "a belt has one speed at a time" {
  expect refusal(speeds: "A,5,0\nB,5,0\nA,5,1")
    == "speeds: the speed from line 2 is set again for the same time, on line 4"
  expect refusal(speeds: "C,5,0") == "speeds: there's no sensor named \"C\", on line 2"
}

fn transfers_in(text: Str) -> List<Transfer> {
  read_transfers(text, read_rows("A,1,1\nB,10,1\nC,20,1").sensors)
}

fn transfer_refusal(rows: Str) -> Text {
  _ = transfers_in(transfers_header + rows) catch e { return "{e.source}: {e.message}" }
  "accepted"
}

test "a transfer belongs to the section that it's in" {
  expect transfers_in("time_s,plc,kind,position_m\r\n7,x, feed ,10.001\r\n\r\n2.5,y,divert,9.999")
    == [
      Transfer { kind: :feed, section: 1, position: 10.001, time: 7, line: 2 },
      Transfer { kind: :divert, section: 0, position: 9.999, time: 2.5, line: 4 },
    ]
  expect transfers_in(transfers_header) == []
}

test "a transfer at a sensor, or off the line, is refused" {
  position = each("0.999", "1.000", "10.000", "20.000", "20.001")
  expect transfer_refusal("feed,1.001,0\ndivert,{position},0")
    == "transfers: {position} m isn't strictly between two sensors, on line 3"
}

test "malformed transfers are refused" {
  expect transfer_refusal("{each("merge", "Divert", "0")},5,0")
    == "transfers: kind: must be one of the allowed values (divert, feed), on line 2"
  expect transfer_refusal(",5,0")
    == "transfers: kind: is empty, but must be one of the allowed values (divert, feed), on line 2"
  expect transfer_refusal("feed,-1,0") == "transfers: position_m: must be 0 to 1000000, on line 2"
  expect transfer_refusal("feed,5,1.0001")
    == "transfers: time_s: must be a number with at most 3 decimal places, on line 2"
  expect transfers_in(each("", "feed,5,0\n", "kind,time_s\n")) fails InputError { .. }
}
