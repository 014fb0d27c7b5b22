// Runs the command on logs whose speeds may lack a restart.
import server/scenarios { CommandResult, write_file }
import ./commands { missing_restart, reconcile, regular_events, with_transfers, write_rows }
import ./main { Report, with_tool }
import ./random_stops { stopping_line }

test "bags that keep passing on a stopped belt are refused" with scenarios {
  events = regular_events("scanner", 30, 3, 101) + regular_events("incline", 34, 3, 101)
  with_tool(() => {
    write_rows("scanner,0,1 incline,4,1", events.join(" "), "incline,20,0 incline,180,0")
    expect reconcile(each("ranking", "entries", "journeys")) == missing_restart("incline", "20.000")
  })
}

test "the first sensor's stop is named, though another's began earlier" with scenarios {
  events = regular_events("scanner", 30.5, 3, 101) + regular_events("incline", 34.5, 3, 101)
  speeds = "incline,12.25,0 scanner,30.5,0 scanner,330.501,1"
  with_tool(() => {
    write_rows("scanner,0,1 incline,4,1", events.reversed().join(" "), speeds)
    expect reconcile("journeys") == missing_restart("scanner", "30.500")
  })
}

test "staff may break a beam 100 times in each stop" with scenarios {
  stdout = """
    section             faults  passages  slipped  merged  split  vanished  appeared  median lag
    scanner -> incline  99.01%       203        0       0      0         0       201     0.000 m

    """
  events = regular_events("scanner", 1, 399, 2)
    + regular_events("incline", 11, 399, 2)
    + regular_events("incline", 20, 1, 101)  // The last begins as the belt restarts.
    + regular_events("incline", 200, 1, 100)
  speeds = "incline,20,0 incline,120,1 incline,200,0 incline,300,1"
  with_tool(() => {
    write_rows("scanner,0,1 incline,10,1", events.join(" "), speeds)
    expect reconcile("ranking") == CommandResult { stdout }
  })
}

test "a log is refused just if a stop has over 100 events, and the first such stop is named" (
  seed: Int,
  is_shuffled: Bool,
  report: Report,
) with scenarios {
  line = stopping_line(seed, is_shuffled)
  with_tool(() => {
    write_file("sensors", line.sensors)
    write_file("events", line.events)
    write_file("speeds", line.speeds)
    if line.busy_stop is some((sensor, began)) {
      expect reconcile(report.name) == missing_restart(sensor, "{began}")
    } else {
      expect reconcile(report.name).exit_code == 0
    }
  })
}

test "any other refusal comes before a missing restart" with scenarios {
  stderr = "baggage: in the events file, the beam is blocked again before line 103 clears it, "
    + "on line 104\n"
  events = regular_events("A", 0, 1, 101) + regular_events("B", 500, 0.5, 2)
  with_tool(() => {
    write_rows("A,0,0 B,4,1", events.join(" "))
    expect reconcile(each("ranking", "entries")) == CommandResult { exit_code: 1, stderr }
  })
}

test "a missing restart is reported after a bad transfer" with scenarios {
  report = each(Report.all).name
  with_tool(() => {
    write_rows("A,0,0 B,4,1", regular_events("A", 0, 1, 101).join(" "))
    expect with_transfers("feed,4,1", report).stderr.contains("in the transfers file")
    expect with_transfers("feed,2,1", report) == missing_restart("A", "0.000")
  })
}
