// These tests run the real main on a simulated machine.
import tasks
import server/scenarios { CommandResult, run_command, start_command, write_file }
import ./input_files { events_file, sensors_file, speeds_file, transfers_file, transfers_header }
import ./printed { entries_text }
import ./random_stops { stopping_line }
import ./scenes { four_sensors, three_sensors, two_sensors }
import ./units { Seconds }

const example_sensors: Str = embed "../example/sensors.csv"
const example_events: Str = embed "../example/events.csv"
const example_speeds: Str = embed "../example/speeds.csv"

// Runs a test's commands on a machine that has the example's files.
fn with_tool(scene: fn()) {
  files = [
    ("sensors", example_sensors),
    ("events", example_events),
    ("speeds", example_speeds),
    ("no_transfers", transfers_header),
  ]
  scenarios.run(main, autostart: false, files: files.map(x => (x.0, x.1.bytes)), scene)
}

fn entries(options: Str) -> CommandResult {
  run_command("sensors events --report entries {options}")
}

test "the example's sections are ranked by their rate of faults" with scenarios {
  stdout = """
    section             faults  passages  slipped  merged  split  vanished  appeared  median lag
    scanner -> incline  28.57%         7        1       0      0         1         0     0.000 m
    incline -> curve    20.00%         5        0       1      0         0         0     0.000 m
    curve -> sorter     20.00%         5        0       0      1         0         0     0.000 m

    """
  with_tool(() => {
    expect run_command("sensors events --speeds speeds") == CommandResult { stdout }
  })
}

test "with no events, no section has a rate" with scenarios {
  with_tool(() => {
    write_file("events", events_file(""))
    expect run_command("sensors events").stdout.lines()[1].words().list()
      == ["scanner", "->", "incline", "-", "0", "0", "0", "0", "0", "0", "-"]
  })
}

test "the example's entries have a slip, a loss, a merge and a split" with scenarios {
  stdout = """
    from,to,outcome,from_lines,to_lines,lag_m,cost
    scanner,incline,matched,2,6,0.000,0
    scanner,incline,slipped,3,9,0.800,500
    scanner,incline,matched,4,10,0.000,300
    scanner,incline,matched,5,12,0.000,0
    scanner,incline,matched,7,13,0.000,0
    scanner,incline,vanished,8,,,1000
    scanner,incline,matched,11,15,0.000,300
    incline,curve,matched,6,14,0.000,0
    incline,curve,matched,9,16,0.000,0
    incline,curve,merged,10 12,17,0.000,537
    incline,curve,matched,13,19,0.000,75
    incline,curve,matched,15,23,0.000,0
    curve,sorter,matched,14,18,0.000,10
    curve,sorter,matched,16,20,0.000,12
    curve,sorter,split,17,21 22,0.000,902
    curve,sorter,matched,19,24,0.000,10
    curve,sorter,matched,23,25,0.000,10

    """
  with_tool(() => {
    expect entries("--speeds speeds") == CommandResult { stdout }
  })
}

test "the example's journeys keep its merged bags in doubt" with scenarios {
  merged_bags = """
    3,scanner,entered,4,6.000,6.900,certain,
    3,incline,matched,10,18.000,18.900,certain,
    3,curve,merged,17,34.000,37.000,uncertain,merged
    3,sorter,split,21,44.000,44.600,uncertain,merged
    4,scanner,entered,5,7.500,8.100,certain,
    4,incline,matched,12,19.500,20.100,certain,
    4,curve,merged,17,34.000,37.000,uncertain,merged
    4,sorter,split,22,45.800,46.200,uncertain,merged
    """
  with_tool(() => {
    stdout = run_command("sensors events --speeds speeds --report journeys").stdout
    expect stdout.starts_with("bag,sensor,outcome,line,blocked_s,cleared_s,identity,doubt\n1,")
    expect stdout.contains(merged_bags)
    expect stdout.contains("\n6,incline,vanished,,,,certain,\n7,")
    expect stdout.lines().size == 1 + 6 * 4 + 2
  })
}

test "the reach and the tolerance can be set" with scenarios {
  with_tool(() => {
    expect entries("--tolerance 0.8").stdout.contains(",matched,3,9,")
    expect entries("--reach 0.5").stdout.contains(",vanished,3,,")
    expect entries("--reach 40").stdout.contains(",slipped,23,25,30.000,")
    expect entries("--reach=-1").exit_code == 2
  })
}

test "a name is quoted if it needs to be" with scenarios {
  with_tool(() => {
    write_file("sensors", sensors_file("\"A,1\",0,1 B,2,1"))
    write_file("events", events_file("\"A,1\",0,0.5 B,2,2.5"))
    expect entries("").stdout.ends_with("\n\"A,1\",B,matched,2,3,0.000,0\n")
  })
}

test "events that are out of order are ranked the same" with scenarios {
  with_tool(() => {
    [header, ..] = example_events.lines() else panic("the example has a header")
    write_file("reversed", "{header}\n{example_events.lines()[1..].reversed().join("\n")}")
    expect run_command("sensors reversed --speeds speeds")
      == run_command("sensors events --speeds speeds")
  })
}

test "each failure has its exit code" with scenarios {
  with_tool(() => {
    write_file("bad", events_file("gate,1,2"))
    stderr = "baggage: in the events file, there's no sensor named \"gate\", on line 2\n"
    expect run_command("sensors bad") == CommandResult { exit_code: 1, stderr }
    expect run_command("sensors x")
      == CommandResult { exit_code: 2, stderr: "baggage: \"x\": no such file or folder\n" }
    expect run_command("--help").stdout.contains("usage")
  })
}

test "a file that has lost its header is refused, even if no rows follow" with scenarios {
  with_tool(() => {
    write_file("headless", each("", "curve,35,0\n"))
    expect run_command("sensors events --speeds headless").exit_code == 1
    expect run_command("sensors headless").exit_code == 1
  })
}

// Returns the rows of 0.7 s events, the first of which begins at `start`.
fn regular_events(sensor: Str, start: Seconds, period: Seconds, count: Size) -> List<Text> {
  List.filled_by(count, at => "{sensor},{start + period * at},{start + period * at + 0.7}")
}

// Writes the files that `scene` would read.
fn write_rows(sensors: Str, events: Str, speeds: Str = "") {
  write_file("sensors", sensors_file(sensors))
  write_file("events", events_file(events))
  write_file("speeds", speeds_file(speeds))
}

fn reconcile(report: Str, options: Str = "") -> CommandResult {
  needed = if report == "transfers" { "--transfers no_transfers" } else { "" }
  run_command("sensors events --speeds speeds --report {report} {needed} {options}")
}

fn missing_restart(sensor: Str, began: Str) -> CommandResult {
  CommandResult {
    exit_code: 1,
    stderr: "baggage: more than 100 events at {sensor} begin during the stop of its belt that "
      + "began at {began} s, so a restart may be missing from the speeds\n",
  }
}

test "bags that keep passing on a stopped belt are refused" with scenarios {
  events = regular_events("scanner", 30, 3, 101) + regular_events("incline", 34, 3, 101)
  with_tool(() => {
    write_rows("scanner,0,1 incline,4,1", events.join(" "), "incline,20,0 incline,180,0")
    expect reconcile(each("ranking", "entries", "journeys")) == missing_restart("incline", "20.000")
  })
}

test "the first sensor's stop is named, though another's began earlier" with scenarios {
  events = regular_events("scanner", 30.5, 3, 101) + regular_events("incline", 34.5, 3, 101)
  speeds = "incline,12.25,0 scanner,30.5,0 scanner,330.501,1"
  with_tool(() => {
    write_rows("scanner,0,1 incline,4,1", events.reversed().join(" "), speeds)
    expect reconcile("journeys") == missing_restart("scanner", "30.500")
  })
}

test "staff may break a beam 100 times in each stop" with scenarios {
  stdout = """
    section             faults  passages  slipped  merged  split  vanished  appeared  median lag
    scanner -> incline  99.01%       203        0       0      0         0       201     0.000 m

    """
  events = regular_events("scanner", 1, 399, 2)
    + regular_events("incline", 11, 399, 2)
    + regular_events("incline", 20, 1, 101)  // The last begins as the belt restarts.
    + regular_events("incline", 200, 1, 100)
  speeds = "incline,20,0 incline,120,1 incline,200,0 incline,300,1"
  with_tool(() => {
    write_rows("scanner,0,1 incline,10,1", events.join(" "), speeds)
    expect reconcile("ranking") == CommandResult { stdout }
  })
}

test "any other refusal comes before a missing restart" with scenarios {
  stderr = "baggage: in the events file, the beam is blocked again before line 103 clears it, "
    + "on line 104\n"
  events = regular_events("A", 0, 1, 101) + regular_events("B", 500, 0.5, 2)
  with_tool(() => {
    write_rows("A,0,0 B,4,1", events.join(" "))
    expect reconcile(each("ranking", "entries")) == CommandResult { exit_code: 1, stderr }
  })
}

test "a log is refused just if a stop has over 100 events, and the first such stop is named" (
  seed: Int,
  is_shuffled: Bool,
  report: Report,
) with scenarios {
  line = stopping_line(seed, is_shuffled)
  with_tool(() => {
    write_file("sensors", line.sensors)
    write_file("events", line.events)
    write_file("speeds", line.speeds)
    if line.busy_stop is some((sensor, began)) {
      expect reconcile(report.name) == missing_restart(sensor, "{began}")
    } else {
      expect reconcile(report.name).exit_code == 0
    }
  })
}

fn with_transfers(rows: Str, report: Str) -> CommandResult {
  write_file("transfers", transfers_file(rows))
  run_command("sensors events --speeds speeds --transfers transfers --report {report}")
}

test "a transfer at a sensor is refused, and so is a file of them that's missing" with scenarios {
  stderr =
    "baggage: in the transfers file, 10.000 m isn't strictly between two sensors, on line 3\n"
  with_tool(() => {
    write_rows(three_sensors, "A,0,0.7 B,10,10.7 C,20,20.7")
    expect with_transfers("divert,4,4.3 feed,10,15", each(Report.all).name)
      == CommandResult { exit_code: 1, stderr }
    expect run_command("sensors events --transfers x")
      == CommandResult { exit_code: 2, stderr: "baggage: \"x\": no such file or folder\n" }
  })
}

// Two bags are diverted, one divert misses, one bag is fed in, and one vanishes.
fn planned(report: Str) -> CommandResult {
  events = "A,0,0.7 A,8,8.5 A,16,16.9 A,24,24.6 A,32,32.8 A,40,41 B,10,10.7 B,26,26.9 B,42,42.8 "
    + "B,50,51 C,20,20.7 C,28,28.6 C,36,36.9 C,60,61"
  write_rows(three_sensors, events)
  with_transfers("divert,4,12.25 divert,4,28.3 divert,4,36.4 feed,15,23.3", report)
}

test "the ranking counts a missed transfer as a fault, and no other" with scenarios {
  stdout = """
    section  faults  passages  slipped  merged  split  vanished  appeared  missed  diverted  joined  median lag
    B -> C   20.00%         5        0       0      0         1         0       0         0       1     0.000 m
    A -> B   14.29%         7        0       0      0         0         0       1         2       0     0.000 m

    """
  with_tool(() => {
    expect planned("ranking") == CommandResult { stdout }
    expect with_transfers("", "ranking").stdout.lines()[0] == stdout.lines()[0]
  })
}

test "the entries show what transfers account for" with scenarios {
  stdout = """
    from,to,outcome,from_lines,to_lines,lag_m,cost
    A,B,matched,2,8,0.000,0
    A,B,diverted,3,,,1000
    A,B,matched,4,9,0.000,0
    A,B,diverted,5,,,1000
    A,B,matched,6,10,0.000,0
    A,B,matched,7,11,0.000,0
    B,C,matched,8,12,0.000,0
    B,C,joined,,13,,1000
    B,C,matched,9,14,0.000,0
    B,C,vanished,10,,,1000
    B,C,matched,11,15,0.000,0

    """
  with_tool(() => { expect planned("entries") == CommandResult { stdout } })
}

test "the journeys show what transfers account for, and doubt a bag that a divert missed"
    with scenarios {
  stdout = """
    bag,sensor,outcome,line,blocked_s,cleared_s,identity,doubt
    1,A,entered,2,0.000,0.700,certain,
    1,B,matched,8,10.000,10.700,certain,
    1,C,matched,12,20.000,20.700,certain,
    2,A,entered,3,8.000,8.500,certain,
    2,B,diverted,,,,certain,
    3,A,entered,4,16.000,16.900,certain,
    3,B,matched,9,26.000,26.900,certain,
    3,C,matched,14,36.000,36.900,certain,
    4,A,entered,5,24.000,24.600,certain,
    4,B,diverted,,,,certain,
    5,A,entered,6,32.000,32.800,certain,
    5,B,matched,10,42.000,42.800,uncertain,disturbed
    5,C,vanished,,,,uncertain,disturbed
    6,A,entered,7,40.000,41.000,certain,
    6,B,matched,11,50.000,51.000,certain,
    6,C,matched,15,60.000,61.000,certain,
    7,C,joined,13,28.000,28.600,certain,

    """
  with_tool(() => { expect planned("journeys") == CommandResult { stdout } })
}

test "the transfers have a report, if there's a file of them" with scenarios {
  header = "line,kind,from,to,outcome,event_line\n"
  with_tool(() => {
    write_rows("\"A,1\",0,1 B,10,1", "\"A,1\",0,0.7")
    expect with_transfers("divert,4,4.3", "transfers")
      == CommandResult { stdout: header + "2,divert,\"A,1\",B,diverted,2\n" }
    expect with_transfers("", "transfers") == CommandResult { stdout: header }

    refused = run_command("sensors events --report transfers")
    expect refused.exit_code == 2 and refused.stdout.is_empty()
    expect refused.stderr.contains("--report transfers needs --transfers")
  })
}

test "a missing restart is reported after a bad transfer" with scenarios {
  report = each(Report.all).name
  with_tool(() => {
    write_rows("A,0,0 B,4,1", regular_events("A", 0, 1, 101).join(" "))
    expect with_transfers("feed,4,1", report).stderr.contains("in the transfers file")
    expect with_transfers("feed,2,1", report) == missing_restart("A", "0.000")
  })
}

fn unknown_scanner(name: Str) -> CommandResult {
  CommandResult { exit_code: 2, stderr: "baggage: --scanner: there's no sensor named \"{name}\"\n" }
}

test "a scanner has to stand at a sensor" with scenarios {
  // Events that are out of order take the ranking another way.
  events = each("A,0,0.7", "A,5,5.7 A,0,0.7")
  report = each(Report.all).name
  with_tool(() => {
    write_rows(two_sensors, "{events} B,10,10.7")
    expect reconcile(report, "--scanner B --scanner Gate9") == unknown_scanner("Gate9")
    expect reconcile(report, "--scanner b --scanner Gate9") == unknown_scanner("b")
    expect reconcile(report, "--scanner A,B") == unknown_scanner("A,B")
    expect reconcile(report, "--scanner=") == unknown_scanner("")
  })
}

test "anything that's wrong with the files comes before an unknown scanner" with scenarios {
  report = each(Report.all).name
  with_tool(() => {
    write_rows("A,0,0 B,4,1", regular_events("A", 0, 1, 101).join(" "))
    expect reconcile(report, "--scanner Gate9") == missing_restart("A", "0.000")

    write_file(each("sensors", "events", "speeds"), "x\n")
    expect reconcile(report).exit_code == 1
    expect reconcile(report, "--scanner Gate9") == reconcile(report)
  })
}

test "a bad transfer, or a file that's missing, comes before an unknown scanner" with scenarios {
  report = each(Report.all).name
  with_tool(() => {
    write_rows(three_sensors, "A,0,0.7")
    expect with_transfers("feed,10,15", "{report} --scanner Gate9").exit_code == 1
    expect run_command("sensors events --transfers x --report {report} --scanner Gate9")
      == CommandResult { exit_code: 2, stderr: "baggage: \"x\": no such file or folder\n" }
  })
}

// Before B, one bag's shadow grows and another bag appears.
const doubts_at_b = "A,0,0.7 A,8,8.5 A,24,24.8 B,10,10.7 B,18,18.9 B,26,26.6 B,34,34.8 C,20,20.7 "
  + "C,28,28.9 C,36,36.6 C,44,44.8 D,30,30.7 D,38,38.9 D,46,46.6 D,54,54.8"

test "scanners change no report but the journeys" with scenarios {
  stdout = """
    section  faults  passages  slipped  merged  split  vanished  appeared  median lag
    A -> B   25.00%         4        0       0      0         0         1     0.000 m
    B -> C    0.00%         4        0       0      0         0         0     0.000 m
    C -> D    0.00%         4        0       0      0         0         0     0.000 m

    """
  with_tool(() => {
    write_rows(four_sensors, doubts_at_b)
    expect run_command("sensors events --scanner C") == CommandResult { stdout }
    for report in ["ranking", "entries", "transfers"] {
      expect with_transfers("divert,4,4.3 feed,5,21.3", "{report} --scanner C --scanner B")
        == CommandResult { stdout: with_transfers("divert,4,4.3 feed,5,21.3", report).stdout }
    }
  })
}

fn journeys(sensors: Str, events: Str, options: Str) -> CommandResult {
  write_rows(sensors, events)
  reconcile("journeys", options)
}

test "a bag drops its doubt at a scanner" with scenarios {
  stdout = """
    bag,sensor,outcome,line,blocked_s,cleared_s,identity,doubt
    1,A,entered,2,0.000,0.700,certain,
    1,B,matched,5,10.000,10.700,certain,
    1,C,matched,9,20.000,20.700,certain,
    1,D,matched,13,30.000,30.700,certain,
    2,A,entered,3,8.000,8.500,certain,
    2,B,matched,6,18.000,18.900,uncertain,crowded
    2,C,matched,10,28.000,28.900,certain,
    2,D,matched,14,38.000,38.900,certain,
    3,A,entered,4,24.000,24.800,certain,
    3,B,matched,8,34.000,34.800,certain,
    3,C,matched,12,44.000,44.800,certain,
    3,D,matched,16,54.000,54.800,certain,
    4,B,appeared,7,26.000,26.600,uncertain,untracked
    4,C,matched,11,36.000,36.600,certain,
    4,D,matched,15,46.000,46.600,certain,

    """
  with_tool(() => {
    expect journeys(four_sensors, doubts_at_b, "--scanner C") == CommandResult { stdout }
  })
}

test "a bag at a scanner shows a doubt from the section that ends there" with scenarios {
  events = "A,0.000,0.700 A,8.000,8.700 A,24.000,24.800 B,10.000,10.700 B,18.000,19.200 "
    + "B,26.000,26.600 B,34.000,34.800 C,20.000,20.700 C,28.000,28.500 C,28.600,29.200 "
    + "C,36.000,37.000 C,44.000,44.800 D,30.000,30.700 D,38.000,38.500 D,38.600,39.200 "
    + "D,46.000,47.000 D,54.000,54.800"
  stdout = """
    bag,sensor,outcome,line,blocked_s,cleared_s,identity,doubt
    1,A,entered,2,0.000,0.700,certain,
    1,B,matched,5,10.000,10.700,certain,
    1,C,matched,9,20.000,20.700,certain,
    1,D,matched,14,30.000,30.700,certain,
    2,A,entered,3,8.000,8.700,certain,
    2,B,matched,6,18.000,19.200,uncertain,crowded
    2,C,split,10,28.000,28.500,uncertain,split
    2,D,matched,15,38.000,38.500,uncertain,split
    3,A,entered,4,24.000,24.800,certain,
    3,B,matched,8,34.000,34.800,certain,
    3,C,matched,13,44.000,44.800,certain,
    3,D,matched,18,54.000,54.800,certain,
    4,B,appeared,7,26.000,26.600,uncertain,untracked
    4,C,matched,12,36.000,37.000,uncertain,crowded
    4,D,matched,17,46.000,47.000,uncertain,crowded
    5,C,split,11,28.600,29.200,uncertain,split
    5,D,matched,16,38.600,39.200,uncertain,split

    """
  with_tool(() => {
    expect journeys(four_sensors, events, "--scanner C") == CommandResult { stdout }
  })
}

test "a bag that's first seen at a scanner starts as a joined one does" with scenarios {
  events = "A,0.000,0.700 A,16.000,16.400 A,24.000,24.800 B,6.000,6.500 B,10.000,10.700 "
    + "B,18.000,18.600 B,26.500,28.100 B,34.000,34.800 C,16.000,16.500 C,20.000,20.700 "
    + "C,28.000,28.600 C,36.500,38.100 C,44.000,44.800"
  stdout = """
    bag,sensor,outcome,line,blocked_s,cleared_s,identity,doubt
    1,A,entered,2,0.000,0.700,certain,
    1,B,matched,6,10.000,10.700,certain,
    1,C,matched,11,20.000,20.700,certain,
    2,A,entered,3,16.000,16.400,certain,
    2,B,vanished,,,,uncertain,crowded
    3,A,entered,4,24.000,24.800,certain,
    3,B,matched,9,34.000,34.800,certain,
    3,C,matched,14,44.000,44.800,certain,
    4,B,already_on_belt,5,6.000,6.500,certain,
    4,C,matched,10,16.000,16.500,certain,
    5,B,appeared,7,18.000,18.600,certain,
    5,C,matched,12,28.000,28.600,certain,
    6,B,appeared,8,26.500,28.100,uncertain,crowded
    6,C,matched,13,36.500,38.100,uncertain,crowded

    """
  with_tool(() => {
    expect journeys(three_sensors, events, "--scanner B") == CommandResult { stdout }
  })
}

test "a bag that doesn't reach the scanner keeps its doubt" with scenarios {
  events = "A,0.000,0.700 A,24.000,24.800 B,10.000,10.700 B,18.000,18.600 B,26.000,26.900 "
    + "B,34.000,34.800 C,20.000,20.700 C,36.000,36.900 C,44.000,44.800 D,30.000,30.700 "
    + "D,54.000,54.800"
  stdout = """
    bag,sensor,outcome,line,blocked_s,cleared_s,identity,doubt
    1,A,entered,2,0.000,0.700,certain,
    1,B,matched,4,10.000,10.700,certain,
    1,C,matched,8,20.000,20.700,certain,
    1,D,matched,11,30.000,30.700,certain,
    2,A,entered,3,24.000,24.800,certain,
    2,B,matched,7,34.000,34.800,certain,
    2,C,matched,10,44.000,44.800,certain,
    2,D,matched,12,54.000,54.800,certain,
    3,B,appeared,5,18.000,18.600,uncertain,untracked
    3,C,vanished,,,,uncertain,untracked
    4,B,appeared,6,26.000,26.900,uncertain,untracked
    4,C,matched,9,36.000,36.900,certain,
    4,D,vanished,,,,certain,

    """
  with_tool(() => {
    expect journeys(four_sensors, events, "--scanner C") == CommandResult { stdout }
  })
}

test "scanners can be named in any order, or twice, or at the first sensor" with scenarios {
  events = "A,0.000,0.700 A,16.000,16.900 B,10.000,10.700 B,18.000,18.600 B,26.000,26.900 "
    + "C,20.000,20.700 C,28.000,28.600 C,36.000,36.900 D,30.000,30.700 D,38.000,39.000 "
    + "D,46.000,46.900 E,40.000,40.700 E,48.000,49.000 E,56.000,56.900"
  stdout = """
    bag,sensor,outcome,line,blocked_s,cleared_s,identity,doubt
    1,A,entered,2,0.000,0.700,certain,
    1,B,matched,4,10.000,10.700,certain,
    1,C,matched,7,20.000,20.700,certain,
    1,D,matched,10,30.000,30.700,certain,
    1,E,matched,13,40.000,40.700,uncertain,disturbed
    2,A,entered,3,16.000,16.900,certain,
    2,B,matched,6,26.000,26.900,uncertain,disturbed
    2,C,matched,9,36.000,36.900,certain,
    2,D,matched,12,46.000,46.900,certain,
    2,E,matched,15,56.000,56.900,certain,
    3,B,appeared,5,18.000,18.600,uncertain,untracked
    3,C,matched,8,28.000,28.600,certain,
    3,D,matched,11,38.000,39.000,uncertain,crowded
    3,E,matched,14,48.000,49.000,certain,

    """
  with_tool(() => {
    write_file("transfers", transfers_file("divert,4.000,20.400 divert,34.000,34.300"))
    expect journeys(
      "{four_sensors} E,40,1",
      events,
      "--transfers transfers --scanner E --scanner C --scanner A --scanner C",
    ) == CommandResult { stdout }
  })
}

test "a jam as the log is cut doesn't make the bags on other belts vanish" with scenarios {
  events = "C,0,0.7 A,1,1.7 A,3,3.7 A,5,5.7 C,6,66"
  with_tool(() => {
    expect journeys(three_sensors, events, "").stdout.count(",B,still_on_belt,") == 3
  })
}

// The log begins at 60 s and ends at 100 s. Bag 2 was due to clear B just the tolerance before
// then.
const between_jams = "C,0,60 B,61,61.7 B,70.299,70.999 A,62,62.8 B,72,72.8 C,71,71.7 "
  + "C,80.299,80.999 C,82,82.8 A,89,89.7 A,93,93.6 A,95,95.9 C,100,160"

test "a log begins at its earliest clearing, and ends at its latest blocking" with scenarios {
  stdout = """
    bag,sensor,outcome,line,blocked_s,cleared_s,identity,doubt
    1,A,entered,5,62.000,62.800,certain,
    1,B,matched,6,72.000,72.800,certain,
    1,C,matched,9,82.000,82.800,certain,
    2,A,entered,10,89.000,89.700,certain,
    2,B,vanished,,,,certain,
    3,A,entered,11,93.000,93.600,certain,
    3,B,still_on_belt,,,,certain,
    4,A,entered,12,95.000,95.900,certain,
    4,B,still_on_belt,,,,certain,
    5,B,already_on_belt,3,61.000,61.700,uncertain,untracked
    5,C,matched,7,71.000,71.700,uncertain,untracked
    6,B,already_on_belt,4,70.299,70.999,uncertain,untracked
    6,C,matched,8,80.299,80.999,uncertain,untracked
    7,C,already_on_belt,2,0.000,60.000,uncertain,untracked
    8,C,appeared,13,100.000,160.000,uncertain,untracked

    """
  with_tool(() => {
    expect journeys(three_sensors, between_jams, "") == CommandResult { stdout }
  })
}

test "a jam across an end of the log doesn't make an unseen transfer a missed one" with scenarios {
  stdout = """
    line,kind,from,to,outcome,event_line
    2,divert,A,B,unseen,
    3,feed,A,B,missed,
    4,divert,A,B,diverted,10
    5,feed,B,C,unseen,

    """
  with_tool(() => {
    write_rows(three_sensors, between_jams)
    expect with_transfers("divert,5,30 feed,5,69 divert,5,94.3 feed,15,130", "transfers")
      == CommandResult { stdout }
  })
}

test "a short log of totes that are all on time has no faults" with scenarios {
  stdout = """
    section  faults  passages  slipped  merged  split  vanished  appeared  median lag
    A -> B    0.00%         5        0       0      0         0         0     0.000 m

    """
  events = regular_events("A", 0, 2, 10) + regular_events("B", 0, 2, 10)
  with_tool(() => {
    write_rows(two_sensors, events.join(" "))
    expect reconcile("ranking") == CommandResult { stdout }
  })
}

test "unequal bags that a short log cuts off don't pull the others out of step" with scenarios {
  events = "A,0,0.6 B,0.5,1.4 A,1.5,2.2 B,2.6,3.3 A,4,4.8 B,5.2,5.8 A,6.5,7.4 B,7.4,8.1 A,9,9.6 "
    + "B,10.02,10.62 A,11,11.7 B,11.49,12.19"
  stdout = """
    bag,sensor,outcome,line,blocked_s,cleared_s,identity,doubt
    1,A,entered,2,0.000,0.600,certain,
    1,B,matched,11,10.020,10.620,certain,
    2,A,entered,4,1.500,2.200,certain,
    2,B,matched,13,11.490,12.190,certain,
    3,A,entered,6,4.000,4.800,certain,
    3,B,still_on_belt,,,,certain,
    4,A,entered,8,6.500,7.400,certain,
    4,B,still_on_belt,,,,certain,
    5,A,entered,10,9.000,9.600,certain,
    5,B,still_on_belt,,,,certain,
    6,A,entered,12,11.000,11.700,certain,
    6,B,still_on_belt,,,,certain,
    7,B,already_on_belt,3,0.500,1.400,uncertain,untracked
    8,B,already_on_belt,5,2.600,3.300,uncertain,untracked
    9,B,already_on_belt,7,5.200,5.800,uncertain,untracked
    10,B,already_on_belt,9,7.400,8.100,uncertain,untracked

    """
  with_tool(() => {
    expect journeys(two_sensors, events, "") == CommandResult { stdout }
  })
}

test "a bag has strayed if its shadow isn't where it was due, unless it's crowded" with scenarios {
  events = "A,0,0.7 B,10,10.7 C,20,20.7 A,10,10.7 B,21,21.7 C,31,31.7 A,20,20.7 B,31.001,31.701 "
    + "C,41.001,41.701 A,30,30.7 B,39,39.7 C,49,49.7 A,40,40.7 B,48.999,49.699 C,58.999,59.699 "
    + "A,50,50.7 B,62,63.1 C,72,73.1 A,70,70.7 B,80,80.7 C,90,90.7"
  stdout = """
    bag,sensor,outcome,line,blocked_s,cleared_s,identity,doubt
    1,A,entered,2,0.000,0.700,certain,
    1,B,matched,3,10.000,10.700,certain,
    1,C,matched,4,20.000,20.700,certain,
    2,A,entered,5,10.000,10.700,certain,
    2,B,slipped,6,21.000,21.700,certain,
    2,C,matched,7,31.000,31.700,certain,
    3,A,entered,8,20.000,20.700,certain,
    3,B,slipped,9,31.001,31.701,uncertain,strayed
    3,C,matched,10,41.001,41.701,uncertain,strayed
    4,A,entered,11,30.000,30.700,certain,
    4,B,slipped,12,39.000,39.700,certain,
    4,C,matched,13,49.000,49.700,certain,
    5,A,entered,14,40.000,40.700,certain,
    5,B,slipped,15,48.999,49.699,uncertain,strayed
    5,C,matched,16,58.999,59.699,uncertain,strayed
    6,A,entered,17,50.000,50.700,certain,
    6,B,slipped,18,62.000,63.100,uncertain,crowded
    6,C,matched,19,72.000,73.100,uncertain,crowded
    7,A,entered,20,70.000,70.700,certain,
    7,B,matched,21,80.000,80.700,certain,
    7,C,matched,22,90.000,90.700,certain,

    """
  with_tool(() => {
    expect journeys(three_sensors, events, "") == CommandResult { stdout }
    expect journeys(two_sensors, "A,0,0.7 B,14.9,15.8", "").stdout
      .ends_with("1,B,slipped,3,14.900,15.800,uncertain,strayed\n")
  })
}

test "straying comes before being disturbed, and lasts until a scanner" with scenarios {
  events = "A,0,0.7 B,10,10.7 C,20,20.7 A,10,10.7 A,11.5,12.2 A,13,13.7 B,21.5,22.2 B,23,23.7 "
    + "B,24.5,25.2 C,31.5,32.2 C,33,33.7 C,36.5,37.2 A,30,30.7 B,40,40.7 C,50,50.7"
  stdout = """
    bag,sensor,outcome,line,blocked_s,cleared_s,identity,doubt
    1,A,entered,2,0.000,0.700,certain,
    1,B,matched,3,10.000,10.700,certain,
    1,C,matched,4,20.000,20.700,certain,
    2,A,entered,5,10.000,10.700,certain,
    2,B,slipped,8,21.500,22.200,uncertain,strayed
    2,C,matched,11,31.500,32.200,certain,
    3,A,entered,6,11.500,12.200,certain,
    3,B,slipped,9,23.000,23.700,uncertain,strayed
    3,C,matched,12,33.000,33.700,certain,
    4,A,entered,7,13.000,13.700,certain,
    4,B,slipped,10,24.500,25.200,uncertain,strayed
    4,C,slipped,13,36.500,37.200,uncertain,strayed
    5,A,entered,14,30.000,30.700,certain,
    5,B,matched,15,40.000,40.700,certain,
    5,C,matched,16,50.000,50.700,certain,

    """
  with_tool(() => {
    write_file("transfers", transfers_file("divert,3,13.3 feed,7,21.8"))
    expect journeys(three_sensors, events, "--transfers transfers --scanner C")
      == CommandResult { stdout }
  })
}

test "a bag that arrives in a shadow of over 100 m is crowded" with scenarios {
  events = "A,0,0.7 B,10,10.7 A,10,110 B,20,120 A,130,230 B,140,240.001 A,250,450 B,260,750 "
    + "B,800,988 A,938,938.7 A,1000,1000.7 B,1010,1010.7"
  stdout = """
    bag,sensor,outcome,line,blocked_s,cleared_s,identity,doubt
    1,A,entered,2,0.000,0.700,certain,
    1,B,matched,3,10.000,10.700,certain,
    2,A,entered,4,10.000,110.000,certain,
    2,B,matched,5,20.000,120.000,certain,
    3,A,entered,6,130.000,230.000,certain,
    3,B,matched,7,140.000,240.001,uncertain,crowded
    4,A,entered,8,250.000,450.000,certain,
    4,B,matched,9,260.000,750.000,uncertain,crowded
    5,A,entered,11,938.000,938.700,certain,
    5,B,vanished,,,,uncertain,crowded
    6,A,entered,12,1000.000,1000.700,certain,
    6,B,matched,13,1010.000,1010.700,certain,
    7,B,appeared,10,800.000,988.000,uncertain,crowded

    """
  with_tool(() => {
    expect journeys(two_sensors, events, "--scanner B") == CommandResult { stdout }
  })
}

test "a second file of speeds is refused" with scenarios {
  with_tool(() => {
    write_rows(three_sensors, "A,0,0.7 B,20,20.7 C,30,30.7", "B,2,0 B,12,1")
    write_file("belt_c", speeds_file(""))
    refused = run_command("sensors events --speeds speeds --speeds belt_c")
    expect refused.exit_code == 2 and refused.stdout.is_empty()
    expect refused.stderr.contains("--speeds was given twice")
  })
}

test "a file that's named like an option doesn't repeat it" with scenarios {
  with_tool(() => {
    write_file("--speeds", example_events)
    expect run_command("--speeds speeds -- sensors --speeds")
      == run_command("sensors events --speeds speeds")
  })
}

table Choice     | option: Str   | value: Str {
  speeds         | "--speeds"    | "speeds"
  lost_speeds    | "--speeds"    | "missing"
  transfers      | "--transfers" | "no_transfers"
  lost_transfers | "--transfers" | "missing"
  entries        | "--report"    | "entries"
  journeys       | "--report"    | "journeys"
  short_reach    | "--reach"     | "0.5"
  long_reach     | "--reach"     | "40"
  no_tolerance   | "--tolerance" | "0"
  wide_tolerance | "--tolerance" | "0.8"
  scanner        | "--scanner"   | "curve"
}

test "a file's option can't be repeated, and any other's last value counts" (
  choices: List<(Choice, Bool)>,
) with scenarios {
  var words = List<Text>(), last_words = Map<Text, Text>()
  for (choice, is_joined) in choices.first_items(6) {
    words.push(choice.option + (if is_joined { "=" } else { " " }) + choice.value)
    last_words[choice.option] = "{choice.option} {choice.value}"
  }

  repeated = ["--speeds", "--transfers"].first_where(option => {
    words.count(word => word.starts_with(option)) > 1
  })

  with_tool(() => {
    if repeated is some(option) {
      // It isn't even noticed that the sensors are missing.
      refused = run_command("{each("sensors", "missing")} events {words.join(" ")}")
      expect refused.exit_code == 2 and refused.stdout.is_empty()
      expect refused.stderr.contains("{option} was given twice")
    } else {
      expect run_command("sensors events {words.join(" ")}")
        == run_command("sensors events {last_words.values().join(" ")}")
    }
  })
}

test "a reader that goes away ends the tool with 141" with scenarios {
  with_tool(() => {
    process = start_command("sensors events")
    process.close_output()
    expect process.wait_for_exit(1m) == 141
  })
}

// Changes one byte of one of the example's files, or cuts the file short there.
test "damaged input is reconciled or refused" (file: u8, position: u16, new_byte: u8?) {
  var files = [copy example_sensors.bytes, copy example_events.bytes, copy example_speeds.bytes]
  edit damaged = files[Int(file) % 3]
  index = Int(position) % damaged.size
  if new_byte is some(byte) { damaged[index] = byte } else { damaged.truncate(index) }
  texts = files.map(bytes => bytes.utf8_lossy())
  _ = tasks.isolated(limits: tasks.Limits { cpu: :total(1s), memory: 1 << 28 }, () => {
    conveyor = read_conveyor(texts[0], texts[1], texts[2]) catch _ { return 0 }
    entries_text(conveyor, Settings { reach: 5, tolerance: 0.3 }).size
  })
}
