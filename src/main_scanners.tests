// Runs the command with label scanners.
import server/scenarios { CommandResult, run_command, write_file }
import ./commands {
  journeys, missing_restart, reconcile, regular_events, with_transfers, write_rows,
}
import ./input_files { transfers_file }
import ./main { Report, with_tool }
import ./scenes { four_sensors, three_sensors, two_sensors }

fn unknown_scanner(name: Str) -> CommandResult {
  CommandResult { exit_code: 2, stderr: "baggage: --scanner: there's no sensor named \"{name}\"\n" }
}

test "a scanner has to stand at a sensor" with scenarios {
  // Events that are out of order take the ranking another way.
  events = each("A,0,0.7", "A,5,5.7 A,0,0.7")
  report = each(Report.all).name
  with_tool(() => {
    write_rows(two_sensors, "{events} B,10,10.7")
    expect reconcile(report, "--scanner B --scanner Gate9") == unknown_scanner("Gate9")
    expect reconcile(report, "--scanner b --scanner Gate9") == unknown_scanner("b")
    expect reconcile(report, "--scanner A,B") == unknown_scanner("A,B")
    expect reconcile(report, "--scanner=") == unknown_scanner("")
  })
}

test "anything that's wrong with the files comes before an unknown scanner" with scenarios {
  report = each(Report.all).name
  with_tool(() => {
    write_rows("A,0,0 B,4,1", regular_events("A", 0, 1, 101).join(" "))
    expect reconcile(report, "--scanner Gate9") == missing_restart("A", "0.000")

    write_file(each("sensors", "events", "speeds"), "x\n")
    expect reconcile(report).exit_code == 1
    expect reconcile(report, "--scanner Gate9") == reconcile(report)
  })
}

test "a bad transfer, or a file that's missing, comes before an unknown scanner" with scenarios {
  report = each(Report.all).name
  with_tool(() => {
    write_rows(three_sensors, "A,0,0.7")
    expect with_transfers("feed,10,15", "{report} --scanner Gate9").exit_code == 1
    expect run_command("sensors events --transfers x --report {report} --scanner Gate9")
      == CommandResult { exit_code: 2, stderr: "baggage: \"x\": no such file or folder\n" }
  })
}

// Before B, one bag's shadow grows and another bag appears.
const doubts_at_b = "A,0,0.7 A,8,8.5 A,24,24.8 B,10,10.7 B,18,18.9 B,26,26.6 B,34,34.8 C,20,20.7 "
  + "C,28,28.9 C,36,36.6 C,44,44.8 D,30,30.7 D,38,38.9 D,46,46.6 D,54,54.8"

test "scanners change no report but the journeys" with scenarios {
  stdout = """
    section  faults  passages  slipped  merged  split  vanished  appeared  median lag
    A -> B   25.00%         4        0       0      0         0         1     0.000 m
    B -> C    0.00%         4        0       0      0         0         0     0.000 m
    C -> D    0.00%         4        0       0      0         0         0     0.000 m

    """
  with_tool(() => {
    write_rows(four_sensors, doubts_at_b)
    expect run_command("sensors events --scanner C") == CommandResult { stdout }
    for report in ["ranking", "entries", "transfers"] {
      expect with_transfers("divert,4,4.3 feed,5,21.3", "{report} --scanner C --scanner B")
        == CommandResult { stdout: with_transfers("divert,4,4.3 feed,5,21.3", report).stdout }
    }
  })
}

test "a bag drops its doubt at a scanner" with scenarios {
  stdout = """
    bag,sensor,outcome,line,blocked_s,cleared_s,identity,doubt
    1,A,entered,2,0.000,0.700,certain,
    1,B,matched,5,10.000,10.700,certain,
    1,C,matched,9,20.000,20.700,certain,
    1,D,matched,13,30.000,30.700,certain,
    2,A,entered,3,8.000,8.500,certain,
    2,B,matched,6,18.000,18.900,uncertain,crowded
    2,C,matched,10,28.000,28.900,certain,
    2,D,matched,14,38.000,38.900,certain,
    3,A,entered,4,24.000,24.800,certain,
    3,B,matched,8,34.000,34.800,certain,
    3,C,matched,12,44.000,44.800,certain,
    3,D,matched,16,54.000,54.800,certain,
    4,B,appeared,7,26.000,26.600,uncertain,untracked
    4,C,matched,11,36.000,36.600,certain,
    4,D,matched,15,46.000,46.600,certain,

    """
  with_tool(() => {
    expect journeys(four_sensors, doubts_at_b, "--scanner C") == CommandResult { stdout }
  })
}

test "a scanner clears a strayed bag, but not the bags that merged" with scenarios {
  events = "A,0,0.8 A,1.1,1.7 A,8,8.7 B,10,11.4 B,20,20.7 C,20,20.8 C,21.1,21.7 C,30,30.7 "
    + "D,30,30.8 D,31.1,31.7 D,40,40.7"
  stdout = """
    bag,sensor,outcome,line,blocked_s,cleared_s,identity,doubt
    1,A,entered,2,0.000,0.800,certain,
    1,B,merged,5,10.000,11.400,uncertain,merged
    1,C,split,7,20.000,20.800,uncertain,merged
    1,D,matched,10,30.000,30.800,uncertain,merged
    2,A,entered,3,1.100,1.700,certain,
    2,B,merged,5,10.000,11.400,uncertain,merged
    2,C,split,8,21.100,21.700,uncertain,merged
    2,D,matched,11,31.100,31.700,uncertain,merged
    3,A,entered,4,8.000,8.700,certain,
    3,B,slipped,6,20.000,20.700,uncertain,strayed
    3,C,matched,9,30.000,30.700,uncertain,strayed
    3,D,matched,12,40.000,40.700,certain,

    """
  with_tool(() => {
    expect journeys(four_sensors, events, "--scanner D") == CommandResult { stdout }
  })
}

test "a bag at a scanner shows a doubt from the section that ends there" with scenarios {
  events = "A,0.000,0.700 A,8.000,8.700 A,24.000,24.800 B,10.000,10.700 B,18.000,19.200 "
    + "B,26.000,26.600 B,34.000,34.800 C,20.000,20.700 C,28.000,28.500 C,28.600,29.200 "
    + "C,36.000,37.000 C,44.000,44.800 D,30.000,30.700 D,38.000,38.500 D,38.600,39.200 "
    + "D,46.000,47.000 D,54.000,54.800"
  stdout = """
    bag,sensor,outcome,line,blocked_s,cleared_s,identity,doubt
    1,A,entered,2,0.000,0.700,certain,
    1,B,matched,5,10.000,10.700,certain,
    1,C,matched,9,20.000,20.700,certain,
    1,D,matched,14,30.000,30.700,certain,
    2,A,entered,3,8.000,8.700,certain,
    2,B,matched,6,18.000,19.200,uncertain,crowded
    2,C,split,10,28.000,28.500,uncertain,split
    2,D,matched,15,38.000,38.500,uncertain,split
    3,A,entered,4,24.000,24.800,certain,
    3,B,matched,8,34.000,34.800,certain,
    3,C,matched,13,44.000,44.800,certain,
    3,D,matched,18,54.000,54.800,certain,
    4,B,appeared,7,26.000,26.600,uncertain,untracked
    4,C,matched,12,36.000,37.000,uncertain,crowded
    4,D,matched,17,46.000,47.000,uncertain,crowded
    5,C,split,11,28.600,29.200,uncertain,split
    5,D,matched,16,38.600,39.200,uncertain,split

    """
  with_tool(() => {
    expect journeys(four_sensors, events, "--scanner C") == CommandResult { stdout }
  })
}

test "a bag that's first seen at a scanner starts as a joined one does" with scenarios {
  events = "A,0.000,0.700 A,16.000,16.400 A,24.000,24.800 B,6.000,6.500 B,10.000,10.700 "
    + "B,18.000,18.600 B,26.500,28.100 B,34.000,34.800 C,16.000,16.500 C,20.000,20.700 "
    + "C,28.000,28.600 C,36.500,38.100 C,44.000,44.800"
  stdout = """
    bag,sensor,outcome,line,blocked_s,cleared_s,identity,doubt
    1,A,entered,2,0.000,0.700,certain,
    1,B,matched,6,10.000,10.700,certain,
    1,C,matched,11,20.000,20.700,certain,
    2,A,entered,3,16.000,16.400,certain,
    2,B,vanished,,,,uncertain,crowded
    3,A,entered,4,24.000,24.800,certain,
    3,B,matched,9,34.000,34.800,certain,
    3,C,matched,14,44.000,44.800,certain,
    4,B,already_on_belt,5,6.000,6.500,certain,
    4,C,matched,10,16.000,16.500,certain,
    5,B,appeared,7,18.000,18.600,certain,
    5,C,matched,12,28.000,28.600,certain,
    6,B,appeared,8,26.500,28.100,uncertain,crowded
    6,C,matched,13,36.500,38.100,uncertain,crowded

    """
  with_tool(() => {
    expect journeys(three_sensors, events, "--scanner B") == CommandResult { stdout }
  })
}

test "a bag that doesn't reach the scanner keeps its doubt" with scenarios {
  events = "A,0.000,0.700 A,24.000,24.800 B,10.000,10.700 B,18.000,18.600 B,26.000,26.900 "
    + "B,34.000,34.800 C,20.000,20.700 C,36.000,36.900 C,44.000,44.800 D,30.000,30.700 "
    + "D,54.000,54.800"
  stdout = """
    bag,sensor,outcome,line,blocked_s,cleared_s,identity,doubt
    1,A,entered,2,0.000,0.700,certain,
    1,B,matched,4,10.000,10.700,certain,
    1,C,matched,8,20.000,20.700,certain,
    1,D,matched,11,30.000,30.700,certain,
    2,A,entered,3,24.000,24.800,certain,
    2,B,matched,7,34.000,34.800,certain,
    2,C,matched,10,44.000,44.800,certain,
    2,D,matched,12,54.000,54.800,certain,
    3,B,appeared,5,18.000,18.600,uncertain,untracked
    3,C,vanished,,,,uncertain,untracked
    4,B,appeared,6,26.000,26.900,uncertain,untracked
    4,C,matched,9,36.000,36.900,certain,
    4,D,vanished,,,,certain,

    """
  with_tool(() => {
    expect journeys(four_sensors, events, "--scanner C") == CommandResult { stdout }
  })
}

test "scanners can be named in any order, or twice, or at the first sensor" with scenarios {
  events = "A,0.000,0.700 A,16.000,16.900 B,10.000,10.700 B,18.000,18.600 B,26.000,26.900 "
    + "C,20.000,20.700 C,28.000,28.600 C,36.000,36.900 D,30.000,30.700 D,38.000,39.000 "
    + "D,46.000,46.900 E,40.000,40.700 E,48.000,49.000 E,56.000,56.900"
  stdout = """
    bag,sensor,outcome,line,blocked_s,cleared_s,identity,doubt
    1,A,entered,2,0.000,0.700,certain,
    1,B,matched,4,10.000,10.700,certain,
    1,C,matched,7,20.000,20.700,certain,
    1,D,matched,10,30.000,30.700,certain,
    1,E,matched,13,40.000,40.700,uncertain,disturbed
    2,A,entered,3,16.000,16.900,certain,
    2,B,matched,6,26.000,26.900,uncertain,disturbed
    2,C,matched,9,36.000,36.900,certain,
    2,D,matched,12,46.000,46.900,certain,
    2,E,matched,15,56.000,56.900,certain,
    3,B,appeared,5,18.000,18.600,uncertain,untracked
    3,C,matched,8,28.000,28.600,certain,
    3,D,matched,11,38.000,39.000,uncertain,crowded
    3,E,matched,14,48.000,49.000,certain,

    """
  with_tool(() => {
    write_file("transfers", transfers_file("divert,4.000,20.400 divert,34.000,34.300"))
    expect journeys(
      "{four_sensors} E,40,1",
      events,
      "--transfers transfers --scanner E --scanner C --scanner A --scanner C",
    ) == CommandResult { stdout }
  })
}
