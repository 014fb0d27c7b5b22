// Runs the command with diverts and feeds.
import server/scenarios { CommandResult, run_command }
import ./commands { with_transfers, write_rows }
import ./main { Report, with_tool }
import ./scenes { three_sensors }

test "a transfer at a sensor is refused, and so is a file of them that's missing" with scenarios {
  stderr =
    "baggage: in the transfers file, 10.000 m isn't strictly between two sensors, on line 3\n"
  with_tool(() => {
    write_rows(three_sensors, "A,0,0.7 B,10,10.7 C,20,20.7")
    expect with_transfers("divert,4,4.3 feed,10,15", each(Report.all).name)
      == CommandResult { exit_code: 1, stderr }
    expect run_command("sensors events --transfers x")
      == CommandResult { exit_code: 2, stderr: "baggage: \"x\": no such file or folder\n" }
  })
}

// Two bags are diverted, one divert misses, one bag is fed in, and one vanishes.
fn planned(report: Str) -> CommandResult {
  events = "A,0,0.7 A,8,8.5 A,16,16.9 A,24,24.6 A,32,32.8 A,40,41 B,10,10.7 B,26,26.9 B,42,42.8 "
    + "B,50,51 C,20,20.7 C,28,28.6 C,36,36.9 C,60,61"
  write_rows(three_sensors, events)
  with_transfers("divert,4,12.25 divert,4,28.3 divert,4,36.4 feed,15,23.3", report)
}

test "the ranking counts a missed transfer as a fault, and no other" with scenarios {
  stdout = """
    section  faults  passages  slipped  merged  split  vanished  appeared  missed  diverted  joined  median lag
    B -> C   20.00%         5        0       0      0         1         0       0         0       1     0.000 m
    A -> B   14.29%         7        0       0      0         0         0       1         2       0     0.000 m

    """
  with_tool(() => {
    expect planned("ranking") == CommandResult { stdout }
    expect with_transfers("", "ranking").stdout.lines()[0] == stdout.lines()[0]
  })
}

test "the entries show what transfers account for" with scenarios {
  stdout = """
    from,to,outcome,from_lines,to_lines,lag_m,cost
    A,B,matched,2,8,0.000,0
    A,B,diverted,3,,,1000
    A,B,matched,4,9,0.000,0
    A,B,diverted,5,,,1000
    A,B,matched,6,10,0.000,0
    A,B,matched,7,11,0.000,0
    B,C,matched,8,12,0.000,0
    B,C,joined,,13,,1000
    B,C,matched,9,14,0.000,0
    B,C,vanished,10,,,1000
    B,C,matched,11,15,0.000,0

    """
  with_tool(() => { expect planned("entries") == CommandResult { stdout } })
}

test "the journeys show what transfers account for, and doubt a bag that a divert missed"
    with scenarios {
  stdout = """
    bag,sensor,outcome,line,blocked_s,cleared_s,identity,doubt
    1,A,entered,2,0.000,0.700,certain,
    1,B,matched,8,10.000,10.700,certain,
    1,C,matched,12,20.000,20.700,certain,
    2,A,entered,3,8.000,8.500,certain,
    2,B,diverted,,,,certain,
    3,A,entered,4,16.000,16.900,certain,
    3,B,matched,9,26.000,26.900,certain,
    3,C,matched,14,36.000,36.900,certain,
    4,A,entered,5,24.000,24.600,certain,
    4,B,diverted,,,,certain,
    5,A,entered,6,32.000,32.800,certain,
    5,B,matched,10,42.000,42.800,uncertain,disturbed
    5,C,vanished,,,,uncertain,disturbed
    6,A,entered,7,40.000,41.000,certain,
    6,B,matched,11,50.000,51.000,certain,
    6,C,matched,15,60.000,61.000,certain,
    7,C,joined,13,28.000,28.600,certain,

    """
  with_tool(() => { expect planned("journeys") == CommandResult { stdout } })
}

test "the transfers have a report, if there's a file of them" with scenarios {
  header = "line,kind,from,to,outcome,event_line\n"
  with_tool(() => {
    write_rows("\"A,1\",0,1 B,10,1", "\"A,1\",0,0.7")
    expect with_transfers("divert,4,4.3", "transfers")
      == CommandResult { stdout: header + "2,divert,\"A,1\",B,diverted,2\n" }
    expect with_transfers("", "transfers") == CommandResult { stdout: header }

    refused = run_command("sensors events --report transfers")
    expect refused.exit_code == 2 and refused.stdout.is_empty()
    expect refused.stderr.contains("--report transfers needs --transfers")
  })
}
