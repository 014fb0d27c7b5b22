// Runs the real main on a simulated machine, with the example's files. The files whose names begin
// with main_ do the same, for one subject each.
import tasks
import server/scenarios { CommandResult, run_command, start_command, write_file }
import ./commands { entries, write_rows }
import ./input_files { events_file, sensors_file, transfers_header }
import ./printed { entries_text }
import ./scenes { four_sensors }

const example_sensors: Str = embed "../example/sensors.csv"
pub const example_events: Str = embed "../example/events.csv"
const example_speeds: Str = embed "../example/speeds.csv"

// Runs a test's commands on a machine that has the example's files.
pub fn with_tool(scene: fn()) {
  files = [
    ("sensors", example_sensors),
    ("events", example_events),
    ("speeds", example_speeds),
    ("no_transfers", transfers_header),
  ]
  scenarios.run(main, autostart: false, files: files.map(x => (x.0, x.1.bytes)), scene)
}

test "the example's sections are ranked by their rate of faults" with scenarios {
  stdout = """
    section             faults  passages  slipped  merged  split  vanished  appeared  median lag
    scanner -> incline  28.57%         7        1       0      0         1         0     0.000 m
    incline -> curve    20.00%         5        0       1      0         0         0     0.000 m
    curve -> sorter     20.00%         5        0       0      1         0         0     0.000 m

    """
  with_tool(() => {
    expect run_command("sensors events --speeds speeds") == CommandResult { stdout }
  })
}

test "sections with the same rate keep the line's order, and an idle one comes last"
    with scenarios {
  events = "A,0,0.7 A,5,5.8 B,10.1,10.8 B,15.5,16.3 C,20.1,20.8 C,25.5,26.3 D,29.9,30.6 "
    + "D,35.1,35.9 A,200,200.7"
  stdout = """
    section  faults  passages  slipped  merged  split  vanished  appeared  median lag
    A -> B   50.00%         2        1       0      0         0         0     0.500 m
    C -> D   50.00%         2        1       0      0         0         0    -0.200 m
    B -> C    0.00%         2        0       0      0         0         0     0.000 m
    D -> E        -         0        0       0      0         0         0           -

    """
  with_tool(() => {
    write_rows("{four_sensors} E,1000,1", events)
    expect run_command("sensors events --report ranking") == CommandResult { stdout }
  })
}

test "with no events, no section has a rate" with scenarios {
  with_tool(() => {
    write_file("events", events_file(""))
    expect run_command("sensors events").stdout.lines()[1].words().list()
      == ["scanner", "->", "incline", "-", "0", "0", "0", "0", "0", "0", "-"]
  })
}

test "the example's entries have a slip, a loss, a merge and a split" with scenarios {
  stdout = """
    from,to,outcome,from_lines,to_lines,lag_m,cost
    scanner,incline,matched,2,6,0.000,0
    scanner,incline,slipped,3,9,0.800,500
    scanner,incline,matched,4,10,0.000,300
    scanner,incline,matched,5,12,0.000,0
    scanner,incline,matched,7,13,0.000,0
    scanner,incline,vanished,8,,,1000
    scanner,incline,matched,11,15,0.000,300
    incline,curve,matched,6,14,0.000,0
    incline,curve,matched,9,16,0.000,0
    incline,curve,merged,10 12,17,0.000,537
    incline,curve,matched,13,19,0.000,75
    incline,curve,matched,15,23,0.000,0
    curve,sorter,matched,14,18,0.000,10
    curve,sorter,matched,16,20,0.000,12
    curve,sorter,split,17,21 22,0.000,902
    curve,sorter,matched,19,24,0.000,10
    curve,sorter,matched,23,25,0.000,10

    """
  with_tool(() => {
    expect entries("--speeds speeds") == CommandResult { stdout }
  })
}

test "the example's journeys keep its merged bags in doubt" with scenarios {
  merged_bags = """
    3,scanner,entered,4,6.000,6.900,certain,
    3,incline,matched,10,18.000,18.900,certain,
    3,curve,merged,17,34.000,37.000,uncertain,merged
    3,sorter,split,21,44.000,44.600,uncertain,merged
    4,scanner,entered,5,7.500,8.100,certain,
    4,incline,matched,12,19.500,20.100,certain,
    4,curve,merged,17,34.000,37.000,uncertain,merged
    4,sorter,split,22,45.800,46.200,uncertain,merged
    """
  with_tool(() => {
    stdout = run_command("sensors events --speeds speeds --report journeys").stdout
    expect stdout.starts_with("bag,sensor,outcome,line,blocked_s,cleared_s,identity,doubt\n1,")
    expect stdout.contains(merged_bags)
    expect stdout.contains("\n6,incline,vanished,,,,certain,\n7,")
    expect stdout.lines().size == 1 + 6 * 4 + 2
  })
}

test "a name is quoted if it needs to be" with scenarios {
  with_tool(() => {
    write_file("sensors", sensors_file("\"A,1\",0,1 B,2,1"))
    write_file("events", events_file("\"A,1\",0,0.5 B,2,2.5"))
    expect entries("").stdout.ends_with("\n\"A,1\",B,matched,2,3,0.000,0\n")
  })
}

test "files may have other columns in any order, CR LF, and no ending on the last line"
    with scenarios {
  events = "plc,cleared_s,sensor,blocked_s\r\nx,0.8,\"A,1\",0\r\nx,4.6,\"A,1\",4\r\n"
    + "y,5.4,B,5\r\ny,9.4,B,9.1\r\nz,15.8,C,15\r\nz,19.4,C,19.1\r\nz,19.8,C,19.5"
  stdout = """
    from,to,outcome,from_lines,to_lines,lag_m,cost
    "A,1",B,matched,2,4,0.000,0
    "A,1",B,matched,3,5,0.200,50
    B,C,matched,4,6,0.000,0
    B,C,split,5,7 8,0.000,525

    """
  with_tool(() => {
    write_file("sensors", "speed_m_s,sensor,position_m\r\n1,\"A,1\",0\r\n2,B,10\r\n1,C,20")
    write_file("events", events)
    expect entries("") == CommandResult { stdout }
  })
}

test "events that are out of order are ranked the same" with scenarios {
  with_tool(() => {
    [header, ..] = example_events.lines() else panic("the example has a header")
    write_file("reversed", "{header}\n{example_events.lines()[1..].reversed().join("\n")}")
    expect run_command("sensors reversed --speeds speeds")
      == run_command("sensors events --speeds speeds")
  })
}

test "each failure has its exit code" with scenarios {
  with_tool(() => {
    write_file("bad", events_file("gate,1,2"))
    stderr = "baggage: in the events file, there's no sensor named \"gate\", on line 2\n"
    expect run_command("sensors bad") == CommandResult { exit_code: 1, stderr }
    expect run_command("sensors x")
      == CommandResult { exit_code: 2, stderr: "baggage: \"x\": no such file or folder\n" }
    expect run_command("--help").stdout.contains("usage")
  })
}

test "a file that has lost its header is refused, even if no rows follow" with scenarios {
  with_tool(() => {
    write_file("headless", each("", "curve,35,0\n"))
    expect run_command("sensors events --speeds headless").exit_code == 1
    expect run_command("sensors headless").exit_code == 1
  })
}

test "a reader that goes away ends the tool with 141" with scenarios {
  with_tool(() => {
    process = start_command("sensors events")
    process.close_output()
    expect process.wait_for_exit(1m) == 141
  })
}

// Changes one byte of one of the example's files, or cuts the file short there.
test "damaged input is reconciled or refused" (file: u8, position: u16, new_byte: u8?) {
  var files = [copy example_sensors.bytes, copy example_events.bytes, copy example_speeds.bytes]
  edit damaged = files[Int(file) % 3]
  index = Int(position) % damaged.size
  if new_byte is some(byte) { damaged[index] = byte } else { damaged.truncate(index) }
  texts = files.map(bytes => bytes.utf8_lossy())
  _ = tasks.isolated(limits: tasks.Limits { cpu: :total(1s), memory: 1 << 28 }, () => {
    conveyor = read_conveyor(texts[0], texts[1], texts[2]) catch _ { return 0 }
    entries_text(conveyor, Settings { reach: 5, tolerance: 0.3 }).size
  })
}
