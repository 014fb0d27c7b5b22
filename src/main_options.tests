// Runs the command with options that are set, wrong or repeated.
import server/scenarios { run_command, write_file }
import ./commands { entries, write_rows }
import ./input_files { speeds_file }
import ./main { example_events, with_tool }
import ./scenes { three_sensors }

test "the reach and the tolerance can be set" with scenarios {
  with_tool(() => {
    expect entries("--tolerance 0.8").stdout.contains(",matched,3,9,")
    expect entries("--reach 0.5").stdout.contains(",vanished,3,,")
    expect entries("--reach 40").stdout.contains(",slipped,23,25,30.000,")
    expect entries("--reach=-1").exit_code == 2
  })
}

test "a second file of speeds is refused" with scenarios {
  with_tool(() => {
    write_rows(three_sensors, "A,0,0.7 B,20,20.7 C,30,30.7", "B,2,0 B,12,1")
    write_file("belt_c", speeds_file(""))
    refused = run_command("sensors events --speeds speeds --speeds belt_c")
    expect refused.exit_code == 2 and refused.stdout.is_empty()
    expect refused.stderr.contains("--speeds was given twice")
  })
}

test "the same file of transfers is refused a second time, before any file is read" with scenarios {
  with_tool(() => {
    refused = run_command("sensors missing --transfers no_transfers --transfers=no_transfers")
    expect refused.exit_code == 2 and refused.stdout.is_empty()
    expect refused.stderr.contains("--transfers was given twice")
  })
}

test "a file that's named like an option doesn't repeat it" with scenarios {
  with_tool(() => {
    write_file("--speeds", example_events)
    expect run_command("--speeds speeds -- sensors --speeds")
      == run_command("sensors events --speeds speeds")
  })
}

table Choice     | option: Str   | value: Str {
  speeds         | "--speeds"    | "speeds"
  lost_speeds    | "--speeds"    | "missing"
  transfers      | "--transfers" | "no_transfers"
  lost_transfers | "--transfers" | "missing"
  entries        | "--report"    | "entries"
  journeys       | "--report"    | "journeys"
  short_reach    | "--reach"     | "0.5"
  long_reach     | "--reach"     | "40"
  no_tolerance   | "--tolerance" | "0"
  wide_tolerance | "--tolerance" | "0.8"
  scanner        | "--scanner"   | "curve"
}

test "a file's option can't be repeated, and any other's last value counts" (
  choices: List<(Choice, Bool)>,
) with scenarios {
  var words = List<Text>(), last_words = Map<Text, Text>()
  for (choice, is_joined) in choices.first_items(6) {
    words.push(choice.option + (if is_joined { "=" } else { " " }) + choice.value)
    last_words[choice.option] = "{choice.option} {choice.value}"
  }

  repeated = ["--speeds", "--transfers"].first_where(option => {
    words.count(word => word.starts_with(option)) > 1
  })

  with_tool(() => {
    if repeated is some(option) {
      // It isn't even noticed that the sensors are missing.
      refused = run_command("{each("sensors", "missing")} events {words.join(" ")}")
      expect refused.exit_code == 2 and refused.stdout.is_empty()
      expect refused.stderr.contains("{option} was given twice")
    } else {
      expect run_command("sensors events {words.join(" ")}")
        == run_command("sensors events {last_words.values().join(" ")}")
    }
  })
}
