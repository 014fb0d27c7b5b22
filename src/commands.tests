// Writes the command's files and runs it, for the tests of main. They call these inside
// `with_tool`.
import server/scenarios { CommandResult, run_command, write_file }
import ./input_files { events_file, sensors_file, speeds_file, transfers_file }
import ./units { Seconds }

// Writes the files that `scene` would read.
pub fn write_rows(sensors: Str, events: Str, speeds: Str = "") {
  write_file("sensors", sensors_file(sensors))
  write_file("events", events_file(events))
  write_file("speeds", speeds_file(speeds))
}

// Returns the rows of 0.7 s events, the first of which begins at `start`.
pub fn regular_events(sensor: Str, start: Seconds, period: Seconds, count: Size) -> List<Text> {
  List.filled_by(count, at => "{sensor},{start + period * at},{start + period * at + 0.7}")
}

pub fn reconcile(report: Str, options: Str = "") -> CommandResult {
  needed = if report == "transfers" { "--transfers no_transfers" } else { "" }
  run_command("sensors events --speeds speeds --report {report} {needed} {options}")
}

pub fn entries(options: Str) -> CommandResult {
  run_command("sensors events --report entries {options}")
}

pub fn journeys(sensors: Str, events: Str, options: Str) -> CommandResult {
  write_rows(sensors, events)
  reconcile("journeys", options)
}

pub fn with_transfers(rows: Str, report: Str) -> CommandResult {
  write_file("transfers", transfers_file(rows))
  run_command("sensors events --speeds speeds --transfers transfers --report {report}")
}

pub fn missing_restart(sensor: Str, began: Str) -> CommandResult {
  CommandResult {
    exit_code: 1,
    stderr: "baggage: more than 100 events at {sensor} begin during the stop of its belt that "
      + "began at {began} s, so a restart may be missing from the speeds\n",
  }
}
