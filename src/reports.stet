// Writes the results for people and for other programs.
import csv
import unicode
import ./conveyor { Conveyor }
import ./event_log { Event }
import ./ranking { Tally, fault_kinds, rank, tally_sections }
import ./section { Piece, Reconciled, Section }
import ./tracking { trace_journeys }

// Returns a table of the sections, with the worst first.
pub fn ranking_table(sections: [Section], pieces: [Piece]) -> Text {
  var headings: List<Text> = ["section", "faults", "passages"]
  for outcome in fault_kinds { headings.push(outcome.name) }
  headings.push("median lag")

  var alignments = List.filled(headings.size, unicode.Align.right)
  alignments[0] = :left
  rows =
    rank(tally_sections(sections, pieces)).map(tally => ranking_row(sections[tally.section], tally))
  unicode.format_table([headings] + rows, alignments)
}

fn ranking_row(section: Section, tally: Tally) -> List<Text> {
  var cells: List<Text> = [
    "{section.from.name} -> {section.to.name}",
    if tally.passages == 0 {
      "-"
    } else {
      "{(100.0 * F64(tally.faults) / F64(tally.passages)).to_fixed(2)}%"
    },
    tally.passages.with_commas(),
  ]
  for outcome in fault_kinds { cells.push(tally.counts[Int(outcome)].with_commas()) }
  cells.push(if tally.median_lag is some(lag) { "{lag} m" } else { "-" })
  cells
}

// Lists every entry of every section's alignment, as CSV.
pub fn write_entries<E>(conveyor: Conveyor, sections: [Reconciled], write: fn([u8]) fails E) {
  write("from,to,outcome,from_lines,to_lines,lag_m,cost\n")
  names = name_cells(conveyor)
  events = conveyor.sensors.map(sensor => sensor.events.events())
  var row = ""
  for at, section in sections {
    for finding in section.findings {
      row.clear()
      row.add("{names[at]},{names[at + 1]},{finding.outcome.name},")
      add_lines(edit row, finding.entry.departures_in(events[at]))
      add_lines(edit row, finding.entry.arrivals_in(events[at + 1]))
      if finding.lag is some(lag) { row.add("{lag}") }
      row.add(",{finding.cost}\n")
      write(row)
    }
  }
}

fn add_lines(edit row: Text, events: [Event]) {
  for at, event in events {
    if at > 0 { row.push(' ') }
    row.add_int(event.line)
  }

  row.push(',')
}

// Lists each bag's steps, as CSV.
pub fn write_journeys<E>(conveyor: Conveyor, sections: [Reconciled], write: fn([u8]) fails E) {
  write("bag,sensor,outcome,line,blocked_s,cleared_s,identity,doubt\n")
  names = name_cells(conveyor)
  events = conveyor.sensors.map(sensor => sensor.events.events())
  var row = ""
  for index, journey in trace_journeys(conveyor, sections) {
    for at, step in journey.steps {
      place = journey.first_sensor + at
      row.clear()
      row.add("{index + 1},{names[place]},{step.outcome?.name else "entered"},")
      if step.event is some(number) {
        event = events[place][number]
        row.add("{event.line},{event.blocked},{event.cleared},")
      } else {
        row.add(",,,")
      }

      if step.doubt is some(doubt) {
        row.add("uncertain,{doubt.name}\n")
      } else {
        row.add("certain,\n")
      }

      write(row)
    }
  }
}

// The sensors' names are the only cells that may need quotes.
fn name_cells(conveyor: Conveyor) -> List<Text> {
  conveyor.sensors.map(sensor => {
    var writer = csv.Writer.for_programs(',', line_ending: :lf)
    writer.write_row([sensor.name])
    Text(writer.take_text().trim_suffix("\n"))
  })
}
