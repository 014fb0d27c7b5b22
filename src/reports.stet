// Writes the results for people and for other programs.
import unicode
import ./conveyor { Conveyor }
import ./ranking { Tally, fault_kinds, rank, tally_sections }
import ./section { Piece, Reconciled, Section }
import ./tracking { trace_journeys }

// Returns a table of the sections, with the worst first.
pub fn ranking_table(sections: [Section], pieces: [Piece]) -> Text {
  var headings: List<Text> = ["section", "faults", "passages"]
  for outcome in fault_kinds { headings.push(outcome.name) }
  headings.push("median lag")

  var alignments = List.filled(headings.size, unicode.Align.right)
  alignments[0] = :left
  rows =
    rank(tally_sections(sections, pieces)).map(tally => ranking_row(sections[tally.section], tally))
  unicode.format_table([headings] + rows, alignments)
}

fn ranking_row(section: Section, tally: Tally) -> List<Text> {
  var cells: List<Text> = [
    "{section.from.name} -> {section.to.name}",
    if tally.passages == 0 {
      "-"
    } else {
      "{(100.0 * F64(tally.faults) / F64(tally.passages)).to_fixed(2)}%"
    },
    tally.passages.with_commas(),
  ]
  for outcome in fault_kinds { cells.push(tally.counts[Int(outcome)].with_commas()) }
  cells.push(if tally.median_lag is some(lag) { "{lag} m" } else { "-" })
  cells
}

// Lists each bag's steps, as CSV.
pub fn write_journeys<E>(conveyor: Conveyor, sections: [Reconciled], write: fn([u8]) fails E) {
  write("bag,sensor,outcome,line,blocked_s,cleared_s,identity,doubt\n")
  names = conveyor.sensors.map(sensor => sensor.name_cell())
  events = conveyor.sensors.map(sensor => sensor.events.events())
  var row = ""
  for index, journey in trace_journeys(conveyor, sections) {
    for at, step in journey.steps {
      place = journey.first_sensor + at
      row.clear()
      row.add("{index + 1},{names[place]},{step.outcome?.name else "entered"},")
      if step.event is some(number) {
        event = events[place][number]
        row.add("{event.line},{event.blocked},{event.cleared},")
      } else {
        row.add(",,,")
      }

      if step.doubt is some(doubt) {
        row.add("uncertain,{doubt.name}\n")
      } else {
        row.add("certain,\n")
      }

      write(row)
    }
  }
}
