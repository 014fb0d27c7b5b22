// Lists what came of each transfer, as CSV.
import ./conveyor { Transfer }
import ./section { Piece, Section }
import ./verdicts { Judged, judge }
import ./waypoints { first_cell }

const header = "line,kind,from,to,outcome,event_line\n"

// Returns a row for each transfer, in the file's order. `pieces` has a list for each section.
pub fn transfers_table(sections: [Section], pieces: [List<Piece>]) -> Text {
  proved require every section in sections { section.remembers(first_cell) }

  var all = List<Judged>()
  for s, section in sections { all.append(judge(section, pieces[s])) }
  all.sort_by_int(judged => judged.aim.transfer.line)

  names = sections.map(section => "{section.from.name_cell()},{section.to.name_cell()}")
  var text = Text(header)
  for Judged { aim, verdict } in all {
    Transfer { line, kind, section, .. } = aim.transfer
    text.add("{line},{kind.name},{names[section]},{verdict.name},")
    if aim.event is some(event) {
      sensor = if kind is :divert { sections[section].from } else { sections[section].to }
      text.add_int(sensor.events.event(event).line)
    }

    text.push('\n')
  }

  text
}
