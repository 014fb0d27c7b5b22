// Writes the ranking for people to read.
import unicode
import ./conveyor { Conveyor }
import ./ranking { rank }
import ./tallies { Tally, fault_kinds, planned_kinds }

// Returns a table of the sections, with the worst first.
pub fn ranking_table(conveyor: Conveyor, take tallies: List<Tally>) -> Text {
  var headings: List<Text> = ["section", "faults", "passages"]
  for outcome in fault_kinds { headings.push(outcome.name) }
  if conveyor.transfers is not none {
    headings.push("missed")
    for outcome in planned_kinds { headings.push(outcome.name) }
  }

  headings.push("median lag")

  var alignments = List.filled(headings.size, unicode.Align.right)
  alignments[0] = :left
  rows = rank(tallies).map(tally => ranking_row(conveyor, tally))
  unicode.format_table([headings] + rows, alignments)
}

fn ranking_row(conveyor: Conveyor, tally: Tally) -> List<Text> {
  var cells: List<Text> = [
    "{conveyor.sensors[tally.section].name} -> {conveyor.sensors[tally.section + 1].name}",
    if tally.passages == 0 {
      "-"
    } else {
      "{(100.0 * F64(tally.faults) / F64(tally.passages)).to_fixed(2)}%"
    },
    tally.passages.with_commas(),
  ]
  for outcome in fault_kinds { cells.push(tally.counts[Int(outcome)].with_commas()) }
  if conveyor.transfers is not none {
    cells.push(tally.missed.with_commas())
    for outcome in planned_kinds { cells.push(tally.counts[Int(outcome)].with_commas()) }
  }

  cells.push(if tally.median_lag is some(lag) { "{lag} m" } else { "-" })
  cells
}
