// Writes the ranking for people to read.
import unicode
import ./ranking { Tally, fault_kinds, rank, tally_sections }
import ./section { Piece, Section }

// Returns a table of the sections, with the worst first.
pub fn ranking_table(sections: [Section], pieces: [Piece]) -> Text {
  var headings: List<Text> = ["section", "faults", "passages"]
  for outcome in fault_kinds { headings.push(outcome.name) }
  headings.push("median lag")

  var alignments = List.filled(headings.size, unicode.Align.right)
  alignments[0] = :left
  rows =
    rank(tally_sections(sections, pieces)).map(tally => ranking_row(sections[tally.section], tally))
  unicode.format_table([headings] + rows, alignments)
}

fn ranking_row(section: Section, tally: Tally) -> List<Text> {
  var cells: List<Text> = [
    "{section.from.name} -> {section.to.name}",
    if tally.passages == 0 {
      "-"
    } else {
      "{(100.0 * F64(tally.faults) / F64(tally.passages)).to_fixed(2)}%"
    },
    tally.passages.with_commas(),
  ]
  for outcome in fault_kinds { cells.push(tally.counts[Int(outcome)].with_commas()) }
  cells.push(if tally.median_lag is some(lag) { "{lag} m" } else { "-" })
  cells
}
