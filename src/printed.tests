// Makes the reports for tests, from much smaller pieces and pages than usual.
import ./conveyor { Conveyor }
import ./entries_report { entries_header, entry_rows }
import ./journeys_report { JourneysReport, journeys_header }
import ./pieces { cut_into_pieces }
import ./section { Settings, sections_of }
import ./tracking { track }
import ./transfers_report { transfers_table }

pub const small_spacing = 10

pub fn entries_text(conveyor: Conveyor, settings: Settings) -> Text {
  sections = sections_of(conveyor, settings)
  pieces = cut_into_pieces(sections, small_spacing).flatten()
  entries_header + pieces.flat_map(piece => entry_rows(sections[piece.section], piece)).utf8_lossy()
}

pub fn journeys_text(conveyor: Conveyor, settings: Settings) -> Text {
  sections = sections_of(conveyor, settings)
  crossings = track(sections, cut_into_pieces(sections, small_spacing))
  report = JourneysReport.new(conveyor, crossings)
  journeys_header + report.pages(50).flat_map(page => report.rows(page)).utf8_lossy()
}

pub fn transfers_text(conveyor: Conveyor, settings: Settings) -> Text {
  sections = sections_of(conveyor, settings)
  transfers_table(sections, cut_into_pieces(sections, small_spacing))
}

// Returns the cells of each row after the header.
pub fn cells_of(report: Str) -> List<List<Text>> {
  report.lines()[1..].map(line => line.split(',').map(cell => Text(cell)))
}
