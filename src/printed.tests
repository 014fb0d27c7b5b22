// Makes the reports for tests, from much smaller pieces and pages than usual, and reads them
// back.
import ./conveyor { Conveyor }
import ./entries_report { entries_header, entry_rows }
import ./journeys_report { JourneysReport, journeys_header }
import ./pieces { divide_into_pieces }
import ./section { Settings, sections_of }
import ./tracking { track }
import ./transfers_report { transfers_table }

pub const small_spacing = 10

pub fn entries_text(conveyor: Conveyor, settings: Settings) -> Text {
  sections = sections_of(conveyor, settings)
  pieces = divide_into_pieces(sections, small_spacing).flatten()
  entries_header + pieces.flat_map(piece => entry_rows(sections[piece.section], piece)).utf8_lossy()
}

pub fn journeys_text(conveyor: Conveyor, settings: Settings) -> Text {
  sections = sections_of(conveyor, settings)
  crossings = track(sections, divide_into_pieces(sections, small_spacing))
  report = JourneysReport.new(conveyor, crossings)
  journeys_header + report.pages(50).flat_map(page => report.rows(page)).utf8_lossy()
}

pub fn transfers_text(conveyor: Conveyor, settings: Settings) -> Text {
  sections = sections_of(conveyor, settings)
  transfers_table(sections, divide_into_pieces(sections, small_spacing))
}

pub data EntryRow {
  from: Text,
  to: Text,
  outcome: Text,
  from_lines: Text,
  to_lines: Text,
  lag: Text,
  cost: Text,
}

pub fn printed_entries(conveyor: Conveyor, settings: Settings) -> List<EntryRow> {
  cells_of(entries_text(conveyor, settings)).map(cells => {
    [from, to, outcome, from_lines, to_lines, lag, cost] = cells else panic("an entry's columns")
    EntryRow { from, to, outcome, from_lines, to_lines, lag, cost }
  })
}

pub data JourneyRow {
  bag: Text,
  sensor: Text,
  outcome: Text,
  line: Text,
  blocked: Text,
  cleared: Text,
  identity: Text,
  doubt: Text,
}

pub fn JourneyRow.is_lost(self) -> Bool { @line.is_empty() }

pub fn printed_journeys(conveyor: Conveyor, settings: Settings) -> List<JourneyRow> {
  cells_of(journeys_text(conveyor, settings)).map(cells => {
    [bag, sensor, outcome, line, blocked, cleared, identity, doubt] =
      cells else panic("a journey's columns")
    JourneyRow { bag, sensor, outcome, line, blocked, cleared, identity, doubt }
  })
}

pub data TransferRow {
  line: Text,
  kind: Text,
  from: Text,
  to: Text,
  outcome: Text,
  event_line: Text,
}

pub fn printed_transfers(conveyor: Conveyor, settings: Settings) -> List<TransferRow> {
  cells_of(transfers_text(conveyor, settings)).map(cells => {
    [line, kind, from, to, outcome, event_line] = cells else panic("a transfer's columns")
    TransferRow { line, kind, from, to, outcome, event_line }
  })
}

// Returns the cells of each row after the header. The sensors' names mustn't need quotes.
fn cells_of(report: Str) -> List<List<Text>> {
  report.lines()[1..].map(line => line.split(',').map(cell => Text(cell)))
}
