// Lists every entry of every section's alignment, as CSV.
import ./pairing { unmatched_cost }
import ./section { Outcome, Piece, Section }
import ./sheet { Label, put_number, put_thousandths, row_room, start_row }

pub const entries_header = "from,to,outcome,from_lines,to_lines,lag_m,cost\n"

// The length of a typical row, after the sensors' names.
const usual_row_size = 36

// Returns the rows for one piece.
pub fn entry_rows(section: Section, piece: Piece) -> List<u8> {
  proved require section.remembers(piece.start)

  findings = section.examine(piece)
  from_lines = section.from.events.lines(piece.start.departure, piece.end.departure)
  to_lines = section.to.events.lines(piece.start.arrival, piece.end.arrival)
  names = "{section.from.name_cell()},{section.to.name_cell()},"
  labels = Outcome.all.map(outcome => Label.new("{names}{outcome.name},"))

  var sheet = List.filled(from_lines.size * (names.size + usual_row_size), u8(0))
  var at: Size = 0, pairings: Size = 0
  for span in findings.alignment.spans {
    departures = from_lines[span.departure..span.departure_end()]
    arrivals = to_lines[span.arrival..span.arrival_end()]
    lags = findings.alignment.lags[pairings..pairings + span.pairings()]
    costs = findings.alignment.costs[pairings..pairings + span.pairings()]
    if section.fault_outcome(piece, findings, span) is some(outcome) {
      at = start_row(edit sheet, at, labels[Int(outcome)])
      at = put_lines(edit sheet, put_lines(edit sheet, at, departures), arrivals)
      at = if lags.first() is some(lag) {
        put_thousandths(edit sheet, at, lag)
      } else {
        put_empty(edit sheet, at)
      }

      at = put_number(edit sheet, at, costs.first() else unmatched_cost, '\n')
    } else {
      at = put_pairs(edit sheet, at, section, labels, departures, arrivals, lags, costs)
    }

    pairings += span.pairings()
  }

  sheet.truncate(at)
  sheet
}

fn put_pairs(
  edit sheet: List<u8>,
  start: Size,
  section: Section,
  labels: [Label],
  departures: [Int],
  arrivals: [Int],
  lags: [i32],
  costs: [i32],
) -> Size {
  require departures.size == lags.size, arrivals.size == lags.size, costs.size == lags.size
  require labels.size == Outcome.all.size

  var at = start
  for k, lag in lags {
    at = start_row(edit sheet, at, labels[Int(section.pair_outcome(lag))])
    edit row = sheet[at..at + row_room]
    var end = put_number(edit row, 0, departures[k], ',')
    end = put_number(edit row, end, arrivals[k], ',')
    end = put_thousandths(edit row, end, lag)
    at += put_number(edit row, end, costs[k], '\n')
  }

  at
}

fn put_lines(edit sheet: [u8], at: Size, lines: [Int]) -> Size {
  match lines {
    [] => put_empty(edit sheet, at)
    [line] => put_number(edit sheet, at, line, ',')
    [line, ..] => put_lines(edit sheet, put_number(edit sheet, at, line, ' '), lines[1..])
  }
}

fn put_empty(edit sheet: [u8], at: Size) -> Size {
  sheet[at] = ','
  at + 1
}
