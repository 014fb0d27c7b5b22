// Lists every entry of every section's alignment, as CSV.
import ./pairing { unmatched_cost }
import ./section { Outcome, Piece, Section }
import ./sheet { Label, make_room, put_label, put_number, put_thousandths, row_room }

pub const entries_header = "from,to,outcome,from_lines,to_lines,lag_m,cost\n"

// The length of a typical row, after the sensors' names.
const usual_row_size = 36

// Returns the rows for one piece.
pub simd fn entry_rows(section: Section, piece: Piece) -> List<u8> {
  findings = section.examine(piece)
  (lags, costs) = (findings.alignment.lags, findings.alignment.costs)
  from_lines = section.from.events.lines(piece.start.departure, piece.end.departure)
  to_lines = section.to.events.lines(piece.start.arrival, piece.end.arrival)
  names = "{section.from.name_cell()},{section.to.name_cell()},"
  labels = Outcome.all.map(outcome => Label.new("{names}{outcome.name},"))
  room = names.size + row_room

  var sheet = List.filled(from_lines.size * (names.size + usual_row_size), u8(0))
  var at: Size = 0, pairings: Size = 0
  for span in findings.alignment.spans {
    departures = from_lines[span.departure..span.departure_end()]
    arrivals = to_lines[span.arrival..span.arrival_end()]
    if section.fault_outcome(findings, span) is some(outcome) {
      make_room(edit sheet, at, room)
      at = put_label(edit sheet, at, labels[Int(outcome)])
      at = put_lines(edit sheet, put_lines(edit sheet, at, departures), arrivals)
      at = if span.pairings() > 0 {
        put_thousandths(edit sheet, at, lags[pairings])
      } else {
        put_empty(edit sheet, at)
      }

      at = put_number(
        edit sheet,
        at,
        if span.pairings() > 0 { costs[pairings] } else { unmatched_cost },
        '\n',
      )
    } else {
      for k in 0..span.count {
        make_room(edit sheet, at, room)
        at = put_label(edit sheet, at, labels[Int(section.pair_outcome(lags[pairings + k]))])
        at = put_number(edit sheet, at, departures[k], ',')
        at = put_number(edit sheet, at, arrivals[k], ',')
        at = put_thousandths(edit sheet, at, lags[pairings + k])
        at = put_number(edit sheet, at, costs[pairings + k], '\n')
      }
    }

    pairings += span.pairings()
  }

  sheet.truncate(at)
  sheet
}

fn put_lines(edit sheet: [u8], at: Size, lines: [Int]) -> Size {
  match lines {
    [] => put_empty(edit sheet, at)
    [line] => put_number(edit sheet, at, line, ',')
    [line, ..] => put_lines(edit sheet, put_number(edit sheet, at, line, ' '), lines[1..])
  }
}

fn put_empty(edit sheet: [u8], at: Size) -> Size {
  sheet[at] = ','
  at + 1
}
