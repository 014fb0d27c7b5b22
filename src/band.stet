// The part of the alignment table that can matter.
//
// The cell in row i and column j stands for the first i departures and the first j arrivals. A
// departure can only pair with a run of arrivals, and those runs move forward, so all the possible
// pairings lie in a band. Outside it a path can only leave events unmatched, which costs the same
// in any order. So keeping to the band loses nothing.
part proofs/band

import ./cheapest { PlainTable, has_last_move, no_move_is_cheaper }
import ./pairing { Move, Reach, Shadow, is_too_early, is_too_late }

// The arrival comes before those that the departure can pair with, or after them.
pub spec fn is_early(table: PlainTable, departure: Int, arrival: Int) -> Bool {
  table.has_events(departure, arrival)
    and (table.arrivals[arrival].time <= table.departures[departure].time
      or table.arrivals[arrival].position < table.departures[departure].position - table.reach)
}

pub spec fn is_late(table: PlainTable, departure: Int, arrival: Int) -> Bool {
  table.has_events(departure, arrival)
    and not is_early(table, departure, arrival)
    and table.arrivals[arrival].position > table.departures[departure].position + table.reach
}

pub spec fn is_in_band(table: PlainTable, row: Int, column: Int) -> Bool {
  table.has_cell(row, column)
    and not is_early(table, row - 1, column)
    and not is_late(table, row, column - 1)
}

// The arrivals in `first..end`.
pub data Partners { first: u32, end: u32 }

// The band's cells whose row and column add up to the same number. If the band's cells are numbered
// a diagonal at a time, this one's start at `first_cell`.
pub data Diagonal { first_row: u32, last_row: u32, first_cell: Size }

// There's an item of `partners` for each departure.
pub data Band { partners: List<Partners>, diagonals: List<Diagonal>, cell_count: Size }

// Both lists have to be in order of time and of position.
pub fn Band.new(departures: [Shadow], arrivals: [Shadow], reach: Reach) -> Band {
  partners = find_partners(departures, arrivals, reach)

  // A row's cells run from where the departure before it can first pair, to where the departure
  // after it can last pair. So each row overlaps the next, and the band has no breaks.
  var diagonals = List<Diagonal>(), first_row: Size = 0, last_row: Size = 0, cell_count: Size = 0
  diagonals.reserve(departures.size + arrivals.size + 1)
  for sum in 0..=departures.size + arrivals.size {
    if first_row < partners.size { first_row += Int(first_row + partners[first_row].end < sum) }
    if last_row < partners.size { last_row += Int(last_row + partners[last_row].first < sum) }
    diagonals.push(Diagonal {
      first_row: u32(first_row),
      last_row: u32(last_row),
      first_cell: cell_count,
    })

    cell_count += last_row - first_row + 1
  }

  Band { partners, diagonals, cell_count }
}

pub fn find_partners(departures: [Shadow], arrivals: [Shadow], reach: Reach) -> List<Partners> {
  claim result.size == departures.size
  claim every partners in result { partners.end <= arrivals.size }

  var partners = List<Partners>(), first: Size = 0, end: Size = 0
  partners.reserve(departures.size)
  for departure in departures {
    while first < arrivals.size and is_too_early(departure, arrivals[first], reach) { first += 1 }
    end = max(end, first)
    while end < arrivals.size and not is_too_late(departure, arrivals[end], reach) { end += 1 }
    partners.push(Partners { first: u32(first), end: u32(end) })
  }

  partners
}

// Returns the number of a cell, which has to be in the band.
pub fn Band.cell(self, row: Size, column: Size) -> Size {
  diagonal = @diagonals[row + column]
  if not diagonal.first_row <= row <= diagonal.last_row { panic("the cell is in the band") }
  diagonal.first_cell + (row - diagonal.first_row)
}
