// The part of the alignment table that can matter.
//
// The cell in row i and column j stands for the first i departures and the first j arrivals. A
// departure can only pair with a run of arrivals, and those runs move forward, so all the possible
// pairings lie in a band. Outside it a path can only leave events unmatched, which costs the same
// in any order. So keeping to the band loses nothing.
part proofs/band

import ./cheapest { PlainTable, table_of }
import ./pairing { Move, Reach, Shadow, is_too_early, is_too_late }

// The arrival comes before those that the departure can pair with, or after them.
pub spec fn is_early(table: PlainTable, departure: Int, arrival: Int) -> Bool {
  table.has_events(departure, arrival)
    and (table.arrivals[arrival].time <= table.departures[departure].time
      or table.arrivals[arrival].position < table.departures[departure].position - table.reach)
}

pub spec fn is_late(table: PlainTable, departure: Int, arrival: Int) -> Bool {
  table.has_events(departure, arrival)
    and not is_early(table, departure, arrival)
    and table.arrivals[arrival].position > table.departures[departure].position + table.reach
}

pub spec fn is_in_band(table: PlainTable, row: Int, column: Int) -> Bool {
  table.has_cell(row, column)
    and not is_early(table, row - 1, column)
    and not is_late(table, row, column - 1)
}

// The arrivals in `first..end`.
pub data Partners { first: u32, end: u32 }

// The band's cells whose row and column add up to the same number. If the band's cells are numbered
// a diagonal at a time, this one's start at `first_cell`.
pub data Diagonal { first_row: u32, last_row: u32, first_cell: Size }

// Each departure's partners are just the arrivals that it can pair with.
pub spec fn are_partners(partners: [Partners], table: PlainTable) -> Bool {
  partners.size == table.rows()
    and every i in 0..partners.size { partners[i].are_those_of(table, i) }
}

pub spec fn Partners.are_those_of(self, table: PlainTable, departure: Int) -> Bool {
  @first <= @end <= table.columns() and every j in 0..table.columns() {
    is_early(table, departure, j) == (j < @first) and is_late(table, departure, j) == (j >= @end)
  }
}

// It has just the band's cells whose row and column add up to `sum`.
pub spec fn Diagonal.is_at(self, table: PlainTable, sum: Int) -> Bool {
  @first_row <= @last_row <= min(table.rows(), sum) and every row in 0..=table.rows() {
    is_in_band(table, row, sum - row) == (@first_row <= row <= @last_row)
  }
}

pub type Band {
  pub readonly partners: List<Partners>,
  pub readonly diagonals: List<Diagonal>,
  pub readonly cell_count: Size,
  pub readonly table: ProofOnly<PlainTable>,
}
  claim @table.is_ordered() and are_partners(@partners, @table)
  claim @diagonals.size == @table.rows() + @table.columns() + 1
  claim are_diagonals(@diagonals, @table)

pub spec fn are_diagonals(diagonals: [Diagonal], table: PlainTable) -> Bool {
  every sum in 0..diagonals.size {
    diagonals[sum].is_at(table, sum)
      and (sum == 0 or 0 <= diagonals[sum].first_row - diagonals[sum - 1].first_row <= 1)
  }
}

pub fn Band.new(departures: [Shadow], arrivals: [Shadow], reach: Reach) -> Band {
  spec table = table_of(departures, arrivals, reach)
  proved require table.is_ordered()
  claim result.table == table

  partners = find_partners(departures, arrivals, reach)

  // A row's cells run from where the departure before it can first pair, to where the departure
  // after it can last pair. So each row overlaps the next, and the band has no breaks.
  var diagonals = List<Diagonal>(), first_row: Size = 0, last_row: Size = 0, cell_count: Size = 0
  diagonals.reserve(departures.size + arrivals.size + 1)
  for sum in 0..departures.size + arrivals.size + 1 {
    invariant if sum == 0 {
      first_row == 0 and last_row == 0
    } else {
      diagonals[sum - 1].first_row == first_row
    }

    invariant are_ends(partners, table, max(sum - 1, 0), first_row, last_row)

    proof {
      partners_move_forward(partners, table, first_row, first_row + 1)
    }

    if first_row < partners.size { first_row += Int(first_row + partners[first_row].end < sum) }
    if last_row < partners.size { last_row += Int(last_row + partners[last_row].first < sum) }
    diagonal = Diagonal {
      first_row: u32(first_row),
      last_row: u32(last_row),
      first_cell: cell_count,
    }

    proof ends_bound_the_band(partners, table, sum, diagonal)
    diagonals.push(diagonal)
    cell_count += last_row - first_row + 1
  }

  Band { partners, diagonals, cell_count, table: proof_only(table) }
}

pub fn find_partners(departures: [Shadow], arrivals: [Shadow], reach: Reach) -> List<Partners> {
  spec table = table_of(departures, arrivals, reach)
  proved require table.is_ordered()
  claim are_partners(result, table)

  var partners = List<Partners>(), first: Size = 0, end: Size = 0
  partners.reserve(departures.size)
  for i, departure in departures {
    invariant partners.size == i and first <= end <= arrivals.size
    invariant every done in 0..i { partners[done].are_those_of(table, done) }
    invariant first == 0 or is_early(table, i - 1, first - 1)

    while first < arrivals.size and is_too_early(departure, arrivals[first], reach) {
      invariant first <= arrivals.size and (first == 0 or is_early(table, i, first - 1))

      first += 1
    }

    end = max(end, first)
    while end < arrivals.size and not is_too_late(departure, arrivals[end], reach) {
      invariant first <= end <= arrivals.size and not is_late(table, i, end - 1)

      end += 1
    }

    found = Partners { first: u32(first), end: u32(end) }

    partners.push(found)
  }

  partners
}

// Returns the number of a cell, which has to be in the band.
pub fn Band.cell(self, row: Size, column: Size) -> Size {
  diagonal = @diagonals[row + column]
  if not diagonal.first_row <= row <= diagonal.last_row { panic("the cell is in the band") }
  diagonal.first_cell + (row - diagonal.first_row)
}
