// Why keeping to the band loses nothing.
part of band

pub proof fn has_no_breaks(table: PlainTable, row: Int, column: Int) {
  require table.is_ordered(), is_in_band(table, row, column), row + column > 0
  claim is_in_band(table, row - 1, column) or is_in_band(table, row, column - 1)
}

proof fn late_arrival_is_unmatched(table: PlainTable, row: Int, column: Int) {
  require table.is_ordered(), table.has_cell(row, column), column > 0
  require row == 0 or is_late(table, row - 1, column - 1)
  decreases row
  claim table.cheapest(row, column) == table.cheapest(row, column - 1) + 1000

  if row > 0 { late_arrival_is_unmatched(table, row - 1, column) }
}

proof fn late_departure_is_unmatched(table: PlainTable, row: Int, column: Int) {
  require table.is_ordered(), table.has_cell(row, column), row > 0
  require column == 0 or is_early(table, row - 1, column - 1)
  decreases column
  claim table.cheapest(row, column) == table.cheapest(row - 1, column) + 1000

  if column > 0 { late_departure_is_unmatched(table, row, column - 1) }
}

// The last move on a cheapest path to a cell, among those that keep to the band.
pub spec fn last_band_move(table: PlainTable, row: Int, column: Int) -> Move {
  opaque

  if row == 0 or is_late(table, row - 1, column - 1) { return :appear }
  if column == 0 or is_early(table, row - 1, column - 1) { return :vanish }
  table.last_move(row, column)
}

pub proof fn band_loses_nothing(table: PlainTable, row: Int, column: Int) {
  require table.is_ordered(), is_in_band(table, row, column), row + column > 0

  spec move = last_band_move(table, row, column)
  claim table.is_last_move(move, row, column)
  claim is_in_band(table, row - move.departures, column - move.arrivals)

  if row == 0 or is_late(table, row - 1, column - 1) {
    late_arrival_is_unmatched(table, row, column)
  } else if column == 0 or is_early(table, row - 1, column - 1) {
    late_departure_is_unmatched(table, row, column)
  }
}

pub proof fn partners_move_forward(partners: [Partners], table: PlainTable, i: Int, later: Int) {
  require table.is_ordered(), are_partners(partners, table)
  claim if 0 <= i <= later < partners.size {
    partners[i].first <= partners[later].first and partners[i].end <= partners[later].end
  }
}

// The first and the last column of a row's cells in the band.
pub spec fn first_column(partners: [Partners], row: Int) -> Int {
  if 0 < row <= partners.size { partners[row - 1].first } else { 0 }
}

pub spec fn last_column(partners: [Partners], table: PlainTable, row: Int) -> Int {
  if 0 <= row < partners.size { partners[row].end } else { table.columns() }
}

// These are the first row that reaches the diagonal, and the last that begins by it.
spec fn are_ends(partners: [Partners], table: PlainTable, sum: Int, first: Int, last: Int) -> Bool {
  0 <= first <= partners.size
    and 0 <= last <= partners.size
    and first + last_column(partners, table, first) >= sum
    and (first == 0 or first - 1 + last_column(partners, table, first - 1) < sum)
    and last + first_column(partners, last) <= sum
    and (last == partners.size or last + 1 + first_column(partners, last + 1) > sum)
}

proof fn ends_bound_the_band(
  partners: [Partners],
  table: PlainTable,
  sum: Int,
  diagonal: Diagonal,
) {
  spec first = Int(diagonal.first_row)
  spec last = Int(diagonal.last_row)

  require table.is_ordered(),
    are_partners(partners, table),
    are_ends(partners, table, sum, first, last)

  claim diagonal.is_at(table, sum)

  partners_move_forward(partners, table, last, first - 1)
}

// A row in which the band crosses this diagonal.
pub spec fn band_row(table: PlainTable, sum: Int) -> Int {
  opaque

  decreases table.rows() + table.columns() - sum

  if sum >= table.rows() + table.columns() { return table.rows() }

  row = band_row(table, sum + 1)
  if is_in_band(table, row, sum - row) { row } else { row - 1 }
}

pub proof fn crosses_each_diagonal(table: PlainTable, sum: Int) {
  require table.is_ordered(), 0 <= sum <= table.rows() + table.columns()
  decreases table.rows() + table.columns() - sum
  claim is_in_band(table, band_row(table, sum), sum - band_row(table, sum))

  if sum < table.rows() + table.columns() {
    crosses_each_diagonal(table, sum + 1)

    // The next diagonal's cell is reached from one on this diagonal.
    has_no_breaks(table, band_row(table, sum + 1), sum + 1 - band_row(table, sum + 1))
  }
}
