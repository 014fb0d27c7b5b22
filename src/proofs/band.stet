// Why keeping to the band loses nothing.
part of band

// An arrival that's too early for one departure is so for all the later ones, and so on.
pub proof fn band_moves_forward(table: PlainTable, i: Int, later_i: Int, j: Int, later_j: Int) {
  require table.is_ordered()
  claim if 0 <= i <= later_i < table.rows() and 0 <= j <= later_j < table.columns() {
    (not is_early(table, i, later_j) or is_early(table, later_i, j))
      and (not is_late(table, later_i, j) or is_late(table, i, later_j))
  }

  unfold table.is_ordered()
}

pub proof fn has_no_breaks(table: PlainTable, row: Int, column: Int) {
  require table.is_ordered(), is_in_band(table, row, column), row + column > 0
  claim is_in_band(table, row - 1, column) or is_in_band(table, row, column - 1)

  band_moves_forward(table, row - 2, row - 1, column, column)
  band_moves_forward(table, row, row, column - 2, column - 1)
}

// A pairing's four corners are in the band.
pub proof fn pairings_are_in_band(table: PlainTable, i: Int, j: Int) {
  require table.is_ordered(), table.can_pair(i, j)
  claim is_in_band(table, i, j) and is_in_band(table, i + 1, j + 1)
  claim is_in_band(table, i + 1, j) and is_in_band(table, i, j + 1)

  band_moves_forward(table, i - 1, i, j, j)
  band_moves_forward(table, i, i, j - 1, j)
  band_moves_forward(table, i, i + 1, j, j)
  band_moves_forward(table, i, i, j, j + 1)
  band_moves_forward(table, i + 1, i + 1, j - 1, j)
  band_moves_forward(table, i - 1, i - 1, j, j + 1)
}

proof fn late_arrival_is_unmatched(table: PlainTable, row: Int, column: Int) {
  require table.is_ordered(), table.has_cell(row, column), column > 0
  require row == 0 or is_late(table, row - 1, column - 1)
  decreases row
  claim table.cheapest(row, column) == table.cheapest(row, column - 1) + 1000

  has_last_move(table, row, column)
  no_move_is_cheaper(table, :appear, row, column)
  if row > 0 {
    band_moves_forward(table, row - 2, row - 1, column - 1, column - 1)
    late_arrival_is_unmatched(table, row - 1, column)
    no_move_is_cheaper(table, :vanish, row, column - 1)
  }
}

proof fn late_departure_is_unmatched(table: PlainTable, row: Int, column: Int) {
  require table.is_ordered(), table.has_cell(row, column), row > 0
  require column == 0 or is_early(table, row - 1, column - 1)
  decreases column
  claim table.cheapest(row, column) == table.cheapest(row - 1, column) + 1000

  has_last_move(table, row, column)
  no_move_is_cheaper(table, :vanish, row, column)
  if column > 0 {
    band_moves_forward(table, row - 1, row - 1, column - 2, column - 1)
    late_departure_is_unmatched(table, row, column - 1)
    no_move_is_cheaper(table, :appear, row - 1, column)
  }
}

// The last move on a cheapest path to a cell, among those that keep to the band.
pub spec fn last_band_move(table: PlainTable, row: Int, column: Int) -> Move {
  opaque

  if row == 0 or is_late(table, row - 1, column - 1) { return :appear }
  if column == 0 or is_early(table, row - 1, column - 1) { return :vanish }
  table.last_move(row, column)
}

pub proof fn band_loses_nothing(table: PlainTable, row: Int, column: Int) {
  require table.is_ordered(), is_in_band(table, row, column), row + column > 0

  spec move = last_band_move(table, row, column)
  claim table.is_last_move(move, row, column)
  claim is_in_band(table, row - move.departures, column - move.arrivals)

  unfold last_band_move(table, row, column)
  if row == 0 or is_late(table, row - 1, column - 1) {
    late_arrival_is_unmatched(table, row, column)
    band_moves_forward(table, row, row, column - 2, column - 1)
  } else if column == 0 or is_early(table, row - 1, column - 1) {
    late_departure_is_unmatched(table, row, column)
    band_moves_forward(table, row - 2, row - 1, column, column)
  } else {
    has_last_move(table, row, column)
    pairings_are_in_band(table, row - 1, column - 1)
    if move is :merge { pairings_are_in_band(table, row - 2, column - 1) }
    if move is :split { pairings_are_in_band(table, row - 1, column - 2) }
  }
}

proof fn edges_decide(table: PlainTable, i: Int, found: Partners) {
  require table.is_ordered(), 0 <= i < table.rows(), found.first <= found.end <= table.columns()
  require found.first == 0 or is_early(table, i, found.first - 1),
    not is_early(table, i, found.first)
  require found.end == table.columns() or is_late(table, i, found.end),
    not is_late(table, i, found.end - 1)
  claim found.are_those_of(table, i)

  prove every j in 0..table.columns() {
    is_early(table, i, j) == (j < found.first) and is_late(table, i, j) == (j >= found.end)
  } by {
    band_moves_forward(table, i, i, j, found.first - 1)
    band_moves_forward(table, i, i, found.first, j)
    band_moves_forward(table, i, i, j, found.end - 1)
    band_moves_forward(table, i, i, found.end, j)
  }
}

pub proof fn partners_move_forward(partners: [Partners], table: PlainTable, i: Int, later: Int) {
  require table.is_ordered(), are_partners(partners, table)
  claim if 0 <= i <= later < partners.size {
    partners[i].first <= partners[later].first and partners[i].end <= partners[later].end
  }

  if 0 <= i <= later < partners.size {
    band_moves_forward(table, i, later, partners[later].first, partners[later].first)
    band_moves_forward(table, i, later, partners[later].end, partners[later].end)
  }
}

// The first and the last column of a row's cells in the band.
pub spec fn first_column(partners: [Partners], row: Int) -> Int {
  if 0 < row <= partners.size { partners[row - 1].first } else { 0 }
}

pub spec fn last_column(partners: [Partners], table: PlainTable, row: Int) -> Int {
  if 0 <= row < partners.size { partners[row].end } else { table.columns() }
}

pub proof fn columns_bound_the_band(
  partners: [Partners],
  table: PlainTable,
  row: Int,
  column: Int,
) {
  require are_partners(partners, table), 0 <= row <= table.rows()
  claim is_in_band(table, row, column)
    == (first_column(partners, row) <= column <= last_column(partners, table, row))
}

// These are the first row that reaches the diagonal, and the last that begins by it.
spec fn are_ends(partners: [Partners], table: PlainTable, sum: Int, first: Int, last: Int) -> Bool {
  0 <= first <= partners.size
    and 0 <= last <= partners.size
    and first + last_column(partners, table, first) >= sum
    and (first == 0 or first - 1 + last_column(partners, table, first - 1) < sum)
    and last + first_column(partners, last) <= sum
    and (last == partners.size or last + 1 + first_column(partners, last + 1) > sum)
}

proof fn ends_bound_the_band(
  partners: [Partners],
  table: PlainTable,
  sum: Int,
  diagonal: Diagonal,
) {
  spec first = Int(diagonal.first_row)
  spec last = Int(diagonal.last_row)

  require table.is_ordered(),
    are_partners(partners, table),
    are_ends(partners, table, sum, first, last)

  claim diagonal.is_at(table, sum)

  partners_move_forward(partners, table, last, first - 1)
  prove every row in 0..=table.rows() {
    is_in_band(table, row, sum - row) == (first <= row <= last)
  } by {
    columns_bound_the_band(partners, table, row, sum - row)
    partners_move_forward(partners, table, row, first - 1)
    partners_move_forward(partners, table, first, row)
    partners_move_forward(partners, table, row - 1, last - 1)
    partners_move_forward(partners, table, last, row - 1)
  }
}

// A row in which the band crosses this diagonal.
pub spec fn band_row(table: PlainTable, sum: Int) -> Int {
  opaque

  decreases table.rows() + table.columns() - sum

  if sum >= table.rows() + table.columns() { return table.rows() }

  row = band_row(table, sum + 1)
  if is_in_band(table, row, sum - row) { row } else { row - 1 }
}

pub proof fn crosses_each_diagonal(table: PlainTable, sum: Int) {
  require table.is_ordered(), 0 <= sum <= table.rows() + table.columns()
  decreases table.rows() + table.columns() - sum
  claim is_in_band(table, band_row(table, sum), sum - band_row(table, sum))

  unfold band_row(table, sum)
  if sum < table.rows() + table.columns() {
    crosses_each_diagonal(table, sum + 1)
    has_no_breaks(table, band_row(table, sum + 1), sum + 1 - band_row(table, sum + 1))
  }
}
