// What's true of any plain table.
part of cheapest

// The cheapest way into a cell that ends with this move.
pub spec fn PlainTable.cheapest_by(self, move: Move, row: Int, column: Int) -> Int {
  @cheapest(row - move.departures, column - move.arrivals) + @cost(move, row, column)
}

pub proof fn no_move_is_cheaper(table: PlainTable, move: Move, row: Int, column: Int) {
  require table.allows(move, row, column)
  claim table.cheapest(row, column) <= table.cheapest_by(move, row, column)
}

pub spec fn PlainTable.is_last_move(self, move: Move, row: Int, column: Int) -> Bool {
  @allows(move, row, column) and @cheapest(row, column) == @cheapest_by(move, row, column)
}

// The last move on a cheapest path to a cell.
pub spec fn PlainTable.last_move(self, row: Int, column: Int) -> Move {
  opaque

  if @is_last_move(:pair, row, column) { return :pair }
  if @is_last_move(:merge, row, column) { return :merge }
  if @is_last_move(:split, row, column) { return :split }
  if @is_last_move(:vanish, row, column) { :vanish } else { :appear }
}

pub proof fn has_last_move(table: PlainTable, row: Int, column: Int) {
  require table.has_cell(row, column), row + column > 0
  claim table.is_last_move(table.last_move(row, column), row, column)
}

pub proof fn starts_at_zero(table: PlainTable) { claim table.cheapest(0, 0) == 0 }

// Any further events can be left unmatched.
pub proof fn can_skip(table: PlainTable, row: Int, column: Int, to_row: Int, to_column: Int) {
  require 0 <= row <= to_row <= table.rows(), 0 <= column <= to_column <= table.columns()
  decreases to_row + to_column
  claim table.cheapest(to_row, to_column)
    <= table.cheapest(row, column) + 1000 * (to_row - row + to_column - column)

  if to_row > row {
    can_skip(table, row, column, to_row - 1, to_column)
  } else if to_column > column {
    can_skip(table, row, column, to_row, to_column - 1)
  }
}

// A move that's within a part of a table is the same in both.
pub proof fn moves_agree(
  part: PlainTable,
  whole: PlainTable,
  top: Int,
  left: Int,
  move: Move,
  row: Int,
  column: Int,
) {
  require part.is_part_of(whole, top, left), part.has_cell(row, column)
  require row >= move.departures, column >= move.arrivals
  claim part.allows(move, row, column) == whole.allows(move, top + row, left + column)
  claim part.cost(move, row, column) == whole.cost(move, top + row, left + column)
}

// A path through a part goes on from any path to the part's first cell.
pub proof fn paths_join(
  part: PlainTable,
  whole: PlainTable,
  top: Int,
  left: Int,
  row: Int,
  column: Int,
) {
  require part.is_part_of(whole, top, left), part.has_cell(row, column)
  decreases row + column
  claim whole.cheapest(top + row, left + column)
    <= whole.cheapest(top, left) + part.cheapest(row, column)

  if row + column > 0 {
    move = part.last_move(row, column)
    moves_agree(part, whole, top, left, move, row, column)

    // The part's cheapest path ends with this move, which is one of those open to the whole.
    has_last_move(part, row, column)

    // So the whole can do no worse.
    no_move_is_cheaper(whole, move, top + row, left + column)
    paths_join(part, whole, top, left, row - move.departures, column - move.arrivals)
  }
}

// A cell doesn't depend on the events after it.
pub proof fn corners_agree(part: PlainTable, whole: PlainTable, row: Int, column: Int) {
  require part.is_part_of(whole, 0, 0), part.has_cell(row, column)
  decreases row + column
  claim part.cheapest(row, column) == whole.cheapest(row, column)

  paths_join(part, whole, 0, 0, row, column)
  if row + column > 0 {
    move = whole.last_move(row, column)
    moves_agree(part, whole, 0, 0, move, row, column)
    corners_agree(part, whole, row - move.departures, column - move.arrivals)
  }
}

pub proof fn no_detour_is_cheaper(table: PlainTable, row: Int, column: Int) {
  require table.has_cell(row, column)
  claim table.total() <= table.total_via(row, column)

  rest = table.after(row, column)
  paths_join(rest, table, row, column, rest.rows(), rest.columns())
}

pub proof fn parts_are_ordered(part: PlainTable, whole: PlainTable, top: Int, left: Int) {
  require part.is_part_of(whole, top, left), whole.is_ordered()
  claim part.is_ordered()
}

// One more event changes the least cost by little, either way.
pub proof fn neighbors_are_close(table: PlainTable, row: Int, column: Int) {
  require table.has_cell(row, column)
  decreases row + column
  claim row == 0 or -2000 <= table.cheapest(row, column) - table.cheapest(row - 1, column) <= 1000
  claim column == 0
    or -2000 <= table.cheapest(row, column) - table.cheapest(row, column - 1) <= 1000

  if row + column > 0 {
    move = table.last_move(row, column)
    neighbors_are_close(table, row - move.departures, column - move.arrivals)
  }
}
