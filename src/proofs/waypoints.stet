// Why a cell that passes `is_unavoidable` is a waypoint.
part of waypoints

// `depth` pairs on either side of a cell, along one line of a window's table.
spec data Run { window: PlainTable, row: Int, column: Int, depth: Int }

spec fn Run.top(self) -> Int { @row - @depth }

spec fn Run.bottom(self) -> Int { @row + @depth }

// The column in which its line crosses a row.
spec fn Run.column_at(self, row: Int) -> Int { row + @column - @row }

spec fn Run.offset(self, row: Int, column: Int) -> Int { column - @column_at(row) }

spec fn Run.is_possible(self) -> Bool {
  @depth >= 2 and every i in @top()..@bottom() { @window.can_pair(i, @column_at(i)) }
}

// In its rows, the band is clear of the window's edges.
spec fn Run.is_enclosed(self) -> Bool {
  is_early(@window, @top() - 1, 0) and is_late(@window, @bottom(), @window.columns() - 1)
}

// What its pairs cost, down to this row.
spec fn Run.cost_to(self, row: Int) -> Int {
  decreases row - @top()
  claim result >= 0

  if row <= @top() {
    0
  } else {
    @cost_to(row - 1) + @window.cost(:pair, row, @column_at(row))
  }
}

// A cell of the band in one of its rows, other than its middle.
spec fn Run.is_beside(self, row: Int, column: Int) -> Bool {
  row >= @top() and is_in_band(@window, row, column) and not (row == @row and column == @column)
}

// What `is_unavoidable` works out for a cell.
spec fn Run.around(self, row: Int, column: Int) -> Int {
  opaque

  decreases row + column
  claim @is_beside(row, column) or result == unreached

  if not @is_beside(row, column) { return unreached }

  var least = min(@around(row - 1, column), @around(row, column - 1)) + 1000
  if row <= @top() + 1 { least = min(least, -1000 * @offset(row, column).abs()) }
  if row > @top() and @window.allows(:pair, row, column) {
    least = min(least, @around(row - 1, column - 1) + @window.cost(:pair, row, column))
    if @window.allows(:merge, row, column) {
      least = min(least, @around(row - 2, column - 1) + @window.cost(:merge, row, column))
    }

    if @window.allows(:split, row, column) {
      least = min(least, @around(row - 1, column - 2) + @window.cost(:split, row, column))
    }
  }

  least
}

// The cell is near the line, and in the last two rows it's cheaper to reach along the run.
spec fn Run.has_passed(self, row: Int, column: Int) -> Bool {
  not @is_beside(row, column)
    or (@offset(row, column).abs() < @depth
      and (row < @bottom() - 1
        or @around(row, column) > @cost_to(@bottom()) + 1000 * @offset(row, column).abs()))
}

spec fn Run.slot(self, row: Int, column: Int) -> Int {
  opaque

  (row - @top() + 2) * (2 * @depth + 1) + @depth + @offset(row, column)
}

spec fn Run.has_slot(self, row: Int, column: Int) -> Bool {
  @top() - 2 <= row <= @bottom() and @offset(row, column).abs() <= @depth
}

spec fn comes_before(row: Int, column: Int, next_row: Int, next_column: Int) -> Bool {
  row < next_row or (row == next_row and column < next_column)
}

spec fn Run.is_filled(self, around: [Int], row: Int, column: Int, is_done: Bool) -> Bool {
  (not is_done or @has_passed(row, column))
    and (not @has_slot(row, column)
      or (0 <= @slot(row, column) < around.size
        and around[@slot(row, column)] == if is_done { @around(row, column) } else { unreached }))
}

spec data Cell { row: Int, column: Int }

// The cells before this one have been filled, and have passed.
spec fn Run.is_filled_to(self, around: [Int], row: Int, column: Int) -> Bool {
  opaque

  every cell: Cell {
    @is_filled(around, cell.row, cell.column, comes_before(cell.row, cell.column, row, column))
  }
}

proof fn cell_is_filled(run: Run, around: [Int], row: Int, column: Int, cell: Cell) {
  require run.is_filled_to(around, row, column)
  claim run.is_filled(
    around,
    cell.row,
    cell.column,
    comes_before(cell.row, cell.column, row, column),
  )
}

proof fn neighbor_is_filled(
  run: Run,
  around: [Int],
  row: Int,
  column: Int,
  rows: Int,
  columns: Int,
) {
  require run.is_filled_to(around, row, column), run.has_slot(row - rows, column - columns)
  require comes_before(row - rows, column - columns, row, column)

  spec at = run.slot(row, column) - rows * (2 * run.depth + 1) + rows - columns
  claim 0 <= at < around.size and around[at] == run.around(row - rows, column - columns)
}

proof fn neighbors_are_filled(run: Run, around: [Int], row: Int, column: Int, at: Int) {
  spec width = 2 * run.depth + 1

  require run.is_filled_to(around, row, column), run.top() <= row <= run.bottom()
  require run.offset(row, column).abs() < run.depth
  require at == (row - run.top() + 2) * width + run.depth + run.offset(row, column)

  claim at == run.slot(row, column)
  claim around.get(at - width + 1) == run.around(row - 1, column)
  claim around.get(at - 1) == run.around(row, column - 1)
  claim around.get(at - width) == run.around(row - 1, column - 1)
  claim around.get(at - 2 * width + 1) == run.around(row - 2, column - 1)
  claim around.get(at - width - 1) == run.around(row - 1, column - 2)

  neighbor_is_filled(run, around, row, column, 1, 0)
  neighbor_is_filled(run, around, row, column, 0, 1)
  neighbor_is_filled(run, around, row, column, 1, 1)
  neighbor_is_filled(run, around, row, column, 2, 1)
}

proof fn one_more_is_filled(run: Run, around: [Int], row: Int, column: Int, at: Int) {
  require run.is_filled_to(around, row, column),
    run.has_slot(row, column),
    run.has_passed(row, column)
  require at == run.slot(row, column)
  claim 0 <= at < around.size
  claim run.is_filled_to(around.with_item_at(at, run.around(row, column)), row, column + 1)
}

// A run that has passed, within some larger table. Rows and columns are still the window's.
spec data Placed { run: Run, around: List<Int>, table: PlainTable, top: Int, left: Int }

spec fn Placed.is_valid(self) -> Bool {
  @run.is_possible()
    and @run.is_enclosed()
    and @run.is_filled_to(@around, @run.bottom() + 1, 0)
    and @table.is_ordered()
    and @run.window.is_part_of(@table, @top, @left)
}

spec fn Placed.cheapest(self, row: Int, column: Int) -> Int {
  @table.cheapest(@top + row, @left + column)
}

spec fn Placed.is_in_band(self, row: Int, column: Int) -> Bool {
  is_in_band(@table, @top + row, @left + column)
}

// The table after the run's middle.
spec fn Placed.rest(self) -> PlainTable { @table.after(@top + @run.row, @left + @run.column) }

// The cheapest way to a cell by way of the run's middle.
spec fn Placed.via(self, row: Int, column: Int) -> Int {
  @cheapest(@run.row, @run.column) + @rest().cheapest(row - @run.row, column - @run.column)
}

spec fn Placed.is_reached_via(self, row: Int, column: Int) -> Bool {
  row >= @run.row and column >= @run.column and @via(row, column) <= @cheapest(row, column)
}

proof fn middle_is_inside(placed: Placed) {
  require placed.is_valid()

  spec run = placed.run
  claim run.window.has_cell(run.row, run.column)
  claim placed.rest().is_part_of(placed.table, placed.top + run.row, placed.left + run.column)
  claim placed.rest().rows() == placed.table.rows() - placed.top - run.row
  claim placed.rest().columns() == placed.table.columns() - placed.left - run.column
  claim placed.is_reached_via(run.row, run.column)
}

// In the run's rows, the larger table's band is the window's.
proof fn band_is_the_windows(placed: Placed, row: Int, column: Int) {
  require placed.is_valid(),
    placed.run.top() <= row <= placed.run.bottom(),
    placed.is_in_band(row, column)
  claim is_in_band(placed.run.window, row, column) and 0 < column < placed.run.window.columns()
  claim column > 1 or not placed.table.can_pair(placed.top + row - 1, placed.left + column - 1)
}

proof fn run_costs_grow(run: Run, row: Int, later: Int) {
  require row <= later
  decreases later - row
  claim run.cost_to(row) <= run.cost_to(later)

  if row < later { run_costs_grow(run, row, later - 1) }
}

proof fn run_leads_to_middle(placed: Placed, row: Int) {
  spec run = placed.run

  require placed.is_valid(), run.top() <= row <= run.row
  decreases run.row - row

  claim placed.cheapest(run.row, run.column) - run.cost_to(run.row)
    <= placed.cheapest(row, run.column_at(row)) - run.cost_to(row)

  if row < run.row { run_leads_to_middle(placed, row + 1) }
}

// A move from a cell at or after the middle can extend a path through the middle.
proof fn via_moves_on(placed: Placed, move: Move, row: Int, column: Int) {
  spec run = placed.run

  require placed.is_valid(), placed.table.allows(move, placed.top + row, placed.left + column)
  require row - move.departures >= run.row, column - move.arrivals >= run.column

  claim placed.via(row, column)
    <= placed.via(row - move.departures, column - move.arrivals)
      + placed.table.cost(move, placed.top + row, placed.left + column)

  middle_is_inside(placed)
}

proof fn run_leads_from_middle(placed: Placed, row: Int) {
  spec run = placed.run

  require placed.is_valid(), run.row <= row <= run.bottom()
  decreases row - run.row

  claim placed.via(row, run.column_at(row)) - run.cost_to(row)
    <= placed.cheapest(run.row, run.column) - run.cost_to(run.row)

  if row > run.row { run_leads_from_middle(placed, row - 1) }
}

// A cheapest path to a cell beside the run goes through the middle, or costs at least what
// `is_unavoidable` says.
proof fn around_is_a_floor(placed: Placed, row: Int, column: Int) {
  spec run = placed.run

  require placed.is_valid(), run.top() <= row <= run.bottom(), placed.is_in_band(row, column)
  decreases placed.top + row + placed.left + column

  claim placed.is_reached_via(row, column)
    or placed.cheapest(row, column)
      >= placed.cheapest(run.row, run.column) - run.cost_to(run.row) + run.around(row, column)

  band_is_the_windows(placed, row, column)
  if run.is_beside(row, column) and row <= run.top() + 1 {
    joins = row + max(run.offset(row, column), 0)
    can_skip(
      placed.table,
      placed.top + row,
      placed.left + column,
      placed.top + joins,
      placed.left + run.column_at(joins),
    )
    run_leads_to_middle(placed, joins)
  } else if run.is_beside(row, column) {
    move = last_band_move(placed.table, placed.top + row, placed.left + column)
    band_loses_nothing(placed.table, placed.top + row, placed.left + column)
    around_is_a_floor(placed, row - move.departures, column - move.arrivals)
    if placed.is_reached_via(row - move.departures, column - move.arrivals) {
      via_moves_on(placed, move, row, column)
    }
  }
}

// From the run's last two rows on, the middle is on a cheapest path to every cell of the band.
proof fn rest_is_reached_via(placed: Placed, row: Int, column: Int) {
  spec run = placed.run

  require placed.is_valid(), row >= run.bottom() - 1, placed.is_in_band(row, column)
  decreases placed.top + row + placed.left + column

  claim placed.is_reached_via(row, column)

  middle_is_inside(placed)
  if row <= run.bottom() {
    band_is_the_windows(placed, row, column)
    cell_is_filled(run, placed.around, run.bottom() + 1, 0, Cell { row, column })
    around_is_a_floor(placed, row, column)
    leaves = row + min(run.offset(row, column), 0)
    run_leads_from_middle(placed, leaves)
    run_costs_grow(run, leaves, run.bottom())
    can_skip(placed.rest(), leaves - run.row, leaves - run.row, row - run.row, column - run.column)
  } else {
    move = last_band_move(placed.table, placed.top + row, placed.left + column)
    band_loses_nothing(placed.table, placed.top + row, placed.left + column)
    rest_is_reached_via(placed, row - move.departures, column - move.arrivals)
  }
}

proof fn total_is_reached_via(placed: Placed) {
  require placed.is_valid()
  claim placed.table.total_via(placed.top + placed.run.row, placed.left + placed.run.column)
    == placed.table.total()

  middle_is_inside(placed)
  rest_is_reached_via(
    placed,
    placed.table.rows() - placed.top,
    placed.table.columns() - placed.left,
  )
  no_detour_is_cheaper(placed.table, placed.top + placed.run.row, placed.left + placed.run.column)
}

proof fn no_way_around(run: Run, around: [Int]) {
  require run.is_possible(), run.is_enclosed(), run.is_filled_to(around, run.bottom() + 1, 0)
  claim is_waypoint(run.window, run.row, run.column)

  prove every place: Placement {
    if place.table.is_ordered() and run.window.is_part_of(place.table, place.top, place.left) {
      place.table.total_via(place.top + run.row, place.left + run.column) == place.table.total()
    }
  } by {
    total_is_reached_via(Placed {
      run,
      around,
      table: place.table,
      top: place.top,
      left: place.left,
    })
  }
}

pub proof fn waypoint_holds(window: PlainTable, row: Int, column: Int, place: Placement) {
  require is_waypoint(window, row, column), place.table.is_ordered()
  require window.is_part_of(place.table, place.top, place.left)
  claim window.has_cell(row, column)
  claim place.table.total_via(place.top + row, place.left + column) == place.table.total()
}

// A waypoint of a window is one of any larger window too.
pub proof fn waypoint_stays(
  window: PlainTable,
  row: Int,
  column: Int,
  larger: PlainTable,
  top: Int,
  left: Int,
) {
  require is_waypoint(window, row, column), window.is_part_of(larger, top, left)
  claim is_waypoint(larger, top + row, left + column)

  prove window.has_cell(row, column) by { unfold is_waypoint(window, row, column) }
  prove every place: Placement {
    if place.table.is_ordered() and larger.is_part_of(place.table, place.top, place.left) {
      place.table.total_via(place.top + top + row, place.left + left + column)
        == place.table.total()
    }
  } by {
    waypoint_holds(window, row, column, Placement {
      ..place,
      top: place.top + top,
      left: place.left + left,
    })
  }

  unfold is_waypoint(larger, top + row, left + column)
}

// Within the table from `start` to `end`, the way through `middle` is made of the two parts.
pub proof fn parts_add_up(table: PlainTable, start: Waypoint, middle: Waypoint, end: Waypoint) {
  require start.is_up_to(middle), middle.is_up_to(end), table.has_cell(end.departure, end.arrival)

  spec both = table.part(start.departure, start.arrival, end.departure, end.arrival)
  spec row = middle.departure - start.departure
  spec column = middle.arrival - start.arrival
  claim both.total_via(row, column)
    == cost_between(table, start, middle) + cost_between(table, middle, end)

  first = table.part(start.departure, start.arrival, middle.departure, middle.arrival)
  corners_agree(first, both, row, column)
}

// The rest of a table costs at most what its next part and the rest of that do, and just that where
// it can be divided.
pub proof fn rest_splits(table: PlainTable, start: Waypoint, end: Waypoint, last: Waypoint) {
  require table.is_ordered(), start.is_up_to(end), end.is_up_to(last)
  require last.departure == table.rows(), last.arrival == table.columns()

  spec both = cost_between(table, start, end) + cost_after(table, end)
  claim cost_after(table, start) <= both
  claim if can_divide_at(table, start, end) { cost_after(table, start) == both }

  rest = table.after(start.departure, start.arrival)
  (row, column) = (end.departure - start.departure, end.arrival - start.arrival)
  parts_add_up(table, start, end, last)
  no_detour_is_cheaper(rest, row, column)
  starts_at_zero(rest.after(row, column))
  parts_are_ordered(rest, table, start.departure, start.arrival)
  if is_waypoint(rest, row, column) {
    waypoint_holds(rest, row, column, Placement { table: rest, top: 0, left: 0 })
  }
}

// A waypoint stays one if the table grows, or if it's taken from an earlier start.
pub proof fn waypoint_after_stays(
  table: PlainTable,
  start: Waypoint,
  end: Waypoint,
  larger: PlainTable,
  earlier: Waypoint,
) {
  require is_waypoint_after(table, start, end),
    table.is_part_of(larger, 0, 0),
    earlier.is_up_to(start)
  claim is_waypoint_after(larger, earlier, end)

  waypoint_stays(
    table.after(start.departure, start.arrival),
    end.departure - start.departure,
    end.arrival - start.arrival,
    larger.after(earlier.departure, earlier.arrival),
    start.departure - earlier.departure,
    start.arrival - earlier.arrival,
  )
}
