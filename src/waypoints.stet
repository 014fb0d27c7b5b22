// Finds cells of the alignment table that every cheapest path goes through, by looking only at the
// events nearby. The parts of the table between such waypoints can be aligned separately, and their
// alignments laid end to end are exactly the whole table's.
part proofs/waypoints

import ./band {
  Partners, are_partners, band_loses_nothing, find_partners, is_early, is_in_band, is_late,
  last_band_move, partners_move_forward,
}
import ./cheapest {
  PlainTable, can_skip, corners_agree, no_detour_is_cheaper, parts_are_ordered, starts_at_zero,
  table_of,
}
import ./pairing { Move, Reach, Shadow, cost_of, unmatched_cost }

// The cell for the first `departure` departures and the first `arrival` arrivals.
pub data Waypoint { departure: Size, arrival: Size }

pub const first_cell = Waypoint { departure: 0, arrival: 0 }

pub fn Waypoint.is_up_to(self, later: Waypoint) -> Bool {
  @departure <= later.departure and @arrival <= later.arrival
}

// Where a table lies within a larger one.
pub spec data Placement { table: PlainTable, top: Int, left: Int }

// Whatever events come before and after those of `window`, nothing is lost by going through this
// cell of it.
pub spec fn is_waypoint(window: PlainTable, row: Int, column: Int) -> Bool {
  opaque

  window.has_cell(row, column) and every place: Placement {
    if place.table.is_ordered() and window.is_part_of(place.table, place.top, place.left) {
      place.table.total_via(place.top + row, place.left + column) == place.table.total()
    }
  }
}

// `end` is a waypoint of what follows `start`.
pub spec fn is_waypoint_after(table: PlainTable, start: Waypoint, end: Waypoint) -> Bool {
  rest = table.after(start.departure, start.arrival)
  start.is_up_to(end)
    and table.has_cell(end.departure, end.arrival)
    and is_waypoint(rest, end.departure - start.departure, end.arrival - start.arrival)
}

// If no events will be added to a table, its last cell will do too.
pub spec fn can_divide_at(table: PlainTable, start: Waypoint, end: Waypoint) -> Bool {
  is_waypoint_after(table, start, end)
    or (start.is_up_to(end) and end.departure == table.rows() and end.arrival == table.columns())
}

// The least that the events between two cells can cost, and those after one.
pub spec fn cost_between(table: PlainTable, start: Waypoint, end: Waypoint) -> Int {
  table.part(start.departure, start.arrival, end.departure, end.arrival).total()
}

pub spec fn cost_after(table: PlainTable, cell: Waypoint) -> Int {
  table.after(cell.departure, cell.arrival).total()
}

// A waypoint is in the middle of a run of pairs, with at least this many on either side.
const min_depth = 8

// Stands for a cell that no path reaches, and stays above any path's cost as moves are added to it.
const unreached = 1 << 40

// Some of a section's shadows, in order, with none left out between them.
type Window {
  departures: [Shadow],
  arrivals: [Shadow],
  partners: List<Partners>,
  table: ProofOnly<PlainTable>,
}
  claim @table == table_of(@departures, @arrivals, @table.reach)
  claim @table.is_ordered() and are_partners(@partners, @table)

// Returns none if it finds no waypoint among these shadows.
pub fn find_waypoint(departures: [Shadow], arrivals: [Shadow], reach: Reach) -> Waypoint? {
  spec table = table_of(departures, arrivals, reach)
  proved require table.is_ordered()
  claim if result is some(cell) {
    table.has_cell(cell.departure, cell.arrival)
      and is_waypoint(table, cell.departure, cell.arrival)
  }

  partners_of = find_partners(departures, arrivals, reach)
  window = Window { departures, arrivals, partners: partners_of, table: proof_only(table) }

  // Follow a run of likely pairs until it's long enough. These guesses don't have to be right.
  var column: Size = 0, run: Size = 0, depth: Size = 0
  for row, partners in window.partners {
    invariant run == 0 or (depth >= min_depth and run < 2 * depth)
    invariant every i in row - run..row { table.can_pair(i, i + column - row) }

    if run == 0 or not window.is_likely(row, column) {
      column = window.likeliest_partner(row) else {
        run = 0
        continue
      }

      (run, depth) = (0, max(min_depth, Int(partners.end - partners.first) + 3))
    }

    (run, column) = (run + 1, column + 1)
    if run == 2 * depth {
      middle = Waypoint { departure: row + 1 - depth, arrival: column - depth }
      if window.is_unavoidable(middle, depth) { return middle }
      run = 0
    }
  }

  none
}

inline fn Window.can_pair(self, departure: Int, arrival: Int) -> Bool {
  claim result == @table.can_pair(departure, arrival)

  @partners[departure].first <= arrival < @partners[departure].end
}

// The cost of a move that ends at this cell.
inline fn Window.cost(self, move: Move, row: Int, column: Int) -> Int {
  claim result == @table.cost(move, row, column)

  cost_of(@departures[row - move.departures..row], @arrivals[column - move.arrivals..column])
}

fn Window.is_likely(self, departure: Size, arrival: Size) -> Bool {
  @can_pair(departure, arrival) and @cost(:pair, departure + 1, arrival + 1) < unmatched_cost
}

fn Window.likeliest_partner(self, departure: Size) -> Size? {
  claim if result is some(arrival) { @table.can_pair(departure, arrival) }

  var best: Size? = none, least = Int.max_value()
  for arrival in Int(@partners[departure].first)..Int(@partners[departure].end) {
    cost = @cost(:pair, departure + 1, arrival + 1)
    if cost < least { (best, least) = (arrival, cost) }
  }

  best
}

// Every path through the band has a cell in the first two rows of the run, and one in the last two.
// Between them it could be rerouted: by unmatched moves to the run's line, along that through
// `cell`, and by unmatched moves back. If that's cheaper than any way around `cell`, then no
// cheapest path goes around it, whatever lies outside these rows.
fn Window.is_unavoidable(self, cell: Waypoint, depth: Size) -> Bool {
  spec run = Run { window: @table, row: cell.departure, column: cell.arrival, depth }
  proved require run.is_possible()
  claim if result { is_waypoint(@table, cell.departure, cell.arrival) }

  (top, bottom) = (cell.departure - depth, cell.departure + depth)
  if top < 1 or bottom >= @departures.size { return false }

  // The band might go on past the window's first or last arrival.
  if @partners[top - 1].first == 0 or @partners[bottom].end == @arrivals.size { return false }

  line = cell.arrival - cell.departure
  var run_cost = 0
  for row in top..bottom {
    invariant run_cost == run.cost_to(row)

    run_cost += @cost(:pair, row + 1, row + 1 + line)
  }

  // For each row, and each column's offset from the line, this has the least that a path around
  // `cell` can cost so far, less the cost of getting from where it started to the line.
  width = 2 * depth + 1
  var around = List.filled((2 * depth + 3) * width, unreached)
  for row in top..bottom + 1 {
    // No cell in the rows above has been a way around.
    invariant run.is_filled_to(around, row, 0)

    (first, end) = (Int(@partners[row - 1].first), Int(@partners[row].end) + 1)
    prove every column in 0..=@arrivals.size {
      is_in_band(@table, row, column) == (first <= column < end)
    }

    proof { partners_move_forward(@partners, @table, row - 1, row) }

    for column in first..end {
      invariant run.is_filled_to(around, row, column)

      offset = column - row - line
      if offset.abs() >= depth { return false }
      if offset == 0 and row == cell.departure { continue }

      at = (row - top + 2) * width + depth + offset
      (above, left, diagonal) = (at - width + 1, at - 1, at - width)
      proof neighbors_are_filled(run, around, row, column, at)
      detour = unmatched_cost * offset.abs()
      var least = min(around[above], around[left]) + unmatched_cost
      if row <= top + 1 { least = min(least, -detour) }
      if row > top and @can_pair(row - 1, column - 1) {
        least = min(least, around[diagonal] + @cost(:pair, row, column))
        if @can_pair(row - 2, column - 1) {
          least = min(least, around[above - width] + @cost(:merge, row, column))
        }

        if @can_pair(row - 1, column - 2) {
          least = min(least, around[left - width] + @cost(:split, row, column))
        }
      }

      prove least == run.around(row, column)
      if row >= bottom - 1 and least <= run_cost + detour { return false }
      proof one_more_is_filled(run, around, row, column, at)
      around[at] = least
    }
  }

  proof no_way_around(run, around)
  true
}
