// Finds cells of the alignment table that every cheapest path goes through, by looking only at the
// events nearby. The parts of the table between such waypoints can be aligned separately, and their
// alignments laid end to end are exactly the whole table's.
import ./band { Partners, find_partners }
import ./pairing { Move, Reach, Shadow, cost_of, unmatched_cost }

// The cell for the first `departure` departures and the first `arrival` arrivals.
pub data Waypoint { departure: Size, arrival: Size }

pub const first_cell = Waypoint { departure: 0, arrival: 0 }

pub fn Waypoint.is_up_to(self, later: Waypoint) -> Bool {
  @departure <= later.departure and @arrival <= later.arrival
}

// A waypoint is in the middle of a run of pairs, with at least this many on either side.
const min_depth = 8

// Stands for a cell that no path reaches, and stays above any path's cost as moves are added to it.
const unreached = 1 << 40

// Some of a section's shadows, in order, with none left out between them.
type Window { departures: [Shadow], arrivals: [Shadow], partners: List<Partners> }
  claim @partners.size == @departures.size
  claim every partners in @partners { partners.end <= @arrivals.size }

// Returns none if it finds no waypoint among these shadows.
pub fn find_waypoint(departures: [Shadow], arrivals: [Shadow], reach: Reach) -> Waypoint? {
  claim if result is some(cell) {
    cell.departure <= departures.size and cell.arrival <= arrivals.size
  }

  window = Window { departures, arrivals, partners: find_partners(departures, arrivals, reach) }

  // Follow a run of likely pairs until it's long enough. These guesses don't have to be right.
  var column: Size = 0, run: Size = 0, depth: Size = 0
  for row, partners in window.partners {
    invariant column <= arrivals.size

    if run == 0 or not window.is_likely(row, column) {
      column = window.likeliest_partner(row) else {
        run = 0
        continue
      }

      (run, depth) = (0, max(min_depth, Int(partners.end - partners.first) + 3))
    }

    (run, column) = (run + 1, column + 1)
    if run == 2 * depth {
      middle = Waypoint { departure: row + 1 - depth, arrival: column - depth }
      if window.is_unavoidable(middle, depth) { return middle }
      run = 0
    }
  }

  none
}

inline fn Window.can_pair(self, departure: Int, arrival: Int) -> Bool {
  @partners[departure].first <= arrival < @partners[departure].end
}

// The cost of a move that ends at this cell.
inline fn Window.cost(self, move: Move, row: Int, column: Int) -> Int {
  cost_of(@departures[row - move.departures..row], @arrivals[column - move.arrivals..column])
}

fn Window.is_likely(self, departure: Size, arrival: Size) -> Bool {
  @can_pair(departure, arrival) and @cost(:pair, departure + 1, arrival + 1) < unmatched_cost
}

fn Window.likeliest_partner(self, departure: Size) -> Size? {
  var best: Size? = none, least = Int.max_value()
  for arrival in Int(@partners[departure].first)..Int(@partners[departure].end) {
    cost = @cost(:pair, departure + 1, arrival + 1)
    if cost < least { (best, least) = (arrival, cost) }
  }

  best
}

// `cell` has to have `depth` possible pairs on either side of it, along one line of the table.
//
// Every path through the band has a cell in the first two rows of that run, and one in the last
// two.
// Between them it could be rerouted: by unmatched moves to the line, along the run through `cell`,
// and by unmatched moves back. If that's cheaper than any way around `cell`, then no cheapest path
// goes around it, whatever lies outside these rows.
fn Window.is_unavoidable(self, cell: Waypoint, depth: Size) -> Bool {
  (top, bottom) = (cell.departure - depth, cell.departure + depth)
  if top < 1 or bottom >= @departures.size { return false }

  // The band might go on past the window's first or last arrival.
  if @partners[top - 1].first == 0 or @partners[bottom].end == @arrivals.size { return false }

  line = cell.arrival - cell.departure
  var run_cost = 0
  for row in top + 1..=bottom { run_cost += @cost(:pair, row, row + line) }

  // For each row, and each column's offset from the line, this has the least that a path around
  // `cell` can cost so far, less the cost of getting from where it started to the line.
  width = 2 * depth + 1
  var around = List.filled((2 * depth + 3) * width, unreached)
  for row in top..=bottom {
    for column in Int(@partners[row - 1].first)..=Int(@partners[row].end) {
      offset = column - row - line
      if offset.abs() >= depth { return false }
      if offset == 0 and row == cell.departure { continue }

      at = (row - top + 2) * width + depth + offset
      (above, left, diagonal) = (at - width + 1, at - 1, at - width)
      detour = unmatched_cost * offset.abs()
      var least = min(around[above], around[left]) + unmatched_cost
      if row <= top + 1 { least = min(least, -detour) }
      if row > top and @can_pair(row - 1, column - 1) {
        least = min(least, around[diagonal] + @cost(:pair, row, column))
        if @can_pair(row - 2, column - 1) {
          least = min(least, around[above - width] + @cost(:merge, row, column))
        }

        if @can_pair(row - 1, column - 2) {
          least = min(least, around[left - width] + @cost(:split, row, column))
        }
      }

      if row >= bottom - 1 and least <= run_cost + detour { return false }
      around[at] = least
    }
  }

  true
}
