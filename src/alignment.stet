// Finds the cheapest way to account for two neighboring sensors' events.
import ./band { Band }
import ./diagonals
import ./pairing { Move, Reach, Shadow, cost_of }

// A move, with the first departure and the first arrival that it uses. If it uses none of one
// sensor's events, it has the index of the next one.
pub data Entry { move: Move, departure: Size, arrival: Size }

pub fn Entry.departures_in<T>(self, departures: [T]) -> [T] {
  departures[@departure..@departure + @move.departures]
}

pub fn Entry.arrivals_in<T>(self, arrivals: [T]) -> [T] {
  arrivals[@arrival..@arrival + @move.arrivals]
}

pub fn Entry.cost(self, departures: [Shadow], arrivals: [Shadow]) -> Int {
  cost_of(@departures_in(departures), @arrivals_in(arrivals))
}

pub spec fn uses_departure(entry: Entry, index: Int) -> Bool {
  entry.departure <= index < entry.departure + entry.move.departures
}

pub spec fn uses_arrival(entry: Entry, index: Int) -> Bool {
  entry.arrival <= index < entry.arrival + entry.move.arrivals
}

// Both lists have to be in order of time and of position. The entries are in that order too.
pub fn align(departures: [Shadow], arrivals: [Shadow], reach: Reach) -> List<Entry> {
  // Every event is used exactly once, and no other index is used at all.
  claim every i: Int {
    result.count(entry => uses_departure(entry, i)) == Int(0 <= i < departures.size)
  }

  claim every j: Int {
    result.count(entry => uses_arrival(entry, j)) == Int(0 <= j < arrivals.size)
  }

  // No bag arrives before it left.
  claim every entry in result { goes_forward(entry, departures, arrivals) }

  band = Band.new(departures, arrivals, reach)
  filled = diagonals.fill(departures, arrivals, band)
  entries = trace_back(departures.size, arrivals.size, band, filled.last_moves)
  if not entries.all(entry => goes_forward(entry, departures, arrivals)) {
    panic("a bag arrives after it left")
  }

  if u32.wrap(entries.sum(entry => entry.cost(departures, arrivals))) != filled.low_cost_bits {
    panic("the entries cost what the table says")
  }

  entries
}

fn goes_forward(entry: Entry, departures: [Shadow], arrivals: [Shadow]) -> Bool {
  entry.departures_in(departures).all(departure => {
    entry.arrivals_in(arrivals).all(arrival => departure.time < arrival.time)
  })
}

// Follows the moves from the table's last cell to its first.
fn trace_back(rows: Size, columns: Size, band: Band, last_moves: [u8]) -> List<Entry> {
  claim every i: Int {
    result.count(entry => uses_departure(entry, i)) == Int(0 <= i < rows)
  }

  claim every j: Int {
    result.count(entry => uses_arrival(entry, j)) == Int(0 <= j < columns)
  }

  var entries = List<Entry>(), row: Size = rows, column: Size = columns
  while row > 0 or column > 0 {
    invariant every i: Int {
      entries.count(entry => uses_departure(entry, i)) == Int(row <= i < rows)
    }

    invariant every j: Int {
      entries.count(entry => uses_arrival(entry, j)) == Int(column <= j < columns)
    }

    move = Move.all[Int(last_moves[band.cell(row, column)])]
    row -= move.departures
    column -= move.arrivals
    entries.push(Entry { move, departure: row, arrival: column })
  }

  entries.reverse()
  entries
}
