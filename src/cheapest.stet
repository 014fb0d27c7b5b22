// The plain table, for claims: every cell, with README.md's costs spelled out. Nothing here runs,
// and it shares no numbers with the code that's proved to agree with it.
part proofs/cheapest

import ./pairing { Move, PlainShadow, Shadow, are_in_order }

// The cell in row i and column j stands for the first i departures and the first j arrivals.
pub spec data PlainTable { departures: List<PlainShadow>, arrivals: List<PlainShadow>, reach: Int }

pub spec fn table_of(departures: [Shadow], arrivals: [Shadow], reach: Int) -> PlainTable {
  opaque

  claim result.rows() == departures.size and result.columns() == arrivals.size
  claim result.reach == reach
  claim every i in 0..departures.size { result.departures[i] == departures[i].plain() }
  claim every j in 0..arrivals.size { result.arrivals[j] == arrivals[j].plain() }

  PlainTable {
    departures: departures.map(shadow => shadow.plain()),
    arrivals: arrivals.map(shadow => shadow.plain()),
    reach,
  }
}

pub spec fn PlainTable.rows(self) -> Int { @departures.size }

pub spec fn PlainTable.columns(self) -> Int { @arrivals.size }

pub spec fn PlainTable.has_cell(self, row: Int, column: Int) -> Bool {
  0 <= row <= @rows() and 0 <= column <= @columns()
}

pub spec fn PlainTable.has_events(self, departure: Int, arrival: Int) -> Bool {
  0 <= departure < @rows() and 0 <= arrival < @columns()
}

pub spec fn PlainTable.is_ordered(self) -> Bool {
  opaque

  are_in_order(@departures) and are_in_order(@arrivals) and 0 <= @reach <= 1_000_000_000
}

// The bag arrives after it left, and within reach of where it was due.
pub spec fn PlainTable.can_pair(self, departure: Int, arrival: Int) -> Bool {
  @has_events(departure, arrival)
    and @arrivals[arrival].time > @departures[departure].time
    and (@arrivals[arrival].position - @departures[departure].position).abs() <= @reach
}

pub spec fn front_cost(a: PlainShadow, b: PlainShadow) -> Int {
  min((a.gap - b.gap).abs(), 600) / 2 + min((a.position - b.position).abs(), 1600) / 4
}

pub spec fn match_cost(departure: PlainShadow, arrival: PlainShadow) -> Int {
  opaque

  claim result >= 0

  2 * (departure.length - arrival.length).abs() + front_cost(departure, arrival)
}

// The cost of seeing two shadows as one, whichever sensor saw which.
pub spec fn joined_cost(first: PlainShadow, second: PlainShadow, whole: PlainShadow) -> Int {
  opaque

  claim result >= 0

  tail_offset = (second.position + second.length) - (whole.position + whole.length)
  500
    + 2 * (first.length + second.length - whole.length).abs()
    + front_cost(first, whole)
    + min(tail_offset.abs(), 1600) / 4
}

// An entry of this kind can end at this cell.
pub spec fn PlainTable.allows(self, move: Move, row: Int, column: Int) -> Bool {
  @has_cell(row, column) and match move {
    :vanish => row > 0
    :appear => column > 0
    :pair => @can_pair(row - 1, column - 1)
    :merge => @can_pair(row - 1, column - 1) and @can_pair(row - 2, column - 1)
    :split => @can_pair(row - 1, column - 1) and @can_pair(row - 1, column - 2)
  }
}

// What such an entry costs.
pub spec fn PlainTable.cost(self, move: Move, row: Int, column: Int) -> Int {
  claim result >= 0

  if move is :vanish | :appear { return 1000 }
  if not @has_cell(row, column) or row < move.departures or column < move.arrivals { return 0 }

  (departure, arrival) = (@departures[row - 1], @arrivals[column - 1])
  if move is :merge { return joined_cost(@departures[row - 2], departure, arrival) }
  if move is :split {
    return joined_cost(@arrivals[column - 2], arrival, departure)
  }

  match_cost(departure, arrival)
}

// The least that any alignment of a cell's events can cost.
pub spec fn PlainTable.cheapest(self, row: Int, column: Int) -> Int {
  opaque

  decreases row + column
  claim result >= 0

  if row <= 0 or column <= 0 { return 1000 * (max(row, 0) + max(column, 0)) }

  var least = min(@cheapest(row - 1, column), @cheapest(row, column - 1)) + 1000
  if @allows(:pair, row, column) {
    least = min(least, @cheapest(row - 1, column - 1) + @cost(:pair, row, column))
  }

  if @allows(:merge, row, column) {
    least = min(least, @cheapest(row - 2, column - 1) + @cost(:merge, row, column))
  }

  if @allows(:split, row, column) {
    least = min(least, @cheapest(row - 1, column - 2) + @cost(:split, row, column))
  }

  least
}

pub spec fn PlainTable.total(self) -> Int { @cheapest(@rows(), @columns()) }

// The table of departures `top..bottom` and arrivals `left..right`.
pub spec fn PlainTable.part(self, top: Int, left: Int, bottom: Int, right: Int) -> PlainTable {
  opaque

  claim if 0 <= top <= bottom <= @rows() and 0 <= left <= right <= @columns() {
    result.is_part_of(self, top, left)
      and result.rows() == bottom - top
      and result.columns() == right - left
  }

  PlainTable {
    departures: @departures.slice(top, bottom) else [],
    arrivals: @arrivals.slice(left, right) else [],
    reach: @reach,
  }
}

// Its first cell is the other's cell (top, left).
pub spec fn PlainTable.is_part_of(self, whole: PlainTable, top: Int, left: Int) -> Bool {
  0 <= top <= whole.rows() - @rows()
    and 0 <= left <= whole.columns() - @columns()
    and @reach == whole.reach
    and (every i in 0..@rows() { @departures[i] == whole.departures[top + i] })
    and every j in 0..@columns() { @arrivals[j] == whole.arrivals[left + j] }
}

// The table of the events after a cell.
pub spec fn PlainTable.after(self, row: Int, column: Int) -> PlainTable {
  @part(row, column, @rows(), @columns())
}

// The least that an alignment can cost if it has to go through this cell.
pub spec fn PlainTable.total_via(self, row: Int, column: Int) -> Int {
  @cheapest(row, column) + @after(row, column).total()
}
