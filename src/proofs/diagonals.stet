// Why each lane's 32 bits stand for the plain table's cell.
part of diagonals

spec fn stands_for(total: u32, cost: Int) -> Bool {
  opaque

  total == (starting_total + cost).floor_mod(1 << 32)
}

spec fn holds_cell(totals: [u32], table: PlainTable, row: Int, column: Int) -> Bool {
  0 <= row < totals.size - margin and stands_for(totals[margin + row], table.cheapest(row, column))
}

spec fn hold_diagonal(totals: [u32], table: PlainTable, sum: Int) -> Bool {
  opaque

  every row in 0..=table.rows() {
    not is_in_band(table, row, sum - row) or holds_cell(totals, table, row, sum - row)
  }
}

spec fn Lane.is_of(self, shadow: PlainShadow) -> Bool {
  @position == shadow.position.floor_mod(1 << 32)
    and @length == shadow.length
    and @gap == shadow.gap
}

spec fn Measures.at(self, at: Int) -> Lane {
  if not 0 <= at < @positions.size { return Lane { position: 0, length: 0, gap: 0 } }
  Lane { position: @positions[at], length: @lengths[at], gap: @gaps[at] }
}

spec fn Measures.has(self, at: Int, shadow: PlainShadow) -> Bool { @at(at).is_of(shadow) }

spec fn are_loaded(upstream: Measures, downstream: Measures, table: PlainTable) -> Bool {
  opaque

  (every i in 0..table.rows() { upstream.has(margin + i, table.departures[i]) })
    and every j in 0..table.columns() { downstream.has(table.columns() - 1 - j, table.arrivals[j]) }
}

// The lists have the first `count` departures' partners, after a margin that has none.
spec fn list_partners(firsts: [i32], ends: [i32], band: Band, count: Int) -> Bool {
  0 <= count <= band.partners.size
    and firsts.size >= margin + band.partners.size
    and ends.size == firsts.size
    and firsts[1] == 0
    and ends[1] == 0
    and every i in 0..count {
      firsts[margin + i] == band.partners[i].first and ends[margin + i] == band.partners[i].end
    }
}

// The move is marked possible just if it comes from the band, and then this is its total.
spec fn is_way(
  is_possible: Bool,
  total: u32,
  table: PlainTable,
  move: Move,
  row: Int,
  column: Int,
) -> Bool {
  is_possible
      == (table.allows(move, row, column)
        and is_in_band(table, row - move.departures, column - move.arrivals))
    and (not is_possible
      or (stands_for(total, table.cheapest_by(move, row, column))
        and table.cost(move, row, column) < 1 << 20))
}

// A move from a cell of the band adds to that cell's total.
proof fn move_adds(totals: [u32], table: PlainTable, move: Move, row: Int, column: Int, cost: u32) {
  spec from_row = row - move.departures
  spec from_column = column - move.arrivals

  require hold_diagonal(totals, table, from_row + from_column),
    is_in_band(table, from_row, from_column)
  require cost == table.cost(move, row, column)

  claim margin + from_row < totals.size
  claim stands_for(totals[margin + from_row] +% cost, table.cheapest_by(move, row, column))
}

proof fn unmatched_ways(
  table: PlainTable,
  previous: Diagonal,
  totals: [u32],
  row: Int,
  column: Int,
) {
  require table.is_ordered(),
    is_in_band(table, row, column),
    row + column > 0,
    margin + row < totals.size
  require previous.is_at(table, row + column - 1), hold_diagonal(totals, table, row + column - 1)
  claim is_way(
    row > previous.first_row,
    totals[margin + row - 1] +% 1000,
    table,
    :vanish,
    row,
    column,
  )
  claim is_way(row <= previous.last_row, totals[margin + row] +% 1000, table, :appear, row, column)
}

proof fn pairings_allowed(band: Band, firsts: [i32], ends: [i32], row: Int, column: Int) {
  require list_partners(firsts, ends, band, band.partners.size), band.table.has_cell(row, column)

  spec can_pair = firsts[row + 1] <= column - 1 < ends[row + 1]
  claim band.table.allows(:pair, row, column) == can_pair
  claim band.table.allows(:merge, row, column) == (can_pair and column - 1 < ends[row])
  claim band.table.allows(:split, row, column) == (can_pair and firsts[row + 1] < column - 1)
}

proof fn distance_is_exact(a: u32, whole_a: Int, b: u32, whole_b: Int) {
  require a == whole_a.floor_mod(1 << 32), b == whole_b.floor_mod(1 << 32)
  require (whole_a - whole_b).abs() < 1 << 31
  claim distance(a, b) == (whole_a - whole_b).abs()
}

proof fn pair_cost_is_plain(a: Lane, departure: PlainShadow, b: Lane, arrival: PlainShadow) {
  require a.is_of(departure), b.is_of(arrival), departure.is_in_range(), arrival.is_in_range()
  require (departure.position - arrival.position).abs() <= 1_000_000_000
  claim pair_cost(a, b) == match_cost(departure, arrival) < 1 << 20

  distance_is_exact(a.position, departure.position, b.position, arrival.position)
}

proof fn joined_cost_is_plain(
  a: Lane,
  first: PlainShadow,
  b: Lane,
  second: PlainShadow,
  c: Lane,
  whole: PlainShadow,
) {
  require a.is_of(first), b.is_of(second), c.is_of(whole)
  require first.is_in_range(), second.is_in_range(), whole.is_in_range()
  require (first.position - whole.position).abs() <= 1_000_000_000
  require (second.position - whole.position).abs() <= 1_000_000_000
  claim merge_or_split(a, b, c) == joined_cost(first, second, whole) < 1 << 20

  distance_is_exact(a.position, first.position, c.position, whole.position)
  distance_is_exact(a.length +% b.length, first.length + second.length, c.length, whole.length)
  distance_is_exact(a.gap, first.gap, c.gap, whole.gap)
  distance_is_exact(
    b.position +% b.length,
    second.position + second.length,
    c.position +% c.length,
    whole.position + whole.length,
  )
}

proof fn pair_way(
  table: PlainTable,
  upstream: Measures,
  downstream: Measures,
  totals: [u32],
  row: Int,
  column: Int,
) {
  require table.is_ordered(),
    are_loaded(upstream, downstream, table),
    0 <= row < totals.size - margin
  require hold_diagonal(totals, table, row + column - 2)

  spec reversed = table.columns() - column
  spec cost = pair_cost(upstream.at(row + 1), downstream.at(reversed))
  claim is_way(table.allows(:pair, row, column), totals[row + 1] +% cost, table, :pair, row, column)

  if table.allows(:pair, row, column) {
    pair_cost_is_plain(
      upstream.at(row + 1),
      table.departures[row - 1],
      downstream.at(reversed),
      table.arrivals[column - 1],
    )
  }
}

proof fn merge_way(
  table: PlainTable,
  upstream: Measures,
  downstream: Measures,
  totals: [u32],
  row: Int,
  column: Int,
) {
  require table.is_ordered(),
    are_loaded(upstream, downstream, table),
    0 <= row < totals.size - margin
  require hold_diagonal(totals, table, row + column - 3)

  spec reversed = table.columns() - column
  spec cost = merge_or_split(upstream.at(row), upstream.at(row + 1), downstream.at(reversed))
  claim is_way(table.allows(:merge, row, column), totals[row] +% cost, table, :merge, row, column)

  if table.allows(:merge, row, column) {
    joined_cost_is_plain(
      upstream.at(row),
      table.departures[row - 2],
      upstream.at(row + 1),
      table.departures[row - 1],
      downstream.at(reversed),
      table.arrivals[column - 1],
    )
    move_adds(totals, table, :merge, row, column, cost)
  }
}

proof fn split_way(
  table: PlainTable,
  upstream: Measures,
  downstream: Measures,
  totals: [u32],
  row: Int,
  column: Int,
) {
  require table.is_ordered(),
    are_loaded(upstream, downstream, table),
    0 <= row < totals.size - margin
  require hold_diagonal(totals, table, row + column - 3)

  spec reversed = table.columns() - column
  spec cost =
    merge_or_split(downstream.at(reversed + 1), downstream.at(reversed), upstream.at(row + 1))
  claim is_way(
    table.allows(:split, row, column),
    totals[row + 1] +% cost,
    table,
    :split,
    row,
    column,
  )

  if table.allows(:split, row, column) {
    joined_cost_is_plain(
      downstream.at(reversed + 1),
      table.arrivals[column - 2],
      downstream.at(reversed),
      table.arrivals[column - 1],
      upstream.at(row + 1),
      table.departures[row - 1],
    )
    move_adds(totals, table, :split, row, column, cost)
  }
}

// How much more a total stands for than another that's near it.
spec fn excess(total: u32, least: u32) -> Int { i32.wrap(total -% least) }

proof fn way_is_near(
  table: PlainTable,
  is_possible: Bool,
  total: u32,
  least: u32,
  move: Move,
  row: Int,
  column: Int,
) {
  require is_way(is_possible, total, table, move, row, column),
    stands_for(least, table.cheapest(row, column))
  claim if is_possible {
    excess(total, least) == table.cheapest_by(move, row, column) - table.cheapest(row, column)
      and 0 <= excess(total, least) < 1 << 21
  }

  if is_possible {
    neighbors_are_close(table, row, column)
    if move is :pair | :merge | :split {
      neighbors_are_close(table, row - 1, column)
      neighbors_are_close(table, row - 1, column - 1)
    }
  }
}

proof fn keeps_the_cheaper(best: Choice, is_possible: Bool, other: Choice, least: u32) {
  require 0 <= excess(best.total, least) < 1 << 21,
    not is_possible or 0 <= excess(other.total, least) < 1 << 21
  claim excess(best.or_cheaper(is_possible, other).total, least)
    == if is_possible {
      min(excess(best.total, least), excess(other.total, least))
    } else {
      excess(best.total, least)
    }
}

proof fn best_is_least(possible: [Bool; 5], choices: [Choice; 5], least: u32) {
  require possible[0] or possible[1]
  require every m in 0..5 {
    not possible[m] or 0 <= excess(choices[m].total, least) < 1 << 21
  }

  require any m in 0..5 { possible[m] and excess(choices[m].total, least) == 0 }
  claim best_of(possible, choices).total == least

  first = if possible[0] { choices[0] } else { choices[1] }
  second = first.or_cheaper(possible[1], choices[1])
  third = second.or_cheaper(possible[2], choices[2])
  keeps_the_cheaper(first, possible[1], choices[1], least)
  keeps_the_cheaper(second, possible[2], choices[2], least)
  keeps_the_cheaper(third, possible[3], choices[3], least)
  keeps_the_cheaper(third.or_cheaper(possible[3], choices[3]), possible[4], choices[4], least)
}

proof fn best_is_cheapest(
  table: PlainTable,
  possible: [Bool; 5],
  choices: [Choice; 5],
  row: Int,
  column: Int,
) {
  require table.is_ordered(), is_in_band(table, row, column), row + column > 0
  require is_way(possible[0], choices[0].total, table, :vanish, row, column)
  require is_way(possible[1], choices[1].total, table, :appear, row, column)
  require is_way(possible[2], choices[2].total, table, :pair, row, column)
  require is_way(possible[3], choices[3].total, table, :merge, row, column)
  require is_way(possible[4], choices[4].total, table, :split, row, column)
  claim stands_for(best_of(possible, choices).total, table.cheapest(row, column))

  least = u32((starting_total + table.cheapest(row, column)).floor_mod(1 << 32))
  band_loses_nothing(table, row, column)
  way_is_near(table, possible[0], choices[0].total, least, :vanish, row, column)
  way_is_near(table, possible[1], choices[1].total, least, :appear, row, column)
  way_is_near(table, possible[2], choices[2].total, least, :pair, row, column)
  way_is_near(table, possible[3], choices[3].total, least, :merge, row, column)
  way_is_near(table, possible[4], choices[4].total, least, :split, row, column)
  best_is_least(possible, choices, least)
}

proof fn diagonal_is_filled(
  table: PlainTable,
  previous: Diagonal,
  diagonal: Diagonal,
  earlier: [u32],
  totals: [u32],
  sum: Int,
) {
  spec corner = Int(previous.first_row)
  spec row = Int(diagonal.first_row)

  require previous.is_at(table, sum - 1), diagonal.is_at(table, sum), 0 <= row - corner <= 1
  require hold_diagonal(earlier, table, sum - 1)
  require every r in row..diagonal.last_row + 1 { holds_cell(totals, table, r, sum - r) }

  claim hold_diagonal(totals, table, sum)
    and margin + row < totals.size
    and margin + corner < earlier.size
  claim i32.wrap(totals[margin + row] -% earlier[margin + corner])
    == table.cheapest(row, sum - row) - table.cheapest(corner, sum - 1 - corner)

  neighbors_are_close(table, row, sum - row)
}
