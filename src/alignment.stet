// Finds the cheapest way to account for two neighboring sensors' events.
part proofs/alignment

import ./band { Band }
import ./cheapest { PlainTable, match_cost, no_detour_is_cheaper, starts_at_zero, table_of }
import ./diagonals
import ./narrow_band
import ./pairing {
  Move, PlainShadow, Reach, Shadow, cost_of, is_too_early, is_too_late, pair_cost, unmatched_cost,
}
import ./shadows { Shadows, plain_table }
import ./waypoints { Waypoint }

// `count` entries in a row that make the same move, with the first departure and the first arrival
// that they use. If they use none of one sensor's events, it's the index of the next one. Only
// pairs come more than one to a span.
pub data Span { move: Move, departure: Size, arrival: Size, count: Size }
  where move is :pair or count == 1

pub inline fn Span.departure_end(self) -> Int { @departure + @count * @move.departures }

pub inline fn Span.arrival_end(self) -> Int { @arrival + @count * @move.arrivals }

// The number of its entries that use both sensors' events.
pub inline fn Span.pairings(self) -> Size {
  if @move is :vanish | :appear { 0 } else { @count }
}

pub spec fn uses_departure(span: Span, index: Int) -> Bool {
  span.departure <= index < span.departure_end()
}

pub spec fn uses_arrival(span: Span, index: Int) -> Bool {
  span.arrival <= index < span.arrival_end()
}

// The events that the first `count` spans use up.
pub spec fn departures_before(spans: [Span], count: Int) -> Int {
  if 0 < count <= spans.size { spans[count - 1].departure_end() } else { 0 }
}

pub spec fn arrivals_before(spans: [Span], count: Int) -> Int {
  if 0 < count <= spans.size { spans[count - 1].arrival_end() } else { 0 }
}

// Each span begins where the one before it ends, from the table's first cell to its last.
pub spec fn is_path(spans: [Span], rows: Int, columns: Int) -> Bool {
  departures_before(spans, spans.size) == rows
    and arrivals_before(spans, spans.size) == columns
    and every s in 0..spans.size {
      spans[s].departure == departures_before(spans, s)
        and spans[s].arrival == arrivals_before(spans, s)
        and spans[s].departure_end() <= rows
        and spans[s].arrival_end() <= columns
    }
}

pub spec fn pairings_in(spans: [Span]) -> Int {
  spans.sum(span => if span.move is :vanish | :appear { 0 } else { span.count })
}

// `lags` and `costs` have an item for each entry that uses both sensors' events. A lag is how far
// the first shadow's front arrived behind where it was due.
pub data Alignment { spans: List<Span>, lags: List<i32>, costs: List<i32> }

// The total of its entries' costs.
pub spec fn Alignment.cost(self) -> Int { cost_of_entries(@spans, @costs) }

spec fn cost_of_entries(spans: [Span], costs: [i32]) -> Int {
  costs.sum() + 1000 * spans.count(span => span.move is :vanish | :appear)
}

// The table allows each of the entries, and `costs` has what it charges for the pairings.
pub spec fn are_priced(spans: [Span], costs: [i32], table: PlainTable) -> Bool {
  opaque

  costs.size == pairings_in(spans)
    and every s in 0..spans.size { spans[s].is_priced(costs, pairings_in(spans[..s]), table) }
}

// The costs of its pairings begin at `costs[first]`.
spec fn Span.is_priced(self, costs: [i32], first: Int, table: PlainTable) -> Bool {
  every k in 0..@count {
    (row, column) = (@departure + k + @move.departures, @arrival + k + @move.arrivals)
    table.allows(@move, row, column)
      and (@move is :vanish | :appear
        or (0 <= first + k < costs.size and costs[first + k] == table.cost(@move, row, column)))
  }
}

// `middle` is a waypoint, if one is known.
pub fn align(
  departures: Shadows,
  arrivals: Shadows,
  reach: Reach,
  middle: Waypoint? = none,
) -> Alignment {
  spec table = plain_table(departures, arrivals, reach)
  proved require table.is_ordered()
  proved require if middle is some(cell) { table.has_cell(cell.departure, cell.arrival) }

  // It costs exactly what the plain table says, if a cheapest alignment does go through `middle`.
  claim are_priced(result.spans, result.costs, table)
  claim if middle is some(cell) {
    table.total() <= result.cost() <= table.total_via(cell.departure, cell.arrival)
  } else {
    result.cost() == table.total()
  }

  // Every event is used exactly once, and no other index is used at all.
  claim every i: Int {
    result.spans.count(span => uses_departure(span, i)) == Int(0 <= i < departures.size())
  }

  claim every j: Int {
    result.spans.count(span => uses_arrival(span, j)) == Int(0 <= j < arrivals.size())
  }

  claim is_path(result.spans, departures.size(), arrivals.size())
  claim result.lags.size == pairings_in(result.spans)

  // No bag arrives before it left.
  claim every span in result.spans { goes_forward(span, departures, arrivals) }

  (rows, columns) = (departures.size(), arrivals.size())
  halfway = middle else Waypoint { departure: rows, arrival: columns }
  proof {
    no_detour_is_cheaper(table, halfway.departure, halfway.arrival)
    starts_at_zero(table.after(rows, columns))
  }

  if narrow_band.fill(departures, arrivals, halfway, reach) is some(filled) {
    spans = trace_back(rows, columns, (row, column) => {
      (move, count) = filled.last_moves(row, column)
      leaves_band = move is :vanish
        and column > 0
        and is_after_band(departures.at(row - 1), arrivals.at(column - 1), reach)
      (if leaves_band { :appear } else { move }, count)
    })

    return measure(spans, departures, arrivals, reach, filled.cost)
  }

  (departure_list, arrival_list) = (departures.list(), arrivals.list())
  prove table_of(departure_list, arrival_list, reach).departures == table.departures
  prove table_of(departure_list, arrival_list, reach).arrivals == table.arrivals
  band = Band.new(departure_list, arrival_list, reach)
  filled = diagonals.fill(departure_list, arrival_list, band)
  spans = trace_back(rows, columns, (row, column) => { filled.last_moves(band, row, column) })

  measure(spans, departures, arrivals, reach, filled.cost)
}

fn is_after_band(departure: Shadow, arrival: Shadow, reach: Reach) -> Bool {
  is_too_late(departure, arrival, reach) and not is_too_early(departure, arrival, reach)
}

pub spec fn goes_forward(span: Span, departures: Shadows, arrivals: Shadows) -> Bool {
  every k in 0..span.count {
    every i in 0..span.move.departures {
      every j in 0..span.move.arrivals {
        left_before(departures, span.departure + k + i, arrivals, span.arrival + k + j)
      }
    }
  }
}

pub spec fn left_before(
  departures: Shadows,
  departure: Int,
  arrivals: Shadows,
  arrival: Int,
) -> Bool {
  0 <= departure < departures.size()
    and 0 <= arrival < arrivals.size()
    and departures.times[departure] < arrivals.times[arrival]
}

// The spans lead back from the table's last cell to this one.
spec fn lead_back(spans: [Span], rows: Int, columns: Int, row: Int, column: Int) -> Bool {
  (if spans.last() is some(span) {
    span.departure == row and span.arrival == column
  } else {
    row == rows and column == columns
  })
    and every s in 0..spans.size {
      spans[s].departure_end() == (if s == 0 { rows } else { spans[s - 1].departure })
        and spans[s].arrival_end() == (if s == 0 { columns } else { spans[s - 1].arrival })
        and spans[s].departure_end() <= rows
        and spans[s].arrival_end() <= columns
    }
}

// Follows the moves from the table's last cell to its first. `last_moves` gives the move into a
// cell, and for a pair, a number of them that come in a row.
inline fn trace_back(
  rows: Size,
  columns: Size,
  last_moves: fn(Size, Size) -> (Move, Size),
) -> List<Span> {
  claim every i: Int {
    result.count(span => uses_departure(span, i)) == Int(0 <= i < rows)
  }

  claim every j: Int {
    result.count(span => uses_arrival(span, j)) == Int(0 <= j < columns)
  }

  claim is_path(result, rows, columns)

  var spans = List<Span>(), row: Size = rows, column: Size = columns
  while row > 0 or column > 0 {
    invariant row <= rows and column <= columns
    invariant every i: Int {
      spans.count(span => uses_departure(span, i)) == Int(row <= i < rows)
    }

    invariant every j: Int {
      spans.count(span => uses_arrival(span, j)) == Int(column <= j < columns)
    }

    invariant lead_back(spans, rows, columns, row, column)

    (move, repeats) = last_moves(row, column)
    count: Size = if move is :pair { repeats } else { 1 }
    row -= count * move.departures
    column -= count * move.arrivals
    spans.push(Span { move, departure: row, arrival: column, count })
  }

  spans.reverse()
  spans
}

// Works out the lags and the costs, and checks the spans without relying on the table that chose
// them: each has to be possible, and they have to cost `table_cost` in all.
simd fn measure(
  take spans: List<Span>,
  departures: Shadows,
  arrivals: Shadows,
  reach: Reach,
  table_cost: Int,
) -> Alignment {
  require departures.size() < 1 << 31
  spec table = plain_table(departures, arrivals, reach)
  proved require table.is_ordered(), is_path(spans, departures.size(), arrivals.size())
  claim result.spans == old spans
  claim result.lags.size == pairings_in(result.spans)
  claim every span in result.spans { goes_forward(span, departures, arrivals) }
  claim are_priced(result.spans, result.costs, table)
  claim table.total() <= result.cost() and result.cost() == table_cost

  size = min(departures.size(), arrivals.size())
  var lags = List.filled(size, i32(0)), costs = List.filled(size, i32(0))
  var done: Size = 0, unmatched: Size = 0, is_possible = true
  for at, span in spans {
    invariant done == pairings_in(spans[..at]) and done <= size
    invariant if is_possible { are_measured(spans, at, costs[..done], table) }
    invariant if is_possible {
      every checked in spans[..at] { goes_forward(checked, departures, arrivals) }
    }

    spec measured = costs[..done]
    match span.move {
      :vanish | :appear => unmatched += 1
      :pair => {
        is_possible &= measure_pairs(
          departures,
          arrivals,
          reach,
          span,
          edit lags[done..],
          edit costs[done..],
        )
        done += span.count
      }
      :merge | :split => {
        is_possible &= measure_joined(
          departures,
          arrivals,
          reach,
          span,
          edit lags[done],
          edit costs[done],
        )
        done += 1
      }
    }

    proof if is_possible {
      one_more_is_measured(spans, at, measured, costs[..done], table)
    }
  }

  lags.truncate(done)
  costs.truncate(done)
  if not is_possible { panic("a bag arrives after it left, and within reach") }

  var total = 0
  for at, cost in costs {
    invariant total == costs[..at].sum() and total.abs() <= at << 31

    total = total +% Int(cost)
  }

  if total + unmatched * unmatched_cost != table_cost {
    panic("the entries cost what the table says")
  }

  Alignment { spans, lags, costs }
}

// Stores the lag and the cost of a merge or a split, and returns true if it's possible.
inline fn measure_joined(
  departures: Shadows,
  arrivals: Shadows,
  reach: Reach,
  span: Span,
  edit lag: i32,
  edit cost: i32,
) -> Bool {
  spec table = plain_table(departures, arrivals, reach)
  proved require span.move is :merge | :split
  claim if result {
    table.allows(span.move, span.departure_end(), span.arrival_end())
      and cost == table.cost(span.move, span.departure_end(), span.arrival_end())
  }

  left = [departures.at(span.departure), departures.at(span.departure_end() - 1)]
  came = [arrivals.at(span.arrival), arrivals.at(span.arrival_end() - 1)]
  lag = i32(came[0].position - left[0].position)
  cost = i32(cost_of(left[..span.move.departures], came[..span.move.arrivals]))
  can_pair(left[0], came[0], reach) and can_pair(left[1], came[1], reach)
}

inline fn can_pair(departure: Shadow, arrival: Shadow, reach: Reach) -> Bool {
  not is_too_early(departure, arrival, reach) and not is_too_late(departure, arrival, reach)
}

const lanes = 16

// Stores the lags and costs of a span of pairs, and returns true if all of them are possible. Most
// spans are short, so its last vector runs on past the span's end if it can.
inline fn measure_pairs(
  departures: Shadows,
  arrivals: Shadows,
  reach: Reach,
  span: Span,
  edit lags: [i32],
  edit costs: [i32],
) -> Bool {
  spec table = plain_table(departures, arrivals, reach)
  proved require table.is_ordered()
  claim span.count <= costs.size
  claim if result {
    every k in 0..span.count {
      is_priced_pair(table, span.departure + k, span.arrival + k, costs[k])
    }
  }

  var done: Size = 0, is_possible = true
  room = min(departures.size() - span.departure, arrivals.size() - span.arrival)
  while done < span.count {
    invariant if is_possible {
      every k in 0..min(done, span.count) {
        is_priced_pair(table, span.departure + k, span.arrival + k, costs[k])
      }
    }

    (departure, arrival) = (span.departure + done, span.arrival + done)
    if done + lanes <= room {
      possible = measure_lanes<lanes>(
        departures,
        departure,
        arrivals,
        arrival,
        reach,
        edit lags[done..],
        edit costs[done..],
      )
      is_possible &= (~possible).trailing_zeros() >= min(span.count - done, lanes)

      done += lanes
    } else {
      is_possible &= measure_lanes<1>(
        departures,
        departure,
        arrivals,
        arrival,
        reach,
        edit lags[done..],
        edit costs[done..],
      ) == 1
      done += 1
    }
  }

  is_possible
}

// Returns a bit for each pair, which is set if the bag arrived after it left, and within reach.
inline fn measure_lanes<count>(
  departures: Shadows,
  departure: Size,
  arrivals: Shadows,
  arrival: Size,
  reach: Reach,
  edit lags: [i32],
  edit costs: [i32],
) -> u32 {
  require departure + count <= departures.size(), arrival + count <= arrivals.size()
  require count <= lags.size, count <= costs.size, count <= 32
  spec table = plain_table(departures, arrivals, reach)
  proved require table.is_ordered()
  claim every k in 0..count {
    (result >> k) & 1 == 0 or is_priced_pair(table, departure + k, arrival + k, costs[k])
  }

  var possible: u32 = 0, new_lags = [i32(0); count], new_costs = [i32(0); count]
  for k in 0..count {
    invariant every m in 0..count {
      (possible >> m) & 1 == 0 or table.can_pair(departure + m, arrival + m)
    }

    // An offset below the negative limit wraps to one above the positive one.
    offset = arrivals.positions[arrival + k] -% departures.positions[departure + k]
    is_possible = (departures.times[departure + k] < arrivals.times[arrival + k])
      & (u64.wrap(offset +% reach) <= u64.wrap(2 * reach))
    possible |= if is_possible { u32(1) << k } else { 0 }
  }

  // A pair is within reach, so its lag fits.
  for k in 0..count {
    new_lags[k] = i32.wrap(arrivals.positions[arrival + k] -% departures.positions[departure + k])
  }

  for k in 0..count {
    invariant every m in 0..k {
      not table.can_pair(departure + m, arrival + m)
        or is_priced_pair(table, departure + m, arrival + m, new_costs[m])
    }

    growth = arrivals.lengths[arrival + k] -% departures.lengths[departure + k]
    gap_error = arrivals.gaps[arrival + k] -% departures.gaps[departure + k]
    proof if table.can_pair(departure + k, arrival + k) {
      pair_cost_is_plain(
        table.departures[departure + k],
        table.arrivals[arrival + k],
        growth,
        gap_error,
        new_lags[k],
      )
    }

    new_costs[k] = pair_cost(growth, gap_error, new_lags[k])
  }

  lags[..count].copy_from(new_lags)
  costs[..count].copy_from(new_costs)
  possible
}
