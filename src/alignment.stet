// Finds the cheapest way to account for two neighboring sensors' events.
import ./band { Band }
import ./diagonals
import ./narrow_band
import ./pairing {
  Move, Reach, Shadow, are_in_order, cost_of, is_too_early, is_too_late, pair_cost, unmatched_cost,
}
import ./shadows { Shadows }
import ./waypoints { Waypoint }

// `count` entries in a row that make the same move, with the first departure and the first arrival
// that they use. If they use none of one sensor's events, it's the index of the next one. Only
// pairs come more than one to a span.
pub data Span { move: Move, departure: Size, arrival: Size, count: Size }
  where move is :pair or count == 1

pub inline fn Span.departure_end(self) -> Int { @departure + @count * @move.departures }

pub inline fn Span.arrival_end(self) -> Int { @arrival + @count * @move.arrivals }

// The number of its entries that use both sensors' events.
pub inline fn Span.pairings(self) -> Size {
  if @move is :vanish | :appear { 0 } else { @count }
}

pub spec fn uses_departure(span: Span, index: Int) -> Bool {
  span.departure <= index < span.departure_end()
}

pub spec fn uses_arrival(span: Span, index: Int) -> Bool {
  span.arrival <= index < span.arrival_end()
}

// The events that the first `count` spans use up.
pub spec fn departures_before(spans: [Span], count: Int) -> Int {
  if 0 < count <= spans.size { spans[count - 1].departure_end() } else { 0 }
}

pub spec fn arrivals_before(spans: [Span], count: Int) -> Int {
  if 0 < count <= spans.size { spans[count - 1].arrival_end() } else { 0 }
}

// Each span begins where the one before it ends, from the table's first cell to its last.
pub spec fn is_path(spans: [Span], rows: Int, columns: Int) -> Bool {
  departures_before(spans, spans.size) == rows
    and arrivals_before(spans, spans.size) == columns
    and every s in 0..spans.size {
      spans[s].departure == departures_before(spans, s)
        and spans[s].arrival == arrivals_before(spans, s)
        and spans[s].departure_end() <= rows
        and spans[s].arrival_end() <= columns
    }
}

pub spec fn pairings_in(spans: [Span]) -> Int {
  spans.sum(span => if span.move is :vanish | :appear { 0 } else { span.count })
}

// `lags` and `costs` have an item for each entry that uses both sensors' events. A lag is how far
// the first shadow's front arrived behind where it was due.
pub data Alignment { spans: List<Span>, lags: List<i32>, costs: List<i32> }

// `middle` is a waypoint, if one is known.
pub fn align(
  departures: Shadows,
  arrivals: Shadows,
  reach: Reach,
  middle: Waypoint? = none,
) -> Alignment {
  proved require are_in_order(departures.plain()), are_in_order(arrivals.plain())

  // Every event is used exactly once, and no other index is used at all.
  claim every i: Int {
    result.spans.count(span => uses_departure(span, i)) == Int(0 <= i < departures.size())
  }

  claim every j: Int {
    result.spans.count(span => uses_arrival(span, j)) == Int(0 <= j < arrivals.size())
  }

  claim is_path(result.spans, departures.size(), arrivals.size())
  claim result.lags.size == pairings_in(result.spans)

  // No bag arrives before it left.
  claim every span in result.spans { goes_forward(span, departures, arrivals) }

  (rows, columns) = (departures.size(), arrivals.size())
  halfway = middle else Waypoint { departure: rows, arrival: columns }
  if narrow_band.fill(departures, arrivals, halfway, reach) is some(table) {
    spans = trace_back(rows, columns, (row, column) => {
      (move, count) = table.last_moves(row, column)
      leaves_band = move is :vanish
        and column > 0
        and is_after_band(departures.at(row - 1), arrivals.at(column - 1), reach)
      (if leaves_band { :appear } else { move }, count)
    })

    return measure(spans, departures, arrivals, u32.wrap(table.cost))
  }

  (departure_list, arrival_list) = (departures.list(), arrivals.list())
  band = Band.new(departure_list, arrival_list, reach)
  filled = diagonals.fill(departure_list, arrival_list, band)
  spans = trace_back(rows, columns, (row, column) => { filled.last_moves(band, row, column) })

  measure(spans, departures, arrivals, u32.wrap(filled.cost))
}

fn is_after_band(departure: Shadow, arrival: Shadow, reach: Reach) -> Bool {
  is_too_late(departure, arrival, reach) and not is_too_early(departure, arrival, reach)
}

pub spec fn goes_forward(span: Span, departures: Shadows, arrivals: Shadows) -> Bool {
  every k in 0..span.count {
    every i in 0..span.move.departures {
      every j in 0..span.move.arrivals {
        left_before(departures, span.departure + k + i, arrivals, span.arrival + k + j)
      }
    }
  }
}

pub spec fn left_before(
  departures: Shadows,
  departure: Int,
  arrivals: Shadows,
  arrival: Int,
) -> Bool {
  0 <= departure < departures.size()
    and 0 <= arrival < arrivals.size()
    and departures.times[departure] < arrivals.times[arrival]
}

// The spans lead back from the table's last cell to this one.
spec fn lead_back(spans: [Span], rows: Int, columns: Int, row: Int, column: Int) -> Bool {
  (if spans.last() is some(span) {
    span.departure == row and span.arrival == column
  } else {
    row == rows and column == columns
  })
    and every s in 0..spans.size {
      spans[s].departure_end() == (if s == 0 { rows } else { spans[s - 1].departure })
        and spans[s].arrival_end() == (if s == 0 { columns } else { spans[s - 1].arrival })
        and spans[s].departure_end() <= rows
        and spans[s].arrival_end() <= columns
    }
}

// Follows the moves from the table's last cell to its first. `last_moves` gives the move into a
// cell, and for a pair, a number of them that come in a row.
inline fn trace_back(
  rows: Size,
  columns: Size,
  last_moves: fn(Size, Size) -> (Move, Size),
) -> List<Span> {
  claim every i: Int {
    result.count(span => uses_departure(span, i)) == Int(0 <= i < rows)
  }

  claim every j: Int {
    result.count(span => uses_arrival(span, j)) == Int(0 <= j < columns)
  }

  claim is_path(result, rows, columns)

  var spans = List<Span>(), row: Size = rows, column: Size = columns
  while row > 0 or column > 0 {
    invariant row <= rows and column <= columns
    invariant every i: Int {
      spans.count(span => uses_departure(span, i)) == Int(row <= i < rows)
    }

    invariant every j: Int {
      spans.count(span => uses_arrival(span, j)) == Int(column <= j < columns)
    }

    invariant lead_back(spans, rows, columns, row, column)

    (move, repeats) = last_moves(row, column)
    count: Size = if move is :pair { repeats } else { 1 }
    row -= count * move.departures
    column -= count * move.arrivals
    spans.push(Span { move, departure: row, arrival: column, count })
  }

  spans.reverse()
  spans
}

// Works out the lags and the costs, and checks the spans without relying on the table.
simd fn measure(
  take spans: List<Span>,
  departures: Shadows,
  arrivals: Shadows,
  low_cost_bits: u32,
) -> Alignment {
  claim result.spans == old spans
  claim result.lags.size == pairings_in(result.spans)
  claim every span in result.spans { goes_forward(span, departures, arrivals) }

  size = min(departures.size(), arrivals.size())
  var lags = List.filled(size, i32(0)), costs = List.filled(size, i32(0))
  var done: Size = 0, unmatched: Size = 0, is_forward = true
  for at, span in spans {
    invariant if is_forward {
      every checked in spans[..at] { goes_forward(checked, departures, arrivals) }
    }

    invariant done == pairings_in(spans[..at]) and done <= lags.size

    Span { move, departure, arrival, count } = span
    match move {
      :vanish | :appear => unmatched += 1
      :pair => {
        is_forward &= measure_pairs(
          departures,
          arrivals,
          span,
          edit lags[done..],
          edit costs[done..],
        )
        done += count
      }
      :merge | :split => {
        left = [departures.at(departure), departures.at(span.departure_end() - 1)]
        came = [arrivals.at(arrival), arrivals.at(span.arrival_end() - 1)]
        is_forward &= max(left[0].time, left[1].time) < min(came[0].time, came[1].time)
        lags[done] = i32(came[0].position - left[0].position)
        costs[done] = i32(cost_of(left[..move.departures], came[..move.arrivals]))
        done += 1
      }
    }
  }

  lags.truncate(done)
  costs.truncate(done)
  if not is_forward { panic("a bag arrives after it left") }

  var total = u32.wrap(unmatched * unmatched_cost)
  for cost in costs { total = total +% u32.wrap(cost) }
  if total != low_cost_bits { panic("the entries cost what the table says") }

  Alignment { spans, lags, costs }
}

const lanes = 16

// Stores the lags and costs of a span of pairs, and returns true if all of the bags arrived after
// they left. Most spans are short, so its last vector runs on past the span's end if it can.
inline fn measure_pairs(
  departures: Shadows,
  arrivals: Shadows,
  span: Span,
  edit lags: [i32],
  edit costs: [i32],
) -> Bool {
  claim if result {
    every k in 0..span.count {
      left_before(departures, span.departure + k, arrivals, span.arrival + k)
    }
  }

  var done: Size = 0, is_forward = true
  room = min(departures.size() - span.departure, arrivals.size() - span.arrival)
  while done < span.count {
    invariant if is_forward {
      every k in 0..min(done, span.count) {
        left_before(departures, span.departure + k, arrivals, span.arrival + k)
      }
    }

    (departure, arrival) = (span.departure + done, span.arrival + done)
    if done + lanes <= room {
      forward = measure_lanes<lanes>(
        departures,
        departure,
        arrivals,
        arrival,
        edit lags[done..],
        edit costs[done..],
      )
      is_forward &= (~forward).trailing_zeros() >= min(span.count - done, lanes)
      done += lanes
    } else {
      is_forward &= measure_lanes<1>(
        departures,
        departure,
        arrivals,
        arrival,
        edit lags[done..],
        edit costs[done..],
      ) == 1
      done += 1
    }
  }

  is_forward
}

// Returns a bit for each pair, which is set if the bag arrived after it left.
inline fn measure_lanes<count>(
  departures: Shadows,
  departure: Size,
  arrivals: Shadows,
  arrival: Size,
  edit lags: [i32],
  edit costs: [i32],
) -> u32 {
  require departure + count <= departures.size(), arrival + count <= arrivals.size()
  require count <= lags.size, count <= costs.size, count <= 32

  var forward: u32 = 0, new_lags = [i32(0); count], new_costs = [i32(0); count]
  for k in 0..count {
    forward |= if departures.times[departure + k] < arrivals.times[arrival + k] {
      u32(1) << k
    } else {
      0
    }
  }

  // A pair is within reach, so its lag fits.
  for k in 0..count {
    new_lags[k] = i32.wrap(arrivals.positions[arrival + k] -% departures.positions[departure + k])
  }

  for k in 0..count {
    growth = arrivals.lengths[arrival + k] -% departures.lengths[departure + k]
    new_costs[k] =
      pair_cost(growth, arrivals.gaps[arrival + k] -% departures.gaps[departure + k], new_lags[k])
  }

  lags[..count].copy_from(new_lags)
  costs[..count].copy_from(new_costs)
  forward
}
