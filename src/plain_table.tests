// The plain table that the aligner has to agree with. It fills every cell, a row at a time, and
// spells out README.md's costs without calling any of the program's code.
import ./pairing { Shadow }

fn is_possible(departure: Shadow, arrival: Shadow, reach: Int) -> Bool {
  arrival.time > departure.time and (arrival.position - departure.position).abs() <= reach
}

fn front_cost(departure: Shadow, arrival: Shadow) -> Int {
  min((departure.gap - arrival.gap).abs(), 600) / 2
    + min((departure.position - arrival.position).abs(), 1600) / 4
}

// The cost of seeing two shadows as one, whichever sensor saw which.
fn joined_cost(first: Shadow, second: Shadow, whole: Shadow) -> Int {
  tail_offset = (second.position + second.length) - (whole.position + whole.length)
  500
    + 2 * (first.length + second.length - whole.length).abs()
    + front_cost(first, whole)
    + min(tail_offset.abs(), 1600) / 4
}

// An entry uses `departures` events from index `departure` on, and likewise for arrivals.
pub data PlainEntry { departure: Size, departures: Size, arrival: Size, arrivals: Size, cost: Int }

// Returns the entries that can come last among the first i departures and the first j arrivals, in
// the order that breaks ties.
fn last_entries(
  departures: [Shadow],
  arrivals: [Shadow],
  reach: Int,
  i: Size,
  j: Size,
) -> List<PlainEntry> {
  var moves = List<(Size, Size, Int)>()
  if i > 0 { moves.push((1, 0, 1000)) }
  if j > 0 { moves.push((0, 1, 1000)) }
  if i > 0 and j > 0 {
    departure = departures[i - 1]
    arrival = arrivals[j - 1]

    // An unmatched departure is listed after an unmatched arrival, unless that came too late for
    // it.
    if arrival.time > departure.time and arrival.position > departure.position + reach {
      moves.reverse()
    }

    if is_possible(departure, arrival, reach) {
      length_cost = 2 * (departure.length - arrival.length).abs()
      moves.push((1, 1, length_cost + front_cost(departure, arrival)))
      if i >= 2 and is_possible(departures[i - 2], arrival, reach) {
        moves.push((2, 1, joined_cost(departures[i - 2], departure, arrival)))
      }

      if j >= 2 and is_possible(departure, arrivals[j - 2], reach) {
        moves.push((1, 2, joined_cost(arrivals[j - 2], arrival, departure)))
      }
    }
  }

  moves.map(((rows, columns, cost)) => {
    PlainEntry {
      departure: i - rows,
      departures: rows,
      arrival: j - columns,
      arrivals: columns,
      cost,
    }
  })
}

pub fn plain_alignment(departures: [Shadow], arrivals: [Shadow], reach: Int) -> List<PlainEntry> {
  // best[i][j] is the least that the first i departures and the first j arrivals can cost.
  var best = List.filled(departures.size + 1, List.filled(arrivals.size + 1, 0))
  for i in 0..=departures.size {
    for j in 0..=arrivals.size {
      totals = last_entries(departures, arrivals, reach, i, j)
        .map(entry => best[entry.departure][entry.arrival] + entry.cost)
      best[i][j] = totals.min() else 0
    }
  }

  var entries = List<PlainEntry>(), row = departures.size, column = arrivals.size
  while last_entries(departures, arrivals, reach, row, column)
        .min_by(entry => best[entry.departure][entry.arrival] + entry.cost)
      is some(cheapest) {
    entries.push(cheapest)
    (row, column) = (cheapest.departure, cheapest.arrival)
  }

  entries.reversed()
}

pub fn plain_cost(departures: [Shadow], arrivals: [Shadow], reach: Int) -> Int {
  plain_alignment(departures, arrivals, reach).sum(entry => entry.cost)
}
