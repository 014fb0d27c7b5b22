// The plain table that the aligner has to agree with. It fills every cell, a row at a time, and
// spells out README.md's costs without calling any of the program's code.
import ./pairing { Shadow }

fn is_possible(departure: Shadow, arrival: Shadow, reach: Int) -> Bool {
  arrival.time > departure.time and (arrival.position - departure.position).abs() <= reach
}

fn front_cost(departure: Shadow, arrival: Shadow) -> Int {
  min((departure.gap - arrival.gap).abs(), 600) / 2
    + min((departure.position - arrival.position).abs(), 1600) / 4
}

// The cost of seeing two shadows as one, whichever sensor saw which.
fn joined_cost(first: Shadow, second: Shadow, whole: Shadow) -> Int {
  tail_offset = (second.position + second.length) - (whole.position + whole.length)
  500
    + 2 * (first.length + second.length - whole.length).abs()
    + front_cost(first, whole)
    + min(tail_offset.abs(), 1600) / 4
}

pub fn plain_cost(departures: [Shadow], arrivals: [Shadow], reach: Int) -> Int {
  // best[i][j] is the least that the first i departures and the first j arrivals can cost.
  var best = List.filled(departures.size + 1, List.filled(arrivals.size + 1, 0))
  for i in 0..=departures.size {
    for j in 0..=arrivals.size {
      if i == 0 or j == 0 {
        best[i][j] = 1000 * (i + j)
        continue
      }

      departure = departures[i - 1]
      arrival = arrivals[j - 1]
      var cost = min(best[i - 1][j], best[i][j - 1]) + 1000
      if is_possible(departure, arrival, reach) {
        length_cost = 2 * (departure.length - arrival.length).abs()
        cost = min(cost, best[i - 1][j - 1] + length_cost + front_cost(departure, arrival))
        if i >= 2 and is_possible(departures[i - 2], arrival, reach) {
          cost = min(cost, best[i - 2][j - 1] + joined_cost(departures[i - 2], departure, arrival))
        }

        if j >= 2 and is_possible(departure, arrivals[j - 2], reach) {
          cost = min(cost, best[i - 1][j - 2] + joined_cost(arrivals[j - 2], arrival, departure))
        }
      }

      best[i][j] = cost
    }
  }

  best[departures.size][arrivals.size]
}
