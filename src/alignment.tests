import ./plain_table { PlainEntry, plain_alignment }
import ./random_shadows { Problem, random_problem }

fn checked_alignment(problem: Problem) -> List<Span> {
  Problem { departures, arrivals, reach } = problem
  alignment = align(Shadows.of(departures), Shadows.of(arrivals), reach)
  var entries = List<PlainEntry>(), pairings = 0
  for span in alignment.spans {
    for k in 0..span.count {
      is_pairing = span.move is :pair | :merge | :split
      entries.push(PlainEntry {
        departure: span.departure + k,
        departures: span.move.departures,
        arrival: span.arrival + k,
        arrivals: span.move.arrivals,
        cost: if is_pairing { alignment.costs[pairings] } else { unmatched_cost },
      })

      if is_pairing {
        expect alignment.lags[pairings]
          == arrivals[span.arrival + k].position - departures[span.departure + k].position
        pairings += 1
      }
    }
  }

  expect alignment.lags.size == pairings and alignment.costs.size == pairings
  expect entries == plain_alignment(departures, arrivals, reach)

  // Laid end to end, the entries give back both sequences.
  expect entries.flat_map(entry => copy departures[entry.departure..][..entry.departures])
    == departures
  expect entries.flat_map(entry => copy arrivals[entry.arrival..][..entry.arrivals]) == arrivals
  for entry in entries {
    for departure in departures[entry.departure..][..entry.departures] {
      for arrival in arrivals[entry.arrival..][..entry.arrivals] {
        expect departure.time < arrival.time
        expect (arrival.position - departure.position).abs() <= reach
      }
    }
  }

  alignment.spans
}

test "an alignment is possible, complete and the same as the plain table's" (seed: Int) {
  _ = checked_alignment(random_problem(seed, 50))
}

test "the generated problems need every kind of move" {
  var counts = Map<Move, Int>()
  for seed in 0..300 {
    for span in checked_alignment(random_problem(seed, 20)) { counts.increment(span.move) }
  }

  for move in Move.all { expect counts[move] >= 20 }
}

test "a sensor that saw nothing leaves the other's events unmatched" {
  one = Shadows.of([Shadow { time: 0, position: 0, length: 700, gap: 0 }])
  empty = Shadows.of([])
  expect align(empty, empty, 5000).spans == []
  expect align(one, empty, 5000).spans
    == [Span { move: :vanish, departure: 0, arrival: 0, count: 1 }]
  expect align(empty, one, 5000).spans
    == [Span { move: :appear, departure: 0, arrival: 0, count: 1 }]
}

// The proofs leave it to the run's own check that the moves are traced back rightly. So this tries
// every small table whose shadows touch, tie or are at the edge of each other's reach.
test "every tiny table is aligned as the plain one is" {
  var rows: List<List<Shadow>> = [[]]
  for size in 0..3 {
    for row in rows.filter(shorter => shorter.size == size) {
      for (step, length) in [(0, 400), (400, 400), (400, 800), (801, 400)] {
        position = (row.last()?.position else 0) + step
        rows.push(row + [Shadow { time: size, position, length, gap: 0 }])
      }
    }
  }

  for departures in rows {
    for seen in rows {
      arrivals = seen.map(shadow => Shadow { ..shadow, time: shadow.time + 2 })
      _ = checked_alignment(Problem { departures, arrivals, reach: 800 })
    }
  }
}
