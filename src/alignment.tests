import ./plain_table { plain_cost }
import ./random_shadows { Problem, random_problem }

fn checked_alignment(problem: Problem) -> List<Entry> {
  Problem { departures, arrivals, reach } = problem
  entries = align(departures, arrivals, reach)
  expect entries.sum(entry => entry.cost(departures, arrivals))
    == plain_cost(departures, arrivals, reach)

  // Laid end to end, the entries give back both sequences.
  expect entries.flat_map(entry => copy entry.departures_in(departures)) == departures
  expect entries.flat_map(entry => copy entry.arrivals_in(arrivals)) == arrivals
  for entry in entries {
    for departure in entry.departures_in(departures) {
      for arrival in entry.arrivals_in(arrivals) {
        expect departure.time < arrival.time
        expect (arrival.position - departure.position).abs() <= reach
      }
    }
  }

  entries
}

test "an alignment is possible, complete and as cheap as the plain table's" (seed: Int) {
  _ = checked_alignment(random_problem(seed, 50))
}

test "the generated problems need every kind of move" {
  var counts = Map<Move, Int>()
  for seed in 0..300 {
    for entry in checked_alignment(random_problem(seed, 20)) { counts.increment(entry.move) }
  }

  for move in Move.all { expect counts[move] >= 20 }
}

test "a sensor that saw nothing leaves the other's events unmatched" {
  shadows = [Shadow { time: 0, position: 0, length: 700, gap: 0 }]
  expect align([], [], 5000) == []
  expect align(shadows, [], 5000) == [Entry { move: :vanish, departure: 0, arrival: 0 }]
  expect align([], shadows, 5000) == [Entry { move: :appear, departure: 0, arrival: 0 }]
}
