import ./pairing { Shadow }
import ./plain_table { plain_cost }
import ./random_shadows { random_problem }

fn cost_in_frames(departures: [Shadow], arrivals: [Shadow], reach: Reach) -> Int? {
  end = Waypoint { departure: departures.size, arrival: arrivals.size }
  fill(Shadows.of(departures), Shadows.of(arrivals), end, reach)?.cost
}

fn row_of_bags(count: Int, spacing: Int, time: Int, start: Int = 0) -> List<Shadow> {
  List.filled_by(count, i => Shadow { time, position: start + spacing * i, length: 500, gap: 300 })
}

test "a table that's filled as a narrow band costs what the plain table does" (seed: Int) {
  problem = random_problem(seed, 50)
  if cost_in_frames(problem.departures, problem.arrivals, problem.reach) is some(cost) {
    expect cost == plain_cost(problem.departures, problem.arrivals, problem.reach)
  }
}

test "a frame follows a band that leans either way, or that runs along an edge" {
  departures = row_of_bags(40, each(1000, 3000), 0, each(0, 200_000))
  arrivals = row_of_bags(40, each(1000, 3000), 1, each(0, 200_000))
  expect cost_in_frames(departures, arrivals, 5000) == plain_cost(departures, arrivals, 5000)
}

test "a band that's wider than a frame is left to the other way of filling" {
  expect cost_in_frames(row_of_bags(40, 500, 0), row_of_bags(40, 500, 1), 5000) is none
}

test "shadows are either too far apart for the lanes, or aligned as usual" {
  spacing = max_extent / position_scale - each(1, 0)
  departures = row_of_bags(2, spacing, 0)
  arrivals = row_of_bags(2, spacing, max_extent - each(1, 0))
  fits = spacing * position_scale < max_extent and arrivals[0].time < max_extent
  expect cost_in_frames(departures, arrivals, max_reach) == if fits { some(0) } else { none }
}

test "the longest piece's savings fit in a lane" {
  departures = row_of_bags(max_events / 3, 9000, 0).map(each => Shadow { ..each, length: 1000 })
  arrivals = departures.flat_map(whole => [
    Shadow { ..whole, time: 1, length: 500 },
    Shadow { ..whole, time: 1, position: whole.position + 500, length: 500 },
  ])

  expect cost_in_frames(departures, arrivals, 5000) == departures.size * merge_or_split_cost
}

test "a piece that's too long for the lanes is left to the other way of filling" {
  extra = each(0, 1)
  arrivals = row_of_bags(max_events - 1 + extra, 3000, 1)
  cost = cost_in_frames(row_of_bags(1, 3000, 0), arrivals, 5000)
  expect cost == if extra == 0 { some((max_events - 2) * unmatched_cost) } else { none }
}
