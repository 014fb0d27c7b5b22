import random
import ./alignment { align }
import ./shadows { Shadows }

// A row of bags, seen again with faults. The more alike the bags are, the more a whole row of them
// can be mistaken for its neighbors, so that events far from a cell decide whether it's on the
// path.
fn similar_bags(seed: Int) -> (List<Shadow>, List<Shadow>) {
  var rng = random.new(seed), departures = List<Shadow>(), arrivals = List<Shadow>()
  variety = [1, 30, 150, 700][rng.below(4)]
  fault_rate = [0.0, 0.03, 0.15][rng.below(3)]
  var position = 0, lag = 0
  for _ in 0..90 {
    (length, gap) = (500 + rng.below(variety), 400 + rng.below(variety))
    position += gap
    shadow = Shadow { time: 0, position, length, gap }
    if rng.chance(0.03) { lag = 150 * rng.below(12) }
    came = max(position + lag, arrivals.last()?.position else 0)
    if not rng.chance(fault_rate) { departures.push(shadow) }
    if not rng.chance(fault_rate) { arrivals.push(Shadow { ..shadow, time: 1, position: came }) }
    position += length
  }

  (departures, arrivals)
}

// Returns how many waypoints it found, in windows that slide along both sensors' events.
fn check_waypoints(seed: Int) -> Int {
  (departures, arrivals) = similar_bags(seed)
  reach = [1000, 2500, 5000][seed.floor_mod(3)]
  spans = align(Shadows.of(departures), Shadows.of(arrivals), reach).spans
  var found = 0
  for first in 0..min(departures.size, arrivals.size) by 4 {
    skipped = max(first - 3, 0)
    waypoint = find_waypoint(
      departures[first..].first_items(40),
      arrivals[skipped..].first_items(44),
      reach,
    ) else continue
    (row, column) = (first + waypoint.departure, skipped + waypoint.arrival)
    expect spans.any(span => {
      0 <= row - span.departure < span.count and row - span.departure == column - span.arrival
    })

    found += 1
  }

  found
}

test "the whole alignment goes through every waypoint that's found" (seed: Int) {
  _ = check_waypoints(seed)
}

test "the generated rows of bags have some waypoints" {
  expect List.filled_by(100, seed => check_waypoints(seed)).sum() >= 200
}

test "a run of good pairs isn't enough, if the row next to it is as good" {
  departures =
    List.filled_by(60, i => Shadow { time: 0, position: 1000 * i, length: 500, gap: 500 })
  on_time = departures.map(each => Shadow { ..each, time: 1 })
  halfway = on_time.map(each => Shadow { ..each, position: each.position + 500 })
  expect find_waypoint(departures, on_time, 2500) is not none
  expect find_waypoint(departures, halfway, 2500) is none
}
