import ./random_shadows { random_problem }

test "a departure's partners are just the arrivals that it can pair with" (seed: Int) {
  problem = random_problem(seed, 30)
  band = Band.new(problem.departures, problem.arrivals, problem.reach)
  for i, departure in problem.departures {
    for j, arrival in problem.arrivals {
      is_near = (arrival.position - departure.position).abs() <= problem.reach
      expect (band.partners[i].first <= j < band.partners[i].end)
        == (is_near and arrival.time > departure.time)
    }
  }
}

test "the band has both corners, and both ends of every pairing" (seed: Int) {
  problem = random_problem(seed, 30)
  band = Band.new(problem.departures, problem.arrivals, problem.reach)
  expect band.cell(0, 0) == 0
  expect band.cell(problem.departures.size, problem.arrivals.size) == band.cell_count - 1
  for i, partners in band.partners {
    for j in Int(partners.first)..Int(partners.end) {
      expect band.cell(i, j) < band.cell(i + 1, j + 1)
    }
  }
}

test "the band grows with the number of bags, and not with its square" {
  departures =
    List.filled_by(1000, i => Shadow { time: 0, position: 1500 * i, length: 700, gap: 800 })
  arrivals = departures.map(each => Shadow { ..each, time: 1 })
  expect Band.new(departures, arrivals, 5000).cell_count <= 9 * 1000
}
