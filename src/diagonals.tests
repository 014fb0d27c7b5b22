import ./plain_table { plain_cost }
import ./random_shadows { random_problem }

fn expect_plain_cost(seed: Int, most_events: Int) {
  problem = random_problem(seed, most_events)
  band = Band.new(problem.departures, problem.arrivals, problem.reach)
  expect fill(problem.departures, problem.arrivals, band).cost
    == plain_cost(problem.departures, problem.arrivals, problem.reach)
}

test "tiny tables cost what the plain table does" {
  for seed in 0..2000 { expect_plain_cost(seed, 4) }
}

test "tables whose diagonals take several vectors cost what the plain table does" (seed: Int) {
  expect_plain_cost(seed, 50)
}
