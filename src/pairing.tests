import ./plain_table { plain_cost }

const leader = Shadow { time: 0, position: 10_000, length: 700, gap: 5000 }
const follower = Shadow { time: 1000, position: 11_000, length: 500, gap: 300 }

test "a pair pays for its length, its gap and its offset" {
  arrival = Shadow { time: 9000, position: 10_200, length: 730, gap: 4900 }
  expect cost_of([leader], [arrival]) == 60 + 50 + 50
  expect plain_cost([leader], [arrival], 5000) == 160
}

test "a large slip costs less than losing the bag" {
  arrival = Shadow { time: 9000, position: 14_000, length: 700, gap: 0 }
  expect cost_of([leader], [arrival]) == 300 + 400
  expect plain_cost([leader], [arrival], 4000) == 700
  expect plain_cost([leader], [arrival], 3999) == 2000
}

test "two bags that close up cost a merge, and a split is its mirror image" {
  both = Shadow { time: 9000, position: 10_000, length: 1200, gap: 5000 }
  expect cost_of([leader, follower], [both]) == 500 + 75
  expect cost_of([both], [leader, follower]) == 575
  expect plain_cost([leader, follower], [both], 5000) == 575
  expect plain_cost([Shadow { ..both, time: -1 }], [leader, follower], 5000) == 575
}

test "a perfect likeness can't arrive before it left" {
  expect is_too_early(leader, leader, 5000)
  expect plain_cost([leader], [leader], 5000) == 2000
}
