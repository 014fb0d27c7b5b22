// Makes sequences of shadows for generated tests.
import random
import ./pairing { Reach, Shadow }

pub data Problem { departures: List<Shadow>, arrivals: List<Shadow>, reach: Reach }

// Positions that are this far apart look the same in 32 bits.
const lap = 1 << 32

// Every measure is a multiple of `grain`. A coarse one makes ties, and puts shadows right at the
// edge of each other's reach.
fn random_shadows(edit rng: random.Rng, count: Int, grain: Int) -> List<Shadow> {
  var shadows = List<Shadow>()
  var time = rng.below(20)
  var position = lap - grain * rng.below(9000 / grain)
  for _ in 0..count {
    time += rng.below(3)
    position += if rng.chance(0.01) { lap } else { grain * rng.below(2000 / grain) }
    length = if rng.chance(0.02) { 100_000 } else { grain * rng.below(1600 / grain) }
    gap = if rng.chance(0.1) { 5000 } else { grain * rng.below(1200 / grain) }
    shadows.push(Shadow { time, position, length, gap })
  }

  shadows
}

pub fn random_problem(seed: Int, most_events: Int) -> Problem {
  var rng = random.new(seed)
  grain = [1, 100, 400][rng.below(3)]
  reach = [0, 400, 2000, 5000, 20_000, 1_000_000_000][rng.below(6)]
  departure_count = rng.below(most_events + 1)
  arrival_count = rng.below(most_events + 1)
  departures = random_shadows(edit rng, departure_count, grain)
  Problem { departures, arrivals: random_shadows(edit rng, arrival_count, grain), reach }
}
