import ./plain_reports { plain_journeys }
import ./printed { journeys_text }
import ./scenes { any_scene, any_transfer_scene, bunching, sticking, usual, with_scanners }

test "the journeys are the plain ones" (seed: Int) {
  (conveyor, settings) = any_scene(seed)
  expect journeys_text(conveyor, settings) == plain_journeys(conveyor, settings)
}

test "the journeys are the plain ones when bags bunch up, or pass a stuck beam" (seed: Int) {
  conveyor = bunching(seed, 200)
  expect journeys_text(conveyor, usual) == plain_journeys(conveyor, usual)
}

test "the journeys are the plain ones when shadows are about 100 m long" (seed: Int) {
  conveyor = with_scanners(sticking(seed), seed)
  expect journeys_text(conveyor, usual) == plain_journeys(conveyor, usual)
}

test "the journeys are the plain ones when there are transfers" (seed: Int) {
  (conveyor, settings) = any_transfer_scene(seed)
  expect journeys_text(conveyor, settings) == plain_journeys(conveyor, settings)
}

test "the journeys are the plain ones when there are scanners" (seed: Int, has_transfers: Bool) {
  (unscanned, settings) = if has_transfers { any_transfer_scene(seed) } else { any_scene(seed) }
  conveyor = with_scanners(unscanned, seed)
  expect journeys_text(conveyor, settings) == plain_journeys(conveyor, settings)
}
