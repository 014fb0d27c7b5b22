import ./plain_reports { plain_journeys }
import ./printed { journeys_text }
import ./scenes { any_scene }

test "the journeys are the plain ones" (seed: Int) {
  (conveyor, settings) = any_scene(seed)
  expect journeys_text(conveyor, settings) == plain_journeys(conveyor, settings)
}
