import ./plain_reports { plain_entries }
import ./printed { entries_text }
import ./scenes { any_scene }

test "the entries are the plain ones" (seed: Int) {
  (conveyor, settings) = any_scene(seed)
  expect entries_text(conveyor, settings) == plain_entries(conveyor, settings)
}
