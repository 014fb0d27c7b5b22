import ./plain_reports { plain_tallies }
import ./printed { small_spacing }
import ./scenes { any_scene, any_transfer_scene }
import ./tallies { tally_sections }

fn cells(conveyor: Conveyor, tallies: [Tally]) -> List<Text> {
  tallies.map(tally => ranking_row(conveyor, tally)[2..].join(" "))
}

test "each section's counts and median are the plain ones" (seed: Int) {
  (conveyor, settings) = any_scene(seed)
  expect cells(conveyor, tally_sections(conveyor, settings, small_spacing))
    == plain_tallies(conveyor, settings)
}

test "each section's counts and median are the plain ones when there are transfers" (seed: Int) {
  (conveyor, settings) = any_transfer_scene(seed)
  expect cells(conveyor, tally_sections(conveyor, settings, small_spacing))
    == plain_tallies(conveyor, settings)
}
