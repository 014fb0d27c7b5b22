import ./pieces { cut_into_pieces }
import ./plain_reports { plain_tallies }
import ./printed { small_spacing }
import ./scenes { any_scene }
import ./section { sections_of }

test "each section's counts and median are the plain ones" (seed: Int) {
  (conveyor, settings) = any_scene(seed)
  sections = sections_of(conveyor, settings)
  tallies = tally_sections(sections, cut_into_pieces(sections, small_spacing))
  expect tallies.map(tally => ranking_row(sections[tally.section], tally)[2..].join(" "))
    == plain_tallies(conveyor, settings)
}
