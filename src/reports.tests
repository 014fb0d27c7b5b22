import random
import ./entries_report { entries_header, entry_rows }
import ./pieces { cut_into_pieces }
import ./plain_reports { plain_entries, plain_journeys, plain_tallies }
import ./scenes { chaos, traffic }
import ./section { Settings, reconcile, sections_of }
import ./units { Meters }

fn any_settings(seed: Int) -> Settings {
  var rng = random.new(seed)
  Settings {
    reach: Meters.units([5000, 5000, 5000, 0, 800, 12_000, 1_000_000_000][rng.below(7)]),
    tolerance: Meters.units([300, 300, 0, 400, 90_000][rng.below(5)]),
  }
}

fn expect_plain_reports(conveyor: Conveyor, settings: Settings) {
  sections = reconcile(conveyor, settings)
  belts = sections_of(conveyor, settings)
  pieces = cut_into_pieces(belts, 10)
  entries =
    concat([entries_header, pieces.flat_map(piece => entry_rows(belts[piece.section], piece))])
  var journeys = List<u8>()
  write_journeys(conveyor, sections, bytes => journeys.extend(bytes))
  expect entries.utf8() == plain_entries(conveyor, settings)
  expect journeys.utf8() == plain_journeys(conveyor, settings)

  tallies = tally_sections(belts, pieces)
  expect tallies.map(tally => ranking_row(belts[tally.section], tally)[2..].join(" "))
    == plain_tallies(conveyor, settings)
}

test "the reports are the plain ones when anything can happen" (seed: Int) {
  expect_plain_reports(chaos(seed), any_settings(seed))
}

test "the reports are the plain ones in ordinary traffic" (seed: Int) {
  expect_plain_reports(traffic(seed, 60), any_settings(seed))
}
