import ./plain_reports { plain_entries }
import ./printed { cells_of, entries_text, transfers_text }
import ./scenes { any_scene, any_transfer_scene }

test "the entries are the plain ones" (seed: Int) {
  (conveyor, settings) = any_scene(seed)
  expect entries_text(conveyor, settings) == plain_entries(conveyor, settings)
}

test "so are they with transfers" (seed: Int) {
  (conveyor, settings) = any_transfer_scene(seed)
  expect entries_text(conveyor, settings) == plain_entries(conveyor, settings)
}

test "transfers change nothing but the outcomes of unmatched entries" (seed: Int) {
  var (conveyor, settings) = any_transfer_scene(seed)
  after = cells_of(entries_text(conveyor, settings))
  conveyor.transfers = none
  before = cells_of(entries_text(conveyor, settings))
  expect after.size == before.size
  for at, cells in before {
    expect after[at][..2] == cells[..2] and after[at][3..] == cells[3..]
    expect after[at][2] == cells[2]
      or (after[at][2] == "diverted" and cells[4].is_empty())
      or (after[at][2] == "joined" and cells[3].is_empty())
  }
}

test "each diverted or joined shadow has a transfer of its own" (seed: Int) {
  (conveyor, settings) = any_transfer_scene(seed)
  shadows = cells_of(entries_text(conveyor, settings))
    .filter(cells => cells[2] is "diverted" | "joined")
    .map(cells => "{cells[0]} {cells[2]} {cells[3]}{cells[4]}")
  transfers = cells_of(transfers_text(conveyor, settings))
    .filter(cells => cells[4] is "diverted" | "joined")
    .map(cells => "{cells[2]} {cells[4]} {cells[5]}")
  expect shadows.sorted() == transfers.sorted()
}
