import ./plain_reports { plain_entries }
import ./printed { EntryRow, entries_text, printed_entries, printed_transfers }
import ./scenes { any_scene, any_transfer_scene }

test "the entries are the plain ones" (seed: Int) {
  (conveyor, settings) = any_scene(seed)
  expect entries_text(conveyor, settings) == plain_entries(conveyor, settings)
}

test "the entries are the plain ones when there are transfers" (seed: Int) {
  (conveyor, settings) = any_transfer_scene(seed)
  expect entries_text(conveyor, settings) == plain_entries(conveyor, settings)
}

test "transfers change nothing but the outcomes of unmatched entries" (seed: Int) {
  var (conveyor, settings) = any_transfer_scene(seed)
  after = printed_entries(conveyor, settings)
  conveyor.transfers = none
  before = printed_entries(conveyor, settings)
  expect after.size == before.size
  for at, row in before {
    expect EntryRow { ..after[at], outcome: row.outcome } == row
    expect after[at].outcome == row.outcome
      or (after[at].outcome == "diverted" and row.to_lines.is_empty())
      or (after[at].outcome == "joined" and row.from_lines.is_empty())
  }
}

test "each diverted or joined shadow has a transfer of its own" (seed: Int) {
  (conveyor, settings) = any_transfer_scene(seed)
  shadows = printed_entries(conveyor, settings)
    .filter(row => row.outcome is "diverted" | "joined")
    .map(row => "{row.from} {row.outcome} {row.from_lines}{row.to_lines}")
  transfers = printed_transfers(conveyor, settings)
    .filter(row => row.outcome is "diverted" | "joined")
    .map(row => "{row.from} {row.outcome} {row.event_line}")
  expect shadows.sorted() == transfers.sorted()
}
