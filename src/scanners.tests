// Tests what label scanners do to the bags' doubts.
import ./printed { JourneyRow, printed_journeys }
import ./scenes { any_transfer_scene, four_sensors, scene, with_scanners }
import ./stories { journeys_of, place_of }

// Writes each journey as its doubts, with "-" for none. Each letter of `scanners` names a sensor.
fn doubts_with(scanners: Str, events: Str) -> List<Text> {
  var conveyor = scene("{four_sensors} E,40,1", events)
  for edit sensor in conveyor.sensors { sensor.has_scanner = scanners.contains(sensor.name) }

  journeys_of(conveyor).map(journey => {
    journey.steps.map(step => Text(step.doubt?.name else "-")).join(" ")
  })
}

test "no scanner makes a bag certain after a merge, but a later doubt shows" {
  // Two bags share a shadow at B and C. The first one's shadow then grows before E.
  events = "A,0,0.7 A,1,1.5 B,10,11.2 C,20,21.2 D,30,30.7 D,31,31.5 E,39.6,40.7 E,41,41.5"
  expect doubts_with("B", events) == List.filled(2, Text("- merged merged merged merged"))
  expect doubts_with("C", events) == List.filled(2, Text("- merged merged split split"))
  expect doubts_with("D", events) == List.filled(2, Text("- merged merged split split"))
  expect doubts_with("DE", events)
    == ["- merged merged split crowded", "- merged merged split merged"]
}

test "no scanner makes a bag certain after a merge that an earlier doubt hid" {
  events = "A,0,0.3 B,10,10.7 B,11,11.5 C,20,21.2 D,30,31.2 E,40,41.2"
  expect doubts_with("", events)
    == ["- crowded crowded crowded crowded", "untracked untracked untracked untracked"]
  expect doubts_with("D", events)
    == ["- crowded crowded merged merged", "untracked untracked merged merged"]
}

test "a bag whose shadow only split is certain again at a scanner" {
  events = "A,0,1.2 B,10,10.7 B,11,11.5 C,20,20.7 C,21,21.5 D,30,30.7 D,31,31.5"
  expect doubts_with("C", events) == ["- split - - -", "split - - -"]
}

test "the back part of a shadow that splits at a scanner is in doubt" {
  expect doubts_with("B", "A,0,1.2 B,10,10.7 B,11,11.5") == ["- split split", "split split"]
}

test "a shadow of over 100 m that's first seen at a scanner is always crowded" {
  expect doubts_with("B", "B,10,110 A,100.3,101") == ["- crowded", "crowded crowded"]
  expect doubts_with("B", "B,10,110 A,100.301,101") == ["- -", "- -"]
  expect doubts_with("B", "B,10,210 A,100.3,101") == ["- crowded", "crowded crowded"]
  expect doubts_with("B", "B,10,210 A,100.301,101") == ["- crowded", "crowded crowded"]
  expect doubts_with("A", "B,10,210 A,100.3,101") == ["- crowded", "untracked untracked"]
}

fn without_doubt(row: JourneyRow) -> JourneyRow { JourneyRow { ..row, identity: "", doubt: "" } }

test "a scanner changes only doubts, from its own sensor on, and never hides a merge" (seed: Int) {
  (unscanned, settings) = any_transfer_scene(seed)
  var conveyor = with_scanners(unscanned, seed)
  before = printed_journeys(conveyor, settings)

  // One scanner is added or taken away.
  place = seed.floor_mod(conveyor.sensors.size)
  conveyor.sensors[place].has_scanner = not conveyor.sensors[place].has_scanner
  after = printed_journeys(conveyor, settings)
  expect after.map(row => without_doubt(row)) == before.map(row => without_doubt(row))

  var merged_bags = Set<Text>()
  for at, row in after {
    is_upstream = place_of(conveyor, row) < place
    is_unread = place_of(conveyor, row) == place and row.is_lost()
    if place == 0 or is_upstream or is_unread { expect row == before[at] }
    if row.outcome == "merged" { _ = merged_bags.add(row.bag) }
    if merged_bags.has(row.bag) { expect row.identity == "uncertain" }
  }
}
