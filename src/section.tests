import ./printed { printed_entries }
import ./scenes { queuing, scene, two_sensors, usual }

pub fn outcomes(events: Str, sensors: Str = two_sensors, speeds: Str = "") -> List<Outcome> {
  printed_entries(scene(sensors, events, speeds), usual)
    .map(row => Outcome.from_name(row.outcome) else panic("an entry has an outcome"))
}

test "a bag has slipped if it's beyond the tolerance, either way" {
  expect outcomes("A,0,0.7 B,10.3,11") == [:matched]
  expect outcomes("A,0,0.7 B,10.301,11") == [:slipped]
  expect outcomes("A,0,0.7 B,9.699,10.4") == [:slipped]
  expect printed_entries(scene(two_sensors, "A,0,0.7 B,12,12.7"), usual)[0].lag == "2.000"
}

test "two bags merge, and one shadow splits" {
  expect outcomes("A,0,0.7 A,1,1.5 B,10.3,11.5") == [:merged]
  expect outcomes("A,0,1.2 B,10,10.7 B,11,11.5") == [:split]
}

test "a bag that vanishes isn't taken for a merge with its neighbor" {
  expect outcomes("A,0,0.7 A,1,1.5 A,3,3.9 B,10,10.7 B,13,13.9") == [:matched, :vanished, :matched]
  expect outcomes("A,0,0.7 B,10,10.7 B,11,11.5") == [:matched, :appeared]
}

test "a logged stop isn't a slip, even with a bag in the beam" {
  expect outcomes("A,0,0.7 A,2,2.5 B,10,70.7 B,72,72.5", speeds: "B,10.2,0 B,70.2,1")
    == [:matched, :matched]
}

test "a bag that waits in the first beam isn't late, though the next belt runs on" {
  expect outcomes("A,0,60.7 B,70,70.7", speeds: "A,0.2,0 A,60.2,1") == [:matched]

  // Both belts stop, and the first restarts two seconds after the second.
  expect outcomes("A,0,62.7 B,72,72.7", speeds: "A,0.2,0 A,62.2,1 B,0.2,0 B,60.2,1") == [:matched]

  // The first belt only creeps for a while.
  expect outcomes("A,0,4.3 B,13.6,14.3", speeds: "A,0.1,0.1 A,4.1,1") == [:matched]
}

test "a bag hasn't waited if the next belt pulls it off a stopped one" {
  expect outcomes("A,0,1.1 B,10,11.1", speeds: "A,0.7,0 A,5,1") == [:matched]
}

test "however its belts queue, a line where nothing goes wrong has only exact matches" (seed: Int) {
  entries = printed_entries(queuing(seed, 12), usual)
  expect entries.map(row => "{row.outcome} {row.lag} {row.cost}")
    == List.filled(3 * 12, Text("matched 0.000 0"))
}

test "a faster belt shortens the shadows, and a slower one pushes bags together" {
  expect outcomes("A,0,0.8 A,1,1.6 B,5,5.4 B,6,6.3", "A,0,1 B,10,2") == [:matched, :matched]
  expect outcomes("A,0,0.4 A,0.6,0.9 B,10,11.4", "A,0,2 B,10,1") == [:merged]
}

test "lengths and gaps line up a row of bags that an unlogged stop delayed" {
  // Each bag arrives just where the one behind it was due.
  departures = "A,0,0.5 A,2,3 A,4,4.6 A,6,7.2 A,8,8.4"
  arrivals = "B,12,12.5 B,14,15 B,16,16.6 B,18,19.2 B,20,20.4"
  expect outcomes("{departures} {arrivals}") == List.filled(5, Outcome.slipped)
}

test "a bag can't arrive while it's still leaving, unless it's long enough to block both beams" {
  expect outcomes("A,0,0.7 B,0.7,1.4", "A,0,1 B,2,1") == [:already_on_belt, :still_on_belt]
  expect outcomes("A,0,1.8 B,1,2.8", "A,0,1 B,1,1") == [:matched]
  expect outcomes("A,1,2.8 B,1,2.8", "A,0,1 B,1,1") == [:already_on_belt, :still_on_belt]
}

test "a beam that's stuck for years doesn't disturb the bags after it" {
  expect outcomes("A,0,9000000000 A,9000000005,9000000006 B,9000000015,9000000016")
    == [:vanished, :matched]
}
