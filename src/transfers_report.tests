import ./plain_reports { plain_transfers }
import ./printed { printed_transfers, transfers_text }
import ./scenes { any_transfer_scene, scene, three_sensors, two_sensors, usual }

test "the transfers are judged as the plain version judges them" (seed: Int) {
  (conveyor, settings) = any_transfer_scene(seed)
  expect transfers_text(conveyor, settings) == plain_transfers(conveyor, settings)
}

fn rows(events: Str, transfers: Str, sensors: Str = two_sensors, speeds: Str = "") -> Text {
  transfers_text(scene(sensors, events, speeds, transfers), usual).lines()[1..].join("\n")
}

test "only the earliest transfer at a shadow accounts for it, by time and then by line" {
  events = "A,0,0.7 A,10,10.6 A,20,20.6 A,30,30.6 A,31,31.6 A,40,40.6 A,41,41.6 A,50,50.6 "
    + "A,60,60.6 A,70,70.7 B,10,10.7 B,80,80.7"
  transfers = "divert,4,14.9 divert,4,24.901 divert,4,34.8 divert,4,44.801 divert,6,56.3 "
    + "divert,4,54.3 divert,4,54.3 divert,0.1,60"
  expect rows(events, transfers) == """
    2,divert,A,B,diverted,3
    3,divert,A,B,missed,
    4,divert,A,B,diverted,5
    5,divert,A,B,diverted,8
    6,divert,A,B,missed,9
    7,divert,A,B,diverted,9
    8,divert,A,B,missed,9
    9,divert,A,B,missed,
    """
}

test "a transfer accounts for a bag that the log cuts off, and is unseen if its shadow is" {
  events = "A,100,100.7 B,101,101.3 B,105,105.35 A,110,110.8 A,135,135.7 B,140,140.35 B,147,147.3 "
    + "A,160,160.6 B,165,165.3 A,166,166.5"
  transfers =
    "feed,5,98.6 divert,4,50 divert,4,132.2 feed,5,144.6 feed,5,152 divert,1,166.6 feed,5,170"
  expect rows(events, transfers, "A,0,1 B,10,2", "B,111,0 B,131,2") == """
    2,feed,A,B,joined,3
    3,divert,A,B,unseen,
    4,divert,A,B,diverted,5
    5,feed,A,B,joined,8
    6,feed,A,B,missed,
    7,divert,A,B,diverted,11
    8,feed,A,B,unseen,
    """
}

test "either kind is unseen just where a bag would be cut off, at either end" {
  // The log runs from 100 s to 200 s, and each of its bags is in the other section.
  (events, kind) = ("C,99,100 C,200,201", each("divert", "feed"))
  transfers = ["104.299", "104.3", "193.7", "193.701"].map(time => "{kind},4,{time}").join(" ")
  conveyor = scene(three_sensors, events, transfers: transfers)
  expect printed_transfers(conveyor, usual).map(row => row.outcome)
    == ["unseen", "missed", "missed", "unseen"]
}

test "with no events, every transfer is unseen" {
  expect rows("", "feed,9.999,0 divert,0.001,10000000000", "A,0,0 B,10,{each(0, 100)}")
    == "2,feed,A,B,unseen,\n3,divert,A,B,unseen,"
}

test "a bag that's fed into a diverted one's gap is matched with it, and both are missed" {
  expect rows("A,0,0.7 B,10,10.7", "divert,3,3.3 feed,6,6.3")
    == "2,divert,A,B,missed,2\n3,feed,A,B,missed,3"
}
