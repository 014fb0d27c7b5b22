import ./cut_logs { cut_log }
import ./scenes { three_sensors, usual }
import ./section { Settings, outcomes }

test "bags that the recording cuts off aren't blamed on the section" {
  expect outcomes("B,1,1.7 A,8,8.6 B,18,18.6 A,17,17.9")
    == [:already_on_belt, :matched, :still_on_belt]
  expect outcomes("") == []
}

test "all of a long shadow has to have been due before the log ends" {
  expect outcomes("A,0,200 A,210.299,211") == [:still_on_belt, :still_on_belt]
  expect outcomes("A,0,200 A,210.3,211") == [:vanished, :still_on_belt]
}

test "wherever a faultless log is cut, and by either column, no bag vanishes or appears" (
  seed: Int,
) {
  // With this reach, no bag can be taken for another.
  log = cut_log(seed)
  expect log.entries(Settings { ..usual, reach: 0.3 }) == log.truth
}

test "wherever a faultless log is cut, no reach lets a bag be taken for another" (seed: Int) {
  log = cut_log(seed)
  expect log.entries(Settings { ..usual, reach: each(1, 5, 100) }) == log.truth
}

test "a shadow that's cut off is set aside if both its ends are beyond the other sensor's" {
  // The log runs on, so only the arrival is cut off.
  expect outcomes("A,0,0.7 B,9.699,10.399 A,50,50.7")
    == [:already_on_belt, :vanished, :still_on_belt]
  expect outcomes("A,0,0.7 B,9.7,10.399 A,50,50.7") == [:matched, :still_on_belt]
  expect outcomes("A,0,0.7 B,9.699,10.4 A,50,50.7") == [:slipped, :still_on_belt]

  // It began long before, so only the departure is.
  expect outcomes("B,0,0.7 A,50,50.7 B,59.699,60.399")
    == [:already_on_belt, :appeared, :still_on_belt]
  expect outcomes("B,0,0.7 A,50,50.7 B,59.7,60.399") == [:already_on_belt, :matched]
  expect outcomes("B,0,0.7 A,50,50.7 B,59.699,60.4") == [:already_on_belt, :slipped]
}

test "a section's first or last bag can still slip, if the log doesn't cut it off" {
  expect outcomes("C,0,0.7 A,50,50.7 B,58,58.7 C,68,68.7", three_sensors)
    == [:slipped, :already_on_belt, :matched]
}

test "a real fault in a short log isn't hidden by the bags that it cuts off" {
  totes = List.filled_by(10, n => "A,{2 * n},{2 * n}.7 B,{2 * n},{2 * n}.7").join(" ")
  expect outcomes(totes.replace(" B,12,12.7", ""))[5..9]
    == [:matched, :vanished, :matched, :matched]
  expect outcomes(totes.replace(" A,6,6.7", ""))[6..9] == [:matched, :matched, :appeared]
}
