import ./printed { printed_journeys }
import ./scenes { bunching, sticking, three_sensors, two_sensors, usual, with_scanners }
import ./stories { event_of, place_of, rows_text, stories }

test "a bag is uncertain if another may be riding beside it" {
  // The long bag slips back to where the short one was due, and only one shadow arrives.
  onward = "C,20.8,21.7 D,30.8,31.7"
  expect stories("A,0,0.9 A,1.2,1.7 B,10.8,11.7 {onward}") == ["A0 B0? C0? D0?", "A1 lost?"]

  // These two are within the tolerance of it, on either side, and then just outside it.
  expect stories("A,0,0.5 A,0.8,1.7 B,10.8,11.7 {onward}") == ["A0 lost?", "A1 B0? C0? D0?"]
  expect stories("A,0.8,1.7 A,2,2.5 B,10.8,11.7 {onward}") == ["A0 B0? C0? D0?", "A1 lost?"]
  expect stories("A,0,0.499 A,0.8,1.7 B,10.8,11.7 {onward}") == ["A0 lost", "A1 B0 C0 D0"]
  expect stories("A,0.8,1.7 A,2.001,2.5 B,10.8,11.7 {onward}") == ["A0 B0 C0 D0", "A1 lost"]
}

test "the third bag of a merge is in doubt, since it may be in the shadow" {
  events = "A,1,1.7 A,1.8,2.5 A,2.6,3.3 B,11,13.1 A,40,40.7 B,50,50.7"
  expect rows_text(two_sensors, events) == """
    1,A,entered,2,1.000,1.700,certain,
    1,B,merged,5,11.000,13.100,uncertain,merged
    2,A,entered,3,1.800,2.500,certain,
    2,B,merged,5,11.000,13.100,uncertain,merged
    3,A,entered,4,2.600,3.300,certain,
    3,B,vanished,,,,uncertain,crowded
    4,A,entered,6,40.000,40.700,certain,
    4,B,matched,7,50.000,50.700,certain,
    """
}

test "three long bags whose shadow matches none of them are in doubt" {
  events = "A,0,0.7 B,10,10.7 A,21,22.2 A,22.3,23.5 A,23.6,24.8 B,31,34.6 A,60,60.7 B,70,70.7"
  expect rows_text(two_sensors, events) == """
    1,A,entered,2,0.000,0.700,certain,
    1,B,matched,3,10.000,10.700,certain,
    2,A,entered,4,21.000,22.200,certain,
    2,B,vanished,,,,uncertain,crowded
    3,A,entered,5,22.300,23.500,certain,
    3,B,vanished,,,,uncertain,crowded
    4,A,entered,6,23.600,24.800,certain,
    4,B,vanished,,,,uncertain,crowded
    5,A,entered,8,60.000,60.700,certain,
    5,B,matched,9,70.000,70.700,certain,
    6,B,appeared,7,31.000,34.600,uncertain,untracked
    """
}

test "a bag that touches another on a section too short for a merge is in doubt" {
  events = "A,1,1.9 A,2.2,3.1 B,3,4.8 A,40,40.7 B,42,42.7"
  expect rows_text("A,0,1 B,2,1", events) == """
    1,A,entered,2,1.000,1.900,certain,
    1,B,matched,4,3.000,4.800,uncertain,crowded
    2,A,entered,3,2.200,3.100,certain,
    2,B,vanished,,,,uncertain,crowded
    3,A,entered,5,40.000,40.700,certain,
    3,B,matched,6,42.000,42.700,certain,
    """
}

test "a lost bag is in doubt if a shadow is within the tolerance, ahead or behind" {
  events = "A,1,2 A,2.3,3.1 B,11,12 A,21,22 A,22.301,23.101 B,31,32 "
    + "A,41,41.8 A,42.1,43.1 B,52.1,53.1 A,61,61.8 A,62.101,63.101 B,72.101,73.101"
  expect rows_text(two_sensors, events) == """
    1,A,entered,2,1.000,2.000,certain,
    1,B,matched,4,11.000,12.000,uncertain,crowded
    2,A,entered,3,2.300,3.100,certain,
    2,B,vanished,,,,uncertain,crowded
    3,A,entered,5,21.000,22.000,certain,
    3,B,matched,7,31.000,32.000,certain,
    4,A,entered,6,22.301,23.101,certain,
    4,B,vanished,,,,certain,
    5,A,entered,8,41.000,41.800,certain,
    5,B,vanished,,,,uncertain,crowded
    6,A,entered,9,42.100,43.100,certain,
    6,B,matched,10,52.100,53.100,uncertain,crowded
    7,A,entered,11,61.000,61.800,certain,
    7,B,vanished,,,,certain,
    8,A,entered,12,62.101,63.101,certain,
    8,B,matched,13,72.101,73.101,certain,
    """
}

test "a bag that's still on the belt can be crowded, and a lost bag keeps an earlier doubt" {
  events = "A,0,0.7 B,10,10.7 C,20,20.7 A,21,22 B,31,32 B,32.2,33 "
    + "C,41,42 A,60,61 A,61.2,62 B,70,71 B,71.2,72 C,80,81"
  expect rows_text(three_sensors, events) == """
    1,A,entered,2,0.000,0.700,certain,
    1,B,matched,3,10.000,10.700,certain,
    1,C,matched,4,20.000,20.700,certain,
    2,A,entered,5,21.000,22.000,certain,
    2,B,matched,6,31.000,32.000,certain,
    2,C,matched,8,41.000,42.000,uncertain,crowded
    3,A,entered,9,60.000,61.000,certain,
    3,B,matched,11,70.000,71.000,certain,
    3,C,matched,13,80.000,81.000,uncertain,crowded
    4,A,entered,10,61.200,62.000,certain,
    4,B,matched,12,71.200,72.000,certain,
    4,C,still_on_belt,,,,uncertain,crowded
    5,B,appeared,7,32.200,33.000,uncertain,untracked
    5,C,vanished,,,,uncertain,untracked
    """
}

test "all of a long shadow, at either sensor, counts in crowding a lost bag" {
  // B's beam is stuck for 200 m of belt. The bags are due 150 m into that, and 0.301 m after it.
  expect stories("B,10,210 A,150,150.7 A,200.301,201")[..2] == ["A0 lost?", "A1 lost"]

  // A's is, and a shadow comes 150 m after the front was due, or 0.301 m after the tail was.
  expect stories("A,0,200 B,160,160.7")[0] == "A0 lost?"
  expect stories("A,0,200 B,210.301,211")[0] == "A0 lost"
}

test "on a line that loses no bag, none is certain to have gone" (seed: Int) {
  line = bunching(seed, 200)
  for conveyor in [line, with_scanners(line, seed)] {
    rows = printed_journeys(conveyor, usual)
    expect rows.filter(row => row.is_lost() and row.identity == "certain") == []
  }
}

test "a joined bag is certain, unless a bag that didn't arrive was due there" {
  // The second bag is diverted, and a much longer one is fed into its place.
  events = "A,0,0.7 B,10,10.7 B,20,20.6 A,20,20.4 B,30,32.5"
  expect rows_text(two_sensors, events, "feed,5,15.3 divert,2,22.2 feed,5,26") == """
    1,A,entered,2,0.000,0.700,certain,
    1,B,matched,3,10.000,10.700,certain,
    2,A,entered,5,20.000,20.400,certain,
    2,B,diverted,,,,uncertain,crowded
    3,B,joined,4,20.000,20.600,certain,
    4,B,joined,6,30.000,32.500,uncertain,crowded
    """
}

test "all of a joined shadow counts, and one of over 100 m is always crowded" {
  expect rows_text(two_sensors, "B,10,110 A,100.3,101", "feed,5,5").ends_with(",crowded")
  expect rows_text(two_sensors, "B,10,110 A,100.301,101", "feed,5,5").ends_with(",certain,")
  expect rows_text(two_sensors, "B,10,210 A,100.301,101", "feed,5,5").ends_with(",crowded")
  expect rows_text(two_sensors, "B,10,110.001", "feed,5,5").ends_with(",crowded")
}

test "a shadow that grows or shrinks may have gained or lost a bag" {
  expect stories("A,0,0.7 B,10,11 C,20,21.301 D,30,31.3") == ["A0 B0 C0? D0?"]
  expect stories("A,0,1.2 B,10,10.7 C,20,20.7 D,30,30.7") == ["A0 B0? C0? D0?"]
}

test "no bag is certain as it arrives in a shadow of over 100 m" (seed: Int) {
  conveyor = with_scanners(if seed % 4 == 0 { bunching(seed, 200) } else { sticking(seed) }, seed)
  for row in printed_journeys(conveyor, usual) {
    if row.outcome == "entered" {
      expect row.identity == "certain"
      continue
    }

    sensor = conveyor.sensors[place_of(conveyor, row)]
    arrival = event_of(conveyor, row) else continue
    if sensor.length_of(sensor.events.event(arrival)) > 100 { expect row.identity == "uncertain" }
  }
}
