import ./conveyor { Conveyor }
import ./journey { Doubt }
import ./plain_reports { plain_shadows }
import ./printed { JourneyRow, journeys_text, printed_journeys }
import ./scenes {
  any_transfer_scene, bunching, chaos, four_sensors, scene, sticking, three_sensors, two_sensors,
  usual, with_scanners,
}
import ./units { Meters }

// `event` is an index among the sensor's events, or none if the bag didn't arrive.
type Step { event: Int?, doubt: Doubt? }
type Journey { first_sensor: Int, steps: List<Step> }

// Returns the place of a row's sensor in the line.
fn place_of(conveyor: Conveyor, row: JourneyRow) -> Size {
  conveyor.sensors.find_where(sensor => sensor.name == row.sensor) else panic("a known sensor")
}

// Returns the index of a row's event among its sensor's, unless its bag didn't arrive.
fn event_of(conveyor: Conveyor, row: JourneyRow) -> Size? {
  if row.is_lost() { return none }

  events = conveyor.sensors[place_of(conveyor, row)].events.events()
  index = events.find_where(event => "{event.line}" == row.line) else panic("a known event")
  index
}

// Reads the journeys back from their report.
fn journeys_of(conveyor: Conveyor) -> List<Journey> {
  rows = printed_journeys(conveyor, usual)
  rows.chunks_by(row => row.bag).map(own_rows => {
    first_sensor = place_of(conveyor, own_rows[0])
    steps = List.filled_by(own_rows.size, at => {
      row = own_rows[at]
      expect place_of(conveyor, row) == first_sensor + at
      expect (row.identity == "certain") == row.doubt.is_empty()
      Step { event: event_of(conveyor, row), doubt: Doubt.from_name(row.doubt) }
    })

    Journey { first_sensor, steps }
  })
}

// Writes each journey as its steps. "B1" is sensor B's event 1, and "?" marks a doubt.
fn stories(events: Str) -> List<Text> {
  conveyor = scene(four_sensors, events)
  journeys_of(conveyor).map(journey => {
    var words = List<Text>()
    for at, step in journey.steps {
      name = conveyor.sensors[journey.first_sensor + at].name
      word = if step.event is some(event) { "{name}{event}" } else { "lost" }
      words.push(if step.doubt is none { word } else { "{word}?" })
    }

    words.join(" ")
  })
}

test "a bag that slips stays certain if its shadow is still where it was due" {
  expect stories("A,0,0.7 B,11,11.7 C,21,21.7 D,31,31.7") == ["A0 B0 C0 D0"]
}

test "bags that merged stay uncertain after they part" {
  events = "A,0,0.7 A,1,1.5 B,10,11.2 C,20,20.7 C,21,21.5 D,30,30.7 D,31,31.5"
  expect stories(events) == ["A0 B0? C0? D0?", "A1 B0? C1? D1?"]
}

test "a bag is uncertain if another may be riding beside it" {
  // The long bag slips back to where the short one was due, and only one shadow arrives.
  onward = "C,20.8,21.7 D,30.8,31.7"
  expect stories("A,0,0.9 A,1.2,1.7 B,10.8,11.7 {onward}") == ["A0 B0? C0? D0?", "A1 lost?"]

  // These two are within the tolerance of it, on either side, and then just outside it.
  expect stories("A,0,0.5 A,0.8,1.7 B,10.8,11.7 {onward}") == ["A0 lost?", "A1 B0? C0? D0?"]
  expect stories("A,0.8,1.7 A,2,2.5 B,10.8,11.7 {onward}") == ["A0 B0? C0? D0?", "A1 lost?"]
  expect stories("A,0,0.499 A,0.8,1.7 B,10.8,11.7 {onward}") == ["A0 lost", "A1 B0 C0 D0"]
  expect stories("A,0.8,1.7 A,2.001,2.5 B,10.8,11.7 {onward}") == ["A0 B0 C0 D0", "A1 lost"]
}

fn rows_text(sensors: Str, events: Str, transfers: Str? = none) -> Text {
  journeys_text(scene(sensors, events, transfers: transfers), usual).lines()[1..].join("\n")
}

test "the third bag of a merge is in doubt, since it may be in the shadow" {
  events = "A,1,1.7 A,1.8,2.5 A,2.6,3.3 B,11,13.1 A,40,40.7 B,50,50.7"
  expect rows_text(two_sensors, events) == """
    1,A,entered,2,1.000,1.700,certain,
    1,B,merged,5,11.000,13.100,uncertain,merged
    2,A,entered,3,1.800,2.500,certain,
    2,B,merged,5,11.000,13.100,uncertain,merged
    3,A,entered,4,2.600,3.300,certain,
    3,B,vanished,,,,uncertain,crowded
    4,A,entered,6,40.000,40.700,certain,
    4,B,matched,7,50.000,50.700,certain,
    """
}

test "three long bags whose shadow matches none of them are in doubt" {
  events = "A,0,0.7 B,10,10.7 A,21,22.2 A,22.3,23.5 A,23.6,24.8 B,31,34.6 A,60,60.7 B,70,70.7"
  expect rows_text(two_sensors, events) == """
    1,A,entered,2,0.000,0.700,certain,
    1,B,matched,3,10.000,10.700,certain,
    2,A,entered,4,21.000,22.200,certain,
    2,B,vanished,,,,uncertain,crowded
    3,A,entered,5,22.300,23.500,certain,
    3,B,vanished,,,,uncertain,crowded
    4,A,entered,6,23.600,24.800,certain,
    4,B,vanished,,,,uncertain,crowded
    5,A,entered,8,60.000,60.700,certain,
    5,B,matched,9,70.000,70.700,certain,
    6,B,appeared,7,31.000,34.600,uncertain,untracked
    """
}

test "a bag that touches another on a section too short for a merge is in doubt" {
  events = "A,1,1.9 A,2.2,3.1 B,3,4.8 A,40,40.7 B,42,42.7"
  expect rows_text("A,0,1 B,2,1", events) == """
    1,A,entered,2,1.000,1.900,certain,
    1,B,matched,4,3.000,4.800,uncertain,crowded
    2,A,entered,3,2.200,3.100,certain,
    2,B,vanished,,,,uncertain,crowded
    3,A,entered,5,40.000,40.700,certain,
    3,B,matched,6,42.000,42.700,certain,
    """
}

test "a lost bag is in doubt if a shadow is within the tolerance, ahead or behind" {
  events = "A,1,2 A,2.3,3.1 B,11,12 A,21,22 A,22.301,23.101 B,31,32 "
    + "A,41,41.8 A,42.1,43.1 B,52.1,53.1 A,61,61.8 A,62.101,63.101 B,72.101,73.101"
  expect rows_text(two_sensors, events) == """
    1,A,entered,2,1.000,2.000,certain,
    1,B,matched,4,11.000,12.000,uncertain,crowded
    2,A,entered,3,2.300,3.100,certain,
    2,B,vanished,,,,uncertain,crowded
    3,A,entered,5,21.000,22.000,certain,
    3,B,matched,7,31.000,32.000,certain,
    4,A,entered,6,22.301,23.101,certain,
    4,B,vanished,,,,certain,
    5,A,entered,8,41.000,41.800,certain,
    5,B,vanished,,,,uncertain,crowded
    6,A,entered,9,42.100,43.100,certain,
    6,B,matched,10,52.100,53.100,uncertain,crowded
    7,A,entered,11,61.000,61.800,certain,
    7,B,vanished,,,,certain,
    8,A,entered,12,62.101,63.101,certain,
    8,B,matched,13,72.101,73.101,certain,
    """
}

test "a bag that's still on the belt can be crowded, and a lost bag keeps an earlier doubt" {
  events = "A,0,0.7 B,10,10.7 C,20,20.7 A,21,22 B,31,32 B,32.2,33 "
    + "C,41,42 A,60,61 A,61.2,62 B,70,71 B,71.2,72 C,80,81"
  expect rows_text(three_sensors, events) == """
    1,A,entered,2,0.000,0.700,certain,
    1,B,matched,3,10.000,10.700,certain,
    1,C,matched,4,20.000,20.700,certain,
    2,A,entered,5,21.000,22.000,certain,
    2,B,matched,6,31.000,32.000,certain,
    2,C,matched,8,41.000,42.000,uncertain,crowded
    3,A,entered,9,60.000,61.000,certain,
    3,B,matched,11,70.000,71.000,certain,
    3,C,matched,13,80.000,81.000,uncertain,crowded
    4,A,entered,10,61.200,62.000,certain,
    4,B,matched,12,71.200,72.000,certain,
    4,C,still_on_belt,,,,uncertain,crowded
    5,B,appeared,7,32.200,33.000,uncertain,untracked
    5,C,vanished,,,,uncertain,untracked
    """
}

test "all of a long shadow, at either sensor, counts in crowding a lost bag" {
  // B's beam is stuck for 200 m of belt. The bags are due 150 m into that, and 0.301 m after it.
  expect stories("B,10,210 A,150,150.7 A,200.301,201")[..2] == ["A0 lost?", "A1 lost"]

  // A's is, and a shadow comes 150 m after the front was due, or 0.301 m after the tail was.
  expect stories("A,0,200 B,160,160.7")[0] == "A0 lost?"
  expect stories("A,0,200 B,210.301,211")[0] == "A0 lost"
}

test "a joined bag is certain, unless a bag that didn't arrive was due there" {
  // The second bag is diverted, and a much longer one is fed into its place.
  events = "A,0,0.7 B,10,10.7 B,20,20.6 A,20,20.4 B,30,32.5"
  expect rows_text(two_sensors, events, "feed,5,15.3 divert,2,22.2 feed,5,26") == """
    1,A,entered,2,0.000,0.700,certain,
    1,B,matched,3,10.000,10.700,certain,
    2,A,entered,5,20.000,20.400,certain,
    2,B,diverted,,,,uncertain,crowded
    3,B,joined,4,20.000,20.600,certain,
    4,B,joined,6,30.000,32.500,uncertain,crowded
    """
}

test "all of a joined shadow counts, and one of over 100 m is always crowded" {
  expect rows_text(two_sensors, "B,10,110 A,100.3,101", "feed,5,5").ends_with(",crowded")
  expect rows_text(two_sensors, "B,10,110 A,100.301,101", "feed,5,5").ends_with(",certain,")
  expect rows_text(two_sensors, "B,10,210 A,100.301,101", "feed,5,5").ends_with(",crowded")
  expect rows_text(two_sensors, "B,10,110.001", "feed,5,5").ends_with(",crowded")
}

test "a missed transfer disturbs the bags that it was aimed at, unless they have another doubt" {
  events = "A,0,0.7 A,0.9,1.5 A,10,10.5 A,10.7,11.7 A,30,30.8 B,10,11.3 B,20,20.5 B,20.7,21.7 "
    + "B,40,40.8 C,30.7,31.7 C,40,40.6 C,50,50.8"
  transfers = "divert,14,14.6 divert,14,24.25 feed,16,36.2 feed,17,37.3 feed,16,46.4"
  expect rows_text(three_sensors, events, transfers) == """
    1,A,entered,2,0.000,0.700,certain,
    1,B,merged,7,10.000,11.300,uncertain,merged
    1,C,diverted,,,,uncertain,merged
    2,A,entered,3,0.900,1.500,certain,
    2,B,merged,7,10.000,11.300,uncertain,merged
    2,C,diverted,,,,uncertain,merged
    3,A,entered,4,10.000,10.500,certain,
    3,B,matched,8,20.000,20.500,certain,
    3,C,diverted,,,,uncertain,crowded
    4,A,entered,5,10.700,11.700,certain,
    4,B,matched,9,20.700,21.700,certain,
    4,C,matched,11,30.700,31.700,uncertain,crowded
    5,A,entered,6,30.000,30.800,certain,
    5,B,matched,10,40.000,40.800,certain,
    5,C,matched,13,50.000,50.800,uncertain,disturbed
    6,C,joined,12,40.000,40.600,uncertain,disturbed
    """
}

// What can become of the first bag, and its row at B.
table Fate | events: Str                   | row: Str {
  lost     | "A,0,0.7"                     | "1,B,diverted,,,,uncertain,disturbed"
  slipped  | "A,0,0.7 B,11,11.7"           | "1,B,slipped,3,11.000,11.700,uncertain,disturbed"
  resized  | "A,0,0.7 B,10,11.1"           | "1,B,matched,3,10.000,11.100,uncertain,crowded"
  merged   | "A,0,0.7 A,1,1.5 B,10,11.2"   | "1,B,merged,4,10.000,11.200,uncertain,merged"
  split    | "A,0,1.2 B,10,10.7 B,11,11.5" | "1,B,split,3,10.000,10.700,uncertain,split"
}

test "a bag that two diverts were aimed at is in doubt, whatever becomes of it" {
  fate = each(Fate.all)
  expect rows_text(two_sensors, fate.events, "divert,4,4.3 divert,5,5.3").lines()[1] == fate.row
}

test "on a line that loses no bag, none is certain to have gone" (seed: Int) {
  line = bunching(seed, 200)
  for conveyor in [line, with_scanners(line, seed)] {
    rows = printed_journeys(conveyor, usual)
    expect rows.filter(row => row.is_lost() and row.identity == "certain") == []
  }
}

test "a shadow that grows or shrinks may have gained or lost a bag" {
  expect stories("A,0,0.7 B,10,11 C,20,21.301 D,30,31.3") == ["A0 B0 C0? D0?"]
  expect stories("A,0,1.2 B,10,10.7 C,20,20.7 D,30,30.7") == ["A0 B0? C0? D0?"]
}

test "a missed bag doesn't come back as certain" {
  expect stories("A,0,0.7 C,20,20.7 D,30,30.7") == ["A0 lost", "C0? D0?"]
}

test "a shadow that splits was two bags, and one that vanishes loses both" {
  expect stories("A,0,1.2 B,10,10.7 B,11,11.5 C,20,21.2") == ["A0 B0? C0? lost?", "B1? C0? lost?"]
}

test "three bags in a shadow are parted by their lengths" {
  merges = "A,0,0.5 A,0.6,1.3 A,1.7,2.6 B,10,11.2 B,11.7,12.6 C,20,22.1"
  expect stories("{merges} D,30,30.5 D,31,32.6")
    == ["A0 B0? C0? D0?", "A1 B0? C0? D1?", "A2 B1 C0? D1?"]
  expect stories("{merges} D,30,31.2 D,31.5,32.4")
    == ["A0 B0? C0? D0?", "A1 B0? C0? D0?", "A2 B1 C0? D1?"]
}

test "journeys cover every shadow, go forward in time, and doubt every shared shadow" (seed: Int) {
  conveyor = chaos(seed)
  sensors = conveyor.sensors
  journeys = journeys_of(conveyor)
  var doubts_by_event = sensors.map(sensor => List.filled(sensor.events.size, List<Bool>()))
  for journey in journeys {
    last = journey.steps[journey.steps.size - 1]
    expect last.event is none or journey.first_sensor + journey.steps.size == sensors.size
    for at, step in journey.steps {
      place = journey.first_sensor + at
      index = step.event else continue
      doubts_by_event[place][index].push(step.doubt is not none)
      if journey.first_sensor > 0 { expect step.doubt is not none }
      if at == 0 { continue }

      left = sensors[place - 1].events.event(
        journey.steps[at - 1].event else panic("a lost bag went on")
      )
      distance = sensors[place].position - sensors[place - 1].position
      is_long = sensors[place - 1].length_of(left) * 2 > distance
      expect sensors[place].events.event(index).blocked
        > if is_long { left.blocked } else { left.cleared }
    }
  }

  for events in doubts_by_event {
    for doubts in events {
      expect doubts.size == 1 or (doubts.size > 1 and not doubts.has(false))
    }
  }
}

// Writes each journey as its doubts, with "-" for none. Each letter of `scanners` names a sensor.
fn doubts_with(scanners: Str, events: Str) -> List<Text> {
  var conveyor = scene("{four_sensors} E,40,1", events)
  for edit sensor in conveyor.sensors { sensor.has_scanner = scanners.contains(sensor.name) }

  journeys_of(conveyor).map(journey => {
    journey.steps.map(step => Text(step.doubt?.name else "-")).join(" ")
  })
}

test "no scanner makes a bag certain after a merge, but a later doubt shows" {
  // Two bags share a shadow at B and C. The first one's shadow then grows before E.
  events = "A,0,0.7 A,1,1.5 B,10,11.2 C,20,21.2 D,30,30.7 D,31,31.5 E,39.6,40.7 E,41,41.5"
  expect doubts_with("B", events) == List.filled(2, Text("- merged merged merged merged"))
  expect doubts_with("C", events) == List.filled(2, Text("- merged merged split split"))
  expect doubts_with("D", events) == List.filled(2, Text("- merged merged split split"))
  expect doubts_with("DE", events)
    == ["- merged merged split crowded", "- merged merged split merged"]
}

test "no scanner makes a bag certain after a merge that an earlier doubt hid" {
  events = "A,0,0.3 B,10,10.7 B,11,11.5 C,20,21.2 D,30,31.2 E,40,41.2"
  expect doubts_with("", events)
    == ["- crowded crowded crowded crowded", "untracked untracked untracked untracked"]
  expect doubts_with("D", events)
    == ["- crowded crowded merged merged", "untracked untracked merged merged"]
}

test "a bag whose shadow only split is certain again at a scanner" {
  events = "A,0,1.2 B,10,10.7 B,11,11.5 C,20,20.7 C,21,21.5 D,30,30.7 D,31,31.5"
  expect doubts_with("C", events) == ["- split - - -", "split - - -"]
}

test "the back part of a shadow that splits at a scanner is in doubt" {
  expect doubts_with("B", "A,0,1.2 B,10,10.7 B,11,11.5") == ["- split split", "split split"]
}

test "a shadow of over 100 m that's first seen at a scanner is always crowded" {
  expect doubts_with("B", "B,10,110 A,100.3,101") == ["- crowded", "crowded crowded"]
  expect doubts_with("B", "B,10,110 A,100.301,101") == ["- -", "- -"]
  expect doubts_with("B", "B,10,210 A,100.3,101") == ["- crowded", "crowded crowded"]
  expect doubts_with("B", "B,10,210 A,100.301,101") == ["- crowded", "crowded crowded"]
  expect doubts_with("A", "B,10,210 A,100.3,101") == ["- crowded", "untracked untracked"]
}

fn without_doubt(row: JourneyRow) -> JourneyRow { JourneyRow { ..row, identity: "", doubt: "" } }

test "a scanner changes only doubts, from its own sensor on, and never hides a merge" (seed: Int) {
  (unscanned, settings) = any_transfer_scene(seed)
  var conveyor = with_scanners(unscanned, seed)
  before = printed_journeys(conveyor, settings)

  // One scanner is added or taken away.
  place = seed.floor_mod(conveyor.sensors.size)
  conveyor.sensors[place].has_scanner = not conveyor.sensors[place].has_scanner
  after = printed_journeys(conveyor, settings)
  expect after.map(row => without_doubt(row)) == before.map(row => without_doubt(row))

  var merged_bags = Set<Text>()
  for at, row in after {
    is_upstream = place_of(conveyor, row) < place
    is_unread = place_of(conveyor, row) == place and row.is_lost()
    if place == 0 or is_upstream or is_unread { expect row == before[at] }
    if row.outcome == "merged" { _ = merged_bags.add(row.bag) }
    if merged_bags.has(row.bag) { expect row.identity == "uncertain" }
  }
}

test "no bag is certain in a shadow that isn't where it was due, and no other strays" (seed: Int) {
  (unscanned, settings) = any_transfer_scene(seed)
  conveyor = with_scanners(unscanned, seed)
  rows = printed_journeys(conveyor, settings)
  for at, row in rows {
    if row.outcome is not "matched" | "slipped" { continue }

    place = place_of(conveyor, rows[at - 1])
    departure = event_of(conveyor, rows[at - 1]) else panic("a lost bag went on")
    (from, to) = (conveyor.sensors[place], conveyor.sensors[place + 1])
    front = Meters.units(plain_shadows(from, to)[departure].position)
    tail = front + from.length_of(from.events.event(departure))
    seen = to.events.event(event_of(conveyor, row) else panic("a paired bag was lost"))
    distance = max(to.belt.traveled(seen.blocked) - tail, front - to.belt.traveled(seen.cleared))
    if distance > settings.tolerance {
      expect row.identity == "uncertain"
    } else if row.doubt == "strayed" {
      expect rows[at - 1].doubt == "strayed" and not to.has_scanner
    }
  }
}

test "no bag is certain as it arrives in a shadow of over 100 m" (seed: Int) {
  conveyor = with_scanners(if seed % 4 == 0 { bunching(seed, 200) } else { sticking(seed) }, seed)
  for row in printed_journeys(conveyor, usual) {
    if row.outcome == "entered" {
      expect row.identity == "certain"
      continue
    }

    sensor = conveyor.sensors[place_of(conveyor, row)]
    arrival = event_of(conveyor, row) else continue
    if sensor.length_of(sensor.events.event(arrival)) > 100 { expect row.identity == "uncertain" }
  }
}
