// Tests how bags are followed through merges, splits, slips and missed transfers.
import ./plain_reports { plain_shadows }
import ./printed { printed_journeys }
import ./scenes { any_transfer_scene, chaos, three_sensors, two_sensors, with_scanners }
import ./stories { event_of, journeys_of, place_of, rows_text, stories }
import ./units { Meters }

test "journeys cover every shadow, go forward in time, and doubt every shared shadow" (seed: Int) {
  conveyor = chaos(seed)
  sensors = conveyor.sensors
  journeys = journeys_of(conveyor)
  var doubts_by_event = sensors.map(sensor => List.filled(sensor.events.size, List<Bool>()))
  for journey in journeys {
    last = journey.steps[journey.steps.size - 1]
    expect last.event is none or journey.first_sensor + journey.steps.size == sensors.size
    for at, step in journey.steps {
      place = journey.first_sensor + at
      index = step.event else continue
      doubts_by_event[place][index].push(step.doubt is not none)
      if journey.first_sensor > 0 { expect step.doubt is not none }
      if at == 0 { continue }

      left = sensors[place - 1].events.event(
        journey.steps[at - 1].event else panic("a lost bag went on")
      )
      distance = sensors[place].position - sensors[place - 1].position
      is_long = sensors[place - 1].length_of(left) * 2 > distance
      expect sensors[place].events.event(index).blocked
        > if is_long { left.blocked } else { left.cleared }
    }
  }

  for events in doubts_by_event {
    for doubts in events {
      expect doubts.size == 1 or (doubts.size > 1 and not doubts.has(false))
    }
  }
}

test "a missed bag doesn't come back as certain" {
  expect stories("A,0,0.7 C,20,20.7 D,30,30.7") == ["A0 lost", "C0? D0?"]
}

test "bags that merged stay uncertain after they part" {
  events = "A,0,0.7 A,1,1.5 B,10,11.2 C,20,20.7 C,21,21.5 D,30,30.7 D,31,31.5"
  expect stories(events) == ["A0 B0? C0? D0?", "A1 B0? C1? D1?"]
}

test "a shadow that splits was two bags, and one that vanishes loses both" {
  expect stories("A,0,1.2 B,10,10.7 B,11,11.5 C,20,21.2") == ["A0 B0? C0? lost?", "B1? C0? lost?"]
}

test "three bags in a shadow are parted by their lengths" {
  merges = "A,0,0.5 A,0.6,1.3 A,1.7,2.6 B,10,11.2 B,11.7,12.6 C,20,22.1"
  expect stories("{merges} D,30,30.5 D,31,32.6")
    == ["A0 B0? C0? D0?", "A1 B0? C0? D1?", "A2 B1 C0? D1?"]
  expect stories("{merges} D,30,31.2 D,31.5,32.4")
    == ["A0 B0? C0? D0?", "A1 B0? C0? D0?", "A2 B1 C0? D1?"]
}

test "a bag that slips stays certain if its shadow is still where it was due" {
  expect stories("A,0,0.7 B,11,11.7 C,21,21.7 D,31,31.7") == ["A0 B0 C0 D0"]
}

test "no bag is certain in a shadow that isn't where it was due, and no other strays" (seed: Int) {
  (unscanned, settings) = any_transfer_scene(seed)
  conveyor = with_scanners(unscanned, seed)
  rows = printed_journeys(conveyor, settings)
  for at, row in rows {
    if row.outcome is not "matched" | "slipped" { continue }

    place = place_of(conveyor, rows[at - 1])
    departure = event_of(conveyor, rows[at - 1]) else panic("a lost bag went on")
    (from, to) = (conveyor.sensors[place], conveyor.sensors[place + 1])
    front = Meters.units(plain_shadows(from, to)[departure].position)
    tail = front + from.length_of(from.events.event(departure))
    seen = to.events.event(event_of(conveyor, row) else panic("a paired bag was lost"))
    distance = max(to.belt.traveled(seen.blocked) - tail, front - to.belt.traveled(seen.cleared))
    if distance > settings.tolerance {
      expect row.identity == "uncertain"
    } else if row.doubt == "strayed" {
      expect rows[at - 1].doubt == "strayed" and not to.has_scanner
    }
  }
}

test "a missed transfer disturbs the bags that it was aimed at, unless they have another doubt" {
  events = "A,0,0.7 A,0.9,1.5 A,10,10.5 A,10.7,11.7 A,30,30.8 B,10,11.3 B,20,20.5 B,20.7,21.7 "
    + "B,40,40.8 C,30.7,31.7 C,40,40.6 C,50,50.8"
  transfers = "divert,14,14.6 divert,14,24.25 feed,16,36.2 feed,17,37.3 feed,16,46.4"
  expect rows_text(three_sensors, events, transfers) == """
    1,A,entered,2,0.000,0.700,certain,
    1,B,merged,7,10.000,11.300,uncertain,merged
    1,C,diverted,,,,uncertain,merged
    2,A,entered,3,0.900,1.500,certain,
    2,B,merged,7,10.000,11.300,uncertain,merged
    2,C,diverted,,,,uncertain,merged
    3,A,entered,4,10.000,10.500,certain,
    3,B,matched,8,20.000,20.500,certain,
    3,C,diverted,,,,uncertain,crowded
    4,A,entered,5,10.700,11.700,certain,
    4,B,matched,9,20.700,21.700,certain,
    4,C,matched,11,30.700,31.700,uncertain,crowded
    5,A,entered,6,30.000,30.800,certain,
    5,B,matched,10,40.000,40.800,certain,
    5,C,matched,13,50.000,50.800,uncertain,disturbed
    6,C,joined,12,40.000,40.600,uncertain,disturbed
    """
}

// What can become of the first bag, and its row at B.
table Fate | events: Str                   | row: Str {
  lost     | "A,0,0.7"                     | "1,B,diverted,,,,uncertain,disturbed"
  slipped  | "A,0,0.7 B,11,11.7"           | "1,B,slipped,3,11.000,11.700,uncertain,disturbed"
  resized  | "A,0,0.7 B,10,11.1"           | "1,B,matched,3,10.000,11.100,uncertain,crowded"
  merged   | "A,0,0.7 A,1,1.5 B,10,11.2"   | "1,B,merged,4,10.000,11.200,uncertain,merged"
  split    | "A,0,1.2 B,10,10.7 B,11,11.5" | "1,B,split,3,10.000,10.700,uncertain,split"
}

test "a bag that two diverts were aimed at is in doubt, whatever becomes of it" {
  fate = each(Fate.all)
  expect rows_text(two_sensors, fate.events, "divert,4,4.3 divert,5,5.3").lines()[1] == fate.row
}
