import ./conveyor { Conveyor }
import ./journey { Doubt }
import ./printed { cells_of, journeys_text }
import ./scenes { chaos, four_sensors, scene, usual }

// `event` is an index among the sensor's events, or none if the bag didn't arrive.
type Step { event: Int?, doubt: Doubt? }
type Journey { first_sensor: Int, steps: List<Step> }

// Reads the journeys back from their report.
fn journeys_of(conveyor: Conveyor) -> List<Journey> {
  rows = cells_of(journeys_text(conveyor, usual))
  rows.chunks_by(cells => cells[0]).map(own_rows => {
    first_sensor = conveyor.sensors.find_where(sensor => sensor.name == own_rows[0][1])
      else panic("a known sensor")
    steps = List.filled_by(own_rows.size, at => {
      (cells, sensor) = (own_rows[at], conveyor.sensors[first_sensor + at])
      expect cells[1] == sensor.name and (cells[6] == "certain") == cells[7].is_empty()
      Step {
        event: sensor.events.events().find_where(event => "{event.line}" == cells[3]),
        doubt: Doubt.from_name(cells[7]),
      }
    })

    Journey { first_sensor, steps }
  })
}

// Writes each journey as its steps. "B1" is sensor B's event 1, and "?" marks a doubt.
fn stories(events: Str) -> List<Text> {
  conveyor = scene(four_sensors, events)
  journeys_of(conveyor).map(journey => {
    var words = List<Text>()
    for at, step in journey.steps {
      name = conveyor.sensors[journey.first_sensor + at].name
      word = if step.event is some(event) { "{name}{event}" } else { "lost" }
      words.push(if step.doubt is none { word } else { "{word}?" })
    }

    words.join(" ")
  })
}

test "a bag that only slips stays certain" {
  expect stories("A,0,0.7 B,11,11.7 C,21,21.7 D,31,31.7") == ["A0 B0 C0 D0"]
}

test "bags that merged stay uncertain after they part" {
  events = "A,0,0.7 A,1,1.5 B,10,11.2 C,20,20.7 C,21,21.5 D,30,30.7 D,31,31.5"
  expect stories(events) == ["A0 B0? C0? D0?", "A1 B0? C1? D1?"]
}

test "a bag is uncertain if another may be riding beside it" {
  // The long bag slips back to where the short one was due, and only one shadow arrives.
  onward = "C,20.8,21.7 D,30.8,31.7"
  expect stories("A,0,0.9 A,1.2,1.7 B,10.8,11.7 {onward}") == ["A0 B0? C0? D0?", "A1 lost"]

  // These two are within the tolerance of it, on either side, and then just outside it.
  expect stories("A,0,0.5 A,0.8,1.7 B,10.8,11.7 {onward}") == ["A0 lost", "A1 B0? C0? D0?"]
  expect stories("A,0.8,1.7 A,2,2.5 B,10.8,11.7 {onward}") == ["A0 B0? C0? D0?", "A1 lost"]
  expect stories("A,0,0.499 A,0.8,1.7 B,10.8,11.7 {onward}") == ["A0 lost", "A1 B0 C0 D0"]
  expect stories("A,0.8,1.7 A,2.001,2.5 B,10.8,11.7 {onward}") == ["A0 B0 C0 D0", "A1 lost"]
}

test "a shadow that grows or shrinks may have gained or lost a bag" {
  expect stories("A,0,0.7 B,10,11 C,20,21.301 D,30,31.3") == ["A0 B0 C0? D0?"]
  expect stories("A,0,1.2 B,10,10.7 C,20,20.7 D,30,30.7") == ["A0 B0? C0? D0?"]
}

test "a missed bag doesn't come back as certain" {
  expect stories("A,0,0.7 C,20,20.7 D,30,30.7") == ["A0 lost", "C0? D0?"]
}

test "a shadow that splits was two bags, and one that vanishes loses both" {
  expect stories("A,0,1.2 B,10,10.7 B,11,11.5 C,20,21.2") == ["A0 B0? C0? lost?", "B1? C0? lost?"]
}

test "three bags in a shadow are parted by their lengths" {
  merges = "A,0,0.5 A,0.6,1.3 A,1.7,2.6 B,10,11.2 B,11.7,12.6 C,20,22.1"
  expect stories("{merges} D,30,30.5 D,31,32.6")
    == ["A0 B0? C0? D0?", "A1 B0? C0? D1?", "A2 B1 C0? D1?"]
  expect stories("{merges} D,30,31.2 D,31.5,32.4")
    == ["A0 B0? C0? D0?", "A1 B0? C0? D0?", "A2 B1 C0? D1?"]
}

test "journeys cover every shadow, go forward in time, and doubt every shared shadow" (seed: Int) {
  conveyor = chaos(seed)
  sensors = conveyor.sensors
  journeys = journeys_of(conveyor)
  var doubts_by_event = sensors.map(sensor => List.filled(sensor.events.size, List<Bool>()))
  for journey in journeys {
    last = journey.steps[journey.steps.size - 1]
    expect last.event is none or journey.first_sensor + journey.steps.size == sensors.size
    for at, step in journey.steps {
      place = journey.first_sensor + at
      index = step.event else continue
      doubts_by_event[place][index].push(step.doubt is not none)
      if journey.first_sensor > 0 { expect step.doubt is not none }
      if at == 0 { continue }

      left = sensors[place - 1].events.event(
        journey.steps[at - 1].event else panic("a lost bag went on")
      )
      distance = sensors[place].position - sensors[place - 1].position
      is_long = sensors[place - 1].length_of(left) * 2 > distance
      expect sensors[place].events.event(index).blocked
        > if is_long { left.blocked } else { left.cleared }
    }
  }

  for events in doubts_by_event {
    for doubts in events {
      expect doubts.size == 1 or (doubts.size > 1 and not doubts.has(false))
    }
  }
}
