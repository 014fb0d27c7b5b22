// Retells the printed journeys, in forms that tests can state briefly.
import ./conveyor { Conveyor }
import ./journey { Doubt }
import ./printed { JourneyRow, journeys_text, printed_journeys }
import ./scenes { four_sensors, scene, usual }

// `event` is an index among the sensor's events, or none if the bag didn't arrive.
pub data Step { event: Int?, doubt: Doubt? }
pub data Journey { first_sensor: Int, steps: List<Step> }

// Returns the place of a row's sensor in the line.
pub fn place_of(conveyor: Conveyor, row: JourneyRow) -> Size {
  conveyor.sensors.find_where(sensor => sensor.name == row.sensor) else panic("a known sensor")
}

// Returns the index of a row's event among its sensor's, unless its bag didn't arrive.
pub fn event_of(conveyor: Conveyor, row: JourneyRow) -> Size? {
  if row.is_lost() { return none }

  events = conveyor.sensors[place_of(conveyor, row)].events.events()
  index = events.find_where(event => "{event.line}" == row.line) else panic("a known event")
  index
}

// Reads the journeys back from their report.
pub fn journeys_of(conveyor: Conveyor) -> List<Journey> {
  rows = printed_journeys(conveyor, usual)
  rows.chunks_by(row => row.bag).map(own_rows => {
    first_sensor = place_of(conveyor, own_rows[0])
    steps = List.filled_by(own_rows.size, at => {
      row = own_rows[at]
      expect place_of(conveyor, row) == first_sensor + at
      expect (row.identity == "certain") == row.doubt.is_empty()
      Step { event: event_of(conveyor, row), doubt: Doubt.from_name(row.doubt) }
    })

    Journey { first_sensor, steps }
  })
}

// Writes each journey as its steps. "B1" is sensor B's event 1, and "?" marks a doubt.
pub fn stories(events: Str) -> List<Text> {
  conveyor = scene(four_sensors, events)
  journeys_of(conveyor).map(journey => {
    var words = List<Text>()
    for at, step in journey.steps {
      name = conveyor.sensors[journey.first_sensor + at].name
      word = if step.event is some(event) { "{name}{event}" } else { "lost" }
      words.push(if step.doubt is none { word } else { "{word}?" })
    }

    words.join(" ")
  })
}

pub fn rows_text(sensors: Str, events: Str, transfers: Str? = none) -> Text {
  journeys_text(scene(sensors, events, transfers: transfers), usual).lines()[1..].join("\n")
}
