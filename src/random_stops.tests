// Makes logs whose stops have about as many events as are allowed, and judges them plainly.
import random
import ./input_files { events_header, sensors_header, speeds_header }
import ./units { Seconds }

// The three files, and the sensor and the start of the stop that they have to be refused for.
pub data StoppingLine { sensors: Text, events: Text, speeds: Text, busy_stop: (Text, Seconds)? }

type Change { time: Seconds, speed: Str }

// `changes` are in order, and begin with the speed in SENSORS.
fn plain_busy_stop(changes: [Change], starts: [Seconds]) -> Seconds? {
  for at, change in changes {
    if change.speed != "0" or (at > 0 and changes[at - 1].speed == "0") { continue }

    end: Seconds = changes[at..].first_where(later => later.speed != "0")?.time else 1_000_000
    if starts.count(start => change.time <= start < end) > 100 { return change.time }
  }

  none
}

// Each change comes as an event begins, or a millisecond to either side.
fn random_changes(edit rng: random.Rng, starts: [Seconds]) -> List<Change> {
  var changes: List<Change> = [Change { time: 0, speed: if rng.chance(0.2) { "0" } else { "1" } }]
  if rng.chance(0.4) { return changes }

  var next = [0, 100, rng.below(200)][rng.below(3)]
  while starts.get(next) is some(start) {
    is_stopped = changes[changes.size - 1].speed == "0"
    speed = if not is_stopped or rng.chance(0.2) { "0" } else { ["1", "1", "0.001"][rng.below(3)] }
    changes.push(Change { time: max(start + Seconds.units(rng.below(3) - 1), 0), speed })
    next += [1, 50, 99, 100, 100, 101][rng.below(6)]
  }

  changes
}

// Bags pass on time whatever the speeds say. The events are in order of time, unless `is_shuffled`.
pub fn stopping_line(seed: Int, is_shuffled: Bool) -> StoppingLine {
  var rng = random.new(seed), busy_stop: (Text, Seconds)? = none
  var sensors = "", events = List<(Seconds, Text)>(), speeds = List<Text>()
  bag_count = [100, 101, 250, 400][rng.below(4)]
  for place, name in ["A", "B", "C"] {
    starts = List.filled_by(bag_count, bag => Seconds.units(10_000 * place + 2000 * bag))
    changes = random_changes(edit rng, starts)
    sensors.add("{name},{10 * place},{changes[0].speed}\n")
    for start in starts { events.push((start, "{name},{start},{start + 0.1}\n")) }
    for change in changes[1..] { speeds.push("{name},{change.time},{change.speed}\n") }
    if busy_stop is none and plain_busy_stop(changes, starts) is some(began) {
      busy_stop = (Text(name), began)
    }
  }

  if is_shuffled { rng.shuffle(edit events) } else { events.sort_by(event => event.0) }
  rng.shuffle(edit speeds)
  StoppingLine {
    sensors: sensors_header + sensors,
    events: events_header + events.map(event => event.1).join(""),
    speeds: speeds_header + speeds.join(""),
    busy_stop,
  }
}
