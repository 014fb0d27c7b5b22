// Cuts a piece out of the log of a line where nothing goes wrong, and says what became of its bags.
import random
import ./conveyor { Conveyor }
import ./printed { printed_entries }
import ./scenes { scene }
import ./section { Settings }
import ./units { Meters, MetersPerSecond, Seconds }

// `truth` has each bag's entry in each section, as `entries` writes it.
pub data CutLog { conveyor: Conveyor, truth: List<Text> }

// The last section only leads to a jam, so it's left out.
pub fn CutLog.entries(self, settings: Settings) -> List<Text> {
  printed_entries(@conveyor, settings)
    .filter(row => row.to != "jam")
    .map(row => "{row.from},{row.to},{row.outcome},{row.from_lines},{row.to_lines}")
}

// Each bag is when its front passes the first sensor, and its length. They're all totes, or of any
// lengths and gaps. With `has_trains`, a few are over 100 m long.
fn random_bags(edit rng: random.Rng, slowest: Int, has_trains: Bool) -> List<(Int, Int)> {
  var bags = List<(Int, Int)>(), front = 0
  tote_gap = [none, none, 100, 1300, 4000][rng.below(5)]
  while front < 600_000 {
    length = if has_trains and rng.chance(0.02) {
      150_000
    } else if tote_gap is none {
      500 + rng.below(600)
    } else {
      700
    }

    bags.push((front, length))
    front += (length + (tote_gap else (100 + rng.below(2000)))) * 1000 / slowest
  }

  bags
}

// The log is cut by either column, and may be shorter than a trip through a section. A beam at the
// end of the line may jam across the cut.
pub fn cut_log(seed: Int) -> CutLog {
  var rng = random.new(seed), sensors = List<Text>(), events = List<Text>(), truth = List<Text>()
  is_uniform = rng.chance(0.5)
  speeds = List.filled_by(3, _ => if is_uniform { 1000 } else { 500 * (1 + rng.below(4)) })
  bags = random_bags(edit rng, speeds.min() else 1000, is_uniform and rng.chance(0.3))
  start = 300_000 + rng.below(5000)
  end = start + 1000 + rng.below(50_000)
  is_by_blocking = rng.chance(0.5)

  // `lines` has each bag's line at the latest sensor, if that's in the log.
  var position = 0, delay = 0, lines = List<Int?>()
  for place, name in ["A", "B", "C"] {
    (distance, speed) = (1000 * (5 + rng.below(20)), speeds[place])
    position += distance
    sensors.push("{name},{Meters.units(position)},{MetersPerSecond.units(speed)}")

    // The belt may be a little late or early, and so may each bag.
    delay += (distance + [0, 0, -150, 150][rng.below(4)]) * 1000 / speed
    unsteadiness = [0, 20][rng.below(2)]
    earlier = replace(edit lines, [])
    for bag, (front, length) in bags {
      blocked = front + delay + rng.below(unsteadiness + 1)
      cleared = blocked + length * 1000 / speed
      is_logged = start <= (if is_by_blocking { blocked } else { cleared }) < end
      if is_logged {
        events.push("{name},{Seconds.units(blocked)},{Seconds.units(cleared)}")
      }

      lines.push(if is_logged { events.size + 1 } else { none })
      if place == 0 { continue }

      section = "{["A", "B"][place - 1]},{name}"
      match (earlier[bag], lines[bag]) {
        (some(left), some(came)) => truth.push("{section},matched,{left},{came}")
        (some(left), none) => truth.push("{section},still_on_belt,{left},")
        (none, some(came)) => truth.push("{section},already_on_belt,,{came}")
        (none, none) => {}
      }
    }
  }

  sensors.push("jam,{Meters.units(position + 10_000)},1")
  if rng.chance(0.5) {
    blocked = if is_by_blocking { end - 500 } else { start - 59_500 }
    events.push("jam,{Seconds.units(blocked)},{Seconds.units(blocked + 60_000)}")
  }

  CutLog { conveyor: scene(sensors.join(" "), events.join(" ")), truth }
}
