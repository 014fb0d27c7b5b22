// Builds small conveyors for tests.
import random
import ./conveyor { Conveyor }
import ./input { read_conveyor, read_transfers }
import ./input_files { events_file, sensors_file, speeds_file, transfers_file }
import ./section { Settings }
import ./units { Meters, MetersPerSecond, Seconds }

pub const usual = Settings { reach: 5, tolerance: 0.3 }

// The belts run at 1 m/s, so that a second is a meter.
pub const two_sensors = "A,0,1 B,10,1"
pub const three_sensors = "A,0,1 B,10,1 C,20,1"
pub const four_sensors = "A,0,1 B,10,1 C,20,1 D,30,1"

// Each argument has a file's rows, with spaces between them.
pub fn scene(sensors: Str, events: Str, speeds: Str = "", transfers: Str? = none) -> Conveyor {
  var conveyor = read_conveyor(sensors_file(sensors), events_file(events), speeds_file(speeds))

  if transfers is some(rows) { add_transfers(edit conveyor, rows) }
  conveyor
}

fn add_transfers(edit conveyor: Conveyor, rows: Str) {
  conveyor.transfers = read_transfers(transfers_file(rows), conveyor.sensors)
}

// Puts a scanner at about half of the sensors.
pub fn with_scanners(take conveyor: Conveyor, seed: Int) -> Conveyor {
  var rng = random.new(seed ^ 2)
  for edit sensor in conveyor.sensors { sensor.has_scanner = rng.chance(0.5) }

  conveyor
}

// The sensors see unrelated shadows, on belts that stop and start, so that anything can happen.
pub fn chaos(seed: Int) -> Conveyor {
  var rng = random.new(seed), position = 0
  var sensors = List<Text>(), events = List<Text>(), speeds = List<Text>()
  for name in ["A", "B", "C", "D", "E"] {
    position += 1 + rng.below(4)
    sensors.push("{name},{position},1")
    for second in 0..40 by 8 {
      speeds.push("{name},{second},{[0, 1, 1, 1, 2][rng.below(5)]}")
    }

    var tenths = 0
    for _ in 0..rng.below(30) {
      blocked = tenths + rng.below(8)
      tenths = blocked + 1 + rng.below(16)
      events.push("{name},{blocked / 10}.{blocked % 10},{tenths / 10}.{tenths % 10}")
    }
  }

  scene(sensors.join(" "), events.join(" "), speeds.join(" "))
}

// Bags ride a line of belts at 1 m/s, and some of them slip, touch, vanish or appear. Measures are
// multiples of `grain`, since a coarse one makes ties.
pub fn traffic(seed: Int, bag_count: Int) -> Conveyor {
  var rng = random.new(seed), sensors = List<Text>(), events = List<Text>()
  grain = [1, 1, 100, 400][rng.below(4)]
  fault_rate = [0.0, 0.02, 0.1, 0.3][rng.below(4)]
  var bags = List<(Int, Int)>(), next_front = [0, 9_990_000, 1_800_000_000_000][rng.below(3)]
  for _ in 0..bag_count {
    length = if rng.chance(0.01) { 9000 } else { 400 + grain * rng.below(700 / grain) }
    bags.push((next_front, length))
    next_front += length
      + if rng.chance(0.02) { 70_000 } else { 400 + grain * rng.below(2600 / grain) }
  }

  for place, name in ["A", "B", "a_name_that_takes_more_than_one_vector", "D"] {
    sensors.push("{name},{8 * place},1")
    var moved = List<(Int, Int)>(), shadows = List<(Int, Int)>()
    for (front, length) in bags {
      fault = if rng.chance(fault_rate) { rng.below(4) } else { 4 }
      slip = if fault < 2 { grain * rng.below(2400 / grain) } else { 0 }
      arrival = front + 8000 + slip + (rng.below(60) - 30) / grain * grain
      if fault != 2 { moved.push((arrival, length)) }
      if fault == 3 { moved.push((arrival + length + 400, 400)) }
    }

    // A bag that catches up with the one ahead shares its shadow.
    for (front, length) in moved {
      if edit shadows.last() is some(ahead) and front <= ahead.1 {
        ahead.1 += length
      } else {
        shadows.push((front, front + length))
      }
    }

    for (front, tail) in shadows {
      events.push("{name},{Seconds.units(front)},{Seconds.units(tail)}")
    }

    bags = moved
  }

  scene(sensors.join(" "), events.join(" "))
}

// Returns a line of either kind, with settings that are often the usual ones and sometimes extreme.
pub fn any_scene(seed: Int) -> (Conveyor, Settings) {
  var rng = random.new(seed)
  settings = Settings {
    reach: Meters.units([5000, 5000, 5000, 0, 800, 12_000, 1_000_000_000][rng.below(7)]),
    tolerance: Meters.units([300, 300, 0, 400, 90_000][rng.below(5)]),
  }

  (if rng.chance(0.5) { chaos(seed) } else { traffic(seed, 60) }, settings)
}

// The same, with transfers in no order. Most are near a shadow, and many are at its very edge, at
// the tolerance from it, or repeated.
pub fn any_transfer_scene(seed: Int) -> (Conveyor, Settings) {
  var (conveyor, settings) = any_scene(seed)
  var rng = random.new(seed ^ 1), rows = List<Text>()
  for at, to in conveyor.sensors[1..] {
    from = conveyor.sensors[at]
    (departures, arrivals) = (from.events.events(), to.events.events())
    length = (to.position - from.position).units
    for _ in 0..[0, 3, 30, 80][rng.below(4)] {
      offset = [1, 100, 100 + 100 * rng.below(length / 100 - 1), length - 1][rng.below(4)]
      (kind, events, delay) = if rng.chance(0.5) {
        ("divert", departures[..], offset)
      } else {
        ("feed", arrivals[..], offset - length)
      }

      edge = if rng.choice(events) is some(event) {
        if rng.chance(0.5) { event.blocked.units } else { event.cleared.units }
      } else {
        rng.below(40_000)
      }

      error = [0, 100, 300, 301, delay.abs(), 100 * rng.below(200)][rng.below(6)]
      time = Seconds.units(max(edge + delay + if rng.chance(0.5) { error } else { -error }, 0))
      rows.grow_by(1 + Int(rng.chance(0.1)), "{kind},{from.position + Meters.units(offset)},{time}")
    }
  }

  rng.shuffle(edit rows)
  add_transfers(edit conveyor, rows.join(" "))
  (conveyor, settings)
}

// Nothing goes wrong on this line, and every bag passes every sensor. But its belts stop and start
// and change their pace, and each waits while the one after it is stopped. This moves the bags
// themselves, a decimeter at a time, so it knows nothing of odometers.
//
// With `has_transfers`, a divert and a feed are logged at each bag as it nears each later beam, and
// both miss.
pub fn queuing(seed: Int, bag_count: Int, has_transfers: Bool = false) -> Conveyor {
  var rng = random.new(seed), beams: List<Int> = [0]
  for at in 0..3 { beams.push(beams[at] + 12 + rng.below(50)) }

  // Each bag is its front and its length.
  var bags = List<(Int, Int)>(), next_front = -1
  for _ in 0..bag_count {
    length = 4 + rng.below(8)
    bags.push((next_front, length))
    next_front -= length + 1 + rng.below(15)
  }

  var events = List<Text>(), speeds = List<Text>(), transfers = List<Text>(), now = 0, tick = 100
  var is_on = [true; 4], logged = [1000; 4], blocked_at = [0; 4]
  while bags.any(((front, length)) => front - length < beams[3]) {
    if rng.chance(0.02) { tick = [50, 100, 1000][rng.below(3)] }
    for belt in 0..4 {
      if rng.chance(if is_on[belt] { 0.03 } else { 0.1 }) { is_on[belt] = not is_on[belt] }
    }

    for belt in 0..4 {
      speed = if is_on[belt..].has(false) { 0 } else { 100_000 / tick }
      if replace(edit logged[belt], speed) != speed {
        speeds.push("S{belt},{Seconds.units(now)},{MetersPerSecond.units(speed)}")
      }
    }

    now += tick
    for edit bag in bags {
      // A bag rides the belt that's under its tail.
      belt = beams.find_where(beam => bag.0 - bag.1 < beam) else continue
      if logged[belt] == 0 { continue }

      bag.0 += 1
      if has_transfers and beams[1..].has(bag.0 + 1) {
        place = "{Meters.units(100 * (bag.0 - 2))},{Seconds.units(now)}"
        transfers.push("divert,{place} feed,{place}")
      }

      if bag.0 == beams[belt] { blocked_at[belt] = now }
      if bag.0 - bag.1 == beams[belt] {
        events.push("S{belt},{Seconds.units(blocked_at[belt])},{Seconds.units(now)}")
      }
    }
  }

  sensors = List.filled_by(4, at => "S{at},{Meters.units(100 * beams[at])},1")
  scene(
    sensors.join(" "),
    events.join(" "),
    speeds.join(" "),
    if has_transfers { transfers.join(" ") } else { none },
  )
}

// Most shadows on this line are about 100 m long or more, and at the next sensor they may have
// grown, shrunk, come apart or gone. Others join them, and a feed is logged for some.
pub fn sticking(seed: Int) -> Conveyor {
  var rng = random.new(seed), events = List<Text>(), transfers = List<Text>()
  lengths = [700, 60_000, 99_999, 100_000, 100_001, 490_000]
  for slot in 0..20 {
    var length = lengths[rng.below(6)]
    for place, name in ["A", "B", "C", "D"] {
      if rng.chance(0.3) { length = lengths[rng.below(6)] }
      if rng.chance(0.2) { continue }

      front = 600_000 * slot + 10_000 * place + [0, 0, 200, 2000][rng.below(4)]
      events.push("{name},{Seconds.units(front)},{Seconds.units(front + length)}")
      if rng.chance(0.2) {
        events.push(
          "{name},{Seconds.units(front + length + 100)},{Seconds.units(front + length + 300)}"
        )
      }

      if place > 0 and rng.chance(0.3) {
        transfers.push("feed,{10 * place - 5},{Seconds.units(front - 4900)}")
      }
    }
  }

  scene(four_sensors, events.join(" "), transfers: transfers.join(" "))
}

// No bag is lost on this line. But a slow belt closes up the bags from a faster one, and a beam may
// stick while many of them pass.
pub fn bunching(seed: Int, bag_count: Int) -> Conveyor {
  var rng = random.new(seed), sensors = List<Text>(), events = List<Text>()

  // Each bag is when its front passed the latest sensor, and its length.
  var bags = List<(Int, Int)>(), next_front = 0, position = 0
  for _ in 0..bag_count {
    length = 400 + rng.below(900)
    bags.push((next_front, length))
    next_front += length + rng.below(1200)
  }

  for name in ["A", "B", "C", "D"] {
    (distance, speed) = (2000 + rng.below(12_000), [500, 1000, 1500, 2000][rng.below(4)])
    position += distance
    sensors.push("{name},{Meters.units(position)},{MetersPerSecond.units(speed)}")
    var shadows = List<(Int, Int)>(), stuck_for = 0
    for edit bag in bags {
      tail_ahead = shadows.last()?.1 else 0
      bag.0 = max(bag.0 + 1000 * distance / speed, tail_ahead)
      tail = bag.0 + 1000 * bag.1 / speed
      if edit shadows.last() is some(ahead) and (bag.0 == tail_ahead or stuck_for > 0) {
        ahead.1 = tail
      } else {
        shadows.push((bag.0, tail))
      }

      stuck_for = if rng.chance(0.002) { rng.below(150) } else { stuck_for - 1 }
    }

    for (front, tail) in shadows {
      events.push("{name},{Seconds.units(front)},{Seconds.units(tail)}")
    }
  }

  scene(sensors.join(" "), events.join(" "))
}
