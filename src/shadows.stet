// Turns a range of a sensor's events into shadows. Times are in milliseconds, and distances in
// millimeters.
import ./conveyor { Sensor }
import ./pairing { Shadow, longest_length, widest_gap }

// There's a list for each of a Shadow's measures, so that a vector can load it.
pub data Shadows { times: List<Int>, positions: List<Int>, lengths: List<i32>, gaps: List<i32> }
  where positions.size == times.size and lengths.size == times.size and gaps.size == times.size

pub fn Shadows.of(shadows: [Shadow]) -> Shadows {
  Shadows {
    times: shadows.map(shadow => shadow.time),
    positions: shadows.map(shadow => shadow.position),
    lengths: shadows.map(shadow => i32(shadow.length)),
    gaps: shadows.map(shadow => i32(shadow.gap)),
  }
}

pub inline fn Shadows.size(self) -> Size { @times.size }

pub inline fn Shadows.at(self, index: Int) -> Shadow {
  Shadow {
    time: @times[index],
    position: @positions[index],
    length: @lengths[index],
    gap: @gaps[index],
  }
}

pub fn Shadows.list(self) -> List<Shadow> { List.filled_by(@size(), index => @at(index)) }

// Returns events `first..end` of `from`, as they leave it for `to`.
pub simd fn departure_shadows(from: Sensor, to: Sensor, first: Size, end: Size) -> Shadows {
  distance = (to.position - from.position).units
  var (times, cleared) = from.events.times(first, end)
  fronts = from.belt.readings(times)
  tails = from.belt.readings(cleared)
  var positions = to.belt.readings(times)

  // A long bag on a short section can reach the second beam while it still blocks the first.
  for at in 0..times.size {
    times[at] = if tails[at] -% fronts[at] > distance / 2 { times[at] } else { cleared[at] }
    positions[at] = positions[at] +% distance
  }

  Shadows.new(times, positions, lengths_between(fronts, tails), tail_before(from, to, first))
}

// Returns events `first..end` of `to`, as they arrive there.
pub simd fn arrival_shadows(to: Sensor, first: Size, end: Size) -> Shadows {
  (blocked, cleared) = to.events.times(first, end)
  fronts = to.belt.readings(blocked)
  lengths = lengths_between(fronts, to.belt.readings(cleared))
  Shadows.new(blocked, fronts, lengths, tail_before(to, to, first))
}

inline fn lengths_between(fronts: [Int], tails: [Int]) -> List<i32> {
  require tails.size == fronts.size

  List.filled_by(fronts.size, at => i32.wrap(min(tails[at] -% fronts[at], longest_length)))
}

// Returns where the shadow ahead of one of `sensor`'s events ends, as `to` measures it.
fn tail_before(sensor: Sensor, to: Sensor, index: Size) -> Int? {
  if index == 0 { return none }

  ahead = sensor.events.event(index - 1)
  position = to.belt.traveled(ahead.blocked) + (to.position - sensor.position)
  position.units + min(sensor.length_of(ahead).units, longest_length)
}

inline fn Shadows.new(
  take times: List<Int>,
  take positions: List<Int>,
  take lengths: List<i32>,
  tail_ahead: Int?,
) -> Shadows {
  require positions.size == times.size, lengths.size == times.size

  var gaps = List.filled(times.size, i32(widest_gap))
  if tail_ahead is some(tail) and times.size > 0 { gaps[0] = gap_between(tail, positions[0]) }
  for at in 1..times.size {
    gaps[at] = gap_between(positions[at - 1] +% Int(lengths[at - 1]), positions[at])
  }

  Shadows { times, positions, lengths, gaps }
}

// A slower belt can leave a bag due before the one ahead has passed. They'll touch, with no gap.
inline fn gap_between(tail: Int, front: Int) -> i32 { i32((front -% tail).clamp(0, widest_gap)) }
