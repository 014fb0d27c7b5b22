// Turns a range of a sensor's events into shadows. Times are in milliseconds, and distances in
// millimeters.
part proofs/shadows

import ./belt { runs_forward }
import ./cheapest { PlainTable }
import ./conveyor { Sensor }
import ./event_log { Event }
import ./handover { add_waits, measure_wait, wait_in_beam, wait_is_in_range }
import ./pairing { PlainShadow, Shadow, are_in_order, longest_length, widest_gap }

// The length of an event's shadow: how far its sensor's belt moved during it.
pub spec fn full_length(sensor: Sensor, index: Int) -> Int {
  require 0 <= index < sensor.events.size

  event = sensor.events.history[index]
  sensor.belt.reading(event.cleared) - sensor.belt.reading(event.blocked)
}

// A bag has left when its tail has cleared the beam. But one that's over half as long as the
// section has left once its front has.
pub spec fn time_of_leaving(from: Sensor, to: Sensor, index: Int) -> Int {
  require 0 <= index < from.events.size

  event = from.events.history[index]
  is_long = full_length(from, index) > (to.position.units - from.position.units) / 2
  if is_long { event.blocked } else { event.cleared }
}

// The reading of `to`'s odometer when the front of one of `sensor`'s shadows is due at `to`.
pub spec fn front_at(sensor: Sensor, to: Sensor, index: Int) -> Int {
  require 0 <= index < sensor.events.size

  event = sensor.events.history[index]
  to.belt.reading(event.blocked)
    + wait_in_beam(sensor.belt, to.belt, event.blocked, event.cleared)
    + (to.position.units - sensor.position.units)
}

// The same for its tail, however far back that is.
pub spec fn whole_tail_at(sensor: Sensor, to: Sensor, index: Int) -> Int {
  require 0 <= index < sensor.events.size

  front_at(sensor, to, index) + full_length(sensor, index)
}

// The aligner counts only this much of a shadow.
spec fn capped_tail_at(sensor: Sensor, to: Sensor, index: Int) -> Int {
  require 0 <= index < sensor.events.size

  front_at(sensor, to, index) + min(full_length(sensor, index), longest_length)
}

spec fn shadow_of(sensor: Sensor, to: Sensor, index: Int, time: Int) -> PlainShadow {
  require 0 <= index < sensor.events.size

  position = front_at(sensor, to, index)
  gap = if index == 0 { widest_gap } else { position - capped_tail_at(sensor, to, index - 1) }
  PlainShadow {
    time,
    position,
    length: min(full_length(sensor, index), longest_length),
    gap: max(0, min(gap, widest_gap)),
  }
}

// All of a section's departures.
pub spec fn departures_of(from: Sensor, to: Sensor) -> [PlainShadow] {
  opaque

  claim result.size == from.events.size
  claim every i in 0..result.size {
    result[i] == shadow_of(from, to, i, time_of_leaving(from, to, i))
  }

  range_list(0, from.events.size).map(i => shadow_of(from, to, i, time_of_leaving(from, to, i)))
}

// All of a section's arrivals.
pub spec fn arrivals_of(to: Sensor) -> [PlainShadow] {
  opaque

  claim result.size == to.events.size
  claim every j in 0..result.size {
    result[j] == shadow_of(to, to, j, to.events.history[j].blocked)
  }

  range_list(0, to.events.size).map(j => shadow_of(to, to, j, to.events.history[j].blocked))
}

// The table of a whole section.
pub spec fn table_between(from: Sensor, to: Sensor, reach: Int) -> PlainTable {
  PlainTable { departures: departures_of(from, to), arrivals: arrivals_of(to), reach }
}

// Later events only add to it.
pub proof fn table_grows(
  from: Sensor,
  to: Sensor,
  later_from: Sensor,
  later_to: Sensor,
  reach: Int,
) {
  require later_from.adds_to(from), later_to.adds_to(to)
  claim table_between(from, to, reach).is_part_of(table_between(later_from, later_to, reach), 0, 0)

  prove every i in 0..from.events.size {
    departures_of(from, to)[i] == departures_of(later_from, later_to)[i]
  }
}

pub proof fn shadows_are_in_order(from: Sensor, to: Sensor) {
  claim are_in_order(departures_of(from, to)) and are_in_order(arrivals_of(to))

  departures_are_in_order(from, to)
  arrivals_are_in_order(to)
}

// There's a list for each of a Shadow's measures, so that a vector can load it.
pub data Shadows { times: List<Int>, positions: List<Int>, lengths: List<i32>, gaps: List<i32> }
  where positions.size == times.size and lengths.size == times.size and gaps.size == times.size

pub fn Shadows.of(shadows: [Shadow]) -> Shadows {
  Shadows {
    times: shadows.map(shadow => shadow.time),
    positions: shadows.map(shadow => shadow.position),
    lengths: shadows.map(shadow => i32(shadow.length)),
    gaps: shadows.map(shadow => i32(shadow.gap)),
  }
}

pub inline fn Shadows.size(self) -> Size { @times.size }

pub inline fn Shadows.at(self, index: Int) -> Shadow {
  Shadow {
    time: @times[index],
    position: @positions[index],
    length: @lengths[index],
    gap: @gaps[index],
  }
}

pub spec fn Shadows.plain_at(self, index: Int) -> PlainShadow {
  require 0 <= index < @times.size

  PlainShadow {
    time: @times[index],
    position: @positions[index],
    length: @lengths[index],
    gap: @gaps[index],
  }
}

pub spec fn Shadows.plain(self) -> [PlainShadow] {
  opaque

  claim result.size == @times.size
  claim every i in 0..@times.size { result[i] == @plain_at(i) }

  range_list(0, @times.size).map(i => @plain_at(i))
}

pub spec fn plain_table(departures: Shadows, arrivals: Shadows, reach: Int) -> PlainTable {
  PlainTable { departures: departures.plain(), arrivals: arrivals.plain(), reach }
}

pub fn Shadows.list(self) -> List<Shadow> {
  claim result.size == @size()
  claim every i in 0..@size() { result[i].plain() == @plain_at(i) }

  List.filled_by(@size(), index => @at(index))
}

// Returns events `first..end` of `from`, as they leave it for `to`.
pub simd fn departure_shadows(from: Sensor, to: Sensor, first: Size, end: Size) -> Shadows {
  require first <= end <= from.events.size
  proved require from.remembers(first)
  claim result.plain() == departures_of(from, to)[first..end]

  distance = (to.position - from.position).units
  var (times, cleared) = from.events.times(first, end)
  fronts = from.belt.readings(times)
  tails = from.belt.readings(cleared)
  var positions = to.belt.readings(times)
  add_waits(from.belt, to.belt, times, cleared, edit positions)

  lengths = lengths_between(fronts, tails)
  prove every k in 0..times.size {
    lengths[k] == min(full_length(from, first + k), longest_length)
      and (tails[k] -% fronts[k]) == full_length(from, first + k)
      and (positions[k] +% distance) == front_at(from, to, first + k)
  } by {
    is_measured_in_range(from, to, first + k)
  }

  // A long bag on a short section can reach the second beam while it still blocks the first.
  for at in 0..times.size {
    invariant every k in 0..at {
      times[k] == time_of_leaving(from, to, first + k)
        and positions[k] == front_at(from, to, first + k)
    }

    times[at] = if tails[at] -% fronts[at] > distance / 2 { times[at] } else { cleared[at] }
    positions[at] = positions[at] +% distance
  }

  shadows = Shadows.new(times, positions, lengths, from, to, first)
  shadows
}

// Returns events `first..end` of `to`, as they arrive there.
pub simd fn arrival_shadows(to: Sensor, first: Size, end: Size) -> Shadows {
  require first <= end <= to.events.size
  proved require to.remembers(first)
  claim result.plain() == arrivals_of(to)[first..end]

  (blocked, cleared) = to.events.times(first, end)
  fronts = to.belt.readings(blocked)
  lengths = lengths_between(fronts, to.belt.readings(cleared))
  prove every k in 0..end - first {
    lengths[k] == min(full_length(to, first + k), longest_length)
      and fronts[k] == front_at(to, to, first + k)
  } by {
    is_measured_in_range(to, to, first + k)
  }

  shadows = Shadows.new(blocked, fronts, lengths, to, to, first)
  shadows
}

inline fn lengths_between(fronts: [Int], tails: [Int]) -> List<i32> {
  require tails.size == fronts.size

  List.filled_by(fronts.size, at => i32.wrap(min(tails[at] -% fronts[at], longest_length)))
}

// Where a whole shadow lies on a section's belt, or is due there, however long it is.
pub data Extent { front: Int, tail: Int }

// Returns the extent of one of `sensor`'s events, as `to` measures it.
pub fn Extent.measure(sensor: Sensor, to: Sensor, index: Size) -> Extent {
  proved require index >= sensor.events.forgotten()
  claim index < sensor.events.size and result.front == front_at(sensor, to, index)
  claim result.tail == whole_tail_at(sensor, to, index)

  event = sensor.events.event(index)
  front = measure_front(sensor, to, event)
  Extent { front, tail: front + sensor.length_of(event).units }
}

// Does the same more quickly, for one of these shadows. They're of `sensor`'s events from `first`
// on.
pub inline fn Shadows.extent(self, at: Size, sensor: Sensor, first: Size) -> Extent {
  proved require sensor.events.forgotten() <= first

  front = @positions[at]
  if @lengths[at] < longest_length { return Extent { front, tail: front + @lengths[at] } }

  Extent { front, tail: front + sensor.length_of(sensor.events.event(first + at)).units }
}

pub inline fn Extent.length(self) -> Int { @tail - @front }

// They overlap or touch, once either is widened by the tolerance at both ends.
pub inline fn Extent.is_near(self, other: Extent, tolerance: Int) -> Bool {
  @front <= other.tail + tolerance and @tail >= other.front - tolerance
}

// Returns the capped tail of the shadow ahead of one of `sensor`'s events, as `to` measures it.
fn capped_tail_before(sensor: Sensor, to: Sensor, index: Size) -> Int? {
  proved require sensor.remembers(index)
  claim if result is some(tail) {
    0 < index <= sensor.events.size and tail == capped_tail_at(sensor, to, index - 1)
  } else {
    index == 0
  }

  if index == 0 { return none }

  ahead = sensor.events.event(index - 1)
  measure_front(sensor, to, ahead) + min(sensor.length_of(ahead).units, longest_length)
}

// Returns where the shadow of one of `sensor`'s events begins, as `to` measures it.
fn measure_front(sensor: Sensor, to: Sensor, event: Event) -> Int {
  position = to.belt.traveled(event.blocked) + (to.position - sensor.position)
  position.units + measure_wait(sensor.belt, to.belt, event.blocked.units, event.cleared.units)
}

// Works out the gaps of `sensor`'s shadows from `first` on, as `to` measures them.
inline fn Shadows.new(
  take times: List<Int>,
  take positions: List<Int>,
  take lengths: List<i32>,
  sensor: Sensor,
  to: Sensor,
  first: Size,
) -> Shadows {
  require positions.size == times.size, lengths.size == times.size
  proved require first + times.size <= sensor.events.size, sensor.remembers(first)
  proved require every k in 0..times.size {
    positions[k] == front_at(sensor, to, first + k)
      and lengths[k] == min(full_length(sensor, first + k), longest_length)
  }

  claim result.size() == (old times).size
  claim every k in 0..result.size() {
    result.plain_at(k) == shadow_of(sensor, to, first + k, (old times)[k])
  }

  prove every i in 0..sensor.events.size {
    front_at(sensor, to, i).abs() <= 1 << 59 and full_length(sensor, i) >= 0
  } by {
    is_measured_in_range(sensor, to, i)
  }

  var gaps = List.filled(times.size, i32(widest_gap))
  if capped_tail_before(sensor, to, first) is some(tail) and times.size > 0 {
    gaps[0] = gap_between(tail, positions[0])
  }

  for at in 1..times.size {
    gaps[at] = gap_between(positions[at - 1] +% Int(lengths[at - 1]), positions[at])
  }

  Shadows { times, positions, lengths, gaps }
}

// A slower belt can leave a bag due before the one ahead has passed. They'll touch, with no gap.
inline fn gap_between(tail: Int, front: Int) -> i32 { i32((front -% tail).clamp(0, widest_gap)) }
