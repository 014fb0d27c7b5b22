// A belt's odometer. Measuring in distance traveled, and not in time, makes a bag's length and
// spacing the same whether the belt runs fast, slows down or stops.
part proofs/belt

import ./search { count_leading }
import ./units { Meters, Seconds, Speed, Time }

// A period of constant speed, which lasts until the next one starts. The distance that was traveled
// before it is kept in micrometers, so that rounding errors don't build up.
type Stretch { start: Time, speed: Speed, micrometers_before: Int }

pub type Belt { stretches: List<Stretch> } where stretches.size > 0
  claim are_consecutive(@stretches)

// How far the belt has moved at a time in milliseconds, rounded down to a millimeter.
pub spec fn Belt.reading(self, time: Int) -> Int {
  opaque

  @micrometers(time) / 1000
}

spec fn Belt.micrometers(self, time: Int) -> Int { micrometers_moved(@stretches, time) }

pub spec fn Belt.micrometers_between(self, start: Int, end: Int) -> Int {
  @micrometers(end) - @micrometers(start)
}

// In millimeters a second, over the millisecond before this time.
pub spec fn Belt.speed_before(self, time: Int) -> Int { @micrometers_between(time - 1, time) }

// Its speed doesn't change between these times.
pub spec fn Belt.is_steady(self, start: Int, end: Int) -> Bool {
  any index in 0..@stretches.size {
    is_in_stretch(@stretches, index, start) and is_in_stretch(@stretches, index, end)
  }
}

// Adds up each stretch's speed, times as much of it as has passed.
spec fn micrometers_moved(stretches: [Stretch], time: Int) -> Int {
  latest = stretches.last() else return 0
  micrometers_moved(stretches[..stretches.size - 1], min(time, latest.start.units))
    + max(time - latest.start.units, 0) * latest.speed.units
}

// A belt never runs backward, or faster than a Speed can be.
pub proof fn runs_forward(belt: Belt, earlier: Int, later: Int) {
  require 0 <= earlier <= later
  claim 0 <= belt.reading(earlier) <= belt.reading(later) <= 100 * later

  moves_forward(belt.stretches, 0, earlier)
  moves_forward(belt.stretches, earlier, later)
}

pub fn Belt.new(speed: Speed) -> Belt {
  claim every time: Size { result.micrometers(time) == time * speed.units }

  Belt { stretches: [Stretch { start: 0, speed, micrometers_before: 0 }] }
}

fn Stretch.micrometers_at(self, time: Time) -> Int {
  @micrometers_before + (time - @start).units * @speed.units
}

// Changes have to be made in order of time.
pub fn Belt.change_speed(edit self, time: Time, speed: Speed) {
  // The odometer is as it was up to that time, and runs at the new speed from then on.
  claim every at: Size {
    @micrometers(at)
      == (old self).micrometers(min(at, time.units)) + max(at - time.units, 0) * speed.units
  }

  latest = @stretches[@stretches.size - 1]
  if time < latest.start { panic("speed changes are made in order of time") }
  @stretches.push(Stretch { start: time, speed, micrometers_before: latest.micrometers_at(time) })
}

// Returns how far the belt has moved since time 0, rounded down to a millimeter.
pub fn Belt.traveled(self, time: Time) -> Meters {
  claim result.units == @reading(time.units)

  index = @stretches.partition_point(each => each.start <= time) - 1
  proof reading_in_stretch(self, index, time.units)
  Meters.units(@stretches[index].micrometers_at(time) / 1000)
}

// Returns when the stop began that the belt is in at this time, or none if it's running.
pub fn Belt.stopped_since(self, time: Time) -> Time? {
  claim if result is some(began) { began <= time }
  claim every start in 0..=time.units {
    (@micrometers_between(start, time.units + 1) == 0)
      == (result is some(began) and began.units <= start)
  }

  var index = @stretches.partition_point(each => each.start <= time) - 1
  latest = @stretches[index]
  proof {
    moved_in_stretch(@stretches, index, time.units)
    moved_in_stretch(@stretches, index, time.units + 1)
    never_runs_backward(self)
  }

  if latest.speed > 0 { return none }

  // A further zero doesn't begin a new stop.
  while index > 0 and @stretches[index - 1].micrometers_before == latest.micrometers_before {
    invariant @stretches[index].micrometers_before == latest.micrometers_before

    index -= 1
  }

  proof moved_up_to_stretch(@stretches, index)
  @stretches[index].start
}

// What a belt did between two times: how far it moved, and the speed that it had at the end. It
// keeps that speed at least until `steady_until`.
pub data Motion { micrometers: Int, speed: Speed, steady_until: Int }

// The times are in milliseconds.
pub fn Belt.motion(self, start: Int, end: Int) -> Motion {
  proved require 0 <= start < end <= 10_000_000_000_000
  claim result.micrometers == @micrometers_between(start, end)
  claim result.speed.units == @speed_before(end)
  claim @is_steady(end, result.steady_until) and @is_steady(end - 1, result.steady_until)

  last = @stretches.partition_point(each => each.start.units < end) - 1
  first = @stretches.partition_point(each => each.start.units <= start) - 1
  proof {
    moved_in_stretch(@stretches, first, start)
    moved_in_stretch(@stretches, last, end - 1)
    moved_in_stretch(@stretches, last, end)
  }

  Motion {
    micrometers: @stretches[last].micrometers_at(Seconds.units(end))
      - @stretches[first].micrometers_at(Seconds.units(start)),
    speed: @stretches[last].speed,
    steady_until: @stretches.get(last + 1)?.start.units else Int.max_value(),
  }
}

const lanes = 16

pub spec fn are_times_in_order(times: [Int]) -> Bool {
  every later in 0..times.size {
    0 <= times[later] <= 10_000_000_000_000
      and every earlier in 0..later { times[earlier] <= times[later] }
  }
}

// Returns `traveled` in millimeters, for times in milliseconds.
pub simd fn Belt.readings(self, times: [Int]) -> List<Int> {
  proved require are_times_in_order(times)
  claim result.size == times.size
  claim every k in 0..times.size { result[k] == @reading(times[k]) }

  var readings = List.filled(times.size, 0), done: Size = 0, next: Size = 0
  while done < times.size {
    invariant next == 0 or done == times.size or @stretches[next - 1].start.units <= times[done]

    start = times[done]
    next += count_leading(@stretches[next..], stretch => stretch.start.units <= start)
    stretch = @stretches[next - 1]
    micrometers = stretch.micrometers_at(Seconds.units(start))

    // Vectors divide only 32 bits, so each group of times is measured from its first, and ends
    // before that would wrap.
    longest = (Int(u32.max_value()) - 999) / max(stretch.speed.units, 1)
    end = min(start + longest, @stretches.get(next)?.start.units else Int.max_value())
    (base, rest, speed) = (micrometers / 1000, u32(micrometers % 1000), u32(stretch.speed.units))
    spec first = done
    prove every k in first..times.size {
      if times[k] < end { reads_from(self, times[k], start, base, rest, speed) }
    } by {
      measured_from(self, next - 1, start, times[k])
    }

    while done + lanes <= times.size and times[done + lanes - 1] < end {
      invariant every k in 0..done { readings[k] == @reading(times[k]) }

      var moved = [u32(0); lanes]
      for k in 0..lanes {
        moved[k] = millimeters(rest, times[done + k] -% start, speed)
      }

      prove every k in 0..lanes { (base +% Int(moved[k])) == @reading(times[done + k]) }
      for k in 0..lanes { readings[done + k] = base +% Int(moved[k]) }
      done += lanes
    }

    while done < times.size and times[done] < end {
      invariant every k in 0..done { readings[k] == @reading(times[k]) }

      readings[done] = base +% Int(millimeters(rest, times[done] -% start, speed))
      done += 1
    }
  }

  readings
}

inline fn millimeters(micrometers: u32, milliseconds: Int, speed: u32) -> u32 {
  (micrometers +% (u32.wrap(milliseconds) *% speed)) / 1000
}
