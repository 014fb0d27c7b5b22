// A belt's odometer. Measuring in distance traveled, and not in time, makes a bag's length and
// spacing the same whether the belt runs fast, slows down or stops.
import ./search { count_leading }
import ./units { Meters, Seconds, Speed, Time }

// A period of constant speed, which lasts until the next one starts. The distance that was traveled
// before it is kept in micrometers, so that rounding errors don't build up.
type Stretch { start: Time, speed: Speed, micrometers_before: Int }

pub type Belt { stretches: List<Stretch> } where stretches.size > 0

pub fn Belt.new(speed: Speed) -> Belt {
  Belt { stretches: [Stretch { start: 0, speed, micrometers_before: 0 }] }
}

fn Stretch.micrometers_at(self, time: Time) -> Int {
  @micrometers_before + (time - @start).units * @speed.units
}

// Changes have to be made in order of time.
pub fn Belt.change_speed(edit self, time: Time, speed: Speed) {
  latest = @stretches[@stretches.size - 1]
  if time < latest.start { panic("speed changes are made in order of time") }
  @stretches.push(Stretch { start: time, speed, micrometers_before: latest.micrometers_at(time) })
}

// Returns how far the belt has moved since time 0, rounded down to a millimeter.
pub fn Belt.traveled(self, time: Time) -> Meters {
  stretch = @stretches[@stretches.partition_point(each => each.start <= time) - 1]
  Meters.units(stretch.micrometers_at(time) / 1000)
}

const lanes = 16

// Returns `traveled` in millimeters, for times in milliseconds that are in order.
pub simd fn Belt.readings(self, times: [Int]) -> List<Int> {
  var readings = List.filled(times.size, 0), done: Size = 0, next: Size = 0
  while done < times.size {
    start = times[done]
    next += count_leading(@stretches[next..], stretch => stretch.start.units <= start)
    stretch = @stretches[next - 1]
    micrometers = stretch.micrometers_at(Seconds.units(start))

    // Vectors divide only 32 bits, so each group of times is measured from its first, and ends
    // before that would wrap.
    longest = (Int(u32.max_value()) - 999) / max(stretch.speed.units, 1)
    end = min(start + longest, @stretches.get(next)?.start.units else Int.max_value())
    (base, rest, speed) = (micrometers / 1000, u32(micrometers % 1000), u32(stretch.speed.units))
    while done + lanes <= times.size and times[done + lanes - 1] < end {
      var moved = [u32(0); lanes]
      for k in 0..lanes {
        moved[k] = millimeters(rest, times[done + k] -% start, speed)
      }

      for k in 0..lanes { readings[done + k] = base +% Int(moved[k]) }
      done += lanes
    }

    while done < times.size and times[done] < end {
      readings[done] = base +% Int(millimeters(rest, times[done] -% start, speed))
      done += 1
    }
  }

  readings
}

inline fn millimeters(micrometers: u32, milliseconds: Int, speed: u32) -> u32 {
  (micrometers +% (u32.wrap(milliseconds) *% speed)) / 1000
}
