// A belt's odometer. Measuring in distance traveled, and not in time, makes a bag's length and
// spacing the same whether the belt runs fast, slows down or stops.
import ./units { Meters, Speed, Time }

// A period of constant speed, which lasts until the next one starts. The distance that was traveled
// before it is kept in micrometers, so that rounding errors don't build up.
type Stretch { start: Time, speed: Speed, micrometers_before: Int }

pub type Belt { stretches: List<Stretch> } where stretches.size > 0

pub fn Belt.new(speed: Speed) -> Belt {
  Belt { stretches: [Stretch { start: 0, speed, micrometers_before: 0 }] }
}

fn Stretch.micrometers_at(self, time: Time) -> Int {
  @micrometers_before + (time - @start).units * @speed.units
}

// Changes have to be made in order of time.
pub fn Belt.change_speed(edit self, time: Time, speed: Speed) {
  latest = @stretches[@stretches.size - 1]
  if time < latest.start { panic("speed changes are made in order of time") }
  @stretches.push(Stretch { start: time, speed, micrometers_before: latest.micrometers_at(time) })
}

// Returns how far the belt has moved since time 0, rounded down to a millimeter.
pub fn Belt.traveled(self, time: Time) -> Meters {
  stretch = @stretches[@stretches.partition_point(each => each.start <= time) - 1]
  Meters.units(stretch.micrometers_at(time) / 1000)
}
