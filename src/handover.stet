// How a bag passes from the belt that brought it to a beam, `from`, onto the next one, `to`. Times
// are in milliseconds, and distances in millimeters unless they're named otherwise.
//
// The next belt is taken to carry a bag from when its front blocks the beam. But the first may stop
// or slow down and hold it there. Its *wait* is how far the next belt then ran without it.
part proofs/handover

import ./belt { Belt, Motion, readings_are_close, runs_steadily }
import ./event_log { are_an_events_times }

// As a bag's tail clears the beam, its front is at most its length beyond it, or more in proportion
// if the next belt is the faster. Whatever else that belt has moved is the wait. If the first belt
// is stopped by then, it didn't hold the bag, since the next one pulled it through.
pub spec fn wait_in_beam(from: Belt, to: Belt, blocked: Int, cleared: Int) -> Int {
  opaque

  (speed, next_speed) = (from.speed_before(cleared), to.speed_before(cleared))
  if speed <= 0 { return 0 }

  carried = from.micrometers_between(blocked, cleared) * max(speed, next_speed) / speed
  max(to.micrometers_between(blocked, cleared) - carried, 0) / 1000
}

// However long a bag was held, it's then no farther along than its own length, give or take the
// rounding. That's if its belt has resumed at the next one's speed or more.
pub proof fn bag_stays_with_its_tail(from: Belt, to: Belt, blocked: Int, cleared: Int) {
  require are_an_events_times(blocked, cleared)
  require from.speed_before(cleared) >= max(to.speed_before(cleared), 1)

  spec length = from.reading(cleared) - from.reading(blocked)
  spec moved = to.reading(cleared) - to.reading(blocked)
  claim moved - wait_in_beam(from, to, blocked, cleared) <= length + 2

  readings_are_close(from, blocked, cleared)
  readings_are_close(to, blocked, cleared)
}

pub fn measure_wait(from: Belt, to: Belt, blocked: Int, cleared: Int) -> Int {
  proved require are_an_events_times(blocked, cleared)
  claim result == wait_in_beam(from, to, blocked, cleared)

  wait_of(from.motion(blocked, cleared), to.motion(blocked, cleared))
}

inline fn wait_of(own: Motion, next: Motion) -> Int {
  if own.speed == 0 { return 0 }

  carried = i128(own.micrometers) * max(own.speed, next.speed).units / own.speed.units
  Int(max(next.micrometers - carried, 0)) / 1000
}

// Adds each event's wait to its position. Only one during which a speed changes can have any.
pub inline fn add_waits(
  from: Belt,
  to: Belt,
  blocked: [Int],
  cleared: [Int],
  edit positions: [Int],
) {
  require blocked.size == positions.size, cleared.size == positions.size
  proved require every k in 0..blocked.size {
    are_an_events_times(blocked[k], cleared[k]) and (k == 0 or cleared[k - 1] <= blocked[k])
  }

  claim every k in 0..positions.size {
    positions[k] == (old positions)[k] + wait_in_beam(from, to, blocked[k], cleared[k])
  }

  var steady_until = 0
  for at in 0..positions.size {
    invariant every k in 0..at {
      positions[k] == (old positions)[k] + wait_in_beam(from, to, blocked[k], cleared[k])
    }

    invariant if at == 0 {
      steady_until == 0
    } else {
      from.is_steady(cleared[at - 1], steady_until) and to.is_steady(cleared[at - 1], steady_until)
    }

    if cleared[at] <= steady_until {
      proof no_wait_at_steady_speeds(from, to, blocked[at], cleared[at])
      continue
    }

    (own, next) = (from.motion(blocked[at], cleared[at]), to.motion(blocked[at], cleared[at]))
    positions[at] += wait_of(own, next)
    steady_until = min(own.steady_until, next.steady_until)
  }
}
