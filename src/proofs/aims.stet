// The search of a sensor's stretches finds what a look at each of them would.
part of aims

spec fn is_rising(values: [Int]) -> Bool {
  every j in 0..values.size {
    every i in 0..j { values[i] <= values[j] }
  }
}

// `ends` has the farthest of the tails so far.
spec fn are_farthest(ends: [Int], tails: [Int]) -> Bool {
  ends.size <= tails.size and is_rising(ends) and every k in 0..ends.size {
    ends[k] == if k == 0 { tails[k] } else { max(ends[k - 1], tails[k]) }
  }
}

spec fn can_be_searched(fronts: [Int], ends: [Int], tails: [Int]) -> Bool {
  fronts.size == ends.size
    and tails.size == ends.size
    and is_rising(fronts)
    and are_farthest(ends, tails)
    and every k in 0..fronts.size { fronts[k] <= tails[k] }
}

// Of those in `first..end`, it's the first of the nearest, or none if none is within the tolerance.
spec fn is_nearest(
  found: Size?,
  fronts: [Int],
  tails: [Int],
  first: Int,
  end: Int,
  spot: Int,
  tolerance: Int,
) -> Bool {
  0 <= first
    and end <= fronts.size
    and end <= tails.size
    and if found is some(best) {
      first <= best < end
        and distance(fronts[best], tails[best], spot) <= tolerance
        and every k in first..end {
          distance(fronts[best], tails[best], spot) + Int(k < best)
            <= distance(fronts[k], tails[k], spot)
        }
    } else {
      every k in first..end { distance(fronts[k], tails[k], spot) > tolerance }
    }
}

// They're this sensor's shadows, on the belt that leads to `to`.
spec fn Stretches.are_of(self, sensor: Sensor, to: Sensor) -> Bool {
  @times.size == sensor.events.size and every k in 0..@times.size {
    @times[k] == sensor.events.history[k].blocked
      and @fronts[k] == front_at(sensor, to, k)
      and @tails[k] == front_at(sensor, to, k) + full_length(sensor, k)
  }
}

proof fn end_is_own_tail(ends: [Int], tails: [Int], index: Int) {
  require are_farthest(ends, tails), is_rising(tails), 0 <= index < ends.size
  claim ends[index] == tails[index]

  if index > 0 { end_is_own_tail(ends, tails, index - 1) }
}
