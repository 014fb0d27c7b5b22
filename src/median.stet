// Finds the exact median of a section's lags, without keeping each one.

// Lags that are less than this many millimeters either way are only counted. Most are.
const near = 512

// `counts[near + lag]` is the number of near lags of that size, and `far` has all the others.
pub type Lags { counts: List<Int>, far: List<i32> } where counts.size == 2 * near

pub fn Lags.new(lags: [i32]) -> Lags {
  var counts = List.filled(2 * near, 0), far = List<i32>()
  for lag in lags {
    if -near <= lag < near { counts[near + Int(lag)] += 1 } else { far.push(lag) }
  }

  Lags { counts, far }
}

pub fn Lags.add(edit self, more: Lags) {
  for at, count in more.counts { @counts[at] += count }
  @far.extend(more.far)
}

// Of an even number of lags, returns the higher of the middle two.
pub fn Lags.median(take self) -> Int? {
  near_count = @counts.sum()
  middle = (near_count + @far.size) / 2
  var below = @far.count(lag => lag < 0)
  if below <= middle {
    for at, count in @counts {
      below += count
      if below > middle { return at - near }
    }
  }

  @far.sort_by_int(lag => lag)
  Int(try @far.get(if below <= middle { middle - near_count } else { middle }))
}
