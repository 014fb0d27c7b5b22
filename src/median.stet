// Finds the exact median of a section's lags, without keeping each one.

// Lags that are less than this many millimeters either way are only counted. Most are.
const near = 512

// `counts[near + lag]` is a number of lags of that size, and `listed` has all the others. While
// there are fewer lags than counts, they're all listed, and `counts` is empty.
pub type Lags { counts: List<Int>, listed: List<i32> }

pub fn Lags.new(lags: [i32]) -> Lags {
  if lags.size < 2 * near { Lags { counts: [], listed: copy lags } } else { Lags.counted(lags) }
}

fn Lags.counted(lags: [i32]) -> Lags {
  var counts = List.filled(2 * near, 0), listed = List<i32>()
  for lag in lags {
    if -near <= lag < near { counts[near + Int(lag)] += 1 } else { listed.push(lag) }
  }

  Lags { counts, listed }
}

pub fn Lags.add(edit self, more: Lags) {
  @counts.grow_to(more.counts.size, 0)
  for at, count in more.counts { @counts[at] += count }
  @listed.extend(more.listed)
}

// Of an even number of lags, returns the higher of the middle two.
pub fn Lags.median(self) -> Int? {
  var Lags { counts, listed: far } = Lags.counted(@listed)
  for at, count in @counts { counts[at] += count }
  near_count = counts.sum()
  middle = (near_count + far.size) / 2
  var below = far.count(lag => lag < 0)
  if below <= middle {
    for at, count in counts {
      below += count
      if below > middle { return at - near }
    }
  }

  far.sort_by_int(lag => lag)
  Int(try far.get(if below <= middle { middle - near_count } else { middle }))
}
