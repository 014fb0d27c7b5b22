// Finds the shadow that each of a section's transfers is aimed at. That doesn't depend on the
// alignment. Times are in milliseconds, and distances in millimeters on the section's odometer.
import ./conveyor { Kind, Sensor, Transfer }
import ./shadows { arrival_shadows, departure_shadows }

// One of the first sensor's shadows for a divert, or of the second's for a feed.
pub data Target { kind: Kind, event: Size }

// `spot` is the odometer's reading when the point of the belt that the transfer was at reaches the
// second sensor. `event` is its target's, if it has one.
pub data Aim { transfer: Transfer, spot: Int, event: Size? }

pub fn Aim.target(self) -> Target? { Target { kind: @transfer.kind, event: try @event } }

// `list` has a section's transfers by time, and then by line.
pub type Aims { pub readonly list: List<Aim> = [], counts: Map<Target, Int> = Map() }
  claim every target: Target {
    (@counts.get(target) else 0) == aimed_at(@list, target.kind, target.event)
  }

// The number of transfers of this kind that are aimed at an event.
pub spec fn aimed_at(aims: [Aim], kind: Kind, event: Int) -> Int {
  aims.count(aim => aim.transfer.kind == kind and aim.event is some(own) and own == event)
}

pub fn Aims.count(self, kind: Kind, event: Size) -> Int {
  claim result == aimed_at(@list, kind, event)

  @counts.get(Target { kind, event }) else 0
}

pub fn Aims.new(take transfers: List<Transfer>, from: Sensor, to: Sensor, tolerance: Int) -> Aims {
  if transfers.is_empty() { return Aims {} }
  if not from.events.is_whole() or not to.events.is_whole() {
    panic("no event is forgotten if there are transfers")
  }

  transfers.sort_by(transfer => (transfer.time, transfer.line))
  departures = Stretches.new(from, departure_shadows(from, to, 0, from.events.size).positions)
  arrivals = Stretches.new(to, arrival_shadows(to, 0, to.events.size).positions)
  var aims = Aims {}
  for transfer in transfers {
    spot = (to.belt.traveled(transfer.time) + (to.position - transfer.position)).units
    event = match transfer.kind {
      :divert => departures.nearest_before(transfer.time.units, spot, tolerance)
      :feed => arrivals.nearest_after(transfer.time.units, spot, tolerance)
    }

    aims.add(Aim { transfer, spot, event })
  }

  aims
}

fn Aims.add(edit self, aim: Aim) {
  @list.push(aim)
  if aim.target() is some(target) { @counts.increment(target) }
}

// When each of a sensor's shadows began, and where it lies on the section's belt. If that's the
// slower belt, a long shadow can be due to end after later ones do. So that they can be searched,
// `ends` has the farthest tail so far.
type Stretches { times: List<Int>, fronts: List<Int>, ends: List<Int> }
  where fronts.size == times.size and ends.size == times.size

fn Stretches.new(sensor: Sensor, take fronts: List<Int>) -> Stretches {
  proved require sensor.remembers(0)

  (times, cleared) = sensor.events.times(0, sensor.events.size)
  (at_blocking, at_clearing) = (sensor.belt.readings(times), sensor.belt.readings(cleared))
  var ends = List<Int>()
  for at, front in fronts {
    tail = front + (at_clearing[at] - at_blocking[at])
    ends.push(max(tail, ends.last() else tail))
  }

  Stretches { times, fronts, ends }
}

// Only the shadows that began before this time count.
fn Stretches.nearest_before(self, time: Int, spot: Int, tolerance: Int) -> Size? {
  end = @times.partition_point(began => began < time)
  nearest(@fronts[..end], @ends[..end], spot, tolerance)
}

// Only those that began after it do. This is for arrivals, whose `ends` are their own tails.
fn Stretches.nearest_after(self, time: Int, spot: Int, tolerance: Int) -> Size? {
  first = @times.partition_point(began => began <= time)
  first + try nearest(@fronts[first..], @ends[first..], spot, tolerance)
}

// Returns the first of the shadows that are nearest to the spot, if that's within the tolerance.
fn nearest(fronts: [Int], ends: [Int], spot: Int, tolerance: Int) -> Size? {
  require ends.size == fronts.size

  // These end ahead of the spot. Of the rest, the first is the nearest.
  ahead = ends.partition_point(end => end < spot)
  var best: Size? = none, limit = tolerance
  if ahead < fronts.size and fronts[ahead] - spot <= limit {
    (best, limit) = (ahead, max(fronts[ahead] - spot, 0))
  }

  if ahead > 0 and spot - ends[ahead - 1] <= limit {
    best = ends.partition_point(end => end < ends[ahead - 1])
  }

  best
}
