// Finds the shadow that each of a section's transfers is aimed at. That doesn't depend on the
// alignment. Times are in milliseconds, and distances in millimeters on the section's odometer.
part proofs/aims

import ./belt { runs_forward }
import ./conveyor { Kind, Sensor, Transfer }
import ./shadows {
  arrival_shadows, arrivals_are_readings, departure_shadows, front_at, full_length,
  readings_are_in_order, shadows_are_in_order, whole_tail_at,
}

// One of the first sensor's shadows for a divert, or of the second's for a feed.
pub data Target { kind: Kind, event: Size }

// `spot` is the odometer's reading when the point of the belt that the transfer was at reaches the
// second sensor. `event` is its target's, if it has one.
pub data Aim { transfer: Transfer, spot: Int, event: Size? }

pub fn Aim.target(self) -> Target? { Target { kind: @transfer.kind, event: try @event } }

spec fn distance(front: Int, tail: Int, spot: Int) -> Int {
  if spot < front { front - spot } else if spot > tail { spot - tail } else { 0 }
}

// How far the transfer's spot is from a shadow, or none if it can't be aimed at that one.
spec fn Aim.distance_to(self, event: Int, from: Sensor, to: Sensor) -> Int? {
  sensor = if @transfer.kind is :divert { from } else { to }
  if not 0 <= event < sensor.events.size { return none }

  (began, time) = (sensor.events.history[event].blocked, @transfer.time.units)
  if (if @transfer.kind is :divert { began >= time } else { began <= time }) { return none }

  distance(front_at(sensor, to, event), whole_tail_at(sensor, to, event), @spot)
}

// Its event is the earliest of the nearest, or none if all are farther than the tolerance.
pub spec fn Aim.is_right(self, from: Sensor, to: Sensor, tolerance: Int) -> Bool {
  opaque

  @spot == to.belt.reading(@transfer.time.units) + to.position.units - @transfer.position.units
    and if @event is some(best) {
      @distance_to(best, from, to) is some(least) and least <= tolerance and every other: Int {
        if @distance_to(other, from, to) is some(far) {
          least < far or (least == far and best <= other)
        }
      }
    } else {
      every other: Int {
        if @distance_to(other, from, to) is some(far) { far > tolerance }
      }
    }
}

pub spec fn are_by_time(aims: [Aim]) -> Bool {
  every j in 0..aims.size {
    every i in 0..j {
      (earlier, later) = (aims[i].transfer, aims[j].transfer)
      (earlier.time, earlier.line) <= (later.time, later.line)
    }
  }
}

// `list` has a section's transfers by time, and then by line.
pub type Aims { pub readonly list: List<Aim> = [], counts: Map<Target, Int> = Map() }
  claim every target: Target {
    (@counts.get(target) else 0) == aimed_at(@list, target.kind, target.event)
  }

// The number of transfers of this kind that are aimed at an event.
pub spec fn aimed_at(aims: [Aim], kind: Kind, event: Int) -> Int {
  aims.count(aim => aim.transfer.kind == kind and aim.event is some(own) and own == event)
}

pub fn Aims.count(self, kind: Kind, event: Size) -> Int {
  claim result == aimed_at(@list, kind, event)

  @counts.get(Target { kind, event }) else 0
}

pub fn Aims.new(take transfers: List<Transfer>, from: Sensor, to: Sensor, tolerance: Int) -> Aims {
  require tolerance >= 0
  claim is_permutation(result.list.map(aim => aim.transfer), old transfers)
  claim are_by_time(result.list)
  claim every aim in result.list { aim.is_right(from, to, tolerance) }

  if transfers.is_empty() { return Aims {} }
  if not from.events.is_whole() or not to.events.is_whole() {
    panic("no event is forgotten if there are transfers")
  }

  transfers.sort_by(transfer => (transfer.time, transfer.line))
  proof shadows_are_in_order(from, to)
  departures = Stretches.new(from, to, departure_shadows(from, to, 0, from.events.size).positions)
  arrivals = Stretches.new(to, to, arrival_shadows(to, 0, to.events.size).positions)
  var aims = Aims {}
  proof {
    arrivals_are_readings(to)
    prove every j in 0..to.events.size {
      every i in 0..j { arrivals.tails[i] <= arrivals.tails[j] }
    } by {
      readings_are_in_order(to, i, j)
    }
  }

  for _done, transfer in transfers {
    invariant aims.list.map(aim => aim.transfer) == transfers[.._done]
    invariant every aim in aims.list { aim.is_right(from, to, tolerance) }

    spot = (to.belt.traveled(transfer.time) + (to.position - transfer.position)).units
    event = match transfer.kind {
      :divert => departures.nearest_before(transfer.time.units, spot, tolerance)
      :feed => arrivals.nearest_after(transfer.time.units, spot, tolerance)
    }

    prove Aim { transfer, spot, event }.is_right(from, to, tolerance)
    aims.add(Aim { transfer, spot, event })
  }

  aims
}

fn Aims.add(edit self, aim: Aim) {
  claim @list == old @list + [aim]

  @list.push(aim)
  if aim.target() is some(target) { @counts.increment(target) }
}

// When each of a sensor's shadows began, and where it lies on the section's belt. If that's the
// slower belt, a long shadow can be due to end after later ones do. So that they can be searched,
// `ends` has the farthest tail so far.
type Stretches { times: List<Int>, fronts: List<Int>, ends: List<Int>, tails: ProofOnly<List<Int>> }
  claim @times.size == @fronts.size
    and is_rising(@times)
    and can_be_searched(@fronts, @ends, @tails)

fn Stretches.new(sensor: Sensor, _to: Sensor, take fronts: List<Int>) -> Stretches {
  proved require sensor.remembers(0), fronts.size == sensor.events.size, is_rising(fronts)
  proved require every k in 0..fronts.size { fronts[k] == front_at(sensor, _to, k) }
  claim result.are_of(sensor, _to)

  (times, cleared) = sensor.events.times(0, sensor.events.size)
  (at_blocking, at_clearing) = (sensor.belt.readings(times), sensor.belt.readings(cleared))
  spec tails = range_list(0, fronts.size).map(k => fronts[k] + full_length(sensor, k))
  prove every k in 0..fronts.size { full_length(sensor, k) >= 0 } by {
    runs_forward(sensor.belt, times[k], cleared[k])
  }

  var ends = List<Int>()
  for at, front in fronts {
    invariant ends.size == at and are_farthest(ends, tails)

    tail = front + (at_clearing[at] - at_blocking[at])
    ends.push(max(tail, ends.last() else tail))
  }

  Stretches { times, fronts, ends, tails: proof_only(tails) }
}

// Only the shadows that began before this time count.
fn Stretches.nearest_before(self, time: Int, spot: Int, tolerance: Int) -> Size? {
  proved require tolerance >= 0
  claim is_nearest(
    result,
    @fronts,
    @tails,
    0,
    @times.partition_point(began => began < time),
    spot,
    tolerance,
  )

  end = @times.partition_point(began => began < time)
  nearest(@fronts[..end], @ends[..end], proof_only(@tails[..end]), spot, tolerance)
}

// Only those that began after it do. This is for arrivals, whose `ends` are their own tails.
fn Stretches.nearest_after(self, time: Int, spot: Int, tolerance: Int) -> Size? {
  proved require tolerance >= 0, is_rising(@tails)
  claim is_nearest(
    result,
    @fronts,
    @tails,
    @times.partition_point(began => began <= time),
    @times.size,
    spot,
    tolerance,
  )

  first = @times.partition_point(began => began <= time)
  proof if first < @times.size { end_is_own_tail(@ends, @tails, first) }
  first
    + try nearest(@fronts[first..], @ends[first..], proof_only(@tails[first..]), spot, tolerance)
}

// Returns the first of the shadows that are nearest to the spot, if that's within the tolerance.
fn nearest(
  fronts: [Int],
  ends: [Int],
  _tails: ProofOnly<List<Int>>,
  spot: Int,
  tolerance: Int,
) -> Size? {
  proved require can_be_searched(fronts, ends, _tails), tolerance >= 0
  claim is_nearest(result, fronts, _tails, 0, fronts.size, spot, tolerance)

  // These end ahead of the spot. Of the rest, the first is the nearest.
  ahead = ends.partition_point(end => end < spot)
  var best: Size? = none, limit = tolerance
  if ahead < fronts.size and fronts[ahead] - spot <= limit {
    (best, limit) = (ahead, max(fronts[ahead] - spot, 0))
  }

  if ahead > 0 and spot - ends[ahead - 1] <= limit {
    best = ends.partition_point(end => end < ends[ahead - 1])
  }

  best
}
