// The rules for the ends of a log. A shadow is *cut off* if its bag passed the section's other
// sensor outside the log, and then it's no fault if it's unmatched.
//
// The first arrivals and the last departures are also *set aside*, for as long as each is cut off,
// and lies beyond all of the other sensor's shadows. Left in the table, they'd make it cheaper to
// shift a short row of bags than to leave both its ends unmatched.
part of section

// Returns when the log begins and ends. It may have been cut by either column, and a jam reaches
// far outside it in the other. With no events, every spot on a belt is after the end.
fn times_of_log(sensors: [Sensor]) -> (Time, Time) {
  claim every start: Size {
    every end: Size {
      if could_be_cut_to(sensors, start, end) { result.0.units >= start and result.1.units <= end }
    }
  }

  (
    sensors.filter_map(sensor => sensor.events.first_cleared).min() else 0,
    sensors.filter_map(sensor => sensor.events.last_blocked()).max() else 0,
  )
}

// The log could have been cut at these times, by either column.
pub spec fn could_be_cut_to(sensors: [Sensor], start: Int, end: Int) -> Bool {
  not have_no_events(sensors) and every s in 0..sensors.size {
    every event in sensors[s].events.history { event.cleared >= start and event.blocked <= end }
  }
}

// The log's ends, on one section's odometer. An arrival is cut off if its front is before
// `earliest_front`, and a departure if its whole tail is due after `latest_tail`.
pub data LogEnds { earliest_front: Int, latest_tail: Int }

fn LogEnds.new(start: Time, end: Time, from: Sensor, to: Sensor, tolerance: Distance) -> LogEnds {
  LogEnds {
    earliest_front: (to.belt.traveled(start) + (to.position - from.position) + tolerance).units,
    latest_tail: (to.belt.traveled(end) - tolerance).units,
  }
}

fn LogEnds.cuts_off_front(self, front: Int) -> Bool { front < @earliest_front }

fn LogEnds.cuts_off_tail(self, tail: Int) -> Bool { tail > @latest_tail }

// The outcomes of an unmatched arrival and an unmatched departure that no transfer accounts for.
pub fn LogEnds.appear_outcome(self, front: Int) -> Outcome {
  if @cuts_off_front(front) { :already_on_belt } else { :appeared }
}

pub fn LogEnds.vanish_outcome(self, tail: Int) -> Outcome {
  if @cuts_off_tail(tail) { :still_on_belt } else { :vanished }
}

// A transfer isn't to blame if the shadow that it lacks could be outside the log.
pub fn Section.is_unseen(self, aim: Aim) -> Bool {
  aim.event is none and (@ends.cuts_off_front(aim.spot) or @ends.cuts_off_tail(aim.spot))
}

// Wherever its log was cut, it expects no bag at a sensor outside those times.
pub spec fn Section.allows_for_cuts(self, sensors: [Sensor]) -> Bool {
  opaque

  distance = @to.position.units - @from.position.units
  every start: Size {
    every end: Size {
      if could_be_cut_to(sensors, start, end) {
        @ends.earliest_front >= @to.belt.reading(start) + distance + @tolerance
          and @ends.latest_tail <= @to.belt.reading(end) - @tolerance
      }
    }
  }
}

// This departure's tail is due within the log.
pub spec fn Section.is_expected(self, departure: Int) -> Bool {
  0 <= departure < @from.events.size and whole_tail_at(@from, @to, departure) <= @ends.latest_tail
}

// This arrival's front would have left within it.
pub spec fn Section.was_expected(self, arrival: Int) -> Bool {
  0 <= arrival < @to.events.size and front_at(@to, @to, arrival) >= @ends.earliest_front
}

// Both ends of the arrival's shadow are more than the tolerance ahead of where the departure's are
// due.
spec fn arrives_ahead(
  from: Sensor,
  to: Sensor,
  tolerance: Int,
  departure: Int,
  arrival: Int,
) -> Bool {
  if not (0 <= departure < from.events.size and 0 <= arrival < to.events.size) { return false }

  front_at(to, to, arrival) < front_at(from, to, departure) - tolerance
    and whole_tail_at(to, to, arrival) < whole_tail_at(from, to, departure) - tolerance
}

spec fn Section.can_set_aside_arrival(self, arrival: Int) -> Bool {
  arrives_ahead(@from, @to, @tolerance, 0, arrival)
    and front_at(@to, @to, arrival) < @ends.earliest_front
}

spec fn Section.can_set_aside_departure(self, departure: Int) -> Bool {
  arrives_ahead(@from, @to, @tolerance, departure, @to.events.size - 1)
    and whole_tail_at(@from, @to, departure) > @ends.latest_tail
}

// The arrivals before this one are set aside.
pub spec fn Section.first_column(self) -> Int {
  opaque

  claim 0 <= result <= @to.events.size and not @can_set_aside_arrival(result)
  claim every j in 0..result { @can_set_aside_arrival(j) }

  range_list(0, @to.events.size).find_where(j => not @can_set_aside_arrival(j)) else @to.events.size
}

// So are the departures from this one on.
pub spec fn Section.last_row(self) -> Int {
  opaque

  claim 0 <= result <= @from.events.size and not @can_set_aside_departure(result - 1)
  claim every i in result..@from.events.size { @can_set_aside_departure(i) }

  (range_list(0, @from.events.size).find_last_where(i => not @can_set_aside_departure(i)) else -1)
    + 1
}

// A departure and an arrival that's on time for it are never set aside, however short the log is.
pub proof fn bags_on_time_are_kept(section: Section, departure: Int, arrival: Int) {
  spec table = section.table()

  require table.has_events(departure, arrival)
  require (table.arrivals[arrival].position - table.departures[departure].position).abs()
    <= section.tolerance

  claim departure < section.last_row() and arrival >= section.first_column()

  table_is_ordered(section)
  prove not section.can_set_aside_arrival(arrival)
    and not section.can_set_aside_departure(departure)
}

fn Section.is_ahead(self, seen: Extent, due: Extent) -> Bool {
  seen.front < due.front - @tolerance and seen.tail < due.tail - @tolerance
}

// A section's first `count` arrivals are set aside. The same ones would be if its `earliest_front`
// were anything in `least_front..=greatest_front`.
pub data SetAsideArrivals { count: Size, least_front: Int, greatest_front: Int }

pub fn Section.set_aside_arrivals(self) -> SetAsideArrivals {
  proved require @remembers(first_cell)
  claim result.count == @first_column() and result.are_of(@from, @to, @tolerance)

  var count: Size = 0, least_front = Int.min_value()
  while @from.events.size > 0 and count < @to.events.size {
    seen = Extent.measure(@to, @to, count)
    is_cut_off = @ends.cuts_off_front(seen.front)
    if not (is_cut_off and @is_ahead(seen, Extent.measure(@from, @to, 0))) { break }

    (count, least_front) = (count + 1, max(least_front, seen.front + 1))
  }

  SetAsideArrivals { count, least_front, greatest_front: @ends.earliest_front }
}

pub spec fn SetAsideArrivals.are_of(self, from: Sensor, to: Sensor, tolerance: Int) -> Bool {
  (every j in 0..@count {
    arrives_ahead(from, to, tolerance, 0, j) and front_at(to, to, j) < @least_front
  })
    and not (arrives_ahead(from, to, tolerance, 0, @count)
      and front_at(to, to, @count) < @greatest_front)
}

// They may have been counted before it was known when the log begins. Now that it's known, the
// section sets aside the same ones.
pub fn SetAsideArrivals.are_confirmed_by(self, section: Section) -> Bool {
  claim if result and @are_of(section.from, section.to, section.tolerance) {
    @count == section.first_column()
  }

  @least_front <= section.ends.earliest_front <= @greatest_front
}

// Returns the cell after which only departures that are set aside are left.
pub fn Section.last_paired_cell(self, start: Waypoint) -> Waypoint {
  proved require @remembers(start), start.departure <= @last_row()
  claim result.departure == @last_row() and result.arrival == @to.events.size

  var cell = @last_cell()
  while cell.arrival > 0 and cell.departure > start.departure {
    due = Extent.measure(@from, @to, cell.departure - 1)
    is_cut_off = @ends.cuts_off_tail(due.tail)
    if not (is_cut_off and @is_ahead(Extent.measure(@to, @to, cell.arrival - 1), due)) { break }

    cell.departure -= 1
  }

  cell
}

// The section's table, down to the last departure that isn't set aside.
pub spec fn Section.paired_table(self) -> PlainTable {
  @table().part(0, 0, @last_row(), @to.events.size)
}

// What the cheapest alignment costs that leaves those shadows unmatched.
pub spec fn Section.least_cost(self) -> Int {
  @paired_table().after(0, @first_column()).total()
    + 1000 * (@first_column() + @from.events.size - @last_row())
}

// A table down to the last departure that's due by its last arrival. Whatever events follow, none
// of those departures is set aside.
pub spec fn settled(table: PlainTable) -> PlainTable {
  opaque

  claim result.is_part_of(table, 0, 0) and result.columns() == table.columns()
  claim result.rows() == 0 or is_due_by_end(table, result.rows() - 1)
  claim every i in result.rows()..table.rows() { not is_due_by_end(table, i) }

  last = range_list(0, table.rows()).find_last_where(i => is_due_by_end(table, i)) else -1
  table.part(0, 0, last + 1, table.columns())
}

pub spec fn is_due_by_end(table: PlainTable, departure: Int) -> Bool {
  table.has_events(departure, table.columns() - 1)
    and table.departures[departure].position <= table.arrivals[table.columns() - 1].position
}
