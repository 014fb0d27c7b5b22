// Sets aside the shadows whose bags passed the section's other sensor outside the log. Left in the
// table, they'd make it cheaper to shift a short row of bags than to leave both its ends unmatched.
//
// Those are the first arrivals and the last departures, for as long as each is cut off by the log,
// and lies beyond all of the other sensor's shadows.
part of section

// Both ends of the arrival's shadow are more than the tolerance ahead of where the departure's are
// due.
spec fn arrives_ahead(
  from: Sensor,
  to: Sensor,
  tolerance: Int,
  departure: Int,
  arrival: Int,
) -> Bool {
  if not (0 <= departure < from.events.size and 0 <= arrival < to.events.size) { return false }

  front_at(to, to, arrival) < front_at(from, to, departure) - tolerance
    and whole_tail_at(to, to, arrival) < whole_tail_at(from, to, departure) - tolerance
}

spec fn Section.is_early(self, arrival: Int) -> Bool {
  arrives_ahead(@from, @to, @tolerance, 0, arrival)
    and front_at(@to, @to, arrival) < @earliest_front
}

spec fn Section.is_late(self, departure: Int) -> Bool {
  arrives_ahead(@from, @to, @tolerance, departure, @to.events.size - 1)
    and whole_tail_at(@from, @to, departure) > @latest_tail
}

// The arrivals before this one are set aside.
pub spec fn Section.first_column(self) -> Int {
  opaque

  claim 0 <= result <= @to.events.size and not @is_early(result)
  claim every j in 0..result { @is_early(j) }

  range_list(0, @to.events.size).find_where(j => not @is_early(j)) else @to.events.size
}

// So are the departures from this one on.
pub spec fn Section.last_row(self) -> Int {
  opaque

  claim 0 <= result <= @from.events.size and not @is_late(result - 1)
  claim every i in result..@from.events.size { @is_late(i) }

  (range_list(0, @from.events.size).find_last_where(i => not @is_late(i)) else -1) + 1
}

// A departure and an arrival that's on time for it are never set aside, however short the log is.
pub proof fn bags_on_time_are_kept(section: Section, departure: Int, arrival: Int) {
  spec table = section.table()

  require table.has_events(departure, arrival)
  require (table.arrivals[arrival].position - table.departures[departure].position).abs()
    <= section.tolerance

  claim departure < section.last_row() and arrival >= section.first_column()

  table_is_ordered(section)
  prove not section.is_early(arrival) and not section.is_late(departure)
}

fn Section.is_ahead(self, seen: Extent, due: Extent) -> Bool {
  seen.front < due.front - @tolerance and seen.tail < due.tail - @tolerance
}

// A section's first `count` arrivals are set aside. The same ones would be if its `earliest_front`
// were anything in `least_front..=greatest_front`.
pub data EarlyArrivals { count: Size, least_front: Int, greatest_front: Int }

pub fn Section.early_arrivals(self) -> EarlyArrivals {
  proved require @remembers(first_cell)
  claim result.count == @first_column() and result.are_of(@from, @to, @tolerance)

  var count: Size = 0, least_front = Int.min_value()
  while @from.events.size > 0 and count < @to.events.size {
    seen = Extent.measure(@to, @to, count)
    is_cut_off = @appear_outcome(seen.front) is :already_on_belt
    if not (is_cut_off and @is_ahead(seen, Extent.measure(@from, @to, 0))) { break }

    (count, least_front) = (count + 1, max(least_front, seen.front + 1))
  }

  EarlyArrivals { count, least_front, greatest_front: @earliest_front }
}

pub spec fn EarlyArrivals.are_of(self, from: Sensor, to: Sensor, tolerance: Int) -> Bool {
  (every j in 0..@count {
    arrives_ahead(from, to, tolerance, 0, j) and front_at(to, to, j) < @least_front
  })
    and not (arrives_ahead(from, to, tolerance, 0, @count)
      and front_at(to, to, @count) < @greatest_front)
}

// They may have been counted before it was known when the log begins.
pub fn EarlyArrivals.suit(self, section: Section) -> Bool {
  claim if result and @are_of(section.from, section.to, section.tolerance) {
    @count == section.first_column()
  }

  @least_front <= section.earliest_front <= @greatest_front
}

// Returns the cell after which only departures that are set aside are left.
pub fn Section.last_paired_cell(self, start: Waypoint) -> Waypoint {
  proved require @remembers(start), start.departure <= @last_row()
  claim result.departure == @last_row() and result.arrival == @to.events.size

  var cell = @last_cell()
  while cell.arrival > 0 and cell.departure > start.departure {
    due = Extent.measure(@from, @to, cell.departure - 1)
    is_cut_off = @vanish_outcome(due.tail) is :still_on_belt
    if not (is_cut_off and @is_ahead(Extent.measure(@to, @to, cell.arrival - 1), due)) { break }

    cell.departure -= 1
  }

  cell
}

// The section's table, down to the last departure that isn't set aside.
pub spec fn Section.paired_table(self) -> PlainTable {
  @table().part(0, 0, @last_row(), @to.events.size)
}

// What the cheapest alignment costs that leaves those shadows unmatched.
pub spec fn Section.least_cost(self) -> Int {
  @paired_table().after(0, @first_column()).total()
    + 1000 * (@first_column() + @from.events.size - @last_row())
}

// A table down to the last departure that's due by its last arrival. Whatever events follow, none
// of those departures is set aside.
pub spec fn settled(table: PlainTable) -> PlainTable {
  opaque

  claim result.is_part_of(table, 0, 0) and result.columns() == table.columns()
  claim result.rows() == 0 or is_due_by_end(table, result.rows() - 1)
  claim every i in result.rows()..table.rows() { not is_due_by_end(table, i) }

  last = range_list(0, table.rows()).find_last_where(i => is_due_by_end(table, i)) else -1
  table.part(0, 0, last + 1, table.columns())
}

pub spec fn is_due_by_end(table: PlainTable, departure: Int) -> Bool {
  table.has_events(departure, table.columns() - 1)
    and table.departures[departure].position <= table.arrivals[table.columns() - 1].position
}
