// Works out what happened to the bags between each sensor and the next.
part log_ends, proofs/section, proofs/log_ends

import ./aims { Aim, Aims, aimed_at, are_by_time }
import ./alignment {
  Alignment, Span, align, are_priced, goes_forward, left_before, is_path, pairings_in, uses_arrival,
  uses_departure,
}
import ./belt { runs_forward }
import ./cheapest { PlainTable }
import ./conveyor { Conveyor, Kind, Sensor, Transfer, have_no_events }
import ./pairing { Reach }
import ./shadows {
  Extent, Shadows, arrival_shadows, arrivals_are_readings, arrivals_of, readings_are_in_order,
  departure_shadows, departures_of, full_length, table_between, shadows_are_in_order,
  time_of_leaving, front_at, whole_tail_at,
}
import ./stops { have_quiet_stops }
import ./units { Distance, Time }
import ./waypoints {
  Waypoint, can_divide_at, cost_after, first_cell, is_waypoint_after, parts_add_up, rest_splits,
}

// `reach` is the farthest that a bag can be from where it's due and still be recognized.
// `tolerance` is the farthest that it can be without having slipped, and the most that its length
// can change without raising a doubt.
pub data Settings { reach: Distance, tolerance: Distance }

// `already_on_belt` and `still_on_belt` are bags that were between the sensors as the recording
// began or ended. The last two are unmatched shadows that a transfer accounts for.
pub type Outcome =
  | matched
  | slipped
  | merged
  | split
  | vanished
  | appeared
  | already_on_belt
  | still_on_belt
  | diverted
  | joined

// The belt from one sensor to the next. Distances are in millimeters, on that belt's odometer.
pub data Section {
  index: Size,
  from: read Sensor,
  to: read Sensor,
  reach: Reach,
  tolerance: i32,
  ends: LogEnds,
  aims: Aims,
} where tolerance >= 0

pub spec fn Section.is_section_of(
  self,
  conveyor: Conveyor,
  index: Int,
  settings: Settings,
) -> Bool {
  0 <= index < conveyor.sensors.size - 1
    and @index == index
    and identical(@from, conveyor.sensors[index])
    and identical(@to, conveyor.sensors[index + 1])
    and @reach == settings.reach.units
    and @tolerance == settings.tolerance.units
}

// It has just its own share of the transfers, in order, and each is aimed as it should be.
pub spec fn Section.aims_all(self, transfers: [Transfer]) -> Bool {
  opaque

  is_permutation(
    @aims.list.map(aim => aim.transfer),
    transfers.filter(transfer => transfer.section == @index),
  )
    and are_by_time(@aims.list)
    and every aim in @aims.list { aim.is_right(@from, @to, @tolerance) }
}

// Returns a section for each sensor but the last.
pub fn sections_of(conveyor: Conveyor, settings: Settings) -> List<Section> {
  // Every report is made of sections, so none is begun for a log that lacks a restart.
  proved require have_quiet_stops(conveyor.sensors)
  claim result.size == conveyor.sensors.size - 1
  claim every s in 0..result.size { result[s].is_section_of(conveyor, s, settings) }
  claim every s in 0..result.size { result[s].aims_all(conveyor.transfers else []) }
  claim every s in 0..result.size { result[s].allows_for_cuts(conveyor.sensors) }

  sensors = conveyor.sensors
  (start, end) = times_of_log(sensors)
  transfers = transfers_by_section(conveyor.transfers else [], sensors.size - 1)
  var sections = List<Section>()
  for index, to in sensors[1..] {
    invariant sections.size == index

    from = sensors[index]
    sections.push(Section {
      index,
      from,
      to,
      reach: settings.reach.units,
      tolerance: i32(settings.tolerance.units),
      ends: LogEnds.new(start, end, from, to, settings.tolerance),
      aims: Aims.new(transfers[index], from, to, settings.tolerance.units),
    })

    proof ends_allow_for_cuts(sections[index], sensors, start.units, end.units)
  }

  sections
}

fn transfers_by_section(transfers: [Transfer], count: Size) -> List<List<Transfer>> {
  claim result.size == count
  claim every s in 0..count {
    result[s] == transfers.filter(transfer => transfer.section == s)
  }

  var grouped = List.filled(count, List<Transfer>())
  for next in transfers { grouped[next.section].push(next) }

  grouped
}

// Returns the number of arrivals whose extents pass a test, which all the later ones have to fail.
pub fn Section.count_arrivals(self, test: fn(Extent) -> Bool) -> Size {
  @to.events.partition_point((blocked, cleared) => {
    test(Extent { front: @to.belt.traveled(blocked).units, tail: @to.belt.traveled(cleared).units })
  })
}

// Part of a section's table, from one waypoint to another. Its `middle` is a third, or is its end.
pub data Piece { section: Size, start: Waypoint, middle: Waypoint, end: Waypoint }
  where start.is_up_to(middle) and middle.is_up_to(end)

pub spec fn Piece.rows(self) -> Int { @end.departure - @start.departure }

pub spec fn Piece.columns(self) -> Int { @end.arrival - @start.arrival }

// It has only one sensor's events, and one half.
pub spec fn Piece.is_set_aside(self) -> Bool {
  (@rows() == 0 or @columns() == 0) and @middle == @end
}

// The number of the entries in a piece's alignment that use one of its section's events.
pub spec fn Piece.uses_of_departure(self, alignment: Alignment, index: Int) -> Int {
  within = index - @start.departure
  alignment.spans.count(span => uses_departure(span, within))
}

pub spec fn Piece.uses_of_arrival(self, alignment: Alignment, index: Int) -> Int {
  within = index - @start.arrival
  alignment.spans.count(span => uses_arrival(span, within))
}

// The alignment uses each of the piece's events once, and no others.
pub spec fn Piece.is_used_up_by(self, alignment: Alignment) -> Bool {
  opaque

  (every i: Size {
    @uses_of_departure(alignment, i) == Int(@start.departure <= i < @end.departure)
  })
    and every j: Size {
      @uses_of_arrival(alignment, j) == Int(@start.arrival <= j < @end.arrival)
    }
}

// Its sensors still have the events that are needed to go on from this cell.
pub spec fn Section.remembers(self, cell: Waypoint) -> Bool {
  @from.remembers(cell.departure) and @to.remembers(cell.arrival)
}

pub spec fn Section.table(self) -> PlainTable { table_between(@from, @to, @reach) }

pub proof fn table_is_ordered(section: Section) {
  claim section.table().is_ordered()

  shadows_are_in_order(section.from, section.to)
}

// The piece's share of its section's table.
pub spec fn Piece.table(self, whole: PlainTable) -> PlainTable {
  whole.part(@start.departure, @start.arrival, @end.departure, @end.arrival)
}

// Both its halves end at waypoints.
pub spec fn Piece.ends_at_waypoints(self, table: PlainTable) -> Bool {
  is_waypoint_after(table, @start, @middle) and is_waypoint_after(table, @middle, @end)
}

// Each ends at a waypoint, or at the table's last cell.
pub spec fn Piece.divides(self, table: PlainTable) -> Bool {
  can_divide_at(table, @start, @middle) and can_divide_at(table, @middle, @end)
}

// The alignment takes just its own cost off the least that the rest of the table can cost.
pub spec fn Piece.is_solved_by(self, alignment: Alignment, table: PlainTable) -> Bool {
  alignment.cost() == cost_after(table, @start) - cost_after(table, @end)
}

pub fn Section.last_cell(self) -> Waypoint {
  Waypoint { departure: @from.events.size, arrival: @to.events.size }
}

// A piece's shadows and their alignment. Indexes here count from the piece's start.
pub data Findings { departures: Shadows, arrivals: Shadows, alignment: Alignment }

// The second sensor's beam is blocked after the bag has left the first.
spec fn Section.arrives_after_leaving(self, departure: Int, arrival: Int) -> Bool {
  0 <= departure < @from.events.size
    and 0 <= arrival < @to.events.size
    and time_of_leaving(@from, @to, departure) < @to.events.history[arrival].blocked
}

// That's so of each departure and each arrival that any of the span's entries joins.
spec fn Section.bags_arrive_after_leaving(self, piece: Piece, span: Span) -> Bool {
  opaque

  every k in 0..span.count {
    every i in 0..span.move.departures {
      every j in 0..span.move.arrivals {
        @arrives_after_leaving(
          piece.start.departure + span.departure + k + i,
          piece.start.arrival + span.arrival + k + j,
        )
      }
    }
  }
}

pub fn Section.examine(self, piece: Piece) -> Findings {
  proved require @remembers(piece.start)
  claim @has_shadows(piece, result.departures, result.arrivals)
  claim piece.is_used_up_by(result.alignment)
  claim are_priced(result.alignment.spans, result.alignment.costs, piece.table(@table()))
  claim if piece.divides(@paired_table()) { piece.is_solved_by(result.alignment, @paired_table()) }

  claim if piece.is_set_aside() {
    result.alignment.cost() == 1000 * (piece.rows() + piece.columns())
  }

  claim is_path(result.alignment.spans, piece.rows(), piece.columns())
  claim result.alignment.lags.size == pairings_in(result.alignment.spans)

  // A bag never arrives before it left.
  claim every span in result.alignment.spans { @bags_arrive_after_leaving(piece, span) }

  Piece { start, middle, end, .. } = piece
  departures = departure_shadows(@from, @to, start.departure, end.departure)
  arrivals = arrival_shadows(@to, start.arrival, end.arrival)
  halfway = Waypoint {
    departure: middle.departure - start.departure,
    arrival: middle.arrival - start.arrival,
  }

  alignment = align(departures, arrivals, @reach, halfway)
  proof if piece.divides(@paired_table()) { halves_are_enough(self, piece) }
  prove every span in alignment.spans { @bags_arrive_after_leaving(piece, span) } by {
    span_goes_forward(self, piece, departures, arrivals, span)
  }

  Findings { departures, arrivals, alignment }
}

pub inline fn Section.exceeds_tolerance(self, error: i32) -> Bool {
  // An error below the negative limit wraps to one above the positive one.
  u32.wrap(error +% @tolerance) > u32.wrap(@tolerance) *% 2
}

pub inline fn Section.pair_outcome(self, lag: i32) -> Outcome {
  if @exceeds_tolerance(lag) { :slipped } else { :matched }
}

// Returns none for pairs, which each have their own outcome.
pub inline fn Section.fault_outcome(
  self,
  piece: Piece,
  findings: Findings,
  span: Span,
) -> Outcome? {
  proved require @remembers(piece.start),
    @has_shadows(piece, findings.departures, findings.arrivals)

  // A bag is only blamed on the section if it was expected at both sensors.
  claim if result == :vanished { @is_expected(piece.start.departure + span.departure) }
  claim if result == :appeared { @was_expected(piece.start.arrival + span.arrival) }

  // An unmatched shadow is diverted or joined just if a transfer is aimed at it, and no other is.
  claim (result == :diverted)
    == (span.move is :vanish and @diverts_at(piece.start.departure + span.departure) > 0)
  claim (result == :joined)
    == (span.move is :appear and @feeds_at(piece.start.arrival + span.arrival) > 0)

  match span.move {
    :pair => none
    :merge => :merged
    :split => :split
    :vanish if @is_aimed_at(:divert, piece.start.departure + span.departure) => :diverted
    :appear if @is_aimed_at(:feed, piece.start.arrival + span.arrival) => :joined
    :vanish => @ends.vanish_outcome(@where_due(piece, findings, span.departure).tail)
    :appear => @ends.appear_outcome(findings.arrivals.positions[span.arrival])
  }
}

// If that shadow is unmatched, the earliest of the transfers that are aimed at it accounts for it.
pub fn Section.is_aimed_at(self, kind: Kind, event: Size) -> Bool { @aims.count(kind, event) > 0 }

// In these two, the index counts from the piece's start.
pub inline fn Section.where_due(self, piece: Piece, findings: Findings, departure: Size) -> Extent {
  proved require @remembers(piece.start)

  findings.departures.extent(departure, @from, piece.start.departure)
}

pub inline fn Section.where_seen(self, piece: Piece, findings: Findings, arrival: Size) -> Extent {
  proved require @remembers(piece.start)

  findings.arrivals.extent(arrival, @to, piece.start.arrival)
}

pub spec fn Section.diverts_at(self, departure: Int) -> Int {
  aimed_at(@aims.list, :divert, departure)
}

pub spec fn Section.feeds_at(self, arrival: Int) -> Int { aimed_at(@aims.list, :feed, arrival) }

// Some arrival's shadow overlaps or touches the stretch of belt where this departure's was due,
// once that's widened by the tolerance. All of a long shadow counts.
pub spec fn Section.has_shadow_where_due(self, departure: Int) -> Bool {
  opaque

  due = departures_of(@from, @to).get(departure) else return false
  any j in 0..@to.events.size {
    front = arrivals_of(@to)[j].position
    front <= due.position + full_length(@from, departure) + @tolerance
      and front + full_length(@to, j) >= due.position - @tolerance
  }
}
