// Tallies a log in rounds, while it's being read, so that few of its events have to be kept.
part proofs/rounds

import parallel
import ./bulk_input { BulkReader, Declined }
import ./conveyor { Conveyor, Sensor, are_whole }
import ./pairing { Reach }
import ./pieces {
  all_pieces, begin_a_cover, cover, end_of, first_settled_pieces, lead, next_settled_pieces,
  pieces_stay_settled, remaining_pieces, settled_pieces_lead_on, usual_spacing,
}
import ./section {
  Piece, Section, SetAsideArrivals, Settings, sections_of, set_aside_arrivals_stay,
}
import ./shadows { shadows_are_in_order, table_between, table_grows }
import ./stops {
  find_busy_stop, have_quiet_stops, most_events_in_a_stop, remember_latest_events, stops_stay_quiet,
}
import ./tallies {
  RunningTally, Subtotal, Tally, account_for, are_subtotals_of, finish_tallies, subtotals_of,
}

// Returns a tally for each section, in the line's order, and a conveyor that has forgotten most of
// its events.
pub fn tally_while_reading<E: Copy>(
  take reader: BulkReader,
  read_at: concurrent fn(Int, edit [u8]) -> Int fails E,
  settings: Settings,
  spacing: Size = usual_spacing,
) -> (Conveyor, List<Tally>) {
  claim if succeeds { account_for(result.1, result.0) }

  var conveyor = reader.empty_conveyor(), tallier = Tallier.new(conveyor, settings, spacing)
  while not reader.is_done() {
    invariant tallier.is_within(conveyor) and tallier.is_settled(conveyor)
    invariant reader.has_begun() or (tallier.is_new() and are_whole(conveyor.sensors))
    invariant have_quiet_stops(conveyor.sensors) and remember_latest_events(conveyor.sensors)

    spec before = conveyor
    reader.read_round(edit conveyor, read_at)
    if find_busy_stop(conveyor.sensors) is not none { fail Declined {} }

    proof {
      tallier_stays_settled(tallier, before, conveyor)
      stops_stay_quiet(before, conveyor)
    }

    tallier.catch_up(edit conveyor)
  }

  // Unless the rows are in order of time, a later round can move the log's beginning back.
  sections = sections_of(conveyor, settings)
  for s, section in sections {
    if not tallier.sections[s].sets_aside_the_same(section) { fail Declined {} }
  }

  tallies = tallier.finish(conveyor, sections)
  (conveyor, tallies)
}

// `set_aside` is none until a piece has been tallied. `pending` departures were left over after the
// latest search for waypoints.
type Progress { so_far: RunningTally, set_aside: SetAsideArrivals? = none, pending: Size = 0 }

type Tallier { settings: Settings, spacing: Size, sections: List<Progress> }
  claim every s in 0..@sections.size { @sections[s].so_far.section == s }

// It has tallied only events that the conveyor has had, and none that it needs is forgotten.
spec fn Tallier.is_within(self, conveyor: Conveyor) -> Bool {
  @sections.size == conveyor.sensors.size - 1 and every s in 0..@sections.size {
    @sections[s].so_far.reached.departure <= conveyor.sensors[s].events.size
      and @sections[s].so_far.reached.arrival <= conveyor.sensors[s + 1].events.size
      and conveyor.sensors[s].remembers(@sections[s].so_far.reached.departure)
      and conveyor.sensors[s + 1].remembers(@sections[s].so_far.reached.arrival)
  }
}

spec fn Tallier.is_new(self) -> Bool {
  every s in 0..@sections.size { @sections[s].so_far.tallied.size == 0 }
}

// No later event can change what it has tallied, unless it moves the log's beginning back.
spec fn Progress.is_settled(self, from: Sensor, to: Sensor, reach: Int, tolerance: Int) -> Bool {
  opaque

  set_aside = @set_aside else return @so_far.tallied.size == 0
  begin_a_cover(@so_far.tallied, set_aside.count, table_between(from, to, reach))
    and set_aside.are_of(from, to, tolerance)
}

spec fn Progress.is_settled_in(self, section: Section) -> Bool {
  @is_settled(section.from, section.to, section.reach, section.tolerance)
}

spec fn Tallier.is_settled(self, conveyor: Conveyor) -> Bool {
  @sections.size == conveyor.sensors.size - 1 and every s in 0..@sections.size {
    @sections[s].is_settled(
      conveyor.sensors[s],
      conveyor.sensors[s + 1],
      @settings.reach.units,
      @settings.tolerance.units,
    )
  }
}

// The section sets aside the same arrivals as the pieces that were tallied did.
fn Progress.sets_aside_the_same(self, section: Section) -> Bool {
  @set_aside?.are_confirmed_by(section) else true
}

spec fn Tallier.sets_aside_the_same(self, sections: [Section]) -> Bool {
  sections.size == @sections.size
    and every s in 0..sections.size { @sections[s].sets_aside_the_same(sections[s]) }
}

fn Tallier.new(conveyor: Conveyor, settings: Settings, spacing: Size) -> Tallier {
  proved require are_whole(conveyor.sensors)
  claim result.is_within(conveyor) and result.is_new() and result.is_settled(conveyor)
  claim result.settings == settings
    and every progress in result.sections { progress.set_aside is none }

  var sections = List<Progress>()
  for section in 0..conveyor.sensors.size - 1 {
    sections.push(Progress { so_far: RunningTally.new(section) })
  }

  Tallier { settings, spacing, sections }
}

// Tallies what no later event can change, and has the logs forget the events that it's done with.
fn Tallier.catch_up(edit self, edit conveyor: Conveyor) {
  proved require @is_within(conveyor), @is_settled(conveyor), have_quiet_stops(conveyor.sensors)
  proved require remember_latest_events(conveyor.sensors)
  claim @is_within(conveyor) and @is_settled(conveyor) and @settings == old @settings
  claim have_quiet_stops(conveyor.sensors) and remember_latest_events(conveyor.sensors)

  @add_settled_pieces(conveyor, sections_of(conveyor, @settings))
  spec before = conveyor
  for place in 0..conveyor.sensors.size {
    edit sensor = conveyor.sensors[place]
    departures_done = @sections.get(place)?.so_far.reached.departure else sensor.events.size
    arrivals_done = @sections.get(place - 1)?.so_far.reached.arrival else sensor.events.size

    // A shadow's gap is measured from the event before it, and a stop may go on in the next round.
    needed = min(departures_done, arrivals_done) - 1
    sensor.forget_before(min(needed, sensor.events.size - most_events_in_a_stop))
  }

  proof tallier_stays_settled(self, before, conveyor)
}

fn Tallier.finish(take self, conveyor: Conveyor, sections: [Section]) -> List<Tally> {
  proved require @is_within(conveyor), @is_settled(conveyor), have_quiet_stops(conveyor.sensors)
  proved require @sets_aside_the_same(sections)
  proved require every s in 0..sections.size { sections[s].is_section_of(conveyor, s, @settings) }
  claim account_for(result, conveyor)

  pieces = parallel.filled_by(sections.size, s => @sections[s].last_pieces(sections[s], @spacing))
  var running = List<RunningTally>()
  for progress in take @sections { running.push(take progress.so_far) }
  finish_tallies(running, sections, pieces)
}

// Returns the pieces that complete a section, once its log has been read.
fn Progress.last_pieces(self, section: Section, spacing: Size) -> List<Piece> {
  proved require @so_far.section == section.index, @is_ready_for(section)
  proved require @sets_aside_the_same(section)
  claim lead(result, @so_far.section, @so_far.reached, section.last_cell())
    and cover(@so_far.tallied + result, section)
  claim every piece in result { @so_far.reached.is_up_to(piece.start) }

  if @set_aside is none { return all_pieces(section, spacing) }

  later = remaining_pieces(section, @so_far.reached, spacing)
  proof settled_pieces_lead_on(@so_far.tallied[1..], later, section)
  later
}

fn Tallier.add_settled_pieces(edit self, conveyor: Conveyor, sections: [Section]) {
  proved require @is_within(conveyor), @is_settled(conveyor), sections.size == @sections.size
  proved require every s in 0..sections.size { sections[s].is_section_of(conveyor, s, @settings) }
  claim @is_within(conveyor) and @is_settled(conveyor) and @settings == old @settings

  pieces = parallel.filled_by(sections.size, s => @sections[s].next_pieces(sections[s], @spacing))
  found = subtotals_of(sections, pieces)
  spec before = @sections
  for s, section in sections {
    invariant every t in s..sections.size { identical(@sections[t], before[t]) }
    invariant every t in 0..s { @sections[t].is_ready_for(sections[t]) }

    @sections[s].advance(section, pieces[s], found[s])
  }
}

// It would still be settled after these pieces.
spec fn Progress.can_go_on_with(self, pieces: [Piece], section: Section) -> Bool {
  opaque

  end = end_of(pieces, pieces.size, @so_far.reached)
  lead(pieces, @so_far.section, @so_far.reached, end)
    and end.is_up_to(section.last_cell())
    and if @set_aside is some(set_aside) {
      begin_a_cover(@so_far.tallied + pieces, set_aside.count, section.table())
    } else {
      pieces.size == 0 or begin_a_cover(pieces, section.first_column(), section.table())
    }
}

// It's settled, and the section has the events that it needs to go on.
spec fn Progress.is_ready_for(self, section: Section) -> Bool {
  @so_far.reached.is_up_to(section.last_cell())
    and section.remembers(@so_far.reached)
    and @is_settled_in(section)
}

// Returns the pieces that have become settled.
fn Progress.next_pieces(self, section: Section, spacing: Size) -> List<Piece> {
  proved require @so_far.section == section.index, @is_ready_for(section)
  claim @can_go_on_with(result, section)
  claim every piece in result {
    piece.section == section.index and @so_far.reached.is_up_to(piece.start)
  }

  if not @is_worth_searching(section) { return [] }
  if @set_aside is none { return first_settled_pieces(section, spacing) }

  next_settled_pieces(section, @so_far.reached, spacing)
}

fn Progress.advance(edit self, section: Section, pieces: [Piece], found: [Subtotal]) {
  proved require section.remembers(@so_far.reached), @is_settled_in(section)
  proved require @can_go_on_with(pieces, section), are_subtotals_of(found, pieces)
  claim @so_far.section == old @so_far.section and @is_ready_for(section)

  was_searched = @is_worth_searching(section)
  if @set_aside is none and not pieces.is_empty() { @set_aside = section.set_aside_arrivals() }
  @so_far.add(pieces, found)
  if was_searched {
    @pending = section.from.events.size - @so_far.reached.departure
  }
}

// A section that had no waypoints isn't searched again until it's twice as long.
fn Progress.is_worth_searching(self, section: Section) -> Bool {
  section.from.events.size - @so_far.reached.departure >= 2 * @pending
}
