// Tallies a log in rounds, while it's being read, so that few of its events have to be kept.
part proofs/rounds

import parallel
import ./bulk_input { BulkReader, Declined }
import ./conveyor { Conveyor, Sensor, are_whole }
import ./pairing { Reach }
import ./pieces {
  are_cut_from, begin_with, by_section, complete, cover, first_pieces, cuts_are_completed,
  cuts_stay, end_of, lead, pieces_after, usual_spacing,
}
import ./section {
  Piece, Section, SetAsideArrivals, Settings, sections_of, set_aside_arrivals_stay, settled,
}
import ./shadows { shadows_are_in_order, table_between, table_grows }
import ./stops {
  find_busy_stop, have_quiet_stops, most_events_in_a_stop, remember_latest_events, stops_stay_quiet,
}
import ./tallies { Subtotal, Tally, account_for, arrivals_in, departures_in }
import ./waypoints { Waypoint, first_cell }

// A section's table has been tallied up to `reached`. `pending` departures were left over then.
// `set_aside` has the arrivals that were set aside, once any piece has been tallied.
type Progress {
  section: Size,
  reached: Waypoint = first_cell,
  pending: Size = 0,
  set_aside: SetAsideArrivals? = none,
  subtotal: Subtotal = Subtotal.new(),
  tallied: ProofOnly<List<Piece>> = proof_only([]),
}
  // Each piece, in whichever round, was tallied once and began where the one before it ended.
  claim lead(@tallied, @section, first_cell, @reached)
  claim @subtotal.departures() == @reached.departure and @subtotal.arrivals() == @reached.arrival

// Adds the next pieces, and what was found in each.
fn Progress.add(edit self, pieces: [Piece], found: [Subtotal]) {
  proved require lead(pieces, @section, @reached, end_of(pieces, pieces.size, @reached))
  proved require found.size == pieces.size
  proved require every k in 0..pieces.size {
    found[k].departures() == pieces[k].rows() and found[k].arrivals() == pieces[k].columns()
  }

  claim @section == old @section
    and @set_aside == old @set_aside
    and @tallied == old @tallied + pieces
  claim @reached == end_of(pieces, pieces.size, old @reached)
  claim (old @reached).is_up_to(@reached)

  spec start = @reached
  var subtotal = replace(edit @subtotal, Subtotal.new()), reached = @reached
  for k, piece in pieces {
    invariant reached == end_of(pieces, k, start) and start.is_up_to(reached)

    subtotal.add(found[k])
    reached = piece.end
  }

  (@subtotal, @reached) = (subtotal, reached)
  @tallied = proof_only(@tallied + pieces)
}

fn Progress.tally(self, section: Section) -> Tally {
  // A section is ranked on pieces that cover it.
  proved require cover(@tallied, section)
  claim result.section == section.index
  claim departures_in(result.counts) == section.from.events.size
  claim arrivals_in(result.counts) == section.to.events.size

  @subtotal.tally(section)
}

// Returns a tally for each section, in the line's order.
pub fn tally_sections(
  conveyor: Conveyor,
  settings: Settings,
  spacing: Size = usual_spacing,
) -> List<Tally> {
  proved require are_whole(conveyor.sensors), have_quiet_stops(conveyor.sensors)
  claim account_for(result, conveyor)

  Tallier.new(conveyor, settings, spacing).finish(conveyor, sections_of(conveyor, settings))
}

// Does the same while the events are read, so that few of them have to be kept. The conveyor that
// it returns has forgotten most of them.
pub fn tally_while_reading<E: Copy>(
  take reader: BulkReader,
  read_at: concurrent fn(Int, edit [u8]) -> Int fails E,
  settings: Settings,
  spacing: Size = usual_spacing,
) -> (Conveyor, List<Tally>) {
  claim if succeeds { account_for(result.1, result.0) }

  var conveyor = reader.empty_conveyor(), tallier = Tallier.new(conveyor, settings, spacing)
  while not reader.is_done() {
    invariant tallier.is_within(conveyor) and tallier.has_cut(conveyor)
    invariant tallier.settings == settings
    invariant reader.has_begun() or (tallier.is_new() and are_whole(conveyor.sensors))
    invariant have_quiet_stops(conveyor.sensors) and remember_latest_events(conveyor.sensors)

    spec before = conveyor
    reader.read_round(edit conveyor, read_at)
    if find_busy_stop(conveyor.sensors) is not none { fail Declined {} }

    proof {
      keeps_its_cuts(tallier, before, conveyor)
      stops_stay_quiet(before, conveyor)
    }

    tallier.catch_up(edit conveyor)
  }

  // Unless the rows are in order of time, a later round can move the log's beginning back.
  sections = sections_of(conveyor, settings)
  for s, section in sections {
    if not tallier.sections[s].suits(section) { fail Declined {} }
  }

  tallies = tallier.finish(conveyor, sections)
  (conveyor, tallies)
}

type Tallier { settings: Settings, spacing: Size, sections: List<Progress> }
  claim every s in 0..@sections.size { @sections[s].section == s }

// It has tallied only events that the conveyor has had, and none that it needs is forgotten.
spec fn Tallier.is_within(self, conveyor: Conveyor) -> Bool {
  @sections.size == conveyor.sensors.size - 1 and every s in 0..@sections.size {
    @sections[s].reached.departure <= conveyor.sensors[s].events.size
      and @sections[s].reached.arrival <= conveyor.sensors[s + 1].events.size
      and conveyor.sensors[s].remembers(@sections[s].reached.departure)
      and conveyor.sensors[s + 1].remembers(@sections[s].reached.arrival)
  }
}

spec fn Tallier.is_new(self) -> Bool {
  every s in 0..@sections.size { @sections[s].tallied.size == 0 }
}

// The pieces that it has tallied begin with the arrivals that are set aside, and then meet only at
// waypoints.
spec fn Progress.has_cut(self, from: Sensor, to: Sensor, reach: Int, tolerance: Int) -> Bool {
  opaque

  set_aside = @set_aside else return @tallied.size == 0
  table = table_between(from, to, reach)
  begin_with(@tallied, set_aside.count)
    and are_cut_from(@tallied, 1, table)
    and table.has_events(0, set_aside.count)
    and set_aside.are_of(from, to, tolerance)
}

spec fn Progress.has_cut_section(self, section: Section) -> Bool {
  @has_cut(section.from, section.to, section.reach, section.tolerance)
}

spec fn Tallier.has_cut(self, conveyor: Conveyor) -> Bool {
  @sections.size == conveyor.sensors.size - 1 and every s in 0..@sections.size {
    @sections[s].has_cut(
      conveyor.sensors[s],
      conveyor.sensors[s + 1],
      @settings.reach.units,
      @settings.tolerance.units,
    )
  }
}

// The section sets aside the same arrivals as the pieces that were tallied did.
fn Progress.suits(self, section: Section) -> Bool {
  @set_aside?.are_confirmed_by(section) else true
}

spec fn Tallier.suits(self, sections: [Section]) -> Bool {
  sections.size == @sections.size
    and every s in 0..sections.size { @sections[s].suits(sections[s]) }
}

fn Tallier.new(conveyor: Conveyor, settings: Settings, spacing: Size) -> Tallier {
  proved require are_whole(conveyor.sensors)
  claim result.is_within(conveyor) and result.is_new() and result.has_cut(conveyor)
  claim result.settings == settings
    and every progress in result.sections { progress.set_aside is none }

  var sections = List<Progress>()
  for section in 0..conveyor.sensors.size - 1 { sections.push(Progress { section }) }
  Tallier { settings, spacing, sections }
}

// Tallies what no later event can change, and has the logs forget the events that it's done with.
fn Tallier.catch_up(edit self, edit conveyor: Conveyor) {
  proved require @is_within(conveyor), @has_cut(conveyor), have_quiet_stops(conveyor.sensors)
  proved require remember_latest_events(conveyor.sensors)
  claim @is_within(conveyor) and @has_cut(conveyor) and @settings == old @settings
  claim have_quiet_stops(conveyor.sensors) and remember_latest_events(conveyor.sensors)

  @advance(conveyor, sections_of(conveyor, @settings), is_complete: false)
  spec before = conveyor
  for place in 0..conveyor.sensors.size {
    edit sensor = conveyor.sensors[place]
    departures_done = @sections.get(place)?.reached.departure else sensor.events.size
    arrivals_done = @sections.get(place - 1)?.reached.arrival else sensor.events.size

    // A shadow's gap is measured from the event before it, and a stop may go on in the next round.
    needed = min(departures_done, arrivals_done) - 1
    sensor.forget_before(min(needed, sensor.events.size - most_events_in_a_stop))
  }

  proof keeps_its_cuts(self, before, conveyor)
}

fn Tallier.finish(take self, conveyor: Conveyor, sections: [Section]) -> List<Tally> {
  proved require @is_within(conveyor), @has_cut(conveyor), have_quiet_stops(conveyor.sensors)
  proved require @suits(sections)
  proved require every s in 0..sections.size { sections[s].is_section_of(conveyor, s, @settings) }
  claim account_for(result, conveyor)

  @advance(conveyor, sections, is_complete: true)
  var tallies = List<Tally>()
  for s, section in sections { tallies.push(@sections[s].tally(section)) }
  tallies
}

fn Tallier.advance(edit self, conveyor: Conveyor, sections: [Section], is_complete: Bool) {
  proved require @is_within(conveyor), @has_cut(conveyor), have_quiet_stops(conveyor.sensors)
  proved require sections.size == @sections.size
  proved require every s in 0..sections.size { sections[s].is_section_of(conveyor, s, @settings) }
  proved require if is_complete { @suits(sections) }
  claim @is_within(conveyor) and @settings == old @settings
  claim if is_complete {
    every s in 0..@sections.size { cover(@sections[s].tallied, sections[s]) }
  } else {
    @has_cut(conveyor)
  }

  pieces = parallel.filled_by(sections.size, s => {
    @sections[s].next_pieces(sections[s], @spacing, is_complete)
  })

  prove every piece in pieces.flat_map(own => own) {
    piece.section < sections.size and sections[piece.section].remembers(piece.start)
  }

  found = by_section(
    parallel.map(pieces.flatten(), piece => Subtotal.of(sections[piece.section], piece)),
    pieces,
  )

  spec before = @sections
  for s, section in sections {
    invariant every t in s..sections.size { identical(@sections[t], before[t]) }
    invariant every t in 0..s { @sections[t].has_advanced(sections[t], is_complete) }

    @sections[s].advance(section, pieces[s], found[s], proof_only(is_complete))
  }
}

// It can go on with these pieces.
spec fn Progress.is_followed_by(
  self,
  pieces: [Piece],
  section: Section,
  is_complete: Bool,
) -> Bool {
  opaque

  end = end_of(pieces, pieces.size, @reached)
  lead(pieces, @section, @reached, end)
    and end.is_up_to(section.last_cell())
    and if is_complete {
      cover(@tallied + pieces, section)
    } else {
      are_cut_from(@tallied + pieces, 1, section.table())
        and (@set_aside is not none
          or pieces.size == 0
          or (begin_with(pieces, section.first_column())
            and section.table().has_events(0, section.first_column())))
    }
}

spec fn Progress.has_advanced(self, section: Section, is_complete: Bool) -> Bool {
  @reached.is_up_to(section.last_cell())
    and section.remembers(@reached)
    and if is_complete { cover(@tallied, section) } else { @has_cut_section(section) }
}

fn Progress.advance(
  edit self,
  section: Section,
  pieces: [Piece],
  found: [Subtotal],
  _is_complete: ProofOnly<Bool>,
) {
  proved require section.remembers(@reached), @has_cut_section(section)
  proved require @is_followed_by(pieces, section, _is_complete), found.size == pieces.size
  proved require every k in 0..pieces.size {
    found[k].departures() == pieces[k].rows() and found[k].arrivals() == pieces[k].columns()
  }

  claim @section == old @section and @has_advanced(section, _is_complete)

  was_due = @is_due(section)
  if @set_aside is none and not pieces.is_empty() { @set_aside = section.set_aside_arrivals() }
  @add(pieces, found)
  if was_due { @pending = section.from.events.size - @reached.departure }
}

// A section that had no waypoints isn't searched again until it's twice as long.
fn Progress.is_due(self, section: Section) -> Bool {
  section.from.events.size - @reached.departure >= 2 * @pending
}

fn Progress.next_pieces(self, section: Section, spacing: Size, is_complete: Bool) -> List<Piece> {
  proved require @reached.is_up_to(section.last_cell()), section.remembers(@reached)
  proved require @section == section.index, @has_cut_section(section)
  proved require if is_complete { @suits(section) }
  claim @is_followed_by(result, section, is_complete)
  claim every piece in result {
    piece.section == section.index and @reached.is_up_to(piece.start)
  }

  if not is_complete and not @is_due(section) { return [] }
  if @set_aside is none { return first_pieces(section, spacing, is_complete) }

  later = pieces_after(section, @reached, spacing, is_complete)
  proof if is_complete { cuts_are_completed(@tallied, later, section) }
  later
}
