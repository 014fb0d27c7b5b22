// Divides the sections' tables into pieces that fit in a core's cache.
//
// A section begins with an *opening* piece, which has the arrivals that are set aside, and ends
// with a *closing* one, which has the departures that are. Either may be empty. The pieces between
// them meet at waypoints, so if there are no waypoints, there's just one.
//
// While a log is still being read, a piece is *settled* if no later event can change its alignment.
part proofs/pieces

import parallel
import ./alignment { Alignment, are_priced }
import ./cheapest { PlainTable, starts_at_zero, table_of }
import ./section {
  Piece, Section, settled, settled_rows_are_paired, settled_rows_stay, table_is_ordered,
}
import ./shadows { arrival_shadows, departure_shadows }
import ./waypoints {
  Waypoint, cost_after, find_waypoint, first_cell, is_waypoint_after, waypoint_after_stays,
  waypoint_stays,
}

// A waypoint is looked for once in this many departures.
pub const usual_spacing = 4096

// The departures that are searched for one, and the arrivals beyond that number that they may need.
const search_size = 96
const spare_arrivals = 32

// Where the first `count` of some pieces end, if they begin at `start`.
pub spec fn end_of(pieces: [Piece], count: Int, start: Waypoint) -> Waypoint {
  if 0 < count <= pieces.size { pieces[count - 1].end } else { start }
}

// The pieces lead from `start` to `end` of one section's table, with no gap or overlap.
pub spec fn lead(pieces: [Piece], section: Int, start: Waypoint, end: Waypoint) -> Bool {
  end_of(pieces, pieces.size, start) == end and every k in 0..pieces.size {
    pieces[k].section == section and pieces[k].start == end_of(pieces, k, start)
  }
}

spec fn is_opening(piece: Piece, set_aside_arrivals: Int) -> Bool {
  piece.is_set_aside() and piece.end.departure == 0 and piece.end.arrival == set_aside_arrivals
}

spec fn is_closing(piece: Piece, section: Section) -> Bool {
  piece.is_set_aside()
    and piece.start.departure == section.last_row()
    and piece.start.arrival == section.to.events.size
    and piece.end == section.last_cell()
}

// They meet at waypoints, whatever events follow those of the table.
pub spec fn are_settled(pieces: [Piece], table: PlainTable) -> Bool {
  every piece in pieces { piece.ends_at_waypoints(settled(table)) }
}

// They're an opening piece, and then settled ones.
pub spec fn begin_a_cover(pieces: [Piece], set_aside_arrivals: Int, table: PlainTable) -> Bool {
  [opening, ..] = pieces else return false
  is_opening(opening, set_aside_arrivals)
    and table.has_events(0, set_aside_arrivals)
    and are_settled(pieces[1..], table)
}

// They meet at waypoints until the last, which is a closing piece.
pub spec fn end_a_cover(pieces: [Piece], section: Section) -> Bool {
  closing = pieces.last() else return false
  is_closing(closing, section)
    and every piece in pieces[..pieces.size - 1] { piece.divides(section.paired_table()) }
}

// They make up the whole section.
pub spec fn cover(pieces: [Piece], section: Section) -> Bool {
  [opening, ..] = pieces else return false
  lead(pieces, section.index, first_cell, section.last_cell())
    and is_opening(opening, section.first_column())
    and end_a_cover(pieces[1..], section)
}

// `pieces` has a list for each section.
pub spec fn cover_all(pieces: [List<Piece>], sections: [Section]) -> Bool {
  pieces.size == sections.size
    and every s in 0..sections.size { sections[s].index == s and cover(pieces[s], sections[s]) }
}

// Between them, the alignments of pieces that cover a section use each of its events exactly once.
pub proof fn each_event_is_used_once(section: Section, pieces: [Piece], alignments: [Alignment]) {
  require cover(pieces, section), alignments.size == pieces.size
  require section.remembers(first_cell)
  require every k in 0..pieces.size {
    section.examine(pieces[k]) returns _ and section.examine(pieces[k]).alignment == alignments[k]
  }

  claim every i: Size {
    range_list(0, pieces.size).sum(k => pieces[k].uses_of_departure(alignments[k], i))
      == Int(i < section.from.events.size)
  } by {
    departure_is_used_once(section, pieces, alignments, pieces.size, i)
  }

  claim every j: Size {
    range_list(0, pieces.size).sum(k => pieces[k].uses_of_arrival(alignments[k], j))
      == Int(j < section.to.events.size)
  } by {
    arrival_is_used_once(section, pieces, alignments, pieces.size, j)
  }
}

// And their entries cost exactly what the section's plain table says that the cheapest do, with the
// shadows that are set aside left unmatched.
pub proof fn costs_are_the_plain_tables(
  section: Section,
  pieces: [Piece],
  alignments: [Alignment],
) {
  require cover(pieces, section), alignments.size == pieces.size
  require section.remembers(first_cell)
  require every k in 0..pieces.size {
    section.examine(pieces[k]) returns _ and section.examine(pieces[k]).alignment == alignments[k]
  }

  claim every k in 0..pieces.size {
    are_priced(alignments[k].spans, alignments[k].costs, pieces[k].table(section.table()))
  }

  claim alignments.sum(alignment => alignment.cost()) == section.least_cost()

  settled_rows_are_paired(section)
  costs_add_up(section, pieces, alignments, pieces.size - 1)
  starts_at_zero(section.paired_table().after(section.last_row(), section.to.events.size))
}

// Returns each section's pieces, in order.
pub fn divide_into_pieces(sections: [Section], spacing: Size = usual_spacing) -> List<List<Piece>> {
  proved require every section in sections { section.remembers(first_cell) }
  claim result.size == sections.size
  claim every s in 0..sections.size { cover(result[s], sections[s]) }

  parallel.map(sections, section => all_pieces(section, spacing))
}

pub fn all_pieces(section: Section, spacing: Size) -> List<Piece> {
  proved require section.remembers(first_cell)
  claim cover(result, section)

  opening = opening_piece(section)
  [opening] + remaining_pieces(section, opening.end, spacing)
}

// Returns the rest of a section's pieces, from a cell that earlier ones have reached.
pub fn remaining_pieces(section: Section, start: Waypoint, spacing: Size) -> List<Piece> {
  proved require settled(section.table()).has_cell(start.departure, start.arrival)
  proved require section.remembers(start)
  claim lead(result, section.index, start, section.last_cell()) and end_a_cover(result, section)
  claim every piece in result { start.is_up_to(piece.start) }

  waypoints = waypoints_from(section, start, spacing)
  proof waypoints_are_paired(waypoints, section)
  closing = closing_piece(section, start)
  var pieces = pieces_between(section.index, waypoints)

  // One more piece leads to the closing one, by way of any waypoint that's left over.
  unused = waypoints[2 * pieces.size..]
  middle = unused.get(1) else closing.start
  pieces.push(Piece { section: section.index, start: unused[0], middle, end: closing.start })
  pieces.push(closing)
  pieces
}

// Returns the opening piece and the settled ones after it, or nothing until one is settled.
pub fn first_settled_pieces(section: Section, spacing: Size) -> List<Piece> {
  proved require section.remembers(first_cell)
  claim lead(result, section.index, first_cell, end_of(result, result.size, first_cell))
  claim end_of(result, result.size, first_cell).is_up_to(section.last_cell())
  claim result.size == 0 or begin_a_cover(result, section.first_column(), section.table())

  opening = opening_piece(section)
  later = next_settled_pieces(section, opening.end, spacing)
  if later.is_empty() { [] } else { [opening] + later }
}

// Returns the pieces that are settled, from a cell that earlier ones have reached.
pub fn next_settled_pieces(section: Section, start: Waypoint, spacing: Size) -> List<Piece> {
  proved require settled(section.table()).has_cell(start.departure, start.arrival)
  proved require section.remembers(start)
  claim lead(result, section.index, start, end_of(result, result.size, start))
  claim are_settled(result, section.table())
  claim result.size == 0 or section.table().has_events(start.departure, start.arrival)
  claim every piece in result { start.is_up_to(piece.start) }
  claim end_of(result, result.size, start).is_up_to(section.last_cell())

  pieces_between(section.index, waypoints_from(section, start, spacing))
}

fn opening_piece(section: Section) -> Piece {
  proved require section.remembers(first_cell)

  end = Waypoint { departure: 0, arrival: section.set_aside_arrivals().count }
  Piece { section: section.index, start: first_cell, middle: end, end }
}

fn closing_piece(section: Section, reached: Waypoint) -> Piece {
  proved require section.remembers(reached), reached.departure <= section.last_row()

  end = section.last_cell()
  Piece { section: section.index, start: section.last_paired_cell(reached), middle: end, end }
}

// A piece has two halves, so the last waypoint may be left over.
fn pieces_between(section: Size, waypoints: [Waypoint]) -> List<Piece> {
  List.filled_by((waypoints.size - 1) / 2, at => Piece {
    section,
    start: waypoints[2 * at],
    middle: waypoints[2 * at + 1],
    end: waypoints[2 * at + 2],
  })
}

// Each is a waypoint of what follows the one before it.
spec fn form_a_chain(waypoints: [Waypoint], table: PlainTable) -> Bool {
  every k in 1..waypoints.size { is_waypoint_after(table, waypoints[k - 1], waypoints[k]) }
}

// Returns `start`, and then the waypoints that are found after it.
fn waypoints_from(section: Section, start: Waypoint, spacing: Size) -> List<Waypoint> {
  require spacing > 0
  spec table = settled(section.table())
  proved require table.has_cell(start.departure, start.arrival), section.remembers(start)
  claim result.first() == start and form_a_chain(result, table)
  claim every waypoint in result { start.is_up_to(waypoint) }
  claim result.size == 1 or section.table().has_events(start.departure, start.arrival)

  candidates = parallel.filled_by((section.from.events.size - start.departure) / spacing, at => {
    find_near(section, start.departure + (at + 1) * spacing, start.arrival)
  })

  var waypoints: List<Waypoint> = [start]
  for candidate in candidates {
    // A candidate is skipped if its search began before the latest waypoint.
    invariant form_a_chain(waypoints, table)

    // A waypoint holds for any table that has all of the events that were searched for it.
    latest = waypoints[waypoints.size - 1]
    if candidate is some(found) and latest.is_up_to(found.corner) {
      proof waypoint_after_stays(table, found.corner, found.waypoint, table, latest)
      waypoints.push(found.waypoint)
    }
  }

  waypoints
}

// `waypoint` was found among the events after `corner`.
type Candidate { corner: Waypoint, waypoint: Waypoint }

// Looks for a waypoint soon after this departure, and at no arrival before `first_arrival`.
fn find_near(section: Section, departure: Size, first_arrival: Size) -> Candidate? {
  proved require section.from.remembers(departure), section.to.remembers(first_arrival)
  claim if result is some(found) {
    is_waypoint_after(settled(section.table()), found.corner, found.waypoint)
      and section.table().has_events(found.corner.departure, found.corner.arrival)
  }

  Section { from, to, reach, .. } = section
  departures =
    departure_shadows(from, to, departure, min(departure + search_size, from.events.size))
  if departures.size() == 0 { return none }

  nearest = section.count_arrivals(seen => seen.front < departures.positions[0] - reach)
  arrival = max(nearest - 1, first_arrival)
  arrivals =
    arrival_shadows(to, arrival, min(arrival + search_size + spare_arrivals, to.events.size))

  // A departure that's due after all of those arrivals might be set aside.
  last_front = try arrivals.positions.last()
  due = departures.positions.partition_point(front => front <= last_front)
  if due == 0 { return none }

  (departure_list, arrival_list) = (departures.list()[..due], arrivals.list())
  spec window = table_of(departure_list, arrival_list, reach)
  prove every i in 0..window.rows() { window.departures[i] == departures.plain()[i] }
  prove every j in 0..window.columns() { window.arrivals[j] == arrivals.plain()[j] }
  proof { table_is_ordered(section) }

  found = try find_waypoint(departure_list, arrival_list, reach)
  proof waypoint_stays(
    window,
    found.departure,
    found.arrival,
    settled(section.table()).after(departure, arrival),
    0,
    0,
  )
  Candidate {
    corner: Waypoint { departure, arrival },
    waypoint: Waypoint { departure: departure + found.departure, arrival: arrival + found.arrival },
  }
}

// The number of pieces that the first `count` sections have.
pub spec fn pieces_in(pieces: [List<Piece>], count: Int) -> Int {
  require 0 <= count <= pieces.size

  pieces[..count].flat_map(own => own).size
}

// Takes what was found in each of `pieces.flatten()`, and returns a list of it for each section.
pub fn by_section<Found: Owned>(
  take found: List<Found>,
  pieces: [List<Piece>],
) -> List<List<Found>> {
  spec all = pieces.flat_map(own => own)
  proved require found.size == all.size
  claim result.size == pieces.size
  claim every s in 0..pieces.size {
    result[s].size == pieces[s].size and every k in 0..pieces[s].size {
      at = pieces_in(pieces, s) + k
      at < all.size and all[at] == pieces[s][k] and identical(result[s][k], (old found)[at])
    }
  }

  var grouped = List.filled_by(pieces.size, _ => List<Found>())
  for done in reverse 0..pieces.size {
    invariant grouped.size == pieces.size and found.size == pieces_in(pieces, done)
    invariant every at in 0..found.size { identical(found[at], (old found)[at]) }
    invariant every s in done..pieces.size {
      grouped[s].size == pieces[s].size and every k in 0..pieces[s].size {
        at = pieces_in(pieces, s) + k
        at < all.size and all[at] == pieces[s][k] and identical(grouped[s][k], (old found)[at])
      }
    }

    grouped[done] = found.split_off(found.size - pieces[done].size)
  }

  grouped
}
