// Divides the sections' tables at waypoints, into pieces that fit in a core's cache.
part proofs/pieces

import parallel
import ./alignment { Alignment, are_priced }
import ./cheapest { PlainTable, starts_at_zero, table_of }
import ./section {
  Piece, Section, settled, settled_rows_are_paired, settled_rows_stay, table_is_ordered,
}
import ./shadows { arrival_shadows, departure_shadows }
import ./waypoints {
  Waypoint, can_divide_at, cost_after, find_waypoint, first_cell, is_waypoint_after,
  waypoint_after_stays, waypoint_stays,
}

// A waypoint is looked for once in this many departures.
pub const usual_spacing = 4096

// The departures that are searched for one, and the arrivals beyond that number that they may need.
const search_size = 96
const spare_arrivals = 32

// Where the first `count` of some pieces end, if they begin at `start`.
pub spec fn end_of(pieces: [Piece], count: Int, start: Waypoint) -> Waypoint {
  if 0 < count <= pieces.size { pieces[count - 1].end } else { start }
}

// The pieces lead from `start` to `end` of one section's table, with no gap or overlap.
pub spec fn lead(pieces: [Piece], section: Int, start: Waypoint, end: Waypoint) -> Bool {
  end_of(pieces, pieces.size, start) == end and every k in 0..pieces.size {
    pieces[k].section == section and pieces[k].start == end_of(pieces, k, start)
  }
}

// The first piece has just this many arrivals, which are set aside.
pub spec fn begin_with(pieces: [Piece], arrivals: Int) -> Bool {
  pieces.first() is some(first)
    and first.is_set_aside()
    and first.end.departure == 0
    and first.end.arrival == arrivals
}

// From number `first` on, they meet only at waypoints, whatever events follow those of the table.
pub spec fn are_cut_from(pieces: [Piece], first: Size, table: PlainTable) -> Bool {
  every k in first..pieces.size { pieces[k].ends_at_waypoints(settled(table)) }
}

// From number `first` on they meet only at waypoints, until the last. That has just the departures
// that are set aside.
pub spec fn complete(pieces: [Piece], first: Size, section: Section) -> Bool {
  pieces.size > first
    and pieces[pieces.size - 1].is_set_aside()
    and pieces[pieces.size - 1].start.departure == section.last_row()
    and pieces[pieces.size - 1].start.arrival == section.to.events.size
    and pieces[pieces.size - 1].end == section.last_cell()
    and every k in first..pieces.size - 1 { pieces[k].divides(section.paired_table()) }
}

// They make up the whole section.
pub spec fn cover(pieces: [Piece], section: Section) -> Bool {
  lead(pieces, section.index, first_cell, section.last_cell())
    and begin_with(pieces, section.first_column())
    and complete(pieces, 1, section)
}

// `pieces` has a list for each section.
pub spec fn cover_all(pieces: [List<Piece>], sections: [Section]) -> Bool {
  pieces.size == sections.size
    and every s in 0..sections.size { sections[s].index == s and cover(pieces[s], sections[s]) }
}

// Between them, the alignments of pieces that cover a section use each of its events exactly once.
pub proof fn each_event_is_used_once(section: Section, pieces: [Piece], alignments: [Alignment]) {
  require cover(pieces, section), alignments.size == pieces.size
  require section.remembers(first_cell)
  require every k in 0..pieces.size {
    section.examine(pieces[k]) returns _ and section.examine(pieces[k]).alignment == alignments[k]
  }

  claim every i: Size {
    range_list(0, pieces.size).sum(k => pieces[k].uses_of_departure(alignments[k], i))
      == Int(i < section.from.events.size)
  } by {
    departure_is_used_once(section, pieces, alignments, pieces.size, i)
  }

  claim every j: Size {
    range_list(0, pieces.size).sum(k => pieces[k].uses_of_arrival(alignments[k], j))
      == Int(j < section.to.events.size)
  } by {
    arrival_is_used_once(section, pieces, alignments, pieces.size, j)
  }
}

// And their entries cost exactly what the section's plain table says that the cheapest do, with the
// shadows that are set aside left unmatched.
pub proof fn costs_are_the_plain_tables(
  section: Section,
  pieces: [Piece],
  alignments: [Alignment],
) {
  require cover(pieces, section), alignments.size == pieces.size
  require section.remembers(first_cell)
  require every k in 0..pieces.size {
    section.examine(pieces[k]) returns _ and section.examine(pieces[k]).alignment == alignments[k]
  }

  claim every k in 0..pieces.size {
    are_priced(alignments[k].spans, alignments[k].costs, pieces[k].table(section.table()))
  }

  claim alignments.sum(alignment => alignment.cost()) == section.least_cost()

  settled_rows_are_paired(section)
  costs_add_up(section, pieces, alignments, pieces.size - 1)
  starts_at_zero(section.paired_table().after(section.last_row(), section.to.events.size))
}

// Returns each section's pieces, in order. The first and the last have the shadows that are set
// aside, if any. Between those, a section that has no waypoints is one piece.
pub fn divide_into_pieces(sections: [Section], spacing: Size = usual_spacing) -> List<List<Piece>> {
  proved require every section in sections { section.remembers(first_cell) }
  claim result.size == sections.size
  claim every s in 0..sections.size { cover(result[s], sections[s]) }

  parallel.map(sections, section => first_pieces(section, spacing, true))
}

// The number of pieces that the first `count` sections have.
pub spec fn pieces_in(pieces: [List<Piece>], count: Int) -> Int {
  require 0 <= count <= pieces.size

  pieces[..count].flat_map(own => own).size
}

// Takes what was found in each of `pieces.flatten()`, and returns a list of it for each section.
pub fn by_section<Found: Owned>(
  take found: List<Found>,
  pieces: [List<Piece>],
) -> List<List<Found>> {
  spec all = pieces.flat_map(own => own)
  proved require found.size == all.size
  claim result.size == pieces.size
  claim every s in 0..pieces.size {
    result[s].size == pieces[s].size and every k in 0..pieces[s].size {
      at = pieces_in(pieces, s) + k
      at < all.size and all[at] == pieces[s][k] and identical(result[s][k], (old found)[at])
    }
  }

  var grouped = List.filled_by(pieces.size, _ => List<Found>())
  for done in reverse 0..pieces.size {
    invariant grouped.size == pieces.size and found.size == pieces_in(pieces, done)
    invariant every at in 0..found.size { identical(found[at], (old found)[at]) }
    invariant every s in done..pieces.size {
      grouped[s].size == pieces[s].size and every k in 0..pieces[s].size {
        at = pieces_in(pieces, s) + k
        at < all.size and all[at] == pieces[s][k] and identical(grouped[s][k], (old found)[at])
      }
    }

    grouped[done] = found.split_off(found.size - pieces[done].size)
  }

  grouped
}

// Returns a section's pieces from its start. Unless `is_complete`, more events may follow those in
// its logs, so the pieces stop at a waypoint, and there are none until one is found.
pub fn first_pieces(section: Section, spacing: Size, is_complete: Bool) -> List<Piece> {
  proved require section.remembers(first_cell)
  claim lead(result, section.index, first_cell, end_of(result, result.size, first_cell))
  claim end_of(result, result.size, first_cell).is_up_to(section.last_cell())
  claim result.size == 0 or begin_with(result, section.first_column())
  claim if is_complete {
    complete(result, 1, section)
  } else {
    are_cut_from(result, 1, section.table())
  }

  claim is_complete or result.size == 0 or section.table().has_events(0, section.first_column())

  start = Waypoint { departure: 0, arrival: section.set_aside_arrivals().count }
  later = pieces_after(section, start, spacing, is_complete)
  if later.is_empty() { return [] }

  [Piece { section: section.index, start: first_cell, middle: start, end: start }] + later
}

// The same, from a cell that earlier pieces have reached.
pub fn pieces_after(
  section: Section,
  start: Waypoint,
  spacing: Size,
  is_complete: Bool,
) -> List<Piece> {
  require spacing > 0
  proved require settled(section.table()).has_cell(start.departure, start.arrival)
  proved require section.remembers(start)
  claim lead(result, section.index, start, end_of(result, result.size, start))
  claim if is_complete {
    complete(result, 0, section)
  } else {
    are_cut_from(result, 0, section.table())
  }

  claim is_complete
    or result.size == 0
    or section.table().has_events(start.departure, start.arrival)
  claim every piece in result { start.is_up_to(piece.start) }
  claim end_of(result, result.size, start).is_up_to(section.last_cell())

  candidates = parallel.filled_by((section.from.events.size - start.departure) / spacing, at => {
    find_near(section, start.departure + (at + 1) * spacing, start.arrival)
  })

  spec table = settled(section.table())
  var cuts: List<Waypoint> = [start]
  for candidate in candidates {
    // Each cut is a waypoint of what follows the one before it.
    invariant every k in 1..cuts.size { is_waypoint_after(table, cuts[k - 1], cuts[k]) }
    invariant cuts.size == 1 or section.table().has_events(start.departure, start.arrival)

    // A waypoint holds for any table that has all of the events that were searched for it.
    latest = cuts[cuts.size - 1]
    if candidate is some(found) and latest.is_up_to(found.corner) {
      proof waypoint_after_stays(table, found.corner, found.waypoint, table, latest)
      cuts.push(found.waypoint)
    }
  }

  // A piece has two halves, and in the last two pieces, the second may be empty.
  if is_complete {
    spec paired = section.paired_table()
    proof settled_rows_are_paired(section)
    prove every k in 1..cuts.size { is_waypoint_after(paired, cuts[k - 1], cuts[k]) } by {
      waypoint_after_stays(table, cuts[k - 1], cuts[k], paired, cuts[k - 1])
    }

    cuts.grow_by(1 + cuts.size % 2, section.last_paired_cell(start))
    prove every k in 1..cuts.size { can_divide_at(paired, cuts[k - 1], cuts[k]) }
    cuts.grow_by(2, section.last_cell())
  }

  List.filled_by((cuts.size - 1) / 2, at => Piece {
    section: section.index,
    start: cuts[2 * at],
    middle: cuts[2 * at + 1],
    end: cuts[2 * at + 2],
  })
}

// `waypoint` was found among the events after `corner`.
type Candidate { corner: Waypoint, waypoint: Waypoint }

// Looks for a waypoint soon after this departure, and at no arrival before `first_arrival`.
fn find_near(section: Section, departure: Size, first_arrival: Size) -> Candidate? {
  proved require section.from.remembers(departure), section.to.remembers(first_arrival)
  claim if result is some(found) {
    is_waypoint_after(settled(section.table()), found.corner, found.waypoint)
      and section.table().has_events(found.corner.departure, found.corner.arrival)
  }

  Section { from, to, reach, .. } = section
  departures =
    departure_shadows(from, to, departure, min(departure + search_size, from.events.size))
  if departures.size() == 0 { return none }

  nearest = section.count_arrivals(seen => seen.front < departures.positions[0] - reach)
  arrival = max(nearest - 1, first_arrival)
  arrivals =
    arrival_shadows(to, arrival, min(arrival + search_size + spare_arrivals, to.events.size))

  // A departure that's due after all of those arrivals might be set aside.
  last_front = try arrivals.positions.last()
  due = departures.positions.partition_point(front => front <= last_front)
  if due == 0 { return none }

  (departure_list, arrival_list) = (departures.list()[..due], arrivals.list())
  spec window = table_of(departure_list, arrival_list, reach)
  prove every i in 0..window.rows() { window.departures[i] == departures.plain()[i] }
  prove every j in 0..window.columns() { window.arrivals[j] == arrivals.plain()[j] }
  proof { table_is_ordered(section) }

  found = try find_waypoint(departure_list, arrival_list, reach)
  proof waypoint_stays(
    window,
    found.departure,
    found.arrival,
    settled(section.table()).after(departure, arrival),
    0,
    0,
  )
  Candidate {
    corner: Waypoint { departure, arrival },
    waypoint: Waypoint { departure: departure + found.departure, arrival: arrival + found.arrival },
  }
}
