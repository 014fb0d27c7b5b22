// What holds of each piece holds of a section that they cover.
part of pieces

proof fn departure_is_used_once(
  section: Section,
  pieces: [Piece],
  alignments: [Alignment],
  count: Int,
  index: Size,
) {
  require cover(pieces, section), alignments.size == pieces.size, 0 <= count <= pieces.size
  require every k in 0..pieces.size { pieces[k].is_used_up_by(alignments[k]) }
  claim range_list(0, count).sum(k => pieces[k].uses_of_departure(alignments[k], index))
    == Int(index < end_of(pieces, count, first_cell).departure)

  if count > 0 {
    departure_is_used_once(section, pieces, alignments, count - 1, index)
  }
}

proof fn arrival_is_used_once(
  section: Section,
  pieces: [Piece],
  alignments: [Alignment],
  count: Int,
  index: Size,
) {
  require cover(pieces, section), alignments.size == pieces.size, 0 <= count <= pieces.size
  require every k in 0..pieces.size { pieces[k].is_used_up_by(alignments[k]) }
  claim range_list(0, count).sum(k => pieces[k].uses_of_arrival(alignments[k], index))
    == Int(index < end_of(pieces, count, first_cell).arrival)

  if count > 0 {
    arrival_is_used_once(section, pieces, alignments, count - 1, index)
  }
}

proof fn costs_add_up(section: Section, pieces: [Piece], alignments: [Alignment], count: Int) {
  spec table = section.paired_table()

  require cover(pieces, section), alignments.size == pieces.size, 0 < count < pieces.size
  require every k in 1..pieces.size - 1 { pieces[k].is_solved_by(alignments[k], table) }

  claim alignments[..count].sum(alignment => alignment.cost())
    == alignments[0].cost()
      + cost_after(table, pieces[0].end)
      - cost_after(table, pieces[count - 1].end)

  if count > 1 { costs_add_up(section, pieces, alignments, count - 1) }
}

proof fn waypoints_are_paired(waypoints: [Waypoint], section: Section) {
  spec (table, paired) = (settled(section.table()), section.paired_table())

  require form_a_chain(waypoints, table)

  claim table.is_part_of(paired, 0, 0)
  claim paired.rows() == section.last_row() and paired.columns() == section.to.events.size
  claim form_a_chain(waypoints, paired)

  settled_rows_are_paired(section)
  prove every k in 1..waypoints.size {
    is_waypoint_after(paired, waypoints[k - 1], waypoints[k])
  } by {
    waypoint_after_stays(table, waypoints[k - 1], waypoints[k], paired, waypoints[k - 1])
  }
}

proof fn piece_keeps_its_waypoints(piece: Piece, table: PlainTable, larger: PlainTable) {
  require piece.ends_at_waypoints(table), table.is_part_of(larger, 0, 0)
  claim piece.ends_at_waypoints(larger)

  // Each half ends at a waypoint of its own.
  waypoint_after_stays(table, piece.start, piece.middle, larger, piece.start)
  waypoint_after_stays(table, piece.middle, piece.end, larger, piece.middle)
}

pub proof fn pieces_stay_settled(pieces: [Piece], table: PlainTable, larger: PlainTable) {
  require are_settled(pieces, table), table.is_part_of(larger, 0, 0), larger.is_ordered()
  claim are_settled(pieces, larger)

  // The settled rows only grow, so both halves of each piece still end at waypoints.
  settled_rows_stay(table, larger)
  prove every piece in pieces { piece.ends_at_waypoints(settled(larger)) } by {
    piece_keeps_its_waypoints(piece, settled(table), settled(larger))
  }
}

// Pieces that were settled before the log ended can be among those that cover the section.
pub proof fn settled_pieces_lead_on(pieces: [Piece], later: [Piece], section: Section) {
  require are_settled(pieces, section.table()), end_a_cover(later, section)
  claim end_a_cover(pieces + later, section)

  settled_rows_are_paired(section)
  prove every piece in pieces { piece.divides(section.paired_table()) } by {
    piece_keeps_its_waypoints(piece, settled(section.table()), section.paired_table())
  }
}
