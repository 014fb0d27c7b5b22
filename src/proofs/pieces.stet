// What holds of each piece holds of a section that they cover.
part of pieces

proof fn departure_is_used_once(
  section: Section,
  pieces: [Piece],
  alignments: [Alignment],
  count: Int,
  index: Size,
) {
  require cover(pieces, section), alignments.size == pieces.size, 0 <= count <= pieces.size
  require every k in 0..pieces.size { pieces[k].is_used_up_by(alignments[k]) }
  claim range_list(0, count).sum(k => pieces[k].uses_of_departure(alignments[k], index))
    == Int(index < end_of(pieces, count, first_cell).departure)

  if count > 0 {
    departure_is_used_once(section, pieces, alignments, count - 1, index)
  }
}

proof fn arrival_is_used_once(
  section: Section,
  pieces: [Piece],
  alignments: [Alignment],
  count: Int,
  index: Size,
) {
  require cover(pieces, section), alignments.size == pieces.size, 0 <= count <= pieces.size
  require every k in 0..pieces.size { pieces[k].is_used_up_by(alignments[k]) }
  claim range_list(0, count).sum(k => pieces[k].uses_of_arrival(alignments[k], index))
    == Int(index < end_of(pieces, count, first_cell).arrival)

  if count > 0 {
    arrival_is_used_once(section, pieces, alignments, count - 1, index)
  }
}

proof fn costs_add_up(section: Section, pieces: [Piece], alignments: [Alignment], count: Int) {
  spec table = section.paired_table()

  require cover(pieces, section), alignments.size == pieces.size, 0 < count < pieces.size
  require every k in 1..pieces.size - 1 { pieces[k].is_solved_by(alignments[k], table) }

  claim alignments[..count].sum(alignment => alignment.cost())
    == alignments[0].cost()
      + cost_after(table, pieces[0].end)
      - cost_after(table, pieces[count - 1].end)

  if count > 1 { costs_add_up(section, pieces, alignments, count - 1) }
}

pub proof fn cuts_stay(pieces: [Piece], table: PlainTable, larger: PlainTable) {
  require are_cut_from(pieces, 1, table), table.is_part_of(larger, 0, 0), larger.is_ordered()
  claim are_cut_from(pieces, 1, larger)

  // The settled rows only grow, so both halves of each piece still end at waypoints.
  settled_rows_stay(table, larger)
  prove every k in 1..pieces.size { pieces[k].ends_at_waypoints(settled(larger)) } by {
    waypoint_after_stays(
      settled(table),
      pieces[k].start,
      pieces[k].middle,
      settled(larger),
      pieces[k].start,
    )
    waypoint_after_stays(
      settled(table),
      pieces[k].middle,
      pieces[k].end,
      settled(larger),
      pieces[k].middle,
    )
  }
}

// Pieces that were cut before the log ended can begin those that cover the section.
pub proof fn cuts_are_completed(pieces: [Piece], later: [Piece], section: Section) {
  require pieces.size > 0, are_cut_from(pieces, 1, section.table()), complete(later, 0, section)
  claim complete(pieces + later, 1, section)

  (table, paired) = (settled(section.table()), section.paired_table())
  settled_rows_are_paired(section)
  prove every k in 1..pieces.size { pieces[k].divides(paired) } by {
    waypoint_after_stays(table, pieces[k].start, pieces[k].middle, paired, pieces[k].start)
    waypoint_after_stays(table, pieces[k].middle, pieces[k].end, paired, pieces[k].middle)
  }
}
