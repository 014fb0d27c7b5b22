// What holds of each piece holds of a section that they cover.
part of pieces

proof fn departure_is_used_once(
  section: Section,
  pieces: [Piece],
  alignments: [Alignment],
  count: Int,
  index: Size,
) {
  require cover(pieces, section), alignments.size == pieces.size, 0 <= count <= pieces.size
  require every k in 0..pieces.size { pieces[k].is_used_up_by(alignments[k]) }
  claim range_list(0, count).sum(k => pieces[k].uses_of_departure(alignments[k], index))
    == Int(index < end_of(pieces, count, first_cell).departure)

  if count > 0 {
    departure_is_used_once(section, pieces, alignments, count - 1, index)
  }
}

proof fn arrival_is_used_once(
  section: Section,
  pieces: [Piece],
  alignments: [Alignment],
  count: Int,
  index: Size,
) {
  require cover(pieces, section), alignments.size == pieces.size, 0 <= count <= pieces.size
  require every k in 0..pieces.size { pieces[k].is_used_up_by(alignments[k]) }
  claim range_list(0, count).sum(k => pieces[k].uses_of_arrival(alignments[k], index))
    == Int(index < end_of(pieces, count, first_cell).arrival)

  if count > 0 {
    arrival_is_used_once(section, pieces, alignments, count - 1, index)
  }
}

proof fn costs_add_up(section: Section, pieces: [Piece], alignments: [Alignment], count: Int) {
  spec table = section.table()

  require cover(pieces, section), alignments.size == pieces.size, 0 <= count <= pieces.size
  require every k in 0..pieces.size { pieces[k].is_solved_by(alignments[k], table) }

  claim alignments[..count].sum(alignment => alignment.cost())
    == cost_after(table, first_cell) - cost_after(table, end_of(pieces, count, first_cell))

  if count > 0 { costs_add_up(section, pieces, alignments, count - 1) }
}

pub proof fn cuts_stay(pieces: [Piece], table: PlainTable, larger: PlainTable) {
  require are_cut_from(pieces, 1, table), table.is_part_of(larger, 0, 0), larger.is_ordered()
  claim are_cut_from(pieces, 1, larger)
}
