// Restates what's true of a piece's shadows in terms of its section's events.
part of section

proof fn uses_up(piece: Piece, alignment: Alignment) {
  require every i: Int {
    alignment.spans.count(span => uses_departure(span, i)) == Int(0 <= i < piece.rows())
  }

  require every j: Int {
    alignment.spans.count(span => uses_arrival(span, j)) == Int(0 <= j < piece.columns())
  }

  claim piece.is_used_up_by(alignment)

  prove every i: Size {
    piece.uses_of_departure(alignment, i) == Int(0 <= i - piece.start.departure < piece.rows())
  }

  prove every j: Size {
    piece.uses_of_arrival(alignment, j) == Int(0 <= j - piece.start.arrival < piece.columns())
  }
}

spec fn Section.has_shadows(self, piece: Piece, departures: Shadows, arrivals: Shadows) -> Bool {
  piece.end.is_up_to(@last_cell())
    and departures.plain() == departures_of(@from, @to)[piece.start.departure..piece.end.departure]
    and arrivals.plain() == arrivals_of(@to)[piece.start.arrival..piece.end.arrival]
}

proof fn pair_goes_forward(
  section: Section,
  piece: Piece,
  departures: Shadows,
  arrivals: Shadows,
  i: Int,
  j: Int,
) {
  require section.has_shadows(piece, departures, arrivals), left_before(departures, i, arrivals, j)
  claim section.arrives_after_leaving(piece.start.departure + i, piece.start.arrival + j)

  prove departures.plain()[i] == departures_of(section.from, section.to)[piece.start.departure + i]
  prove arrivals.plain()[j] == arrivals_of(section.to)[piece.start.arrival + j]
}

proof fn span_goes_forward(
  section: Section,
  piece: Piece,
  departures: Shadows,
  arrivals: Shadows,
  span: Span,
) {
  require section.has_shadows(piece, departures, arrivals), goes_forward(span, departures, arrivals)
  claim section.bags_arrive_after_leaving(piece, span)

  prove every k in 0..span.count {
    every i in 0..span.move.departures {
      every j in 0..span.move.arrivals {
        section.arrives_after_leaving(
          piece.start.departure + span.departure + k + i,
          piece.start.arrival + span.arrival + k + j,
        )
      }
    }
  } by {
    pair_goes_forward(
      section,
      piece,
      departures,
      arrivals,
      span.departure + k + i,
      span.arrival + k + j,
    )
  }
}

proof fn shadows_make_table(
  section: Section,
  piece: Piece,
  departures: Shadows,
  arrivals: Shadows,
) {
  require section.has_shadows(piece, departures, arrivals)

  spec table = piece.table(section.table())
  claim plain_table(departures, arrivals, section.reach) == table and table.is_ordered()

  table_is_ordered(section)
  parts_are_ordered(table, section.table(), piece.start.departure, piece.start.arrival)
  prove table.departures == departures.plain() and table.arrivals == arrivals.plain()
}

proof fn halves_are_enough(section: Section, piece: Piece) {
  require piece.is_cut_from(section.table(), true)

  spec table = piece.table(section.table())
  spec share = cost_after(section.table(), piece.start) - cost_after(section.table(), piece.end)
  claim table.total() >= share
  claim table.total_via(
    piece.middle.departure - piece.start.departure,
    piece.middle.arrival - piece.start.arrival,
  ) == share

  table_is_ordered(section)
  parts_add_up(section.table(), piece.start, piece.middle, piece.end)
  rest_splits(section.table(), piece.start, piece.middle, section.last_cell())
  rest_splits(section.table(), piece.middle, piece.end, section.last_cell())
  rest_splits(section.table(), piece.start, piece.end, section.last_cell())
}
