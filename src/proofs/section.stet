// Restates what's true of a piece's shadows in terms of its section's events.
part of section

proof fn uses_up(piece: Piece, alignment: Alignment) {
  require every i: Int {
    alignment.spans.count(span => uses_departure(span, i)) == Int(0 <= i < piece.rows())
  }

  require every j: Int {
    alignment.spans.count(span => uses_arrival(span, j)) == Int(0 <= j < piece.columns())
  }

  claim piece.is_used_up_by(alignment)

  prove every i: Size {
    piece.uses_of_departure(alignment, i) == Int(0 <= i - piece.start.departure < piece.rows())
  }

  prove every j: Size {
    piece.uses_of_arrival(alignment, j) == Int(0 <= j - piece.start.arrival < piece.columns())
  }
}

spec fn Section.has_shadows(self, piece: Piece, departures: Shadows, arrivals: Shadows) -> Bool {
  piece.end.is_up_to(@last_cell())
    and departures.plain() == departures_of(@from, @to)[piece.start.departure..piece.end.departure]
    and arrivals.plain() == arrivals_of(@to)[piece.start.arrival..piece.end.arrival]
}

proof fn pair_goes_forward(
  section: Section,
  piece: Piece,
  departures: Shadows,
  arrivals: Shadows,
  i: Int,
  j: Int,
) {
  require section.has_shadows(piece, departures, arrivals), left_before(departures, i, arrivals, j)
  claim section.arrives_after_leaving(piece.start.departure + i, piece.start.arrival + j)

  prove departures.plain()[i] == departures_of(section.from, section.to)[piece.start.departure + i]
  prove arrivals.plain()[j] == arrivals_of(section.to)[piece.start.arrival + j]
}

proof fn span_goes_forward(
  section: Section,
  piece: Piece,
  departures: Shadows,
  arrivals: Shadows,
  span: Span,
) {
  require section.has_shadows(piece, departures, arrivals), goes_forward(span, departures, arrivals)
  claim section.bags_arrive_after_leaving(piece, span)

  prove every k in 0..span.count {
    every i in 0..span.move.departures {
      every j in 0..span.move.arrivals {
        section.arrives_after_leaving(
          piece.start.departure + span.departure + k + i,
          piece.start.arrival + span.arrival + k + j,
        )
      }
    }
  } by {
    pair_goes_forward(
      section,
      piece,
      departures,
      arrivals,
      span.departure + k + i,
      span.arrival + k + j,
    )
  }
}
