// Restates what's true of a piece's shadows in terms of its section's events.
part of section

pub spec fn Section.has_shadows(
  self,
  piece: Piece,
  departures: Shadows,
  arrivals: Shadows,
) -> Bool {
  piece.end.is_up_to(@last_cell())
    and departures.plain() == departures_of(@from, @to)[piece.start.departure..piece.end.departure]
    and arrivals.plain() == arrivals_of(@to)[piece.start.arrival..piece.end.arrival]
}

proof fn pair_goes_forward(
  section: Section,
  piece: Piece,
  departures: Shadows,
  arrivals: Shadows,
  i: Int,
  j: Int,
) {
  require section.has_shadows(piece, departures, arrivals), left_before(departures, i, arrivals, j)
  claim section.arrives_after_leaving(piece.start.departure + i, piece.start.arrival + j)
}

proof fn span_goes_forward(
  section: Section,
  piece: Piece,
  departures: Shadows,
  arrivals: Shadows,
  span: Span,
) {
  require section.has_shadows(piece, departures, arrivals), goes_forward(span, departures, arrivals)
  claim section.bags_arrive_after_leaving(piece, span)

  prove every k in 0..span.count {
    every i in 0..span.move.departures {
      every j in 0..span.move.arrivals {
        section.arrives_after_leaving(
          piece.start.departure + span.departure + k + i,
          piece.start.arrival + span.arrival + k + j,
        )
      }
    }
  } by {
    pair_goes_forward(
      section,
      piece,
      departures,
      arrivals,
      span.departure + k + i,
      span.arrival + k + j,
    )
  }
}

proof fn halves_are_enough(section: Section, piece: Piece) {
  spec paired = section.paired_table()

  require piece.divides(paired)

  spec table = piece.table(section.table())
  spec share = cost_after(paired, piece.start) - cost_after(paired, piece.end)
  claim table.total() >= share
  claim table.total_via(
    piece.middle.departure - piece.start.departure,
    piece.middle.arrival - piece.start.arrival,
  ) == share

  last = Waypoint { departure: paired.rows(), arrival: paired.columns() }
  settled_rows_are_paired(section)

  // The piece has the same shadows in either table.
  prove piece.table(paired).departures == table.departures
  prove piece.table(paired).arrivals == table.arrivals
  parts_add_up(paired, piece.start, piece.middle, piece.end)
  rest_splits(paired, piece.start, piece.middle, last)
  rest_splits(paired, piece.middle, piece.end, last)
  rest_splits(paired, piece.start, piece.end, last)
}

// Just the first `begun` arrivals begin by the end of the stretch where this departure was due.
pub proof fn last_reaches_farthest(section: Section, departure: Int, begun: Int) {
  require 0 <= departure < section.from.events.size, 0 <= begun <= section.to.events.size

  spec to = section.to
  spec due = departures_of(section.from, to)[departure].position
  spec end = due + full_length(section.from, departure) + section.tolerance

  require begun == 0 or to.belt.reading(to.events.history[begun - 1].blocked) <= end
  require begun == to.events.size or to.belt.reading(to.events.history[begun].blocked) > end

  claim section.has_shadow_where_due(departure)
    == (begun > 0
      and to.belt.reading(to.events.history[begun - 1].cleared) >= due - section.tolerance)

  arrivals_are_readings(to)
  prove every j in 0..begun {
    to.belt.reading(to.events.history[j].cleared)
      <= to.belt.reading(to.events.history[begun - 1].cleared)
  } by {
    readings_are_in_order(to, j, begun - 1)
  }

  prove every j in begun..to.events.size { arrivals_of(to)[j].position > end } by {
    readings_are_in_order(to, begun, j)
  }
}
