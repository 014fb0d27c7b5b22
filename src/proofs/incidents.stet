// How lists of incidents grow.
part of incidents

spec fn cell_in(piece: Piece, departure: Int, arrival: Int) -> Cell {
  Cell { departure: piece.start.departure + departure, arrival: piece.start.arrival + arrival }
}

spec fn adds_one(
  before: [Incident],
  after: [Incident],
  move: Move,
  outcome: Outcome,
  at: Cell,
) -> Bool {
  after.last() is some(added)
    and after == before + [added]
    and added.move == move
    and added.outcome == outcome
    and added.departure == at.departure
    and added.arrival == at.arrival
    and added.front_seats == 1
}

// Each of `few` has its like in `many`.
pub spec fn are_among(few: [Incident], many: [Incident]) -> Bool {
  every k in 0..few.size {
    has_incident(many, few[k].move, few[k].departure, few[k].arrival)
  }
}

pub proof fn faults_stay(few: [Incident], many: [Incident], piece: Piece, spans: [Span]) {
  require include_faults(few, piece, spans), are_among(few, many)
  claim include_faults(many, piece, spans)
}
