import ./scenes { traffic, usual }
import ./section { sections_of }

test "a section's pieces follow on from each other, from end to end" (seed: Int, spacing: u8) {
  conveyor = traffic(seed, 150)
  sections = sections_of(conveyor, usual)
  pieces = divide_into_pieces(sections, 1 + Int(spacing)).flatten()
  expect pieces.is_sorted_by(piece => piece.section)
  for section in sections {
    var reached = (0, 0)
    for piece in pieces.filter(piece => piece.section == section.index) {
      expect (piece.start.departure, piece.start.arrival) == reached
      expect [piece.start.departure, piece.middle.departure, piece.end.departure].is_sorted()
      expect [piece.start.arrival, piece.middle.arrival, piece.end.arrival].is_sorted()
      reached = (piece.end.departure, piece.end.arrival)
    }

    expect reached == (section.from.events.size, section.to.events.size)
  }
}

test "ordinary traffic is divided about as often as was asked" {
  counts = List.filled_by(10, seed => {
    conveyor = traffic(seed, 600)
    divide_into_pieces(sections_of(conveyor, usual), 100)
      .flatten()
      .count(
        piece => piece.start.departure < piece.end.departure
          and piece.start.arrival < piece.end.arrival
      )
  })

  // Three sections of three pieces each would be all, but some seeds have a fault every few bags.
  expect counts.sum() >= 10 * 7
}
