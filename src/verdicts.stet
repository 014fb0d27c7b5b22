// Judges each transfer, by what the alignment made of the shadow that it was aimed at.
import parallel
import ./aims { Aim, Target }
import ./section { Piece, Section }
import ./waypoints { first_cell }

// With the first two, the transfer accounts for its shadow.
pub type Verdict = diverted | joined | unseen | missed

pub data Judged { aim: Aim, verdict: Verdict }

// Returns a section's transfers by time, and then by line.
pub fn judge(section: Section, pieces: [Piece]) -> List<Judged> {
  proved require section.remembers(first_cell)

  if section.aims.list.is_empty() { return [] }

  // A shadow is open until the earliest of its transfers has accounted for it.
  var open = Set.of(parallel.map(pieces, piece => unmatched_in(section, piece)).flatten())
  var judged = List<Judged>()
  for aim in section.aims.list {
    verdict: Verdict = if aim.target() is some(target) and open.swap_remove(target) {
      if target.kind is :divert { :diverted } else { :joined }
    } else if section.is_unseen(aim) {
      :unseen
    } else {
      :missed
    }

    judged.push(Judged { aim, verdict })
  }

  judged
}

fn unmatched_in(section: Section, piece: Piece) -> List<Target> {
  proved require section.remembers(piece.start)

  section.examine(piece).alignment.spans.filter_map(span => match span.move {
    :vanish => Target { kind: :divert, event: piece.start.departure + span.departure }
    :appear => Target { kind: :feed, event: piece.start.arrival + span.arrival }
    :pair | :merge | :split => none
  })
}
