// Judges each transfer, by what the alignment made of the shadow that it was aimed at.
import parallel
import ./aims { Aim, Target }
import ./section { Piece, Section }
import ./waypoints { first_cell }

// With the first two, the transfer accounts for its shadow.
pub type Verdict = diverted | joined | unseen | missed

pub data Judged { aim: Aim, verdict: Verdict }

// Returns a section's transfers by time, and then by line.
pub fn judge(section: Section, pieces: [Piece]) -> List<Judged> {
  proved require section.remembers(first_cell)

  if section.aims.list.is_empty() { return [] }

  judge_each(section, Set.of(parallel.map(pieces, piece => unmatched_in(section, piece)).flatten()))
}

// A transfer accounts for the one shadow that it's aimed at, if that's unmatched and no earlier
// transfer was aimed at it.
spec fn accounts(aims: [Aim], index: Int, unmatched: Set<Target>) -> Bool {
  0 <= index < aims.size
    and aims[index].target() is some(target)
    and unmatched.has(target)
    and every earlier in 0..index { aims[earlier].target() != target }
}

// At first, `open` has the unmatched shadows. Each is taken out as it's accounted for.
fn judge_each(section: Section, take open: Set<Target>) -> List<Judged> {
  spec aims = section.aims.list
  spec unmatched = old open
  claim result.size == aims.size
  claim every k in 0..aims.size {
    result[k].aim == aims[k]
      and (result[k].verdict is :diverted | :joined) == accounts(aims, k, unmatched)
  }

  var judged = List<Judged>()
  for _done, aim in section.aims.list {
    invariant judged.size == _done
    invariant every target: Target {
      open.has(target)
        == (unmatched.has(target) and every k in 0.._done { aims[k].target() != target })
    }

    verdict: Verdict = if aim.target() is some(target) and open.swap_remove(target) {
      if target.kind is :divert { :diverted } else { :joined }
    } else if section.is_unseen(aim) {
      :unseen
    } else {
      :missed
    }

    judged.push(Judged { aim, verdict })
  }

  judged
}

fn unmatched_in(section: Section, piece: Piece) -> List<Target> {
  proved require section.remembers(piece.start)

  section.examine(piece).alignment.spans.filter_map(span => match span.move {
    :vanish => Target { kind: :divert, event: piece.start.departure + span.departure }
    :appear => Target { kind: :feed, event: piece.start.arrival + span.arrival }
    :pair | :merge | :split => none
  })
}
