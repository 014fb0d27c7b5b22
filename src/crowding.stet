// Works out which bags are `crowded`. That's an arrival whose shadow may hide another bag, or a
// lost bag that may be hidden in a shadow.
import ./alignment { Span }
import ./pairing { Shadow, longest_length }
import ./section { Findings, Piece, Section, last_reaches_farthest }
import ./shadows { Extent }
import ./waypoints { first_cell }

// Some of a section's arrivals, by their indexes. The `ranges` begin in order, and may overlap.
pub type CrowdedArrivals { singles: List<u32> = [], ranges: List<Range> = [] }

type Range { first: u32, end: u32 }

pub fn CrowdedArrivals.new() -> CrowdedArrivals { CrowdedArrivals {} }

// Returns the piece's arrivals that are too long to be anything but a stuck beam, whose shadow may
// hide anything.
pub simd fn CrowdedArrivals.stuck_in(
  section: Section,
  piece: Piece,
  findings: Findings,
) -> CrowdedArrivals {
  proved require section.remembers(piece.start)

  var crowded = CrowdedArrivals {}
  lengths = findings.arrivals.lengths
  if lengths.count(length => length == longest_length) == 0 { return crowded }

  for at in 0..lengths.size {
    if section.where_seen(piece, findings, at).length() > longest_length {
      crowded.singles.push(u32(piece.start.arrival + at))
    }
  }

  crowded
}

// Adds a pair's arrival if its length changed by more than the tolerance, as it does when an unseen
// bag joins or leaves it.
pub inline fn CrowdedArrivals.add_if_resized(
  edit self,
  section: Section,
  left: Shadow,
  came: Shadow,
  arrival: u32,
) {
  if section.exceeds_tolerance(i32(came.length - left.length)) { @singles.push(arrival) }
}

// Adds the arrivals that are within the tolerance of where a lost bag was due, up to its capped
// tail. Two bags that ride side by side cast the shadow of one, which looks the same as if the
// other had vanished.
pub inline fn CrowdedArrivals.add_where_due(
  edit self,
  section: Section,
  piece: Piece,
  findings: Findings,
  loss: Span,
) {
  proved require section.remembers(piece.start)

  due = findings.departures.at(loss.departure)
  (front, tail) = (due.position - section.tolerance, due.capped_tail() + section.tolerance)
  first = count_arrivals(section, piece, findings, loss, seen => seen.tail < front)
  end = count_arrivals(section, piece, findings, loss, seen => seen.front <= tail)
  if first < end { @ranges.push(Range { first: u32(first), end: u32(end) }) }
}

// Returns the number of the section's arrivals whose extents pass a test, which all the
// later ones have to fail. The last of them is usually near `span`.
inline fn count_arrivals(
  section: Section,
  piece: Piece,
  findings: Findings,
  span: Span,
  test: fn(Extent) -> Bool,
) -> Size {
  proved require section.remembers(piece.start)

  (first, end) = (max(span.arrival - 3, 0), min(span.arrival + 3, findings.arrivals.size()))
  var passed = first
  for at in first..end { passed += Int(test(section.where_seen(piece, findings, at))) }

  if first < passed < end { piece.start.arrival + passed } else { section.count_arrivals(test) }
}

pub fn CrowdedArrivals.append(edit self, later: CrowdedArrivals) {
  @singles.extend(later.singles)
  @ranges.extend(later.ranges)
}

// Returns a bit for each of this many arrivals, which is set if it's one of these.
pub fn CrowdedArrivals.bits(self, arrivals: Size) -> List<u64> {
  var bits = List.filled(arrivals.ceil_div(64), u64(0)), marked: u32 = 0
  for arrival in @singles { bits[arrival / 64] |= 1 << (arrival % 64) }

  // The ranges begin in order, so no arrival has to be marked twice.
  for range in @ranges {
    for arrival in max(range.first, marked)..range.end { bits[arrival / 64] |= 1 << (arrival % 64) }
    marked = max(marked, range.end)
  }

  bits
}

// A bag that doesn't arrive is crowded if a shadow was seen where it was due. `departure` counts
// from the piece's start.
pub fn is_crowded_loss(
  section: Section,
  piece: Piece,
  findings: Findings,
  departure: Size,
) -> Bool {
  proved require section.remembers(first_cell)
  proved require section.has_shadows(piece, findings.departures, findings.arrivals)
  claim result == section.has_shadow_where_due(piece.start.departure + departure)

  (to, tolerance, arrivals) = (section.to, section.tolerance, findings.arrivals)
  due = section.where_due(piece, findings, departure)
  spec event = piece.start.departure + departure

  // Of the shadows that begin by `end`, the last reaches the farthest. It's usually in this piece.
  end = due.tail + tolerance
  last = arrivals.positions.partition_point(front => front <= end) - 1
  if last >= 0 and (last < arrivals.size() - 1 or piece.end.arrival == to.events.size) {
    proof last_reaches_farthest(section, event, piece.start.arrival + last + 1)
    return section.where_seen(piece, findings, last).is_near(due, tolerance)
  }

  begun = section.count_arrivals(seen => seen.front <= end)
  proof last_reaches_farthest(section, event, begun)
  begun > 0 and Extent.measure(to, to, begun - 1).is_near(due, tolerance)
}
