// Each bag's whole journey, as claims describe it, and the rules that every journey keeps. Nothing
// here runs. journeys_report.stet is proved to list these journeys.
part proofs/itineraries

import ./alignment { Span, uses_departure }
import ./section { Piece, Section }
import ./tracking {
  Crossing, Seat, Traveler, entrant, join_up, loss_is_carried, merge_is_carried, route_arrives,
  route_keeps_order, seat_is_filled,
}

// There's a crossing from each sensor to the next.
pub spec fn form_a_line(crossings: [Crossing]) -> Bool {
  crossings.size > 0
    and join_up(crossings)
    and every s in 1..crossings.size { crossings[s].departures() == crossings[s - 1].arrivals() }
}

// A bag is known by the sensor that first saw it, and its place among those first seen there.
pub spec data BagId { sensor: Int, item: Int }

pub spec fn bags_first_seen(crossings: [Crossing], sensor: Int) -> Int {
  if not 0 <= sensor <= crossings.size or crossings.size == 0 { return 0 }
  if sensor == 0 { crossings[0].departures() } else { crossings[sensor - 1].newcomers.size }
}

// The bag exists, and was first seen no later than at this sensor.
pub spec fn BagId.is_seen_by(self, crossings: [Crossing], sensor: Int) -> Bool {
  0 <= @item < bags_first_seen(crossings, @sensor) and @sensor <= sensor <= crossings.size
}

// The bag's state at a sensor. So it's in one place there, at most.
pub spec fn BagId.at(self, crossings: [Crossing], sensor: Int) -> Traveler {
  decreases sensor

  if not @is_seen_by(crossings, sensor) { return Traveler { seat: none } }

  if sensor > @sensor {
    return crossings[sensor - 1].carried(@at(crossings, sensor - 1))
  }

  if sensor == 0 { return entrant(@item) }

  crossing = crossings[sensor - 1]
  crossing.newcomers[@item].traveler(crossing.ends_at_scanner)
}

pub spec fn BagId.is_in_shadow(self, crossings: [Crossing], sensor: Int, event: Int) -> Bool {
  @at(crossings, sensor).seat is some(seat) and seat.event == event
}

// The bag is seen at this sensor, and a scanner stands there. One at the first sensor does nothing.
pub spec fn BagId.is_scanned_at(self, crossings: [Crossing], sensor: Int) -> Bool {
  0 < sensor <= crossings.size
    and crossings[sensor - 1].ends_at_scanner
    and @at(crossings, sensor).seat is not none
}

// Once a doubt is raised, the bag shows that same doubt until it's next scanned.
pub proof fn doubt_is_kept(crossings: [Crossing], bag: BagId, sensor: Int, later: Int) {
  require bag.at(crossings, sensor).recent_doubt is not none, sensor <= later <= crossings.size
  require every s in sensor + 1..=later { not bag.is_scanned_at(crossings, s) }
  claim bag.at(crossings, later).recent_doubt == bag.at(crossings, sensor).recent_doubt
  claim bag.at(crossings, later).doubt() == bag.at(crossings, sensor).doubt()

  if later > sensor { doubt_is_kept(crossings, bag, sensor, later - 1) }
}

// Where a bag is scanned, nothing from before then shows, but for a merge. Its doubt is the one
// that the section would give a bag that left its seat with none.
pub proof fn scanned_bags_start_afresh(crossings: [Crossing], bag: BagId, sensor: Int) {
  require bag.is_scanned_at(crossings, sensor), bag.sensor < sensor

  spec before = bag.at(crossings, sensor - 1)
  spec fresh = crossings[sensor - 1].carried(Traveler { seat: before.seat })
  claim bag.at(crossings, sensor).doubt()
    == if fresh.doubt() is none and before.has_merged { :merged } else { fresh.doubt() }
}

// No bag is untracked where it's scanned, even if it's first seen there.
pub proof fn scanned_bags_are_tracked(crossings: [Crossing], bag: BagId, sensor: Int) {
  require bag.is_scanned_at(crossings, sensor)
  claim bag.at(crossings, sensor).doubt() != :untracked
}

// Only a merge in its own journey keeps a bag in doubt past a scanner.
pub proof fn only_merges_are_remembered(crossings: [Crossing], bag: BagId, sensor: Int) {
  require bag.at(crossings, sensor).has_merged
  decreases sensor
  claim any s in 1..=sensor { bag.at(crossings, s).outcome == :merged }

  if bag.at(crossings, sensor - 1).has_merged {
    only_merges_are_remembered(crossings, bag, sensor - 1)
  }
}

// Until a bag is scanned, its doubt is the first that was raised, whether or not it has merged.
pub proof fn unscanned_bags_show_their_first_doubt(crossings: [Crossing], bag: BagId, sensor: Int) {
  require every s in 1..=sensor { not bag.is_scanned_at(crossings, s) }
  decreases sensor
  claim bag.at(crossings, sensor).doubt() == bag.at(crossings, sensor).recent_doubt

  if sensor > 0 {
    unscanned_bags_show_their_first_doubt(crossings, bag, sensor - 1)
  }
}

// If a section's alignment has a merge, every bag in either of its two shadows goes into the merged
// one, and is in doubt from there on, whatever scanners it passes.
pub proof fn merged_bags_are_in_doubt(
  crossings: [Crossing],
  section: Section,
  pieces: [Piece],
  piece: Piece,
  span: Span,
  bag: BagId,
  event: Int,
) {
  spec next = section.index + 1

  require next <= crossings.size, crossings[section.index].is_of(section, pieces), pieces.has(piece)
  require section.examine(piece).alignment.spans.has(span), span.move is :merge
  require uses_departure(span, event - piece.start.departure)
  require bag.is_in_shadow(crossings, section.index, event)

  claim bag.is_in_shadow(crossings, next, piece.start.arrival + span.arrival)
  claim bag.at(crossings, next).outcome == :merged
  claim every later in next..=crossings.size { bag.at(crossings, later).doubt() is not none } by {
    merge_is_remembered(crossings, bag, next, later)
  }

  spans = section.examine(piece).alignment.spans
  merge_is_carried(crossings[section.index], piece, spans, span, bag.at(crossings, section.index))
}

// A bag that doesn't arrive is never certain if a shadow was seen where it was due. If none was, it
// gains no doubt, unless more than one divert was aimed at it. It ends diverted just if any was.
// A scanner that it doesn't reach makes no difference.
pub proof fn crowded_losses_are_in_doubt(
  crossings: [Crossing],
  section: Section,
  pieces: [Piece],
  bag: BagId,
  event: Int,
) {
  spec next = section.index + 1

  require form_a_line(crossings), next <= crossings.size
  require crossings[section.index].is_of(section, pieces)
  require bag.is_in_shadow(crossings, section.index, event), bag.at(crossings, next).seat is none

  spec (before, after) = (bag.at(crossings, section.index), bag.at(crossings, next))
  claim after.doubt()
    == if before.recent_doubt is none and section.has_shadow_where_due(event) {
      :crowded
    } else if before.recent_doubt is none and section.diverts_at(event) > 1 {
      :disturbed
    } else {
      before.doubt()
    }

  claim (bag.at(crossings, next).outcome == :diverted) == (section.diverts_at(event) > 0)

  is_seated(crossings, bag, section.index)
  traveler = bag.at(crossings, section.index)
  if traveler.seat is some(seat) {
    loss_is_carried(crossings[section.index], section, pieces, traveler, seat)
  }
}

// However they came to share a shadow, no bag in it is shown as certain.
pub proof fn bags_that_share_are_in_doubt(
  crossings: [Crossing],
  bag: BagId,
  other: BagId,
  sensor: Int,
  event: Int,
) {
  require form_a_line(crossings), bag != other
  require bag.is_in_shadow(crossings, sensor, event), other.is_in_shadow(crossings, sensor, event)
  claim bag.at(crossings, sensor).doubt() is not none

  is_seated(crossings, bag, sensor)
  is_seated(crossings, other, sensor)
  seats_differ(crossings, bag, other, sensor)
}

// No shadow is left out of the journeys.
pub proof fn every_shadow_has_a_bag(crossings: [Crossing], sensor: Int, event: Int) {
  require form_a_line(crossings), 0 <= sensor <= crossings.size
  require 0 <= event < events_at(crossings, sensor)
  claim any bag: BagId { bag.is_in_shadow(crossings, sensor, event) }

  seat = Seat { event, rank: 0 }
  seat_has_occupant(crossings, sensor, seat)
}

pub spec fn events_at(crossings: [Crossing], sensor: Int) -> Int {
  require crossings.size > 0, 0 <= sensor <= crossings.size

  if sensor == 0 { crossings[0].departures() } else { crossings[sensor - 1].arrivals() }
}
