// What has been tallied stays settled as more events are read.
part of rounds

proof fn progress_stays_settled(
  progress: Progress,
  before: Conveyor,
  after: Conveyor,
  reach: Reach,
  tolerance: Int,
) {
  spec s = progress.so_far.section

  require s + 1 < before.sensors.size, after.sensors.size == before.sensors.size

  spec (from, to) = (before.sensors[s], before.sensors[s + 1])
  spec (later_from, later_to) = (after.sensors[s], after.sensors[s + 1])

  require progress.is_settled(from, to, reach, tolerance)
  require progress.so_far.tallied.size == 0 or after.adds_to(before)

  claim progress.is_settled(later_from, later_to, reach, tolerance)

  if progress.set_aside is some(set_aside) {
    table_grows(from, to, later_from, later_to, reach)
    shadows_are_in_order(later_from, later_to)
    pieces_stay_settled(
      progress.so_far.tallied[1..],
      table_between(from, to, reach),
      table_between(later_from, later_to, reach),
    )
    set_aside_arrivals_stay(set_aside, from, to, later_from, later_to, tolerance)
  }
}

proof fn tallier_stays_settled(tallier: Tallier, before: Conveyor, after: Conveyor) {
  require tallier.is_settled(before), after.sensors.size == before.sensors.size
  require tallier.is_new() or after.adds_to(before)
  claim tallier.is_settled(after)

  (reach, tolerance) = (tallier.settings.reach.units, tallier.settings.tolerance.units)
  prove every s in 0..tallier.sections.size {
    tallier.sections[s].is_settled(after.sensors[s], after.sensors[s + 1], reach, tolerance)
  } by {
    progress_stays_settled(tallier.sections[s], before, after, reach, tolerance)
  }
}
