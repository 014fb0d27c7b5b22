# Notes

## Open questions about the spec
- **Should a bag that's held in a beam as a log is cut count as outside it?** If the log is cut by
  `blocked_s`, that bag's event is lost. If the next belt runs on while it waits, it reaches the next
  sensor more than a trip after the log begins, so it's `appeared`. Rule 14 is kept for bags that are
  on time, since nothing in the log says that this one waited.

## Rules that must always hold
1. Every sensor event is used exactly once, in a match, a merge, a split or an unmatched entry, in
   each section that its sensor borders.
2. An alignment costs exactly what the plain table says that the cheapest one costs. In that table, a
   shadow that's set aside at an end of the log can't pair.
3. A bag never arrives before it left.
4. Once a bag has been in a merge, its identity is marked uncertain for the rest of its journey. No
   scanner clears that.
5. No shadow is left out of the journeys, and no bag is in two places at one sensor.
6. A section where tracking goes wrong more often is never ranked below one where it does less often.
7. No report is printed from a log in which more than 100 of a sensor's events begin during one stop
   of its belt.
8. A bag that doesn't arrive is never called certain if a shadow was seen where it was due.
9. No shadow is `diverted` or `joined` without a transfer of its own, and no transfer accounts for
   two.
10. Transfers never change an alignment or its cost.
11. A run without `--transfers` pays nothing for them, in time or memory. With half a million, the
    month's log takes seconds at most.
12. A scanner changes nothing but the journeys' `identity` and `doubt`, and those only from its own
    sensor on.
13. A run without `--scanner` pays nothing for scanners, in time or memory. With it, the month's
    journeys take about as long.
14. A bag that, on time, would have passed the other sensor outside the log is never `vanished` or
    `appeared`, whichever column the log was cut by.
15. Only a shadow that the log cuts off is set aside, and never one that's on time for a shadow at
    the other sensor.
16. No bag is certain as it's paired with a shadow that isn't where it was due.
17. No bag is certain as it arrives in a shadow of over 100 m.

## Other rules that a user would notice
- Every merge is ambiguous, since two bags that touched may have changed places.
- A merge is of two shadows. A third bag in it is `vanished` and `crowded`. Three bags of 1.2 m all
  vanish, and their shadow appears as a new bag.
- A bag has left a sensor when its tail has cleared the beam, or if it's over half as long as the
  section, when its front has blocked it. So a 0.7 m bag on a 1.2 m section can "arrive" a
  millisecond after its front left, as a slip.
- Two bags can't merge unless the second has left before their shadow arrives. So on a 2 m section,
  two 0.9 m bags that touch come out as a match and a vanished bag, both `crowded`.
- A pairing is possible if the bag arrives after it left, and within the reach of where the belt
  should have carried it, unless either shadow is set aside (README.md). Bags don't overtake each
  other.
- A run covers one line of sensors. So unless a transfer accounts for it, a bag that's diverted
  vanishes, and one that joins from a side belt appears.
- In judging what's `crowded`, all of a shadow counts for a bag that doesn't arrive, and a diverted
  bag is one of those. For a bag that arrives, only the first 100 m of the first sensor's shadows
  count. A bag that joins, or is first seen at a scanner, is one that arrives.
- A bag that arrives in a shadow of over 100 m is `crowded` there, unless it has an earlier doubt, or
  that section gives it `merged`, `split` or `untracked`. An `entered` row is always `certain`.
- All of both shadows count in judging whether a bag has `strayed`. Its outcome is still `slipped`.
- The next belt carries a bag from when its front blocks a beam. But as its tail clears, its front
  is at most its length past the beam, times the ratio of their speeds if the next belt is the
  faster. There's no such limit if its own belt is stopped by then.
- A bag that really stays on its own belt until its tail clears lags by its length, times the amount
  that the speeds' ratio differs from 1. So a 0.7 m bag shows as a slip of 0.7 m if it clears the
  beam at half the next belt's speed, or is pushed onto a stopped belt.
- The log begins at its earliest `cleared_s`, and ends at its latest `blocked_s`, even if that comes
  first. An unmatched bag is `already_on_belt` if its front would have passed the first sensor before
  the log begins, give or take the tolerance. It's `still_on_belt` if its tail, however far back,
  would have passed the second after the log ends. It's then neither a fault nor a passage.
- A merge or a split is one fault and one passage. A `crowded` doubt isn't a fault.
- Sections are ranked by their rate of faults, so that a busy one isn't blamed for being busy. Those
  with the same rate keep the line's order, and one that nothing passed has a rate of zero.
- The median of an even number of lags is the higher of the middle two.
- Bags are numbered in the order that they passed the first sensor, and then come those first seen
  at each later sensor. A bag that one sensor missed starts again under a new number.
- When a shadow of several bags splits, they're assumed to have kept their order, and are parted
  where their lengths fit best. When one bag's shadow splits, the front part keeps its number.
- A sensor's speed in SENSORS holds from time 0 until its first change.
- The whole input is refused if a sensor's events overlap, an event takes no time, or a belt has two
  speeds at one time. So is a time beyond 10^10 s, a speed over 100 m/s, a position beyond 1,000 km,
  or a negative one of those.
- A transfer is refused unless it's a `divert` or a `feed`, strictly between two neighboring sensors.
- A missing restart is reported only if nothing else is wrong with the input. A speed of zero in
  SENSORS begins a stop at time 0, and a further zero doesn't begin a new one.
- A repeated `--speeds` or `--transfers` is refused before any file is read, even if it names the same
  file. If both are repeated, `--speeds` is named.
- A file that isn't UTF-8 counts as unreadable, so the exit code is 2.

### Transfers
- A transfer's *spot* is the point of its section's belt that was at its position at its time. The
  spot travels with that belt, through stops and changes of speed.
- A divert can be aimed at a shadow of the first sensor that began strictly before its time, taken as
  the stretch of belt where that bag is due. A feed can be aimed at one of the second sensor's that
  began strictly after its time. Shadows count in full, however long they are.
- It's aimed at the nearest of those to its spot, or at none if all are farther than the tolerance.
  Covering the spot is distance zero, and a tie goes to the earlier shadow.
- Of the transfers that are aimed at an unmatched shadow, the earliest accounts for it, by time and
  then by line. That goes for a shadow that would be `still_on_belt` or `already_on_belt` too.
- A transfer of either kind that's aimed at nothing is `unseen` if a bag of no length at its spot
  would be `already_on_belt` or `still_on_belt`, or there are no events. Only events say when the
  log begins and ends. Any other transfer is `missed`.
- A missed transfer is one fault and one passage. A diverted or joined shadow is a passage and no
  fault, and an unseen transfer is neither.
- Every bag in a diverted shadow ends `diverted`. A joined bag starts `certain`, or `crowded` if a
  bag that didn't arrive was due there, or its shadow is over 100 m long.
- Each bag in the shadow that a missed transfer was aimed at is `disturbed`, from its row at the
  section's second sensor. Any other doubt that it has, or gets there, comes first. So a divert
  that's logged twice leaves its bag `diverted` and `disturbed`.

### Scanners
- A bag that's seen at a scanner drops the doubt that it brought. Its row there has any doubt that the
  section raises, and each later row has the first since its last scanner.
- A bag that has been in a merge does that too, but is `merged` in each row that would then have no
  doubt. So two bags that merged, and part just before a scanner, are `split` there.
- A bag that's `appeared` or `already_on_belt` at a scanner starts as a joined bag does. The back part
  of a shadow that splits there is still `split`.
- A bag that doesn't arrive at a scanner isn't read, so it drops nothing.
- A scanner's name has to be spelled exactly as in SENSORS. The first that isn't there is named, and
  only if nothing is wrong with the files, not even a missing restart.
