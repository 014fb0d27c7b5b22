# Notes

## Rules that must always hold
1. Every sensor event is used exactly once, in a match, a merge, a split or an unmatched entry, in
   each section that its sensor borders.
2. An alignment costs exactly what the plain table says that the cheapest one costs. In that table, a
   shadow that's set aside at an end of the log can't pair.
3. A bag never arrives before it left.
4. Once a bag has been in a merge, its identity is marked uncertain for the rest of its journey. Every
   merge is ambiguous, since two bags that touched may have changed places, and no scanner clears it.
5. A bag is never certain as it's paired with a shadow that isn't where it was due, as it arrives in
   one of over 100 m, or as it fails to arrive where one was seen.
6. No shadow is left out of the journeys, and no bag is in two places at one sensor.
7. A section where tracking goes wrong more often is never ranked below one where it does less often.
8. No report is printed from a log in which more than 100 of a sensor's events begin during one stop
   of its belt.
9. Whichever column a log was cut by, a bag that, on time, would have passed the other sensor outside
   it is never `vanished` or `appeared`. Only such a bag's shadow is set aside, and never one that's
   on time for a shadow at the other sensor.
10. No shadow is `diverted` or `joined` without a transfer of its own, and no transfer accounts for
    two.
11. Neither transfers nor scanners change an alignment or its cost. A scanner changes nothing but the
    journeys' `identity` and `doubt`, and those only from its own sensor on.
12. A run pays nothing, in time or memory, for transfers or scanners that it isn't given. The month's
    log takes seconds at most with half a million transfers, and about as long as usual with scanners.

## Other rules that a user would notice
These are the ones that neither SPEC.md nor README.md gives.

### Input
- A run covers one line of sensors. So unless a transfer accounts for it, a bag that's diverted
  vanishes, and one that joins from a side belt appears.
- A sensor's speed in SENSORS holds from time 0 until its first change. A speed of zero there begins a
  stop at time 0, and a further zero doesn't begin a new one.
- The whole input is refused if a sensor's events overlap, an event takes no time, or a belt has two
  speeds at one time. So is a time beyond 10^10 s, a speed over 100 m/s, a position beyond 1,000 km,
  or a negative one of those.
- A transfer is refused unless it's a `divert` or a `feed`, strictly between two neighboring sensors.
- A file that isn't UTF-8 counts as unreadable, so the exit code is 2.
- A repeated `--speeds` or `--transfers` is refused before any file is read, even if it names the same
  file. If both are repeated, `--speeds` is named.
- A missing restart is reported only if nothing else is wrong with the files, and an unknown scanner
  only after that. A scanner's name has to be spelled exactly as in SENSORS, and the first that isn't
  there is named.

### Alignment
- A pairing is possible if the bag arrives after it left, and within the reach of where the belt
  should have carried it, unless either shadow is set aside. Bags don't overtake each other.
- On a 1.2 m section, a 0.7 m bag has left once its front has. So it can "arrive" a millisecond later,
  as a slip.
- A merge is of two shadows. A third bag in it is `vanished` and `crowded`. Three bags of 1.2 m all
  vanish, and their shadow appears as a new bag.
- Two bags can't merge unless the second has left before their shadow arrives. So on a 2 m section,
  two 0.9 m bags that touch come out as a match and a vanished bag, both `crowded`.
- The next belt carries a bag from when its front blocks a beam. But as its tail clears, its front
  is at most its length past the beam, times the ratio of their speeds if the next belt is the
  faster. There's no such limit if its own belt is stopped by then.
- A bag that really stays on its own belt until its tail clears lags by its length, times the amount
  that the speeds' ratio differs from 1. So a 0.7 m bag shows as a slip of 0.7 m if it clears the
  beam at half the next belt's speed, or is pushed onto a stopped belt.
- An arrival is cut off by where its front was, and a departure by where its tail is due, however far
  back. That holds even if the log's end comes before its beginning.

### Ranking
- A merge or a split is one fault and one passage. A bag that's `already_on_belt` or `still_on_belt`
  isn't a passage, and a `crowded` doubt isn't a fault.
- A section that nothing passed has a rate of zero.
- The median of an even number of lags is the higher of the middle two.

### Journeys
- Bags are numbered in the order that they passed the first sensor, and then come those first seen
  at each later sensor. A bag that one sensor missed starts again under a new number.
- When a shadow of several bags splits, they're assumed to have kept their order, and are parted
  where their lengths fit best. When one bag's shadow splits, the front part keeps its number.
- At one sensor, `merged`, `split` and `untracked` come before `crowded`. An `entered` row is always
  `certain`.
- All of both shadows count in judging whether a bag has `strayed`, or whether one that doesn't
  arrive, such as a diverted one, is `crowded`. In judging whether one that arrives, joins or is
  first seen at a scanner is `crowded`, only the first 100 m of the first sensor's shadows count.

### Transfers
- A spot travels with its section's belt, through stops and changes of speed.
- A divert can be aimed at a shadow that began strictly before its time, taken as the stretch of belt
  where that bag is due. A feed can be aimed at one that began strictly after its time. Shadows count
  in full, however long they are, and one that covers the spot is at distance zero.
- The earliest transfer at a shadow is the first by time, and then by line. It accounts even for a
  shadow that would be `still_on_belt` or `already_on_belt`.
- For `unseen`, a transfer of either kind is taken as a bag of no length at its spot, which either end
  of the log can cut off. Only events say when the log begins and ends, and if there are none, every
  transfer is `unseen`.
- Every bag in a diverted shadow ends `diverted`.
- Every bag in the shadow that a missed transfer was aimed at is `disturbed`, from its row at the
  section's second sensor. So a divert that's logged twice leaves its bag `diverted` and `disturbed`.
