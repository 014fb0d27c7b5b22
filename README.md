# Baggage belt sequence reconciler

Between label scanners, a conveyor knows each bag only as a shadow crossing a light beam. This
command aligns each sensor's shadows with the next one's, by their lengths and spacing. It finds
where bags slip, merge, split, vanish or appear, reconstructs their journeys, and ranks the sections
where tracking most often goes wrong.

Build it with `stet release -o out/baggage`, and try the example:

    $ out/baggage example/sensors.csv example/events.csv --speeds example/speeds.csv
    section             faults  passages  slipped  merged  split  vanished  appeared  median lag
    scanner -> incline  28.57%         7        1       0      0         1         0     0.000 m
    incline -> curve    20.00%         5        0       1      0         0         0     0.000 m
    curve -> sorter     20.00%         5        0       0      1         0         0     0.000 m

    $ out/baggage example/sensors.csv example/events.csv --speeds example/speeds.csv --report journeys | grep '^[b3]'
    bag,sensor,outcome,line,blocked_s,cleared_s,identity,doubt
    3,scanner,entered,4,6.000,6.900,certain,
    3,incline,matched,10,18.000,18.900,certain,
    3,curve,merged,17,34.000,37.000,uncertain,merged
    3,sorter,split,21,44.000,44.600,uncertain,merged

## Input
The files are CSV with a header, in meters and seconds, to at most three decimal places. A sensor's
speed is that of the belt that carries bags *to* it. A file with no rows still needs its header.

| File | Columns | Rows |
|-|-|-|
| SENSORS | `sensor,position_m,speed_m_s` | The sensors, in the order that bags pass them |
| EVENTS | `sensor,blocked_s,cleared_s` | Each time that a beam was blocked, in any order |
| `--speeds FILE` | `sensor,time_s,speed_m_s` | Each stop or change of speed, in any order |
| `--transfers FILE` | `kind,position_m,time_s` | Each planned `divert` or `feed`, in any order |

- `--reach METERS` (5) is how far from where it's due a bag can be and still be recognized.
- `--tolerance METERS` (0.3) is how far it can be without having slipped.
- `--scanner NAME` says that a label scanner stands at that sensor. It can be given several times.

Giving `--speeds` or `--transfers` more than once is a wrong option. Of any other, but `--scanner`,
the last value counts.

Up to 100 of a sensor's events can begin during one stop of its belt, since staff break beams as
they clear a jam. With more, the input is invalid, because a restart is probably missing from the
speeds. A stop lasts from when the speed becomes zero up to, but not including, when it's next above
zero. The message names the first such sensor in the line, and when its earliest such stop began.

The exit code is 1 for invalid data, 2 for a wrong option or an unreadable file, and 3 if output was
lost.

## Reports
- `--report ranking`, the default, lists the sections by their share of faults. *Lag* is how far a
  bag arrived behind where it was due. A median that's far from zero suggests that a position or a
  speed in the input is wrong.
- `--report entries` is each section's alignment, as CSV. Events are named by their line in EVENTS.
- `--report transfers` is CSV with a row for each transfer, in the file's order. It needs
  `--transfers`. `event_line` is the shadow that the transfer was aimed at, if any.
- `--report journeys` is CSV with a row for each bag at each sensor. Once a bag is `uncertain` it
  stays so until it's seen at a scanner, and `doubt` gives the first reason since its last one:

| Doubt | Meaning |
|-|-|
| `merged` | It shared a shadow with another bag. |
| `split` | Its shadow came apart. |
| `crowded` | Its shadow may hide a bag: one that didn't arrive was due there, its length changed by more than the tolerance, or it's over 100 m long (except at the first sensor). Or the bag didn't arrive, and may be hidden in a shadow that was seen where it was due. |
| `untracked` | It wasn't followed from the first sensor, a feed or a scanner. |
| `strayed` | It was paired, one to one, with a shadow that isn't where it was due. At one sensor, `crowded` comes first. |
| `disturbed` | A missed transfer was aimed at its shadow. Any other doubt at that sensor comes first. |

A shadow is where a bag was due if it overlaps or touches the stretch of belt from the bag's front to
its tail, widened by the tolerance at both ends.

`certain` means that none of those happened since its last scanner, and that it has never merged.
It's still an inference from shadows: in the simulated day of test/busy_day.py, about one such
journey in 7,000 ends at another bag.

## Label scanners
A bag that's seen at a scanner drops the doubt that it brought, so its row there shows only a doubt
that the section before it raises. One that's first seen there isn't `untracked`, and one that
doesn't arrive keeps its doubt. Scanners change only the journeys' `identity` and `doubt`. A name
that isn't in SENSORS is a wrong option, with any report.

**A scanner never makes a bag certain after a merge,** since SPEC.md says that it stays uncertain.
Such a bag shows its first doubt since its last scanner as any other does, or `merged` if it has none.

## Diverts and side feeds
A transfer says that at some time and place, strictly between two sensors, a `divert` should have
taken a bag off the belt or a `feed` put one on. That point of the belt is its *spot*. A divert is
*aimed* at the first sensor's nearest shadow to its spot, and a feed at the second's, if one is within
the tolerance. NOTES.md has the exact rules.

| Outcome | Meaning | In the ranking |
|-|-|-|
| `diverted`, `joined` | Its shadow is unmatched, and it's the earliest transfer that was aimed there. The entries and the journeys show this outcome too. | A passage |
| `unseen` | It's aimed at nothing, and its bag could have passed a sensor outside the recording. | Nothing |
| `missed` | Any other transfer. | A fault and a passage |

With `--transfers`, the ranking has the columns `missed`, `diverted` and `joined` too.

Transfers never change an alignment. So a bag that's fed into the gap that a diverted one left in the
same section may be matched with it, and then both transfers are missed.

## The ends of a log
A log can be cut by either column, so it's taken to begin at its earliest `cleared_s` and end at its
latest `blocked_s`. A shadow is *cut off* if its bag, on time, would have passed the section's other
sensor outside those times, give or take the tolerance. If it's unmatched, it's `already_on_belt` or
`still_on_belt`, and no fault.

**A shadow that's cut off is *set aside*, and pairs with nothing, if it lies beyond all of the other
sensor's.** That's an arrival ahead of where the first departure is due, or a departure that's due
behind the last arrival, by more than the tolerance at both its front and its tail. They're taken
from each end of the log, up to the first that isn't. So they can't pull the other bags out of step,
and a bag that's on time at both sensors is never set aside.

These limits are left:
- If a section's first or last bag really came early at an end of the log, its shadow is set aside
  too. It then shows as two unmatched shadows, and not as a slip.
- A shadow that's cut off can still be taken for a neighbor's if it's within the tolerance of the
  other sensor's first or last, or inside it. That takes a tolerance as wide as the bags' spacing, or
  a beam of that section that's stuck across the cut.
- If a log is cut by `blocked_s` while a stopped belt holds a bag in a beam, that bag's event is lost.
  If the next belt runs on meanwhile, the bag is late there, and can be `appeared`.

## How it aligns
Times become millimeters of belt travel, so a logged stop or change of speed isn't a slip. Nor is a
wait in a beam while the next belt runs on (src/handover.stet). A bag that crosses between belts of
very different speeds can still show as one (NOTES.md). A table then finds the cheapest way to
account for both sensors' events, in order:

| Entry | Cost, with distances in millimeters |
|-|-|
| Match | 2 × the difference in length, + ½ the difference in the gap ahead (up to 300), + ¼ of the lag either way (up to 400) |
| Merge or split | The same with two lengths added together, + 500, + ¼ of the tail's lag either way (up to 400) |
| Unmatched | 1000 |

Fractions round down, lengths count up to 100 m, and gaps count up to 5 m. Every possible pairing
lies in a band of the table (src/band.stet).

1. The events are scanned on all cores (src/bulk_input.stet), and most are packed into four bytes
   (src/event_log.stet).
2. Each table is cut into pieces, at *waypoints*: cells that every cheapest alignment has to go
   through (src/waypoints.stet). So the pieces can be aligned on any core, within its cache.
3. A piece is filled along its diagonals. A band of up to eight cells across stays in vector
   registers (src/narrow_band.stet). A wider one, or a piece of over 150,000 events, goes through
   memory (src/diagonals.stet).
4. The ranking and the entries are made a piece at a time. For the journeys, only what went wrong
   in each section is kept, and bags are followed as they're printed (src/tracking.stet).

## Speed
slow/month.py simulates a month of one busy line, which is 18 million events at 12 sensors (584 MB).
On four cores of an AMD EPYC, with the file in the system's cache and the output discarded:

| Report | Time | Without AVX-512 | Memory |
|-|-|-|-|
| `ranking` | 0.14 s | 0.20 s | 34 MB |
| `entries` | 0.17 s | 0.23 s | 105 MB |
| `journeys` | 0.25 s | 0.32 s | 125 MB |

Scanners add nothing to those. Other input can cost more:
- With half a million transfers, each report takes 1.4 to 2 s and about 340 MB. Most of that goes on
  measuring every shadow of each section that has any, so a few transfers can cost nearly as much.
- A run takes about six times as long if the events have quotes, other columns than those above in
  that order, or names of over 16 bytes.
- An event takes about 110 bytes if it's out of order, lasts over 4 s, or comes over 8 s or 127
  lines after its sensor's previous one. So a shuffled file takes up to eight times as long, and
  about four times its size in memory.
- If the rows aren't in order of time, the ranking may find that the log began too early for an
  arrival that it set aside. It then reads the file again, and keeps all of the events.
- A pipe is read into memory whole. So is a file with an invalid row, to find its first error.
- A section in which few bags match has no waypoints, so it's aligned whole, on one core.
- A reach that spans the whole recording takes time and memory in the square of the number of bags.
  So does a section that's shorter than the reach, if its belt is logged as barely moving while bags
  keep passing.

## What's proved, and what's tested
The proofs are about the code that the command runs, from after the files are parsed until just
before a report is written. They cover every run that finishes, and don't show that a run will. Their
lemmas are in src/proofs/.

Proved, about the alignment:
- **Every event is used exactly once** in each section that its sensor borders
  (`each_event_is_used_once` in src/pieces.stet). In the ranking too, each section's counts add up to
  its events.
- **No cheaper alignment is missed.** The shortcuts under "How it aligns" lose nothing against a
  plain, full table of the shadows that aren't set aside (src/cheapest.stet), and each entry has the
  cost that's given there.
- **Just the shadows that "The ends of a log" describes are set aside,** given which are cut off,
  and never one that's on time for a shadow at the other sensor (src/set_aside.stet).
- **Wherever a log is cut, and by either column, no entry is `vanished` or `appeared` if its bag, on
  time, would have passed the other sensor outside it** (`allows_for_cuts` and `fault_outcome` in
  src/section.stet). That the log is taken to be no shorter than it is, and that the ranking and the
  journeys have the same outcomes as the entries, is only tested.
- **Events aren't lost or changed** by being stored or sorted. Each sensor's are in order, and don't
  overlap.
- **Each shadow is measured by the rules in NOTES.md,** from its event and the belts' speeds. That
  covers its position, its length, the gap ahead of it and when it left.
- **A bag that's held in a beam isn't due early, if its belt resumes at least as fast as the next.**
  As its tail clears, its front is taken to be at most its length, plus 2 mm, past the beam.
- **No report is begun if over 100 of a sensor's events begin during one stop of its belt,** and such
  a stop is found only if there is one (src/stops.stet). The message and the exit code are only
  tested.

About the journeys (src/itineraries.stet):
- **No shadow is left out,** and each bag has one step at each sensor, from where it's first seen
  until it's lost.
- **Every bag in a merge is uncertain for the rest of its journey,** whatever scanners it passes. No
  two bags are shown in one shadow with either of them certain.
- **A bag keeps its first doubt until it's seen at a scanner.**
- **A bag that's seen at a scanner starts afresh.** It shows the doubt that a bag with none would get
  there. If that's none, it's `merged` if it has been in a merge, and otherwise certain. It's never
  `untracked` there.
- **A bag that doesn't arrive is never certain if a shadow was seen where it was due.** It keeps any
  doubt that was raised since its last scanner. Otherwise it's `crowded` if there's such a shadow, or
  else `disturbed` if more than one divert was aimed at it. Nothing else changes its doubt.

Those rules have two gaps:
- **That a bag which arrives is marked `split`, `crowded`, `untracked`, `strayed` or `disturbed`
  when it should be is only tested,** at a scanner as anywhere else. So it isn't proved that a
  `certain` bag had none of those happen.
- **A merge counts only if the alignment finds it, and only while the bag keeps its number.** Bags
  that touched can also come out as vanished, and merged bags that a sensor misses start again as one
  new bag. Any doubt about their shadow then ends at the next scanner. REVIEWS.md has examples.

About transfers and the ranking:
- **Each transfer is aimed at the nearest shadow that it can be,** or the earliest of those that tie,
  or none if all are beyond the tolerance (`Aim.is_right` in src/aims.stet).
- **An entry is `diverted` or `joined` just if it's unmatched and such a transfer is aimed at it**
  (`fault_outcome` in src/section.stet). A bag that doesn't arrive ends `diverted` just if a divert
  was aimed at its shadow.
- **Only the earliest transfer that's aimed at an unmatched shadow accounts for it,** and none
  accounts for two (src/verdicts.stet). That the transfers report finds the same unmatched shadows as
  the entries, and tells `unseen` from `missed`, is only tested.
- **No section is ranked below one with a lower rate of faults.** Each is ranked once, and ties keep
  their order. The counts behind the rates are proved only to add up. That each entry or transfer is
  counted in the right column is only tested, as is telling a slip from a match, or a fault from a bag
  that the recording cut off.

Checked on every alignment as it's made, by code that's proved. If a check fails the run stops,
perhaps partway through a report:
- No entry has a bag arrive before it left, or out of reach. A bag has left when its tail has cleared
  the beam, or if it's over half as long as the section, when its front has blocked it.
- The entries' costs add up to exactly the total that was found by filling the table.

So in any run that finishes, **a section's entries cost exactly what its plain table says,** with the
shadows that are set aside left unmatched (`costs_are_the_plain_tables` in src/pieces.stet).
Transfers have no part in that table. That those checks never stop a run is only tested.

Only tested:
- Of several cheapest alignments, the one that's chosen is the one that a plain, full table gives
  (src/plain_table.tests), wherever the table is cut. That's tried on thousands of generated
  sequences that include ties, and positions and totals that wrap in the vector lanes.
- Each report is what a plain version prints (src/plain_reports.tests). That covers the lags and
  their median, the bags' numbers, how bags are parted at a split, and writing the rows.
- Transfers change nothing in the entries but the outcomes of unmatched ones, and each diverted or
  joined entry has its own row in the transfers report.
- A scanner changes nothing but the journeys' `identity` and `doubt`, from its own sensor on.
- A journey has the alignment's matches, and no fault that the alignment lacks. So it too goes
  forward in time.
- Finding a scanner's sensor by its name, and a transfer's section by its position.
- Refusing a second `--speeds` or `--transfers`.
- Parsing the files, giving each row to its sensor, and the refusal of bad input. The quick reader
  agrees with the plain one (src/input.stet), and test/long_log.py takes the built program through
  several rounds.
- On a line where nothing goes wrong, and belts queue behind each other, every bag matches exactly,
  and a transfer is aimed at the bag that was really at its place.
- In pieces of 1 to 50 s that are cut from a faultless line's log, each bag that's seen at both
  sensors matches its own shadow, and the rest are no fault (src/cut_logs.tests).
- No bag is certain as it arrives in a shadow of over 100 m, or is paired with one that isn't where it
  was due.
- On a line that loses no bag, though bags close up and beams stick, none is certain to have gone.
- In a simulated day of 50,000 bags with known faults, over 99.8% of the pairings are right, and the
  two worst sections are ranked first.
