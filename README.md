# Baggage belt sequence reconciler

This command helps an engineer to find where an airport's conveyor loses track of bags.

Between label scanners, a conveyor knows each bag only as a *shadow* crossing a sensor's light beam.
The command reads a log of those *events*, and aligns each sensor's shadows with the next one's, by
their lengths and spacing. The belt between two sensors is a *section*. It finds where bags slip,
merge, split, vanish or appear, reconstructs their journeys, and ranks the sections where tracking
most often goes wrong.

## Running it
Build it with `stet release -o out/baggage`. Then rank the sections of the example line:

    $ out/baggage example/sensors.csv example/events.csv --speeds example/speeds.csv
    section             faults  passages  slipped  merged  split  vanished  appeared  median lag
    scanner -> incline  28.57%         7        1       0      0         1         0     0.000 m
    incline -> curve    20.00%         5        0       1      0         0         0     0.000 m
    curve -> sorter     20.00%         5        0       0      1         0         0     0.000 m

The worst section comes first. Seven bags went through it, of which one slipped and one vanished. To
see what became of one bag, ask for the journeys:

    $ out/baggage example/sensors.csv example/events.csv --speeds example/speeds.csv --report journeys | grep -E '^(bag|3),'
    bag,sensor,outcome,line,blocked_s,cleared_s,identity,doubt
    3,scanner,entered,4,6.000,6.900,certain,
    3,incline,matched,10,18.000,18.900,certain,
    3,curve,merged,17,34.000,37.000,uncertain,merged
    3,sorter,split,21,44.000,44.600,uncertain,merged

Bag 3 shared a shadow with another at the curve, so from there on its identity is uncertain.

## Input
The command is `baggage SENSORS EVENTS`, followed by any options.

The files are CSV with a header, in meters and seconds, to at most three decimal places. A sensor's
speed is that of the belt that carries bags *to* it. A file with no rows still needs its header.

| File | Columns | Rows |
|-|-|-|
| SENSORS | `sensor,position_m,speed_m_s` | The sensors, in the order that bags pass them |
| EVENTS | `sensor,blocked_s,cleared_s` | Each time that a beam was blocked, in any order |
| `--speeds FILE` | `sensor,time_s,speed_m_s` | Each stop or change of speed, in any order |
| `--transfers FILE` | `kind,position_m,time_s` | Each planned `divert` or `feed`, in any order |

- `--reach METERS` (5) is how far from where it's due a bag can be and still be recognized.
- `--tolerance METERS` (0.3) is how far it can be without having slipped.
- `--scanner NAME` says that a label scanner stands at that sensor. It can be given several times.

Giving `--speeds` or `--transfers` more than once is a wrong option. Of any other, but `--scanner`,
the last value counts.

Up to 100 of a sensor's events can begin during one stop of its belt, since staff break beams as
they clear a jam. With more, the input is invalid, because a restart is probably missing from the
speeds. A stop lasts from when the speed becomes zero up to, but not including, when it's next above
zero. The message names the first such sensor in the line, and when its earliest such stop began.

Some damage isn't noticed:
- A missing restart with up to 100 events isn't refused, and can leave its section with no passages.
- A last line with no ending is believed, even if it was cut inside a number.

The exit code is 1 for invalid data, 2 for a wrong option or an unreadable file, and 3 if output was
lost.

## Reports
- `--report ranking`, the default, lists the sections by the share of their *passages*, or trips
  through them, that were faults. *Lag* is how far a bag arrived behind where it was due. A median
  that's far from zero suggests that a position or a speed in the input is wrong.
- `--report entries` is each section's alignment, as CSV. Events are named by their line in EVENTS.
- `--report transfers` is CSV with a row for each transfer, in the file's order. It needs
  `--transfers`. `event_line` is the shadow that the transfer was aimed at, if any.
- `--report journeys` is CSV with a row for each bag at each sensor. Once a bag is `uncertain` it
  stays so until it's seen at a scanner, and `doubt` gives the first reason since its last one:

| Doubt | Meaning |
|-|-|
| `merged` | It shared a shadow with another bag. |
| `split` | Its shadow came apart. |
| `crowded` | Its shadow may hide a bag: one that didn't arrive was due there, its length changed by more than the tolerance, or it's over 100 m long (except at the first sensor). Or the bag didn't arrive, and may be hidden in a shadow that was seen where it was due. |
| `untracked` | It wasn't followed from the first sensor, a feed or a scanner. |
| `strayed` | It was paired, one to one, with a shadow that isn't where it was due. At one sensor, `crowded` comes first. |
| `disturbed` | A missed transfer was aimed at its shadow. Any other doubt at that sensor comes first. |

A shadow is where a bag was due if it overlaps or touches the stretch of belt from the bag's front to
its tail, widened by the tolerance at both ends.

`certain` means that none of those happened since its last scanner, and that it has never merged.
It's still an inference from shadows: in the simulated day of test/busy_day.py, about one such
journey in 7,000 ends at another bag.

## Label scanners
A bag that's seen at a scanner drops the doubt that it brought, so its row there shows only a doubt
that the section before it raises. One that's first seen there isn't `untracked`, and one that
doesn't arrive keeps its doubt. Scanners change only the journeys' `identity` and `doubt`. A name
that isn't in SENSORS is a wrong option, with any report.

**A scanner never makes a bag certain after a merge,** since SPEC.md says that it stays uncertain.
Such a bag shows its first doubt since its last scanner as any other does, or `merged` if it has none.

But a merge counts only if the alignment finds it, and only while the bag keeps its number. Bags that
touched can also come out as vanished, and merged bags that a sensor misses start again as one new
bag. Any doubt about their shadow then ends at the next scanner, so a shadow that holds several bags
can be one `certain` bag.

## Diverts and side feeds
A transfer says that at some time and place, strictly between two sensors, a `divert` should have
taken a bag off the belt or a `feed` put one on. That point of the belt is its *spot*. A divert is
*aimed* at the first sensor's nearest shadow to its spot, and a feed at the second's, if one is within
the tolerance. NOTES.md has the exact rules.

| Outcome | Meaning | In the ranking |
|-|-|-|
| `diverted`, `joined` | Its shadow is unmatched, and it's the earliest transfer that was aimed there. The entries and the journeys show this outcome too. | A passage |
| `unseen` | It's aimed at nothing, and its bag could have passed a sensor outside the recording. | Nothing |
| `missed` | Any other transfer. | A fault and a passage |

With `--transfers`, the ranking has the columns `missed`, `diverted` and `joined` too.

Transfers never change an alignment, so one that worked can still show as missed:
- A bag that's fed into the gap that a diverted one left in the same section may be matched with it,
  and then both transfers are missed.
- A divert and a feed near each other can shift all the bags between them into slips.
- A small diverted bag can be taken for part of a merge.

## The ends of a log
A log can be cut by either column, so it's taken to begin at its earliest `cleared_s` and end at its
latest `blocked_s`. A shadow is *cut off* if its bag, on time, would have passed the section's other
sensor outside those times, give or take the tolerance. If it's unmatched, it's `already_on_belt` or
`still_on_belt`, and no fault.

**A shadow that's cut off is *set aside*, and pairs with nothing, if it lies beyond all of the other
sensor's.** That's an arrival ahead of where the first departure is due, or a departure that's due
behind the last arrival, by more than the tolerance at both its front and its tail. They're taken
from each end of the log, up to the first that isn't. So they can't pull the other bags out of step,
and a bag that's on time at both sensors is never set aside.

These limits are left:
- If a section's first or last bag really came early at an end of the log, its shadow is set aside
  too. It then shows as two unmatched shadows, and not as a slip.
- A shadow that's cut off can still be taken for a neighbor's if it's within the tolerance of the
  other sensor's first or last, or inside it. That takes a tolerance as wide as the bags' spacing, or
  a beam of that section that's stuck across the cut.
- If a log is cut by `blocked_s` while a stopped belt holds a bag in a beam, that bag's event is lost.
  If the next belt runs on meanwhile, the bag is late there, and can be `appeared`.

## How it aligns
Times become millimeters of belt travel, so a logged stop or change of speed isn't a slip. Nor is a
wait in a beam while the next belt runs on (src/handover.stet). A bag that crosses between belts of
very different speeds can still show as one (NOTES.md). A table then finds the cheapest way to
account for both sensors' events, in order:

| Entry | Cost, with distances in millimeters |
|-|-|
| Match | 2 × the difference in length, + ½ the difference in the gap ahead (up to 300), + ¼ of the lag either way (up to 400) |
| Merge or split | The same with two lengths added together, + 500, + ¼ of the tail's lag either way (up to 400) |
| Unmatched | 1000 |

Fractions round down, lengths count up to 100 m, and gaps count up to 5 m. A bag can only arrive after
it has left. That's when its tail has cleared the beam, or if it's over half as long as the section,
when its front has blocked it. Every possible pairing lies in a band of the table (src/band.stet).

1. The events are scanned on all cores (src/bulk_input.stet), and most are packed into four bytes
   (src/event_log.stet).
2. Each table is divided into pieces, at *waypoints*: cells that every cheapest alignment has to go
   through (src/waypoints.stet). So the pieces can be aligned on any core, within its cache.
3. A piece is filled along its diagonals. A band of up to eight cells across stays in vector
   registers (src/narrow_band.stet). A wider one, or a piece of over 150,000 events, goes through
   memory (src/diagonals.stet).
4. The ranking and the entries are made a piece at a time, and the ranking usually while the file is
   still being read (src/rounds.stet). For the journeys, only what went wrong in each section is
   kept, and bags are followed as they're printed (src/tracking.stet).

## Speed
slow/month.py simulates a month of one busy line, which is 18 million events at 12 sensors (584 MB).
On four cores of an AMD EPYC, with the file in the system's cache and the output discarded:

| Report | Time | Without AVX-512 | Memory |
|-|-|-|-|
| `ranking` | 0.14 s | 0.20 s | 34 MB |
| `entries` | 0.17 s | 0.23 s | 105 MB |
| `journeys` | 0.25 s | 0.32 s | 125 MB |

Scanners add nothing to those. Other input can cost more:
- With half a million transfers, each report takes 1.4 to 2 s and about 340 MB. Most of that goes on
  measuring every shadow of each section that has any, so a few transfers can cost nearly as much.
- A run takes about six times as long if the events have quotes, other columns than those above in
  that order, or names of over 16 bytes.
- An event takes about 110 bytes if it's out of order, lasts over 4 s, or comes over 8 s or 127
  lines after its sensor's previous one. So a shuffled file takes up to eight times as long, and
  about four times its size in memory.
- If the rows aren't in order of time, the ranking may find that the log began too early for an
  arrival that it set aside. It then reads the file again, and keeps all of the events.
- A pipe is read into memory whole. So is a file with an invalid row, to find its first error.
- A section in which few bags match has no waypoints, so it's aligned whole, on one core.
- A reach that spans the whole recording takes time and memory in the square of the number of bags.
  So does a section that's shorter than the reach, if its belt is logged as barely moving while bags
  keep passing.
- The month takes about 1.5 GB at `--reach 100`. It takes over 8 GB if one belt is logged as creeping
  at 0.001 m/s, even on a section that's longer than the reach.

## What's proved, and what's tested
### What you can rely on
These are proved for every run that finishes, from after the files are parsed until just before a
report is written.

- **Every event is used exactly once** in each section that its sensor borders. Its shadow is measured
  by the rules here and in NOTES.md. A bag that's held in a beam isn't due over 2 mm early, if its
  belt resumes at least as fast as the next.
- **No cheaper alignment is missed,** by the costs above, of the shadows that aren't set aside.
- **Just the shadows that "The ends of a log" describes are set aside,** given which are cut off, and
  never one that's on time for a shadow at the other sensor. Wherever a log is cut, no entry is
  `vanished` or `appeared` if its bag, on time, would have passed the other sensor outside it.
- **The journeys leave out no shadow,** and have each bag once at each sensor, from where it's first
  seen until it's lost.
- **A bag in a merge is uncertain for the rest of its journey,** and no bag is certain in a shadow
  that it's shown to share. Any other doubt lasts just until the bag is seen at a scanner.
- **A bag that doesn't arrive is never certain if a shadow was seen where it was due.**
- **Each transfer is aimed at the nearest shadow that it can be,** or the earliest of those that tie.
  An entry is `diverted` or `joined` just if it's unmatched and such a transfer is aimed at it. Only
  the earliest of those accounts for it, and none accounts for two.
- **No section is ranked below one with a lower rate of faults,** and ties keep the line's order. Each
  section's counts add up to its events.
- **No report is begun if over 100 of a sensor's events begin during one stop of its belt.**

Two more rules are checked on every alignment as it's made. **No bag arrives before it left,** or out
of reach, and **the entries' costs add up to exactly the least that the table found.** If a check
fails the run stops, perhaps partway through a report.

### What's only tested
- It's only tested that a run finishes, and that those checks never stop one.
- It's only tested that a bag which arrives is marked `split`, `crowded`, `untracked`, `strayed` or
  `disturbed` when it should be. So it isn't proved that a `certain` bag had none of those happen.
- Reading the files and options is only tested, as are the messages and exit codes. That includes
  finding a scanner's sensor and a transfer's section.
- Telling a slip from a match, a fault from a bag that the log cuts off, and `unseen` from `missed` is
  only tested, apart from the rule above about a log that's cut. So is putting each count in the right
  column, and that the log is taken to be no shorter than it is.
- It's only tested that the four reports agree with each other, and so that a journey goes forward in
  time. The same goes for transfers and scanners changing no more than this page says.
- The lags and their median, the bags' numbers, how bags are parted at a split, the choice among
  equally cheap alignments, and writing the rows are only tested. Each report is compared with a slow,
  plain version's, on generated logs.
- No proof says that the cheapest alignment is what really happened. On simulated lines where nothing
  goes wrong, every bag that's seen at both sensors matches, even if belts queue or the log is only 1
  to 50 s long. In a simulated day of 50,000 bags with known faults, over 99.8% of the pairings are
  right, and the two worst sections are ranked first.

`stet prove --list-claims` lists the exact claims, and `stet test --scripts` runs the tests.
