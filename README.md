# Baggage belt sequence reconciler

Between label scanners, a conveyor knows each bag only as a shadow crossing a light beam. This
command aligns each sensor's shadows with the next one's, by their lengths and spacing. It finds
where bags slip, merge, split, vanish or appear, reconstructs their journeys, and ranks the sections
where tracking most often goes wrong.

Build it with `stet release -o out/baggage`, and try the example:

    $ out/baggage example/sensors.csv example/events.csv --speeds example/speeds.csv
    section             faults  passages  slipped  merged  split  vanished  appeared  median lag
    scanner -> incline  28.57%         7        1       0      0         1         0     0.000 m
    incline -> curve    20.00%         5        0       1      0         0         0     0.000 m
    curve -> sorter     20.00%         5        0       0      1         0         0     0.000 m

    $ out/baggage example/sensors.csv example/events.csv --speeds example/speeds.csv --report journeys | grep '^[b3]'
    bag,sensor,outcome,line,blocked_s,cleared_s,identity,doubt
    3,scanner,entered,4,6.000,6.900,certain,
    3,incline,matched,10,18.000,18.900,certain,
    3,curve,merged,17,34.000,37.000,uncertain,merged
    3,sorter,split,21,44.000,44.600,uncertain,merged

## Input
The files are CSV with a header, in meters and seconds, to at most three decimal places. A sensor's
speed is that of the belt that carries bags *to* it.

| File | Columns | Rows |
|-|-|-|
| SENSORS | `sensor,position_m,speed_m_s` | The sensors, in the order that bags pass them |
| EVENTS | `sensor,blocked_s,cleared_s` | Each time that a beam was blocked, in any order |
| `--speeds FILE` | `sensor,time_s,speed_m_s` | Each stop or change of speed, in any order |

- `--reach METERS` (5) is how far from where it's due a bag can be and still be recognized.
- `--tolerance METERS` (0.3) is how far it can be without having slipped.

The exit code is 1 for invalid data, 2 for a wrong option or an unreadable file, and 3 if output was
lost.

## Reports
- `--report ranking`, the default, lists the sections by their share of faults. *Lag* is how far a
  bag arrived behind where it was due. A median that's far from zero suggests that a position or a
  speed in the input is wrong.
- `--report entries` is each section's alignment, as CSV. Events are named by their line in EVENTS.
- `--report journeys` is CSV with a row for each bag at each sensor. Once a bag is `uncertain` it
  stays so, and `doubt` gives the first reason:

| Doubt | Meaning |
|-|-|
| `merged` | It shared a shadow with another bag. |
| `split` | Its shadow came apart. |
| `crowded` | Its shadow may hide a bag: one that vanished was due there, or its length changed by more than the tolerance. |
| `untracked` | It wasn't followed from the first sensor. |

`certain` means that none of those happened. It's still an inference from shadows: in the simulated
day of test/busy_day.py, about one such journey in a thousand ends at another bag.

## How it aligns
Times become millimeters of belt travel, so stops and changes of speed don't matter. A table then
finds the cheapest way to account for both sensors' events, in order:

| Entry | Cost, with distances in millimeters |
|-|-|
| Match | 2 × the difference in length, + ½ the difference in the gap ahead (up to 300), + ¼ of the lag either way (up to 400) |
| Merge or split | The same with two lengths added together, + 500, + ¼ of the tail's lag either way (up to 400) |
| Unmatched | 1000 |

Fractions round down, lengths count up to 100 m, and gaps count up to 5 m. Every possible pairing
lies in a band of the table (src/band.stet), which is filled along its diagonals, eight cells to a
vector (src/diagonals.stet). Sections are aligned in parallel.

On four cores of an AMD EPYC, a million bags past eight sensors (260 MB of events) are ranked in
1.4 s and 0.9 GB, and over half of that time is reading the CSV. Each pairing within reach takes
about 1.7 ns and one byte. So a reach that spans the whole recording takes time and memory in the
square of the number of bags, as does a section that's shorter than the reach, if its belt is logged
as stopped while bags keep passing.

## What's proved, and what's tested
Proved:
- A section's alignment uses each of its two sensors' events exactly once. Printing the entries is
  only tested.
- Once a journey has a merge in it, that step and all later ones are in doubt, and no doubt is ever
  dropped. Giving each merge to the right journeys is only tested.

Checked on every run, which stops if one fails:
- No entry has a bag arrive before it left. Working out when it left is only tested.
- The entries' costs add up to the vector table's total, in the 32 bits that it keeps.

Only tested:
- An alignment costs exactly what a plain, full table says (src/plain_table.tests), on thousands of
  generated sequences that include ties, and positions and totals that wrap in the vector lanes.
- Every shadow is in a journey, and bags that share a shadow are all uncertain.
- The ranking's order, the belts' odometers, and the refusal of bad input.
- In a simulated day of 50,000 bags with known faults, over 99.8% of the pairings are right, and the
  two worst sections are ranked first.
