#!/usr/bin/env python3
"""Checks the built program's ranking of a log that's too long to be read in one round.

The last sensor sees only one bag, so its section has no waypoints and is too long for the narrow
band's lanes. Half a million transfers are tried too. It runs $PROGRAM, and writes about 110 MB of
input in the current folder.
"""
import os
import random
import subprocess

BAGS = 1_000_000
EPOCH_MS = 1_800_000_000_000
ROUND_BYTES = 64 << 20


def row(sensor, front, length):
    """The belts run at 1 m/s, so that a millisecond is a millimeter."""
    return f"{sensor},{front // 1000}.{front % 1000:03},{(front + length) // 1000}." \
           f"{(front + length) % 1000:03}\n"


def write_events():
    """Of each thousand bags, one vanishes before B, and another slips half a meter before C.

    Returns when each bag passed A.
    """
    rng, front, fronts = random.Random(1), EPOCH_MS, []
    with open("events.csv", "w") as out:
        out.write("sensor,blocked_s,cleared_s\n")
        for bag in range(BAGS):
            length = rng.randrange(400, 1000)
            out.write(row("A", front, length))
            if bag % 1000 != 300:
                out.write(row("B", front + 10_000, length))
                out.write(row("C", front + 20_000 + 500 * (bag % 1000 == 700), length))
            if bag == BAGS - 1:
                out.write(row("D", front + 30_000, length))
            fronts.append(front)
            front += length + rng.randrange(1500, 3000)
    return fronts


def write_transfers(fronts):
    """Each even bag is diverted before D, even those that never reached C. The last is first."""
    with open("transfers.csv", "w") as out:
        out.write("kind,position_m,time_s\n")
        out.writelines(f"divert,25,{(front + 25_400) / 1000:.3f}\n" for front in fronts[-2::-2])


def printed(*options):
    command = [os.environ["PROGRAM"], "sensors.csv", "events.csv", *options]
    return subprocess.run(command, check=True, stdout=subprocess.PIPE, text=True).stdout


def ranking(*options):
    """Returns each section's passages and its counts of each fault, with the worst first."""
    rows = [line.replace(",", "").split() for line in printed(*options).splitlines()[1:]]
    return [(cells[0], *map(int, cells[4:-2])) for cells in rows]


with open("sensors.csv", "w") as sensors:
    sensors.write("sensor,position_m,speed_m_s\nA,0,1\nB,10,1\nC,20,1\nD,30,1\n")
write_transfers(write_events())
assert os.path.getsize("events.csv") > 1.2 * ROUND_BYTES

faults = BAGS // 1000
carried = BAGS - faults
expected = [
    ("C", carried, 0, 0, 0, carried - 1, 0),
    ("B", carried, faults, 0, 0, 0, 0),
    ("A", BAGS, 0, 0, 0, faults, 0),
]
assert (found := ranking()) == expected, found

diverted, option = BAGS // 2 - faults, ("--transfers", "transfers.csv")
assert (found := ranking(*option)) == [
    ("C", carried + faults, 0, 0, 0, carried - 1 - diverted, 0, faults, diverted, 0),
    *(counts + (0, 0, 0) for counts in expected[1:]),
], found
for report in "entries", "journeys", "transfers":
    assert printed(*option, "--report", report).count(",diverted,") == diverted, report

# C's belt is stopped for good in the last round, and the bags keep passing.
stopped = EPOCH_MS // 1000 + 2_900_000
with open("speeds.csv", "w") as speeds:
    speeds.write(f"sensor,time_s,speed_m_s\nC,{stopped},0\n")
for report in "ranking", "entries", "journeys":
    arguments = ["sensors.csv", "events.csv", "--speeds", "speeds.csv", "--report", report]
    run = subprocess.run([os.environ["PROGRAM"], *arguments], capture_output=True, text=True)
    assert (run.returncode, run.stdout) == (1, ""), run.returncode
    assert " at C " in run.stderr and f" {stopped}.000 s" in run.stderr, run.stderr

# This row is found to be out of order only after the first events have been forgotten. It's out of
# every other bag's reach, so it vanishes.
with open("events.csv", "a") as events:
    events.write(row("A", EPOCH_MS - 60_000, 500))
expected[2] = ("A", BAGS + 1, 0, 0, 0, faults + 1, 0)
assert (found := ranking()) == expected, found
