#!/usr/bin/env python3
"""Times each report of a month's log, and checks that what it prints hasn't changed.

Usage: month.py PROGRAM. It writes 600 MB of input in the current folder, unless that's there
already, which takes a few minutes and 6 GB of memory.
"""
import hashlib
import multiprocessing
import os
import random
import subprocess
import sys
import time

sys.path.append(os.path.join(os.path.dirname(__file__), "..", "test"))
from simulation import write_inputs

SENSORS = [(0, 1.5, 0), (14, 1.5, 0.002), (20, 1.8, 0.01), (45, 1.5, 0.07), (53, 1.5, 0.002),
           (90, 2.0, 0.03), (98, 2.0, 0.002), (120, 1.6, 0.005), (131, 1.2, 0.02),
           (150, 1.5, 0.004), (157, 1.8, 0.01), (185, 1.5, 0.05)]
DIGESTS = {
    "ranking": "b77df759401d1384d19d9af1ddab425d77619a7268a9bd0e2b0ff262e683278e",
    "entries": "d994d86d0ad097f3e593479c782fda098f502d6736a0b3d700f52b9e70cf3082",
    "journeys": "5519171a93411632a41ba56b9d164783a7b592bcda01caf989fa64b13d4fbaf5",
    "journeys --scanner S4 --scanner S8":
        "2aa78d92c4b25eead280baf1b31be9b985150eaddd087b07ee80c58e4d2b425b",
    "ranking --transfers transfers.csv":
        "48feecaa2ca1f80c3fa75dadfba9c8ee93302b429147d1b8f089a26c988cece3",
    "entries --transfers transfers.csv":
        "26000685873386d43cd7684dc01a35d70f382f79997908eac69ef8a66578186c",
    "journeys --transfers transfers.csv":
        "b3b080e00dc04a4f9e0cc8b29f022440b2d2b33548b51ba25ee5055e9a50e1ee",
    "transfers --transfers transfers.csv":
        "b9a0f66edff05d96d087550e9ca3ee1dd440ab3c99dc511e6c36574755184c4d",
}
TRANSFERS = 500_000


def write_month():
    """Each transfer is halfway along a section, at about when one of its shadows' bags is there."""
    rng, events = random.Random(1), write_inputs(SENSORS, 30 * 50_000)
    with open("transfers.csv", "w") as out:
        out.write("kind,position_m,time_s\n")
        for name, blocked, cleared, _ in rng.sample(events, TRANSFERS):
            place = int(name[1:])
            is_divert = place == 0 or (place < len(SENSORS) - 1 and rng.random() < 0.5)
            (begin, _, _), (end, speed, _) = SENSORS[place - 1 + is_divert:][:2]
            kind, sign = ("divert", 1) if is_divert else ("feed", -1)
            moment = (blocked + cleared) / 2 + sign * (end - begin) / 2 / speed
            out.write(f"{kind},{(begin + end) / 2},{moment:.3f}\n")


def start(report, output):
    arguments = ["sensors.csv", "events.csv", "--speeds", "speeds.csv", "--report", *report.split()]
    return subprocess.Popen([sys.argv[1], *arguments], stdout=output)


def measure(report):
    """Returns the seconds and the megabytes that one run takes."""
    started = time.monotonic()
    _, status, usage = os.wait4(start(report, subprocess.DEVNULL).pid, 0)
    assert status == 0
    return time.monotonic() - started, usage.ru_maxrss / 1024


def main():
    if not os.path.exists("transfers.csv"):
        # A child's peak memory counts its parent's, so this process has to stay small.
        writer = multiprocessing.Process(target=write_month)
        writer.start()
        writer.join()

    for report, expected in DIGESTS.items():
        digest = hashlib.file_digest(start(report, subprocess.PIPE).stdout, "sha256").hexdigest()
        assert digest == expected, f"the {report} report has changed: {digest}"
        seconds, megabytes = sorted(measure(report) for _ in range(5))[2]
        print(f"{report}: {seconds:.3f} s, {megabytes:.0f} MB")


if __name__ == "__main__":
    main()
