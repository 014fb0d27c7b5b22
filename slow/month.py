#!/usr/bin/env python3
"""Times each report of a month's log, and checks that what it prints hasn't changed.

Usage: month.py PROGRAM. It writes 600 MB of input in the current folder, unless that's there
already, which takes a few minutes and 6 GB of memory.
"""
import hashlib
import multiprocessing
import os
import subprocess
import sys
import time

sys.path.append(os.path.join(os.path.dirname(__file__), "..", "test"))
from simulation import write_inputs

SENSORS = [(0, 1.5, 0), (14, 1.5, 0.002), (20, 1.8, 0.01), (45, 1.5, 0.07), (53, 1.5, 0.002),
           (90, 2.0, 0.03), (98, 2.0, 0.002), (120, 1.6, 0.005), (131, 1.2, 0.02),
           (150, 1.5, 0.004), (157, 1.8, 0.01), (185, 1.5, 0.05)]
DIGESTS = {
    "ranking": "b77df759401d1384d19d9af1ddab425d77619a7268a9bd0e2b0ff262e683278e",
    "entries": "d994d86d0ad097f3e593479c782fda098f502d6736a0b3d700f52b9e70cf3082",
    "journeys": "9b558691a685241a60a804d9af25447fcfebe5c3935916fcc20cfa15390b6c40",
}


def start(report, output):
    arguments = ["sensors.csv", "events.csv", "--speeds", "speeds.csv", "--report", report]
    return subprocess.Popen([sys.argv[1], *arguments], stdout=output)


def measure(report):
    """Returns the seconds and the megabytes that one run takes."""
    started = time.monotonic()
    _, status, usage = os.wait4(start(report, subprocess.DEVNULL).pid, 0)
    assert status == 0
    return time.monotonic() - started, usage.ru_maxrss / 1024


def main():
    if not os.path.exists("speeds.csv"):
        # A child's peak memory counts its parent's, so this process has to stay small.
        writer = multiprocessing.Process(target=write_inputs, args=(SENSORS, 30 * 50_000))
        writer.start()
        writer.join()

    for report, expected in DIGESTS.items():
        digest = hashlib.file_digest(start(report, subprocess.PIPE).stdout, "sha256").hexdigest()
        assert digest == expected, f"the {report} report has changed: {digest}"
        seconds, megabytes = sorted(measure(report) for _ in range(5))[2]
        print(f"{report}: {seconds:.3f} s, {megabytes:.0f} MB")


if __name__ == "__main__":
    main()
