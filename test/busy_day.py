#!/usr/bin/env python3
"""Simulates a conveyor with known faults, and checks the built program's reports against the truth.

Usage: busy_day.py [BAGS]. It runs $PROGRAM, and writes its input files in the current folder.
"""
import csv
import os
import subprocess
import sys
import time
from collections import defaultdict

from simulation import write_inputs

BAGS = int(sys.argv[1]) if len(sys.argv) > 1 else 50_000

# Each sensor's position, its belt's speed, and how often a bag goes wrong on the way to it.
SENSORS = [(0, 1.5, 0), (14, 1.5, 0.002), (20, 1.8, 0.01), (45, 1.5, 0.06), (53, 1.5, 0.002),
           (90, 2.0, 0.03), (98, 2.0, 0.002), (120, 1.6, 0.002)]
WORST_SECTIONS = ["S2", "S4"]


def report(name, *options):
    started = time.monotonic()
    command = ["sensors.csv", "events.csv", "--speeds", "speeds.csv", "--report", name, *options]
    output = subprocess.run([os.environ["PROGRAM"], *command], check=True, stdout=subprocess.PIPE)
    print(f"{name}: {time.monotonic() - started:.2f} s")
    return output.stdout.decode().splitlines()


def check_entries(events):
    departed, arrived, pairings, wrong = [], [], 0, 0
    for entry in csv.DictReader(report("entries")):
        departures = [int(line) for line in entry["from_lines"].split()]
        arrivals = [int(line) for line in entry["to_lines"].split()]
        departed += departures
        arrived += arrivals
        for left in departures:
            for came in arrivals:
                assert (events[left][0], events[came][0]) == (entry["from"], entry["to"]), entry
                assert events[left][2] < events[came][1], f"arrived before it left: {entry}"
                pairings += 1
                wrong += set(events[left][3]).isdisjoint(events[came][3])

    last = f"S{len(SENSORS) - 1}"
    assert sorted(departed) == [line for line, event in events.items() if event[0] != last]
    assert sorted(arrived) == [line for line, event in events.items() if event[0] != "S0"]
    print(f"{wrong} of {pairings} pairings join different bags")
    assert wrong < pairings / 500


def check_journeys(events):
    journeys = defaultdict(list)
    for step in csv.DictReader(report("journeys")):
        if step["line"]:
            journeys[step["bag"]].append((int(step["line"]), step["outcome"], step["identity"]))

    assert {line for steps in journeys.values() for line, _, _ in steps} == events.keys()
    certain, wrong = 0, 0
    for steps in journeys.values():
        has_merged = False
        for _, outcome, identity in steps:
            has_merged |= outcome == "merged"
            assert not has_merged or identity == "uncertain", steps
        if steps[-1][2] == "certain":
            certain += 1
            wrong += events[steps[0][0]][3][0] not in events[steps[-1][0]][3]

    print(f"{wrong} of {certain} certain journeys end at another bag")
    assert certain > BAGS * 0.8 and wrong < certain / 3000


def check_scanners(events):
    """A bag that's certain at the last sensor should be the one that the last scanner read."""
    last, scanned, merged, cleared, wrong = f"S{len(SENSORS) - 1}", {}, set(), 0, 0
    steps = csv.DictReader(report("journeys", "--scanner", "S5", "--scanner", "S3"))
    for step, before in zip(steps, csv.DictReader(report("journeys")), strict=True):
        assert list(step.values())[:6] == list(before.values())[:6], step
        assert step["sensor"] >= "S3" or step == before, step
        if step["outcome"] == "merged":
            merged.add(step["bag"])
        assert step["bag"] not in merged or step["identity"] == "uncertain", step
        if not step["line"]:
            continue

        bags = events[int(step["line"])][3]
        if step["sensor"] == "S5":
            scanned[step["bag"]] = bags
        if (step["sensor"], before["identity"], step["identity"]) == (last, "uncertain", "certain"):
            cleared += 1
            wrong += set(scanned[step["bag"]]).isdisjoint(bags)

    print(f"{wrong} of {cleared} journeys that scanners made certain end at another bag")
    assert cleared > BAGS / 100 and wrong < cleared / 500


def check_ranking():
    table = report("ranking")
    print("\n".join(table))
    assert [row.split()[0] for row in table[1:3]] == WORST_SECTIONS


all_events = dict(enumerate(write_inputs(SENSORS, BAGS), start=2))
print(f"{len(all_events)} events")
check_ranking()
check_entries(all_events)
check_journeys(all_events)
check_scanners(all_events)
