"""Simulates a conveyor with known faults, and writes its input files in the current folder.

A line lists each sensor's position, its belt's speed, and how often a bag goes wrong on the way.
"""
import random

# All the belts stop together for a minute after every ten that they run.
EPOCH, RUN, STOP = 1_800_000_000, 600, 60


def clock(running_time):
    return EPOCH + running_time + running_time // RUN * STOP


def simulate(line, bag_count):
    """Yields each sensor's shadows as [blocked, cleared, bags], timed as if nothing stopped."""
    rng = random.Random(1)
    bags, front = [], 0
    for number in range(bag_count):
        length = rng.uniform(0.4, 1.1)
        bags.append((front, length, number))
        front += (length + 0.4 + rng.expovariate(1)) / line[0][1]

    previous_position = 0
    for position, speed, fault_rate in line:
        moved = []
        for front, length, number in bags:
            lag = rng.gauss(0, 0.03)
            if rng.random() < fault_rate:
                fault = rng.choice(["slip", "slip", "vanish", "appear"])
                if fault == "vanish":
                    continue
                if fault == "slip":
                    lag += rng.uniform(0.4, 1.5)
            else:
                fault = None
            arrival = front + (position - previous_position + lag) / speed
            moved.append((arrival, length, number))
            if fault == "appear":
                moved.append((arrival + (length + 0.4) / speed, 0.5, f"stray {position} {number}"))

        # A bag that catches up with the one ahead is held back, and they share a shadow.
        bags, shadows, tail = [], [], -1
        for front, length, number in moved:
            is_touching = front < tail + 0.05 / speed
            front = max(front, tail)
            tail = front + length / speed
            bags.append((front, length, number))
            cleared = tail + rng.uniform(-0.02, 0.02) / speed
            if is_touching:
                shadows[-1][1:] = cleared, shadows[-1][2] + [number]
            else:
                shadows.append([front, cleared, [number]])
        previous_position = position
        yield shadows


def write_inputs(line, bag_count):
    """Returns the sensor, the times and the bags of each row of events.csv."""
    events = [(f"S{place}", round(clock(blocked + 1), 3), round(clock(cleared + 1), 3), bags)
              for place, shadows in enumerate(simulate(line, bag_count))
              for blocked, cleared, bags in shadows]
    events.sort(key=lambda event: event[1])
    with open("events.csv", "w") as out:
        out.write("sensor,blocked_s,cleared_s\n")
        out.writelines(f"{name},{blocked},{cleared}\n" for name, blocked, cleared, _ in events)
    with open("sensors.csv", "w") as sensors, open("speeds.csv", "w") as speeds:
        sensors.write("sensor,position_m,speed_m_s\n")
        speeds.write("sensor,time_s,speed_m_s\n")
        for place, (position, speed, _) in enumerate(line):
            sensors.write(f"S{place},{position},{speed}\n")
            for start in range(EPOCH + RUN, int(events[-1][2]) + 1, RUN + STOP):
                speeds.write(f"S{place},{start},0\nS{place},{start + STOP},{speed}\n")
    return events
