#!/usr/bin/env python3
"""Prints the directions for a county of some 80,000 lanes, and follows them as a driver would."""
import os
import random
import re
import subprocess

SIDE = 160
DEPOT = f"J{SIDE // 2}-{SIDE // 2}"


def make_lanes():
    """Returns the length of each (street, from, to) of a grid that has many one-way streets."""
    rng = random.Random(1)
    lanes = {}
    for y in range(SIDE):
        for x in range(SIDE):
            for street, east, north in [(f"Street {y}", x + 1, y), (f"Avenue {x}", x, y + 1)]:
                if east < SIDE and north < SIDE:
                    ends = [f"J{x}-{y}", f"J{east}-{north}"]
                    rng.shuffle(ends)
                    lanes[street, ends[0], ends[1]] = rng.randint(50, 2000)
                    if rng.random() < 0.6:
                        lanes[street, ends[1], ends[0]] = rng.randint(50, 2000)
    return lanes


def reached(pairs):
    exits = {}
    for start, end in pairs:
        exits.setdefault(start, []).append(end)
    seen, waiting = {DEPOT}, [DEPOT]
    while waiting:
        fresh = set(exits.get(waiting.pop(), [])) - seen
        seen |= fresh
        waiting += fresh
    return seen


lanes = make_lanes()
with open("county.txt", "w") as file:
    print(f"depot, {DEPOT}", file=file)
    for y in range(SIDE):
        for x in range(SIDE):
            print(f"junction, J{x}-{y}, {x}, {y}", file=file)
    for (street, start, end), length in lanes.items():
        print(f"lane, {street}, {start}, {end}, {length}", file=file)

sheet = subprocess.check_output([os.environ["PROGRAM"], "county.txt", "--print"], text=True)

at, cleared, plowed, repeated = DEPOT, set(), 0, 0
step = r"^ *\d+ +([\d,]+) m +([\d,]+) m  .* on(?:to)? (\w+ \d+) to (\S+)( \[REPEAT\])?$"
for length, so_far, street, to, mark in re.findall(step, sheet, re.MULTILINE):
    lane = (street, at, to)
    assert bool(mark) == (lane in cleared), lane
    if mark:
        repeated += lanes[lane]
    else:
        plowed += lanes[lane]
    assert (length, so_far) == (f"{lanes[lane]:,}", f"{plowed + repeated:,}"), lane
    cleared.add(lane)
    at = to
assert at == DEPOT
assert f"\n{plowed:,} m plowed + {repeated:,} m repeated = {plowed + repeated:,} m\n" in sheet

# However many digits the numbers have, the directions start in one column.
assert len({len(numbers) for numbers in re.findall(r"^[ \d,m]+ m  ", sheet, re.MULTILINE)}) == 1

there = reached((start, end) for _, start, end in lanes)
back = reached((end, start) for _, start, end in lanes)
assert cleared == {lane for lane in lanes if lane[1] in there and lane[2] in back}
listed = re.findall(r"^  (\w+ \d+) from (\S+) to (\S+), [\d,]+ m: no way", sheet, re.MULTILINE)
assert listed and sorted(listed) == sorted(set(lanes) - cleared)
