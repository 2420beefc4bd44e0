#!/usr/bin/env python3
"""Prints the tour and the runs for some 80,000 lanes, and follows them as a driver would."""
import heapq
import os
import random
import re
import subprocess

SIDE = 160
LIMIT = 100_000
DEPOT = f"J{SIDE // 2}-{SIDE // 2}"


def make_lanes():
    """Returns the length of each (street, from, to) of a grid that has many one-way streets."""
    rng = random.Random(1)
    lanes = {}
    for y in range(SIDE):
        for x in range(SIDE):
            for street, east, north in [(f"Street {y}", x + 1, y), (f"Avenue {x}", x, y + 1)]:
                if east < SIDE and north < SIDE:
                    ends = [f"J{x}-{y}", f"J{east}-{north}"]
                    rng.shuffle(ends)
                    lanes[street, ends[0], ends[1]] = rng.randint(50, 2000)
                    if rng.random() < 0.6:
                        lanes[street, ends[1], ends[0]] = rng.randint(50, 2000)
    return lanes


def distances(edges):
    """Returns the distance from the depot to each junction that these (from, to, length) lead to."""
    exits = {}
    for start, end, length in edges:
        exits.setdefault(start, []).append((end, length))
    found, waiting = {}, [(0, DEPOT)]
    while waiting:
        distance, at = heapq.heappop(waiting)
        if at not in found:
            found[at] = distance
            for end, length in exits.get(at, []):
                heapq.heappush(waiting, (distance + length, end))
    return found


def print_sheet(lanes, *options):
    with open("county.txt", "w") as file:
        print(f"depot, {DEPOT}", file=file)
        for y in range(SIDE):
            for x in range(SIDE):
                print(f"junction, J{x}-{y}, {x}, {y}", file=file)
        for (street, start, end), length in lanes.items():
            print(f"lane, {street}, {start}, {end}, {length}", file=file)
    command = [os.environ["PROGRAM"], *options, "county.txt", "--print"]
    return subprocess.check_output(command, text=True, timeout=60)


def totals(plowed, repeated):
    return f"{plowed:,} m plowed + {repeated:,} m repeated = {plowed + repeated:,} m\n"


def blocks(street, start, end):
    """Returns the lanes that lead straight from one junction to another."""
    (x, y), (east, north) = (map(int, name[1:].split("-")) for name in (start, end))
    assert (x == east) != (y == north), (start, end)
    count = abs(east - x) + abs(north - y)
    stops = [f"J{x + (east - x) * i // count}-{y + (north - y) * i // count}" for i in range(count + 1)]
    return [(street, *ends) for ends in zip(stops, stops[1:])]


def follow(table, lanes, cleared):
    """Adds the table's lanes to `cleared`, and returns the metres plowed and repeated."""
    at, steps, plowed, repeated, mark_above = DEPOT, 0, 0, 0, None
    row = r"^ *([\d-]+) +([\d,]+) m +([\d,]+) m  (.* on(?:to)?) (\w+ \d+) to (\S+)( \[REPEAT\])?$"
    for numbers, length, so_far, turn, street, to, mark in re.findall(row, table, re.MULTILINE):
        way = blocks(street, at, to)
        assert numbers == (f"{steps + 1}" if len(way) == 1 else f"{steps + 1}-{steps + len(way)}"), way
        assert all(bool(mark) == (lane in cleared) for lane in way), way
        assert turn != "Go straight on" or mark != mark_above, way
        metres = sum(lanes[lane] for lane in way)
        if mark:
            repeated += metres
        else:
            plowed += metres
        assert (length, so_far) == (f"{metres:,}", f"{plowed + repeated:,}"), way
        cleared.update(way)
        at, steps, mark_above = to, steps + len(way), mark
    assert at == DEPOT

    # However many digits the numbers have, the directions start in one column.
    assert len({len(numbers) for numbers in re.findall(r"^[ \d,m-]+ m  ", table, re.MULTILINE)}) == 1
    return plowed, repeated


def check_the_rest(sheet, lanes, cleared, limit=None):
    there = distances((start, end, length) for (_, start, end), length in lanes.items())
    back = distances((end, start, length) for (_, start, end), length in lanes.items())
    reasons = {}
    for lane, length in lanes.items():
        if lane[1] not in there or lane[2] not in back:
            reasons[lane] = "no way"
        elif limit and (needs := there[lane[1]] + length + back[lane[2]]) > limit:
            reasons[lane] = f"too far, needs {needs:,} m"
    assert cleared == set(lanes) - set(reasons)
    line = r"^  (\w+ \d+) from (\S+) to (\S+), [\d,]+ m: (no way|too far.*)"
    listed = re.findall(line, sheet, re.MULTILINE)
    assert listed and sorted(listed) == sorted((*lane, why) for lane, why in reasons.items())


def check_tour(lanes):
    sheet, cleared = print_sheet(lanes), set()
    assert "\n" + totals(*follow(sheet, lanes, cleared)) in sheet
    check_the_rest(sheet, lanes, cleared)


def check_runs(lanes):
    sheet, cleared = print_sheet(lanes, "--limit", str(LIMIT)), set()
    top, *runs = sheet.split("\nRun ")
    all_plowed, all_repeated = 0, 0
    for number, run in enumerate(runs, 1):
        plowed, repeated = follow(run, lanes, cleared)
        assert plowed > 0 and plowed + repeated <= LIMIT, number
        assert run.startswith(f"{number} of {len(runs)}: {totals(plowed, repeated)}"), number
        all_plowed += plowed
        all_repeated += repeated
    assert top.endswith(f"\n{totals(all_plowed, all_repeated)}{len(runs):,} runs, limit {LIMIT:,} m\n")
    check_the_rest(sheet, lanes, cleared, LIMIT)


county = make_lanes()
check_tour(county)

# At their full lengths, many of the lanes would be too far. At half, only the corners are.
check_runs({lane: length // 2 for lane, length in county.items()})
