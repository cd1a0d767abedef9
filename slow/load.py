#!/usr/bin/env python3
"""Invents the load that the program is tuned for, and times a forecast on it.

The wadi has 200 branches, 12 rain gauges, 8 flow gauges, 40 crossings and 20 past storms of a day
each. How much can be skipped depends on its shape, so there are three. Each is written to a folder
of its name in the working folder, unless that's there already.

With --by-depth, the invented floods follow Manning's equation, and 50,000 models have to take under
a minute.

    PROGRAM=path/to/wadi slow/load.py [--by-depth] [SHAPE...]
"""
import os
import random
import subprocess
import sys
import time
from datetime import datetime
from pathlib import Path

sys.dont_write_bytecode = True
sys.path.insert(0, str(Path(__file__).resolve().parent.parent / "test"))
from invent import BRANCH_COLUMNS, stamp, true_flows, write_csv, write_rain

START = datetime.fromisoformat("2027-01-07T00:00:00+04:00")
GAUGES = [f"g{n}" for n in range(12)]
BY_DEPTH = "--by-depth" in sys.argv

# Each shape picks the branch that branch n flows into, and gives the number of branches that drain
# through each flow gauge. Last is the strength of its weakest storms, which rule out the most models.
SHAPES = {
    "forked": (lambda draw, n: (n - 1) // 2, [200, 127, 72, 63, 41, 31, 15, 15], 0.42),
    "ragged": (lambda draw, n: draw.randrange(n), [200, 60, 30, 15, 10, 6, 3, 1], 0.6),
    "long": (lambda draw, n: draw.randrange(max(0, n - 20), n), [200, 150, 100, 60, 40, 25, 12, 6], 0.65),
}


def shares(draw, total):
    parts = [draw.uniform(0.5, 1.5) for _ in range(200)]
    return [round(part * total / sum(parts), 3) for part in parts]


def bursts(draw, rows, strength):
    """One gauge's depth in each five minutes."""
    depths = [0.0] * rows
    for _ in range(draw.randint(2, 4)):
        length, mm_h = draw.randint(3, 9), strength * draw.uniform(10, 42)
        first = draw.randint(0, rows - length)
        for row in range(first, first + length):
            depths[row] += mm_h / 12 * draw.uniform(0.6, 1.4)
    return [round(depth, 1) for depth in depths]


def storm(draw, wet_hours, hours, strength):
    wet = [(5, *depths) for depths in zip(*(bursts(draw, wet_hours * 12, strength) for _ in GAUGES))]
    return wet + [(5, *[0] * len(GAUGES))] * ((hours - wet_hours) * 12)


def invent(shape, wadi):
    draw = random.Random(1)
    pick_target, catchments, weakest = SHAPES[shape]
    targets = [None] + [pick_target(draw, n) for n in range(1, 200)]
    drained = [1] * 200
    for n in range(199, 0, -1):
        drained[targets[n]] += drained[n]

    areas, lengths = shares(draw, 2000), shares(draw, 800)
    branches = [
        (f"b{n}", f"b{targets[n]}" if n else "", areas[n], lengths[n], round(10 * drained[n] ** 0.4), draw.choice(GAUGES))
        for n in range(199, -1, -1)
    ]
    gauged = []
    for size in catchments:
        unused = (n for n in range(200) if f"b{n}" not in gauged)
        gauged.append(f"b{min(unused, key=lambda n: abs(drained[n] - size))}")

    write_csv(wadi / "branches.csv", [BRANCH_COLUMNS, *branches])
    write_csv(wadi / "crossings.csv", [["name", "branch", "arrival_m3_s"], *([f"road{n}", f"b{n}", 2] for n in range(0, 200, 5))])
    for number in range(20):
        periods = storm(draw, 4, 24, draw.uniform(weakest, 0.9) if number else 0.85)
        flows = true_flows(branches, GAUGES, periods, 2 / 3 if BY_DEPTH else 0)
        reading = lambda flow: "" if draw.random() < 0.1 else round(flow * draw.uniform(0.9, 1.1), 1)
        rows = [[stamp(START, minute), *(reading(flows[name][minute]) for name in gauged)] for minute in range(0, 1441, 5)]
        write_rain(wadi / f"storms/{number:02}/rain.csv", START, GAUGES, periods)
        write_csv(wadi / f"storms/{number:02}/flow.csv", [["time", *gauged], *rows])
    write_rain(wadi / "new.csv", START, GAUGES, storm(draw, 6, 6, 1))


for shape in [word for word in sys.argv[1:] if word != "--by-depth"] or SHAPES:
    wadi = Path(f"{shape}-by-depth" if BY_DEPTH else shape)
    if not wadi.exists():
        invent(shape, wadi)
    began = time.monotonic()
    command = [os.environ["PROGRAM"], "forecast", wadi, wadi / "new.csv", "--by-depth" if BY_DEPTH else "--models=200000"]
    run = subprocess.run(command, check=True, capture_output=True, text=True)
    seconds = time.monotonic() - began
    left = [line.split()[-1] for line in run.stderr.splitlines()[1:21]]
    print(f"{wadi} took {seconds:.3f} s, and the storms left {' '.join(left)}")
    assert seconds < 60
