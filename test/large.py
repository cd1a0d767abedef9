#!/usr/bin/env python3
"""Runs the built program on a large invented wadi, and compares its forecast with the true flood."""
import os
import random
import subprocess
import sys
import time
from datetime import datetime
from pathlib import Path

sys.dont_write_bytecode = True
from invent import BRANCH_COLUMNS, TRUTH, stamp, true_flows, write_csv, write_rain

START = datetime.fromisoformat("2027-01-07T00:00:00+04:00")
GAUGES = ["north", "east", "south", "west"]
draw = random.Random(1)

# 127 branches in a tree, with about 500 km of channel.
branches = [
    (f"b{n}", f"b{n // 2}" if n > 1 else "", draw.randint(2, 20), draw.uniform(2, 6), 10 + 120 / n, draw.choice(GAUGES))
    for n in range(127, 0, -1)
]
gauged = ["b1", "b2", "b3", "b5", "b12"]
crossed = [f"b{n}" for n in range(1, 21)]


def storm():
    """Two hours of rain in 10-minute rows, and then ten dry hours."""
    return [(10, *(round(draw.uniform(0, 8), 1) for _ in GAUGES)) for _ in range(12)] + [(600, 0, 0, 0, 0)]


def reading(flow):
    return "" if draw.random() < 0.1 else round(flow * draw.uniform(0.9, 1.1), 1)


def minutes(clock):
    time_of_day, _, days = clock.removesuffix("d").partition("+")
    hours, minute = time_of_day.split(":")
    return int(days or 0) * 1440 + int(hours) * 60 + int(minute)


def forecast(*options):
    """Returns the earliest and latest arrival and clear time, and the lowest and highest peak, by crossing."""
    began = time.monotonic()
    command = [os.environ["PROGRAM"], "forecast", "wadi", "new.csv", "--clear", *options]
    lines = subprocess.run(command, check=True, stdout=subprocess.PIPE, text=True).stdout.splitlines()
    print(f"forecast {' '.join(options)} took {time.monotonic() - began:.2f} s")
    rows = [line.split() for line in lines[lines.index("") + 3 :][: len(crossed)]]
    return {row[0]: (*(minutes(row[at]) for at in (4, 6, 7, 9)), float(row[10]), float(row[12])) for row in rows}


def calibrate(models, min_fit, *options):
    """Returns each kept model's fit, to three places."""
    command = [os.environ["PROGRAM"], "calibrate", "wadi", "--models", str(models), "--min-fit", str(min_fit), *options]
    lines = subprocess.run(command, check=True, capture_output=True, text=True).stdout.splitlines()
    return {line.split(",")[0]: float(line.split(",")[-1]) for line in lines[1:]}


def check(power, models, *options):
    """Invents floods whose speed goes by this power of their depth, and forecasts another."""
    Path("wadi/ranges.csv").unlink(missing_ok=True)
    write_csv(Path("wadi/branches.csv"), [BRANCH_COLUMNS, *branches])
    write_csv(Path("wadi/crossings.csv"), [["name", "branch", "arrival_m3_s"], *([name, name, 2] for name in crossed)])
    for number in range(10):
        periods = storm()
        flows = true_flows(branches, GAUGES, periods, power)
        rows = [[stamp(START, minute), *(reading(flows[name][minute]) for name in gauged)] for minute in range(0, 721, 5)]
        write_rain(Path(f"wadi/storms/{number}/rain.csv"), START, GAUGES, periods)
        write_csv(Path(f"wadi/storms/{number}/flow.csv"), [["time", *gauged], *rows])

    periods = storm()
    write_rain(Path("new.csv"), START, GAUGES, periods[:-1])
    flows = true_flows(branches, GAUGES, [*periods, (720, 0, 0, 0, 0)], power)
    arrivals = {name: next(minute for minute, flow in enumerate(flows[name][1:]) if flow >= 2) for name in crossed}
    clears = {name: 1 + max(minute for minute, flow in enumerate(flows[name][1:]) if flow >= 2) for name in crossed}

    # The ensemble's ranges hold the true flood.
    ranges = forecast("--models", str(models), *options)
    for name in crossed:
        earliest, latest, first_clear, last_clear, lowest, highest = ranges[name]
        assert earliest <= arrivals[name] <= latest, (name, ranges[name], arrivals[name])
        assert first_clear <= clears[name] <= last_clear, (name, ranges[name], clears[name])
        assert lowest <= max(flows[name]) <= highest, (name, ranges[name], max(flows[name]))

    # Near the usual minimums, the models that are kept are those whose exact fits reach them. Those
    # fits come from a run whose minimum is so low that no bound near them decides anything.
    fits = calibrate(models // 10, 0.01, *options)
    for min_fit in (0.5, 0.8, 0.9):
        kept = calibrate(models // 10, min_fit, *options).keys()
        sure = {model for model, fit in fits.items() if fit > min_fit}
        rounded = {model for model, fit in fits.items() if fit == min_fit}
        assert sure and sure <= kept <= sure | rounded, (min_fit, sure - kept, kept - sure)

    # The true model alone gives the true flood, to the precision that's printed.
    truth = dict(TRUTH, speed_power=power) if power else TRUTH
    write_csv(Path("wadi/ranges.csv"), [["parameter", "low", "high"], *([name, value, value] for name, value in truth.items())])
    ranges = forecast("--models", "1")
    for name in crossed:
        arrival, _, clear, _, peak, _ = ranges[name]
        assert arrival == arrivals[name], (name, arrival, arrivals[name])
        assert clear == clears[name], (name, clear, clears[name])
        assert abs(peak - max(flows[name])) < 0.06, (name, peak, max(flows[name]))


check(0, 50_000)
check(2 / 3, 10_000, "--by-depth")
