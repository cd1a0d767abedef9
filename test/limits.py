#!/usr/bin/env python3
"""Runs the built program at the ends of its inputs' ranges, where rounding is at its worst.

The program panics if any model's water doesn't balance, so each run only has to give an answer.
"""
import os
import subprocess
import sys
import time
from datetime import datetime
from pathlib import Path

sys.dont_write_bytecode = True
from invent import BRANCH_COLUMNS, stamp, write_csv, write_rain

START = datetime.fromisoformat("2027-01-07T00:00:00+04:00")
YEAR = 366 * 24 * 60
SLOW = dict(soil_mm=(0, 1), soak_mm_h=(0, 0), hill_minutes=(0, 1440), speed_m_s=(0.1, 0.2), bed_mm_h=(0, 0))
FAST = dict(soil_mm=(0, 0), soak_mm_h=(0, 0), hill_minutes=(0, 0), speed_m_s=(19, 20), bed_mm_h=(0, 1))
THIRSTY = dict(soil_mm=(0, 1000), soak_mm_h=(0, 1000), bed_mm_h=(0, 10_000))


def chain(count, area_km2, length_km, width_m):
    return [(f"b{n}", f"b{n - 1}" if n else "", area_km2, length_km, width_m, "g") for n in range(count)]


def fan(count, area_km2, length_km, width_m):
    return [(f"b{n}", "b0" if n else "", area_km2, length_km, width_m, "g") for n in range(count)]


def forecast(name, branches, ranges, periods):
    # The only gauge is on a branch of its own, where any flow at all is a fit above 0.
    wadi, width_m = Path(name), 1 if "speed_power" in ranges else 0
    write_csv(wadi / "branches.csv", [BRANCH_COLUMNS, *branches, ("gauged", "", 100, 0.01, width_m, "past")])
    write_csv(wadi / "crossings.csv", [["name", "branch", "arrival_m3_s"], ["ford", "b0", 0.1]])
    write_csv(wadi / "ranges.csv", [["parameter", "low", "high"], *([key, *ends] for key, ends in ranges.items())])
    write_rain(wadi / "storms/past/rain.csv", START, ["g", "past"], [(60, 0, 10_000)])
    write_csv(wadi / "storms/past/flow.csv", [["time", "gauged"], [stamp(START, 60), 1e7]])
    write_rain(wadi / "new.csv", START, ["g", "past"], [(*period, 0) for period in periods])

    began = time.monotonic()
    command = [os.environ["PROGRAM"], "forecast", wadi, wadi / "new.csv", "--models", "64", "--min-fit", "1e-9"]
    run = subprocess.run(command, capture_output=True, text=True)
    print(f"{name} took {time.monotonic() - began:.2f} s")
    assert run.returncode == 0 and "Kept 64 of 64" in run.stderr, run.stderr

    # As a past storm, it's routed roughly too, with an audit. Every model has to reach the one reading
    # at its end, which it may fit or miss.
    end = sum(minutes for minutes, _ in periods)
    write_rain(wadi / "storms/wild/rain.csv", START, ["g", "past"], [(*period, 0) for period in periods])
    write_csv(wadi / "storms/wild/flow.csv", [["time", "b0"], [stamp(START, end), 1e7]])
    command = [os.environ["PROGRAM"], "calibrate", wadi, "--models", "16", "--min-fit", "1e-9"]
    run = subprocess.run(command, capture_output=True, text=True)
    assert run.returncode == 0 or "no model fits: storm wild ruled out the last 16" in run.stderr, run.stderr


forecast("longest-branch", chain(1, 1e6, 1000, 0), SLOW, [(1, 10_000)])
forecast("widest-bed", chain(1, 1e6, 1000, 1e5), THIRSTY, [(600, 10_000)])
forecast("steady-year", chain(2, 300, 50, 1), SLOW, [(YEAR, 10_000)])
forecast("deep-chain", chain(5000, 1e6, 0.01, 1), FAST, [(1, 10_000)] * 600)
forecast("wide-fan", fan(5000, 7, 0.01, 1), FAST, [(600, 77)])
forecast("slightest-rain", chain(2, 1e6, 1, 0), SLOW, [(60, 1e-300), (60, 1e-42), (60, 1e-12)])
forecast("smallest-area", chain(2, 1e-42, 1, 0), FAST, [(60, 10_000)])

# Here every cell's loss, or every tributary's flow, is too small to change the flood that it meets.
source = ("source", "b4999", 66, 0.01, 1, "g")
forecast("unfelt-losses", [*chain(5000, 0, 0.01, 1), source], dict(FAST, bed_mm_h=(10, 30)), [(600, 600)])
forecast("unfelt-tributaries", [("source", "b0", 66, 0.01, 0, "g"), *fan(8000, 4.9e-6, 0.01, 0)], FAST, [(600, 600)])

# By depth, water may be a hundred times as slow, or ten times as fast.
POWERS = dict(speed_power=(0, 1))
forecast("creeping", chain(1, 1e4, 20, 1e5), dict(SLOW, speed_power=(1, 1)), [(1, 2)])
forecast("deep-long-branch", chain(1, 1e6, 300, 1), SLOW | POWERS, [(1, 10_000)])
forecast("deep-widest-bed", chain(1, 1e6, 1000, 1e5), dict(THIRSTY, bed_mm_h=(1000, 10_000)) | POWERS, [(600, 10_000)])
forecast("deep-steady-year", chain(2, 300, 50, 1), SLOW | POWERS, [(YEAR, 10_000)])
forecast("deep-short-cells", chain(5000, 1e6, 0.01, 1), FAST | POWERS, [(1, 10_000)] * 600)
forecast("narrowest-bed", chain(2, 1e6, 1, 1e-300), FAST | POWERS, [(60, 1e-42), (60, 10_000)])
