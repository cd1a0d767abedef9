#!/usr/bin/env python3
"""Checks that past storms with no readings cost about as little first as they do last.

It compares processor time on one core, which other work on the machine hardly changes.
"""
import os
import resource
import shutil
import subprocess
from pathlib import Path

EXAMPLE = Path(__file__).resolve().parent.parent / "example"
STORM = EXAMPLE / "storms/2024-02-12"


def run(names):
    """Adds storms of these names to the example, and returns the forecast and its seconds."""
    shutil.rmtree("wadi", ignore_errors=True)
    shutil.copytree(EXAMPLE, "wadi")
    header, *rows = (STORM / "flow.csv").read_text().splitlines()
    blanks = [row.split(",")[0] + "," * header.count(",") for row in rows]
    for name in names:
        shutil.copytree(STORM, f"wadi/storms/{name}")
        Path(f"wadi/storms/{name}/flow.csv").write_text("\n".join([header, *blanks]))

    began = resource.getrusage(resource.RUSAGE_CHILDREN).ru_utime
    command = [os.environ["PROGRAM"], "forecast", "wadi", "wadi/tonight.csv", "--by-depth"]
    ran = subprocess.run(command, check=True, capture_output=True, text=True, env=dict(os.environ, STET_CORES="1"))
    return ran.stdout, resource.getrusage(resource.RUSAGE_CHILDREN).ru_utime - began


first, first_seconds = run([f"0{n}" for n in range(10)])
last, last_seconds = run([f"z{n}" for n in range(10)])
print(f"first took {first_seconds:.2f} s, and last took {last_seconds:.2f} s")
assert first == last
assert first_seconds < 2 * last_seconds
