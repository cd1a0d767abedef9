#!/usr/bin/env python3
"""Checks that past storms with no readings cost about as little first as they do last.

It compares processor time on one core. Other work on the machine can make that half as long again,
but routing every model through these storms would take about twenty times as long.
"""
import os
import resource
import shutil
import subprocess
from pathlib import Path

EXAMPLE = Path(__file__).resolve().parent.parent / "example"
STORM = EXAMPLE / "storms/2024-02-12"


def run(names, first_cell, arguments):
    """Adds storms of these names to the example, and returns the answer and its seconds."""
    shutil.rmtree("wadi", ignore_errors=True)
    shutil.copytree(EXAMPLE, "wadi")
    header, *rows = (STORM / "flow.csv").read_text().splitlines()
    blanks = [row.split(",")[0] + "," * header.count(",") for row in rows]
    blanks[0] += first_cell
    for name in names:
        shutil.copytree(STORM, f"wadi/storms/{name}")
        Path(f"wadi/storms/{name}/flow.csv").write_text("\n".join([header, *blanks]))

    began = resource.getrusage(resource.RUSAGE_CHILDREN).ru_utime
    command = [os.environ["PROGRAM"], *arguments.split()]
    ran = subprocess.run(command, capture_output=True, text=True, env=dict(os.environ, STET_CORES="1"))
    return (ran.returncode, ran.stdout), resource.getrusage(resource.RUSAGE_CHILDREN).ru_utime - began


# A gauge whose only reading is 0 is lost.
for exit_code, first_cell, arguments in [
    (0, "", "forecast wadi wadi/tonight.csv --by-depth"),
    (0, "0", "calibrate wadi --by-depth"),
    (1, "", "calibrate wadi --by-depth --min-fit 1"),
    (0, "", "calibrate wadi --models 1000000"),
]:
    first, first_seconds = run([f"0{n}" for n in range(10)], first_cell, arguments)
    last, last_seconds = run([f"z{n}" for n in range(10)], first_cell, arguments)
    print(f"{arguments}: first took {first_seconds:.2f} s, and last took {last_seconds:.2f} s")
    assert first == last and first[0] == exit_code
    assert first_seconds < 4 * last_seconds
