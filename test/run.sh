#!/bin/sh
# Runs the built program, $PROGRAM, on the example wadi.
set -e
example=$(dirname "$0")/../example

# The kept models don't depend on the number of cores.
"$PROGRAM" calibrate "$example" > kept.csv
STET_CORES=1 "$PROGRAM" calibrate "$example" | diff kept.csv -
test "$(wc -l < kept.csv)" -gt 100
