#!/bin/sh
# Runs the built program, $PROGRAM, in an empty folder.
set -e

printf 'name,flows_into,area_km2,length_km,width_m,rain_gauge\na,,1,1,1,g\n' > branches.csv
test "$("$PROGRAM" .)" = "1 branch"
