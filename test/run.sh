#!/bin/sh
# Runs the built program, $PROGRAM, on the example wadi.
set -e
example=$(dirname "$0")/../example

# The kept models don't depend on the number of cores.
"$PROGRAM" calibrate "$example" > kept.csv
STET_CORES=1 "$PROGRAM" calibrate "$example" | diff kept.csv -
test "$(wc -l < kept.csv)" -gt 100

"$PROGRAM" forecast "$example" "$example/tonight.csv" > forecast.txt
grep -q '^Coast highway' forecast.txt

# No model is perfect, so this gives no forecast.
code=0
"$PROGRAM" forecast "$example" "$example/tonight.csv" --min-fit 1 > forecast.txt || code=$?
test "$code" = 1
test ! -s forecast.txt

# A forecast keeps as many models as routing every one of them exactly does.
"$PROGRAM" forecast "$example" "$example/tonight.csv" 2>&1 | grep -q '^Kept 339 of 50,000'
test "$(wc -l < kept.csv)" = 340

# Losing a second gauge as its flood rises doesn't make the highway's earliest arrival later.
cp -R "$example" blanked
sed '10,$s/,[^,]*$/,/' "$example/storms/2023-04-14/flow.csv" > blanked/storms/2023-04-14/flow.csv
earliest() {
  "$PROGRAM" forecast "$1" "$example/tonight.csv" | awk '/^Coast highway/ { print $6 }' | tr -d :
}
test "$(earliest blanked)" -le "$(earliest "$example")"

# Help that's sent to a full disk is lost output.
if [ -c /dev/full ]; then
  code=0
  "$PROGRAM" --help > /dev/full || code=$?
  test "$code" = 3
fi
