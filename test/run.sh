#!/bin/sh
# Runs the built driver, $PROGRAM, on longer and harsher plans than the other tests do.
set -eu

passes() {
  "$PROGRAM" "$@" > out || { echo "failed with: $*"; exit 1; }
  grep -q '^Every form was completed or cancelled' out
}

for seed in $(seq 1 30); do
  passes --seed "$seed" --days 10 --counties $((seed % 6 + 1)) \
    --drop 50 --repeat 50 --delay 2000 --crashes 6
done

# A year, and then each option at its extreme.
passes --days 365
passes --days 65535 --forms 0 --counties 1
passes --days 1 --forms 65535
passes --days 2 --counties 100
passes --counties 254  # Texas
passes --days 2 --counties 1000
passes --days 5 --drop 100
passes --days 1 --forms 10 --repeat 100 --delay 65535
passes --days 5 --crashes 65535

# A seed repeats its run.
passes --seed -7
"$PROGRAM" --seed -7 | cmp - out

code=0
"$PROGRAM" --counties 0 2> err || code=$?
test "$code" = 2
grep -q 'must be 1 to 1000' err
