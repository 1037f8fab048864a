#!/bin/sh
# The built program, $PROGRAM, takes no more than one sample a beat. Only a real timer can show this.
set -eu

sleep 60 &
worker=$!
trap 'kill $worker' EXIT

for micros in 1000 1500 10000 33333 100000; do
  "$PROGRAM" --pid $worker --every ${micros}us --for 1s > report
  samples=$(sed -n '1s/.* in \([0-9,]*\) samples .*/\1/p' report | tr -d ,)

  # There's one at the start, one at each beat before the end, and one at the end.
  most=$((999999 / micros + 2))
  [ "$samples" -le $most ] || { echo "expected at most $most samples: $(head -1 report)"; exit 1; }
done
