#!/bin/sh
# Runs test/retry.sh while every processor is busy, so the worker is often held up in mid-title.
set -eu

busy=
trap 'kill $busy' EXIT
for _ in $(seq $((2 * $(nproc)))); do
  perl -e 'alarm 40; 1 while 1' &
  busy="$busy $!"
done

"$(dirname "$0")/../test/retry.sh"
