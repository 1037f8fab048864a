#!/bin/sh
# README.md's examples run as they're shown, and then a second time, with the built program, $PROGRAM.
set -eu
. "$(dirname "$0")/helpers.sh"

top=$(cd "$(dirname "$0")/.." && pwd)
mkdir tmp
ln -s "$PROGRAM" tmp/main
ln -s "$top/demo" demo
sed -n '/^```sh$/,/^```$/{/^```/!p}' "$top/README.md" > examples

export TMPDIR="$PWD"
trap 'kill ${line:-} 2> /dev/null || true' EXIT
for round in first second; do
  . ./examples > printed
  [ "$(grep -c '^Watched 8 workers' printed)" = 3 ] || { echo "the $round run printed:"; cat printed; exit 1; }
  expect_line printed '^S[0-9] .*  advice: talking to \* call=\*$'
  expect_line printed 'S[0-9] Looking up +at least .* =2\.0s .* STILL THERE'
  expect_line printed '^\? \| .* \| advice: ringing call=\*$'
  expect_line tmp/report.html '>S[0-9] Looking up<.*STILL THERE'
done
