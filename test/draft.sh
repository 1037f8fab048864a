#!/bin/sh
# Goes from a draft, by editing it, to a page with named states, with the built program, $PROGRAM.
set -eu
. "$(dirname "$0")/helpers.sh"

perl "$(dirname "$0")/../demo/advice-line.pl" 60 &
line=$!
trap 'kill $line' EXIT

umask 0
"$PROGRAM" --parent $line --prefix advice: --every 20ms --for 12s --draft states > first
[ "$(stat -c %a states)" = 600 ] || { echo "others may use the draft: $(ls -l states)"; exit 1; }
expect_line states '^\? \| [0-9.]+m?s \| advice: ringing call=\*$'

sed -i -e '/idle/s/^? | [^ ]*/Waiting for work | never/' -e '/looking/s/^? | [^ ]*/Looking up | 2s/' states
"$PROGRAM" --parent $line --prefix advice: --for 3s --states states --out report.html > second
expect_line second 'S[0-9] Looking up +at least .* =2\.0s .* STILL THERE'
expect_line second '^S[0-9] Waiting for work .* advice: idle \(\* served\)  \(pinned\)$'
expect_line report.html '>S[0-9] Looking up<.*STILL THERE'
expect_line report.html 'Never judged.* S[0-9] Waiting for work\.'
if grep -E 'advice|call=|served' report.html; then echo "a template from the file was saved"; exit 1; fi

# Another name for the file doesn't get the page saved over it.
cp states before
ln states hard
ln -s states soft
for out in hard soft; do
  status=0
  "$PROGRAM" --parent $line --for 1s --states states --out $out 2> refusal || status=$?
  [ $status = 2 ] || { echo "expected --out $out to be refused, but got $status"; exit 1; }
  cmp states before
done
