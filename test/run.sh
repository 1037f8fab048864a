#!/bin/sh
# Watches the demo's real workers with the built program, $PROGRAM. It runs in an empty folder.
set -eu
. "$(dirname "$0")/helpers.sh"

expect_no_variable_parts() {
  if grep -E 'Amina|Yusuf|Joseph|Grace|Wanjiku|Otieno|baraka|254-700|call=[0-9]|maize|beans|cassava' "$1"; then
    echo "$1 has a variable part"
    exit 1
  fi
}

perl "$(dirname "$0")/../demo/advice-line.pl" 60 &
line=$!
trap 'kill $line' EXIT

"$PROGRAM" --parent $line --prefix advice: --every 20ms --for 12s \
  --pin 'advice: saving * call=*' --out report.html > report
expect_line report '^Watched 8 workers for 12\.'
expect_line report '  advice: idle \(\* served\)$'
expect_line report '  advice: ringing call=\*$'
expect_line report '  advice: talking to \* call=\*$'
expect_line report '  advice: saving \* call=\*  \(pinned\)$'
expect_line report '▶ S[0-9] advice: looking up \* call=\*$'
expect_line report 'at least .* STILL THERE'
expect_no_variable_parts report
expect_line report.html 'class="alarm"'
expect_line report.html '>S[0-9] advice: saving \* call=\*  \(pinned\)<'
expect_line report.html '>S[0-9] \(not pinned\)<'
expect_no_variable_parts report.html
if grep -wE 'idle|ringing|talking|looking' report.html; then echo "a learned word was saved"; exit 1; fi

# The stuck worker is found by a watch that begins late, too.
stuck=$(awk '/STILL THERE/ { print $1; exit }' report)
"$PROGRAM" --parent $line --every 20ms > late &
watcher=$!
sleep 4
kill -TERM $watcher
wait $watcher
expect_line late "^ *$stuck .* at least .* unseen +STILL THERE"

# No state has a million visits, but the stuck worker's is still shown.
"$PROGRAM" --parent $line --prefix advice: --every 20ms --for 3s --limit 2s --min-visits 1000000 \
  --out rare.html > rare
expect_line rare "^ *$stuck .* at least .* STILL THERE"
expect_line rare '^Left out [0-9]+ states with fewer than 1,000,000 visits: '
expect_line rare.html 'class="alarm"'
if grep 'class="state"' rare.html; then echo "a rare state with no long stay was drawn"; exit 1; fi

# Watched alone, it has nobody to be compared with, so it takes --limit.
"$PROGRAM" --pid $stuck --for 1s --limit 500ms --out alone.html > alone
expect_line alone "^ *$stuck .* at least .* =500ms .* STILL THERE"
expect_line alone.html '>=500ms<.*STILL THERE'
