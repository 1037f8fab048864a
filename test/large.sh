#!/bin/sh
# Runs the built program, $PROGRAM, on many workers, on workers that come and go, and on huge titles.
set -eu
. "$(dirname "$0")/helpers.sh"

server=
trap 'kill $server 2> /dev/null || true' EXIT

perl "$(dirname "$0")/../demo/advice-line.pl" 60 300 &
server=$!
"$PROGRAM" --parent $server --prefix advice: --for 6s > many
expect_line many '^Watched 300 workers'
expect_line many '  advice: talking to \* call=\*$'
kill $server

# A process for each call, so that many of them exit while they're being read.
perl -e '
  $SIG{CHLD} = "IGNORE";
  alarm 60;
  while (1) {
    unless (fork) {
      srand;
      my $name = join "", "caller", map { chr(97 + rand 26) } 1 .. 4;
      for my $state ("reading from", "answering") { $0 = "w: $state $name"; select undef, undef, undef, rand 0.1 }
      exit;
    }
    select undef, undef, undef, 0.005;
  }' &
server=$!
"$PROGRAM" --parent $server --prefix w: --every 2ms --for 4s > brief
expect_line brief '▶ S[0-9] w: answering \*$'
expect_line brief '▶ \(worker exits\)$'
if grep caller brief; then echo "a caller's name was reported"; exit 1; fi
kill $server

# About a megabyte of arguments.
perl -e 'sleep 60' $(seq 60000 | sed 's/$/;word/') &
server=$!
"$PROGRAM" --pid $server --for 1s --pin '* word * word * missing' --out huge.html > huge
expect_line huge '^Watched 1 worker'

# The template that a draft would give it is about as long.
{ printf 'Huge | auto | perl -e sleep'; seq 60000 | sed 's/.*/ *; word/' | tr -d '\n'; } > huge.states
timeout 10 "$PROGRAM" --pid $server --for 1s --states huge.states --draft huge.draft > huge
expect_line huge '^S1 Huge +1 '
cmp huge.states huge.draft
kill $server

# Huge titles that repeat themselves, so that nearly every beginning and every ending is shared.
perl -e '
  my $parent = $$;
  for my $worker (1 .. 4) {
    next if fork;
    alarm 60;
    for (my $call = $worker; ; $call++) {
      my $long = " 1;word" x (20000 + $call % 4);
      for my $state ("ringing", "talking") { $0 = "w:$long $state"; select undef, undef, undef, 0.2 }
      exit if getppid != $parent;
    }
  }
  sleep 60' $(seq 60000) &
server=$!
timeout 60 "$PROGRAM" --parent $server --prefix w: --for 3s --draft states > repeating
expect_line repeating '^Watched 4 workers'

# Their draft loads, and so do thousands of states more.
seq 5000 | sed 's/.*/State & | 1s | w: state &/' >> states
timeout 60 "$PROGRAM" --parent $server --prefix w: --for 1s --states states --draft more --out more.html > loaded
expect_line loaded '^Watched 4 workers'
expect_line more.html '>S[0-9]+ State 5000<'
cmp -n "$(wc -c < states)" states more

# Those that were never visited can be left out of the reports, and are still drafted.
timeout 60 "$PROGRAM" --parent $server --prefix w: --for 1s --states states --min-visits 1 \
  --draft all --out few.html > few
expect_line few '^Left out 5,00[0-9] states with fewer than 1 visit: 0ms, 0\.0% of the time\.$'
if grep -E 'State [0-9]' few few.html; then echo "an unvisited state was shown"; exit 1; fi
cmp -n "$(wc -c < states)" states all
