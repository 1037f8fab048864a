#!/bin/sh
# The built program, $PROGRAM, reports on thousands of callers within 5s of the watch's end.
# It watches for $1 seconds, which bring about 400 calls each.
set -eu
seconds=${1:-20}

# Each call has a new caller in lower case, who goes through about half of 20 steps.
perl -e '
  my @steps = (qw(greeting menu talking holding saving texting billing),
    map("reading $_", qw(prices weather pests soil seeds)),
    map("querying $_", qw(db cache index archive)), map("recording $_", qw(start body end review)));
  my @workers = map { fork || do {
    srand;
    alarm $ARGV[0] + 5;
    while (1) {
      my $who = join "", "zz", map { chr 97 + rand 26 } 1 .. 6;
      for ("idle", "$who ringing", map "$who $_", grep { rand() < 0.5 } @steps) {
        $0 = "advice: $_";
        select undef, undef, undef, 0.02;
      }
    }
  } } 1 .. 100;
  $SIG{TERM} = sub { kill TERM => @workers };
  waitpid $_, 0 for @workers' $seconds &
line=$!
trap 'kill $line 2> /dev/null || true' EXIT

timeout -s KILL $((seconds + 5)) "$PROGRAM" --parent $line --prefix advice: --every 10ms --for ${seconds}s \
  > report || { echo "there was no report within 5s of the watch's end"; exit 1; }
[ "$(grep -c '^S[0-9].*%' report)" = 22 ] || { echo "expected 22 states, but got:"; head -40 report; exit 1; }
if grep zz report; then echo "a caller's name was reported"; exit 1; fi
