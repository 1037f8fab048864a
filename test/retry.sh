#!/bin/sh
# The built program, $PROGRAM, points out a worker that's stuck in a loop so fast that its title is
# often read half written.
set -eu

command -v cc > /dev/null || { echo "there's no C compiler" > "$SKIP_FILE"; exit 0; }

cat > retry.c << 'END'
#include <stdio.h>
#include <string.h>
#include <unistd.h>
int main(int argc, char **argv) {
  alarm(30);
  size_t room = argv[1] + strlen(argv[1]) - argv[0];
  for (long n = 0; access("/no/such/lock", F_OK); n++) {
    memset(argv[0], 0, room);
    snprintf(argv[0], room, "advice: retrying attempt=%ld", n);
  }
}
END
cc retry.c -o retry
./retry "$(printf %60s)" &
worker=$!
trap 'kill $worker' EXIT

"$PROGRAM" --pid $worker --for 20s --every 100ms --limit 5s --pin 'advice: retrying attempt=*' > report
state=$(awk '/^S[0-9].*\(pinned\)$/ { print $1 }' report)
grep -qE "^ *$worker +$state +at least (19|2[0-9])\.[0-9]s .* STILL THERE" report \
  || { echo "expected a stay of at least 19s, but got:"; cat report; exit 1; }
