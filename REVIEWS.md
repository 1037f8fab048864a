# Reviews

## 2027-01-09, at ea03aa1
Tried with real workers: `--min-visits`, drafts loaded again, a paused watcher, `nohup`, signals during a
report, a closed pipe, `--states` from a pipe, and outputs that are links, FIFOs or in a replaced folder.
Tried through a caller that isn't committed: 30 styles of title, 80,000 free-text questions, and 4,000
random lines of callers, each then run again with its own draft. There was no panic. The only callers'
names printed were of the kinds that README.md lists.

### Bug 1: a report on 22 states takes minutes if there were many callers
Save this as menu.pl. Each call has a new caller in lower case, who goes through about half of 20 steps.

    my @steps = (qw(greeting menu talking holding saving texting billing),
      map("reading $_", qw(prices weather pests soil seeds)),
      map("querying $_", qw(db cache index archive)), map("recording $_", qw(start body end review)));
    for (1 .. 100) { next if fork; srand; alarm 65;
      while (1) { my $who = join "", map { chr 97 + rand 26 } 1 .. 8; $who .= 1 if $ARGV[0];
        for ("idle", "$who ringing", map "$who $_", grep { rand() < 0.5 } @steps) {
          $0 = "advice: $_"; select undef, undef, undef, 0.02 } } }
    1 while wait > 0;

Run `perl menu.pl & time tmp/main --parent $! --prefix advice: --every 10ms --for 60s`. That's 25,000
calls, which a real line could take in a day.
- **Right:** a report within seconds of the watch's end. It has just 22 templates, and README.md gives
  0.3 s for 2,000. With `perl menu.pl 1`, whose names have a digit, the same states come in under a second.
- **Seen:** the report came 223 s after the watch ended. Twice the callers take four times as long: 6 s
  for 4,000, 25 s for 8,000 and 145 s for 20,000. A states file that pins every title doesn't help.
  Meanwhile Ctrl-C and SIGTERM have to wait, and if SIGUSR1 asked for the report, nothing is sampled.

### Bug 2: loading a draft can give one pin's titles to another
Eight workers go round `advice: idle`, `advice: ringing call=N`, `advice: talking call=N` and
`advice: saving call=N`, 50ms each. Watch them for 6s with
`--every 10ms --pin '*: saving call=*' --pin 'advice: * call=*' --draft d`. The two pins tie for
`saving`, so the first gets it, with 220 visits. Then watch with `--states d` in place of the pins.
- **Right:** the same states, since README.md says that the draft has your pins, and to leave those off.
- **Seen:** the draft has `advice: * call=*` first. `*: saving call=*` then has no visits, its time is
  in the other state, and its drafted limit of 182ms applies to nobody. There's no warning.

### For the owner to decide
README.md or NOTES.md allows each of the first five. All were seen with real workers.
1. **`--min-visits` can keep the very states that its ticket wanted gone** (NOTES.md's open question).
   A rare state borrows its limit, so a start-up that's merely slower than the work counts as long. With
   50ms steps, 300ms of `starting`, one `reloading` of 1s and `--min-visits 10`, both states were shown
   and nothing was left out. Nobody was stuck.
2. **A few rare titles can merge the busy states.** In bug 2's round, with no pins, three workers each
   showed one of `error while saving`, `error while ringing` and `error while talking`, once in 880
   titles. The four states became `advice: *=*` and `advice: *`. Nine one-word states, with four rare ones
   such as `reloading`, all became `advice: *`. That report had no transitions, missed a stuck worker, and
   said only that it was too early to say.
3. **Callers can be printed and drafted while the state words are hidden.** Workers went from `idle` to
   `amina` or `joseph`, followed by `ringing` or `talking`, and back. The states were `advice: amina *`
   and `advice: joseph *`, though both callers were seen before both words.
4. **A drafted `advice: *` swallows every new state.** One worker's odd title puts that line in a draft.
   Once it was loaded, `starting` and `reloading` were one state, and neither was learned.
5. **A short pause hides a stuck worker.** One kept its title through a watch of 6s with `--limit 3s`.
   The watcher was stopped for 1.3s midway. The report told of the stall, but its long stays were "None."
6. **`--out` is compared with `--states` only before the watch.** When a link to the states file was put at
   `--out` during the watch, the page replaced the states file, with exit code 0. That's against rule 14
   in NOTES.md, but unlikely to happen by accident.

## 2027-01-09, a second review, at 73dae0b
The code is unchanged, so bugs 1 and 2 are still open. This one looked mostly at sampling, all with the
built program and real processes: titles that are rewritten very fast, pauses of under a second, SIGUSR1
after 5 million visits, workers that `exec`, heavy forking, and two watchers that watch each other. It also
tried extreme durations and counts, odd and 255-byte file names, pins that aren't UTF-8, markup in a
state's name, and Ctrl-C through `tee`. There was no panic, and no page or draft was lost.

### Bug 3: a worker that's stuck in a fast retry loop isn't pointed out
Save this as retry.c. The worker never leaves its state. Each time round, it clears its title and writes it.

    #include <stdio.h>
    #include <string.h>
    #include <unistd.h>
    int main(int argc, char **argv) { alarm(25);
      size_t room = argv[1] + strlen(argv[1]) - argv[0];
      for (long n = 0; access("/no/such/lock", F_OK); n++) {
        memset(argv[0], 0, room); snprintf(argv[0], room, "advice: retrying attempt=%ld", n); } }

Run `cc retry.c -o retry; ./retry "$(printf %60s)" &`, and then
`tmp/main --pid $! --for 20s --limit 5s --pin 'advice: retrying attempt=*'`.
- **Right:** one visit of at least 20s, listed as `STILL THERE`, and no transitions. By NOTES.md, a new
  number isn't a new visit, no transition is made up (rule 5), and a stay over `--limit` is pointed out
  (rule 6). That's the report if the same worker sleeps between tries.
- **Seen,** in three runs of three: the long stays were "None.", with no warning. Half-written titles
  became states, such as `(empty title)`, `*=` and `*`, with about a third of the time. The stay was cut
  into over 40 complete visits, none over 1.2s. Among eight healthy workers, with no `--limit`, it was
  missed too.
- **How fast it has to be:** with 5µs of work between titles, a stay of 60s was cut into eight, and
  `--limit 30s` missed it. With 20µs it was whole. One bad sample is enough to cut a stay.
- **It happens with Perl's `$0` too,** though seldom. In three of four watches of 60s, this worker got a
  second state, and its stay was listed as having ended:
  `while (1) { for (qw(db archive cache)) { $0 = "advice: retrying $_ attempt=" . $n++; open F, "</no/$_" } }`.
  A script that retried by `exec`ing itself every 20ms went to `(empty title)` three times in 20s.

### Bug 4: asking for a report can get every healthy worker listed as a long stay
Save this as pool.pl. Every title lasts 50ms.

    for (1 .. $ARGV[0]) { next if fork; alarm $ARGV[1];
      for (my $n = 1; ; $n++) { for ("idle", "ringing call=$n", "talking call=$n", "saving call=$n") {
        $0 = "advice: $_"; select undef, undef, undef, 0.05 } } }
    1 while wait > 0;

Run `perl pool.pl 500 560 & tmp/main --parent $! --every 25ms --for 550s`, and send the watcher SIGUSR1
after 540s. That's 5.4 million visits, fewer than README.md's day at 100 a second.
- **Right:** no long stays, as in the report that SIGUSR1 printed, or at least a word on the pause.
  README.md says that times are as exact as `--every`, and rule 5 that no transition is made up. NOTES.md
  doesn't count a pause of under a second as a gap, but here the watcher's own delay is blamed on the workers.
- **Seen:** the first report took just under a second. The last one then listed all 500 workers, with
  complete visits of about 1s against a limit of 227ms. It had over 400 transitions of kinds that the first
  lacked and no worker makes, such as `saving` to `talking`. Nothing said that sampling had paused.
- **A quick way to see it:** watch `perl pool.pl 8 12` with `--every 10ms --for 10s`, and stop the watcher
  for 0.3s midway, by SIGSTOP and SIGCONT. All eight are listed, for over 310ms each, with no warning.

### For the owner to decide
README.md or NOTES.md allows each of these, or is silent. The numbers go on from the list above.

7. **A drafted state can take all of a `--pin`'s titles, with no tie.** Workers went round `idle`, `ringing`,
   `looking up CROP (call=N)` and `saving`, and `--pin 'advice: * cassava *'` had 77 visits. The draft also
   had the learned `advice: * (*=*)`, whose marks count as fixed parts. Once it was loaded, that line took
   them all, and the pin had none, with no warning. Mending bug 2's order won't change this.
8. **A comment at the end of a line in the states file turns that line off.** With
   `Save | 1ms | advice: saving notes call=*  # the slow one`, the comment is part of the template. `Save` had
   no visits, and its titles went to a learned state, where that limit didn't apply. There's no warning.
9. **A mistyped ID among good ones isn't mentioned.** With a second `--parent` that no process had, the report
   covered just the first one's workers. Only the count of workers could show that a whole pool was missing.
10. **A process whose first thread ends is reported as having exited,** though its other threads run on.
    One that was still running after 3s, with `--limit 2s`, had an exit at 1.1s and no long stay.
