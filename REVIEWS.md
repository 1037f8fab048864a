# Reviews

## 2027-01-09, at ea03aa1
Tried with real workers: `--min-visits`, drafts loaded again, a paused watcher, `nohup`, signals during a
report, a closed pipe, `--states` from a pipe, and outputs that are links, FIFOs or in a replaced folder.
Tried through a caller that isn't committed: 30 styles of title, 80,000 free-text questions, and 4,000
random lines of callers, each then run again with its own draft. There was no panic. The only callers'
names printed were of the kinds that README.md lists.

### Bug 1: a report on 22 states takes minutes if there were many callers
Save this as menu.pl. Each call has a new caller in lower case, who goes through about half of 20 steps.

    my @steps = (qw(greeting menu talking holding saving texting billing),
      map("reading $_", qw(prices weather pests soil seeds)),
      map("querying $_", qw(db cache index archive)), map("recording $_", qw(start body end review)));
    for (1 .. 100) { next if fork; srand; alarm 65;
      while (1) { my $who = join "", map { chr 97 + rand 26 } 1 .. 8; $who .= 1 if $ARGV[0];
        for ("idle", "$who ringing", map "$who $_", grep { rand() < 0.5 } @steps) {
          $0 = "advice: $_"; select undef, undef, undef, 0.02 } } }
    1 while wait > 0;

Run `perl menu.pl & time tmp/main --parent $! --prefix advice: --every 10ms --for 60s`. That's 25,000
calls, which a real line could take in a day.
- **Right:** a report within seconds of the watch's end. It has just 22 templates, and README.md gives
  0.3 s for 2,000. With `perl menu.pl 1`, whose names have a digit, the same states come in under a second.
- **Seen:** the report came 223 s after the watch ended. Twice the callers take four times as long: 6 s
  for 4,000, 25 s for 8,000 and 145 s for 20,000. A states file that pins every title doesn't help.
  Meanwhile Ctrl-C and SIGTERM have to wait, and if SIGUSR1 asked for the report, nothing is sampled.

### Bug 2: loading a draft can give one pin's titles to another
Eight workers go round `advice: idle`, `advice: ringing call=N`, `advice: talking call=N` and
`advice: saving call=N`, 50ms each. Watch them for 6s with
`--every 10ms --pin '*: saving call=*' --pin 'advice: * call=*' --draft d`. The two pins tie for
`saving`, so the first gets it, with 220 visits. Then watch with `--states d` in place of the pins.
- **Right:** the same states, since README.md says that the draft has your pins, and to leave those off.
- **Seen:** the draft has `advice: * call=*` first. `*: saving call=*` then has no visits, its time is
  in the other state, and its drafted limit of 182ms applies to nobody. There's no warning.

### For the owner to decide
README.md or NOTES.md allows each of the first five. All were seen with real workers.
1. **`--min-visits` can keep the very states that its ticket wanted gone** (NOTES.md's open question).
   A rare state borrows its limit, so a start-up that's merely slower than the work counts as long. With
   50ms steps, 300ms of `starting`, one `reloading` of 1s and `--min-visits 10`, both states were shown
   and nothing was left out. Nobody was stuck.
2. **A few rare titles can merge the busy states.** In bug 2's round, with no pins, three workers each
   showed one of `error while saving`, `error while ringing` and `error while talking`, once in 880
   titles. The four states became `advice: *=*` and `advice: *`. Nine one-word states, with four rare ones
   such as `reloading`, all became `advice: *`. That report had no transitions, missed a stuck worker, and
   said only that it was too early to say.
3. **Callers can be printed and drafted while the state words are hidden.** Workers went from `idle` to
   `amina` or `joseph`, followed by `ringing` or `talking`, and back. The states were `advice: amina *`
   and `advice: joseph *`, though both callers were seen before both words.
4. **A drafted `advice: *` swallows every new state.** One worker's odd title puts that line in a draft.
   Once it was loaded, `starting` and `reloading` were one state, and neither was learned.
5. **A short pause hides a stuck worker.** One kept its title through a watch of 6s with `--limit 3s`.
   The watcher was stopped for 1.3s midway. The report told of the stall, but its long stays were "None."
6. **`--out` is compared with `--states` only before the watch.** When a link to the states file was put at
   `--out` during the watch, the page replaced the states file, with exit code 0. That's against rule 14
   in NOTES.md, but unlikely to happen by accident.
