# Notes

## Open questions
None.

## Rules that must always hold
1. Every sampled title belongs to exactly one template.
2. A template that I pinned, with `--pin` or in the `--states` file, is never merged with another,
   pinned or learned.
3. A visit that was already under way when watching began counts as incomplete, and never goes into
   a state's usual waiting time.
4. The only words from a title in a saved report are those that I wrote in a `--pin` or in a state's
   name, whatever was learned. Nothing there comes from a template in the `--states` file, not even a
   box's width. The printed report and the draft also have the words that learning took to be fixed,
   which may be names, so only I may read the draft.
5. Each moment that a worker was watched is counted once, in one state, and no transition is made up.
   Those across a short pause may be wrong, and both reports then say so.
6. A worker is pointed out just if it was seen to stay in one state, with no gap, and that stay, less
   the longest short pause in it, is over the state's limit. That holds even if it got stuck before
   watching began. The state's limit is never above mine, whatever the others did. Mine is the duration
   on the state's line in the `--states` file, or `--limit` if the line says `auto` or there's none.
   With `never`, no stay there is long.
7. Watching doesn't disturb the workers: they're only read, and never signaled or traced.
8. Text from a `"` to the next one, or to the end if there's none, never shows in its title's learned
   template. No other mark makes a quote, and a backslash doesn't escape one.
9. A caller who goes through the same two states as another caller, by README.md's rule for phrases,
   is in no report, printed or saved, and in no draft, unless that name is in a pin or the `--states`
   file.
10. Pinning a state as it was learned changes no other state's template, times or transitions, with two
    exceptions. The pin takes every title that it fits, unless a more exact pin does, so it may take
    another learned state's. And a word that stood behind its `*` is hidden in every learned template, as
    are any callers whom rule 9 then finds. Either may merge other states.
11. Names and limits change no state's times, visits or transitions, and one state's line changes no
    other state's limit, even a borrowed one.
12. With `--min-visits`, every state is either shown or counted in the sentence on those left out, and
    never both. One that has a long stay is always shown. One that's shown has the same number, figures
    and limit as without that option.
13. Every draft loads with `--states` just as it was written, whatever the titles were. A tie between my
    own templates then goes as it did.
14. My files are safe. The `--states` file is only read. A draft never replaces anything, and is written
    whole or not at all. A watch that has found no worker writes no draft, and never changes the file at
    `--out`.

## Other rules
**Workers and samples**
- A title is the process's command line. The 15-byte name that `prctl` sets isn't read.
- A worker is a process ID with its start time, so an ID that's given to `--pid` or `--parent` means the
  process that had it when the watch began. Once selected, a worker is watched until it exits, whatever
  its title or parent becomes. The watcher itself, zombies and processes that /proc hides aren't workers.
- A sample reads each title two or three times, and goes by the last. If the worker is running, and has no
  last title or one that's only a piece of the first reading, that reading counts as its last title. A
  worker whose first sample catches only pieces is believed until a whole title is read.
- A sample that itself takes as long as a gap is thrown away, and taken once more.
- If sampling fails, the watch ends, and what was seen until then is reported and drafted.

**Visits**
- A process that was running before the watch, or was seen with another parent, has no seen start when it
  becomes a worker later, so its first visit is incomplete.
- A gap isn't counted as time in any state, and has no transition across it.

**Templates and pins**
- Spacing doesn't matter in a title or a pin, and reports use their own. The marks `:;,=|#()[]{}<>`
  separate words, and stay in templates, except for colons and commas between two variables.
- A pin is refused if it's empty, has a `*` inside a word or repeats another, even one in the `--states`
  file. So the empty title's template is drafted as a comment.
- A pin's own words are always shown, even if they're numbers or names, since the operator wrote them.
  Standing behind that same pin's `*` doesn't hide such a word in other states.
- In the rule for phrases, a phrase may have any marks inside it, but only brackets at its ends. Its
  marks stay in the template. A `*` counts as a phrase, and as two if it stood for two different ones,
  or for a number or a capitalized name.
- A word that always follows one hidden word is taken for a surname, even past a comma or an opening
  bracket, as in `grace (kisumu)`. So `farmdb` is hidden if just one of the callers before it was
  shown by too few workers. That doesn't apply after a number or a name that's hidden for its capital.
- A word that touches a `"` is hidden with the quote, but a pin can fit quoted words.

**The `--states` file**
- A `#` begins a comment even after spaces, but never later in a line. A template that begins with a `#`
  between spaces is refused, but spaces after a `#` that ends a line don't count.
- It may have CR LF and a byte-order mark, and only a comment may be other than UTF-8.
- Names that differ in case are different. A name's length is in Unicode code points, and a tab inside
  one isn't printable.

**The reports**
- A worker's long stays in one state are one line, with the longest and their number. One that's still
  going on has a line of its own, at the top. The length that's shown includes any short pauses.
- If `--limit` equals the limit that a state would have had, it's shown as mine.
- The printed report gives just the number of a state with no name. The page treats a state whose name
  is `(not named)` as having none.
- If no time has been watched yet, the sentence on the states left out gives no share.
- If transitions were seen but all are left out, the printed report says that, and not that none were seen.
- The lists of states that weren't judged name only those that are shown. If it's too early just for
  states that were left out, the reports still say so, without naming them.
- `--out` is checked before watching, and an old report there stays until the new one is whole.
