# Notes

## Open questions
- **What counts as a variable part, if it was never seen to vary?** Samples can't tell a caller who
  is on the line all through the watch from a fixed word. So a word is hidden until there's evidence
  that it's fixed, and doubt is settled for the caller's privacy, even if two states then become one.
- **Is a new call number a new visit?** Nothing tells a call number from a counter, so it isn't. A
  visit lasts for as long as the template stays the same.

## Rules that must always hold
1. Every sampled title belongs to exactly one template.
2. A template that I pinned is never merged with another, pinned or learned.
3. A visit that was already under way when watching began counts as incomplete, and never goes into
   a state's usual waiting time.
4. The variable parts of a title never appear in a report.
5. Each moment that a worker was watched is counted once, in one state, and no transition is made up.
6. A worker that's stuck is pointed out, even if it got stuck before watching began.
7. Watching doesn't disturb the workers: they're only read, and never signaled or traced.
