// When the watcher is held up, as when it's suspended, nobody knows what the workers did meanwhile.

// What the time between two samples counts as.
pub type Spacing =
  | usual
  | short_pause  // cuts no visit, but isn't held against a worker
  | gap          // cuts every visit; the reports call it a stall

pub fn Spacing.of(time: Duration, interval: Duration) -> Spacing {
  claim (result is :gap) == (time > 1s and time > interval * 3)
  claim (result is :short_pause) == (interval * 3 < time <= 1s)

  if time <= interval * 3 { :usual } else if time <= 1s { :short_pause } else { :gap }
}

// The times of the samples on its two sides, counted from the start of the watch.
pub data ShortPause { since: Duration, until: Duration }

pub fn ShortPause.length(self) -> Duration {
  claim if 0s <= @since <= @until { result.micros() == @until.micros() - @since.micros() }

  @until - @since
}

pub spec fn are_in_order(pauses: [ShortPause]) -> Bool {
  every later, pause in pauses {
    0s <= pause.since <= pause.until and every at in 0..later { pauses[at].until <= pause.since }
  }
}

// Returns the length of the longest short pause between these two times, or 0s if there's none.
pub fn longest_within(pauses: [ShortPause], since: Duration, until: Duration) -> Duration {
  proved require are_in_order(pauses)
  claim result >= 0s
  claim every pause in pauses {
    if since <= pause.since and pause.until <= until { pause.length() <= result }
  }

  claim result == 0s or any pause in pauses {
    since <= pause.since and pause.until <= until and pause.length() == result
  }

  // A watcher that can't keep up has one at every sample, so there can be millions.
  later = pauses[pauses.partition_point(pause => pause.since < since)..]
  within = later[..later.partition_point(pause => pause.until <= until)]
  within.max_by(pause => pause.length())?.length() else 0s
}
