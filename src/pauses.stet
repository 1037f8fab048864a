// The times between two samples that were too long to know what happened, but aren't gaps.

// Its times count from the start of the watch.
pub data Pause { since: Duration, until: Duration }

pub fn Pause.length(self) -> Duration {
  claim if 0s <= @since <= @until { result.micros() == @until.micros() - @since.micros() }

  @until - @since
}

pub spec fn are_in_order(pauses: [Pause]) -> Bool {
  every later, pause in pauses {
    0s <= pause.since <= pause.until and every at in 0..later { pauses[at].until <= pause.since }
  }
}

// Returns the length of the longest pause between these two times, or 0s if there's none.
pub fn longest_within(pauses: [Pause], since: Duration, until: Duration) -> Duration {
  proved require are_in_order(pauses)
  claim result >= 0s
  claim every pause in pauses {
    if since <= pause.since and pause.until <= until { pause.length() <= result }
  }

  claim result == 0s or any pause in pauses {
    since <= pause.since and pause.until <= until and pause.length() == result
  }

  // A watcher that can't keep up pauses at every sample, so there can be millions.
  later = pauses[pauses.partition_point(pause => pause.since < since)..]
  within = later[..later.partition_point(pause => pause.until <= until)]
  within.max_by(pause => pause.length())?.length() else 0s
}
