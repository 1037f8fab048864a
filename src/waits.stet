// How long visits to a state usually last, and which ones lasted unusually long.
import ./visits { Visit }

// With fewer complete visits than this, a state's own times don't say what's usual.
pub const min_visits_to_judge = 5
pub const unusual_factor = 3

// The lengths of a state's complete visits.
pub data Waits { count: Size, median: Duration, p90: Duration, longest: Duration }

// Returns none if no visit is complete.
pub fn Waits.of(visits: [Visit]) -> Waits? {
  // Incomplete visits have no part in it.
  claim (result?.count else 0) == visits.count(visit => visit.is_complete())
  claim if result is some(waits) {
    every length in [waits.median, waits.p90, waits.longest] {
      visits.any(visit => visit.is_complete() and visit.length() == length)
    }
  }

  var lengths = visits.filter(visit => visit.is_complete()).map(visit => visit.length())
  if lengths.is_empty() { return none }

  // Rounding the positions down keeps a lone long visit from becoming the measure of itself.
  lengths.sort()
  last = lengths.size - 1
  Waits {
    count: lengths.size,
    median: lengths[last / 2],
    p90: lengths[last * 9 / 10],
    longest: lengths[last],
  }
}

// A visit is unusually long if it lasts more than `length`.
pub data Limit {
  length: Duration,
  is_borrowed: Bool,  // whether it's the slowest state's, for want of enough visits to this one
}

// Returns each state's limit, or none for them all if no state has had enough complete visits. A
// state that nobody ever leaves is the likeliest place to be stuck, so it has to have a limit too.
pub fn limits(waits_by_state: [Waits?], interval: Duration) -> List<Limit?> {
  own = waits_by_state.map(waits => own_limit(try waits, interval))
  slowest = own.filter_map(length => length).max()
  own.map(length => some(Limit { length: try (length else slowest), is_borrowed: length is none }))
}

// Sampling may have shortened the usual visit by up to one interval.
fn own_limit(waits: Waits, interval: Duration) -> Duration? {
  if waits.count < min_visits_to_judge { none } else { (waits.p90 + interval) * unusual_factor }
}

// Returns the unusually long visits. An incomplete one lasted at least as long as it was seen to.
pub fn long_visits(visits: [Visit], limit: Limit) -> List<Visit> {
  claim every visit in visits { result.has(visit) == (visit.length() > limit.length) }
  claim every visit in result { visits.has(visit) }

  visits.filter(visit => visit.length() > limit.length)
}
