// How long visits to a state usually last, and which ones lasted unusually long.
import ./pauses { ShortPause }
import ./visits { Visit }

// With fewer complete visits than this, a state's own times don't say what's usual.
pub const min_visits_to_judge = 5
pub const unusual_factor = 3

// The lengths of a state's complete visits.
pub data Waits { count: Size, median: Duration, p90: Duration, longest: Duration }

// Returns none if no visit is complete.
pub fn Waits.of(visits: [Visit]) -> Waits? {
  claim are_waits_of(result, visits)

  var lengths = visits.filter(visit => visit.is_complete()).map(visit => visit.length())
  if lengths.is_empty() { return none }

  // Rounding the positions down keeps a lone long visit from becoming the measure of itself.
  lengths.sort()
  last = lengths.size - 1
  prove every at in 0..=last { has_place(lengths[at], at, visits) } by {
    sorted_place(lengths, at)
    prove lengths.count(length => length < lengths[at])
      == visits.count(visit => visit.is_complete() and visit.length() < lengths[at])

    // has_place bounds the place from both sides.
    prove lengths.count(length => length <= lengths[at])
      == visits.count(visit => visit.is_complete() and visit.length() <= lengths[at])
  }

  Waits {
    count: lengths.size,
    median: lengths[last / 2],
    p90: lengths[last * 9 / 10],
    longest: lengths[last],
  }
}

// Each stands at its place among the complete visits, counted from the shortest and rounded down.
pub spec fn are_waits_of(waits: Waits?, visits: [Visit]) -> Bool {
  count = visits.count(visit => visit.is_complete())
  known = waits else return count == 0
  known.count == count
    and has_place(known.median, (count - 1) / 2, visits)
    and has_place(known.p90, (count - 1) * 9 / 10, visits)
    and has_place(known.longest, count - 1, visits)
}

spec fn has_place(length: Duration, place: Int, visits: [Visit]) -> Bool {
  visits.count(visit => visit.is_complete() and visit.length() < length) <= place
    and place < visits.count(visit => visit.is_complete() and visit.length() <= length)
}

proof fn sorted_place(lengths: [Duration], at: Int) {
  require 0 <= at < lengths.size
  require every later in 0..lengths.size {
    every earlier in 0..later { lengths[earlier] <= lengths[later] }
  }

  claim lengths.count(length => length < lengths[at]) <= at
  claim at < lengths.count(length => length <= lengths[at])
}

// A visit is unusually long if it lasts more than `length`, without its longest short pause.
pub data Limit { length: Duration, source: Source }

pub type Source =
  | own       // the state's own visits
  | borrowed  // the slowest state's, for want of enough visits to this one
  | given     // the operator's --limit
  | file      // the state's line in the states file

// The limit on a state's line in the states file, where `unlimited` is written `never`.
pub type Setting = auto | unlimited | fixed(Duration)

// Returns each state's limit, or none for them all if none is given and no state has had enough
// complete visits. A state that nobody ever leaves is the likeliest place to be stuck, so it has to
// have a limit too.
pub fn limits(waits_by_state: [Waits?], interval: Duration, given: Duration?) -> List<Limit?> {
  claim result.size == waits_by_state.size
  claim every at, waits in waits_by_state {
    is_limit(result[at], waits, waits_by_state, interval, given)
  }

  own = waits_by_state.map(waits => own_limit(try waits, interval))
  slowest = own.filter_map(length => length).max()
  own.map(length => {
    usual = length else slowest
    if given is some(most) and most <= (usual else most) {
      some(Limit { length: most, source: :given })
    } else {
      some(Limit { length: try usual, source: if length is none { :borrowed } else { :own } })
    }
  })
}

// Returns a state's limit, given the one that `limits` has for it. This comes after `limits`, so
// that a state lends the others the same limit whatever its line says.
pub fn Setting.applied_to(self, usual: Limit?) -> Limit? {
  match self {
    :auto => usual
    :unlimited => none
    :fixed(length) => Limit { length, source: :file }
  }
}

// README.md's rule, for the state that has these `waits`: the smaller of the given limit and the
// one from the samples, or whichever there is.
pub spec fn is_limit(
  limit: Limit?,
  waits: Waits?,
  all_waits: [Waits?],
  interval: Duration,
  given: Duration?,
) -> Bool {
  most = given else return is_from_samples(limit, waits, all_waits, interval)
  known = limit else return false
  if known.source is not :given {
    return known.length < most and is_from_samples(limit, waits, all_waits, interval)
  }

  known.length == most
    and if judged(waits, interval) is some(length) {
      most <= length
    } else {
      (every other in all_waits { judged(other, interval) is none })
        or any other in all_waits { judged(other, interval) is some(length) and most <= length }
    }
}

spec fn is_from_samples(
  limit: Limit?,
  waits: Waits?,
  all_waits: [Waits?],
  interval: Duration,
) -> Bool {
  if judged(waits, interval) is some(length) { return limit == Limit { length, source: :own } }

  borrowed = limit else return every other in all_waits { judged(other, interval) is none }
  borrowed.source is :borrowed
    and (any other in all_waits { judged(other, interval) == borrowed.length })
    and every other in all_waits {
      if judged(other, interval) is some(length) { length <= borrowed.length }
    }
}

spec fn judged(waits: Waits?, interval: Duration) -> Duration? {
  if waits is some(known) and known.count >= 5 { (known.p90 + interval) * 3 } else { none }
}

// Sampling may have shortened the usual visit by up to one interval.
pub fn own_limit(waits: Waits, interval: Duration) -> Duration? {
  if waits.count < min_visits_to_judge { none } else { (waits.p90 + interval) * unusual_factor }
}

// README.md's rule: the visit is over the limit, and still is without any one short pause in it.
pub spec fn is_over(visit: Visit, limit: Duration, short_pauses: [ShortPause]) -> Bool {
  visit.length() > limit and every pause in short_pauses {
    if visit.since <= pause.since and pause.until <= visit.until {
      visit.length() - pause.length() > limit
    }
  }
}

// Returns the unusually long visits. An incomplete one lasted at least as long as it was seen to.
pub fn long_visits(visits: [Visit], limit: Limit, short_pauses: [ShortPause]) -> List<Visit> {
  proved require pauses.are_in_order(short_pauses)
  claim every visit in visits {
    result.has(visit) == is_over(visit, limit.length, short_pauses)
  }

  claim every visit in result { visits.has(visit) }

  var long = List<Visit>()
  for visit in visits {
    if visit.length() <= limit.length { continue }  // This spares most visits the search.
    pause = pauses.longest_within(short_pauses, visit.since, visit.until)
    if visit.length() - pause > limit.length { long.push(visit) }
  }

  long
}
