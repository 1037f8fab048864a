// The moves between states that were seen.
import ./visits { Visit }

// It's from none if the worker started in that state, and to none if it exited.
pub data Transition { from: Size?, to: Size?, count: Int }

pub type Counter { counts: Map<(Size?, Size?), Int> }
  claim every _, count in @counts { count > 0 }

pub spec fn Counter.count(self, from: Size?, to: Size?) -> Int { @counts.get((from, to)) else 0 }

// How often one track's visits show this transition. An unseen start or end shows none.
pub spec fn times_seen(track: [Visit], from: Int?, to: Int?) -> Int {
  exits = track.last() is some(last) and last.end is :seen and from == last.state and to is none
  arrivals(track, track.size, from, to) + if exits { 1 } else { 0 }
}

spec fn arrivals(track: [Visit], end: Int, from: Int?, to: Int?) -> Int {
  range_list(0, end).count(
    at => track.get(at) is some(visit)
      and visit.was_start_seen
      and from == track.get(at - 1)?.state
      and to == visit.state
  )
}

pub fn Counter.new() -> Counter {
  claim every from: Size?, to: Size? { result.count(from, to) == 0 }

  Counter { counts: Map() }
}

// Counts the transitions in one track's visits.
pub fn Counter.add(edit self, track: [Visit]) {
  claim every from: Size?, to: Size? {
    @count(from, to) == (old self).count(from, to) + times_seen(track, from, to)
  }

  var previous: Size? = none
  for done, visit in track {
    invariant previous == track.get(done - 1)?.state
    invariant every from: Size?, to: Size? {
      @count(from, to) == (old self).count(from, to) + arrivals(track, done, from, to)
    }

    if visit.was_start_seen { @counts.get_or_insert((previous, some(visit.state)), 0) += 1 }
    previous = visit.state
  }

  if track.last() is some(last) and last.end is :seen {
    @counts.get_or_insert((previous, none), 0) += 1
  }
}

// The most frequent comes first.
pub fn Counter.transitions(self) -> List<Transition> {
  // Each one that was counted is listed once, and no other is.
  claim every each in result { each.count > 0 and each.count == @count(each.from, each.to) }
  claim every from: Size?, to: Size? {
    @count(from, to) == 0 or any each in result { each.from == from and each.to == to }
  }

  claim result.all_distinct(each => (each.from, each.to))

  @counts.map(((from, to), count) => Transition { from, to, count }).sorted_by(each => -each.count)
}

// Orders the states so that they read as a worker's round. It begins where workers start, or else
// at the most visited state, and follows the most frequent transitions, which have to be listed
// first.
pub fn reading_order(transitions: [Transition], visit_counts: [Int]) -> List<Size> {
  // Each state is listed once.
  claim result.all_distinct(state => state)
  claim every state: Size { result.has(state) == (state < visit_counts.size) }

  var successors = List.filled(visit_counts.size, List<Size>())
  for transition in transitions {
    if transition.from is some(from) and transition.to is some(to) { successors[from].push(to) }
  }

  // This is a stack, so what should come first goes on last.
  all_states = List.filled_by(visit_counts.size, state => Size(state))
  var waiting = all_states.sorted_by(state => -visit_counts[state]).reversed()
  if transitions.first_where(each => each.from is none)?.to is some(start) { waiting.push(start) }
  var order = Set<Size>()
  while waiting.pop() is some(state) {
    invariant every each: Size {
      if each < visit_counts.size { order.has(each) or waiting.has(each) }
    }

    invariant every each in order { each < visit_counts.size }

    if order.add(state) { waiting.append(successors[state].reversed()) }
  }

  order.into_list()
}
