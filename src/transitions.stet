// The moves between states that were seen.
import ./visits { Visit }

// It's from none if the worker started in that state, and to none if it exited.
pub data Transition { from: Size?, to: Size?, count: Int }

pub type Counter { counts: Map<(Size?, Size?), Int> }

pub fn Counter.new() -> Counter { Counter { counts: Map() } }

// Counts the transitions in one track's visits.
pub fn Counter.add(edit self, track: [Visit]) {
  var previous: Size? = none
  for visit in track {
    if visit.was_start_seen { @counts.increment((previous, some(visit.state))) }
    previous = visit.state
  }

  if track.last() is some(last) and last.end is :seen { @counts.increment((previous, none)) }
}

// The most frequent comes first.
pub fn Counter.transitions(self) -> List<Transition> {
  @counts.map(((from, to), count) => Transition { from, to, count }).sorted_by(each => -each.count)
}

// Orders the states so that they read as a worker's round. It begins where workers start, or else
// at the most visited state, and follows the most frequent transitions, which have to be listed
// first.
pub fn reading_order(transitions: [Transition], visit_counts: [Int]) -> List<Size> {
  var successors = List.filled(visit_counts.size, List<Size>())
  for transition in transitions {
    if transition.from is some(from) and transition.to is some(to) { successors[from].push(to) }
  }

  // This is a stack, so what should come first goes on last.
  all_states = List.filled_by(visit_counts.size, state => Size(state))
  var waiting = all_states.sorted_by(state => -visit_counts[state]).reversed()
  if transitions.first_where(each => each.from is none)?.to is some(start) { waiting.push(start) }
  var order = Set<Size>()
  while waiting.pop() is some(state) {
    if order.add(state) { waiting.append(successors[state].reversed()) }
  }

  order.into_list()
}
