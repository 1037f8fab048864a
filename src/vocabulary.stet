// Learns which words of the titles are fixed.
//
// It starts from the words that several workers showed. But a regular caller's name is one of those
// too, so it then looks at each place in the titles, and drops the words that behave like values.
import ./evidence { Evidence, Move }
import ./history { History }
import ./templates { Part }

// More words than this at one place are taken for a list of values, and not for a server's states.
const max_states_at_a_place = 12

pub fn fixed_words(history: History, min_workers: Int) -> Set<Text> {
  // A word that looked like a name, or stood behind a pin's star, is never fixed.
  claim every word in result { not history.private_words.has(word) }

  seen = Evidence.of(history)
  var fixed = evidence.common_words(history, min_workers)

  // Dropping a word brings together titles that it kept apart, which may expose another.
  loop {
    votes = count_votes(seen, fixed, min_workers)
    size_before = fixed.size
    fixed.retain(word => not (votes.get(word) is some(vote) and vote.as_value >= vote.as_state))
    if fixed.size == size_before { return fixed }
  }
}

// A word is fixed or variable everywhere. The votes keep one stray use, as in a caller's question,
// from hiding a word that names a busy state.
data Vote { as_state: Int = 0, as_value: Int = 0 }

// The position `depth` in some shapes whose earlier parts make the same template.
data Place {
  depth: Size,
  shapes: List<Size>,
  moves: List<Move>,  // those from one of these shapes to another
  follows_variable: Bool,
}

// What the words at a place are. With no other word to compare it with, a lone word gets no votes.
type Role = states | values | lone_word

fn count_votes(seen: Evidence, fixed: Set<Text>, min_workers: Int) -> Map<Text, Vote> {
  var votes = Map<Text, Vote>()
  var waiting: List<Place> = [
    Place {
      depth: 0,
      shapes: List.filled_by(seen.parts.size, at => Size(at)),
      moves: seen.moves,
      follows_variable: false,
    },
  ]
  while waiting.pop() is some(place) {
    role = place.role(seen, fixed, min_workers)
    for shape in place.shapes {
      some(:word(word)) = seen.parts[shape].get(place.depth) else continue
      weight = seen.arrivals[shape] + 1  // A title that was there from the start counts too.
      match role {
        :states => votes.get_or_insert(word, Vote {}).as_state += weight
        :values => votes.get_or_insert(word, Vote {}).as_value += weight
        :lone_word => {}
      }
    }

    waiting.append(place.next_places(seen, word => role is not :values and fixed.has(word)))
  }

  votes
}

fn Place.next_places(self, seen: Evidence, is_fixed: fn(Str) -> Bool) -> List<Place> {
  var places = Map<Part, Place>()
  for shape in @shapes {
    part = masked(seen.parts[shape].get(@depth) else continue, is_fixed)
    empty = Place { depth: @depth + 1, shapes: [], moves: [], follows_variable: part is :variable }
    places.get_or_insert(part, empty).shapes.push(shape)
  }

  for move in @moves {
    from = masked(seen.parts[move.from].get(@depth) else continue, is_fixed)
    to = masked(seen.parts[move.to].get(@depth) else continue, is_fixed)
    if from == to { places[to].moves.push(move) }
  }

  places.values()
}

fn masked(part: Part, is_fixed: fn(Str) -> Bool) -> Part {
  if part is :word(word) and not is_fixed(word) { :variable } else { part }
}

fn Place.role(self, seen: Evidence, fixed: Set<Text>, min_workers: Int) -> Role {
  // All the numbers and names here are one choice, since their shapes don't tell them apart.
  var arrivals_by_choice = Map<Part, Int>()
  for shape in @shapes {
    choice = @choice(seen, shape) else continue
    arrivals_by_choice.get_or_insert(choice, 0) += seen.arrivals[shape]
  }

  if arrivals_by_choice.size <= 1 {
    return if @continues_a_value(seen) { :values } else { :lone_word }
  }

  var known = Tally {}, unknown = Tally {}
  for choice, arrivals in arrivals_by_choice {
    edit tally = if masked(choice, word => fixed.has(word)) is :variable { unknown } else { known }
    tally.choices += 1
    tally.arrivals += arrivals
  }

  if known.choices > max_states_at_a_place or is_open_ended(known, unknown) { return :values }
  if @has_switching(seen, known.arrivals + unknown.arrivals, min_workers) {
    :states
  } else {
    :values
  }
}

// The word or variable that a shape has at this place, or none if it has a mark or has ended.
fn Place.choice(self, seen: Evidence, shape: Size) -> read Part? {
  part = try seen.parts[shape].get(@depth)
  if part is :mark(_) { none } else { part }
}

data Tally { choices: Int = 0, arrivals: Int = 0 }

// Whether most of the choices are rare or variable, and those are at least a tenth of the traffic.
fn is_open_ended(known: Tally, unknown: Tally) -> Bool {
  unknown.choices >= known.choices and unknown.arrivals * 9 >= known.arrivals
}

// A worker goes straight from one state to another, as from `ringing` to `talking`. It seldom goes
// straight from one caller to another, but comes to `talking to amina` from some other title.
fn Place.has_switching(self, seen: Evidence, arrivals: Int, min_switches: Int) -> Bool {
  var switches = 0, stays = 0
  for move in @moves {
    from = @choice(seen, move.from) else continue
    to = @choice(seen, move.to) else continue
    if from == to { stays += move.count } else { switches += move.count }
  }

  entries = arrivals - switches - stays
  switches >= min_switches and switches * 2 >= entries
}

// Whether the only word here always follows the same variable word, as a surname does.
fn Place.continues_a_value(self, seen: Evidence) -> Bool {
  if not @follows_variable { return false }

  var before = Set<Part>()
  for shape in @shapes {
    if @choice(seen, shape) is not none { before.add(seen.parts[shape][@depth - 1]) }
  }

  before.size == 1 and not before.has(:variable)
}
