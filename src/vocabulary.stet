// Learns which words of the titles are fixed.
//
// It starts from the words that several workers showed. But a regular caller's name is one of those
// too, so it then looks at each place in the titles, and drops the words that behave like values.
// Last, it drops the phrases that stand in for each other.
import ./evidence { Evidence, Move }
import ./history { History, Track }
import ./phrases
import ./templates { Part, Template }

// More words than this at one place are taken for a list of values, and not for a server's states.
const max_states_at_a_place = 12

// Data is never fixed, and nor is a word that looked like a name, stood behind a pin's star or was
// shown by too few workers.
pub spec fn may_be_shown(word: Str, history: History, min_workers: Int) -> Bool {
  not templates.looks_like_data(word)
    and not history.is_private(word)
    and evidence.is_common(word, history.templates(), history.tracks, min_workers)
}

pub fn fixed_words(history: History, min_workers: Int) -> Set<Text> {
  claim every word in result { may_be_shown(word, history, min_workers) }
  claim phrases.hides_stand_ins(history.templates(), result)

  // Pins change nothing unless a learned word stood behind a star, and even then they only hide.
  spec unpinned = learned_words(history.templates(), history.tracks, history.names, min_workers)
  claim every word in result { unpinned.has(word) }
  claim if not unpinned.has_any(history.behind_stars) { result == unpinned }

  shapes = history.templates()
  learned = learned_words(shapes, history.tracks, history.names, min_workers)
  if not learned.has_any(history.behind_stars) { return learned }
  phrases.still_fixed(shapes, learned.difference(history.behind_stars))
}

// The vote comes first, or the names in `ringing amina` and `talking amina` would pass for two
// endings. It never starts from what the rule for phrases leaves, as a hidden word counts in it
// against the words beside it.
fn learned_words(
  shapes: [Template],
  tracks: [Track],
  names: Set<Text>,
  min_workers: Int,
) -> Set<Text> {
  claim every word in result {
    not names.has(word)
      and evidence.is_common(word, shapes, tracks, min_workers)
      and any shape in shapes { shape.parts.has(:word(word)) }
  }

  claim phrases.hides_stand_ins(shapes, result)

  seen = Evidence.of(shapes, tracks)
  common = evidence.common_words(shapes, tracks, names, min_workers)
  by_majority = voted_fixed(seen, common, common, min_workers, (_, vote) => vote.is_lost())
  fixed = phrases.still_fixed(shapes, by_majority)

  // Vetoes come after that rule, since they may hide the endings by which it finds callers. One on
  // a word that it hid would only cost the states beside that word.
  unvetoed = voted_fixed(seen, common, by_majority, min_workers, (word, vote) => {
    vote.is_lost() or (vote.is_vetoed and fixed.has(word))
  })

  if unvetoed.has_all(fixed) { return fixed }
  phrases.still_fixed(shapes, fixed.intersection(unvetoed))
}

// Returns the words that are still fixed when the vote drops no more.
fn voted_fixed(
  seen: Evidence,
  common: Set<Text>,
  take fixed: Set<Text>,
  min_workers: Int,
  is_dropped: fn(Str, Vote) -> Bool,
) -> Set<Text> {
  claim every word in result { (old fixed).has(word) }

  // Dropping a word brings together titles that it kept apart, which may expose another.
  loop {
    votes = count_votes(seen, common, fixed, min_workers)
    size_before = fixed.size
    fixed.retain(word => not (votes.get(word) is some(vote) and is_dropped(word, vote)))
    if fixed.size == size_before { return fixed }
  }
}

// A word is fixed or variable everywhere. One title in which it's plainly a value is a veto.
// Otherwise the votes keep a stray use, as in a caller's question, from hiding a busy state's word.
data Vote { as_state: Int = 0, as_value: Int = 0, is_vetoed: Bool = false }

fn Vote.is_lost(self) -> Bool { @as_value >= @as_state }

// Names differ in length, so a state word after a short name shares its place with the surnames of
// longer ones. Such a place mustn't outvote the one after the longest names, where it's plainly a
// state.
const full_vote = 10
const weak_vote = 1

// The position `depth` in some shapes whose earlier parts make the same template.
data Place {
  depth: Size,
  shapes: List<Size>,
  moves: List<Move>,            // those from one of these shapes to another
  follows_variable_word: Bool,  // whether the variables just before it stand for any words
  variable_before: Size?,       // the depth of the one that it follows, past a comma or a bracket
}

// What a word is at one place. With no other word to compare it with, a lone word gets no votes.
type Role = state | value | lone_word

fn count_votes(
  seen: Evidence,
  common: Set<Text>,
  fixed: Set<Text>,
  min_workers: Int,
) -> Map<Text, Vote> {
  // By shape. What follows an uncommon word, as in a helper's `logger: idle`, has no veto.
  first_uncommon = seen.parts.map(parts => {
    parts.find_where(part => part is :word(word) and not common.has(word)) else parts.size
  })

  var votes = Map<Text, Vote>()
  var waiting: List<Place> = [
    Place {
      depth: 0,
      shapes: List.filled_by(seen.parts.size, at => Size(at)),
      moves: seen.moves,
      follows_variable_word: false,
      variable_before: none,
    },
  ]
  while waiting.pop() is some(place) {
    choices = place.traffic(seen)
    roles = place.roles(choices, seen, fixed, min_workers)
    value_vote = if place.follows_variable_word { weak_vote } else { full_vote }
    for shape in place.shapes {
      part = seen.parts[shape].get(place.depth) else continue
      :word(word) = part else continue
      weight = seen.arrivals[shape] + 1  // A title that was there from the start counts too.
      match roles[part] {
        :state => votes.get_or_insert(word, Vote {}).as_state += weight * full_vote
        :value => {
          edit vote = votes.get_or_insert(word, Vote {})
          vote.as_value += weight * value_vote
          if place.depth < first_uncommon[shape]
              and place.is_plain(seen, shape, choices, min_workers) {
            vote.is_vetoed = true
          }
        }
        :lone_word => {}
      }
    }

    waiting.append(
      place.next_places(seen, word => fixed.has(word) and roles[:word(word)] is not :value)
    )
  }

  votes
}

fn Place.next_places(self, seen: Evidence, is_fixed: fn(Str) -> Bool) -> List<Place> {
  var places = Map<Part, Place>()
  for shape in @shapes {
    part = seen.parts[shape].get(@depth) else continue
    key = masked(part, is_fixed)
    variable_before: Size? = match key {
      :variable => @depth
      :mark(',' | '(' | '[' | '{' | '<') => @variable_before
      else => none
    }

    empty = Place {
      depth: @depth + 1,
      shapes: [],
      moves: [],
      follows_variable_word: false,
      variable_before,
    }

    edit next = places.get_or_insert(key, empty)
    next.shapes.push(shape)
    if key is :variable and (part is :word(_) or @follows_variable_word) {
      next.follows_variable_word = true
    }
  }

  for move in @moves {
    from = masked(seen.parts[move.from].get(@depth) else continue, is_fixed)
    to = masked(seen.parts[move.to].get(@depth) else continue, is_fixed)
    if from == to { places[to].moves.push(move) }
  }

  places.values()
}

fn masked(part: Part, is_fixed: fn(Str) -> Bool) -> Part {
  if part is :word(word) and not is_fixed(word) { :variable } else { part }
}

// Returns the role of each choice at this place.
fn Place.roles(
  self,
  choices: Map<Part, Traffic>,
  seen: Evidence,
  fixed: Set<Text>,
  min_workers: Int,
) -> Map<Part, Role> {
  role: Role = if choices.size <= 1 {
    if @continues_a_value(seen) { :value } else { :lone_word }
  } else if is_open_ended(choices, fixed) or not has_switching(choices.values(), min_workers) {
    :value
  } else {
    :state
  }

  // A surname can share its place with the state words that follow shorter names.
  Map.of_pairs(choices.map((choice, traffic) => {
    (
      copy choice,
      if role is :state and not traffic.joins_in_switching() { Role.value } else { role },
    )
  }))
}

// Whether there's no doubt about the value that a shape has here. One that workers switch to or
// from may be a state among names.
fn Place.is_plain(
  self,
  seen: Evidence,
  shape: Size,
  choices: Map<Part, Traffic>,
  min_arrivals: Int,
) -> Bool {
  parts = seen.parts[shape]
  is_apart = not choices[parts[@depth]].joins_in_switching()
  if not @follows_variable_word { return is_apart or choices.size > max_states_at_a_place }

  // A question is seldom repeated, and a state after a name and a number lines up with surnames.
  is_apart and seen.arrivals[shape] >= min_arrivals and parts[@depth - 1] is :word(_)
}

// How workers came to one choice at a place, and left it.
data Traffic {
  entries: Int = 0,      // from a title that has no choice at this place
  switches_in: Int = 0,  // from another choice
  switches_out: Int = 0,
}

fn Traffic.arrivals(self) -> Int { @entries + @switches_in }

// All the numbers and names at a place are one choice, since their shapes don't tell them apart.
fn Place.traffic(self, seen: Evidence) -> Map<Part, Traffic> {
  var choices = Map<Part, Traffic>()
  for shape in @shapes {
    choice = @choice(seen, shape) else continue
    choices.get_or_insert(choice, Traffic {}).entries += seen.arrivals[shape]
  }

  for move in @moves {
    from = @choice(seen, move.from) else continue
    to = @choice(seen, move.to) else continue
    choices[to].entries -= move.count
    if from != to {
      choices[to].switches_in += move.count
      choices[from].switches_out += move.count
    }
  }

  choices
}

// The word or variable that a shape has at this place, or none if it has a mark or has ended.
fn Place.choice(self, seen: Evidence, shape: Size) -> read Part? {
  part = try seen.parts[shape].get(@depth)
  if part is :mark(_) { none } else { part }
}

data Tally { choices: Int = 0, arrivals: Int = 0 }

// Whether there are too many choices for states, or most of them are rare or variable. A few odd
// titles don't count for that until they're a tenth of the traffic.
fn is_open_ended(choices: Map<Part, Traffic>, fixed: Set<Text>) -> Bool {
  var known = Tally {}, unknown = Tally {}
  for choice, traffic in choices {
    edit tally = if choice is :word(word) and fixed.has(word) { known } else { unknown }
    tally.choices += 1
    tally.arrivals += traffic.arrivals()
  }

  known.choices > max_states_at_a_place
    or (unknown.choices >= known.choices and unknown.arrivals * 9 >= known.arrivals)
}

// A worker goes straight from one state to another, as from `ringing` to `talking`. It seldom goes
// straight from one caller to another, but comes to `talking to amina` from some other title.
fn has_switching(choices: [Traffic], min_switches: Int) -> Bool {
  switches = choices.sum(traffic => traffic.switches_in)
  switches >= min_switches and switches * 2 >= choices.sum(traffic => traffic.entries)
}

fn Traffic.joins_in_switching(self) -> Bool {
  switches = @switches_in + @switches_out
  switches > 0 and switches * 4 >= @entries
}

// Whether the only word here always follows the same variable word, as a surname does, or the
// town in `grace (kisumu)`.
fn Place.continues_a_value(self, seen: Evidence) -> Bool {
  depth = @variable_before else return false
  var before = Set<Part>()
  for shape in @shapes {
    if @choice(seen, shape) is not none { before.add(seen.parts[shape][depth]) }
  }

  before.size == 1 and not before.has(:variable)
}
