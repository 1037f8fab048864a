// Finds the phrases that stand in for each other, as the callers do in `amina ringing`,
// `amina talking`, `joseph ringing` and `joseph talking`.
//
// Where two different phrases follow the same beginning, and each is seen before the same two
// endings, both are variable. So is any other phrase between that beginning and one of those
// endings. Beginnings and endings are compared as templates, and phrases are as short as can be.
part phrases_proofs

import ./cuts { CutTemplate, Ending, Number }
import ./templates { Part, Template }

// Whether no two phrases that differ at both ends still show a word, if they follow one beginning
// and are each seen before the same two endings.
pub spec fn hides_stand_ins(shapes: [Template], fixed: Set<Text>) -> Bool {
  every found: StandIns {
    not (found.are_variable()
      and found.titles()
        .all(title => shapes.any(shape => templates.learned(shape, fixed) == title)))
  }
}

spec data StandIns {
  beginning: List<Part>,
  one: List<Part>,
  other: List<Part>,
  first_ending: List<Part>,
  second_ending: List<Part>,
}

spec fn StandIns.titles(self) -> [[Part]] {
  [
    @beginning + @one + @first_ending,
    @beginning + @one + @second_ending,
    @beginning + @other + @first_ending,
    @beginning + @other + @second_ending,
  ]
}

spec fn StandIns.are_variable(self) -> Bool {
  (first, second) = (cuts.wording(@first_ending), cuts.wording(@second_ending))
  are_apart(@one, @other) and not first.is_empty() and not second.is_empty() and first != second
}

// Whether these are two phrases that differ at both ends, and have a fixed word between them.
spec fn are_apart(one: [Part], other: [Part]) -> Bool {
  reads_as_phrase(one)
    and reads_as_phrase(other)
    and one[0] != other[0]
    and one[one.size - 1] != other[other.size - 1]
    and (one.any(part => part is :word(_)) or other.any(part => part is :word(_)))
}

spec fn reads_as_phrase(parts: [Part]) -> Bool {
  parts.any(part => part is not :mark(_))
    and (parts[0] is not :mark(_) or parts[0] is :mark('(' | '[' | '{' | '<'))
    and (parts[parts.size - 1] is not :mark(_)
      or parts[parts.size - 1] is :mark(')' | ']' | '}' | '>'))
}

// Returns the words that are still fixed when the rule finds no more.
pub fn still_fixed(shapes: [Template], take fixed: Set<Text>) -> Set<Text> {
  claim every word in result { (old fixed).has(word) }
  claim hides_stand_ins(shapes, result)

  // Hiding a word makes more beginnings and endings the same, which may expose another.
  loop {
    learned = cuts.of(shapes, fixed)

    // Phrases that overlap come last, as hiding the others may leave no difference between them.
    var hidden = variable_words(learned, may_overlap: false)
    if hidden.is_empty() { hidden = variable_words(learned, may_overlap: true) }
    if hidden.is_empty() { return fixed }
    fixed.remove_all(hidden)
  }
}

// The endings before which any phrase is variable, after one beginning.
data Slot { endings: Set<Number> = Set(), sizes: Set<Size> = Set() }

fn Slot.add(edit self, endings: [Ending]) {
  @endings.extend(endings.map(ending => ending.number))
  @sizes.extend(endings.map(ending => ending.size))
}

// Returns the shortest phrase from `start` up to one of the endings.
fn Slot.phrase_in(self, template: CutTemplate, start: Size) -> [Part]? {
  ends = @sizes.map(size => template.parts.size - size).filter(end => {
    start < end
      and @endings.has(template.endings[end].number)
      and is_phrase(template.parts[start..end])
  })

  template.parts[start..(try ends.min())]
}

// Returns the fixed words in the phrases that the rule makes variable.
fn variable_words(learned: [CutTemplate], may_overlap: Bool) -> Set<Text> {
  proved require are_all_comparable(learned)
  claim if result.is_empty() { has_no_stand_ins(learned) }

  var words = Set<Text>(), slots = slots_of_variables(learned)
  heads = heads_of(learned)
  var earlier_by_ending = Map<Number, List<Size>>()
  for at, other in heads {
    invariant are_listed(earlier_by_ending, heads[..at])
    invariant not words.is_empty() or have_no_clash(heads[..at])

    partners = partners_of(edit earlier_by_ending, heads, at)
    for partner in partners {
      invariant not words.is_empty() or have_no_clash(heads[..at])
      invariant not words.is_empty()
        or every each in partners { _rest.has(each) or not clash(heads[each], other) }

      one = heads[partner]
      (start, shared) = stand_in(one, other, may_overlap) else continue
      words.extend(
        templates.words_in(one.parts[start..]) + templates.words_in(other.parts[start..])
      )
      slots.get_or_insert(one.beginnings[start], Slot {}).add(shared)
    }
  }

  proof if words.is_empty() { stand_ins_clash(learned, heads) }
  for template in learned {
    for start, beginning in template.beginnings {
      slot = slots.get(beginning) else continue
      if slot.phrase_in(template, start) is some(phrase) {
        words.extend(templates.words_in(phrase))
      }
    }
  }

  words
}

// If the rule applies to these heads, returns where their phrases start, and their shared endings.
fn stand_in(one: Head, other: Head, may_overlap: Bool) -> (Int, List<Ending>)? {
  claim every start: Size {
    if clash_at(one, other, start) { result is some(found) and found.0 == start }
  }

  start = try phrase_start(one, other)
  (first, second) = (one.parts[start..], other.parts[start..])
  if can_end_sooner(first, second) or (overlap(first, second) and not may_overlap) { return none }

  // Of `* farmdb` and `* (*) farmdb`, the phrases that differ are `*` and `* (*)`.
  if one.parts.get(start - 1) is some(:variable) and end_in_same_words(first, second) {
    return none
  }

  shared = one.endings_shared_with(other) + other.endings_shared_with(one)
  if has_two_wordings(shared) { (start, shared) } else { none }
}

// Returns the slots of phrases that are hidden already, by their beginnings. Two of those are one
// `*` in the templates, so this looks behind it.
fn slots_of_variables(learned: [CutTemplate]) -> Map<Number, Slot> {
  var endings_by_value = Map<(Number, List<Text>), List<Ending>>()
  for template in learned {
    for (at, value) in template.values {
      ending = template.endings[at + 1]
      if not ending.has_fixed_word() { continue }
      endings_by_value.get_or_insert((template.beginnings[at], value), []).push(ending)
    }
  }

  // A shape doesn't tell numbers or capitalized names apart, so a value with no words counts as
  // two.
  var values_by_beginning = Map<Number, List<List<Ending>>>()
  for (beginning, value), endings in endings_by_value {
    if not has_two_wordings(endings) { continue }
    values_by_beginning.get_or_insert(beginning, [])
      .grow_by(if value.is_empty() { 2 } else { 1 }, endings)
  }

  Map.of_pairs(values_by_beginning.map((beginning, values) => (beginning, Slot.of(values))))
}

// Returns the endings that two of these values share, wherever those have two wordings. There's a
// value for each caller, so it goes by the endings, and doesn't try every two values.
fn Slot.of(values: [List<Ending>]) -> Slot {
  var holders_by_ending = Map<Ending, List<[Ending]>>()
  for value in values {
    for ending in value { holders_by_ending.get_or_insert(ending, []).push(value) }
  }

  var slot = Slot {}
  for ending, holders in holders_by_ending {
    if holders.size < 2 or slot.endings.has(ending.number) { continue }
    if shared_besides(ending, holders) is some(shared) { slot.add(shared) }
  }

  slot
}

// Finds two of the values that also share an ending with another wording, and returns all that they
// share. It stops at the first such ending that it meets twice.
fn shared_besides(ending: Ending, holders: [[Ending]]) -> List<Ending>? {
  var first_holders = Map<Number, Size>()
  for at, value in holders {
    for other in value {
      if other.wording == ending.wording { continue }
      if first_holders.get(other.number) is some(earlier) {
        theirs = Set.of(holders[earlier])
        return value.filter(each => theirs.has(each))
      }

      first_holders[other.number] = at
    }
  }

  none
}

fn has_two_wordings(endings: [Ending]) -> Bool {
  claim result == any one in endings {
    any other in endings { one.wording != other.wording }
  }

  endings.any(ending => ending.wording != endings[0].wording)
}

// A beginning and a phrase together, with the endings after them that have a fixed word.
data Head {
  parts: [Part],
  beginnings: [Number],
  endings: Map<Number, Ending> = Map(),
  crowded: Set<Number> = Set(),  // the endings before which its last variable hid a word and more
}

// Returns those that have endings with different fixed words.
fn heads_of(learned: [CutTemplate]) -> List<Head> {
  proved require are_all_comparable(learned)
  claim are_heads_of(result, learned)

  var heads = Map<Number, Head>()
  for done, template in learned {
    invariant every number, each in heads { is_head(number, each, learned) }
    invariant every earlier in learned[..done] {
      every cut in 0..=earlier.parts.size { is_filed(earlier, cut, heads) }
    }

    for at, ending in template.endings {
      invariant every number, each in heads { is_head(number, each, learned) }
      invariant every earlier in learned[..done] {
        every cut in 0..=earlier.parts.size { is_filed(earlier, cut, heads) }
      }

      invariant every cut in 0..at { is_filed(template, cut, heads) }

      if not (ending.has_fixed_word() and ends_like_a_phrase(template.parts[..at])) { continue }
      empty = Head { parts: template.parts[..at], beginnings: template.beginnings[..at + 1] }
      edit head = heads.get_or_insert(template.beginnings[at], empty)
      head.endings[ending.number] = ending
      if template.crowded.has(at) { head.crowded.add(ending.number) }
    }
  }

  forking = heads.values().filter(head => has_two_wordings(head.endings.values()))
  proof forks_are_kept(forking, heads, learned)
  forking
}

// Returns the earlier heads that have an ending in common with the one `at`, which it then lists.
fn partners_of(
  edit earlier_by_ending: Map<Number, List<Size>>,
  heads: [Head],
  at: Size,
) -> Set<Size> {
  proved require at < heads.size and are_listed(earlier_by_ending, heads[..at])
  claim are_listed(earlier_by_ending, heads[..at + 1])
  claim every partner in result { partner <= at }
  claim every partner in 0..at {
    every ending, _ in heads[at].endings {
      if heads[partner].endings.has(ending) { result.has(partner) }
    }
  }

  var partners = Set<Size>()
  endings = heads[at].endings
  for ending, _ in endings {
    invariant every _, listed in earlier_by_ending {
      every each in listed { each <= at }
    }

    invariant every number: Number, each: Size {
      if is_listed(each, number, old earlier_by_ending) {
        is_listed(each, number, earlier_by_ending)
      }
    }

    invariant every number, _ in endings {
      _rest.has(number)
        or (is_listed(at, number, earlier_by_ending) and every each: Size {
          if is_listed(each, number, old earlier_by_ending) { partners.has(each) }
        })
    }

    edit earlier = earlier_by_ending.get_or_insert(ending, [])
    partners.extend(earlier)
    earlier.push(at)
  }

  partners
}

// Where two variables meet they become one, so the `*` in `* talking` may be a caller and then the
// timer of `amina * talking`. Between `call *` and `call` itself, that has to have been seen, or a
// single variable would count both as the end of one phrase and as the ending of the other.
fn Head.endings_shared_with(self, other: Head) -> List<Ending> {
  claim every _, ending in @endings {
    if other.endings.has(ending.number) { result.has(ending) }
  }

  is_within_other = other.beginnings.get(@parts.size) == @beginnings[@parts.size]
  @endings.values().filter(ending => {
    if other.endings.has(ending.number) { return true }
    rest = ending.past_variable else return false
    if is_within_other { return other.crowded.has(rest) }
    other.parts.last() is some(:variable) and other.endings.has(rest)
  })
}

// Returns the size of the longest beginning that leaves a phrase of each head.
fn phrase_start(one: Head, other: Head) -> Int? {
  claim every start: Size {
    if part_at(one, other, start) { result == start }
  }

  cuts_in_both = min(one.parts.size, other.parts.size)
  same = cuts_in_both.partition_point(at => one.beginnings[at] == other.beginnings[at])
  for start in reverse 0..same {
    if is_phrase(one.parts[start..]) and is_phrase(other.parts[start..]) { return start }
  }

  none
}

// Whether both would still be phrases if their endings took some last parts that they share.
fn can_end_sooner(first: [Part], second: [Part]) -> Bool {
  for taken in 1..min(first.size, second.size) {
    if first[first.size - taken] != second[second.size - taken] { return false }
    if is_phrase(first[..first.size - taken]) and is_phrase(second[..second.size - taken]) {
      return true
    }
  }

  false
}

fn end_in_same_words(first: [Part], second: [Part]) -> Bool {
  first[first.size - 1] == second[second.size - 1]
    and templates.words_in(first) == templates.words_in(second)
}

// As `amina` and `amina yusuf` do.
fn overlap(first: [Part], second: [Part]) -> Bool {
  first[0] == second[0] or first[first.size - 1] == second[second.size - 1]
}

// A phrase may have any marks inside it, as in `otieno, mary`, but only brackets at its ends.
// Otherwise `advice:` and `advice: amina` would be two phrases.
fn is_phrase(parts: [Part]) -> Bool {
  claim result == reads_as_phrase(parts)

  parts.first() is some(:word(_) | :variable | :mark('(' | '[' | '{' | '<'))
    and ends_like_a_phrase(parts)
    and parts.any(part => part is not :mark(_))
}

fn ends_like_a_phrase(parts: [Part]) -> Bool {
  parts.last() is some(:word(_) | :variable | :mark(')' | ']' | '}' | '>'))
}
