// Finds the phrases that stand in for each other, as the callers do in `amina ringing`,
// `amina talking`, `joseph ringing` and `joseph talking`.
//
// Where two different phrases follow the same beginning, and each is seen before the same two
// endings, both are variable. So is any other phrase between that beginning and one of those
// endings. Beginnings and endings are compared as templates, and phrases are as short as can be.
import ./cuts { CutTemplate, Ending, Number }
import ./templates { Part, Template }

// Returns the words that are still fixed when the rule finds no more.
pub fn still_fixed(shapes: [Template], take fixed: Set<Text>) -> Set<Text> {
  claim every word in result { (old fixed).has(word) }

  // Hiding a word makes more beginnings and endings the same, which may expose another.
  loop {
    learned = cuts.of(shapes, fixed)

    // Phrases that overlap come last, as hiding the others may leave no difference between them.
    var hidden = variable_words(learned, may_overlap: false)
    if hidden.is_empty() { hidden = variable_words(learned, may_overlap: true) }
    if hidden.is_empty() { return fixed }
    fixed.remove_all(hidden)
  }
}

// The endings before which any phrase is variable, after one beginning.
data Slot { endings: Set<Number> = Set(), sizes: Set<Size> = Set() }

fn Slot.add(edit self, endings: [Ending]) {
  @endings.extend(endings.map(ending => ending.number))
  @sizes.extend(endings.map(ending => ending.size))
}

// Returns the shortest phrase from `start` up to one of the endings.
fn Slot.phrase_in(self, template: CutTemplate, start: Size) -> [Part]? {
  ends = @sizes.map(size => template.parts.size - size).filter(end => {
    start < end
      and @endings.has(template.endings[end].number)
      and is_phrase(template.parts[start..end])
  })

  template.parts[start..(try ends.min())]
}

// Returns the fixed words in the phrases that the rule makes variable.
fn variable_words(learned: [CutTemplate], may_overlap: Bool) -> Set<Text> {
  var words = Set<Text>(), slots = slots_of_variables(learned)
  for_each_pair(heads_of(learned), (one, other) => {
    start = phrase_start(one, other) else return
    (first, second) = (one.parts[start..], other.parts[start..])
    if can_end_sooner(first, second) or (overlap(first, second) and not may_overlap) { return }

    // Of `* farmdb` and `* (*) farmdb`, the phrases that differ are `*` and `* (*)`.
    if one.parts.get(start - 1) is some(:variable) and end_in_same_words(first, second) { return }

    shared = one.endings_shared_with(other) + other.endings_shared_with(one)
    if not has_two_wordings(shared) { return }
    words.extend(templates.words_in(first) + templates.words_in(second))
    slots.get_or_insert(one.beginnings[start], Slot {}).add(shared)
  })

  for template in learned {
    for start, beginning in template.beginnings {
      slot = slots.get(beginning) else continue
      if slot.phrase_in(template, start) is some(phrase) {
        words.extend(templates.words_in(phrase))
      }
    }
  }

  words
}

// Returns the slots of phrases that are hidden already, by their beginnings. Two of those are one
// `*` in the templates, so this looks behind it.
fn slots_of_variables(learned: [CutTemplate]) -> Map<Number, Slot> {
  var endings_by_value = Map<(Number, List<Text>), List<Ending>>()
  for template in learned {
    for (at, value) in template.values {
      ending = template.endings[at + 1]
      if not ending.has_fixed_word() { continue }
      endings_by_value.get_or_insert((template.beginnings[at], value), []).push(ending)
    }
  }

  // For each beginning, how many values were seen before just these endings. A shape doesn't tell
  // numbers or capitalized names apart, so a value with no words counts as two.
  var counts = Map<Number, Map<List<Ending>, Int>>()
  for (beginning, value), endings in endings_by_value {
    if not has_two_wordings(endings) { continue }
    edit count = counts.get_or_insert(beginning, Map()).get_or_insert(endings, 0)
    count += if value.is_empty() { 2 } else { 1 }
  }

  var slots = Map<Number, Slot>()
  for beginning, by_endings in counts {
    for endings, count in by_endings {
      own = Set.of(endings)
      for others, _ in by_endings {
        if count == 1 and others == endings { continue }
        shared = others.filter(ending => own.has(ending))
        if has_two_wordings(shared) { slots.get_or_insert(beginning, Slot {}).add(shared) }
      }
    }
  }

  slots
}

fn has_two_wordings(endings: [Ending]) -> Bool {
  endings.any(ending => ending.wording != endings[0].wording)
}

// A beginning and a phrase together, with the endings after them that have a fixed word.
data Head {
  parts: [Part],
  beginnings: [Number],
  endings: Map<Number, Ending> = Map(),
  crowded: Set<Number> = Set(),  // the endings before which its last variable hid a word and more
}

// Returns those that have endings with different fixed words.
fn heads_of(learned: [CutTemplate]) -> List<Head> {
  var heads = Map<Number, Head>()
  for template in learned {
    for at, ending in template.endings {
      if not (ending.has_fixed_word() and ends_like_a_phrase(template.parts[..at])) { continue }
      empty = Head { parts: template.parts[..at], beginnings: template.beginnings[..at + 1] }
      edit head = heads.get_or_insert(template.beginnings[at], empty)
      head.endings[ending.number] = ending
      if template.crowded.has(at) { head.crowded.add(ending.number) }
    }
  }

  heads.values().filter(head => has_two_wordings(head.endings.values()))
}

// Visits each two heads that have an ending in common.
fn for_each_pair(heads: [Head], visit: fn(Head, Head)) {
  var earlier_by_ending = Map<Number, List<Size>>()
  for at, head in heads {
    var partners = Set<Size>()
    for ending, _ in head.endings {
      edit earlier = earlier_by_ending.get_or_insert(ending, [])
      partners.extend(earlier)
      earlier.push(at)
    }

    for partner in partners { visit(heads[partner], head) }
  }
}

// Where two variables meet they become one, so the `*` in `* talking` may be a caller and then the
// timer of `amina * talking`. Between `call *` and `call` itself, that has to have been seen, or a
// single variable would count both as the end of one phrase and as the ending of the other.
fn Head.endings_shared_with(self, other: Head) -> List<Ending> {
  is_within_other = other.beginnings.get(@parts.size) == @beginnings[@parts.size]
  @endings.values().filter(ending => {
    if other.endings.has(ending.number) { return true }
    rest = ending.past_variable else return false
    if is_within_other { return other.crowded.has(rest) }
    other.parts.last() is some(:variable) and other.endings.has(rest)
  })
}

// Returns the size of the longest beginning that leaves a phrase of each head.
fn phrase_start(one: Head, other: Head) -> Int? {
  cuts_in_both = min(one.parts.size, other.parts.size)
  same = cuts_in_both.partition_point(at => one.beginnings[at] == other.beginnings[at])
  for start in reverse 0..same {
    if is_phrase(one.parts[start..]) and is_phrase(other.parts[start..]) { return start }
  }

  none
}

// Whether both would still be phrases if their endings took some last parts that they share.
fn can_end_sooner(first: [Part], second: [Part]) -> Bool {
  for taken in 1..min(first.size, second.size) {
    if first[first.size - taken] != second[second.size - taken] { return false }
    if is_phrase(first[..first.size - taken]) and is_phrase(second[..second.size - taken]) {
      return true
    }
  }

  false
}

fn end_in_same_words(first: [Part], second: [Part]) -> Bool {
  first[first.size - 1] == second[second.size - 1]
    and templates.words_in(first) == templates.words_in(second)
}

// As `amina` and `amina yusuf` do.
fn overlap(first: [Part], second: [Part]) -> Bool {
  first[0] == second[0] or first[first.size - 1] == second[second.size - 1]
}

// A phrase may have any marks inside it, as in `otieno, mary`, but only brackets at its ends.
// Otherwise `advice:` and `advice: amina` would be two phrases.
fn is_phrase(parts: [Part]) -> Bool {
  parts.first() is some(:word(_) | :variable | :mark('(' | '[' | '{' | '<'))
    and ends_like_a_phrase(parts)
    and parts.any(part => part is not :mark(_))
}

fn ends_like_a_phrase(parts: [Part]) -> Bool {
  parts.last() is some(:word(_) | :variable | :mark(')' | ']' | '}' | '>'))
}
