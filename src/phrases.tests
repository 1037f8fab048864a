fn shapes_of(titles: [Text]) -> List<Template> {
  titles.map(
    title => Template.of(templates.split(title), word => not templates.looks_like_data(word))
  )
}

// Every word starts out fixed, except those that begin with an x. Returns the templates.
fn after_rule(titles: [Text]) -> List<Text> {
  shapes = shapes_of(titles)
  words = shapes.flat_map(shape => templates.words_in(shape.parts))
  fixed = still_fixed(shapes, Set.of(words.filter(word => not word.starts_with("x"))))
  Set.of(shapes.map(shape => Template.of(shape.parts, word => fixed.has(word)).text())).keys()
}

fn learned(titles: Str) -> Text {
  after_rule(titles.split('/').map(title => copy title)).join("/")
}

test "it takes two phrases, each before the same two endings" {
  expect learned("db read/db write/sms read/sms write") == "* read/* write"
  for titles in [
    "db read/db write/sms read/mail write",
    "db read/db write/sms read/sms send",
    "a: db read/a: db write/b: sms read/b: sms send",
  ] {
    expect learned(titles) == titles
  }
}

test "the endings each have a fixed word, and differ in their fixed words" {
  expect learned("db/db read/sms/sms read") == "db/db read/sms/sms read"
  expect learned("db (1)/db read/sms (1)/sms read") == "db (*)/db read/sms (*)/sms read"
  expect learned("db id=1/db id 1/sms id=1/sms id 1") == "db id=*/db id */sms id=*/sms id *"
}

test "the phrases are as short as they can be" {
  expect learned("to al db in/to al db out/to bo db in/to bo db out") == "to * db in/to * db out"
  expect learned("al 1 db in/al 1 db out/bo 2 db in/bo 2 db out") == "* db in/* db out"
  expect learned("al db in/al db out/bo (y) db in/bo (y) db out")
    == "* db in/* db out/* (*) db in/* (*) db out"
  expect learned("w: in/w: out/w: al in/w: al out") == "w: in/w: out/w: al in/w: al out"
}

test "one phrase may begin or end the other" {
  expect learned("w: al in/w: al out/w: al bo in/w: al bo out") == "w: * in/w: * out"
  expect learned("w: bo in/w: bo out/w: al bo in/w: al bo out") == "w: * in/w: * out"
  expect learned("w al in/w al out/w bo al in/w bo al out/w cy in/w cy out") == "w * in/w * out"
}

test "any other phrase between that beginning and one of those endings is variable" {
  callers = "w: al in/w: al out/w: bo in/w: bo out"
  expect learned("{callers}/w: cy di in/v: ed in/w: fi gone")
    == "w: * in/w: * out/v: ed in/w: fi gone"
  expect learned("{callers}/w: al not in/w: bo not in") == "w: * in/w: * out/w: * not in"
}

test "the two phrases may be hidden already" {
  expect learned("xa in/xa out/xb in/xb out/cy in") == "* in/* out"
  expect learned("17 in/17 out/18 in/18 out/cy in") == "* in/* out"

  // But one odd title, or one rare caller, doesn't make its neighbors variable.
  expect learned("xa in/xa out/cy in") == "* in/* out/cy in"
  expect learned("xa in/xb in/xc out/xd out/cy in") == "* in/* out/cy in"
}

test "a hidden phrase is found when it has run together with a number" {
  expect learned("al in/al 3s out/xb in/xb 3s out") == "* in/* out"
  expect learned("al in/al, 3s out/xb in/xb, 3s out") == "* in/* out"
  expect learned("al in/al 3s out/al xb in/al xb 3s out") == "* in/* out"
  expect learned("w in/w 3 in/w 3 out") == "w in/w * in/w * out"
}

test "a phrase that's hidden may expose another" {
  expect learned("al in/al out/bo in/bo out/al: cy on/al: cy off/bo: di on/bo: di off")
    == "* in/* out/* on/* off"
  expect learned("al in/al out/bo in/bo out/v: cy to al/v: cy by al/v: di to bo/v: di by bo")
    == "* in/* out/v: * to */v: * by *"
}

type Word = a | b | c | d | e | f
type Words = List<Word> where it.size <= 2

// Tries every way to cut every two titles, which have only words and stars. Returns the shortest
// pairs of phrases that are seen before the same two endings.
fn pairs_slowly(titles: [Text]) -> List<(List<Text>, List<Text>)> {
  var seen = Map<(List<Text>, List<Text>), Set<List<Text>>>()
  for title in titles {
    words = title.words().map(word => copy word)
    for start in 0..words.size {
      for end in start + 1..words.size {
        seen.get_or_insert((copy words[..start], copy words[start..end]), Set()).add(words[end..])
      }
    }
  }

  var pairs = List<(List<Text>, List<Text>)>()
  for (beginning, one), endings in seen {
    for (other_beginning, other), other_endings in seen {
      if beginning != other_beginning or one == other { continue }
      if one.size > 1 and other.size > 1 and have_an_end_in_common(one, other) { continue }
      wordings =
        endings.intersection(other_endings).map(ending => ending.filter(word => word != "*"))
      if Set.of(wordings).count(wording => not wording.is_empty()) >= 2 { pairs.push((one, other)) }
    }
  }

  pairs
}

fn have_an_end_in_common(one: [Text], other: [Text]) -> Bool {
  one.first() == other.first() or one.last() == other.last()
}

test "the rule agrees with a slow search" (
  beginnings: [Words; 2],
  middles: [Words; 3],
  endings: [Words; 3],
  is_seen: [Bool; 18],
) {
  var titles = List<Text>()
  for at in 0..18 {
    words = beginnings[at / 9] + middles[at / 3 % 3] + endings[at % 3]
    if is_seen[at] and not words.is_empty() { titles.push(words.map(word => word.name).join(" ")) }
  }

  (pairs, shown) = (pairs_slowly(titles), after_rule(titles))
  if pairs.is_empty() { expect shown == Set.of(titles).keys() }
  for (one, other) in pairs {
    if have_an_end_in_common(one, other) { continue }
    expect (one + other).all(word => not shown.any(template => template.contains(word)))
  }

  expect pairs_slowly(shown).is_empty()
}

type Wording = Int where 1 <= it <= 3
type Values = List<[Bool; 5]> where it.size <= 6

test "a slot has the endings that trying every two hidden values finds" (
  wordings: [Wording; 5],
  are_seen: Values,
) {
  endings = List.filled_by(5, at => {
    Ending { number: at, size: 5 - at, wording: wordings[at], past_variable: none }
  })

  values = are_seen.map(is_seen => endings.filter(ending => is_seen[ending.number]))
  var expected = Slot {}
  for at, one in values {
    for other in values[..at] {
      shared = one.filter(ending => other.has(ending))
      if Set.of(shared.map(ending => ending.wording)).size >= 2 { expected.add(shared) }
    }
  }

  expect Slot.of(values) == expected
}
