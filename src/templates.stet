// Titles as lists of words and marks, and templates, in which variables stand for some of those.
import unicode

// Spaces only separate parts, so a padded counter doesn't give a title a different template.
pub type Part = word(Text) | mark(u8) | variable

pub data Template { parts: List<Part> }

const marks = ascii_set(":;,=|#()[]\{}<>")
const marks_before_a_phrase = ascii_set(":;|[]")
const marks_with_no_space_before = ascii_set(":;,=)]}>")
const marks_with_no_space_after = ascii_set("=#([\{<")

// Splits a title into words and marks. NULs separate words too, as they do in a command line.
pub fn split(title: [u8]) -> List<Part> {
  var parts = List<Part>(), start = 0
  for at, byte in title {
    if not (byte == 0 or byte.is_space() or marks.has(byte)) { continue }
    if start < at { parts.push(:word(title[start..at].utf8_lossy())) }
    if marks.has(byte) { parts.push(:mark(byte)) }
    start = at + 1
  }

  if start < title.size { parts.push(:word(title[start..].utf8_lossy())) }
  parts
}

pub spec fn quotes_in(part: Part) -> Int {
  if part is :word(word) { word.bytes.count_of('"') } else { 0 }
}

// A part is quoted if it touches a `"`, or comes after an odd number of them.
pub spec fn is_quoted(parts: [Part], at: Int) -> Bool {
  0 <= at < parts.size
    and (quotes_in(parts[at]) > 0 or parts[..at].sum(part => quotes_in(part)) % 2 == 1)
}

// Makes a variable of every part from a `"` to the next one, or to the end if there's none.
pub fn mask_quotes(parts: [Part]) -> List<Part> {
  claim result.size == parts.size
  claim every at, part in parts {
    if is_quoted(parts, at) { result[at] is :variable } else { result[at] == part }
  }

  var masked = List<Part>(), is_in_quotes = false
  for at, part in parts {
    invariant is_in_quotes == (parts[..at].sum(earlier => quotes_in(earlier)) % 2 == 1)

    quotes = if part is :word(word) { word.count("\"") } else { 0 }
    masked.push(if is_in_quotes or quotes > 0 { :variable } else { part })
    if quotes % 2 == 1 { is_in_quotes = not is_in_quotes }
  }

  masked
}

// Numbers, addresses and quoted text are data wherever they stand. So is whatever can't be printed.
pub fn looks_like_data(word: Str) -> Bool {
  claim if word.chars.any(c => c is '0'..='9' | '@' | '"') { result }

  word.chars.any(c => {
    unicode.is_digit(c) or c is '@' | '"' | '*' | '\u{fffd}' or c.is_unsafe_to_print()
  })
}

// A capital says nothing about a word that begins a phrase. Anywhere else it suggests a name.
pub fn looks_like_name(word: Str, previous: Part?) -> Bool {
  claim if word.chars.any(c => c is 'A'..='Z') and word.chars.any(c => c is 'a'..='z') {
    result == (previous is some(before) and before is not :mark(':' | ';' | '|' | '[' | ']'))
  }

  if previous is none { return false }
  if previous is some(:mark(mark)) and marks_before_a_phrase.has(mark) { return false }
  word.chars.any(c => unicode.is_upper(c)) and word.chars.any(c => unicode.is_lower(c))
}

// Replaces each word that isn't fixed by a variable. Variables that are next to each other, or have
// only colons and commas between them, become one, so that `12:30` and `1,000` are like `7`.
pub fn Template.of(parts: [Part], is_fixed: fn(Str) -> Bool) -> Template {
  // A template has no words but fixed ones, and makes up no word or mark.
  claim every part in result.parts {
    if part is :word(word) { is_fixed(word) }
  }

  claim every part in result.parts { part is :variable or parts.has(part) }

  // It depends on where the other words stood, and not on what they were.
  claim result.parts == joined(parts.map(part => if part is :word(word) and not is_fixed(word) {
    Part.variable
  } else {
    part
  }))

  var kept = List<Part>()
  for done, part in parts {
    invariant kept
      == joined(parts[..done].map(each => if each is :word(word) and not is_fixed(word) {
        Part.variable
      } else {
        each
      }))

    if part is :mark(_) or (part is :word(word) and is_fixed(word)) {
      kept.push(part)
    } else if variable_to_join(kept) is some(at) {
      kept.truncate(at + 1)
    } else {
      kept.push(:variable)
    }
  }

  Template { parts: kept }
}

// Leaves out each variable that has only colons and commas between it and an earlier one, with
// those.
pub spec fn joined(parts: [Part]) -> [Part] {
  last = parts.last() else return []
  earlier = joined(parts[..parts.size - 1])
  if last is :variable
      and earlier.find_last_where(part => part is not :mark(':' | ',')) is some(at)
      and earlier[at] is :variable {
    earlier[..at + 1]
  } else {
    earlier + [last]
  }
}

// The parts of the template that a shape has when just these words are fixed.
pub spec fn learned(shape: Template, fixed: Set<Text>) -> [Part] {
  joined(shape.parts.map(part => if part is :word(word) and not fixed.has(word) {
    Part.variable
  } else {
    part
  }))
}

// Shapes that differ only in hidden words have the same template, so it can't tell them apart.
pub proof fn hidden_words_leave_no_trace(one: Template, other: Template, fixed: Set<Text>) {
  require one.parts.size == other.parts.size
  require every at, part in one.parts {
    part == other.parts[at] or (is_hidden(part, fixed) and is_hidden(other.parts[at], fixed))
  }

  claim learned(one, fixed) == learned(other, fixed)
}

spec fn is_hidden(part: Part, fixed: Set<Text>) -> Bool {
  part is :variable or (part is :word(word) and not fixed.has(word))
}

fn variable_to_join(parts: [Part]) -> Int? {
  at = try parts.find_last_where(part => not joins_variables(part))
  if parts[at] is :variable { at } else { none }
}

pub fn joins_variables(part: Part) -> Bool { part is :mark(':' | ',') }

// Returns what each variable in the template of these parts stands for, without the marks.
pub fn hidden_runs(parts: [Part], is_fixed: fn(Str) -> Bool) -> List<List<Part>> {
  runs = parts.split_where(part => match part {
    :word(word) => is_fixed(word)
    :mark(_) => not joins_variables(part)
    :variable => false
  })

  runs.map(run => run.filter(part => part is not :mark(_))).filter(run => not run.is_empty())
}

pub fn words_in(parts: [Part]) -> List<Text> {
  parts.filter_map(part => if part is :word(word) { some(copy word) } else { none })
}

// Writes each variable as `*`. The spacing is the same for every title, so it reveals nothing.
pub fn Template.text(self) -> Text {
  // Apart from spaces, it has the template's parts and nothing else.
  claim @parts.is_empty() or unspaced(result) == @parts.flat_map(part => unspaced(spelling(part)))

  if @parts.is_empty() { return "(empty title)" }

  var text = "", wants_space = false
  for done, part in @parts {
    invariant unspaced(text) == @parts[..done].flat_map(each => unspaced(spelling(each)))

    is_attached = part is :mark(mark) and marks_with_no_space_before.has(mark)
    if wants_space and not is_attached { text.add(" ") }
    match part {
      :word(word) => text.add(word)
      :mark(mark) => text.push_char(Char(mark))
      :variable => text.add("*")
    }

    wants_space = not (part is :mark(mark) and marks_with_no_space_after.has(mark))
  }

  text
}

spec fn unspaced(text: [u8]) -> [u8] { text.filter(byte => byte != ' ') }

spec fn spelling(part: Part) -> [u8] {
  match part {
    :word(word) => word.bytes
    :mark(mark) => "{Char(mark)}".bytes
    :variable => ['*']
  }
}
