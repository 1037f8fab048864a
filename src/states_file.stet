// The file that --states reads. It has a line for each state: NAME | LIMIT | TEMPLATE
import time
import unicode
import ./pins { PinError }
import ./templates { Template }
import ./waits { Setting }

const max_name_chars = 40
const byte_order_mark = "\u{feff}"

// What a line says besides its template. A name of `?` is none.
pub data Entry { name: Text?, limit: Setting }

pub type StatesFile {
  pub readonly contents: List<u8>,
  pub readonly entries: Map<Template, Entry> = Map(),  // in the file's order
}

pub fn StatesFile.pins(self) -> List<Template> { @entries.keys() }

pub type LineError =
  | not_utf8
  | too_few_parts
  | bad_name
  | repeated_name
  | bad_limit
  | trailing_comment
  | bad_template(PinError)

pub data WrongLine { number: Int, reason: LineError }

pub fn WrongLine.message(self) -> Text {
  complaint: Text = match @reason {
    :not_utf8 => "it isn't UTF-8"
    :too_few_parts => "expected NAME | LIMIT | TEMPLATE"
    :bad_name => "the name has to be 1 to {max_name_chars} printable characters, or ?"
    :repeated_name => "an earlier line has the same name"
    :bad_limit => "the limit has to be a duration of more than 0s, never or auto"
    :trailing_comment => "a comment needs a line of its own. For a title's #, put no space after it"
    :bad_template(reason) => "can't pin the template: {reason.message}"
  }

  "line {@number}: {complaint}"
}

pub fn StatesFile.parse(contents: [u8]) -> StatesFile {
  claim if succeeds { result.contents == contents }

  var file = StatesFile { contents }
  for at, line in (contents.strip_prefix(byte_order_mark) else contents).split('\n').list() {
    file.add_line(line) catch reason { fail WrongLine { number: at + 1, reason } }
  }

  file
}

fn StatesFile.add_line(edit self, line: [u8]) {
  if line.trim().is_empty() or line.trim().starts_with("#") { return }

  text = line.utf8() else fail LineError.not_utf8
  (name, some(rest)) = text.cut('|') else fail LineError.too_few_parts
  (limit, some(template)) = rest.cut('|') else fail LineError.too_few_parts
  entry = Entry { name: parse_name(unicode.trim(name)), limit: parse_limit(unicode.trim(limit)) }
  if entry.name is not none and @entries.any((_, earlier) => earlier.name == entry.name) {
    fail LineError.repeated_name
  }

  // A comment would become part of the template, which then fits no title.
  if template.trim_end().replace("\t", " ").contains(" # ") { fail LineError.trailing_comment }

  pin = pins.parse(template) catch reason { fail LineError.bad_template(reason) }
  if @entries.has(pin) { fail LineError.bad_template(:repeated) }
  @entries[pin] = entry
}

fn parse_name(text: Str) -> Text? {
  if text == "?" { return none }
  if not (1 <= text.char_count() <= max_name_chars)
      or not text.chars.all(c => unicode.is_printable(c)) {
    fail LineError.bad_name
  }

  text
}

fn parse_limit(text: Str) -> Setting {
  if text == "auto" { return :auto }
  if text == "never" { return :unlimited }

  length = time.parse_duration(text) else fail LineError.bad_limit
  if length <= 0s { fail LineError.bad_limit }
  :fixed(length)
}
