// The states file that --draft writes, for the operator to edit.
import time
import ./pins
import ./states_file { StatesFile }
import ./summary { Row, Summary }
import ./templates { Template }
import ./waits

// Returns the states file that was read, followed by a line for each of the other states.
pub fn of(summary: Summary, states: [u8]) -> List<u8> {
  claim result.starts_with(states)
  claim loads(result)

  // A tie goes to the earlier line, so the pins come first, and in the order that they were given.
  var rows = summary.rows.filter(row => row.entry is none)
  rows.sort_by(row => row.state.pin else Int.max_value())

  var contents = copy states
  for row in rows {
    if contents.last() is some(last) and last != '\n' { contents.push('\n') }
    contents.extend("{line(row, summary.interval)}\n")
  }

  if not loads(contents) { panic("every drafted line is a new pin or a comment") }
  contents
}

fn loads(contents: [u8]) -> Bool {
  _ = StatesFile.parse(contents) catch _ { return false }
  true
}

fn line(row: Row, interval: Duration) -> Text {
  template = row.state.template
  text = "? | {limit(row, interval) else "auto"} | {template.text()}"
  if can_be_pin(template) { text } else { "# {text}" }
}

// The row's `limit` won't do, since it may be borrowed or given.
fn limit(row: Row, interval: Duration) -> Text? {
  own = try waits.own_limit(try row.waits, interval)
  time.format_duration(own.round_up(1ms))
}

// The empty title's template can't. It's printed as words, and those would pin some other title.
fn can_be_pin(template: Template) -> Bool {
  read_back = pins.parse(template.text()) catch _ { return false }
  read_back == template
}
