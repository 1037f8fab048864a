// These tests follow a pretend advice line from its samples to its reports.
import ./helpers { advice_line, regulars }
import ./history { History }
import ./html_report
import ./summary { Summary }
import ./text_report

// Returns the templates, sorted and without their `advice: `. No regular may be in either report.
fn states(history: History) -> List<Text> {
  found = Summary.of(history, 3)
  reports = text_report.of(found, Moment.epoch()) + html_report.of(found, Moment.epoch()).text()
  for caller in regulars {
    expect not reports.lower_ascii().contains(caller.lower_ascii())
  }

  found.rows.map(row => copy row.state.template.text().trim_prefix("advice: ")).sorted()
}

fn call_with(talking: Str) -> Text { "idle/ringing call=N/{talking}/saving call=N" }

const call_states: List<Text> = ["idle", "ringing call=*", "saving call=*", "talking to * call=*"]

test "a quoted name is one variable, even if every call is from that caller" {
  name = each("mary wanjiku otieno", "otieno, mary (kisumu east) farm")
  expect states(advice_line(call_with("talking to \"{name}\" call=N"))) == call_states
}

test "a quote that's never closed runs to the end of the title" {
  expect states(advice_line(call_with(`talking to "mary wanjiku oti`)))
    == ["idle", "ringing call=*", "saving call=*", "talking to *"]
}
