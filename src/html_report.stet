// The report as one HTML file, which has no scripts and loads nothing. It's for passing on, so it
// gives a template only for a --pin: learning can't always tell a caller's name from a fixed word,
// and a template in the states file may have been drafted from what was learned.
import markup
import ./diagram
import ./states { State }
import ./summary { Row, Summary }
import ./templates { Template }
import ./wording { Label, Table }

const style: Html = embed "report.html"
const not_named = "(not named)"

// The templates are wiped first, so one can reach the page only in its state's label.
pub fn of(summary: Summary, started: Moment) -> Html {
  render(without_templates(summary), summary.rows.map(row => label(row)), started)
}

fn label(row: Row) -> Label {
  // A state from the file has just its name, and only one from --pin has its template.
  claim if row.entry is some(entry) {
    result.name == (entry.name else not_named) and result.caption is none
  } else {
    result.name is none
      and result.caption
        == if row.state.pin is none {
          some("(not pinned)")
        } else {
          wording.full_label(row).caption
        }
  }

  if row.entry is some(entry) {
    return Label { name: entry.name else not_named, caption: none }
  }

  if row.state.pin is none { return Label { name: none, caption: "(not pinned)" } }
  wording.full_label(row)
}

fn without_templates(summary: Summary) -> Summary {
  // Each state keeps its number and its figures.
  claim result == Summary { ..summary, rows: result.rows } and result.rows.size == summary.rows.size
  claim every at, row in summary.rows {
    result.rows[at] == Row { ..row, state: State { ..row.state, template: Template { parts: [] } } }
  }

  rows = summary.rows.map(row => Row {
    ..row,
    state: State { ..row.state, template: Template { parts: [] } },
  })

  Summary { ..summary, rows }
}

fn render(summary: Summary, labels: [Label], started: Moment) -> Html {
  var overview = wording.overview(summary, started)
  if summary.rows.any(row => summary.shows(row) and needs_a_label(row)) {
    overview.push(
      "Pinning a state with --pin, or naming it in a --states file, labels it here. Other templates are left out."
    )
  }

  """
    <!doctype html>
    <html lang="en">
    <meta charset="utf-8">
    <title>Workers' states</title>
    {style}
    <h1>Workers' states</h1>
    {notes(overview)}
    <h2>Unusually long stays</h2>
    {table_html(wording.long_stays(summary, labels))}
    <h2>Transitions</h2>
    {diagram.of(summary, labels)}
    <h2>States</h2>
    {table_html(wording.states(summary, labels))}
    </html>

    """
}

// Whether the page has none of the operator's words for this state.
fn needs_a_label(row: Row) -> Bool {
  entry = row.entry else return row.state.pin is none
  name = entry.name else return true
  name == not_named  // A reader couldn't tell this name from none.
}

// Nothing on the page comes from a learned template or from one in the states file, not even the
// width of a box.
pub proof fn private_templates_leave_no_trace(one: Summary, other: Summary, started: Moment) {
  require differ_only_in_private_templates(one, other)
  claim if of(one, started) returns first and of(other, started) returns second {
    first.text() == second.text()
  }

  prove identical(without_templates(one), without_templates(other))
  prove identical(one.rows.map(row => label(row)), other.rows.map(row => label(row)))
}

spec fn differ_only_in_private_templates(one: Summary, other: Summary) -> Bool {
  other == Summary { ..one, rows: other.rows }
    and other.rows.size == one.rows.size
    and every at, row in one.rows {
      twin = other.rows[at]
      if row.state.pin is none or row.entry is not none {
        twin == Row { ..row, state: State { ..row.state, template: twin.state.template } }
      } else {
        twin == row
      }
    }
}

fn table_html(table: Table) -> Html {
  if table.rows.is_empty() { return "{notes(table.notes)}" }

  var header = List<Html>(), rows = List<Html>()
  for (name, align) in table.columns { header.push("<th class='{align.name}'>{name}</th>") }
  for row in table.rows {
    var cells = List<Html>()
    for at, cell in row {
      cells.push("<td class='{table.columns[at].1.name}'>{cell}</td>")
    }

    rows.push("<tr>{cells}</tr>\n")
  }

  "<table><tr>{header}</tr>\n{rows}</table>\n{notes(table.notes)}"
}

fn notes(lines: [Text]) -> List<Html> {
  var paragraphs = List<Html>()
  for line in lines { paragraphs.push("<p class='note'>{line}</p>") }
  paragraphs
}
