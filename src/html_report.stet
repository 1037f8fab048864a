// The report as one HTML file, which has no scripts and loads nothing. It's for passing on, so it
// gives a template only for a pinned state: learning can't always tell a name from a fixed word.
import markup
import ./diagram
import ./states { State }
import ./summary { Row, Summary }
import ./templates { Template }
import ./wording { Table }

const style: Html = embed "report.html"
const not_pinned = Template { parts: [:word("(not pinned)")] }

pub fn of(summary: Summary, started: Moment) -> Html {
  render(without_learned_templates(summary), started)
}

fn without_learned_templates(summary: Summary) -> Summary {
  // Each state keeps its number and its figures, and a pinned one keeps its template.
  claim differ_only_in_learned_templates(summary, result)
  claim every row in result.rows {
    row.state.pin is not none or row.state.template == not_pinned
  }

  rows = summary.rows.map(row => if row.state.pin is none {
    Row { ..row, state: State { template: not_pinned, pin: none } }
  } else {
    row
  })

  Summary { ..summary, rows }
}

fn render(summary: Summary, started: Moment) -> Html {
  var overview = wording.overview(summary, started)
  if summary.rows.any(row => row.state.pin is none) {
    overview.push("Pinning a state with --pin names it here, where learned templates are left out.")
  }

  """
    <!doctype html>
    <html lang="en">
    <meta charset="utf-8">
    <title>Workers' states</title>
    {style}
    <h1>Workers' states</h1>
    {notes(overview)}
    <h2>Unusually long stays</h2>
    {table_html(wording.long_stays(summary))}
    <h2>Transitions</h2>
    {diagram.of(summary)}
    <h2>States</h2>
    {table_html(wording.states(summary))}
    </html>

    """
}

// Nothing on the page comes from a learned template, not even the width of a box.
pub proof fn learned_templates_leave_no_trace(one: Summary, other: Summary, started: Moment) {
  require differ_only_in_learned_templates(one, other)
  claim if of(one, started) returns first and of(other, started) returns second {
    first.text() == second.text()
  }

  prove identical(without_learned_templates(one), without_learned_templates(other))
}

spec fn differ_only_in_learned_templates(one: Summary, other: Summary) -> Bool {
  other == Summary { ..one, rows: other.rows }
    and other.rows.size == one.rows.size
    and every at, row in one.rows {
      twin = other.rows[at]
      if row.state.pin is none {
        twin == Row { ..row, state: State { ..row.state, template: twin.state.template } }
      } else {
        twin == row
      }
    }
}

fn table_html(table: Table) -> Html {
  if table.rows.is_empty() { return "{notes(table.notes)}" }

  var header = List<Html>(), rows = List<Html>()
  for (name, align) in table.columns { header.push("<th class='{align.name}'>{name}</th>") }
  for row in table.rows {
    var cells = List<Html>()
    for at, cell in row {
      cells.push("<td class='{table.columns[at].1.name}'>{cell}</td>")
    }

    rows.push("<tr>{cells}</tr>\n")
  }

  "<table><tr>{header}</tr>\n{rows}</table>\n{notes(table.notes)}"
}

fn notes(lines: [Text]) -> List<Html> {
  var paragraphs = List<Html>()
  for line in lines { paragraphs.push("<p class='note'>{line}</p>") }
  paragraphs
}
