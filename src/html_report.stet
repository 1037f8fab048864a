// The report as one HTML file, which has no scripts and loads nothing.
import markup
import ./diagram
import ./states { State }
import ./summary { Row, Summary }
import ./wording { Table }

const style: Html = embed "report.html"

pub fn of(summary: Summary, started: Moment) -> Html {
  """
    <!doctype html>
    <html lang="en">
    <meta charset="utf-8">
    <title>Workers' states</title>
    {style}
    <h1>Workers' states</h1>
    {notes(wording.overview(summary, started))}
    <h2>Unusually long stays</h2>
    {table_html(wording.long_stays(summary))}
    <h2>Transitions</h2>
    {diagram.of(summary)}
    <h2>States</h2>
    {table_html(wording.states(summary))}
    </html>

    """
}

// Nothing on the page comes from a learned template, not even the width of a box.
pub proof fn learned_templates_leave_no_trace(one: Summary, other: Summary, started: Moment) {
  require other == Summary { ..one, rows: other.rows } and other.rows.size == one.rows.size
  require every at, row in one.rows { differ_only_if_learned(row, other.rows[at]) }
  claim of(one, started).text() == of(other, started).text()
}

spec fn differ_only_if_learned(one: Row, other: Row) -> Bool {
  if one.state.pin is not none { return other == one }
  other == Row { ..one, state: State { template: other.state.template, pin: none } }
}

fn table_html(table: Table) -> Html {
  if table.rows.is_empty() { return "{notes(table.notes)}" }

  var header = List<Html>(), rows = List<Html>()
  for (name, align) in table.columns { header.push("<th class='{align.name}'>{name}</th>") }
  for row in table.rows {
    var cells = List<Html>()
    for at, cell in row {
      cells.push("<td class='{table.columns[at].1.name}'>{cell}</td>")
    }

    rows.push("<tr>{cells}</tr>\n")
  }

  "<table><tr>{header}</tr>\n{rows}</table>\n{notes(table.notes)}"
}

fn notes(lines: [Text]) -> List<Html> {
  var paragraphs = List<Html>()
  for line in lines { paragraphs.push("<p class='note'>{line}</p>") }
  paragraphs
}
