// The report as one HTML file, which has no scripts and loads nothing. It's for passing on, so it
// gives a template only for a --pin: learning can't always tell a caller's name from a fixed word,
// and a template in the states file may have been drafted from what was learned.
import markup
import ./diagram
import ./states { State }
import ./states_file { Entry }
import ./summary { Row, Summary }
import ./templates { Template }
import ./wording { Table }

const style: Html = embed "report.html"
const not_pinned = Template { parts: [:word("(not pinned)")] }
const not_named = "(not named)"
const blank = Template { parts: [:word("")] }

pub fn of(summary: Summary, started: Moment) -> Html {
  render(without_private_templates(summary), started)
}

fn without_private_templates(summary: Summary) -> Summary {
  // Each state keeps its number, its name and its figures, and one from --pin keeps its template.
  claim result == Summary { ..summary, rows: result.rows } and result.rows.size == summary.rows.size
  claim every at, row in summary.rows {
    shown = result.rows[at]
    shown == Row { ..row, state: shown.state, entry: shown.entry }
      and if row.entry is some(entry) {
        shown.state.template == blank
          and shown.entry == Entry { ..entry, name: entry.name else not_named }
      } else {
        shown.entry is none
          and shown.state
            == if row.state.pin is none {
              State { ..row.state, template: not_pinned }
            } else {
              row.state
            }
      }
  }

  Summary { ..summary, rows: summary.rows.map(row => without_private_template(row)) }
}

fn without_private_template(row: Row) -> Row {
  if row.entry is some(entry) {
    Row {
      ..row,
      state: State { template: blank, pin: none },
      entry: Entry { ..entry, name: entry.name else not_named },
    }
  } else if row.state.pin is none {
    Row { ..row, state: State { template: not_pinned, pin: none } }
  } else {
    row
  }
}

fn render(summary: Summary, started: Moment) -> Html {
  var overview = wording.overview(summary, started)
  if summary.rows.any(row => summary.shows(row) and is_unlabeled(row)) {
    overview.push(
      "Pinning a state with --pin, or naming it in a --states file, labels it here. Other templates are left out."
    )
  }

  """
    <!doctype html>
    <html lang="en">
    <meta charset="utf-8">
    <title>Workers' states</title>
    {style}
    <h1>Workers' states</h1>
    {notes(overview)}
    <h2>Unusually long stays</h2>
    {table_html(wording.long_stays(summary))}
    <h2>Transitions</h2>
    {diagram.of(summary)}
    <h2>States</h2>
    {table_html(wording.states(summary))}
    </html>

    """
}

fn is_unlabeled(row: Row) -> Bool {
  row.state.template == not_pinned or row.entry?.name == not_named
}

// Nothing on the page comes from a learned template or from one in the states file, not even the
// width of a box.
pub proof fn private_templates_leave_no_trace(one: Summary, other: Summary, started: Moment) {
  require differ_only_in_private_templates(one, other)
  claim if of(one, started) returns first and of(other, started) returns second {
    first.text() == second.text()
  }

  prove identical(without_private_templates(one), without_private_templates(other))
}

spec fn differ_only_in_private_templates(one: Summary, other: Summary) -> Bool {
  other == Summary { ..one, rows: other.rows }
    and other.rows.size == one.rows.size
    and every at, row in one.rows {
      twin = other.rows[at]
      if row.state.pin is none or row.entry is not none {
        twin == Row { ..row, state: State { ..row.state, template: twin.state.template } }
      } else {
        twin == row
      }
    }
}

fn table_html(table: Table) -> Html {
  if table.rows.is_empty() { return "{notes(table.notes)}" }

  // The templates' column is blank if every state is from the states file.
  is_shown = List.filled_by(table.columns.size, at => table.rows.any(row => not row[at].is_empty()))
  var header = List<Html>(), rows = List<Html>()
  for at, (name, align) in table.columns {
    if is_shown[at] { header.push("<th class='{align.name}'>{name}</th>") }
  }

  for row in table.rows {
    var cells = List<Html>()
    for at, cell in row {
      if is_shown[at] {
        cells.push("<td class='{table.columns[at].1.name}'>{cell}</td>")
      }
    }

    rows.push("<tr>{cells}</tr>\n")
  }

  "<table><tr>{header}</tr>\n{rows}</table>\n{notes(table.notes)}"
}

fn notes(lines: [Text]) -> List<Html> {
  var paragraphs = List<Html>()
  for line in lines { paragraphs.push("<p class='note'>{line}</p>") }
  paragraphs
}
