// The report for a terminal.
import unicode
import ./summary { Summary }
import ./wording { Label, Table }

pub fn of(summary: Summary, started: Moment) -> Text {
  // In both tables, each state has its own name and template.
  claim before wording.states(_, given) { are_in_full(given, summary) }
  claim before wording.long_stays(_, given) { are_in_full(given, summary) }

  labels = summary.rows.map(row => wording.full_label(row))
  """
    {wording.overview(summary, started).join("\n")}

    STATES
    {table_text(wording.states(summary, labels))}
    TRANSITIONS
    {drawing(summary, labels)}
    UNUSUALLY LONG STAYS
    {table_text(wording.long_stays(summary, labels))}
    """
}

spec fn are_in_full(labels: [Label], summary: Summary) -> Bool {
  labels.size == summary.rows.size
    and every at, row in summary.rows { labels[at] == wording.full_label(row) }
}

fn table_text(table: Table) -> Text {
  var text = ""
  if not table.rows.is_empty() {
    header = table.columns.map(((name, _)) => copy name)
    text = unicode.format_table([header] + table.rows, table.columns.map(((_, align)) => align))
  }

  for note in table.notes { text.add("{note}\n") }
  text
}

// Draws each state with a branch to every state that followed it. A branch's share is of all the
// transitions from its state, shown or not.
fn drawing(summary: Summary, labels: [Label]) -> Text {
  if summary.transitions.is_empty() { return "None were seen.\n" }

  var text = ""
  for from, moves in summary.transitions
      .sorted_by(move => move.from else -1)
      .group_by(move => move.from) {
    shown = moves.filter(move => summary.shows_transition(move))
    if shown.is_empty() { continue }

    text.add("{end_name(summary, labels, from, "(worker starts)")}\n")
    total = moves.sum(move => move.count)
    var rows = List<List<Text>>()
    for at, move in shown {
      rows.push([
        if at == shown.size - 1 { "  └─" } else { "  ├─" },
        "{move.count}",
        wording.percent(move.count, total),
        "─▶ {end_name(summary, labels, move.to, "(worker exits)")}",
      ])
    }

    text.add(unicode.format_table(rows, [:left, :right, :right]))
  }

  if text.is_empty() { "All were to or from states that were left out.\n" } else { text }
}

fn end_name(summary: Summary, labels: [Label], row: Size?, outside: Str) -> Text {
  at = row else return outside
  divider = if labels[at].name is none { " " } else { " | " }
  "{wording.state_name(at, labels[at])}{divider}{summary.rows[at].state.template.text()}"
}
