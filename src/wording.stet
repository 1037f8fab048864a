// The sentences and tables that the text report and the HTML report share.
import unicode { Align }
import ./summary { LongStay, Row, Summary }
import ./visits { Visit }
import ./waits { Source }

// A table with no rows isn't shown, but its notes are.
pub data Table { columns: List<(Text, Align)>, rows: List<List<Text>>, notes: List<Text> }

// Whether a line of the table has this text under this heading.
spec fn Table.shows(self, line: [Text], heading: Str, text: Str) -> Bool {
  line.size == @columns.size
    and any at, column in @columns { column.0 == heading and line[at] == text }
}

// What a report shows of a state besides its number and figures. The caption is what stands in the
// templates' column. Each report has its own labels, by position in the summary's rows.
pub data Label { name: Text?, caption: Text? }

// The label that hides nothing.
pub fn full_label(row: Row) -> Label {
  claim result.name == row.entry?.name
  claim result.caption
    == row.state.template.text() + if row.state.pin is none { "" } else { "  (pinned)" }

  template = row.state.template.text()
  Label {
    name: row.entry?.name,
    caption: if row.state.pin is none { template } else { "{template}  (pinned)" },
  }
}

// The state's number, and its name if it has one.
pub fn state_name(at: Int, label: Label) -> Text {
  if label.name is some(name) { "S{at + 1} {name}" } else { "S{at + 1}" }
}

// This rounds down, so that "at least" stays true.
pub fn duration(length: Duration) -> Text {
  seconds = length.seconds()
  if length < 1s { return "{length.ms()}ms" }
  if length < 1m { return "{seconds}.{length.ms() % 1000 / 100}s" }
  if length < 1h { return "{seconds / 60}m{(seconds % 60).zero_pad(2)}s" }
  "{seconds / 3600}h{(seconds / 60 % 60).zero_pad(2)}m"
}

pub fn percent(part: Int, whole: Int) -> Text {
  if whole == 0 { "-" } else { "{(F64(part) * 100.0 / F64(whole)).to_fixed(1)}%" }
}

pub fn overview(summary: Summary, started: Moment) -> List<Text> {
  // The last sentence counts just the states that are left out, and their time.
  spec missing = summary.rows.filter(row => row.is_left_out(summary.min_visits))
  claim if missing.size > 0 {
    summary.min_visits is some(least)
      and result.last()
        == left_out_note(missing.size, least, time_in(missing), time_in(summary.rows))
  }

  workers = summary.worker_count.with_noun("worker", "workers")
  samples = summary.sample_count.with_noun("sample", "samples")
  var lines: List<Text> = [
    "Watched {workers} for {duration(summary.length)} from {started}, in {samples} {summary.interval} apart.",
  ]
  if summary.gap_count > 0 {
    times = summary.gap_count.with_noun("time", "times")
    lines.push("Sampling stalled {times}. The visits that this cut count as incomplete.")
  }

  if summary.short_pauses.map(pause => pause.length()).max() is some(longest) {
    count = summary.short_pauses.size.with_noun("short pause", "short pauses")
    lines.push(
      "Sampling had {count}, and the longest was {duration(longest)}. Transitions across a pause may be wrong."
    )
  }

  // A busy machine misses a beat now and then, which isn't worth a warning.
  due = summary.length / summary.interval + 1
  if summary.sample_count * 4 < due * 3 {
    lines.push(
      "Sampling couldn't keep up: {due.with_commas()} samples were due, so times are less exact."
    )
  }

  if 0 < summary.worker_count < summary.min_workers {
    lines.push("It takes {summary.min_workers} workers to learn a word, so only pins have any.")
  }

  left_out = summary.rows.filter(row => not summary.shows(row))
  prove left_out == missing
  if summary.min_visits is some(least) and not left_out.is_empty() {
    lines.push(left_out_note(left_out.size, least, time_in(left_out), time_in(summary.rows)))
  }

  lines
}

fn left_out_note(count: Int, min_visits: Int, time: Duration, all_time: Duration) -> Text {
  which =
    "{count.with_noun("state", "states")} with fewer than {min_visits.with_noun("visit", "visits")}"
  share = if all_time == 0s {
    ""
  } else {
    ", {percent(time.micros(), all_time.micros())} of the time"
  }

  "Left out {which}: {duration(time)}{share}."
}

fn time_in(rows: [Row]) -> Duration {
  // A Duration stops at about 36,000 years.
  claim if every row in rows { row.total_time >= 0s } {
    result.micros() == min(rows.sum(row => row.total_time.micros()), 1 << 60)
  }

  var total = 0s
  for row in rows { total += row.total_time }

  total
}

pub fn states(summary: Summary, labels: [Label]) -> Table {
  require labels.size == summary.rows.size

  // Each state that's shown has a line, with its own number, label, time and waits.
  spec shown = summary.shown_positions()
  claim result.rows.size == shown.size
  claim every place, at in shown {
    (line, row, label) = (result.rows[place], summary.rows[at], labels[at])
    result.shows(line, "", state_name(at, label))
      and (label.caption is not some(caption) or result.shows(line, "template", caption))
      and result.shows(line, "time", duration(row.total_time))
      and result.shows(line, "incomplete", "{row.incomplete_count}")
      and if row.waits is some(known) {
        result.shows(line, "complete", "{known.count}")
          and result.shows(line, "median", duration(known.median))
          and result.shows(line, "p90", duration(known.p90))
          and result.shows(line, "longest", duration(known.longest))
      }
  }

  // A line's figures are the same whichever other states are left out. That includes its share and
  // its number of workers, which the claim above doesn't cover.
  claim every place, at in shown {
    result.rows[place].starts_with(
      [state_name(at, labels[at])] + figure_cells(summary.rows[at], time_in(summary.rows))
    )
  }

  positions = summary.shown_positions()
  has_captions = positions.any(at => labels[at].caption is not none)
  all_time = time_in(summary.rows)
  numbers: List<Text> = [
    "workers", "time", "share", "complete", "incomplete", "median", "p90", "longest",
  ]
  var columns: List<(Text, Align)> = [("", :left)] + numbers.map(name => (copy name, Align.right))
  if has_captions { columns.push(("template", :left)) }

  Table {
    columns,
    rows: positions.map(at => {
      var cells = [state_name(at, labels[at])] + figure_cells(summary.rows[at], all_time)
      if has_captions { cells.push(labels[at].caption else "") }
      cells
    }),
    notes: [
      "A * stands for variable parts. The median, p90 and longest are of complete visits only.",
    ],
  }
}

fn figure_cells(row: Row, all_time: Duration) -> List<Text> {
  usual = if row.waits is some(known) {
    [duration(known.median), duration(known.p90), duration(known.longest)]
  } else {
    [copy "-", copy "-", copy "-"]
  }

  [
    "{row.worker_count}",
    duration(row.total_time),
    percent(row.total_time.micros(), all_time.micros()),
    "{row.waits?.count else 0}",
    "{row.incomplete_count}",
    usual[0],
    usual[1],
    usual[2],
  ]
}

// Those that are still going on come first, and then the longest.
pub fn long_stays(summary: Summary, labels: [Label]) -> Table {
  require labels.size == summary.rows.size

  // Each long stay has a line, and there are no others.
  claim result.rows.size == summary.rows.sum(row => row.long_stays.size)
  claim every at, row in summary.rows {
    every stay in row.long_stays {
      any line in result.rows {
        line.size == result.columns.size and tells_of(line, at, labels[at], stay.visit)
      }
    }
  }

  var stays = List<(Int, LongStay)>()
  for at, row in summary.rows {
    invariant has_stays_of(stays, summary.rows[..at])

    for stay in row.long_stays { stays.push((at, stay)) }
  }

  stays.sort_by(((_, stay)) => (stay.visit.end is not :still_there, -stay.visit.length()))
  Table {
    columns: [
      ("pid", :right),
      ("state", :left),
      ("for", :right),
      ("limit", :right),
      ("times", :right),
      ("began", :left),
      ("ended", :left),
      ("title changes", :right),
    ],
    rows: stays.map(((at, stay)) => long_stay_cells(at, labels[at], summary.rows[at], stay)),
    notes: limit_notes(summary) + unjudged_notes(summary, labels),
  }
}

spec fn has_stays_of(stays: [(Int, LongStay)], rows: [Row]) -> Bool {
  every at, row in rows {
    every stay in row.long_stays { stays.has((at, stay)) }
  }
}

// The line names the worker and its state, and doesn't pass an incomplete visit off as whole.
spec fn tells_of(line: [Text], at: Int, label: Label, visit: Visit) -> Bool {
  line.size == 8
    and line[0] == "{visit.worker.pid}"
    and line[1] == state_name(at, label)
    and line[2] == "{if visit.is_complete() { "" } else { "at least " }}{duration(visit.length())}"
    and (line[6] == "STILL THERE") == (visit.end is :still_there)
}

fn long_stay_cells(at: Int, label: Label, row: Row, stay: LongStay) -> List<Text> {
  claim tells_of(result, at, label, stay.visit)

  limit = row.limit else panic("a stay is only long by a limit")
  visit = stay.visit
  [
    "{visit.worker.pid}",
    state_name(at, label),
    "{if visit.is_complete() { "" } else { "at least " }}{duration(visit.length())}",
    "{mark(limit.source)}{duration(limit.length)}",
    "{stay.count}",
    if visit.was_start_seen { "+{duration(visit.since)}" } else { "unseen" },
    ending(visit),
    "{visit.rewrites}",
  ]
}

table mark(source: Source) -> Str {
  :own      => ""
  :borrowed => "~"
  :given    => "="
  :file     => "="
}

fn ending(visit: Visit) -> Text {
  match visit.end {
    :seen => "+{duration(visit.until)}"
    :still_there => "STILL THERE"
    :lost_in_gap => "unseen"
  }
}

fn limit_notes(summary: Summary) -> List<Text> {
  if summary.rows.all(row => row.limit is none) { return [] }

  listed = summary.rows.filter_map(row => if row.long_stays.is_empty() { none } else { row.limit })
  if listed.is_empty() { return ["None."] }

  var notes = List<Text>()
  if listed.any(limit => limit.source is :own | :borrowed) {
    notes.push(
      "A state's limit is {waits.unusual_factor} times the sum of its p90 and the sampling interval."
    )
  }

  if listed.any(limit => limit.source is :borrowed) {
    notes.push("A ~ marks the slowest state's limit, used because this one has had too few visits.")
  }

  var origins = List<Text>()
  if listed.any(limit => limit.source is :file) { origins.push("in the --states file") }
  if listed.any(limit => limit.source is :given) { origins.push("with --limit") }
  if not origins.is_empty() {
    notes.push("An = marks the limit that was given {origins.join(" or ")}.")
  }

  notes
}

fn unjudged_notes(summary: Summary, labels: [Label]) -> List<Text> {
  var never_judged = List<Text>(), too_early = List<Text>()
  for at, row in summary.rows {
    if row.limit is not none or not summary.shows(row) { continue }
    edit names = if is_never_judged(row) { never_judged } else { too_early }
    names.push(state_name(at, labels[at]))
  }

  var notes = List<Text>()
  if not never_judged.is_empty() {
    notes.push("Never judged, as the --states file says: {never_judged.join(", ")}.")
  }

  // A worker may be stuck in a state that's left out, if that couldn't be judged.
  if summary.rows.any(row => row.limit is none and not is_never_judged(row)) {
    which: Text = if not summary.has_states_file {
      ""  // It's then too early for all the states.
    } else if too_early.is_empty() {
      " for states that were left out"
    } else {
      " for {too_early.join(", ")}"
    }

    notes.push(
      "Too early to say{which}: no state has had {waits.min_visits_to_judge} complete visits. Give --limit to say what's too long."
    )
  }

  notes
}

fn is_never_judged(row: Row) -> Bool { row.entry?.limit is some(:unlimited) }
