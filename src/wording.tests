import ./helpers { MinVisits, Stays, states_table, stays_table, watched, with_stays }
import ./states_file { StatesFile }
import ./summary { ReportOptions }

test "durations are short, and are never rounded up" {
  expect [0s, 999999us, 1s, 59999ms, 1m, 3599s, 1h, 100h].map(length => duration(length))
    == ["0ms", "999ms", "1.0s", "59.9s", "1m00s", "59m59s", "1h00m", "100h00m"]
}

test "there's no share of nothing" { expect percent(1, 3) == "33.3%" and percent(0, 0) == "-" }

test "short pauses are counted and the longest is given, and a gap or a late sample isn't one" {
  var history = helpers.new_history(interval: 10ms)
  for at in [500ms, 530ms, 570ms, 1570ms, 3s, 3300ms] {
    history.add_sample(at, [helpers.sighting(1, "idle")])
  }

  expect overview(Summary.of(history), Moment.epoch())[1..3] == [
    "Sampling stalled 1 time. The visits that this cut count as incomplete.",
    "Sampling had 3 short pauses, and the longest was 1.0s. Transitions across a pause may be wrong.",
  ]
}

fn left_out_notes(summary: Summary) -> List<Text> {
  overview(summary, Moment.epoch()).filter(line => line.starts_with("Left out"))
}

test "a state with too few visits, complete or not, is left out and counted" {
  history = watched(["a/b/a/c/a/b/a"], ["a", "b", "c", "unused"])
  (min_visits, shown, note) = each(
    (1, "S1 S2 S3", "Left out 1 state with fewer than 1 visit: 0ms, 0.0% of the time."),
    (2, "S1 S2", "Left out 2 states with fewer than 2 visits: 1.0s, 16.7% of the time."),
    (4, "S1", "Left out 3 states with fewer than 4 visits: 3.0s, 50.0% of the time."),
    (5, "", "Left out 4 states with fewer than 5 visits: 6.0s, 100.0% of the time."),
  )
  summary = Summary.of(history, ReportOptions { min_visits })
  expect states_table(summary).rows.map(cells => cells[0]).join(" ") == shown
  expect left_out_notes(summary) == [note]
}

test "with no time watched, the states that are left out have no share" {
  expect left_out_notes(Summary.of(watched(["a"]), ReportOptions { min_visits: 2 }))
    == ["Left out 1 state with fewer than 2 visits: 0ms."]
}

// The model picks lines from the whole tables, by what their cells say.
test "the states that are shown keep their lines, the rest are counted, and no long stay is lost" (
  stays: Stays,
  min_visits: MinVisits,
) {
  (whole, cut) =
    (Summary.of(with_stays(stays)), Summary.of(with_stays(stays), ReportOptions { min_visits }))
  kept = states_table(whole).rows.filter(cells => {
    visits = cells[4..6].sum(count => count.to_int() else panic("{count} isn't a count"))
    visits >= min_visits or stays_table(whole).rows.any(stay => stay[1] == cells[0])
  })

  expect states_table(cut).rows == kept and stays_table(cut) == stays_table(whole)
  expect left_out_notes(whole).is_empty()
  expect left_out_notes(cut).map(note => note.words().get(2)?.to_int())
    == if kept.size == 3 { [] } else { [some(3 - kept.size)] }
}

test "a state that's left out isn't named as unjudged, but it's still too early to say" {
  history = watched(["a/b/a/b/c/d"], ["a", "b", "c", "d"])
  states_file = StatesFile.parse("A | never | a\nB | auto | b\nC | never | c\nD | auto | d")
  why = "no state has had 5 complete visits. Give --limit to say what's too long."
  expect stays_table(Summary.of(history, ReportOptions { states_file, min_visits: 2 })).notes
    == ["Never judged, as the --states file says: S1 A.", "Too early to say for S2 B: {why}"]
  expect stays_table(Summary.of(history, ReportOptions { states_file, min_visits: 3 })).notes
    == ["Too early to say for states that were left out: {why}"]
  expect stays_table(Summary.of(history, ReportOptions { min_visits: 3 })).notes
    == ["Too early to say: {why}"]
}
