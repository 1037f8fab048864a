import ./helpers {
  Stays, full_labels, new_history, sighting, states_table, stays_table, watched, with_stays,
}
import ./states_file { StatesFile }
import ./summary { ReportOptions }

test "a report has the states, the transitions and the long stays" {
  usual = "w: idle/w: call 7 Amina/w: call 7 Amina/".repeat(8) + "w: idle"
  slow = "-/w: idle/" + "w: call 8 Bo/".repeat(10) + "w: call 9 Bo/w: idle"
  stuck = "w: lock 1/".repeat(24) + "w: lock 1"
  report = of(Summary.of(watched([usual, usual, slow, stuck], ["w: lock *"])), Moment.epoch())
  expect report == """
    Watched 4 workers for 24.0s from 1970-01-01T00:00:00.000Z, in 25 samples 1s apart.

    STATES
        workers   time  share  complete  incomplete  median   p90  longest  template
    S1        3  18.0s  21.2%        16           4    1.0s  1.0s     1.0s  w: idle
    S2        3  43.0s  50.6%        17           0    2.0s  2.0s    11.0s  w: call *
    S3        1  24.0s  28.2%         0           1       -     -        -  w: lock *  (pinned)
    A * stands for variable parts. The median, p90 and longest are of complete visits only.

    TRANSITIONS
    (worker starts)
      └─  1  100.0%  ─▶ S1 w: idle
    S1 w: idle
      ├─  17  94.4%  ─▶ S2 w: call *
      └─   1   5.6%  ─▶ (worker exits)
    S2 w: call *
      └─  17  100.0%  ─▶ S1 w: idle

    UNUSUALLY LONG STAYS
    pid  state             for  limit  times  began   ended        title changes
      4  S3     at least 24.0s  ~9.0s      1  unseen  STILL THERE              0
      3  S2              11.0s   9.0s      1  +2.0s   +13.0s                   1
    A state's limit is 3 times the sum of its p90 and the sampling interval.
    A ~ marks the slowest state's limit, used because this one has had too few visits.

    """
}

test "a report shows which of the listed limits were given" {
  usual = "idle/busy/busy/".repeat(8) + "idle"
  slow = "-/" + "idle/".repeat(7) + "busy/".repeat(9) + "idle"
  history = watched([usual, usual, slow], ["idle", "busy"])
  expect of(Summary.of(history, ReportOptions { limit: 8s }), Moment.epoch()).ends_with("""
    pid  state   for  limit  times  began  ended   title changes
      3  S2     9.0s  =8.0s      1  +8.0s  +17.0s              0
      3  S1     7.0s   6.0s      1  +1.0s  +8.0s               0
    A state's limit is 3 times the sum of its p90 and the sampling interval.
    An = marks the limit that was given with --limit.

    """)

  states_file = StatesFile.parse("Waiting | 6500ms | idle")
  expect of(Summary.of(history, ReportOptions { limit: 8s, states_file }), Moment.epoch())
    .ends_with("""
      pid  state        for  limit  times  began  ended   title changes
        3  S2          9.0s  =8.0s      1  +8.0s  +17.0s              0
        3  S1 Waiting  7.0s  =6.5s      1  +1.0s  +8.0s               0
      An = marks the limit that was given in the --states file or with --limit.

      """)
}

test "a report says what it couldn't find out" {
  var history = new_history()
  history.add_sample(0s, [sighting(1, "talking to amina")])
  history.add_sample(1m, [sighting(1, "talking to amina")])
  report = of(Summary.of(history), Moment.epoch())
  expect report.contains("Sampling stalled 1 time.")
  expect report.contains("It takes 3 workers to learn a word")
  expect report.contains("TRANSITIONS\nNone were seen.")
  expect report.ends_with(
    "Too early to say: no state has had 5 complete visits. Give --limit to say what's too long.\n"
  )
}

type Beats = Int where 1 <= it <= 20
type Spacings = List<Beats> where it.size <= 50

test "a report warns if half of the beats were missed, and never if none was" (spacings: Spacings) {
  var history = new_history(interval: 10ms), now = 0s
  history.add_sample(now, [sighting(1, "idle")])
  for beats in spacings {
    now += beats * 10ms
    history.add_sample(now, [sighting(1, "idle")])
  }

  warns = of(Summary.of(history), Moment.epoch()).contains("couldn't keep up")
  missed = spacings.sum(beats => beats - 1)
  if missed == 0 { expect not warns }
  if missed >= history.sample_count { expect warns }
}

test "a long stay that a gap cut is still pointed out, and not as whole" {
  var history = new_history(["idle", "busy", "locked"])
  for second in 0..=20 {
    title = if second % 2 == 0 { "idle" } else { "busy" }
    history.add_sample(second * 1s, [sighting(1, title), sighting(2, "locked")])
  }

  history.add_sample(1m, [sighting(1, "idle"), sighting(2, "idle")])
  expect of(Summary.of(history), Moment.epoch())
    .contains("\n  2  S3     at least 20.0s  ~6.0s      1  unseen  unseen              0\n")
}

test "every line of both tables is printed, with its cells in order" (stays: Stays) {
  summary = Summary.of(with_stays(stays))
  printed = of(summary, Moment.epoch()).lines().map(line => line.words().list().join(" "))
  for cells in states_table(summary).rows + stays_table(summary).rows {
    expect printed.has(cells.join(" ").words().list().join(" "))
  }
}

fn drawn(scripts: [Str], min_visits: Int) -> Text {
  summary = Summary.of(watched(scripts, ["a", "b", "new", "rare"]), ReportOptions { min_visits })
  drawing(summary, full_labels(summary))
}

test "transitions to or from a rare state are left out, and the others keep their shares" {
  expect drawn(["-/new/a/b/a/b/a/rare/b/a/b"], 2) == """
    S2 a
      └─  3  75.0%  ─▶ S3 b
    S3 b
      └─  3  100.0%  ─▶ S2 a

    """
}

test "transitions that were all left out aren't said to be unseen" {
  expect drawn(["a/b/a"], each(2, 3)) == "All were to or from states that were left out.\n"
  expect drawn(["a/a"], 2) == "None were seen.\n"
}
