import ./helpers { Pinned, Seconds, Stays, new_history, sighting, watched, with_stays }
import ./history { Sighting }

fn Summary.row(self, template: Str) -> read Row {
  @rows.first_where(row => row.state.template.text() == template) else panic("no {template}")
}

fn Row.stays(self) -> List<(Int, Duration, Int)> {
  @long_stays.map(stay => (stay.visit.worker.pid, stay.visit.length(), stay.count))
}

fn rounds(count: Int) -> Text { "w: idle/w: busy/".repeat(count) }

test "a worker that was stuck before watching began is pointed out" {
  usual = rounds(10) + "w: idle"
  summary = Summary.of(watched([usual, usual, usual, "w: locked/".repeat(20) + "w: locked"]))
  expect summary.row("w: *").stays() == [(4, 20s, 1)]
  expect summary.row("w: idle").stays().is_empty() and summary.row("w: busy").stays().is_empty()
}

test "a worker's past long stays are one entry, and its present one is another" {
  usual = rounds(30) + "w: idle"
  slow = [8, 12, 7, 9].map(seconds => "w: idle/" + "w: busy/".repeat(seconds)).join("") + "w: busy"
  expect Summary.of(watched([usual, usual, rounds(10) + slow])).row("w: busy").stays()
    == [(3, 12s, 3), (3, 9s, 1)]
}

test "a worker that stayed for longer than the given limit is listed, whatever the others did" (
  workers: [Stays; 3],
  limit: Seconds,
) {
  scripts = workers.map(stays => {
    stays.map(((state, seconds)) => "{state.name}/".repeat(seconds)).join("") + "-"
  })

  history = watched(scripts.map(script => script[..]), ["idle", "busy", "locked"])
  summary = Summary.of(history, ReportOptions { limit: limit * 1s })
  for at, stays in workers {
    for (state, seconds) in stays {
      if seconds <= limit { continue }
      expect summary.row(state.name)
        .stays()
        .any(((pid, length, _)) => { pid == at + 1 and length >= seconds * 1s })
    }
  }
}

type Choice = auto | unlimited | fixed(Seconds)

fn Choice.line(self, state: Pinned) -> Text {
  limit: Text = match self {
    :auto => "auto"
    :unlimited => "never"
    :fixed(seconds) => "{seconds}s"
  }

  "{state.name} | {limit} | {state.name}\n"
}

test "a line changes its own state's limit and long stays, and nothing else" (
  stays: Stays,
  choices: [Choice; 3],
  given: Seconds?,
) {
  lines = Pinned.all.map(state => choices[Int(state)].line(state))
  limit = given.map(seconds => seconds * 1s)
  plain = Summary.of(with_stays(stays), ReportOptions { limit })
  states_file = StatesFile.parse(lines.join(""))
  named = Summary.of(with_stays(stays), ReportOptions { limit, states_file })
  expect named.transitions == plain.transitions and named.rows.size == plain.rows.size
  for at, row in named.rows {
    before = plain.rows[at]
    expect before == Row { ..row, entry: none, limit: before.limit, long_stays: before.long_stays }

    state = Pinned.from_name(row.state.template.text()) else panic("every title is pinned")
    expect row.entry?.name == state.name
    match choices[Int(state)] {
      :auto => {
        expect row.limit == before.limit and row.long_stays == before.long_stays
      }
      :unlimited => { expect row.long_stays.is_empty() }
      :fixed(most) => {
        expect row.stays().all(((_, length, _)) => length > most * 1s)
        if stays.any(((place, seconds)) => place == state and seconds > most) {
          expect row.stays().any(((pid, _, _)) => pid == 2)
        }
      }
    }
  }
}

test "a line goes with its own template, wherever that stands among the pins" {
  states_file = StatesFile.parse("C | auto | c\nB | auto | b")
  summary = Summary.of(watched(["a/b/c"], ["a", "b", "c"]), ReportOptions { states_file })
  expect summary.row("a").entry is none
  expect summary.row("b").entry?.name == "B" and summary.row("c").entry?.name == "C"
}

test "a stall in the watcher doesn't look like a long stay" {
  var history = new_history(["idle", "busy"])
  for second in 0..20 {
    history.add_sample(second * 1s, [sighting(1, if second % 2 == 0 { "idle" } else { "busy" })])
  }

  history.add_sample(19s + each(1..30) * 1s, [sighting(1, "idle")])
  expect Summary.of(history).rows.all(row => row.long_stays.is_empty())
}

test "a brief delay at a short interval doesn't cut a stuck worker's stay" {
  var history = new_history(["idle", "busy", "locked"], interval: 10ms), now = 0s
  for sample in 0..100 {
    title = if sample % 2 == 0 { "idle" } else { "busy" }
    history.add_sample(now, [sighting(1, title), sighting(2, "locked")])
    now += if sample == 50 { 1s } else { 10ms }
  }

  expect Summary.of(history).row("locked").stays() == [(2, 1980ms, 1)]
}

// The times between samples that are meant to be 10 ms apart, on each side of both boundaries.
table Delay | length: Duration | is_short_pause: Bool {
  on_time   | 10ms             | false
  late      | 30ms             | false
  shortest  | 30001us          | true
  short     | 100ms            | true
  longest   | 1s               | true
  gap       | 1000001us        | false
}

// A worker either keeps its title for the next sample, or takes this one.
data Sample { delay: Delay, titles: [Pinned?; 2] }
data Stay { state: Pinned, delays: List<Delay> = [], is_going_on: Bool = false }
type Tens = Int where 1 <= it <= 24

// Cuts the samples of a worker that was idle at first into stays. It knows nothing of tracks.
fn stays_of(worker: Size, samples: [Sample]) -> List<Stay> {
  var stays = List<Stay>(), stay = Stay { state: :idle }
  for sample in samples {
    state = sample.titles[worker] else stay.state
    if sample.delay is not :gap { stay.delays.push(sample.delay) }
    if sample.delay is :gap or state != stay.state {
      stays.push(replace(edit stay, Stay { state }))
    }
  }

  stays + [Stay { ..stay, is_going_on: true }]
}

fn Stay.length(self) -> Duration { @delays.sum(delay => delay.length.micros()) * 1us }

fn Stay.longest_pause(self) -> Duration {
  @delays.filter(delay => delay.is_short_pause).map(delay => delay.length).max() else 0s
}

test "a worker is pointed out just if a stay, less its longest short pause, is over its limit" (
  samples: List<Sample>,
  given: Tens?,
  on_first_line: Tens?,
) {
  var history = new_history(Pinned.all.map(state => state.name), interval: 10ms)
  var states = [Pinned.idle, :idle]
  history.add_sample(0s, [sighting(0, "idle"), sighting(1, "idle")])
  for sample in samples {
    for pid in 0..2 { states[pid] = sample.titles[pid] else states[pid] }
    sightings = [0, 1].map(pid => sighting(pid, states[pid].name))
    history.add_sample(history.latest + sample.delay.length, sightings)
  }

  own_limit = if on_first_line is some(tens) { "{tens * 10}ms" } else { "auto" }
  summary = Summary.of(history, ReportOptions {
    limit: given.map(tens => tens * 10ms),
    states_file: StatesFile.parse("? | {own_limit} | idle"),
  })

  for state in Pinned.all {
    row = summary.row(state.name)
    var expected = List<(Int, Duration, Int)>()
    for pid in 0..2 {
      long = stays_of(pid, samples).filter(stay => {
        stay.state == state
          and stay.length() - stay.longest_pause() > (row.limit?.length else forever)
      })

      for _, alike in long.group_by(stay => stay.is_going_on) {
        expected.push((pid, alike.map(stay => stay.length()).max() else 0s, alike.size))
      }
    }

    expect row.stays().sorted() == expected.sorted()
  }
}

table Activity | title: Str             | template: Str {
  absent       | "-"                    | ""
  idle         | "idle"                 | "idle"
  first_call   | "call 1 amina"         | "call *"
  second_call  | "call 2 Joseph Otieno" | "call *"
  urgent_call  | "call 999 urgent"      | "call 999 *"
}

// The model counts seconds and neighbors in the table of samples, and knows nothing of tracks.
test "times, visits and transitions agree with the samples" (samples: List<[Activity; 3]>) {
  scripts = [0, 1, 2].map(worker => samples.map(sample => sample[worker].title).join("/"))
  if samples.is_empty() { return }

  pins: List<Str> = ["idle", "call *", "call 999 *"]
  summary = Summary.of(watched(scripts.map(script => script[..]), pins))
  expect summary.rows.size == pins.size

  var seconds = Map<Text, Int>(), complete = Map<Text, Int>(), entered = Map<Text, Int>()
  var moves = Map<(Text, Text), Int>()
  for worker in 0..3 {
    column = samples.map(sample => sample[worker].template)
    entered.increment(column[0])
    for at in 1..column.size {
      seconds.increment(column[at - 1])
      if column[at] == column[at - 1] { continue }
      entered.increment(column[at])
      moves.increment((copy column[at - 1], copy column[at]))
      if column[..at].any(earlier => earlier != column[at - 1]) {
        complete.increment(column[at - 1])
      }
    }
  }

  for pin in pins {
    row = summary.row(pin)
    expect row.total_time == (seconds.get(pin) else 0) * 1s
    expect (row.waits?.count else 0) == (complete.get(pin) else 0)
    expect row.incomplete_count == (entered.get(pin) else 0) - (complete.get(pin) else 0)
  }

  found =
    summary.transitions.map(move => ((summary.name(move.from), summary.name(move.to)), move.count))
  expect Map.of_pairs(found) == moves
}

fn Summary.name(self, row: Size?) -> Text {
  if row is some(at) { @rows[at].state.template.text() } else { "" }
}

test "whatever the titles are, every watched second is in exactly one state" (
  samples: List<[List<u8>; 3]>,
) {
  var history = new_history(["a *"])
  for second, titles in samples {
    history.add_sample(second * 1s, [0, 1, 2].map(at => Sighting {
      worker: Worker { pid: at, start_time: 0 },
      title: titles[at],
    }))
  }

  var total = 0s
  for row in Summary.of(history, ReportOptions { min_workers: 2 }).rows { total += row.total_time }
  expect total == history.latest * 3
}
