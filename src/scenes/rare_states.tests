// The states that --min-visits leaves out.
import server/scenarios { run_command, start_command, wait }
import ../main { retitle, three_workers, with_workers }
import ./line { Detour, Line, slow_line, ten_calls }
import ./reports { Reports, saved_page }

// The workers are `starting` until the sample at 100 ms, and then take ten calls. Four show
// `reloading` after the fifth.
fn watch_rare_states(options: Str, states: Str = "", detours: [Detour] = []) -> Reports {
  reload = Detour { workers: [15, 16, 17, 18], round: 5, word: "reloading", length: 100ms }
  line = Line { ..ten_calls(), first_title: "starting", lead: 95ms, detours: [reload] + detours }
  line.watch("--for 7s {options}", states)
}

test "--min-visits leaves out the rare states and their transitions" with scenarios {
  (whole, cut) = (watch_rare_states(""), watch_rare_states("--min-visits 10"))
  expect whole.state_numbers() == "S1 S2 S3 S4 S5 S6" and not whole.say("Left out")
  expect cut.state_numbers() == "S1 S2 S3 S4"
  expect cut.states().rows == whole.states().rows.first_items(4)
  expect cut.saved_states().rows == whole.saved_states().rows.first_items(4)
  expect cut.printed.count(" 24.1% ") == 4 and cut.saved.count(">24.1%<") == 4
  from_saving = cut.transitions().having("from", "S4 advice: saving call=*")
  expect from_saving.pick(["branch", "count", "share", "to"])
    == ["├─ 68 85.0% S1 advice: idle", "└─ 8 10.0% (worker exits)"]
  expect cut.saved.count("<rect") == 5 and cut.saved.count("<polyline") == 5
  expect cut.say("Left out 2 states with fewer than 10 visits: 1.2s, 3.6% of the time.")
  for word in ["S5", "S6", "reloading", "starting"] { expect not cut.say(word) }
}

test "a state with just enough visits is shown, under its own number" with scenarios {
  eight = watch_rare_states("--min-visits 8")
  expect eight.state_numbers() == "S1 S2 S3 S4 S6" and not eight.say("S5")
  expect eight.transitions().lines().last() == "S6 advice: starting └─ 8 100.0% S1 advice: idle"
  expect eight.say("Left out 1 state with fewer than 8 visits: 400ms, 1.2% of the time.")
  expect watch_rare_states("--min-visits 4") == watch_rare_states("")
}

test "both reports are made even if every state is left out" with scenarios {
  reports = watch_rare_states("--min-visits 81")
  expect reports.state_numbers() == "" and not reports.printed.contains("▶")
  expect not reports.saved.contains("<rect") and not reports.saved.contains("<polyline")
  expect reports.say("Left out 6 states with fewer than 81 visits: 33.2s, 100.0% of the time.")
}

test "a long stay is listed with the same limit when other states are left out" with scenarios {
  stall = [Detour { workers: [11], round: 3, word: "saving", length: 2s }]
  stays = watch_rare_states("--min-visits 10", detours: stall).long_stays()
  expect stays.pick(["pid", "state", "for", "limit", "times"]) == ["11 S4 2.0s 330ms 1"]
  expect stays == watch_rare_states("", detours: stall).long_stays()
}

test "a rare state is shown, and not counted, if a worker is stuck in it" with scenarios {
  lock = Detour { workers: [11], round: 10, word: "locked", length: 1400ms }
  line = Line { ..ten_calls(), first_title: "starting", lead: 105ms, detours: [lock] }
  reports = line.watch("--for 5s --min-visits 10")
  expect reports.state_numbers() == "S1 S2 S3 S4 S5" and reports.saved.count(`class="alarm"`) == 1
  expect reports.long_stays().lines() == ["11 S5 at least 890ms ~330ms 1 +4.1s STILL THERE 0"]
  expect reports.printed.contains("▶ S5 ") and reports.say("Left out 1 state ")
}

test "named states are left out too, even one that was never visited" with scenarios {
  states = "Reloading | auto | advice: reloading\nStopping | auto | advice: stopping\n"
  one = watch_rare_states("--states line --min-visits 1", states)
  expect one.say("Reloading") and not one.say("Stopping")
  expect one.say("Left out 1 state with fewer than 1 visit: 0ms, 0.0% of the time.")

  five = watch_rare_states("--states line --min-visits 5", states)
  expect not five.say("Reloading") and not five.say("Stopping")
  expect five.say("Left out 2 states with fewer than 5 visits: 400ms, 1.2% of the time.")
}

test "the draft has the states that the reports leave out" with scenarios {
  drafted = watch_rare_states("--min-visits 10 --draft new").draft
  expect drafted.lines().size == 6 and drafted == watch_rare_states("--draft new").draft
  expect drafted.ends_with("? | auto | advice: reloading\n? | auto | advice: starting\n")
}

test "an unused pin is left out of both reports, and is drafted in its place" with scenarios {
  states = "Idle | never | advice: idle\n"
  pins = "--pin 'advice: saving call=*' --pin 'advice: unused'"
  reports = Line {}.watch("--for 3s --states line {pins} --min-visits 1 --draft new", states)
  expect reports.say("Left out 1 state ") and not reports.say("unused")
  expect reports.boxes()
    == ["S1 Idle", "S2 (not pinned)", "S3 (not pinned)", "S4 advice: saving call=*  (pinned)"]
  expect reports.saved_states().pick(["template"])
    == ["", "(not pinned)", "(not pinned)", "advice: saving call=*  (pinned)"]
  for word in ["idle", "ringing", "talking"] { expect not reports.saved.contains(word) }

  expect reports.drafted().lines() == [
    "Idle never advice: idle",
    "? 180ms advice: saving call=*",
    "? auto advice: unused",
    "? 180ms advice: ringing call=*",
    "? 180ms advice: talking call=*",
  ]
  expect reports.draft.starts_with(states)
    and reports.draft.contains("\n? | auto | advice: unused\n")
}

test "SIGUSR1's report leaves states out by their visits so far" with scenarios {
  with_workers(() => {
    process = start_command("--parent 10 --every 500ms --min-visits 6 --out report.html")
    slow_line(rounds: 1).play(process)
    for pid in three_workers { retitle(pid, "advice: idle") }
    wait(500ms)
    process.signal(:usr1)
    wait(100ms)
    note = "Left out 1 state with fewer than 6 visits: 6.0s, 57.1% of the time."
    expect process.stdout().contains(note) and saved_page().contains(note)

    slow_line(rounds: 1).play(process)
    process.signal(:int)
    expect process.wait_for_exit(1m) == 0
    expect process.stdout().count("Left out") == 1 and not saved_page().contains("Left out")
  })
}

test "a --min-visits that isn't a whole number from 1 up is refused before watching"
    with scenarios {
  with_workers(() => {
    refusal = run_command("--parent 10 --min-visits {each("0", "2.5", "few", "-1")}")
    expect refusal.exit_code == 2
      and refusal.stderr.contains("--min-visits")
      and refusal.stdout == ""
    expect run_command("--help").stdout.contains("--min-visits N")
  })
}
