// These tests run the real main on a simulated machine, and so do those in scenes/, which has a
// file for each subject. There, line.tests plays a line and reports.tests reads its reports. The
// scripts in test/ use real workers.
import file_details
import server/scenarios {
  CommandResult, read_file, remove_file, run_command, start_command, wait, write_file,
}
import ./helpers { regulars, stat_line }
import ./scenes/line {
  Detour, Line, busy_line, call_states, call_templates, eight_workers, slow_line, stuck_in,
  ten_calls,
}
import ./scenes/reports { Reports, figures, saved_page }

pub const three_workers: List<Int> = [11, 12, 13]

pub fn retitle(pid: Int, title: Str) { write_file("/proc/{pid}/cmdline", title) }

// Runs a scene in which process 10 has these workers, each with this title.
pub fn with_workers(workers: [Int] = three_workers, title: Str = "advice: idle", scene: fn()) {
  scenarios.run(main, autostart: false, () => {
    for pid in workers {
      write_file("/proc/{pid}/stat", stat_line(pid, parent: 10))
      retitle(pid, title)
    }

    scene()
  })
}

test "a watch learns the states, times them and finds the stuck worker" with scenarios {
  with_workers(() => {
    process = start_command("--parent 10 --every 500ms --for 40s")
    slow_line(rounds: 8).play(process)
    retitle(13, "advice: idle")
    for pid in [11, 12] { remove_file("/proc/{pid}/stat") }
    expect process.wait_for_exit(1m) == 0

    report = process.stdout()
    expect report.starts_with("Watched 3 workers for 40.0s")
    expect report.contains("24           0    2.0s  2.0s     2.0s  advice: talking to * [call *]\n")
    expect report.contains(" 13  S1     at least 15.5s   4.5s      1  +24.5s  STILL THERE")
    expect not report.contains(each("amina", "joseph", "Grace", "Otieno", "254", "77"))
  })
}

test "the saved report has the pinned templates, and none of their variable parts" with scenarios {
  with_workers(() => {
    pin = "advice: talking to * [call *]"
    process = start_command("--parent 10 --every 500ms --for 25s --out report.html --pin '{pin}'")
    slow_line(rounds: 8).play(process)
    expect process.wait_for_exit(1m) == 0

    page = saved_page()
    expect page.contains(pin)
    expect not page.contains(each("amina", "joseph", "Grace", "Otieno", "700123", "call 77"))
  })
}

test "learned states are saved with their numbers and figures, and without their words"
    with scenarios {
  reports = busy_line().watch("--for 2s")
  for name in regulars {
    expect reports.printed.contains("  advice: talking to {name.lower_ascii()}\n")
    expect not reports.saved.contains(name.lower_ascii())
  }

  for word in ["advice", "talking", "idle"] { expect not reports.saved.contains(word) }
  expect reports.saved.count("Pinning a state") == 1

  expect reports.state_numbers() == "S1 S2 S3 S4 S5 S6 S7"
  expect reports.saved_states().lines()
    == reports.states().pick(["state"] + figures).map(line => "{line} (not pinned)")
  expect reports.boxes() == reports.states().pick(["state"]).map(state => "{state} (not pinned)")
  expect reports.arrows().sorted() == reports.transitions().pick(["count"]).sorted()
}

test "longer names save the same page to the byte" with scenarios {
  longer = regulars.map(name => "{name}abcdefghij")
  expect Line { ..busy_line(), callers: longer }.watch("--for 2s").saved
    == busy_line().watch("--for 2s").saved
}

test "pinning a state names it in the saved report" with scenarios {
  one = busy_line().watch("--for 2s --pin 'advice: idle'")
  expect one.saved_states().having("template", "advice: idle  (pinned)").rows.size == 1
  expect one.saved_states().having("template", "(not pinned)").rows.size == 6
  expect one.saved.contains("Pinning a state") and not one.saved.contains("talking")

  both = busy_line().watch("--for 2s --pin 'advice: idle' --pin 'advice: talking to *'").saved
  expect both.count("<rect") == 2 and both.count("  (pinned)</td>") == 2
  expect both.contains("advice: idle") and both.contains("advice: talking to *")
  expect not both.contains("(not pinned)") and not both.contains("Pinning a state")
}

test "a name that learning misses isn't saved, after SIGUSR1 or at the end" with scenarios {
  (round, missed) = each(
    (`idle/name ringing/talking to "mrs name x"`, "amina"),
    ("idle/talking to 'mary wanjiku otieno' call=N/saving call=N", "wanjiku"),
  )
  line = Line { round, beat: 30ms }
  line.set_up(() => {
    process = start_command("--parent 10 --every 10ms --for 2s --out report.html")
    line.play(process)
    process.signal(:usr1)
    wait(200ms)
    early = saved_page()
    expect process.wait_for_exit(1m) == 0
    expect process.stdout().contains(missed) and saved_page() != early
    for name in regulars + ["mary"] {
      expect not (early + saved_page()).contains(name.lower_ascii())
    }
  })
}

test "workers that were all stuck before the watch are pointed out by --limit" with scenarios {
  stuck = stuck_in("saving call=5")
  low = stuck.watch("--for 3s --limit 1s")
  expect low.long_stays().lines()
    == eight_workers.map(pid => "{pid} S1 at least 3.0s =1.0s 1 unseen STILL THERE 0")
  expect low.say("An = marks the limit that was given with --limit.") and not low.say("p90 and the")

  high = stuck.watch("--for 3s --limit 60s")
  expect high.long_stays().rows.is_empty() and high.say("None.") and not high.say("Too early")

  without = stuck.watch("--for 3s")
  expect without.long_stays().rows.is_empty()
    and without.say("Too early")
    and without.say("--limit")
}

// Five rounds, in the third of which these workers take 2 s to save.
fn stalling(workers: [Int]) -> Line {
  stall = Detour { workers, round: 3, word: "saving", length: 2s }
  Line { rounds: 5, beat: 100ms, detours: [stall], exits: true }
}

test "workers that all stall at once are pointed out by --limit" with scenarios {
  line = stalling(eight_workers)
  (limited, without) = (line.watch("--for 4s --limit 1s"), line.watch("--for 4s"))
  expect limited.printed.contains("S4 advice: saving call=*\n")
  expect limited.long_stays().pick(["pid", "state", "for", "limit", "times"]).sorted()
    == eight_workers.map(pid => "{pid} S4 2.0s =1.0s 1")
  expect not limited.say("STILL THERE")
  expect without.long_stays().rows.is_empty() and without.say("None.")
  expect limited.printed.cut_text("UNUSUALLY").0 == without.printed.cut_text("UNUSUALLY").0
}

test "a state keeps its own limit if that's below --limit" with scenarios {
  reports = stalling([11]).watch("--for 4s --limit 60s")
  expect reports.printed.contains("S4 advice: saving call=*\n")
  expect reports.long_stays().pick(["pid", "state", "for", "limit", "times"])
    == ["11 S4 2.0s 330ms 1"]
  expect not reports.say("--limit") and reports.say("p90 and the")
}

test "a --limit that isn't a positive duration is refused before watching" with scenarios {
  with_workers(() => {
    write_file("report.html", "old")
    refusal = run_command("--parent 10 --out report.html --limit {each("0s", "-1s", "soon")}")
    expect refusal.exit_code == 2 and refusal.stderr.contains("--limit") and refusal.stdout == ""
    expect saved_page() == "old"
  })
}

test "a report that can't be saved is still printed, and leaves the old one" with scenarios {
  with_workers(() => {
    write_file("report.html", "old")
    process = start_command("--parent 10 --for 5s --out report.html")
    wait(1s)
    scenarios.set_disk_fault(:full)
    expect process.wait_for_exit(1m) == 3
    expect process.stderr().contains("wasn't saved") and process.stdout().contains("advice: idle")
    expect read_file("report.html") == "old"
  })
}

test "what was seen before sampling failed is still reported" with scenarios {
  with_workers(() => {
    process = start_command("--pid 11 --pin 'advice: idle' --every 1s")
    wait(2500ms)
    write_file("/proc/11/stat", "nonsense")
    expect process.wait_for_exit(1s) == 1
    expect process.stderr() == "titles: sampling failed: /proc/11/stat isn't in Linux's format\n"
    expect process.stdout().contains("advice: idle  (pinned)")
  })
}

test "a report that nobody reads is a failure" with scenarios {
  with_workers(() => {
    process = start_command("--parent 10 --for 1s")
    process.close_output()
    expect process.wait_for_exit(1m) == 3
  })
}

test "finding no workers is a failure" with scenarios {
  with_workers(() => {
    expect run_command("--parent 99 --for 1s")
      == CommandResult { exit_code: 1, stderr: "titles: no workers were found\n" }
  })
}

test "a wrong command line is refused before watching" with scenarios {
  with_workers(() => {
    cases = [
      ("--for 1s", "say which workers to watch"),
      ("--pid 0", "--pid"),
      ("--pid 11 --out missing/report.html", "no such file or folder"),
      ("--prefix=", "can't be empty"),
      ("--pid 11 --every 0s", "at least 1ms"),
      ("--pid 11 --min-workers 1", "--min-workers"),
      ("--pid 11 --pin worker-*", "a * has to stand for whole words"),
    ]
    for (arguments, complaint) in cases {
      refusal = run_command(arguments)
      expect refusal.exit_code == 2 and refusal.stderr.contains(complaint)
    }
  })
}

// Returns the printed states and transitions, without the names of `call_states` or any padding.
fn Reports.figures(self) -> List<Text> {
  var text = copy @printed.cut_text("UNUSUALLY").0
  for name in ["Waiting for work", "Ringing", "Saving <notes>", "|"] {
    text = text.replace(name, "")
  }

  text.lines().map(line => line.words().list().join(" "))
}

test "the file's states are pins, with names in both reports, and templates only in print"
    with scenarios {
  named = ten_calls().watch("--for 5s --states line", call_states)
  pins = call_templates.map(template => "--pin '{template}'").join(" ")
  pinned = ten_calls().watch("--for 5s {pins}")
  expect named.figures() == pinned.figures() and named.long_stays().rows.is_empty()
  for template in call_templates { expect named.printed.contains("  {template}  (pinned)\n") }

  for name in ["S1 Waiting for work", "S2 Ringing", "S4 Saving <notes>"] {
    expect named.printed.contains("\n{name}  ")
    expect named.printed.contains("\n{name} | advice: ")
      and named.printed.contains("▶ {name} | advice: ")
  }

  for name in ["S1 Waiting for work", "S2 Ringing", "S3 (not named)", "S4 Saving &lt;notes&gt;"] {
    expect named.saved.contains(">{name}</td>") and named.saved.contains(">{name}</text>")
  }

  for word in ["advice", "talking", "call=", "(pinned)", ">template<"] {
    expect not named.saved.contains(word)
  }

  expect named.saved.count("naming it in a --states file") == 1
  expect named.say("None.") and not named.say("Too early")
  expect named.say("Never judged, as the --states file says: S1 Waiting for work.")
}

test "states from the file, from --pin and from learning share a page" with scenarios {
  reports =
    ten_calls().watch("--for 5s --states line --pin '* ringing *'", "Idle | auto | advice: idle")
  expect reports.boxes().has("S1 Idle") and not reports.saved.contains("advice")
  expect reports.boxes().has("S2 * ringing *  (pinned)")
  expect reports.saved_states().having("template", "(not pinned)").rows.size == 2
  expect not ten_calls()
    .watch("--for 5s --states line", "All | auto | *").saved
    .contains("Pinning a state")
}

test "a pin in the file wins a tie with a --pin" with scenarios {
  tie = stuck_in("a b").watch("--for 1s --pin 'advice *' --states line", "Mine | auto | * b")
  expect tie.printed.contains("\nS1 Mine        8 ")
}

test "a wrong line in the file is refused before watching, by its number" with scenarios {
  with_workers(() => {
    cases = [
      ("Busy | advice: busy", "expected NAME | LIMIT | TEMPLATE"),
      ("Busy | 0s | advice: busy", "the limit"),
      ("Busy | soon | advice: busy", "the limit"),
      (" | auto | advice: busy", "the name"),
      ("Idle | auto | advice: busy", "an earlier line has the same name"),
      ("Busy | auto | advice:   idle", "can't pin the template: it's the same as an earlier pin"),
      ("Busy | auto | advice: bu*", "can't pin the template: a * has to stand for whole words"),
    ]
    for (line, complaint) in cases {
      write_file("line", "Idle | auto | advice: idle\n{line}\n")
      refusal = run_command("--parent 10 --states line")
      expect refusal.exit_code == 2 and refusal.stdout == ""
      expect refusal.stderr.contains("line 2: {complaint}")
    }
  })
}

test "a template may have a | in it, and the file may be empty" with scenarios {
  states = "Idle | auto | advice: idle\nBusy | 1m30s | advice: a | b\n"
  expect stuck_in("a|b")
    .watch("--for 1s --states line", states).printed
    .contains("\nS1 Busy        8 ")
  expect stuck_in("idle").watch("--for 1s --states line", "").printed.contains("  advice: idle\n")
}

test "a file that's missing, is also --out or has a --pin's template is refused" with scenarios {
  with_workers(() => {
    write_file("line", call_states)
    cases = [
      ("--states missing", "no such file"),
      ("--states line --out ./line", "--states and --out are the same file"),
      ("--states line --pin 'advice: idle'", "the same as an earlier pin"),
    ]
    for (arguments, complaint) in cases {
      refusal = run_command("--parent 10 {arguments}")
      expect refusal.exit_code == 2 and refusal.stderr.contains(complaint)
      expect refusal.stdout == "" and read_file("line") == call_states
    }
  })
}

test "a line's limit replaces --limit and the learned one, and `never` lets a lull pass"
    with scenarios {
  line = Line {
    ..ten_calls(),
    detours: [
      Detour { round: 3, word: "idle", length: 2s },
      Detour { workers: [11], round: 5, word: "saving", length: 700ms },
      Detour { workers: [12], round: 5, word: "saving", length: 1500ms },
      Detour { workers: [13], round: 5, word: "ringing", length: 700ms },
    ],
  }

  reports = line.watch("--for 8s --states line --limit 500ms", call_states)
  expect reports.long_stays().pick(["pid", "state", "for", "limit", "times"])
    == ["12 S4 Saving <notes> 1.5s =1.0s 1", "13 S2 Ringing 700ms 330ms 1"]
  expect reports.say("An = marks the limit that was given in the --states file.")
}

test "workers that were all stuck before the watch are pointed out by their line's limit"
    with scenarios {
  reports = stuck_in("saving call=5").watch("--for 3s --states line", call_states)
  expect reports.long_stays().lines() == eight_workers.map(
    pid => "{pid} S1 Saving <notes> at least 3.0s =1.0s 1 unseen STILL THERE 0"
  )
  expect not reports.say("p90 and the")
  expect reports.say("Never judged, as the --states file says: S2 Waiting for work.")
  expect reports.printed.contains("Too early to say for S3 Ringing, S4: ")
  expect reports.saved.contains("Too early to say for S3 Ringing, S4 (not named): ")
}

test "any states file has the unjudged states listed, and then nothing says that they're fine"
    with scenarios {
  empty = stuck_in("idle").watch("--for 1s --states line", "")
  expect empty.say("Too early to say for S1: ") and not empty.say("None.")

  unlimited = stuck_in("idle").watch("--for 1s --states line --limit 1ms", "All | never | *")
  expect unlimited.printed.ends_with("STAYS\nNever judged, as the --states file says: S1 All.\n")
}

test "a good day's draft points out the workers that all stall on a bad one" with scenarios {
  drafted = ten_calls().watch("--for 5s --draft new").draft
  expect drafted == call_templates.map(template => "? | 330ms | {template}\n").join("")

  stall = Detour { round: 3, word: "saving", length: 2s }
  line = Line { ..ten_calls(), rounds: 5, detours: [stall] }
  bad_day = line.watch("--for 5s --states line", drafted)
  expect bad_day.printed.contains("S4 advice: saving call=*\n")
  expect bad_day.long_stays().pick(["pid", "state", "for", "limit", "times"]).sorted()
    == eight_workers.map(pid => "{pid} S4 2.0s =330ms 1")
  expect bad_day.saved.count("<rect") == 5 and bad_day.saved.count(" (not named)</text>") == 4
  expect line.watch("--for 5s").long_stays().rows.is_empty()
}

test "callers' names in a draft stay off the page, and a draft adds to the file" with scenarios {
  first = busy_line().watch("--for 2s --draft new")
  expect first.drafted().pick(["template"]) == first.states().pick(["template"])
  expect first.draft.contains(" | advice: talking to amina\n")

  saved = busy_line().watch("--for 2s --states line", first.draft).saved
  for name in regulars { expect not saved.contains(name.lower_ascii()) }

  mine = "# mine\nTalking | 1s | advice: talking to *"
  expect busy_line().watch("--for 2s --states line --draft new", mine).draft
    == "{mine}\n? | 120ms | advice: idle\n"
}

test "a draft that would replace a file, or can't be written, is refused before watching"
    with scenarios {
  with_workers(() => {
    write_file("line", call_states)
    scenarios.main_host().run_function(() => file_details.make_symlink("new", "link"))
    cases = [
      ("--draft line", "already exists"),
      ("--draft link", "already exists"),
      ("--states line --draft ./line", "already exists"),
      ("--draft new --out ./new", "--draft and --out are the same file"),
      ("--draft new --out link", "--draft and --out are the same file"),
      ("--draft missing/new", "no such file or folder"),
    ]
    for (arguments, complaint) in cases {
      refusal = run_command("--parent 10 {arguments}")
      expect refusal.exit_code == 2 and refusal.stderr.contains(complaint) and refusal.stdout == ""
      expect read_file("line") == call_states and read_file("new") is none
    }
  })
}

test "a watch that finds no worker writes no draft" with scenarios {
  with_workers(() => {
    expect run_command("--prefix advise: --for 1s --draft new").exit_code == 1
    expect read_file("new") is none
  })
}

test "SIGUSR1 writes no draft, and a file that appears during the watch stays" with scenarios {
  ten_calls().set_up(() => {
    process = start_command("--parent 10 --every 10ms --for 5s --draft new --out report.html")
    ten_calls().play(process)
    wait(100ms)
    process.signal(:usr1)
    wait(200ms)
    expect saved_page().contains("for 4.1s") and read_file("new") is none

    write_file("new", "mine")
    expect process.wait_for_exit(1m) == 3 and process.stderr().contains("the draft wasn't saved")
    expect saved_page().contains("for 5.0s") and process.stdout().contains("for 5.0s")
    expect read_file("new") == "mine"
  })
}

test "a watch that a signal or a failure ends is still drafted" with scenarios {
  with_workers(() => {
    process = start_command("--parent 10 --draft new")
    wait(1s)
    exit_code = each(0, 1, 3)
    if exit_code == 3 { process.close_output() }
    if exit_code == 1 { write_file("/proc/11/stat", "nonsense") } else { process.signal(:int) }
    expect process.wait_for_exit(1m) == exit_code
    expect read_file("new") == "? | auto | advice: idle\n"
  })
}

test "a full disk leaves no part of a draft" with scenarios {
  with_workers(() => {
    process = start_command("--parent 10 --for 5s --draft new")
    wait(1s)
    scenarios.set_disk_fault(:full)
    expect process.wait_for_exit(1m) == 3 and process.stdout().contains("advice: idle")
    expect read_file("new") is none
  })
}

test "of two watches that draft one file at the same time, one saves it and the other fails"
    with scenarios {
  with_workers(() => {
    pins: List<Str> = ["advice: *", "* idle"]
    processes = pins.map(pin => start_command("--parent 10 --for 1s --draft new --pin '{pin}'"))
    exit_codes = processes.map(process => process.wait_for_exit(1m) else -1)
    expect exit_codes.sorted() == [0, 3]
    expect read_file("new") == "? | auto | {pins[if exit_codes[0] == 0 { 0 } else { 1 }]}\n"
  })
}

// The workers are `starting` until the sample at 100 ms, and then take ten calls. Four show
// `reloading` after the fifth.
fn watch_rare_states(options: Str, states: Str = "", detours: [Detour] = []) -> Reports {
  reload = Detour { workers: [15, 16, 17, 18], round: 5, word: "reloading", length: 100ms }
  line = Line { ..ten_calls(), first_title: "starting", lead: 95ms, detours: [reload] + detours }
  line.watch("--for 7s {options}", states)
}

test "--min-visits leaves out the rare states and their transitions" with scenarios {
  (whole, cut) = (watch_rare_states(""), watch_rare_states("--min-visits 10"))
  expect whole.state_numbers() == "S1 S2 S3 S4 S5 S6" and not whole.say("Left out")
  expect cut.state_numbers() == "S1 S2 S3 S4"
  expect cut.states().rows == whole.states().rows.first_items(4)
  expect cut.saved_states().rows == whole.saved_states().rows.first_items(4)
  expect cut.printed.count(" 24.1% ") == 4 and cut.saved.count(">24.1%<") == 4
  from_saving = cut.transitions().having("from", "S4 advice: saving call=*")
  expect from_saving.pick(["branch", "count", "share", "to"])
    == ["├─ 68 85.0% S1 advice: idle", "└─ 8 10.0% (worker exits)"]
  expect cut.saved.count("<rect") == 5 and cut.saved.count("<polyline") == 5
  expect cut.say("Left out 2 states with fewer than 10 visits: 1.2s, 3.6% of the time.")
  for word in ["S5", "S6", "reloading", "starting"] { expect not cut.say(word) }
}

test "a state with just enough visits is shown, under its own number" with scenarios {
  eight = watch_rare_states("--min-visits 8")
  expect eight.state_numbers() == "S1 S2 S3 S4 S6" and not eight.say("S5")
  expect eight.transitions().lines().last() == "S6 advice: starting └─ 8 100.0% S1 advice: idle"
  expect eight.say("Left out 1 state with fewer than 8 visits: 400ms, 1.2% of the time.")
  expect watch_rare_states("--min-visits 4") == watch_rare_states("")
}

test "both reports are made even if every state is left out" with scenarios {
  reports = watch_rare_states("--min-visits 81")
  expect reports.state_numbers() == "" and not reports.printed.contains("▶")
  expect not reports.saved.contains("<rect") and not reports.saved.contains("<polyline")
  expect reports.say("Left out 6 states with fewer than 81 visits: 33.2s, 100.0% of the time.")
}

test "a long stay is listed with the same limit when other states are left out" with scenarios {
  stall = [Detour { workers: [11], round: 3, word: "saving", length: 2s }]
  stays = watch_rare_states("--min-visits 10", detours: stall).long_stays()
  expect stays.pick(["pid", "state", "for", "limit", "times"]) == ["11 S4 2.0s 330ms 1"]
  expect stays == watch_rare_states("", detours: stall).long_stays()
}

test "a rare state is shown, and not counted, if a worker is stuck in it" with scenarios {
  lock = Detour { workers: [11], round: 10, word: "locked", length: 1400ms }
  line = Line { ..ten_calls(), first_title: "starting", lead: 105ms, detours: [lock] }
  reports = line.watch("--for 5s --min-visits 10")
  expect reports.state_numbers() == "S1 S2 S3 S4 S5" and reports.saved.count(`class="alarm"`) == 1
  expect reports.long_stays().lines() == ["11 S5 at least 890ms ~330ms 1 +4.1s STILL THERE 0"]
  expect reports.printed.contains("▶ S5 ") and reports.say("Left out 1 state ")
}

test "named states are left out too, even one that was never visited" with scenarios {
  states = "Reloading | auto | advice: reloading\nStopping | auto | advice: stopping\n"
  one = watch_rare_states("--states line --min-visits 1", states)
  expect one.say("Reloading") and not one.say("Stopping")
  expect one.say("Left out 1 state with fewer than 1 visit: 0ms, 0.0% of the time.")

  five = watch_rare_states("--states line --min-visits 5", states)
  expect not five.say("Reloading") and not five.say("Stopping")
  expect five.say("Left out 2 states with fewer than 5 visits: 400ms, 1.2% of the time.")
}

test "the draft has the states that the reports leave out" with scenarios {
  drafted = watch_rare_states("--min-visits 10 --draft new").draft
  expect drafted.lines().size == 6 and drafted == watch_rare_states("--draft new").draft
  expect drafted.ends_with("? | auto | advice: reloading\n? | auto | advice: starting\n")
}

test "SIGUSR1's report leaves states out by their visits so far" with scenarios {
  with_workers(() => {
    process = start_command("--parent 10 --every 500ms --min-visits 6 --out report.html")
    slow_line(rounds: 1).play(process)
    for pid in three_workers { retitle(pid, "advice: idle") }
    wait(500ms)
    process.signal(:usr1)
    wait(100ms)
    note = "Left out 1 state with fewer than 6 visits: 6.0s, 57.1% of the time."
    expect process.stdout().contains(note) and saved_page().contains(note)

    slow_line(rounds: 1).play(process)
    process.signal(:int)
    expect process.wait_for_exit(1m) == 0
    expect process.stdout().count("Left out") == 1 and not saved_page().contains("Left out")
  })
}

test "a --min-visits that isn't a whole number from 1 up is refused before watching"
    with scenarios {
  with_workers(() => {
    refusal = run_command("--parent 10 --min-visits {each("0", "2.5", "few", "-1")}")
    expect refusal.exit_code == 2
      and refusal.stderr.contains("--min-visits")
      and refusal.stdout == ""
    expect run_command("--help").stdout.contains("--min-visits N")
  })
}

test "a draft has the pins in their order, so a tie goes the same way once it's loaded"
    with scenarios {
  pinned = Line {}.watch("--for 3s --pin '*: saving call=*' --pin 'advice: * call=*' --draft new")
  expect pinned.drafted().pick(["template"]) == ["*: saving call=*", "advice: * call=*", "*: idle"]
  expect Line {}.watch("--for 3s --states line", pinned.draft)
      .states()
      .pick(["template", "time", "share"])
    == [
      "*: saving call=*  (pinned) 5.9s 24.7%",
      "*: idle  (pinned) 6.0s 25.3%",
      "advice: * call=*  (pinned) 12.0s 50.0%",
    ]
}

test "a comment at the end of a line is refused, and one on a line of its own is skipped"
    with scenarios {
  with_workers(() => {
    write_file("line", "# mine\nSave | 1ms | advice: saving call=*  # the slow one\n")
    refusal = run_command("--parent 10 --for 1s --states line")
    expect refusal.exit_code == 2 and refusal.stdout == ""
    expect refusal.stderr.contains("line 2: a comment needs a line of its own")
  })

  states = "# the slow one\nSave | 1ms | advice: saving call=*\n"
  stays = Line {}.watch("--for 3s --states line", states).long_stays()
  expect Set.of(stays.pick(["pid", "state"])) == Set.of(eight_workers.map(pid => "{pid} S1 Save"))
}

test "titles with a # are drafted and loaded, and a --pin may have one between spaces"
    with scenarios {
  line = Line { round: "idle/call #N/line # N", rounds: 20 }
  drafted = line.watch("--for 3s --draft new")
  expect drafted.drafted().pick(["template"])
    == ["advice: idle", "advice: call #*", "advice: line #*"]
  expect line.watch("--for 3s --states line", drafted.draft)
      .states()
      .pick(["template", "time", "share"])
    == [
      "advice: idle  (pinned) 8.0s 33.7%",
      "advice: call #*  (pinned) 8.0s 33.3%",
      "advice: line #*  (pinned) 7.9s 33.0%",
    ]
  expect line.watch("--for 3s --pin 'advice: line # *' --draft new").drafted().pick(["template"])[0]
    == "advice: line #*"
}
