// These tests run the real main on a simulated machine, and so do those in scenes/, which has a
// file for each subject. There, line.tests plays a line and reports.tests reads its reports. The
// scripts in test/ use real workers.
import file_details
import server/scenarios {
  CommandResult, read_file, remove_file, run_command, start_command, wait, write_file,
}
import ./helpers { regulars, stat_line }
import ./scenes/line {
  Detour, Line, busy_line, call_states, call_templates, eight_workers, slow_line, stuck_in,
  ten_calls,
}
import ./scenes/reports { Reports, saved_page }

pub const three_workers: List<Int> = [11, 12, 13]

pub fn retitle(pid: Int, title: Str) { write_file("/proc/{pid}/cmdline", title) }

// Runs a scene in which process 10 has these workers, each with this title.
pub fn with_workers(workers: [Int] = three_workers, title: Str = "advice: idle", scene: fn()) {
  scenarios.run(main, autostart: false, () => {
    for pid in workers {
      write_file("/proc/{pid}/stat", stat_line(pid, parent: 10))
      retitle(pid, title)
    }

    scene()
  })
}

test "a watch learns the states, times them and finds the stuck worker" with scenarios {
  with_workers(() => {
    process = start_command("--parent 10 --every 500ms --for 40s")
    slow_line(rounds: 8).play(process)
    retitle(13, "advice: idle")
    for pid in [11, 12] { remove_file("/proc/{pid}/stat") }
    expect process.wait_for_exit(1m) == 0

    report = process.stdout()
    expect report.starts_with("Watched 3 workers for 40.0s")
    expect report.contains("24           0    2.0s  2.0s     2.0s  advice: talking to * [call *]\n")
    expect report.contains(" 13  S1     at least 15.5s   4.5s      1  +24.5s  STILL THERE")
    expect not report.contains(each("amina", "joseph", "Grace", "Otieno", "254", "77"))
  })
}

test "what was seen before sampling failed is still reported" with scenarios {
  with_workers(() => {
    process = start_command("--pid 11 --pin 'advice: idle' --every 1s")
    wait(2500ms)
    write_file("/proc/11/stat", "nonsense")
    expect process.wait_for_exit(1s) == 1
    expect process.stderr() == "titles: sampling failed: /proc/11/stat isn't in Linux's format\n"
    expect process.stdout().contains("advice: idle  (pinned)")
  })
}

test "a report that nobody reads is a failure" with scenarios {
  with_workers(() => {
    process = start_command("--parent 10 --for 1s")
    process.close_output()
    expect process.wait_for_exit(1m) == 3
  })
}

test "finding no workers is a failure" with scenarios {
  with_workers(() => {
    expect run_command("--parent 99 --for 1s")
      == CommandResult { exit_code: 1, stderr: "titles: no workers were found\n" }
  })
}

test "a wrong command line is refused before watching" with scenarios {
  with_workers(() => {
    cases = [
      ("--for 1s", "say which workers to watch"),
      ("--pid 0", "--pid"),
      ("--pid 11 --out missing/report.html", "no such file or folder"),
      ("--prefix=", "can't be empty"),
      ("--pid 11 --every 0s", "at least 1ms"),
      ("--pid 11 --min-workers 1", "--min-workers"),
      ("--pid 11 --pin worker-*", "a * has to stand for whole words"),
    ]
    for (arguments, complaint) in cases {
      refusal = run_command(arguments)
      expect refusal.exit_code == 2 and refusal.stderr.contains(complaint)
    }
  })
}

// Returns the printed states and transitions, without the names of `call_states` or any padding.
fn Reports.figures(self) -> List<Text> {
  var text = copy @printed.cut_text("UNUSUALLY").0
  for name in ["Waiting for work", "Ringing", "Saving <notes>", "|"] {
    text = text.replace(name, "")
  }

  text.lines().map(line => line.words().list().join(" "))
}

test "the file's states are pins, with names in both reports, and templates only in print"
    with scenarios {
  named = ten_calls().watch("--for 5s --states line", call_states)
  pins = call_templates.map(template => "--pin '{template}'").join(" ")
  pinned = ten_calls().watch("--for 5s {pins}")
  expect named.figures() == pinned.figures() and named.long_stays().rows.is_empty()
  for template in call_templates { expect named.printed.contains("  {template}  (pinned)\n") }

  for name in ["S1 Waiting for work", "S2 Ringing", "S4 Saving <notes>"] {
    expect named.printed.contains("\n{name}  ")
    expect named.printed.contains("\n{name} | advice: ")
      and named.printed.contains("▶ {name} | advice: ")
  }

  for name in ["S1 Waiting for work", "S2 Ringing", "S3 (not named)", "S4 Saving &lt;notes&gt;"] {
    expect named.saved.contains(">{name}</td>") and named.saved.contains(">{name}</text>")
  }

  for word in ["advice", "talking", "call=", "(pinned)", ">template<"] {
    expect not named.saved.contains(word)
  }

  expect named.saved.count("naming it in a --states file") == 1
  expect named.say("None.") and not named.say("Too early")
  expect named.say("Never judged, as the --states file says: S1 Waiting for work.")
}

test "a pin in the file wins a tie with a --pin" with scenarios {
  tie = stuck_in("a b").watch("--for 1s --pin 'advice *' --states line", "Mine | auto | * b")
  expect tie.printed.contains("\nS1 Mine        8 ")
}

test "a wrong line in the file is refused before watching, by its number" with scenarios {
  with_workers(() => {
    cases = [
      ("Busy | advice: busy", "expected NAME | LIMIT | TEMPLATE"),
      ("Busy | 0s | advice: busy", "the limit"),
      ("Busy | soon | advice: busy", "the limit"),
      (" | auto | advice: busy", "the name"),
      ("Idle | auto | advice: busy", "an earlier line has the same name"),
      ("Busy | auto | advice:   idle", "can't pin the template: it's the same as an earlier pin"),
      ("Busy | auto | advice: bu*", "can't pin the template: a * has to stand for whole words"),
    ]
    for (line, complaint) in cases {
      write_file("line", "Idle | auto | advice: idle\n{line}\n")
      refusal = run_command("--parent 10 --states line")
      expect refusal.exit_code == 2 and refusal.stdout == ""
      expect refusal.stderr.contains("line 2: {complaint}")
    }
  })
}

test "a template may have a | in it, and the file may be empty" with scenarios {
  states = "Idle | auto | advice: idle\nBusy | 1m30s | advice: a | b\n"
  expect stuck_in("a|b")
    .watch("--for 1s --states line", states).printed
    .contains("\nS1 Busy        8 ")
  expect stuck_in("idle").watch("--for 1s --states line", "").printed.contains("  advice: idle\n")
}

test "a file that's missing, is also --out or has a --pin's template is refused" with scenarios {
  with_workers(() => {
    write_file("line", call_states)
    cases = [
      ("--states missing", "no such file"),
      ("--states line --out ./line", "--states and --out are the same file"),
      ("--states line --pin 'advice: idle'", "the same as an earlier pin"),
    ]
    for (arguments, complaint) in cases {
      refusal = run_command("--parent 10 {arguments}")
      expect refusal.exit_code == 2 and refusal.stderr.contains(complaint)
      expect refusal.stdout == "" and read_file("line") == call_states
    }
  })
}

test "a good day's draft points out the workers that all stall on a bad one" with scenarios {
  drafted = ten_calls().watch("--for 5s --draft new").draft
  expect drafted == call_templates.map(template => "? | 330ms | {template}\n").join("")

  stall = Detour { round: 3, word: "saving", length: 2s }
  line = Line { ..ten_calls(), rounds: 5, detours: [stall] }
  bad_day = line.watch("--for 5s --states line", drafted)
  expect bad_day.printed.contains("S4 advice: saving call=*\n")
  expect bad_day.long_stays().pick(["pid", "state", "for", "limit", "times"]).sorted()
    == eight_workers.map(pid => "{pid} S4 2.0s =330ms 1")
  expect bad_day.saved.count("<rect") == 5 and bad_day.saved.count(" (not named)</text>") == 4
  expect line.watch("--for 5s").long_stays().rows.is_empty()
}

test "callers' names in a draft stay off the page, and a draft adds to the file" with scenarios {
  first = busy_line().watch("--for 2s --draft new")
  expect first.drafted().pick(["template"]) == first.states().pick(["template"])
  expect first.draft.contains(" | advice: talking to amina\n")

  saved = busy_line().watch("--for 2s --states line", first.draft).saved
  for name in regulars { expect not saved.contains(name.lower_ascii()) }

  mine = "# mine\nTalking | 1s | advice: talking to *"
  expect busy_line().watch("--for 2s --states line --draft new", mine).draft
    == "{mine}\n? | 120ms | advice: idle\n"
}

test "a draft that would replace a file, or can't be written, is refused before watching"
    with scenarios {
  with_workers(() => {
    write_file("line", call_states)
    scenarios.main_host().run_function(() => file_details.make_symlink("new", "link"))
    cases = [
      ("--draft line", "already exists"),
      ("--draft link", "already exists"),
      ("--states line --draft ./line", "already exists"),
      ("--draft new --out ./new", "--draft and --out are the same file"),
      ("--draft new --out link", "--draft and --out are the same file"),
      ("--draft missing/new", "no such file or folder"),
    ]
    for (arguments, complaint) in cases {
      refusal = run_command("--parent 10 {arguments}")
      expect refusal.exit_code == 2 and refusal.stderr.contains(complaint) and refusal.stdout == ""
      expect read_file("line") == call_states and read_file("new") is none
    }
  })
}

test "a watch that finds no worker writes no draft" with scenarios {
  with_workers(() => {
    expect run_command("--prefix advise: --for 1s --draft new").exit_code == 1
    expect read_file("new") is none
  })
}

test "SIGUSR1 writes no draft, and a file that appears during the watch stays" with scenarios {
  ten_calls().set_up(() => {
    process = start_command("--parent 10 --every 10ms --for 5s --draft new --out report.html")
    ten_calls().play(process)
    wait(100ms)
    process.signal(:usr1)
    wait(200ms)
    expect saved_page().contains("for 4.1s") and read_file("new") is none

    write_file("new", "mine")
    expect process.wait_for_exit(1m) == 3 and process.stderr().contains("the draft wasn't saved")
    expect saved_page().contains("for 5.0s") and process.stdout().contains("for 5.0s")
    expect read_file("new") == "mine"
  })
}

test "a watch that a signal or a failure ends is still drafted" with scenarios {
  with_workers(() => {
    process = start_command("--parent 10 --draft new")
    wait(1s)
    exit_code = each(0, 1, 3)
    if exit_code == 3 { process.close_output() }
    if exit_code == 1 { write_file("/proc/11/stat", "nonsense") } else { process.signal(:int) }
    expect process.wait_for_exit(1m) == exit_code
    expect read_file("new") == "? | auto | advice: idle\n"
  })
}

test "a full disk leaves no part of a draft" with scenarios {
  with_workers(() => {
    process = start_command("--parent 10 --for 5s --draft new")
    wait(1s)
    scenarios.set_disk_fault(:full)
    expect process.wait_for_exit(1m) == 3 and process.stdout().contains("advice: idle")
    expect read_file("new") is none
  })
}

test "of two watches that draft one file at the same time, one saves it and the other fails"
    with scenarios {
  with_workers(() => {
    pins: List<Str> = ["advice: *", "* idle"]
    processes = pins.map(pin => start_command("--parent 10 --for 1s --draft new --pin '{pin}'"))
    exit_codes = processes.map(process => process.wait_for_exit(1m) else -1)
    expect exit_codes.sorted() == [0, 3]
    expect read_file("new") == "? | auto | {pins[if exit_codes[0] == 0 { 0 } else { 1 }]}\n"
  })
}

test "a draft has the pins in their order, so a tie goes the same way once it's loaded"
    with scenarios {
  pinned = Line {}.watch("--for 3s --pin '*: saving call=*' --pin 'advice: * call=*' --draft new")
  expect pinned.drafted().pick(["template"]) == ["*: saving call=*", "advice: * call=*", "*: idle"]
  expect Line {}.watch("--for 3s --states line", pinned.draft)
      .states()
      .pick(["template", "time", "share"])
    == [
      "*: saving call=*  (pinned) 5.9s 24.7%",
      "*: idle  (pinned) 6.0s 25.3%",
      "advice: * call=*  (pinned) 12.0s 50.0%",
    ]
}

test "a comment at the end of a line is refused, and one on a line of its own is skipped"
    with scenarios {
  with_workers(() => {
    write_file("line", "# mine\nSave | 1ms | advice: saving call=*  # the slow one\n")
    refusal = run_command("--parent 10 --for 1s --states line")
    expect refusal.exit_code == 2 and refusal.stdout == ""
    expect refusal.stderr.contains("line 2: a comment needs a line of its own")
  })

  states = "# the slow one\nSave | 1ms | advice: saving call=*\n"
  stays = Line {}.watch("--for 3s --states line", states).long_stays()
  expect Set.of(stays.pick(["pid", "state"])) == Set.of(eight_workers.map(pid => "{pid} S1 Save"))
}

test "titles with a # are drafted and loaded, and a --pin may have one between spaces"
    with scenarios {
  line = Line { round: "idle/call #N/line # N", rounds: 20 }
  drafted = line.watch("--for 3s --draft new")
  expect drafted.drafted().pick(["template"])
    == ["advice: idle", "advice: call #*", "advice: line #*"]
  expect line.watch("--for 3s --states line", drafted.draft)
      .states()
      .pick(["template", "time", "share"])
    == [
      "advice: idle  (pinned) 8.0s 33.7%",
      "advice: call #*  (pinned) 8.0s 33.3%",
      "advice: line #*  (pinned) 7.9s 33.0%",
    ]
  expect line.watch("--for 3s --pin 'advice: line # *' --draft new").drafted().pick(["template"])[0]
    == "advice: line #*"
}
