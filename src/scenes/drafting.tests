// What --draft writes, how it loads again, and the files that it leaves alone.
import file_details
import server/scenarios { read_file, run_command, start_command, wait, write_file }
import ../helpers { regulars }
import ../main { with_workers }
import ./line { Detour, Line, busy_line, call_states, call_templates, eight_workers, ten_calls }
import ./reports { saved_page }

test "a good day's draft points out the workers that all stall on a bad one" with scenarios {
  drafted = ten_calls().watch("--for 5s --draft new").draft
  expect drafted == call_templates.map(template => "? | 330ms | {template}\n").join("")

  stall = Detour { round: 3, word: "saving", length: 2s }
  line = Line { ..ten_calls(), rounds: 5, detours: [stall] }
  bad_day = line.watch("--for 5s --states line", drafted)
  expect bad_day.printed.contains("S4 advice: saving call=*\n")
  expect bad_day.long_stays().pick(["pid", "state", "for", "limit", "times"]).sorted()
    == eight_workers.map(pid => "{pid} S4 2.0s =330ms 1")
  expect bad_day.saved.count("<rect") == 5 and bad_day.saved.count(" (not named)</text>") == 4
  expect line.watch("--for 5s").long_stays().rows.is_empty()
}

test "callers' names in a draft stay off the page, and a draft adds to the file" with scenarios {
  first = busy_line().watch("--for 2s --draft new")
  expect first.drafted().pick(["template"]) == first.states().pick(["template"])
  expect first.draft.contains(" | advice: talking to amina\n")

  saved = busy_line().watch("--for 2s --states line", first.draft).saved
  for name in regulars { expect not saved.contains(name.lower_ascii()) }

  mine = "# mine\nTalking | 1s | advice: talking to *"
  expect busy_line().watch("--for 2s --states line --draft new", mine).draft
    == "{mine}\n? | 120ms | advice: idle\n"
}

test "a draft has the pins in their order, so a tie goes the same way once it's loaded"
    with scenarios {
  pinned = Line {}.watch("--for 3s --pin '*: saving call=*' --pin 'advice: * call=*' --draft new")
  expect pinned.drafted().pick(["template"]) == ["*: saving call=*", "advice: * call=*", "*: idle"]
  expect Line {}.watch("--for 3s --states line", pinned.draft)
      .states()
      .pick(["template", "time", "share"])
    == [
      "*: saving call=*  (pinned) 5.9s 24.7%",
      "*: idle  (pinned) 6.0s 25.3%",
      "advice: * call=*  (pinned) 12.0s 50.0%",
    ]
}

test "titles with a # are drafted and loaded, and a --pin may have one between spaces"
    with scenarios {
  line = Line { round: "idle/call #N/line # N", rounds: 20 }
  drafted = line.watch("--for 3s --draft new")
  expect drafted.drafted().pick(["template"])
    == ["advice: idle", "advice: call #*", "advice: line #*"]
  expect line.watch("--for 3s --states line", drafted.draft)
      .states()
      .pick(["template", "time", "share"])
    == [
      "advice: idle  (pinned) 8.0s 33.7%",
      "advice: call #*  (pinned) 8.0s 33.3%",
      "advice: line #*  (pinned) 7.9s 33.0%",
    ]
  expect line.watch("--for 3s --pin 'advice: line # *' --draft new").drafted().pick(["template"])[0]
    == "advice: line #*"
}

test "a draft that would replace a file, or can't be written, is refused before watching"
    with scenarios {
  with_workers(() => {
    write_file("line", call_states)
    scenarios.main_host().run_function(() => file_details.make_symlink("new", "link"))
    cases = [
      ("--draft line", "already exists"),
      ("--draft link", "already exists"),
      ("--states line --draft ./line", "already exists"),
      ("--draft new --out ./new", "--draft and --out are the same file"),
      ("--draft new --out link", "--draft and --out are the same file"),
      ("--draft missing/new", "no such file or folder"),
    ]
    for (arguments, complaint) in cases {
      refusal = run_command("--parent 10 {arguments}")
      expect refusal.exit_code == 2 and refusal.stderr.contains(complaint) and refusal.stdout == ""
      expect read_file("line") == call_states and read_file("new") is none
    }
  })
}

test "a watch that finds no worker writes no draft" with scenarios {
  with_workers(() => {
    expect run_command("--prefix advise: --for 1s --draft new").exit_code == 1
    expect read_file("new") is none
  })
}

test "SIGUSR1 writes no draft, and a file that appears during the watch stays" with scenarios {
  ten_calls().set_up(() => {
    process = start_command("--parent 10 --every 10ms --for 5s --draft new --out report.html")
    ten_calls().play(process)
    wait(100ms)
    process.signal(:usr1)
    wait(200ms)
    expect saved_page().contains("for 4.1s") and read_file("new") is none

    write_file("new", "mine")
    expect process.wait_for_exit(1m) == 3 and process.stderr().contains("the draft wasn't saved")
    expect saved_page().contains("for 5.0s") and process.stdout().contains("for 5.0s")
    expect read_file("new") == "mine"
  })
}

test "a watch that a signal or a failure ends is still drafted" with scenarios {
  with_workers(() => {
    process = start_command("--parent 10 --draft new")
    wait(1s)
    exit_code = each(0, 1, 3)
    if exit_code == 3 { process.close_output() }
    if exit_code == 1 { write_file("/proc/11/stat", "nonsense") } else { process.signal(:int) }
    expect process.wait_for_exit(1m) == exit_code
    expect read_file("new") == "? | auto | advice: idle\n"
  })
}

test "a full disk leaves no part of a draft" with scenarios {
  with_workers(() => {
    process = start_command("--parent 10 --for 5s --draft new")
    wait(1s)
    scenarios.set_disk_fault(:full)
    expect process.wait_for_exit(1m) == 3 and process.stdout().contains("advice: idle")
    expect read_file("new") is none
  })
}

test "of two watches that draft one file at the same time, one saves it and the other fails"
    with scenarios {
  with_workers(() => {
    pins: List<Str> = ["advice: *", "* idle"]
    processes = pins.map(pin => start_command("--parent 10 --for 1s --draft new --pin '{pin}'"))
    exit_codes = processes.map(process => process.wait_for_exit(1m) else -1)
    expect exit_codes.sorted() == [0, 3]
    expect read_file("new") == "? | auto | {pins[if exit_codes[0] == 0 { 0 } else { 1 }]}\n"
  })
}
