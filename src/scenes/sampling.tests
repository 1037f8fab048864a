// Samples that come late, and titles that are read half written.
import server/scenarios { run_command, start_command, wait, write_file }
import ../helpers { stat_line }
import ../main { retitle, with_workers }
import ./line { Line, Stop, stuck_in }
import ./reports { Reports }

test "a report says so if the samples couldn't keep to the beat" with scenarios {
  with_workers(() => {
    expect run_command("--parent 10 --every 1ms --for 1s").stdout.contains("couldn't keep up")
    expect not run_command("--parent 10 --for 1s").stdout.contains("couldn't keep up")
  })
}

// Worker 11 is read before the stall, and 13 after it. Neither skips `talking`.
test "a stall in the middle of a sample has no transition across it" with scenarios {
  with_workers(() => {
    process = start_command("--parent 10 --every 1s --for 70s --pin '* idle' --pin '* saving'")
    wait(2500ms)
    scenarios.set_disk_fault(:stalled("/proc/12"))
    for title in ["advice: talking", "advice: saving"] {
      wait(30s)
      for pid in [11, 13] { retitle(pid, title) }
    }

    scenarios.set_disk_fault(:ok)
    expect process.wait_for_exit(1m) == 0
    expect process.stdout().contains("Sampling stalled 1 time.")
    expect process.stdout().contains("TRANSITIONS\nNone were seen.")
  })
}

test "a stall isn't counted as a short pause" with scenarios {
  reports = Line { rounds: 50, stops: [Stop { at: 5s, length: 1500ms }] }.watch("--for 10s")
  expect reports.say("Sampling stalled 1 time.") and not reports.say("pause")
  expect reports.long_stays().rows.is_empty()
}

test "a short pause in the watcher is told of, and isn't blamed on the workers" with scenarios {
  reports = Line { rounds: 50, stops: [Stop { at: 5s, length: 300ms }] }.watch("--for 10s")
  expect reports.long_stays().rows.is_empty() and reports.say("None.")
  expect reports.say(
    "Sampling had 1 short pause, and the longest was 305ms. Transitions across a pause may be wrong."
  )
  expect not reports.say("stall")
  expect reports.states().pick(["template", "time", "share"]) == [
    "advice: talking call=* 19.6s 24.6%",
    "advice: saving call=* 21.8s 27.4%",
    "advice: idle 19.2s 24.1%",
    "advice: ringing call=* 19.2s 24.0%",
  ]
}

test "a stuck worker is listed just if it's over the limit without the short pause" with scenarios {
  (limit, is_paused, is_listed) =
    each(("3s", true, true), ("5800ms", true, false), ("5800ms", false, true))
  stops: List<Stop> = if is_paused { [Stop { at: 3s, length: 500ms }] } else { [] }
  reports = Line { ..stuck_in("saving"), workers: [11], stops }.watch("--for 6s --limit {limit}")
  expect reports.states().pick(["time", "share"]) == ["6.0s 100.0%"]
  expect reports.long_stays().pick(["pid", "state", "for", "ended"])
    == if is_listed { ["11 S1 at least 6.0s STILL THERE"] } else { [] }
}

test "of two short pauses in one stay, just the longer is taken off" with scenarios {
  stops: List<Stop> = [Stop { at: 2s, length: 300ms }, Stop { at: 4s, length: 500ms }]
  line = Line { ..stuck_in("saving"), workers: [11], stops }
  low = line.watch("--for 6s --limit 5300ms")
  expect low.say("Sampling had 2 short pauses, and the longest was 505ms.")
  expect low.long_stays().pick(["pid", "for", "ended"]) == ["11 at least 6.0s STILL THERE"]
  expect line.watch("--for 6s --limit 5700ms").long_stays().rows.is_empty()
}

test "a stall cuts a stuck worker's stay in two, and each part is judged alone" with scenarios {
  line = Line { ..stuck_in("saving"), workers: [11], stops: [Stop { at: 2500ms, length: 1500ms }] }
  expect line.watch("--for 6s --limit 1s").long_stays().pick(["pid", "for", "began", "ended"])
    == ["11 at least 1.9s unseen STILL THERE", "11 at least 2.5s unseen unseen"]

  high = line.watch("--for 6s --limit 3s")
  expect high.say("Sampling stalled 1 time.") and high.say("None.")
  expect high.long_stays().rows.is_empty()
}

test "a worker in a fast retry loop is pointed out, though its title is read half written"
    with scenarios {
  pieces: List<Str> = ["", "advice: retrying attempt=", "\0".repeat(14) + "ing attempt=4208990"]
  with_workers(() => {
    write_file("/proc/11/stat", stat_line(11, parent: 10, state: "R"))
    retitle(11, "advice: retrying attempt=0")
    process = start_command("--pid 11 --for 20s --limit 5s --pin 'advice: retrying attempt=*'")
    wait(50ms)
    for tick in 0..200 {
      retitle(11, if tick % 2 == 0 { pieces[tick % 3] } else { "advice: retrying attempt={tick}" })
      wait(100ms)
    }

    expect process.wait_for_exit(1m) == 0
    expect process.stdout()
      .contains(" 11  S1     at least 20.0s  =5.0s      1  unseen  STILL THERE")
    expect process.stdout().contains("TRANSITIONS\nNone were seen.")
  })
}

test "a sleeping worker is believed, even if its title is a piece of its last one" with scenarios {
  options = "--for 3s --pin 'advice: idle in transaction' --pin 'advice: idle'"
  round = "idle in transaction/idle/saving call=N"
  reports = Line { first_title: "idle in transaction", round, rounds: 20 }.watch(options)
  expect reports.states().pick(["template", "time", "share"]) == [
    "advice: idle in transaction  (pinned) 8.0s 33.7%",
    "advice: idle  (pinned) 8.0s 33.3%",
    "advice: saving call=* 7.9s 33.0%",
  ]

  stuck_in("idle").set_up(() => {
    process = start_command("--parent 10 --every 10ms --for 1s")
    wait(495ms)
    retitle(11, "")
    expect process.wait_for_exit(1m) == 0
    expect Reports { printed: process.stdout() }.states().pick(["template", "time", "share"])
      == ["advice: idle 7.5s 93.8%", "(empty title) 500ms 6.3%"]
  })
}
