// Long stays, by the limits from the samples, from --limit and from the states file.
import server/scenarios { run_command, write_file }
import ../main { with_workers }
import ./line { Detour, Line, call_states, eight_workers, stuck_in, ten_calls }
import ./reports { saved_page }

test "workers that were all stuck before the watch are pointed out by --limit" with scenarios {
  stuck = stuck_in("saving call=5")
  low = stuck.watch("--for 3s --limit 1s")
  expect low.long_stays().lines()
    == eight_workers.map(pid => "{pid} S1 at least 3.0s =1.0s 1 unseen STILL THERE 0")
  expect low.say("An = marks the limit that was given with --limit.") and not low.say("p90 and the")

  high = stuck.watch("--for 3s --limit 60s")
  expect high.long_stays().rows.is_empty() and high.say("None.") and not high.say("Too early")

  without = stuck.watch("--for 3s")
  expect without.long_stays().rows.is_empty()
    and without.say("Too early")
    and without.say("--limit")
}

test "workers that were all stuck before the watch are pointed out by their line's limit"
    with scenarios {
  reports = stuck_in("saving call=5").watch("--for 3s --states line", call_states)
  expect reports.long_stays().lines() == eight_workers.map(
    pid => "{pid} S1 Saving <notes> at least 3.0s =1.0s 1 unseen STILL THERE 0"
  )
  expect not reports.say("p90 and the")
  expect reports.say("Never judged, as the --states file says: S2 Waiting for work.")
  expect reports.printed.contains("Too early to say for S3 Ringing, S4: ")
  expect reports.saved.contains("Too early to say for S3 Ringing, S4 (not named): ")
}

// Five rounds, in the third of which these workers take 2 s to save.
fn stalling(workers: [Int]) -> Line {
  stall = Detour { workers, round: 3, word: "saving", length: 2s }
  Line { rounds: 5, beat: 100ms, detours: [stall], exits: true }
}

test "workers that all stall at once are pointed out by --limit" with scenarios {
  line = stalling(eight_workers)
  (limited, without) = (line.watch("--for 4s --limit 1s"), line.watch("--for 4s"))
  expect limited.printed.contains("S4 advice: saving call=*\n")
  expect limited.long_stays().pick(["pid", "state", "for", "limit", "times"]).sorted()
    == eight_workers.map(pid => "{pid} S4 2.0s =1.0s 1")
  expect not limited.say("STILL THERE")
  expect without.long_stays().rows.is_empty() and without.say("None.")
  expect limited.printed.cut_text("UNUSUALLY").0 == without.printed.cut_text("UNUSUALLY").0
}

test "a state keeps its own limit if that's below --limit" with scenarios {
  reports = stalling([11]).watch("--for 4s --limit 60s")
  expect reports.printed.contains("S4 advice: saving call=*\n")
  expect reports.long_stays().pick(["pid", "state", "for", "limit", "times"])
    == ["11 S4 2.0s 330ms 1"]
  expect not reports.say("--limit") and reports.say("p90 and the")
}

test "a line's limit replaces --limit and the learned one, and `never` lets a lull pass"
    with scenarios {
  line = Line {
    ..ten_calls(),
    detours: [
      Detour { round: 3, word: "idle", length: 2s },
      Detour { workers: [11], round: 5, word: "saving", length: 700ms },
      Detour { workers: [12], round: 5, word: "saving", length: 1500ms },
      Detour { workers: [13], round: 5, word: "ringing", length: 700ms },
    ],
  }

  reports = line.watch("--for 8s --states line --limit 500ms", call_states)
  expect reports.long_stays().pick(["pid", "state", "for", "limit", "times"])
    == ["12 S4 Saving <notes> 1.5s =1.0s 1", "13 S2 Ringing 700ms 330ms 1"]
  expect reports.say("An = marks the limit that was given in the --states file.")
}

test "any states file has the unjudged states listed, and then nothing says that they're fine"
    with scenarios {
  empty = stuck_in("idle").watch("--for 1s --states line", "")
  expect empty.say("Too early to say for S1: ") and not empty.say("None.")

  unlimited = stuck_in("idle").watch("--for 1s --states line --limit 1ms", "All | never | *")
  expect unlimited.printed.ends_with("STAYS\nNever judged, as the --states file says: S1 All.\n")
}

test "a --limit that isn't a positive duration is refused before watching" with scenarios {
  with_workers(() => {
    write_file("report.html", "old")
    refusal = run_command("--parent 10 --out report.html --limit {each("0s", "-1s", "soon")}")
    expect refusal.exit_code == 2 and refusal.stderr.contains("--limit") and refusal.stdout == ""
    expect saved_page() == "old"
  })
}
