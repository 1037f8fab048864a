// These tests run the real main on a simulated machine, and so do those in scenes/, which has a
// file for each subject. There, line.tests plays a line and reports.tests reads its reports. The
// scripts in test/ use real workers.
import server/scenarios { CommandResult, remove_file, run_command, start_command, wait, write_file }
import ./helpers { stat_line }
import ./scenes/line { Line, slow_line }

pub const three_workers: List<Int> = [11, 12, 13]

pub fn retitle(pid: Int, title: Str) { write_file("/proc/{pid}/cmdline", title) }

// Runs a scene in which process 10 has these workers, each with this title.
pub fn with_workers(workers: [Int] = three_workers, title: Str = "advice: idle", scene: fn()) {
  scenarios.run(main, autostart: false, () => {
    for pid in workers {
      write_file("/proc/{pid}/stat", stat_line(pid, parent: 10))
      retitle(pid, title)
    }

    scene()
  })
}

test "a watch learns the states, times them and finds the stuck worker" with scenarios {
  with_workers(() => {
    process = start_command("--parent 10 --every 500ms --for 40s")
    slow_line(rounds: 8).play(process)
    retitle(13, "advice: idle")
    for pid in [11, 12] { remove_file("/proc/{pid}/stat") }
    expect process.wait_for_exit(1m) == 0

    report = process.stdout()
    expect report.starts_with("Watched 3 workers for 40.0s")
    expect report.contains("24           0    2.0s  2.0s     2.0s  advice: talking to * [call *]\n")
    expect report.contains(" 13  S1     at least 15.5s   4.5s      1  +24.5s  STILL THERE")
    expect not report.contains(each("amina", "joseph", "Grace", "Otieno", "254", "77"))
  })
}

test "two workers are too few to learn a word, unless --min-workers says otherwise" with scenarios {
  line = Line { workers: [11, 12], rounds: 20 }
  usual = line.watch("--for 4s")
  expect usual.states().pick(["template"]).sorted() == ["*", "*=*"]
  expect usual.say("It takes 3 workers to learn a word")

  lowered = line.watch("--for 4s --min-workers 2")
  expect not lowered.say("to learn a word")
  expect lowered.states().pick(["template"])
    == ["advice: idle", "advice: ringing call=*", "advice: talking call=*", "advice: saving call=*"]
}

test "what was seen before sampling failed is still reported" with scenarios {
  with_workers(() => {
    process = start_command("--pid 11 --pin 'advice: idle' --every 1s")
    wait(2500ms)
    write_file("/proc/11/stat", "nonsense")
    expect process.wait_for_exit(1s) == 1
    expect process.stderr() == "titles: sampling failed: /proc/11/stat isn't in Linux's format\n"
    expect process.stdout().contains("advice: idle  (pinned)")
  })
}

test "a report that nobody reads is a failure" with scenarios {
  with_workers(() => {
    process = start_command("--parent 10 --for 1s")
    process.close_output()
    expect process.wait_for_exit(1m) == 3
  })
}

test "finding no workers is a failure" with scenarios {
  with_workers(() => {
    expect run_command("--parent 99 --for 1s")
      == CommandResult { exit_code: 1, stderr: "titles: no workers were found\n" }
  })
}

test "a wrong command line is refused before watching" with scenarios {
  with_workers(() => {
    cases = [
      ("--for 1s", "say which workers to watch"),
      ("--pid 0", "--pid"),
      ("--pid 11 --out missing/report.html", "no such file or folder"),
      ("--prefix=", "can't be empty"),
      ("--pid 11 --every 0s", "at least 1ms"),
      ("--pid 11 --min-workers 1", "--min-workers"),
      ("--pid 11 --pin worker-*", "a * has to stand for whole words"),
    ]
    for (arguments, complaint) in cases {
      refusal = run_command(arguments)
      expect refusal.exit_code == 2 and refusal.stderr.contains(complaint)
    }
  })
}
