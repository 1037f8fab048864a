// Which processes are workers, and whether their starts were seen.
import server/scenarios { CommandResult, run_command, start_command, wait, write_file }
import ../helpers { stat_line }
import ../main { retitle, with_workers }
import ./reports { Reports }

test "a worker has to meet both --parent and --pid" with scenarios {
  with_workers(() => {
    write_file("/proc/21/stat", stat_line(21, parent: 20))
    retitle(21, "advice: idle")
    expect run_command("--parent 10 --pid 11 --pid 21 --for 1s").stdout
      .starts_with("Watched 1 worker ")
    expect run_command("--parent 10 --pid 21 --for 1s")
      == CommandResult { exit_code: 1, stderr: "titles: no workers were found\n" }
  })
}

// Returns how many visits to a pinned state were complete, and how many workers started in it.
fn complete_and_started(report: Str, state: Str) -> (Int, Int) {
  reports = Reports { printed: report }
  [complete] = reports.states().having("template", "{state}  (pinned)").pick(["complete"]) else {
    panic("no {state}")
  }

  starts = reports.transitions().having("from", "(worker starts)")
  expect starts.pick(["to"]).all(to => to.ends_with(state))
  expect starts.pick(["share"]).all(share => share == "100.0%")
  (number(complete), starts.pick(["count"]).sum(count => number(count)))
}

fn number(text: Str) -> Int { text.to_int() else panic("{text} isn't a number") }

test "a process that was running all along doesn't start when it becomes a worker" with scenarios {
  with_workers(() => {
    (parent, title) = each((9, "advice: talking"), (10, "waiting"))
    write_file("/proc/14/stat", stat_line(14, parent))
    retitle(14, title)
    process = start_command("--parent 10 --prefix advice: --every 1s --for 6s --pin '* talking'")
    wait(2500ms)
    write_file("/proc/14/stat", stat_line(14, parent: 10))
    retitle(14, "advice: talking")
    wait(2s)
    retitle(14, "advice: idle")
    expect process.wait_for_exit(1m) == 0
    expect complete_and_started(process.stdout(), "* talking") == (0, 0)
  })
}

// A process is born half a second before the sample `born`, and may wait for some more samples to
// get the right parent and the right prefix. Once it has both, it talks for one sample.
data Life { born: Samples, adopted_after: Samples, titled_after: Samples }
type Samples = Int where 0 <= it <= 2
type Lives = List<Life> where it.size <= 4

fn Life.show(self, pid: Int, sample: Int) {
  age = sample - @born
  if age < 0 { return }

  is_done = age > max(@adopted_after, @titled_after)
  retitle(
    pid,
    if age < @titled_after {
      "forked"
    } else if is_done {
      "advice: idle"
    } else {
      "advice: talking"
    },
  )
  write_file("/proc/{pid}/stat", stat_line(pid, parent: if age < @adopted_after { 9 } else { 10 }))
}

test "a start is seen just if the process was born to the parent during the watch" (lives: Lives)
    with scenarios {
  with_workers(() => {
    for at, life in lives { life.show(20 + at, sample: 0) }
    process = start_command("--parent 10 --prefix advice: --every 1s --for 5s --pin '* talking'")
    wait(500ms)
    for sample in 1..=5 {
      for at, life in lives { life.show(20 + at, sample) }
      wait(1s)
    }

    expect process.wait_for_exit(1m) == 0
    seen = lives.count(life => life.born > 0 and life.adopted_after == 0)
    expect complete_and_started(process.stdout(), "* talking") == (seen, seen)
  })
}

test "a stranger that gets the ID of a process on the command line isn't watched" with scenarios {
  with_workers(() => {
    process = start_command("--pid 11 --every 1s --for 5s")
    wait(1500ms)
    write_file("/proc/11/stat", stat_line(11, parent: 1, start_time: 500))
    retitle(11, "backup running")
    expect process.wait_for_exit(1m) == 0
    expect process.stdout().starts_with("Watched 1 worker ")
  })
}

// What has an ID at one sample. Each process that has it comes with a child.
type Holder = nobody | original | stranger
type Holders = List<Holder> where 1 <= it.size <= 4

fn Holder.show(self) {
  start_time = if self is :stranger { 500 } else { 0 }
  for (pid, parent) in [(20, 1), (21, 20)] {
    retitle(pid, @name)
    write_file(
      "/proc/{pid}/stat",
      stat_line(pid, parent, start_time, state: if self is :nobody { "X" } else { "S" }),
    )
  }
}

test "an ID on the command line means the process that had it when the watch began" (
  by_parent: Bool,
  is_running: Bool,
  later: Holders,
) with scenarios {
  with_workers(() => {
    if is_running { Holder.original.show() }
    option = if by_parent {
      "--parent 10 --parent 20"
    } else {
      "--pid 11 --pid 12 --pid 13 --pid 20"
    }

    process = start_command("{option} --every 1s --for 5s")
    wait(500ms)
    var is_gone = not is_running
    for holder in later {
      if holder is not :original { is_gone = true }
      if holder is not :original or not is_gone { holder.show() }
      wait(1s)
    }

    expect process.wait_for_exit(1m) == 0
    expect process.stdout().starts_with("Watched {if is_running { 4 } else { 3 }} workers ")
  })
}
