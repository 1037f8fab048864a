// Plays a pretend advice line on the simulated machine, and watches it.
import random
import sim
import server/scenarios { HostProcess, read_file, remove_file, start_command, wait, write_file }
import ../helpers { filled_in, regulars }
import ../main { retitle, three_workers, with_workers }
import ./reports { Reports, saved_page }

pub const eight_workers: List<Int> = [11, 12, 13, 14, 15, 16, 17, 18]

// The workers go round some titles in step, and every title begins with `advice: `. In each round
// NAME is one of the callers, `name` is the same in lower case, and N is a new number.
pub data Line {
  workers: List<Int> = eight_workers,
  first_title: Text = "idle",  // which they've had since before the watch
  lead: Duration = 5ms,        // until the first round, so that no title changes during a sample
  round: Text = "idle/ringing call=N/talking call=N/saving call=N",
  rounds: Int = 15,
  beat: Duration = 50ms,  // how long each title lasts
  callers: List<Text> = regulars,
  detours: List<Detour> = [],
  exits: Bool = false,  // whether a worker exits after its rounds, or keeps its last title
  stops: List<Stop> = [],
}

// In this round, counted from 1, these workers keep the title that begins with this word for this
// long. If the round has no such title, the word is one more title at its end.
pub data Detour { workers: List<Int> = eight_workers, round: Int, word: Text, length: Duration }

// The watcher is stopped at this time after the lead.
pub data Stop { at: Duration, length: Duration }

// Watches the line, 10 ms apart. The file `line` holds `states`, and a draft is read from `new`.
pub fn Line.watch(self, options: Str, states: Str = "") -> Reports {
  var reports = Reports { printed: "" }
  @set_up(() => {
    write_file("line", states)
    watcher = start_command("--parent 10 --every 10ms --out report.html {options}")
    @play(watcher)
    expect watcher.wait_for_exit(1m) == 0
    reports = Reports {
      printed: watcher.stdout(),
      saved: saved_page(),
      draft: read_file("new") else "",
    }
  })

  reports
}

// Runs a scene in which process 10 has the line's workers, each with its first title.
pub fn Line.set_up(self, scene: fn()) {
  with_workers(@workers, "advice: {@first_title}", () => {
    sim.set_max_delay(0s)  // Otherwise a sample of eight takes far longer than 10 ms.
    scene()
  })
}

// Returns when the rounds and the stops are over.
pub fn Line.play(self, watcher: HostProcess) {
  var rng = random.new(1)
  scripts = @workers.map(pid => @script(pid, edit rng))
  ends = scripts.map(titles => titles.size * @beat) + @stops.map(stop => stop.at + stop.length)

  wait(@lead)
  for tick in 0..=(ends.max() else 0s) / @beat {
    if tick > 0 { wait(@beat) }
    for stop in @stops {
      if tick == stop.at / @beat { watcher.signal(:stop) }
      if tick == (stop.at + stop.length) / @beat { watcher.signal(:cont) }
    }

    for at, pid in @workers {
      if scripts[at].get(tick) is some(title) { retitle(pid, "advice: {title}") }
      if @exits and tick == scripts[at].size { remove_file("/proc/{pid}/stat") }
    }
  }
}

// Returns a worker's title at each beat.
fn Line.script(self, pid: Int, edit rng: random.Rng) -> List<Text> {
  var script = List<Text>(), queue = List<Text>()
  for round in 1..=@rounds {
    // Every caller reaches every worker, so that no name is hidden merely for being rare.
    if queue.is_empty() { queue = @callers }
    caller = queue.swap_remove(rng.below(queue.size))
    call = filled_in(@round, caller, number: pid * 1000 + round)
    var stays = call.split('/').map(title => (copy title, @beat))
    for detour in @detours {
      if detour.round != round or not detour.workers.has(pid) { continue }
      if stays.find_where(((title, _)) => title.starts_with(detour.word)) is some(at) {
        stays[at].1 = detour.length
      } else {
        stays.push((detour.word, detour.length))
      }
    }

    for (title, length) in stays { script.grow_by(length / @beat, title) }
  }

  script
}

// The workers have had this title since before the watch, and keep it.
pub fn stuck_in(title: Str) -> Line { Line { first_title: title, rounds: 0 } }

// Ten rounds of calls from the regulars, 100 ms at each title, after which the workers exit.
pub fn ten_calls() -> Line {
  round = "idle/ringing call=N/talking to NAME call=N/saving call=N"
  Line { round, rounds: 10, beat: 100ms, exits: true }
}

pub const call_templates: List<Text> = [
  "advice: idle",
  "advice: ringing call=*",
  "advice: talking to * call=*",
  "advice: saving call=*",
]

pub const call_states = """
  # the advice line
  Waiting for work | never | advice: idle
  Ringing          | auto  | advice: ringing call=*

  ?                | auto  | advice: talking to * call=*
  Saving <notes>   | 1s    | advice: saving call=*

  """

// So busy that its workers go straight from one caller to the next, and rest only after three.
pub fn busy_line() -> Line {
  rests = List.filled_by(15, at => Detour { round: 3 * (at + 1), word: "idle", length: 30ms })
  Line { round: "talking to name", rounds: 45, beat: 30ms, detours: rests }
}

// Slow enough to watch every 500 ms. Three workers are idle for a second, and then talk for two.
pub fn slow_line(rounds: Int) -> Line {
  Line {
    workers: three_workers,
    lead: 250ms,
    round: "idle/talking to NAME [call 77N]/talking to NAME [call 77N]",
    rounds,
    beat: 1s,
    callers: ["amina", "joseph", "Grace Otieno", "+254700123456"],
  }
}
