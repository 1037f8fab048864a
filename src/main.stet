// titles [--parent PID]... [--pid PID]... [--prefix TEXT] [--states FILE] [--out FILE]
//
// Samples the workers' titles until the time is up or a signal arrives, and then reports.
import cli
import error
import io
import sockets
import system
import unix
import ./history { History }
import ./html_report
import ./pins
import ./processes { Sampler, Selection }
import ./states_file { StatesFile, WrongLine }
import ./summary { Summary }
import ./text_report

// Nothing is saved or printed but the reports, and each is made from a summary of the history.
claim before io.save(_, contents, _) {
  last html_report.of returned page and contents == page.text()
}

claim before io.write_stdout(contents) { last text_report.of returned text and contents == text }
claim before html_report.of(shown, _) { last Summary.of returned found and identical(shown, found) }
claim before text_report.of(shown, _) { last Summary.of returned found and identical(shown, found) }

claim never uses files except [
  Sampler.new,
  Sampler.sample,
  io.read,
  io.is_same_file,
  check_can_save,
  io.save,
]

claim never uses Stdout except [io.write_stdout, cli.read, cli.report]

// So a watch that has found no worker prints no report, and never changes the file at --out.
claim before Summary.of(seen, _, _, _) { not seen.tracks.is_empty() }

// No word is learned from just one worker.
claim before Summary.of(_, min_workers, _, _) { min_workers >= 2 }

// Watches workers' process titles, and reports their states, transitions and waiting times.
// Ctrl-C ends the watch with a report, and SIGUSR1 asks for one meanwhile.
data Options {
  parents: List<Pid>,           // watch the children of this process
  pids: List<Pid>,              // watch this process
  prefix: Prefix?,              // watch the processes whose titles begin with this
  pins: List<Text>,             // a template that's never merged, such as 'talking to *'
  states: cli.File?,            // read states from this, a line for each: NAME | LIMIT | TEMPLATE
  interval: Interval = 100ms,   // the time between samples
  length: Length?,              // stop after this long
  limit: Length?,               // point out every stay that's longer, whatever is usual
  out: cli.File?,               // also save the report as HTML, with a diagram
  min_workers: MinWorkers = 3,  // how many workers have to show a word before it can be fixed
}
  where not (parents.is_empty() and pids.is_empty() and prefix is none),
    "say which workers to watch, with --parent, --pid or --prefix"

Options is cli.Cli {
  parents as "--parent PID"
  pids as "--pid PID"
  prefix as "--prefix TEXT"
  pins as "--pin TEMPLATE"
  states as "--states FILE"
  interval as "--every DURATION"
  length as "--for DURATION"
  limit as "--limit DURATION"
  out as "--out FILE"
  min_workers as "--min-workers N"
}

type Pid = Int where it >= 1
type Prefix = Text where not it.is_empty(), "can't be empty"
type Interval = Duration where it >= 1ms, "must be at least 1ms"
type Length = Duration where it > 0s, "must be more than 0s"

// With one, every word of every title would pass, including each caller's name.
type MinWorkers = Int where it >= 2

type Watch { options: Options, states: StatesFile?, out: Path?, started: Moment, history: History }

// Returns the exit code.
fn Watch.run(edit self, signals: sockets.SignalQueue) -> u8 {
  var exit_code: u8 = 0
  @take_samples(signals) catch e {
    // What was seen until then is still worth a report.
    exit_code = io.report(1, "titles: sampling failed: {e}")
  }

  if @history.tracks.is_empty() { return io.report(1, "titles: no workers were found") }
  if @report() { exit_code } else { 3 }
}

// Returns when the watch is over. A report that's asked for meanwhile doesn't end it.
fn Watch.take_samples(edit self, signals: sockets.SignalQueue) {
  var sampler = Sampler(Selection {
    parents: @options.parents.map(pid => Int(pid)),
    pids: @options.pids.map(pid => Int(pid)),
    prefix: system.raw_name_bytes(@options.prefix else ""),
  })

  start = Clock.monotonic()
  length = @options.length else forever
  loop {
    @take_sample(edit sampler, start)
    if @history.latest >= length { return }

    // Samples keep to the beat, and a beat that was missed isn't made up.
    due = start
      + min((Clock.monotonic() - start).round_down(@options.interval) + @options.interval, length)

    // The wait drops any part of a millisecond, and would then end before the beat.
    while signals.next(wait: max(due - Clock.monotonic(), 0s).round_up(1ms)) is some(signal) {
      if signal is not :usr1 { return }
      if @history.tracks.is_empty() {
        Log.line("titles: no workers have been found yet")
      } else {
        _ = @report()
      }
    }
  }
}

// A sample that stalled midway has titles from both sides of a gap, so it's taken again. If that
// one stalls too it can do no harm, since it then has a gap on each side.
fn Watch.take_sample(edit self, edit sampler: Sampler, start: MonotonicTime) {
  var began = Clock.monotonic(), sightings = sampler.sample(@history)
  if history.is_gap(Clock.monotonic() - began, @options.interval) {
    began = Clock.monotonic()
    sightings = sampler.sample(@history)
  }

  @history.add_sample(began - start, sightings)
}

// Returns false if the report couldn't be saved or printed. It tries the one even if the other
// fails.
fn Watch.report(self) -> Bool {
  found = Summary.of(@history, @options.min_workers, @options.limit, @states?.entries)
  var is_delivered = true
  if @out is some(path) {
    io.save(path, html_report.of(found, @started).text()) catch e {
      Log.line("titles: the report wasn't saved: {e}")
      is_delivered = false
    }
  }

  io.write_stdout(text_report.of(found, @started)) catch e {
    Log.line("titles: the report wasn't printed: {e}")
    is_delivered = false
  }

  is_delivered
}

fn check_outputs(options: Options) {
  if options.out?.path() is some(out) {
    if options.states is some(states) and io.is_same_file(states.path(), out) {
      fail error.other("--states and --out are the same file")
    }

    check_can_save(out)
  }
}

type Abandoned {}

// Begins a save and abandons it, so that a wrong path shows before a long watch and not after it.
fn check_can_save(path: Path) {
  claim io.save_with never returned _
  claim never uses files except [io.save_with]

  io.save_with(path, _ => fail Abandoned {}) catch Abandoned(_) {}
}

fn main() -> u8 {
  // Workers are only read, and never signaled.
  claim never uses ProcessControl
  claim never uses programs

  options = cli.read<Options>("titles") catch e { return cli.report(e) }
  var states: StatesFile? = none
  if options.states is some(file) {
    states = StatesFile.parse(io.read(file.path())) catch e {
      return match e {
        io.Error(reason) => io.report(2, "titles: {reason}")
        WrongLine(wrong) => io.report(2, "titles: {file}, {system.unquoted_line(wrong.message())}")
      }
    }
  }

  // The file's pins come first, so they win ties, and each has the same position as its entry.
  var pinned = copy states?.pins else []
  for text in options.pins {
    pins.add(edit pinned, text) catch e {
      return io.report(2, "titles: can't pin {text}: {system.unquoted_line(e.message)}")
    }
  }

  check_outputs(options) catch e { return io.report(2, "titles: {e}") }

  var watch = Watch {
    options,
    states,
    out: options.out?.path(),
    started: Moment.from_seconds(Clock.now().seconds()),
    history: History.new(pinned, options.interval),
  }

  // The signals stay caught during the last report, or a second one would lose the whole watch.
  sockets.receive_signals([:int, :term, :hup, :usr1], signals => watch.run(signals))
}
