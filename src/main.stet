// titles [--parent PID]... [--pid PID]... [--prefix TEXT] [--pin TEMPLATE]...
//        [--states FILE] [--draft FILE] [--out FILE] [--min-visits N]
//
// Samples the workers' titles until the time is up or a signal arrives, and then reports.
import cli
import error
import file_details
import io
import sockets
import system
import unix
import ./draft
import ./history { History }
import ./html_report
import ./pauses { Spacing }
import ./pins
import ./processes { Sampler, Selection }
import ./states_file { StatesFile, WrongLine }
import ./summary { ReportOptions, Summary }
import ./text_report

// Nothing is saved or printed but the reports and the draft, and each is made from a summary of the
// history.
claim before io.save(_, contents, _) {
  last html_report.of returned page and contents == page.text()
}

claim before io.write_stdout(contents) { last text_report.of returned text and contents == text }
claim before html_report.of(shown, _) { last Summary.of returned found and identical(shown, found) }
claim before text_report.of(shown, _) { last Summary.of returned found and identical(shown, found) }
claim before draft.of(shown, _) { last Summary.of returned found and identical(shown, found) }

claim before draft.of(_, states) {
  StatesFile.parse never called or (last StatesFile.parse returned file and states == file.contents)
}

// That call makes a file that only its owner may read, whole or not at all, and replaces nothing.
claim before io.save_new_private(_, contents, _) {
  last draft.of returned drafted and contents == drafted
}

claim never uses files except [
  Sampler.new,
  Sampler.sample,
  io.read,
  io.exists,
  io.is_same_file,
  would_create,
  check_can_save,
  io.save,
  io.save_new_private,
]

claim never uses Stdout except [io.write_stdout, cli.read, cli.report]

// So a watch that has found no worker prints no report, writes no draft and never changes the file
// at --out.
claim before Summary.of(seen, _) { not seen.tracks.is_empty() }

// A summary is told of the states file, so the page knows which templates to leave out. Those are
// pinned ahead of any --pin, and no --pin is the same as one of them.
claim before Summary.of(seen, chosen) {
  if chosen.states_file is some(given) {
    last StatesFile.parse returned file
      and identical(given, file)
      and seen.pins.size >= file.entries.size
      and seen.pins[..file.entries.size] == file.entries.keys()
      and every pin in seen.pins[file.entries.size..] { not file.entries.has(pin) }
  } else {
    StatesFile.parse never called
  }
}

// No word is learned from just one worker.
claim before Summary.of(_, chosen) { chosen.min_workers >= 2 }

// Watches workers' process titles, and reports their states, transitions and waiting times.
// Ctrl-C ends the watch with a report, and SIGUSR1 asks for one meanwhile.
data Options {
  parents: List<Pid>,          // watch the children of this process
  pids: List<Pid>,             // watch this process
  prefix: Prefix?,             // watch the processes whose titles begin with this
  pins: List<Text>,            // a template that's never merged, such as 'talking to *'
  states: cli.File?,           // read states from this, a line for each: NAME | LIMIT | TEMPLATE
  interval: Interval = 100ms,  // the time between samples
  length: Length?,             // stop after this long
  limit: Length?,              // point out every stay that's longer, whatever is usual
  out: cli.File?,              // also save the report as HTML, with a diagram
  draft: cli.File?,            // at the end, write a new file for --states, to be edited
  // how many workers have to show a word before it can be fixed
  min_workers: MinWorkers = 3,
  min_visits: MinVisits?,  // leave out states with fewer visits and no long stay
}
  where not (parents.is_empty() and pids.is_empty() and prefix is none),
    "say which workers to watch, with --parent, --pid or --prefix"

Options is cli.Cli {
  parents as "--parent PID"
  pids as "--pid PID"
  prefix as "--prefix TEXT"
  pins as "--pin TEMPLATE"
  states as "--states FILE"
  interval as "--every DURATION"
  length as "--for DURATION"
  limit as "--limit DURATION"
  out as "--out FILE"
  draft as "--draft FILE"
  min_workers as "--min-workers N"
  min_visits as "--min-visits N"
}

type Pid = Int where it >= 1
type MinVisits = Int where it >= 1
type Prefix = Text where not it.is_empty(), "can't be empty"
type Interval = Duration where it >= 1ms, "must be at least 1ms"
type Length = Duration where it > 0s, "must be more than 0s"

// With one, every word of every title would pass, including each caller's name.
type MinWorkers = Int where it >= 2

type Watch { options: Options, report_options: ReportOptions, started: Moment, history: History }

// Returns the exit code.
fn Watch.run(edit self, signals: sockets.SignalQueue) -> u8 {
  var exit_code: u8 = 0
  @take_samples(signals) catch e {
    // What was seen until then is still worth a report.
    exit_code = io.report(1, "titles: sampling failed: {e}")
  }

  if @history.tracks.is_empty() { return io.report(1, "titles: no workers were found") }

  found = Summary.of(@history, @report_options)
  is_reported = @report(found)
  is_drafted = @save_draft(found)
  if is_reported and is_drafted { exit_code } else { 3 }
}

// Returns when the watch is over. A report that's asked for meanwhile doesn't end it.
fn Watch.take_samples(edit self, signals: sockets.SignalQueue) {
  // SIGUSR1 writes no draft.
  claim io.save_new_private never called

  var sampler = Sampler(Selection {
    parents: @options.parents.map(pid => Int(pid)),
    pids: @options.pids.map(pid => Int(pid)),
    prefix: system.raw_name_bytes(@options.prefix else ""),
  })

  start = Clock.monotonic()
  length = @options.length else forever
  loop {
    @take_sample(edit sampler, start)
    if @history.latest >= length { return }

    // Samples keep to the beat, and a beat that was missed isn't made up.
    due = start
      + min((Clock.monotonic() - start).round_down(@options.interval) + @options.interval, length)

    // The wait drops any part of a millisecond, and would then end before the beat.
    while signals.next(wait: max(due - Clock.monotonic(), 0s).round_up(1ms)) is some(signal) {
      if signal is not :usr1 { return }
      if @history.tracks.is_empty() {
        Log.line("titles: no workers have been found yet")
      } else {
        _ = @report(Summary.of(@history, @report_options))
      }
    }
  }
}

// A sample that stalled midway has titles from both sides of a gap, so it's taken again. If that
// one stalls too it can do no harm, since it then has a gap on each side.
fn Watch.take_sample(edit self, edit sampler: Sampler, start: MonotonicTime) {
  var began = Clock.monotonic(), sightings = sampler.sample(@history)
  if Spacing.of(Clock.monotonic() - began, @options.interval) is :gap {
    began = Clock.monotonic()
    sightings = sampler.sample(@history)
  }

  @history.add_sample(began - start, sightings)
}

// Returns false if the report couldn't be saved or printed. It tries the one even if the other
// fails.
fn Watch.report(self, found: Summary) -> Bool {
  var is_delivered = true
  if @options.out?.path() is some(path) {
    io.save(path, html_report.of(found, @started).text()) catch e {
      Log.line("titles: the report wasn't saved: {e}")
      is_delivered = false
    }
  }

  io.write_stdout(text_report.of(found, @started)) catch e {
    Log.line("titles: the report wasn't printed: {e}")
    is_delivered = false
  }

  is_delivered
}

// Returns false if a draft was asked for and couldn't be saved.
fn Watch.save_draft(self, found: Summary) -> Bool {
  file = @options.draft else return true
  io.save_new_private(
    file.path(),
    draft.of(found, @report_options.states_file?.contents else []),
  ) catch e {
    Log.line("titles: the draft wasn't saved: {e}")
    return false
  }

  true
}

// Fails if an output can't be saved, or would replace a file that the operator edits.
fn check_outputs(options: Options) {
  // The states file exists, so this keeps the draft off that too.
  if options.draft?.path() is some(path) {
    if io.exists(path) { fail io.error(path, :exists) }
    check_can_save(path)
  }

  out = options.out?.path() else return
  if options.states is some(file) and io.is_same_file(file.path(), out) {
    fail error.other("--states and --out are the same file")
  }

  if options.draft is some(file) and would_create(out, file.path()) {
    fail error.other("--draft and --out are the same file")
  }

  check_can_save(out)
}

// Whether a save at `path` would make the file `missing`. It follows a link that leads to nothing.
fn would_create(path: Path, missing: Path) -> Bool {
  claim never uses files except [files.read]

  target = file_details.resolve_link(path)
  io.is_within(target, missing) and io.is_within(missing, target)
}

type Abandoned {}

// Begins a save and abandons it, so that a wrong path shows before a long watch and not after it.
fn check_can_save(path: Path) {
  claim io.save_with never returned _
  claim never uses files except [io.save_with]

  io.save_with(path, _ => fail Abandoned {}) catch Abandoned(_) {}
}

fn main() -> u8 {
  // Workers are only read, and never signaled.
  claim never uses ProcessControl
  claim never uses programs

  options = cli.read<Options>("titles") catch e { return cli.report(e) }
  var states: StatesFile? = none
  if options.states is some(file) {
    states = StatesFile.parse(io.read(file.path())) catch e {
      return match e {
        io.Error(reason) => io.report(2, "titles: {reason}")
        WrongLine(wrong) => io.report(2, "titles: {file}, {system.unquoted_line(wrong.message())}")
      }
    }
  }

  // The file's pins come first, so they win ties.
  var pinned = states?.pins() else []
  spec from_file = pinned
  for text in options.pins {
    // The file's pins stay in front, and each --pin differs from them.
    invariant pinned.size >= from_file.size
      and pinned[..from_file.size] == from_file
      and every pin in pinned[from_file.size..] { not from_file.has(pin) }

    pins.add(edit pinned, text) catch e {
      return io.report(2, "titles: can't pin {text}: {system.unquoted_line(e.message)}")
    }
  }

  check_outputs(options) catch e { return io.report(2, "titles: {e}") }

  var watch = Watch {
    options,
    report_options: ReportOptions {
      min_workers: options.min_workers,
      limit: options.limit,
      states_file: states,
      min_visits: options.min_visits,
    },
    started: Moment.from_seconds(Clock.now().seconds()),
    history: History.new(pinned, options.interval),
  }

  // The signals stay caught during the last report, or a second one would lose the whole watch.
  sockets.receive_signals([:int, :term, :hup, :usr1], signals => watch.run(signals))
}
