// Reads the workers' titles from /proc.
import io
import unix
import ./half_written
import ./history { History, Sighting, Worker }

// A process is a worker if it passes all the tests that are given here.
pub data Selection {
  parents: List<Int> = [],
  pids: List<Int> = [],
  prefix: List<u8> = [],  // of the title
}

pub data BadStat { pid: Int }

pub BadStat is Shown {
  fn text(self) -> LogLine { "/proc/{@pid}/stat isn't in Linux's format" }
}

pub type Sampler {
  selection: Selection,
  named: Set<Worker>,  // the processes that had the selection's IDs when the watch began

  // The processes that aren't workers, and whose start won't count as seen if they become workers.
  // They were running before the watch, or were another parent's.
  latecomers: Set<Worker> = Set(),
}

pub fn Sampler.new(take selection: Selection) -> Sampler {
  claim never uses files except [files.read]
  claim never uses files except [read_file]
  claim before read_file(_, name) { name == "stat" }

  var named = Set<Worker>()
  for pid in selection.pids + selection.parents {
    if read_stat(pid) is some(stat) { named.add(Worker { pid, start_time: stat.start_time }) }
  }

  Sampler { selection, named }
}

// Returns the title of each worker that's alive. A process that was once selected stays a worker,
// even if it takes a title with another prefix, or outlives its parent.
pub fn Sampler.sample(edit self, history: History) -> List<Sighting> {
  // No worker is seen twice.
  claim if succeeds { result.all_distinct(sighting => sighting.worker) }

  // Only these two files are read. Others, such as a worker's open pipes, could disturb it.
  claim never uses files except [files.read]
  claim never uses files except [read_file, io.list_names]
  claim before read_file(_, name) { name == "stat" or name == "cmdline" }

  own_pid = Process.pid()
  var sightings = List<Sighting>(), latecomers = Set<Worker>()
  pids = candidates(@selection)
  for at, pid in pids {
    invariant every sighting in sightings { pids[..at].has(sighting.worker.pid) }

    if pid == own_pid { continue }
    stat = read_stat(pid) else continue
    worker = Worker { pid, start_time: stat.start_time }
    is_latecomer = @latecomers.has(worker)
    is_known = history.is_watching(worker)
    if not (is_known or (@has_right_pid(worker) and @is_right_parent(stat.parent))) {
      latecomers.add(worker)
    } else if @title_of(worker, stat, history.last_title(worker)) is some(title) {
      sightings.push(Sighting { worker, title, is_latecomer })
    } else if is_latecomer or history.sample_count == 0 {
      latecomers.add(worker)
    }
  }

  @latecomers = latecomers
  sightings
}

fn Sampler.has_right_pid(self, worker: Worker) -> Bool {
  @selection.pids.is_empty() or @named.has(worker)
}

fn Sampler.has_right_prefix(self, title: [u8]) -> Bool { title.starts_with(@selection.prefix) }

fn Sampler.is_right_parent(self, pid: Int) -> Bool {
  if @selection.parents.is_empty() { return true }
  if not @selection.parents.has(pid) { return false }

  // /proc may hide a parent that's another user's, and then its ID is all that there is to go by.
  stat = read_stat(pid) else return true
  @named.has(Worker { pid, start_time: stat.start_time })
}

fn candidates(selection: Selection) -> List<Int> {
  claim if succeeds { result.all_distinct(pid => pid) }

  if not selection.pids.is_empty() { return Set.of(selection.pids).into_list() }
  Set.of(io.list_names("/proc").filter_map(name => name.parse_digits(10)).sorted()).into_list()
}

// Returns none if the process has ended, or if it isn't a worker yet and lacks the prefix.
fn Sampler.title_of(self, worker: Worker, before: Stat, last_title: [u8]?) -> List<u8>? {
  first_reading = try read_title(worker.pid)
  if last_title is none and not @has_right_prefix(first_reading) { return none }

  final_reading = try read_again(worker.pid, first_reading)
  after = try stat_if_still_there(worker)
  if before.is_running or after.is_running {
    half_written.title_to_believe(last_title, first_reading, final_reading)
  } else {
    final_reading
  }
}

// A worker rewrites its title in place, so one reading can catch half of each. Reading again gets
// past an occasional rewrite, and if a counter is too quick for two to agree, a third is as good as
// any. In a fast loop even two that agree can be half written, which half_written.stet deals with.
fn read_again(pid: Int, first_reading: [u8]) -> List<u8>? {
  second_reading = try read_title(pid)
  if second_reading == first_reading { second_reading } else { read_title(pid) }
}

// If the process has ended, the title that was just read may be blank, or belong to the next
// process with this ID.
fn stat_if_still_there(worker: Worker) -> Stat? {
  stat = try read_stat(worker.pid)
  if stat.start_time == worker.start_time { stat } else { none }
}

// Returns the title as `ps` shows it: with spaces between arguments, and without its padding.
fn read_title(pid: Int) -> List<u8>? {
  command_line = try read_file(pid, "cmdline")
  command_line.replace("\0", " ").trim_end()
}

data Stat { parent: Int, start_time: Int, is_running: Bool, has_ended: Bool }

// Returns none for a process that has ended, even if its parent hasn't collected it yet.
fn read_stat(pid: Int) -> Stat? {
  stat = parse_stat(try read_file(pid, "stat")) else fail BadStat { pid }
  if stat.has_ended { none } else { stat }
}

// The kernel sets this flag, PF_EXITING, before it takes away a process's memory and its title.
const exiting_flag = 0x4

// The format is in proc_pid_stat(5). The name, in parentheses, may have any bytes in it, including
// a parenthesis. The fields after it are numbered from 3.
fn parse_stat(line: [u8]) -> Stat? {
  (_, after_name) = line.cut_last(')')
  fields = (try after_name).words().list()
  state = try fields.get(3 - 3)
  flags = try (try fields.get(9 - 3)).parse_digits(10)
  Stat {
    parent: try (try fields.get(4 - 3)).parse_digits(10),
    start_time: try (try fields.get(22 - 3)).parse_digits(10),
    is_running: state == "R",
    has_ended: state == "Z" or state == "X" or (flags & exiting_flag) != 0,
  }
}

// Returns none if the process is gone, or is another user's and hidden by the hidepid mount option.
fn read_file(pid: Int, name: Str) -> List<u8>? {
  path: Path = "/proc/{pid}/{name}"
  io.read(path) catch e {
    if e.reason is :missing | :denied { return none }

    // A process that ends between the open and the read gives ESRCH, which has no reason of its
    // own. A second try then finds it missing.
    io.read(path) catch io.Error { reason: :missing, .. } { return none }
  }
}
