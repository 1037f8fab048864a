import system { FakeDisk }
import unix { FakeProcess }
import ./helpers { new_history, sighting, stat_line }

fn machine() -> FakeDisk {
  var disk = FakeDisk.new()
  disk.files["/proc/uptime"] = []
  processes = [
    (10, 1, "advice: master\0\0\0"),
    (11, 10, "advice: idle     \0"),
    (12, 10, "logger\0--tag\0advice\0"),
    (101, 1, "advice: stray"),
    (4242, 10, "advice: this is the watcher's own ID"),
  ]
  for (pid, parent, title) in processes {
    disk.files["/proc/{pid}/stat"] = stat_line(pid, parent).bytes
    disk.files["/proc/{pid}/cmdline"] = title.bytes
  }

  disk
}

with Fs, Disk, FileInfo, FileControl = machine(), Process = FakeProcess.new()

fn first_sample(selection: Selection) -> List<Sighting> {
  var sampler = Sampler(selection)
  sampler.sample(new_history())
}

fn pids(selection: Selection) -> List<Int> {
  first_sample(selection).map(found => found.worker.pid)
}

test "workers are selected by all the tests that are given, and never include the watcher" {
  expect pids(Selection { parents: [10] }) == [11, 12]
  expect pids(Selection { prefix: "advice:".bytes }) == [10, 11, 101]
  expect pids(Selection { parents: [10], prefix: "advice:".bytes }) == [11]
  expect pids(Selection { pids: [101, 7, 101] }) == [101]
}

test "a title is read as ps shows it" {
  expect first_sample(Selection { parents: [10] })
    == [sighting(11, "advice: idle"), sighting(12, "logger --tag advice")]
}

test "a worker stays selected, but the next process with its ID doesn't" {
  var sampler = Sampler(Selection { parents: [10], prefix: "advice:".bytes })
  var history = new_history()
  history.add_sample(0s, sampler.sample(history))
  Fs.files["/proc/11/stat"] = stat_line(11, parent: 1).bytes
  Fs.files["/proc/11/cmdline"] = "draining".bytes
  expect sampler.sample(history) == [sighting(11, "draining")]

  Fs.files["/proc/11/stat"] = stat_line(11, parent: 1, start_time: 500).bytes
  expect sampler.sample(history).is_empty()
}

test "a zombie, or a process that's exiting, isn't a worker" {
  line = each(stat_line(11, 10, state: "Z"), stat_line(11, 10, flags: 0x400104))
  Fs.files["/proc/11/stat"] = line.bytes
  expect pids(Selection { parents: [10] }) == [12]
}

// Scripts the reads of process 11's files.
fn answer_reads(contents: [Str]) {
  for text in contents { Fs.read.answer_next(:ok(text.bytes)) }
}

test "a title that was caught half written is read again" {
  answer_reads([stat_line(11, 10), "advice: idlking"])
  expect first_sample(Selection { pids: [11] }) == [sighting(11, "advice: idle")]
}

test "a title is dropped if the ID was reused while it was read" {
  answer_reads([stat_line(11, 10), "other", "other", stat_line(11, 10, start_time: 500)])
  expect pids(Selection { pids: [11] }).is_empty()
}

test "a process that ends during a read is gone, but other failures aren't taken for that" {
  Fs.read.answer_next(:failed(:other))
  expect pids(Selection { pids: [7] }).is_empty()

  for _ in 0..2 { Fs.read.answer_next(:failed(:too_many)) }
  expect pids(Selection { pids: [11] }) fails io.Error { reason: :too_many, .. }

  Fs.files["/proc/11/stat"] = "11 (cut short) S 10".bytes
  expect pids(Selection { pids: [11] }) fails BadStat { pid: 11 }
}
