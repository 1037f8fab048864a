import system { FakeDisk }
import unix { FakeProcess }
import ./helpers { new_history, sighting, stat_line }

fn machine() -> FakeDisk {
  var disk = FakeDisk.new()
  disk.files["/proc/uptime"] = []
  processes = [
    (10, 1, "advice: master\0\0\0"),
    (11, 10, "advice: idle     \0"),
    (12, 10, "logger\0--tag\0advice\0"),
    (101, 1, "advice: stray"),
    (4242, 10, "advice: this is the watcher's own ID"),
  ]
  for (pid, parent, title) in processes {
    disk.files["/proc/{pid}/stat"] = stat_line(pid, parent).bytes
    disk.files["/proc/{pid}/cmdline"] = title.bytes
  }

  disk
}

with Fs, Disk, FileInfo, FileControl = machine(), Process = FakeProcess.new()

fn first_sample(selection: Selection) -> List<Sighting> {
  var sampler = Sampler(selection)
  sampler.sample(new_history())
}

fn pids(selection: Selection) -> List<Int> {
  first_sample(selection).map(found => found.worker.pid)
}

test "workers are selected by all the tests that are given, and never include the watcher" {
  expect pids(Selection { parents: [10] }) == [11, 12]
  expect pids(Selection { prefix: "advice:".bytes }) == [10, 11, 101]
  expect pids(Selection { parents: [10], prefix: "advice:".bytes }) == [11]
  expect pids(Selection { pids: [101, 7, 101] }) == [101]
}

test "a title is read as ps shows it" {
  expect first_sample(Selection { parents: [10] })
    == [sighting(11, "advice: idle"), sighting(12, "logger --tag advice")]
}

test "a worker stays selected, but the next process with its ID doesn't" {
  var sampler = Sampler(Selection { parents: [10], prefix: "advice:".bytes })
  var history = new_history()
  history.add_sample(0s, sampler.sample(history))
  Fs.files["/proc/11/stat"] = stat_line(11, parent: 1).bytes
  Fs.files["/proc/11/cmdline"] = "draining".bytes
  expect sampler.sample(history) == [sighting(11, "draining")]

  Fs.files["/proc/11/stat"] = stat_line(11, parent: 1, start_time: 500).bytes
  expect sampler.sample(history).is_empty()
}

test "a zombie, or a process that's exiting, isn't a worker" {
  line = each(stat_line(11, 10, state: "Z"), stat_line(11, 10, flags: 0x400104))
  Fs.files["/proc/11/stat"] = line.bytes
  expect pids(Selection { parents: [10] }) == [12]
}

// Samples process 11, with a script for the reads of its files.
fn sample_with_reads(contents: [Str]) -> List<Sighting> {
  var sampler = Sampler(Selection { pids: [11] })
  for text in contents { Fs.read.answer_next(:ok(text.bytes)) }
  sampler.sample(new_history())
}

test "a title that was caught half written is read again" {
  expect sample_with_reads([stat_line(11, 10), "advice: idlking"]) == [sighting(11, "advice: idle")]
}

test "a title is dropped if the ID was reused while it was read" {
  reused = stat_line(11, 10, start_time: 500)
  expect sample_with_reads([stat_line(11, 10), "other", "other", reused]).is_empty()
}

test "a process that ends during a read is gone, but other failures aren't taken for that" {
  var ended = Sampler(Selection { pids: [7] }), running = Sampler(Selection { pids: [11] })
  Fs.read.answer_next(:failed(:other))
  expect ended.sample(new_history()).is_empty()

  for _ in 0..2 { Fs.read.answer_next(:failed(:too_many)) }
  expect running.sample(new_history()) fails io.Error { reason: :too_many, .. }

  Fs.files["/proc/11/stat"] = "11 (cut short) S 10".bytes
  expect running.sample(new_history()) fails BadStat { pid: 11 }
}

test "the children of a parent that /proc hides are still workers" {
  expect pids(Selection { parents: [1] }) == [10, 101]
}

// Adds a sample of process 11, whose stat file has these states before and after its title is read.
// Returns the title that it's given.
fn add_reads(edit history: History, states: (Str, Str), readings: [Text]) -> Text {
  var sampler = Sampler(Selection { pids: [11] })
  Fs.read.answer_next(:ok(stat_line(11, 10, state: states.0).bytes))
  for reading in readings { Fs.read.answer_next(:ok(reading.bytes)) }
  Fs.read.answer_next(:ok(stat_line(11, 10, state: states.1).bytes))

  sightings = sampler.sample(history)
  history.add_sample(history.latest + 1s, sightings)
  sightings[0].title.utf8_lossy()
}

table Letter | text: Str {
  a          | "a"
  b          | "b"
  space      | " "
  one        | "1"
  seven      | "7"
}

table Activity | letter: Str {
  running      | "R"
  sleeping     | "S"
  on_disk      | "D"
}

type Letters = List<Letter> where it.size <= 5

// With a # for each run of digits.
fn outline(title: Str) -> Text {
  var text = title.trim().replace("1", "#").replace("7", "#")
  while text.contains("##") { text = text.replace("##", "#") }
  text
}

// Tries every way to cut something off the last title.
fn is_piece_slowly(reading: Str, last_title: Str) -> Bool {
  whole = outline(last_title)
  for start in 0..=whole.size {
    for end in start..=whole.size {
      if end - start < whole.size and whole[start..end] == outline(reading) { return true }
    }
  }

  false
}

test "a reading is believed unless it's a piece of the last title and the worker is running" (
  samples: List<(Activity, Letters, Activity)>,
) {
  var history = new_history(), expected = ""
  for (before, letters, after) in samples {
    reading = letters.map(letter => letter.text).join("")
    is_running = before is :running or after is :running
    if not (is_running and is_piece_slowly(reading, expected)) { expected = reading.trim_end() }
    expect add_reads(edit history, (before.letter, after.letter), [reading, reading]) == expected
  }
}

// A reading of the retry loop's title, which has been wiped before one byte and from another.
data Torn { attempt: u32, start: Offset, end: Offset }
type Offset = Int where 0 <= it <= 40

fn Torn.reading(self) -> Text {
  title = "advice: retrying attempt={@attempt}"
  kept = title.first_bytes(@end)
  kept.last_bytes(max(kept.size - @start, 0)).pad_start(kept.size).trim_end()
}

test "once any sample's first reading is whole, no half-written title cuts a running worker's stay" (
  earlier: List<[Torn; 3]>,
  rest_of_sample: [Torn; 2],
  later: List<[Torn; 3]>,
) {
  whole = [Torn { attempt: 9, start: 0, end: 40 }, rest_of_sample[0], rest_of_sample[1]]
  var history = new_history(["advice: retrying attempt=*"])
  for at, sample in earlier + [whole] + later {
    // A third reading is taken only if the first two differ.
    readings = sample.map(torn => torn.reading())
    count = if readings[0] == readings[1] { 2 } else { 3 }
    title = add_reads(edit history, ("R", "R"), readings[..count])
    if at >= earlier.size {
      expect title.strip_prefix("advice: retrying attempt=")?.parse_digits(10) is not none
    }
  }
}
