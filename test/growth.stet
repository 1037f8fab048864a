// The time for a report grows in step with the number of callers, wherever their names stand and
// whichever states they go through. It needs too many for a test that isn't optimized.
import io
import random
import unix
import ../src/history { History, Sighting, Worker }
import ../src/pins
import ../src/summary { Summary }
import ../src/templates { Template }

const worker_count = 20

const steps: List<Text> = [
  "greeting", "menu", "talking", "holding", "saving", "texting", "billing", "reading prices",
  "reading weather", "reading pests", "reading soil", "reading seeds", "querying db",
  "querying cache", "querying index", "querying archive", "recording start", "recording body",
  "recording end", "recording review",
]

// WHO is the caller, KIN is a second new word and STEP is one of the steps.
table Style | title: Str                        | pin: Str {
  first     | "advice: WHO STEP"                | ""
  last      | "advice: STEP for WHO"            | ""
  middle    | "advice: call 7 from WHO is STEP" | ""
  two_words | "advice: WHO KIN STEP"            | ""
  bracketed | "advice: WHO (KIN) STEP"          | ""
  twice     | "advice: WHO STEP [KIN] STEP"     | ""
  timed     | "advice: WHO 3s STEP"             | ""
  pinned    | "advice: WHO STEP"                | "advice: * menu"
}

fn new_word(edit rng: random.Rng) -> Text {
  List.filled_by(8, _ => u8('a' + rng.below(26))).utf8_lossy()
}

// Each caller rings `calls_each` workers, and goes through a random half of the steps each time.
fn watched(style: Style, calls: Int, calls_each: Int) -> History {
  var rng = random.new(1), scripts = List.filled(worker_count, List<Text>())
  for caller in 0..calls / calls_each {
    title = style.title.replace("WHO", new_word(edit rng)).replace("KIN", new_word(edit rng))
    for call in 0..calls_each {
      edit script = scripts[(caller + call) % worker_count]
      script.push("advice: idle")
      for step in steps {
        if rng.chance(0.5) { script.push(title.replace("STEP", step)) }
      }
    }
  }

  var pinned = List<Template>()
  if not style.pin.is_empty() { pins.add(edit pinned, style.pin) }

  var history = History.new(pinned, 1s)
  for second in 0..(scripts.map(script => script.size).min() else 0) {
    history.add_sample(second * 1s, List.filled_by(worker_count, pid => Sighting {
      worker: Worker { pid, start_time: 0 },
      title: copy scripts[pid][second].bytes,
    }))
  }

  history
}

// Returns the processor time that a summary takes for each call, in nanoseconds.
fn cost_of_a_call(style: Style, calls: Int, calls_each: Int) -> Int {
  history = watched(style, calls, calls_each)
  began = Process.read_clock(:thread)
  found = Summary.of(history)
  cost = Process.read_clock(:thread) - began
  if found.rows.size != steps.size + 1 { panic("{style.name} has {found.rows.size} states") }
  cost / calls
}

fn main() -> u8 {
  var exit_code: u8 = 0
  for style in Style.all {
    // The name of a caller who rang three workers is common enough to be voted on.
    for calls_each in [1, 3] {
      (few, many) =
        (cost_of_a_call(style, 250, calls_each), cost_of_a_call(style, 4000, calls_each))

      // Outgrowing the caches can double or treble it. Work that's squared makes it 16 times as
      // much.
      if many > 6 * few {
        exit_code =
          io.report(1, "{style.name}: a call takes {few} ns among 250, but {many} ns among 4,000")
      }
    }
  }

  exit_code
}
