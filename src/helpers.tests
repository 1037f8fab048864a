// What the other tests share.
import random
import ./history { History, Sighting, Worker }
import ./pins
import ./summary { Summary }
import ./templates { Template }
import ./wording { Label, Table }

pub fn new_history(pin_texts: [Str] = [], interval: Duration = 1s) -> History {
  var pinned = List<Template>()
  for text in pin_texts {
    pins.add(edit pinned, text) catch e { panic("a bad pin: {e.message}") }
  }

  History.new(pinned, interval)
}

pub fn sighting(pid: Int, title: Str, start_time: Int = 0) -> Sighting {
  Sighting { worker: Worker { pid, start_time }, title: copy title.bytes }
}

// Each script has one worker's titles at every second, with a slash between them. A worker isn't
// there where its title is `-`, or after its last one. Their process IDs count from 1.
pub fn watched(scripts: [Str], pin_texts: [Str] = []) -> History {
  titles = scripts.map(script => script.split('/').list())
  var history = new_history(pin_texts)
  for second in 0..(titles.map(list => list.size).max() else 0) {
    var sightings = List<Sighting>()
    for at, list in titles {
      if list.get(second) is some(title) and title != "-" {
        sightings.push(sighting(at + 1, title))
      }
    }

    history.add_sample(second * 1s, sightings)
  }

  history
}

pub type Pinned = idle | busy | locked
pub type Seconds = Int where 1 <= it <= 12
pub type Stays = List<(Pinned, Seconds)> where it.size <= 8
pub type MinVisits = Int where 1 <= it <= 16  // No state in `with_stays` has as many as 16.

// One worker keeps to a beat, which sets the limits. Another makes these stays, and a third is
// stuck.
pub fn with_stays(stays: Stays) -> History {
  script = stays.map(((state, seconds)) => "{state.name}/".repeat(seconds)).join("") + "-"
  scripts: List<Str> = ["idle/busy/".repeat(10) + "idle", script, "locked/".repeat(99) + "locked"]
  watched(scripts, Pinned.all.map(state => state.name))
}

pub fn full_labels(summary: Summary) -> List<Label> {
  summary.rows.map(row => wording.full_label(row))
}

// The two tables as they're printed.
pub fn states_table(summary: Summary) -> Table { wording.states(summary, full_labels(summary)) }
pub fn stays_table(summary: Summary) -> Table { wording.long_stays(summary, full_labels(summary)) }

pub const regulars: List<Text> = ["Amina", "Joseph", "Grace", "Baraka", "Wanjiku", "Otieno"]

// In a round of titles NAME is the caller, `name` is the same in lower case, and N is the number.
pub fn filled_in(round: Str, caller: Str, number: Int) -> Text {
  round.replace("NAME", caller).replace("name", caller.lower_ascii()).replace("N", "{number}")
}

// Eight workers make 15 rounds each, out of step, and every title begins with `advice: `. Each
// round is filled in with one of the callers and a new number. A title that begins with `?` is
// shown in only one round of every `rarity`.
pub fn advice_line(
  round: Str,
  callers: [Text] = regulars,
  pin_texts: [Text] = [],
  seed: u64 = 1,
  rarity: Int = 2,
) -> History {
  var rng = random.new(seed), scripts = List<Text>()
  for worker in 0..8 {
    var titles = List<Text>()
    for at in 0..15 {
      call = filled_in(round, callers[rng.below(callers.size)], number: 48000 + worker * 100 + at)
      for title in call.split('/') {
        if title.starts_with("?") and at % rarity != 0 { continue }
        titles.grow_by(1 + rng.below(2), "advice: {title.trim_prefix("?")}")
      }
    }

    scripts.push(titles.join("/"))
  }

  watched(scripts.map(script => script[..]), pin_texts.map(text => text[..]))
}

// A line of /proc/PID/stat. The name in it is as awkward as a name can be.
pub fn stat_line(
  pid: Int,
  parent: Int,
  start_time: Int = 0,
  state: Str = "S",
  flags: Int = 0x400100,
) -> Text {
  "{pid} (a) Z 1 (b) {state} {parent} 9 9 0 -1 {flags} 94 0 0 0 0 0 0 0 20 0 1 0 {start_time} 793 96\n"
}
