import ./helpers { watched }
import ./history { History, Sighting, Worker }
import ./summary { ReportOptions }

fn drafted(history: History, given_limit: Duration? = none) -> Text {
  of(Summary.of(history, ReportOptions { limit: given_limit }), []).utf8_lossy()
}

test "each state is drafted with its own limit, and never a borrowed or a given one" {
  usual = "w: idle/w: call 7/w: call 7/".repeat(8) + "w: idle"
  history = watched([usual, usual, usual, "-/w: idle/w: lock 1/w: idle"], ["w: lock *", "unused"])
  expect drafted(history, each(none, some(1s))) == """
    ? | auto | w: lock *
    ? | auto | unused
    ? | 6s | w: idle
    ? | 9s | w: call *

    """
}

test "a limit takes five complete visits, and is rounded up to the millisecond" {
  (visits, limit) = each((4, "auto"), (5, "6.001s"))
  var history = helpers.new_history(["a", "b"], interval: 1s + 1us)
  for second in 0..=2 * visits {
    history.add_sample(second * 1s, [helpers.sighting(1, if second % 2 == 0 { "a" } else { "b" })])
  }

  expect drafted(history).lines().has("? | {limit} | b")
}

test "the empty title is a comment, even beside a title that's printed alike" {
  script = "/(empty title)/idle/".repeat(6) + "idle"
  lines =
    drafted(watched([script, script, script], ["(empty title)"])).lines().map(line => copy line)
  expect lines.has("# ? | 6s | (empty title)") and lines.has("? | 6s | (empty title)")
}

test "a draft begins with the states file, to the byte, however that ends" {
  states =
    concat(["\u{feff}#", [0xe9], "\r\nIdle | never | idle", each("", "\n", "\r\n", "\r", "\n# x")])
  summary = Summary.of(watched(["idle/7"], ["idle"]), ReportOptions {
    states_file: StatesFile.parse(states),
  })

  expect of(summary, states)
    == concat([states, if states.ends_with("\n") { "" } else { "\n" }, "? | auto | *\n"])
}

const awkward: List<Text> = [
  "a",
  "b",
  "7",
  "*",
  "|",
  "#",
  "?",
  "\"",
  ":",
  "(",
  " ",
  "\n",
  "\r",
  "\0",
  "\u{b}",
  "\u{a0}",
  "\u{2028}",
  "\u{feff}",
  "(empty title)",
]

type Pick = Int where 0 <= it < awkward.size
type Piece = picked(Pick) | byte(u8)
type Title = List<Piece> where it.size <= 5
type Titles = List<Title> where 1 <= it.size <= 6

fn spelled(title: Title) -> List<u8> {
  title.flat_map(piece => match piece {
    :picked(at) => copy awkward[at].bytes
    :byte(byte) => [byte]
  })
}

// Three workers go round the titles together, so that their words can be learned.
fn going_round(titles: Titles, take pinned: List<Template>) -> History {
  var history = History.new(pinned, 1s)
  for second in 0..4 * titles.size {
    title = spelled(titles[second % titles.size])
    history.add_sample(second * 1s, [1, 2, 3].map(pid => Sighting {
      worker: Worker { pid, start_time: 0 },
      title,
    }))
  }

  history
}

test "whatever the titles and pins are, a draft loads as the same templates, and so does the next" (
  first: Titles,
  second: Titles,
  pin_texts: Titles,
) {
  var pinned = List<Template>()
  for text in pin_texts {
    pins.add(edit pinned, spelled(text).utf8_lossy()) catch _ {}
  }

  summary = Summary.of(going_round(first, pinned))
  contents = of(summary, [])
  file = StatesFile.parse(contents)
  expect file.pins() == pinned + learned_templates(summary)
  expect contents.count(byte => byte == '\n') == summary.rows.size

  next = Summary.of(going_round(second, file.pins()), ReportOptions { states_file: file })
  expect StatesFile.parse(of(next, contents)).pins() == file.pins() + learned_templates(next)
}

// In the report's order, without the empty title's.
fn learned_templates(summary: Summary) -> List<Template> {
  summary.rows
    .filter(row => row.state.pin is none and not row.state.template.parts.is_empty())
    .map(row => row.state.template)
}

table Word | text: Str {
  a        | "a"
  b        | "b"
  star     | "*"
}

// With so few words, pins often tie. A title's `*` is data, like a number.
type Words = List<Word> where 1 <= it.size <= 3
type Lines = List<Words> where it.size <= 5

fn spaced(words: [Word]) -> Text { words.map(word => word.text).join(" ") }

test "a loaded draft has my templates as they were, so a title leaves one only for a more exact" (
  in_file: Lines,
  on_command_line: Lines,
  titles: Lines,
) {
  states = Set.of(in_file.map(words => "? | auto | {spaced(words)}\n")).keys().join("")
  file = StatesFile.parse(states)
  var mine = file.pins()
  for words in on_command_line {
    pins.add(edit mine, spaced(words)) catch :repeated {}
  }

  script = (titles.map(words => spaced(words)).join("/") + "/").repeat(4) + "-"
  texts = mine.map(pin => pin.text())
  history = watched([script, script, script], texts.map(text => text[..]))
  loaded =
    StatesFile.parse(of(Summary.of(history, ReportOptions { states_file: file }), states)).pins()
  expect loaded.first_items(mine.size) == mine

  for words in titles {
    title = templates.split(spaced(words))
    before = pins.choose(mine, title) else continue
    after = pins.choose(loaded, title) else panic("the pin that fitted is gone")
    expect after == before or exactness(loaded[after]) > exactness(mine[before])
  }
}

fn exactness(pin: Template) -> (Int, Int) {
  (pin.parts.count(part => part is not :variable), pin.parts.size)
}
