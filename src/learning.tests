// These tests follow a pretend advice line from its samples to its reports.
import ./helpers { advice_line, regulars }
import ./history { History }
import ./html_report
import ./pins
import ./readings { Reading }
import ./states { State }
import ./summary { LongStay, Row, Summary }
import ./templates
import ./text_report
import ./visits { Visit }

fn reports_of(found: Summary) -> Text {
  text_report.of(found, Moment.epoch()) + html_report.of(found, Moment.epoch()).text()
}

// Returns the templates, sorted and without their `advice: `. No regular may be in either report.
fn templates_in(history: History) -> List<Text> {
  found = Summary.of(history)
  reports = reports_of(found)
  for caller in regulars {
    expect not reports.lower_ascii().contains(caller.lower_ascii())
  }

  found.rows.map(row => copy row.state.template.text().trim_prefix("advice: ")).sorted()
}

fn any_seed() -> u64 { u64(each(1..=10)) }

fn call_with(talking: Str) -> Text { "idle/ringing call=N/{talking}/saving call=N" }

const call_states: List<Text> = ["idle", "ringing call=*", "saving call=*", "talking to * call=*"]

test "a quoted name is one variable, even if every call is from that caller" {
  name = each("mary wanjiku otieno", "otieno, mary (kisumu east) farm")
  expect templates_in(advice_line(call_with("talking to \"{name}\" call=N"))) == call_states
}

test "a quote that's never closed runs to the end of the title" {
  expect templates_in(advice_line(call_with(`talking to "mary wanjiku oti`)))
    == ["idle", "ringing call=*", "saving call=*", "talking to *"]
}

// The same step of a call on two days, which differ in nothing but the variable parts.
table Twin | monday: Str                         | friday: Str {
  idle     | "idle"                              | "idle"
  counting | "resting (N served)"                | "resting (1,N served)"
  dialing  | "from +254N"                        | "from fN@farm.example"
  talking  | "talking to NAME call=N"            | "talking to NAME call=7N"
  quoting  | `asked "when, N" twice`             | `asked "is N too (late) to sow" twice`
  noting   | "note for name"                     | "note for name"
  greeting | "idle/name greeting/name listening" | "idle/name greeting/name listening"
}

type Twins = List<Twin> where 1 <= it.size <= 6

test "both reports are the same to the byte, whoever called and whatever was said" (
  round: Twins,
  seed: u64,
) {
  strangers: List<Text> = ["Zawadi", "Li", "Odhiambo", "Emile", "Faith", "Abdi"]
  pin_texts: List<Text> = ["advice: note for *"]
  monday = advice_line(round.map(twin => twin.monday).join("/"), regulars, pin_texts, seed)
  friday = advice_line(round.map(twin => twin.friday).join("/"), strangers, pin_texts, seed)
  expect reports_of(Summary.of(monday)) == reports_of(Summary.of(friday))
}

// Returns each state's times, and the count of each transition, by their templates.
fn measures(history: History) -> (Map<Text, Row>, Map<(Text?, Text?), Int>) {
  found = Summary.of(history)
  names = found.rows.map(row => row.state.template.text())
  rows = Map.of(found.rows, row => {
    // A visit has its state's position, which depends on the pins and isn't reported.
    long_stays =
      row.long_stays.map(stay => LongStay { ..stay, visit: Visit { ..stay.visit, state: 0 } })
    (row.state.template.text(), Row { ..row, state: State { ..row.state, pin: none }, long_stays })
  })

  expect rows.size == found.rows.size
  moves = Map.of(found.transitions, move => {
    ((move.from.map(at => copy names[at]), move.to.map(at => copy names[at])), move.count)
  })

  (rows, moves)
}

test "any choice of a call's states can be pinned, and nothing else changes" {
  round = call_with("talking to NAME call=N")
  pin_texts = call_states.filter(_ => each(false, true)).map(state => "advice: {state}")
  pinned = advice_line(round, pin_texts: pin_texts)
  expect templates_in(pinned) == call_states
  expect measures(pinned) == measures(advice_line(round))
}

table Doing | title: Str {
  idle      | "idle"
  counting  | "resting (N served)"
  ringing   | "ringing call=N"
  talking   | "talking to NAME call=N"
  quoting   | `asked "when, N, and how" call=N`
  waiting   | "waiting for name"
  locked    | "waiting for lock"
  greeting  | "name greeting"
  listening | "name listening"
  fields    | "caller=name state=held"
}

type Round = List<Doing> where 1 <= it.size <= 6

test "pinning states as they were learned changes no state, time or transition" (
  round: Round,
  is_pinned: [Bool; 5],
  seed: u64,
) {
  script = round.map(doing => doing.title).join("/")
  unpinned = advice_line(script, seed: seed)
  learned = Summary.of(unpinned).rows.map(row => row.state.template)
  var pin_texts = List<Text>()
  for at, template in learned {
    takes_just_its_own = learned.count(other => pins.fits(template, other.parts)) == 1
    if is_pinned[at % 5] and takes_just_its_own { pin_texts.push(template.text()) }
  }

  expect measures(advice_line(script, regulars, pin_texts, seed)) == measures(unpinned)
}

test "a pin takes every title that it fits, even those of another learned state" {
  round = "idle/call N/call N (N)"
  expect templates_in(advice_line(round)) == ["call *", "call * (*)", "idle"]
  expect templates_in(advice_line(round, pin_texts: ["advice: call *"])) == ["call *", "idle"]
  expect measures(advice_line(round, pin_texts: ["advice: call *", "advice: call * (*)"]))
    == measures(advice_line(round))
}

test "a word behind a pin's star is hidden in the other states, and no other word is" {
  round = call_with(`talking to "mary saving otieno" call=N`)
  expect templates_in(advice_line(round)) == call_states
  expect templates_in(advice_line(round, pin_texts: ["advice: talking to * call=*"]))
    == ["* call=*", "idle", "ringing call=*", "talking to * call=*"]
}

test "callers who ring and then talk aren't states" {
  two_words: List<Text> = ["amina yusuf", "joseph kamau", "grace"]
  history =
    advice_line("idle/NAME ringing/NAME talking", each(regulars, two_words), seed: any_seed())
  expect templates_in(history) == ["* ringing", "* talking", "idle"]
}

test "callers in a field aren't states" {
  round = "caller=none state=idle/caller=name state=ringing/caller=name state=talking"
  expect templates_in(advice_line(round, seed: any_seed()))
    == ["caller=* state=ringing", "caller=* state=talking", "caller=none state=idle"]
}

test "a word that follows every caller stays" {
  round = "name farmdb idle/name farmdb SELECT/name farmdb COMMIT/name farmdb idle"
  expect templates_in(advice_line(round, seed: any_seed()))
    == ["* farmdb COMMIT", "* farmdb SELECT", "* farmdb idle"]
}

// With this seed only two workers hear from grace, so the vote takes `farmdb` for her surname.
test "a word that follows one rare caller is hidden, as a surname would be" {
  round = "name farmdb idle/name farmdb SELECT/name farmdb COMMIT/name farmdb idle"
  expect templates_in(advice_line(round, seed: 186708470855081935))
    == ["* COMMIT", "* SELECT", "* idle"]
}

test "two states aren't taken for callers when the same names follow both" {
  expect templates_in(advice_line("idle/ringing name/talking name", seed: any_seed()))
    == ["idle", "ringing *", "talking *"]
}

test "callers stay hidden when some calls aren't answered" {
  expect templates_in(advice_line("idle/name ringing/?talking to name"))
    == ["*", "* ringing", "* to *"]
}

test "so do callers who come straight after another variable" {
  round = "idle/name ringing/?talking luo name/idle/name ringing/?talking swahili name"
  expect templates_in(advice_line(round)) == ["*"]
}

test "a caller is hidden even if a state has the same word" {
  expect templates_in(advice_line("idle/ringing/talking to name/grace period"))
    == ["*", "idle", "ringing", "talking to *"]
}

test "a veto costs no state its words if the rule for phrases hid those callers anyway" {
  expect templates_in(advice_line("idle/name ringing/name talking/?voicemail name"))
    == ["* ringing", "* talking", "idle", "voicemail *"]
}

table Caller | text: Str {
  plain      | "amina"
  longer     | "amina yusuf"
  capital    | "Joseph"
  surnamed   | "Baraka Otieno"
  long       | "mary wanjiku njeri"
  with_comma | "kamau, peter"
  with_town  | "grace (kisumu)"
  number     | "+254700N"
}

// The rule needs endings with fixed words, so `timed` has titles that show its two to be states.
table Wording | round: Str {
  name_first  | "idle/NAME ringing/NAME talking"
  no_pause    | "NAME ringing/NAME talking"
  fields      | "caller=none state=idle/caller=NAME state=ringing/caller=NAME state=talking"
  numbered    | "idle/N NAME ringing call=N/N NAME talking call=N"
  timed       | "idle/[ringing]/[talking]/[ringing]/[talking]/NAME ringing/NAME N talking"
  brackets    | "[idle]/[NAME] ringing/[NAME] talking"
  elsewhere   | "idle/NAME ringing/NAME talking/note left by NAME"
}

test "callers who go through the same two states are in no report, whatever is pinned" (
  wording: Wording,
  first: Caller,
  second: Caller,
  others: List<Caller>,
  has_pin: Bool,
  seed: u64,
) {
  drawn = Set.of([first, second] + others)
  if drawn.size < 2 { return }

  callers = drawn.map(caller => copy caller.text)
  pin_texts: List<Text> = if has_pin { ["advice: idle", "advice: * ringing"] } else { [] }
  found = Summary.of(advice_line(wording.round, callers, pin_texts, seed))
  shown = found.rows.map(row => row.state.template.text()).join(" ")
  if not (shown.contains("ringing") and shown.contains("talking")) {
    // With these two callers, the vote may leave the rule no endings that have fixed words.
    expect wording is :numbered and drawn.has(:plain) and drawn.has(:longer)
  }

  // README.md lists this name as one that may stay. The vote hides `yusuf` and `state`, and the
  // shortest phrases are then within that `*`.
  may_show_amina = wording is :fields and drawn == Set.of([Caller.plain, :longer]) and not has_pin
  reports = reports_of(found).lower_ascii()
  for name in templates.words_in(templates.split(callers.join(" ").lower_ascii())) {
    expect not reports.contains(name) or (name == "amina" and may_show_amina)
  }
}

// Titles from which a caller can't be told from a state.
table Disguise | round: Str {
  first        | "idle/NAME ringing"
  twice        | "idle/NAME ringing/idle/NAME ringing"
  in_a_field   | "caller=none/caller=NAME"
  no_pause     | "serving NAME"
  bracketed    | "[idle]/[NAME] ringing"
}

// Titles in which a caller is plainly a value, since no worker goes from one of them to another.
table Giveaway | title: Str {
  sentence     | "talking to NAME"
  numbered     | "call N is from NAME (N waiting)"
  field        | "saving from=NAME call=N"
  after_colon  | "voicemail: NAME"
  surnamed     | "note for NAME NAMEson"
}

type Rarity = Int where 1 <= it <= 15
type CallerCount = Int where 2 <= it <= 6

test "a caller who's plainly a value in one title is in no report, however seldom it's shown" (
  disguise: Disguise,
  giveaway: Giveaway,
  rarity: Rarity,
  count: CallerCount,
  seed: u64,
) {
  callers = regulars[..count].map(name => name.lower_ascii())
  history = advice_line("{disguise.round}/?{giveaway.title}", callers, seed: seed, rarity: rarity)
  given_away = callers.filter(name => {
    title = "advice: {giveaway.title.replace("NAME", name).replace("N", "1")}"
    history.shapes.has(Reading.of(title, []).shape)
  })

  // With one caller there, the name never varied.
  if given_away.size < 2 { return }

  reports = reports_of(Summary.of(history))
  for name in given_away { expect not reports.contains(name) }
}

test "a caller's town stays hidden where the vote has hidden the state words too" {
  callers: List<Caller> = [:number, :surnamed, :long, :with_town, :plain, :longer, :capital]
  history = advice_line(Wording.numbered.round, callers.map(caller => copy caller.text), seed: 2)
  expect templates_in(history) == ["*", "* (*) *=*", "*=*"]
}

test "states that look like callers are merged until they're pinned" {
  round = "db read/db write/sms read/sms write"
  expect templates_in(advice_line(round)) == ["* read", "* write"]
  expect templates_in(advice_line(round, pin_texts: ["advice: db read", "advice: db write"]))
    == ["* read", "* write", "db read", "db write"]
}

test "a name in a pin is shown there alone, and the other callers stay hidden" {
  history = advice_line("idle/NAME ringing/NAME talking", ["ann", "Amina"], ["advice: ann ringing"])
  expect templates_in(history) == ["* ringing", "* talking", "ann ringing", "idle"]
}

test "callers are found when a pin's star makes their endings the same" {
  round = "idle/NAME ringing on NAMEs/NAME talking on NAMEs/closing NAMEs"
  history = advice_line(round, callers: ["amina", "joseph"], pin_texts: ["advice: closing *"])
  expect templates_in(history) == ["* ringing on *", "* talking on *", "closing *", "idle"]
}

// Unlike `templates_in`, this lets a regular's name be printed.
fn learned_from(round: Str) -> List<Text> {
  rows = Summary.of(advice_line(round)).rows
  rows.map(row => copy row.state.template.text().trim_prefix("advice: "))
}

// README.md gives these as its examples.
test "some names still get through" {
  expect templates_in(advice_line("idle/NAME ringing", ["ann", "bo"]))
    == ["ann ringing", "bo ringing", "idle"]
  expect templates_in(advice_line("idle/NAME ringing/NAME talking", ["ann kamau", "bo kamau"]))
    == ["* kamau ringing", "* kamau talking", "idle"]
  expect templates_in(advice_line("talking to NAME", ["ann", "bo"]))
    == ["talking to ann", "talking to bo"]
  for callers in [["ann kamau", "bo kamau", "cy"], ["Ann kamau", "Bo", "Cy"]] {
    expect templates_in(advice_line("idle/talking to NAME", callers.map(name => copy name)))
      == ["idle", "talking to *", "talking to * kamau"]
  }

  for other in [copy `talking to "mrs name x"`, copy "talking to NAME"] {
    expect learned_from("idle/name ringing/{other}").has("amina ringing")
  }

  expect learned_from("idle/name ringing/name Ns talking").has("amina *")
  for quoted in [copy "'mary wanjiku otieno'", copy "“mary wanjiku otieno”"] {
    expect learned_from("idle/talking to {quoted}/saving").has("talking to {quoted}")
  }

  expect learned_from(`idle/asked "is \"mary wanjiku otieno\" in"/saving`).has("asked * wanjiku *")

  round = "idle/saving/ringing/asked NAME"
  questions = List.filled_by(120, at => "why{Char(u8(97 + at % 20))} sow{at}")
  expect templates_in(advice_line(round, questions + [copy "whya saving 7"]))
    .has("asked * saving *")
}
