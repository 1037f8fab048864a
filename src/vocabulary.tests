import random
import ./helpers { watched }

// Four workers take 30 calls each. In the script for a call, NAME is one of the callers, and N is
// the call's number. `extra` is what a fifth worker shows. Returns the fixed words, sorted.
fn learned(call: Str, callers: [Str] = ["nobody"], extra: Str = "-", seed: u64 = 1) -> Text {
  var rng = random.new(seed), scripts: List<Text> = [extra]
  for worker in 0..4 {
    calls = List.filled_by(30, at => {
      caller = callers[rng.below(callers.size)]
      call.replace("NAME", caller).replace("N", "{worker * 100 + at}")
    })

    scripts.push(calls.join("/"))
  }

  fixed_words(watched(scripts.map(script => script[..])), 3).keys().sorted().join(" ")
}

// Names that differ, and have neither digits nor capitals to give them away.
fn strangers(count: Int) -> List<Text> {
  List.filled_by(count, at => "x{Char(u8(97 + at / 26))}{Char(u8(97 + at % 26))}")
}

test "the words that name states are fixed" {
  expect learned("w: idle/w: reading/w: writing") == "idle reading w writing"
  expect learned("w: idle/w: call N ringing/w: call N talking") == "call idle ringing talking w"
  expect learned("Worker N: Idle/Worker N: Waiting for input") == "Idle Waiting Worker for input"
  expect learned("state=idle/state=busy call=N") == "busy call idle state"
}

test "a few regular callers aren't fixed, though every worker has seen them" {
  callers: List<Str> = ["amina", "joseph", "grace"]
  expect learned("w: idle/w: talking to NAME", callers) == "idle talking to w"
  expect learned("w: idle/w: call N NAME ringing/w: call N NAME talking", callers)
    == "call idle ringing talking w"
  expect learned("idle/ringing caller=NAME/talking caller=NAME", callers)
    == "caller idle ringing talking"
}

test "the only caller isn't fixed, if the name has a capital" {
  expect learned("w: idle/w: talking to NAME", ["Amina"]) == "idle talking to w"
}

test "a regular caller isn't fixed beside callers who are only numbers" {
  expect learned("w: idle/w: from NAME", ["amina", "+254N"]) == "from idle w"

  // The price is that a lone state word beside numbers is hidden too. Its state stays apart.
  expect learned("w: idle/w: N NAME ringing/w: N NAME talking", ["amina", "joseph", "grace"])
    == "ringing talking w"
}

test "the only surname goes with its first name" {
  expect learned("w: idle/w: to NAME", ["amina yusuf", "joseph", "grace"]) == "idle to w"
  expect learned("w: idle/w: to NAME today", ["amina", "joseph"]) == "idle to today w"
}

test "so does a word after a comma or in brackets" {
  caller = each("kamau, peter", "grace (kisumu east)", "grace [kisumu]")
  expect learned("w: idle/w: to NAME", [caller, "joseph", "amina"]) == "idle to w"
  expect learned("w: idle/w: to NAME (held)", ["joseph", "amina"]) == "held idle to w"
}

test "a surname isn't taken for one of the state words that share its place" {
  expect learned("idle/call N NAME ringing/call N NAME talking", ["amina yusuf", "joseph"])
    == "call idle ringing talking"
}

test "a state word is found after names of one word and of two" {
  names = strangers(134)
  callers = List.filled_by(67, at => if at % 2 == 0 {
    "{names[at]} {names[67 + at]}"
  } else {
    copy names[at]
  })

  expect learned("idle/call NAME N ringing/call NAME N talking", callers.map(name => name[..]))
    == "call idle ringing talking"
}

test "calls that follow each other with no pause are told from states by their number" {
  regulars = strangers(13)
  expect learned("w: serving NAME", regulars.map(name => name[..])) == "serving w"

  mixed = List.filled(200, copy "amina") + strangers(200)
  expect learned("w: serving NAME", mixed.map(name => name[..])) == "serving w"
}

test "a name that's exposed in one title is hidden in the others" {
  script = "w: idle/w: to NAME/w: idle/w: voicemail amina"
  expect learned(script, ["amina", "joseph"]) == "idle to voicemail w"
}

test "a word that stood behind a pin's star isn't fixed in another title" {
  script = "note amina/idle/amina waits/idle"
  expect fixed_words(watched([script, script]), 2) == Set.of(["note", "amina", "idle", "waits"])
  expect fixed_words(watched([script, script], ["note *"]), 2) == Set.of(["note", "idle", "waits"])
}

test "a label that each worker keeps isn't a state" {
  scripts = List.filled_by(
    6,
    at => "POOL idle/POOL busy/POOL idle".replace("POOL", if at < 3 { "east" } else { "west" }),
  )
  expect fixed_words(watched(scripts.map(script => script[..])), 3) == Set.of(["idle", "busy"])
}

test "a few odd titles don't hide the states" {
  extra = "w: starting/w: reloading/w: draining/w: asked is it idle/w: asked is it late"
  expect learned("w: idle/w: busy", extra: extra) == "busy idle w"
}

test "nor does a helper that has a state's word in its own titles" {
  expect learned("w: idle/w: busy", extra: "w: logger: idle/-/w: cron: asleep") == "busy idle w"
}

test "nor does one caller's question" {
  script = "w: idle/w: busy/w: asked NAME/w: idle/w: busy"
  questions: List<Str> = ["is it late", "is it dry", "when to sow", "why"]
  expect learned(script, questions, extra: "w: asked is it busy") == "asked busy idle w"
}

test "a name among many that follow each other is hidden, even if a state has the same word" {
  callers = strangers(13) + [copy "busy"]
  script = "w: idle/w: busy/w: to NAME/w: to xaa"
  expect learned(script, callers.map(name => name[..])) == "idle to w"
}

test "callers are still found by the rule for phrases where a veto hides their states" {
  script = "w: idle/w: NAME ringing/w: NAME talking/"
  outcomes = "{script.repeat(3)}w: was ringing/{script.repeat(3)}w: was talking"
  expect not learned(outcomes, ["amina", "joseph"]).contains(each("amina", "joseph", "ringing"))
}

test "nothing is fixed without evidence" {
  expect fixed_words(watched([]), 3).is_empty()
  expect fixed_words(watched(["a/b/a/b", "a/b/a/b"]), 3).is_empty()
  expect fixed_words(watched(["to al", "to al", "to al", "to bo"]), 3) == Set.of(["to"])
}

table Wording | script: Str {
  sentence    | "w: idle/w: ringing NAME/w: talking to NAME about maize/w: saving notes"
  fields      | "w N state=idle/w N state=ringing from=NAME/w N state=talking from=NAME (N)"
  name_first  | "idle/call NAME N ringing/call NAME N talking"
  state_last  | "idle/call N NAME ringing/call N NAME talking"
  brackets    | "w[N]: idle/w[N]: ringing [NAME]/w[N]: talking [NAME, N]"
}

type CallerCount = Int where 2 <= it <= 150

test "no caller is fixed, however many there are and however they're written" (
  wording: Wording,
  count: CallerCount,
  has_surnames: Bool,
  seed: u64,
) {
  names = strangers(2 * count)
  callers = List.filled_by(count, at => {
    if has_surnames and at % 2 == 0 { "{names[at]} {names[count + at]}" } else { copy names[at] }
  })

  fixed = learned(wording.script, callers.map(name => name[..]), seed: seed)
  expect not fixed.contains("x")
  expect ["idle", "ringing", "talking"].all(word => fixed.contains(word))
}
