fn parsed(text: Str) -> List<(Entry, Text)> {
  StatesFile.parse(text).entries.map((pin, entry) => (copy entry, pin.text()))
}

test "a line has a name, a limit and a template, and comments and blank lines are skipped" {
  expect parsed("""
    # the advice line
    Waiting for work | never | advice: idle
      # Ringing      | auto  | advice: ringing call=*

    ?                | auto  | advice: talking to * call=*
    ?|1m30s|advice: a | b #*
    """)
    == [
      (Entry { name: "Waiting for work", limit: :unlimited }, "advice: idle"),
      (Entry { name: none, limit: :auto }, "advice: talking to * call=*"),
      (Entry { name: none, limit: :fixed(90s) }, "advice: a | b #*"),
    ]
  expect parsed(each("", "\n \t\n", "#")).is_empty()
}

test "a file from another editor is read alike" {
  expect parsed("\u{feff}# mine\r\n\r\nIdle\t| 1s | idle\r\n") == parsed("Idle | 1s | idle")
  expect StatesFile.parse(['#', 0xe9]).pins().is_empty()
  expect StatesFile.parse(concat([[0xe9], " | auto | idle"])) fails WrongLine {
    number: 1,
    reason: :not_utf8,
  }
}

test "a name's length is in characters" {
  expect parsed("{"é".repeat(40)} | auto | idle")[0].0.name == "é".repeat(40)
  expect parsed("{"e".repeat(41)} | auto | idle") fails WrongLine { reason: :bad_name, .. }
}

test "a wrong line is refused, with its number and what's wrong" {
  cases: List<(Str, LineError)> = [
    ("Busy", :too_few_parts),
    ("Busy | advice: busy", :too_few_parts),
    ("Busy | 0s | advice: busy", :bad_limit),
    ("Busy | -1s | advice: busy", :bad_limit),
    ("Busy | soon | advice: busy", :bad_limit),
    ("Busy | | advice: busy", :bad_limit),
    (" | auto | advice: busy", :bad_name),
    ("Bu\u{1b}sy | auto | advice: busy", :bad_name),
    ("Idle | auto | advice: busy", :repeated_name),
    ("Busy | auto | advice:   idle", :bad_template(:repeated)),
    ("Busy | auto | advice: bu*", :bad_template(:star_in_word)),
    ("Busy | auto | advice: busy\t#\tnot bu*", :trailing_comment),
    ("Busy | auto |", :bad_template(:empty)),
  ]
  for (line, reason) in cases {
    _ = parsed("# mine\n\nIdle | auto | advice: idle\n{line}\n") catch wrong {
      expect wrong == WrongLine { number: 4, reason }
      continue
    }

    panic("{line} was accepted")
  }
}

table Piece | text: Str {
  word      | "call"
  hash      | "#"
  bar       | "|"
  space     | " "
  tab       | "\t"
}

type Pieces = List<Piece> where it.size <= 6

fn Piece.is_blank(self) -> Bool { self is :space | :tab }

test "a line is refused if a # stands apart before more text, and otherwise pins what --pin would" (
  pieces: Pieces,
  ends_with_cr: Bool,
) {
  template = pieces.map(piece => piece.text).join("")
  line = "Line # 2 | 1s |{template}{if ends_with_cr { "\r" } else { "" }}\n"
  if pieces.all(piece => piece.is_blank()) { return }

  has_comment = List.filled_by(pieces.size, at => at).any(at => {
    pieces[at..] is [:space | :tab, :hash, :space | :tab, ..]
      and not pieces[at + 2..].all(piece => piece.is_blank())
  })

  if has_comment {
    expect StatesFile.parse(line) fails WrongLine { number: 1, reason: :trailing_comment }
  } else {
    var pinned = List<Template>()
    pins.add(edit pinned, template)
    expect StatesFile.parse(line).pins() == pinned
  }
}
