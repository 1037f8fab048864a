import ./helpers { MinVisits, Stays, states_table, stays_table, watched, with_stays }
import ./states_file { StatesFile }
import ./summary { ReportOptions }

fn page(scripts: [Str], pins: [Str] = [], min_visits: Int? = none) -> Text {
  of(Summary.of(watched(scripts, pins), ReportOptions { min_visits }), Moment.epoch()).into_text()
}

test "the diagram has a box for each state, and an arrow for each transition" {
  usual = "idle/busy/".repeat(8) + "idle"
  html = page([usual, usual, "idle/" + "busy/".repeat(15) + "busy"], ["idle"])
  expect html.count("<rect") == 2 and html.count("<polyline") == 2
  expect html.contains(">S1 idle  (pinned)</text>") and html.contains(">S2 (not pinned)</text>")
  expect html.contains("1 long stay<")
  expect html.count(`class="alarm"`) == 1
}

test "starts and exits have boxes of their own" {
  html = page(["a/a/a/a", "-/a/a"])
  expect html.count("<rect") == 3 and html.count("<polyline") == 2
  expect html.contains("worker starts") and html.contains("worker exits")
}

test "a start or an exit has no box if just a rare state needs it" {
  (script, starts, exits) = each(
    ("-/new/a/b/a/b/-", false, true),
    ("-/a/b/a/b/last/-", true, false),
    ("-/new/a/b/a/b/last/-", false, false),
  )
  html = page([script], ["a", "b", "new", "last"], min_visits: 2)
  expect html.contains("worker starts") == starts and html.contains("worker exits") == exits
}

test "with every state left out, the page has no diagram and no table" {
  html = page(["-/a/b/-"], ["a"], min_visits: 2)
  expect html.contains("Left out 2 states") and html.ends_with("</html>\n")
  expect not html.contains(each("<svg", "<table"))
}

fn number(text: Str?) -> Int { text?.to_int() else panic("expected a number") }
fn attribute(tag: Str, name: Str) -> Str? { tag.cut_text(" {name}=\"").1?.cut('"').0 }
fn first_text(shape: Str) -> Str { shape.cut_text("</text>").0.cut_last('>').1 else "" }

// Reads a diagram back by its coordinates: each box's label, and each arrow's boxes and count.
fn read_diagram(html: Str) -> (List<Text>, List<(Text, Text, Int)>) {
  boxes = html.split_text("<rect").list()[1..].map(shape => {
    (copy first_text(shape), number(attribute(shape, "y")), number(attribute(shape, "height")))
  })

  arrows = html.split_text("<polyline").list()[1..].map(shape => {
    heights = (attribute(shape, "points") else "").words().map(point => number(point.cut(',').1))

    // An arrow's line stops 10 short of its box.
    ends = [heights[0], heights[heights.size - 1]].map(y => {
      copy boxes.first_where(((_, top, height)) => top - 10 <= y <= top + height)?.0 else "nowhere"
    })

    (copy ends[0], copy ends[1], number(first_text(shape)))
  })

  (boxes.map(box => copy box.0), arrows)
}

test "the diagram keeps the table's states, and just the arrows between them" (
  stays: Stays,
  min_visits: MinVisits,
) {
  (whole, cut) =
    (Summary.of(with_stays(stays)), Summary.of(with_stays(stays), ReportOptions { min_visits }))
  (_, all_arrows) = read_diagram(of(whole, Moment.epoch()).text())
  (boxes, arrows) = read_diagram(of(cut, Moment.epoch()).text())
  labels = states_table(cut).rows.map(cells => "{cells[0]} {cells[9]}")
  expect boxes.filter(label => not label.starts_with("worker")) == labels
  expect all_arrows.size == whole.transitions.size
  expect arrows == all_arrows.filter(((from, to, _)) => {
    labels.has(from) and (labels.has(to) or to == "worker exits")
  })
}

test "a title or a pin can't put markup in the report" {
  title = "<script>alert(x)</script>"
  html = page([title, title, title], [title])
  expect html.contains("&lt;script&gt;") and not html.contains("<script")
}

test "a long template is cut in its box, and whole in the table" {
  pin = "é".repeat(200)
  html = page([pin], [pin])
  expect html.contains("S1 {"é".repeat(69)}…<") and html.contains(pin)
}

test "every line of both tables is saved, with its cells in order" (stays: Stays) {
  summary = Summary.of(with_stays(stays))
  saved = of(summary, Moment.epoch()).text().lines().map(line => {
    line.split_text("</td>").map(cell => copy cell.cut_last('>').1 else "")
  })

  for cells in states_table(summary).rows + stays_table(summary).rows {
    expect saved.has(cells + [""])
  }
}

// Every worker goes straight from one word to the next, so any of them may be learned.
type Word = amina | joseph | idle | talking
type Title = List<Word> where 1 <= it.size <= 3
type Round = List<Title> where 1 <= it.size <= 6

test "a word from a title is on the page just if it's in a pin" (round: Round, pinned: Set<Title>) {
  script = round.map(title => "{title.map(word => word.name).join(" ")}/").join("").repeat(5) + "-"
  pins = pinned.map(title => "{title.map(word => word.name).join(" ")} *")
  html = page([script, script, script], pins.map(pin => pin[..]))
  for word in Word.all {
    expect html.contains(word.name) == pinned.any(title => title.has(word))
  }
}

test "the file's templates leave no trace on the page, however long they are" (is_named: Bool) {
  name = if is_named { "Talking" } else { "?" }
  pages = ["bo", "wanjiku".repeat(20)].map(caller => {
    script = "idle/to {caller}/".repeat(8) + "idle"
    history = watched([script, script, script], ["to {caller}", "idle"])
    states_file = StatesFile.parse("{name} | auto | to {caller}")
    of(Summary.of(history, ReportOptions { states_file }), Moment.epoch()).into_text()
  })

  expect pages[0] == pages[1] and pages[0].contains("idle  (pinned)")
  expect pages[0].contains("(not named)") != is_named
  expect pages[0].contains("Pinning a state") != is_named
}

test "the page doesn't say how to label states that it leaves out" {
  expect page(["a/b/a/b/rare"], ["a", "b"], min_visits: 1).contains("Pinning a state")
  expect not page(["a/b/a/b/rare"], ["a", "b"], min_visits: 2).contains("Pinning a state")
}

test "the templates' column is there just if a state that's shown has something in it" {
  states_file = StatesFile.parse("A | auto | a\nB | auto | b")
  (min_visits, has_column) = each((1, true), (2, false))
  summary =
    Summary.of(watched(["a/b/a/b/rare"], ["a", "b"]), ReportOptions { states_file, min_visits })
  html = of(summary, Moment.epoch()).into_text()
  expect html.contains(">template</th>") == has_column
  expect html.count("<td class='left'></td>") == if has_column { 2 } else { 0 }
}

test "a state whose name is (not named) has the same page as one with no name" {
  pages = ["?", "(not named)"].map(name => {
    states_file = StatesFile.parse("{name} | auto | a")
    of(Summary.of(watched(["a"], ["a"]), ReportOptions { states_file }), Moment.epoch()).into_text()
  })

  expect pages[0] == pages[1]
}
