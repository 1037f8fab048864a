// Reads back what a watch printed and saved. Every table is read by its headings.
import server/scenarios { read_file }

pub data Reports { printed: Text, saved: Text = "", draft: Text = "" }

pub data Table { headings: List<Text>, rows: List<List<Text>> = [] }

// Returns a line for each row, with a space between its cells.
pub fn Table.lines(self) -> List<Text> { @rows.map(cells => cells.join(" ")) }

// The same, with just these columns.
pub fn Table.pick(self, headings: [Text]) -> List<Text> {
  @rows.map(cells => headings.map(heading => copy cells[@position(heading)]).join(" "))
}

// Returns the rows that have this text under this heading.
pub fn Table.having(self, heading: Str, text: Str) -> Table {
  Table { ..self, rows: @rows.filter(cells => cells[@position(heading)] == text) }
}

fn Table.position(self, heading: Str) -> Size {
  @headings.find_where(each => each == heading) else panic("there's no column {heading}")
}

// The columns of numbers in the table of states.
pub const figures: List<Text> = [
  "workers", "time", "share", "complete", "incomplete", "median", "p90", "longest",
]

pub fn saved_page() -> Text { read_file("report.html") else panic("nothing was saved") }

// Returns whether the reports have this text. They have to agree.
pub fn Reports.say(self, text: Str) -> Bool {
  expect @printed.contains(text) == @saved.contains(text)
  @printed.contains(text)
}

pub fn Reports.states(self) -> Table { table_of(@printed_cells("STATES")) }

pub fn Reports.saved_states(self) -> Table { table_of(@saved_cells("States")) }

// Returns the states' numbers. Both tables and the diagram have to have the same.
pub fn Reports.state_numbers(self) -> Text {
  numbers = numbers_in(@states().pick(["state"]))
  expect numbers_in(@saved_states().pick(["state"])) == numbers
  expect numbers_in(@boxes().filter(label => not label.starts_with("worker "))) == numbers
  numbers
}

fn numbers_in(labels: [Text]) -> Text { labels.map(label => copy label.cut(' ').0).join(" ") }

// Returns the printed long stays. The page has to list the same, but only it says that a state
// isn't named.
pub fn Reports.long_stays(self) -> Table {
  (printed, saved) = (@printed_cells("UNUSUALLY LONG STAYS"), @saved_cells("Unusually long stays"))
  expect saved.map(cells => cells.map(cell => cell.replace(" (not named)", ""))) == printed
  table_of(printed)
}

// Returns the printed drawing, with a row for each branch.
pub fn Reports.transitions(self) -> Table {
  var table = Table { headings: ["from", "branch", "count", "share", "to"] }, from = ""
  for line in @section("TRANSITIONS") {
    if line.contains("─▶") {
      table.rows.push([copy from] + cells_in(line.replace("─▶", "")))
    } else {
      from = line
    }
  }

  table
}

// Returns the labels of the diagram's boxes.
pub fn Reports.boxes(self) -> List<Text> { texts_after(@saved, "<rect") }

// Returns the counts beside the diagram's arrows.
pub fn Reports.arrows(self) -> List<Text> { texts_after(@saved, "<polyline") }

pub fn Reports.drafted(self) -> Table {
  Table {
    headings: ["name", "limit", "template"],
    rows: @draft.lines().map(line => line.split('|').map(part => copy part.trim())),
  }
}

// The first line has the headings, and the states' column may have a blank one.
fn table_of(lines: [List<Text>]) -> Table {
  first = lines.first() else return Table { headings: [] }
  rows = copy lines[1..]
  headings = first.filter(heading => not heading.is_empty())
  Table { headings: if headings.has("state") { headings } else { ["state"] + headings }, rows }
}

// Returns the printed lines from one heading up to the next.
fn Reports.section(self, heading: Str) -> List<Str> {
  rest = @printed.cut_text("\n{heading}\n").1 else panic("there's no {heading}")
  rest.cut_text("\n\n").0.lines()
}

// Columns are two spaces apart, which the notes below a table never have.
fn Reports.printed_cells(self, heading: Str) -> List<List<Text>> {
  @section(heading).filter(line => line.contains("  ")).map(line => cells_in(line))
}

fn cells_in(line: Str) -> List<Text> {
  var cells = List<Text>()
  for cell in line.split_text("  ").map(cell => cell.trim()) {
    if cell == "(pinned)" {
      cells[cells.size - 1].add("  (pinned)")
    } else if not cell.is_empty() {
      cells.push(cell)
    }
  }

  cells
}

fn Reports.saved_cells(self, heading: Str) -> List<List<Text>> {
  rest = @saved.cut_text("<h2>{heading}</h2>").1 else panic("there's no {heading}")
  rows = rest.cut_text("<h2>").0.lines().filter(line => line.contains("<tr>"))
  rows.map(row => texts_after(row, "<th") + texts_after(row, "<td"))
}

// Returns the text that follows each such tag, up to the first closing tag.
fn texts_after(html: Str, tag: Str) -> List<Text> {
  html.split_text(tag).list()[1..].map(rest => {
    text = rest.cut_text("</").0.cut_last('>').1 else panic("a {tag} isn't closed")
    text.replace("&lt;", "<").replace("&gt;", ">")
  })
}
