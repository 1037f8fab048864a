import ./helpers { watched }
import ./pins
import ./templates

// Returns the template of each of these different titles, with a ! before a pinned one.
fn states_of(script: Str, pins: [Str], fixed: [Text]) -> List<Text> {
  history = watched([script], pins)
  catalog = Catalog.of(history.shapes.keys(), history.pins, Set.of(fixed))
  catalog.by_shape.map(position => {
    state = catalog.states.key_at(position)
    "{if state.pin is none { "" } else { "!" }}{state.template.text()}"
  })
}

test "titles that differ only in variable words have one state" {
  expect states_of("to amina now/to mama grace now/to 17 now/idle", [], ["to", "now", "idle"])
    == ["to * now", "to * now", "to * now", "idle"]
}

test "pins stay apart where learning would merge them" {
  expect states_of("wait db/wait lock/wait disk/wait net", ["wait db", "wait lock"], ["wait"])
    == ["!wait db", "!wait lock", "wait *", "wait *"]
}

test "a pin that no title fits is still a state" {
  history = watched(["idle"], ["draining"])
  catalog = Catalog.of(history.shapes.keys(), history.pins, Set())
  expect catalog.states.map(state => state.template.text()) == ["draining", "*"]
}

table Piece | text: Str {
  fixed     | " to"
  hidden    | " amina"
  name      | " Joseph"
  number    | " 17"
  colon     | ":"
  equals    | "="
  quote     | `"`
}

test "each title has the one state that it fits, and that's a pin's just if a pin fits it" (
  pieces: List<List<Piece>>,
) {
  titles = pieces.map(title => title.map(piece => piece.text).join(""))
  history = watched(titles.map(title => title[..]), ["to *", "* = *"])
  catalog = Catalog.of(history.shapes.keys(), history.pins, Set.of(["to"]))
  for at, title in titles {
    parts = templates.split(title)
    state = catalog.states.key_at(catalog.by_shape[history.tracks[at].steps[0].shape])
    expect pins.fits(state.template, parts)
    expect (state.pin is not none) == history.pins.any(pin => pins.fits(pin, parts))
  }
}
