import ./helpers { new_history, sighting, watched }

test "a counter that ticks adds no steps and no shapes" {
  history = watched(["call 7 1s/call 7 2s/call 7 2s/call 8 1s/idle"])
  expect history.shapes.size == 2 and history.names.is_empty()
  expect history.tracks[0].steps
    == [Step { shape: 0, since: 0s, rewrites: 2 }, Step { shape: 1, since: 4s }]
}

test "a track says whether its worker was seen to start and to exit" {
  history = watched(["a/a/a", "a", "-/a/a"])
  expect history.tracks.map(track => (track.was_start_seen, track.until, track.ending))
    == [(false, 2s, :still_watched), (false, 1s, :exited), (true, 2s, :still_watched)]
}

test "a reused process ID is another worker" {
  var history = new_history()
  history.add_sample(0s, [sighting(7, "a", start_time: 100)])
  history.add_sample(1s, [sighting(7, "b", start_time: 200)])
  expect history.tracks.map(track => (track.steps.size, track.ending))
    == [(1, :exited), (1, :still_watched)]
}

test "a gap between samples ends every track where it was last seen" {
  var history = new_history()
  history.add_sample(0s, [sighting(1, "a"), sighting(2, "a")])
  history.add_sample(3s, [sighting(1, "a"), sighting(2, "a")])
  history.add_sample(7s, [sighting(1, "b"), sighting(3, "a")])
  expect history.gap_count == 1
  expect history.tracks.map(track => (track.was_start_seen, track.until, track.ending)) == [
    (false, 3s, :lost_in_gap),
    (false, 3s, :lost_in_gap),
    (false, 7s, :still_watched),
    (false, 7s, :still_watched),
  ]
}

test "names, and the words behind a pin's stars, are private" {
  history = watched(["Calling Amina/note for joseph 12"], ["note for *"])
  expect history.names == Set.of(["Amina"]) and history.behind_stars == Set.of(["joseph"])
  expect history.shapes.map(shape => (shape.template.text(), shape.pin))
    == [("Calling *", none), ("note for joseph *", some(0))]
}

test "every word behind each of a pin's stars is private, and so is every name" {
  history = watched(["to amina yusuf about Maize and Beans"], ["to * about *"])
  expect history.behind_stars == Set.of(["amina", "yusuf", "Maize", "and", "Beans"])
  expect history.names == Set.of(["Maize", "Beans"])
}

table Piece | text: Str {
  word      | "mary"
  space     | " "
  comma     | ","
  opening   | "("
  closing   | ")"
  backslash | "\\"
}

fn shape_of(title: [u8]) -> Shape {
  var history = new_history()
  history.add_sample(0s, [Sighting { worker: Worker { pid: 1, start_time: 0 }, title }])
  history.shapes.key_at(0)
}

// Templates are learned from shapes alone, so what leaves no trace in a shape can't reach one.
test "whatever is quoted, its title has the shape that it would have with a number there" (
  stretches: List<(List<Piece>, List<Piece>, List<u8>)>,
  is_cut_short: Bool,
) {
  var quoted = List<u8>(), numbered = List<u8>()
  for (outside, inside, noise) in stretches {
    before = outside.map(piece => piece.text).join("")
    quote = concat([inside.map(piece => piece.text).join(""), noise.filter(byte => byte != '"')])
    quoted.extend(concat([before, "\"", quote, "\""]))
    numbered.extend("{before}7")
  }

  if is_cut_short {
    _ = quoted.pop()
  } else {
    quoted.extend(" end")
    numbered.extend(" end")
  }

  expect shape_of(quoted) == shape_of(numbered)
}

test "a pin is fitted to the words inside quotes too" {
  history = watched([`asked "when to sow"`], ["asked * to *"])
  expect history.shapes.key_at(0).pin == 0
}
