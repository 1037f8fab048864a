import ./helpers { new_history, sighting, watched }
import ./history { History }

fn common_in(history: History, min_workers: Int) -> Set<Text> {
  common_words(history.templates(), history.tracks, history.names, min_workers)
}

test "a word is common once enough different workers have shown it" {
  history = watched(["idle/to amina/idle/to amina/idle/to amina", "idle/for amina", "idle/to bo"])
  expect common_in(history, 3) == Set.of(["idle"])
  expect common_in(history, 2) == Set.of(["idle", "to", "amina"])
}

test "a worker counts once, however many gaps cut its track" {
  var history = new_history()
  for minute in 0..5 { history.add_sample(minute * 1m, [sighting(1, "amina")]) }
  expect history.tracks.size == 5 and common_in(history, 2).is_empty()
}

test "a word that was a name in one title isn't common in another" {
  script = "to Joseph/Joseph waits"
  expect common_in(watched([script, script]), 2) == Set.of(["waits", "to"])
}

test "a title that was there from the start is no arrival" {
  history = watched(["a/b/a/b", "-/a"])
  evidence = Evidence.of(history.templates(), history.tracks)
  expect evidence.arrivals == [2, 2]
  expect evidence.moves == [Move { from: 0, to: 1, count: 2 }, Move { from: 1, to: 0, count: 1 }]
}
