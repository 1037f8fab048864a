import ./helpers { watched }

// The shapes are numbered as they first appear. Returns each visit of the last worker.
fn visits_of(scripts: [Str], state_by_shape: [Size]) -> List<(Int, Duration, Bool)> {
  history = watched(scripts)
  visits = of_track(history.tracks[history.tracks.size - 1], state_by_shape)
  visits.map(visit => (Int(visit.state), visit.length(), visit.is_complete()))
}

test "the visits under way at the first and the last sample are incomplete" {
  expect visits_of(["a/a/b/b/b/a/a"], [0, 1]) == [(0, 2s, false), (1, 3s, true), (0, 1s, false)]
  expect visits_of(["a"], [0]) == [(0, 0s, false)]
}

test "a worker that starts and exits during the watch has only complete visits" {
  expect visits_of(["a/a/a/a/a", "-/a/b/b"], [0, 1]) == [(0, 1s, true), (1, 2s, true)]
}

test "a visit that was under way is incomplete even if its worker is seen to exit" {
  expect visits_of(["a/a/-"], [0]) == [(0, 2s, false)]
}

test "shapes of one state are one visit, whose title changed" {
  history = watched(["a 1/a 2/b/b/c/-"])
  visits = of_track(history.tracks[0], [0, 0, 1])
  expect visits.map(visit => (visit.length(), visit.rewrites)) == [(4s, 2), (1s, 0)]
}
