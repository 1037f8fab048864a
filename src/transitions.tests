import ./helpers { watched }
import ./visits

test "starts and exits count only if they were seen" {
  var counter = Counter.new()
  for track in watched(["a/b/a/b/a", "-/a/b"]).tracks {
    counter.add(visits.of_track(track, [0, 1]))
  }

  expect counter.transitions().map(each => (each.from, each.to, each.count))
    == [(0, 1, 3), (1, 0, 2), (none, 0, 1), (1, none, 1)]
}

test "states are read along the busiest transitions, and none is left out" {
  transitions = [
    Transition { from: 3, to: 1, count: 9 },
    Transition { from: 1, to: 4, count: 8 },
    Transition { from: 4, to: 3, count: 8 },
    Transition { from: 1, to: 0, count: 1 },
  ]
  expect reading_order(transitions, [1, 9, 0, 10, 8]) == [3, 1, 4, 0, 2]

  with_start = transitions[..] + [Transition { from: none, to: 4, count: 1 }]
  expect reading_order(with_start, [1, 9, 0, 10, 8]) == [4, 3, 1, 0, 2]
  expect reading_order([], []).is_empty()
}
