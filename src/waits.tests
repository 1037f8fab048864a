import ./history { Worker }

fn visit(length: Duration, was_start_seen: Bool = true) -> Visit {
  worker = Worker { pid: 1, start_time: 0 }
  Visit { worker, state: 0, since: 1s, until: 1s + length, was_start_seen, end: :seen, rewrites: 0 }
}

fn waits_of(seconds: [Int]) -> Waits? { Waits.of(seconds.map(length => visit(length * 1s))) }

test "the usual waits come from complete visits, in any order" {
  expect waits_of([11, 1, 10, 2, 9, 3, 8, 4, 7, 5, 6])
    == Waits { count: 11, median: 6s, p90: 10s, longest: 11s }
  expect Waits.of([visit(2s), visit(1h, was_start_seen: false)])
    == Waits { count: 1, median: 2s, p90: 2s, longest: 2s }
  expect Waits.of([visit(1h, was_start_seen: false)]) is none
}

test "one very long visit doesn't raise its own limit" {
  expect limits([waits_of([2, 2, 3600, 2, 2])], 1s, none) == [Limit { length: 9s, source: :own }]
}

fn four_states() -> List<Waits?> {
  [waits_of([1, 1, 1, 1, 1]), waits_of([4, 4, 4, 4, 4]), waits_of([99]), none]
}

test "a state with too few visits borrows the slowest state's limit" {
  found = limits(four_states(), 1s, none)
  expect found.map(limit => limit?.length) == [6s, 15s, 15s, 15s]
  expect found.map(limit => limit?.source) == [:own, :own, :borrowed, :borrowed]
}

test "a given limit replaces those that aren't below it, and is there when no other is" {
  given = Limit { length: each(7s, 15s), source: :given }
  expect limits(four_states(), 1s, given.length)
    == [Limit { length: 6s, source: :own }, given, given, given]
  expect limits(four_states(), 1s, 16s) == limits(four_states(), 1s, none)
  expect limits([waits_of([1, 1, 1, 1]), none], 1s, given.length) == [given, given]
}

test "there are no limits until some state has five complete visits" {
  expect limits([waits_of([1, 1, 1, 1]), none], 1s, none) == [none, none]
  expect limits([], 1s, none).is_empty()
}

test "a visit is long if what was seen of it is over the limit" {
  stuck = visit(10s, was_start_seen: false)
  expect long_visits([visit(9s), stuck], Limit { length: 9s, source: :own }, []) == [stuck]
}
