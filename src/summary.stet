// All that a report may say. Reports are made from this alone, and its only text is the templates.
import ./history { History, Track, Worker }
import ./states { Catalog, State }
import ./transitions { Transition }
import ./visits { Visit }
import ./vocabulary
import ./waits { Limit, Waits }

pub data Summary {
  length: Duration,
  interval: Duration,
  sample_count: Int,
  gap_count: Int,
  worker_count: Size,
  min_workers: Int,
  rows: List<Row>,                // in reading order
  transitions: List<Transition>,  // between positions in `rows`, the most frequent first
}

pub data Row {
  state: State,
  worker_count: Size,
  total_time: Duration,  // including what was seen of the incomplete visits
  incomplete_count: Int,
  waits: Waits?,
  limit: Limit?,
  long_stays: List<LongStay>,
}

// The longest of a worker's `count` long visits to a state. One that's still going on is apart.
pub data LongStay { visit: Visit, count: Int }

// Whether the row has these visits' time, and points out just the workers whose visits were long.
pub spec fn Row.sums_up(self, state_visits: [Visit]) -> Bool {
  is_total(@total_time, state_visits)
    and @incomplete_count == state_visits.count(visit => not visit.is_complete())
    and (every stay in @long_stays { state_visits.has(stay.visit) and @is_long(stay.visit) })
    and every visit in state_visits {
      if @is_long(visit) { points_out(@long_stays, visit) }
    }
}

pub spec fn Row.is_long(self, visit: Visit) -> Bool {
  @limit is some(limit) and visit.length() > limit.length
}

pub spec fn points_out(stays: [LongStay], visit: Visit) -> Bool {
  any stay in stays {
    stay.visit.worker == visit.worker
      and (stay.visit.end is :still_there) == (visit.end is :still_there)
      and stay.visit.length() >= visit.length()
  }
}

// A Duration stops at about 36,000 years.
spec fn is_total(total: Duration, state_visits: [Visit]) -> Bool {
  if every visit in state_visits { visit.length() >= 0s } {
    total.micros() == min(state_visits.sum(visit => visit.length().micros()), 1 << 60)
  }
}

pub fn Summary.of(history: History, min_workers: Int) -> Summary {
  // A state shows a pin as it was written, or else no word that could be a variable part.
  claim every row in result.rows {
    if row.state.pin is some(pin) {
      pin < history.pins.size and row.state.template == history.pins[pin]
    } else {
      every part in row.state.template.parts {
        if part is :word(word) { vocabulary.may_be_shown(word, history, min_workers) }
      }
    }
  }

  fixed = vocabulary.fixed_words(history, min_workers)
  catalog = Catalog.of(history.shapes.keys(), history.pins, fixed)
  (visits_by_state, moves) = follow_tracks(history, catalog)
  waits_by_state = visits_by_state.map(visits => Waits.of(visits))
  limits = waits.limits(waits_by_state, history.interval)
  order = transitions.reading_order(moves, visits_by_state.map(visits => Int(visits.size)))
  Summary {
    length: history.latest,
    interval: history.interval,
    sample_count: history.sample_count,
    gap_count: history.gap_count,
    worker_count: Set.of(history.tracks.map(track => track.worker)).size,
    min_workers,
    rows: order.map(
      at => Row.of(catalog.states.key_at(at), visits_by_state[at], waits_by_state[at], limits[at])
    ),
    transitions: renumbered(moves, order),
  }
}

spec fn visits_to(state: Int, tracks: [Track], catalog: Catalog) -> [Visit] {
  tracks.flat_map(track => visits_in(track, catalog).filter(visit => visit.state == state))
}

spec fn times_seen(from: Size?, to: Size?, tracks: [Track], catalog: Catalog) -> Int {
  tracks.sum(track => transitions.times_seen(visits_in(track, catalog), from, to))
}

spec fn visits_in(track: Track, catalog: Catalog) -> [Visit] {
  known_visits(track, catalog) else []
}

fn known_visits(track: Track, catalog: Catalog) -> List<Visit>? {
  visits.of_track(track, catalog.by_shape)
}

// Returns each state's visits, and the transitions between them.
fn follow_tracks(history: History, catalog: Catalog) -> (List<List<Visit>>, List<Transition>) {
  claim result.0.size == catalog.states.size
  claim every state, state_visits in result.0 {
    state_visits == visits_to(state, history.tracks, catalog)
  }

  claim every move in result.1 {
    move.count > 0 and move.count == times_seen(move.from, move.to, history.tracks, catalog)
  }

  claim every from: Size?, to: Size? {
    times_seen(from, to, history.tracks, catalog) == 0
      or any move in result.1 { move.from == from and move.to == to }
  }

  claim result.1.all_distinct(move => (move.from, move.to))

  var by_state = List.filled(catalog.states.size, List<Visit>())
  var counter = transitions.Counter.new()
  for done, track in history.tracks {
    invariant every state, state_visits in by_state {
      state_visits == visits_to(state, history.tracks[..done], catalog)
    }

    invariant every from: Size?, to: Size? {
      counter.count(from, to) == times_seen(from, to, history.tracks[..done], catalog)
    }

    track_visits = visits.of_track(track, catalog.by_shape)
    counter.add(track_visits)
    for at, visit in track_visits {
      invariant every state, state_visits in by_state {
        state_visits
          == visits_to(state, history.tracks[..done], catalog)
            + track_visits[..at].filter(each => each.state == state)
      }

      by_state[visit.state].push(visit)
    }
  }

  (by_state, counter.transitions())
}

fn renumbered(moves: [Transition], order: [Size]) -> List<Transition> {
  var row_by_state = List.filled(order.size, Size(0))
  for row, state in order { row_by_state[state] = row }
  moves.map(move => Transition {
    from: move.from.map(state => row_by_state[state]),
    to: move.to.map(state => row_by_state[state]),
    count: move.count,
  })
}

fn Row.of(state: State, state_visits: [Visit], state_waits: Waits?, limit: Limit?) -> Row {
  claim result.state == state and result.limit == limit and result.waits == state_waits
  claim result.sums_up(state_visits)

  var workers = Set<Worker>(), total_time = 0s
  for done, visit in state_visits {
    invariant is_total(total_time, state_visits[..done])

    workers.add(visit.worker)
    total_time += visit.length()
  }

  Row {
    state,
    worker_count: workers.size,
    total_time,
    incomplete_count: state_visits.count(visit => not visit.is_complete()),
    waits: state_waits,
    limit,
    long_stays: if limit is some(known) {
      by_worker(waits.long_visits(state_visits, known))
    } else {
      []
    },
  }
}

fn by_worker(long_visits: [Visit]) -> List<LongStay> {
  claim every stay in result { long_visits.has(stay.visit) }
  claim every visit in long_visits { points_out(result, visit) }

  var stays = Map<(Worker, Bool), LongStay>()
  for done, visit in long_visits {
    invariant every group, kept in stays {
      long_visits.has(kept.visit) and group == (kept.visit.worker, kept.visit.end is :still_there)
    }

    invariant every earlier in long_visits[..done] {
      stays.get((earlier.worker, earlier.end is :still_there)) is some(kept)
        and kept.visit.length() >= earlier.length()
    }

    key = (visit.worker, visit.end is :still_there)
    edit stay = stays.get_or_insert(key, LongStay { visit, count: 0 })
    stay.count += 1
    if visit.length() > stay.visit.length() { stay.visit = visit }
  }

  stays.values()
}
