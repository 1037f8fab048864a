// All that a report may say. Reports are made from this alone, and its only text is the templates.
import ./history { History, Worker }
import ./states { Catalog, State }
import ./transitions { Transition }
import ./visits { Visit }
import ./vocabulary
import ./waits { Limit, Waits }

pub data Summary {
  length: Duration,
  interval: Duration,
  sample_count: Int,
  gap_count: Int,
  worker_count: Size,
  min_workers: Int,
  rows: List<Row>,                // in reading order
  transitions: List<Transition>,  // between positions in `rows`, the most frequent first
}

pub data Row {
  state: State,
  worker_count: Size,
  total_time: Duration,  // including what was seen of the incomplete visits
  incomplete_count: Int,
  waits: Waits?,
  limit: Limit?,
  long_stays: List<LongStay>,
}

// The longest of a worker's `count` long visits to a state. One that's still going on is apart.
pub data LongStay { visit: Visit, count: Int }

pub fn Summary.of(history: History, min_workers: Int) -> Summary {
  // A state shows a pin as it was written, or else no word that could be a variable part.
  claim every row in result.rows {
    if row.state.pin is some(pin) {
      pin < history.pins.size and row.state.template == history.pins[pin]
    } else {
      every part in row.state.template.parts {
        if part is :word(word) { vocabulary.may_be_shown(word, history, min_workers) }
      }
    }
  }

  fixed = vocabulary.fixed_words(history, min_workers)
  catalog = Catalog.of(history.shapes.keys(), history.pins, fixed)
  (visits_by_state, moves) = follow_tracks(history, catalog)
  waits_by_state = visits_by_state.map(visits => Waits.of(visits))
  limits = waits.limits(waits_by_state, history.interval)
  order = transitions.reading_order(moves, visits_by_state.map(visits => Int(visits.size)))
  Summary {
    length: history.latest,
    interval: history.interval,
    sample_count: history.sample_count,
    gap_count: history.gap_count,
    worker_count: Set.of(history.tracks.map(track => track.worker)).size,
    min_workers,
    rows: order.map(
      at => Row.of(catalog.states.key_at(at), visits_by_state[at], waits_by_state[at], limits[at])
    ),
    transitions: renumbered(moves, order),
  }
}

// Returns each state's visits, and the transitions between them.
fn follow_tracks(history: History, catalog: Catalog) -> (List<List<Visit>>, List<Transition>) {
  var by_state = List.filled(catalog.states.size, List<Visit>())
  var counter = transitions.Counter.new()
  for track in history.tracks {
    track_visits = visits.of_track(track, catalog.by_shape)
    counter.add(track_visits)
    for visit in track_visits { by_state[visit.state].push(visit) }
  }

  (by_state, counter.transitions())
}

fn renumbered(moves: [Transition], order: [Size]) -> List<Transition> {
  var row_by_state = List.filled(order.size, Size(0))
  for row, state in order { row_by_state[state] = row }
  moves.map(move => Transition {
    from: move.from.map(state => row_by_state[state]),
    to: move.to.map(state => row_by_state[state]),
    count: move.count,
  })
}

fn Row.of(state: State, state_visits: [Visit], state_waits: Waits?, limit: Limit?) -> Row {
  var workers = Set<Worker>(), total_time = 0s
  for visit in state_visits {
    workers.add(visit.worker)
    total_time += visit.length()
  }

  Row {
    state,
    worker_count: workers.size,
    total_time,
    incomplete_count: state_visits.count(visit => not visit.is_complete()),
    waits: state_waits,
    limit,
    long_stays: if limit is some(known) {
      by_worker(waits.long_visits(state_visits, known))
    } else {
      []
    },
  }
}

fn by_worker(long_visits: [Visit]) -> List<LongStay> {
  var stays = Map<(Worker, Bool), LongStay>()
  for visit in long_visits {
    key = (visit.worker, visit.end is :still_there)
    edit stay = stays.get_or_insert(key, LongStay { visit, count: 0 })
    stay.count += 1
    if visit.length() > stay.visit.length() { stay.visit = visit }
  }

  stays.values()
}
