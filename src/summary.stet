// All that a report may say. Reports are made from this alone, and its only text is the templates
// and the states' names.
part summary_rules, summary_proofs

import ./history { History, Track, Worker }
import ./pauses { ShortPause }
import ./states { Catalog, State }
import ./states_file { Entry, StatesFile }
import ./transitions { Transition }
import ./visits { Visit }
import ./vocabulary
import ./waits { Limit, Setting, Waits }

// The operator's choices that shape a report, and have no part in sampling. The defaults are the
// command line's.
pub data ReportOptions {
  min_workers: Int = 3,
  limit: Duration? = none,
  states_file: StatesFile? = none,
  min_visits: Int? = none,
}

// Returns the state's line in the states file, if it's from there. No two pins are the same, so its
// template tells.
fn ReportOptions.entry_for(self, state: State) -> Entry? {
  if state.pin is none { none } else { (try @states_file).entries.get(state.template) }
}

pub data Summary {
  length: Duration,
  interval: Duration,
  sample_count: Int,
  gap_count: Int,  // the reports call a gap a stall
  short_pauses: List<ShortPause>,
  worker_count: Size,
  min_workers: Int,
  min_visits: Int?,  // for a state to be shown; the rarer ones have rows all the same
  has_states_file: Bool,
  rows: List<Row>,                // in reading order
  transitions: List<Transition>,  // between positions in `rows`, the most frequent first
}

pub data Row {
  state: State,
  entry: Entry?,  // its line in the states file, if it's from there
  worker_count: Size,
  total_time: Duration,  // including what was seen of the incomplete visits
  incomplete_count: Int,
  waits: Waits?,
  limit: Limit?,
  long_stays: List<LongStay>,
}

// The longest of a worker's `count` long visits to a state. One that's still going on is apart.
pub data LongStay { visit: Visit, count: Int }

pub fn Row.visit_count(self) -> Int { (@waits?.count else 0) + @incomplete_count }

// Whether the reports have this state. A stuck worker is often alone in its state and still has to
// be pointed out, so a state with a long stay is shown however rare it is.
pub fn Summary.shows(self, row: Row) -> Bool {
  is_rare = @min_visits is some(least) and row.visit_count() < least
  not is_rare or not row.long_stays.is_empty()
}

// Returns the positions in `rows` of the states that the reports have.
pub fn Summary.shown_positions(self) -> List<Size> {
  // They're in order, and a state is missing just if it's rare and no stay there was long.
  claim every place in 1..result.size { result[place - 1] < result[place] }
  claim every at in result { at < @rows.size }
  claim every at, row in @rows { result.has(at) != row.is_left_out(@min_visits) }
  claim result.size + @rows.count(row => row.is_left_out(@min_visits)) == @rows.size

  List.filled_by(@rows.size, at => Size(at)).filter(at => @shows(@rows[at]))
}

// Whether the reports have this transition. A worker's start and its exit are never left out.
pub fn Summary.shows_transition(self, move: Transition) -> Bool {
  (move.from is not some(from) or @shows(@rows[from]))
    and (move.to is not some(to) or @shows(@rows[to]))
}

pub fn Summary.of(history: History, options: ReportOptions = ReportOptions {}) -> Summary {
  spec known = Catalog.of(
    history.shapes.keys(),
    history.pins,
    vocabulary.fixed_words(history, options.min_workers),
  )

  // A state shows a pin as it was written, or else no word that could be a variable part.
  claim every row in result.rows {
    if row.state.pin is some(pin) {
      pin < history.pins.size and row.state.template == history.pins[pin]
    } else {
      every part in row.state.template.parts {
        if part is :word(word) { vocabulary.may_be_shown(word, history, options.min_workers) }
      }
    }
  }

  claim result.min_visits == options.min_visits and result.short_pauses == history.short_pauses

  // Each state from the file has its own line's entry, and no other state has one.
  claim have_entries(result.rows, options)

  // Every pin has a row, and each row and transition is exact, so no long stay is missed. The
  // entries have no part in what the times, visits and transitions have to be.
  claim every at, pin in history.pins { has_row(State { template: pin, pin: at }, result.rows) }
  claim are_rows_of(result.rows, history, known, options.limit)
  claim are_transitions_of(result.transitions, result.rows, history, known)

  // Whatever the others did, a worker that stayed for longer than the operator's limit, without
  // the longest short pause in that stay, is pointed out. Unlike are_rows_of, this doesn't depend
  // on the rule for learned limits, and it says that every visit is in some row.
  claim every track in history.tracks {
    shows_visits_over(options, track, result.rows, known, history.short_pauses)
  }

  fixed = vocabulary.fixed_words(history, options.min_workers)
  catalog = Catalog.of(history.shapes.keys(), history.pins, fixed)
  (visits_by_state, moves) = follow_tracks(history, catalog)
  order = transitions.reading_order(moves, visits_by_state.map(visits => Int(visits.size)))
  rows = rows_in_order(order, visits_by_state, history, catalog, options)
  moves_by_row = renumbered(moves, order)
  proof renumbering_is_exact(moves, moves_by_row, order, rows, history, catalog)
  proof visits_over_limit_are_shown(options, rows, history, catalog)

  Summary {
    length: history.latest,
    interval: history.interval,
    sample_count: history.sample_count,
    gap_count: history.gap_count,
    short_pauses: history.short_pauses,
    worker_count: Set.of(history.tracks.map(track => track.worker)).size,
    min_workers: options.min_workers,
    min_visits: options.min_visits,
    has_states_file: options.states_file is not none,
    rows,
    transitions: moves_by_row,
  }
}

// No state's number, figures or limit depends on `min_visits`, and nor does any transition.
pub proof fn min_visits_changes_nothing_else(history: History, options: ReportOptions) {
  claim if Summary.of(history, ReportOptions { ..options, min_visits: none }) returns without
      and Summary.of(history, options) returns given {
    given == Summary { ..without, min_visits: options.min_visits }
  }
}

fn rows_in_order(
  order: [Size],
  visits_by_state: [List<Visit>],
  history: History,
  catalog: Catalog,
  options: ReportOptions,
) -> List<Row> {
  proved require order.all_distinct(state => state)
  proved require every state: Size { order.has(state) == (state < catalog.states.size) }
  proved require are_by_state(visits_by_state, history.tracks, catalog)
  claim follows_order(result, order, catalog)
  claim have_entries(result, options)
  claim are_rows_of(result, history, catalog, options.limit)

  waits_by_state = visits_by_state.map(visits => Waits.of(visits))
  limits = waits.limits(waits_by_state, history.interval, options.limit)
  rows = order.map(
    at => Row.of(
      catalog.states.key_at(at),
      options.entry_for(catalog.states.key_at(at)),
      visits_by_state[at],
      waits_by_state[at],
      limits[at],
      history.short_pauses,
    )
  )
  spec waits_by_row = rows.map(row => row.waits)
  prove every each in waits_by_row { waits_by_state.has(each) }
  prove every state in 0..waits_by_state.size {
    waits_by_row.has(waits_by_state[state]) and has_row(catalog.states.key_at(state), rows)
  } by {
    prove order.has(state)
    if order.find(state) is some(at) {
      prove waits_by_row[at] == waits_by_state[state]
        and rows[at].state == catalog.states.key_at(state)
    }
  }

  rows
}

// Returns each state's visits, and the transitions between them.
fn follow_tracks(history: History, catalog: Catalog) -> (List<List<Visit>>, List<Transition>) {
  claim are_by_state(result.0, history.tracks, catalog)
  claim are_counted(result.1, history, catalog)
  claim every track in history.tracks { has_known_states(track, catalog) }

  var by_state = List.filled(catalog.states.size, List<Visit>())
  var counter = transitions.Counter.new()
  for done, track in history.tracks {
    invariant every earlier in history.tracks[..done] { has_known_states(earlier, catalog) }
    invariant are_by_state(by_state, history.tracks[..done], catalog)
    invariant every from: Size?, to: Size? {
      counter.count(from, to) == 0
        or ((from else -1) < catalog.states.size and (to else -1) < catalog.states.size)
    }

    invariant every from: Size?, to: Size? {
      counter.count(from, to) == times_seen(from, to, history.tracks[..done], catalog)
    }

    track_visits = visits.of_track(track, catalog.by_shape)
    counter.add(track_visits)
    for at, visit in track_visits {
      invariant every state, state_visits in by_state {
        state_visits
          == visits_to(state, history.tracks[..done], catalog)
            + track_visits[..at].filter(each => each.state == state)
      }

      invariant every earlier in track_visits[..at] { earlier.state < catalog.states.size }

      by_state[visit.state].push(visit)
    }
  }

  (by_state, counter.transitions())
}

fn renumbered(moves: [Transition], order: [Size]) -> List<Transition> {
  proved require every move in moves {
    (move.from is not some(from) or order.has(from)) and (move.to is not some(to) or order.has(to))
  }

  claim are_renumbered(result, moves, order)

  var row_by_state = List.filled(order.size, Size(0))
  for row, state in order {
    invariant every earlier in order[..row] {
      row_by_state.get(earlier) is some(at) and order.get(at) == earlier
    }

    row_by_state[state] = row
  }

  moves.map(move => Transition {
    from: move.from.map(state => row_by_state[state]),
    to: move.to.map(state => row_by_state[state]),
    count: move.count,
  })
}

fn Row.of(
  state: State,
  entry: Entry?,
  state_visits: [Visit],
  state_waits: Waits?,
  usual_limit: Limit?,
  short_pauses: [ShortPause],
) -> Row {
  proved require pauses.are_in_order(short_pauses)
  claim result.state == state and result.entry == entry and result.waits == state_waits
  claim result.limit == (result.entry?.limit else Setting.auto).applied_to(usual_limit)
  claim if waits.are_waits_of(state_waits, state_visits) {
    result.sums_up(state_visits, short_pauses)
  }

  var workers = Set<Worker>(), total_time = 0s
  for done, visit in state_visits {
    invariant is_total(total_time, state_visits[..done])

    workers.add(visit.worker)
    total_time += visit.length()
  }

  limit = (entry?.limit else Setting.auto).applied_to(usual_limit)
  Row {
    state,
    entry,
    worker_count: workers.size,
    total_time,
    incomplete_count: state_visits.count(visit => not visit.is_complete()),
    waits: state_waits,
    limit,
    long_stays: if limit is some(known) {
      by_worker(waits.long_visits(state_visits, known, short_pauses))
    } else {
      []
    },
  }
}

fn by_worker(long_visits: [Visit]) -> List<LongStay> {
  claim every stay in result { long_visits.has(stay.visit) }
  claim every visit in long_visits { points_out(result, visit) }

  var stays = Map<(Worker, Bool), LongStay>()
  for done, visit in long_visits {
    invariant every group, kept in stays {
      long_visits.has(kept.visit) and group == (kept.visit.worker, kept.visit.end is :still_there)
    }

    invariant every earlier in long_visits[..done] {
      stays.get((earlier.worker, earlier.end is :still_there)) is some(kept)
        and kept.visit.length() >= earlier.length()
    }

    key = (visit.worker, visit.end is :still_there)
    edit stay = stays.get_or_insert(key, LongStay { visit, count: 0 })
    stay.count += 1
    if visit.length() > stay.visit.length() { stay.visit = visit }
  }

  stays.values()
}
