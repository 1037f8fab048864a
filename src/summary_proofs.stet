// What Summary.of's helpers promise it, and why that's enough for its claims.
part of summary

spec fn are_by_state(by_state: [List<Visit>], tracks: [Track], catalog: Catalog) -> Bool {
  by_state.size == catalog.states.size
    and every state, own in by_state { own == visits_to(state, tracks, catalog) }
}

spec fn are_counted(moves: [Transition], history: History, catalog: Catalog) -> Bool {
  moves.all_distinct(move => (move.from, move.to))
    and (every move in moves {
      move.count > 0
        and move.count == times_seen(move.from, move.to, history.tracks, catalog)
        and (move.from else -1) < catalog.states.size
        and (move.to else -1) < catalog.states.size
    })
    and every from: Size?, to: Size? {
      times_seen(from, to, history.tracks, catalog) == 0
        or any move in moves { move.from == from and move.to == to }
    }
}

spec fn has_known_states(track: Track, catalog: Catalog) -> Bool {
  every visit in visits_in(track, catalog) { visit.state < catalog.states.size }
}

spec fn follows_order(rows: [Row], order: [Size], catalog: Catalog) -> Bool {
  rows.size == order.size
    and every at, row in rows { catalog.states.position(row.state) == order[at] }
}

spec fn are_renumbered(by_row: [Transition], moves: [Transition], order: [Size]) -> Bool {
  by_row.size == moves.size and every at, move in moves {
    by_row[at].count == move.count
      and is_row_of(by_row[at].from, move.from, order)
      and is_row_of(by_row[at].to, move.to, order)
  }
}

spec fn is_row_of(row: Size?, state: Size?, order: [Size]) -> Bool {
  if row is some(at) { state is not none and order.get(at) == state } else { state is none }
}

proof fn renumbering_is_exact(
  moves: [Transition],
  by_row: [Transition],
  order: [Size],
  rows: [Row],
  history: History,
  catalog: Catalog,
) {
  require are_counted(moves, history, catalog),
    are_renumbered(by_row, moves, order),
    follows_order(rows, order, catalog)
  claim are_transitions_of(by_row, rows, history, catalog)
}

proof fn visits_over_limit_are_shown(
  options: ReportOptions,
  rows: [Row],
  history: History,
  catalog: Catalog,
) {
  require are_rows_of(rows, history, catalog, options.limit), have_entries(rows, options)
  require every track in history.tracks { has_known_states(track, catalog) }
  claim every track in history.tracks {
    shows_visits_over(options, track, rows, catalog, history.short_pauses)
  }

  // A state's limit is no more than the operator's, and every visit is in some state's row.
  prove every row in rows {
    if operators_limit(row.state, options) is some(limit) {
      row.limit is some(own) and own.length <= limit
    }
  }

  prove every track in history.tracks {
    every visit in visits_in(track, catalog) {
      visits_to(visit.state, history.tracks, catalog).has(visit)
        and has_row(catalog.states.key_at(visit.state), rows)
    }
  }
}
