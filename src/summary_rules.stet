// What the claims on Summary.of mean. The program runs none of this.
part of summary

spec fn has_row(state: State, rows: [Row]) -> Bool {
  any row in rows { row.state == state }
}

spec fn have_entries(rows: [Row], options: ReportOptions) -> Bool {
  every row in rows { row.entry == own_entry(row.state, options) }
}

spec fn own_entry(state: State, options: ReportOptions) -> Entry? {
  file = options.states_file else return none
  if state.pin is not none { file.entries.get(state.template) } else { none }
}

// Each state has one row, with the time, the waits, the limit and the long stays of its own visits.
spec fn are_rows_of(
  rows: [Row],
  history: History,
  catalog: Catalog,
  given_limit: Duration?,
) -> Bool {
  rows.all_distinct(row => row.state)
    and (every state in catalog.states { has_row(state, rows) })
    and every row in rows {
      catalog.states.position(row.state) is some(state)
        and row.sums_up(visits_to(state, history.tracks, catalog), history.short_pauses)
        and row.has_right_limit(rows.map(each => each.waits), history.interval, given_limit)
    }
}

// A state's limit depends on its own line in the states file, and on no other.
spec fn Row.has_right_limit(
  self,
  all_waits: [Waits?],
  interval: Duration,
  given_limit: Duration?,
) -> Bool {
  match @entry?.limit else Setting.auto {
    :auto => waits.is_limit(@limit, @waits, all_waits, interval, given_limit)
    :unlimited => @limit is none
    :fixed(length) => @limit == Limit { length, source: :file }
  }
}

// Whether the row has these visits' time, and points out just the workers whose visits were long.
spec fn Row.sums_up(self, state_visits: [Visit], short_pauses: [ShortPause]) -> Bool {
  is_total(@total_time, state_visits)
    and waits.are_waits_of(@waits, state_visits)
    and @incomplete_count == state_visits.count(visit => not visit.is_complete())
    and (@waits?.count else 0) + @incomplete_count == state_visits.size
    and (every stay in @long_stays {
      state_visits.has(stay.visit) and @is_long(stay.visit, short_pauses)
    })
    and every visit in state_visits {
      if @is_long(visit, short_pauses) { points_out(@long_stays, visit) }
    }
}

pub spec fn Row.is_left_out(self, min_visits: Int?) -> Bool {
  min_visits is some(least)
    and (@waits?.count else 0) + @incomplete_count < least
    and @long_stays.size == 0
}

spec fn Row.is_long(self, visit: Visit, short_pauses: [ShortPause]) -> Bool {
  @limit is some(limit) and waits.is_over(visit, limit.length, short_pauses)
}

spec fn points_out(stays: [LongStay], visit: Visit) -> Bool {
  any stay in stays {
    stay.visit.worker == visit.worker
      and (stay.visit.end is :still_there) == (visit.end is :still_there)
      and stay.visit.length() >= visit.length()
  }
}

// A Duration stops at about 36,000 years.
spec fn is_total(total: Duration, state_visits: [Visit]) -> Bool {
  if every visit in state_visits { visit.length() >= 0s } {
    total.micros() == min(state_visits.sum(visit => visit.length().micros()), 1 << 60)
  }
}

// No transition is made up, miscounted or left out.
spec fn are_transitions_of(
  moves: [Transition],
  rows: [Row],
  history: History,
  catalog: Catalog,
) -> Bool {
  moves.all_distinct(move => (move.from, move.to))
    and (every move in moves {
      move.count > 0
        and move.count == times_seen(
          state_in(move.from, rows, catalog),
          state_in(move.to, rows, catalog),
          history.tracks,
          catalog,
        )
    })
    and every from: Size?, to: Size? {
      times_seen(from, to, history.tracks, catalog) == 0 or any move in moves {
        state_in(move.from, rows, catalog) == from and state_in(move.to, rows, catalog) == to
      }
    }
}

spec fn shows_visits_over(
  options: ReportOptions,
  track: Track,
  rows: [Row],
  catalog: Catalog,
  short_pauses: [ShortPause],
) -> Bool {
  every visit in visits_in(track, catalog) {
    any row in rows {
      catalog.states.position(row.state) == visit.state
        and if operators_limit(row.state, options) is some(limit)
            and waits.is_over(visit, limit, short_pauses) {
              points_out(row.long_stays, visit)
            }
    }
  }
}

// The duration on the state's line, or the given limit if the line says `auto` or there's none.
spec fn operators_limit(state: State, options: ReportOptions) -> Duration? {
  match own_entry(state, options)?.limit else Setting.auto {
    :auto => options.limit
    :unlimited => none
    :fixed(length) => length
  }
}

spec fn state_in(row: Size?, rows: [Row], catalog: Catalog) -> Int? {
  at = row else return none
  if rows.get(at) is some(found) { catalog.states.position(found.state) else -1 } else { -1 }
}

spec fn visits_to(state: Int, tracks: [Track], catalog: Catalog) -> [Visit] {
  tracks.flat_map(track => visits_in(track, catalog).filter(visit => visit.state == state))
}

spec fn times_seen(from: Int?, to: Int?, tracks: [Track], catalog: Catalog) -> Int {
  tracks.sum(track => transitions.times_seen(visits_in(track, catalog), from, to))
}

spec fn visits_in(track: Track, catalog: Catalog) -> [Visit] {
  known_visits(track, catalog) else []
}

// To a proof this is none if the call doesn't return, which lets a sum or a list use it.
fn known_visits(track: Track, catalog: Catalog) -> List<Visit>? {
  visits.of_track(track, catalog.by_shape)
}
