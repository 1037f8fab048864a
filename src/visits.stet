// Cuts a worker's track into visits, each of which is an unbroken time in one state.
import ./history { Step, Track, Worker }

// A visit lasts from the first sample that shows it until the first that doesn't. If its end wasn't
// seen, it lasts until the last sample that shows it.
pub data Visit {
  worker: Worker,
  state: Size,
  since: Duration,
  until: Duration,
  was_start_seen: Bool,
  end: End,
  rewrites: Int,  // how often the title changed meanwhile
}

pub type End = seen | still_there | lost_in_gap

pub fn Visit.length(self) -> Duration {
  claim if 0s <= @since <= @until { result.micros() == @until.micros() - @since.micros() }

  @until - @since
}

pub fn Visit.is_complete(self) -> Bool { @was_start_seen and @end is :seen }

// Where a visit begins.
spec data Start { state: Size?, since: Duration }

spec fn Visit.start(self) -> Start { Start { state: @state, since: @since } }

// The steps whose state differs from the one before.
spec fn starts(steps: [Step], state_by_shape: [Size]) -> [Start] {
  step = steps.last() else return []
  earlier = starts(steps[..steps.size - 1], state_by_shape)
  start = Start { state: state_by_shape.get(step.shape), since: step.since }
  if earlier.last() is some(last) and last.state == start.state {
    earlier
  } else {
    earlier + [start]
  }
}

spec fn ends_alike(last: Visit, track: Track) -> Bool {
  (last.end, track.ending) is (:seen, :exited)
    | (:still_there, :still_watched)
    | (:lost_in_gap, :lost_in_gap)
}

pub fn of_track(track: Track, state_by_shape: [Size]) -> List<Visit> {
  require track.steps.size > 0

  // The visits cover the track from end to end, with no hole and no overlap.
  claim result.size > 0
    and result[0].since == track.steps[0].since
    and result[result.size - 1].until == track.until
  claim every at in 1..result.size { result[at - 1].until == result[at].since }

  // A transition is a change of state.
  claim every at in 1..result.size { result[at - 1].state != result[at].state }

  // A visit is incomplete just when it was under way as watching began, or as it stopped.
  claim every at, visit in result {
    visit.is_complete()
      == ((at > 0 or track.was_start_seen) and (at < result.size - 1 or track.ending is :exited))
  }

  // A visit begins at each step whose state differs from the one before, and nowhere else.
  claim result.map(visit => visit.start()) == starts(track.steps, state_by_shape)
  claim every at, visit in result {
    visit.worker == track.worker
      and visit.was_start_seen == (at > 0 or track.was_start_seen)
      and if at < result.size - 1 { visit.end is :seen } else { ends_alike(visit, track) }
  }

  claim if track.is_in_order() {
    every visit in result { visit.length() >= 0s }
  }

  first = track.steps[0]
  var visits = List<Visit>()
  var current = Visit {
    worker: track.worker,
    state: state_by_shape[first.shape],
    since: first.since,
    until: track.until,
    was_start_seen: track.was_start_seen,
    end: match track.ending {
      :exited => :seen
      :still_watched => :still_there
      :lost_in_gap => :lost_in_gap
    },
    rewrites: first.rewrites,
  }

  for done, step in track.steps[1..] {
    // The visits so far, with the one that's under way, are those of the steps so far.
    invariant visits.map(visit => visit.start()) + [current.start()]
      == starts(track.steps[..done + 1], state_by_shape)

    // No visit ends before it began.
    invariant if track.is_in_order() {
      0s <= current.since <= track.steps[done].since
        and every visit in visits { 0s <= visit.since <= visit.until }
    }

    state = state_by_shape[step.shape]
    if state == current.state {
      current.rewrites += step.rewrites + 1
    } else {
      visits.push(Visit { ..current, until: step.since, end: :seen })
      current = Visit {
        ..current,
        state,
        since: step.since,
        was_start_seen: true,
        rewrites: step.rewrites,
      }
    }
  }

  visits.push(current)
  visits
}
