// What the samples showed, kept until a report is wanted. Which words are fixed isn't known till
// then, so a title is kept as its shape, without the parts that are plainly variable. A counter
// that ticks therefore takes no memory.
import ./pauses { ShortPause, Spacing }
import ./readings { Reading, Shape }
import ./templates { Template }

// The kernel reuses process IDs, so it takes the start time too to tell workers apart.
pub data Worker { pid: Int, start_time: Int }

pub data Sighting {
  worker: Worker,
  title: List<u8>,
  is_latecomer: Bool = false,  // whether it was running before it could be selected
}

// A run of samples with one shape. Times count from the start of the watch.
pub data Step {
  shape: Size,  // a position in the history's shapes
  since: Duration,
  rewrites: Int = 0,  // how often the title changed while its shape didn't
}

pub type Ending = still_watched | exited | lost_in_gap

// One worker, for as long as it was watched without a gap.
pub data Track {
  worker: Worker,
  was_start_seen: Bool,  // whether it's no latecomer, and a sample without it came just before
  steps: List<Step>,
  until: Duration,
  ending: Ending = :still_watched,
}

data Watched { track: Size, title: List<u8> }

pub type History {
  pub readonly pins: List<Template>,
  pub readonly interval: Duration,
  pub readonly shapes: Set<Shape> = Set(),
  pub readonly tracks: List<Track> = [],
  pub readonly names: Set<Text> = Set(),         // words that looked like a name
  pub readonly behind_stars: Set<Text> = Set(),  // words that stood where a pin has a variable
  pub readonly sample_count: Int = 0,
  pub readonly gap_count: Int = 0,  // the reports call a gap a stall
  pub readonly short_pauses: List<ShortPause> = [],
  pub readonly latest: Duration = 0s,
  watched: Map<Worker, Watched> = Map(),
}
  claim @latest >= 0s and @sample_count >= 0
  claim pauses.are_in_order(@short_pauses)
    and every pause in @short_pauses { pause.until <= @latest }

  // Each watched worker has one open track, which lasts until the latest sample.
  claim every worker, watched in @watched {
    watched.track < @tracks.size
      and @tracks[watched.track].worker == worker
      and @tracks[watched.track].ending is :still_watched
  }

  claim every at, track in @tracks {
    if track.ending is :still_watched {
      @watched.get(track.worker)?.track == at and track.until == @latest
    }
  }

  // No moment of a worker's is in two steps, or in two tracks.
  claim every track in @tracks { track.is_in_order() and track.until <= @latest }
  claim every later, track in @tracks {
    every at in 0..later {
      if @tracks[at].worker == track.worker {
        @tracks[at].ending is not :still_watched and @tracks[at].until <= track.steps[0].since
      }
    }
  }

  // Every step has a shape, and no data is ever kept in one.
  claim every track in @tracks {
    every step in track.steps { step.shape < @shapes.size }
  }
  claim every shape in @shapes { readings.has_no_data(shape.template) }

  // A title isn't read again until it changes, so it has to be on record already.
  claim every _, watched in @watched {
    watched.track < @tracks.size
      and @is_on_record(Reading.of(watched.title, @pins), @tracks[watched.track])
  }

  // A pin, a shape or a private word is never changed or forgotten.
  claim every method {
    @pins == old @pins
      and @shapes.size >= (old @shapes).size
      and (every at in 0..(old @shapes).size { @shapes.key_at(at) == (old @shapes).key_at(at) })
      and (every name in old @names { @names.has(name) })
      and every word in old @behind_stars { @behind_stars.has(word) }
  }

// Whether the track is now at this title's shape, and the title's private words are known.
spec fn History.is_on_record(self, reading: Reading, track: Track) -> Bool {
  track.steps.last() is some(step) and @has_noted(reading, step.shape)
}

spec fn History.has_noted(self, reading: Reading, shape: Int) -> Bool {
  0 <= shape < @shapes.size
    and @shapes.key_at(shape) == reading.shape
    and (every name in reading.names { @names.has(name) })
    and every word in reading.behind_stars { @behind_stars.has(word) }
}

pub spec fn Track.is_in_order(self) -> Bool {
  @steps.size > 0
    and (every step in @steps { 0s <= step.since <= @until })
    and every at in 1..@steps.size { @steps[at - 1].since <= @steps[at].since }
}

pub fn History.new(take pins: List<Template>, interval: Duration) -> History {
  History { pins, interval }
}

pub fn History.is_watching(self, worker: Worker) -> Bool { @watched.has(worker) }

pub fn History.last_title(self, worker: Worker) -> [u8]? { (try @watched.get(worker)).title }

// Returns each shape's template, pinned or not.
pub fn History.templates(self) -> List<Template> {
  claim result.size == @shapes.size
    and every at, template in result { template == @shapes.key_at(at).template }

  @shapes.map(shape => shape.template)
}

pub spec fn History.is_private(self, word: Str) -> Bool {
  @names.has(word) or @behind_stars.has(word)
}

// Adds a sample of all the workers. One that isn't in it has exited.
pub fn History.add_sample(edit self, at: Duration, sightings: [Sighting]) {
  require at >= @latest
  proved require sightings.all_distinct(sighting => sighting.worker)

  spec is_first = old @sample_count == 0
  spec is_after_gap = not is_first and at - old @latest > max((old @interval) * 3, 1s)
  claim @latest == at and @sample_count == old @sample_count + 1
  claim @gap_count == old @gap_count + if is_after_gap { 1 } else { 0 }
  claim @short_pauses
    == if not is_first and (old @interval) * 3 < at - old @latest <= 1s {
      old @short_pauses + [ShortPause { since: old @latest, until: at }]
    } else {
      old @short_pauses
    }

  // A gap ends an open track where it was last seen. Otherwise the track lasts until this sample,
  // and ends there just if its worker is missing.
  claim @tracks.size >= (old @tracks).size and every position, before in old @tracks {
    after = @tracks[position]
    if before.ending is not :still_watched {
      after == before
    } else if is_after_gap {
      after == Track { ..before, ending: :lost_in_gap }
    } else if not is_sighted(before.worker, sightings) {
      after == Track { ..before, until: at, ending: :exited }
    } else {
      continues(before, after, at)
    }
  }

  // A new track begins at this sample. Its start was seen unless watching began or resumed here,
  // or its worker is a latecomer.
  claim are_begun(@tracks, (old @tracks).size, sightings, at, not is_first and not is_after_gap)

  // Each title is its worker's latest, so by the claims on History it's on record.
  claim every sighting in sightings { @watched.get(sighting.worker)?.title == sighting.title }

  since = @latest
  spacing = if @sample_count == 0 { none } else { some(Spacing.of(at - since, @interval)) }
  if spacing is some(:gap) { @cut_tracks() }

  @advance(at, Set.of(sightings.map(sighting => sighting.worker)))
  if spacing is some(:short_pause) { @short_pauses.push(ShortPause { since, until: at }) }

  @add_sightings(sightings, sees_starts: spacing is some(:usual | :short_pause))
  @sample_count += 1
}

spec fn is_sighted(worker: Worker, sightings: [Sighting]) -> Bool {
  any sighting in sightings { sighting.worker == worker }
}

spec fn begins(track: Track, at: Duration, was_start_seen: Bool) -> Bool {
  track.was_start_seen == was_start_seen
    and track.ending is :still_watched
    and track.until == at
    and track.steps.size == 1
    and track.steps[0].since == at
}

// The past stays as it was, and there's at most one new step, which begins at this sample.
spec fn continues(before: Track, after: Track, at: Duration) -> Bool {
  after == Track { ..before, until: at, steps: after.steps }
    and before.steps.size <= after.steps.size <= before.steps.size + 1
    and every position, step in after.steps {
      if position < before.steps.size {
        step.shape == before.steps[position].shape and step.since == before.steps[position].since
      } else {
        step.since == at
      }
    }
}

fn History.cut_tracks(edit self) {
  claim @tracks.size == (old @tracks).size and every position, before in old @tracks {
    @tracks[position]
      == if before.ending is :still_watched {
        Track { ..before, ending: :lost_in_gap }
      } else {
        before
      }
  }

  for _, watched in @watched { @tracks[watched.track].ending = :lost_in_gap }
  @watched.clear()
  @gap_count += 1
}

// Brings the open tracks up to this time, and ends those of the workers that aren't present.
fn History.advance(edit self, at: Duration, present: Set<Worker>) {
  proved require at >= @latest
  claim @latest == at
  claim @tracks.size == (old @tracks).size
    and every position, before in old @tracks { @tracks[position] == before.advanced(at, present) }

  for worker, watched in @watched {
    invariant @tracks.size == (old @tracks).size and every position, before in old @tracks {
      @tracks[position]
        == if _rest.has(before.worker) { before } else { before.advanced(at, present) }
    }

    edit track = @tracks[watched.track]
    track.until = at
    if not present.has(worker) { track.ending = :exited }
  }

  @watched.retain((worker, _) => present.has(worker))
  @latest = at
}

spec fn Track.advanced(self, at: Duration, present: Set<Worker>) -> Track {
  if @ending is not :still_watched { return self }
  Track { ..self, until: at, ending: if present.has(@worker) { :still_watched } else { :exited } }
}

fn History.add_sightings(edit self, sightings: [Sighting], sees_starts: Bool) {
  proved require sightings.all_distinct(sighting => sighting.worker)
  claim are_continued(old @tracks, @tracks, sightings, @latest)
  claim are_begun(@tracks, (old @tracks).size, sightings, @latest, sees_starts)
  claim every sighting in sightings { @watched.get(sighting.worker)?.title == sighting.title }

  for done, sighting in sightings {
    invariant are_continued(old @tracks, @tracks, sightings[..done], @latest)
    invariant are_begun(@tracks, (old @tracks).size, sightings[..done], @latest, sees_starts)
    invariant every earlier in sightings[..done] {
      @watched.get(earlier.worker)?.title == earlier.title
    }

    prove not is_sighted(sighting.worker, sightings[..done])

    if @is_watching(sighting.worker) {
      @extend_track(sighting)
    } else {
      @begin_track(sighting, was_start_seen: sees_starts and not sighting.is_latecomer)
    }
  }
}

// The open tracks of the sighted workers continue, and the others are left alone.
spec fn are_continued(
  earlier: [Track],
  tracks: [Track],
  sightings: [Sighting],
  at: Duration,
) -> Bool {
  tracks.size >= earlier.size and every position, before in earlier {
    if before.ending is :still_watched and is_sighted(before.worker, sightings) {
      continues(before, tracks[position], at)
    } else {
      tracks[position] == before
    }
  }
}

spec fn are_begun(
  tracks: [Track],
  first: Int,
  sightings: [Sighting],
  at: Duration,
  sees_starts: Bool,
) -> Bool {
  every position, track in tracks {
    position < first or any sighting in sightings {
      sighting.worker == track.worker
        and begins(track, at, sees_starts and not sighting.is_latecomer)
    }
  }
}

fn History.begin_track(edit self, sighting: Sighting, was_start_seen: Bool) {
  proved require not @is_watching(sighting.worker)
  claim @tracks.size == (old @tracks).size + 1 and @tracks[..@tracks.size - 1] == old @tracks
  claim begins(@tracks[@tracks.size - 1], @latest, was_start_seen)
    and @tracks[@tracks.size - 1].worker == sighting.worker
  claim @watched.get(sighting.worker)?.title == sighting.title
  claim every other: Worker {
    other == sighting.worker or @watched.get(other) == (old @watched).get(other)
  }

  first = Step { shape: @add_shape(sighting.title), since: @latest }
  @watched[sighting.worker] = Watched { track: @tracks.size, title: sighting.title }
  @tracks.push(Track { worker: sighting.worker, was_start_seen, steps: [first], until: @latest })
}

fn History.extend_track(edit self, sighting: Sighting) {
  claim @tracks.size == (old @tracks).size and every position, before in old @tracks {
    if before.ending is :still_watched and before.worker == sighting.worker {
      continues(before, @tracks[position], @latest)
    } else {
      @tracks[position] == before
    }
  }

  claim @watched.get(sighting.worker)?.title == sighting.title
  claim every other: Worker {
    other == sighting.worker or @watched.get(other) == (old @watched).get(other)
  }

  if @watched[sighting.worker].title == sighting.title { return }

  shape = @add_shape(sighting.title)
  edit watched = @watched[sighting.worker]
  watched.title = sighting.title
  edit steps = @tracks[watched.track].steps
  if steps[steps.size - 1].shape == shape {
    steps[steps.size - 1].rewrites += 1
  } else {
    steps.push(Step { shape, since: @latest })
  }
}

// Returns the position of the title's shape, which is added if it's new.
fn History.add_shape(edit self, title: [u8]) -> Size {
  claim @has_noted(Reading.of(title, @pins), result)

  reading = Reading.of(title, @pins)
  @names.add_all(reading.names)
  @behind_stars.extend(reading.behind_stars)
  @shapes.add(reading.shape)
  @shapes.position(reading.shape) else panic("the shape was just added")
}
