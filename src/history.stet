// What the samples showed, kept until a report is wanted. Which words are fixed isn't known till
// then, so a title is kept as its shape, without the parts that are plainly variable. A counter
// that ticks therefore takes no memory.
import ./readings { Reading, Shape }
import ./templates { Template }

// The kernel reuses process IDs, so it takes the start time too to tell workers apart.
pub data Worker { pid: Int, start_time: Int }
pub data Sighting { worker: Worker, title: List<u8> }

// A run of samples with one shape. Times count from the start of the watch.
pub data Step {
  shape: Size,  // a position in the history's shapes
  since: Duration,
  rewrites: Int = 0,  // how often the title changed while its shape didn't
}

pub type Ending = still_watched | exited | lost_in_gap

// One worker, for as long as it was watched without a gap.
pub data Track {
  worker: Worker,
  was_start_seen: Bool,  // whether a sample without this worker came just before
  steps: List<Step>,
  until: Duration,
  ending: Ending = :still_watched,
}

data Watched { track: Size, title: List<u8> }

pub type History {
  pub readonly pins: List<Template>,
  pub readonly interval: Duration,
  pub readonly shapes: Set<Shape> = Set(),
  pub readonly tracks: List<Track> = [],
  pub readonly names: Set<Text> = Set(),         // words that looked like a name
  pub readonly behind_stars: Set<Text> = Set(),  // words that stood where a pin has a variable
  pub readonly sample_count: Int = 0,
  pub readonly gap_count: Int = 0,
  pub readonly latest: Duration = 0s,
  watched: Map<Worker, Watched> = Map(),
}

pub fn History.new(take pins: List<Template>, interval: Duration) -> History {
  History { pins, interval }
}

pub fn History.is_watching(self, worker: Worker) -> Bool { @watched.has(worker) }

pub spec fn History.is_private(self, word: Str) -> Bool {
  @names.has(word) or @behind_stars.has(word)
}

// After a pause this long, as when the watcher was suspended, nobody knows what happened meanwhile.
pub fn is_gap(pause: Duration, interval: Duration) -> Bool {
  claim result == (pause > 1s and pause > interval * 3)

  pause > max(interval * 3, 1s)
}

// Adds a sample of all the workers. One that isn't in it has exited.
pub fn History.add_sample(edit self, at: Duration, sightings: [Sighting]) {
  require at >= @latest

  follows_gap = @sample_count > 0 and is_gap(at - @latest, @interval)
  if follows_gap {
    for _, watched in @watched { @tracks[watched.track].ending = :lost_in_gap }
    @watched.clear()
    @gap_count += 1
  }

  present = Set.of(sightings.map(sighting => sighting.worker))
  for worker, watched in @watched {
    edit track = @tracks[watched.track]
    track.until = at
    if not present.has(worker) { track.ending = :exited }
  }

  @watched.retain((worker, _) => present.has(worker))
  was_start_seen = @sample_count > 0 and not follows_gap
  for sighting in sightings {
    if @is_watching(sighting.worker) {
      @extend_track(at, sighting)
    } else {
      @begin_track(at, sighting, was_start_seen)
    }
  }

  @latest = at
  @sample_count += 1
}

fn History.begin_track(edit self, at: Duration, sighting: Sighting, was_start_seen: Bool) {
  first = Step { shape: @add_shape(sighting.title), since: at }
  @watched[sighting.worker] = Watched { track: @tracks.size, title: sighting.title }
  @tracks.push(Track { worker: sighting.worker, was_start_seen, steps: [first], until: at })
}

fn History.extend_track(edit self, at: Duration, sighting: Sighting) {
  if @watched[sighting.worker].title == sighting.title { return }

  shape = @add_shape(sighting.title)
  edit watched = @watched[sighting.worker]
  watched.title = sighting.title
  edit steps = @tracks[watched.track].steps
  if steps[steps.size - 1].shape == shape {
    steps[steps.size - 1].rewrites += 1
  } else {
    steps.push(Step { shape, since: at })
  }
}

// Returns the position of the title's shape, which is added if it's new.
fn History.add_shape(edit self, title: [u8]) -> Size {
  reading = Reading.of(title, @pins)
  @names.add_all(reading.names)
  @behind_stars.extend(reading.behind_stars)
  @shapes.add(reading.shape)
  @shapes.position(reading.shape) else panic("the shape was just added")
}
