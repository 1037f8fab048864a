// Adds up what a history says about each shape and each word, for learning which words are fixed.
// It isn't given the pins, so they can have no say.
import ./history { Track, Worker }
import ./templates { Part, Template }

// How often a worker's title went straight from one shape to another.
pub data Move { from: Size, to: Size, count: Int }

pub data Evidence {
  parts: List<List<Part>>,  // by shape, pinned or not
  arrivals: List<Int>,      // by shape: how often a worker was seen to take it on
  moves: List<Move>,
}

pub fn Evidence.of(shapes: [Template], tracks: [Track]) -> Evidence {
  var arrivals = List.filled(shapes.size, 0), moves = Map<(Size, Size), Int>()
  for track in tracks {
    for at, step in track.steps {
      if at > 0 or track.was_start_seen { arrivals[step.shape] += 1 }
      if at > 0 { moves.increment((track.steps[at - 1].shape, step.shape)) }
    }
  }

  Evidence {
    parts: shapes.map(shape => shape.parts),
    arrivals,
    moves: moves.map(((from, to), count) => Move { from, to, count }),
  }
}

// Returns the words that at least `min_workers` different workers showed, and that aren't names.
// A call is handled by one worker or two, while all of them go through the same states.
pub fn common_words(
  shapes: [Template],
  tracks: [Track],
  names: Set<Text>,
  min_workers: Int,
) -> Set<Text> {
  claim every word in result {
    not names.has(word)
      and is_common(word, shapes, tracks, min_workers)
      and any shape in shapes { shape.parts.has(:word(word)) }
  }

  // There's no need to remember more workers than are asked for.
  var workers_by_shape = List.filled(shapes.size, List<Worker>())
  for track in tracks {
    invariant every shape, workers in workers_by_shape {
      workers.all_distinct(worker => worker)
        and every worker in workers { has_had(worker, shape, tracks) }
    }

    for step in track.steps {
      add_worker(edit workers_by_shape[step.shape], track.worker, min_workers)
    }
  }

  var workers_by_word = Map<Text, List<Worker>>()
  for shape, workers in workers_by_shape {
    invariant every word, known in workers_by_word { have_shown(known, word, shapes, tracks) }

    for part in shapes[shape].parts {
      invariant every each, theirs in workers_by_word { have_shown(theirs, each, shapes, tracks) }

      :word(word) = part else continue
      edit known = workers_by_word.get_or_insert(word, [])
      for worker in workers { add_worker(edit known, worker, min_workers) }
    }
  }

  prove every word, _ in workers_by_word {
    any shape in shapes { shape.parts.has(:word(word)) }
  }

  var common = Set<Text>()
  for word, workers in workers_by_word {
    if workers.size >= min_workers and not names.has(word) { common.add(word) }
  }

  common
}

pub spec fn is_common(word: Str, shapes: [Template], tracks: [Track], min_workers: Int) -> Bool {
  any workers: List<Worker> {
    workers.size >= min_workers and have_shown(workers, word, shapes, tracks)
  }
}

// Whether these workers all differ, and each has had the word in a title, outside quotes.
spec fn have_shown(workers: [Worker], word: Str, shapes: [Template], tracks: [Track]) -> Bool {
  workers.all_distinct(worker => worker) and every worker in workers {
    any shape in 0..shapes.size {
      has_had(worker, shape, tracks) and shapes[shape].parts.has(:word(word))
    }
  }
}

spec fn has_had(worker: Worker, shape: Int, tracks: [Track]) -> Bool {
  any track in tracks {
    track.worker == worker and any step in track.steps { step.shape == shape }
  }
}

fn add_worker(edit workers: List<Worker>, worker: Worker, enough: Int) {
  if workers.size < enough and not workers.has(worker) { workers.push(worker) }
}
