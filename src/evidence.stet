// Adds up what a history says about each shape and each word, for learning which words are fixed.
import ./history { History, Worker }
import ./templates { Part }

// How often a worker's title went straight from one shape to another.
pub data Move { from: Size, to: Size, count: Int }

pub data Evidence {
  parts: List<List<Part>>,  // by shape, pinned or not
  arrivals: List<Int>,      // by shape: how often a worker was seen to take it on
  moves: List<Move>,
}

pub fn Evidence.of(history: History) -> Evidence {
  var arrivals = List.filled(history.shapes.size, 0), moves = Map<(Size, Size), Int>()
  for track in history.tracks {
    for at, step in track.steps {
      if at > 0 or track.was_start_seen { arrivals[step.shape] += 1 }
      if at > 0 { moves.increment((track.steps[at - 1].shape, step.shape)) }
    }
  }

  Evidence {
    parts: history.shapes.map(shape => shape.template.parts),
    arrivals,
    moves: moves.map(((from, to), count) => Move { from, to, count }),
  }
}

// Returns the words that at least `min_workers` different workers showed, and that aren't names.
// A call is handled by one worker or two, while all of them go through the same states.
pub fn common_words(history: History, min_workers: Int) -> Set<Text> {
  claim every word in result {
    not history.names.has(word)
      and is_common(word, history, min_workers)
      and not templates.looks_like_data(word)
  }

  // There's no need to remember more workers than are asked for.
  var workers_by_shape = List.filled(history.shapes.size, List<Worker>())
  for track in history.tracks {
    invariant every shape, workers in workers_by_shape {
      workers.all_distinct(worker => worker)
        and every worker in workers { has_had(worker, shape, history) }
    }

    for step in track.steps {
      invariant every shape, workers in workers_by_shape {
        workers.all_distinct(worker => worker)
          and every worker in workers { has_had(worker, shape, history) }
      }

      add_worker(edit workers_by_shape[step.shape], track.worker, min_workers)
    }
  }

  var workers_by_word = Map<Text, List<Worker>>()
  for shape, workers in workers_by_shape {
    invariant every word, known in workers_by_word { have_shown(known, word, history) }

    for part in history.shapes.key_at(shape).template.parts {
      invariant every each, theirs in workers_by_word { have_shown(theirs, each, history) }

      :word(word) = part else continue
      edit known = workers_by_word.get_or_insert(word, [])
      for worker in workers {
        invariant have_shown(known, word, history)

        add_worker(edit known, worker, min_workers)
      }
    }
  }

  prove every word, _ in workers_by_word { not templates.looks_like_data(word) }
  var common = Set<Text>()
  for word, workers in workers_by_word {
    if workers.size >= min_workers and not history.names.has(word) { common.add(word) }
  }

  common
}

pub spec fn is_common(word: Str, history: History, min_workers: Int) -> Bool {
  any workers: List<Worker> {
    workers.size >= min_workers and have_shown(workers, word, history)
  }
}

// Whether these workers all differ, and each has had the word in a title, outside quotes.
spec fn have_shown(workers: [Worker], word: Str, history: History) -> Bool {
  workers.all_distinct(worker => worker) and every worker in workers {
    any shape in 0..history.shapes.size {
      has_had(worker, shape, history)
        and history.shapes.key_at(shape).template.parts.has(:word(word))
    }
  }
}

spec fn has_had(worker: Worker, shape: Int, history: History) -> Bool {
  any track in history.tracks {
    track.worker == worker and any step in track.steps { step.shape == shape }
  }
}

fn add_worker(edit workers: List<Worker>, worker: Worker, enough: Int) {
  if workers.size < enough and not workers.has(worker) { workers.push(worker) }
}
