// What training should do, in the terms that its claims use, and what follows from that. None of
// this runs.
part of training

spec fn events_in(parsed: [ParsedLine]) -> [Event] {
  last = parsed.last() else return []
  earlier = events_in(parsed[..parsed.size - 1])
  if last is :good(:learn(event)) { earlier + [event] } else { earlier }
}

// The model that has learned the events among `parsed`, apart from the first `skipped`.
spec fn model_after(start: Model, parsed: [ParsedLine], skipped: Int) -> Model {
  given = events_in(parsed)
  trained_on(start, given[skipped.clamp(0, given.size)..])
}

spec fn has_none_left_out(parsed: [ParsedLine]) -> Bool {
  every line in parsed { line is not :left_out(_, _) }
}

// The tracker once `parsed` have been handled, apart from those up to the first `skipped` events.
spec fn tracker_after(start: ExactTracker, parsed: [ParsedLine], skipped: Int) -> ExactTracker {
  last = parsed.last() else return start
  earlier = parsed[..parsed.size - 1]
  tracker = tracker_after(start, earlier, skipped)
  if events_in(earlier).size < skipped { return tracker }
  match last {
    :good(:learn(_)) => tracker.after_event()
    :left_out(_, _) => tracker.after_bad_line()
    :good(:score(_) | :blank) => tracker
  }
}

// The positions of the questions, good or bad, that get an answer. Without --skip-bad, that's just
// those after the first `skipped` events.
spec fn questions_in(parsed: [ParsedLine], skipped: Int, leaves_out_bad: Bool) -> [Int] {
  claim every at in result { 0 <= at < parsed.size }

  last = parsed.last() else return []
  at = parsed.size - 1
  earlier = questions_in(parsed[..at], skipped, leaves_out_bad)
  is_owed = leaves_out_bad or events_in(parsed[..at]).size >= skipped
  if last is :left_out(_, true) or (last is :good(:score(_)) and is_owed) {
    earlier + [at]
  } else {
    earlier
  }
}

spec fn question_count(lines: [Line]) -> Int { lines.count(line => is_asking(line)) }

// Whether these are all the lines before the first that stops training.
spec fn are_parses_until_stop(parsed: [ParsedLine], lines: [Line], leaves_out_bad: Bool) -> Bool {
  parsed.size <= lines.size
    and are_parses_of(parsed, lines[..parsed.size], leaves_out_bad)
    and (parsed.size == lines.size or not lets_training_go_on(lines[parsed.size], leaves_out_bad))
}

// Whether `bad` is what's wrong with the first line that stops training.
spec fn is_first_stop(bad: BadLine, lines: [Line], leaves_out_bad: Bool) -> Bool {
  any at, line in lines {
    is_fault_of(line, bad)
      and not lets_training_go_on(line, leaves_out_bad)
      and every earlier in lines[..at] { lets_training_go_on(earlier, leaves_out_bad) }
  }
}

// All of a run's state at some point in its input.
spec data Progress { model: Model, leaves_out_bad: Bool, to_skip: Int, tracker: ExactTracker }

spec fn starting_progress(store: Store, resume_after: Int?, leaves_out_bad: Bool) -> Progress {
  to_skip = if resume_after is some(after) { max(store.model.event_count - after, 0) } else { 0 }
  tracker = if resume_after is none {
    Tracker.for_new_input(store.tally).exact()
  } else {
    Tracker.resuming(store.tally, to_skip).exact()
  }

  Progress { model: store.model, leaves_out_bad, to_skip, tracker }
}

spec fn Progress.after(self, parsed: [ParsedLine]) -> Progress {
  Progress {
    model: model_after(@model, parsed, @to_skip),
    leaves_out_bad: @leaves_out_bad,
    to_skip: max(@to_skip - events_in(parsed).size, 0),
    tracker: tracker_after(@tracker, parsed, @to_skip),
  }
}

// Whether the store has just this model and this tally.
spec fn Progress.is_in(self, store: Store) -> Bool {
  identical(store.model, @model) and @tracker.is_at(store.tally)
}

spec fn Progress.questions(self, parsed: [ParsedLine]) -> [Int] {
  questions_in(parsed, @to_skip, @leaves_out_bad)
}

// Whether `owed`, by `model`, is the right answer to give once `answered` questions have had
// theirs.
spec fn Progress.is_right_answer(
  self,
  parsed: [ParsedLine],
  answered: Int,
  model: Model,
  owed: Answer,
) -> Bool {
  at = @questions(parsed).get(answered) else return false
  turn = @after(parsed[..at])
  identical(model, turn.model)
    and if parsed[at] is :good(:score(asked)) and turn.to_skip == 0 {
      owed is :score(features) and identical(features, asked)
    } else {
      owed is :no_score
    }
}

spec fn Run.progress(self, model: Model) -> Progress {
  Progress { model, leaves_out_bad: @leaves_out_bad, to_skip: @to_skip, tracker: @tracker.exact() }
}

// Whether the run has got this far, and has nothing that isn't in the store.
spec fn Run.has_saved(self, store: Store, progress: Progress) -> Bool {
  identical(@progress(store.model), progress) and @tracker.tally == store.tally
}

// Whether a run is as the last group of lines left it, or else as it began.
spec fn is_as_left(progress: Progress, start: Progress) -> Bool {
  if Run.handle_lines called {
    last Run.handle_lines(run, latest, _) returned _
      and identical(progress, run.progress(latest.model))
  } else {
    identical(progress, start)
  }
}

// What a whole input asked for.
pub spec data Transcript { lines: List<Line>, parsed: List<ParsedLine> }

// Whichever start of an input an interrupted run had learned, giving `train` all of it again, with
// --after the count from before that run, leaves the model of a run that was never interrupted.
pub proof fn resuming_is_exact(start: Model, done: [ParsedLine], rest: [ParsedLine]) {
  // This is what `train` skips, since `Model.learn_all` counts each event once.
  spec skipped = events_in(done).size
  claim identical(
    model_after(model_after(start, done, 0), done + rest, skipped),
    trained_on(start, events_in(done + rest)),
  )

  events_add_up(done, rest)
  logistic.batching_is_ignored(start, events_in(done), events_in(rest))
}

// It leaves that run's tally too. `saved` is the tally after `done`, the interrupted run's lines.
pub proof fn resuming_counts_once(
  start: Tally,
  saved: Tally,
  done: [ParsedLine],
  rest: [ParsedLine],
) {
  spec first = Tracker.for_new_input(start).exact()
  spec skipped = events_in(done).size

  require skipped <= Int.max_value(), tracker_after(first, done, 0).is_at(saved)

  spec resumed = Tracker.resuming(saved, skipped).exact()
  claim tracker_after(resumed, done + rest, skipped) == tracker_after(first, done + rest, 0)

  new_input_leaves(first, done)
  already_counted_is_used_up(resumed, done, skipped)
  tracking_adds_up(first, done, rest, 0)
}

// The model at the end, and so at any later question, is the one that the input gives without a
// line that's left out.
pub proof fn left_out_teaches_nothing(
  start: Model,
  earlier: [ParsedLine],
  line: ParsedLine,
  later: [ParsedLine],
  skipped: Int,
) {
  require line is :left_out(_, _)
  claim identical(
    model_after(start, earlier + [line] + later, skipped),
    model_after(start, earlier + later, skipped),
  )

  events_add_up(earlier + [line], later)
}
