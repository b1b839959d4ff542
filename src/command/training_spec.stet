// What training should do, in the terms that its claims use, and what follows from that. None of
// this runs.
part of training

spec fn events_in(requests: [Request]) -> [Event] {
  last = requests.last() else return []
  earlier = events_in(requests[..requests.size - 1])
  if last is :learn(event) { earlier + [event] } else { earlier }
}

// The model that has learned the events among `requests`, apart from the first `skipped`.
spec fn model_after(start: Model, requests: [Request], skipped: Int) -> Model {
  given = events_in(requests)
  trained_on(start, given[skipped.clamp(0, given.size)..])
}

// The count once `requests` have been handled, apart from those up to the first `skipped` events.
spec fn count_after(start: Count, requests: [Request], skipped: Int) -> Count {
  last = requests.last() else return start
  earlier = requests[..requests.size - 1]
  count = count_after(start, earlier, skipped)
  if events_in(earlier).size < skipped { return count }
  match last {
    :learn(_) => count.after_event()
    :left_out(_, _, _) => count.after_bad_line()
    :score(_) | :blank => count
  }
}

// The positions of the questions, good or bad, that get an answer. Without --skip-bad, that's just
// those after the first `skipped` events.
spec fn questions_in(requests: [Request], skipped: Int, leaves_out_bad: Bool) -> [Int] {
  claim every at in result { 0 <= at < requests.size }

  last = requests.last() else return []
  at = requests.size - 1
  earlier = questions_in(requests[..at], skipped, leaves_out_bad)
  is_owed = leaves_out_bad or events_in(requests[..at]).size >= skipped
  if last is :left_out(_, _, true) or (last is :score(_) and is_owed) {
    earlier + [at]
  } else {
    earlier
  }
}

// Whichever start of an input an interrupted run had learned, giving `train` all of it again, with
// --after the count from before that run, leaves the model of a run that was never interrupted.
pub proof fn resuming_is_exact(start: Model, done: [Request], rest: [Request]) {
  // This is what `train` skips, since `Model.learn_all` counts each event once.
  spec skipped = events_in(done).size
  claim identical(
    model_after(model_after(start, done, 0), done + rest, skipped),
    trained_on(start, events_in(done + rest)),
  )

  events_add_up(done, rest)
  logistic.batching_is_ignored(start, events_in(done), events_in(rest))
}

// It leaves that run's tally too. `saved` is the tally after `done`, the interrupted run's lines.
pub proof fn resuming_counts_once(start: Tally, saved: Tally, done: [Request], rest: [Request]) {
  spec first = Counter.for_new_input(start).count()
  spec skipped = events_in(done).size

  require skipped <= Int.max_value(), count_after(first, done, 0).is_at(saved)

  spec resumed = Counter.resuming(saved, skipped).count()
  claim count_after(resumed, done + rest, skipped) == count_after(first, done + rest, 0)

  new_input_leaves(first, done)
  repeats_are_used_up(resumed, done, skipped)
  counts_add_up(first, done, rest, 0)
}

// The model at the end, and so at any later question, is the one that the input gives without a
// line that's left out.
pub proof fn left_out_teaches_nothing(
  start: Model,
  earlier: [Request],
  line: Request,
  later: [Request],
  skipped: Int,
) {
  require line is :left_out(_, _, _)
  claim identical(
    model_after(start, earlier + [line] + later, skipped),
    model_after(start, earlier + later, skipped),
  )

  events_add_up(earlier + [line], later)
}
