// The train command, which feeds lines to a store, and answers the questions among them.
//
// To *skip* is what --after does with the lines that an interrupted run has learned. To *leave out*
// is what --skip-bad does with a bad line.
part training_spec
part proofs/training

import io
import system
import model/bad_lines { Count, Counter, Tally }
import model/events { Event, Feature, Request }
import model/logistic { Model, trained_on }
import storage/store { Store }
import ./input { BadLine, Line, LineReader, are_lines_of }
import ./messages
import ./options { EventCount }
import ./parsing {
  Parsed, are_requests_of, is_asking, is_fault_of, is_good, lets_training_go_on, parse_lines,
}

// The input follows events that the model doesn't have.
pub data Gap { known: Int, after: Int }

// It takes the store, whose model only has events once they're saved, and not just any model.
// A question that's bad, or that's skipped, has no features.
fn answer(store: Store, features: [Feature]?) {
  claim if succeeds {
    if features is some(asked) {
      io.printed() == "{store.model.score(asked)}\n".bytes
    } else {
      io.printed() == "none\n".bytes
    }
  }

  io.write_stdout(if features is some(asked) { "{store.model.score(asked)}\n" } else { "none\n" })
}

// Learns the events, answers the questions and counts the bad lines, once `to_skip` events have
// been skipped.
fn handle_requests(
  edit store: Store,
  take requests: List<Request>,
  leaves_out_bad: Bool,
  edit to_skip: EventCount,
  edit counter: Counter,
) {
  proved require counter.tally == store.tally
  spec given = old requests
  spec start = old store.model
  spec skipped = old to_skip
  spec first = (old counter).count()
  spec questions = questions_in(given, skipped, leaves_out_bad)
  claim if succeeds {
    identical(store.model, model_after(start, given, skipped))
      and to_skip == max(skipped - events_in(given).size, 0)
      and counter.count() == count_after(first, given, skipped)
      and counter.tally == store.tally
  }

  claim if every request in given { request is not :left_out(_, _, _) } {
    store.tally.total == old store.tally.total
  }

  // If the disk or the output fails, what's been learned and counted is still a start of the input.
  claim if fails { Store.learn failed _ or io.write_stdout failed _ }
  claim any count in 0..=given.size {
    identical(store.model, model_after(start, given[..count], skipped))
      and count_after(first, given[..count], skipped).is_at(store.tally)
  }

  // Each question is answered in its turn, when just the events before it have been saved.
  claim before answer(current, features) {
    questions.get(answer.calls.size) is some(at)
      and (if given[at] is :score(asked) and events_in(given[..at]).size >= skipped {
        identical(features, some(asked))
      } else {
        features is none
      })
      and identical(current.model, model_after(start, given[..at], skipped))
  }

  claim if succeeds { answer.calls.size == questions.size }

  var batch = List<Event>()
  for at, request in take requests {
    invariant to_skip == max(skipped - events_in(given[..at]).size, 0)
    invariant identical(trained_on(store.model, batch), model_after(start, given[..at], skipped))
    invariant answer.calls.size == questions_in(given[..at], skipped, leaves_out_bad).size

    // The counter runs ahead of the store's tally, as the batch does of its model.
    invariant counter.count() == count_after(first, given[..at], skipped)

    match take request {
      :blank => {}
      :learn(event) => if to_skip > 0 {
        to_skip -= 1
      } else {
        batch.push(event)
        counter.note_event()
      }

      // While events are being skipped, the model is further on than the one that was asked.
      :score(features) => if to_skip == 0 or leaves_out_bad {
        proof questions_stay(given, at + 1, skipped, leaves_out_bad)
        store.learn(replace(edit batch, []), counter.tally)
        answer(store, if to_skip == 0 { some(features) } else { none })
      }
      :left_out(number, field, is_question) => {
        messages.print(BadLine { number, reason: :field(field) }.message())
        if to_skip == 0 { counter.note_bad_line() }
        if is_question {
          proof questions_stay(given, at + 1, skipped, leaves_out_bad)
          store.learn(replace(edit batch, []), counter.tally)
          answer(store, none)
        }
      }
    }
  }

  store.learn(batch, counter.tally)
}

// Handles every line up to the first that stops training.
fn handle_lines(
  edit store: Store,
  lines: [Line],
  leaves_out_bad: Bool,
  edit to_skip: EventCount,
  edit counter: Counter,
) -> ProofOnly<List<Request>> {
  proved require counter.tally == store.tally
  claim succeeds or fails BadLine or handle_requests failed _
  claim if succeeds {
    are_requests_of(result, lines, leaves_out_bad)
      and identical(store.model, model_after(old store.model, result, old to_skip))
      and to_skip == max(old to_skip - events_in(result).size, 0)
      and counter.count() == count_after((old counter).count(), result, old to_skip)
      and counter.tally == store.tally
  }

  claim leaves_out_bad or store.tally.total == old store.tally.total
  claim if succeeds and leaves_out_bad { answer.calls.size == lines.count(line => is_asking(line)) }

  // All of those lines are handled, just once, even if they're only questions and change no weight.
  claim never uses Stdout except [handle_requests]
  claim handle_requests.calls.size == 1
  claim before handle_requests(current, given, is_leaving_out, skipped, counting) {
    identical(current.model, old store.model)
      and is_leaving_out == leaves_out_bad
      and skipped == old to_skip
      and counting == old counter
      and given.size <= lines.size
      and are_requests_of(given, lines[..given.size], leaves_out_bad)
      and (given.size == lines.size or not lets_training_go_on(lines[given.size], leaves_out_bad))
  }

  claim if fails BadLine(_) {
    any parse_lines(given, _) returned parsed {
      identical(given, lines)
        and identical(store.model, model_after(old store.model, parsed.requests, old to_skip))
        and count_after((old counter).count(), parsed.requests, old to_skip).is_at(store.tally)
    }
  }

  claim if fails BadLine(bad) {
    any at, line in lines {
      is_fault_of(line, bad)
        and not lets_training_go_on(line, leaves_out_bad)
        and every earlier in lines[..at] { lets_training_go_on(earlier, leaves_out_bad) }
    }
  }

  Parsed { requests, bad } = parse_lines(lines, leaves_out_bad)
  spec handled = requests
  handle_requests(edit store, requests, leaves_out_bad, edit to_skip, edit counter)
  if bad is some(line) { fail line }
  proof every_question_is_owed(handled, lines, old to_skip, leaves_out_bad)
  proof_only(handled)
}

// Whether `model` and `to_skip` are as the last group left them, or else as the run began.
spec fn is_as_left(model: Model, to_skip: Int, start: Model, after: Int) -> Bool {
  if handle_lines called {
    last handle_lines(latest, _, _, left, _) returned _
      and identical(model, latest.model)
      and to_skip == left
  } else {
    identical(model, start) and to_skip == start.event_count - after
  }
}

spec fn is_counter_as_left(counter: Counter, first: Count) -> Bool {
  if handle_lines called {
    last handle_lines(_, _, _, _, left) returned _ and counter == left
  } else {
    counter.count() == first
  }
}

// What a whole input asked for.
pub spec data Transcript { lines: List<Line>, requests: List<Request> }

// The input follows the model's first `resume_after` events. Whatever has been learned beyond those
// is taken to be the start of this input, from a run that was interrupted. Without `resume_after`,
// all of the input is new.
pub fn train(
  take reader: io.Reader,
  edit store: Store,
  resume_after: EventCount?,
  leaves_out_bad: Bool,
) -> ProofOnly<Transcript> {
  proved require reader.position() == 0, reader.end == system.no_limit
  spec name = (old reader).name
  spec start = old store.model
  spec after = resume_after else start.event_count
  spec first = if resume_after is none {
    Counter.for_new_input(old store.tally).count()
  } else {
    Counter.resuming(old store.tally, max(start.event_count - after, 0)).count()
  }

  claim never uses Stdout except [answer]
  claim never uses Stdout except [handle_lines]
  claim (fails Gap) == (after > start.event_count)
  claim succeeds
    or fails Gap
    or Store.learn failed _
    or handle_lines failed _
    or LineReader.next_group failed _
  claim if fails Gap(_) { identical(store.model, start) }
  claim if succeeds {
    are_requests_of(result.requests, result.lines, leaves_out_bad)
      and identical(store.model, model_after(start, result.requests, start.event_count - after))
      and count_after(first, result.requests, start.event_count - after).is_at(store.tally)
  }

  // Each bad line of a new input adds one to the count, and nothing else does.
  claim if succeeds and resume_after is none {
    store.tally.total == old store.tally.total + result.lines.count(line => not is_good(line))
  }

  claim leaves_out_bad or store.tally.total == old store.tally.total

  // A feeder can pair its questions with the answers, whatever is left out or skipped.
  claim if succeeds and leaves_out_bad {
    answer.calls.size == result.lines.count(line => is_asking(line))
  }

  claim every contents: List<u8> {
    if succeeds and io.holds(name, contents) { are_lines_of(result.lines, contents) }
  }

  // Each group of lines is handled once, before the next is read, from where the last one left off.
  claim if succeeds { handle_lines.calls.size == LineReader.next_group.calls.size }
  claim before handle_lines(current, lines, is_leaving_out, to_skip, counter) {
    handle_lines.calls.size + 1 == LineReader.next_group.calls.size
      and is_leaving_out == leaves_out_bad
      and (last LineReader.next_group returned group and lines == group)
      and is_as_left(current.model, to_skip, start, after)
      and is_counter_as_left(counter, first)
  }

  known = store.model.event_count
  var to_skip: EventCount = 0, counter = Counter.for_new_input(store.tally)
  if resume_after is some(count) {
    if count > known { fail Gap { known, after: count } }
    to_skip = known - count
    counter = Counter.resuming(store.tally, to_skip)
  }

  // If the last input had only bad lines, a crash mustn't leave them looking like this one's.
  store.learn([], counter.tally)

  var source = LineReader(reader)
  spec var requests = List<Request>()
  while not source.has_ended {
    invariant source.name() == name
    invariant every contents: List<u8> {
      if io.holds(name, contents) { source.is_reading(contents) }
    }

    invariant handle_lines.calls.size == LineReader.next_group.calls.size
    invariant is_as_left(store.model, to_skip, start, after) and is_counter_as_left(counter, first)
    invariant are_requests_of(requests, source.lines, leaves_out_bad)
    invariant identical(store.model, model_after(start, requests, known - after))
    invariant to_skip == max(known - after - events_in(requests).size, 0)
    invariant counter.count() == count_after(first, requests, known - after)
    invariant counter.tally == store.tally
    invariant leaves_out_bad or store.tally.total == old store.tally.total
    invariant if leaves_out_bad {
      answer.calls.size == source.lines.count(line => is_asking(line))
    }

    handled =
      handle_lines(edit store, source.next_group(), leaves_out_bad, edit to_skip, edit counter)
    proof groups_add_up(start, requests, handled, known - after)
    proof counts_add_up(first, requests, handled, known - after)
    spec requests += handled
  }

  proof new_lines_are_counted(first, requests, source.lines, leaves_out_bad)

  proof_only(Transcript { lines: source.lines, requests })
}
