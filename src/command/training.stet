// The train command, which feeds lines to a store, and answers the questions among them.
//
// To *skip* is what --after does with the lines that an interrupted run has learned. To *leave out*
// is what --skip-bad does with a bad line.
part training_spec
part proofs/training

import io
import system
import model/bad_lines { ExactTracker, Tally, Tracker }
import model/events { Event, Feature, Request }
import model/logistic { Model, trained_on }
import storage/store { Store }
import ./input { Line, LineReader, are_lines_of }
import ./messages
import ./options { EventCount }
import ./parsing {
  BadLine, ParsedGroup, ParsedLine, are_parses_of, is_asking, is_fault_of, is_good,
  lets_training_go_on, parse_lines,
}

// The input follows events that the model doesn't have.
pub data Gap { known: Int, after: Int }

// What a run keeps from one group of lines to the next.
type Run {
  leaves_out_bad: Bool,
  to_skip: EventCount,  // how many of the next events the model has learned already
  tracker: Tracker,
}

fn Run.new(store: Store, resume_after: EventCount?, leaves_out_bad: Bool) -> Run fails Gap {
  known = store.model.event_count
  after = resume_after
    else return Run { leaves_out_bad, to_skip: 0, tracker: Tracker.for_new_input(store.tally) }

  if after > known { fail Gap { known, after } }
  to_skip = known - after
  Run { leaves_out_bad, to_skip, tracker: Tracker.resuming(store.tally, to_skip) }
}

fn Run.is_skipping(self) -> Bool { @to_skip > 0 }

// A question that's left out or skipped has no score.
type Answer = score(List<Feature>) | no_score

// Adds an event to the batch, unless it's skipped. Returns any answer that's owed.
fn Run.take_in_request(edit self, take request: Request, edit batch: List<Event>) -> Answer? {
  match take request {
    :blank => none
    :learn(event) => {
      if @is_skipping() {
        @to_skip -= 1
      } else {
        batch.push(event)
        @tracker.note_event()
      }

      none
    }

    // While events are being skipped, the model is further on than the one that was asked.
    :score(features) => {
      if not @is_skipping() { return :score(features) }
      if @leaves_out_bad { :no_score } else { none }
    }
  }
}

// Does the same for any line. A bad one is reported, and is counted unless it's skipped.
fn Run.take_in(edit self, take line: ParsedLine, edit batch: List<Event>) -> Answer? {
  match take line {
    :good(request) => @take_in_request(request, edit batch)
    :left_out(bad, is_question) => {
      messages.print(messages.for_bad_line(bad))
      if not @is_skipping() { @tracker.note_bad_line() }
      if is_question { :no_score } else { none }
    }
  }
}

// It takes the store, whose model only has events once they're saved, and not just any model.
fn answer(store: Store, owed: Answer) {
  claim if succeeds {
    match owed {
      :score(features) => io.printed() == "{store.model.score(features)}\n".bytes
      :no_score => io.printed() == "none\n".bytes
    }
  }

  io.write_stdout(if owed is :score(asked) { "{store.model.score(asked)}\n" } else { "none\n" })
}

// Takes in each line, and saves the batch before each answer and at the end.
fn Run.handle_parsed(edit self, edit store: Store, take parsed: List<ParsedLine>) {
  proved require @tracker.tally == store.tally
  spec given = old parsed
  spec start = (old self).progress(old store.model)
  claim if succeeds { @has_saved(store, start.after(given)) }
  claim if has_none_left_out(given) { store.tally.total == old store.tally.total }

  // If the disk or the output fails, what's been learned and counted is still a start of the input.
  claim if fails { Store.learn failed _ or io.write_stdout failed _ }
  claim any count in 0..=given.size { start.after(given[..count]).is_in(store) }

  // Each question is answered in its turn, when just the events before it have been saved.
  claim before answer(current, owed) {
    start.is_right_answer(given, answer.calls.size, current.model, owed)
  }

  claim if succeeds { answer.calls.size == start.questions(given).size }

  var batch = List<Event>()
  for at, line in take parsed {
    // The run is ahead of the store, by the batch and the bad lines among it.
    invariant identical(@progress(trained_on(store.model, batch)), start.after(given[..at]))
    invariant answer.calls.size == start.questions(given[..at]).size

    // The store is where some earlier line left it, as it has to be if a save fails.
    invariant any count in 0..=at { start.after(given[..count]).is_in(store) }
    invariant if has_none_left_out(given) {
      store.tally.total == @tracker.tally.total == old store.tally.total
    }

    proof one_more_line(start, given, at)
    if @take_in(line, edit batch) is some(owed) {
      // So this save has all of the lines up to this one.
      prove identical(@progress(trained_on(store.model, batch)), start.after(given[..at + 1]))
      proof questions_stay(given, at + 1, start.to_skip, start.leaves_out_bad)
      store.learn(replace(edit batch, []), @tracker.tally)
      answer(store, owed)
    }
  }

  // With the last batch, the store catches up with all of the lines.
  prove identical(given[..given.size], given)
  store.learn(batch, @tracker.tally)
}

// Handles every line up to the first that stops training.
fn Run.handle_lines(edit self, edit store: Store, lines: [Line]) -> ProofOnly<List<ParsedLine>> {
  proved require @tracker.tally == store.tally
  spec start = (old self).progress(old store.model)
  spec leaves_out_bad = start.leaves_out_bad
  claim succeeds or fails BadLine or Run.handle_parsed failed _
  claim if succeeds {
    are_parses_of(result, lines, leaves_out_bad) and @has_saved(store, start.after(result))
  }

  claim leaves_out_bad or store.tally.total == old store.tally.total
  claim if succeeds and leaves_out_bad { answer.calls.size == question_count(lines) }

  // All of those lines are handled, just once, even if they're only questions and change no weight.
  claim never uses Stdout except [Run.handle_parsed]
  claim Run.handle_parsed.calls.size == 1
  claim before Run.handle_parsed(run, current, given) {
    identical(run.progress(current.model), start)
      and are_parses_until_stop(given, lines, leaves_out_bad)
  }

  // A bad line that stops training is the first such, and just the lines before it are saved.
  claim if fails BadLine(bad) { is_first_stop(bad, lines, leaves_out_bad) }
  claim if fails BadLine(_) {
    any parse_lines(given, _) returned group {
      identical(given, lines) and start.after(group.parsed).is_in(store)
    }
  }

  ParsedGroup { parsed, stop } = parse_lines(lines, @leaves_out_bad)
  spec handled = parsed
  @handle_parsed(edit store, parsed)
  if stop is some(bad) { fail bad }
  proof every_question_is_owed(handled, lines, start.to_skip, leaves_out_bad)
  proof_only(handled)
}

// The input follows the model's first `resume_after` events. Whatever has been learned beyond those
// is taken to be the start of this input, from a run that was interrupted. Without `resume_after`,
// all of the input is new.
pub fn train(
  take reader: io.Reader,
  edit store: Store,
  resume_after: EventCount?,
  leaves_out_bad: Bool,
) -> ProofOnly<Transcript> {
  proved require reader.position() == 0, reader.end == system.no_limit
  spec name = (old reader).name
  spec start = starting_progress(old store, resume_after, leaves_out_bad)
  claim never uses Stdout except [answer]
  claim never uses Stdout except [Run.handle_lines]
  claim (fails Gap) == (resume_after is some(after) and after > start.model.event_count)
  claim if fails Gap(_) { identical(store.model, start.model) }
  claim succeeds
    or fails Gap
    or Store.learn failed _
    or Run.handle_lines failed _
    or LineReader.next_group failed _

  // A run that finishes has read the whole input, and saved what that asks for.
  claim every contents: List<u8> {
    if succeeds and io.holds(name, contents) { are_lines_of(result.lines, contents) }
  }

  claim if succeeds {
    are_parses_of(result.parsed, result.lines, leaves_out_bad)
      and start.after(result.parsed).is_in(store)
  }

  // Each bad line of a new input adds one to the count, and nothing else does.
  claim if succeeds and resume_after is none {
    store.tally.total == old store.tally.total + result.lines.count(line => not is_good(line))
  }

  claim leaves_out_bad or store.tally.total == old store.tally.total

  // A feeder can pair its questions with the answers, whatever is left out or skipped.
  claim if succeeds and leaves_out_bad { answer.calls.size == question_count(result.lines) }

  // Each group of lines is handled once, before the next is read, from where the last one left off.
  claim if succeeds {
    Run.handle_lines.calls.size == LineReader.next_group.calls.size
  }

  claim before Run.handle_lines(run, current, lines) {
    Run.handle_lines.calls.size + 1 == LineReader.next_group.calls.size
      and (last LineReader.next_group returned group and lines == group)
      and run.leaves_out_bad == leaves_out_bad
      and is_as_left(run.progress(current.model), start)
  }

  var run = Run(store, resume_after, leaves_out_bad)

  // If the last input had only bad lines, a crash mustn't leave them looking like this one's.
  store.learn([], run.tracker.tally)

  var source = LineReader(reader)
  spec var parsed = List<ParsedLine>()
  while not source.has_ended {
    invariant source.name() == name
    invariant every contents: List<u8> {
      if io.holds(name, contents) { source.is_reading(contents) }
    }

    invariant Run.handle_lines.calls.size == LineReader.next_group.calls.size
    invariant is_as_left(run.progress(store.model), start)
    invariant are_parses_of(parsed, source.lines, leaves_out_bad)
    invariant run.has_saved(store, start.after(parsed))
    invariant leaves_out_bad or store.tally.total == old store.tally.total
    invariant if leaves_out_bad { answer.calls.size == question_count(source.lines) }

    handled = run.handle_lines(edit store, source.next_group())
    proof groups_add_up(start.model, parsed, handled, start.to_skip)
    proof tracking_adds_up(start.tracker, parsed, handled, start.to_skip)
    spec parsed += handled
  }

  proof new_lines_are_counted(start.tracker, parsed, source.lines, leaves_out_bad)

  proof_only(Transcript { lines: source.lines, parsed })
}
