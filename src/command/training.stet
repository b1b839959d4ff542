// The train command, which feeds lines to a store, and answers the questions among them.
import io
import model/events { Event, Request }
import storage/store { Store }
import ./input { BadLine, Line }
import ./options { EventCount }

// The input follows events that the model doesn't have.
pub data Gap { known: Int, after: Int }

spec fn is_fault_of(line: Line, bad: BadLine) -> Bool {
  bad.number == line.number and match bad.reason {
    :no_newline => not line.has_newline
    :field(field) => line.has_newline and events.is_first_bad_field(line.text.words().list(), field)
  }
}

fn request_in(line: Line) -> Request fails BadLine {
  spec fields = line.text.words().list()
  claim succeeds == (fields.size == 0 or (line.has_newline and events.is_request(fields)))
  claim if succeeds { events.spells_request(fields, result) }
  claim if fails bad { is_fault_of(line, bad) }

  // A feeder that's killed can stop in the middle of a line, and what's left may well parse.
  if not line.has_newline and line.text.words().first() is not none {
    fail BadLine { number: line.number, reason: :no_newline }
  }

  events.parse_request(line.text) catch field {
    fail BadLine { number: line.number, reason: :field(field) }
  }
}

// Handles every line up to the first bad one, once `to_skip` events have been passed over.
fn handle_lines(edit store: Store, lines: [Line], edit to_skip: Int) {
  var batch = List<Event>()
  for line in lines {
    request = request_in(line) catch bad {
      store.learn(batch)
      fail bad
    }

    match take request {
      :blank => {}
      :learn(event) => if to_skip > 0 { to_skip -= 1 } else { batch.push(event) }

      // While events are being skipped, the model is further on than the one that was asked.
      :score(features) => if to_skip == 0 {
        store.learn(replace(edit batch, []))
        io.write_stdout("{store.model.score(features)}\n")
      }
    }
  }

  store.learn(batch)
}

// The input follows the model's first `after` events. Whatever the model has learned beyond those
// is taken to be the start of this input, from a run that was interrupted.
pub fn train(take reader: io.Reader, edit store: Store, after: EventCount) {
  known = store.model.event_count
  if after > known { fail Gap { known, after } }

  var to_skip = known - after
  input.each_group(reader, lines => handle_lines(edit store, lines, edit to_skip))
}
