// The train command, which feeds lines to a store.
import io
import model/events { Event }
import storage/store { Store }
import ./input { BadLine, Line }
import ./options { EventCount }

// The input follows events that the model doesn't have.
pub data Gap { known: Int, after: Int }

// Returns none for a blank line.
fn event_in(line: Line) -> Event? {
  if line.text.trim().is_empty() { return none }

  // A feeder that's killed can stop in the middle of a line, and what's left may well parse.
  if not line.has_newline { fail BadLine { number: line.number, reason: :no_newline } }

  events.parse_labeled(line.text) catch field {
    fail BadLine { number: line.number, reason: :field(field) }
  }
}

// Learns every event up to the first bad line, once `to_skip` of them have been passed over.
fn learn_lines(edit store: Store, lines: [Line], edit to_skip: Int) {
  var batch = List<Event>()
  for line in lines {
    found = event_in(line) catch bad {
      store.learn(batch)
      fail bad
    }

    event = found else continue
    if to_skip > 0 { to_skip -= 1 } else { batch.push(event) }
  }

  store.learn(batch)
}

// The input follows the model's first `after` events. Whatever the model has learned beyond those
// is taken to be the start of this input, from a run that was interrupted.
pub fn train(take reader: io.Reader, edit store: Store, after: EventCount) {
  known = store.model.event_count
  if after > known { fail Gap { known, after } }

  var to_skip = known - after
  input.each_group(reader, lines => learn_lines(edit store, lines, edit to_skip))
}
