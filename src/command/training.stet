// The train command, which feeds lines to a store.
import io
import model/events { Event }
import storage/store { Store }
import ./input { BadLine, Line }

// Returns none for a blank line.
fn event_in(line: Line) -> Event? {
  if line.text.trim().is_empty() { return none }

  // A feeder that's killed can stop in the middle of a line, and what's left may well parse.
  if not line.has_newline { fail BadLine { number: line.number, reason: :no_newline } }

  events.parse_labeled(line.text) catch field {
    fail BadLine { number: line.number, reason: :field(field) }
  }
}

// Learns every event up to the first bad line.
fn learn_lines(edit store: Store, lines: [Line]) {
  var batch = List<Event>()
  for line in lines {
    found = event_in(line) catch bad {
      store.learn(batch)
      fail bad
    }

    if found is some(event) { batch.push(event) }
  }

  store.learn(batch)
}

pub fn train(take reader: io.Reader, edit store: Store) {
  input.each_group(reader, lines => learn_lines(edit store, lines))
}
