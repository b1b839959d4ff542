// The score command, which answers each line with a probability.
import io
import model/events
import model/logistic { Model }
import ./input { BadLine, Line, LineReader }

// Answers every line up to the first bad one. A blank line is an event with no features, so the
// answers always line up with the input.
fn score_lines(model: Model, lines: [Line]) {
  var answers = ""
  for line in lines {
    features = events.parse_unlabeled(line.text) catch field {
      io.write_stdout(answers)
      fail BadLine { number: line.number, reason: :field(field) }
    }

    answers.add("{model.score(features)}\n")
  }

  io.write_stdout(answers)
}

pub fn score(take reader: io.Reader, model: Model) {
  var source = LineReader(reader)
  while not source.has_ended { score_lines(model, source.next_group()) }
}
