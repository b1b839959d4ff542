// The score command, which answers each line with a probability.
import io
import model/logistic { Model }
import ./input { Line, LineReader }
import ./parsing

// Answers every line up to the first bad one. A blank line is an event with no features, so the
// answers always line up with the input.
fn score_lines(model: Model, lines: [Line]) {
  var answers = ""
  for line in lines {
    features = parsing.features_in(line) catch bad {
      io.write_stdout(answers)
      fail bad
    }

    answers.add("{model.score(features)}\n")
  }

  io.write_stdout(answers)
}

pub fn score(take reader: io.Reader, model: Model) {
  var source = LineReader(reader)
  while not source.has_ended { score_lines(model, source.next_group()) }
}
