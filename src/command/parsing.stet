// Parses the lines that train and score read, and says what's wrong with a bad one.
import model/events { BadField, Feature, Request }
import ./input { Line }

pub type Reason = field(BadField) | no_newline
pub data BadLine { number: Int, reason: Reason }

// A line that train goes on past. Only --skip-bad leaves one out.
pub type ParsedLine = good(Request) | left_out(BadLine, is_question: Bool)

// Parses a line for score, which doesn't need it to have a newline.
pub fn features_in(line: Line) -> List<Feature> fails BadLine {
  events.parse_unlabeled(line.text) catch field {
    fail BadLine { number: line.number, reason: :field(field) }
  }
}

pub spec fn is_good(line: Line) -> Bool {
  fields = line.text.words().list()
  fields.size == 0 or (line.has_newline and events.is_request(fields))
}

// Whether whoever wrote this line expects an answer, even if it's bad.
pub spec fn is_asking(line: Line) -> Bool {
  line.text.words().list().first() is some(head) and head.first() == '?'
}

pub spec fn lets_training_go_on(line: Line, leaves_out_bad: Bool) -> Bool {
  is_good(line) or (leaves_out_bad and line.has_newline)
}

pub spec fn is_fault_of(line: Line, bad: BadLine) -> Bool {
  bad.number == line.number and match bad.reason {
    :no_newline => not line.has_newline
    :field(field) => line.has_newline and events.is_first_bad_field(line.text.words().list(), field)
  }
}

spec fn is_parse_of(parsed: ParsedLine, line: Line) -> Bool {
  match parsed {
    :good(request) => is_good(line) and events.spells_request(line.text.words().list(), request)
    :left_out(bad, is_question) => {
      not is_good(line) and is_fault_of(line, bad) and is_question == is_asking(line)
    }
  }
}

pub spec fn are_parses_of(parsed: [ParsedLine], lines: [Line], leaves_out_bad: Bool) -> Bool {
  parsed.size == lines.size and every i, line in lines {
    lets_training_go_on(line, leaves_out_bad) and is_parse_of(parsed[i], line)
  }
}

fn parse_line(line: Line, leaves_out_bad: Bool) -> ParsedLine fails BadLine {
  claim succeeds == lets_training_go_on(line, leaves_out_bad)
  claim if succeeds { is_parse_of(result, line) }
  claim if fails bad { is_fault_of(line, bad) }

  // A feeder that's killed can stop in the middle of a line, and what's left may well parse.
  if not line.has_newline and line.text.words().first() is not none {
    fail BadLine { number: line.number, reason: :no_newline }
  }

  :good(events.parse_request(line.text)) catch field {
    bad = BadLine { number: line.number, reason: :field(field) }
    if not leaves_out_bad { fail bad }
    :left_out(bad, line.text.words().first() is some(head) and head.starts_with("?"))
  }
}

// The lines before the first that stops training, and what's wrong with that.
pub data ParsedGroup { parsed: List<ParsedLine>, stop: BadLine? }

pub fn parse_lines(lines: [Line], leaves_out_bad: Bool) -> ParsedGroup {
  claim are_parses_of(result.parsed, lines[..result.parsed.size], leaves_out_bad)
  claim if result.stop is some(bad) {
    result.parsed.size < lines.size
      and is_fault_of(lines[result.parsed.size], bad)
      and not lets_training_go_on(lines[result.parsed.size], leaves_out_bad)
  } else {
    result.parsed.size == lines.size
  }

  var parsed = List<ParsedLine>()
  for line in lines {
    next = parse_line(line, leaves_out_bad) catch bad { return ParsedGroup { parsed, stop: bad } }
    parsed.push(next)
  }

  ParsedGroup { parsed, stop: none }
}
