// Parses the lines that train and score read, and says what's wrong with a bad one.
import model/events { BadField, Feature, Request }
import ./input { Line }

pub type Reason = field(BadField) | no_newline
pub data BadLine { number: Int, reason: Reason }

// Parses a line for score, which doesn't need it to have a newline.
pub fn features_in(line: Line) -> List<Feature> fails BadLine {
  events.parse_unlabeled(line.text) catch field {
    fail BadLine { number: line.number, reason: :field(field) }
  }
}

pub spec fn is_good(line: Line) -> Bool {
  fields = line.text.words().list()
  fields.size == 0 or (line.has_newline and events.is_request(fields))
}

// Whether whoever wrote this line expects an answer, even if it's bad.
pub spec fn is_asking(line: Line) -> Bool {
  line.text.words().list().first() is some(head) and head.first() == '?'
}

pub spec fn lets_training_go_on(line: Line, leaves_out_bad: Bool) -> Bool {
  is_good(line) or (leaves_out_bad and line.has_newline)
}

spec fn is_request_of(request: Request, line: Line) -> Bool {
  fields = line.text.words().list()
  if is_good(line) { return events.spells_request(fields, request) }
  request is :left_out(number, field, is_question)
    and number == line.number
    and events.is_first_bad_field(fields, field)
    and is_question == is_asking(line)
}

pub spec fn are_requests_of(requests: [Request], lines: [Line], leaves_out_bad: Bool) -> Bool {
  requests.size == lines.size and every i, line in lines {
    lets_training_go_on(line, leaves_out_bad) and is_request_of(requests[i], line)
  }
}

pub spec fn is_fault_of(line: Line, bad: BadLine) -> Bool {
  bad.number == line.number and match bad.reason {
    :no_newline => not line.has_newline
    :field(field) => line.has_newline and events.is_first_bad_field(line.text.words().list(), field)
  }
}

fn request_in(line: Line, leaves_out_bad: Bool) -> Request fails BadLine {
  claim succeeds == lets_training_go_on(line, leaves_out_bad)
  claim if succeeds { is_request_of(result, line) }
  claim if fails bad { is_fault_of(line, bad) }

  // A feeder that's killed can stop in the middle of a line, and what's left may well parse.
  if not line.has_newline and line.text.words().first() is not none {
    fail BadLine { number: line.number, reason: :no_newline }
  }

  events.parse_request(line.text) catch field {
    if not leaves_out_bad { fail BadLine { number: line.number, reason: :field(field) } }
    :left_out(line.number, field, line.text.words().first() is some(head) and head.starts_with("?"))
  }
}

// The requests up to the first line that stops training, and what's wrong with that.
pub data Parsed { requests: List<Request>, bad: BadLine? }

pub fn parse_lines(lines: [Line], leaves_out_bad: Bool) -> Parsed {
  claim are_requests_of(result.requests, lines[..result.requests.size], leaves_out_bad)
  claim if result.bad is some(bad) {
    result.requests.size < lines.size
      and is_fault_of(lines[result.requests.size], bad)
      and not lets_training_go_on(lines[result.requests.size], leaves_out_bad)
  } else {
    result.requests.size == lines.size
  }

  var requests = List<Request>()
  for line in lines {
    request = request_in(line, leaves_out_bad) catch bad { return Parsed { requests, bad } }
    requests.push(request)
  }

  Parsed { requests, bad: none }
}
