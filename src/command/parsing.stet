// Turns the lines that train reads into requests.
import model/events { Request }
import ./input { BadLine, Line }

pub spec fn is_good(line: Line) -> Bool {
  fields = line.text.words().list()
  fields.size == 0 or (line.has_newline and events.is_request(fields))
}

pub spec fn are_requests_of(requests: [Request], lines: [Line]) -> Bool {
  requests.size == lines.size and every i, line in lines {
    is_good(line) and events.spells_request(line.text.words().list(), requests[i])
  }
}

pub spec fn is_fault_of(line: Line, bad: BadLine) -> Bool {
  bad.number == line.number and match bad.reason {
    :no_newline => not line.has_newline
    :field(field) => line.has_newline and events.is_first_bad_field(line.text.words().list(), field)
  }
}

fn request_in(line: Line) -> Request fails BadLine {
  claim succeeds == is_good(line)
  claim if succeeds { events.spells_request(line.text.words().list(), result) }
  claim if fails bad { is_fault_of(line, bad) }

  // A feeder that's killed can stop in the middle of a line, and what's left may well parse.
  if not line.has_newline and line.text.words().first() is not none {
    fail BadLine { number: line.number, reason: :no_newline }
  }

  events.parse_request(line.text) catch field {
    fail BadLine { number: line.number, reason: :field(field) }
  }
}

// The requests up to the first bad line, and what's wrong with that.
pub data Parsed { requests: List<Request>, bad: BadLine? }

pub fn parse_lines(lines: [Line]) -> Parsed {
  claim are_requests_of(result.requests, lines[..result.requests.size])
  claim if result.bad is some(bad) {
    result.requests.size < lines.size
      and is_fault_of(lines[result.requests.size], bad)
      and not is_good(lines[result.requests.size])
  } else {
    result.requests.size == lines.size
  }

  var requests = List<Request>()
  for line in lines {
    request = request_in(line) catch bad { return Parsed { requests, bad } }
    requests.push(request)
  }

  Parsed { requests, bad: none }
}
