// Reads lines in groups, as they arrive.
import io
import model/events { BadField }

// Lines are counted from 1. Only the last one can lack its newline.
pub data Line { number: Int, text: List<u8>, has_newline: Bool }

pub type Reason = field(BadField) | no_newline
pub data BadLine { number: Int, reason: Reason }

const byte_order_mark: [u8] = [0xef, 0xbb, 0xbf]

// Puts lines together from chunks, which may end anywhere.
type Splitter { unfinished: List<u8> = [], line_count: Int = 0 }

fn Splitter.end_line(edit self, has_newline: Bool) -> Line {
  var text = replace(edit @unfinished, [])
  if @line_count == 0 and text.starts_with(byte_order_mark) {
    text.remove_range(0, byte_order_mark.size)
  }

  @line_count += 1
  Line { number: @line_count, text, has_newline }
}

// Returns the lines that this chunk completes.
fn Splitter.push(edit self, chunk: [u8]) -> List<Line> {
  var lines = List<Line>(), rest = chunk
  while rest.find('\n') is some(at) {
    @unfinished.extend(rest[..at])
    lines.push(@end_line(has_newline: true))
    rest = rest[at + 1..]
  }

  @unfinished.extend(rest)
  lines
}

fn Splitter.finish(edit self) -> List<Line> {
  if @unfinished.is_empty() { [] } else { [@end_line(has_newline: false)] }
}

// Passes on whichever lines have arrived, before it waits for more. So a file comes in large
// groups, and a slow pipe a line at a time.
pub fn each_group<E>(take reader: io.Reader, handle: fn([Line]) fails E) {
  var splitter = Splitter {}
  while reader.next() is some(chunk) { handle(splitter.push(chunk)) }
  handle(splitter.finish())
}
