// Reads lines in groups, as they arrive.
import io
import system

// Lines are counted from 1. Only the last one can lack its newline.
pub data Line { number: Int, text: List<u8>, has_newline: Bool }

const byte_order_mark: [u8] = [0xef, 0xbb, 0xbf]

spec fn unmarked(line: [u8]) -> [u8] {
  claim result.size <= line.size and result == line[line.size - result.size..]

  if byte_order_mark.is_prefix_of(line) { unmarked(line[byte_order_mark.size..]) } else { line }
}

// The input as though the marks at the start of each line weren't there.
spec fn without_marks(input: [u8]) -> [u8] {
  at = input.find_last('\n') else return unmarked(input)
  without_marks(input[..at]) + ['\n'] + unmarked(input[at + 1..])
}

// Joining files that end in a newline doesn't change the text of any line.
pub proof fn joining_changes_no_line(first: [u8], second: [u8]) {
  claim without_marks(first + ['\n'] + second)
    == without_marks(first + ['\n']) + without_marks(second)

  if second.find_last('\n') is some(at) { joining_changes_no_line(first, second[..at]) }
}

spec fn joined(lines: [Line]) -> [u8] {
  lines.flat_map(line => if line.has_newline { line.text + ['\n'] } else { line.text })
}

spec fn is_whole_line(line: Line, number: Int) -> Bool {
  line.number == number and line.has_newline and not line.text.has('\n')
}

// Whether cutting `input` at its newlines gives just these lines.
pub spec fn are_lines_of(lines: [Line], input: [u8]) -> Bool {
  joined(lines) == without_marks(input) and every i, line in lines {
    line.number == i + 1
      and not line.text.has('\n')
      and (line.has_newline or (i == lines.size - 1 and line.text.size > 0))
  }
}

// Puts lines together from chunks, which may end anywhere.
type Splitter {
  unfinished: List<u8> = [],
  line_count: Int = 0,
  input: ProofOnly<List<u8>> = proof_only([]),    // all that has been pushed
  lines: ProofOnly<List<Line>> = proof_only([]),  // all that have been returned
}
  claim @line_count == @lines.size and not @unfinished.has('\n')
  claim every i, line in @lines { is_whole_line(line, i + 1) }
  claim if @input.find_last('\n') is some(at) {
    joined(@lines) == without_marks(@input[..at]) + ['\n'] and @unfinished == @input[at + 1..]
  } else {
    @lines.is_empty() and @unfinished == @input
  }

fn drop_byte_order_marks(take raw: List<u8>) -> List<u8> {
  claim result == unmarked(old raw)

  var start = 0
  while raw[start..].starts_with(byte_order_mark) {
    invariant start <= raw.size and unmarked(raw[start..]) == unmarked(raw)

    start += byte_order_mark.size
  }

  raw.remove_range(0, start)
  raw
}

fn Splitter.extend_line(edit self, text: [u8]) {
  proved require not text.has('\n')
  claim @input == old @input + text and @lines == old @lines

  @unfinished.extend(text)
  @input = proof_only(@input + text)
}

fn Splitter.end_line(edit self) -> Line {
  claim @input == old @input + ['\n'] and @lines == old @lines + [result]

  text = drop_byte_order_marks(replace(edit @unfinished, []))
  @line_count += 1
  line = Line { number: @line_count, text, has_newline: true }
  @input = proof_only(@input + ['\n'])
  @lines = proof_only(@lines + [line])
  line
}

// Returns the lines that this chunk completes.
fn Splitter.push(edit self, chunk: [u8]) -> List<Line> {
  claim @input == old @input + chunk and @lines == old @lines + result
  claim result.size == chunk.count_of('\n')

  var lines = List<Line>(), rest = chunk
  while rest.find('\n') is some(at) {
    invariant lines.size + rest.count_of('\n') == chunk.count_of('\n')

    @extend_line(rest[..at])
    lines.push(@end_line())
    rest = rest[at + 1..]
  }

  @extend_line(rest)
  lines
}

// Returns the last line, if the input ended without a newline.
fn Splitter.finish(self) -> List<Line> {
  claim are_lines_of(@lines + result, @input)

  text = drop_byte_order_marks(@unfinished)
  if text.is_empty() { [] } else { [Line { number: @line_count + 1, text, has_newline: false }] }
}

pub type LineReader {
  reader: io.Reader,
  splitter: Splitter = Splitter {},
  pub readonly has_ended: Bool = false,
  pub readonly lines: ProofOnly<List<Line>> = proof_only([]),  // all that have been returned
}
  claim if @has_ended { are_lines_of(@lines, @splitter.input) } else { @lines == @splitter.lines }

pub spec fn LineReader.name(self) -> Str { @reader.name }

// Whether what has been read so far is the start of `contents`, or all of it once that has ended.
pub spec fn LineReader.is_reading(self, contents: [u8]) -> Bool {
  @reader.end == system.no_limit
    and @reader.position() <= contents.size
    and @splitter.input == contents[..@reader.position()]
    and (not @has_ended or @reader.position() == contents.size)
}

pub fn LineReader.new(take reader: io.Reader) -> LineReader { LineReader { reader } }

// Returns whichever lines have arrived, and only waits if there's nothing to read. So a file comes
// in large groups, and a slow pipe a line at a time.
pub fn LineReader.next_group(edit self) -> List<Line> fails io.Error {
  proved require not @has_ended
  claim never uses files except [files.read]
  claim @name() == (old self).name()
  claim if succeeds { @lines == old @lines + result }
  claim every contents: List<u8> {
    if succeeds and io.holds(@name(), contents) and (old self).is_reading(contents) {
      @is_reading(contents)
    }
  }

  // The reader calls a file busy if it has shrunk.
  size = @reader.fill(1) catch e {
    has_shrunk = e.reason is :busy and @reader.size() is not none
    fail if has_shrunk { io.Error { ..e, reason: :changed } } else { e }
  }

  group = if size == 0 { @splitter.finish() } else { @splitter.push(@reader.buffered()) }
  @reader.skip(size)
  @has_ended = size == 0
  @lines = proof_only(@lines + group)
  group
}
