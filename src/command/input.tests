table Piece | bytes: [u8] {
  letter    | "a"
  newline   | "\n"
}

test "where the chunks end makes no difference" (chunks: List<List<Piece>>) {
  var splitter = Splitter {}, lines = List<Line>(), whole = List<u8>()
  for pieces in chunks {
    chunk = pieces.flat_map(piece => copy piece.bytes)
    whole.extend(chunk)
    lines.append(splitter.push(chunk))
  }

  lines.append(splitter.finish())
  expect lines.size == whole.lines().size
  for i, text in whole.lines() {
    has_newline = i < lines.size - 1 or whole.ends_with("\n")
    expect lines[i] == Line { number: i + 1, text, has_newline }
  }
}

test "a byte-order mark is dropped from the first line alone" {
  var splitter = Splitter {}
  expect splitter.push([0xef]) == []
  lines = splitter.push([0xbb, 0xbf, 'a', '\n', 0xef, 0xbb, 0xbf, '\n'])
  expect lines.map(line => copy line.text) == [['a'], [0xef, 0xbb, 0xbf]]
}

test "a byte-order mark alone is no line" {
  var splitter = Splitter {}
  expect splitter.push([0xef, 0xbb, 0xbf]) == [] and splitter.finish() == []
}
