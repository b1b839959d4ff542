table Piece | bytes: [u8] {
  letter    | "a"
  newline   | "\n"
}

test "where the chunks end makes no difference" (chunks: List<List<Piece>>) {
  var splitter = Splitter {}, lines = List<Line>(), whole = List<u8>()
  for pieces in chunks {
    chunk = pieces.flat_map(piece => copy piece.bytes)
    whole.extend(chunk)
    lines.append(splitter.push(chunk))
  }

  lines.append(splitter.finish())
  expect lines.size == whole.lines().size
  for i, text in whole.lines() {
    has_newline = i < lines.size - 1 or whole.ends_with("\n")
    expect lines[i] == Line { number: i + 1, text, has_newline }
  }
}

test "byte-order marks are dropped from the start of each line, and nowhere else" {
  var splitter = Splitter {}
  expect splitter.push([0xef]) == []
  lines =
    splitter.push(concat([[0xbb, 0xbf], "a\n\u{feff}\n\u{feff}\u{feff}b\u{feff}\n \u{feff}\n"]))
  expect lines.map(line => line.text.utf8_lossy()) == ["a", "", "b\u{feff}", " \u{feff}"]
}

table Fragment | bytes: [u8] {
  letter       | "a"
  newline      | "\n"
  mark         | byte_order_mark
  part_of_mark | [0xef, 0xbb]
}

fn texts_in(input: [u8]) -> List<List<u8>> {
  var splitter = Splitter {}
  lines = splitter.push(input)
  (lines + splitter.finish()).map(line => copy line.text)
}

test "joining files doesn't change how any line is read" (files: List<List<Fragment>>) {
  contents = files.map(file => concat([file.flat_map(fragment => copy fragment.bytes), "\n"]))
  expect texts_in(contents.flat_map(file => copy file)) == contents.flat_map(file => texts_in(file))
}

test "a byte-order mark alone is no line" {
  var splitter = Splitter {}
  expect splitter.push([0xef, 0xbb, 0xbf]) == [] and splitter.finish() == []
}
