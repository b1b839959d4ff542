import model/events { BadField }

type Padding = Int where 190 <= it <= 205

// The letters take from one to four bytes, so the limit falls at each place inside one.
table Letter | text: Str {
  ascii      | "a"
  accented   | "é"
  currency   | "€"
  emoji      | "😀"
}

test "a message shows as much of a field as fits in 200 bytes, and marks any cut" (
  padding: Padding,
  letters: List<Letter>,
) {
  text = "x".repeat(padding) + letters.map(letter => copy letter.text).join("")
  field = BadField { number: 1, text: text.bytes, problem: :no_name }
  shown = if text.size <= 200 { text } else { "{text.first_bytes(200)}..." }
  expect for_bad_line(BadLine { number: 1, reason: :field(field) })
    == "line 1, field 1 \"{shown}\": the name is empty"
}
