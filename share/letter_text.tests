expect paragraphs("One.\n\nTwo,\nstill two.") == ["One.", "Two,\nstill two."]
expect paragraphs("\r\n One. \r\n \u{a0}\t\r\n\r\nTwo.\r\n") == ["One.", "Two."]

expect not fits("") and not fits(" \n\u{a0}\n")
expect fits("é".repeat(50_000)) and not fits("é".repeat(50_001))
expect fits("No.\n\n".repeat(100)) and not fits("No.\n\n".repeat(101))

// Pasted text often has a zero-width space on each of its empty lines.
test "a line that only has a zero-width space is an empty line" {
  expect paragraphs("Too tall.\n\u{200b}\nToo busy.") == ["Too tall.", "Too busy."]
  expect paragraphs("Too tall.\n\n\u{200b}\n\nToo busy.") == ["Too tall.", "Too busy."]
  expect not fits("\u{200b}")
}

table Piece | text: Str {
  word      | "quay"
  accented  | "één"
  space     | " "
  newline   | "\n"
  windows   | "\r\n"
}

test "dividing a letter keeps every word, in order" (pieces: List<Piece>) {
  text = pieces.map(piece => Text(piece.text)).join("")
  divided = paragraphs(text)
  joined = divided.join("\n\n")
  expect joined.words().list() == text.words().list()
  expect divided.all(paragraph => not paragraph.is_blank()) and paragraphs(joined) == divided
}

// Each character that a form treats as blank, apart from the line feed.
const blanks = List
  .filled_by(0x10000, code => Text.from_chars([Char.of(code) else 'x']))
  .filter(text => text.is_blank() and text != "\n")

// Each paragraph follows one or two empty lines.
test "a letter divides at its empty lines, whatever can't be seen on them, and nowhere else" (
  gaps: List<(List<u8>, List<u8>?)>,
) {
  var text = "", written = List<Text>()
  for number, (first, second) in gaps {
    written.push("Point {number},\nin two lines.")
    text.add("{empty_line(first)}\n")
    if second is some(picks) { text.add("{empty_line(picks)}\n") }
    text.add("{written[number]}\n")
  }

  expect paragraphs(text) == written
}

test "a letter with nothing to read is refused" (picks: List<u8>) {
  expect not fits(empty_line(picks))
}

fn empty_line(picks: [u8]) -> Text { picks.map(pick => blanks[pick % blanks.size]).join("") }
