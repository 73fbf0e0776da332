fn is_found(text: Str, word: Str) -> Bool {
  var search = Search([fold(word)])
  search.finds(text)
}

test is_found {
  "De TO\u{ad}RËN", "toren"                   => true
  "to\u{a0}ren", "toren"                      => false
  "1\u{1d160}", "\u{1d158}\u{1d165}\u{1d16e}" => true
  "ป\u{e48}\u{e39}", "ป\u{e39}\u{e48}"        => true
  "ป\u{e48}ก\u{e39}", "ป\u{e39}\u{e48}"       => false
}

type Piece = Int where 0 <= it < 14

fn spelled(pieces: [Piece]) -> Text {
  ways: List<Text> = [
    " ", "\n", "\u{200b}", "e", "É", "\u{301}", "ß", "S", "ς", "한", "\u{1112}", "\u{1d160}",
    "\u{e48}", "\u{e38}",
  ]

  pieces.map(it => ways[it]).join("")
}

test "it finds what a search of each text's whole wording would" (
  texts: [List<Piece>; 3],
  typed: [Piece; 3],
  size: u8,
) {
  words = unicode.words(fold(spelled(typed[..size % 4]))).map(it => Text(it))
  var search = Search(words)
  for text in texts.map(it => spelled(it)) {
    whole = text_search.fold(wording.of(text))

    // Marks are also found in the order that they were written in.
    as_written = text.chars.map(c => if c.is_space() { Text(" ") } else { fold("{c}") }).join("")
    expect search.finds(text) == words.all(word => {
      whole.contains(word) or (word.chars.any(is_mark) and as_written.contains(word))
    })
  }
}

fn is_mark(c: Char) -> Bool { c is '\u{e48}' | '\u{e38}' | '\u{1d165}' | '\u{1d16e}' }
