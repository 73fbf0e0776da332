type Word = Int where 0 <= it <= 2

fn spaced(words: [(Word, u8)]) -> Text {
  ways: List<Text> = [" ", "  ", "\u{a0}", "\t", "\u{2003} ", " \u{200b} ", "\n", " \n\n "]
  words.map(((word, gap)) => Text("w{word}{ways[Int(gap) % ways.size]}")).join("")
}

fn plain(words: [(Word, u8)]) -> Text { words.map(it => Text("{it.0}")).join("") }

test "a search finds just the words that follow each other in one part of a response" (
  title: [(Word, u8); 2],
  text: [(Word, u8); 5],
  how: [(Word, u8); 2],
  typed: [(Word, u8); 3],
  size: u8,
) {
  search = typed[..size % 4]
  response = Response {
    title: spaced(title),
    text: spaced(text),
    outcome: :plan_changes(spaced(how)),
  }

  phrase = searchable(spaced(search))
  expect Prepared(response, :reading).has(phrase)
    == [plain(title), plain(text), plain(how)].any(part => part.contains(plain(search)))
  expect Prepared(response, :linking).has(phrase)
    == [plain(title), plain(text)].any(part => part.contains(plain(search)))
}
