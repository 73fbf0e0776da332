// Which paragraphs are copies of one another.
import unicode

// Two texts have the same wording if they differ only in capitals, in the spaces between their
// words, or in invisible characters. `unicode.name_key` won't do, since it takes "Maße" for
// "Masse".
pub fn of(text: Str) -> Text {
  visible = unicode.split_where(text, unicode.is_default_ignorable).join("")
  unicode.fold_simple(unicode.nfd(unicode.words(visible).join(" ")))
}

// Picks out the copies of a few texts from a whole plan. Most paragraphs either are one of those
// exactly or begin differently, and it doesn't work out their wording.
pub type Finder { wordings: Set<Text>, by_text: Map<Text, Text>, openings: Set<Text> }

pub fn Finder.new(texts: [Text]) -> Finder {
  Finder {
    wordings: Set.of(texts.map(text => of(text))),
    by_text: Map.of(texts, text => (text, of(text))),
    openings: Set.of(texts.map(text => opening(text))),
  }
}

// Gives the wording of `text`, if it's a copy of one of those.
pub fn Finder.find(self, text: Str) -> Text? {
  if @by_text.get(text) is some(known) { return known }
  if not @openings.has(opening(text)) { return none }
  found = of(text)
  if @wordings.has(found) { found } else { none }
}

const opening_bytes = 24

// The start of a text's wording, which its first few whole words are usually enough for.
fn opening(text: Str) -> Text {
  (words, rest) = text.first_bytes(2 * opening_bytes).cut_last(' ')
  start = of(words)
  whole_enough = if rest is not none and start.size >= opening_bytes { start } else { of(text) }
  whole_enough.first_bytes(opening_bytes)
}
