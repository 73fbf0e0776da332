// The Uncovered tab's search, which finds the texts whose wording has every word that's typed.
import text_search
import unicode
import ./wording

// Working out the wording of a whole plan can take minutes. So this does that once for each
// different character, and puts a text together from those.
pub type Search { words: List<Text>, folded: Map<Char, Text> = Map() }

// The words have to be folded already.
pub fn Search.new(words: [Text]) -> Search { Search { words } }

pub fn Search.is_empty(self) -> Bool { @words.is_empty() }

pub fn Search.finds(edit self, text: Str) -> Bool {
  var pieced = ""
  for c in text.chars {
    if @folded.get(c) is some(known) {
      pieced.add(known)
    } else {
      piece = if c.is_space() { Text(" ") } else { fold("{c}") }
      pieced.add(piece)
      @folded[c] = piece
    }
  }

  @words.all(word => pieced.contains(word) or has_reordered(text, pieced, word))
}

// A wording sorts the marks on each letter, so a word that has marks may only be found in that.
fn has_reordered(text: Str, pieced: Str, word: Str) -> Bool {
  word.chars.any(c => unicode.mark_category(c) is not none)
    and word.chars.all(c => pieced.contains("{c}"))
    and fold(text).contains(word)
}

fn fold(text: Str) -> Text { text_search.fold(wording.of(text)) }
