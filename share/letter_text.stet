// How a letter is divided into paragraphs. The page shows a resident this before they send it.
import unicode

pub const max_characters = 50_000
pub const max_paragraphs = 100

// Empty lines separate paragraphs. Other line breaks stay, as in an address or a list.
pub fn paragraphs(text: Str) -> List<Text> {
  var found = List<Text>(), is_in_paragraph = false
  for raw_line in text.lines() {
    line = unicode.trim(raw_line)
    if line.is_empty() {
      is_in_paragraph = false
    } else if is_in_paragraph and found.size > 0 {
      found[found.size - 1].add("\n{line}")
    } else {
      found.push(line)
      is_in_paragraph = true
    }
  }

  found
}

pub fn fits(text: Str) -> Bool {
  text.char_count() <= max_characters and 1 <= paragraphs(text).size <= max_paragraphs
}
