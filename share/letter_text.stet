// How a letter is divided into paragraphs. The page shows a resident this before they send it.
import unicode

pub const max_characters = 50_000
pub const max_paragraphs = 100

// Empty lines separate paragraphs, even if they have a zero-width space, as pasted ones often do.
// Other line breaks stay, as in an address or a list.
pub fn paragraphs(text: Str) -> List<Text> {
  // Nothing is lost, repeated or moved, apart from line breaks, empty lines and the space around
  // each line.
  claim result.flat_map(paragraph => without_breaks(paragraph))
    == text.lines().flat_map(line => words_on(line))

  // Nobody is asked to answer a paragraph that has nothing to read.
  claim every paragraph in result { not paragraph.is_blank() }

  lines = text.lines()
  var found = List<Text>(), is_in_paragraph = false
  for at, raw_line in lines {
    invariant found.flat_map(paragraph => without_breaks(paragraph))
      == lines[..at].flat_map(line => words_on(line))
    invariant every paragraph in found { not paragraph.is_blank() }

    line = unicode.trim(raw_line)
    if line.is_blank() {
      is_in_paragraph = false
    } else if is_in_paragraph and found.size > 0 {
      last = found.size - 1
      spec earlier = found[..last]
      prove found == earlier + [found[last]]
      found[last].add("\n{line}")
      prove found == earlier + [found[last]]
    } else {
      found.push(line)
      is_in_paragraph = true
    }
  }

  found
}

pub fn fits(text: Str) -> Bool {
  text.char_count() <= max_characters and 1 <= paragraphs(text).size <= max_paragraphs
}

spec fn words_on(line: Str) -> [u8] {
  if unicode.trim(line).is_blank() { [] } else { without_breaks(unicode.trim(line)) }
}

spec fn without_breaks(text: [u8]) -> [u8] { text.filter(byte => byte != '\n') }
