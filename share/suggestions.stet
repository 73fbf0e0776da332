// Guesses which responses fit a paragraph, by the words that they share. It's meant for
// Dutch and English letters, and a planner always decides.
import text_search
import unicode

// Shorter words are mostly grammar. Cutting longer ones to this makes "parkeren" match
// "parkeerdruk".
const stem_length = 5

// Common words that are long enough to get through.
const common_words = """
  about after again because could enough other should their there these those through under where
  which while would alleen andere binnen daarom echter geachte hebben heeft kunnen moeten omdat
  onder tegen tussen worden wordt zoals zouden zullen
  """

pub data Topic { title: Set<Text>, text: Set<Text> }

pub fn Topic.new(title: Str, text: Str) -> Topic {
  Topic { title: stems(title), text: stems(text) }
}

// Gives the positions of the topics that fit, best first. It takes one word from a topic's title,
// or three from its text.
pub fn best_for(paragraph: Str, topics: [Topic]) -> List<Int> {
  wanted = stems(paragraph)
  var scored = List<(Int, Int)>()
  for position, topic in topics {
    var score = 0
    for stem in wanted {
      if topic.title.has(stem) { score += 3 } else if topic.text.has(stem) { score += 1 }
    }

    if score >= 3 { scored.push((-score, position)) }
  }

  scored.sorted().map(((_, position)) => position)
}

const common_stems = Set.of(all_stems(common_words))

fn stems(text: Str) -> Set<Text> {
  Set.of(all_stems(text).filter(stem => not common_stems.has(stem)))
}

fn all_stems(text: Str) -> List<Text> {
  var found = List<Text>(), word = List<Char>()
  for letter in text_search.fold(text).chars {
    if unicode.is_letter(letter) { word.push(letter) } else { word.clear() }
    if word.size == stem_length { found.push(Text.from_chars(word)) }
  }

  found
}
