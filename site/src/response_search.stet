// The search of responses, for the report, "Reuse a response" and "Link a response".
import text_search
import unicode
import ../../src/records { Response }

// A search for `reading` looks through all of a response, and keeps the list's order. One for
// `linking` leaves out "What changes" on purpose, and begins with the matches in a title, since
// Enter picks the first.
pub type Purpose = reading | linking

// What's typed mustn't be a parameter here, or `prepared` would be worked out at each keystroke.
pub helper response_finder<T: Copy + Owned>(
  items: [T],
  response_of: fn(T) -> Response,
  purpose: Purpose,
) {
  // All that text is slow to fold, so that's done once, and not until there's a phrase to find.
  live prepared = items.map(item => Prepared(response_of(item), purpose))

  // Gives the items whose response has what's typed, or all of them if that's blank.
  pub fn find(typed: Str) -> List<T> {
    phrase = searchable(typed)
    if phrase.is_empty() { return items }
    matches(@prepared, phrase, purpose).map(position => items[position])
  }
}

// The parts of a response that are looked through.
data Prepared { title: Text, text: Text, change: Text }

fn Prepared.new(response: Response, purpose: Purpose) -> Prepared {
  change = if purpose is :reading and response.outcome is :plan_changes(how) { how } else { "" }
  Prepared {
    title: searchable(response.title),
    text: searchable(response.text),
    change: searchable(change),
  }
}

// A phrase doesn't run on from one part into the next.
fn Prepared.has(self, phrase: Str) -> Bool {
  @title.contains(phrase) or @text.contains(phrase) or @change.contains(phrase)
}

// Gives their positions.
fn matches(responses: [Prepared], phrase: Str, purpose: Purpose) -> List<Int> {
  var found = List<Int>()
  for position, response in responses {
    if response.has(phrase) { found.push(position) }
  }

  if purpose is :linking {
    found.sort_by(it => not responses[it].title.contains(phrase))
  }

  found
}

// Both a search and what it looks through are put in this form, which has no capitals or accents,
// and one space between words.
fn searchable(text: Str) -> Text {
  unicode.words(text_search.fold(text)).filter(word => not word.is_blank()).join(" ")
}
