// Draws what people have typed so that it reads as it was written. Pick a view by who could have
// typed the text, and if in doubt, take it to be a resident.
import unicode
import ../../share/letter_text

// ## Safe for what a resident typed
// These leave out the invisible characters that could reorder a text or forge an address.

// A paragraph from a letter. One resident's is often shown for all of its copies.
pub view ResidentParagraph(text: Str, ...p) {
  <p class="words" dir={direction(text)} class.long={text.size > 5_000} ...>
    for i, piece in pieces(in_plain_order(text)) key i {
      if i > 0 { <wbr/> }
      {piece}
    }
  </p>
}

// Anyone's name, or a letter's subject, in a line that it mustn't disturb. A <bdi> alone won't do,
// since an invisible character can end it early.
pub view ResidentLine(text: Str) {
  plain = in_plain_order(text)

  <bdi class="typed" dir={direction(plain)}>{plain}</bdi>
}

// ## Only for what a planner wrote in a response
// These keep every direction mark, so never give them a name, or anything from a letter.

// A response's title or its change, which has a direction of its own within a line.
pub view PlannerLine(text: Str) { <bdi dir={direction(text)}>{text}</bdi> }

// The same, for where there can't be any markup.
pub fn planner_line(text: Str) -> Text {
  if direction(text) == "rtl" { "\u{2067}{text}\u{2069}" } else { text }
}

// A response's text.
pub view PlannerParagraphs(text: Str) {
  <div class="prose">
    for i, paragraph in letter_text.paragraphs(text) key i {
      <p dir={direction(paragraph)}>{paragraph}</p>
    }
  </div>
}

// ## Direction and order

// A paragraph reads from the side of its first visible letter. The browser's "auto" would also go
// by invisible marks, and by some signs and numerals.
pub fn direction(text: Str) -> Literal {
  for c in text.chars {
    if unicode.is_letter(c) and not unicode.is_default_ignorable(c) {
      return if is_right_to_left(c) { "rtl" } else { "ltr" }
    }
  }

  "ltr"
}

// A field can't give each of its paragraphs a direction. If they differ, "auto" gives each line
// one.
pub fn field_direction(text: Str) -> Literal {
  directions = letter_text.paragraphs(text).map(it => direction(it))
  if directions.has("rtl") and directions.has("ltr") { "auto" } else { direction(text) }
}

// Unicode keeps these ranges for such scripts.
fn is_right_to_left(letter: Char) -> Bool {
  letter is '\u{590}'..='\u{8ff}' | '\u{fb1d}'..='\u{fdff}' | '\u{fe70}'..='\u{feff}'
    or letter is '\u{10800}'..='\u{10fff}' | '\u{1e800}'..='\u{1efff}'
}

// A browser can take minutes over one endless word, such as a letter with 50,000 joiners on it. So
// that's drawn in pieces, each of which begins with a letter if it can.
fn pieces(text: Str) -> List<Text> {
  var found = List<Text>(), piece = "", unbroken = 0
  for c in text.chars {
    if unbroken >= 200 or (unbroken >= 150 and unicode.is_letter(c)) {
      found.push(replace(edit piece, ""))
      unbroken = 0
    }

    piece.push_char(c)
    unbroken = if c is ' ' | '\n' { 0 } else { unbroken + 1 }
  }

  found + [piece]
}

// Leaves out whatever could reorder a text unseen, or push its words far apart. The invisible
// characters that only shape a word or an emoji stay.
pub fn in_plain_order(text: Str) -> Text {
  var shown = "", previous = ' ', spaces = 0
  for c in text.chars {
    if unicode.is_default_ignorable(c) {
      splits_number = is_selector(c) and joins_digits(previous)
      if not (has_direction(c) or is_drawn_as_box(c) or splits_number) { shown.push_char(c) }
    } else {
      previous = if is_odd_space(c) { ' ' } else { c }
      spaces = if previous.is_space() { spaces + 1 } else { 0 }
      if spaces <= 2 { shown.push_char(previous) }
    }
  }

  shown
}

// The direction controls, and the Hangul fillers, which count as letters that read from the left.
fn has_direction(c: Char) -> Bool {
  c is '\u{61c}' | '\u{200e}' | '\u{200f}' | '\u{202a}'..='\u{202e}' | '\u{2066}'..='\u{2069}'
    or c is '\u{115f}' | '\u{1160}' | '\u{3164}' | '\u{ffa0}'
}

// Chromium doesn't hide these, though Unicode calls them ignorable.
fn is_drawn_as_box(c: Char) -> Bool { c is '\u{180f}' | '\u{1bca0}'..='\u{1bca3}' }

// To a browser these start the order afresh, or make one number of two.
fn is_odd_space(c: Char) -> Bool {
  c is '\t' | '\u{b}' | '\r' | '\u{1c}'..='\u{1f}' | '\u{85}' | '\u{2028}' | '\u{2029}'
    or c is '\u{a0}' | '\u{202f}'
}

// These invisible marks count as a repeat of the character before them. So after the point in "1.5"
// one makes two numbers of it, which swap places in a right-to-left text.
fn is_selector(c: Char) -> Bool {
  c is '\u{34f}' | '\u{17b4}' | '\u{17b5}' | '\u{180b}'..='\u{180d}'
    or c is '\u{fe00}'..='\u{fe0f}' | '\u{e0100}'..='\u{e01ef}'
}

// Unicode's separators within a number
fn joins_digits(c: Char) -> Bool {
  "+,-./:\u{60c}\u{2044}⁺⁻₊₋−\u{fb29}﹐﹒﹕﹢﹣＋，－．\u{ff0f}：".contains("{c}")
}
