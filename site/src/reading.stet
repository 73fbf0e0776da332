// Draws what people have typed so that it reads as it was written.
import unicode

// A paragraph from a letter. One resident's is often shown for all of its copies.
pub view Words(text: Str, ...p) {
  <p class="words" class.long={text.size > 5_000} ...>
    for i, piece in pieces(in_plain_order(text)) key i {
      if i > 0 { <wbr/> }
      {piece}
    }
  </p>
}

// A name or a subject, in a line that it mustn't disturb. A <bdi> alone won't do, since an invisible
// character can end it early.
pub view Typed(text: Str) {<bdi class="typed">{in_plain_order(text)}</bdi>}

// A browser can take minutes over one endless word, such as a letter with 50,000 joiners on it. So
// that's drawn in pieces, each of which begins with a letter if it can.
fn pieces(text: Str) -> List<Text> {
  var found = List<Text>(), piece = "", unbroken = 0
  for c in text.chars {
    if unbroken >= 200 or (unbroken >= 150 and unicode.is_letter(c)) {
      found.push(replace(edit piece, ""))
      unbroken = 0
    }

    piece.push_char(c)
    unbroken = if c is ' ' | '\n' { 0 } else { unbroken + 1 }
  }

  found + [piece]
}

// Leaves out whatever could reorder a text unseen. The invisible characters that only shape a word
// or an emoji stay.
pub fn in_plain_order(text: Str) -> Text {
  var shown = "", last_visible = ' '
  for c in text.chars {
    if not unicode.is_default_ignorable(c) {
      last_visible = c
      shown.push_char(if is_odd_space(c) { ' ' } else { c })
    } else if not has_direction(c) and not (is_selector(c) and joins_digits(last_visible)) {
      shown.push_char(c)
    }
  }

  shown
}

// The direction controls, and the Hangul fillers, which count as letters that read from the left.
fn has_direction(c: Char) -> Bool {
  c is '\u{61c}' | '\u{200e}' | '\u{200f}' | '\u{202a}'..='\u{202e}' | '\u{2066}'..='\u{2069}'
    or c is '\u{115f}' | '\u{1160}' | '\u{3164}' | '\u{ffa0}'
}

// To a browser these start the order afresh, or make one number of two.
fn is_odd_space(c: Char) -> Bool {
  c is '\t' | '\u{b}' | '\r' | '\u{1c}'..='\u{1f}' | '\u{85}' | '\u{2028}' | '\u{2029}'
    or c is '\u{a0}' | '\u{202f}'
}

// These invisible marks count as a repeat of the character before them. So after the point in "1.5"
// one makes two numbers of it, which swap places in a right-to-left text.
fn is_selector(c: Char) -> Bool {
  c is '\u{34f}' | '\u{17b4}' | '\u{17b5}' | '\u{180b}'..='\u{180d}' | '\u{180f}'
    or c is '\u{fe00}'..='\u{fe0f}' | '\u{e0100}'..='\u{e01ef}'
}

// Unicode's separators within a number
fn joins_digits(c: Char) -> Bool {
  "+,-./:\u{60c}\u{2044}⁺⁻₊₋−\u{fb29}﹐﹒﹕﹢﹣＋，－．\u{ff0f}：".contains("{c}")
}
