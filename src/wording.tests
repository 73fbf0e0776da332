fn are_copies(a: Str, b: Str) -> Bool { of(a) == of(b) }

test are_copies {
  "Geachte raad,", "GEACHTE  RAAD,"              => true
  "is te hoog", "is\nte\t\u{a0}hoog"             => true
  "parkeerruimte", "parkeer\u{ad}ruim\u{200b}te" => true
  "te hoog", "\u{200e} te \u{2060} hoog\u{feff} \u{ad}" => true
  "één", "ÉÉN"                                   => true
  "één", "E\u{301}e\u{200d}\u{301}n"             => true
  "οδος", "ΟΔΟΣ"                                 => true
  "ǰ", "J\u{30c}"                                => true
  "\u{ad}", "\u{200e}"                           => true
  "één", "een"                                   => false
  "te hoog.", "te hoog!"                         => false
  "ja, maar", "ja maar"                          => false
  "te hoog", "tehoog"                            => false
  "te hoog", "te\u{200b}hoog"                    => false
  "te hoog.", "te hoog ."                        => false
  "Maße", "Masse"                                => false
  "10 m²", "10 m2"                               => false
}

type Letter = Int where 0 <= it <= 5

// A letter has a number for each way to write it, and 0 is the space between words.
fn spelled(letters: [(Letter, u8)]) -> Text {
  ways: List<List<Text>> = [
    [" ", "  ", "\n", "\u{a0}", " \u{200b} "],
    ["e", "E", "\u{ad}e"],
    ["é", "É", "e\u{301}", "E\u{301}"],
    ["s", "S", "s\u{feff}"],
    ["ß", "ẞ"],
    [",", "\u{2060},"],
  ]

  letters.map(((letter, way)) => ways[letter][Int(way) % ways[letter].size]).join("")
}

fn words_of(letters: [(Letter, u8)]) -> List<Text> {
  letters
    .map(it => Text("{it.0}"))
    .join("")
    .split('0')
    .list()
    .filter(it => it != "")
    .map(it => Text(it))
}

test "two texts are copies exactly when they have the same letters in the same words" (
  a: List<(Letter, u8)>,
  other_ways: [u8; 7],
  changed: (u8, Letter)?,
) {
  var b = List.filled_by(a.size, i => (a[i].0, other_ways[i % 7]))
  if changed is some((at, letter)) and not b.is_empty() { b[Int(at) % b.size].0 = letter }
  expect are_copies(spelled(a), spelled(b)) == (words_of(a) == words_of(b))
}

test "just the copies have a text's fingerprint, however long it is and wherever they differ" (
  a: [(Letter, u8); 60],
  other_ways: [u8; 60],
  size: u8,
  changed: (u8, Letter)?,
) {
  var b = List.filled_by(1 + Int(size) % 60, i => (a[i].0, other_ways[i]))
  if changed is some((at, letter)) { b[Int(at) % b.size].0 = letter }
  (wanted, other) = (spelled(a[..b.size]), spelled(b))
  expect (fingerprint(wanted) == fingerprint(other)) == are_copies(wanted, other)
}
