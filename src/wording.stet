// Which paragraphs are copies of one another.
import sha256
import unicode

// Two texts have the same wording if they differ only in capitals, in the spaces between their
// words, or in invisible characters. `unicode.name_key` won't do, since it takes "Maße" for
// "Masse".
pub fn of(text: Str) -> Text {
  visible = unicode.split_where(text, unicode.is_default_ignorable).join("")
  unicode.fold_simple(unicode.nfd(unicode.words(visible).join(" ")))
}

// Stands for a wording, however long that is. Copies have the same one.
pub type Fingerprint = [u8; 32]

pub fn fingerprint(text: Str) -> Fingerprint { sha256.sha256(of(text)) }
