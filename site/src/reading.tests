test in_plain_order {
  "voor\n\u{200e}\n\u{200e}\n\u{200e}\neen" => "voor\n\neen"
  "Verlaag: \u{200f}12 - 8\u{200f} lagen."  => "Verlaag: 12 - 8 lagen."
  "een\nlijst\u{2029}van\u{a0}drie"         => "een\nlijst van drie"
  "1.\u{200d}\u{fe0f}5"                     => "1.\u{200d}5"
  "\u{200e}"                                => ""
}

test "the invisible characters that shape a word or an emoji stay" {
  text = each("می\u{200c}خواهم", "parkeer\u{ad}ruimte", "👩\u{200d}🌾", "‼\u{fe0f}3", "葛\u{e0100}")
  expect in_plain_order(text) == text
}

test "nothing that's visible is lost or moved" (text: Text) {
  expect visible(in_plain_order(text)) == visible(text)
}

fn visible(text: Str) -> List<Char> {
  text.chars.filter(c => c > ' ' and not c.is_space() and not unicode.is_default_ignorable(c))
}

test "only an endless word is cut, and nothing is lost" {
  sentences = "De toren is te hoog. ".repeat(100)
  expect pieces(sentences) == [sentences]
  word = each("\u{200d}", "\u{301}", "กิ", "🏻").repeat(1_000)
  expect pieces(word).join("") == word and pieces(word).all(it => it.char_count() <= 200)
  expect pieces("a" + "กิ".repeat(1_000))[1..].all(it => it.starts_with("ก"))
}

test direction {
  "أنا أسكن في Molenstraat" => "rtl"
  "1. «שלום»"               => "rtl"
  "Ⅳ \u{200e}\u{3164}من"    => "rtl"
  "Molenstraat في"          => "ltr"
  "\u{200f}\u{61c}؟ ١٢ Nee" => "ltr"
  "12 - 8"                  => "ltr"
  ""                        => "ltr"
}

test field_direction {
  "من\nMolenstraat\n\n12 في" => "rtl"
  "Nee.\nمن"                 => "ltr"
  "من\n\nNee."               => "auto"
}

test "a letter reads from the right exactly if its script does" {
  scripts = """
    Adlm Arab Armi Avst Chrs Cprt Elym Gara Hatr Hebr Hung Khar Lydi Mand Mani Mend Merc Mero Narb
    Nbat Nkoo Orkh Ougr Palm Phli Phlp Phnx Prti Rohg Samr Sarb Sidt Sogd Sogo Syrc Thaa Yezi
    """
  for code in 0..0x20000 {
    c = Char.of(u32(code)) else continue
    if unicode.is_letter(c) and unicode.script(c) != :common {
      expect is_right_to_left(c) == scripts.contains(unicode.script(c).label)
    }
  }
}
