test "a word is letters, and may have an apostrophe" {
  expect Word.of(each("A", "yam", "Zanzibar", "chief's", "goats'")) is not none
}

test "nothing is a word that a reader could count as none, or as two" {
  for text in ["", "-", "'", "…", "900", "a b", "a\tb", "a\nb", "a\u{a0}b", "a-b", "a/b", "rain,"] {
    expect Word.of(text) is none
  }
}

test "a word has up to 14 characters, however many bytes they take" {
  letter = each("a", "ë", "ɔ")
  expect Word.of(letter.repeat(14)) is not none and Word.of(letter.repeat(15)) is none
  expect Word.of("{letter.repeat(14)}'") is none
}

test "the letters are A to Z, those from À to ž, and Twi's two, in either case" {
  for code in 0..0x3000 {
    char = Char.of(u32(code)) else panic("the surrogates come later")
    is_listed = code < 0x80 or 0xc0 <= code <= 0x17e or "ɛɔƐƆ".contains("{char}")
    expect (Word.of("{char}") is not none) == (is_listed and unicode.is_letter(char))
  }
}

fn suits(part: Part, phrase: Str) -> Bool {
  has_right_ands(part, phrase.words().list().filter_map(word => Word.of(word)))
}

test suits {
  :ending, "bowed AND left"          => true
  :ending, "went home"               => false
  :ending, "and went home"           => false
  :ending, "went home And"           => false
  :ending, "and"                     => false
  :ending, "ate and drank and slept" => false
  :middle, "ate a sandwich"          => true
  :middle, "ate and drank"           => false
  :beginning, "Kofi AND Ama"         => false
}
