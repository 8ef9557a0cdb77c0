test "a word is letters, and may have an apostrophe" {
  expect Word.of(each("A", "yam", "Zanzibar", "chief's", "goats'")) is not none
}

test "nothing is a word that a reader could count as none, or as two" {
  for text in ["", "-", "'", "…", "900", "a b", "a\tb", "a\nb", "a\u{a0}b", "a-b", "a/b", "rain,"] {
    expect Word.of(text) is none
  }
}
