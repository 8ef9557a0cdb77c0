// How wide a word is written, so that the styles can shrink one that wouldn't fit.
import unicode

// This counts average letters, and errs on the wide side.
pub fn breadth(word: Str) -> F64 {
  F64(word.char_list().sum(char => percent_of_average(char))) / 100.0
}

fn percent_of_average(char: Char) -> Int {
  match char {
    'M' | 'W' | 'Ŵ' | 'Æ' | 'Œ' | 'æ' | 'œ' => 185
    'm' | 'w' | 'ŵ' | 'ŉ' | 'ď' | 'ß' | 'ø' => 155
    'f' | 'r' | 't' => 80
    'i' | 'j' | 'l' | '\'' | ',' | '.' => 60
    else => if unicode.is_upper(char) { 145 } else { 105 }
  }
}
