// How an address names a deal. One with only his phrases is named by its seed, as in "77". One with
// a player's own also lists them, as in "own.77.b-My-cousin.m-fed-the-moon.end".
//
// That's one piece, with a word at each end, so that no start of it names another deal. Addresses
// that people have kept rely on both kinds, so they're fixed for good (old_addresses.tests).
import ./book { Book }
import ./card { Card, Part }
import ./deal { OwnCards }

table initial(part: Part) -> Str {
  :beginning => "b"
  :middle    => "m"
  :ending    => "e"
}

pub fn write(seed: u32, own: OwnCards) -> Text {
  if own.is_empty() { return "{seed}" }
  "own.{seed}.{own.map(card => "{initial(card.part)}-{card.words.join("-")}").join(".")}.end"
}

pub fn read(name: Str) -> (u32, OwnCards)? {
  if name.to_int() is some(number) { return (try u32.of(number), []) }
  (number, listed) = (try (try name.strip_prefix("own.")).strip_suffix(".end")).cut('.')
  seed = try u32.of(try number.to_int())
  own = try OwnCards.of((try book_of(try listed)).cards)

  // A book tidies what it's given, but nobody could have been dealt a phrase that needed it.
  if write(seed, own) == name { (seed, own) } else { none }
}

// Phrases that are sent have to keep the same rules as those that are typed, but may have been
// written as early as the first edition.
fn book_of(listed: Str) -> Book? {
  var book = Book()
  for field in listed.split('.') {
    (letter, words) = field.cut('-')
    part = try Part.all.first_where(it => initial(it) == letter)
    book.add(part, (try words).replace("-", " "), edition: :first) catch _ { return none }
  }

  book
}
