// How an address names a deal: by its edition, its seed and any phrases of a player's own, as in
// "v2.77.end" or "v2.77.b-My-cousin.m-fed-the-moon.end". That's one piece, with a word at each end,
// so that no start of it names another deal.
//
// The first edition's names start with "own", or are just the seed if all the phrases are his.
// Addresses that people have kept rely on every kind, so they're fixed for good
// (old_addresses.tests).
import ./book { Book }
import ./card { Card, Part }
import ./deal { Deal, OwnCards }
import ./phrases { Edition }

table first_word(edition: Edition) -> Str {
  :first  => "own"
  :second => "v2"
}

table initial(part: Part) -> Str {
  :beginning => "b"
  :middle    => "m"
  :ending    => "e"
}

pub fn write(deal: Deal) -> Text {
  if deal.edition == :first and deal.own.is_empty() { return "{deal.seed}" }
  listed = deal.own.map(card => ".{initial(card.part)}-{card.words.join("-")}").join("")
  "{first_word(deal.edition)}.{deal.seed}{listed}.end"
}

pub fn read(name: Str) -> Deal? {
  if name.to_int() is some(number) { return Deal { edition: :first, seed: try u32.of(number) } }
  (word, rest) = (try name.strip_suffix(".end")).cut('.')
  edition = try Edition.all.first_where(it => first_word(it) == word)
  (number, listed) = (try rest).cut('.')
  seed = try u32.of(try number.to_int())
  own: OwnCards = if listed is some(fields) { try read_own_cards(fields) } else { [] }
  deal = Deal { edition, seed, own }

  // A book tidies what it's given, but nobody could have been dealt a phrase that needed it.
  if write(deal) == name { deal } else { none }
}

// Phrases that are sent have to keep the same rules as those that are typed, but may have been
// written as early as the first edition. If one is refused they all are, since the rest would deal
// some other game.
fn read_own_cards(listed: Str) -> OwnCards? {
  var book = Book()
  for field in listed.split('.') {
    (letter, words) = field.cut('-')
    part = try Part.all.first_where(it => initial(it) == letter)
    book.add(part, (try words).replace("-", " "), :first) catch _ { return none }
  }

  OwnCards.of(book.cards)
}
