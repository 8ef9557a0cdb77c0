// A player's own phrases, and the rules for writing one.
import unicode
import ./card { Card, Part, Word, has_right_ands, leg_count, wording }
import ./phrases { Edition, his_copy, latest_edition }

pub const book_limit = 60

// Why Anansi won't take a phrase, in the order that he checks.
pub type Refusal =
  | bad_word(Text)
  | wrong_length(words: Size)
  | wrong_ands(Part)
  | already_his
  | already_yours
  | book_full

pub type Book { pub readonly cards: List<Card> }
  claim @cards.size <= 60
  // A phrase that became his in a later edition stays with whoever had written it already.
  claim every card in @cards { not is_his(card, :first) }
  claim every i, card in @cards {
    every earlier in 0..i { wording(@cards[earlier]) != wording(card) }
  }

pub fn Book.new() -> Book { Book { cards: [] } }

fn is_his(card: Card, edition: Edition) -> Bool { his_copy(card, edition) is not none }

pub fn Book.has(self, card: Card) -> Bool {
  wanted = wording(card)
  @cards.any(other => wording(other) == wanted)
}

pub fn tidy(part: Part, typed: Str) -> Text {
  words = unicode.words(unicode.trim(typed).trim_suffix("."))
  phrase = words.join(" ").replace("’", "'").replace("‘", "'")
  var rest = phrase[..]
  first = rest.next_char() else return ""
  "{if part == :beginning { unicode.upper_char(first) } else { unicode.lower_char(first) }}{rest}"
}

// The card that has just this phrase on it.
fn printed(part: Part, phrase: Str) -> Card {
  claim if succeeds { result.part == part and result.phrase() == phrase }
  claim every card: Card {
    if card.part == part and card.phrase() == phrase { succeeds and result == card }
  }

  if phrase.is_empty() { fail Refusal.wrong_length(0) }
  var words = List<Word>()
  for word in phrase.split(' ') { words.push(Word.of(word) else fail Refusal.bad_word(word)) }
  if words.size > leg_count { fail Refusal.wrong_length(words.size) }
  if not has_right_ands(part, words) { fail Refusal.wrong_ands(part) }
  proof parts_rejoin(phrase, phrase.parts(' '), " ")
  Card { part, words }
}

// The card that `add` would add. Only the edition's phrases count as his.
pub fn Book.judge(self, part: Part, typed: Str, edition: Edition) -> Card {
  // No card is refused unless it's his or yours already, or the book is full.
  claim if printed(part, tidy(part, typed)) returns written {
    fails == (is_his(written, edition) or @has(written) or @cards.size == 60)
  }

  card = printed(part, tidy(part, typed))
  if is_his(card, edition) { fail Refusal.already_his }
  if @has(card) { fail Refusal.already_yours }
  if @cards.size == book_limit { fail Refusal.book_full }
  card
}

pub fn Book.add(edit self, part: Part, typed: Str, edition: Edition) {
  spec before = old @cards
  claim if fails { @cards == before }
  claim if succeeds {
    @cards.last() is some(card)
      and @cards == before + [card]
      and card.part == part
      and card.phrase() == tidy(part, typed)
  }

  @cards.push(@judge(part, typed, edition))
}

// Which of a game's cards you're invited to keep. A full book gets offers too, since you can make
// room.
pub fn Book.offers(self, dealt: [Card]) -> List<Card> {
  // Keep is never refused, except for lack of room.
  claim every card in result {
    dealt.has(card)
      and (@cards.size == 60 or @judge(card.part, card.phrase(), latest_edition) returns _)
  }

  // A card that was written by the rules is offered just when it's neither his nor yours.
  claim every card in dealt {
    if tidy(card.part, card.phrase()) == card.phrase() {
      result.has(card) == not (is_his(card, latest_edition) or @has(card))
    }
  }

  dealt.filter(card => @would_take(card))
}

// Whether nothing but a lack of room could keep this card out.
fn Book.would_take(self, card: Card) -> Bool {
  claim if result and @cards.size < 60 {
    @judge(card.part, card.phrase(), latest_edition) returns _
  }

  _ = @judge(card.part, card.phrase(), latest_edition) catch refusal {
    return refusal == :book_full
  }

  true
}

// A card's tale, with one of his phrases for each other part.
pub fn sample_tale(card: Card) -> Text {
  [Card(:beginning, "A tortoise"), Card(:middle, "sneezed"), Card(:ending, "bowed and vanished")]
    .flat_map(his => if his.part == card.part { card.punctuated() } else { his.punctuated() })
    .join(" ")
}
